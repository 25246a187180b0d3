// Finds the banked questions that have become easier or harder than the others.
import math
import sorted
import ./curve { Curve }
import ./fit/moves { Move }
import ./populations { Population }
import ./scales { Scale }

// With fewer questions than this, there's no telling which of them moved.
const least_questions = 3

// A move has to exceed both of these.
const harmless_move = 0.5
const standard_errors = 3.0

// `moved` says how much harder each drifted question has become, by its position on the scale.
pub data Drift { moved: Map<Size, F64> = Map(), has_converged: Bool = true }

// Takes the median off each move, and keeps those that are then clear.
fn clear_moves(moves: [(Size, Move)]) -> Map<Size, F64> {
  amounts = moves.map(((_, move)) => move.amount)
  median = (sorted.quantiles(amounts, [0.5]) else panic("there are moves, and none is NaN"))[0]

  // This is the usual standard error of a median, for normal errors that differ in size.
  density = math.sum_of(moves, ((_, move)) => 1.0 / move.error)
  median_error = (math.pi / 2.0 * F64(moves.size)).sqrt() / density

  var clear = Map<Size, F64>()
  for (question, move) in moves {
    amount = move.amount - median
    error = move.error.hypot(median_error)
    if amount.abs() > max(harmless_move, standard_errors * error) { clear[question] = amount }
  }

  clear
}

pub fn find(scale: Scale, groups: [Population], banked: Map<Size, Curve>) -> Drift {
  if banked.is_empty() { return Drift {} }

  tallies = scale.tallies()
  judged = banked.keys().filter(question => tallies[question].has_enough_answers())
  if judged.size < least_questions { return Drift {} }

  found = moves.measure(scale, groups, banked)
  judged_moves = judged.map(question => {
    (question, found.by_question.get(question) else panic("every banked question has a move"))
  })

  Drift { moved: clear_moves(judged_moves), has_converged: found.has_converged }
}
