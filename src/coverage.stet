// Works out how well the pool measures each level of ability.
import math
import ./ability
import ./curve { Curve }
import ./scales { Scale }

pub table Verdict | label: Str {
  sound           | "ok"
  quiz_gap        | "poor: quiz"
  pool_gap        | "poor: pool"
}

// `pool_error` is the standard error of a student who answered every question in the pool, and
// `quiz_error` that of one who got an average share of them.
pub data Level { ability: F64, quiz_error: F64, pool_error: F64, verdict: Verdict }

// The levels run from -3 to 3, which covers all but about 0.3% of students.
const level_step = 0.5
const levels_per_side = 6

fn verdict(quiz_error: F64, pool_error: F64, max_error: F64) -> Verdict {
  if pool_error > max_error {
    :pool_gap
  } else if quiz_error > max_error {
    :quiz_gap
  } else {
    :sound
  }
}

// `unanswered` has the curves of any other questions that are in the pool.
pub fn levels(
  scale: Scale,
  curves: [Curve],
  max_error: F64,
  unanswered: [Curve] = [],
) -> List<Level> {
  exposures = scale.tallies().map(tally => F64(tally.shown()) / F64(scale.sittings.size))
  List.filled_by(2 * levels_per_side + 1, i => {
    level = F64(i - levels_per_side) * level_step
    information = curves.map(curve => curve.information(level))
    quiz_error = ability.standard_error(math.dot(information, exposures))
    unused = math.sum_of(unanswered, curve => curve.information(level))
    pool_error = ability.standard_error(math.sum(information) + unused)
    Level {
      ability: level,
      quiz_error,
      pool_error,
      verdict: verdict(quiz_error, pool_error, max_error),
    }
  })
}

// Returns the lowest and highest ability of each run of levels that have this verdict.
pub fn spans(all: [Level], wanted: Verdict) -> List<(F64, F64)> {
  var found = List<(F64, F64)>()
  for run in all.chunks_by(level => level.verdict) {
    if run[0].verdict == wanted { found.push((run[0].ability, run[run.size - 1].ability)) }
  }

  found
}
