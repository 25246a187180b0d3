// Estimates one student's ability from their marks and the fitted curves.
//
// The estimate is the most probable ability under a standard normal prior, which is what keeps a
// perfect or zero score finite. Everyone gets the same prior, so the same answers earn the same
// estimate whichever version they came from.
part proofs/ability

import ./curve { Curve }
import ./gradebook { Mark }

pub type StandardError = F64 where 0.0 < it <= 1.0

pub data Estimate { ability: F64, error: StandardError }

// The search covers this many standard deviations on each side, in ticks of about 1e-10.
const search_reach = 64
const ticks_per_unit = 1 << 33
const last_tick = search_reach * ticks_per_unit

fn ability_at(tick: Int) -> F64 { F64(tick) / F64(ticks_per_unit) }

const errors_in_95_percent = 1.96

pub fn Estimate.low(self) -> F64 { @ability - errors_in_95_percent * @error }
pub fn Estimate.high(self) -> F64 { @ability + errors_in_95_percent * @error }

// The error that's left after answers with this much information. The prior adds 1.
pub fn standard_error(information: F64) -> StandardError { 1.0 / (1.0 + information).sqrt() }

// How hard a mark pulls an estimate up from `ability`, or down if it's negative.
fn pull(mark: Mark, curve: Curve, ability: F64) -> F64 {
  score = if mark.is_right { 1.0 } else { 0.0 }
  curve.weight() * (score - curve.chance(ability))
}

inline fn total_pull(marks: [Mark], curves: [Curve], ability: F64) -> F64 {
  marks.sum(mark => pull(mark, curves[mark.question], ability))
}

inline fn total_information(marks: [Mark], curves: [Curve], ability: F64) -> F64 {
  marks.sum(mark => curves[mark.question].information(ability))
}

pub spec fn has_curves(marks: [Mark], curves: [Curve]) -> Bool {
  every mark in marks {
    mark.question < curves.size and curves[mark.question].is_in_range()
  }
}

// The slope of the marks' log likelihood, from the model's definition. The prior's is `-ability`,
// so the most probable ability is the one that equals this.
spec fn slope(marks: [Mark], curves: [Curve], ability: F64) -> F64 {
  marks.sum(mark => slope_of(mark, curves, ability))
}

spec fn slope_of(mark: Mark, curves: [Curve], ability: F64) -> F64 {
  curve = curves.get(mark.question) else return 0.0
  curve.weight() * ((if mark.is_right { 1.0 } else { 0.0 }) - curve.chance(ability))
}

// True if the most probable ability is at least this one.
fn is_still_rising(marks: [Mark], curves: [Curve], ability: F64) -> Bool {
  require marks.all(mark => mark.question < curves.size)
  claim result == (slope(marks, curves, ability) >= ability)

  total_pull(marks, curves, ability) >= ability
}

fn error_at(marks: [Mark], curves: [Curve], ability: F64) -> StandardError {
  proved require has_curves(marks, curves), ability.abs() <= F64(search_reach)
  claim never panics

  prove every mark in marks { 0.0 <= curves[mark.question].information(ability) <= 1e13 }
  information = total_information(marks, curves, ability)
  prove 0.0 <= information <= 1e40
  standard_error(information)
}

pub fn estimate(marks: [Mark], curves: [Curve]) -> Estimate {
  require marks.all(mark => mark.question < curves.size and curves[mark.question].is_in_range())

  // Whatever the score, there's a finite estimate and error bar.
  claim never panics
  claim terminates
  claim result.ability.is_finite() and result.low().is_finite() and result.high().is_finite()

  // The estimate is where the probability stops rising, to within a tick. It's only at an end of
  // the search if the probability is still rising toward that end.
  claim any tick in -last_tick..last_tick {
    result.ability == ability_at(tick)
      and (tick == -last_tick or slope(marks, curves, ability_at(tick)) >= ability_at(tick))
      and (tick + 1 == last_tick
        or slope(marks, curves, ability_at(tick + 1)) < ability_at(tick + 1))
  }

  // A perfect score is never below average, and a zero score is never above it.
  claim if every mark in marks { mark.is_right } { result.ability >= 0.0 }
  claim if every mark in marks { not mark.is_right } { result.ability <= 0.0 }

  // This is what lets `right_answers_never_lower_it` compare two estimates.
  claim result.ability == ability_at(bisect(marks, curves, -last_tick, last_tick))

  // The marks' pull falls as the ability rises, so it balances the prior's at just one point.
  var low = -last_tick, high = last_tick
  while high - low > 1 {
    invariant -last_tick <= low < high <= last_tick
    invariant low == -last_tick or slope(marks, curves, ability_at(low)) >= ability_at(low)
    invariant high == last_tick or slope(marks, curves, ability_at(high)) < ability_at(high)
    invariant bisect(marks, curves, low, high) == bisect(marks, curves, -last_tick, last_tick)

    middle = (low + high) / 2
    proof slope_bounds(marks, curves, ability_at(middle))
    if is_still_rising(marks, curves, ability_at(middle)) { low = middle } else { high = middle }
  }

  ability = ability_at(low)
  proof slope_bounds(marks, curves, ability)
  proof slope_bounds(marks, curves, ability_at(high))
  Estimate { ability, error: error_at(marks, curves, ability) }
}

// True if both are for the same questions, and `better` has every right answer that `worse` has.
spec fn is_no_worse(better: [Mark], worse: [Mark]) -> Bool {
  better.size == worse.size and every i, mark in worse {
    better[i].question == mark.question and (better[i].is_right or not mark.is_right)
  }
}

// Giving the key's answer never lowers an estimate, even on a backwards question.
pub proof fn right_answers_never_lower_it(better: [Mark], worse: [Mark], curves: [Curve]) {
  require is_no_worse(better, worse), has_curves(worse, curves)
  claim estimate(better, curves).ability >= estimate(worse, curves).ability

  bisect_is_monotonic(better, worse, curves, -last_tick, last_tick)
  ticks_are_in_order(
    bisect(better, curves, -last_tick, last_tick),
    bisect(worse, curves, -last_tick, last_tick),
  )
}

// Two results of `Estimate.without` that are closer than this may really be the same.
pub const resolution = 0.01

// Newton's method leaves an error of about the square of its last step.
const settled_step = 0.03
const max_newton_steps = 6

// The ability that all but one of the student's marks point to. Estimating afresh for each mark
// would be slow, so this starts from the full estimate, which on a long quiz is one step away.
pub fn Estimate.without(self, left_out: Size, marks: [Mark], curves: [Curve]) -> F64 {
  mark = marks[left_out]
  curve = curves[mark.question]
  var step = -pull(mark, curve, @ability) / (1.0 / (@error * @error) - curve.information(@ability))
  var ability = @ability + step
  for _ in 0..max_newton_steps {
    if step.abs() <= settled_step { return ability }

    other_pull = total_pull(marks, curves, ability) - pull(mark, curve, ability)
    other_information = total_information(marks, curves, ability) - curve.information(ability)
    step = (other_pull - ability) / (1.0 + other_information)
    ability += step
  }

  // Very sharp questions can make the steps overshoot.
  estimate(marks[..left_out] + marks[left_out + 1..], curves).ability
}
