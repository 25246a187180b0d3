// Estimates one student's ability from their marks and the fitted curves.
//
// The estimate is the most probable ability under a standard normal prior, which is what keeps a
// perfect or zero score finite. Everyone gets the same prior, so the same answers earn the same
// estimate whichever version they came from.
part proofs/ability

import ./curve { Curve }
import ./gradebook { Mark }

pub type StandardError = F64 where 0.0 < it <= 1.0

pub data Estimate { ability: F64, error: StandardError }

// The search counts in ticks of about 1e-10, and this limit on its reach keeps that count within an
// Int. It would take tens of millions of questions in one sitting to pass it.
const ticks_per_unit = 1 << 33
const max_reach = 200_000_000
const max_tick = max_reach * ticks_per_unit

fn ability_at(tick: Int) -> F64 { F64(tick) / F64(ticks_per_unit) }

const errors_in_95_percent = 1.96

pub fn Estimate.low(self) -> F64 { @ability - errors_in_95_percent * @error }
pub fn Estimate.high(self) -> F64 { @ability + errors_in_95_percent * @error }

// The error that's left after answers with this much information. The prior adds 1.
pub fn standard_error(information: F64) -> StandardError { 1.0 / (1.0 + information).sqrt() }

// How hard a mark pulls an estimate up from `ability`, or down if it's negative.
fn pull(mark: Mark, curve: Curve, ability: F64) -> F64 {
  score = if mark.is_right { 1.0 } else { 0.0 }
  curve.weight() * (score - curve.chance(ability))
}

inline fn total_pull(marks: [Mark], curves: [Curve], ability: F64) -> F64 {
  marks.sum(mark => pull(mark, curves[mark.question], ability))
}

inline fn total_information(marks: [Mark], curves: [Curve], ability: F64) -> F64 {
  marks.sum(mark => curves[mark.question].information(ability))
}

spec fn has_curves(marks: [Mark], curves: [Curve]) -> Bool {
  every mark in marks {
    mark.question < curves.size and curves[mark.question].is_in_range()
  }
}

// Only a fit that broke down could make this false.
pub spec fn can_estimate(marks: [Mark], curves: [Curve]) -> Bool {
  has_curves(marks, curves) and total_bound(marks, curves) < max_reach
}

// No mark pulls harder than its weight, so the estimate is closer than this to zero. It's none if
// the curves are out of range.
fn search_reach(marks: [Mark], curves: [Curve]) -> Int? {
  claim never panics
  claim terminates
  claim (result is not none) == can_estimate(marks, curves)
  claim if result is some(reach) { reach == 1 + total_bound(marks, curves) }

  var reach = 1
  for done, mark in marks {
    invariant reach == 1 + total_bound(marks[..done], curves) and reach <= max_reach

    curve = try curves.get(mark.question)
    reach += curve.weight_bound()
    if not curve.is_in_range() or reach > max_reach { return none }
  }

  reach
}

// The slope of the marks' log likelihood, from the model's definition. The prior's is `-ability`,
// so the most probable ability is the one that equals this.
spec fn slope(marks: [Mark], curves: [Curve], ability: F64) -> F64 {
  marks.sum(mark => slope_of(mark, curves, ability))
}

spec fn slope_of(mark: Mark, curves: [Curve], ability: F64) -> F64 {
  curve = curves.get(mark.question) else return 0.0
  curve.weight() * ((if mark.is_right { 1.0 } else { 0.0 }) - curve.chance(ability))
}

// True if the most probable ability is at least this one.
fn is_still_rising(marks: [Mark], curves: [Curve], ability: F64) -> Bool {
  require marks.all(mark => mark.question < curves.size)
  claim result == (slope(marks, curves, ability) >= ability)

  total_pull(marks, curves, ability) >= ability
}

fn error_at(marks: [Mark], curves: [Curve], ability: F64) -> StandardError {
  proved require has_curves(marks, curves), ability.abs() <= F64(max_reach)
  claim never panics
  claim identical(result, 1.0 / (1.0 + information_in(marks, curves, ability)).sqrt())

  prove every mark in marks { 0.0 <= curves[mark.question].information(ability) <= 1e13 }
  information = total_information(marks, curves, ability)
  prove 0.0 <= information <= 1e40
  standard_error(information)
}

pub fn estimate(marks: [Mark], curves: [Curve]) -> Estimate {
  require search_reach(marks, curves) is not none

  // Whatever the score, there's a finite estimate and error bar.
  claim never panics
  claim terminates
  claim result.ability.is_finite() and result.low().is_finite() and result.high().is_finite()

  // The estimate is where the probability stops rising, to within a tick.
  claim any tick in -max_tick..max_tick {
    result.ability == ability_at(tick)
      and slope(marks, curves, ability_at(tick)) >= ability_at(tick)
      and slope(marks, curves, ability_at(tick + 1)) < ability_at(tick + 1)
  }

  // A perfect score is never below average, and a zero score is never above it.
  claim if every mark in marks { mark.is_right } { result.ability >= 0.0 }
  claim if every mark in marks { not mark.is_right } { result.ability <= 0.0 }

  // These let the lemmas below compare two estimates.
  claim identical(result.ability, ability_at(search(marks, curves)))
  claim identical(result.error, 1.0 / (1.0 + information_in(marks, curves, result.ability)).sqrt())

  // The marks' pull falls as the ability rises, so it balances the prior's at just one point.
  reach = (search_reach(marks, curves) else panic("that's required above")) * ticks_per_unit
  proof slope_bounds(marks, curves, ability_at(-reach))
  proof slope_bounds(marks, curves, ability_at(reach))
  var low = -reach, high = reach
  while high - low > 1 {
    invariant -max_tick <= low < high <= max_tick
    invariant slope(marks, curves, ability_at(low)) >= ability_at(low)
    invariant slope(marks, curves, ability_at(high)) < ability_at(high)
    invariant bisect(marks, curves, low, high) == search(marks, curves)

    middle = (low + high) / 2
    proof slope_bounds(marks, curves, ability_at(middle))
    if is_still_rising(marks, curves, ability_at(middle)) { low = middle } else { high = middle }
  }

  ability = ability_at(low)
  proof slope_bounds(marks, curves, ability)
  proof slope_bounds(marks, curves, ability_at(high))
  prove if high <= 0 { ability_at(high) <= 0.0 } else { ability >= 0.0 }
  Estimate { ability, error: error_at(marks, curves, ability) }
}

// True if both are for the same questions, and `better` has every right answer that `worse` has.
spec fn is_no_worse(better: [Mark], worse: [Mark]) -> Bool {
  better.size == worse.size and every i, mark in worse {
    better[i].question == mark.question and (better[i].is_right or not mark.is_right)
  }
}

// Giving the key's answer never lowers an estimate, even on a backwards question.
pub proof fn right_answers_never_lower_it(better: [Mark], worse: [Mark], curves: [Curve]) {
  require is_no_worse(better, worse), can_estimate(worse, curves)
  claim estimate(better, curves).ability >= estimate(worse, curves).ability

  bounds_are_the_same(better, worse, curves)
  reach = (1 + total_bound(worse, curves)) * ticks_per_unit
  bisect_is_monotonic(better, worse, curves, -reach, reach)
  ticks_are_in_order(search(better, curves), search(worse, curves))
}

// True if the two have the same outcomes in the same order, on questions with the same curves.
pub spec fn are_alike(one: [Mark], curves: [Curve], other: [Mark], other_curves: [Curve]) -> Bool {
  one.size == other.size and every i, mark in one {
    mark.is_right == other[i].is_right
      and mark.question < curves.size
      and other[i].question < other_curves.size
      and identical(curves[mark.question], other_curves[other[i].question])
  }
}

// An estimate and its error owe nothing to the curves of the questions that weren't answered.
pub proof fn other_curves_are_ignored(
  one: [Mark],
  curves: [Curve],
  other: [Mark],
  other_curves: [Curve],
) {
  require are_alike(one, curves, other, other_curves)
  require can_estimate(one, curves), can_estimate(other, other_curves)
  claim identical(estimate(one, curves), estimate(other, other_curves))

  sums_are_alike(one, curves, other, other_curves, ability_at(search(one, curves)))
  reach = (1 + total_bound(one, curves)) * ticks_per_unit
  bisections_are_alike(one, curves, other, other_curves, -reach, reach)
}

// Two results of `Estimate.without` that are closer than this may really be the same.
pub const resolution = 0.01

// Newton's method leaves an error of about the square of its last step.
const settled_step = 0.03
const max_newton_steps = 6

// The ability that all but one of the student's marks point to. Estimating afresh for each mark
// would be slow, so this starts from the full estimate, which on a long quiz is one step away.
pub fn Estimate.without(self, left_out: Size, marks: [Mark], curves: [Curve]) -> F64 {
  mark = marks[left_out]
  curve = curves[mark.question]
  var step = -pull(mark, curve, @ability) / (1.0 / (@error * @error) - curve.information(@ability))
  var ability = @ability + step
  for _ in 0..max_newton_steps {
    if step.abs() <= settled_step { return ability }

    other_pull = total_pull(marks, curves, ability) - pull(mark, curve, ability)
    other_information = total_information(marks, curves, ability) - curve.information(ability)
    step = (other_pull - ability) / (1.0 + other_information)
    ability += step
  }

  // Very sharp questions can make the steps overshoot.
  estimate(marks[..left_out] + marks[left_out + 1..], curves).ability
}
