// Estimates one student's ability from their marks and the fitted curves.
//
// The estimate is the most probable ability under a standard normal prior, which is what keeps a
// perfect or zero score finite. Everyone gets the same prior, so the same answers earn the same
// estimate whichever version they came from.
import math
import ./curve { Curve }
import ./gradebook { Mark }

pub type StandardError = F64 where 0.0 < it <= 1.0

pub data Estimate { ability: F64, error: StandardError }

// The search covers this many standard deviations on each side, to a precision of about 1e-10.
const search_reach = 64.0
const halvings = 40

const errors_in_95_percent = 1.96

pub fn Estimate.low(self) -> F64 { @ability - errors_in_95_percent * @error }
pub fn Estimate.high(self) -> F64 { @ability + errors_in_95_percent * @error }

// The error that's left after answers with this much information. The prior adds 1.
pub fn standard_error(information: F64) -> StandardError { 1.0 / (1.0 + information).sqrt() }

// How hard a mark pulls an estimate up from `ability`, or down if it's negative.
fn pull(mark: Mark, curve: Curve, ability: F64) -> F64 {
  score = if mark.is_right { 1.0 } else { 0.0 }
  curve.weight() * (score - curve.chance(ability))
}

fn total_pull(marks: [Mark], curves: [Curve], ability: F64) -> F64 {
  math.sum_of(marks, mark => pull(mark, curves[mark.question], ability))
}

fn total_information(marks: [Mark], curves: [Curve], ability: F64) -> F64 {
  math.sum_of(marks, mark => curves[mark.question].information(ability))
}

pub fn estimate(marks: [Mark], curves: [Curve]) -> Estimate {
  claim result.ability.is_finite()

  // The marks' pull falls as the ability rises, so it balances the prior's at just one point.
  var low = -search_reach, high = search_reach
  for _ in 0..halvings {
    invariant low.abs() <= search_reach and high.abs() <= search_reach

    middle = (low + high) / 2.0
    if total_pull(marks, curves, middle) >= middle { low = middle } else { high = middle }
  }

  Estimate { ability: low, error: standard_error(total_information(marks, curves, low)) }
}

// Two results of `Estimate.without` that are closer than this may really be the same.
pub const resolution = 0.01

// Newton's method leaves an error of about the square of its last step.
const settled_step = 0.03
const max_newton_steps = 6

// The ability that all but one of the student's marks point to. Estimating afresh for each mark
// would be slow, so this starts from the full estimate, which on a long quiz is one step away.
pub fn Estimate.without(self, left_out: Size, marks: [Mark], curves: [Curve]) -> F64 {
  mark = marks[left_out]
  curve = curves[mark.question]
  var step = -pull(mark, curve, @ability) / (1.0 / (@error * @error) - curve.information(@ability))
  var ability = @ability + step
  for _ in 0..max_newton_steps {
    if step.abs() <= settled_step { return ability }

    other_pull = total_pull(marks, curves, ability) - pull(mark, curve, ability)
    other_information = total_information(marks, curves, ability) - curve.information(ability)
    step = (other_pull - ability) / (1.0 + other_information)
    ability += step
  }

  // Very sharp questions can make the steps overshoot.
  estimate(marks[..left_out] + marks[left_out + 1..], curves).ability
}
