// Estimates one student's ability from their marks and the fitted curves.
//
// The estimate is the most probable ability under a standard normal prior, which is what keeps a
// perfect or zero score finite. Everyone gets the same prior, so the same answers earn the same
// estimate whichever version they came from.
import math
import ./curve { Curve }
import ./gradebook { Mark }

pub type StandardError = F64 where 0.0 < it <= 1.0

pub data Estimate { ability: F64, error: StandardError }

// The search covers this many standard deviations on each side, to a precision of about 1e-10.
const search_reach = 64.0
const halvings = 40

const errors_in_95_percent = 1.96

pub fn Estimate.low(self) -> F64 { @ability - errors_in_95_percent * @error }
pub fn Estimate.high(self) -> F64 { @ability + errors_in_95_percent * @error }

// The error that's left after answers with this much information. The prior adds 1.
pub fn standard_error(information: F64) -> StandardError { 1.0 / (1.0 + information).sqrt() }

// How hard a mark pulls an estimate up from `ability`, or down if it's negative.
fn pull(mark: Mark, curve: Curve, ability: F64) -> F64 {
  score = if mark.is_right { 1.0 } else { 0.0 }
  curve.weight() * (score - curve.chance(ability))
}

pub fn estimate(marks: [Mark], curves: [Curve]) -> Estimate {
  claim result.ability.is_finite()

  // The marks' pull falls as the ability rises, so it balances the prior's at just one point.
  var low = -search_reach, high = search_reach
  for _ in 0..halvings {
    invariant low.abs() <= search_reach and high.abs() <= search_reach

    middle = (low + high) / 2.0
    total_pull = math.sum_of(marks, mark => pull(mark, curves[mark.question], middle))
    if total_pull >= middle { low = middle } else { high = middle }
  }

  information = math.sum_of(marks, mark => curves[mark.question].information(low))
  Estimate { ability: low, error: standard_error(information) }
}

// The ability that the student's other marks point to, by one Newton step from the full estimate.
pub fn Estimate.without(self, mark: Mark, curve: Curve) -> F64 {
  precision = 1.0 / (@error * @error) - curve.information(@ability)
  @ability - pull(mark, curve, @ability) / precision
}
