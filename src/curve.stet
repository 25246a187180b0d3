// The two-parameter logistic model of one question.

// The log odds of a right answer are `sharpness * ability + intercept`. That's the same as
// `sharpness * (ability - difficulty)`, but it also works for a question with no sharpness.
pub data Curve { sharpness: F64, intercept: F64 }

// Below this, the difficulty would be a ratio whose divisor is mostly noise.
const least_sharpness_for_difficulty = 0.1

// The fit's priors keep a curve's numbers far below this, so only a fit that broke down passes it.
const largest_parameter = 1e6

pub fn Curve.is_in_range(self) -> Bool {
  @sharpness.abs() <= largest_parameter and @intercept.abs() <= largest_parameter
}

pub fn Curve.log_odds(self, ability: F64) -> F64 { @sharpness * ability + @intercept }

// The chance that a student of this ability gives the key's answer.
pub fn Curve.chance(self, ability: F64) -> F64 {
  claim @log_odds(ability).is_nan() or 0.0 <= result <= 1.0

  // Odds of zero would give 1 anyway. The test is for the prover, which can't see inside `exp`.
  log_odds = @log_odds(ability)
  odds_against = (-log_odds).exp()
  if odds_against > 0.0 or log_odds.is_nan() { 1.0 / (1.0 + odds_against) } else { 1.0 }
}

// The ability at which the chance is a half. It's none if the curve is nearly flat, or falls.
pub fn Curve.difficulty(self) -> F64? {
  if @sharpness < least_sharpness_for_difficulty { return none }
  -@intercept / @sharpness
}

// How much an answer counts toward an ability. A falling curve gets no weight, because it would
// penalize the key's answer, and that would amount to changing the key.
pub fn Curve.weight(self) -> F64 {
  claim result >= 0.0
  claim if @sharpness > 0.0 { result == @sharpness } else { result == 0.0 }

  if @sharpness > 0.0 { @sharpness } else { 0.0 }
}

// A whole number that's clearly above the weight, for a curve that's in range.
pub fn Curve.weight_bound(self) -> Int {
  claim 0 < result <= 2_000_000
  claim if @is_in_range() { F64(result) >= @weight() + 0.5 }

  @weight().to_int_clamped(0, 1_000_000) + 2
}

// How much an answer adds to the precision of an estimate near this ability.
pub fn Curve.information(self, ability: F64) -> F64 {
  chance = @chance(ability)
  @weight() * @weight() * chance * (1.0 - chance)
}

test "a student whose ability equals the difficulty has an even chance" {
  curve = Curve { sharpness: 2.0, intercept: -3.0 }
  expect curve.difficulty() == 1.5 and curve.chance(1.5) == 0.5
  expect curve.chance(-1000.0) == 0.0 and curve.chance(1000.0) == 1.0
}

expect Curve { sharpness: -1.0, intercept: 1.0 }.difficulty() is none
expect Curve { sharpness: 0.099, intercept: 1.0 }.difficulty() is none
expect Curve { sharpness: 0.1, intercept: 1.0 }.difficulty() == -10.0
