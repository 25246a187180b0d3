// The likelihood of the marks, with each student's unknown ability integrated out on a grid.
import math
import ./curve { Curve }
import ./gradebook { Sitting }
import ./optimize { Curvature }

pub data Normal { mean: F64, spread: F64 }

pub fn Normal.precision(self) -> F64 { 1.0 / (@spread * @spread) }

// Leaves out the term that doesn't depend on `x`.
pub fn Normal.log_density(self, x: F64) -> F64 { -0.5 * (x - @mean).powi(2) * @precision() }

// The derivative of `log_density`.
pub fn Normal.gradient(self, x: F64) -> F64 { (@mean - x) * @precision() }

const grid_reach = 5.5  // In standard deviations, on each side of the mean.
const widest_grid_step = 0.25

// A long quiz pins an ability down to about 1 / sqrt(length), and the grid has to resolve that.
fn grid_for(longest_sitting: Int) -> List<F64> {
  step = min(widest_grid_step, 1.2 / F64(longest_sitting).sqrt())
  per_side = (grid_reach / step).ceil().to_int() else panic("the step is positive")
  List.filled_by(2 * per_side + 1, i => F64(i - per_side) * step)
}

pub data Outcome { question: Size, is_right: Bool }

// Sittings from one population, which share the work of finding each outcome's chances.
pub type Batch {
  pub readonly outcomes: List<Outcome>,
  sittings: List<List<Size>>,  // Each mark is a position in `outcomes`.
  grid: List<F64>,
  log_weights: List<F64>,  // The share of a normal population at each point of the grid.
}

// `members` are positions in `sittings`.
pub fn Batch.of(sittings: [Sitting], members: [Size]) -> Batch {
  var positions = Map<Outcome, Size>(), encoded = List<List<Size>>(), longest = 1
  for member in members {
    var row = List<Size>()
    for mark in sittings[member].marks {
      outcome = Outcome { question: mark.question, is_right: mark.is_right }
      unused = positions.size
      row.push(positions.get_or_insert(outcome, unused))
    }

    longest = max(longest, row.size)
    encoded.push(row)
  }

  grid = grid_for(longest)
  log_total = math.sum_of(grid, z => (-0.5 * z * z).exp()).ln()
  log_weights = grid.map(z => -0.5 * z * z - log_total)
  Batch { outcomes: positions.keys(), sittings: encoded, grid, log_weights }
}

pub fn Batch.size(self) -> Int { @sittings.size }

// The gradient and curvature for one pair of parameters.
pub data Derivatives {
  first: F64 = 0.0,
  second: F64 = 0.0,
  curvature: Curvature = Curvature { first: 0.0, cross: 0.0, second: 0.0 },
}

// Adds a term that has this gradient and curvature for some quantity, such as an answer's log odds,
// which the two parameters move at the given rates.
fn Derivatives.add_term(edit self, gradient: F64, curvature: F64, rates: (F64, F64)) {
  @first += gradient * rates.0
  @second += gradient * rates.1
  @curvature.first += curvature * rates.0 * rates.0
  @curvature.cross += curvature * rates.0 * rates.1
  @curvature.second += curvature * rates.1 * rates.1
}

// Adds a prior on a quantity whose value is `x`.
pub fn Derivatives.add_prior(edit self, prior: Normal, x: F64, rates: (F64, F64)) {
  @add_term(prior.gradient(x), prior.precision(), rates)
}

pub fn Derivatives.add(edit self, other: Derivatives) {
  @first += other.first
  @second += other.second
  @curvature.first += other.curvature.first
  @curvature.cross += other.curvature.cross
  @curvature.second += other.curvature.second
}

// `by_outcome` is for the sharpness and intercept of each outcome's question, and `for_population`
// is for the population's mean and the logarithm of its spread.
pub data Likelihood { log_value: F64, by_outcome: List<Derivatives>, for_population: Derivatives }

// The logarithm of the chance that has these log odds, in a form that can't overflow.
fn log_chance(log_odds: F64) -> F64 { min(log_odds, 0.0) - (-log_odds.abs()).exp().log1p() }

fn add_to(edit totals: [F64], values: [F64]) {
  require totals.size == values.size

  for i, edit total in totals { total += values[i] }
}

// Turns logarithms into shares that add up to 1, and returns the logarithm of their old total.
fn normalize(edit logs: [F64]) -> F64 {
  peak = logs.max() else panic("a grid isn't empty")
  for edit entry in logs { entry = (entry - peak).exp() }
  total = math.sum(logs)
  for edit entry in logs { entry /= total }
  peak + total.ln()
}

// The ability at each point of the grid.
fn Batch.abilities(self, population: Normal) -> List<F64> {
  @grid.map(z => population.mean + population.spread * z)
}

// For each outcome, the logarithm of its chance at each of these abilities.
fn Batch.log_chances(self, curves: [Curve], abilities: [F64]) -> List<List<F64>> {
  @outcomes.map(outcome => {
    sign = if outcome.is_right { 1.0 } else { -1.0 }
    abilities.map(ability => log_chance(sign * curves[outcome.question].log_odds(ability)))
  })
}

// Returns the chance that a sitting's student is at each point of the grid, and the logarithm of
// the sitting's likelihood.
fn Batch.posterior(self, sitting: [Size], log_chances: [List<F64>]) -> (List<F64>, F64) {
  var posterior = copy @log_weights
  for outcome in sitting { add_to(edit posterior, log_chances[outcome]) }
  log_likelihood = normalize(edit posterior)
  (posterior, log_likelihood)
}

// Returns the mean and the spread of the abilities that the sittings' marks point to.
pub fn Batch.students(self, curves: [Curve], population: Normal) -> Normal {
  abilities = @abilities(population)
  log_chances = @log_chances(curves, abilities)
  var shares = List.filled(@grid.size, 0.0)
  for sitting in @sittings { add_to(edit shares, @posterior(sitting, log_chances).0) }
  for edit share in shares { share /= F64(@sittings.size) }

  mean = math.dot(shares, abilities)
  variance = math.dot(shares, abilities.map(ability => (ability - mean).powi(2)))
  Normal { mean, spread: variance.sqrt() }
}

// The gradient is exact. The curvature is what it would be if the abilities were known, as in the
// EM algorithm, which overstates it but is always positive.
pub fn Batch.likelihood(self, curves: [Curve], population: Normal) -> Likelihood {
  abilities = @abilities(population)
  log_chances = @log_chances(curves, abilities)

  // How many students are expected at each point of the grid, among those with each outcome.
  var students = List.filled(@outcomes.size, List.filled(@grid.size, 0.0)), log_value = 0.0
  for sitting in @sittings {
    (posterior, log_likelihood) = @posterior(sitting, log_chances)
    log_value += log_likelihood
    for outcome in sitting { add_to(edit students[outcome], posterior) }
  }

  var by_outcome = List<Derivatives>(), for_population = Derivatives {}
  for position, outcome in @outcomes {
    curve = curves[outcome.question]
    score = if outcome.is_right { 1.0 } else { 0.0 }
    var for_question = Derivatives {}
    for point, count in students[position] {
      chance = curve.chance(abilities[point])
      (residual, variance) = (count * (score - chance), count * chance * (1.0 - chance))
      for_question.add_term(residual, variance, (abilities[point], 1.0))
      rates = (curve.sharpness, curve.sharpness * (abilities[point] - population.mean))
      for_population.add_term(residual, variance, rates)
    }

    by_outcome.push(for_question)
  }

  Likelihood { log_value, by_outcome, for_population }
}
