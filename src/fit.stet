// Fits the curves of one scale's questions, by marginal maximum likelihood with weak priors. All
// the versions are fitted together, so a shared question has one curve, and that links them.
import math
import parallel
import ./curve { Curve }
import ./likelihood { Batch, Derivatives, Normal }
import ./optimize { Curvature, Evaluation }
import ./populations { Population }
import ./scales { Scale }

// `curves` has one for each of the scale's questions, and `abilities` one for each population.
// Taken together, the students' abilities have a mean of 0 and a standard deviation of 1.
pub data Fit { curves: List<Curve>, abilities: List<Normal>, has_converged: Bool }

const max_steps = 1000
const batch_size = 4096

// The priors keep a question finite even if everyone, or nobody, got it right. They let a sharpness
// go below zero, since that's how a wrong key shows.
const sharpness_prior = Normal { mean: 1.0, spread: 0.75 }
const intercept_prior = Normal { mean: 0.0, spread: 3.0 }
const mean_prior = Normal { mean: 0.0, spread: 1.0 }
const log_spread_prior = Normal { mean: 0.0, spread: 0.25 }

// The parameters are each question's sharpness and intercept, and then each population's mean and
// the logarithm of its spread. The first population has none, since it fixes the origin and unit.
type Model { question_count: Size, batches: List<(Size, Batch)> }  // With each one's population.

fn Model.of(scale: Scale, groups: [Population]) -> Model {
  var batches = List<(Size, Batch)>()
  for population, group in groups {
    for members in group.members.chunks(batch_size) {
      batches.push((population, Batch.of(scale.sittings, members)))
    }
  }

  Model { question_count: scale.questions.size, batches }
}

fn Model.curves(self, point: [F64]) -> List<Curve> {
  List.filled_by(@question_count, i => Curve {
    sharpness: point[2 * i],
    intercept: point[2 * i + 1],
  })
}

fn Model.pair_of(self, population: Size) -> Int? {
  if population == 0 { none } else { @question_count + population - 1 }
}

fn Model.abilities(self, point: [F64], population: Size) -> Normal {
  pair = @pair_of(population) else return Normal { mean: 0.0, spread: 1.0 }
  Normal { mean: point[2 * pair], spread: point[2 * pair + 1].exp() }
}

fn Model.priors(self, pair: Int) -> (Normal, Normal) {
  if pair < @question_count {
    (sharpness_prior, intercept_prior)
  } else {
    (mean_prior, log_spread_prior)
  }
}

fn Model.log_posterior(self, point: [F64]) -> Evaluation {
  var value = 0.0, pairs = List<Derivatives>()
  for pair in 0..point.size / 2 {
    (first, second) = @priors(pair)
    (x, y) = (point[2 * pair], point[2 * pair + 1])
    value += first.log_density(x) + second.log_density(y)
    curvature = Curvature { first: first.precision(), cross: 0.0, second: second.precision() }
    pairs.push(Derivatives { first: first.gradient(x), second: second.gradient(y), curvature })
  }

  curves = @curves(point)
  likelihoods = parallel.map(
    @batches,
    ((population, batch)) => batch.likelihood(curves, @abilities(point, population)),
  )
  for i, (population, batch) in @batches {
    value += likelihoods[i].log_value
    for j, outcome in batch.outcomes { pairs[outcome.question].add(likelihoods[i].by_outcome[j]) }
    if @pair_of(population) is some(pair) { pairs[pair].add(likelihoods[i].for_population) }
  }

  Evaluation {
    value,
    gradient: pairs.flat_map(pair => [pair.first, pair.second]),
    curvatures: pairs.map(pair => pair.curvature),
  }
}

// Starts each question at a typical sharpness and at the odds with which it was answered right, and
// each population like the first.
fn starting_point(scale: Scale, groups: [Population]) -> List<F64> {
  for_questions = scale.tallies().flat_map(tally => {
    odds = (F64(tally.right) + 0.5) / (F64(tally.wrong) + 0.5)
    [sharpness_prior.mean, odds.ln()]
  })

  for_questions + List.filled(2 * (groups.size - 1), 0.0)
}

// The mean and the spread of all the populations' students together.
fn combined(abilities: [Normal], groups: [Population]) -> Normal {
  students = F64(groups.sum(group => group.members.size))
  shares = groups.map(group => F64(group.members.size) / students)
  mean = math.sum_of_pairs(shares, abilities, (share, normal) => share * normal.mean)
  variance = math.sum_of_pairs(
    shares,
    abilities,
    (share, normal) => share * (normal.spread.powi(2) + (normal.mean - mean).powi(2)),
  )
  Normal { mean, spread: variance.sqrt() }
}

pub fn fit(scale: Scale, groups: [Population]) -> Fit {
  require not groups.is_empty()

  model = Model.of(scale, groups)
  start = starting_point(scale, groups)
  best = optimize.maximize(start, max_steps, point => model.log_posterior(point))
  abilities = List.filled_by(groups.size, population => model.abilities(best.point, population))

  // Changes the origin and unit from the first population's to those of all the students.
  overall = combined(abilities, groups)
  Fit {
    curves: model.curves(best.point).map(curve => Curve {
      sharpness: curve.sharpness * overall.spread,
      intercept: curve.log_odds(overall.mean),
    }),
    abilities: abilities.map(normal => Normal {
      mean: (normal.mean - overall.mean) / overall.spread,
      spread: normal.spread / overall.spread,
    }),
    has_converged: best.has_converged,
  }
}
