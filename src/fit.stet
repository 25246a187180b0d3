// Fits the curves of one scale's questions, by marginal maximum likelihood with weak priors. All
// the versions are fitted together, so a shared question has one curve, and that links them.
import math
import parallel
import ./curve { Curve }
import ./likelihood { Batch, Derivatives, Normal }
import ./optimize { Curvature, Evaluation }
import ./populations { Population }
import ./scales { Scale }

// `curves` has one for each of the scale's questions, and `abilities` one for each population.
// Taken together, the students' abilities have a mean of 0 and a standard deviation of 1.
pub data Fit { curves: List<Curve>, abilities: List<Normal>, has_converged: Bool }

const usual_max_steps = 1000
const batch_size = 4096

// The priors keep a question finite even if everyone, or nobody, got it right. They let a sharpness
// go below zero, since that's how a wrong key shows.
const sharpness_prior = Normal { mean: 1.0, spread: 0.75 }
const intercept_prior = Normal { mean: 0.0, spread: 3.0 }
const mean_prior = Normal { mean: 0.0, spread: 1.0 }
const log_spread_prior = Normal { mean: 0.0, spread: 0.25 }

// The parameters come in pairs: each question's sharpness and intercept, and then each population's
// mean and the logarithm of its spread.
type Model {
  question_count: Size,
  shares: List<F64>,             // Each population's share of the students.
  batches: List<(Size, Batch)>,  // With each one's population.
}

fn Model.of(scale: Scale, groups: [Population]) -> Model {
  var batches = List<(Size, Batch)>()
  for population, group in groups {
    for members in group.members.chunks(batch_size) {
      batches.push((population, Batch.of(scale.sittings, members)))
    }
  }

  shares = groups.map(group => F64(group.members.size) / F64(scale.sittings.size))
  Model { question_count: scale.questions.size, shares, batches }
}

fn Model.curves(self, point: [F64]) -> List<Curve> {
  List.filled_by(@question_count, i => Curve {
    sharpness: point[2 * i],
    intercept: point[2 * i + 1],
  })
}

fn Model.pair_of(self, population: Int) -> Int { @question_count + population }

fn Model.abilities(self, point: [F64], population: Int) -> Normal {
  pair = @pair_of(population)
  Normal { mean: point[2 * pair], spread: point[2 * pair + 1].exp() }
}

// Fixes the origin and unit, by making each of the populations' parameters average zero. Holding
// one population still instead would let the questions' priors stretch all the others against it.
fn Model.centered(self, point: [F64]) -> List<F64> {
  var centered = copy point
  for side in 0..2 {
    places = @population_places(side)
    average = math.sum_of_pairs(@shares, places, (share, at) => share * point[at])
    for at in places { centered[at] -= average }
  }

  centered
}

// Turns a gradient for a centered point into one for the point that it came from.
fn Model.uncenter_gradient(self, edit gradient: [F64]) {
  for side in 0..2 {
    places = @population_places(side)
    total = math.sum_of(places, at => gradient[at])
    for population, at in places { gradient[at] -= @shares[population] * total }
  }
}

// Where the first or the second parameter of each population is.
fn Model.population_places(self, side: Int) -> List<Int> {
  List.filled_by(@shares.size, population => 2 * @pair_of(population) + side)
}

fn Model.priors(self, pair: Int) -> (Normal, Normal) {
  if pair < @question_count {
    (sharpness_prior, intercept_prior)
  } else {
    (mean_prior, log_spread_prior)
  }
}

fn Model.log_posterior(self, uncentered: [F64]) -> Evaluation {
  point = @centered(uncentered)
  var value = 0.0, pairs = List<Derivatives>()
  for pair in 0..point.size / 2 {
    (first, second) = @priors(pair)
    (x, y) = (point[2 * pair], point[2 * pair + 1])
    value += first.log_density(x) + second.log_density(y)
    curvature = Curvature { first: first.precision(), cross: 0.0, second: second.precision() }
    pairs.push(Derivatives { first: first.gradient(x), second: second.gradient(y), curvature })
  }

  curves = @curves(point)
  likelihoods = parallel.map(
    @batches,
    ((population, batch)) => batch.likelihood(curves, @abilities(point, population)),
  )
  for i, (population, batch) in @batches {
    value += likelihoods[i].log_value
    for j, outcome in batch.outcomes { pairs[outcome.question].add(likelihoods[i].by_outcome[j]) }
    pairs[@pair_of(population)].add(likelihoods[i].for_population)
  }

  var gradient = pairs.flat_map(pair => [pair.first, pair.second])
  @uncenter_gradient(edit gradient)
  Evaluation { value, gradient, curvatures: pairs.map(pair => pair.curvature) }
}

// Starts each question at a typical sharpness and at the odds with which it was answered right, and
// the populations all alike.
fn starting_point(scale: Scale, groups: [Population]) -> List<F64> {
  for_questions = scale.tallies().flat_map(tally => {
    odds = (F64(tally.right) + 0.5) / (F64(tally.wrong) + 0.5)
    [sharpness_prior.mean, odds.ln()]
  })

  for_questions + List.filled(2 * groups.size, 0.0)
}

// The mean and the spread of several groups together. Each comes with its number of students.
fn combined(groups: [(Int, Normal)]) -> Normal {
  total = F64(groups.sum(((count, _)) => count))
  mean = math.sum_of(groups, ((count, normal)) => F64(count) * normal.mean) / total
  squares = math.sum_of(
    groups,
    ((count, normal)) => F64(count) * (normal.spread.powi(2) + (normal.mean - mean).powi(2)),
  )
  Normal { mean, spread: (squares / total).sqrt() }
}

// The mean and the spread of each population's actual students. They can be well away from the
// population's parameters when the questions, and so their priors, outnumber the students.
fn Model.students(self, point: [F64]) -> List<Normal> {
  curves = @curves(point)
  by_batch = parallel.map(
    @batches,
    ((population, batch)) => batch.students(curves, @abilities(point, population)),
  )

  // The parameters count as one more student, so that even a class of one has a spread.
  var parts: List<List<(Int, Normal)>> =
    List.filled_by(@shares.size, i => [(1, @abilities(point, i))])
  for i, (population, batch) in @batches { parts[population].push((batch.size(), by_batch[i])) }
  parts.map(part => combined(part))
}

pub fn fit(scale: Scale, groups: [Population], max_steps: Int = usual_max_steps) -> Fit {
  require not groups.is_empty()

  model = Model.of(scale, groups)
  start = starting_point(scale, groups)
  best = optimize.maximize(start, max_steps, point => model.log_posterior(point))
  point = model.centered(best.point)
  abilities = model.students(point)

  // This moves the origin to the mean of all the students, and makes their spread the unit.
  overall = combined(List.filled_by(groups.size, i => (groups[i].members.size, abilities[i])))
  Fit {
    curves: model.curves(point).map(curve => Curve {
      sharpness: curve.sharpness * overall.spread,
      intercept: curve.log_odds(overall.mean),
    }),
    abilities: abilities.map(normal => Normal {
      mean: (normal.mean - overall.mean) / overall.spread,
      spread: normal.spread / overall.spread,
    }),
    has_converged: best.has_converged,
  }
}
