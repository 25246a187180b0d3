// Fits the curves of one scale's questions, by marginal maximum likelihood with weak priors.
import parallel
import ./curve { Curve }
import ./likelihood { Batch, Derivatives }
import ./optimize { Curvature, Evaluation }
import ./scales { Scale }

// `curves` has one for each of the scale's questions.
pub data Fit { curves: List<Curve>, has_converged: Bool }

const max_steps = 1000
const batch_size = 4096

// A normal prior. These keep a question finite even if everyone, or nobody, got it right.
data Prior { mean: F64, spread: F64 }

// This lets a sharpness go below zero, since that's how a wrong key shows.
const sharpness_prior = Prior { mean: 1.0, spread: 0.75 }
const intercept_prior = Prior { mean: 0.0, spread: 3.0 }

fn Prior.precision(self) -> F64 { 1.0 / (@spread * @spread) }
fn Prior.gradient(self, x: F64) -> F64 { (@mean - x) * @precision() }
fn Prior.log_density(self, x: F64) -> F64 { -0.5 * (x - @mean) * (x - @mean) * @precision() }

// The parameters are each question's sharpness and intercept.
type Model { question_count: Size, batches: List<Batch> }

fn Model.of(scale: Scale) -> Model {
  batches = scale.sittings.chunks(batch_size).map(sittings => Batch.of(sittings))
  Model { question_count: scale.questions.size, batches }
}

fn Model.curves(self, point: [F64]) -> List<Curve> {
  List.filled_by(@question_count, i => Curve {
    sharpness: point[2 * i],
    intercept: point[2 * i + 1],
  })
}

fn Model.log_posterior(self, point: [F64]) -> Evaluation {
  var value = 0.0, pairs = List<Derivatives>()
  for pair in 0..point.size / 2 {
    (first, second) = (sharpness_prior, intercept_prior)
    (x, y) = (point[2 * pair], point[2 * pair + 1])
    value += first.log_density(x) + second.log_density(y)
    curvature = Curvature { first: first.precision(), cross: 0.0, second: second.precision() }
    pairs.push(Derivatives { first: first.gradient(x), second: second.gradient(y), curvature })
  }

  curves = @curves(point)
  likelihoods = parallel.map(@batches, batch => batch.likelihood(curves))
  for i, batch in @batches {
    value += likelihoods[i].log_value
    for j, outcome in batch.outcomes { pairs[outcome.question].add(likelihoods[i].by_outcome[j]) }
  }

  Evaluation {
    value,
    gradient: pairs.flat_map(pair => [pair.first, pair.second]),
    curvatures: pairs.map(pair => pair.curvature),
  }
}

// Starts each question at a typical sharpness, and at the odds with which it was answered right.
fn starting_point(scale: Scale) -> List<F64> {
  scale.tallies().flat_map(tally => {
    odds = (F64(tally.right) + 0.5) / (F64(tally.wrong) + 0.5)
    [sharpness_prior.mean, odds.ln()]
  })
}

pub fn fit(scale: Scale) -> Fit {
  model = Model.of(scale)
  best = optimize.maximize(starting_point(scale), max_steps, point => model.log_posterior(point))
  Fit { curves: model.curves(best.point), has_converged: best.has_converged }
}
