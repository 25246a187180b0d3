// Fits a scale that's the bank's with the banked difficulties set free, to see how far each has
// moved. No number from this fit is banked, so it needs no stretch.
import ../curve { Curve }
import ../likelihood { Derivatives, Normal }
import ../optimize { Curvature }
import ../populations { Population }
import ../scales { Scale }
import ./model { Model, add_population_priors, usual_max_steps }
import ./parameters { Density, Parameters }

// The usual prior would pass off a strong version as easy questions.
const loose_mean_prior = Normal { mean: 0.0, spread: 5.0 }

const negligible_move = 0.1

// How much harder a question has become, if its sharpness is as banked.
fn move_of(banked: Curve, now: Curve) -> F64 {
  (banked.intercept - now.intercept) / banked.sharpness
}

// Returns the log density of the prior on a banked question's move, and adds its derivatives.
//
// It's a Laplace prior with a rounded peak, which settles the origin where most of the questions
// haven't moved. A normal one would spread a leak over the other questions of its version.
fn add_drift_prior(banked: Curve, now: Curve, edit pair: Derivatives) -> F64 {
  moved = move_of(banked, now)
  distance = moved.hypot(negligible_move)

  // This normal prior has the same gradient here.
  pair.add_prior(
    Normal { mean: 0.0, spread: distance.sqrt() },
    moved,
    (0.0, -1.0 / banked.sharpness),
  )
  -distance
}

// Leaves no gradient for the optimizer to move the sharpness by.
fn hold_sharpness_still(edit pair: Derivatives) {
  pair.first = 0.0
  pair.curvature = Curvature { first: 1.0, cross: 0.0, second: pair.curvature.second }
}

fn log_posterior(model: Model, banked: Map<Size, Curve>, at: Parameters) -> Density {
  var density = Density.flat(at)
  for question, now in at.curves {
    if banked.get(question) is some(curve) {
      density.value += add_drift_prior(curve, now, edit density.by_question[question])
    } else {
      model.add_question_prior(question, at, edit density)
    }
  }

  add_population_priors(model.centered(at.positions), loose_mean_prior, edit density)
  model.add_likelihood(at, edit density)
  model.add_class_prior(at.positions, loose_mean_prior, edit density)
  for question, _ in banked { hold_sharpness_still(edit density.by_question[question]) }
  density
}

// How much harder a banked question seems to be, and the standard error of that.
pub data Move { amount: F64, error: F64 }
pub data Moves { by_question: Map<Size, Move>, has_converged: Bool }

// A move that all the banked questions share can't be told from a change in the class, so the
// errors are only good for comparing one move with the others.
pub fn measure(scale: Scale, groups: [Population], banked: Map<Size, Curve>) -> Moves {
  require not groups.is_empty(), not banked.is_empty()

  model = Model.of(scale, groups)
  best = model.start(banked).climb(usual_max_steps, at => log_posterior(model, banked, at))

  // The errors are taken halfway along each move. At its end, a leak that nearly everyone gets
  // right carries so little information that its error would hide it.
  var halfway = copy best.parameters
  for question, curve in banked {
    edit intercept = halfway.curves[question].intercept
    intercept = (curve.intercept + intercept) / 2.0
  }

  derivatives = log_posterior(model, banked, halfway).by_question
  var by_question = Map<Size, Move>()
  for question, curve in banked {
    by_question[question] = Move {
      amount: move_of(curve, best.parameters.curves[question]),
      error: 1.0 / (curve.sharpness * derivatives[question].curvature.second.sqrt()),
    }
  }

  Moves { by_question, has_converged: best.has_converged }
}
