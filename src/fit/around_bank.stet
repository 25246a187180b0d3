// Fits a scale that's the bank's. The banked questions are held still, and the rest is fitted
// around them.
import ../curve { Curve }
import ../likelihood { Derivatives, Normal }
import ../new_questions
import ../optimize { Curvature }
import ../populations { Population }
import ../scales { Scale, Tally }
import ./model { Fit, Model, add_population_priors, mean_prior, sharpness_prior }
import ./parameters { Density, Parameters }

// A fixed prior would draw every term's new sharpnesses the same way. The next term takes them as
// exact, so a bank's unit would creep. So for the questions that may join the bank, the prior on
// sharpness is stretched by a factor that's fitted too.
const log_stretch_prior = Normal { mean: 0.0, spread: 1.0 }

// A link through this many banked questions is charged half of the stretch's cost. It was tuned on
// simulated courses like those in test/courses.py.
const banked_for_half_cost = 6

// Roughly how much information a question's answers carry about its sharpness.
//
// If the students were all alike, they'd carry `right * wrong / shown` about its intercept. For the
// sharpness, each answer also counts by the square of its student's ability, and the answers where
// that's large are the most predictable. With a spread of 1, that leaves about half for a typical
// question: 0.6 at a sharpness of 1, and 0.4 at 1.4.
fn sharpness_information(tally: Tally) -> F64 {
  0.5 * F64(tally.right) * F64(tally.wrong) / F64(tally.shown())
}

// A pair with no gradient, which the optimizer therefore never moves.
const held_still = Derivatives { curvature: Curvature { first: 1.0, cross: 0.0, second: 1.0 } }

// `joining` has the questions that may join the bank.
type Posterior { model: Model, banked: Map<Size, Curve>, joining: Map<Size, Tally> }

fn Posterior.of(scale: Scale, groups: [Population], banked: Map<Size, Curve>) -> Posterior {
  joining = new_questions.well_answered(scale, banked)
  Posterior { model: Model.of(scale, groups), banked, joining }
}

// There's only a stretch if it has a question to apply to.
fn Posterior.start(self) -> Parameters {
  Parameters { ..@model.start(@banked), log_stretch: if @joining.is_empty() { none } else { 0.0 } }
}

// Returns the log density of the prior on the stretch, less its cost, and adds their derivatives.
//
// The cost is that of integrating out each sharpness, as in empirical Bayes. It draws them in by
// enough to offset their noise, which would make the next class look narrower. Noise in the link
// works the other way, so only a share is charged, and less for a link with few questions.
fn Posterior.add_stretch_prior(self, log_stretch: F64, edit pair: Derivatives) -> F64 {
  var value = log_stretch_prior.log_density(log_stretch)
  pair.add_prior(log_stretch_prior, log_stretch, (1.0, 0.0))

  share = F64(@banked.size) / F64(@banked.size + banked_for_half_cost)
  prior_variance = (sharpness_prior.spread * log_stretch.exp()).powi(2)
  for _, tally in @joining {
    ratio = sharpness_information(tally) * prior_variance
    value -= share * 0.5 * ratio.log1p()
    pair.first -= share * ratio / (1.0 + ratio)
  }

  value
}

// Adds the priors of the new questions, and of any stretch.
fn Posterior.add_question_priors(self, at: Parameters, edit density: Density) {
  var for_stretch = Derivatives {}
  for question in 0..at.curves.size {
    if at.log_stretch is some(log_stretch) and @joining.has(question) {
      for_stretch.add(@model.add_stretched_question_prior(question, at, log_stretch, edit density))
    } else if not @banked.has(question) {
      @model.add_question_prior(question, at, edit density)
    }
  }

  if at.log_stretch is some(log_stretch) {
    density.value += @add_stretch_prior(log_stretch, edit for_stretch)
    density.for_stretch = for_stretch
  }
}

fn Posterior.log_density(self, at: Parameters) -> Density {
  var density = Density.flat(at)
  @add_question_priors(at, edit density)
  add_population_priors(@model.centered(at.positions), mean_prior, edit density)
  @model.add_likelihood(at, edit density)
  @model.add_class_prior(at.positions, mean_prior, edit density)
  for question, _ in @banked { density.by_question[question] = held_still }
  density
}

pub fn fit(scale: Scale, groups: [Population], banked: Map<Size, Curve>, max_steps: Int) -> Fit {
  claim result.curves.size == scale.questions.size
  claim every question, curve in banked {
    if question < scale.questions.size { identical(result.curves[question], curve) }
  }

  posterior = Posterior.of(scale, groups, banked)
  best = posterior.start().climb(max_steps, at => posterior.log_density(at))
  Fit {
    curves: List.filled_by(scale.questions.size, i => banked.get(i) else best.parameters.curves[i]),
    abilities: posterior.model.students(best.parameters),
    has_converged: best.has_converged,
  }
}
