// Fits a scale that has no banked question. Nothing fixes its origin and unit, so the fit holds the
// populations' average at zero, and afterward moves them to the students' mean and spread.
import math
import ../curve { Curve }
import ../likelihood { Normal }
import ../populations { Population }
import ../scales { Scale }
import ./model { Fit, Model, add_population_priors, combined, mean_prior }
import ./parameters { Density, Parameters }

fn centered(model: Model, at: Parameters) -> Parameters {
  Parameters { ..at, positions: model.centered(at.positions) }
}

fn log_posterior(model: Model, uncentered: Parameters) -> Density {
  at = centered(model, uncentered)
  var density = Density.flat(at)
  for question in 0..at.curves.size { model.add_question_prior(question, at, edit density) }
  add_population_priors(at.positions, mean_prior, edit density)
  model.add_likelihood(at, edit density)

  // This turns the gradient for the centered positions into one for those that they came from.
  for_mean = math.sum_of(density.by_population, pair => pair.first)
  for_log_spread = math.sum_of(density.by_population, pair => pair.second)
  model.add_average_gradient(-for_mean, -for_log_spread, edit density)
  density
}

pub fn fit(scale: Scale, groups: [Population], max_steps: Int) -> Fit {
  claim result.curves.size == scale.questions.size

  model = Model.of(scale, groups)
  best = model.start().climb(max_steps, at => log_posterior(model, at))
  found = centered(model, best.parameters)
  abilities = model.students(found)

  // This moves the origin to the mean of all the students, and makes their spread the unit.
  overall = combined(List.filled_by(groups.size, i => (groups[i].members.size, abilities[i])))
  Fit {
    curves: found.curves.map(curve => Curve {
      sharpness: curve.sharpness * overall.spread,
      intercept: curve.log_odds(overall.mean),
    }),
    abilities: abilities.map(normal => Normal {
      mean: (normal.mean - overall.mean) / overall.spread,
      spread: normal.spread / overall.spread,
    }),
    has_converged: best.has_converged,
  }
}
