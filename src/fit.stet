// Fits the curves of one scale's questions, by marginal maximum likelihood with weak priors. Each
// kind of fit has its own module in fit/.
import ./curve { Curve }
import ./fit/around_bank
import ./fit/free
import ./fit/model { Fit, usual_max_steps }
import ./populations { Population }
import ./scales { Scale }

pub fn fit(
  scale: Scale,
  groups: [Population],
  banked: Map<Size, Curve> = Map(),
  max_steps: Int = usual_max_steps,
) -> Fit {
  require not groups.is_empty()

  claim result.curves.size == scale.questions.size

  // A banked question keeps its curve, whatever the answers to it.
  claim every question, curve in banked {
    if question < scale.questions.size {
      question < result.curves.size and identical(result.curves[question], curve)
    }
  }

  if banked.is_empty() {
    free.fit(scale, groups, max_steps)
  } else {
    around_bank.fit(scale, groups, banked, max_steps)
  }
}
