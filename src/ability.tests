import ./fit
import ./populations
import ./synthetic { even_pool, one_version }

fn marks_of(outcomes: [Bool]) -> List<Mark> {
  List.filled_by(outcomes.size, question => Mark {
    question,
    answer: "",
    is_right: outcomes[question],
  })
}

test "one right and one wrong answer to like questions balance at zero" {
  found = estimate(marks_of([true, false]), [Curve { sharpness: 2.0, intercept: 0.0 }; 2])
  expect found.ability == 0.0
  expect (found.error - 1.0 / F64(3).sqrt()).abs() < 1e-12
  expect (found.high() - 1.1316).abs() < 1e-4 and found.low() == -found.high()
}

test "perfect and zero scores are finite, and mirror each other" {
  length = each(1, 10, 2000)
  curves = List.filled(length, Curve { sharpness: 1.5, intercept: 0.0 })
  perfect = estimate(marks_of(List.filled(length, true)), curves)
  zero = estimate(marks_of(List.filled(length, false)), curves)
  expect 0.4 < perfect.ability < 5.0 and perfect.error > 0.3
  expect (perfect.ability + zero.ability).abs() < 1e-9
}

test "an estimate isn't held back by the search, even on absurd questions" {
  difficulty = each(10.0, 30.0, 55.0, 70.0)
  curves = List.filled(100, Curve { sharpness: 2.0, intercept: -2.0 * difficulty })
  perfect = estimate(marks_of(List.filled(100, true)), curves)
  expect difficulty < perfect.ability < difficulty + 2.0
}

// The sharpness runs from -12.8 to 12.7, and the intercept from -32 to 31.75.
data Answered { sharpness: i8, intercept: i8, is_right: Bool }

fn Answered.curve(self) -> Curve {
  Curve { sharpness: F64(@sharpness) / 10.0, intercept: F64(@intercept) / 4.0 }
}

// The logarithm of the prior times the marks' chances. It shares no code with `estimate`.
fn plain_log_posterior(answers: [Answered], ability: F64) -> F64 {
  var total = -ability * ability / 2.0
  for answered in answers.filter(answered => answered.sharpness > 0) {
    log_odds = F64(answered.sharpness) / 10.0 * ability + F64(answered.intercept) / 4.0
    against = if answered.is_right { -log_odds } else { log_odds }
    total -= max(against, 0.0) + (1.0 + (-against.abs()).exp()).ln()
  }

  total
}

test "the estimate and its error match the model's definition" (answers: List<Answered>) {
  curves = answers.map(answered => answered.curve())
  found = estimate(marks_of(answers.map(answered => answered.is_right)), curves)
  step = 1e-3
  peak = plain_log_posterior(answers, found.ability)
  below = plain_log_posterior(answers, found.ability - step)
  above = plain_log_posterior(answers, found.ability + step)
  expect below < peak and above < peak

  curvature = (2.0 * peak - below - above) / (step * step)
  expect (found.error * curvature.sqrt() - 1.0).abs() < 1e-3
}

test "an estimate below -64 isn't cut off there" {
  answers = [Answered { sharpness: 2, intercept: 57, is_right: false }]
    + List.filled(248, Answered { sharpness: 3, intercept: 84, is_right: false })
  found = estimate(marks_of(List.filled(249, false)), answers.map(answered => answered.curve()))
  peak = plain_log_posterior(answers, found.ability)
  expect found.ability < -64.0
  expect plain_log_posterior(answers, found.ability + each(-1e-3, 1e-3)) < peak
}

test "giving the key's answer never lowers an estimate" (answers: List<Answered>) {
  curves = answers.map(answered => answered.curve())
  marks = marks_of(answers.map(answered => answered.is_right))
  for i in 0..marks.size {
    var corrected = copy marks
    corrected[i].is_right = true
    expect estimate(corrected, curves).ability >= estimate(marks, curves).ability
  }
}

test "a question that wasn't shown has no effect" (answers: List<Answered>, unshown: Answered) {
  curves = answers.map(answered => answered.curve())
  marks = marks_of(answers.map(answered => answered.is_right))
  expect estimate(marks, curves + [unshown.curve()]) == estimate(marks, curves)
}

test "the error bars hold the true ability for about 95% of students" {
  class = one_version(even_pool(20, -2.0, 2.0), 2000)
  scale = class.scale()
  curves = fit.fit(scale, populations.of(scale)).curves
  var covered = 0
  for i, sitting in scale.sittings {
    found = estimate(sitting.marks, curves)
    if found.low() <= class.abilities[i] <= found.high() { covered += 1 }
  }

  expect 1860 <= covered <= 1940
}

test "leaving a mark out is close to estimating without it" {
  curves =
    List.filled_by(10, i => Curve { sharpness: 1.0 + 0.1 * F64(i), intercept: F64(i % 5 - 2) })
  for pattern in 0..1024 by 7 {
    marks = marks_of(List.filled_by(10, i => ((pattern >> i) & 1) == 1))
    whole = estimate(marks, curves)
    for i in 0..marks.size {
      exact = estimate(marks[..i] + marks[i + 1..], curves)
      expect (whole.without(i, marks, curves) - exact.ability).abs() < resolution / 2.0
    }
  }
}

test "leaving a mark out works for extreme questions" (answers: List<Answered>) {
  curves = answers.map(answered => answered.curve())
  marks = marks_of(answers.map(answered => answered.is_right))
  for i in 0..marks.size {
    exact = estimate(marks[..i] + marks[i + 1..], curves)
    expect (estimate(marks, curves).without(i, marks, curves) - exact.ability).abs() < resolution
  }
}
