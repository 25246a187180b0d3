import ./synthetic { Class, TrueQuestion, even_pool, one_version, root_mean_square }

fn difficulty(curve: Curve) -> F64 { curve.difficulty() else panic("the question is flat") }

test "recovers the questions that the answers were simulated from" {
  pool = even_pool(16, -1.5, 1.5)
  found = fit(one_version(pool, 6000).scale())
  expect found.has_converged

  difficulty_errors = List.filled_by(16, i => difficulty(found.curves[i]) - pool[i].difficulty)
  sharpness_errors = List.filled_by(16, i => found.curves[i].sharpness - pool[i].sharpness)

  // Sampling alone leaves about 0.04 and 0.05 at this size.
  expect root_mean_square(difficulty_errors) < 0.07
  expect root_mean_square(sharpness_errors) < 0.08
}

test "a question that everyone or nobody gets right has a finite curve" {
  var pool = even_pool(6, -1.0, 1.0)
  pool[0].wrong = "A"
  pool[1].right = "B"
  found = fit(one_version(pool, 200).scale())
  expect found.has_converged
  expect 4.0 < found.curves[0].intercept < 10.0 and -10.0 < found.curves[1].intercept < -4.0
}

test "a question with the wrong key has a negative sharpness" {
  pool = even_pool(8, -1.0, 1.0)
    + [TrueQuestion { sharpness: 1.5, difficulty: 0.0, right: "B", wrong: "ACD" }]
  expect fit(one_version(pool, 300).scale()).curves[8].sharpness < 0.0
}

// The model written from its definition, with a fine grid and no logarithms until the end.
fn plain_log_posterior(scale: Scale, point: [F64]) -> F64 {
  var total = 0.0
  for i in 0..scale.questions.size {
    total -= ((point[2 * i] - 1.0) / 0.75).powi(2) / 2.0 + (point[2 * i + 1] / 3.0).powi(2) / 2.0
  }

  for sitting in scale.sittings {
    var chance = 0.0
    for step in -400..=400 {
      z = F64(step) / 50.0
      var product = (-z * z / 2.0).exp() / 2.5066282746310002 / 50.0
      for mark in sitting.marks {
        odds = (point[2 * mark.question] * z + point[2 * mark.question + 1]).exp()
        product *= (if mark.is_right { odds } else { 1.0 }) / (1.0 + odds)
      }

      chance += product
    }

    total += chance.ln()
  }

  total
}

test "the value and the gradient match the model's definition" {
  var class = Class.new(even_pool(5, -1.0, 1.0))
  class.sit("X", 12, 0, 3)
  class.sit("Y", 10, 2, 5)
  scale = class.scale()
  point = List.filled_by(starting_point(scale).size, i => 0.3 * F64(i % 7) - 0.5)
  found = Model.of(scale).log_posterior(point)
  expect (found.value - plain_log_posterior(scale, point)).abs() < 1e-4

  for i in 0..point.size {
    var above = copy point, below = copy point
    above[i] += 1e-4
    below[i] -= 1e-4
    slope = (plain_log_posterior(scale, above) - plain_log_posterior(scale, below)) / 2e-4
    expect (found.gradient[i] - slope).abs() < 1e-4
  }
}

test "the grid is fine enough for a long quiz" {
  scale = one_version(even_pool(400, -1.0, 1.0), 3).scale()
  point = List.filled_by(800, i => if i % 2 == 0 { 1.5 } else { 0.0 })
  expect (Model.of(scale).log_posterior(point).value - plain_log_posterior(scale, point)).abs()
    < 1e-4
}
