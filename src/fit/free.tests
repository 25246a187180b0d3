import ../optimize { Evaluation }
import ../synthetic { even_pool, one_version }
import ./definition { expect_slopes, plain_log_posterior, sample_point, sample_scale }

fn evaluate(scale: Scale, point: [F64]) -> Evaluation {
  model = Model.of(scale, populations.of(scale))
  log_posterior(model, model.start().moved_to(point)).evaluation()
}

test "a free fit's value and gradient match the model's definition" {
  scale = sample_scale()
  found = evaluate(scale, sample_point)
  expect (found.value - plain_log_posterior(scale, sample_point)).abs() < 1e-4
  expect_slopes(found.gradient, sample_point, [], point => plain_log_posterior(scale, point))
}

test "the grid is fine enough for a long quiz" {
  scale = one_version(even_pool(400, -1.0, 1.0), 3).scale()
  point = List.filled_by(802, i => if i % 2 == 0 { 1.5 } else { 0.0 })
  expect (evaluate(scale, point).value - plain_log_posterior(scale, point)).abs() < 1e-4
}
