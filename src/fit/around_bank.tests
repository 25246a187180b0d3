import ../optimize { Evaluation }
import ../synthetic { Class, even_pool, true_curves }
import ./definition {
  expect_slopes, five_questions, plain_log_posterior, sample_point, sample_scale,
}

fn Posterior.evaluate(self, point: [F64]) -> Evaluation {
  @log_density(@start().moved_to(point)).evaluation()
}

test "around a bank, the value and the gradient match the model's definition" {
  (scale, banked) = (sample_scale(), each(2, 5))
  posterior = Posterior.of(scale, populations.of(scale), true_curves(five_questions[..banked]))
  found = posterior.evaluate(sample_point)
  expect (found.value - plain_log_posterior(scale, sample_point, banked)).abs() < 1e-4

  held = List.filled_by(2 * banked, i => i)
  expect_slopes(
    found.gradient,
    sample_point,
    held,
    point => plain_log_posterior(scale, point, banked),
  )
}

test "the gradient is the value's when some questions may join the bank" {
  pool = even_pool(6, -1.0, 1.0)
  var class = Class.new(pool)
  class.sit("X", 40, 0, 5)
  class.sit("Y", 10, 3, 6)
  scale = class.scale()
  posterior = Posterior.of(scale, populations.of(scale), true_curves(pool[..2]))
  expect posterior.joining.keys() == [3, 4]

  point = List.filled_by(18, i => 0.3 * F64(i % 7) - 0.4)
  gradient = posterior.evaluate(point).gradient
  expect_slopes(gradient, point, [0, 1, 2, 3], moved => posterior.evaluate(moved).value)
}
