import ../optimize { Evaluation }
import ../synthetic { Class, even_pool, root_mean_square, true_curves }
import ./definition { expect_slopes, five_questions, sample_point, sample_scale }

// The sample scale's first three questions are banked.
fn evaluate(point: [F64]) -> Evaluation {
  (scale, banked) = (sample_scale(), true_curves(five_questions[..3]))
  model = Model.of(scale, populations.of(scale))
  log_posterior(model, banked, model.start().moved_to(point)).evaluation()
}

test "the gradient is the value's when the banked questions may drift" {
  gradient = evaluate(sample_point).gradient
  expect_slopes(gradient, sample_point, [0, 2, 4], point => evaluate(point).value)
}

test "two questions' moves differ from the truth by about their standard error" {
  banked = even_pool(8, -1.0, 1.5)
  var pool = copy banked
  pool[5].difficulty -= 1.0
  misses = List.filled_by(150, seed => {
    var class = Class.new(pool, seed)
    class.sit("", 300, 0, 8, mean: 0.7)
    scale = class.scale()
    found = measure(scale, populations.of(scale), true_curves(banked))
    expect found.has_converged

    [_, _, sound, _, _, leaked, ..] = found.by_question.values() else panic("there are eight")
    (leaked.amount - sound.amount + 1.0) / leaked.error.hypot(sound.error)
  })

  expect 0.85 < root_mean_square(misses) < 1.15
}
