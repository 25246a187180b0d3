import ./optimize { Evaluation }
import ./synthetic {
  Class, TrueQuestion, even_pool, mean, one_version, root_mean_square, spread, true_curves,
}

fn fit_class(class: Class, banked: [TrueQuestion] = []) -> Fit {
  scale = class.scale()
  fit(scale, populations.of(scale), true_curves(banked))
}

fn difficulty(curve: Curve) -> F64 { curve.difficulty() else panic("the question is flat") }

test "a fit recovers the questions that the answers were simulated from" {
  pool = even_pool(16, -1.5, 1.5)
  found = fit_class(one_version(pool, 6000))
  expect found.has_converged

  difficulty_errors = List.filled_by(16, i => difficulty(found.curves[i]) - pool[i].difficulty)
  sharpness_errors = List.filled_by(16, i => found.curves[i].sharpness - pool[i].sharpness)

  // Sampling alone leaves about 0.04 and 0.05 at this size.
  expect root_mean_square(difficulty_errors) < 0.07
  expect root_mean_square(sharpness_errors) < 0.08
}

test "a fit that runs out of steps says so" {
  scale = one_version(even_pool(6, -1.0, 1.0), 200).scale()
  expect not fit(scale, populations.of(scale), max_steps: 2).has_converged
}

test "a question that everyone or nobody gets right has a finite curve" {
  var pool = even_pool(6, -1.0, 1.0)
  pool[0].wrong = "A"
  pool[1].right = "B"
  found = fit_class(one_version(pool, 200))
  expect found.has_converged
  expect 4.0 < found.curves[0].intercept < 10.0 and -10.0 < found.curves[1].intercept < -4.0
}

test "a question with the wrong key has a negative sharpness" {
  pool = even_pool(8, -1.0, 1.0)
    + [TrueQuestion { sharpness: 1.5, difficulty: 0.0, right: "B", wrong: "ACD" }]
  expect fit_class(one_version(pool, 300)).curves[8].sharpness < 0.0
}

test "a fit tells a stronger group from an easier version" {
  var class = Class.new(even_pool(24, -2.0, 2.0))
  class.sit("easy", 2000, 0, 14, mean: -0.75)
  class.sit("hard", 2000, 10, 24, mean: 0.75)
  found = fit_class(class)
  expect found.has_converged

  // All the students together have a spread of 1.25, which becomes the unit.
  expect (found.abilities[0].mean + 0.6).abs() < 0.04
    and (found.abilities[1].mean - 0.6).abs() < 0.04
  expect found.abilities.all(normal => (normal.spread - 0.8).abs() < 0.06)
  truth = even_pool(24, -1.6, 1.6)
  expect root_mean_square(
    List.filled_by(24, i => difficulty(found.curves[i]) - truth[i].difficulty)
  ) < 0.08
}

test "the largest version isn't squeezed by the priors of a large pool" {
  // The 10 shared questions leave an error of about 0.08 in any one class.
  errors = List.filled_by(20, seed => {
    var class = Class.new(even_pool(120, -1.5, 1.5), seed)
    class.sit("X", 151, 0, 65)
    class.sit("Y", 150, 55, 120)
    found = fit_class(class)
    true_ratio = spread(class.abilities[151..]) / spread(class.abilities[..151])
    found.abilities[1].spread / found.abilities[0].spread - true_ratio
  })

  expect mean(errors).abs() < 0.05
}

// The model written from its definition, with a fine grid and no logarithms until the end. The
// sittings are of version X, and maybe of Y, which has to be the smaller. The first `banked`
// questions are in the bank.
fn plain_log_posterior(scale: Scale, point: [F64], banked: Int = 0) -> F64 {
  var total = 0.0
  share_of_y =
    F64(scale.sittings.count(sitting => sitting.version == "Y")) / F64(scale.sittings.size)
  var mean_gap = 0.0, log_spread_gap = 0.0, origin = 0.0, log_unit = 0.0
  if point[2 * scale.questions.size..] is [x_mean, x_log_spread, y_mean, y_log_spread] {
    mean_gap = y_mean - x_mean
    log_spread_gap = y_log_spread - x_log_spread
    if banked > 0 {
      origin = x_mean + share_of_y * mean_gap
      log_unit = x_log_spread + share_of_y * log_spread_gap
    }
  }

  total -= origin.powi(2) / 2.0 + (log_unit / 0.25).powi(2) / 2.0
  for part in [-share_of_y, 1.0 - share_of_y] {
    total -= (part * mean_gap).powi(2) / 2.0 + (part * log_spread_gap / 0.25).powi(2) / 2.0
  }

  for i, tally in scale.tallies() {
    if i < banked { continue }
    from_y = scale.sittings.count(sitting => {
      sitting.version == "Y" and sitting.marks.any(mark => mark.question == i)
    })

    part = F64(from_y) / F64(tally.shown()) - share_of_y
    sharpness = point[2 * i] * (log_unit + part * log_spread_gap).exp()
    log_odds = point[2 * i] * (origin + part * mean_gap) + point[2 * i + 1]
    observed = F64(2 * tally.right + 1).ln() - F64(2 * tally.wrong + 1).ln()
    total -= ((sharpness - 1.0) / 0.75).powi(2) / 2.0 + ((log_odds - observed) / 3.0).powi(2) / 2.0
  }

  for sitting in scale.sittings {
    part = if sitting.version == "Y" { 1.0 - share_of_y } else { -share_of_y }
    var chance = 0.0
    for step in -400..=400 {
      z = F64(step) / 50.0
      ability = origin + part * mean_gap + (log_unit + part * log_spread_gap).exp() * z
      var product = (-z * z / 2.0).exp() / 2.5066282746310002 / 50.0
      for mark in sitting.marks {
        odds = (point[2 * mark.question] * ability + point[2 * mark.question + 1]).exp()
        product *= (if mark.is_right { odds } else { 1.0 }) / (1.0 + odds)
      }

      chance += product
    }

    total += chance.ln()
  }

  total
}

fn Model.evaluate(self, point: [F64]) -> Evaluation {
  @log_posterior(@start().moved_to(point)).evaluation()
}

// Each number of the gradient has to be the slope of `value`, or zero if it's one that's `held`.
fn expect_slopes(gradient: [F64], point: [F64], held: [Int], value: fn([F64]) -> F64) {
  expect gradient.size == point.size
  for i, found in gradient {
    if held.has(i) {
      expect found == 0.0
      continue
    }

    var above = copy point, below = copy point
    above[i] += 1e-4
    below[i] -= 1e-4
    expect (found - (value(above) - value(below)) / 2e-4).abs() < 1e-4
  }
}

test "the value and the gradient match the model's definition" {
  var class = Class.new(even_pool(5, -1.0, 1.0))
  class.sit("X", 12, 0, 3)
  class.sit("Y", 10, 2, 5)
  scale = class.scale()
  point = List.filled_by(14, i => 0.3 * F64(i % 7) - 0.5)
  banked = each(0, 2, 5)
  curves = true_curves(even_pool(5, -1.0, 1.0)[..banked])
  found = Model.of(scale, populations.of(scale), curves).evaluate(point)
  expect (found.value - plain_log_posterior(scale, point, banked)).abs() < 1e-4

  held = List.filled_by(2 * banked, i => i)
  expect_slopes(found.gradient, point, held, moved => plain_log_posterior(scale, moved, banked))
}

test "the grid is fine enough for a long quiz" {
  scale = one_version(even_pool(400, -1.0, 1.0), 3).scale()
  point = List.filled_by(802, i => if i % 2 == 0 { 1.5 } else { 0.0 })
  expect (
    Model.of(scale, populations.of(scale)).evaluate(point).value - plain_log_posterior(scale, point)
  ).abs() < 1e-4
}

test "every student is counted, in a class of more than one batch" {
  // These students all get both questions right, so each adds the same amount.
  pool = List.filled(2, TrueQuestion { sharpness: 1.0, difficulty: 0.0, wrong: "A" })
  values = [1, 2, 2 * batch_size + 1].map(students => {
    scale = one_version(pool, students).scale()
    var model = Model.of(scale, populations.of(scale))

    // This holds the priors still.
    for edit audience in model.audiences { audience.log_odds = 0.0 }
    model.evaluate(List.filled(6, 0.5)).value
  })

  expect ((values[2] - values[0]) / (values[1] - values[0]) - F64(2 * batch_size)).abs() < 1e-3
}

test "a class of one, or of students who all answer alike, still has a unit" {
  always_right = TrueQuestion { sharpness: 1.0, difficulty: 0.0, wrong: "A" }
  other = each(always_right, TrueQuestion { ..always_right, right: "B", wrong: "B" })
  pool = List.filled_by(each(1, 2000), i => if i % 2 == 0 { always_right } else { other })
  found = fit_class(one_version(pool, each(1, 30)))
  expect found.curves.all(curve => 0.2 < curve.sharpness < 3.0)
}

test "around a bank, a stronger class comes out stronger, and its new questions no easier" {
  pool = even_pool(6, -1.0, 1.5) + even_pool(14, -1.0, 2.0)
  var class = Class.new(pool)
  class.sit("", 4000, 0, 20, mean: each(-0.7, 0.0, 0.7, 1.5))
  found = fit_class(class, pool[..6])
  expect found.has_converged and found.curves[..6] == true_curves(pool[..6]).values()
  expect (found.abilities[0].mean - mean(class.abilities)).abs() < 0.05
  expect (found.abilities[0].spread - spread(class.abilities)).abs() < 0.05

  errors = List.filled_by(20, i => difficulty(found.curves[i]) - pool[i].difficulty)
  expect mean(errors[6..]).abs() < 0.07
}

test "many versions don't hide a stronger class, when just one of them has banked questions" {
  pool = even_pool(8, -0.5, 2.0) + even_pool(10, 0.0, 2.0)
  errors = List.filled_by(10, seed => {
    var class = Class.new(pool, seed)
    class.sit("linked", 30, 0, 18, mean: 1.0)
    for version in 0..20 { class.sit("v{version}", 30, 8, 18, mean: 1.0) }
    mean(fit_class(class, pool[..8]).abilities.map(normal => normal.mean)) - mean(class.abilities)
  })

  // The link leaves an error of about 0.15 in any one class.
  expect mean(errors).abs() < 0.15
}

test "the gradient is the value's when the banked questions may drift" {
  pool = even_pool(5, -1.0, 1.0)
  var class = Class.new(pool)
  class.sit("X", 12, 0, 3)
  class.sit("Y", 10, 2, 5)
  scale = class.scale()
  model = Model {
    ..Model.of(scale, populations.of(scale), true_curves(pool[..3])),
    may_drift: true,
  }

  point = List.filled_by(14, i => 0.3 * F64(i % 7) - 0.5)
  expect_slopes(
    model.evaluate(point).gradient,
    point,
    [0, 2, 4],
    moved => model.evaluate(moved).value,
  )
}

test "the gradient is the value's when some questions may join the bank" {
  pool = even_pool(6, -1.0, 1.0)
  var class = Class.new(pool)
  class.sit("X", 40, 0, 5)
  class.sit("Y", 10, 3, 6)
  scale = class.scale()
  model = Model.of(scale, populations.of(scale), true_curves(pool[..2]))
  expect model.joining.keys() == [3, 4]

  point = List.filled_by(18, i => 0.3 * F64(i % 7) - 0.4)
  expect_slopes(
    model.evaluate(point).gradient,
    point,
    [0, 1, 2, 3],
    moved => model.evaluate(moved).value,
  )
}

test "around a bank, a wrong key is still backwards and a flat question flat" {
  sound = TrueQuestion { sharpness: each(0.7, 2.0), difficulty: 0.0 }
  miskeyed = TrueQuestion { ..sound, right: "B", wrong: "ACD" }
  pool = List.filled(each(8, 16), sound) + [miskeyed, TrueQuestion { ..sound, sharpness: 0.0 }]
  found = fit_class(one_version(pool, 2000), pool[..8])
  expect found.has_converged
  expect found.curves[pool.size - 2].sharpness < 0.0 and found.curves[pool.size - 1].sharpness < 0.3
}

test "two questions' moves differ from the truth by about their standard error" {
  banked = even_pool(8, -1.0, 1.5)
  var pool = copy banked
  pool[5].difficulty -= 1.0
  misses = List.filled_by(150, seed => {
    var class = Class.new(pool, seed)
    class.sit("", 300, 0, 8, mean: 0.7)
    scale = class.scale()
    found = moves(scale, populations.of(scale), true_curves(banked))
    expect found.has_converged

    [_, _, sound, _, _, leaked, ..] = found.by_question.values() else panic("there are eight")
    (leaked.amount - sound.amount + 1.0) / leaked.error.hypot(sound.error)
  })

  expect 0.85 < root_mean_square(misses) < 1.15
}
