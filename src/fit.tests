import ./synthetic {
  Class, TrueQuestion, even_pool, mean, one_version, root_mean_square, spread, true_curves,
}

fn fit_class(class: Class, banked: [TrueQuestion] = []) -> Fit {
  scale = class.scale()
  fit(scale, populations.of(scale), true_curves(banked))
}

fn difficulty(curve: Curve) -> F64 { curve.difficulty() else panic("the question is flat") }

test "a fit recovers the questions that the answers were simulated from" {
  pool = even_pool(16, -1.5, 1.5)
  found = fit_class(one_version(pool, 6000))
  expect found.has_converged

  difficulty_errors = List.filled_by(16, i => difficulty(found.curves[i]) - pool[i].difficulty)
  sharpness_errors = List.filled_by(16, i => found.curves[i].sharpness - pool[i].sharpness)

  // Sampling alone leaves about 0.04 and 0.05 at this size.
  expect root_mean_square(difficulty_errors) < 0.07
  expect root_mean_square(sharpness_errors) < 0.08
}

test "a fit that runs out of steps says so" {
  scale = one_version(even_pool(6, -1.0, 1.0), 200).scale()
  expect not fit(scale, populations.of(scale), max_steps: 2).has_converged
}

test "a question that everyone or nobody gets right has a finite curve" {
  var pool = even_pool(6, -1.0, 1.0)
  pool[0].wrong = "A"
  pool[1].right = "B"
  found = fit_class(one_version(pool, 200))
  expect found.has_converged
  expect 4.0 < found.curves[0].intercept < 10.0 and -10.0 < found.curves[1].intercept < -4.0
}

test "a question with the wrong key has a negative sharpness" {
  pool = even_pool(8, -1.0, 1.0)
    + [TrueQuestion { sharpness: 1.5, difficulty: 0.0, right: "B", wrong: "ACD" }]
  expect fit_class(one_version(pool, 300)).curves[8].sharpness < 0.0
}

test "a fit tells a stronger group from an easier version" {
  var class = Class.new(even_pool(24, -2.0, 2.0))
  class.sit("easy", 2000, 0, 14, mean: -0.75)
  class.sit("hard", 2000, 10, 24, mean: 0.75)
  found = fit_class(class)
  expect found.has_converged

  // All the students together have a spread of 1.25, which becomes the unit.
  expect (found.abilities[0].mean + 0.6).abs() < 0.04
    and (found.abilities[1].mean - 0.6).abs() < 0.04
  expect found.abilities.all(normal => (normal.spread - 0.8).abs() < 0.06)
  truth = even_pool(24, -1.6, 1.6)
  expect root_mean_square(
    List.filled_by(24, i => difficulty(found.curves[i]) - truth[i].difficulty)
  ) < 0.08
}

test "the largest version isn't squeezed by the priors of a large pool" {
  // The 10 shared questions leave an error of about 0.08 in any one class.
  errors = List.filled_by(20, seed => {
    var class = Class.new(even_pool(120, -1.5, 1.5), seed)
    class.sit("X", 151, 0, 65)
    class.sit("Y", 150, 55, 120)
    found = fit_class(class)
    true_ratio = spread(class.abilities[151..]) / spread(class.abilities[..151])
    found.abilities[1].spread / found.abilities[0].spread - true_ratio
  })

  expect mean(errors).abs() < 0.05
}

test "a class of one, or of students who all answer alike, still has a unit" {
  always_right = TrueQuestion { sharpness: 1.0, difficulty: 0.0, wrong: "A" }
  other = each(always_right, TrueQuestion { ..always_right, right: "B", wrong: "B" })
  pool = List.filled_by(each(1, 2000), i => if i % 2 == 0 { always_right } else { other })
  found = fit_class(one_version(pool, each(1, 30)))
  expect found.curves.all(curve => 0.2 < curve.sharpness < 3.0)
}

test "around a bank, a stronger class comes out stronger, and its new questions no easier" {
  pool = even_pool(6, -1.0, 1.5) + even_pool(14, -1.0, 2.0)
  var class = Class.new(pool)
  class.sit("", 4000, 0, 20, mean: each(-0.7, 0.0, 0.7, 1.5))
  found = fit_class(class, pool[..6])
  expect found.has_converged and found.curves[..6] == true_curves(pool[..6]).values()
  expect (found.abilities[0].mean - mean(class.abilities)).abs() < 0.05
  expect (found.abilities[0].spread - spread(class.abilities)).abs() < 0.05

  errors = List.filled_by(20, i => difficulty(found.curves[i]) - pool[i].difficulty)
  expect mean(errors[6..]).abs() < 0.07
}

test "many versions don't hide a stronger class, when just one of them has banked questions" {
  pool = even_pool(8, -0.5, 2.0) + even_pool(10, 0.0, 2.0)
  errors = List.filled_by(10, seed => {
    var class = Class.new(pool, seed)
    class.sit("linked", 30, 0, 18, mean: 1.0)
    for version in 0..20 { class.sit("v{version}", 30, 8, 18, mean: 1.0) }
    mean(fit_class(class, pool[..8]).abilities.map(normal => normal.mean)) - mean(class.abilities)
  })

  // The link leaves an error of about 0.15 in any one class.
  expect mean(errors).abs() < 0.15
}

test "around a bank, a wrong key is still backwards and a flat question flat" {
  sound = TrueQuestion { sharpness: each(0.7, 2.0), difficulty: 0.0 }
  miskeyed = TrueQuestion { ..sound, right: "B", wrong: "ACD" }
  pool = List.filled(each(8, 16), sound) + [miskeyed, TrueQuestion { ..sound, sharpness: 0.0 }]
  found = fit_class(one_version(pool, 2000), pool[..8])
  expect found.has_converged
  expect found.curves[pool.size - 2].sharpness < 0.0 and found.curves[pool.size - 1].sharpness < 0.3
}
