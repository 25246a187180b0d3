import ./synthetic { Class, even_pool, mean }

test "students aren't rated lower for getting the harder version" {
  var class = Class.new(even_pool(50, -2.0, 2.0))
  class.sit("easy", 1000, 0, 30)
  class.sit("hard", 1000, 20, 50)
  calibrated = calibrate_scale(class.scale())

  scores = calibrated.scale.sittings.map(sitting => F64(sitting.right_count()) / 30.0)
  expect mean(scores[..1000]) - mean(scores[1000..]) > 0.3

  errors = List.filled_by(2000, i => calibrated.estimates[i].ability - class.abilities[i])
  expect (mean(errors[..1000]) - mean(errors[1000..])).abs() < 0.1
}

test "a link is weak if everyone gets its only question right" {
  var pool = even_pool(15, -1.0, 1.0)
  is_trivial = each(false, true)
  if is_trivial { pool[7].wrong = "A" }
  var class = Class.new(pool)
  class.sit("X", 300, 0, 8)
  class.sit("Y", 200, 7, 15)
  expect calibrate_scale(class.scale()).weakly_linked().join(" ")
    == if is_trivial { "Y" } else { "" }
}
