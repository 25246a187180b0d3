import ./synthetic { Class, even_pool }

test "a weak link keeps out of the bank just the questions that no firm, large version has" {
  var class = Class.new(even_pool(12, -0.5, 0.5))
  class.sit("X", 300, 0, 5)
  class.sit("Y", 200, 3, 9)
  for i in 0..20 { class.sit("small{i}", 9, 7, 12) }
  var calibrated = calibration.calibrate_scale(class.scale())

  (link_errors, expected) = each(
    ([0.0, 0.25, 0.25], "0 1 2 3 4 5 6 7 8 9 10 11"),
    ([0.0, 0.251, 0.1], "0 1 2 3 4 9 10 11"),
    ([0.0, 0.1, 0.3], "0 1 2 3 4 5 6 7 8"),
    ([0.3, 0.1, 0.3], "3 4 5 6 7 8"),
  )
  calibrated.link_errors = link_errors
  expect bankable(calibrated).map(entry => "{entry.0}").join(" ") == expected
}
