import ./synthetic { Class, even_pool, one_version }

fn curve_at(difficulty: F64) -> Curve { Curve { sharpness: 2.0, intercept: -2.0 * difficulty } }

test "a pool of easy questions measures strong students poorly" {
  scale = one_version(even_pool(10, 0.0, 0.0), 1).scale()
  found = levels(scale, List.filled(10, curve_at(-1.0)), 0.5)
  expect spans(found, :pool_gap) == [(-3.0, -2.5), (0.5, 3.0)]
  expect spans(found, :sound) == [(-2.0, 0.0)]
}

test "a gap in the middle of the pool is found" {
  scale = one_version(even_pool(20, 0.0, 0.0), 1).scale()
  curves = List.filled(10, curve_at(-2.5)) + List.filled(10, curve_at(2.5))
  expect spans(levels(scale, curves, 0.5), :pool_gap) == [(-1.0, 1.0)]
}

test "a short quiz is told apart from a thin pool" {
  var class = Class.new(even_pool(8, 0.0, 0.0))
  for first in 0..7 { class.sit("", 1, first, first + 2) }

  // At its own difficulty, each of these questions has an information of 1.
  middle = levels(class.scale(), List.filled(8, curve_at(0.0)), 0.5)[6]
  expect (middle.pool_error - 1.0 / 3.0).abs() < 1e-12
  expect (middle.quiz_error - 1.0 / F64(3).sqrt()).abs() < 1e-12
  expect middle.ability == 0.0 and middle.verdict == :quiz_gap
}

test verdict {
  0.5, 0.5, 0.5     => :sound
  0.501, 0.5, 0.5   => :quiz_gap
  0.501, 0.501, 0.5 => :pool_gap
}
