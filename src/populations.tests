import ./synthetic { Class, even_pool }

test "the largest population comes first, ties go by name, and small versions are pooled" {
  var class = Class.new(even_pool(2, 0.0, 1.0))
  for (version, count) in [("Z", 10), ("tiny", 2), ("Y", 10), ("small", 9), ("X", 30)] {
    class.sit(version, count, 0, 2)
  }

  expect of(class.scale()).map(group => (group.name(), group.members.size))
    == [("X", 30), ("(2 small versions)", 11), ("Y", 10), ("Z", 10)]
}
