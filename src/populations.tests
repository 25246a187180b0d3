import ./synthetic { Class, even_pool }

// For made-up results, whose versions are too short to be large, and aren't pooled as small ones.
pub fn unpooled(version: Text, members: List<Size>) -> Population {
  Population { kind: :only_version(version), members }
}

test "the largest population comes first, ties go by name, and small versions are pooled" {
  var class = Class.new(even_pool(2, 0.0, 1.0))
  for (version, count) in [("Z", 10), ("tiny", 2), ("Y", 10), ("small", 9), ("X", 30)] {
    class.sit(version, count, 0, 2)
  }

  expect of(class.scale()).map(group => (group.name(), group.members.size))
    == [("X", 30), ("(2 small versions)", 11), ("Y", 10), ("Z", 10)]
}

fn kinds(sizes: [Int], is_two_stage: Bool = false) -> List<Kind> {
  var class = Class.new(even_pool(2, 0.0, 1.0))
  for i, count in sizes { class.sit("v{i}", count, 0, 2) }
  of(class.scale(), is_two_stage).map(group => group.kind)
}

test "a version is only large or small beside another, and a two-stage class is neither" {
  expect kinds([each(9, 10)]) == [:only_version("v0")]
  expect kinds([10, 9]) == [:large_version("v0"), :small_versions(["v1"])]
  expect kinds([9, 9]) == [:small_versions(["v0", "v1"])]
  expect kinds([10, 9], is_two_stage: true) == [:two_stage_class]
}
