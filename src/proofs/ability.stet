// Lemmas for the claims on `estimate`.
part of ability

spec fn bound_of(mark: Mark, curves: [Curve]) -> Int {
  curve = curves.get(mark.question) else return 0
  curve.weight_bound()
}

spec fn total_bound(marks: [Mark], curves: [Curve]) -> Int {
  claim result >= 0

  marks.sum(mark => bound_of(mark, curves))
}

proof fn slope_of_bounds(mark: Mark, curves: [Curve], ability: F64) {
  require mark.question < curves.size and curves[mark.question].is_in_range()
  require ability.abs() <= F64(max_reach)

  spec added = slope_of(mark, curves, ability)
  claim if mark.is_right { added >= 0.0 } else { added <= 0.0 }
  claim 0 < bound_of(mark, curves) <= 2_000_000
    and added.abs() <= F64(bound_of(mark, curves)) - 0.25
}

// The room that each mark's bound leaves is far more than the sum's rounding.
proof fn addition_keeps_bound(total: F64, limit: Int, added: F64, bound: Int) {
  require 0 <= limit <= max_reach, 0 <= bound <= max_reach
  require total.abs() <= F64(limit), added.abs() <= F64(bound) - 0.25
  claim (total + added).abs() <= F64(limit + bound)
}

proof fn slope_bounds(marks: [Mark], curves: [Curve], ability: F64) {
  require can_estimate(marks, curves), ability.abs() <= F64(max_reach)

  claim slope(marks, curves, ability).abs() <= F64(total_bound(marks, curves))
  claim if every mark in marks { mark.is_right } { slope(marks, curves, ability) >= 0.0 }
  claim if every mark in marks { not mark.is_right } { slope(marks, curves, ability) <= 0.0 }

  if marks.last() is some(last) {
    earlier = marks[..marks.size - 1]
    slope_of_bounds(last, curves, ability)
    slope_bounds(earlier, curves, ability)
    slope_adds_last(marks, curves, ability)
    addition_keeps_bound(
      slope(earlier, curves, ability),
      total_bound(earlier, curves),
      slope_of(last, curves, ability),
      bound_of(last, curves),
    )
  }
}

proof fn bounds_are_the_same(better: [Mark], worse: [Mark], curves: [Curve]) {
  require is_no_worse(better, worse)
  claim total_bound(better, curves) == total_bound(worse, curves)

  if not worse.is_empty() {
    bounds_are_the_same(better[..worse.size - 1], worse[..worse.size - 1], curves)
  }
}

// The tick that `estimate` finds.
spec fn search(marks: [Mark], curves: [Curve]) -> Int {
  reach = min(1 + total_bound(marks, curves), max_reach) * ticks_per_unit
  bisect(marks, curves, -reach, reach)
}

// The tick at which the search ends, from these bounds.
spec fn bisect(marks: [Mark], curves: [Curve], low: Int, high: Int) -> Int {
  require -max_tick <= low < high <= max_tick
  claim low <= result < high
  decreases high - low

  if high - low == 1 { return low }
  middle = (low + high) / 2
  if slope(marks, curves, ability_at(middle)) >= ability_at(middle) {
    bisect(marks, curves, middle, high)
  } else {
    bisect(marks, curves, low, middle)
  }
}

proof fn addition_is_monotonic(a: F64, b: F64, c: F64, d: F64) {
  require a >= c, b >= d, a.abs() <= 1e30, b.abs() <= 1e30, c.abs() <= 1e30, d.abs() <= 1e30
  claim a + b >= c + d
}

proof fn slope_adds_last(marks: [Mark], curves: [Curve], ability: F64) {
  require not marks.is_empty()

  spec last = marks.size - 1
  claim identical(
    slope(marks, curves, ability),
    slope(marks[..last], curves, ability) + slope_of(marks[last], curves, ability),
  )
}

proof fn slope_is_monotonic(better: [Mark], worse: [Mark], curves: [Curve], ability: F64) {
  require is_no_worse(better, worse), can_estimate(worse, curves), ability.abs() <= F64(max_reach)
  claim slope(better, curves, ability) >= slope(worse, curves, ability)

  if not worse.is_empty() {
    last = worse.size - 1
    bounds_are_the_same(better[..last], worse[..last], curves)
    slope_is_monotonic(better[..last], worse[..last], curves, ability)
    slope_bounds(better[..last], curves, ability)
    slope_bounds(worse[..last], curves, ability)
    slope_of_bounds(better[last], curves, ability)
    slope_of_bounds(worse[last], curves, ability)

    // Each slope is that of the earlier marks plus the last one's, and `better` is ahead on both.
    slope_adds_last(better, curves, ability)
    slope_adds_last(worse, curves, ability)
    addition_is_monotonic(
      slope(better[..last], curves, ability),
      slope_of(better[last], curves, ability),
      slope(worse[..last], curves, ability),
      slope_of(worse[last], curves, ability),
    )
  }
}

// The two searches go the same way until one goes up and the other down, and it's `better`'s that
// goes up.
proof fn bisect_is_monotonic(better: [Mark], worse: [Mark], curves: [Curve], low: Int, high: Int) {
  require is_no_worse(better, worse),
    can_estimate(worse, curves),
    -max_tick <= low < high <= max_tick
  claim bisect(better, curves, low, high) >= bisect(worse, curves, low, high)
  decreases high - low

  if high - low > 1 {
    middle = (low + high) / 2
    slope_is_monotonic(better, worse, curves, ability_at(middle))
    bisect_is_monotonic(better, worse, curves, low, middle)
    bisect_is_monotonic(better, worse, curves, middle, high)
  }
}

proof fn ticks_are_in_order(higher: Int, lower: Int) {
  require -max_tick <= lower <= higher <= max_tick
  claim ability_at(higher) >= ability_at(lower)
}

spec fn information_of(mark: Mark, curves: [Curve], ability: F64) -> F64 {
  curve = curves.get(mark.question) else return 0.0
  curve.information(ability)
}

spec fn information_in(marks: [Mark], curves: [Curve], ability: F64) -> F64 {
  marks.sum(mark => information_of(mark, curves, ability))
}

proof fn sums_are_alike(
  one: [Mark],
  curves: [Curve],
  other: [Mark],
  other_curves: [Curve],
  ability: F64,
) {
  require are_alike(one, curves, other, other_curves)
  claim total_bound(one, curves) == total_bound(other, other_curves)
  claim identical(slope(one, curves, ability), slope(other, other_curves, ability))
  claim identical(
    information_in(one, curves, ability),
    information_in(other, other_curves, ability),
  )

  if not one.is_empty() {
    last = one.size - 1
    sums_are_alike(one[..last], curves, other[..last], other_curves, ability)
  }
}

proof fn bisections_are_alike(
  one: [Mark],
  curves: [Curve],
  other: [Mark],
  other_curves: [Curve],
  low: Int,
  high: Int,
) {
  require are_alike(one, curves, other, other_curves), -max_tick <= low < high <= max_tick
  claim bisect(one, curves, low, high) == bisect(other, other_curves, low, high)
  decreases high - low

  if high - low > 1 {
    middle = (low + high) / 2
    sums_are_alike(one, curves, other, other_curves, ability_at(middle))
    bisections_are_alike(one, curves, other, other_curves, low, middle)
    bisections_are_alike(one, curves, other, other_curves, middle, high)
  }
}
