// Lemmas for the claims on `estimate`.
part of ability

proof fn slope_of_bounds(mark: Mark, curves: [Curve], ability: F64) {
  require mark.question < curves.size and curves[mark.question].is_in_range()
  require ability.abs() <= F64(search_reach)

  spec added = slope_of(mark, curves, ability)
  claim if mark.is_right { 0.0 <= added <= 2e6 } else { -2e6 <= added <= 0.0 }
}

// However many marks there are, their sum can't overflow, since it stops growing once a mark is
// less than its rounding.
proof fn slope_bounds(marks: [Mark], curves: [Curve], ability: F64) {
  require has_curves(marks, curves), ability.abs() <= F64(search_reach)

  claim slope(marks, curves, ability).abs() <= 1e30
  claim if every mark in marks { mark.is_right } { slope(marks, curves, ability) >= 0.0 }
  claim if every mark in marks { not mark.is_right } { slope(marks, curves, ability) <= 0.0 }

  if marks.last() is some(last) {
    slope_bounds(marks[..marks.size - 1], curves, ability)
    slope_of_bounds(last, curves, ability)
  }
}

// The tick at which the search ends, from these bounds.
spec fn bisect(marks: [Mark], curves: [Curve], low: Int, high: Int) -> Int {
  require -last_tick <= low < high <= last_tick
  claim low <= result < high
  decreases high - low

  if high - low == 1 { return low }
  middle = (low + high) / 2
  if slope(marks, curves, ability_at(middle)) >= ability_at(middle) {
    bisect(marks, curves, middle, high)
  } else {
    bisect(marks, curves, low, middle)
  }
}

proof fn addition_is_monotonic(a: F64, b: F64, c: F64, d: F64) {
  require a >= c, b >= d, a.abs() <= 1e30, b.abs() <= 1e30, c.abs() <= 1e30, d.abs() <= 1e30
  claim a + b >= c + d
}

proof fn slope_adds_last(marks: [Mark], curves: [Curve], ability: F64) {
  require not marks.is_empty()

  spec last = marks.size - 1
  claim identical(
    slope(marks, curves, ability),
    slope(marks[..last], curves, ability) + slope_of(marks[last], curves, ability),
  )
}

proof fn slope_is_monotonic(better: [Mark], worse: [Mark], curves: [Curve], ability: F64) {
  require is_no_worse(better, worse), has_curves(worse, curves), ability.abs() <= F64(search_reach)
  claim slope(better, curves, ability) >= slope(worse, curves, ability)

  if not worse.is_empty() {
    last = worse.size - 1
    slope_is_monotonic(better[..last], worse[..last], curves, ability)
    slope_bounds(better[..last], curves, ability)
    slope_bounds(worse[..last], curves, ability)
    slope_of_bounds(better[last], curves, ability)
    slope_of_bounds(worse[last], curves, ability)

    // Each slope is that of the earlier marks plus the last one's, and `better` is ahead on both.
    slope_adds_last(better, curves, ability)
    slope_adds_last(worse, curves, ability)
    addition_is_monotonic(
      slope(better[..last], curves, ability),
      slope_of(better[last], curves, ability),
      slope(worse[..last], curves, ability),
      slope_of(worse[last], curves, ability),
    )
  }
}

// The two searches go the same way until one goes up and the other down, and it's `better`'s that
// goes up.
proof fn bisect_is_monotonic(better: [Mark], worse: [Mark], curves: [Curve], low: Int, high: Int) {
  require is_no_worse(better, worse),
    has_curves(worse, curves),
    -last_tick <= low < high <= last_tick
  claim bisect(better, curves, low, high) >= bisect(worse, curves, low, high)
  decreases high - low

  if high - low > 1 {
    middle = (low + high) / 2
    slope_is_monotonic(better, worse, curves, ability_at(middle))
    bisect_is_monotonic(better, worse, curves, low, middle)
    bisect_is_monotonic(better, worse, curves, middle, high)
  }
}

proof fn ticks_are_in_order(higher: Int, lower: Int) {
  require -last_tick <= lower <= higher <= last_tick
  claim ability_at(higher) >= ability_at(lower)
}
