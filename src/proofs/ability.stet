// Lemmas for the claims on `estimate`.
part of ability

spec fn has_curves(marks: [Mark], curves: [Curve]) -> Bool {
  every mark in marks {
    mark.question < curves.size and curves[mark.question].is_in_range()
  }
}

proof fn slope_of_bounds(mark: Mark, curves: [Curve], ability: F64) {
  require mark.question < curves.size and curves[mark.question].is_in_range()
  require ability.abs() <= F64(search_reach)

  spec added = slope_of(mark, curves, ability)
  claim if mark.is_right { 0.0 <= added <= 2e6 } else { -2e6 <= added <= 0.0 }
}

// However many marks there are, their sum can't overflow, since it stops growing once a mark is
// less than its rounding.
proof fn slope_bounds(marks: [Mark], curves: [Curve], ability: F64) {
  require has_curves(marks, curves), ability.abs() <= F64(search_reach)

  claim slope(marks, curves, ability).abs() <= 1e30
  claim if every mark in marks { mark.is_right } { slope(marks, curves, ability) >= 0.0 }
  claim if every mark in marks { not mark.is_right } { slope(marks, curves, ability) <= 0.0 }

  if marks.last() is some(last) {
    slope_bounds(marks[..marks.size - 1], curves, ability)
    slope_of_bounds(last, curves, ability)
  }
}
