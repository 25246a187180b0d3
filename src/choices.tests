fn choices_of(made: [(Str, F64)]) -> Choices {
  Choices.of("A", made.map(((answer, ability)) => Choice { answer, ability }))
}

test "each option's choosers are counted, and so are those in the strongest third" {
  found = choices_of([("C", -2.0), ("B", 2.0), ("A", -1.0), ("B", 1.0), ("A", 0.0), ("B", 0.0)])
  expect found.key == Option { answer: "A", count: 2, strong_count: 0, total_ability: -1.0 }
  expect found.wrong == [
    Option { answer: "B", count: 3, strong_count: 2, total_ability: 3.0 },
    Option { answer: "C", count: 1, strong_count: 0, total_ability: -2.0 },
  ]
  expect (found.spread - F64(10.0 / 6.0).sqrt()).abs() < 1e-12
}

test "the key is listed even if nobody chose it, and ties are all strong" {
  found = choices_of([("B", 0.0), ("C", 0.0), ("B", 0.0)])
  expect found.key == Option { answer: "A" } and found.key.mean_ability() is none
  expect found.everyone.strong_count == 3
}

test "the strongest third is counted, and a near tie with it isn't a tie" {
  (count, strong_count) = each((30, 10), (31, 11), (2, 1))
  found = choices_of(List.filled_by(count, i => ("A", 0.02 * F64(i))))
  expect found.everyone.strong_count == strong_count
}
