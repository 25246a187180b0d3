fn shown(scores: [Int]) -> Text {
  standings(scores).map(standing => "{standing.rank}:{standing.percentile}").join(" ")
}

test shown {
  []               => ""
  [7]              => "1:50"
  [7, 7, 7]        => "1:50 1:50 1:50"
  [9, 5, 5, -3]    => "1:88 2:50 2:50 4:13"
  [-1, 20, -10, 3] => "3:38 1:88 4:13 2:63"
}

test "the ends of a large class round to 0 and 100" {
  (size, lowest) = each((100, 1), (101, 0))
  found = standings(List.filled_by(size, i => i))
  expect found[0] == Standing { rank: size, percentile: lowest }
  expect found[size - 1] == Standing { rank: 1, percentile: 100 }
}

// A narrow range makes ties common.
type Score = Int where -5 <= it <= 5

test "the standings match a plain count" (drawn: List<Score>) {
  scores = drawn.map(score => Int(score))
  expect standings(scores) == scores.map(mine => {
    lower = F64(scores.count(score => score < mine))
    same = F64(scores.count(score => score == mine))
    percentile = (100.0 * (lower + same / 2.0) / F64(scores.size)).round()
    Standing {
      rank: 1 + scores.count(score => score > mine),
      percentile: percentile.to_int() else panic("it's a percentage"),
    }
  })
}
