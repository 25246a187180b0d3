// Says where each score stands among the others.

pub data Standing { rank: Int, percentile: Int }

// Returns a standing for each score, in the same order.
pub fn standings(scores: [Int]) -> List<Standing> {
  ascending = scores.sorted()
  scores.map(score => standing_among(ascending, score))
}

fn standing_among(ascending: [Int], score: Int) -> Standing {
  lower = ascending.partition_point(other => other < score)
  same = ascending.partition_point(other => other <= score) - lower
  higher = ascending.size - lower - same

  // Adding half of the divisor rounds halves up.
  percentile = (200 * lower + 100 * same + ascending.size) / (2 * ascending.size)
  Standing { rank: 1 + higher, percentile }
}
