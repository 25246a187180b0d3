// Says where each score stands among the others.

pub data Standing { rank: Int, percentile: Int }

// True if the rank is 1 plus the number of higher scores, and the percentile is the percentage that
// are lower plus half of that which are the same, rounded with halves going up.
spec fn Standing.is_right_for(self, mine: Int, scores: [Int]) -> Bool {
  halves = 2 * scores.count(score => score < mine) + scores.count(score => score == mine)
  @rank == 1 + scores.count(score => score > mine)
    and (2 * @percentile - 1) * scores.size <= 100 * halves < (2 * @percentile + 1) * scores.size
}

// Returns a standing for each score, in the same order.
pub fn standings(scores: [Int]) -> List<Standing> {
  claim result.size == scores.size
  claim every i, mine in scores { result[i].is_right_for(mine, scores) }

  // A tie is never split, and a higher score always has a better rank.
  claim every i, mine in scores {
    every j, yours in scores {
      if mine == yours {
        result[i] == result[j]
      } else {
        (result[i].rank < result[j].rank) == (mine > yours)
      }
    }
  }

  ascending = scores.sorted()
  scores.map(score => standing_among(ascending, score))
}

fn standing_among(ascending: [Int], score: Int) -> Standing {
  proved require ascending.is_sorted() and ascending.has(score)
  claim result.is_right_for(score, ascending)

  lower = ascending.partition_point(other => other < score)
  same = ascending.partition_point(other => other <= score) - lower
  higher = ascending.size - lower - same
  prove lower == ascending.count(other => other < score)
  prove same == ascending.count(other => other == score)
  prove higher == ascending.count(other => other > score)

  // Adding half of the divisor rounds halves up.
  percentile = (200 * lower + 100 * same + ascending.size) / (2 * ascending.size)
  Standing { rank: 1 + higher, percentile }
}
