// Finds how well the offsets of some groups of students are known, from the questions they share.
//
// Information adds up as conductance does in a circuit. Each group is a point, with a wire to each
// question that it answered, and the ground is whatever the offsets are measured from. The variance
// of an offset is the resistance to the ground, so shared questions side by side lower it, and
// those in a chain raise it.
import math

// Inverts a positive definite matrix in place, by Gauss-Jordan elimination.
fn invert(edit matrix: [List<F64>]) {
  for pivot in 0..matrix.size {
    divisor = replace(edit matrix[pivot][pivot], 1.0)
    pivot_row = matrix[pivot].map(entry => entry / divisor)
    for i, edit row in matrix {
      if i == pivot { continue }
      factor = replace(edit row[pivot], 0.0)
      for j, edit entry in row { entry -= factor * pivot_row[j] }
    }

    matrix[pivot] = pivot_row
  }
}

// The points or the questions. Each one's `wires` have the information that joins it to each
// member of the other side, and `totals` has all the information that it carries.
data Side { wires: List<Map<Size, F64>>, totals: List<F64> }

// The covariance of one side's offsets, given that the other side's are unknown.
fn Side.covariance(self, other_side: Side) -> List<List<F64>> {
  var matrix = List.filled(@totals.size, List.filled(@totals.size, 0.0))
  for one, total in @totals { matrix[one][one] = total }
  for i, wires in other_side.wires {
    for one, amount in wires {
      for other, other_amount in wires {
        matrix[one][other] -= amount * other_amount / other_side.totals[i]
      }
    }
  }

  invert(edit matrix)
  matrix
}

// About how many multiplications `covariance` takes.
fn Side.inverting_cost(self, other_side: Side) -> F64 {
  F64(@totals.size).powi(3) + math.sum_of(other_side.wires, wires => F64(wires.size).powi(2))
}

// The variance of a weighted sum of offsets.
fn variance_of(weights: Map<Size, F64>, covariance: [List<F64>]) -> F64 {
  var variance = 0.0
  for one, weight in weights {
    for other, other_weight in weights {
      variance += weight * other_weight * covariance[one][other]
    }
  }

  variance
}

pub type Circuit { points: Side, questions: Side, grounds: List<F64> }

// `shared` has the information that joins each question to each point. `grounds` has what joins
// each point straight to the ground, which is above zero, and infinite for a point that is the
// ground.
pub fn Circuit.of(take shared: List<Map<Size, F64>>, grounds: [F64]) -> Circuit {
  var points = Side { wires: List.filled(grounds.size, Map<Size, F64>()), totals: grounds }
  for question, wires in shared {
    for point, amount in wires {
      points.wires[point][question] = amount
      points.totals[point] += amount
    }
  }

  totals = shared.map(wires => wires.values().sum())
  Circuit { points, questions: Side { wires: shared, totals }, grounds }
}

fn Circuit.variances_by_inverting(self, averages: [Map<Size, F64>]) -> List<F64> {
  // Inverting takes time in the cube of a side's size, so this inverts the smaller side.
  if @points.totals.size <= @questions.totals.size {
    covariance = @points.covariance(@questions)
    return averages.map(weights => variance_of(weights, covariance))
  }

  // A point's offset is then a weighted average of its questions', plus an error of its own.
  covariance = @questions.covariance(@points)
  averages.map(weights => {
    var own = 0.0, by_question = Map<Size, F64>()
    for point, weight in weights {
      total = @points.totals[point]
      own += weight * weight / total
      for question, amount in @points.wires[point] {
        by_question.get_or_insert(question, 0.0) += weight * amount / total
      }
    }

    own + variance_of(by_question, covariance)
  })
}

// The current that leaves each point, if they're at these voltages.
fn Circuit.currents(self, voltages: [F64]) -> List<F64> {
  // The ground's voltage is zero, and its total is infinite.
  var currents = List.filled_by(voltages.size, i => if voltages[i] == 0.0 {
    0.0
  } else {
    @points.totals[i] * voltages[i]
  })

  for question, wires in @questions.wires {
    var inflow = 0.0
    for point, amount in wires { inflow += amount * voltages[point] }
    voltage = inflow / @questions.totals[question]
    for point, amount in wires { currents[point] -= amount * voltage }
  }

  currents
}

const negligible_variance = 1e-9

// Feeds in the weights as currents, and finds the voltages by conjugate gradients. It's none if
// they haven't settled in time.
fn Circuit.variance_by_steps(self, weights: Map<Size, F64>, max_steps: Int) -> F64? {
  size = @grounds.size
  var unmet = List.filled(size, 0.0), heading = List.filled(size, 0.0)
  for point, weight in weights { unmet[point] = weight }

  var variance = 0.0, last_overlap = 1.0
  for _ in 0..max_steps {
    // The unmet currents could go straight to the ground, so they can add no more than this.
    if math.sum_of_pairs(unmet, @grounds, (current, ground) => current * current / ground)
        <= negligible_variance {
      return variance
    }

    guess = List.filled_by(size, i => unmet[i] / @points.totals[i])
    overlap = math.dot(unmet, guess)
    for i, edit voltage in heading { voltage = guess[i] + overlap / last_overlap * voltage }
    currents = @currents(heading)
    length = overlap / math.dot(heading, currents)
    for i, edit current in unmet { current -= length * currents[i] }
    variance += length * overlap
    last_overlap = overlap
  }

  none
}

// A step takes about as long as this many of an inversion's multiplications, for each wire.
const step_cost = 10.0

// Returns the variance of each of these weighted averages of the points' offsets.
pub fn Circuit.variances(self, averages: [Map<Size, F64>]) -> List<F64> {
  // Steps are far quicker for a few averages of a large circuit, as when each student has a version
  // of their own. So they go first, for as long as inverting would take.
  budget = min(@points.inverting_cost(@questions), @questions.inverting_cost(@points))
  wire_count = @points.wires.sum(wires => 1 + wires.size)
  max_steps = (budget / (step_cost * F64(wire_count) * F64(averages.size))).floor().to_int()
    else panic("a circuit that fits in memory has fewer steps")

  var found = List<F64>()
  for weights in averages {
    found.push(@variance_by_steps(weights, max_steps) else return @variances_by_inverting(averages))
  }

  found
}
