// Measures how firmly the shared questions tie each population to the bank, or on a scale that
// isn't the bank's, to the first population.
//
// Information adds up as conductance does in a circuit: shared questions side by side make a link
// firmer, and links in a chain make it looser. The variance of a link is the resistance along it.
import ./ability { Estimate }
import ./curve { Curve }
import ./populations { Population }
import ./scales { Scale }

// This caps the error at 10, for a population whose shared questions carry no information.
const least_information = 0.01

// For each question, the information that each population's answers to it carry.
fn information_by_question(
  scale: Scale,
  groups: [Population],
  curves: [Curve],
  estimates: [Estimate],
) -> List<Map<Size, F64>> {
  var information = List.filled(curves.size, Map<Size, F64>())
  for population, group in groups {
    for member in group.members {
      for mark in scale.sittings[member].marks {
        added = curves[mark.question].information(estimates[member].ability)
        if added > 0.0 {
          information[mark.question].get_or_insert(population, 0.0) += added
        }
      }
    }
  }

  information
}

// Inverts a positive definite matrix in place, by Gauss-Jordan elimination.
fn invert(edit matrix: [List<F64>]) {
  for pivot in 0..matrix.size {
    divisor = replace(edit matrix[pivot][pivot], 1.0)
    pivot_row = matrix[pivot].map(entry => entry / divisor)
    for i, edit row in matrix {
      if i == pivot { continue }
      factor = replace(edit row[pivot], 0.0)
      for j, edit entry in row { entry -= factor * pivot_row[j] }
    }

    matrix[pivot] = pivot_row
  }
}

// The populations or the questions. Each one's `links` have the information that joins it to each
// member of the other side, and `totals` has all the information that it carries.
data Side { links: List<Map<Size, F64>>, totals: List<F64> }

// The covariance of one side's offsets, given that the other side's are unknown.
fn Side.covariance(self, other_side: Side) -> List<List<F64>> {
  var matrix = List.filled(@totals.size, List.filled(@totals.size, 0.0))
  for one, total in @totals { matrix[one][one] = total }
  for i, links in other_side.links {
    for one, amount in links {
      for other, other_amount in links {
        matrix[one][other] -= amount * other_amount / other_side.totals[i]
      }
    }
  }

  invert(edit matrix)
  matrix
}

fn errors_from(
  information: [Map<Size, F64>],
  population_count: Size,
  banked: Set<Size> = Set(),
) -> List<F64> {
  var shared = List<Map<Size, F64>>()
  for question, links in information {
    if links.size > 1 and not banked.has(question) { shared.push(links) }
  }

  questions = Side { links: shared, totals: shared.map(links => links.values().sum()) }
  var populations = Side {
    links: List.filled(population_count, Map<Size, F64>()),
    totals: List.filled(population_count, least_information),
  }

  for question, links in questions.links {
    for population, amount in links {
      populations.links[population][question] = amount
      populations.totals[population] += amount
    }
  }

  // A banked question's offset is exactly zero, by definition. With none, the first population's
  // is.
  for question in banked {
    for population, amount in information[question] { populations.totals[population] += amount }
  }

  if banked.is_empty() { populations.totals[0] = F64.infinity() }

  // Inverting takes time in the cube of a side's size, so this inverts the smaller side.
  if population_count <= questions.totals.size {
    covariance = populations.covariance(questions)
    return List.filled_by(population_count, i => covariance[i][i].sqrt())
  }

  // An offset is then a weighted average of its questions', plus an error of its own.
  covariance = questions.covariance(populations)
  List.filled_by(population_count, i => {
    total = populations.totals[i]
    var variance = 1.0 / total
    for one, amount in populations.links[i] {
      for other, other_amount in populations.links[i] {
        variance += amount / total * other_amount / total * covariance[one][other]
      }
    }

    variance.sqrt()
  })
}

// Returns roughly the standard error of each population's offset. It takes the sharpnesses as
// known, so it's on the low side.
pub fn errors(
  scale: Scale,
  groups: [Population],
  curves: [Curve],
  estimates: [Estimate],
  banked: Set<Size> = Set(),
) -> List<F64> {
  errors_from(information_by_question(scale, groups, curves, estimates), groups.size, banked)
}
