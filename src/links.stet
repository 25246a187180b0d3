// Measures how firmly the shared questions tie each population to the first one.
//
// Information adds up as conductance does in a circuit: shared questions side by side make a link
// firmer, and links in a chain make it looser. The variance of a link is the resistance along it.
import ./ability { Estimate }
import ./curve { Curve }
import ./populations { Population }
import ./scales { Scale }

// This caps the error at 10, for a population whose shared questions carry no information.
const least_information = 0.01

// For each question, the information that each population's answers to it carry.
fn information_by_question(
  scale: Scale,
  groups: [Population],
  curves: [Curve],
  estimates: [Estimate],
) -> List<Map<Size, F64>> {
  var information = List.filled(curves.size, Map<Size, F64>())
  for population, group in groups {
    for member in group.members {
      for mark in scale.sittings[member].marks {
        added = curves[mark.question].information(estimates[member].ability)
        if added > 0.0 {
          information[mark.question].get_or_insert(population, 0.0) += added
        }
      }
    }
  }

  information
}

// Inverts a positive definite matrix in place, by Gauss-Jordan elimination.
fn invert(edit matrix: [List<F64>]) {
  for pivot in 0..matrix.size {
    divisor = replace(edit matrix[pivot][pivot], 1.0)
    pivot_row = matrix[pivot].map(entry => entry / divisor)
    for i, edit row in matrix {
      if i == pivot { continue }
      factor = replace(edit row[pivot], 0.0)
      for j, edit entry in row { entry -= factor * pivot_row[j] }
    }

    matrix[pivot] = pivot_row
  }
}

fn errors_from(information: [Map<Size, F64>], population_count: Size) -> List<F64> {
  // The precision of the populations' offsets, given that each question's difficulty is unknown.
  var precision = List.filled(population_count, List.filled(population_count, 0.0))
  for by_population in information {
    total = by_population.values().sum()
    for one, amount in by_population {
      precision[one][one] += amount
      for other, other_amount in by_population {
        precision[one][other] -= amount * other_amount / total
      }
    }
  }

  // The first population's offset is zero by definition.
  var others = precision[1..].map(row => copy row[1..])
  for i, edit row in others { row[i] += least_information }
  invert(edit others)
  List.filled_by(population_count, i => if i == 0 { 0.0 } else { others[i - 1][i - 1].sqrt() })
}

// Returns roughly the standard error of each population's offset from the first. It takes the
// sharpnesses as known, so it's on the low side.
pub fn errors(
  scale: Scale,
  groups: [Population],
  curves: [Curve],
  estimates: [Estimate],
) -> List<F64> {
  errors_from(information_by_question(scale, groups, curves, estimates), groups.size)
}
