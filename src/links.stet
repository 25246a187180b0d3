// Measures how firmly the shared questions tie each population to the bank, or on a scale that
// isn't the bank's, to the largest version.
import ./ability { Estimate }
import ./circuit { Circuit }
import ./curve { Curve }
import ./populations { Population }
import ./scales { Scale }

// This caps the error at 10, for a population whose shared questions carry no information.
const least_information = 0.01

// If each cohort of the small versions had that much, together they'd firm up a link. So each has
// just enough for the circuit to be solved: a tiny share of its own information, or of a trace.
const leaked_share = 1e-10
const trace_information = 1e-30

// The position of the population that the others are measured from, if there's no bank.
pub fn reference(groups: [Population]) -> Size {
  groups.find_where(group => group.is_large_version()) else 0
}

// Groups these students by the questions that they answered.
fn cohorts_of(members: [Size], scale: Scale) -> List<List<Size>> {
  var by_questions = Map<List<Size>, List<Size>>()
  for member in members {
    questions = scale.sittings[member].marks.map(mark => mark.question).sorted()
    by_questions.get_or_insert(questions, []).push(member)
  }

  by_questions.values()
}

// `information` has what each point's answers to each question carry, and `grounds` what's known of
// each point's offset without them.
data Wiring { information: List<Map<Size, F64>>, grounds: List<F64> = [] }

// Joins a point to the questions that its students answered, and returns all their information.
fn Wiring.connect(
  edit self,
  point: Size,
  members: [Size],
  scale: Scale,
  curves: [Curve],
  estimates: [Estimate],
) -> F64 {
  var total = trace_information
  for member in members {
    for mark in scale.sittings[member].marks {
      added = curves[mark.question].information(estimates[member].ability)
      if added > 0.0 {
        @information[mark.question].get_or_insert(point, 0.0) += added
      }

      total += added
    }
  }

  total
}

// A banked question's offset is exactly zero, by definition, so it's part of the ground.
fn Wiring.into_circuit(take self, banked: Set<Size>) -> Circuit {
  var shared = List<Map<Size, F64>>(), grounds = take @grounds
  for question, links in take @information {
    if banked.has(question) {
      for point, amount in links { grounds[point] += amount }
    } else if links.size > 1 {
      shared.push(links)
    }
  }

  Circuit.of(shared, grounds)
}

// Returns roughly the standard error of each population's offset. It takes the sharpnesses as
// known, so it's on the low side.
//
// The small versions are only fitted together because they're small. As one point of the circuit,
// they'd join questions that no student has both of. So each cohort of theirs is a point, and their
// error is that of the cohorts' average, weighted by how much each one's answers count.
pub fn errors(
  scale: Scale,
  groups: [Population],
  curves: [Curve],
  estimates: [Estimate],
  banked: Set<Size> = Set(),
) -> List<F64> {
  if groups.size == 1 and banked.is_empty() { return [0.0] }

  is_split = groups.map(group => group.kind is :small_versions(_))
  var wiring = Wiring { information: List.filled(curves.size, Map<Size, F64>()) }
  var averages = List<Map<Size, F64>>()
  for i, group in groups {
    var weights = Map<Size, F64>()
    for cohort in if is_split[i] { cohorts_of(group.members, scale) } else { [group.members] } {
      point = wiring.grounds.size
      carried = wiring.connect(point, cohort, scale, curves, estimates)
      weights[point] = carried
      wiring.grounds.push(if is_split[i] { leaked_share * carried } else { least_information })
    }

    total = weights.values().sum()
    averages.push(Map.of_pairs(weights.map((point, weight) => (point, weight / total))))
  }

  if banked.is_empty() {
    for point, _ in averages[reference(groups)] { wiring.grounds[point] = F64.infinity() }
  }

  variances = wiring.into_circuit(banked).variances(averages)
  List.filled_by(groups.size, i => {
    // The cap that a split population was denied in the circuit applies here.
    denied = if is_split[i] { least_information } else { 0.0 }
    (variances[i] / (1.0 + denied * variances[i])).sqrt()
  })
}
