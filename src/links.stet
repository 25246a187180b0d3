// Measures each population's link, which is how firmly the shared questions tie it to the bank, or
// on a scale that isn't the bank's, to the largest version.
import ./ability { Estimate }
import ./circuit { Circuit }
import ./curve { Curve }
import ./populations { Population }
import ./scales { Scale }

// Every population is taken to have this much information about its offset, apart from its answers.
// That caps its error at 10.
const least_information = 0.01

// A cohort is grounded by this share of its own information, which is just enough for the circuit
// to be solved.
const leaked_share = 1e-10

// A cohort whose answers carry no information still needs a ground, and a weight in the average.
const trace_information = 1e-30

// A link with a larger standard error than this could move a version's students noticeably.
const weak_link_error = 0.25

pub fn is_weak(link_error: F64) -> Bool {
  // This has README.md's number, and not the constant, so that it notices a change to that.
  claim result == (link_error > 0.25)

  link_error > weak_link_error
}

// Names the populations whose links are weak. `link_errors` has one for each.
pub fn weakly_linked(groups: [Population], link_errors: [F64]) -> List<Text> {
  var names = List<Text>()
  for i, group in groups {
    if is_weak(link_errors[i]) { names.push(group.name()) }
  }

  names
}

// The position of the population that the others are measured from, if there's no bank.
pub fn reference(groups: [Population]) -> Size {
  groups.find_where(group => group.is_large_version()) else 0
}

// Groups these students by the questions that they answered.
fn cohorts_of(members: [Size], scale: Scale) -> List<List<Size>> {
  var by_questions = Map<List<Size>, List<Size>>()
  for member in members {
    questions = scale.sittings[member].marks.map(mark => mark.question).sorted()
    by_questions.get_or_insert(questions, []).push(member)
  }

  by_questions.values()
}

// Where a population is in the circuit.
//
// The small versions are only fitted together because they're small. As one point, they'd join
// questions that no student has both of. So each cohort of theirs is a point, which comes with the
// information that its answers carry.
type Points = whole(Size) | cohorts(Map<Size, F64>)

// A population's offset is its points' average, with these weights.
fn Points.weights(self) -> Map<Size, F64> {
  match self {
    :whole(point) => Map.of_pairs([(point, 1.0)])
    :cohorts(carried) => {
      total = carried.values().sum()
      Map.of_pairs(carried.map((point, amount) => (point, amount / total)))
    }
  }
}

// What joins each point to the ground. A whole population's `least_information` goes here. If each
// cohort had that much, together they'd firm up other versions' links.
fn Points.grounds(self) -> List<F64> {
  match self {
    :whole(_) => [least_information]
    :cohorts(carried) => carried.map((_, amount) => leaked_share * amount)
  }
}

// The error that goes with a variance from the circuit. The cohorts had no `least_information`
// there, so their average gets it now.
fn Points.error(self, variance: F64) -> F64 {
  match self {
    :whole(_) => variance.sqrt()
    :cohorts(_) => (variance / (1.0 + least_information * variance)).sqrt()
  }
}

// `information` has what each point's answers to each question carry. The points are numbered in
// the order of `populations`.
data Network { information: List<Map<Size, F64>>, populations: List<Points> = [] }

// Joins a point to the questions that its students answered, and returns all their information.
fn Network.connect(
  edit self,
  point: Size,
  members: [Size],
  scale: Scale,
  curves: [Curve],
  estimates: [Estimate],
) -> F64 {
  var total = 0.0
  for member in members {
    for mark in scale.sittings[member].marks {
      added = curves[mark.question].information(estimates[member].ability)
      if added > 0.0 {
        @information[mark.question].get_or_insert(point, 0.0) += added
      }

      total += added
    }
  }

  total
}

fn Network.of(
  scale: Scale,
  groups: [Population],
  curves: [Curve],
  estimates: [Estimate],
) -> Network {
  var network = Network { information: List.filled(curves.size, Map<Size, F64>()) }
  var point: Size = 0
  for group in groups {
    if group.kind is :small_versions(_) {
      var carried = Map<Size, F64>()
      for cohort in cohorts_of(group.members, scale) {
        carried[point] =
          trace_information + network.connect(point, cohort, scale, curves, estimates)
        point += 1
      }

      network.populations.push(:cohorts(carried))
    } else {
      _ = network.connect(point, group.members, scale, curves, estimates)
      network.populations.push(:whole(point))
      point += 1
    }
  }

  network
}

// The ground is the banked questions, whose offsets are zero by definition. If there are none, it's
// the population at `origin`.
fn Network.into_circuit(take self, origin: Size, banked: Set<Size>) -> Circuit {
  var grounds = @populations.flat_map(points => points.grounds())
  if banked.is_empty() {
    for point, _ in @populations[origin].weights() { grounds[point] = F64.infinity() }
  }

  var shared = List<Map<Size, F64>>()
  for question, wires in take @information {
    if banked.has(question) {
      for point, amount in wires { grounds[point] += amount }
    } else if wires.size > 1 {
      shared.push(wires)
    }
  }

  Circuit.of(shared, grounds)
}

fn Network.errors(take self, origin: Size, banked: Set<Size>) -> List<F64> {
  by_population = copy @populations
  variances = @into_circuit(origin, banked).variances(by_population.map(points => points.weights()))
  List.filled_by(by_population.size, i => by_population[i].error(variances[i]))
}

// Returns roughly the standard error of each population's offset. It takes the sharpnesses as
// known, so it's on the low side.
pub fn errors(
  scale: Scale,
  groups: [Population],
  curves: [Curve],
  estimates: [Estimate],
  banked: Set<Size> = Set(),
) -> List<F64> {
  if groups.size == 1 and banked.is_empty() { return [0.0] }

  Network.of(scale, groups, curves, estimates).errors(reference(groups), banked)
}
