import ./calibration
import ./synthetic { Class, even_pool }

// A question on which two populations each have this much information.
fn shared_by(one: Size, other: Size, amount: F64) -> Map<Size, F64> {
  Map.of_pairs([(one, amount), (other, amount)])
}

// The errors of populations that are all large versions.
fn errors_from(
  information: [Map<Size, F64>],
  population_count: Size,
  banked: Set<Size> = Set(),
) -> List<F64> {
  points = List.filled_by(population_count, i => Points.whole(i))
  Network { information, populations: points }.errors(0, banked)
}

fn variances(information: [Map<Size, F64>], population_count: Size) -> Text {
  errors_from(information, population_count).map(error => (error * error).to_fixed(3)).join(" ")
}

test "questions side by side make a link firmer" {
  expect variances([shared_by(0, 1, 100.0)], 2) == "0.000 0.020"
  expect variances([shared_by(0, 1, 100.0), shared_by(0, 1, 100.0)], 2) == "0.000 0.010"
}

test "errors add up along a chain" {
  chain = [shared_by(0, 1, 100.0), shared_by(1, 2, 20.0), shared_by(2, 3, 100.0)]
  expect variances(chain, 4) == "0.000 0.020 0.120 0.140"
}

test "a question that isn't shared makes no link" {
  expect variances([Map.of_pairs([(Size(1), 500.0)])], 2) == "0.000 100.000"
}

test "a link's error comes from each version's own answers to the shared question" {
  var class = Class.new(even_pool(3, 0.0, 0.0))
  class.sit("X", 50, 0, 2)
  class.sit("Y", 20, 1, 3)
  scale = class.scale()
  curves = List.filled(3, Curve { sharpness: 2.0, intercept: 0.0 })

  // X's students have an even chance, which gives each an information of 1. Y's have odds of 3 to
  // 1, which gives 0.75.
  estimates = List.filled(50, Estimate { ability: 0.0, error: 1.0 })
    + List.filled(20, Estimate { ability: F64(3).ln() / 2.0, error: 1.0 })
  found = errors(scale, populations.of(scale), curves, estimates)
  expect found[0] == 0.0 and (found[1] - F64(1.0 / 50.0 + 1.0 / 15.0).sqrt()).abs() < 1e-3
}

test "a link is weak if everyone gets its only question right" {
  var pool = even_pool(15, -1.0, 1.0)
  is_trivial = each(false, true)
  if is_trivial { pool[7].wrong = "A" }
  var class = Class.new(pool)
  class.sit("X", 300, 0, 8)
  class.sit("Y", 200, 7, 15)
  calibrated = calibration.calibrate_scale(class.scale())
  expect weakly_linked(calibrated.populations, calibrated.link_errors).join(" ")
    == if is_trivial { "Y" } else { "" }
}

// Each row is a question. An odd number gives a population its information, and an even one none.
type Rows = List<[u8; 6]> where it.size <= 9

// Finds the resistance from a population to the first, by removing every other point of the circuit
// in turn and joining its neighbors. The points are the populations and then the questions. The
// last `small_count` populations are students of small versions, and have no wire but their
// answers.
fn plain_variance(
  information: [Map<Size, F64>],
  population_count: Size,
  population: Size,
  small_count: Size = 0,
) -> F64 {
  size = population_count + information.size
  var wires = List.filled(size, List.filled(size, 0.0))
  for one in 1..population_count - small_count {
    wires[0][one] = 0.01
    wires[one][0] = 0.01
  }

  for question, by_population in information {
    for one, amount in by_population {
      wires[population_count + question][one] = amount
      wires[one][population_count + question] = amount
    }
  }

  for removed in 1..size {
    if removed == population { continue }
    star = replace(edit wires[removed], List.filled(size, 0.0))
    total = star.sum()
    for one in 0..size {
      wires[one][removed] = 0.0
      for other in 0..size {
        if one != other and total > 0.0 { wires[one][other] += star[one] * star[other] / total }
      }
    }
  }

  1.0 / wires[0][population]
}

fn information_of(rows: [[u8; 6]], population_count: Size) -> List<Map<Size, F64>> {
  rows.map(row => {
    var by_population = Map<Size, F64>()
    for one in 0..population_count {
      if row[one] % 2 == 1 { by_population[one] = 10.0 * F64(row[one]) }
    }

    by_population
  })
}

test "each error is that of the whole circuit, with few questions or with many" (rows: Rows) {
  population_count = each(1, 2, 4, 6)
  information = information_of(rows, population_count)
  found = errors_from(information, population_count)
  expect found.size == population_count and found[0] == 0.0
  for one in 1..population_count {
    expected = plain_variance(information, population_count, one).sqrt()
    expect (found[one] / expected - 1.0).abs() < 1e-6
  }
}

test "the bank is like a first population that knows its questions exactly" (rows: Rows) {
  population_count = each(1, 2, 6)
  information = information_of([[u8(3); 6]] + rows, population_count)
  banked =
    Set.of(List.filled_by(min(each(1, 3), information.size), i => Size(information.size - 1 - i)))
  with_bank = List.filled_by(information.size, question => {
    var wires = Map.of_pairs(information[question].map((one, amount) => (Size(one + 1), amount)))
    if banked.has(question) { wires[0] = 1e15 }
    wires
  })

  for one, found in errors_from(information, population_count, banked) {
    expected = plain_variance(with_bank, population_count + 1, one + 1).sqrt()
    expect (found / expected - 1.0).abs() < 1e-6
  }
}

// A few students who answer a run of questions, which may include some that X and Y don't have.
data Latecomers { count: Few, first: Start, length: Length }
type Few = Int where 1 <= it <= 3
type Start = Size where it <= 4
type Length = Size where 1 <= it <= 4
type LateSittings = List<Latecomers> where it.size <= 12

// Each version's error, if every student has an even chance on questions of these sharpnesses.
fn errors_by_name(class: Class, sharpnesses: [F64], banked: Set<Size> = Set()) -> Map<Text, F64> {
  scale = class.scale()
  groups = populations.of(scale)
  curves = sharpnesses[..scale.questions.size].map(sharpness => Curve { sharpness, intercept: 0.0 })
  estimates = List.filled(scale.sittings.size, Estimate { ability: 0.0, error: 1.0 })
  found = errors(scale, groups, curves, estimates, banked)
  Map.of_pairs(List.filled_by(groups.size, i => (groups[i].name(), found[i])))
}

fn bank_of_first_question(has_bank: Bool) -> Set<Size> {
  if has_bank { Set.of([Size(0)]) } else { Set() }
}

test "small versions firm up a link only through their students' answers" (late: LateSittings) {
  (has_bank, shared_sharpness) = (each(false, true), each(0.0, 0.5, 2.0))
  sharpnesses = List.filled_by(8, i => if i == 2 { shared_sharpness } else { 2.0 })
  var class = Class.new(even_pool(8, 0.0, 0.0))
  class.sit("X", 12, 0, 3)
  class.sit("Y", 10, 2, 5)
  for i, few in late {
    class.sit("late{i / 3}", few.count, few.first, few.first + few.length)
  }

  // The points are any bank, then X and Y, and then each of the other students.
  y = if has_bank { 2 } else { 1 }
  var information = List.filled(8, Map<Size, F64>())
  if has_bank { information[0][0] = 1e15 }
  for i, sitting in class.book.sittings {
    point = if i < 12 { y - 1 } else if i < 22 { y } else { y + i - 21 }
    for mark in sitting.marks {
      information[mark.question].get_or_insert(point, 0.0) += sharpnesses[mark.question].powi(2)
        / 4.0
    }
  }

  others = class.book.sittings.size - 22
  expected = plain_variance(information, y + 1 + others, y, others).sqrt()
  found = errors_by_name(class, sharpnesses, bank_of_first_question(has_bank))
  expect found.get("Y") is some(error) and (error / expected - 1.0).abs() < 1e-5
}

test "a late sitting doesn't hide the weak link of a class that's all in small versions" {
  var class = Class.new(even_pool(21, 0.0, 0.0))
  class.sit("X", each(50, 200), 0, 11)
  class.sit("X-late", 9, 0, 11)
  for i in 0..10 { class.sit("Y{i}", 9, 10, 12 + i) }

  // The shared question leaves the ninety an error of over 0.5.
  sharpnesses = List.filled_by(21, i => if i == 10 { 0.4 } else { 2.0 })
  found = errors_by_name(class, sharpnesses, bank_of_first_question(each(false, true)))
  expect found.get("(11 small versions)") is some(error) and 0.5 < error < 0.9
}

test "small versions with the same questions are as firm as one, even beside a dropout" {
  var class = Class.new(even_pool(3, 0.0, 0.0))
  class.sit("X", 50, 0, 3)
  for i in 0..25 { class.sit("v{i}", 1, 0, 3) }
  class.sit("dropout", each(0, 1), 0, 1)

  expected = F64(1.0 / 100.0 + 1.0 / 50.0).sqrt()
  expect (errors_by_name(class, [-1.0, 2.0, 2.0]).values()[1] - expected).abs() < 1e-3
}
