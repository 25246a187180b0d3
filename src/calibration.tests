import ./cliques { Clique, book_of }
import ./gradebook { Response }
import ./input { Notation }
import ./report
import ./synthetic {
  Class, even_pool, mean, one_version, results_of, root_mean_square, spread, true_curves,
}
import ./tables { View }

test "students aren't rated lower for getting the harder version" {
  var class = Class.new(even_pool(50, -2.0, 2.0))
  class.sit("easy", 1000, 0, 30)
  class.sit("hard", 1000, 20, 50)
  calibrated = calibrate_scale(class.scale())

  scores = calibrated.scale.sittings.map(sitting => F64(sitting.right_count()) / 30.0)
  expect mean(scores[..1000]) - mean(scores[1000..]) > 0.3

  errors = List.filled_by(2000, i => calibrated.estimates[i].ability - class.abilities[i])
  expect (mean(errors[..1000]) - mean(errors[1000..])).abs() < 0.1
}

test "a harder version costs little when each draws its quizzes from a large pool" {
  pool = even_pool(400, -1.5, -0.5) + even_pool(20, -0.5, 0.5) + even_pool(400, 0.5, 1.5)
  var class = Class.new(pool)
  class.sit("easy", 500, 0, 420, quiz_length: 30)
  class.sit("hard", 500, 400, 820, quiz_length: 30)
  calibrated = calibrate_scale(class.scale())

  errors = List.filled_by(1000, i => calibrated.estimates[i].ability - class.abilities[i])
  expect (mean(errors[..500]) - mean(errors[500..])).abs() < 0.25
}

test "the gap between two versions is their students', whatever their own questions are like" {
  (own_count, students) = each((20, 200), (100, 50), (300, 300))
  (difficulty, true_gap) = (each(-1.5, 0.0, 1.5), each(0.0, 1.0))
  pool = even_pool(own_count, -difficulty - 0.5, -difficulty + 0.5)
    + even_pool(10, -0.5, 0.5)
    + even_pool(own_count, difficulty - 0.5, difficulty + 0.5)
  var class = Class.new(pool)
  class.sit("X", students, 0, own_count + 10, mean: -true_gap / 2.0, quiz_length: 40)
  class.sit("Y", students, own_count, pool.size, mean: true_gap / 2.0, quiz_length: 40)
  calibrated = calibrate_scale(class.scale())

  expected = (mean(class.abilities[students..]) - mean(class.abilities[..students]))
    / spread(class.abilities)
  found = calibrated.fit.abilities[1].mean - calibrated.fit.abilities[0].mean
  expect (found - expected).abs() < 2.5 * calibrated.link_errors[1]
}

test "a version's students aren't spread out or bunched up by the sharpness of its own questions" {
  var pool = even_pool(210, -1.0, 1.0)
  factor = each(0.5, 2.0)
  for edit question in pool[110..] { question.sharpness *= factor }
  var class = Class.new(pool)
  class.sit("X", 200, 0, 110)
  class.sit("Y", 200, 100, 210)
  found = calibrate_scale(class.scale()).estimates.map(estimate => estimate.ability)

  true_ratio = spread(class.abilities[200..]) / spread(class.abilities[..200])
  expect 0.8 < spread(found[200..]) / spread(found[..200]) / true_ratio < 1.25
}

test "a harder version costs nothing on average, even in a small class that doesn't name it" {
  pool = even_pool(40, -2.0, -1.0) + even_pool(5, -0.5, 0.5) + even_pool(40, 1.0, 2.0)
  (easy, hard) = each(("easy", "hard"), ("", ""))
  costs = List.filled_by(40, seed => {
    var class = Class.new(pool, seed)
    class.sit(easy, 30, 0, 45)
    class.sit(hard, 30, 40, 85)
    estimates = calibrate_scale(class.scale()).estimates
    errors = List.filled_by(60, i => estimates[i].ability - class.abilities[i])
    mean(errors[..30]) - mean(errors[30..])
  })

  expect mean(costs).abs() < 0.1
}

type Cliques = List<Clique<40>> where it.size <= 8

fn small_bank() -> Bank {
  Bank.read(
    "scale,question,key,difficulty,sharpness\n4,q1,A,-1.5,2.5\n4,q3,A,0.7,0.6\n",
    Map(),
    Notation {},
  )
}

test "any class converges to finite numbers" (cliques: Cliques) {
  results = results_of(book_of(cliques), each(Bank.empty(), small_bank()))
  expect results.scales.all(calibrated => calibrated.fit.has_converged)
  text = report.text(results, View { max_error: 0.5 }).lower_ascii()
  expect not text.contains("nan") and not text.contains("inf")
}

test "nobody else moves the estimate of a student with only banked questions" (others: Cliques) {
  me = Clique<40> { version: :x, copies: 1, answers: [:unshown, :key, :unshown, :wrong] }
  [alone, together] = [book_of([me]), book_of([me] + others)].map(book => {
    results_of(book, small_bank()).scales[0].estimates[0]
  }) else panic("there are two books")

  expect alone == together
}

test "a few banked questions set the origin and the unit of a large, thinly answered pool" {
  (class_mean, factor) = (each(-0.7, 0.7), each(0.6, 1.3))
  var pool = even_pool(20, -1.0, 1.0) + even_pool(300, -1.5, 1.5)
  for edit question in pool[20..] { question.sharpness *= factor }
  errors = List.filled_by(10, seed => {
    var class = Class.new(pool, seed)
    class.sit("", 600, 0, 320, mean: class_mean, quiz_length: 40)
    placement = Placement { banked: true_curves(pool[..20]) }
    found = calibrate_scale(class.scale(), placement).fit.abilities[0]
    (found.mean - mean(class.abilities), found.spread - spread(class.abilities))
  })

  // The link leaves an error of about 0.06 in any one class.
  expect mean(errors.map(error => error.0)).abs() < 0.1
  expect mean(errors.map(error => error.1)).abs() < 0.1
}

test "perfect and zero scores are finite, and bracket everyone else" {
  var book = one_version(even_pool(10, -1.0, 1.0), 100).book
  for i in 0..10 {
    book.record(Response { student: "zero", version: "", question: "q{i}", answer: "B" })
    book.record(Response { student: "perfect", version: "", question: "q{i}", answer: "A" })
  }

  estimates = results_of(book).scales[0].estimates
  (zero, perfect) = (estimates[100].ability, estimates[101].ability)
  expect -3.0 < zero and perfect < 3.0
  expect estimates.all(estimate => zero <= estimate.ability <= perfect)
}

test "students on another scale change nothing" {
  var class = Class.new(even_pool(12, -1.0, 1.0))
  class.sit("X", 60, 0, 6)
  alone = results_of(class.book).scales
  class.sit("Y", 50, 6, 12, mean: 2.0)
  together = results_of(class.book).scales
  expect together.size == 2 and together[0] == alone[0]
}

test "a small class's average student is at 0 on a long, easy quiz, and its spread is 1" {
  class = one_version(even_pool(100, -2.5, -0.5), 30)
  found = calibrate_scale(class.scale()).estimates.map(estimate => estimate.ability)
  expect mean(found).abs() < 0.15 and (spread(found) - 1.0).abs() < 0.15
}

test "abilities are in the class's own standard deviations, whatever its size and its questions" {
  (students, pool_size, quiz_length) =
    each((30, 100, 100), (200, 200, 200), (300, 600, 30), (1000, 300, 30))
  (difficulty, factor) = (each(-1.5, 1.5), each(0.6, 1.3))
  var pool = even_pool(pool_size, difficulty - 1.5, difficulty + 1.5)
  for edit question in pool { question.sharpness *= factor }
  var class = Class.new(pool)
  class.sit("", students, 0, pool_size, quiz_length: quiz_length)
  estimates = calibrate_scale(class.scale()).estimates

  // The true abilities vary by the estimates' spread and their errors together.
  found = estimates.map(estimate => estimate.ability)
  unit = spread(found).hypot(root_mean_square(estimates.map(estimate => estimate.error)))
  expect mean(found).abs() < 0.15 and (unit - 1.0).abs() < 0.15

  // With fewer answers to a question, a note says that the error bars are too narrow.
  if students * quiz_length < 50 * pool_size { return }

  (center, true_unit) = (mean(class.abilities), spread(class.abilities))
  misses = List.filled_by(students, i => {
    ((class.abilities[i] - center) / true_unit - found[i]) / estimates[i].error
  })

  // Taking the fitted questions as exact leaves up to 1.07, and sampling adds about 0.05.
  expect root_mean_square(misses) < 1.25
}

test "each student counts once toward the average, in a small version or a last batch" {
  var class = Class.new(even_pool(20, -2.0, 3.0))
  class.sit("X", 4096, 0, 20)
  class.sit(each("X", "Y"), 200, 0, 20, mean: 2.0)
  expect mean(calibrate_scale(class.scale()).estimates.map(estimate => estimate.ability)).abs()
    < 0.05
}
