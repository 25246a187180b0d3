import ./bank { Bank }
import ./input { Notation }
import ./synthetic { Class, TrueQuestion, even_pool, one_version, true_curves }

// Returns what's left of the last move, if it's clear. They all have this standard error.
fn last_move(amounts: [F64], error: F64) -> F64? {
  moves = List.filled_by(amounts.size, i => (Size(i), Move { amount: amounts[i], error }))
  clear_moves(moves).get(amounts.size - 1)
}

expect last_move([1.0, 1.0, 1.5], 0.1) is none
expect last_move([1.0, 1.0, 1.5625], 0.1) == 0.5625
expect last_move([1.0, 0.0, 2.0, 9.0], 0.1) == 7.5

// With the error of a median of three, 0.75 is three standard errors if each move's is 0.2025.
expect last_move([1.0, 1.0, 0.25], 0.203) is none
expect last_move([1.0, 1.0, 0.25], 0.202) == -0.75

// Describes the drift in a class that's on one scale, whose first questions are banked like this.
fn drifted(class: Class, banked: [TrueQuestion]) -> Text {
  var rows = "scale,question,key,difficulty,sharpness\n"
  for i, question in banked {
    rows += "1,q{i},A,{question.difficulty},{question.sharpness}\n"
  }

  scale = scales.split(class.book, Bank.read(rows, Map(), Notation {}))[0]
  found = find(scale, populations.of(scale), true_curves(banked))
  expect found.has_converged
  found.moved.map((i, amount) => "q{i} {if amount < 0.0 { "easier" } else { "harder" }}").join(", ")
}

test "two leaks among five banked questions are named, and the sound three aren't" {
  banked = even_pool(5, 0.0, 1.0)
  var pool = banked + even_pool(10, -1.0, 1.0)
  pool[1].difficulty -= 2.0
  pool[3].wrong = "A"  // Everyone gets this one right.
  class = one_version(pool, each(200, 2000), each(0..5))
  expect drifted(class, banked) == "q1 easier, q3 easier"
}

test "just the leaks are named when only the bank links their version to a sound one" {
  banked = even_pool(5, 0.0, 1.0) + even_pool(8, -1.0, 1.0)
  var pool = copy banked
  for i in [1, 3] { pool[i].difficulty -= 2.5 }
  var class = Class.new(pool, each(0..5))
  class.sit("X", 1000, 0, 5)
  class.sit("Y", 1000, 5, 13)
  expect drifted(class, banked) == "q1 easier, q3 easier"
}

test "a stronger version isn't taken for drift, even if it has just one banked question" {
  pool = even_pool(6, -1.0, 1.0) + even_pool(6, 0.0, 2.0)
  var class = Class.new(pool, each(0..5))
  class.sit("X", 500, 0, 5, mean: each(0.0, 1.0))
  class.sit("Y", 300, 5, 12, mean: 2.0)
  expect drifted(class, pool[..6]) == ""
}

test "drift is only judged among three or more banked questions that have 50 answers" {
  (banked_count, students, expected) =
    each((3, 50, "q0 harder"), (2, 50, ""), (3, 49, ""), (4, 49, ""))
  var banked = List.filled(4, TrueQuestion { sharpness: 1.5, difficulty: 0.0 })
  var class = Class.new(banked)
  class.sit("", students, 0, 4)
  class.sit("", 10, 1, 4)
  banked[0].difficulty = -3.0
  expect drifted(class, banked[..banked_count]) == expected
}

test "a leak that all 50 students get right is found, even on a fairly easy question" {
  banked = even_pool(9, -1.0, 1.0) + [TrueQuestion { sharpness: 1.2, difficulty: -1.5 }]
  var pool = copy banked
  pool[9].wrong = "A"
  expect drifted(one_version(pool, 50, each(0..10)), banked) == "q9 easier"
}
