import ./calibration
import ./synthetic { TrueQuestion, even_pool, one_version }

// Simulates a class that answers 19 sound questions and this one, and describes what's flagged.
fn flagged(last: TrueQuestion, students: Int) -> Text {
  class = one_version(even_pool(19, -1.5, 1.5) + [last], students)
  calibration.calibrate_scale(class.scale())
    .suspects()
    .map(((question, suspicion)) => {
      "q{question} {suspicion.concern.name} {suspicion.rival?.answer else "-"}"
    })
    .join(", ")
}

test "a wrong key is found on easy and hard questions alike" {
  miskeyed = TrueQuestion {
    sharpness: 1.5,
    difficulty: each(-4.0, -2.0, 0.0, 1.0),
    right: "C",
    wrong: "ABD",
  }

  expect flagged(miskeyed, each(150, 1000)) == "q19 wrong_key C"
}

test "a wrong key is found on a true-or-false question" {
  miskeyed = TrueQuestion { sharpness: 1.2, difficulty: 0.0, right: "F", wrong: "A" }
  expect flagged(miskeyed, 150) == "q19 wrong_key F"
}

test "a hard question with a tempting wrong option isn't flagged" {
  expect flagged(TrueQuestion { sharpness: 1.5, difficulty: 2.5, wrong: "B" }, 1000) == ""
}

test "a question that everyone gets right isn't flagged" {
  expect flagged(TrueQuestion { sharpness: 1.0, difficulty: 0.0, wrong: "A" }, 300) == ""
}

test "a second answer, an unchosen key, flat and backwards each get their own concern" {
  sound = TrueQuestion { sharpness: 1.5, difficulty: 0.0 }
  expect flagged(TrueQuestion { ..sound, right: "AB", wrong: "CD" }, 400) == "q19 second_answer B"
  expect flagged(TrueQuestion { ..sound, right: "BCD" }, 400) == "q19 key_never_chosen -"
  expect flagged(TrueQuestion { ..sound, sharpness: 0.15 }, 2000) == "q19 flat -"
  expect flagged(TrueQuestion { ..sound, sharpness: -1.0, wrong: "BCDEFGHIJKLMNOPQ" }, 400)
    == "q19 backwards -"
}

test "a blank is never proposed as the key" {
  skipped = Option { answer: "", count: 40, strong_count: 20, total_ability: 40.0 }
  key = Option { answer: "A", count: 20, total_ability: -40.0 }
  choices = Choices {
    key,
    wrong: [skipped],
    everyone: Option { ..skipped, count: 60, total_ability: 0.0 },
    spread: 1.0,
  }

  expect review(choices, Curve { sharpness: -1.0, intercept: 0.0 })
    == Suspicion { concern: :backwards }
}

test "sound questions are seldom flagged, even in a small class" {
  students = each(25, 100, 500)
  var false_alarms = 0
  for seed in 0..40 {
    class = one_version(even_pool(20, -2.5, 2.5), students, seed)
    calibrated = calibration.calibrate_scale(class.scale())
    for (question, suspicion) in calibrated.suspects() {
      // The hardest of these can defeat a whole class, which looks just like a typo in the key.
      if suspicion.concern == :key_never_chosen {
        expect calibrated.scale.tallies()[question].right == 0
      } else {
        false_alarms += 1
      }
    }
  }

  expect false_alarms <= 24  // That's 3% of the 800 questions.
}

test "students who tie on the other questions aren't ranked by their answer to this one" {
  var pool = even_pool(each(2, 5, 12), -1.0, 1.0)
  for edit question in pool { question.wrong = "A" }
  pool[0] = TrueQuestion { sharpness: 1.5, difficulty: each(-1.0, 0.0, 1.0), wrong: "B" }
  calibrated = calibration.calibrate_scale(one_version(pool, 200).scale())
  expect calibrated.choices[0].everyone.strong_count == 200
  expect calibrated.suspects().all(((_, suspicion)) => suspicion.rival is none)
}

// The rest try each threshold from both sides, on choices that are written out by hand.

pub fn chosen(answer: Str, count: Int, strong_count: Int = 0, mean: F64 = 0.0) -> Option {
  Option { answer, count, strong_count, total_ability: mean * F64(count) }
}

// The first option is the key.
pub fn choices_of(options: [Option]) -> Choices {
  everyone = Option {
    answer: "",
    count: options.sum(option => option.count),
    strong_count: options.sum(option => option.strong_count),
    total_ability: options.sum(option => option.total_ability),
  }

  Choices { key: options[0], wrong: options[1..], everyone, spread: 1.0 }
}

fn concern(options: [Option], sharpness: F64 = 1.0) -> Text {
  found = review(choices_of(options), Curve { sharpness, intercept: 0.0 }) else return "sound"
  "{found.concern.name} {found.rival?.answer else ""}".trim()
}

test "an unchosen key needs 20 answers" {
  expect concern([chosen("A", 0), chosen("B", 19)]) == "sound"
  expect concern([chosen("A", 0), chosen("B", 20)]) == "key_never_chosen"
  expect concern([chosen("A", 1), chosen("B", 20)]) == "sound"
}

test "flat means a sharpness below 0.3, with 5 right and 5 wrong answers" {
  expect concern([chosen("A", 5), chosen("B", 5)], sharpness: 0.299) == "flat"
  expect concern([chosen("A", 5), chosen("B", 5)], sharpness: 0.3) == "sound"
  expect concern([chosen("A", 4), chosen("B", 50)], sharpness: 0.1) == "sound"
  expect concern([chosen("A", 50), chosen("B", 4)], sharpness: 0.1) == "sound"
}

test "backwards means a sharpness of zero or less, however few the answers" {
  expect concern([chosen("A", 1)], sharpness: each(0.0, -2.0)) == "backwards"
  expect concern([chosen("A", 1)], sharpness: 0.001) == "sound"
}

test "a likely wrong key needs 5 strong students, and more than the key has" {
  expect concern([chosen("A", 20, 0, -1.0), chosen("B", 20, 4, 1.0)]) == "sound"
  expect concern([chosen("A", 20, 0, -1.0), chosen("B", 20, 5, 1.0)]) == "wrong_key B"
  expect concern([chosen("A", 20, 5, -1.0), chosen("B", 20, 5, 1.0)]) == "second_answer B"
}

test "a key is likely wrong if a rival's choosers are abler by 2 standard errors" {
  // With 50 students on each side, the standard error is 0.2.
  expect concern([chosen("A", 50, 10), chosen("B", 50, 11, 0.39)]) == "sound"
  expect concern([chosen("A", 50, 10), chosen("B", 50, 11, 0.41)]) == "wrong_key B"
}

test "a key is likely wrong if a rival has 3 in 4 strong students, and 5 times the key's" {
  expect concern([chosen("A", 50, 6), chosen("B", 50, 30), chosen("C", 50, 4)]) == "wrong_key B"
  expect concern([chosen("A", 50, 6), chosen("B", 50, 30), chosen("C", 50, 5)]) == "sound"
  expect concern([chosen("A", 50, 6), chosen("B", 50, 29)]) == "sound"
  expect concern([chosen("A", 50, 6, 0.41), chosen("B", 50, 30)]) == "sound"
}

test "the rival is the option that the most strong students chose" {
  expect concern([chosen("A", 20, 0, -2.0), chosen("B", 20, 6, 1.0), chosen("C", 20, 7, 1.0)])
    == "wrong_key C"
}

test "a second answer needs 5 strong students, who are a fifth of them all" {
  weak = chosen("C", 100, 0, -1.0)
  expect concern([chosen("A", 50, 5, 1.0), chosen("B", 50, 4, 1.0), weak]) == "sound"
  expect concern([chosen("A", 50, 20, 1.0), chosen("B", 50, 5, 1.0), weak]) == "second_answer B"
  expect concern([chosen("A", 50, 21, 1.0), chosen("B", 50, 5, 1.0), weak]) == "sound"
}

test "a second answer's choosers are about as able as the key's, and abler than the rest" {
  (key, weak) = (chosen("A", 50, 20, 1.0), chosen("C", 50, 0, -1.0))
  expect concern([key, chosen("B", 100, 10, 0.76), weak]) == "second_answer B"
  expect concern([key, chosen("B", 100, 10, 0.74), weak]) == "sound"

  // With 50 students on each side, 3 standard errors are 0.6.
  rest = [chosen("A", 25, 20, 0.5), chosen("C", 25, 0, -0.5)]
  expect concern(rest + [chosen("B", 50, 10, 0.61)]) == "second_answer B"
  expect concern(rest + [chosen("B", 50, 10, 0.59)]) == "sound"
}

test "a question gets only its most telling concern" {
  expect concern([chosen("A", 0), chosen("B", 30, 10)], sharpness: -1.0) == "wrong_key B"
  expect concern([chosen("A", 0), chosen("B", 30)], sharpness: -1.0) == "key_never_chosen"
  expect concern([chosen("A", 20, 5, -1.0), chosen("B", 20, 5, 1.0)], sharpness: -1.0)
    == "second_answer B"
  expect concern([chosen("A", 5), chosen("B", 5)], sharpness: -1.0) == "backwards"
}

test "drift is the least telling concern" {
  sound = choices_of([chosen("A", 50), chosen("B", 50)])
  curve = Curve { sharpness: 1.0, intercept: 0.0 }
  expect review(sound, curve, -0.8) == Suspicion { concern: :easier, drift: -0.8 }
  expect review(sound, curve, 0.8) == Suspicion { concern: :harder, drift: 0.8 }
  expect review(sound, Curve { ..curve, sharpness: 0.2 }, 0.8)?.concern == :flat

  miskeyed = choices_of([chosen("A", 20, 0, -1.0), chosen("B", 40, 20, 1.0)])
  expect review(miskeyed, curve, 0.8)?.concern == :wrong_key
}
