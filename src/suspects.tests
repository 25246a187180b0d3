import ./calibration
import ./synthetic { TrueQuestion, even_pool, one_version }

// Simulates a class that answers 19 sound questions and this one, and describes what's flagged.
fn flagged(last: TrueQuestion, students: Int) -> Text {
  class = one_version(even_pool(19, -1.5, 1.5) + [last], students)
  calibration.calibrate_scale(class.scale())
    .suspects()
    .map(((question, suspicion)) => {
      "q{question} {suspicion.concern.name} {suspicion.rival?.answer else "-"}"
    })
    .join(", ")
}

test "a wrong key is found on easy and hard questions alike" {
  miskeyed = TrueQuestion {
    sharpness: 1.5,
    difficulty: each(-4.0, -2.0, 0.0, 1.0),
    right: "C",
    wrong: "ABD",
  }

  expect flagged(miskeyed, each(150, 1000)) == "q19 wrong_key C"
}

test "a wrong key is found on a true-or-false question" {
  miskeyed = TrueQuestion { sharpness: 1.2, difficulty: 0.0, right: "F", wrong: "A" }
  expect flagged(miskeyed, 150) == "q19 wrong_key F"
}

test "a hard question with a tempting wrong option isn't flagged" {
  expect flagged(TrueQuestion { sharpness: 1.5, difficulty: 2.5, wrong: "B" }, 1000) == ""
}

test "a question that everyone gets right isn't flagged" {
  expect flagged(TrueQuestion { sharpness: 1.0, difficulty: 0.0, wrong: "A" }, 300) == ""
}

test "the other faults each get their own concern" {
  sound = TrueQuestion { sharpness: 1.5, difficulty: 0.0 }
  expect flagged(TrueQuestion { ..sound, right: "AB", wrong: "CD" }, 400) == "q19 second_answer B"
  expect flagged(TrueQuestion { ..sound, right: "BCD" }, 400) == "q19 key_never_chosen -"
  expect flagged(TrueQuestion { ..sound, sharpness: 0.15 }, 2000) == "q19 flat -"
  expect flagged(TrueQuestion { ..sound, sharpness: -1.0, wrong: "BCDEFGHIJKLMNOPQ" }, 400)
    == "q19 backwards -"
}

test "a blank is never proposed as the key" {
  skipped = Option { answer: "", count: 40, strong_count: 20, total_ability: 40.0 }
  key = Option { answer: "A", count: 20, total_ability: -40.0 }
  choices = Choices {
    key,
    wrong: [skipped],
    everyone: Option { ..skipped, count: 60, total_ability: 0.0 },
    spread: 1.0,
  }

  expect review(choices, Curve { sharpness: -1.0, intercept: 0.0 })
    == Suspicion { concern: :backwards }
}

test "sound questions are seldom flagged, even in a small class" {
  students = each(25, 100, 500)
  var false_alarms = 0
  for seed in 0..40 {
    class = one_version(even_pool(20, -2.5, 2.5), students, seed)
    calibrated = calibration.calibrate_scale(class.scale())
    for (question, suspicion) in calibrated.suspects() {
      // The hardest of these can defeat a whole class, which looks just like a typo in the key.
      if suspicion.concern == :key_never_chosen {
        expect calibrated.scale.tallies()[question].right == 0
      } else {
        false_alarms += 1
      }
    }
  }

  expect false_alarms <= 24  // That's 3% of the 800 questions.
}

test "a key that's wrong throughout is noticed" {
  var pool = even_pool(10, -1.5, 0.5)
  is_shifted = each(false, true)
  for edit question in pool {
    if is_shifted {
      question = TrueQuestion { ..question, right: "B", wrong: "ACD" }
    }
  }

  choices = calibration.calibrate_scale(one_version(pool, 200).scale()).choices
  expect is_key_mostly_outvoted(choices) == is_shifted
}

test "students who tie on the other questions aren't ranked by their answer to this one" {
  var pool = even_pool(each(2, 5, 12), -1.0, 1.0)
  for edit question in pool { question.wrong = "A" }
  pool[0] = TrueQuestion { sharpness: 1.5, difficulty: each(-1.0, 0.0, 1.0), wrong: "B" }
  calibrated = calibration.calibrate_scale(one_version(pool, 200).scale())
  expect calibrated.choices[0].everyone.strong_count == 200
  expect calibrated.suspects().all(((_, suspicion)) => suspicion.rival is none)
}
