import ./calibration
import ./suspects { choices_of, chosen }
import ./synthetic { TrueQuestion, even_pool, one_version }

test "a key that's wrong throughout is noticed" {
  var pool = even_pool(10, -1.5, 0.5)
  is_shifted = each(false, true)
  for edit question in pool {
    if is_shifted {
      question = TrueQuestion { ..question, right: "B", wrong: "ACD" }
    }
  }

  choices = calibration.calibrate_scale(one_version(pool, 200).scale()).choices
  expect is_key_outvoted(choices) == is_shifted
}

test "a key has to be outvoted on more than half the questions, and not by a tie or by blanks" {
  outvoted = choices_of([chosen("A", 5), chosen("B", 6)])
  upheld = choices_of([chosen("A", 5), each(chosen("B", 5), chosen("", 6))])
  expect not is_key_outvoted([outvoted, upheld])
  expect is_key_outvoted([outvoted, upheld, outvoted])
}
