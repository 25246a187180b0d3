// Finds a scale's new questions, which are those that aren't banked.
import ./curve { Curve }
import ./scales { Scale, Tally }

// The tally of each new question that has enough answers to join the bank, by its position.
pub fn well_answered(scale: Scale, banked: Map<Size, Curve>) -> Map<Size, Tally> {
  claim every question, _ in result { not banked.has(question) }

  var found = Map<Size, Tally>()
  for question, tally in scale.tallies() {
    if tally.has_enough_answers() and not banked.has(question) { found[question] = tally }
  }

  found
}

pub fn count(scale: Scale, banked: Map<Size, Curve>) -> Int { scale.questions.size - banked.size }
