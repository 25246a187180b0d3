// Works out which scales are the bank's, and gives every scale its number.
import ./bank { Bank, ScaleNumber }
import ./curve { Curve }
import ./scales { Scale }
import ./sheet { Problem }

pub data Placement {
  number: ScaleNumber = 1,
  banked: Map<Size, Curve> = Map(),  // By each question's position on the scale.
  unanswered: List<Curve> = [],      // The scale's other banked questions that are in the key.
}

pub fn Placement.is_on_bank(self) -> Bool { not @banked.is_empty() }

// True if it has the bank's curve for just the banked questions, and their scale's number.
pub spec fn Placement.agrees_with(self, bank: Bank, scale: Scale) -> Bool {
  every position, question in scale.questions {
    identical(@banked.get(position), bank.curve_of(question.name))
      and if bank.scale_of(question.name) is some(number) { @number == number }
  }
}

// True if the scale has questions from two of the bank's scales.
pub spec fn joins_bank_scales(scale: Scale, bank: Bank) -> Bool {
  any one in scale.questions {
    any other in scale.questions {
      bank.scale_of(one.name) is some(a) and bank.scale_of(other.name) is some(b) and a != b
    }
  }
}

spec fn is_unlinked(scale: Scale, bank: Bank) -> Bool {
  every question in scale.questions { not bank.entries.has(question.name) }
}

spec fn are_unlinked_apart(linked: [Scale], placements: [Placement], bank: Bank) -> Bool {
  every i, placed in placements {
    if linked.get(i) is some(scale) and is_unlinked(scale, bank) {
      placed.number > bank.highest_scale()
        and every j, other in placements { i == j or other.number != placed.number }
    }
  }
}

fn banked_curves(scale: Scale, bank: Bank) -> Map<Size, Curve> {
  claim every position, question in scale.questions {
    identical(result.get(position), bank.curve_of(question.name))
  }

  var curves = Map<Size, Curve>()
  for position, question in scale.questions {
    if bank.curve_of(question.name) is some(curve) { curves[position] = curve }
  }

  curves
}

// Leaves out the questions that aren't banked.
fn curves_by_scale(questions: [Text], bank: Bank) -> Map<ScaleNumber, List<Curve>> {
  var curves = Map<ScaleNumber, List<Curve>>()
  for question in questions {
    entry = bank.entries.get(question) else continue
    curves.get_or_insert(entry.scale, []).push(entry.curve())
  }

  curves
}

// It's none if the scale has no banked question. It fails if they're from two of the bank's scales,
// whose origins and units can't both be kept.
fn bank_scale_of(scale: Scale, bank: Bank) -> ScaleNumber? {
  claim fails == joins_bank_scales(scale, bank)
  claim if succeeds {
    every question in scale.questions {
      if bank.scale_of(question.name) is some(number) { result == number }
    }
  }

  claim if succeeds and result is some(number) {
    number <= bank.highest_scale() and not is_unlinked(scale, bank)
  }

  first = try scale.questions.first_where(question => bank.entries.has(question.name))
  number = try bank.scale_of(first.name)
  for question in scale.questions {
    if bank.scale_of(question.name) is some(other) and other != number {
      fail Problem {
        message: "shared questions chain the bank's scales {number} and {other} together, from "
          + "question {first.name} to question {question.name}",
      }
    }
  }

  number
}

// Returns a placement for each scale. Those that aren't the bank's are numbered in the order given.
// `unanswered` names the questions in the key that nobody answered.
pub fn place(linked: [Scale], bank: Bank, unanswered: [Text]) -> List<Placement> {
  claim if succeeds {
    result.size == linked.size and every i, scale in linked { result[i].agrees_with(bank, scale) }
  }

  // A scale with no banked question shares its number with no other, here or in the bank.
  claim if succeeds { are_unlinked_apart(linked, result, bank) }

  // It's only refused for joining two of the bank's scales, or for running out of numbers.
  claim if fails {
    (any scale in linked { joins_bank_scales(scale, bank) })
      or bank.highest_scale() + linked.size > Int.max_value()
  }

  unused = curves_by_scale(unanswered, bank)
  var placements = List<Placement>(), highest = bank.highest_scale()
  for done, scale in linked {
    invariant placements.size == done and are_unlinked_apart(linked, placements, bank)
    invariant bank.highest_scale() <= highest <= bank.highest_scale() + done
    invariant every placed in placements { placed.number <= highest }

    if bank_scale_of(scale, bank) is some(number) {
      placements.push(Placement {
        number,
        banked: banked_curves(scale, bank),
        unanswered: unused.get(number) else [],
      })
    } else {
      highest = highest.checked_add(1) else fail Problem {
        message: "some students aren't linked to the bank, and it leaves no number for their scale",
      }

      placements.push(Placement { number: highest })
    }
  }

  placements
}
