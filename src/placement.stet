// Works out which scales are the bank's, and gives every scale its number.
import ./bank { Bank, ScaleNumber }
import ./curve { Curve }
import ./scales { Scale }
import ./sheet { Problem }

pub data Placement {
  number: ScaleNumber = 1,
  banked: Map<Size, Curve> = Map(),  // By each question's position on the scale.
  unanswered: List<Curve> = [],      // The scale's other banked questions that are in the key.
}

pub fn Placement.is_on_bank(self) -> Bool { not @banked.is_empty() }

fn banked_curves(scale: Scale, bank: Bank) -> Map<Size, Curve> {
  var curves = Map<Size, Curve>()
  for position, question in scale.questions {
    if bank.curve_of(question.name) is some(curve) { curves[position] = curve }
  }

  curves
}

// Leaves out the questions that aren't banked.
fn curves_by_scale(questions: [Text], bank: Bank) -> Map<ScaleNumber, List<Curve>> {
  var curves = Map<ScaleNumber, List<Curve>>()
  for question in questions {
    entry = bank.entries.get(question) else continue
    curves.get_or_insert(entry.scale, []).push(entry.curve())
  }

  curves
}

// It's none if the scale has no banked question. It fails if they're from two of the bank's scales,
// whose origins and units can't both be kept.
fn bank_scale_of(scale: Scale, bank: Bank) -> ScaleNumber? {
  first = try scale.questions.first_where(question => bank.entries.has(question.name))
  number = try bank.scale_of(first.name)
  for question in scale.questions {
    if bank.scale_of(question.name) is some(other) and other != number {
      fail Problem {
        message: "shared questions chain the bank's scales {number} and {other} together, from "
          + "question {first.name} to question {question.name}",
      }
    }
  }

  number
}

// Returns a placement for each scale. Those that aren't the bank's are numbered in the order given.
// `unanswered` names the questions in the key that nobody answered.
pub fn place(linked: [Scale], bank: Bank, unanswered: [Text]) -> List<Placement> {
  unused = curves_by_scale(unanswered, bank)
  var placements = List<Placement>(), highest = bank.highest_scale()
  for scale in linked {
    if bank_scale_of(scale, bank) is some(number) {
      placements.push(Placement {
        number,
        banked: banked_curves(scale, bank),
        unanswered: unused.get(number) else [],
      })
    } else {
      highest = highest.checked_add(1) else fail Problem {
        message: "some students aren't linked to the bank, and it leaves no number for their scale",
      }

      placements.push(Placement { number: highest })
    }
  }

  placements
}
