// Results whose numbers are made up and all different, so that one in the wrong cell is noticed.
import ./ability { Estimate }
import ./bank { Bank }
import ./calibration { CalibratedScale, Calibration }
import ./choices { Choice, Choices }
import ./curve { Curve }
import ./drift { Drift }
import ./fit/model { Fit }
import ./input { Notation }
import ./likelihood { Normal }
import ./placement { Placement }
import ./populations { unpooled }
import ./scales

const key = "question,answer\nq1,A\nq2,B\nq3,C\n"

const responses = """
  student,version,question,answer
  ann,X,q3,C
  ann,X,q1,A
  ann,X,q2,D
  -bo,Y,q1,=1
  -bo,Y,q2,
  cy,X,q1,A
  """

// Each entry is an answer, how many students gave it, and their ability.
fn choices_of(keyed: Str, groups: [(Str, Size, F64)]) -> Choices {
  made =
    groups.flat_map(((answer, count, ability)) => List.filled(count, Choice { answer, ability }))
  Choices.of(keyed, made)
}

pub fn results() -> Calibration {
  notation = Notation { blank_is_wrong: true }
  book = input.read_responses(responses, input.read_key(key, notation), notation).book
  calibrated = CalibratedScale {
    scale: scales.split(book)[0],
    placement: Placement {},
    populations: [unpooled("X", [0, 2]), unpooled("Y", [1])],
    fit: Fit {
      curves: [
        Curve { sharpness: 0.2, intercept: 0.3 },
        Curve { sharpness: -0.7, intercept: 0.1 },
        Curve { sharpness: 4.0, intercept: -2.0 },
      ],
      abilities: [Normal { mean: 0.31, spread: 0.92 }, Normal { mean: -0.62, spread: 1.13 }],
      has_converged: true,
    },
    drift: Drift {},
    estimates: [
      Estimate { ability: 1.0, error: 0.5 },
      Estimate { ability: -2.0, error: 0.25 },
      Estimate { ability: 0.1, error: 1.0 },
    ],
    link_errors: [0.0, 0.17],
    choices: [
      choices_of("A", [("A", 15, 0.4), ("B", 5, 0.2)]),
      choices_of("B", [("B", 6, -1.0), ("=1", 12, 1.5), ("", 2, -0.5)]),
      choices_of("C", [("C", 3, 0.7)]),
    ],
  }

  Calibration {
    scales: [calibrated],
    bank: Bank.empty(),
    unshown_rows: 0,
    unrated_students: [],
    unanswered_questions: [],
  }
}
