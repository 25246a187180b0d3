// calibrate RESPONSES KEY
//
// Reads the two files and prints the results. No other module uses a port.
import cli
import io
import system
import unicode
import ./bank { Bank }
import ./calibration { Calibration }
import ./export
import ./input
import ./report
import ./tables { View }

// No run can change the key, or any other file.
claim never uses files except [files.read]

// Estimates question difficulty and student ability together, and flags suspect answer keys.
data Options {
  responses: cli.FileOrDash,  // CSV with the columns student, question, answer and maybe version
  key: cli.File,              // CSV with the columns question and answer
  bank: cli.File?,            // CSV from an earlier --csv bank, whose questions keep their numbers
  csv: export.Contents?,      // print just one table, as CSV
  rank: Bool,                 // add each student's rank and percentile to the abilities
  two_stage: Bool,            // the score on the shared questions chose each student's version
  blank_is_wrong: Bool,       // count an empty answer as shown and skipped
  not_shown: List<Text>,      // an answer, such as NA, that means the question wasn't shown
  real_answer: List<Text>,    // an answer, such as NA, that's to be marked like any other
  exact_case: Bool,           // tell a one-letter answer such as g from its capital
  max_error: MaxError = 0.5,  // call an ability level poorly measured above this standard error
}

// A student who answered nothing would have an error of 1.
type MaxError = F64 where 0.0 < it < 1.0, "must be between 0 and 1"

Options is cli.Cli {
  responses as "RESPONSES",
  key as "KEY",
  bank as "--bank FILE",
  csv as "--csv",
  not_shown as "--not-shown MARKER",
  real_answer as "--real-answer ANSWER"
}

data Failure { exit_code: u8, message: Text }

fn read_text(path: system.Path?, name: Str) -> Text {
  bytes = io.reader_or_stdin(path).read_all() catch e {
    fail Failure { exit_code: 2, message: "{e}" }
  }

  bytes.into_text() else fail bad_input(name, "this isn't UTF-8 text")
}

fn bad_input(name: Str, message: Str) -> Failure {
  Failure { exit_code: 1, message: "{name}: {message}" }
}

// Cells are trimmed, so an answer with spaces around it would never match.
fn trimmed(answers: [Text]) -> List<Text> { answers.map(answer => unicode.trim(answer)) }

fn load_bank(given: cli.File?, key: Map<Text, Text>, notation: input.Notation) -> Bank {
  file = given else return Bank.empty()
  text = read_text(file.path(), file.text())
  Bank.read(text, key, notation) catch problem { fail bad_input(file.text(), problem.message) }
}

fn load_responses(
  file: cli.FileOrDash,
  key: Map<Text, Text>,
  notation: input.Notation,
) -> input.Responses {
  text = read_text(file.path(), file.text())
  input.read_responses(text, key, notation) catch problem {
    fail bad_input(file.text(), problem.message)
  }
}

fn calibrate_files(options: Options) -> Calibration {
  notation = input.Notation {
    blank_is_wrong: options.blank_is_wrong,
    markers: trimmed(options.not_shown),
    real_answers: trimmed(options.real_answer),
    exact_case: options.exact_case,
  }

  key_text = read_text(options.key.path(), options.key.text())
  key = input.read_key(key_text, notation) catch problem {
    fail bad_input(options.key.text(), problem.message)
  }

  given_bank = load_bank(options.bank, key, notation)
  responses = load_responses(options.responses, key, notation)
  calibration.calibrate(responses, given_bank, options.two_stage) catch problem {
    fail bad_input(options.responses.text(), problem.message)
  }
}

fn print(text: Str) {
  io.with_stdout(add => add(text)) catch e {
    fail Failure { exit_code: 3, message: "the output is incomplete: {e}" }
  }
}

fn run(options: Options) {
  results = calibrate_files(options)
  view = View { max_error: options.max_error, is_ranked: options.rank }
  contents = options.csv else return print(report.text(results, view))

  notes = report.notes_text(results)
  if not notes.is_empty() { io.print_error(notes.trim_end()) }
  print(export.text(contents, results, view))
}

fn main() -> u8 {
  options = cli.read<Options>("calibrate") catch e { return cli.report(e) }
  run(options) catch failure {
    return io.report(failure.exit_code, "calibrate: {system.unquoted_line(failure.message)}")
  }

  0
}
