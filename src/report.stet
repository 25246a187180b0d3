// Writes the report for a terminal.
import printf
import unicode { Align }
import unicode/wrapping
import ./calibration { CalibratedScale, Calibration }
import ./tables { Table }

const page_width = 100

// With fewer answers than this, a question's curve owes much to the priors.
const enough_answers = 50

fn name_list(names: [Text]) -> Text { printf.replace_control_chars(names.join(", ")) }

fn overall_warnings(results: Calibration) -> List<Text> {
  var warnings = List<Text>()
  if results.scales.size > 1 {
    warnings.push(
      "No chain of shared questions links all the students, so there are "
        + "{results.scales.size} scales. Numbers on different scales can't be compared."
    )
  }

  if results.unshown_rows > 0 {
    warnings.push("Rows left out as blank or not shown: {results.unshown_rows.with_commas()}.")
  }

  if not results.unrated_students.is_empty() {
    names = name_list(results.unrated_students)
    warnings.push("Students with no answers to count, and so no estimate: {names}.")
  }

  if not results.unanswered_questions.is_empty() {
    warnings.push(
      "Questions in the key that nobody answered: {name_list(results.unanswered_questions)}."
    )
  }

  warnings
}

fn scale_warnings(calibrated: CalibratedScale) -> List<Text> {
  var warnings = List<Text>()
  if not calibrated.fit.has_converged {
    warnings.push("The fit didn't converge, so these numbers are unreliable.")
  }

  weak = calibrated.weakly_linked()
  if not weak.is_empty() {
    reference = name_list([calibrated.populations[0].name()])
    warnings.push(
      "Versions that are only weakly linked to {reference}: {name_list(weak)}. Compare their "
        + "students with others cautiously, or add more shared questions."
    )
  }

  thin = calibrated.scale.tallies().count(tally => tally.shown() < enough_answers)
  if thin > 0 {
    warnings.push(
      "Questions with fewer than {enough_answers} answers: {thin} of "
        + "{calibrated.scale.questions.size}. Their numbers are rough, and the error bars don't "
        + "allow for that."
    )
  }

  warnings
}

// Wraps a paragraph, and indents its later lines to match the label.
fn paragraph(label: Str, words: Str) -> Text {
  lines = wrapping.at_spaces(words, F64(page_width - label.size), line => F64(line.char_count()))
  separator = "\n{" ".repeat(label.size)}"
  "{label}{lines.join(separator)}\n"
}

fn warning_lines(warnings: [Text]) -> Text {
  warnings.map(warning => paragraph("Note: ", warning)).join("")
}

// Leaves out any column that's empty in every row.
fn aligned(grid: Table) -> Text {
  used = List
    .filled_by(grid.columns.size, i => i)
    .filter(i => grid.rows.any(row => not row[i].is_empty()))
  header = used.map(i => grid.columns[i].name.replace("_", " "))
  body = grid.rows.map(row => used.map(i => row[i]))
  alignments = used.map(i => if grid.columns[i].is_number { Align.right } else { Align.left })
  unicode.format_table([header] + body, alignments)
}

fn section(heading: Str, body: Str) -> Text { "\n{heading}\n{body}" }

fn scale_text(number: Int, calibrated: CalibratedScale) -> Text {
  students = calibrated.scale.sittings.size.with_noun("student", "students")
  questions = calibrated.scale.questions.size.with_noun("question", "questions")
  var text =
    section("SCALE {number}: {students}, {questions}", warning_lines(scale_warnings(calibrated)))
  if calibrated.populations.size > 1 {
    text += section("Versions, and their students' abilities", aligned(tables.versions(calibrated)))
  }

  text += section("Questions", aligned(tables.questions(calibrated)))
  text += section(
    "Abilities (low to high is a 95% interval)",
    aligned(tables.abilities(calibrated)),
  )
  text
}

pub fn text(results: Calibration) -> Text {
  var whole = "Ability and difficulty are in standard deviations from a scale's average student.\n"
  whole += warning_lines(overall_warnings(results))
  for i, calibrated in results.scales { whole += scale_text(i + 1, calibrated) }
  whole
}
