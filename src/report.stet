// Writes the report for a terminal.
import printf
import unicode { Align }
import unicode/wrapping
import ./bank { Bank }
import ./calibration { CalibratedScale, Calibration }
import ./coverage { Level, Verdict }
import ./gradebook { Question }
import ./notes { Note, Reference }
import ./populations { least_students }
import ./scales { enough_answers }
import ./suspects { Suspicion }
import ./tables { Table, View }

const page_width = 100

fn name_list(names: [Text]) -> Text { printf.replace_control_chars(names.join(", ")) }

fn reference_name(reference: Reference) -> Text {
  match reference {
    :bank => "the bank"
    :version(name) => printf.replace_control_chars(name)
  }
}

fn wording(note: Note) -> Text {
  match note {
    :several_scales(count) =>
      "No chain of shared questions links all the students, so there are {count} scales. Numbers "
        + "on different scales can't be compared."
    :unshown_rows(count) => "Rows left out as blank or not shown: {count.with_commas()}."
    :unrated_students(names) =>
      "Students with no answers to count, and so no estimate: {name_list(names)}."
    :unanswered_questions(names) => "Questions in the key that nobody answered: {name_list(names)}."
    :on_bank => "This scale is the bank's, so 0 may not be this class's average."
    :off_bank => "This scale isn't linked to the bank."
    :not_converged => "The fit didn't converge, so these numbers are unreliable."
    :outvoted_key =>
      "On most questions a wrong option is more popular than the key. Check that the key is for "
        + "this quiz and that its rows haven't slipped."
    :weak_links(reference, versions) =>
      "Versions that are only weakly linked to {reference_name(reference)}: {name_list(versions)}. "
        + "Compare their students with others cautiously, or add more shared questions."
    :few_answers(count, new_count) =>
      "Questions with fewer than {enough_answers} answers: {count} of {new_count}. Their numbers "
        + "are rough, and the error bars don't allow for that."
    :outvoted_versions(names) =>
      "Versions where a wrong option is more popular than the key on most questions: "
        + "{name_list(names)}. Check their keys."
    :small_versions(count) =>
      "Versions with fewer than {least_students} students: {count}. They're fitted as one group, "
        + "so compare cautiously."
    :may_be_two_stage =>
      "Some versions' scores on the shared questions don't overlap. If that score chose each "
        + "student's version, use --two-stage."
  }
}

// Wraps a paragraph, and indents its later lines to match the label.
fn paragraph(label: Str, words: Str) -> Text {
  lines = wrapping.at_spaces(words, F64(page_width - label.size), line => F64(line.char_count()))
  separator = "\n{" ".repeat(label.size)}"
  "{label}{lines.join(separator)}\n"
}

fn note_lines(found: [Note], prefix: Str = "") -> Text {
  found.map(note => paragraph("Note: ", "{prefix}{wording(note)}")).join("")
}

// The report's notes by themselves, for a reader who only asked for a table.
pub fn notes_text(results: Calibration) -> Text {
  var lines = note_lines(notes.for_run(results))
  for calibrated in results.scales {
    prefix = "(scale {calibrated.placement.number}) "
    lines += note_lines(notes.for_scale(calibrated, results.bank), prefix)
  }

  lines
}

// Leaves out any column that's empty in every row.
fn aligned(grid: Table) -> Text {
  used = List
    .filled_by(grid.columns.size, i => i)
    .filter(i => grid.rows.any(row => not row[i].is_empty()))
  header = used.map(i => grid.columns[i].name.replace("percent_", "% ").replace("_", " "))
  body = grid.rows.map(row => used.map(i => row[i]))
  alignments = used.map(i => if grid.columns[i].is_number { Align.right } else { Align.left })
  unicode.format_table([header] + body, alignments)
}

fn section(heading: Str, body: Str) -> Text { "\n{heading}\n{body}" }

fn explanation(suspicion: Suspicion, key: Str) -> Text {
  rival = suspicion.rival?.answer else ""
  match suspicion.concern {
    :wrong_key => "The key says {key}, but stronger students prefer {rival}."
    :key_never_chosen => "The key says {key}, which nobody chose."
    :second_answer =>
      "Students who chose {rival} are about as strong as those who chose the key, {key}."
    :backwards => "Stronger students are less likely to choose the key, {key}."
    :flat => "Stronger students are hardly more likely to choose the key, {key}."
    :easier | :harder =>
      "Its difficulty seems to have moved by {tables.decimal(suspicion.drift)}, compared with the "
        + "other banked questions. It keeps its numbers, and deleting its row from the bank refits it."
  }
}

fn indented(lines: Str) -> Text { lines.lines().map(line => "    {line}\n").join("") }

fn suspect_summary(question: Question, suspicion: Suspicion, has_weight: Bool) -> Text {
  var summary = "{question.name}: {suspicion.concern.label}. {explanation(suspicion, question.key)}"
  if not has_weight { summary += " It has no weight in the abilities." }
  paragraph("  ", printf.replace_control_chars(summary))
}

fn suspects_text(calibrated: CalibratedScale) -> Text {
  found = calibrated.suspects()
  if found.is_empty() { return "None found.\n" }

  var text =
    "The key hasn't been changed. \"Strong\" is the top third, judged by the other questions.\n"
  for (i, suspicion) in found {
    has_weight = calibrated.fit.curves[i].weight() > 0.0
    text += "\n{suspect_summary(calibrated.scale.questions[i], suspicion, has_weight)}"
    text += indented(aligned(tables.options_of(calibrated.choices[i])))
  }

  text
}

fn gap_line(levels: [Level], verdict: Verdict, remedy: Str) -> Text {
  spans = coverage.spans(levels, verdict).map(((low, high)) => {
    if low == high { low.to_fixed(1) } else { "{low.to_fixed(1)} to {high.to_fixed(1)}" }
  })

  if spans.is_empty() { "" } else { paragraph("", "At {spans.join(" and ")}, {remedy}.") }
}

fn levels_text(levels: [Level]) -> Text {
  gaps = gap_line(levels, :pool_gap, "the pool needs more questions of about that difficulty")
    + gap_line(
      levels,
      :quiz_gap,
      "the pool would do, but the average quiz draws too little from it",
    )
  summary = if gaps.is_empty() { "None found.\n" } else { gaps }
  "{summary}\n{indented(aligned(tables.levels(levels)))}"
}

fn scale_text(calibrated: CalibratedScale, bank: Bank, view: View) -> Text {
  number = calibrated.placement.number
  students = calibrated.scale.sittings.size.with_noun("student", "students")
  questions = calibrated.scale.questions.size.with_noun("question", "questions")
  var text = section(
    "SCALE {number}: {students}, {questions}",
    note_lines(notes.for_scale(calibrated, bank)),
  )
  text += section("Suspect questions", suspects_text(calibrated))
  text += section(
    "Poorly measured ability levels (error above {view.max_error})",
    levels_text(calibrated.levels(view.max_error)),
  )
  if calibrated.populations.size > 1 or calibrated.placement.is_on_bank() {
    text += section("Versions, and their students' abilities", aligned(tables.versions(calibrated)))
  }

  text += section("Questions", aligned(tables.questions(calibrated)))
  text += section(
    "Abilities (low to high is a 95% interval)",
    aligned(tables.abilities(calibrated, view.is_ranked)),
  )
  text
}

pub fn text(results: Calibration, view: View) -> Text {
  var whole = "Ability and difficulty are in standard deviations from a scale's average student.\n"
  whole += note_lines(notes.for_run(results))
  for calibrated in results.scales { whole += scale_text(calibrated, results.bank, view) }

  whole
}
