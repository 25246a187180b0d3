// Writes a class's responses for the tool to read.
import csv
import ./gradebook { Response }

// It only has a version column if some response has a version.
pub fn csv_of(class: [Response]) -> Text {
  has_versions = class.any(response => not response.version.is_empty())
  header = Response {
    student: "student",
    version: "version",
    question: "question",
    answer: "answer",
  }

  var writer = csv.Writer.for_programs(',', line_ending: :lf)
  for row in [header] + class {
    if has_versions {
      writer.write_row([row.student, row.version, row.question, row.answer])
    } else {
      writer.write_row([row.student, row.question, row.answer])
    }
  }

  writer.take_text()
}
