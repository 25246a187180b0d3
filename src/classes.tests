// Writes a class: first as a grid for a person to read, and then as CSV for the tool.
import csv
import ./gradebook { Response }

// Reads a grid that has a row for each sitting, and a column for each question. The version column
// is optional. A dot means that there's no response, and an underscore is a blank answer.
//
//   student version q1 q2 q3
//   ann     x       A  _  .
pub fn responses_in(grid: [u8]) -> List<Response> {
  rows = grid.utf8_lossy().lines().map(line => line.words().map(word => "{word}"))
  header = rows[0]
  has_versions = header[1] == "version"
  var class = List<Response>()
  for cells in rows[1..] {
    if cells.size != header.size { panic("a row of the grid doesn't match its header") }

    version = if has_versions { cells[1][..] } else { "" }
    for i in (if has_versions { 2 } else { 1 })..cells.size {
      if cells[i] == "." { continue }
      answer = if cells[i] == "_" { "" } else { cells[i][..] }
      class.push(Response { student: cells[0], version, question: header[i], answer })
    }
  }

  class
}

// Changes one response, which the class has to have.
pub fn with_answer(
  take class: List<Response>,
  student: Str,
  question: Str,
  answer: Str,
) -> List<Response> {
  at = class.find_where(response => response.student == student and response.question == question)
    else panic("the class has no such response")
  class[at].answer = answer
  class
}

// It only has a version column if some response has a version.
pub fn csv_of(class: [Response]) -> Text {
  has_versions = class.any(response => not response.version.is_empty())
  header = Response {
    student: "student",
    version: "version",
    question: "question",
    answer: "answer",
  }

  var writer = csv.Writer.for_programs(',', line_ending: :lf)
  for row in [header] + class {
    if has_versions {
      writer.write_row([row.student, row.version, row.question, row.answer])
    } else {
      writer.write_row([row.student, row.question, row.answer])
    }
  }

  writer.take_text()
}

expect csv_of(responses_in("student version q1 q2 q3\nann x A _ ."))
  == "student,version,question,answer\nann,x,q1,A\nann,x,q2,\n"

expect csv_of(responses_in("student q1\nann A")) == "student,question,answer\nann,q1,A\n"
