// Reads the answer key and the responses from CSV.
import csv
import unicode
import ./gradebook { Gradebook, Response }

pub data Problem { message: Text }

// Says which rows of the responses stand for a question that wasn't shown.
pub data Unshown { blank_is_wrong: Bool = false, markers: List<Text> = [] }

fn Unshown.includes(self, answer: Str) -> Bool {
  if answer.is_empty() { not @blank_is_wrong } else { @markers.any(marker => marker == answer) }
}

// A single letter is an option's label, in either case. Longer answers keep their case, since
// "Co" and "CO" may be different options.
fn normalize(answer: Str) -> Text {
  trimmed = unicode.trim(answer)
  if trimmed.size == 1 { trimmed.upper_ascii() } else { trimmed }
}

fn problem_at(reader: csv.Reader, message: Str) -> Problem {
  Problem { message: "line {reader.line}: {message}" }
}

// Calls `handle` on each row below the header, which has to have these columns.
fn each_row(text: Str, columns: [Str], handle: fn(csv.Reader) fails Problem) {
  {
    var reader = csv.named_reader(text, csv.guess_separator(text))
    reader.rename_columns(name => unicode.trim(name).lower_ascii())
    if columns.first_where(column => not reader.names.any(name => name == column)) is some(column) {
      fail Problem { message: "the header has no \"{column}\" column" }
    }

    while reader.next() { handle(reader) }
  } catch csv.ParseError(e) {
    fail Problem { message: "line {e.line}: {e.kind.message()}" }
  }
}

fn cell(reader: csv.Reader, column: Str) -> Str {
  reader.get(column) else panic("the header was checked for this column")
}

fn filled_cell(reader: csv.Reader, column: Str) -> Str {
  value = unicode.trim(cell(reader, column))
  if value.is_empty() { fail problem_at(reader, "the {column} is empty") }
  value
}

// Returns the right answer for each question's name.
pub fn read_key(text: Str, unshown: Unshown) -> Map<Text, Text> {
  var key = Map<Text, Text>()
  each_row(text, ["question", "answer"], reader => {
    question = filled_cell(reader, "question")
    answer = filled_cell(reader, "answer")
    if key.has(question) {
      fail problem_at(reader, "question {question} is in the key twice")
    }

    if unshown.includes(answer) {
      fail problem_at(reader, "the answer {answer} also marks a question that wasn't shown")
    }

    key[question] = normalize(answer)
  })

  key
}

// `unshown_rows` counts the rows that weren't marked.
pub data Responses { book: Gradebook, unshown_rows: Int }

pub fn read_responses(text: Str, key: Map<Text, Text>, unshown: Unshown) -> Responses {
  var book = Gradebook.new(key), unshown_rows = 0
  each_row(text, ["student", "question", "answer"], reader => {
    student: Text = filled_cell(reader, "student")
    version: Text = unicode.trim(reader.get("version") else "")
    question = filled_cell(reader, "question")
    answer = unicode.trim(cell(reader, "answer"))
    if unshown.includes(answer) {
      _ = book.enroll(student, version)  // The report names a student who has no other rows.
      unshown_rows += 1
      return
    }

    book.record(Response { student, version, question, answer: normalize(answer) }) catch refusal {
      fail problem_at(reader, match refusal {
        :not_in_key => "question {question} isn't in the key"
        :answered_twice => "student {student} has already answered question {question}"
      })
    }
  })

  if book.sittings.all(sitting => sitting.marks.is_empty()) {
    fail Problem { message: "there are no answers to count" }
  }

  Responses { book, unshown_rows }
}
