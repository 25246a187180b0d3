// Reads the answer key and the responses from CSV.
import ./gradebook { Gradebook, Response }
import ./sheet { Problem, Sheet }

// Says which rows of the responses stand for a question that wasn't shown.
pub data Unshown { blank_is_wrong: Bool = false, markers: List<Text> = [] }

fn Unshown.includes(self, answer: Str) -> Bool {
  if answer.is_empty() { not @blank_is_wrong } else { @markers.any(marker => marker == answer) }
}

// A single letter is an option's label, in either case. Longer answers keep their case, since
// "Co" and "CO" may be different options.
fn normalize(answer: Str) -> Text {
  if answer.size == 1 { answer.upper_ascii() } else { answer }
}

// Returns the right answer for each question's name.
pub fn read_key(text: Str, unshown: Unshown) -> Map<Text, Text> {
  var rows = Sheet.open(text, ["question", "answer"]), key = Map<Text, Text>()
  while rows.next() {
    question = rows.filled_cell("question")
    answer = rows.filled_cell("answer")
    if key.has(question) { fail rows.problem("question {question} is in the key twice") }
    if unshown.includes(answer) {
      fail rows.problem("the answer {answer} also marks a question that wasn't shown")
    }

    key[question] = normalize(answer)
  }

  key
}

// `unshown_rows` counts the rows that weren't marked.
pub data Responses { book: Gradebook, unshown_rows: Int }

pub fn read_responses(text: Str, key: Map<Text, Text>, unshown: Unshown) -> Responses {
  var rows = Sheet.open(text, ["student", "question", "answer"])
  var book = Gradebook.new(key), unshown_rows = 0
  while rows.next() {
    student: Text = rows.filled_cell("student")
    version: Text = rows.cell("version")
    question = rows.filled_cell("question")
    answer = rows.cell("answer")
    if unshown.includes(answer) {
      _ = book.enroll(student, version)  // The report names a student who has no other rows.
      unshown_rows += 1
      continue
    }

    book.record(Response { student, version, question, answer: normalize(answer) }) catch refusal {
      fail rows.problem(match refusal {
        :not_in_key => "question {question} isn't in the key"
        :answered_twice => "student {student} has already answered question {question}"
      })
    }
  }

  if book.sittings.all(sitting => sitting.marks.is_empty()) {
    fail Problem { message: "there are no answers to count" }
  }

  Responses { book, unshown_rows }
}
