// Reads the answer key and the responses from CSV.
import unicode
import ./gradebook { Gradebook, Mark, Question, Response, Sitting }
import ./sheet { Problem, Row, Sheet, rows_of }

// Says how the files write an answer, and how they write a question that wasn't shown.
pub data Notation {
  blank_is_wrong: Bool = false,
  markers: List<Text> = [],
  real_answers: List<Text> = [],  // These are answers, even if they look like markers.
  exact_case: Bool = false,
}

fn Notation.is_unshown(self, answer: Str) -> Bool {
  (answer.is_empty() and not @blank_is_wrong) or @markers.any(marker => marker == answer)
}

// Exports write these for a value that's missing, but each could also be a question's option.
const missing_values: List<Text> = ["NA", "N/A", "#N/A", "NULL", "NaN"]

fn Notation.may_be_forgotten_marker(self, answer: Str) -> Bool {
  missing_values.any(value => answer.equals_no_case_ascii(value))
    and not @real_answers.any(real => real == answer)
}

// A single letter is usually an option's label, in either case. Longer answers keep their case,
// since "Co" and "CO" may be different options.
pub fn Notation.normalize(self, answer: Str) -> Text {
  claim result == as_answer(answer, self)

  if @exact_case { return answer }

  var rest = answer
  letter = rest.next_char() else return answer
  if rest.is_empty() { "{unicode.upper_char(letter)}" } else { answer }
}

// Returns the right answer for each question's name.
pub fn read_key(text: Str, notation: Notation) -> Map<Text, Text> {
  // The key is the file's, with nothing added, changed or left out.
  claim if succeeds {
    result.size == rows_of(text).size and every i, entry in result.entry_list() {
      is_entry_of(rows_of(text)[i], entry.key, entry.value, notation)
    }
  }

  // A right answer is never left out as not shown.
  claim if succeeds {
    every entry in result.entry_list() { is_always_counted(entry.value, notation) }
  }

  // A key is only refused for its CSV, or for a mistake in a row.
  claim if fails {
    Sheet.open failed Problem
      or Sheet.next failed Problem
      or any i in 0..rows_of(text).size { is_key_mistake(rows_of(text), i, notation) }
  }

  var rows = Sheet.open(text, ["question", "answer"]), key = Map<Text, Text>()
  while rows.next() {
    invariant key.size <= rows_of(text).size and rows.rows_left() == rows_of(text)[key.size..]
    invariant every i, entry in key.entry_list() {
      is_entry_of(rows_of(text)[i], entry.key, entry.value, notation)
    }

    invariant every entry in key.entry_list() { is_always_counted(entry.value, notation) }

    spec row = rows.row()
    spec is_refused = is_key_mistake(rows_of(text), key.size, notation)
    prove rows_of(text).get(key.size) == row
    prove if row.cell("question") == "" or row.cell("answer") == "" { is_refused }

    question = rows.filled_cell("question")
    answer = rows.filled_cell("answer")
    if key.has(question) { fail rows.problem("question {question} is in the key twice") }
    keyed = notation.normalize(answer)
    if notation.markers.any(marker => notation.normalize(marker) == keyed) {
      fail rows.problem("the answer {answer} also marks a question that wasn't shown")
    }

    key[question] = keyed
  }

  key
}

// `unshown_rows` counts the rows that weren't marked.
pub data Responses { book: Gradebook, unshown_rows: Int }

pub fn read_responses(text: Str, key: Map<Text, Text>, notation: Notation) -> Responses {
  // A question that wasn't shown is never counted, and one that was always is.
  claim if succeeds { marks_only_shown(result.book, rows_of(text), notation) }
  claim if succeeds { marks_all_shown(result.book, rows_of(text), notation) }
  claim if succeeds {
    result.unshown_rows == rows_of(text).count(row => not was_shown(row, notation))
  }

  // An NA or the like never counts against anyone, unless it was said to be a real answer.
  claim if succeeds { blames_no_missing_value(result.book, notation) }

  // The marks are by the key as it was given.
  claim if succeeds {
    every question in result.book.questions { key.get(question.name) == question.key }
  }

  // A file is only refused for its CSV, for a mistake in a row, or for having nothing to count.
  claim if fails {
    Sheet.open failed Problem
      or Sheet.next failed Problem
      or (any i in 0..rows_of(text).size { is_mistake(rows_of(text), i, key, notation) })
      or every row in rows_of(text) { not was_shown(row, notation) }
  }

  var rows = Sheet.open(text, ["student", "question", "answer"])
  var book = Gradebook.new(key), unshown_rows = 0
  spec var done: List<Row> = []
  while rows.next() {
    invariant done + rows.rows_left() == rows_of(text)
    invariant marks_only_shown(book, done, notation)
    invariant marks_all_shown(book, done, notation)
    invariant blames_no_missing_value(book, notation)
    invariant unshown_rows == done.count(row => not was_shown(row, notation))
    invariant every question in book.questions { key.get(question.name) == question.key }
    invariant every question, _ in key { book.is_in_key(question) }

    spec row = rows.row()
    spec is_refused = is_mistake(rows_of(text), done.size, key, notation)
    prove rows_of(text).get(done.size) == row and rows_of(text)[..done.size] == done
    prove if row.cell("student") == "" or row.cell("question") == "" { is_refused }
    spec done = done + [row]

    student: Text = rows.filled_cell("student")
    version: Text = rows.cell("version")
    question = rows.filled_cell("question")
    answer = rows.cell("answer")
    if notation.is_unshown(answer) {
      _ = book.enroll(student, version)  // The report names a student who has no other rows.
      unshown_rows += 1
      continue
    }

    if notation.may_be_forgotten_marker(answer) and key.get(question) != answer {
      prove is_refused
      fail rows.problem(
        "the answer {answer} may mean that the question wasn't shown. Use --not-shown to leave it "
          + "out, or --real-answer to mark it"
      )
    }

    response = Response { student, version, question, answer: notation.normalize(answer) }
    book.record(response) catch refusal {
      prove is_refused by { cases refusal }
      fail rows.problem(match refusal {
        :not_in_key => "question {question} isn't in the key"
        :answered_twice => "student {student} has already answered question {question}"
      })
    }
  }

  if book.sittings.all(sitting => sitting.marks.is_empty()) {
    fail Problem { message: "there are no answers to count" }
  }

  Responses { book, unshown_rows }
}

// The rest says what the rows of a file mean, for the claims above.

pub spec fn as_answer(cell: [u8], notation: Notation) -> [u8] {
  if notation.exact_case { return cell }
  [code] = utf8_chars(cell) else return cell
  number = u32.of(code) else return cell
  letter = Char.of(number) else return cell
  "{unicode.upper_char(letter)}"
}

spec fn answer_in(row: Row, notation: Notation) -> [u8] { as_answer(row.cell("answer"), notation) }

spec fn is_entry_of(row: Row, question: Str, answer: Str, notation: Notation) -> Bool {
  question == row.cell("question") and answer == answer_in(row, notation)
}

// True if the key's row at `position` has to be refused.
spec fn is_key_mistake(rows: [Row], position: Int, notation: Notation) -> Bool {
  row = rows.get(position) else return false
  row.cell("question") == ""
    or row.cell("answer") == ""
    or (any i in 0..position { rows[i].cell("question") == row.cell("question") })
    or any marker in notation.markers { as_answer(marker, notation) == answer_in(row, notation) }
}

spec fn was_shown(row: Row, notation: Notation) -> Bool {
  (row.cell("answer") != "" or notation.blank_is_wrong)
    and every marker in notation.markers { row.cell("answer") != marker }
}

spec fn is_always_counted(answer: Str, notation: Notation) -> Bool {
  every row: Row {
    if answer_in(row, notation) == answer { was_shown(row, notation) }
  }
}

// True if this mark of this sitting has the row's student, version, question and answer.
spec fn is_mark_of(
  row: Row,
  questions: [Question],
  sitting: Sitting,
  mark: Mark,
  notation: Notation,
) -> Bool {
  sitting.student == row.cell("student")
    and sitting.version == row.cell("version")
    and mark.question < questions.size
    and questions[mark.question].name == row.cell("question")
    and mark.answer == answer_in(row, notation)
}

// True if every mark comes from a row whose question was shown.
spec fn marks_only_shown(book: Gradebook, rows: [Row], notation: Notation) -> Bool {
  every sitting in book.sittings {
    every mark in sitting.marks {
      any row in rows {
        was_shown(row, notation) and is_mark_of(row, book.questions, sitting, mark, notation)
      }
    }
  }
}

// True if every row whose question was shown has a mark.
spec fn marks_all_shown(book: Gradebook, rows: [Row], notation: Notation) -> Bool {
  every row in rows {
    if was_shown(row, notation) {
      any sitting in book.sittings {
        any mark in sitting.marks { is_mark_of(row, book.questions, sitting, mark, notation) }
      }
    }
  }
}

spec fn is_missing_value(answer: [u8]) -> Bool {
  answer.equals_no_case_ascii("NA")
    or answer.equals_no_case_ascii("N/A")
    or answer.equals_no_case_ascii("#N/A")
    or answer.equals_no_case_ascii("NULL")
    or answer.equals_no_case_ascii("NaN")
}

spec fn blames_no_missing_value(book: Gradebook, notation: Notation) -> Bool {
  every sitting in book.sittings {
    every mark in sitting.marks {
      if is_missing_value(mark.answer) and not mark.is_right {
        any real in notation.real_answers { real == mark.answer }
      }
    }
  }
}

spec fn is_repeat(row: Row, earlier: Row) -> Bool {
  row.cell("student") == earlier.cell("student")
    and row.cell("version") == earlier.cell("version")
    and row.cell("question") == earlier.cell("question")
}

// True if the row at `position` has to be refused.
spec fn is_mistake(rows: [Row], position: Int, key: Map<Text, Text>, notation: Notation) -> Bool {
  row = rows.get(position) else return false
  is_in_key = any question, _ in key { question == row.cell("question") }
  was_answered = any earlier in rows[..position] {
    was_shown(earlier, notation) and is_repeat(row, earlier)
  }

  is_unexplained = is_missing_value(row.cell("answer"))
    and (every real in notation.real_answers { real != row.cell("answer") })
    and not any question, answer in key {
      question == row.cell("question") and answer == row.cell("answer")
    }

  row.cell("student") == ""
    or row.cell("question") == ""
    or (was_shown(row, notation) and (was_answered or not is_in_key or is_unexplained))
}
