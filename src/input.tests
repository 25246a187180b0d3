import ./gradebook { Mark, Sitting }

const sample_key = "question,answer\nq1,A\nq2,b\nq3,Co\n"

fn sittings(text: Str, notation: Notation = Notation {}) -> List<Sitting> {
  read_responses(text, read_key(sample_key, notation), notation).book.sittings
}

fn marks(rows: Str, notation: Notation = Notation {}) -> List<Mark> {
  sittings("student,question,answer\n{rows}", notation)[0].marks
}

fn outcomes(rows: Str, notation: Notation = Notation {}) -> List<Bool> {
  marks(rows, notation).map(mark => mark.is_right)
}

test "a question with no row gets no mark" {
  expect marks("ann,q2,C") == [Mark { question: 1, answer: "C", is_right: false }]
}

test "a blank answer is only wrong on request" {
  expect outcomes("ann,q1,A\nann,q2, ") == [true]
  expect outcomes("ann,q1,A\nann,q2, ", Notation { blank_is_wrong: true }) == [true, false]
}

test "a marker stands for a question that wasn't shown" {
  notation = Notation { blank_is_wrong: true, markers: ["NA", "x"] }
  expect outcomes("ann,q1,NA\nann,q2,\nann,q3,x", notation) == [false]
  expect read_key("question,answer\nq1,NA", notation) fails Problem {
    message: "line 2: the answer NA also marks a question that wasn't shown",
  }
}

test "a marker can't be the other case of a key's letter" {
  (answer, marker) = each(("n", "N"), ("N", "n"), ("б", "Б"), ("Б", "б"), ("σ", "ς"))
  expect read_key("question,answer\nq1,{answer}", Notation { markers: [marker] }) fails Problem {
    message: "line 2: the answer {answer} also marks a question that wasn't shown",
  }
}

test "markers and names have to match exactly" {
  notation = Notation { markers: ["NA", "x", "ж"], real_answers: ["na"] }
  expect outcomes("ann,q1,na\nann,q2,X\nann,q3,Ж", notation) == [false, false, false]
  expect sittings("student,version,question,answer\nann,x,q1,A\nAnn,x,q1,A\nann,X,q1,A").size == 3
}

fn forgotten_marker(line: Int, answer: Str) -> Problem {
  Problem {
    message: "line {line}: the answer {answer} may mean that the question wasn't shown. Use "
      + "--not-shown to leave it out, or --real-answer to mark it",
  }
}

fn refusal(rows: Str, notation: Notation = Notation {}, key: Str = sample_key) -> Problem? {
  text = "student,question,answer\n{rows}"
  _ = read_responses(text, read_key(key, notation), notation) catch problem { return problem }
  none
}

test "a missing value in any mix of cases is refused, until an option says what it is" {
  answer = each("NA", "na", "Na", "N/A", "n/A", "#N/A", "#n/a", "NULL", "nUlL", "NaN", "NAN", "nan")
  rows = "ann,q1,A\nann,q2, {answer} \nann,q3,{answer}"
  expect refusal(rows) == forgotten_marker(3, answer)
  expect outcomes(rows, Notation { markers: [answer] }) == [true]
  expect outcomes(rows, Notation { real_answers: [answer] }) == [true, false, false]
  expect outcomes(rows, Notation { markers: [answer], real_answers: [answer] }) == [true]
}

test "an option only explains a missing value that it matches exactly" {
  notation = each(Notation { markers: ["NA", "N/A"] }, Notation { real_answers: ["NA", "N/A"] })
  expect refusal("ann,q1,NA\nann,q2,n/a", notation) == forgotten_marker(3, "n/a")
}

test "a key only explains a missing value that it matches exactly, in its own question" {
  key = "question,answer\nq1,NaN\nq2,A"
  (question, answer) = each(("q1", "nan"), ("q2", "NaN"), ("q9", "NaN"))
  expect refusal("ann,q1,NaN\nbo,{question},{answer}", key: key) == forgotten_marker(3, answer)
}

test "an answer that only resembles a missing value is marked" {
  expect outcomes("ann,q1,{each("-", "N", "NAB", "N.A.", "#NA", "N A", "none")}") == [false]
}

test "cells can be separated in four ways, and have any spaces around them" {
  separator = each(",", ";", "\t", "|")
  text = "student,version,question,answer\n ann , X , q3\u{a0},\u{a0}Co \nann,X,q1,\u{a0}"
  mark = Mark { question: 2, answer: "Co", is_right: true }
  expect sittings(text.replace(",", separator))
    == [Sitting { student: "ann", version: "X", marks: [mark] }]
}

test "a row that wasn't shown is neither a repeat nor checked against the key" {
  expect outcomes("ann,q1,\nann,q1,A\nann,q1,\nann,q9,") == [true]
}

test "case only matters in an answer of more than one letter" {
  expect outcomes("ann,q1, a\nann,q2,B\nann,q3,CO") == [true, true, false]
}

fn normalized(answer: Str) -> Text { Notation {}.normalize(answer) }

test normalized {
  ""         => ""
  "ı"        => "I"
  "𐐨"        => "𐐀"
  "ß"        => "ß"
  "7"        => "7"
  "да"       => "да"
  "e\u{301}" => "e\u{301}"
}

// True if a student who gives this answer is right, by this key.
fn passes_for(answer: Str, keyed: Str, notation: Notation = Notation {}) -> Bool {
  key = read_key("question,answer\nq1,{keyed}", notation)
  book = read_responses("student,question,answer\nann,q1,{answer}", key, notation).book
  book.sittings[0].marks[0].is_right
}

test "every small letter in Unicode passes for its capital, and the capital for it" {
  for code in 0..=0x10_ffff {
    small = Char.of(u32(code)) else continue
    capital = unicode.upper_char(small)
    if capital == small { continue }
    expect passes_for("{small}", "{capital}") and passes_for("{capital}", "{small}")
  }
}

test "with exact case, a letter only passes for itself" {
  (answer, keyed) = (each("g", "G", "ω", "Ω"), each("g", "G", "ω", "Ω"))
  expect passes_for(answer, keyed, Notation { exact_case: true }) == (answer == keyed)
}

test "with exact case, a key is only refused for a marker that's written the same" {
  notation = Notation { markers: ["n"], exact_case: true }
  expect passes_for("N", "N", notation)
  expect read_key("question,answer\nq1,n", notation) fails Problem {
    message: "line 2: the answer n also marks a question that wasn't shown",
  }
}

test "with exact case, a missing value is still refused in any case" {
  expect refusal("ann,q1,na", Notation { exact_case: true }) == forgotten_marker(2, "na")
}

test "a spreadsheet's export is read by its column names" {
  found = sittings("\u{feff}Answer;Time; Question ;Student\r\n\"Co\";9:00;q3;ann\r\n")
  expect found.map(sitting => (sitting.student, sitting.right_count())) == [("ann", 1)]
}

test "each version that a student takes is a sitting of its own" {
  found = sittings("student,version,question,answer\nann,X,q1,A\nann,Y,q1,B\nann,X,q2,B")
  expect found.map(sitting => (sitting.version, sitting.right_count())) == [("X", 2), ("Y", 0)]
}

fn responses_problem(text: Str) -> Text {
  _ = sittings(text) catch problem { return problem.message }
  "none"
}

test responses_problem {
  "student,question\nann,q1"                    => "the header has no \"answer\" column"
  "student,question,answer\n"                   => "there are no answers to count"
  "student,question,answer\nann,q1,"            => "there are no answers to count"
  "student,question,answer\n,q1,A"              => "line 2: the student is empty"
  "student,question,answer\nann,,"              => "line 2: the question is empty"
  "student,question,answer\nann,q9,A"           => "line 2: question q9 isn't in the key"
  "student,question,answer\nann,q1,A\nann,q1,B" => "line 3: student ann has already answered question q1"
  "student,question,answer\nann,q1"             => "line 2: a row has a different number of cells than the header"
}

fn key_problem(text: Str) -> Text {
  _ = read_key(text, Notation {}) catch problem { return problem.message }
  "none"
}

test key_problem {
  ""                            => "the header has no \"question\" column"
  "question,answer\n,A"         => "line 2: the question is empty"
  "question,answer,Answer"      => "line 1: two columns have the same name"
  "question,answer\nq1,"        => "line 2: the answer is empty"
  "question,answer\nq1,A\nq1,A" => "line 3: question q1 is in the key twice"
}
