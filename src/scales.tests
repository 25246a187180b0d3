import ./gradebook { Response }
import ./input { Notation }

// Each entry is a student, a version and a question from a to f.
fn book_of(entries: [(Str, Str, Str)]) -> Gradebook {
  var book = Gradebook.new(Map.of_pairs("a b c d e f".words().map(name => ("{name}", "A"))))
  for (student, version, question) in entries {
    book.record(Response { student, version, question, answer: "{student} on {question}" })
  }

  book
}

fn students(book: Gradebook) -> List<Text> {
  split(book).map(scale => scale.sittings.map(sitting => sitting.student).join(" "))
}

test "a chain of shared questions links versions that share none themselves" {
  book = book_of([
    ("dee", "W", "f"),
    ("ann", "X", "a"),
    ("cy", "Z", "b"),
    ("bo", "Y", "a"),
    ("bo", "Y", "b"),
  ])
  expect students(book) == ["ann cy bo", "dee"]
}

test "neither a shared student nor a shared version name makes a link" {
  expect students(book_of([("ann", "X", "a"), ("ann", "Y", "b")])) == ["ann", "ann"]
  expect students(book_of([("ann", "X", "a"), ("bo", "X", "b")])) == ["ann", "bo"]
}

test "a sitting with no marks is on no scale" {
  var book = book_of([("ann", "X", "a")])
  _ = book.enroll("bo", "X")
  expect students(book) == ["ann"]
}

type Student = ann | bo | cy | dee | eli
type Asked = a | b | c | d | e | f

// The bank scale, if any, of each question that can be asked.
type Banked = [SmallScale?; 6]
type SmallScale = Int where 1 <= it <= 2

fn bank_of(banked: Banked) -> Bank {
  rows = Asked.all.filter_map(asked => "{try banked[Int(asked)]},{asked.name},A,0,1\n")
  Bank.read("scale,question,key,difficulty,sharpness\n{rows.join("")}", Map(), Notation {})
}

// Spreads from `start` along shared questions, once for each student that there could be.
fn linked_to(start: Student, answers: [(Student, Asked)], banked: Banked) -> Set<Text> {
  var reached = Set.of([start])
  for _ in Student.all {
    for (one, asked) in answers {
      for (other, also_asked) in answers {
        is_chained = banked[Int(asked)] is some(scale) and banked[Int(also_asked)] == scale
        if reached.has(one) and (asked == also_asked or is_chained) { reached.add(other) }
      }
    }
  }

  Set.of(reached.map(student => "{student.name}"))
}

test "the scales match a plain search, and keep every mark" (
  drawn: List<(Student, Asked)>,
  drawn_bank: Banked,
) {
  banked: Banked = each([none; 6], drawn_bank)
  answers = Set.of(drawn).keys()
  book = book_of(answers.map(((student, asked)) => (student.name, "", asked.name)))
  scales = split(book, bank_of(banked))
  expect scales.sum(scale => scale.sittings.sum(sitting => sitting.marks.size)) == answers.size
  for scale in scales {
    first = Student.from_name(scale.sittings[0].student) else panic("that's a student")
    expect Set.of(scale.sittings.map(sitting => sitting.student))
      == linked_to(first, answers, banked)
    for sitting in scale.sittings {
      for mark in sitting.marks {
        expect mark.answer == "{sitting.student} on {scale.questions[mark.question].name}"
      }
    }
  }
}
