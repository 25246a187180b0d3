// Classes for a test to draw. Each is made of a few groups of students who answer alike.
import ./gradebook { Gradebook, Response }

pub table Answer | cell: Str? {
  unshown        | none
  key            | "A"
  wrong          | "B"
  also_wrong     | "C"
  blank          | ""
}

pub table Version | cell: Str | label: Str {
  unnamed         | ""        | "(unnamed)"
  x               | "X"       | "X"
  y               | "Y"       | "Y"
}

// Students who all gave the same answers to q0, q1, q2 and q3. Each key is A.
pub data Clique<most_copies> {
  version: Version,
  copies: Int where 1 <= it <= most_copies,
  answers: [Answer; 4],
}

pub fn responses_of<most_copies>(cliques: [Clique<most_copies>]) -> List<Response> {
  var responses = List<Response>()
  for i, clique in cliques {
    for twin in 0..clique.copies {
      for question, answer in clique.answers {
        responses.push(Response {
          student: "s{i}.{twin}",
          version: clique.version.cell,
          question: "q{question}",
          answer: answer.cell else continue,
        })
      }
    }
  }

  responses
}

// A blank answer is counted, as with --blank-is-wrong.
pub fn book_of<most_copies>(cliques: [Clique<most_copies>]) -> Gradebook {
  var book = Gradebook.new(Map.of_pairs(List.filled_by(4, i => ("q{i}", "A"))))
  for response in responses_of(cliques) { book.record(response) }
  book
}
