// Splits a gradebook into the parts that can each be put on one scale.
import graph
import ./gradebook { Gradebook, Mark, Question, Sitting, has_answered }

// Sittings that are linked by a chain of shared questions, and the questions that they answered.
pub data Scale { questions: List<Question>, sittings: List<Sitting> }

pub data Tally { right: Int = 0, wrong: Int = 0 }

pub fn Tally.shown(self) -> Int { @right + @wrong }

// Counts the marks of each question.
pub fn Scale.tallies(self) -> List<Tally> {
  var tallies = List.filled(@questions.size, Tally {})
  for sitting in @sittings {
    for mark in sitting.marks {
      edit tally = tallies[mark.question]
      if mark.is_right { tally.right += 1 } else { tally.wrong += 1 }
    }
  }

  tallies
}

// True if no question was answered both by one of `members` and by a sitting outside them. Two
// sittings have no chain of shared questions exactly when such a set holds just one of them.
spec fn is_isolated(sittings: [Sitting], members: Set<Int>) -> Bool {
  every a in 0..sittings.size {
    every b in 0..sittings.size {
      every mark in sittings[a].marks {
        if has_answered(sittings[b], mark.question) { members.has(a) == members.has(b) }
      }
    }
  }
}

// Returns a label for each sitting, which says what scale it's on.
fn label_scales(sittings: [Sitting]) -> List<Size> {
  claim result.size == sittings.size

  // Sittings with no chain of shared questions never have the same label.
  claim every members: Set<Int> {
    if is_isolated(sittings, members) {
      every a in 0..sittings.size {
        every b in 0..sittings.size {
          if result[a] == result[b] { members.has(a) == members.has(b) }
        }
      }
    }
  }

  // Sittings that share a question always do.
  claim every a in 0..sittings.size {
    every b in 0..sittings.size {
      every mark in sittings[a].marks {
        if has_answered(sittings[b], mark.question) { result[a] == result[b] }
      }
    }
  }

  var linked = graph.UnionFind.new(), first_to_answer = Map<Size, Size>()
  for position, sitting in sittings {
    invariant every a in 0..position {
      every mark in sittings[a].marks {
        first_to_answer.get(mark.question) is some(first)
          and linked.smallest_in_set(a) == linked.smallest_in_set(first)
      }
    }

    for mark in sitting.marks {
      invariant every question, first in first_to_answer {
        first < sittings.size and has_answered(sittings[first], question)
      }

      invariant every members: Set<Int> {
        if is_isolated(sittings, members) {
          every a: Int { members.has(a) == members.has(linked.smallest_in_set(a)) }
        }
      }

      _ = linked.union(position, first_to_answer.get_or_insert(mark.question, position))
    }
  }

  linked.labels(sittings.size)
}

// Keeps the questions that these sittings answered, in the key's order, and renumbers the marks.
fn Scale.of(pool: [Question], take sittings: List<Sitting>) -> Scale {
  var answered = Set<Size>()
  for sitting in sittings {
    for mark in sitting.marks { answered.add(mark.question) }
  }

  var questions = List<Question>(), renumbered = Map<Size, Size>()
  for question in answered.keys().sorted() {
    renumbered[question] = questions.size
    questions.push(pool[question])
  }

  for edit sitting in sittings {
    for edit mark in sitting.marks {
      mark.question = renumbered.get(mark.question) else panic("it was numbered above")
    }
  }

  Scale { questions, sittings }
}

// Returns the scales, largest first. A sitting with no marks is on none of them.
pub fn split(book: Gradebook) -> List<Scale> {
  labels = label_scales(book.sittings)
  var members = Map<Size, List<Sitting>>()
  for position, sitting in book.sittings {
    if not sitting.marks.is_empty() { members.get_or_insert(labels[position], []).push(sitting) }
  }

  var scales = List<Scale>()
  for _, sittings in take members { scales.push(Scale.of(book.questions, sittings)) }
  scales.sort_by(scale => -scale.sittings.size)
  scales
}
