// Splits a gradebook into the parts that can each be put on one scale.
import graph
import ./bank { Bank, ScaleNumber }
import ./gradebook { Gradebook, Mark, Question, Sitting }

// Sittings that are linked by a chain of shared questions, and the questions that they answered.
// Only this module can make or change one, so no later stage can join two or alter a key in one.
pub type Scale { pub readonly questions: List<Question>, pub readonly sittings: List<Sitting> }
  // Every answer is still marked by its question's key.
  claim every sitting in @sittings {
    every mark in sitting.marks {
      mark.question < @questions.size
        and mark.is_right == (mark.answer == @questions[mark.question].key)
    }
  }
  // A shared question is listed once, so all its answers go to one curve.
  claim every i in 0..@questions.size {
    every j in 0..i { @questions[i].name != @questions[j].name }
  }
  // No sitting has two marks for one question.
  claim every sitting in @sittings {
    every i in 0..sitting.marks.size {
      every j in 0..i { sitting.marks[i].question != sitting.marks[j].question }
    }
  }

// With fewer answers than this, a question's curve owes much to the priors.
pub const enough_answers = 50

pub data Tally { right: Int = 0, wrong: Int = 0 }

pub fn Tally.shown(self) -> Int { @right + @wrong }

pub fn Tally.has_enough_answers(self) -> Bool { @shown() >= enough_answers }

spec fn count_marks(marks: [Mark], question: Int, is_right: Bool) -> Int {
  marks.count(mark => mark.question == question and mark.is_right == is_right)
}

// Counts the marks of each question.
pub fn Scale.tallies(self) -> List<Tally> {
  // A question is only wrong for those who have a wrong mark for it.
  claim result.size == @questions.size
  claim every question, tally in result {
    tally.right == @sittings.sum(sitting => count_marks(sitting.marks, question, true))
      and tally.wrong == @sittings.sum(sitting => count_marks(sitting.marks, question, false))
  }

  var tallies = List.filled(@questions.size, Tally {})
  for sitting in @sittings {
    for mark in sitting.marks {
      edit tally = tallies[mark.question]
      if mark.is_right { tally.right += 1 } else { tally.wrong += 1 }
    }
  }

  tallies
}

// A sum of floats depends on its order. So an estimate takes the marks in this order, which owes
// nothing to the order of any file's rows.
pub fn Scale.marks_by_name(self, sitting: Sitting) -> List<Mark> {
  proved require every mark in sitting.marks { mark.question < @questions.size }
  claim never panics
  claim terminates
  claim is_permutation(result, sitting.marks)

  sitting.marks.sorted_by(mark => @questions[mark.question].name[..])
}

spec fn Scale.name_of(self, mark: Mark) -> [u8] {
  question = @questions.get(mark.question) else return []
  question.name
}

// Each mark's question, by name, and whether it's right.
pub spec fn Scale.outcomes(self, marks: [Mark]) -> [([u8], Bool)] {
  marks.map(mark => (@name_of(mark), mark.is_right))
}

// True if the two sittings answered the same questions, in any order, and got the same ones right.
pub spec fn have_same_outcomes(one: Scale, a: Size, other: Scale, b: Size) -> Bool {
  (some(mine), some(twin)) = (one.sittings.get(a), other.sittings.get(b)) else return false
  is_permutation(one.outcomes(mine.marks), other.outcomes(twin.marks))
}

proof fn names_ascend(scale: Scale, a: Size) {
  require a < scale.sittings.size
  claim scale.outcomes(scale.marks_by_name(scale.sittings[a])).strictly_sorted((x, y) => x.0 < y.0)
}

pub proof fn row_order_is_ignored(one: Scale, a: Size, other: Scale, b: Size) {
  require have_same_outcomes(one, a, other, b)

  spec mine = one.marks_by_name(one.sittings[a])
  spec twin = other.marks_by_name(other.sittings[b])
  claim one.outcomes(mine) == other.outcomes(twin)

  // Both lists are in order of name and have the same outcomes, so they're the same list.
  names_ascend(one, a)

  // The prover can find this step by itself, but the argument needs it of both.
  names_ascend(other, b)
  permutation_map(mine, one.sittings[a].marks, mark => (one.name_of(mark), mark.is_right))
  permutation_map(twin, other.sittings[b].marks, mark => (other.name_of(mark), mark.is_right))
  same_members_sorted(one.outcomes(mine), other.outcomes(twin), (x, y) => x.0 < y.0)
}

// What two sittings can share, which links them. All the questions of one bank scale count as one.
type Anchor = question(Size) | bank_scale(ScaleNumber)

// Returns the anchor that each question counts as.
fn anchors_of(questions: [Question], bank: Bank) -> List<Anchor> {
  claim result.size == questions.size
  claim every i, one in questions {
    every j, other in questions {
      (result[i] == result[j])
        == (i == j
          or (bank.scale_of(one.name) is some(scale) and bank.scale_of(other.name) == scale))
    }
  }

  List.filled_by(questions.size, i => {
    if bank.scale_of(questions[i].name) is some(scale) {
      Anchor.bank_scale(scale)
    } else {
      Anchor.question(i)
    }
  })
}

spec fn has_anchor(sitting: Sitting, anchor: Anchor, anchors: [Anchor]) -> Bool {
  any mark in sitting.marks { anchors.get(mark.question) == anchor }
}

spec fn shares_anchor(one: Sitting, other: Sitting, anchors: [Anchor]) -> Bool {
  any mark in one.marks {
    anchors.get(mark.question) is some(anchor) and has_anchor(other, anchor, anchors)
  }
}

// True if none of `members` shares an anchor with a sitting outside them. Two sittings have no
// chain of shared questions exactly when such a set holds just one of them.
spec fn is_isolated(sittings: [Sitting], anchors: [Anchor], members: Set<Int>) -> Bool {
  every a in 0..sittings.size {
    every b in 0..sittings.size {
      if shares_anchor(sittings[a], sittings[b], anchors) { members.has(a) == members.has(b) }
    }
  }
}

// Returns a label for each sitting, which says what scale it's on.
fn label_scales(sittings: [Sitting], anchors: [Anchor]) -> List<Size> {
  claim result.size == sittings.size

  // Sittings with no chain of shared questions never have the same label.
  claim every members: Set<Int> {
    if is_isolated(sittings, anchors, members) {
      every a in 0..sittings.size {
        every b in 0..sittings.size {
          if result[a] == result[b] { members.has(a) == members.has(b) }
        }
      }
    }
  }

  // Sittings that share an anchor always do.
  claim every a in 0..sittings.size {
    every b in 0..sittings.size {
      if shares_anchor(sittings[a], sittings[b], anchors) { result[a] == result[b] }
    }
  }

  var linked = graph.UnionFind.new(), first_to_answer = Map<Anchor, Size>()
  for position, sitting in sittings {
    invariant every a in 0..position {
      every mark in sittings[a].marks {
        anchors.get(mark.question) is some(anchor)
          and first_to_answer.get(anchor) is some(first)
          and linked.smallest_in_set(a) == linked.smallest_in_set(first)
      }
    }

    for mark in sitting.marks {
      invariant every anchor, first in first_to_answer {
        first < sittings.size and has_anchor(sittings[first], anchor, anchors)
      }

      invariant every members: Set<Int> {
        if is_isolated(sittings, anchors, members) {
          every a: Int { members.has(a) == members.has(linked.smallest_in_set(a)) }
        }
      }

      _ = linked.union(position, first_to_answer.get_or_insert(anchors[mark.question], position))
    }
  }

  linked.labels(sittings.size)
}

// True if `placed`, whose marks refer to `questions`, says just what `original` does in the book.
spec fn is_same_sitting(
  placed: Sitting,
  questions: [Question],
  original: Sitting,
  book: Gradebook,
) -> Bool {
  placed.student == original.student
    and placed.version == original.version
    and placed.marks.size == original.marks.size
    and every i, mark in placed.marks {
      mark.answer == original.marks[i].answer
        and mark.is_right == original.marks[i].is_right
        and mark.question < questions.size
        and original.marks[i].question < book.questions.size
        and questions[mark.question] == book.questions[original.marks[i].question]
    }
}

// Gives each mark its question's new position.
fn renumber(take sitting: Sitting, positions: Map<Size, Size>) -> Sitting {
  claim result.student == (old sitting).student and result.version == (old sitting).version
  claim result.marks.size == (old sitting).marks.size
  claim every i, mark in (old sitting).marks {
    positions.get(mark.question) is some(question) and result.marks[i] == Mark { ..mark, question }
  }

  for edit mark in sitting.marks {
    mark.question = positions.get(mark.question) else panic("every answered question has one")
  }

  sitting
}

// Keeps the questions that these sittings answered, in the key's order, and renumbers the marks.
fn Scale.of(book: Gradebook, members: [Size]) -> Scale {
  claim result.sittings.size == members.size
  claim every i, member in members {
    member < book.sittings.size
      and is_same_sitting(result.sittings[i], result.questions, book.sittings[member], book)
  }

  var answered = Set<Size>()
  for member in members {
    for mark in book.sittings[member].marks { answered.add(mark.question) }
  }

  kept = answered.keys().sorted()
  var questions = List<Question>(), positions = Map<Size, Size>()
  for position, question in kept {
    invariant questions.size == position
    invariant every i in 0..position {
      kept[i] < book.questions.size and questions[i] == book.questions[kept[i]]
    }

    invariant every before, after in positions { after < position and kept[after] == before }

    positions[question] = position
    questions.push(book.questions[question])
  }

  sittings = members.map(member => renumber(book.sittings[member], positions))
  Scale { questions, sittings }
}

// Returns the positions of each scale's sittings, largest scale first.
fn group_by_label(sittings: [Sitting], labels: [Size]) -> List<List<Size>> {
  require labels.size == sittings.size

  claim every group in result {
    not group.is_empty() and every i, a in group {
      a < sittings.size and not sittings[a].marks.is_empty() and every j in 0..i { group[j] < a }
    }
  }

  claim every a, sitting in sittings {
    sitting.marks.is_empty() or any group in result { group.has(a) }
  }

  claim every i, one in result {
    every j, other in result {
      every a in one {
        every b in other { (labels[a] == labels[b]) == (i == j) }
      }
    }
  }

  var groups = Map<Size, List<Size>>()
  for position, sitting in sittings {
    invariant every label, group in groups {
      not group.is_empty() and every i, a in group {
        a < position
          and labels[a] == label
          and not sittings[a].marks.is_empty()
          and every j in 0..i { group[j] < a }
      }
    }

    invariant every a in 0..position {
      sittings[a].marks.is_empty() or (groups.get(labels[a]) is some(group) and group.has(a))
    }

    if not sitting.marks.is_empty() { groups.get_or_insert(labels[position], []).push(position) }
  }

  groups.values().sorted_by(group => -group.size)
}

// A student and a version name just one sitting of a gradebook.
spec fn is_on(scale: Scale, sitting: Sitting) -> Bool {
  any placed in scale.sittings {
    placed.student == sitting.student and placed.version == sitting.version
  }
}

// Returns the scales, largest first. A sitting with no marks is on none of them.
pub fn split(book: Gradebook, bank: Bank = Bank.empty()) -> List<Scale> {
  spec anchors = anchors_of(book.questions, bank)

  // Sittings with no chain of shared questions are never on one scale.
  claim every members: Set<Int> {
    if is_isolated(book.sittings, anchors, members) {
      every scale in result {
        every a, one in book.sittings {
          every b, other in book.sittings {
            if is_on(scale, one) and is_on(scale, other) { members.has(a) == members.has(b) }
          }
        }
      }
    }
  }

  // Sittings that share a question, or a bank scale, are never on different ones.
  claim every i, first in result {
    every j, second in result {
      every one in book.sittings {
        every other in book.sittings {
          if is_on(first, one) and is_on(second, other) and shares_anchor(one, other, anchors) {
            i == j
          }
        }
      }
    }
  }

  // Each sitting with marks is on a scale, and each mark keeps its question, key and answer.
  claim every original in book.sittings {
    original.marks.is_empty() or any scale in result {
      any placed in scale.sittings { is_same_sitting(placed, scale.questions, original, book) }
    }
  }

  // Nothing else is on a scale, and nobody is on one twice.
  claim every scale in result {
    every i, placed in scale.sittings {
      (any original in book.sittings { is_same_sitting(placed, scale.questions, original, book) })
        and not placed.marks.is_empty()
        and every j in 0..i {
          scale.sittings[j].student != placed.student or scale.sittings[j].version != placed.version
        }
    }
  }

  labels = label_scales(book.sittings, anchors_of(book.questions, bank))
  groups = group_by_label(book.sittings, labels)
  groups.map(group => Scale.of(book, group))
}
