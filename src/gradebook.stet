// Marks answers against the key. Only a response that's recorded here can count as right or wrong.

pub data Question { name: Text, key: Text }

// `answer` is empty if the question was shown and skipped.
pub data Response { student: Text, version: Text, question: Text, answer: Text }

// `question` is a position in the list of questions that the mark is kept beside.
pub data Mark { question: Size, answer: Text, is_right: Bool }

// One student's answers to one version.
pub data Sitting { student: Text, version: Text, marks: List<Mark> = [] }

pub fn Sitting.right_count(self) -> Int { @marks.count(mark => mark.is_right) }

pub type Refusal = not_in_key | answered_twice

pub type Gradebook {
  pub readonly questions: List<Question>,
  pub readonly sittings: List<Sitting> = [],
  question_positions: Map<Text, Size>,
  sitting_positions: Map<(Text, Text), Size> = Map(),
  answered: Set<(Size, Size)> = Set(),  // The positions of each mark's sitting and question.
}
  claim every name, position in @question_positions {
    position < @questions.size and @questions[position].name == name
  }
  claim every name, position in @sitting_positions {
    position < @sittings.size
      and @sittings[position].student == name.0
      and @sittings[position].version == name.1
  }
  // Every answer is marked by the key.
  claim every sitting in @sittings {
    every mark in sitting.marks {
      mark.question < @questions.size
        and mark.is_right == (mark.answer == @questions[mark.question].key)
    }
  }
  // The key never changes.
  claim every method { @questions == old @questions }

// `key` has the right answer for each question's name.
pub fn Gradebook.new(key: Map<Text, Text>) -> Gradebook {
  claim result.sittings.is_empty()
  claim every question in result.questions { key.get(question.name) == question.key }

  var questions = List<Question>(), question_positions = Map<Text, Size>()
  for name, answer in key {
    question_positions[name] = questions.size
    questions.push(Question { name, key: answer })
  }

  Gradebook { questions, question_positions }
}

// Returns the position of this student's sitting of this version, and adds it if it's new.
pub fn Gradebook.enroll(edit self, student: Text, version: Text) -> Size {
  claim result < @sittings.size
  claim @sittings[result].student == student and @sittings[result].version == version
  claim @sittings == old @sittings or @sittings == old @sittings + [Sitting { student, version }]

  if @sitting_positions.get((student, version)) is some(position) { return position }

  position = @sittings.size
  @sitting_positions[(student, version)] = position
  @sittings.push(Sitting { student, version })
  position
}

spec fn marks_at(sittings: [Sitting], position: Int) -> [Mark] {
  if 0 <= position < sittings.size { sittings[position].marks } else { [] }
}

pub fn Gradebook.record(edit self, response: Response) {
  // A response adds one mark, and no student gets a mark for a question that it doesn't name.
  claim @sittings.sum(sitting => sitting.marks.size)
    == (old @sittings).sum(sitting => sitting.marks.size) + if succeeds { 1 } else { 0 }
  claim every position, sitting in @sittings {
    every mark in sitting.marks {
      marks_at(old @sittings, position).has(mark)
        or (sitting.student == response.student
          and sitting.version == response.version
          and @questions[mark.question].name == response.question
          and mark.answer == response.answer)
    }
  }

  question = @question_positions.get(response.question) else fail Refusal.not_in_key
  sitting = @enroll(response.student, response.version)
  if @answered.has((sitting, question)) { fail Refusal.answered_twice }

  @answered.add((sitting, question))
  is_right = response.answer == @questions[question].key
  @sittings[sitting].marks.push(Mark { question, answer: response.answer, is_right })
}
