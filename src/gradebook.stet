// Marks answers against the key. Only a response that's recorded here can count as right or wrong.

pub data Question { name: Text, key: Text }

// `answer` is empty if the question was shown and skipped.
pub data Response { student: Text, version: Text, question: Text, answer: Text }

// `question` is a position in the list of questions that the mark is kept beside.
pub data Mark { question: Size, answer: Text, is_right: Bool }

// One student's answers to one version.
pub data Sitting { student: Text, version: Text, marks: List<Mark> = [] }

pub fn Sitting.right_count(self) -> Int { @marks.count(mark => mark.is_right) }

pub spec fn has_answered(sitting: Sitting, question: Int) -> Bool {
  any mark in sitting.marks { mark.question == question }
}

pub type Refusal = not_in_key | answered_twice

pub type Gradebook {
  pub readonly questions: List<Question>,
  pub readonly sittings: List<Sitting> = [],
  question_positions: Map<Text, Size>,
  sitting_positions: Map<(Text, Text), Size> = Map(),
  answered: Set<(Size, Size)> = Set(),  // The positions of each mark's sitting and question.
}
  claim every name, position in @question_positions {
    position < @questions.size and @questions[position].name == name
  }
  claim every name, position in @sitting_positions {
    position < @sittings.size
      and @sittings[position].student == name.0
      and @sittings[position].version == name.1
  }
  // No question or sitting is listed twice, since each can be found by its name.
  claim every position, question in @questions {
    @question_positions.get(question.name) == position
  }
  claim every position, sitting in @sittings {
    @sitting_positions.get((sitting.student, sitting.version)) == position
  }
  claim every pair in @answered {
    pair.0 < @sittings.size and has_answered(@sittings[pair.0], pair.1)
  }
  claim every position, sitting in @sittings {
    every mark in sitting.marks { @answered.has((position, mark.question)) }
  }
  // No sitting has two marks for one question.
  claim every sitting in @sittings {
    every i in 0..sitting.marks.size {
      every j in 0..i { sitting.marks[i].question != sitting.marks[j].question }
    }
  }
  // Every answer is marked by the key.
  claim every sitting in @sittings {
    every mark in sitting.marks {
      mark.question < @questions.size
        and mark.is_right == (mark.answer == @questions[mark.question].key)
    }
  }
  // The key never changes.
  claim every method { @questions == old @questions }

// `key` has the right answer for each question's name.
pub fn Gradebook.new(key: Map<Text, Text>) -> Gradebook {
  claim result.sittings.is_empty()
  claim every question in result.questions { key.get(question.name) == question.key }
  claim result.questions.map(question => question.name) == key.keys()

  var questions = List<Question>(), question_positions = Map<Text, Size>()
  for name, answer in key {
    question_positions[name] = questions.size
    questions.push(Question { name, key: answer })
  }

  Gradebook { questions, question_positions }
}

// Returns the position of this student's sitting of this version, and adds it if it's new.
pub fn Gradebook.enroll(edit self, student: Text, version: Text) -> Size {
  claim result < @sittings.size
  claim @sittings[result].student == student and @sittings[result].version == version
  claim @sittings == old @sittings or @sittings == old @sittings + [Sitting { student, version }]

  if @sitting_positions.get((student, version)) is some(position) { return position }

  position = @sittings.size
  @sitting_positions[(student, version)] = position
  @sittings.push(Sitting { student, version })
  position
}

spec fn marks_at(sittings: [Sitting], position: Int) -> [Mark] {
  if 0 <= position < sittings.size { sittings[position].marks } else { [] }
}

pub spec fn Gradebook.is_in_key(self, name: Str) -> Bool {
  any question in @questions { question.name == name }
}

// True if this mark of this sitting is for the response's student, version and question.
pub spec fn Gradebook.is_mark_for(self, sitting: Sitting, mark: Mark, response: Response) -> Bool {
  sitting.student == response.student
    and sitting.version == response.version
    and mark.question < @questions.size
    and @questions[mark.question].name == response.question
}

pub spec fn Gradebook.has_mark_for(self, response: Response) -> Bool {
  any sitting in @sittings {
    any mark in sitting.marks { @is_mark_for(sitting, mark, response) }
  }
}

// True if the response has a mark, with its answer.
pub spec fn Gradebook.has_recorded(self, response: Response) -> Bool {
  any sitting in @sittings {
    any mark in sitting.marks {
      @is_mark_for(sitting, mark, response) and mark.answer == response.answer
    }
  }
}

pub fn Gradebook.record(edit self, response: Response) {
  // A first answer to a question in the key is always accepted, and nothing else is.
  claim if not @is_in_key(response.question) {
    fails :not_in_key
  } else if (old self).has_mark_for(response) {
    fails :answered_twice
  } else {
    succeeds and @has_recorded(response)
  }

  claim if fails { @sittings == old @sittings }

  // Every earlier mark is kept, by the same student in the same version.
  claim every position, before in old @sittings {
    position < @sittings.size
      and @sittings[position].student == before.student
      and @sittings[position].version == before.version
      and before.marks.is_prefix_of(@sittings[position].marks)
  }

  // A response adds one mark, and no student gets a mark for a question that it doesn't name.
  claim @sittings.sum(sitting => sitting.marks.size)
    == (old @sittings).sum(sitting => sitting.marks.size) + if succeeds { 1 } else { 0 }
  claim every position, sitting in @sittings {
    every mark in sitting.marks {
      marks_at(old @sittings, position).has(mark)
        or (@is_mark_for(sitting, mark, response) and mark.answer == response.answer)
    }
  }

  question = @question_positions.get(response.question) else fail Refusal.not_in_key
  sitting = @enroll(response.student, response.version)
  if @answered.has((sitting, question)) { fail Refusal.answered_twice }

  @answered.add((sitting, question))
  is_right = response.answer == @questions[question].key
  @sittings[sitting].marks.push(Mark { question, answer: response.answer, is_right })
}
