// Works out who chose each option of each question.
import math
import parallel
import ./ability { Estimate, resolution }
import ./curve { Curve }
import ./scales { Scale }

// The students who gave one answer. `strong_count` counts those in the question's strongest third.
pub data Option { answer: Text, count: Int = 0, strong_count: Int = 0, total_ability: F64 = 0.0 }

pub fn Option.mean_ability(self) -> F64? {
  if @count == 0 { none } else { @total_ability / F64(@count) }
}

// `everyone` adds up all the options, and `spread` is the standard deviation of those students'
// abilities. Each ability here comes from the student's other questions, since one that included
// this question would flatter whoever matched the key, even a wrong key.
pub data Choices { key: Option, wrong: List<Option>, everyone: Option, spread: F64 }

// One student's answer, and their ability on their other questions.
pub data Choice { answer: Str, ability: F64 }

fn Option.add(edit self, ability: F64, is_strong: Bool) {
  @count += 1
  @total_ability += ability
  if is_strong { @strong_count += 1 }
}

// The wrong options are sorted by their text.
pub fn Choices.of(key: Str, made: [Choice]) -> Choices {
  require not made.is_empty()
  claim result.key.answer == key

  // Students who tie with the weakest of the strongest third are all counted as strong.
  abilities = made.map(choice => choice.ability).sorted_by(ability => ability)
  least_strong = abilities[abilities.size * 2 / 3] - resolution

  var keyed = Option { answer: key }, wrong = Map<Text, Option>(), everyone = Option { answer: "" }
  for choice in made {
    is_strong = choice.ability >= least_strong
    everyone.add(choice.ability, is_strong)
    if choice.answer == key {
      keyed.add(choice.ability, is_strong)
    } else {
      wrong
        .get_or_insert_by(choice.answer, () => Option { answer: choice.answer })
        .add(choice.ability, is_strong)
    }
  }

  mean = everyone.total_ability / F64(made.size)
  variance = math.sum_of(abilities, ability => (ability - mean).powi(2)) / F64(made.size)
  Choices {
    key: keyed,
    wrong: wrong.values().sorted_by(option => option.answer[..]),
    everyone,
    spread: variance.sqrt(),
  }
}

// Returns the choices for each of the scale's questions.
pub fn by_question(scale: Scale, curves: [Curve], estimates: [Estimate]) -> List<Choices> {
  elsewhere = parallel.filled_by(scale.sittings.size, i => {
    marks = scale.sittings[i].marks
    List.filled_by(marks.size, left_out => estimates[i].without(left_out, marks, curves))
  })

  var made = List.filled_by(curves.size, _ => List<Choice>())
  for i, sitting in scale.sittings {
    for j, mark in sitting.marks {
      made[mark.question].push(Choice { answer: mark.answer, ability: elsewhere[i][j] })
    }
  }

  List.filled_by(curves.size, i => Choices.of(scale.questions[i].key, made[i]))
}
