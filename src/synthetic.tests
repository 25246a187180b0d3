// Simulates classes whose true abilities and questions are known.
import random
import ./bank { Bank }
import ./calibration { Calibration }
import ./curve { Curve }
import ./gradebook { Gradebook, Response }
import ./input { Responses }
import ./scales { Scale }

// Students who know the answer choose one of `right`, and the others choose one of `wrong`. The key
// always says A.
pub data TrueQuestion { sharpness: F64, difficulty: F64, right: Text = "A", wrong: Text = "BCD" }

// Questions whose difficulties are spread evenly over a range, and whose sharpness is 0.8 to 2.
pub fn even_pool(count: Size, easiest: F64, hardest: F64) -> List<TrueQuestion> {
  List.filled_by(count, i => TrueQuestion {
    sharpness: 0.8 + 0.4 * F64(i % 4),
    difficulty: easiest + (hardest - easiest) * F64(i) / F64(count - 1),
  })
}

// The curves of these questions by their positions, as a bank with no errors would give them.
pub fn true_curves(pool: [TrueQuestion]) -> Map<Size, Curve> {
  var curves = Map<Size, Curve>()
  for i, question in pool {
    curves[i] = Curve {
      sharpness: question.sharpness,
      intercept: -question.sharpness * question.difficulty,
    }
  }

  curves
}

pub type Class {
  pool: List<TrueQuestion>,
  rng: random.Rng,
  pub readonly book: Gradebook,
  pub readonly abilities: List<F64> = [],  // In the order of the sittings.
}

pub fn Class.new(take pool: List<TrueQuestion>, seed: Int = 1) -> Class {
  key: Map<Text, Text> = Map.of_pairs(List.filled_by(pool.size, i => ("q{i}", "A")))
  Class { pool, rng: random.new(seed), book: Gradebook.new(key) }
}

fn Class.add_student(edit self, version: Text, questions: [Int], mean: F64) {
  student = "s{@abilities.size}"
  ability = mean + @rng.normal()
  @abilities.push(ability)
  for i in questions {
    asked = @pool[i]
    knows = @rng.chance(1.0 / (1.0 + (asked.sharpness * (asked.difficulty - ability)).exp()))
    options = if knows { asked.right[..] } else { asked.wrong[..] }
    answer = "{Char(options[@rng.below(options.size)])}"
    @book.record(Response { student, version, question: "q{i}", answer })
  }
}

// Adds students who each answer the questions from `first` up to `end`, or if there are more than
// `quiz_length` of those, a random draw of that many.
pub fn Class.sit(
  edit self,
  version: Text,
  count: Int,
  first: Size,
  end: Size,
  mean: F64 = 0.0,
  quiz_length: Size? = none,
) {
  var questions = List.filled_by(end - first, i => first + i)
  length = quiz_length else questions.size
  for _ in 0..count {
    if length < questions.size { @rng.shuffle(edit questions) }
    @add_student(version, questions.first_items(length), mean)
  }
}

pub fn Class.scale(self) -> Scale {
  [only] = scales.split(@book) else panic("the class isn't on one scale")
  only
}

// A class in which everyone answers every question.
pub fn one_version(take pool: List<TrueQuestion>, students: Int, seed: Int = 1) -> Class {
  size = pool.size
  var class = Class.new(pool, seed)
  class.sit("", students, 0, size)
  class
}

pub fn results_of(book: Gradebook, bank: Bank = Bank.empty()) -> Calibration {
  calibration.calibrate(Responses { book, unshown_rows: 0 }, bank)
}

pub fn mean(values: [F64]) -> F64 { values.sum() / F64(values.size) }

pub fn root_mean_square(values: [F64]) -> F64 { mean(values.map(value => value * value)).sqrt() }

pub fn spread(values: [F64]) -> F64 {
  center = mean(values)
  root_mean_square(values.map(value => value - center))
}
