// The questions whose numbers are kept from term to term.
import ./curve { Curve }
import ./input { Notation }
import ./sheet { Sheet }

pub type ScaleNumber = Int where it >= 1
pub type Difficulty = F64 where -20.0 <= it <= 20.0
pub type Sharpness = F64 where 0.1 <= it <= 20.0

const columns = ["scale", "question", "key", "difficulty", "sharpness"]

// `cells` has each of the columns as it was written, so that saving it again rounds nothing.
pub data Entry {
  scale: ScaleNumber,
  difficulty: Difficulty,
  sharpness: Sharpness,
  cells: List<Text>,
}

pub fn Entry.curve(self) -> Curve {
  Curve { sharpness: @sharpness, intercept: -@sharpness * @difficulty }
}

// Has an entry for each question's name, in the file's order. No other module can change one.
pub type Bank { pub readonly entries: Map<Text, Entry> }

pub fn Bank.empty() -> Bank { Bank { entries: Map() } }

pub fn Bank.scale_of(self, question: Str) -> ScaleNumber? { @entries.get(question)?.scale }

pub fn Bank.curve_of(self, question: Str) -> Curve? { (try @entries.get(question)).curve() }

// It's 0 for an empty bank.
pub fn Bank.highest_scale(self) -> Int { @entries.map((_, entry) => entry.scale).max() else 0 }

fn read_entry(rows: Sheet, question: Str) -> Entry {
  if columns.first_where(column => rows.cell(column).is_empty()) is some(column) {
    fail rows.problem("the {column} of question {question} is empty")
  }

  scale = to_scale(rows.cell("scale")) else fail rows.problem(
    "the scale of question {question} isn't a positive whole number below 2^63"
  )

  difficulty = to_difficulty(rows.cell("difficulty"))
    else fail rows.problem("the difficulty of question {question} isn't a number from -20 to 20")

  sharpness = to_sharpness(rows.cell("sharpness"))
    else fail rows.problem("the sharpness of question {question} isn't a number from 0.1 to 20")

  Entry { scale, difficulty, sharpness, cells: columns.map(column => rows.cell(column)) }
}

fn to_scale(cell: Str) -> ScaleNumber? { ScaleNumber.of(try cell.to_int()) }
fn to_difficulty(cell: Str) -> Difficulty? { Difficulty.of(try cell.to_float()) }
fn to_sharpness(cell: Str) -> Sharpness? { Sharpness.of(try cell.to_float()) }

// `key` has the right answer for each question's name, as `input.read_key` gives it.
pub fn Bank.read(text: Str, key: Map<Text, Text>, notation: Notation) -> Bank {
  var rows = Sheet.open(text, columns), entries = Map<Text, Entry>()
  while rows.next() {
    question = rows.filled_cell("question")
    entry = read_entry(rows, question)
    if entries.has(question) {
      fail rows.problem("question {question} is in the bank twice")
    }

    banked_key = rows.cell("key")
    if key.get(question) is some(keyed) and keyed != notation.normalize(banked_key) {
      fail rows.problem(
        "the key of question {question} is {banked_key}, but the key file has {keyed}"
      )
    }

    entries[question] = entry
  }

  Bank { entries }
}
