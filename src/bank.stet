// The questions whose numbers are kept from term to term.
import ./curve { Curve }
import ./input { Notation }
import ./sheet { Problem, Row, Sheet, rows_of }

pub type ScaleNumber = Int where it >= 1
pub type Difficulty = F64 where -20.0 <= it <= 20.0
pub type Sharpness = F64 where 0.1 <= it <= 20.0

const columns = ["scale", "question", "key", "difficulty", "sharpness"]

// `cells` has each of the columns as it was written, so that saving it again rounds nothing.
pub data Entry {
  scale: ScaleNumber,
  difficulty: Difficulty,
  sharpness: Sharpness,
  cells: List<Text>,
}

pub fn Entry.curve(self) -> Curve {
  Curve { sharpness: @sharpness, intercept: -@sharpness * @difficulty }
}

// Has an entry for each question's name, in the file's order. No other module can change one.
pub type Bank { pub readonly entries: Map<Text, Entry> }

pub fn Bank.empty() -> Bank { Bank { entries: Map() } }

pub fn Bank.scale_of(self, question: Str) -> ScaleNumber? { @entries.get(question)?.scale }

pub fn Bank.curve_of(self, question: Str) -> Curve? { (try @entries.get(question)).curve() }

// It's 0 for an empty bank.
pub fn Bank.highest_scale(self) -> Int {
  claim result >= 0 and every _, entry in @entries { entry.scale <= result }

  @entries.map((_, entry) => entry.scale).max() else 0
}

fn read_entry(rows: Sheet, question: Str) -> Entry {
  claim if has_good_cells(rows.row()) {
    succeeds and is_entry_of(rows.row(), result)
  } else {
    fails
  }

  if columns.first_where(column => rows.cell(column).is_empty()) is some(column) {
    fail rows.problem("the {column} of question {question} is empty")
  }

  scale = to_scale(rows.cell("scale")) else fail rows.problem(
    "the scale of question {question} isn't a positive whole number below 2^63"
  )

  difficulty = to_difficulty(rows.cell("difficulty"))
    else fail rows.problem("the difficulty of question {question} isn't a number from -20 to 20")

  sharpness = to_sharpness(rows.cell("sharpness"))
    else fail rows.problem("the sharpness of question {question} isn't a number from 0.1 to 20")

  Entry { scale, difficulty, sharpness, cells: columns.map(column => rows.cell(column)) }
}

fn to_scale(cell: Str) -> ScaleNumber? { ScaleNumber.of(try cell.to_int()) }
fn to_difficulty(cell: Str) -> Difficulty? { Difficulty.of(try cell.to_float()) }
fn to_sharpness(cell: Str) -> Sharpness? { Sharpness.of(try cell.to_float()) }

// `key` has the right answer for each question's name, as `input.read_key` gives it.
pub fn Bank.read(text: Str, key: Map<Text, Text>, notation: Notation) -> Bank {
  // The bank is the file's, with nothing added, changed or left out, and no key differs.
  claim if succeeds {
    result.entries.size == rows_of(text).size and every i, pair in result.entries.entry_list() {
      pair.key == rows_of(text)[i].cell("question")
        and is_entry_of(rows_of(text)[i], pair.value)
        and not has_other_key(rows_of(text)[i], key, notation)
    }
  }

  // A bank is only refused for its CSV, or for a mistake in a row.
  claim if fails {
    Sheet.open failed Problem
      or Sheet.next failed Problem
      or any i in 0..rows_of(text).size { is_mistake(rows_of(text), i, key, notation) }
  }

  var rows = Sheet.open(text, columns), entries = Map<Text, Entry>()
  while rows.next() {
    invariant entries.size <= rows_of(text).size
      and rows.rows_left() == rows_of(text)[entries.size..]
    invariant every i, pair in entries.entry_list() {
      pair.key == rows_of(text)[i].cell("question")
        and is_entry_of(rows_of(text)[i], pair.value)
        and not has_other_key(rows_of(text)[i], key, notation)
    }

    spec row = rows.row()
    spec is_refused = is_mistake(rows_of(text), entries.size, key, notation)
    prove rows_of(text).get(entries.size) == row
    prove if not has_good_cells(row) or has_other_key(row, key, notation) { is_refused }

    question = rows.filled_cell("question")
    entry = read_entry(rows, question)
    if entries.has(question) {
      fail rows.problem("question {question} is in the bank twice")
    }

    banked_key = rows.cell("key")
    if key.get(question) is some(keyed) and keyed != notation.normalize(banked_key) {
      fail rows.problem(
        "the key of question {question} is {banked_key}, but the key file has {keyed}"
      )
    }

    entries[question] = entry
  }

  Bank { entries }
}

// The rest says what the rows of a bank mean, for the claims above.

// Any cell of a real text passes this test, which reading a number needs.
spec fn is_text(cell: [u8]) -> Bool { cell.size <= Size.max_items() and is_utf8(cell) }

spec fn as_whole_number(cell: [u8]) -> Int? {
  if is_text(cell) { Str.to_int(cell) } else { none }
}

spec fn as_number(cell: [u8]) -> F64? {
  if is_text(cell) { Str.to_float(cell) } else { none }
}

spec fn is_entry_of(row: Row, entry: Entry) -> Bool {
  entry.cells is [scale, question, key, difficulty, sharpness]
    and scale == row.cell("scale")
    and question == row.cell("question")
    and key == row.cell("key")
    and difficulty == row.cell("difficulty")
    and sharpness == row.cell("sharpness")
    and scale.to_int() == entry.scale
    and difficulty.to_float() == entry.difficulty
    and sharpness.to_float() == entry.sharpness
}

spec fn has_good_cells(row: Row) -> Bool {
  (every column in columns { row.cell(column) != "" })
    and (as_whole_number(row.cell("scale")) is some(scale) and scale > 0)
    and (as_number(row.cell("difficulty")) is some(difficulty) and -20.0 <= difficulty <= 20.0)
    and (as_number(row.cell("sharpness")) is some(sharpness) and 0.1 <= sharpness <= 20.0)
}

spec fn has_other_key(row: Row, key: Map<Text, Text>, notation: Notation) -> Bool {
  any question, answer in key {
    question == row.cell("question") and answer != input.as_answer(row.cell("key"), notation)
  }
}

// True if the row at `position` has to be refused.
spec fn is_mistake(rows: [Row], position: Int, key: Map<Text, Text>, notation: Notation) -> Bool {
  row = rows.get(position) else return false
  not has_good_cells(row)
    or has_other_key(row, key, notation)
    or any i in 0..position { rows[i].cell("question") == row.cell("question") }
}
