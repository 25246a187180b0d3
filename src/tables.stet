// Lays out one scale's results as rows of text.
import ./banking
import ./calibration { CalibratedScale }
import ./choices { Choices, Option }
import ./coverage { Level }
import ./ranks

// The options that change what's shown of the results. Neither changes the results themselves.
pub data View {
  max_error: F64,           // A level with a larger standard error is poorly measured.
  is_ranked: Bool = false,  // The abilities have ranks and percentiles.
}

pub data Column { name: Text, is_number: Bool }
pub data Table { columns: List<Column>, rows: List<List<Text>> }

// Each argument is a list of names with spaces between them.
fn columns(labels: Str, numbers: Str) -> List<Column> {
  labels.words().map(name => Column { name, is_number: false })
    + numbers.words().map(name => Column { name, is_number: true })
}

const signed_zero = ascii_set("-0.")

pub fn decimal(number: F64, places: Int = 2) -> Text {
  text = number.to_fixed(places)
  if text.trim_chars(signed_zero).is_empty() { text.trim_prefix("-") } else { text }
}

fn decimal_or_blank(number: F64?) -> Text { number.map(value => decimal(value)) else "" }

// The number as it's printed, without its point. Rounding it again could disagree near a half.
fn printed_hundredths(number: F64) -> Int {
  decimal(number).replace(".", "").to_int() else panic("an ability is a finite number")
}

fn unranked_abilities(calibrated: CalibratedScale) -> Table {
  var rows = List<List<Text>>()
  for i, sitting in calibrated.scale.sittings {
    estimate = calibrated.estimates[i]
    rows.push([
      sitting.student,
      sitting.version,
      "{sitting.right_count()}",
      "{sitting.marks.size}",
      decimal(estimate.ability),
      decimal(estimate.error),
      decimal(estimate.low()),
      decimal(estimate.high()),
    ])
  }

  Table { columns: columns("student version", "right shown ability error low high"), rows }
}

// Students are ranked within their scale, since abilities on different ones can't be compared.
pub fn abilities(calibrated: CalibratedScale, is_ranked: Bool) -> Table {
  // Asking for ranks adds two cells to each row, and changes nothing else.
  spec plain = unranked_abilities(calibrated)
  claim result.rows.size == plain.rows.size and every i, row in plain.rows {
    row.is_prefix_of(result.rows[i])
      and result.rows[i].size == row.size + if is_ranked { 2 } else { 0 }
  }

  // Students with the same estimate get the same two cells.
  claim every a, mine in calibrated.estimates {
    every b, yours in calibrated.estimates {
      if is_ranked and identical(mine, yours) {
        result.rows[a].last_items(2) == result.rows[b].last_items(2)
      }
    }
  }

  var grid = unranked_abilities(calibrated)
  if not is_ranked { return grid }

  scores = calibrated.estimates.map(estimate => printed_hundredths(estimate.ability))
  grid.columns += columns("", "rank percentile")
  for i, standing in ranks.standings(scores) {
    grid.rows[i] += ["{standing.rank}", "{standing.percentile}"]
  }

  grid
}

pub fn questions(calibrated: CalibratedScale) -> Table {
  var rows = List<List<Text>>()
  tallies = calibrated.scale.tallies()
  for i, question in calibrated.scale.questions {
    curve = calibrated.fit.curves[i]
    rows.push([
      question.name,
      question.key,
      "{tallies[i].right}",
      "{tallies[i].shown()}",
      decimal_or_blank(curve.difficulty()),
      decimal(curve.sharpness),
    ])
  }

  Table { columns: columns("question key", "right shown difficulty sharpness"), rows }
}

// The rows that this scale adds to the bank.
pub fn bankable(calibrated: CalibratedScale) -> Table {
  var rows = List<List<Text>>()
  for (i, difficulty, sharpness) in banking.bankable(calibrated) {
    question = calibrated.scale.questions[i]
    rows.push([question.name, question.key, decimal(difficulty, 4), decimal(sharpness, 4)])
  }

  Table { columns: columns("question key", "difficulty sharpness"), rows }
}

pub fn versions(calibrated: CalibratedScale) -> Table {
  var rows = List<List<Text>>()
  for i, population in calibrated.populations {
    normal = calibrated.fit.abilities[i]
    rows.push([
      population.name(),
      "{population.members.size}",
      decimal(normal.mean),
      decimal(normal.spread),
      decimal(calibrated.link_errors[i]),
    ])
  }

  Table { columns: columns("version", "students mean spread link_error"), rows }
}

fn percent(part: Int, whole: Int) -> Text { (100.0 * F64(part) / F64(whole)).to_fixed(0) }

fn option_row(option: Option, role: Str, choices: Choices) -> List<Text> {
  [
    if option.answer.is_empty() { "(blank)" } else { option.answer },
    role,
    "{option.count}",
    percent(option.count, choices.everyone.count),
    percent(option.strong_count, choices.everyone.strong_count),
    decimal_or_blank(option.mean_ability()),
  ]
}

fn option_columns() -> List<Column> {
  columns("option role", "chosen percent_of_all percent_of_strong mean_ability")
}

pub fn options_of(choices: Choices) -> Table {
  Table {
    columns: option_columns(),
    rows: [option_row(choices.key, "key", choices)]
      + choices.wrong.map(option => option_row(option, "wrong", choices)),
  }
}

pub fn options(calibrated: CalibratedScale) -> Table {
  var rows = List<List<Text>>()
  for i, question in calibrated.scale.questions {
    for row in options_of(calibrated.choices[i]).rows { rows.push([question.name] + row) }
  }

  Table { columns: columns("question", "") + option_columns(), rows }
}

pub fn suspects(calibrated: CalibratedScale) -> Table {
  var rows = List<List<Text>>()
  for (i, suspicion) in calibrated.suspects() {
    question = calibrated.scale.questions[i]
    rows.push([
      question.name,
      question.key,
      suspicion.concern.label,
      suspicion.rival?.answer else "",
      decimal(calibrated.fit.curves[i].sharpness),
    ])
  }

  Table { columns: columns("question key concern rival", "sharpness"), rows }
}

pub fn levels(measured: [Level]) -> Table {
  Table {
    columns: columns("", "ability quiz_error pool_error") + columns("measured", ""),
    rows: measured.map(level => [
      decimal(level.ability),
      decimal(level.quiz_error),
      decimal(level.pool_error),
      level.verdict.label,
    ]),
  }
}

test decimal {
  -0.004      => "0.00"
  -1.256      => "-1.26"
  -0.00004, 4 => "0.0000"
  -0.004, 4   => "-0.0040"
}

test printed_hundredths {
  -0.004 => 0
  -0.05  => -5
  -12.3  => -1230
  0.125  => 13
  0.015  => 1  // It's just below a half, though 100 times it is exactly 1.5.
}
