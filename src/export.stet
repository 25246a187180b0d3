// Writes one table as CSV, for a spreadsheet or another program.
import csv
import ./calibration { CalibratedScale, Calibration }
import ./tables { Table }

pub table Contents | has_student_answers: Bool {
  abilities        | false
  questions        | false
  suspects         | true
  options          | true
  levels           | false
  versions         | false
  bank             | false
}

fn table_of(
  contents: Contents,
  calibrated: CalibratedScale,
  max_error: F64,
  is_ranked: Bool,
) -> Table {
  match contents {
    :abilities => tables.abilities(calibrated, is_ranked)
    :questions => tables.questions(calibrated)
    :suspects => tables.suspects(calibrated)
    :options => tables.options(calibrated)
    :levels => tables.levels(calibrated.levels(max_error))
    :versions => tables.versions(calibrated)
    :bank => tables.bankable(calibrated)
  }
}

// Each row begins with its scale's number, since rows from different scales can't be compared.
pub fn text(
  contents: Contents,
  results: Calibration,
  max_error: F64,
  is_ranked: Bool = false,
) -> Text {
  // A spreadsheet mustn't run what a student typed as a formula. The other tables keep their ids
  // exact, so that they can be joined to a course's records.
  var writer = if contents.has_student_answers {
    csv.Writer.for_people(',', line_ending: :lf)
  } else {
    csv.Writer.for_programs(',', line_ending: :lf)
  }

  for i, calibrated in results.scales {
    grid = table_of(contents, calibrated, max_error, is_ranked)
    if i == 0 {
      writer.write_row(["scale"] + grid.columns.map(column => column.name))
      if contents is :bank {
        for _, entry in results.bank.entries { writer.write_row(entry.cells) }
      }
    }

    for row in grid.rows { writer.write_row(["{calibrated.placement.number}"] + row) }
  }

  writer.take_text()
}
