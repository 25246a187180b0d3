// Writes one table as CSV, for a spreadsheet or another program.
import csv
import ./calibration { CalibratedScale, Calibration }
import ./tables { Table, View }

pub table Contents | has_student_answers: Bool {
  abilities        | false
  questions        | false
  suspects         | true
  options          | true
  levels           | false
  versions         | false
  bank             | false
}

fn table_of(contents: Contents, calibrated: CalibratedScale, view: View) -> Table {
  match contents {
    :abilities => tables.abilities(calibrated, view.is_ranked)
    :questions => tables.questions(calibrated)
    :suspects => tables.suspects(calibrated)
    :options => tables.options(calibrated)
    :levels => tables.levels(calibrated.levels(view.max_error))
    :versions => tables.versions(calibrated)
    :bank => tables.bankable(calibrated)
  }
}

// A spreadsheet mustn't run what a student typed as a formula. The other tables keep their ids
// exact, so that they can be joined to a course's records.
fn writer_for(contents: Contents) -> csv.Writer {
  if contents.has_student_answers {
    csv.Writer.for_people(',', line_ending: :lf)
  } else {
    csv.Writer.for_programs(',', line_ending: :lf)
  }
}

// Each row begins with its scale's number, since rows from different scales can't be compared.
fn write_rows(edit writer: csv.Writer, calibrated: CalibratedScale, grid: Table) {
  for row in grid.rows { writer.write_row(["{calibrated.placement.number}"] + row) }
}

pub fn text(contents: Contents, results: Calibration, view: View) -> Text {
  first = results.scales.first() else panic("responses with nothing to count are refused")
  first_grid = table_of(contents, first, view)
  var writer = writer_for(contents)
  writer.write_row(["scale"] + first_grid.columns.map(column => column.name))

  // A saved bank begins with the given one's rows, as they were written.
  if contents is :bank {
    for _, entry in results.bank.entries { writer.write_row(entry.cells) }
  }

  write_rows(edit writer, first, first_grid)
  for later in results.scales[1..] {
    write_rows(edit writer, later, table_of(contents, later, view))
  }

  writer.take_text()
}
