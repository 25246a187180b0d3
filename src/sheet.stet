// Reads CSV whose first row names the columns.
import csv
import unicode

pub data Problem { message: Text }

// A row as the claims see it. `columns` has each heading, trimmed and in lower case.
pub spec data Row { columns: List<List<u8>>, cells: List<List<u8>> }

// Any cell of a real text passes this test, which `unicode.trim` needs.
spec fn trimmed(cell: [u8]) -> [u8] {
  if cell.size <= Size.max_items() and is_utf8(cell) { unicode.trim(cell) } else { cell }
}

// The row's cell in this column, without the spaces around it. It's empty if there's no such
// column.
pub spec fn Row.cell(self, column: [u8]) -> [u8] {
  position = @columns.find(column) else return []
  trimmed(@cells.get(position) else [])
}

// The rows below the header, by the csv library's definition of the format.
pub spec fn rows_of(text: Str) -> [Row] {
  grid = csv.table_of(csv.without_bom(text, true), csv.guess_separator(text))
  header = grid.first() else return []
  columns = header.map(heading => trimmed(heading).map(byte => byte.lower_ascii()))
  grid[1..].map(cells => Row { columns, cells })
}

pub type Sheet { reader: csv.Reader }
  claim not @reader.is_exact()

pub spec fn Sheet.row(self) -> Row { Row { columns: @reader.names, cells: @reader.row } }

pub spec fn Sheet.rows_left(self) -> [Row] {
  csv.table_of(@reader.remaining(), @reader.separator_byte())
    .map(cells => Row { columns: @reader.names, cells })
}

fn malformed(error: csv.ParseError) -> Problem {
  Problem { message: "line {error.line}: {error.kind.message()}" }
}

// The header has to have these columns.
pub fn Sheet.open(text: Str, columns: [Str]) -> Sheet {
  require not columns.is_empty()
  claim if succeeds { result.rows_left() == rows_of(text) }

  var reader = csv.named_reader(text, csv.guess_separator(text)) catch e { fail malformed(e) }
  reader.rename_columns(name => unicode.trim(name).lower_ascii()) catch e { fail malformed(e) }
  if columns.first_where(column => not reader.names.any(name => name == column)) is some(column) {
    fail Problem { message: "the header has no \"{column}\" column" }
  }

  Sheet { reader }
}

// Moves to the next row, or returns false if there isn't one.
pub fn Sheet.next(edit self) -> Bool {
  claim if succeeds {
    (old self).rows_left() == if result { [@row()] + @rows_left() } else { [] }
  }

  @reader.next() catch e { fail malformed(e) }
}

pub fn Sheet.problem(self, message: Str) -> Problem {
  Problem { message: "line {@reader.line}: {message}" }
}

// It's empty if there's no such column.
pub fn Sheet.cell(self, column: Str) -> Str {
  claim result == @row().cell(column)

  unicode.trim(@reader.get(column) else "")
}

pub fn Sheet.filled_cell(self, column: Str) -> Str {
  claim if @row().cell(column).is_empty() {
    fails
  } else {
    succeeds and result == @row().cell(column)
  }

  value = @cell(column)
  if value.is_empty() { fail @problem("the {column} is empty") }
  value
}
