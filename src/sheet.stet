// Reads CSV files that people and providers write, with errors that name the file and the line.

import csv
import unicode
import ./problem { Problem }

pub data Sheet { file: Text, columns: List<Text>, rows: List<Row> }
pub data Row { file: Text, line: Int, cells: Map<Text, Text> }

// Headings are matched loosely, so "Expiry Date" and "expiry-date" are both `expiry_date`.
pub fn column_key(heading: Str) -> Text {
  unicode.name_key(heading).replace(" ", "_").replace("-", "_")
}

pub fn parse(file: Str, text: Str) -> Sheet {
  read_rows(file, text) catch e { fail Problem { message: "{file}: {e}" } }
}

fn read_rows(file: Str, text: Str) -> Sheet {
  // Only the heading decides, since a cell may hold a list with semicolons in it.
  var reader = csv.named_reader(text, csv.guess_separator(text.cut('\n').0))
  reader.rename_columns(heading => column_key(heading))

  var rows = List<Row>()
  while reader.next() {
    if reader.row.all(cell => cell.is_blank()) { continue }

    var cells = Map<Text, Text>()
    for at, column in reader.names {
      // Several columns may have no heading, and a blank cell mustn't hide another's text.
      cell = unicode.trim(reader.row[at])
      if not cell.is_empty() { cells[column] = cell }
    }

    rows.push(Row { file, line: reader.line, cells })
  }

  Sheet { file, columns: reader.names, rows }
}

// Unknown columns are refused, because a misspelled `needs` would hide a dependency.
pub fn Sheet.check_columns(self, required: [Str], optional: [Str] = []) {
  for column in required {
    if not @columns.any(found => found == column) {
      fail Problem { message: "{@file}: there's no column called {column}" }
    }
  }

  for column in @columns {
    if not column.is_empty() and not required.has(column) and not optional.has(column) {
      fail Problem { message: "{@file}: unknown column {column}" }
    }
  }

  // A spreadsheet often saves empty columns after the last heading, and those do no harm.
  if @rows.first_where(row => row.cells.has("")) is some(row) {
    fail row.problem("a column with no heading has something in it")
  }
}

// A column that the file doesn't have reads as a blank cell.
pub fn Row.cell(self, column: Str) -> Str { @cells.get(column) else "" }

// Reads a cell that will be printed in reports and messages.
pub fn Row.name(self, column: Str) -> Text {
  name = @cell(column)
  if name.is_empty() { fail @problem("{column} is blank") }
  if name.char_list().any(char => Int(char) < 32 or char.is_unsafe_to_print()) {
    fail @problem("{column} has a line break or a control character")
  }

  name
}

pub fn Row.problem(self, message: Str) -> Problem {
  Problem { message: "{@file}: line {@line}: {message}" }
}
