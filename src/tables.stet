// Reads the cook's CSV files, whose first row names the columns.
import csv
import time { Date }
import unicode
import ./problems { Place, Problem }
import ./units { Measure }

pub data Source { name: Text, text: Text }
pub type Row { pub readonly place: Place, cells: Map<Text, Text> }

// What's wrong with the columns that a file's header names.
pub data BadHeader { line: Int, messages: List<Text> }

pub fn BadHeader.mistakes_at(self, place: Place) -> List<Problem> {
  @messages.map(message => place.problem(message))
}

// Passes each row to `handle`, and collects what it fails with. A mistake in the columns is given
// as the whole file's.
pub fn each_row(
  source: Source,
  required: [Str],
  optional: [Str],
  edit mistakes: List<Problem>,
  handle: fn(Row) fails Problem,
) {
  each_row_or_fail(source, required, optional, edit mistakes, handle) catch header {
    mistakes.append(header.mistakes_at(Place { file: source.name }))
  }
}

// Does the same, but fails with a BadHeader for the caller to report.
pub fn each_row_or_fail(
  source: Source,
  required: [Str],
  optional: [Str],
  edit mistakes: List<Problem>,
  handle: fn(Row) fails Problem,
) {
  {
    var reader = csv.named_reader(source.text, ',')
    reader.rename_columns(name => name.trim().lower_ascii())
    messages = wrong_columns(reader.names, required, optional)
    if not messages.is_empty() { fail BadHeader { line: reader.line, messages } }
    while reader.next() {
      var row = Row { place: Place { file: source.name, line: reader.line }, cells: Map() }
      for at, cell in reader.row { row.cells[reader.names[at]] = unicode.trim(cell) }
      if row.cells.all((_, cell) => cell.is_empty()) { continue }
      handle(row) catch problem { mistakes.push(problem) }
    }
  } catch csv.ParseError(e) {
    mistakes.push(Place { file: source.name, line: e.line }.problem("{e.kind.message()}"))
  }
}

// An unknown column is a mistake, since it may be a misspelling of an optional one.
fn wrong_columns(names: [Text], required: [Str], optional: [Str]) -> List<Text> {
  var wrong = List<Text>()
  for name in required {
    if not names.has(name) { wrong.push("the column \"{name}\" is missing") }
  }

  for name in names {
    if not required.has(name) and not optional.has(name) and name != "note" {
      wrong.push("the column \"{name}\" isn't known")
    }
  }

  wrong
}

// Returns an empty text for an optional column that the file doesn't have.
pub fn Row.cell(self, column: Str) -> Str { @cells.get(column) else "" }

pub fn Row.invalid(self, column: Str, expected: Str) -> Problem {
  @place.problem("{column} should be {expected}, but is \"{@cell(column)}\"")
}

pub fn Row.name(self, column: Str) -> Str {
  if @cell(column).is_empty() { fail @place.problem("{column} is empty") }
  @cell(column)
}

pub fn Row.date(self, column: Str) -> Date {
  Date.parse(@cell(column)) else fail @invalid(column, "a date such as 2027-03-01")
}

pub fn Row.measure(self, column: Str) -> Measure {
  Measure.parse(@cell(column)) else fail @invalid(column, "an amount and a unit, such as 12 kg")
}
