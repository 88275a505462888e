// Reads the cook's CSV files, whose first row names the columns.
import csv
import time { Date }
import unicode
import ./problems { Place, Problem }
import ./units { Measure }

pub data Source { name: Text, text: Text }
pub type Row { pub readonly place: Place, cells: Map<Text, Text> }

// Passes each row to `handle`, and collects what it fails with. An unknown column is a mistake,
// since it may be a misspelling of an optional one. With `cites_header`, a mistake in the columns
// gives the header's line as well as the file.
pub fn each_row(
  source: Source,
  required: [Str],
  optional: [Str],
  edit mistakes: List<Problem>,
  handle: fn(Row) fails Problem,
  cites_header: Bool = false,
) {
  {
    var reader = csv.named_reader(source.text, ',')
    reader.rename_columns(name => name.trim().lower_ascii())
    header = Place { file: source.name, line: if cites_header { reader.line } else { none } }
    wrong = header_mistakes(header, reader.names, required, optional)
    if not wrong.is_empty() {
      mistakes.append(wrong)
      return
    }

    while reader.next() {
      var row = Row { place: Place { file: source.name, line: reader.line }, cells: Map() }
      for at, cell in reader.row { row.cells[reader.names[at]] = unicode.trim(cell) }
      if row.cells.all((_, cell) => cell.is_empty()) { continue }
      handle(row) catch problem { mistakes.push(problem) }
    }
  } catch e {
    mistakes.push(Place { file: source.name, line: e.line }.problem("{e.kind.message()}"))
  }
}

fn header_mistakes(place: Place, names: [Text], required: [Str], optional: [Str]) -> List<Problem> {
  var wrong = List<Problem>()
  for name in required {
    if not names.has(name) {
      wrong.push(place.problem("the column \"{name}\" is missing"))
    }
  }

  for name in names {
    if not required.has(name) and not optional.has(name) and name != "note" {
      wrong.push(place.problem("the column \"{name}\" isn't known"))
    }
  }

  wrong
}

// Returns an empty text for an optional column that the file doesn't have.
pub fn Row.cell(self, column: Str) -> Str { @cells.get(column) else "" }

pub fn Row.invalid(self, column: Str, expected: Str) -> Problem {
  @place.problem("{column} should be {expected}, but is \"{@cell(column)}\"")
}

pub fn Row.name(self, column: Str) -> Str {
  if @cell(column).is_empty() { fail @place.problem("{column} is empty") }
  @cell(column)
}

pub fn Row.date(self, column: Str) -> Date {
  Date.parse(@cell(column)) else fail @invalid(column, "a date such as 2027-03-01")
}

pub fn Row.measure(self, column: Str) -> Measure {
  Measure.parse(@cell(column)) else fail @invalid(column, "an amount and a unit, such as 12 kg")
}
