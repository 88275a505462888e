// Reads the ingredient lines of a Meal-Master recipe, and joins each continued line to the
// ingredient that it belongs to.
import ./columns { Line, between, cut_columns, is_blank, overruns_second_list, split_lists }
import ./fraction { Fraction }
import ./problems { Place, Problem }
import ./units { Measure, Unit }

// `bare` has no unit, and `per_serving` has the unit x.
pub type Quantity = unmeasured | bare(Fraction) | per_serving(Fraction) | measured(Measure)

// `section` is the heading that the ingredient is under, or is empty.
pub data Ingredient { place: Place, section: Text, quantity: Quantity, text: Text }

type Side = first | second

// One list's share of a line. `is_under_another` says whether that list has a line straight above.
data Cell { place: Place, side: Side, chars: List<Char>, is_under_another: Bool }

// One recipe's ingredients, as far as they've been read.
pub type Reader {
  pub readonly found: List<Ingredient> = [],

  // The list that the last of them starts in.
  last_side: Side = :first,
}

pub fn Reader.new() -> Reader { Reader {} }

// Reads all the paragraphs of ingredients that are under one heading, or before any.
pub fn Reader.read_section(
  edit self,
  section: Str,
  paragraphs: [[Line]],
  edit mistakes: List<Problem>,
) {
  cells = paragraphs.flat_map(cells_of)

  // With both a second list and blank lines, there's no telling if each list runs on past a blank
  // line, or each paragraph is read by itself.
  is_order_in_doubt = paragraphs.size > 1 and cells.any(cell => cell.side is :second)
  for cell in cells {
    {
      entry = checked_entry(cell.chars, cell.place, section)
      if entry.quantity is not :unmeasured or not entry.text.starts_with("-") {
        @found.push(entry)
        @last_side = cell.side
      } else if is_order_in_doubt and not cell.is_under_another {
        fail cell.place.problem(
          "can't tell which ingredient this line continues: remove the blank lines between the "
            + "ingredients"
        )
      } else {
        @continue_last(entry, cell.side)
      }
    } catch problem {
      mistakes.push(problem)
    }
  }
}

// Adds a continued line's text to the last ingredient. The second list may continue the first, but
// never the other way round.
fn Reader.continue_last(edit self, entry: Ingredient, side: Side) {
  if @found.last()?.section != entry.section or (@last_side is :second and side is :first) {
    fail entry.place.problem("this continued line has no ingredient before it")
  }

  edit last = @found[@found.size - 1]
  last.text = "{last.text} {entry.text.trim_prefix("-").trim()}".trim()
}

// Returns the cells that aren't blank, down the first list and then down the second.
fn cells_of(paragraph: [Line]) -> List<Cell> {
  var cells = List<Cell>()
  halves = paragraph.map(line => split_lists(line.text))
  for side in Side.all {
    var is_under_another = false
    for at, (first, second) in halves {
      chars = if side is :first { first } else { second }
      if not is_blank(chars) {
        cells.push(Cell { place: paragraph[at].place, side, chars, is_under_another })
      }

      is_under_another = not is_blank(chars)
    }
  }

  cells
}

fn checked_entry(chars: [Char], place: Place, section: Str) -> Ingredient {
  entry = read_entry(chars, place, section) else fail place.problem(
    "can't read \"{between(chars, 0, chars.size)}\": an ingredient has one number in columns "
      + "1-7, a known unit in 9-10 and a name from 12"
  )

  if overruns_second_list(chars) {
    fail place.problem(
      "\"{entry.text}\" runs into the second list: the first list's text has to end by column 40"
    )
  }

  entry
}

fn read_entry(chars: [Char], place: Place, section: Str) -> Ingredient? {
  columns = try cut_columns(chars)
  amount = if columns.quantity.is_empty() {
    fraction.of(0)
  } else {
    try fraction.parse(columns.quantity)
  }

  // Some programs write 0 where there's no quantity.
  quantity: Quantity = if amount.is_zero() {
    :unmeasured
  } else {
    match columns.unit {
      "" => :bare(amount)
      "x" => :per_serving(amount)
      else => :measured(Measure { amount, unit: try Unit.named(columns.unit) })
    }
  }

  Ingredient { place, section, quantity, text: columns.text }
}
