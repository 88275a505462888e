// Reads the ingredient lines of a Meal-Master recipe.
import ./columns { Line, between, cut_columns, is_blank, overruns_second_list, split_lists }
import ./fraction { Fraction }
import ./problems { Place, Problem }
import ./units { Measure, Unit }

// `bare` has no unit, and `per_serving` has the unit x.
pub type Quantity = unmeasured | bare(Fraction) | per_serving(Fraction) | measured(Measure)

// `section` is the heading that the ingredient is under, or is empty. `is_second` says
// whether it starts in the second list.
pub data Ingredient {
  place: Place,
  section: Text,
  quantity: Quantity,
  text: Text,
  is_second: Bool = false,
}

fn read_entry(chars: [Char], place: Place, section: Str) -> Ingredient? {
  columns = try cut_columns(chars)
  amount = if columns.quantity.is_empty() {
    fraction.of(0)
  } else {
    try fraction.parse(columns.quantity)
  }

  // Some programs write 0 where there's no quantity.
  quantity: Quantity = if amount.is_zero() {
    :unmeasured
  } else {
    match columns.unit {
      "" => :bare(amount)
      "x" => :per_serving(amount)
      else => :measured(Measure { amount, unit: try Unit.named(columns.unit) })
    }
  }

  Ingredient { place, section, quantity, text: columns.text }
}

// Says whether the blocks under one heading have both a second list and blank lines between them.
// Then there's no telling if each list runs on past a blank line, or each block is read by itself.
pub fn are_spaced_lists(blocks: [[Line]]) -> Bool {
  blocks.size > 1 and blocks.any(block => block.any(line => not is_blank(split_lists(line.text).1)))
}

// Reads lines that have no blank line between them, and adds their ingredients to `found`.
// `is_spaced` says whether they're part of spaced lists.
pub fn read_block(
  lines: [Line],
  section: Str,
  is_spaced: Bool,
  edit found: List<Ingredient>,
  edit mistakes: List<Problem>,
) {
  halves = lines.map(line => split_lists(line.text))
  for is_second in [false, true] {
    var has_line_above = false
    for at, (first, second) in halves {
      chars = if is_second { second } else { first }
      if not is_blank(chars) {
        {
          entry = checked_entry(chars, lines[at].place, section)
          add_entry(Ingredient { ..entry, is_second }, has_line_above or not is_spaced, edit found)
        } catch problem {
          mistakes.push(problem)
        }
      }

      has_line_above = not is_blank(chars)
    }
  }
}

fn checked_entry(chars: [Char], place: Place, section: Str) -> Ingredient {
  entry = read_entry(chars, place, section) else fail place.problem(
    "can't read \"{between(chars, 0, chars.size)}\": an ingredient has one number in columns "
      + "1-7, a known unit in 9-10 and a name from 12"
  )

  if overruns_second_list(chars) {
    fail place.problem(
      "\"{entry.text}\" runs into the second list: the first list's text has to end by column 40"
    )
  }

  entry
}

fn add_entry(take entry: Ingredient, may_continue: Bool, edit found: List<Ingredient>) {
  if entry.quantity is :unmeasured and entry.text.strip_prefix("-") is some(rest) {
    if not may_continue {
      fail entry.place.problem(
        "can't tell which ingredient this line continues: remove the blank lines between the "
          + "ingredients"
      )
    }

    // The second list may continue the first, but never the other way round.
    if found.last()?.section != entry.section
        or (found.last()?.is_second == true and not entry.is_second) {
      fail entry.place.problem("this continued line has no ingredient before it")
    }

    edit previous = found[found.size - 1]
    previous.text = "{previous.text} {rest.trim()}".trim()
  } else {
    found.push(entry)
  }
}
