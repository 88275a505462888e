// Cuts the lines of a Meal-Master recipe at their columns.
//
//     1234567 90 234567890123456789012345678901
//       1 1/2 lb Onions; peeled and                  2 ts Salt
//                -finely chopped                     1    Bay leaf
//
// The quantity is in columns 1 to 7, the unit in 9 and 10, and the text starts in 12. A second
// list may start in column 42, and is read after the first.
import ./fraction
import ./problems { Place }
import ./units { Unit }
import ./wording { ends_with_digit, opens_with_number }

const second_list_start = 41
const tab_width = 8

// This is the gap in "2    Eggs". Narrower ones turn up between the words of a note.
const column_gap = "    "

pub data Line { place: Place, text: Text }

// One list's share of a line, cut at the column boundaries.
pub data Columns { quantity: Text, unit: Text, text: Text }

// Every kind of blank, such as a no-break space, becomes a plain one.
pub fn expand_tabs(line: Str) -> List<Char> {
  var chars = List<Char>()
  for char in line.chars {
    if char == '\t' {
      chars.grow_by(tab_width - chars.size % tab_width, ' ')
    } else {
      chars.push(if char.is_space() { ' ' } else { char })
    }
  }

  chars
}

// Returns the trimmed text from one position to another. The line may end before either.
pub fn between(chars: [Char], start: Size, end: Size) -> Text {
  var text = ""
  for char in chars[min(start, chars.size)..min(end, chars.size)] { text.push_char(char) }
  text.trim()
}

pub fn is_blank_at(chars: [Char], at: Size) -> Bool { at >= chars.size or chars[at].is_space() }

pub fn is_blank(chars: [Char]) -> Bool { chars.all(char => char.is_space()) }

// Returns none unless the gaps, the unit and the text are where they belong.
pub fn cut_columns(chars: [Char]) -> Columns? {
  if not is_blank_at(chars, 7) or not is_blank_at(chars, 10) { return none }
  (unit, text) = (between(chars, 8, 10), between(chars, 11, chars.size))
  if text.is_empty() or (unit is not "" | "x" and Unit.named(unit) is none) { return none }
  Columns { quantity: between(chars, 0, 7), unit, text }
}

// Returns a line's parts in the first list and in the second. In a recipe with one list, a long
// text may run on past column 42.
pub fn split_lists(line: Str) -> (List<Char>, List<Char>) {
  chars = expand_tabs(line)
  if chars.size > second_list_start and is_blank_at(chars, second_list_start - 1) {
    second = chars[second_list_start..]
    is_entry = starts_with_quantity(second) or between(second, 0, 11).is_empty()
    if is_entry or is_blank_at(chars, second_list_start - 2) {
      return (chars[..second_list_start], second)
    }
  }

  (chars, [])
}

fn starts_with_quantity(chars: [Char]) -> Bool {
  cut_columns(chars) is some(columns) and fraction.parse(columns.quantity) is not none
}

// Says whether a text that wasn't split runs on into an entry in the second list's columns.
pub fn overruns_second_list(chars: [Char]) -> Bool {
  chars.size > second_list_start
    and cut_columns(chars[second_list_start..]) is some(columns)
    and ends_with_digit(columns.quantity)
}

// Says whether a text has a gap such as comes before an entry.
pub fn has_column_gap(text: Str) -> Bool {
  text.contains(column_gap) or text.split_text("  ")[1..].any(rest => opens_with_number(rest))
}

// Says the same of a whole line, whose indent doesn't count.
pub fn has_gap(line: Str) -> Bool {
  chars = expand_tabs(line)
  has_column_gap(between(chars, 0, chars.size))
}

// Says whether the line has a quantity, a unit and a text in the right columns.
pub fn is_measured(line: Str) -> Bool {
  (first, second) = split_lists(line)
  starts_with_quantity(first) or starts_with_quantity(second)
}

// Returns the text of a line's entry in the second list, if it has one.
pub fn second_text(line: Str) -> Text? {
  columns = try cut_columns(split_lists(line).1)
  if columns.quantity.is_empty() or opens_with_number(columns.quantity) {
    columns.text
  } else {
    none
  }
}
