// Tells a recipe's directions from its ingredients, a paragraph at a time.
//
// The format doesn't mark where directions begin. An ingredient that's taken for a direction would
// never be ordered, so a doubtful paragraph is read as ingredients, and what doesn't fit is
// reported.
import unicode
import ./columns { Columns, Line, between, cut_columns, expand_tabs, is_blank_at, is_measured }
import ./problems { Place }
import ./units { Unit }
import ./wording { ends_with_digit, is_capitalized, is_numeral, opens_with_number }

// A paragraph of directions that opens with a number and a unit in their columns. `words` are all
// that follow the unit, joined up since a name may wrap.
pub data MeasuredDirection { place: Place, words: Text }

pub fn lists_ingredients(paragraph: [Line]) -> Bool {
  opening = paragraph[past_labels(paragraph)]
  has_sentence = paragraph.any(line => ends_sentence(line.text) or line.text.contains(". "))
  resembles_ingredient(opening.text, has_sentence)
    or paragraph.any(line => is_measured(line.text))
    or has_stray_entry(paragraph)
}

// A label such as "For the sauce:" may come before a paragraph's opening line.
fn past_labels(paragraph: [Line]) -> Size {
  paragraph.find_where(line => not line.text.ends_with(":")) else 0
}

fn ends_sentence(text: Str) -> Bool { text.trim_suffix(")").bytes is [.., '.' | '!' | '?'] }

// Says whether a paragraph's first line seems meant as an ingredient, even if it isn't a valid one.
fn resembles_ingredient(line: Str, is_in_sentence: Bool) -> Bool {
  is_step = without_step(line).size < unicode.trim(line).size
  (opens_with_number(unicode.trim(line)) and not is_step)
    or (cut_columns(expand_tabs(line)) is some(cut)
      and not (is_in_sentence and is_instruction(cut)))
}

// "  Add 2 tb butter" only fits the columns by chance, but "About 2 lb beef" is meant to.
fn is_instruction(cut: Columns) -> Bool {
  is_capitalized(cut.quantity)
    and ends_with_digit(cut.quantity)
    and not cut.quantity.starts_with("About")
    and not cut.unit.is_empty()
    and not is_capitalized(cut.text)
}

fn has_stray_entry(paragraph: [Line]) -> Bool {
  last_stop = paragraph.find_last_where(line => ends_sentence(line.text)) else -1
  for at, line in paragraph {
    is_wrapped = at > 0
      and at < last_stop
      and not ends_sentence(paragraph[at - 1].text)
      and not paragraph[at - 1].text.ends_with(":")
    if is_stray_entry(line.text, is_wrapped or ends_sentence(line.text)) { return true }
  }

  false
}

// Says whether a line among directions seems meant as an ingredient. One that opens with a number,
// after any marks or step, has to be part of a sentence and not name a food, as "2 Eggs" does.
fn is_stray_entry(line: Str, is_in_sentence: Bool) -> Bool {
  (_, text) = unicode.split_prefix_where(without_step(line), char => {
    not unicode.is_letter(char) and not is_numeral(char)
  })

  if not opens_with_number(without_step(text)) { return false }
  name = unicode.words(text).first_where(word => {
    not opens_with_number(word) and Unit.named(word.trim_suffix(".")) is none
  })

  // The F in "350 F" isn't a name.
  is_named =
    name is some(word) and is_capitalized(word) and word.trim_chars(ascii_set(".,;")).size > 1
  is_named or not is_in_sentence
}

// Removes the number of a step, as in "1. Boil" or "2) Stir".
fn without_step(line: Str) -> Str {
  text = unicode.trim(line)
  rest = text[text.skip(0, ascii_set("0123456789"))..]
  is_step = rest.size < text.size and rest.bytes is ['.' | ')' | ':', ..]
  if is_step and not opens_with_number(rest) { rest[1..] } else { text }
}

// Returns none unless this paragraph of directions opens with a measure.
pub fn measured_direction(paragraph: [Line]) -> MeasuredDirection? {
  for at in [0, past_labels(paragraph)] {
    first = after_measure(paragraph[at].text) else continue
    later = paragraph[at + 1..].map(line => unicode.trim(line.text).trim_prefix("-"))
    return MeasuredDirection {
      place: paragraph[at].place,
      words: unicode.words("{first} {later.join(" ")}").join(" "),
    }
  }

  none
}

// Returns the rest of a line that has a number and a unit in their columns, whatever comes before
// the number, as in "Scant 2 lb beef".
fn after_measure(line: Str) -> Text? {
  chars = expand_tabs(line)
  if not is_numeral(try between(chars, 0, 7).chars.last()) or not is_blank_at(chars, 7) {
    return none
  }

  text = between(chars, 8, chars.size)
  (word, rest) = text.cut(' ')
  unit = word.trim_suffix(".")
  is_unit = unit == "x" or Unit.named(unit) is not none
  if is_unit and between(chars, 8, 10).starts_with(unit) { rest else "" } else { none }
}
