// Says where the words and numbers are in what the cook wrote.
//
// Words are divided in three ways, which differ on purpose:
// - `can_end_name` is for matching a name, in an ingredient, a note or a direction. It's the
//   strictest, since what it matches is ordered. Only ASCII divides words there.
// - `with_plain_dashes` is applied to a direction before that, so that "Scant 2 lb beef—diced" is
//   known to measure beef. It isn't applied to an ingredient or its note.
// - `bare_words` is for asking whether a line spells some other name. It's the loosest, since it
//   only leads to a report. Every mark divides words there.
import unicode
import ./catalog { name_marks }
import ./units { Unit }

// Says whether a name may end at this position: after a word, and before an ASCII blank or mark.
pub fn can_end_name(text: Str, end: Size) -> Bool {
  require 1 <= end <= text.size

  if text[end - 1].is_space() or name_marks.has(text[end - 1]) { return false }
  next = text.get(end) else return true
  next < 128 and not next.is_letter() and not next.is_digit()
}

// Writes each long dash as a hyphen between blanks, so that a name can end before it.
pub fn with_plain_dashes(text: Str) -> Text {
  unicode.split_where(text, char => char is '–' | '—').join(" - ")
}

// Returns the runs of letters and digits, in lower case.
pub fn bare_words(text: Str) -> List<Text> {
  var plain = ""
  for char in unicode.nfc(unicode.name_key(text)).chars { plain.push_char(letter_or_blank(char)) }
  plain.words().map(word => Text(word))
}

fn letter_or_blank(char: Char) -> Char {
  match char {
    // A Windows file is read as Latin-1, which makes control characters of these letters.
    '\u{8a}' | '\u{9a}' => 'š'
    '\u{8c}' | '\u{9c}' => 'œ'
    '\u{8e}' | '\u{9e}' => 'ž'
    '\u{9f}' => 'ÿ'
    _ if unicode.is_letter(char) or unicode.is_digit(char) or is_numeral(char) => char
    else => ' '
  }
}

pub fn is_numeral(char: Char) -> Bool { char is '0'..='9' | '¼'..='¾' | '⅐'..='⅞' }

// A number may be written 2, .5, ,5 or ½.
pub fn opens_with_number(text: Str) -> Bool {
  text.trim_start().bytes is ['.' | ',', '0'..='9', ..]
    or (text.trim_start().chars.first() is some(char) and is_numeral(char))
}

pub fn ends_with_digit(text: Str) -> Bool { text.bytes is [.., '0'..='9'] }

pub fn is_capitalized(text: Str) -> Bool {
  text.chars.first() is some(char) and unicode.is_upper(char)
}

// Returns the text, and the rest of it after each of the units that it opens with, as in "oz of
// salt".
pub fn name_starts(text: Str) -> List<Str> {
  var found: List<Str> = [text], rest = text
  while rest.cut(' ') is (word, some(after)) and is_unit_word(word) {
    rest = after.trim_start()
    found.push(rest)
  }

  found
}

fn is_unit_word(word: Str) -> Bool {
  word is "of" | "x" or Unit.named(word.trim_suffix(".")) is not none
}
