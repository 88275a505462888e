// Checks the note that follows an ingredient's name, as in "Butter; soft". Nothing in a note is
// ordered, so a doubtful one has to be reported.
import unicode
import ./columns
import ./ingredients { Ingredient }
import ./names { Names }
import ./units { Unit }
import ./wording { ends_with_digit, is_capitalized, is_numeral }

// Fails if the note is laid out like another ingredient, or measures one that has to be ordered.
pub fn check_for_ingredient(ingredient: Ingredient, note: Str, names: Names) {
  // With no quantity, the summary shows the whole of a line such as "Juice of 1 lemon".
  if looks_like_entry(note)
      or (ingredient.quantity is not :unmeasured and measures_food(note, names)) {
    fail ingredient.place.problem(
      "\"{ingredient.text}\" seems to hold another ingredient: give each its own line, or start a "
        + "second list in column 42"
    )
  }
}

// Fails if the note's opening words, put after the name or before it, spell the name of something
// else, as in "Chicken, stock" or "Milk, coconut". The note has to follow a known name.
pub fn check_for_other_name(ingredient: Ingredient, note: Str, names: Names) {
  if note.is_empty() or ingredient.quantity is :unmeasured { return }
  rivals = names.rivals(ingredient.text.trim_suffix(note), note) else return
  fail ingredient.place.problem(
    "\"{ingredient.text}\" could be \"{rivals.own}\" or \"{rivals.other}\": rewrite the line, or "
      + "list its wording under \"also\" in the catalog"
  )
}

// Says whether a note looks as it does when a second list is out of its columns.
fn looks_like_entry(note: Str) -> Bool {
  if columns.has_column_gap(note) { return true }

  // With no gap before it, "1 c  sugar" or "1 ts Salt" is an entry, but "2 tb for the tin" isn't.
  words = note.split(' ').list()
  for at in 2..words.size {
    (number, unit, name) = (words[at - 2], words[at - 1], words[at])
    is_code = unit == "x" or (unit.size <= 2 and Unit.named(unit) is not none)
    if ends_with_digit(number) and is_code and (name.is_empty() or is_capitalized(name)) {
      return true
    }
  }

  false
}

// Says whether a note gives an amount of a bought food or of a recipe.
fn measures_food(note: Str, names: Names) -> Bool {
  after_amounts(note).any(text => match names.longest_in(text) {
    some((:food(id), _)) => names.foods.items[id].sourcing is not :on_tap
    some((:recipe(_), _)) => true
    none => false
  })
}

// Returns the rest of a note from each place where an amount could be followed by a food's name, as
// in "plus 2 ts of salt". A substitute or a restatement, such as "or 2 eggs", isn't more food.
fn after_amounts(note: Str) -> List<Str> {
  var found = List<Str>(), rest = note
  loop {
    (before, number) = unicode.split_prefix_where(rest, char => not is_numeral(char))
    if number.is_empty() { return found }
    rest = unicode.split_prefix_where(
      number,
      char => is_numeral(char) or char is ' ' | '.' | '/' | '-',
    ).1
    lead = before.split_in(ascii_set(" .,;(")).filter(word => not word.is_empty()).last() else ""
    if lead.lower_ascii() is "or" | "about" | "from" { continue }
    found.append(wording.name_starts(rest))
  }
}
