// Reads files of recipes in Meal-Master's format. Text between recipes is ignored, unless it
// seems to be the rest of the one before.
import ./columns { Line }
import ./fraction
import ./ingredients { Ingredient }
import ./paragraphs { MeasuredDirection }
import ./problems { Place, Problem }
import ./units { Measure, Unit }
import ./wording

// These aren't units here, but a yield that's given in one of them doesn't count pieces.
const other_sizes: List<Text> = ["inch", "inches", "cm", "mm", "gm", "gr", "lt", "ltr", "svg"]

// A heading ends with at least this, unless it's been cut short.
const closing_rule = "---"

pub type Yield = Measure where not it.amount.is_zero()

// A recipe carries its own mistakes, since in an old collection they only matter once the menu
// calls for it. One that has no yield has a mistake that says so.
pub data Recipe {
  place: Place,
  title: Text = "",
  makes: Yield? = none,
  ingredients: List<Ingredient> = [],
  directions: List<Text> = [],
  measured_directions: List<MeasuredDirection> = [],
  mistakes: List<Problem> = [],
}

type Field = title | categories | yield | servings

fn is_rule(text: Str) -> Bool { text.starts_with("MMMMM") or text.starts_with("-----") }

fn is_start(text: Str) -> Bool { is_rule(text) and text.lower_ascii().contains("meal-master") }

// In a recipe that starts with MMMMM, five dashes only separate its parts.
fn is_end(text: Str, start: Str) -> Bool {
  text == "MMMMM" or (text == "-----" and start.starts_with("-"))
}

// Returns the name in a line such as MMMMM-----SAUCE-----.
fn heading(text: Str) -> Str? {
  line = text.trim()
  if not is_rule(line) or not line.ends_with("-") { return none }
  name = line.trim_prefix("MMMMM").trim_chars("-").trim()
  if ends_with_entry(text, name) { none } else { name }
}

// Says whether the dash that ends a line belongs to an entry beside a heading. `name` is all that's
// between the line's outer dashes.
fn ends_with_entry(line: Str, name: Str) -> Bool {
  if columns.second_text(line) is some(text) {
    return not text.trim_prefix("MMMMM").starts_with(closing_rule)
  }

  // An entry that's out of its columns follows a gap, or the heading's own closing rule.
  not line.ends_with(closing_rule) and (name.contains(closing_rule) or columns.has_gap(line))
}

pub fn read_file(file: Str, text: Str) -> List<Recipe> {
  var recipes = List<Recipe>(), open = List<Line>()
  for index, raw in text.lines() {
    // DOS ends a file with Ctrl-Z.
    line = Line {
      place: Place { file, line: index + 1 },
      text: raw.trim_chars("\u{1a}").trim_end(),
    }

    if is_start(line.text) {
      if not open.is_empty() { recipes.push(read_to_end(open)) }
      open = [line]
    } else if not open.is_empty() {
      open.push(line)
    }
  }

  if not open.is_empty() { recipes.push(read_to_end(open)) }
  recipes
}

// `lines` runs from a recipe's start line up to the next one's.
fn read_to_end(lines: [Line]) -> Recipe {
  require not lines.is_empty()

  end = lines.find_where(line => is_end(line.text, lines[0].text))
  var recipe = read_recipe(lines[..end else lines.size])
  if end is some(at) {
    recipe.check_rest(lines[at + 1..], lines[0].text)
  } else {
    recipe.mistakes.push(
      recipe.place.problem("this recipe has no end line, so it may be cut short")
    )
  }

  recipe
}

// Looks for signs that the end line came too soon, in the lines after it.
fn Recipe.check_rest(edit self, after: [Line], start: Str) {
  // A title begins some other recipe, whose start line is missing.
  rest = after[..after.find_where(is_title) else after.size]
  measured = rest.filter(line => columns.is_measured(line.text))
  for line in measured {
    @mistakes.push(line.place.problem("this ingredient is after its recipe's end line"))
  }

  if measured.is_empty()
      and rest.find_last_where(line => is_end(line.text, start)) is some(last)
      and rest[..last].any(line => not line.text.is_empty() and not is_end(line.text, start)) {
    @mistakes.push(
      rest[last].place.problem(
        "this is a second end line, so the first may have cut the recipe short"
      )
    )
  }
}

// `lines` has the recipe's start line, but not its end line.
fn read_recipe(lines: [Line]) -> Recipe {
  require not lines.is_empty()

  var recipe = Recipe { place: lines[0].place }, at = 1
  while at < lines.size and (lines[at].text.is_empty() or recipe.read_field(lines[at])) { at += 1 }
  if recipe.makes is none {
    recipe.mistakes.push(
      recipe.place.problem("this recipe needs one yield, such as 8 servings, 2 qt or 12 rolls")
    )
  }

  recipe.check_for_another(lines[at..])
  recipe.read_body(lines[at..])
  recipe.check_later_yields(lines[at..])
  if recipe.ingredients.is_empty() {
    recipe.mistakes.push(recipe.place.problem("this recipe has no ingredients"))
  }

  recipe
}

// Splits a line such as "Title: Soup".
fn field_of(line: Line) -> (Field, Str)? {
  (name, value) = line.text.cut(':')
  (try Field.from_name(name.trim().lower_ascii()), (try value).trim())
}

fn is_title(line: Line) -> Bool { field_of(line) is some((:title, _)) }

// Returns false if the line isn't a field.
fn Recipe.read_field(edit self, line: Line) -> Bool {
  (field, value) = field_of(line) else return false
  match field {
    :title => @title = value
    :yield | :servings => {
      @check_yield(line.place, value)
      @makes = parse_yield(value)
    }
    :categories => {}
  }

  true
}

fn Recipe.check_yield(edit self, place: Place, value: Str) {
  makes = parse_yield(value)
  if makes is none and not value.is_empty() {
    @mistakes.push(
      place.problem(
        "can't read the yield \"{value}\": write one amount, such as 8 servings or 2 qt"
      )
    )
  } else if @makes is not none and @makes != makes {
    @mistakes.push(place.problem("this recipe already has a different yield"))
  }
}

// A line such as "Source: Mum" ends the fields, but up to the first ingredient a yield still has to
// agree with theirs. The ingredients have to have been read.
fn Recipe.check_later_yields(edit self, body: [Line]) {
  listed_at = Set.of(@ingredients.map(ingredient => ingredient.place.line))
  for line in body {
    match field_of(line) {
      some((:yield | :servings, value)) => if not value.is_empty() {
        @check_yield(line.place, value)
      }
      else => if listed_at.has(line.place.line) { return }
    }
  }
}

// A title alone may be a book's, but with another field under it, it's a recipe's.
fn Recipe.check_for_another(edit self, body: [Line]) {
  for at in 1..body.size {
    if is_title(body[at - 1]) and field_of(body[at]) is not none {
      @mistakes.push(
        body[at - 1].place.problem("another recipe begins here, but this one has no end line")
      )
    }
  }
}

// A number alone is of servings. A word that isn't a unit, as in "12 rolls", counts pieces.
fn parse_yield(text: Str) -> Yield? {
  (amount, rest) = try units.split_amount(text)
  if rest.is_empty() { return Yield.of(Measure { amount, unit: :serving }) }

  // This rules out 4-6, 1,5 and 2½.
  if not rest[0].is_letter() { return none }
  words = words_outside_brackets(rest)
  if continues_amount(words) { return none }
  unit = Unit.named(words[0]) else :piece
  if not is_size(unit) and names_size(rest) { return none }
  Yield.of(Measure { amount, unit })
}

fn words_outside_brackets(text: Str) -> List<Str> {
  text.split(')')
    .list()
    .flat_map(piece => piece.cut('(').0.words().map(word => word.trim_chars(ascii_set(".,;"))))
}

// Says whether the first number isn't the whole yield, as in "4 to 6" or "1 lb and 8 oz".
fn continues_amount(words: [Str]) -> Bool {
  for at, word in words {
    if at == 0 and word.lower_ascii() is "to" | "or" | "x" { return true }
    next = words.get(at + 1) else break
    is_number = wording.opens_with_number(next)
    if at == 0 and is_number { return true }
    if word.lower_ascii() is "and" | "&" | "plus" | "+"
        and (is_number or next.lower_ascii() is "a" | "half") {
      return true
    }
  }

  false
}

fn is_size(unit: Unit) -> Bool { unit.dimension is :weight | :volume | :servings }

// Says whether the words after a number make it a size and not a count of pieces, as in
// "9 inch crust", "2 qts" or "4 large servings". They end at a mark or at the next number.
fn names_size(text: Str) -> Bool {
  end = text.bytes.find_in(ascii_set(",;(/0123456789")) else text.size
  words = text[..end].words().map(word => word.trim_suffix(".").lower_ascii())
  words.first() == "in" or words.any(word => {
    singular = word.trim_suffix("s")
    [word[..], singular].any(name => {
      other_sizes.has(name) or (Unit.named(name) is some(unit) and is_size(unit))
    })
  })
}

fn Recipe.read_body(edit self, lines: [Line]) {
  var reader = ingredients.Reader(), section = "", start = 0
  for at, line in lines {
    name = heading(line.text) else continue
    @read_section(section, lines[start..at], edit reader)
    (section, start) = (name, at + 1)
  }

  @read_section(section, lines[start..], edit reader)
  @ingredients = reader.found
}

// Reads the lines under one heading, or before any.
fn Recipe.read_section(edit self, section: Str, lines: [Line], edit reader: ingredients.Reader) {
  var listings = List<[Line]>()

  // A heading goes over the directions only if they're the first thing under it.
  var is_headed = not section.is_empty() and reader.found.last()?.section != section
  for paragraph in lines.split_where(line => line.text.is_empty()) {
    if paragraph.is_empty() { continue }
    if paragraphs.lists_ingredients(paragraph) {
      listings.push(paragraph)
    } else {
      @add_directions(paragraph, if is_headed { section } else { none })
    }

    is_headed = false
  }

  reader.read_section(section, listings, edit @mistakes)
}

fn Recipe.add_directions(edit self, paragraph: [Line], title: Str?) {
  if not @directions.is_empty() { @directions.push("") }
  if title is some(name) { @directions.push("{name}:") }
  for line in paragraph { @directions.push(line.text.trim()) }
  if paragraphs.measured_direction(paragraph) is some(found) { @measured_directions.push(found) }
}
