// Reads files of recipes in Meal-Master's format. Text between recipes is ignored, unless it
// seems to be the rest of the one before.
import ./columns { Line }
import ./ingredients { Ingredient }
import ./paragraphs { MeasuredDirection }
import ./problems { Place, Problem }
import ./yields { Statement, Yield }

// A heading ends with at least this, unless it's been cut short.
const closing_rule = "---"

// A recipe carries its own mistakes, since in an old collection they only matter once the menu
// calls for it. One that has no yield has a mistake that says so.
pub data Recipe {
  place: Place,
  title: Text,
  makes: Yield?,
  ingredients: List<Ingredient>,
  directions: List<Text>,
  measured_directions: List<MeasuredDirection>,
  mistakes: List<Problem>,
}

// What follows a recipe's fields.
type Body {
  reader: ingredients.Reader = ingredients.Reader(),
  directions: List<Text> = [],
  measured_directions: List<MeasuredDirection> = [],
  mistakes: List<Problem> = [],
}

type Field = title | categories | yield | servings

fn is_rule(text: Str) -> Bool { text.starts_with("MMMMM") or text.starts_with("-----") }

fn is_start(text: Str) -> Bool { is_rule(text) and text.lower_ascii().contains("meal-master") }

// In a recipe that starts with MMMMM, five dashes only separate its parts.
fn is_end(text: Str, start: Str) -> Bool {
  text == "MMMMM" or (text == "-----" and start.starts_with("-"))
}

// Returns the name in a line such as MMMMM-----SAUCE-----.
fn heading(text: Str) -> Str? {
  line = text.trim()
  if not is_rule(line) or not line.ends_with("-") { return none }
  name = line.trim_prefix("MMMMM").trim_chars("-").trim()
  if ends_with_entry(text, name) { none } else { name }
}

// Says whether the dash that ends a line belongs to an entry beside a heading. `name` is all that's
// between the line's outer dashes.
fn ends_with_entry(line: Str, name: Str) -> Bool {
  if columns.second_text(line) is some(text) {
    return not text.trim_prefix("MMMMM").starts_with(closing_rule)
  }

  // An entry that's out of its columns follows a gap, or the heading's own closing rule.
  not line.ends_with(closing_rule) and (name.contains(closing_rule) or columns.has_gap(line))
}

pub fn read_file(file: Str, text: Str) -> List<Recipe> {
  var recipes = List<Recipe>(), open = List<Line>()
  for index, raw in text.lines() {
    // DOS ends a file with Ctrl-Z.
    line = Line {
      place: Place { file, line: index + 1 },
      text: raw.trim_chars("\u{1a}").trim_end(),
    }

    if is_start(line.text) {
      if not open.is_empty() { recipes.push(read_to_end(open)) }
      open = [line]
    } else if not open.is_empty() {
      open.push(line)
    }
  }

  if not open.is_empty() { recipes.push(read_to_end(open)) }
  recipes
}

// `lines` runs from a recipe's start line up to the next one's.
fn read_to_end(lines: [Line]) -> Recipe {
  require not lines.is_empty()

  end = lines.find_where(line => is_end(line.text, lines[0].text))
  var recipe = read_recipe(lines[0], lines[1..end else lines.size])
  if end is some(at) {
    recipe.check_rest(lines[at + 1..], lines[0].text)
  } else {
    recipe.mistakes.push(
      recipe.place.problem("this recipe has no end line, so it may be cut short")
    )
  }

  recipe
}

// Looks for signs that the end line came too soon, in the lines after it.
fn Recipe.check_rest(edit self, after: [Line], start: Str) {
  // A title begins some other recipe, whose start line is missing.
  rest = after[..after.find_where(is_title) else after.size]
  measured = rest.filter(line => columns.is_measured(line.text))
  for line in measured {
    @mistakes.push(line.place.problem("this ingredient is after its recipe's end line"))
  }

  if measured.is_empty()
      and rest.find_last_where(line => is_end(line.text, start)) is some(last)
      and rest[..last].any(line => not line.text.is_empty() and not is_end(line.text, start)) {
    @mistakes.push(
      rest[last].place.problem(
        "this is a second end line, so the first may have cut the recipe short"
      )
    )
  }
}

// `lines` are those between the recipe's start line and its end line.
fn read_recipe(start: Line, lines: [Line]) -> Recipe {
  field_count = lines.find_where(ends_fields) else lines.size
  (fields, rest) = (lines[..field_count], lines[field_count..])
  body = read_body(rest)
  listed = body.reader.found
  stated = yields.read(start.place, yield_statements(lines, field_count, listed))
  var mistakes =
    stated.field_mistakes + joined_recipes(rest) + body.mistakes + stated.later_mistakes
  if listed.is_empty() {
    mistakes.push(start.place.problem("this recipe has no ingredients"))
  }

  Recipe {
    place: start.place,
    title: fields.filter_map(title_in).last() else "",
    makes: stated.makes,
    ingredients: listed,
    directions: body.directions,
    measured_directions: body.measured_directions,
    mistakes,
  }
}

// Splits a line such as "Title: Soup".
fn field_of(line: Line) -> (Field, Str)? {
  (name, some(value)) = line.text.cut(':') else return none
  (try Field.from_name(name.trim().lower_ascii()), value.trim())
}

fn ends_fields(line: Line) -> Bool { not line.text.is_empty() and field_of(line) is none }

fn title_in(line: Line) -> Str? {
  if field_of(line) is some((:title, title)) { title } else { none }
}

fn is_title(line: Line) -> Bool { title_in(line) is not none }

// Returns the Yield and Servings lines that come before any of the listed ingredients.
fn yield_statements(lines: [Line], field_count: Size, listed: [Ingredient]) -> List<Statement> {
  var statements = List<Statement>()
  listed_at = Set.of(listed.map(ingredient => ingredient.place.line))
  for at, line in lines {
    // A yield that's indented like an ingredient is listed as one too.
    if field_of(line) is some((:yield | :servings, text)) {
      statements.push(Statement { place: line.place, text, is_among_fields: at < field_count })
    } else if listed_at.has(line.place.line) {
      break
    }
  }

  statements
}

// A title alone may be a book's, but with another field under it, it's a recipe's.
fn joined_recipes(body: [Line]) -> List<Problem> {
  var mistakes = List<Problem>()
  for at in 1..body.size {
    if is_title(body[at - 1]) and field_of(body[at]) is not none {
      mistakes.push(
        body[at - 1].place.problem("another recipe begins here, but this one has no end line")
      )
    }
  }

  mistakes
}

fn read_body(lines: [Line]) -> Body {
  var body = Body {}, section = "", start = 0
  for at, line in lines {
    name = heading(line.text) else continue
    body.read_section(section, lines[start..at])
    (section, start) = (name, at + 1)
  }

  body.read_section(section, lines[start..])
  body
}

// Reads the lines under one heading, or before any.
fn Body.read_section(edit self, section: Str, lines: [Line]) {
  var listings = List<[Line]>()

  // A heading goes over the directions only if they're the first thing under it.
  var is_headed = not section.is_empty() and @reader.found.last()?.section != section
  for paragraph in lines.split_where(line => line.text.is_empty()) {
    if paragraph.is_empty() { continue }
    if paragraphs.lists_ingredients(paragraph) {
      listings.push(paragraph)
    } else {
      @add_directions(paragraph, if is_headed { section } else { none })
    }

    is_headed = false
  }

  @reader.read_section(section, listings, edit @mistakes)
}

fn Body.add_directions(edit self, paragraph: [Line], title: Str?) {
  if not @directions.is_empty() { @directions.push("") }
  if title is some(name) { @directions.push("{name}:") }
  for line in paragraph { @directions.push(line.text.trim()) }
  if paragraphs.measured_direction(paragraph) is some(found) { @measured_directions.push(found) }
}
