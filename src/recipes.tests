import ./fraction
import ./units { Measure }

const pie = """
  Mail headers are ignored.
  MMMMM----- Recipe via Meal-Master (tm) v8.05

        Title: Fish Pie
   Categories: Main dish
        Yield: 6 servings

        1 kg Cod

  MMMMM--------------------------TOPPING-------------------------------
        2 lb Potatoes; peeled and
             -boiled

    1. Poach the fish for
    10 minutes.

    2. Bake.

  MMMMM
  """

fn recipe_of(text: Str) -> Recipe {
  [recipe] = read_file("a", text) else panic("the test has one recipe")
  recipe
}

pub fn with_body(body: Str) -> Recipe {
  recipe_of("----- Meal-Master\nTitle: A\nServings: 4\n\n{body}\n-----\n")
}

pub fn mistake_lines(recipe: Recipe) -> List<Int> {
  recipe.mistakes.filter_map(problem => problem.place.line)
}

test "reads a recipe, with Unix or DOS line endings" {
  recipe = recipe_of(each(pie, pie.replace("\n", "\r\n") + "\u{1a}"))
  expect recipe.title == "Fish Pie" and recipe.mistakes == []
  expect recipe.makes == Measure { amount: fraction.of(6), unit: :serving }
  expect recipe.ingredients.map(entry => (entry.section, entry.text))
    == [("", "Cod"), ("TOPPING", "Potatoes; peeled and boiled")]
  expect recipe.directions == ["1. Poach the fish for", "10 minutes.", "", "2. Bake."]
}

test "directions keep a heading of their own" {
  expect with_body("      1 c  Milk\n-----TO SERVE-----\n  Pour.").directions
    == ["TO SERVE:", "Pour."]
}

test "a line doesn't continue across a heading" {
  expect mistake_lines(with_body("      1 c  Milk\n-----TOP-----\n           -warm")) == [7]
}

type Cell = empty | entry | continued
data Row { first: Cell, second: Cell }
type Rows = List<Row> where it.size <= 6

// Each cell's text is its list and its row, such as A0 or B2. A row of empty cells is a blank line.
fn lay_out(rows: [Row]) -> Text {
  var text = ""
  for at, row in rows {
    for (cell, name) in [(row.first, "A{at}"), (row.second, "B{at}")] {
      half = match cell {
        :empty => ""
        :entry => "      1 kg {name}"
        :continued => "           -{name}"
      }

      text.add(half.pad_end(41))
    }

    text.add("\n")
  }

  text
}

// The cook reads down the first list and then down the second, whatever the spacing.
fn read_down(rows: [Row]) -> List<Text>? {
  var texts = List<Text>()
  for list in ["A", "B"] {
    for at, row in rows {
      match if list == "A" { row.first } else { row.second } {
        :empty => {}
        :entry => texts.push("{list}{at}")
        :continued => texts.push("{try texts.pop()} {list}{at}")
      }
    }
  }

  texts
}

// Returns the rows with a continued line that has nothing straight above it.
fn loose_rows(rows: [Row]) -> List<Int> {
  List.filled_by(rows.size, at => at).filter(at => {
    above = rows.get(at - 1) else Row { first: :empty, second: :empty }
    (rows[at].first is :continued and above.first is :empty)
      or (rows[at].second is :continued and above.second is :empty)
  })
}

test "each ingredient is read with its own continued lines, or the recipe is reported" (
  rows: Rows,
) {
  // The spacing and the lists under other headings don't matter.
  other = "-----TOP-----\n{"      1 kg C".pad_end(41)}      1 kg D\n\n      1 kg E\n"
  (before, after) = each(("", other), ("{other}-----TOP-----\n      1 kg F\n-----END-----\n\n", ""))
  recipe = with_body("{before}{lay_out(rows)}\n{after}")
  found = recipe.ingredients.filter(entry => entry.section != "TOP").map(entry => entry.text)
  if recipe.mistakes.is_empty() { expect read_down(rows)?.sorted() == found.sorted() }

  paragraphs = rows.split_where(row => row.first is :empty and row.second is :empty)
  is_spaced = paragraphs.count(paragraph => not paragraph.is_empty()) > 1
  if is_spaced and rows.any(row => row.second is not :empty) {
    advised = recipe.mistakes.filter(problem => problem.message.contains("remove the blank lines"))
    expect Set.of(advised.filter_map(problem => problem.place.line))
      == Set.of(loose_rows(rows).map(at => at + 5 + before.count("\n")))
    expect recipe.mistakes.is_empty() == loose_rows(rows).is_empty()
  } else {
    expect recipe.mistakes.is_empty() == (read_down(rows) is not none)
  }
}

test "a line that's continued past a rule or a direction doesn't join the other list" {
  between = each("-----", "\nMMMMM-----\n", "\n  Sift it.\n")
  is_paired = each(false, true)
  cod = "      1 kg Cod".pad_end(41) + if is_paired { "      1 kg Flour; sifted" } else { "" }
  recipe = recipe_of(pie.replace("      1 kg Cod", "{cod}\n{between}\n           -cheeks"))
  expect recipe.mistakes.is_empty() == not is_paired
  if not is_paired { expect recipe.ingredients[0].text == "Cod cheeks" }
}

// Returns the ingredients with the dashes at their ends removed, or none if there's a mistake.
fn read_between_rows(line: Str) -> List<(Int?, ingredients.Quantity, Text, Text)>? {
  row = "      1 kg Flour; sifted".pad_end(41) + "      1 kg Sugar"
  recipe = with_body("{row}\n{line}\n{row}")
  if not recipe.mistakes.is_empty() { return none }
  recipe.ingredients.map(entry => {
    (entry.place.line, entry.quantity, entry.section, Text(entry.text.trim_chars(ascii_set("- "))))
  })
}

test "a dash at the end of an entry changes nothing, whatever is beside it and wherever it is" {
  beside = each(
    "           -----TOP-----",
    "           -----",
    "           -----TOP",
    "-----TOP-----",
    "MMMMM-----TOP-----",
    "           -----------------TOP-----------",
    "      1 kg Milk; cold",
  )

  entry = each(
    "      1 kg Butter; at room",
    "1 kg butter",
    "      2    Eggs",
    "    1-2 zz Eggs",
    "           Salt",
    "           -cubes",
  )

  start = each(30, 40, 41, 42)
  line = "{beside.pad_end(start - 1)} {entry}"
  expect read_between_rows(line + each("-", " -", "--")) == read_between_rows(line)

  // Out of its columns, an entry with a whole rule after it can't be told from a heading's name.
  if start == 41 and beside.size < 41 and entry.starts_with("      ") {
    expect read_between_rows("{line} -----") == read_between_rows(line)
  }
}

test "a heading may have an amount in it or another beside it, wherever its words fall" {
  name = each("FOR A 2 lb LOAF", "SAUCE  2 c  -- HOT", "TOP-----{" ".repeat(20)}-----SAUCE")
  line = "{each("MMMMM", "-----")}{"-".repeat(each(0..50))}{name}-----"
  recipe = with_body("      1 c  Milk\n{line}\n      2    Eggs")
  expect recipe.mistakes == [] and recipe.ingredients.map(entry => entry.section) == ["", name]
}

test "a heading may end with one dash" {
  name = each("TOP", "FOR A 2 lb LOAF", "STIR-FRY - HOT")
  recipe = with_body("-----{each("{name}-", " {name} -")}\n      2    Eggs")
  expect recipe.mistakes == [] and recipe.ingredients[0].section == name
}

test "a recipe needs a yield, an ingredient and an end" {
  expect mistake_lines(recipe_of(pie.replace("6 servings", "0"))) == [6, 2]
  expect mistake_lines(with_body("  Boil it.")) == [1]
  cut_short = pie.trim_suffix("MMMMM")
  expect read_file("a", cut_short + pie + "\n" + cut_short).map(recipe => recipe.mistakes.size)
    == [1, 0, 1]
}

test "five dashes don't end a recipe that starts with MMMMM" {
  recipe = recipe_of(pie.replace("      1 kg Cod", "      1 kg Cod\n-----\n      2    Eggs"))
  expect recipe.mistakes == [] and recipe.ingredients.size == 3
}

test "an end line that comes too soon doesn't lose the ingredients after it" {
  expect mistake_lines(with_body("      1 c  Milk\n-----\n      2    Eggs")) == [7]
  expect mistake_lines(recipe_of(pie + "\nPosted by Ann\n2 March 1994")) == []
  expect mistake_lines(recipe_of(pie + "\n      Title: Soup\n      2    Eggs")) == []
}

test "damaged text is read without a panic" (position: u16, new_byte: u8?) {
  var input = copy pie.bytes
  index = Int(position) % input.size
  if new_byte is some(byte) { input[index] = byte } else { input.truncate(index) }
  for recipe in read_file("a", Text.from_latin1(input)) {
    expect recipe.makes is not none or not recipe.mistakes.is_empty()
  }
}

test "a second yield or title isn't passed over" {
  expect mistake_lines(recipe_of(pie.replace("6 servings", "6 servings\nServings: 60"))) == [7]

  // The first recipe's end line is missing, and the second one's start line is misspelled.
  joined = pie.trim_suffix("MMMMM") + pie.replace("Meal-Master", "MealMaster")
  expect mistake_lines(recipe_of(joined)) == [22]
}

test "yields that differ are reported, in whatever order they come" {
  (first, second) = (each("4", "4 servings", "1 l"), each("4", "8", "1 l", "some"))
  between = each("", "\n", "Categories: Soups\n")
  fields = "{each("Yield", "Servings")}: {first}\n{between}{each("Yield", "Servings")}: {second}"
  recipe = recipe_of(pie.replace("Yield: 6 servings", fields))
  expect recipe.mistakes.is_empty() == (yields.parse(first) == yields.parse(second))
}

table Written   | text: Str      | serves: Int? {
  four          | "4"            | 4
  four_servings | "4 servings"   | 4
  eight         | "8"            | 8
  range         | "4-6 servings" | none
  vague         | "about 4"      | none
  zero          | "0"            | none
}

table Filler | text: Str {
  blank      | ""
  categories | "Categories: Soups"
  source     | "Source: Mum"
  story      | "\n  It keeps well.\n"
  heading    | "-----SOUP-----"
}

type TopLine = yield(Written) | servings(Written) | filler(Filler)
type TopLines = List<TopLine> where it.size <= 6

test "a recipe is only read if all the yields before its first ingredient agree" (top: TopLines) {
  var text = "MMMMM----- Meal-Master\nTitle: A\n", yields = List<(Int, Int?)>()
  for line in top {
    if line is :yield(written) | :servings(written) {
      yields.push((text.count("\n") + 1, written.serves))
    }

    text.add(match line {
      :yield(written) => "Yield: {written.text}\n"
      :servings(written) => "   SERVINGS : {written.text}\n"
      :filler(filler) => "{filler.text}\n"
    })
  }

  first = each("      1 c  Milk", "           Salt", "{" ".repeat(41)}      1 c  Milk")
  recipe = recipe_of("{text}\n{first}\n\nYield: {each("9", "some")}\n\n      2    Eggs\nMMMMM")
  for (line, serves) in yields {
    if serves is none { expect mistake_lines(recipe).has(line) }
    if recipe.mistakes.is_empty() {
      expect recipe.makes == Measure.parse("{serves else 0} servings")
    }
  }

  // It's read whenever they do agree, so long as one is among the fields under the title.
  opening = top.first_where(line => line is not :filler(:blank | :categories))
  if opening is some(:yield(_) | :servings(_))
      and yields.all(((_, serves)) => serves is not none and serves == yields[0].1) {
    expect recipe.mistakes == []
  }
}

test "a yield that's indented like an ingredient isn't the first ingredient" {
  expect mistake_lines(with_body("Source: Mum\n\n           Yield: 8\n      1 c  Milk")) == [7]
}

test "an empty yield only matters among the fields, under one that isn't empty" {
  for fields in ["Yield:\nServings: 6", "Yield: 6\nSource: Mum\nServings:"] {
    recipe = recipe_of(pie.replace("Yield: 6 servings", fields))
    expect recipe.mistakes == [] and recipe.makes == Measure.parse("6 servings")
  }

  expect mistake_lines(recipe_of(pie.replace("6 servings", "6\nServings:"))) == [7, 2]
}

test "whichever lines are lost, a recipe doesn't take on the next one's ingredients" {
  soup =
    "MMMMM----- Meal-Master\nTitle: Soup\nCategories: Soups\nYield: 2\n\n      9    Eggs\nMMMMM"
  lines = "MMMMM\n\n{soup}".lines()
  kept = lines[..3].filter(_ => each(true, false)) + lines[3..]
  recipe = read_file("a", pie.trim_suffix("MMMMM") + kept.join("\n"))[0]
  expect recipe.ingredients.size == 2 or not recipe.mistakes.is_empty()
}

test "directions may give the title of a book, or a yield" {
  expect with_body(
    "      1 c  Milk\n\n{each("Title: Sea Cookery\nBy Ann", "Yield: 1 jug")}"
  ).mistakes == []
}

test "five dashes in a recipe don't hide what follows them" {
  rest = each("           -powder", "      ½ c  Sugar", "           Salt")
  expect mistake_lines(with_body("      1 c  Milk\n-----\n{rest}")) == [8]
}

test "wherever an end line is added, the recipe is read whole or reported" {
  end = each("MMMMM", "-----")
  lines = pie.replace("MMMMM", end).lines()
  whole = recipe_of(lines.join("\n"))
  at = each(2..lines.size)
  recipe = recipe_of((lines[..at] + [end] + lines[at..]).join("\n"))
  if recipe.mistakes.is_empty() {
    expect recipe.ingredients.map(entry => entry.text) == whole.ingredients.map(entry => entry.text)
    expect recipe.directions == whole.directions
  }
}

test "an end line may be doubled, or belong to a recipe that has no start line" {
  expect recipe_of(pie + each("\nMMMMM", "\nTitle: Soup\n  Boil it.\nMMMMM")).mistakes == []
}
