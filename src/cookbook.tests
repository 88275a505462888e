import ./helpers { catalog_of, marks, menu_of, recipe_text, with_directions }
import ./units { Unit }

const foods_text = """
  Rice,10 kg,100,200 g/cup,,
  Pepper,1 kg,100,,,
  "Pepper, green",5 kg,7,,ea = 200 g,
  Eggs,30 dozen,21,,,Egg
  Water,tap,,,,
  Broth,made,,1 g/ml,,Stock
  """

// Links a menu of one dish, and returns its mistakes too. `foods` are the catalog's rows.
fn link_texts(
  texts: [Text],
  foods: Str = foods_text,
  dish: Str = "dish",
  per_head: Str = "",
) -> (Cookbook, List<Text>) {
  var mistakes = List<Problem>()
  all = recipes.read_file("r", texts.join(""))
  book = link(menu_of("2027-03-01,Lunch,{dish},{per_head}"), all, catalog_of(foods), edit mistakes)
  (book, mistakes.map(problem => problem.text()))
}

// Describes what a dish for four needs for its one ingredient, or else the mistakes.
fn need_of(entry: Str, others: [Text] = []) -> Text {
  (book, mistakes) = link_texts([recipe_text("Dish", "4", [entry])] + others)
  if not mistakes.is_empty() { return mistakes.join("\n") }
  match book.formulas[0].parts[0].need {
    :bought(id, amount) => {
      "{amount.numerator}/{amount.denominator} of {catalog_of(foods_text).items[id].name}"
    }
    :nested(_, batches) => "{batches.numerator}/{batches.denominator} batches"
    :nothing => "nothing"
  }
}

fn sauce(makes: Str) -> List<Text> { [recipe_text("Sauce", makes, ["1|g|Pepper"])] }

test "foods are measured in the unit of their case" {
  expect need_of("2|c|RICE (long grain)") == "2/5 of Rice"
  expect need_of("3||Egg; beaten") == "1/4 of Eggs"
  expect need_of("2|x|Eggs") == "2/3 of Eggs"
  expect need_of("1||Pepper, green, diced") == "1/5 of Pepper, green"
  expect need_of("1|g|Pepper, ground") == "1/1000 of Pepper"
  expect need_of(each("1|l|Water", "||Pepper", "||Salt to taste")) == "nothing"
}

test "a nested recipe is measured in batches" {
  expect need_of("1|c|Sauce", sauce("2 quarts")) == "1/8 batches"
  expect need_of("1/2||Sauce", sauce(each("2 quarts", "6 servings"))) == "1/2 batches"
  expect need_of("3||Sauce", sauce(each("12 pots", "1 dozen"))) == "1/4 batches"
  expect need_of("1|x|Sauce", sauce("6 servings")) == "2/3 batches"
  expect need_of("500|g|Stock", [recipe_text("Broth", "2 l", ["1|l|Water"])]) == "1/4 batches"
}

test "a food with a case is bought, even if a recipe has its name" {
  expect need_of("1|kg|Rice", [recipe_text("Rice", "1 kg", ["1|c|Rice"])]) == "1/1 of Rice"
}

test "an ingredient that can't be worked out is reported" {
  expect need_of("1|g|Saffron") == "r:6: \"Saffron\" isn't in the catalog, and isn't a recipe"
  expect need_of("1|l|Stock") == "r:6: there's no recipe called \"Broth\""
  expect need_of("||Sauce", sauce("1 l")) == "r:6: \"Sauce\" is a recipe, so it needs a quantity"
  expect need_of("1|ts|Pepper").starts_with("r:6: can't convert \"Pepper\" from tsp to kg")
  expect need_of("1|kg|Sauce", sauce("1 l")).contains("from kg to l without a density")
  expect need_of("1|l|Sauce", [recipe_text("Sauce", "1 l", ["1|x|Egg"])])
    .starts_with("r:13: x means")
}

test "a recipe's mistakes and namesakes only matter if it's used" {
  expect need_of("1|l|Water", sauce("") + sauce("1 l")) == "nothing"
  expect need_of("1||Sauce", sauce("")).starts_with("r:8: this recipe needs one yield")
  expect need_of("1||Sauce", sauce("1 l") + sauce("2 l"))
    == "r:15: \"Sauce\" is also the title at r:8"
}

test "a recipe can't contain itself" {
  expect need_of("1||Dish") == "r:1: a recipe can't contain itself: Dish -> Dish"
  expect need_of("1||Sauce", [recipe_text("Sauce", "1 l", ["1/2||Dish"])])
    == "r:1: a recipe can't contain itself: Dish -> Sauce -> Dish"
}

test "a dish whose yield isn't in servings needs an amount per head" {
  pies = [recipe_text("Dish", "2 pies", ["1||Egg"])]
  expect link_texts(pies).1[0].starts_with("menu:2: can't convert \"Dish\" from serving to ea")
  expect link_texts(pies, per_head: "1/8 ea").0.courses[0].batches_per_head == fraction.of(1, 16)
}

test "a note can't hide another ingredient" {
  entry = each(
    "1|c|Rice; washed      1 g  Pepper",
    "1|c|Rice; washed  .5 g pepper",
    "1|c|Rice; washed  ½ g pepper",
    "1|c|Rice; washed\u{a0}\u{a0}1 g pepper",
    "1|c|Rice; washed 1 g  pepper",
    "1|c|Rice; washed 1 kg Pepper",
    "1|c|Rice; washed 2    Eggs",
    "1|c|Rice (washed)         Salt",
    "1||Sauce, hot      1 g  Pepper",
    "||Salt      1 g  Pepper",
    "||1 g  Pepper",
  )

  expect need_of(entry, sauce("1 l")).contains("seems to hold another ingredient")
}

test "a note may have numbers, and a name may have gaps" {
  note = each("; plus 2 tb for the tin", " (1 lb bag)", ";  washed.  Drain it", ", 2 large Scoops")
  expect need_of("2|c|Rice{note}") == "2/5 of Rice"
  expect need_of("1||Pepper,      green") == "1/5 of Pepper, green"
}

test "a food's density isn't lent to a recipe that has its name" {
  rice = recipe_text("Rice", "1 l", ["1|c|Rice"])
  (_, mistakes) = link_texts([rice], dish: "Rice", per_head: "200 g")
  expect mistakes.size == 1 and mistakes[0].contains("from g to l without a density")
}

test "a name isn't cut short at a blank" {
  expect need_of("1|c|Rice flour") == "r:6: \"Rice flour\" isn't in the catalog, and isn't a recipe"
}

test "a dish whose own recipe has a mistake is reported" {
  expect link_texts([recipe_text("Dish", "4", ["1-2||Eggs", "1|c|Rice"])]).1.size == 1
}

test "green peppers aren't ordered as pepper" {
  name = each("Pepper,green", "Pepper (green)", "Pepper; green, diced")
  expect need_of("200|g|{name}") == "1/5 of Pepper, green"

  // This is what a continued line makes of "Pepper, green" and "-chopped".
  expect need_of("200|g|Pepper, green chopped")
    .ends_with("isn't in the catalog, and isn't a recipe")
}

type Blanks = Int where 0 <= it <= 2
data Spelling { gaps: [Blanks; 2], is_no_break: Bool, mark: Mark, is_upper: Bool }
type Mark = comma | semicolon | brackets

// Writes a name of two parts, such as "Water, sparkling".
fn Spelling.of(self, first: Str, second: Str) -> Text {
  blank = if @is_no_break { "\u{a0}" } else { " " }
  (open, close) = match @mark {
    :comma => (",", "")
    :semicolon => (";", "")
    :brackets => ("(", ")")
  }

  name = "{first}{blank.repeat(@gaps[0])}{open}{blank.repeat(@gaps[1])}{second}{close}"
  if @is_upper { name.upper_ascii() } else { name }
}

test "a food is never taken for one whose name starts its own" (listed: Spelling, used: Spelling) {
  foods = "Water,{each("tap", "1 l")},9,,,\n\"{listed.of("Water", "sparkling")}\",1 l,9,,,"

  (tail, is_note) = each(
    ("", true),
    (", cold", true),
    ("; cold", true),
    (" (cold)", true),
    (" and cold", false),
    (": cold", false),
    (" - cold", false),
    (".", false),
  )

  text = recipe_text("Dish", "4", ["1|l|{used.of("Water", "sparkling")}{tail}"])
  (book, mistakes) = link_texts([text], foods)
  if is_note { expect mistakes == [] }
  if mistakes.is_empty() {
    expect book.formulas[0].parts[0].need is :bought(id, _) and Int(id) == 1
  }
}

test "a recipe isn't mistaken for another that the catalog gives its name to" {
  both = [recipe_text("Stock", "1 l", ["1|g|Pepper"]), recipe_text("Broth", "1 l", ["1||Egg"])]
  expect need_of("1|l|Stock", both)
    == "r:15: the catalog says that \"Broth\" is the same recipe as \"Stock\" at r:8"
}

test "each name of a recipe means the same on the menu and in a recipe" {
  names = ["Broth", "Stock", "Bouillon"]
  titles = names.filter(_ => each(false, true))
  (used, is_nested) = (each(names), each(false, true))
  texts = titles.map(title => recipe_text(title, "2 l", ["1|l|Water"]))
    + [recipe_text("Dish", "1", ["500|g|{used}"])]
  foods = "Water,tap,,,,\nBroth,made,,1 g/ml,,Stock; Bouillon"
  (dish, per_head) = if is_nested { ("Dish", "") } else { (used, "500 g") }
  (book, mistakes) = link_texts(texts, foods, dish, per_head)

  // There has to be just one recipe that it could mean.
  expect mistakes.is_empty() == (titles.size == 1)
  if not mistakes.is_empty() { return }
  course = book.courses[0]
  (id, batches) = match book.formulas[course.formula].parts[0].need {
    :nested(inner, share) => (inner, share)
    else => (course.formula, course.batches_per_head)
  }

  expect book.formulas[id].recipe.title == titles[0] and batches == fraction.of(1, 4)
}

test "a size in a yield isn't taken for a count of pieces" {
  makes = each("9 inch crust", "2 qts", "4 large servings", "1 lb and 8 oz")
  [unread, missing] = need_of("1||Sauce", sauce(makes)).lines() else panic("there are two mistakes")
  expect unread.starts_with("r:11: can't read the yield \"{makes}\"")
  expect missing.starts_with("r:8: this recipe needs one yield")
}

test "a note may measure what's on tap, but not what's bought or made" {
  expect need_of("2|c|Rice; soaked in 1 l water") == "2/5 of Rice"
  expect need_of("2|c|Rice; soaked in 1 l {each("stock", "sauce")}", sauce("1 l"))
    .contains("seems to hold another ingredient")
}

test "a very long note doesn't take long" {
  expect need_of("2|c|Rice{"; in 2 cm heaps".repeat(2000)}") == "2/5 of Rice"
}

type Word = brown | long | wild
type Words = List<Word> where 1 <= it.size <= 3
type Kind = bought | on_tap | titled | made
type Known = as_itself(Kind) | as_other_name(Kind) | as_rice

// Each key of `varieties` makes a known name with "rice", which comes last unless `is_rice_first`.
data Pantry { rice: Kind, varieties: Map<Words, Known>, is_rice_first: Bool, is_hyphenated: Bool }

fn phrase(words: [Word], gap: Str = " ") -> Text { words.map(word => word.name).join(gap) }

fn Pantry.name(self, variety: Words) -> Text {
  words = phrase(variety, if @is_hyphenated { "-" } else { " " })
  if @is_rice_first { "RiCe {words}" } else { "{words} RiCe" }
}

// Returns how the catalog or a title spells what that name means.
fn Pantry.owner(self, variety: Words) -> Text? {
  match try @varieties.get(variety) {
    :as_itself(_) => @name(variety)
    :as_other_name(_) => "Grain {phrase(variety, "-")}"
    :as_rice => "Rice"
  }
}

// Links a dish with these entries, and returns the names of what it needs, and the mistakes.
fn Pantry.link(self, entries: [Str]) -> (List<Text>, List<Text>) {
  var listed: List<(Kind, Text, Text)> = [(@rice, "Rice", "")]
  for variety, known in @varieties {
    (owner, name) = (@owner(variety) else panic("it's known"), @name(variety))
    match known {
      :as_itself(kind) => listed.push((kind, owner, ""))
      :as_other_name(kind) => listed.push((kind, owner, name))
      :as_rice => listed[0].2.add("{name};")
    }
  }

  var rows = "", text = recipe_text("Dish", "4", entries)
  for (kind, name, also) in listed {
    if kind is :titled | :made { text.add(recipe_text(name, "1 kg", ["||Salt"])) }
    match kind {
      :bought => rows.add("{name},1 kg,9,,,{also}\n")
      :on_tap => rows.add("{name},tap,,,,{also}\n")
      :titled if also.is_empty() => {}
      else => rows.add("{name},made,,,,{also}\n")
    }
  }

  foods = catalog_of(rows)
  (book, mistakes) = link_texts([text], rows)
  needs: List<Text> = book.formulas[0].parts.filter_map(part => match part.need {
    :bought(id, _) => some(foods.items[id].name)
    :nested(id, _) => some(book.formulas[id].recipe.title)
    :nothing => none
  })

  (needs, mistakes)
}

test "a line is reported just when its note may make it something else" (
  pantry: Pantry,
  note: Words,
  used: Spelling,
) {
  gap = each(" ", "  ", ", ", "\n||-", "-", "-\n||-", "\u{97}")
  (open, close) = each(("", ""), ("", "."), ("-- ", "—sifted"), ("\"", "\""))
  line = "1|kg|{used.of("Rice", "{open}{phrase(note, gap)}{close}")}"
  (needs, mistakes) = pantry.link(line.lines())
  rivals = List
    .filled_by(note.size, last => pantry.owner(copy note[..=last]))
    .filter_map(owner => owner)
    .filter(owner => owner != "Rice")
  if rivals.last() is some(rival) {
    expect mistakes.size == 1 and mistakes[0].starts_with("r:6: ")
    expect mistakes[0].contains("\"Rice\" or \"{rival}\"")
  } else {
    expect mistakes == []
    expect needs == if pantry.rice is :on_tap { [] } else { ["Rice"] }
  }
}

fn pilaf_called(title: Str) -> List<Text> { [recipe_text(title, "1 kg", ["1|c|Rice"])] }

test "any mark divides words, in a line and in a known name" {
  mark = each(marks())
  for (line, title) in [
    ("Rice, {mark}very{mark}wild{mark}cut", "Rice very wild"),
    ("Rice, {mark}very{mark}wild{mark}cut", "Very wild rice"),
    ("Rice, very wild cut", "Rice very{mark}wild"),
    ("Rice, very wild cut", "Very{mark}wild rice"),
  ] {
    expect need_of("2|c|{line}", pilaf_called(title)).contains("could be \"Rice\" or \"{title}\"")
  }
}

test "letters and digits make words, however they're encoded" {
  (written, listed) = each(
    ("é", "É"),
    ("e\u{301}", "é"),
    ("\u{9c}", "Œ"),
    ("š", "\u{8a}"),
    ("я", "Я"),
    ("2", "2"),
    ("½", "½"),
  )

  line = "2|c|Rice, wild{written}"
  (before, after) = each(("Rice ", ""), ("", " rice"))
  expect need_of(line, pilaf_called("{before}wild{listed}{after}")).contains("could be \"Rice\" or")
  expect need_of(line, pilaf_called("{before}wild{after}")) == "2/5 of Rice"
}

test "only whole opening words spell a name, on a line with a quantity that the menu needs" {
  (word, title) = each(("pilaf", "Rice pilaf"), ("wild", "Wild rice"))
  pilaf = pilaf_called(title)
  expect need_of("2|{each("", "x", "c")}|Rice, {word}", pilaf).contains("\"Rice\" or \"{title}\"")
  expect need_of("{each("", "0")}||Rice, {word}", pilaf) == "nothing"

  // Nothing on the menu needs this sauce.
  unused = recipe_text("Sauce", "1 l", ["1|c|Rice, {word}"])
  for note in ["", ", for {word}", ", not {word}", ", {word}ly stirred"] {
    expect need_of("2|c|Rice{note}", pilaf) == "2/5 of Rice"
    expect need_of("2|c|Rice{note}", pilaf + [unused]) == "2/5 of Rice"
  }
}

test "a title with the same words as the name that's matched isn't another name" {
  expect need_of("1||Pepper (green), cut", pilaf_called("Pepper green")) == "1/5 of Pepper, green"
}

test "a name with marks or signs in it can be turned round too" {
  (entry, other) = each(
    ("Milk, 2%", "2% milk"),
    ("Milk (\"A\" grade)", "\"A\" grade milk"),
    ("Milk; sugar-free, cold", "Sugar-free milk"),
    ("Milk, raw, whole", "Raw, whole milk"),
    ("Milk, ½ & ½", "½ & ½ milk"),
    ("Milk (dried), ÉCRÉMÉ", "Écrémé milk, dried"),
  )

  foods = "Milk,1 l,9,,,\"Milk, dried\"\n\"{other.replace("\"", "\"\"")}\",1 l,9,,,"
  (_, mistakes) = link_texts([recipe_text("Dish", "4", ["1|l|{entry}"])], foods)
  expect mistakes.size == 1 and mistakes[0].contains("\"Milk\" or \"{other}\"")
}

test "a number with no unit is pieces, a share of one batch, or reported, whatever the yield" {
  unit = each(Unit.all.filter(unit => unit is not :small | :medium | :large))
  (number, is_above_one) = each(
    ("1/2", false),
    ("1", false),
    ("3/3", false),
    ("1.00001", true),
    ("1 1/2", true),
    ("6", true),
  )

  count = fraction.parse(number) else panic("it's a number")
  need = need_of("{number}||Sauce", sauce("3 {unit.label}"))
  batches = match unit {
    :piece => count.over(fraction.of(3))
    :dozen => count.over(fraction.of(36))
    _ if is_above_one => {
      expect need.starts_with("r:6: can't tell how much of \"Sauce\" this is")
      return
    }
    else => count
  }

  expect need == "{batches.numerator}/{batches.denominator} batches"
}

test "a line with a unit, or a yield in pieces, may come to many batches" {
  expect need_of("6|l|Sauce", sauce("2 l")) == "3/1 batches"
  expect need_of("3|x|Sauce", sauce("4 servings")) == "3/1 batches"
  expect need_of("6|sl|Sauce", sauce("2 slices")) == "3/1 batches"
  expect need_of("6||Sauce", sauce(each("2 pots", "2 small", "2 medium", "2 large pots")))
    == "3/1 batches"
}

// Returns the mistakes of a dish that has one entry, and directions that start on line 8.
fn direction_mistakes(entry: Str, directions: Str) -> List<Text> {
  dish = with_directions(recipe_text("Dish", "4", [entry]), directions)
  link_texts([dish, recipe_text("Rice pudding", "1 l", ["1|c|Rice"])]).1
}

fn unlisted(food: Str, line: Int = 8) -> Text {
  "r:{line}: this direction measures \"{food}\", which isn't among the recipe's ingredients: list "
    + "it there"
}

test "a direction's food is reported just when its number and unit are in the columns" {
  number = "{" ".repeat(each(0..=4))}{each("Add", "Scant")} {each("2", "1/2")}"
  (gap, unit) = (each(" ", "  ", "   "), each("lb", "c", "T", "x"))
  mistakes = direction_mistakes("1|l|Water", "{number}{gap}{unit}{each(" ", "  ", ". ")}rice.")
  unit_start = number.size + gap.size + 1
  is_in_columns = number.size <= 7 and unit_start >= 9 and unit_start + unit.size - 1 <= 10
  expect mistakes == if is_in_columns { [unlisted("Rice")] } else { [] }
}

test "a direction is reported just when it measures a bought food that its recipe lacks" {
  (words, measured) = each(
    ("rice.", "Rice"),
    ("rIcE, washed.", "Rice"),
    ("rice and stir. Leave it", "Rice"),
    ("rice—washed.", "Rice"),
    ("of rice.", "Rice"),
    ("egg.", "Eggs"),
    ("pepper.", "Pepper"),
    ("pepper (green).", "Pepper, green"),
    ("pepper,\n  green.", "Pepper, green"),
    ("pepper,\n           -green.", "Pepper, green"),
    ("water.", ""),
    ("stock.", ""),
    ("rice\npudding.", ""),
    ("riced potato.", ""),
    ("to the rice.", ""),
  )

  (entry, listed) = each(
    ("1|c|RICE; washed", "Rice"),
    ("||Rice", "Rice"),
    ("1||Eggs", "Eggs"),
    ("1|g|Pepper", "Pepper"),
    ("1||Pepper, green", "Pepper, green"),
    ("1|l|Water; for the rice", ""),
    ("||Rice paper", ""),
    ("1|l|Rice pudding", ""),
  )

  expect direction_mistakes(entry, "{each("Scant 2 lb", "  Add 2 tb", "Add 2\tlb")} {words}")
    == if measured == "" or measured == listed { [] } else { [unlisted(measured)] }
}

test "only the opening of a paragraph is checked, which may follow a label" {
  (directions, line) = each(
    ("Boil it.\n\nScant 2 lb rice.", 10),
    ("-----TOP-----\nScant 2 lb rice.", 9),
    ("For the top:\nScant 2 lb rice.", 9),
    ("Scant 2 lb rice:\nwash it first.", 8),
    ("Scant 2 lb\nrice.", 8),
    ("Scant 2 fl oz rice.", 8),
    ("Scant ½ c rice.", 8),
  )

  expect direction_mistakes("1|l|Water", directions) == [unlisted("Rice", line)]
  expect direction_mistakes("1|l|Water", "Boil it.\n  Add 2 tb rice.") == []
}

test "a direction's food may be listed after it, and only matters if its recipe is used" {
  expect direction_mistakes("1|l|Water", "  Add 2 tb rice.\n\n      1 c  Rice") == []

  lacking = [with_directions(sauce("1 l")[0], "Scant 2 lb rice.")]
  expect need_of("2|c|Rice", lacking) == "2/5 of Rice"
  expect need_of("1|l|Sauce", lacking) == unlisted("Rice", 15)
}
