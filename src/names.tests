import ./cookbook { link_texts, need_of }
import ./fraction
import ./helpers { recipe_text }

test "a food with a case is bought, even if a recipe has its name" {
  expect need_of("1|kg|Rice", [recipe_text("Rice", "1 kg", ["1|c|Rice"])]) == "1/1 of Rice"
}

test "a food's density isn't lent to a recipe that has its name" {
  rice = recipe_text("Rice", "1 l", ["1|c|Rice"])
  (_, mistakes) = link_texts([rice], dish: "Rice", per_head: "200 g")
  expect mistakes.size == 1 and mistakes[0].contains("from g to l without a density")
}

test "a name isn't cut short at a blank" {
  expect need_of("1|c|Rice flour") == "r:6: \"Rice flour\" isn't in the catalog, and isn't a recipe"
}

test "green peppers aren't ordered as pepper" {
  name = each("Pepper,green", "Pepper (green)", "Pepper; green, diced")
  expect need_of("200|g|{name}") == "1/5 of Pepper, green"

  // This is what a continued line makes of "Pepper, green" and "-chopped".
  expect need_of("200|g|Pepper, green chopped")
    .ends_with("isn't in the catalog, and isn't a recipe")
}

pub type Blanks = Int where 0 <= it <= 2
pub data Spelling { gaps: [Blanks; 2], is_no_break: Bool, mark: Mark, is_upper: Bool }
pub type Mark = comma | semicolon | brackets

// Writes a name of two parts, such as "Water, sparkling".
pub fn Spelling.of(self, first: Str, second: Str) -> Text {
  blank = if @is_no_break { "\u{a0}" } else { " " }
  (open, close) = match @mark {
    :comma => (",", "")
    :semicolon => (";", "")
    :brackets => ("(", ")")
  }

  name = "{first}{blank.repeat(@gaps[0])}{open}{blank.repeat(@gaps[1])}{second}{close}"
  if @is_upper { name.upper_ascii() } else { name }
}

test "a food is never taken for one whose name starts its own" (listed: Spelling, used: Spelling) {
  foods = "Water,{each("tap", "1 l")},9,,,\n\"{listed.of("Water", "sparkling")}\",1 l,9,,,"

  (tail, is_note) = each(
    ("", true),
    (", cold", true),
    ("; cold", true),
    (" (cold)", true),
    (" and cold", false),
    (": cold", false),
    (" - cold", false),
    (".", false),
  )

  text = recipe_text("Dish", "4", ["1|l|{used.of("Water", "sparkling")}{tail}"])
  (book, mistakes) = link_texts([text], foods)
  if is_note { expect mistakes == [] }
  if mistakes.is_empty() {
    expect book.formulas[0].parts[0].usage is :bought(id, _) and Int(id) == 1
  }
}

test "a recipe isn't mistaken for another that the catalog gives its name to" {
  both = [recipe_text("Stock", "1 l", ["1|g|Pepper"]), recipe_text("Broth", "1 l", ["1||Egg"])]
  expect need_of("1|l|Stock", both)
    == "r:15: the catalog says that \"Broth\" is the same recipe as \"Stock\" at r:8"
}

test "each name of a recipe means the same on the menu and in a recipe" {
  names = ["Broth", "Stock", "Bouillon"]
  titles = names.filter(_ => each(false, true))
  (used, is_nested) = (each(names), each(false, true))
  texts = titles.map(title => recipe_text(title, "2 l", ["1|l|Water"]))
    + [recipe_text("Dish", "1", ["500|g|{used}"])]
  foods = "Water,tap,,,,\nBroth,made,,1 g/ml,,Stock; Bouillon"
  (dish, per_head) = if is_nested { ("Dish", "") } else { (used, "500 g") }
  (book, mistakes) = link_texts(texts, foods, dish, per_head)

  // There has to be just one recipe that it could mean.
  expect mistakes.is_empty() == (titles.size == 1)
  if not mistakes.is_empty() { return }
  course = book.courses[0]
  (id, batches) = match book.formulas[course.formula].parts[0].usage {
    :nested(inner, share) => (inner, share)
    else => (course.formula, course.batches_per_head)
  }

  expect book.formulas[id].recipe.title == titles[0] and batches == fraction.of(1, 4)
}
