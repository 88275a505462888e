import ./helpers { catalog_of, menu_of, recipe_text }
import ./units { Unit }

const foods_text = """
  Rice,10 kg,100,200 g/cup,,
  Pepper,1 kg,100,,,
  "Pepper, green",5 kg,7,,ea = 200 g,
  Eggs,30 dozen,21,,,Egg
  Water,tap,,,,
  Broth,made,,1 g/ml,,Stock
  """

// Links a menu of one dish, and returns its mistakes too. `foods` are the catalog's rows.
pub fn link_texts(
  texts: [Text],
  foods: Str = foods_text,
  dish: Str = "dish",
  per_head: Str = "",
) -> (Cookbook, List<Text>) {
  var mistakes = List<Problem>()
  all = recipes.read_file("r", texts.join(""))
  book = link(menu_of("2027-03-01,Lunch,{dish},{per_head}"), all, catalog_of(foods), edit mistakes)
  (book, mistakes.map(problem => problem.text()))
}

// Describes what a dish for four needs for its one ingredient, or else the mistakes.
pub fn need_of(entry: Str, others: [Text] = []) -> Text {
  (book, mistakes) = link_texts([recipe_text("Dish", "4", [entry])] + others)
  if not mistakes.is_empty() { return mistakes.join("\n") }
  match book.formulas[0].parts[0].usage {
    :bought(id, amount) => {
      "{amount.numerator}/{amount.denominator} of {catalog_of(foods_text).items[id].name}"
    }
    :nested(_, batches) => "{batches.numerator}/{batches.denominator} batches"
    :nothing => "nothing"
  }
}

pub fn sauce(makes: Str) -> List<Text> { [recipe_text("Sauce", makes, ["1|g|Pepper"])] }

test "foods are measured in the unit of their case" {
  expect need_of("2|c|RICE (long grain)") == "2/5 of Rice"
  expect need_of("3||Egg; beaten") == "1/4 of Eggs"
  expect need_of("2|x|Eggs") == "2/3 of Eggs"
  expect need_of("1||Pepper, green, diced") == "1/5 of Pepper, green"
  expect need_of("1|g|Pepper, ground") == "1/1000 of Pepper"
  expect need_of(each("1|l|Water", "||Pepper", "||Salt to taste")) == "nothing"
}

test "a nested recipe is measured in batches" {
  expect need_of("1|c|Sauce", sauce("2 quarts")) == "1/8 batches"
  expect need_of("1/2||Sauce", sauce(each("2 quarts", "6 servings"))) == "1/2 batches"
  expect need_of("3||Sauce", sauce(each("12 pots", "1 dozen"))) == "1/4 batches"
  expect need_of("1|x|Sauce", sauce("6 servings")) == "2/3 batches"
  expect need_of("500|g|Stock", [recipe_text("Broth", "2 l", ["1|l|Water"])]) == "1/4 batches"
}

test "an ingredient that can't be worked out is reported" {
  expect need_of("1|g|Saffron") == "r:6: \"Saffron\" isn't in the catalog, and isn't a recipe"
  expect need_of("1|l|Stock") == "r:6: there's no recipe called \"Broth\""
  expect need_of("||Sauce", sauce("1 l")) == "r:6: \"Sauce\" is a recipe, so it needs a quantity"
  expect need_of("1|ts|Pepper").starts_with("r:6: can't convert \"Pepper\" from tsp to kg")
  expect need_of("1|kg|Sauce", sauce("1 l")).contains("from kg to l without a density")
  expect need_of("1|l|Sauce", [recipe_text("Sauce", "1 l", ["1|x|Egg"])])
    .starts_with("r:13: x means")
}

test "a recipe's mistakes and namesakes only matter if it's used" {
  expect need_of("1|l|Water", sauce("") + sauce("1 l")) == "nothing"
  expect need_of("1||Sauce", sauce("")).starts_with("r:8: this recipe needs one yield")
  expect need_of("1||Sauce", sauce("1 l") + sauce("2 l"))
    == "r:15: \"Sauce\" is also the title at r:8"
}

test "a recipe can't contain itself" {
  expect need_of("1||Dish") == "r:1: a recipe can't contain itself: Dish -> Dish"
  expect need_of("1||Sauce", [recipe_text("Sauce", "1 l", ["1/2||Dish"])])
    == "r:1: a recipe can't contain itself: Dish -> Sauce -> Dish"
}

test "a dish whose yield isn't in servings needs an amount per head" {
  pies = [recipe_text("Dish", "2 pies", ["1||Egg"])]
  expect link_texts(pies).1[0].starts_with("menu:2: can't convert \"Dish\" from serving to ea")
  expect link_texts(pies, per_head: "1/8 ea").0.courses[0].batches_per_head == fraction.of(1, 16)
}

test "a dish whose own recipe has a mistake is reported" {
  expect link_texts([recipe_text("Dish", "4", ["1-2||Eggs", "1|c|Rice"])]).1.size == 1
}

test "a size in a yield isn't taken for a count of pieces" {
  makes = each("9 inch crust", "2 qts", "4 large servings", "1 lb and 8 oz")
  [unread, missing] = need_of("1||Sauce", sauce(makes)).lines() else panic("there are two mistakes")
  expect unread.starts_with("r:11: can't read the yield \"{makes}\"")
  expect missing.starts_with("r:8: this recipe needs one yield")
}

test "a number with no unit is pieces, a share of one batch, or reported, whatever the yield" {
  unit = each(Unit.all.filter(unit => unit is not :small | :medium | :large))
  (number, is_above_one) = each(
    ("1/2", false),
    ("1", false),
    ("3/3", false),
    ("1.00001", true),
    ("1 1/2", true),
    ("6", true),
  )

  count = fraction.parse(number) else panic("it's a number")
  need = need_of("{number}||Sauce", sauce("3 {unit.label}"))
  batches = match unit {
    :piece => count.over(fraction.of(3))
    :dozen => count.over(fraction.of(36))
    _ if is_above_one => {
      expect need.starts_with("r:6: can't tell how much of \"Sauce\" this is")
      return
    }
    else => count
  }

  expect need == "{batches.numerator}/{batches.denominator} batches"
}

test "a line with a unit, or a yield in pieces, may come to many batches" {
  expect need_of("6|l|Sauce", sauce("2 l")) == "3/1 batches"
  expect need_of("3|x|Sauce", sauce("4 servings")) == "3/1 batches"
  expect need_of("6|sl|Sauce", sauce("2 slices")) == "3/1 batches"
  expect need_of("6||Sauce", sauce(each("2 pots", "2 small", "2 medium", "2 large pots")))
    == "3/1 batches"
}
