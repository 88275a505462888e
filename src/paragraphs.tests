import ./helpers { marks }
import ./recipes { mistake_lines, with_body }

test "ingredients after some directions are still found" {
  recipe = with_body("      1 c  Milk\n\n  Warm it.\n\n      2    Eggs\n\n  Beat them.")
  expect recipe.ingredients.map(entry => entry.text) == ["Milk", "Eggs"]
  expect recipe.mistakes == []
}

test "a misplaced ingredient isn't taken for a direction" {
  expect mistake_lines(with_body("      1 c  Milk\n2 Eggs")) == [6]
  line = each("2 Eggs", "500g Flour", "1.5 kg Flour", "    1-2    Eggs", "      ½ c  Cream")
  expect mistake_lines(with_body("      1 c  Milk\n\n{line}")) == [7]
  expect mistake_lines(with_body("      1 c  Milk\n\n  Warm it.\n\n{line}")) == [9]
  expect mistake_lines(with_body("      1 c  Milk\n\nFor the top:\n{line}")) == [7, 8]
}

test "a paragraph that opens with any kind of number is reported" {
  line = each(
    "  .5 c Sugar",
    ",5 l milk",
    "½ c sugar",
    "⅓ c sugar",
    "\u{a0}2 eggs",
    "- 1 c sugar",
    "• 2 Eggs.",
    "(1 c sugar)",
    "1. 2 eggs",
  )

  expect mistake_lines(with_body("      1 c  Milk\n\n{line}")) == [7]
}

test "a misplaced ingredient inside a paragraph is reported" {
  paragraph = each(
    "Topping\n1 c sugar",
    "Topping\n1 c Sugar\nMix it.",
    "Warm it.\n2 eggs\nBeat them.",
    "Warm it, and add:\n2 eggs\nBeat them.",
    "  Salt\n  .5 c Sugar",
  )

  expect mistake_lines(with_body("      1 c  Milk\n\n{paragraph}")).has(8)
}

test "a sentence may wrap or be listed before a number" {
  paragraph = each(
    "Beat in\n2 tb butter, and then\nthe rest.",
    "Bake at\n350 F for an hour, or at\n200 C for less.",
    "Serve hot.\n6 servings.",
    "1. Boil\n2) Stir\n(3) Serve",
    "* 2 small eggs will do.",
    "...and serve",
  )

  recipe = with_body("      1 c  Milk\n\n{paragraph}")
  expect recipe.mistakes == [] and recipe.directions.join("\n") == paragraph
}

test "a quantity in either list's columns makes a paragraph ingredients" {
  line = each("      2    eggs, beaten.", "Warm it.".pad_end(41) + "      2    eggs, beaten.")
  recipe = with_body("      1 c  Milk\n\nThen add\n{line}")
  expect recipe.ingredients.last()?.text == "eggs, beaten." and mistake_lines(recipe).has(7)
}

test "an entry after a colon or a long dash isn't taken for a direction" {
  expect mistake_lines(with_body("      1 c  Milk\n\n{each(": 1 c Sugar", "— 2 Eggs")}")) == [7]
}

test "an entry is reported after any mark at all" {
  mark = each(marks())
  entry = each("2 Eggs", " ½ c sugar")
  expect mistake_lines(with_body("      1 c  Milk\n\n{mark}{entry}")) == [7]
}

test "a direction isn't refused because its unit falls in columns 9 and 10" {
  recipe = with_body("      1 c  Milk\n\n  Add 2 tb butter, and stir.")
  expect recipe.mistakes == [] and recipe.directions == ["Add 2 tb butter, and stir."]
}

test "a sentence with an amount in it is a direction, wherever its words fall" {
  opening = "{each("Add", "Melt", "Stir in")} {each("2", "12", "1/2")} {each("c", "tb", "lg")} nuts"
  paragraph = opening + each(".", ", and then\nthe rest.", ". Leave it\nto cool")
  recipe = with_body("      1 c  Milk\n\n{" ".repeat(each(0..=10))}{paragraph}")
  expect recipe.mistakes == [] and recipe.directions.join("\n") == paragraph
}

test "an entry with a word for its quantity is still reported" {
  line = each(
    "About 2 lb beef.",
    "scant 2 lb beef.",
    "Scant 2 lb Beef.",
    "Scant 2 lb beef",
    "   Some pn salt.",
    "Scant 2    eggs.",
  )
  expect mistake_lines(with_body("      1 c  Milk\n\n{line}")) == [7]
}
