import ./cookbook { link_texts, need_of, sauce }
import ./helpers { recipe_text, with_directions }

// Returns the mistakes of a dish that has one entry, and directions that start on line 8.
fn direction_mistakes(entry: Str, directions: Str) -> List<Text> {
  dish = with_directions(recipe_text("Dish", "4", [entry]), directions)
  link_texts([dish, recipe_text("Rice pudding", "1 l", ["1|c|Rice"])]).1
}

fn unlisted(food: Str, line: Int = 8) -> Text {
  "r:{line}: this direction measures \"{food}\", which isn't among the recipe's ingredients: list "
    + "it there"
}

test "a direction's food is reported just when its number and unit are in the columns" {
  number = "{" ".repeat(each(0..=4))}{each("Add", "Scant")} {each("2", "1/2")}"
  (gap, unit) = (each(" ", "  ", "   "), each("lb", "c", "T", "x"))
  mistakes = direction_mistakes("1|l|Water", "{number}{gap}{unit}{each(" ", "  ", ". ")}rice.")
  unit_start = number.size + gap.size + 1
  is_in_columns = number.size <= 7 and unit_start >= 9 and unit_start + unit.size - 1 <= 10
  expect mistakes == if is_in_columns { [unlisted("Rice")] } else { [] }
}

test "a direction is reported just when it measures a bought food that its recipe lacks" {
  (words, measured) = each(
    ("rice.", "Rice"),
    ("rIcE, washed.", "Rice"),
    ("rice and stir. Leave it", "Rice"),
    ("rice—washed.", "Rice"),
    ("of rice.", "Rice"),
    ("egg.", "Eggs"),
    ("pepper.", "Pepper"),
    ("pepper (green).", "Pepper, green"),
    ("pepper,\n  green.", "Pepper, green"),
    ("pepper,\n           -green.", "Pepper, green"),
    ("water.", ""),
    ("stock.", ""),
    ("rice\npudding.", ""),
    ("riced potato.", ""),
    ("to the rice.", ""),
  )

  (entry, listed) = each(
    ("1|c|RICE; washed", "Rice"),
    ("||Rice", "Rice"),
    ("1||Eggs", "Eggs"),
    ("1|g|Pepper", "Pepper"),
    ("1||Pepper, green", "Pepper, green"),
    ("1|l|Water; for the rice", ""),
    ("||Rice paper", ""),
    ("1|l|Rice pudding", ""),
  )

  expect direction_mistakes(entry, "{each("Scant 2 lb", "  Add 2 tb", "Add 2\tlb")} {words}")
    == if measured == "" or measured == listed { [] } else { [unlisted(measured)] }
}

test "only the opening of a paragraph is checked, which may follow a label" {
  (directions, line) = each(
    ("Boil it.\n\nScant 2 lb rice.", 10),
    ("-----TOP-----\nScant 2 lb rice.", 9),
    ("For the top:\nScant 2 lb rice.", 9),
    ("Scant 2 lb rice:\nwash it first.", 8),
    ("Scant 2 lb\nrice.", 8),
    ("Scant 2 fl oz rice.", 8),
    ("Scant ½ c rice.", 8),
  )

  expect direction_mistakes("1|l|Water", directions) == [unlisted("Rice", line)]
  expect direction_mistakes("1|l|Water", "Boil it.\n  Add 2 tb rice.") == []
}

test "a direction's food may be listed after it, and only matters if its recipe is used" {
  expect direction_mistakes("1|l|Water", "  Add 2 tb rice.\n\n      1 c  Rice") == []

  lacking = [with_directions(sauce("1 l")[0], "Scant 2 lb rice.")]
  expect need_of("2|c|Rice", lacking) == "2/5 of Rice"
  expect need_of("1|l|Sauce", lacking) == unlisted("Rice", 15)
}
