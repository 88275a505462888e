// Checks a recipe's directions for food that's missing from its ingredients.
import ./names { Meaning, Names }
import ./paragraphs { MeasuredDirection }
import ./problems { Problem }
import ./recipes { Recipe }
import ./wording

// Nothing in a direction is ordered, so one that opens like an entry of a bought food is a mistake,
// unless the recipe lists that food too.
pub fn unlisted_foods(recipe: Recipe, names: Names) -> List<Problem> {
  if recipe.measured_directions.is_empty() { return [] }
  listed = recipe.ingredients.filter_map(ingredient => names.meaning_of(ingredient.text).0)
  recipe.measured_directions.filter_map(direction => {
    :food(id) = try what_is_measured(direction, names) else return none
    food = names.foods.items[id]
    if food.sourcing is not :bought(_) or listed.has(:food(id)) { return none }
    direction.place.problem(
      "this direction measures \"{food.name}\", which isn't among the recipe's ingredients: list it "
        + "there"
    )
  })
}

fn what_is_measured(direction: MeasuredDirection, names: Names) -> Meaning? {
  text = wording.with_plain_dashes(direction.words)
  wording.name_starts(text).filter_map(rest => names.longest_in(rest)?.0).first()
}
