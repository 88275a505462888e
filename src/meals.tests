import ./helpers { catalog_of, day, menu_of, recipe_text }
import ./recipes

// The only food is flour, by the gram.
fn scale_texts(
  texts: [Text],
  menu: Str,
  crew: [(Date, u64)],
) -> (Cookbook, List<Meal>, List<Text>) {
  var mistakes = List<Problem>()
  all = recipes.read_file("r", texts.join(""))
  book = cookbook.link(menu_of(menu), all, catalog_of("Flour,1 g,9,,,"), edit mistakes)
  meals = scale(book, Map.of_pairs(crew), edit mistakes)
  (book, meals, mistakes.map(problem => problem.text()))
}

test "a recipe that's served and also used is made once, before its users" {
  (book, meals, _) = scale_texts(
    [
      recipe_text("Pie", "6", ["1||Gravy", "100|g|Flour"]),
      recipe_text("Gravy", "3", ["10|g|Flour"]),
    ],
    "2027-03-01,Lunch,Pie,\n2027-03-01,LUNCH,Gravy,1/2",
    [(day(1), 10)],
  )

  expect meals.size == 1
  expect meals[0].preparations.map(
    made => (book.formulas[made.formula].recipe.title, made.batches, made.served)
  )
    == [
      ("Gravy", fraction.of(10, 3), fraction.of(5, 3)),
      ("Pie", fraction.of(5, 3), fraction.of(5, 3)),
    ]
  expect meals[0].needs.values() == [fraction.of(200)]
}

test "each day has its own crew, and needs one" {
  (_, meals, mistakes) = scale_texts(
    [recipe_text("Roll", "1", ["1|g|Flour"])],
    ["03,Tea", "01,Tea", "01,Supper", "02,Tea", "02,Supper"]
      .map(row => "2027-03-{row},Roll,\n")
      .join(""),
    [(day(1), 7), (day(3), 0)],
  )

  expect meals.map(meal => (meal.date.day, meal.name, meal.needs.values()))
    == [(1, "Tea", [fraction.of(7)]), (1, "Supper", [fraction.of(7)]), (3, "Tea", [])]
  expect mistakes == ["menu:5: there's no head count for 2027-03-02"]
}

test "deep nesting with many ways down is quick and exact" {
  var texts = List.filled_by(500, level => {
    recipe_text("R{level}", "1", ["1/3||R{level + 1}", "2/3||R{level + 1}"])
  })

  texts.push(recipe_text("R500", "1", ["1|g|Flour"]))
  (_, meals, _) = scale_texts(texts, "2027-03-01,Tea,R0,", [(day(1), 3)])
  expect meals[0].needs.values() == [fraction.of(3)]
}

// Recipe `level` makes `litres`, from some flour and some of the recipes after it.
type Small = Int where 1 <= it <= 9
data Sketch { litres: Small, grams: Small, nested: List<(u8, Small)> }
type Sketches = List<Sketch> where 1 <= it.size <= 5

fn nested_in(sketches: [Sketch], level: Size) -> List<(Int, Int)> {
  later = sketches.size - level - 1
  if later == 0 { return [] }
  sketches[level].nested.first_items(3)
    .map(((pick, litres)) => (level + 1 + Int(pick) % later, litres))
}

fn grams_per_litre(sketches: [Sketch], level: Size) -> Fraction {
  var grams = fraction.of(u64(sketches[level].grams))
  for (inner, litres) in nested_in(sketches, level) {
    grams = grams.plus(grams_per_litre(sketches, inner).times(fraction.of(u64(litres))))
  }

  grams.over(fraction.of(u64(sketches[level].litres)))
}

test "expanding matches following every path" (sketches: Sketches, heads: Small) {
  texts = List.filled_by(sketches.size, level => {
    nested = nested_in(sketches, level).map(((inner, litres)) => "{litres}|l|R{inner}")
    entries: List<Text> = ["{sketches[level].grams}|g|Flour"] + nested
    recipe_text("R{level}", "{sketches[level].litres} l", entries.map(entry => entry[..]))
  })

  (_, meals, _) = scale_texts(texts, "2027-03-01,Tea,R0,1 l", [(day(1), u64(heads))])
  expect meals[0].needs.values() == [grams_per_litre(sketches, 0).times(fraction.of(u64(heads)))]
}
