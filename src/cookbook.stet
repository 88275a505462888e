// Finds the recipes that a menu needs, and links each ingredient to a food or to another recipe.
import graph { Graph }
import ./catalog { Catalog, ItemId, name_key }
import ./fraction { Fraction }
import ./ingredients { Ingredient }
import ./problems { Place, Problem }
import ./recipes { Recipe, Yield }
import ./schedule { Dish }
import ./units { Conversions, Measure }

pub type FormulaId = index of Cookbook.formulas

// What one batch takes. A bought amount is in the unit of the item's case.
pub type Need = bought(ItemId, amount: Fraction) | nested(FormulaId, batches: Fraction) | nothing

// `measure` is for one batch, in the recipe's own unit, and is none if the recipe gives no
// quantity.
pub data Part { ingredient: Ingredient, measure: Measure?, need: Need }

// A recipe that has no mistakes, with its ingredients linked.
pub data Formula { recipe: Recipe, makes: Yield, conversions: Conversions, parts: List<Part> = [] }
pub data Course { dish: Dish, formula: FormulaId, batches_per_head: Fraction }

// In `order`, each formula comes after those that it uses.
pub data Cookbook {
  formulas: List<Formula> = [],
  order: List<FormulaId> = [],
  courses: List<Course> = [],
}

type Linker {
  foods: read Catalog,
  by_title: Map<Text, List<Recipe>>,
  book: Cookbook = Cookbook {},

  // An entry is none once its recipe's mistakes have been reported.
  ids: Map<Text, FormulaId?> = Map(),
  mistakes: List<Problem> = [],
}

type Meaning = food(ItemId) | recipe(title: Text)

pub fn link(menu: [Dish], all: [Recipe], foods: Catalog, edit mistakes: List<Problem>) -> Cookbook {
  var linker = Linker { foods, by_title: all.group_by(recipe => name_key(recipe.title)) }
  for dish in menu {
    linker.add_course(dish) catch problem { linker.mistakes.push(problem) }
  }

  // Linking a formula adds those that it uses to the end of the list.
  var done = 0
  while done < linker.book.formulas.size {
    linker.link_parts(FormulaId.at(linker.book.formulas, done))
    done += 1
  }

  linker.book.put_in_order() catch problem { linker.mistakes.push(problem) }
  mistakes.append(linker.mistakes)
  linker.book
}

fn Linker.add_course(edit self, dish: Dish) {
  formula = @formula_for(dish.recipe, dish.place) else return
  batches_per_head = @book.formulas[formula].batches_for(dish.per_head, dish.place)
  @book.courses.push(Course { dish, formula, batches_per_head })
}

// Returns none for a recipe that has mistakes, which are reported the first time.
fn Linker.formula_for(edit self, title: Str, used_at: Place) -> FormulaId? {
  key = name_key(title)
  if @ids.get(key) is some(known) { return known }
  namesakes = @by_title.get(key) else fail used_at.problem("there's no recipe called \"{title}\"")
  recipe = namesakes[0]
  var faults = copy recipe.mistakes
  for other in namesakes[1..] {
    faults.push(other.place.problem("\"{title}\" is also the title at {recipe.place.text()}"))
  }

  var id: FormulaId? = none
  if faults.is_empty() {
    makes = recipe.makes else panic("a recipe with no mistakes has a yield")
    @book.formulas.push(Formula { recipe, makes, conversions: @conversions_for(title) })
    id = FormulaId.at(@book.formulas, @book.formulas.size - 1)
  }

  @mistakes.append(faults)
  @ids[key] = id
  id
}

// The density of raw rice doesn't apply to a recipe that's called Rice.
fn Linker.conversions_for(self, title: Str) -> Conversions {
  id = @foods.find(title) else return Conversions {}
  if @foods.items[id].supply is :made { @foods.items[id].conversions } else { Conversions {} }
}

fn Linker.link_parts(edit self, id: FormulaId) {
  makes = @book.formulas[id].makes
  for ingredient in copy @book.formulas[id].recipe.ingredients {
    part = @link_part(ingredient, makes) catch problem {
      @mistakes.push(problem)
      continue
    }

    if part is some(linked) { @book.formulas[id].parts.push(linked) }
  }
}

// Returns none if the ingredient is a recipe that has mistakes.
fn Linker.link_part(edit self, ingredient: Ingredient, makes: Yield) -> Part? {
  place = ingredient.place
  (meaning, note) = @meaning_of(ingredient.text)
  if ingredients.hides_ingredient(note) {
    fail place.problem(
      "\"{ingredient.text}\" seems to hold another ingredient: give each its own line, or start a "
        + "second list in column 42"
    )
  }

  match meaning {
    some(:recipe(title)) => {
      id = try @formula_for(title, place)
      nested = @book.formulas[id]
      measure = measure_of(ingredient, makes, nested.makes)
        else fail place.problem("\"{title}\" is a recipe, so it needs a quantity")
      Part { ingredient, measure, need: :nested(id, nested.batches_for(measure, place)) }
    }
    some(:food(id)) => {
      (item, measure) = (@foods.items[id], measure_of(ingredient, makes, none))
      need: Need = if item.supply is :bought(case) and measure is some(measured) {
        :bought(id, catalog.convert(place, item.name, item.conversions, measured, case.unit))
      } else {
        :nothing
      }

      Part { ingredient, measure, need }
    }
    none if ingredient.quantity is :unmeasured => Part { ingredient, measure: none, need: :nothing }
    none => fail place.problem("\"{ingredient.text}\" isn't in the catalog, and isn't a recipe")
  }
}

// A note may follow the name, as in "Pepper, black; ground", so the longest known name wins. Also
// returns the text that isn't part of a known name.
fn Linker.meaning_of(self, text: Str) -> (Meaning?, Str) {
  for end in reverse 1..=text.size {
    if end < text.size and text[end] is not ',' | ';' | '(' { continue }
    if @named(text[..end].trim()) is some(meaning) { return (meaning, text[end..]) }
  }

  (none, text)
}

fn Linker.named(self, name: Str) -> Meaning? {
  if @foods.find(name) is some(id) {
    return if @foods.items[id].supply is :made { :recipe(@foods.items[id].name) } else { :food(id) }
  }

  if not name.is_empty() and @by_title.has(name_key(name)) { :recipe(name) } else { none }
}

// Returns how much one batch takes. `nested` is the ingredient's own yield, if it's a recipe.
fn measure_of(ingredient: Ingredient, makes: Yield, nested: Yield?) -> Measure? {
  match ingredient.quantity {
    :unmeasured => none
    :measured(measure) => measure
    :bare(number) => if nested is some(batch) and batch.unit.dimension is not :count {
      Measure { amount: number.times(batch.amount), unit: batch.unit }
    } else {
      Measure { amount: number, unit: :piece }
    }
    :per_serving(number) => {
      if makes.unit is not :serving {
        fail ingredient.place.problem(
          "x means per serving, but this recipe's yield isn't in servings"
        )
      }

      unit: units.Unit = if nested?.unit == :serving { :serving } else { :piece }
      Measure { amount: number.times(makes.amount), unit }
    }
  }
}

fn Formula.batches_for(self, measure: Measure, place: Place) -> Fraction {
  catalog.convert(place, @recipe.title, @conversions, measure, @makes.unit).over(@makes.amount)
}

fn Cookbook.put_in_order(edit self) {
  links = Graph.of(@formulas, (edit edges, formula) => {
    for part in formula.parts {
      if part.need is :nested(id, _) { edges.add(Int(id)) }
    }
  })

  order = links.reverse_toposort() catch cycle {
    ring = cycle.nodes.map(node => @formulas[FormulaId.at(@formulas, node)].recipe)
    path = ring.map(recipe => recipe.title).join(" -> ")
    fail ring[0].place.problem("a recipe can't contain itself: {path} -> {ring[0].title}")
  }

  @order = order.map(node => FormulaId.at(@formulas, node))
}
