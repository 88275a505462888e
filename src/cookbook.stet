// Finds the recipes that a menu needs, and links each ingredient to a food or to another recipe.
import graph { Graph }
import ./catalog { Catalog, ItemId, name_key }
import ./directions
import ./fraction { Fraction }
import ./ingredients { Ingredient }
import ./names { Names }
import ./notes
import ./problems { Place, Problem }
import ./recipes { Recipe }
import ./schedule { Dish }
import ./units { Conversions, Measure }
import ./wording
import ./yields { Yield }

pub type FormulaId = index of Cookbook.formulas

// What one batch takes. A bought amount is in the unit of the item's case.
pub type Usage = bought(ItemId, amount: Fraction) | nested(FormulaId, batches: Fraction) | nothing

// `measure` is for one batch, in the recipe's own unit, and is none if the recipe gives no
// quantity.
pub data Part { ingredient: Ingredient, measure: Measure?, usage: Usage }

// A recipe that has no mistakes, with its ingredients linked.
pub data Formula { recipe: Recipe, makes: Yield, conversions: Conversions, parts: List<Part> = [] }
pub data Course { dish: Dish, formula: FormulaId, batches_per_head: Fraction }

// In `order`, each formula comes after those that it uses.
pub data Cookbook {
  formulas: List<Formula> = [],
  order: List<FormulaId> = [],
  courses: List<Course> = [],
}

// A part has a measure just when its ingredient has a quantity, and keeps one that's written out.
spec fn Part.is_as_written(self) -> Bool {
  (@measure is none) == (@ingredient.quantity is :unmeasured)
    and if @ingredient.quantity is :measured(written) { @measure == written } else { true }
}

// A bought amount is exactly the recipe's measure, by that food's own conversions.
spec fn Part.is_exact(self, foods: Catalog) -> Bool {
  @is_as_written()
    and if @usage is :bought(id, amount) {
      foods.items.get(Int(id)) is some(food)
        and food.sourcing is :bought(case)
        and @measure is some(measure)
        and (if @ingredient.quantity is :bare(count) {
          measure == Measure { amount: count, unit: :piece }
        } else {
          true
        })
        and food.conversions.is_same_amount(measure, amount, case.unit)
    } else {
      true
    }
}

spec fn are_parts_of(parts: [Part], listed: [Ingredient], foods: Catalog) -> Bool {
  parts.size == listed.size
    and every at, part in parts { part.ingredient == listed[at] and part.is_exact(foods) }
}

// Says whether no recipe in the book has a mistake, and each of their ingredients has its part.
pub spec fn Cookbook.is_complete(self, foods: Catalog) -> Bool {
  every formula in @formulas { formula.is_complete(foods) }
}

type Linker {
  names: read Names,
  book: Cookbook = Cookbook {},

  // An entry is none once its recipe's mistakes have been reported.
  ids: Map<Text, FormulaId?> = Map(),
  mistakes: List<Problem> = [],
}

// A recipe is only left out after a mistake has been reported.
spec fn Linker.is_candid(self) -> Bool {
  not @mistakes.is_empty() or every _, id in @ids { id is not none }
}

// Says whether the only changes to the formulas and mistakes are new ones, and those formulas have
// no mistakes and no parts yet.
spec fn Linker.grew_from(self, was: Linker) -> Bool {
  (now, before) = (@book.formulas, was.book.formulas)
  identical(@names, was.names)
    and (if was.is_candid() { @is_candid() } else { true })
    and was.mistakes.size <= @mistakes.size
    and before.size <= now.size
    and every at, formula in now {
      if at < before.size { identical(formula, before[at]) } else { formula.is_fresh() }
    }
}

spec fn Formula.is_fresh(self) -> Bool { @recipe.mistakes.is_empty() and @parts.is_empty() }

spec fn Formula.is_complete(self, foods: Catalog) -> Bool {
  @recipe.mistakes.is_empty() and are_parts_of(@parts, @recipe.ingredients, foods)
}

pub fn link(menu: [Dish], all: [Recipe], foods: Catalog, edit mistakes: List<Problem>) -> Cookbook {
  // No dish or ingredient is left out unless a mistake is reported.
  claim if mistakes.is_empty() {
    result.courses.map(course => course.dish) == menu and result.is_complete(foods)
  }

  // Earlier mistakes are kept.
  claim (old mistakes).is_prefix_of(mistakes)

  names = Names(foods, all)
  var linker = Linker { names }
  for at, dish in menu {
    invariant if linker.mistakes.is_empty() {
      linker.book.courses.map(course => course.dish) == menu[..at]
    }

    linker.add_course(dish) catch problem { linker.mistakes.push(problem) }
  }

  // Linking a formula adds those that it uses to the end of the list.
  var done = 0
  while done < linker.book.formulas.size {
    invariant if linker.mistakes.is_empty() {
      linker.book.courses.map(course => course.dish) == menu
        and every at, formula in linker.book.formulas {
          if at < done { formula.is_complete(foods) } else { formula.is_fresh() }
        }
    }

    linker.link_parts(FormulaId.at(linker.book.formulas, done))
    linker.mistakes.append(directions.unlisted_foods(linker.book.formulas[done].recipe, names))
    done += 1
  }

  linker.book.put_in_order() catch problem { linker.mistakes.push(problem) }
  mistakes.append(linker.mistakes)
  linker.book
}

fn Linker.add_course(edit self, dish: Dish) {
  formula = @formula_for(dish.recipe, dish.place) else return
  batches_per_head = @book.formulas[formula].batches_for(dish.per_head, dish.place)
  @book.courses.push(Course { dish, formula, batches_per_head })
}

// Returns none for a recipe that has mistakes, which are reported the first time.
fn Linker.formula_for(edit self, title: Str, used_at: Place) -> FormulaId? {
  claim @grew_from(old self) and @book.courses == old @book.courses
  claim if succeeds and result is none and (old self).is_candid() { not @mistakes.is_empty() }

  key = @names.recipe_key(title)
  if @ids.get(key) is some(known) { return known }
  namesakes = @names.recipes_with(key)
  recipe = namesakes.first() else fail used_at.problem("there's no recipe called \"{title}\"")
  var faults = copy recipe.mistakes
  for other in namesakes[1..] { faults.push(clash(recipe, other)) }

  var id: FormulaId? = none
  if faults.is_empty() {
    makes = recipe.makes else panic("a recipe with no mistakes has a yield")
    @book.formulas.push(Formula { recipe, makes, conversions: @names.recipe_conversions(title) })
    id = FormulaId.at(@book.formulas, @book.formulas.size - 1)
  }

  @mistakes.append(faults)
  @ids[key] = id
  id
}

fn clash(first: Recipe, other: Recipe) -> Problem {
  at = first.place.text()
  if name_key(other.title) == name_key(first.title) {
    other.place.problem("\"{other.title}\" is also the title at {at}")
  } else {
    other.place.problem(
      "the catalog says that \"{other.title}\" is the same recipe as \"{first.title}\" at {at}"
    )
  }
}

fn Linker.link_parts(edit self, id: FormulaId) {
  spec before = (old self).book.formulas
  proved require @is_candid() and Int(id) < @book.formulas.size
  claim identical(@names, old @names) and @is_candid() and @book.courses == old @book.courses
  claim (old @mistakes).size <= @mistakes.size and before.size <= @book.formulas.size
  claim every at, formula in @book.formulas {
    if at >= before.size {
      formula.is_fresh()
    } else {
      at == Int(id) or identical(formula, before[at])
    }
  }

  claim if @mistakes.is_empty() and before[id].is_fresh() {
    @book.formulas[id].is_complete(@names.foods)
  }

  makes = @book.formulas[id].makes
  for done, ingredient in copy @book.formulas[id].recipe.ingredients {
    invariant identical(@names, old @names) and @is_candid() and @book.courses == old @book.courses

    invariant if @mistakes.is_empty() and before[id].is_fresh() {
      are_parts_of(@book.formulas[id].parts, before[id].recipe.ingredients[..done], @names.foods)
    }

    part = @link_part(ingredient, makes) catch problem {
      @mistakes.push(problem)
      continue
    }

    if part is some(linked) { @book.formulas[id].parts.push(linked) }
  }
}

// Returns none if the ingredient is a recipe that has mistakes.
fn Linker.link_part(edit self, ingredient: Ingredient, makes: Yield) -> Part? {
  claim @grew_from(old self) and @book.courses == old @book.courses
  claim if succeeds {
    if result is some(part) {
      part.ingredient == ingredient and part.is_exact(@names.foods)
    } else {
      not (old self).is_candid() or not @mistakes.is_empty()
    }
  }

  // What has a quantity is only left unordered if it names a food that's on tap.
  claim if succeeds
      and result is some(part)
      and part.usage is :nothing
      and part.measure is not none {
    @names.meaning_of(ingredient.text).0 is some(:food(id))
      and @names.foods.items[id].sourcing is :on_tap
  }

  // A number with no unit is that share of one batch at most, unless the yield counts pieces.
  claim if succeeds
      and ingredient.quantity is :bare(number)
      and result is some(part)
      and part.usage is :nested(id, batches)
      and @book.formulas.get(Int(id))?.makes.unit.dimension != :count {
    batches.top() <= batches.bottom() and batches.equals(number.top(), number.bottom())
  }

  (meaning, note) = @names.meaning_of(ingredient.text)
  notes.check_for_ingredient(ingredient, note, @names)
  if meaning is not none { notes.check_for_other_name(ingredient, note, @names) }
  match meaning {
    some(:recipe(title)) => {
      id = try @formula_for(title, ingredient.place)
      nested_part(ingredient, makes, title, id, @book.formulas[id])
    }
    some(:food(id)) => food_part(ingredient, makes, id, @names.foods)
    none => unknown_part(ingredient)
  }
}

// `nested` is the formula with this id, which the ingredient calls `title`.
fn nested_part(
  ingredient: Ingredient,
  makes: Yield,
  title: Str,
  id: FormulaId,
  nested: Formula,
) -> Part {
  claim if succeeds { result.ingredient == ingredient and result.is_as_written() }
  claim if succeeds {
    result.usage is :nested(inner, batches)
      and inner == id
      and if ingredient.quantity is :bare(number) and nested.makes.unit.dimension is not :count {
        batches.top() <= batches.bottom() and batches.equals(number.top(), number.bottom())
      } else {
        true
      }
  }

  place = ingredient.place
  if ingredient.quantity is :bare(number)
      and nested.makes.unit.dimension is not :count
      and fraction.of(1).is_less_than(number) {
    fail place.problem(
      "can't tell how much of \"{nested.recipe.title}\" this is: give the line a unit, or the "
        + "recipe a yield in pieces"
    )
  }

  measure = measure_of(ingredient, makes, nested.makes)
    else fail place.problem("\"{title}\" is a recipe, so it needs a quantity")
  batches = nested.batches_for(measure, place)
  proof if ingredient.quantity is :bare(number) and nested.makes.unit.dimension is not :count {
    fraction.cancels(number, nested.makes.amount, measure.amount, batches)
  }

  Part { ingredient, measure, usage: :nested(id, batches) }
}

fn food_part(ingredient: Ingredient, makes: Yield, id: ItemId, foods: Catalog) -> Part {
  claim if succeeds { result.ingredient == ingredient and result.is_exact(foods) }
  claim if succeeds {
    result.usage is :bought(_, _)
      or (result.usage is :nothing
        and (result.measure is none or foods.items[id].sourcing is not :bought(_)))
  }

  (item, measure) = (foods.items[id], measure_of(ingredient, makes, none))
  usage: Usage = if item.sourcing is :bought(case) and measure is some(measured) {
    :bought(id, catalog.convert(ingredient.place, item.name, item.conversions, measured, case.unit))
  } else {
    :nothing
  }

  Part { ingredient, measure, usage }
}

// A name that isn't known is only allowed on a line with no quantity, such as "Salt to taste".
fn unknown_part(ingredient: Ingredient) -> Part {
  (place, text) = (ingredient.place, ingredient.text)
  if ingredient.quantity is not :unmeasured {
    fail place.problem("\"{text}\" isn't in the catalog, and isn't a recipe")
  }

  if wording.opens_with_number(text) {
    fail place.problem("the quantity in \"{text}\" has to be in columns 1-7")
  }

  Part { ingredient, measure: none, usage: :nothing }
}

// Returns how much one batch takes. `nested` is the ingredient's own yield, if it's a recipe.
fn measure_of(ingredient: Ingredient, makes: Yield, nested: Yield?) -> Measure? {
  match ingredient.quantity {
    :unmeasured => none
    :measured(measure) => measure
    :bare(number) => if nested is some(batch) and batch.unit.dimension is not :count {
      Measure { amount: number.times(batch.amount), unit: batch.unit }
    } else {
      Measure { amount: number, unit: :piece }
    }
    :per_serving(number) => {
      if makes.unit is not :serving {
        fail ingredient.place.problem(
          "x means per serving, but this recipe's yield isn't in servings"
        )
      }

      unit: units.Unit = if nested?.unit == :serving { :serving } else { :piece }
      Measure { amount: number.times(makes.amount), unit }
    }
  }
}

fn Formula.batches_for(self, measure: Measure, place: Place) -> Fraction {
  // In the yield's own unit, the batches are the measure over the yield.
  claim if succeeds and measure.unit == @makes.unit {
    result.equals(
      measure.amount.top() * @makes.amount.bottom(),
      measure.amount.bottom() * @makes.amount.top(),
    )
  }

  amount = catalog.convert(place, @recipe.title, @conversions, measure, @makes.unit)
  proof if measure.unit == @makes.unit { units.same_unit(@conversions, measure, amount) }
  amount.over(@makes.amount)
}

fn Cookbook.put_in_order(edit self) {
  links = Graph.of(@formulas, (edit edges, formula) => {
    for part in formula.parts {
      if part.usage is :nested(id, _) { edges.add(Int(id)) }
    }
  })

  order = links.reverse_toposort() catch cycle {
    ring = cycle.nodes.map(node => @formulas[FormulaId.at(@formulas, node)].recipe)
    path = ring.map(recipe => recipe.title).join(" -> ")
    fail ring[0].place.problem("a recipe can't contain itself: {path} -> {ring[0].title}")
  }

  @order = order.map(node => FormulaId.at(@formulas, node))
}
