// Scales each meal to the day's crew, and expands its nested recipes.
import time { Date }
import ./catalog { ItemId, name_key }
import ./cookbook { Cookbook, Course, FormulaId }
import ./fraction { Fraction }
import ./problems { Problem }

// `batches` is all that's made for the meal, and `served` is how much of it is a dish of its own.
pub data Preparation { formula: FormulaId, batches: Fraction, served: Fraction }

// Each preparation comes after those that go into it. A need is in the unit of its item's case.
pub data Meal {
  date: Date,
  name: Text,
  heads: u64,
  preparations: List<Preparation>,
  needs: Map<ItemId, Fraction>,
}

// Returns the meals by date. Those of one day are in the order that the menu first names them.
pub fn scale(book: Cookbook, crew: Map<Date, u64>, edit mistakes: List<Problem>) -> List<Meal> {
  claim result.map(meal => meal.date).is_sorted()
  claim (old mistakes).is_prefix_of(mistakes)

  var meals = List<Meal>(), uncounted = Set<Date>()
  for _, courses in book.courses.group_by(
    course => (course.dish.date, name_key(course.dish.meal))
  ) {
    dish = courses[0].dish
    if crew.get(dish.date) is some(heads) {
      meals.push(expand(book, courses, heads))
    } else if uncounted.add(dish.date) {
      mistakes.push(dish.place.problem("there's no head count for {dish.date}"))
    }
  }

  meals.sort_by(meal => meal.date)
  meals
}

// A recipe is visited once, after all that use it, however many ways lead to it.
fn expand(book: Cookbook, courses: [Course], heads: u64) -> Meal {
  require not courses.is_empty()

  var served = Map<FormulaId, Fraction>()
  for course in courses {
    add(edit served, course.formula, course.batches_per_head.times(fraction.of(heads)))
  }

  var totals = copy served, preparations = List<Preparation>(), needs = Map<ItemId, Fraction>()
  for formula in reverse book.order {
    batches = totals.get(formula) else continue
    preparations.push(Preparation {
      formula,
      batches,
      served: served.get(formula) else fraction.of(0),
    })

    for part in book.formulas[formula].parts {
      match part.usage {
        :bought(item, amount) => add(edit needs, item, amount.times(batches))
        :nested(inner, share) => add(edit totals, inner, share.times(batches))
        :nothing => {}
      }
    }
  }

  preparations.reverse()
  Meal { date: courses[0].dish.date, name: courses[0].dish.meal, heads, preparations, needs }
}

fn add<K: Key + Copy + Owned>(edit totals: Map<K, Fraction>, key: K, amount: Fraction) {
  if amount.is_zero() { return }
  edit total = totals.get_or_insert(key, fraction.of(0))
  total = total.plus(amount)
}
