import ./fraction { Fraction }
import ./helpers { day, measure, recipe_text, sources_of }

// Porridge takes 100 g of oats and 250 ml of milk a head, and there are 40 heads on days 1 to 9.
fn porridge(days: [Int], stores: Str, boats: [Int], milk: Str = "Milk,12 l,3,") -> Sources {
  sources_of(
    recipe_text("Porridge", "4", ["400|g|Oats", "1|l|Milk"]),
    "Oats,25 kg,forever,\n{milk}",
    days.map(on => "{day(on)},Breakfast,Porridge\n").join(""),
    List.filled_by(9, at => "{day(at + 1)},40\n").join(""),
    stores,
    boats.map(on => "{day(on)},Boat {on}\n").join(""),
  )
}

test "orders and pulls follow the boats" {
  plan = make(porridge([5, 2, 3], "Milk,8 l,2027-03-02", [4, 1, 8]), late: 0)
  expect plan.orders.map(order => {
    order.lines.map(line => "{line.cases} {plan.foods.items[line.item].name}").join(", ")
  }) == ["1 Milk, 1 Oats", "1 Milk", ""]

  expect plan.services[0].pulls.map(pull => (pull.measure, pull.arrives, pull.use_by)) == [
    (measure("8 l"), none, day(2)),
    (measure("2 l"), day(1), day(4)),
    (measure("4 kg"), day(1), none),
  ]
}

test "every shortage is explained, and there's no plan" {
  expect make(
    porridge([6, 2, 5], "Oats,1 kg,forever\nMilk,99 l,2027-03-01", [2]),
    late: 0,
  ) fails Refusal.shortages([
    "2027-03-02 Breakfast is short of Milk by 10 l: no boat comes before that day",
    "2027-03-02 Breakfast is short of Oats by 3 kg: no boat comes before that day",
    "2027-03-06 Breakfast is short of Milk by 10 l: it won't keep from the boat of 2027-03-02",
  ])
}

test "a shortage in the days after a boat's date names the last boat that may be late" {
  sources = porridge([1, 2, 3, 4, 5, 6, 7], "Oats,99 kg,forever", [1, 2], milk: "Milk,12 l,4,")
  expect make(sources, late: 3) fails Refusal.shortages([
    "2027-03-01 Breakfast is short of Milk by 10 l: no boat comes before that day",
    "2027-03-02 Breakfast is short of Milk by 10 l: the boat of 2027-03-01 may be late",
    "2027-03-03 Breakfast is short of Milk by 10 l: the boat of 2027-03-02 may be late",
    "2027-03-04 Breakfast is short of Milk by 10 l: the boat of 2027-03-02 may be late",
    "2027-03-07 Breakfast is short of Milk by 10 l: it won't keep from the boat of 2027-03-02",
  ])
}

// Moving the boat to day 3 would feed these meals, with milk that's off if it comes on day 1.
test "a boat that may be late may also be on time, so its food keeps no longer" {
  expect make(porridge([4, 5], "", [1]), late: 2) fails Refusal.shortages([
    "2027-03-05 Breakfast is short of Milk by 10 l: it won't keep from the boat of 2027-03-01",
  ])
  expect make(porridge([4], "", [1]), late: 2).orders[0].lines[0].use_by == day(4)
}

test "a boat may be late past the calendar's end" {
  sources = sources_of(
    recipe_text("Porridge", "4", ["400|g|Oats"]),
    "Oats,25 kg,forever,",
    "9999-12-31,Breakfast,Porridge",
    "9999-12-31,40",
    "",
    "9999-11-30,Skua\n9999-12-30,Tern",
  )

  expect make(sources, late: 30).orders.map(order => order.lines.size) == [1, 0]
}

test "milk that's bought by weight needs a density" {
  expect make(porridge([2], "", [1], milk: "Milk,10 kg,3,"), late: 0) fails :mistakes([_])
  expect "{make(porridge([2], "", [1], milk: "Milk,10 kg,3,1.03 g/ml"), late: 0).orders[0].lines[0].cases}"
    == "2"
}

test "a shelf life that outlasts the calendar is forever" {
  plan = make(porridge([9], "", [1], milk: "Milk,1 l,9223372036854775807,"), late: 0)
  expect plan.orders[0].lines[0].use_by is none
}

type Day = Int where 1 <= it <= 9
type Keeps = Int where 1 <= it <= 9
type Delay = Int where 0 <= it <= 3

// This judges the finished plan by the test's own numbers, without the ledger.
test "each meal's milk is in date, adds up, and was ordered or in stores" (
  days: Set<Day>,
  boats: Set<Day>,
  stores: Map<Day, u8>,
  keeps: Keeps,
  delay: Delay,
) {
  late = each(0, Int(delay))
  rows = stores.map((last, litres) => "Milk,{litres} l,{day(last)}\n").join("")
  sources =
    porridge(days.keys(), "Oats,99 kg,forever\n{rows}", boats.keys(), "Milk,2 1/3 l,{keeps},")
  plan = make(sources, late) catch refusal {
    expect refusal is :shortages(_)
    expect days.any(on => not boats.any(boat => boat + late < on <= boat + keeps))
    return
  }

  // The litres in each lot, by its arrival and use-by dates.
  var held = Map<(Date?, Date?), Fraction>(), taken = Map<(Date?, Date?), Fraction>()
  for last, litres in stores { held[(none, day(last))] = fraction.of(litres) }
  for order in plan.orders {
    for line in order.lines {
      expect line.use_by == day(order.boat.date.day + keeps)
      held[(order.boat.date, line.use_by)] = fraction.whole(line.cases).times(fraction.of(7, 3))
    }
  }

  expect plan.services.size == days.size
  for service in plan.services {
    var total = fraction.of(0)
    for pull in service.pulls.filter(pull => pull.measure.unit is :litre) {
      if pull.arrives is some(arrival) { expect day(arrival.day + late) < service.meal.date }
      expect pull.use_by is some(expiry) and service.meal.date <= expiry
      total = total.plus(pull.measure.amount)
      edit so_far = taken.get_or_insert((pull.arrives, pull.use_by), fraction.of(0))
      so_far = so_far.plus(pull.measure.amount)
    }

    expect total == fraction.of(10)
  }

  for lot, litres in taken { expect not held[lot].is_less_than(litres) }
}

// Plans a recipe with these lines for one, and lists its cases and what has no quantity. Returns
// none if a mistake is reported.
fn accounted_for(lines: Str) -> List<Text>? {
  sources = sources_of(
    "MMMMM----- Meal-Master\nTitle: Cake\nYield: 1\n\n{lines}\nMMMMM\n",
    "Butter,1 c,9,\nSugar,1 ts,9,\nEggs,1 ea,9,",
    "{day(2)},Tea,Cake",
    "{day(2)},1",
    "",
    "{day(1)},Skua",
  )

  plan = make(sources, late: 0) catch refusal {
    expect refusal is :mistakes([_, ..])
    return none
  }

  plan.orders[0].lines.map(line => "{line.cases} {plan.foods.items[line.item].name}")
    + plan.book.formulas[0].parts
      .filter(part => part.measure is none)
      .map(part => part.ingredient.text)
}

test "a second list that's out of its columns is reported" {
  expect accounted_for("      1 c  Butter; soft      1 c  Sugar") is none
  expect accounted_for("      1 c  Butter; soft and cut into bits      1 c  Sugar") is none
}

test "wherever a second list starts, it's either read or reported" {
  (entry, wanted) = each(
    ("      1 c  Sugar", "48 Sugar"),
    ("  1 1/2 ts Sugar", "2 Sugar"),
    ("      2    Eggs", "2 Eggs"),
    ("           Salt", "Salt"),
  )

  (above, first) = each(("", "      1 c  Butter; "), ("      1 c  Butter;\n", "           -"))
  for width in 1..=32 {
    text = first + "cut into bits, softened a little".first_bytes(width).trim_end()
    for start in text.size..=56 {
      found = accounted_for(above + text.pad_end(start) + entry)
      if start == 41 and text.size <= 40 { expect found is not none }
      if found is some(foods) { expect foods == ["1 Butter", wanted] }
    }
  }
}

test "wherever a line starts, it's either read or reported" {
  (entry, wanted) = each(
    (".5 c Sugar", "24 Sugar"),
    ("1 c  Sugar", "48 Sugar"),
    ("1 1/2 ts Sugar", "2 Sugar"),
    ("2    Eggs", "2 Eggs"),
  )

  above = each("", "\n", "\n  Melt it.\n\n", "\n  Melt it.\n", "\nTopping\n", "-----TOP-----\n")
  below = each("", "\n  Mix it.")
  for indent in 0..=56 {
    found = accounted_for("      1 c  Butter; soft\n{above}{" ".repeat(indent)}{entry}{below}")
    if found is some(foods) { expect foods == ["1 Butter", wanted] }
  }
}

test "a mistake in any one file means no plan" {
  var sources = porridge([2], "", [1])
  place = each("catalog:4", "menu:3", "crew:11", "boats:3", "stores:2", "menu:4")
  match place {
    "catalog:4" => sources.catalog.text += "\nSalt,lots,9,"
    "menu:3" => sources.menu.text += each(",Lunch,Porridge", "{day(2)},Lunch,Gruel")
    "crew:11" => sources.crew.text += "{day(2)},80"
    "boats:3" => sources.boats.text += "soon,Tern"
    "stores:2" => sources.stores.text += "Milk,some,forever"

    // This day has no head count.
    else => sources.menu.text += "\n{day(10)},Lunch,Porridge"
  }

  expect make(sources, late: 0) fails :mistakes([problem]) and problem.place.text() == place
}

test "a measured food isn't lost in a note, or passed as having no quantity" {
  line = each(
    "      1 c  Butter; soft 1 ts sugar",
    "      1 c  Butter; soft\n           -2 Eggs",
    "      1 c  Butter; soft\n           2 eggs",
  )

  expect accounted_for(line) is none
}

test "however an entry is written in another's columns, it's reported" {
  amount = each("2", "1/2", "1 1/2", ".5", "½", "1½", "1-2")
  entry =
    each(" eggs", " large Eggs", " ts sugar", " tsp. SUGAR", " cups of sugar", "g sugar, fine")
  before = each(
    "; ",
    ",",
    "; soft ",
    " (and ",
    "; soft\n           -",
    "; soft\n           -plus ",
    "\n           ",
    "\n\n              ",
  )

  expect accounted_for("      1 c  Butter{before}{amount}{entry}") is none
}

test "a quantity in the name's columns is reported, even for a food that isn't known" {
  expect accounted_for("      1 c  Butter\n           {each("2 shallots", "500g lard")}") is none
}

test "a note may give a size, a source or a substitute" {
  note = each(
    "; in 2 cm cubes",
    "; at 20 C, to coat 2 tins",
    " (about 2 eggs in size)",
    "; from 2 eggs",
    "; or 1 c sugar",
    "; plus 2 tb for the tin",
  )

  expect accounted_for("      1 c  Butter{note}") == ["1 Butter"]
}
