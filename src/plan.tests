import ./fraction { Fraction }
import ./helpers { day, measure, recipe_text, sources_of }

// Porridge takes 100 g of oats and 250 ml of milk a head, and there are 40 heads on days 1 to 9.
fn porridge(days: [Int], stores: Str, boats: [Int], milk: Str = "Milk,12 l,3,") -> Sources {
  sources_of(
    recipe_text("Porridge", "4", ["400|g|Oats", "1|l|Milk"]),
    "Oats,25 kg,forever,\n{milk}",
    days.map(on => "{day(on)},Breakfast,Porridge\n").join(""),
    List.filled_by(9, at => "{day(at + 1)},40\n").join(""),
    stores,
    boats.map(on => "{day(on)},Boat {on}\n").join(""),
  )
}

test "orders and pulls follow the boats" {
  plan = make(porridge([5, 2, 3], "Milk,8 l,2027-03-02", [4, 1, 8]))
  expect plan.orders.map(order => {
    order.lines.map(line => "{line.cases} {plan.foods.items[line.item].name}").join(", ")
  }) == ["1 Milk, 1 Oats", "1 Milk", ""]

  expect plan.services[0].pulls.map(pull => (pull.measure, pull.arrives, pull.use_by)) == [
    (measure("8 l"), none, day(2)),
    (measure("2 l"), day(1), day(4)),
    (measure("4 kg"), day(1), none),
  ]
}

test "every shortage is explained, and there's no plan" {
  expect make(porridge([6, 2, 5], "Oats,1 kg,forever\nMilk,99 l,2027-03-01", [
    2,
  ])) fails Refusal.shortages([
    "2027-03-02 Breakfast is short of Milk by 10 l: no boat comes before that day",
    "2027-03-02 Breakfast is short of Oats by 3 kg: no boat comes before that day",
    "2027-03-06 Breakfast is short of Milk by 10 l: it won't keep from the boat of 2027-03-02",
  ])
}

test "milk that's bought by weight needs a density" {
  expect make(porridge([2], "", [1], milk: "Milk,10 kg,3,")) fails :mistakes([_])
  expect "{make(porridge([2], "", [1], milk: "Milk,10 kg,3,1.03 g/ml")).orders[0].lines[0].cases}"
    == "2"
}

test "a shelf life that outlasts the calendar is forever" {
  plan = make(porridge([9], "", [1], milk: "Milk,1 l,9223372036854775807,"))
  expect plan.orders[0].lines[0].use_by is none
}

type Day = Int where 1 <= it <= 9
type Keeps = Int where 1 <= it <= 9

// This judges the finished plan by the test's own numbers, without the ledger.
test "each meal's milk is in date, adds up, and was ordered or in stores" (
  days: Set<Day>,
  boats: Set<Day>,
  stores: Map<Day, u8>,
  keeps: Keeps,
) {
  rows = stores.map((last, litres) => "Milk,{litres} l,{day(last)}\n").join("")
  sources = porridge(days.keys(), "Oats,99 kg,forever\n{rows}", boats.keys(), "Milk,7/3 l,{keeps},")
  plan = make(sources) catch refusal {
    expect refusal is :shortages(_)
    expect days.any(on => not boats.any(boat => boat < on <= boat + keeps))
    return
  }

  // The litres in each lot, by its arrival and use-by dates.
  var held = Map<(Date?, Date?), Fraction>(), taken = Map<(Date?, Date?), Fraction>()
  for last, litres in stores { held[(none, day(last))] = fraction.of(litres) }
  for order in plan.orders {
    for line in order.lines {
      expect line.use_by == day(order.boat.date.day + keeps)
      held[(order.boat.date, line.use_by)] = fraction.whole(line.cases).times(fraction.of(7, 3))
    }
  }

  expect plan.services.size == days.size
  for service in plan.services {
    var total = fraction.of(0)
    for pull in service.pulls.filter(pull => pull.measure.unit is :litre) {
      if pull.arrives is some(arrival) { expect arrival < service.meal.date }
      expect pull.use_by is some(expiry) and service.meal.date <= expiry
      total = total.plus(pull.measure.amount)
      edit so_far = taken.get_or_insert((pull.arrives, pull.use_by), fraction.of(0))
      so_far = so_far.plus(pull.measure.amount)
    }

    expect total == fraction.of(10)
  }

  for lot, litres in taken { expect not held[lot].is_less_than(litres) }
}
