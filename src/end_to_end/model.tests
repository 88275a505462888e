// Plans generated galleys, and compares the saved files with a plain model.
import csv
import time { Date }
import server/scenarios { CommandResult, read_file, run_command, write_file }
import ../fraction
import ../helpers { day, recipe_text }
import ../main { with_machine }
import ./galleys { read_order, write_table }

// A small galley whose foods are counted in pieces. Each recipe serves two, so the model counts in
// halves. Recipe R0 may use R1 and R2, and R1 may use R2.
type Day = Int where 2 <= it <= 6
type Few = Int where 0 <= it <= 3
type Some = Int where 1 <= it <= 9
type Pick = Int where 0 <= it <= 2
type Sitting = lunch | supper
data Food { case: Some, keeps: Some }
data Dish { foods: [Few; 3], nested: [Few; 3] }
type Menu = List<(Day, Sitting, Pick)> where 1 <= it.size <= 8
type Stores = List<(Pick, Some, Day)> where it.size <= 4

data Galley {
  foods: [Food; 3],
  dishes: [Dish; 3],
  menu: Menu,
  heads: [Some; 7],
  stores: Stores,
  boats: Set<Day>,
}

// There's always a boat on day 1, or few menus could be met.
fn Galley.boat_days(self) -> List<Int> { [1] + @boats.keys().map(on => Int(on)) }

fn Galley.write(self) {
  for at, dish in @dishes {
    var entries = List.filled_by(3, food => "{dish.foods[food]}||F{food}; fresh")
    for inner in at + 1..3 {
      // Both recipes serve two, so a serving per serving is a batch per batch.
      unit = if dish.nested[inner] > 1 { "x" } else { "" }
      if dish.nested[inner] > 0 { entries.push("{dish.nested[inner]}|{unit}|R{inner}") }
    }

    write_file("in/recipes/{at}.mmf", recipe_text("R{at}", "2", entries.map(entry => entry[..])))
  }

  write_table(
    "catalog",
    "ingredient,case,keeps",
    List.filled_by(3, at => "F{at},{@foods[at].case} ea,{@foods[at].keeps}"),
  )
  write_table(
    "menu",
    "date,meal,recipe",
    @menu.map(((on, sitting, dish)) => "{day(on)},{sitting.name},R{dish}"),
  )
  write_table("crew", "date,heads", List.filled_by(7, on => "{day(on)},{@heads[on]}"))
  write_table(
    "stores",
    "ingredient,amount,use_by",
    @stores.map(((food, count, last)) => "F{food},{count} ea,{day(last)}"),
  )
  write_table("boats", "date,boat", @boat_days().map(on => "{day(on)},Boat {on}"))
}

fn Galley.per_batch(self, dish: Int, food: Int) -> Int {
  var count = Int(@dishes[dish].foods[food])
  for inner in dish + 1..3 {
    count += @dishes[dish].nested[inner] * @per_batch(inner, food)
  }

  count
}

fn Galley.halves_needed(self, on: Int, sitting: Sitting, food: Int) -> Int {
  @menu
    .filter(row => row.0 == on and row.1 == sitting)
    .sum(row => @per_batch(row.2, food) * @heads[on])
}

// A row of a sheet's "Take out" list. `boat` is none for the stores.
data Taken { on: Int, sitting: Sitting, food: Int, halves: Int, boat: Int?, use_by: Int }

fn day_of(date: Str) -> Int {
  (Date.parse(date.trim_suffix(",")) else panic("it's a date")).day
}

fn read_sheet(on: Int) -> List<Taken> {
  var rows = List<Taken>(), sitting = Sitting.lunch
  sheet = read_file("out/kitchen-{day(on)}.txt") else return rows
  for line in sheet.lines() {
    sitting = Sitting.from_name(line) else sitting
    (amount, some(rest)) = line.cut_text(" ea ") else continue
    words = rest.words().list()
    if words is not [_, "from", ..] { continue }
    halves = fraction.parse(amount)?.times(fraction.of(2)) else panic("it's an exact amount")
    expect halves.denominator.to_u64() == 1
    rows.push(Taken {
      on,
      sitting,
      food: words[0][1..].to_int() else panic("it's a food"),
      halves: Int(halves.numerator.to_u64() else panic("it's small")),
      boat: if words[2] == "boat" { day_of(words[4]) } else { none },
      use_by: day_of(words[words.size - 1]),
    })
  }

  rows
}

fn run_late(late: Int) -> CommandResult {
  run_command(if late == 0 { "in out" } else { "--late {late} in out" })
}

// This covers what the claims on a Plan don't: reading, scaling and the files that are written.
test "the saved sheets and orders feed the menu" (galley: Galley) with scenarios {
  with_machine(() => {
    galley.write()
    late = each(0, 1)
    exit_code = run_late(late).exit_code
    if exit_code != 0 {
      expect exit_code == 1 and galley.menu.any(((on, _, dish)) => {
        [0, 1, 2].any(food => {
          galley.per_batch(dish, food) > 0
            and not galley.boat_days()
              .any(boat => boat + late < on <= boat + galley.foods[food].keeps)
        })
      })

      return
    }

    taken = [2, 3, 4, 5, 6].flat_map(read_sheet)
    for row in taken {
      expect (row.boat else 0) < row.on <= row.use_by
      if row.boat is some(boat) {
        expect boat + late < row.on
        expect galley.boat_days().has(boat) and row.use_by == boat + galley.foods[row.food].keeps
      }
    }

    for food in 0..3 {
      own = taken.filter(row => row.food == food)
      for on in 2..=6 {
        for sitting in Sitting.all {
          expect own.filter(row => row.on == on and row.sitting == sitting).sum(row => row.halves)
            == galley.halves_needed(on, sitting, food)
        }

        expect own.filter(row => row.boat is none and row.use_by == on).sum(row => row.halves)
          <= 2 * galley.stores
            .filter(stock => stock.0 == food and stock.2 == on)
            .sum(stock => Int(stock.1))
      }
    }

    for boat in galley.boat_days() {
      var lines: List<Text> = ["date|boat|ingredient|cases|case|use_by"]
      for at, food in galley.foods {
        cases = taken
          .filter(row => row.food == at and row.boat == boat)
          .sum(row => row.halves)
          .ceil_div(2 * food.case)
        if cases > 0 {
          lines.push(
            "{day(boat)}|Boat {boat}|F{at}|{cases}|{food.case} ea|{day(boat + food.keeps)}"
          )
        }
      }

      form = read_file("out/order-{day(boat)}.csv") else panic("each boat has an order")
      expect csv.rows(form, ',').map(row => row.join("|")) == lines
    }
  })
}

// Copies the orders of these boats into sent/, and marks them. They come this many days late.
fn Galley.send(self, boats: [Int], delay: Int = 0) {
  var rows = List<Text>()
  for on in @boat_days() {
    if boats.has(on) {
      write_file("in/sent/{on}.csv", read_order(on) else panic("each open boat has an order"))
      rows.push("{day(on + delay)},Boat {on},{on}.csv")
    } else if not boats.has(on - delay) {
      rows.push("{day(on)},Boat {on},")
    }
  }

  write_table("boats", "date,boat,sent", rows)
}

test "marking a plan's own orders as sent leaves the others as they were" (
  galley: Galley,
  is_sent: [Bool; 7],
) with scenarios {
  with_machine(() => {
    galley.write()
    late = each(0, 1)
    if run_late(late).exit_code != 0 { return }
    expected = galley.boat_days().map(on => if is_sent[on] { none } else { read_order(on) })
    galley.send(galley.boat_days().filter(on => is_sent[on]))
    run = run_late(late)
    expect run.exit_code == 0 and not run.stdout.contains("never opened")
    expect galley.boat_days().map(read_order) == expected
  })
}

test "after a delay and new head counts, the sheets keep to what was sent, and the rest is listed" (
  galley: Galley,
  is_sent: [Bool; 7],
  delay: Pick,
  heads: [Some; 7],
) with scenarios {
  with_machine(() => {
    galley.write()
    if run_command("in out").exit_code != 0 { return }
    sent_boats = galley.boat_days().filter(on => is_sent[on]).sorted()
    galley.send(sent_boats, delay)
    write_table("crew", "date,heads", List.filled_by(7, on => "{day(on)},{heads[on]}"))
    run = run_command("in out")
    if run.exit_code != 0 {
      expect run.exit_code == 1 and run.stderr.contains("is short of")
      return
    }

    taken = [2, 3, 4, 5, 6].flat_map(read_sheet)
    for row in taken { expect (row.boat else 0) < row.on <= row.use_by }
    var unopened = ""
    for on in sent_boats {
      var own = taken.filter(row => row.boat == on + delay)
      form = read_file("in/sent/{on}.csv") else panic("it was sent")
      for cells in csv.rows(form, ',')[1..] {
        [_, _, name, count, case, use_by] = cells else panic("an order has six columns")
        food = name[1..].to_int() else panic("it's a food")
        halves = own
          .filter(row => row.food == food and row.use_by == day_of(use_by))
          .sum(row => row.halves)
        own.retain(row => row.food != food or row.use_by != day_of(use_by))
        left =
          (count.to_int() else panic("it's a count")) - halves.ceil_div(2 * galley.foods[food].case)
        expect left >= 0
        if left > 0 {
          unopened.add("{day(on + delay)} Boat {on}: {left} x {case} {name}, use by {use_by}\n")
        }
      }

      expect own == []
    }

    expect (run.stdout.cut_text("Sent, but never opened:\n").1 else "").starts_with(unopened)
    expect run.stdout.count(" x ") == unopened.count(" x ")
  })
}
