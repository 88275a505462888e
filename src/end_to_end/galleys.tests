// Writes the cook's files on the simulated machine, and describes what a run should print.
import server/scenarios { CommandResult, read_file, write_file }
import ../helpers { day, recipe_text }

pub fn write_table(name: Str, header: Str, rows: [Text]) {
  write_file("in/{name}.csv", "{header}\n{rows.join("\n")}")
}

// Porridge for 60 on day 2, with the oats in stores and the milk to come on day 1.
pub fn write_porridge() {
  write_file("in/recipes/a.mmf", recipe_text("Porridge", "4", ["400|g|Oats", "1|l|Milk"]))
  write_file("in/catalog.csv", "ingredient,case,keeps\nOats,25 kg,forever\nMilk,12 l,3\n")
  write_file("in/menu.csv", "date,meal,recipe\n2027-03-02,Breakfast,Porridge\n")
  write_file("in/crew.csv", "date,heads\n2027-03-02,60\n")
  write_file("in/stores.csv", "ingredient,amount,use_by\nOats,6 kg,forever\n")
  move_boat_to("2027-03-01")
}

pub fn move_boat_to(date: Str) { write_file("in/boats.csv", "date,boat\n{date},Skua\n") }

// Bread takes 100 g of flour a head, and custard 200 ml of milk. A meal is a day, its head count
// and its dishes.
pub fn write_lunches(meals: [(Int, Int, Str)], boats: [Text], milk_keeps: Int = 7) {
  write_file(
    "in/recipes/a.mmf",
    recipe_text("Bread", "10", ["1|kg|Flour"]) + recipe_text("Custard", "10", ["2|l|Milk"]),
  )
  write_table("catalog", "ingredient,case,keeps,also", [
    "Flour,10 kg,forever,Plain flour",
    "Milk,12 l,{milk_keeps},",
  ])
  write_table(
    "menu",
    "date,meal,recipe",
    meals.flat_map(((on, _, dishes)) => dishes.words().map(dish => "{day(on)},Lunch,{dish}")),
  )
  write_table("crew", "date,heads", meals.map(((on, heads, _)) => "{day(on)},{heads}"))
  write_table("stores", "ingredient,amount,use_by", [])
  write_table("boats", "date,boat,sent", boats)
}

// Each row starts at the ingredient.
pub fn write_sent(name: Str, rows: [Str]) {
  header = "\u{feff}date,boat,ingredient,cases,case,use_by"
  write_table("sent/{name}", header, rows.map(row => "2027-03-01,Skua,{row}"))
}

pub fn read_order(on: Int) -> Text? { read_file("out/order-{day(on)}.csv") }

pub fn refusal(exit_code: u8, lines: [Str]) -> CommandResult {
  CommandResult { exit_code, stderr: lines.map(line => "galley: {line}\n").join("") }
}

// A boat's row in the summary.
pub data Load { on: Int, boat: Text, foods: Int, cases: Int }

pub fn load(on: Int, boat: Str, foods: Int, cases: Int) -> Load { Load { on, boat, foods, cases } }

// Returns the result of a run that makes a plan. `late` is as the summary words it.
pub fn planned(
  meals: Int,
  loads: [Load],
  late: Str? = none,
  unopened: [Str] = [],
) -> CommandResult {
  var text = "Planned {meals} {if meals == 1 { "meal" } else { "meals" }}.\n"
  if late is some(days) { text.add("Allows for boats up to {days} late.\n") }
  width = loads.map(row => row.boat.size).max() else panic("the test has a boat")
  text.add("\nDate        {"Boat".pad_end(width)}  Foods  Cases\n")
  for row in loads {
    counts = "{row.foods}".pad_start(7) + "{row.cases}".pad_start(7)
    text.add("{day(row.on)}  {row.boat.pad_end(width)}{counts}\n")
  }

  if not unopened.is_empty() {
    text.add("\nSent, but never opened:\n{unopened.join("\n")}\n")
  }

  CommandResult { stdout: text }
}
