import ./helpers { catalog_of, day, measure, recipe_text, sources_of }
import ./orders
import ./plan
import ./units { Unit }

const header = "date,boat,ingredient,cases,case,use_by"

fn foods() -> Catalog {
  catalog_of(
    "Flour,10 kg,30,500 g/l,,Plain flour\nMilk,12 l,7,,,\nWater,tap,,,,\nStock,made,,,,\n=Mix,1 kg,9,,,"
  )
}

// Reads an order for the boat of day 3, and returns its rows and its mistakes.
fn read_text(text: Str) -> (List<Cargo>, List<Text>) {
  var mistakes = List<Problem>()
  rows = read_order(Source { name: "s", text }, day(3), foods(), edit mistakes)
  (rows, mistakes.map(problem => problem.text()))
}

test "a row is its cases times its own case, under any of the food's names" {
  (rows, mistakes) = read_text("""
    {header},note
    2027-03-01,Skua,Flour,2,25 kg,2027-03-02,late
    soon,,plain  FLOUR,3,1 l,Forever,
    ,,Flour,0,500 g,2027-03-20,
    """)

  expect mistakes == []
  expect rows.all(row => row.stock.item == foods().find("Flour") and row.stock.arrives == day(3))
  expect rows.map(row => (row.case, row.stock.amount, row.stock.use_by)) == [
    (measure("25 kg"), fraction.of(50), day(2)),
    (measure("1 l"), fraction.of(3, 2), none),
    (measure("500 g"), fraction.of(0), day(20)),
  ]
}

test "an order may have no rows" { expect read_text("{header}\r\n") == ([], []) }

test "the mark that an order puts before a formula isn't part of the name" {
  expect read_text("{header}\n,,{each("'=Mix", "=Mix")},1,1 kg,forever").0[0].stock.item
    == foods().find("=Mix")
}

// Plans a meal of one food, and expects its order to read back as it was planned.
fn expect_read_back(name: Str, case: Str) {
  unit = measure(case).unit
  var sources = sources_of(
    recipe_text("Soup", "1", ["7|ea|Food"]),
    "",
    "{day(4)},Tea,Soup",
    "{day(4)},9",
    "",
    "{day(3)},=Skua",
  )
  pieces = if unit.dimension is :count { "" } else { "ea = 3 {unit.label}" }
  sources.catalog.text = "ingredient,case,keeps,pieces,also\n\"{name}\",{case},5,{pieces},Food"
  made = plan.make(sources, late: 0)
  var mistakes = List<Problem>()
  form = Source { name: "s", text: orders.order_form(made, made.orders[0]) }
  rows = read_order(form, day(3), made.foods, edit mistakes)
  expect mistakes == []
  expect rows.map(row => (row.stock.item, row.cases, row.per_case, row.stock.use_by))
    == made.orders[0].lines.map(line => (line.item, line.cases, line.case.amount, line.use_by))
  expect rows.size == 1
}

test "an order reads back exactly, whatever its case" {
  for unit in Unit.all {
    for size in ["1", "24", "0.5", "0 1/3", "2 1/3", "0.45359", "1 5/17"] {
      expect_read_back("Peas", "{size} {unit.label}")
    }
  }
}

test "an order reads back exactly, whatever the food's name" {
  expect_read_back(
    each("=Mix", "'=Mix", "'Nduja", "+ salt", "Peas, -split; @home", "007", "Crème \"\"A\"\""),
    "1 kg",
  )
}

test "each bad row is reported with its line, even if it has no cases" {
  (row, message) = each(
    ("Ryce,0,1 kg,forever", "\"Ryce\" isn't in the catalog"),
    ("Water,1,1 l,forever", "\"Water\" has no case in the catalog, so no boat carries it"),
    ("Stock,1,1 l,forever", "\"Stock\" has no case in the catalog, so no boat carries it"),
    (",1,1 l,forever", "ingredient is empty"),
    ("Milk,,1 l,forever", "cases should be a whole number, but is \"\""),
    ("Milk,-1,1 l,forever", "cases should be a whole number, but is \"-1\""),
    ("Milk,1.5,1 l,forever", "cases should be a whole number, but is \"1.5\""),
    ("Milk,0,0 l,forever", "case should be more than zero, but is \"0 l\""),
    ("Milk,1,12,forever", "case should be an amount and a unit, such as 12 kg, but is \"12\""),
    ("Milk,0,1 kg,forever", "can't convert \"Milk\" from kg to l without a density in the catalog"),
    ("Milk,0,1 l,", "use_by should be a date such as 2027-03-01, or \"forever\", but is \"\""),
  )

  expect read_text("{header}\n,,Milk,1,1 l,forever\n,,{row}").1 == ["s:3: {message}"]
}

test "a missing or unknown column is reported with the header's line" {
  expect read_text("{header},price").1 == ["s:1: the column \"price\" isn't known"]
  expect read_text("\n\ndate,boat,ingredient,cases,case\n,,Milk,1,1 l").1
    == ["s:3: the column \"use_by\" is missing"]
  expect read_text("").1 is [first, ..] and first.starts_with("s:1: ")
}
