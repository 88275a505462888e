// Reads the menu, the head counts, the boats and the stores on hand.
import time { Date }
import ./catalog { Catalog, ItemId }
import ./fraction { Fraction }
import ./problems { Place, Problem }
import ./tables { Row, Source }
import ./units { Measure, Mismatch, Unit }

pub data Dish { place: Place, date: Date, meal: Text, recipe: Text, per_head: Measure }

// `sent` is none for a boat that's still open to orders.
pub data Boat { date: Date, name: Text, sent: SentFile? = none }

// The name of a file in sent/, and the place where a boat gives it.
pub data SentFile { place: Place, name: Text }

// Food that needs no order. `amount` is in the unit of the item's case. `arrives` is a sent boat's
// date, or none for the stores, and `use_by` is none for what keeps forever.
pub data Stock { item: ItemId, amount: Fraction, arrives: Date?, use_by: Date? }

pub fn read_crew(source: Source, edit mistakes: List<Problem>) -> Map<Date, u64> {
  var crew = Map<Date, u64>()
  tables.each_row(source, ["date", "heads"], [], edit mistakes, row => {
    date = row.date("date")
    if crew.has(date) { fail row.place.problem("{date} already has a head count") }
    crew[date] = row.cell("heads").to_u64() else fail row.invalid("heads", "a whole number")
  })

  crew
}

pub fn read_menu(source: Source, edit mistakes: List<Problem>) -> List<Dish> {
  var dishes = List<Dish>()
  tables.each_row(source, ["date", "meal", "recipe"], ["per_head"], edit mistakes, row => {
    dishes.push(Dish {
      place: row.place,
      date: row.date("date"),
      meal: row.name("meal"),
      recipe: row.name("recipe"),
      per_head: read_per_head(row),
    })
  })

  dishes
}

fn read_per_head(row: Row) -> Measure {
  cell = row.cell("per_head")
  if cell.is_empty() { return Measure { amount: fraction.of(1), unit: :serving } }
  if fraction.parse(cell) is some(amount) { return Measure { amount, unit: :serving } }
  Measure.parse(cell)
    else fail row.invalid("per_head", "servings such as 1/2, or an amount such as 250 ml")
}

// Returns the boats in order of date.
pub fn read_boats(source: Source, edit mistakes: List<Problem>) -> List<Boat> {
  claim result.map(boat => boat.date).is_sorted()

  var boats = List<Boat>(), dates = Set<Date>()
  tables.each_row(source, ["date", "boat"], ["sent"], edit mistakes, row => {
    date = row.date("date")
    if not dates.add(date) {
      fail row.place.problem("{date} already has a boat: list only the one that carries food")
    }

    boats.push(Boat { date, name: row.name("boat"), sent: read_sent_cell(row) })
  })

  boats.sorted_by(boat => boat.date)
}

fn read_sent_cell(row: Row) -> SentFile? {
  name = row.cell("sent")
  if name.is_empty() { return none }
  if name.has('/') {
    fail row.invalid("sent", "the name of a file in sent/, with no slash")
  }

  SentFile { place: row.place, name }
}

pub fn read_stores(source: Source, foods: Catalog, edit mistakes: List<Problem>) -> List<Stock> {
  claim every stock in result { stock.arrives is none }

  var stores = List<Stock>()
  tables.each_row(source, ["ingredient", "amount", "use_by"], [], edit mistakes, row => {
    stores.push(read_stock(row, foods))
  })

  stores
}

fn read_stock(row: Row, foods: Catalog) -> Stock {
  food = foods.bought_food(row, row.name("ingredient"), why_not: "it isn't kept in stores")
  amount = food.in_case_unit(row.measure("amount"), row.place)
  Stock { item: food.id, amount, arrives: none, use_by: read_use_by(row) }
}

// An empty cell is refused, so that forgetting a date can't make food keep forever.
pub fn read_use_by(row: Row) -> Date? {
  if row.cell("use_by").equals_no_case_ascii("forever") { return none }
  Date.parse(row.cell("use_by"))
    else fail row.invalid("use_by", "a date such as 2027-03-01, or \"forever\"")
}
