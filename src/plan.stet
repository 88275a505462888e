// Turns the cook's files into a plan, or into the reasons that there can't be one.
import big { Nat }
import time { Date }
import ./amounts
import ./catalog { Case, Catalog, ItemId, name_key }
import ./cookbook { Cookbook }
import ./meals { Meal }
import ./problems { Problem }
import ./provisions { Provision, Want }
import ./recipes
import ./schedule { Boat, Stock }
import ./tables { Source }
import ./units { Measure }

pub data Sources {
  recipes: List<Source>,
  catalog: Source,
  menu: Source,
  crew: Source,
  stores: Source,
  boats: Source,
}

// Food that a meal takes out. `arrives` is its boat's date, or none if it was already in stores.
pub data Pull { item: ItemId, measure: Measure, arrives: Date?, use_by: Date? }
pub data OrderLine { item: ItemId, cases: Nat, case: Case, use_by: Date? }
pub data Order { boat: Boat, lines: List<OrderLine> = [] }
pub data Service { meal: Meal, pulls: List<Pull> = [] }

// Services and orders are by date, and their pulls and lines are by the food's name.
pub data Plan { foods: Catalog, book: Cookbook, services: List<Service>, orders: List<Order> }

// `last_boat` is the last one before the meal, whose cargo doesn't keep for long enough.
pub data Shortage { meal: Size, food: Text, missing: Measure, last_boat: Date? }

pub type Refusal = mistakes(List<Problem>) | shortages(List<Text>)

pub fn make(sources: Sources) -> Plan {
  var mistakes = List<Problem>()
  foods = catalog.read_catalog(sources.catalog, edit mistakes)
  menu = schedule.read_menu(sources.menu, edit mistakes)
  crew = schedule.read_crew(sources.crew, edit mistakes)
  boats = schedule.read_boats(sources.boats, edit mistakes)

  // Going on would report each use of a bad row as another mistake.
  if not mistakes.is_empty() { fail Refusal.mistakes(mistakes) }

  stores = schedule.read_stores(sources.stores, foods, edit mistakes)
  all = sources.recipes.flat_map(source => recipes.read_file(source.name, source.text))
  book = cookbook.link(menu, all, foods, edit mistakes)
  services = meals.scale(book, crew, edit mistakes).map(meal => Service { meal })
  if not mistakes.is_empty() { fail Refusal.mistakes(mistakes) }

  var plan = Plan { foods, book, services, orders: boats.map(boat => Order { boat }) }
  shortages = plan.provide(stores)
  if not shortages.is_empty() {
    fail Refusal.shortages(
      shortages.sorted_by(short => short.meal).map(short => plan.explain(short))
    )
  }

  plan
}

// Fills in the pulls and the orders.
fn Plan.provide(edit self, stores: [Stock]) -> List<Shortage> {
  var wanted = Map<ItemId, List<Want>>(), shortages = List<Shortage>()
  for at, service in @services {
    for id, amount in service.meal.needs {
      wanted.get_or_insert(id, []).push(Want { meal: at, date: service.meal.date, amount })
    }
  }

  boat_dates = @orders.map(order => order.boat.date)
  for id in wanted.keys().sorted_by(id => name_key(@foods.items[id].name)) {
    :bought(case) = copy @foods.items[id].supply else panic("a meal only needs what's bought")
    wants = wanted[id]
    provision =
      provisions.provide(wants, stores.filter(stock => stock.item == id), boat_dates, case)
    @record(id, case, wants, provision)
    for at, unmet in provision.supply.ledger.unmet {
      if unmet.is_zero() { continue }
      shortages.push(Shortage {
        meal: wants[at].meal,
        food: @foods.items[id].name,
        missing: Measure { amount: provision.in_units(unmet), unit: case.unit },
        last_boat: boat_dates.last_where(date => date < wants[at].date),
      })
    }
  }

  shortages
}

fn Plan.record(edit self, item: ItemId, case: Case, wants: [Want], provision: Provision) {
  ledger = provision.supply.ledger
  for draw in ledger.draws {
    lot = ledger.lots[draw.lot]
    measure = Measure { amount: provision.in_units(draw.amount), unit: case.unit }
    @services[wants[draw.need].meal].pulls.push(Pull {
      item,
      measure,
      arrives: lot.arrives,
      use_by: lot.use_by,
    })
  }

  cargoes = ledger.lots.last_items(@orders.size)
  for at, cases in provision.supply.cases {
    if cases.is_zero() { continue }
    @orders[at].lines.push(OrderLine { item, cases, case, use_by: cargoes[at].use_by })
  }
}

fn Plan.explain(self, shortage: Shortage) -> Text {
  meal = @services[shortage.meal].meal
  reason = if shortage.last_boat is some(date) {
    "it won't keep from the boat of {date}"
  } else {
    "no boat comes before that day"
  }

  "{meal.date} {meal.name} is short of {shortage.food} by {amounts.tidy(shortage.missing)}: {reason}"
}
