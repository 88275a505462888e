// Turns the cook's files into a plan, or into the reasons that there can't be one.
import big { Nat }
import time { Date }
import ./amounts
import ./catalog { Case, Catalog, ItemId, name_key }
import ./cookbook { Cookbook }
import ./meals { Meal }
import ./problems { Problem }
import ./provisions { Provision, Want }
import ./recipes
import ./rules { are_in_date, follow_catalog }
import ./schedule { Boat, Stock }
import ./tables { Source }
import ./units { Measure }

pub data Sources {
  recipes: List<Source>,
  catalog: Source,
  menu: Source,
  crew: Source,
  stores: Source,
  boats: Source,
}

// Food that a meal takes out. `arrives` is its boat's date, or none if it was already in stores.
pub data Pull { item: ItemId, measure: Measure, arrives: Date?, use_by: Date? }
pub data OrderLine { item: ItemId, cases: Nat, case: Case, use_by: Date? }
pub data Order { boat: Boat, lines: List<OrderLine> = [] }
pub data Service { meal: Meal, pulls: List<Pull> = [] }

// Services and orders are by date, and their pulls and lines are by the food's name.
pub type Plan {
  pub readonly foods: Catalog,
  pub readonly book: Cookbook,
  pub readonly services: List<Service>,
  pub readonly orders: List<Order>,
}
  // No meal takes out food that arrives on its day or after, or that expires before it.
  claim are_in_date(@services)

  // An order is for the catalog's cases, which keep for as long as it says from that boat's date.
  claim follow_catalog(@orders, @foods)

// A plan that's being filled in, one food at a time.
type Draft { services: List<Service>, orders: List<Order>, shortages: List<Shortage> = [] }

// `last_boat` is the last one before the meal, whose cargo doesn't keep for long enough.
pub data Shortage { meal: Size, food: Text, missing: Measure, last_boat: Date? }

pub type Refusal = mistakes(List<Problem>) | shortages(List<Text>)

pub fn make(sources: Sources) -> Plan {
  var mistakes = List<Problem>()
  foods = catalog.read_catalog(sources.catalog, edit mistakes)
  menu = schedule.read_menu(sources.menu, edit mistakes)
  crew = schedule.read_crew(sources.crew, edit mistakes)
  boats = schedule.read_boats(sources.boats, edit mistakes)

  // Going on would report each use of a bad row as another mistake.
  if not mistakes.is_empty() { fail Refusal.mistakes(mistakes) }

  stores = schedule.read_stores(sources.stores, foods, edit mistakes)
  all = sources.recipes.flat_map(source => recipes.read_file(source.name, source.text))
  book = cookbook.link(menu, all, foods, edit mistakes)
  scaled = meals.scale(book, crew, edit mistakes)
  if not mistakes.is_empty() { fail Refusal.mistakes(mistakes) }

  Plan(foods, book, scaled, stores, boats)
}

fn Plan.new(
  take foods: Catalog,
  take book: Cookbook,
  take scaled: List<Meal>,
  stores: [Stock],
  boats: [Boat],
) -> Plan {
  // The plan is for all of these meals and boats.
  claim if succeeds {
    result.services.size == (old scaled).size
      and every at, service in result.services { identical(service.meal, (old scaled)[at]) }
  }

  claim if succeeds { result.orders.map(order => order.boat) == boats }

  var draft = Draft { services: [], orders: boats.map(boat => Order { boat }) }
  for meal in take scaled { draft.services.push(Service { meal }) }
  wanted = wants_by_food(draft.services)
  for id in wanted.keys().sorted_by(id => name_key(foods.items[id].name)) {
    invariant are_in_date(draft.services) and follow_catalog(draft.orders, foods)

    draft.provide(id, foods, wanted[id], stores)
  }

  if not draft.shortages.is_empty() {
    fail Refusal.shortages(
      draft.shortages.sorted_by(short => short.meal).map(short => draft.explain(short))
    )
  }

  Plan { foods, book, services: draft.services, orders: draft.orders }
}

spec fn are_dated(wants: [Want], services: [Service]) -> Bool {
  every want in wants {
    want.meal < services.size and want.date == services[want.meal].meal.date
  }
}

spec fn have_same_meals(now: [Service], was: [Service]) -> Bool {
  now.size == was.size and every at, service in now { identical(service.meal, was[at].meal) }
}

spec fn have_same_boats(now: [Order], was: [Order]) -> Bool {
  now.size == was.size and every at, order in now { order.boat == was[at].boat }
}

fn wants_by_food(services: [Service]) -> Map<ItemId, List<Want>> {
  claim every _, wants in result { are_dated(wants, services) }

  var wanted = Map<ItemId, List<Want>>()
  for at, service in services {
    for id, amount in service.meal.needs {
      wanted.get_or_insert(id, []).push(Want { meal: at, date: service.meal.date, amount })
    }
  }

  wanted
}

// Adds one food's pulls, order lines and shortages.
fn Draft.provide(edit self, item: ItemId, foods: Catalog, wants: [Want], stores: [Stock]) {
  proved require are_dated(wants, @services)
  claim have_same_meals(@services, old @services) and have_same_boats(@orders, old @orders)
  claim if are_in_date(old @services) { are_in_date(@services) }
  claim if follow_catalog(old @orders, foods) { follow_catalog(@orders, foods) }

  :bought(case) = foods.items[item].supply else panic("a meal only needs what's bought")
  boat_dates = @orders.map(order => order.boat.date)
  provision =
    provisions.provide(wants, stores.filter(stock => stock.item == item), boat_dates, case)
  record_pulls(edit @services, item, case, wants, provision)
  record_lines(edit @orders, item, case, provision)
  for at, unmet in provision.supply.ledger.unmet {
    if unmet.is_zero() { continue }
    @shortages.push(Shortage {
      meal: wants[at].meal,
      food: foods.items[item].name,
      missing: Measure { amount: provision.in_units(unmet), unit: case.unit },
      last_boat: boat_dates.last_where(date => date < wants[at].date),
    })
  }
}

fn record_pulls(
  edit services: List<Service>,
  item: ItemId,
  case: Case,
  wants: [Want],
  provision: Provision,
) {
  spec needs = provision.supply.ledger.needs
  proved require are_dated(wants, services)
  proved require needs.size == wants.size
    and every at, want in wants { needs[at].date == want.date }
  claim have_same_meals(services, old services)
  claim if are_in_date(old services) { are_in_date(services) }

  ledger = provision.supply.ledger
  for draw in ledger.draws {
    lot = ledger.lots[draw.lot]
    measure = Measure { amount: provision.in_units(draw.amount), unit: case.unit }
    services[wants[draw.need].meal].pulls.push(Pull {
      item,
      measure,
      arrives: lot.arrives,
      use_by: lot.use_by,
    })
  }
}

fn record_lines(edit orders: List<Order>, item: ItemId, case: Case, provision: Provision) {
  spec lots = provision.supply.ledger.lots
  proved require provision.supply.cases.size == orders.size and orders.size <= lots.size
  claim have_same_boats(orders, old orders)

  // Each boat's order gains that boat's cases, and nothing else.
  claim every at, order in orders {
    cases = provision.supply.cases[at]
    line = OrderLine { item, cases, case, use_by: lots[lots.size - orders.size + at].use_by }
    order.lines
      == if cases.is_zero() { (old orders)[at].lines } else { (old orders)[at].lines + [line] }
  }

  cargoes = provision.supply.ledger.lots.last_items(orders.size)
  for at, cases in provision.supply.cases {
    if cases.is_zero() { continue }
    orders[at].lines.push(OrderLine { item, cases, case, use_by: cargoes[at].use_by })
  }
}

fn Draft.explain(self, shortage: Shortage) -> Text {
  meal = @services[shortage.meal].meal
  reason = if shortage.last_boat is some(date) {
    "it won't keep from the boat of {date}"
  } else {
    "no boat comes before that day"
  }

  "{meal.date} {meal.name} is short of {shortage.food} by {amounts.tidy(shortage.missing)}: {reason}"
}
