// Turns the cook's files into a plan, or into the reasons that there can't be one.
part proofs/plan

import big { Nat }
import time { Date }
import ./amounts
import ./catalog { Case, Catalog, ItemId, name_key }
import ./cookbook { Cookbook }
import ./fraction { Fraction }
import ./ledger { Draw, Label, Lateness, Lot, drawn_as, has_come, held_as }
import ./meals { Meal }
import ./problems { Problem }
import ./provisions { Provision, Want }
import ./recipes
import ./rules {
  are_in_case_units, are_in_date, carried, is_all_opened, leaves_no_case, follow_catalog, grains,
  is_covered, is_fed, is_measured_out, is_whole, is_within_supply, pulled, shipped, stocked, taken,
  taken_by,
}
import ./schedule { Boat, Stock }
import ./sent { Cargo }
import ./tables { Source }
import ./units { Measure }

pub data Sources {
  recipes: List<Source>,
  catalog: Source,
  menu: Source,
  crew: Source,
  stores: Source,
  boats: Source,
  sent: Map<Text, sent.File> = Map(),
}

// Food that a meal takes out. `arrives` is its boat's date, or none if it was already in stores.
pub data Pull { item: ItemId, measure: Measure, arrives: Date?, use_by: Date? }
pub data OrderLine { item: ItemId, cases: Nat, case: Case, use_by: Date? }
pub data Order { boat: Boat, lines: List<OrderLine> = [] }
pub data Service { meal: Meal, pulls: List<Pull> = [] }

pub spec fn Pull.label(self) -> Label { Label { arrives: @arrives, use_by: @use_by } }

// Services and orders are by date, and their pulls and lines are by the food's name. The orders
// are those of the open boats. The cargo is that of the sent ones, by date and then by row.
pub type Plan {
  pub readonly late: Lateness,
  pub readonly foods: Catalog,
  pub readonly book: Cookbook,
  pub readonly stores: List<Stock>,
  pub readonly services: List<Service>,
  pub readonly orders: List<Order>,
  pub readonly sent_boats: List<Boat>,
  pub readonly cargo: List<Cargo>,

  // The whole cases that the meals leave of each row of the cargo.
  pub readonly unopened: List<Nat>,
}
  // No recipe that's used has a mistake, and none of the ingredients that were read is left out.
  claim @book.is_complete(@foods)

  // No meal takes out food that arrives on its day or after, or that expires before it, whether its
  // boat is on time or up to `late` days late.
  claim are_in_date(@services, @late)

  // What a meal takes out of each food adds up to exactly what it needs, so nothing is unmet.
  claim every item: ItemId { is_fed(@services, item) }

  // No food is counted twice: the meals take no more from a boat than is on its order, open or
  // sent, and no more from the stores than they hold, with just the use-by dates that the sheets
  // give.
  claim every item: ItemId {
    is_covered(@services, @orders, @stores + @cargo.map(row => row.stock), item)
  }

  // The stores are on board, and sent cargo isn't until its boat comes.
  claim every stock in @stores { stock.arrives is none }
  claim sent.come_with(@cargo, @sent_boats)

  // The meals open every case that's ordered: they take all but less than one of each line.
  // - That they couldn't have done with fewer, by using other food, is only tested.
  claim every item: ItemId { is_all_opened(@services, @orders, item) }

  // Those amounts are all in the unit of the food's case.
  claim are_in_case_units(@services, @foods)

  // An order is for the catalog's cases, which keep for as long as it says from that boat's date.
  claim follow_catalog(@orders, @foods)

// A plan that's being filled in, one food at a time. `left` is what the meals leave of each stock.
type Draft {
  late: Lateness,
  services: List<Service>,
  orders: List<Order>,
  left: List<Fraction>,
  shortages: List<Shortage> = [],
}

pub data Shortage { meal: Size, food: Text, missing: Measure }

pub type Refusal = mistakes(List<Problem>) | shortages(List<Text>)

pub fn make(sources: Sources, late: Lateness) -> Plan {
  claim if succeeds { result.late == late }

  var mistakes = List<Problem>()
  foods = catalog.read_catalog(sources.catalog, edit mistakes)
  menu = schedule.read_menu(sources.menu, edit mistakes)
  crew = schedule.read_crew(sources.crew, edit mistakes)
  boats = schedule.read_boats(sources.boats, edit mistakes)

  // Going on would report each use of a bad row as another mistake.
  if not mistakes.is_empty() { fail Refusal.mistakes(mistakes) }

  stores = schedule.read_stores(sources.stores, foods, edit mistakes)
  cargo = sent.read_cargo(boats, sources.sent, foods, edit mistakes)
  all = sources.recipes.flat_map(source => recipes.read_file(source.name, source.text))
  book = cookbook.link(menu, all, foods, edit mistakes)
  scaled = meals.scale(book, crew, edit mistakes)
  if not mistakes.is_empty() { fail Refusal.mistakes(mistakes) }

  Plan(foods, book, scaled, stores, boats, cargo, late)
}

fn Plan.new(
  take foods: Catalog,
  take book: Cookbook,
  take scaled: List<Meal>,
  stores: [Stock],
  boats: [Boat],
  cargo: [Cargo],
  late: Lateness,
) -> Plan {
  proved require book.is_complete(foods)
  proved require every stock in stores { stock.arrives is none }
  proved require sent.come_with(cargo, boats)
  proved require scaled.map(meal => meal.date).is_sorted()
    and boats.map(boat => boat.date).is_sorted()

  // The plan is for all of these meals, stores, boats and cargo, and allows for that much lateness.
  claim if succeeds {
    result.services.size == (old scaled).size
      and every at, service in result.services { identical(service.meal, (old scaled)[at]) }
  }

  claim if succeeds {
    result.stores == stores
      and result.orders.map(order => order.boat) == boats.filter(boat => boat.sent is none)
      and result.sent_boats == boats.filter(boat => boat.sent is not none)
      and result.cargo == cargo
      and result.late == late
  }

  stocks = stores + cargo.map(row => row.stock)
  open_boats = boats.filter(boat => boat.sent is none)
  var draft = Draft {
    late,
    services: [],
    orders: open_boats.map(boat => Order { boat }),
    left: stocks.map(stock => stock.amount),
  }

  for meal in take scaled { draft.services.push(Service { meal }) }
  wanted = wants_by_food(draft.services)
  ids = wanted.keys().sorted_by(id => name_key(foods.items[id].name))
  spec blank = draft
  prove blank.is_by_date()
  for at, id in ids {
    invariant draft.late == late
      and are_in_date(draft.services, late)
      and follow_catalog(draft.orders, foods)
    invariant every item: ItemId {
      if not ids[..at].has(item) { draft.is_without(item) }
    }

    invariant every item in ids[..at] {
      if draft.shortages.is_empty() { is_fed(draft.services, item) }
    }

    invariant every item in ids[..at] { is_covered(draft.services, draft.orders, stocks, item) }
    invariant every item in ids[..at] { is_all_opened(draft.services, draft.orders, item) }
    invariant are_in_case_units(draft.services, foods)

    prove not ids[..at].has(id)

    draft.provide(id, foods, wanted[id], stocks)
  }

  if not draft.shortages.is_empty() {
    fail Refusal.shortages(
      draft.shortages.sorted_by(short => short.meal).map(short => draft.explain(short, boats))
    )
  }

  prove every item: ItemId {
    if not wanted.has(item) {
      is_fed(draft.services, item)
        and is_covered(draft.services, draft.orders, stocks, item)
        and is_all_opened(draft.services, draft.orders, item)
    }
  } by {
    unused_is_covered(draft, stocks, item)
  }

  Plan {
    late,
    foods,
    book,
    stores: copy stores,
    services: draft.services,
    orders: draft.orders,
    sent_boats: boats.filter(boat => boat.sent is not none),
    cargo: copy cargo,
    unopened: List.filled_by(cargo.size, at => cargo[at].cases_in(draft.left[stores.size + at])),
  }
}

fn wants_by_food(services: [Service]) -> Map<ItemId, List<Want>> {
  claim every item: ItemId { are_wants_of(result.get(item) else [], services, item) }

  var wanted = Map<ItemId, List<Want>>()
  for at, service in services {
    invariant every item: ItemId { are_wants_of(wanted.get(item) else [], services[..at], item) }

    for id, amount in service.meal.needs {
      invariant every item: ItemId {
        are_wants_of(
          wanted.get(item) else [],
          services[..if _rest.has(item) { at } else { at + 1 }],
          item,
        )
      }

      wanted.get_or_insert(id, []).push(Want { meal: at, date: service.meal.date, amount })
    }
  }

  wanted
}

// Adds one food's pulls, order lines and shortages.
fn Draft.provide(edit self, item: ItemId, foods: Catalog, wants: [Want], stocks: [Stock]) {
  proved require are_wants_of(wants, @services, item) and @is_without(item) and @is_by_date()
  claim every other: ItemId {
    if other != item and (old self).is_without(other) { @is_without(other) }
  }

  claim every other: ItemId {
    if other != item and is_fed(old @services, other) { is_fed(@services, other) }
  } by {
    others_stay_fed(@services, old @services, item, other)
  }

  claim every other: ItemId {
    if other != item and is_covered(old @services, old @orders, stocks, other) {
      is_covered(@services, @orders, stocks, other)
    }
  } by {
    others_stay_covered(self, old self, stocks, item, other)
  }

  claim every other: ItemId {
    if other != item and is_all_opened(old @services, old @orders, other) {
      is_all_opened(@services, @orders, other)
    }
  } by {
    others_stay_opened(self, old self, item, other)
  }

  claim is_covered(@services, @orders, stocks, item) and is_all_opened(@services, @orders, item)
  claim if are_in_case_units(old @services, foods) { are_in_case_units(@services, foods) }
  claim if @shortages.is_empty() { (old @shortages).is_empty() and is_fed(@services, item) }
  claim have_same_meals(@services, old @services) and have_same_boats(@orders, old @orders)
  claim @late == old @late
  claim if are_in_date(old @services, @late) { are_in_date(@services, @late) }
  claim if follow_catalog(old @orders, foods) { follow_catalog(@orders, foods) }

  :bought(case) = foods.items[item].sourcing else panic("a meal only needs what's bought")
  boat_dates = @orders.map(order => order.boat.date)
  provision =
    provisions.provide(wants, stocks.filter(stock => stock.item == item), boat_dates, case, @late)
  record_pulls(edit @services, item, case, wants, provision)
  record_lines(edit @orders, item, case, provision)
  record_left(edit @left, item, stocks, provision)
  proof feeds(self, old self, item, wants, provision)
  proof covers(self, old self, stocks, item, case, wants, provision)
  proof opens(
    self,
    old self,
    stocks.filter(stock => stock.item == item),
    item,
    case,
    wants,
    provision,
  )
  @shortages.append(shortages_of(foods.items[item].name, case, wants, provision))
}

fn shortages_of(food: Str, case: Case, wants: [Want], provision: Provision) -> List<Shortage> {
  claim result.size == provision.supply.ledger.unmet.count(unmet => not unmet.is_zero())

  var shortages = List<Shortage>()
  for at, unmet in provision.supply.ledger.unmet {
    if unmet.is_zero() { continue }
    shortages.push(Shortage {
      meal: wants[at].meal,
      food,
      missing: Measure { amount: provision.in_units(unmet), unit: case.unit },
    })
  }

  shortages
}

fn record_pulls(
  edit services: List<Service>,
  item: ItemId,
  case: Case,
  wants: [Want],
  provision: Provision,
) {
  spec late = provision.supply.ledger.late
  proved require are_dated(wants, services) and provision.has_needs(wants)
  claim gained_draws(services, old services, item, wants, provision, provision.supply.ledger.draws)
  claim if are_in_date(old services, late) { are_in_date(services, late) }
  claim every at, service in services {
    every added in (old services)[at].pulls.size..service.pulls.size {
      service.pulls[added].measure.unit == case.unit
    }
  }

  ledger = provision.supply.ledger
  for done, draw in ledger.draws {
    // The pulls so far are the draws so far.
    invariant gained_draws(services, old services, item, wants, provision, ledger.draws[..done])

    lot = ledger.lots[draw.lot]
    measure = Measure { amount: provision.in_units(draw.amount), unit: case.unit }
    pull = Pull { item, measure, arrives: lot.arrives, use_by: lot.use_by }
    spec before = services
    spec added = pull
    services[wants[draw.need].meal].pulls.push(pull)
    proof one_more_draw(services, before, old services, added, wants, provision, done)
  }
}

fn record_lines(edit orders: List<Order>, item: ItemId, case: Case, provision: Provision) {
  proved require provision.supply.cases.size == orders.size
    and orders.size <= provision.supply.ledger.lots.size
  claim gained_cases(orders, old orders, item, case, provision)

  cargoes = provision.supply.ledger.lots.last_items(orders.size)
  for at, cases in provision.supply.cases {
    if cases.is_zero() { continue }
    orders[at].lines.push(OrderLine { item, cases, case, use_by: cargoes[at].use_by })
  }
}

// The ledger's first lots are this food's stocks, in order.
fn record_left(edit left: List<Fraction>, item: ItemId, stocks: [Stock], provision: Provision) {
  var lot = 0
  for at, stock in stocks {
    if stock.item != item { continue }
    left[at] = provision.in_units(provision.supply.ledger.left[lot])
    lot += 1
  }
}

fn Draft.explain(self, shortage: Shortage, boats: [Boat]) -> Text {
  meal = @services[shortage.meal].meal
  reason = match boats.last_where(boat => boat.date < meal.date) {
    some(boat) if not has_come(boat.date, meal.date, @late) => "the boat of {boat.date} may be late"
    some(boat) if boat.sent is none => "it won't keep from the boat of {boat.date}"
    some(boat) => "the order for the boat of {boat.date} is already sent"
    none => "no boat comes before that day"
  }

  "{meal.date} {meal.name} is short of {shortage.food} by {amounts.tidy(shortage.missing)}: {reason}"
}
