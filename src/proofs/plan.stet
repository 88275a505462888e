// Terms and lemmas for proving the claims on a Plan.
part of plan

spec fn are_dated(wants: [Want], services: [Service]) -> Bool {
  every want in wants {
    want.meal < services.size and want.date == services[want.meal].meal.date
  }
}

// Says whether these are the wants of all the meals that need this food, each once and in order.
spec fn are_wants_of(wants: [Want], services: [Service], item: ItemId) -> Bool {
  are_dated(wants, services)
    and (every want in wants { services[want.meal].meal.needs.get(item) == want.amount })
    and (every later in 0..wants.size {
      every earlier in 0..later { wants[earlier].meal < wants[later].meal }
    })
    and every at, service in services {
      if service.meal.needs.has(item) {
        any want in wants { want.meal == at }
      }
    }
}

spec fn Draft.is_by_date(self) -> Bool {
  (every later in 0..@services.size {
    every earlier in 0..later { @services[earlier].meal.date <= @services[later].meal.date }
  })
    and every later in 0..@orders.size {
      every earlier in 0..later { @orders[earlier].boat.date <= @orders[later].boat.date }
    }
}

spec fn Draft.is_without(self, item: ItemId) -> Bool {
  (every service in @services {
    every pull in service.pulls { pull.item != item }
  })
    and every order in @orders {
      every line in order.lines { line.item != item }
    }
}

// Says whether the only change is that pulls of this food were added.
spec fn only_gained(now: [Service], was: [Service], item: ItemId) -> Bool {
  have_same_meals(now, was) and every at, service in now {
    was[at].pulls.is_prefix_of(service.pulls)
      and every added in was[at].pulls.size..service.pulls.size {
        service.pulls[added].item == item
      }
  }
}

proof fn others_stay_fed(now: [Service], was: [Service], item: ItemId, other: ItemId) {
  require only_gained(now, was, item), other != item, is_fed(was, other)
  claim is_fed(now, other)

  prove every per_unit: Nat {
    if is_measured_out(was, other, per_unit.value()) {
      is_measured_out(now, other, per_unit.value())
    }
  } by {
    prove every at in 0..now.size {
      pulled(now[at], other, per_unit.value()) == pulled(was[at], other, per_unit.value())
    }
  }
}

spec fn drawn_for_meal(draws: [Draw], wants: [Want], meal: Int) -> Int {
  draws.sum(draw => if draw.need < wants.size and wants[draw.need].meal == meal {
    draw.amount.value()
  } else {
    0
  })
}

spec fn have_same_meals(now: [Service], was: [Service]) -> Bool {
  now.size == was.size and every at, service in now { identical(service.meal, was[at].meal) }
}

spec fn have_same_boats(now: [Order], was: [Order]) -> Bool {
  now.size == was.size and every at, order in now { order.boat == was[at].boat }
}

spec fn only_gained_lines(now: [Order], was: [Order], item: ItemId) -> Bool {
  have_same_boats(now, was) and every at, order in now {
    was[at].lines.is_prefix_of(order.lines)
      and every added in was[at].lines.size..order.lines.size { order.lines[added].item == item }
  }
}

proof fn none_taken(draft: Draft, item: ItemId, label: Label, per_unit: Int) {
  require draft.is_without(item)
  claim taken(draft.services, item, label, per_unit) == 0
  claim every order in draft.orders { carried(order, item, label, per_unit) == 0 }
}

proof fn unused_is_covered(draft: Draft, stocks: [Stock], item: ItemId) {
  require draft.is_without(item)
  claim is_covered(draft.services, draft.orders, stocks, item)
  claim is_all_opened(draft.services, draft.orders, item)

  one = Nat.from_u64(1).value()
  prove leaves_no_case(draft.services, draft.orders, item, one)
  prove every label: Label {
    taken(draft.services, item, label, one) == 0 and shipped(draft.orders, item, label, one) == 0
  } by {
    none_taken(draft, item, label, one)
  }

  prove every label: Label { stocked(stocks, item, label, one) >= 0 }
  prove is_within_supply(draft.services, draft.orders, stocks, item, one)
}

proof fn others_stay_covered(now: Draft, was: Draft, stocks: [Stock], item: ItemId, other: ItemId) {
  require only_gained(now.services, was.services, item),
    only_gained_lines(now.orders, was.orders, item)
  require other != item, is_covered(was.services, was.orders, stocks, other)
  claim is_covered(now.services, now.orders, stocks, other)

  prove every per_unit: Nat {
    if is_within_supply(was.services, was.orders, stocks, other, per_unit.value()) {
      is_within_supply(now.services, now.orders, stocks, other, per_unit.value())
    }
  } by {
    prove every label: Label {
      taken(now.services, other, label, per_unit.value())
          == taken(was.services, other, label, per_unit.value())
        and shipped(now.orders, other, label, per_unit.value())
          == shipped(was.orders, other, label, per_unit.value())
    } by {
      same_taken(now.services, was.services, item, other, label, per_unit.value())
      same_shipped(now.orders, was.orders, item, other, label, per_unit.value())
    }
  }
}

proof fn same_taken(
  now: [Service],
  was: [Service],
  item: ItemId,
  other: ItemId,
  label: Label,
  per_unit: Int,
) {
  require only_gained(now, was, item), other != item
  claim taken(now, other, label, per_unit) == taken(was, other, label, per_unit)

  prove every at in 0..now.size {
    taken_by(now[at], other, label, per_unit) == taken_by(was[at], other, label, per_unit)
  }
}

proof fn same_shipped(
  now: [Order],
  was: [Order],
  item: ItemId,
  other: ItemId,
  label: Label,
  per_unit: Int,
) {
  require only_gained_lines(now, was, item), other != item
  claim shipped(now, other, label, per_unit) == shipped(was, other, label, per_unit)

  prove every at in 0..now.size {
    carried(now[at], other, label, per_unit) == carried(was[at], other, label, per_unit)
  } by {
    same_carried(now[at], was[at], other, label, per_unit)
  }
}

proof fn same_carried(now: Order, was: Order, other: ItemId, label: Label, per_unit: Int) {
  require now.boat == was.boat, was.lines.is_prefix_of(now.lines)
  require every added in was.lines.size..now.lines.size { now.lines[added].item != other }
  claim carried(now, other, label, per_unit) == carried(was, other, label, per_unit)
}

proof fn holds_stocks(lots: [Lot], stocks: [Stock], item: ItemId, label: Label, per_unit: Int) {
  spec own = stocks.filter(stock => stock.item == item)

  require lots.size == own.size,
    every at, stock in own {
      lots[at].arrives == stock.arrives
        and lots[at].use_by == stock.use_by
        and stock.amount.equals(lots[at].amount.value(), per_unit)
    }

  claim held_as(lots, label) == stocked(stocks, item, label, per_unit)

  prove every at, stock in own { grains(stock.amount, per_unit) == lots[at].amount.value() }
  prove held_as(lots, label) == stocked(own, item, label, per_unit)
}

proof fn carries_cargo(
  now: Order,
  was: Order,
  line: OrderLine,
  cargo: Lot,
  label: Label,
  per_unit: Int,
) {
  require every earlier in was.lines { earlier.item != line.item }
  require now.lines == if line.cases.is_zero() { was.lines } else { was.lines + [line] }
  require cargo.arrives == now.boat.date, cargo.use_by == line.use_by
  require line.case.amount.equals(grains(line.case.amount, per_unit), per_unit)
  require line.case.amount.equals(cargo.amount.value(), line.cases.value() * per_unit)
  claim carried(now, line.item, label, per_unit) == held_as([cargo], label)

  prove cargo.amount.value() == line.cases.value() * grains(line.case.amount, per_unit)
}

// Says whether the meals' pulls grew by just these draws.
spec fn gained_draws(
  now: [Service],
  was: [Service],
  item: ItemId,
  wants: [Want],
  provision: Provision,
  draws: [Draw],
) -> Bool {
  per_unit = provision.grains_per_unit.value()
  only_gained(now, was, item)
    and (if is_whole(was, item, per_unit) { is_whole(now, item, per_unit) } else { true })
    and (every at, service in now {
      pulled(service, item, per_unit)
        == pulled(was[at], item, per_unit) + drawn_for_meal(draws, wants, at)
    })
    and every label: Label {
      taken(now, item, label, per_unit)
        == taken(was, item, label, per_unit) + drawn_as(draws, provision.supply.ledger.lots, label)
    }
}

proof fn one_more_draw(
  now: [Service],
  before: [Service],
  was: [Service],
  pull: Pull,
  wants: [Want],
  provision: Provision,
  done: Int,
) {
  spec books = provision.supply.ledger
  spec per_unit = provision.grains_per_unit.value()

  require 0 <= done < books.draws.size, provision.has_needs(wants), are_dated(wants, was)

  spec draw = books.draws[done]
  spec meal = wants[draw.need].meal

  require gained_draws(before, was, pull.item, wants, provision, books.draws[..done])
  require pull.measure.amount.equals(draw.amount.value(), per_unit),
    pull.label() == books.lots[draw.lot].label()
  require have_same_meals(now, before), now[meal].pulls == before[meal].pulls + [pull]
  require every at in 0..now.size { at == meal or now[at].pulls == before[at].pulls }

  claim gained_draws(now, was, pull.item, wants, provision, books.draws[..done + 1])

  amount = draw.amount.value()
  prove grains(pull.measure.amount, per_unit) == amount
  prove books.draws[..done + 1] == books.draws[..done] + [draw]
  prove every at in 0..now.size {
    pulled(now[at], pull.item, per_unit)
      == pulled(before[at], pull.item, per_unit) + if at == meal { amount } else { 0 }
  }

  prove every label: Label {
    taken(now, pull.item, label, per_unit)
      == taken(before, pull.item, label, per_unit) + if pull.label() == label { amount } else { 0 }
  } by {
    sum_differs_at(
      range_list(0, now.size),
      meal,
      at => taken_by(now[at], pull.item, label, per_unit),
      at => taken_by(before[at], pull.item, label, per_unit),
    )
  }
}

// Says whether each boat's order gained that boat's cases, and nothing else.
spec fn gained_cases(
  now: [Order],
  was: [Order],
  item: ItemId,
  case: Case,
  provision: Provision,
) -> Bool {
  (cases, lots) = (provision.supply.cases, provision.supply.ledger.lots)
  have_same_boats(now, was)
    and cases.size == now.size
    and now.size <= lots.size
    and every at, order in now {
      line = OrderLine {
        item,
        cases: cases[at],
        case,
        use_by: lots[lots.size - now.size + at].use_by,
      }

      order.lines == if cases[at].is_zero() { was[at].lines } else { was[at].lines + [line] }
    }
}

proof fn feeds(now: Draft, was: Draft, item: ItemId, wants: [Want], provision: Provision) {
  spec books = provision.supply.ledger
  spec per_unit = provision.grains_per_unit.value()

  require was.is_without(item), are_wants_of(wants, was.services, item), provision.has_needs(wants)
  require gained_draws(now.services, was.services, item, wants, provision, books.draws)

  claim if books.unmet.all(unmet => unmet.is_zero()) { is_fed(now.services, item) }

  prove every at, want in wants {
    drawn_for_meal(books.draws, wants, want.meal) == ledger.drawn_for(books.draws, at)
  }

  prove every at, service in now.services {
    if not service.meal.needs.has(item) { drawn_for_meal(books.draws, wants, at) == 0 }
  }

  prove every service in was.services { pulled(service, item, per_unit) == 0 }
  prove if books.unmet.all(unmet => unmet.is_zero()) {
    is_measured_out(now.services, item, per_unit)
  }
}

proof fn covers(
  now: Draft,
  was: Draft,
  stocks: [Stock],
  item: ItemId,
  case: Case,
  wants: [Want],
  provision: Provision,
) {
  spec books = provision.supply.ledger
  spec per_unit = provision.grains_per_unit.value()
  spec own = stocks.filter(stock => stock.item == item)

  require was.is_without(item),
    provision.has_lots(own, was.orders.map(order => order.boat.date), case)
  require gained_draws(now.services, was.services, item, wants, provision, books.draws)
  require gained_cases(now.orders, was.orders, item, case, provision)

  claim is_covered(now.services, now.orders, stocks, item)

  prove every label: Label { taken(was.services, item, label, per_unit) == 0 }

  prove every label: Label {
    drawn_as(books.draws, books.lots, label) <= held_as(books.lots, label)
  } by {
    books.not_overdrawn(books.lots.size, label)
  }

  prove every label: Label {
    held_as(books.lots[..own.size], label) == stocked(stocks, item, label, per_unit)
  } by {
    holds_stocks(books.lots[..own.size], stocks, item, label, per_unit)
  }

  prove every label: Label {
    held_as(books.lots[own.size..], label) == shipped(now.orders, item, label, per_unit)
  } by {
    prove every at, order in now.orders {
      carried(order, item, label, per_unit) == held_as([books.lots[own.size + at]], label)
    } by {
      cargo = books.lots[own.size + at]
      line = OrderLine { item, cases: provision.supply.cases[at], case, use_by: cargo.use_by }
      carries_cargo(order, was.orders[at], line, cargo, label, per_unit)
    }
  }

  prove every label: Label {
    held_as(books.lots, label)
      == held_as(books.lots[..own.size], label) + held_as(books.lots[own.size..], label)
  }

  prove is_within_supply(now.services, now.orders, stocks, item, per_unit)
}

proof fn opens(
  now: Draft,
  was: Draft,
  own: [Stock],
  item: ItemId,
  case: Case,
  wants: [Want],
  provision: Provision,
) {
  spec books = provision.supply.ledger
  spec per_unit = provision.grains_per_unit.value()

  require was.is_without(item),
    provision.has_lots(own, was.orders.map(order => order.boat.date), case),
    provision.opens_every_case(case)
  require gained_draws(now.services, was.services, item, wants, provision, books.draws)
  require gained_cases(now.orders, was.orders, item, case, provision)

  claim is_all_opened(now.services, now.orders, item)

  prove case.amount.equals(grains(case.amount, per_unit), per_unit)
  prove every at, order in now.orders {
    label = books.lots[own.size + at].label()
    carried(order, item, label, per_unit) - taken(now.services, item, label, per_unit)
      < grains(case.amount, per_unit)
  } by {
    cargo = books.lots[own.size + at]
    line = OrderLine { item, cases: provision.supply.cases[at], case, use_by: cargo.use_by }
    carries_cargo(order, was.orders[at], line, cargo, cargo.label(), per_unit)
    none_taken(was, item, cargo.label(), per_unit)
    prove ledger.drawn_from(books.draws, own.size + at)
      <= drawn_as(books.draws, books.lots, cargo.label())
  }

  prove leaves_no_case(now.services, now.orders, item, per_unit)
}

proof fn others_stay_opened(now: Draft, was: Draft, item: ItemId, other: ItemId) {
  require only_gained(now.services, was.services, item),
    only_gained_lines(now.orders, was.orders, item)
  require other != item, is_all_opened(was.services, was.orders, other)
  claim is_all_opened(now.services, now.orders, other)

  prove every per_unit: Nat {
    if leaves_no_case(was.services, was.orders, other, per_unit.value()) {
      leaves_no_case(now.services, now.orders, other, per_unit.value())
    }
  } by {
    prove every label: Label {
      taken(now.services, other, label, per_unit.value())
        == taken(was.services, other, label, per_unit.value())
    } by {
      same_taken(now.services, was.services, item, other, label, per_unit.value())
    }

    prove every at, order in now.orders {
      every label: Label {
        carried(order, other, label, per_unit.value())
          == carried(was.orders[at], other, label, per_unit.value())
      }
    } by {
      same_carried(order, was.orders[at], other, label, per_unit.value())
    }
  }
}
