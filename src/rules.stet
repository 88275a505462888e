// What the claims on a Plan mean. None of this runs.
//
// To add up fractions, a rule counts a food in grains, with `per_unit` of them in its case's unit.
// Any size of grain will do, as long as each pull of that food is a whole number of them.
import big { Nat }
import ./catalog { Catalog, ItemId }
import ./fraction { Fraction }
import ./ledger { Label }
import ./plan { Order, Service }
import ./schedule { Stock }

pub spec fn are_in_date(services: [Service], late: Int) -> Bool {
  every service in services {
    every pull in service.pulls {
      (if pull.arrives is some(arrival) {
        arrival.day_number() + late < service.meal.date.day_number()
      } else {
        true
      }) and (if pull.use_by is some(expiry) { service.meal.date <= expiry } else { true })
    }
  }
}

pub spec fn are_in_case_units(services: [Service], foods: Catalog) -> Bool {
  every service in services {
    every pull in service.pulls {
      foods.items.get(Int(pull.item)) is some(food)
        and food.sourcing is :bought(case)
        and pull.measure.unit == case.unit
    }
  }
}

pub spec fn follow_catalog(orders: [Order], foods: Catalog) -> Bool {
  every order in orders {
    every line in order.lines {
      foods.items.get(Int(line.item)) is some(food)
        and food.sourcing == :bought(line.case)
        and line.use_by
          == (if line.case.keeps is some(days) { order.boat.date.plus_days(days) } else { none })
    }
  }
}

// This rounds down.
pub spec fn grains(amount: Fraction, per_unit: Int) -> Int {
  amount.top() * per_unit / amount.bottom()
}

pub spec fn is_whole(services: [Service], item: ItemId, per_unit: Int) -> Bool {
  per_unit > 0 and every service in services {
    every pull in service.pulls {
      if pull.item == item {
        pull.measure.amount.equals(grains(pull.measure.amount, per_unit), per_unit)
      }
    }
  }
}

pub spec fn pulled(service: Service, item: ItemId, per_unit: Int) -> Int {
  service.pulls.sum(pull => if pull.item == item {
    grains(pull.measure.amount, per_unit)
  } else {
    0
  })
}

pub spec fn is_measured_out(services: [Service], item: ItemId, per_unit: Int) -> Bool {
  is_whole(services, item, per_unit) and every service in services {
    total = pulled(service, item, per_unit)
    if service.meal.needs.get(item) is some(need) {
      need.equals(total, per_unit)
    } else {
      total == 0
    }
  }
}

pub spec fn is_fed(services: [Service], item: ItemId) -> Bool {
  any per_unit: Nat { is_measured_out(services, item, per_unit.value()) }
}

pub spec fn taken_by(service: Service, item: ItemId, label: Label, per_unit: Int) -> Int {
  service.pulls.sum(pull => if pull.item == item and pull.label() == label {
    grains(pull.measure.amount, per_unit)
  } else {
    0
  })
}

// What all the meals take out of this food that has these dates.
pub spec fn taken(services: [Service], item: ItemId, label: Label, per_unit: Int) -> Int {
  services.sum(service => taken_by(service, item, label, per_unit))
}

pub spec fn stocked(stocks: [Stock], item: ItemId, label: Label, per_unit: Int) -> Int {
  stocks.sum(
    stock => if stock.item == item
        and stock.arrives == label.arrives
        and stock.use_by == label.use_by {
      grains(stock.amount, per_unit)
    } else {
      0
    }
  )
}

pub spec fn carried(order: Order, item: ItemId, label: Label, per_unit: Int) -> Int {
  order.lines.sum(
    line => if line.item == item
        and label.arrives == order.boat.date
        and label.use_by == line.use_by {
      line.cases.value() * grains(line.case.amount, per_unit)
    } else {
      0
    }
  )
}

pub spec fn shipped(orders: [Order], item: ItemId, label: Label, per_unit: Int) -> Int {
  orders.sum(order => carried(order, item, label, per_unit))
}

pub spec fn is_within_supply(
  services: [Service],
  orders: [Order],
  stocks: [Stock],
  item: ItemId,
  per_unit: Int,
) -> Bool {
  is_whole(services, item, per_unit) and every label: Label {
    taken(services, item, label, per_unit)
      <= stocked(stocks, item, label, per_unit) + shipped(orders, item, label, per_unit)
  }
}

pub spec fn is_covered(
  services: [Service],
  orders: [Order],
  stocks: [Stock],
  item: ItemId,
) -> Bool {
  any per_unit: Nat {
    is_within_supply(services, orders, stocks, item, per_unit.value())
  }
}

pub spec fn leaves_no_case(
  services: [Service],
  orders: [Order],
  item: ItemId,
  per_unit: Int,
) -> Bool {
  is_whole(services, item, per_unit) and every order in orders {
    every line in order.lines {
      if line.item == item {
        label = Label { arrives: order.boat.date, use_by: line.use_by }
        case = grains(line.case.amount, per_unit)
        line.case.amount.equals(case, per_unit)
          and carried(order, item, label, per_unit) - taken(services, item, label, per_unit) < case
      }
    }
  }
}

pub spec fn is_all_opened(services: [Service], orders: [Order], item: ItemId) -> Bool {
  any per_unit: Nat { leaves_no_case(services, orders, item, per_unit.value()) }
}
