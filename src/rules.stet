// What the claims on a Plan mean. None of this runs.
import ./catalog { Catalog }
import ./plan { Order, Service }

pub spec fn are_in_date(services: [Service]) -> Bool {
  every service in services {
    every pull in service.pulls {
      (if pull.arrives is some(arrival) { arrival < service.meal.date } else { true })
        and (if pull.use_by is some(expiry) { service.meal.date <= expiry } else { true })
    }
  }
}

pub spec fn follow_catalog(orders: [Order], foods: Catalog) -> Bool {
  every order in orders {
    every line in order.lines {
      foods.items.get(Int(line.item)) is some(food)
        and food.supply == :bought(line.case)
        and line.use_by
          == (if line.case.keeps is some(days) { order.boat.date.plus_days(days) } else { none })
    }
  }
}
