// Terms and lemmas for proving the claims on a Plan.
part of plan

spec fn are_dated(wants: [Want], services: [Service]) -> Bool {
  every want in wants {
    want.meal < services.size and want.date == services[want.meal].meal.date
  }
}

// Says whether these are the wants of all the meals that need this food, each once and in order.
spec fn are_wants_of(wants: [Want], services: [Service], item: ItemId) -> Bool {
  are_dated(wants, services)
    and (every want in wants { services[want.meal].meal.needs.get(item) == want.amount })
    and (every later in 0..wants.size {
      every earlier in 0..later { wants[earlier].meal < wants[later].meal }
    })
    and every at, service in services {
      if service.meal.needs.has(item) {
        any want in wants { want.meal == at }
      }
    }
}

spec fn Draft.is_without(self, item: ItemId) -> Bool {
  every service in @services {
    every pull in service.pulls { pull.item != item }
  }
}

// Says whether the only change is that pulls of this food were added.
spec fn only_gained(now: [Service], was: [Service], item: ItemId) -> Bool {
  have_same_meals(now, was) and every at, service in now {
    was[at].pulls.is_prefix_of(service.pulls)
      and every added in was[at].pulls.size..service.pulls.size {
        service.pulls[added].item == item
      }
  }
}

proof fn unneeded_is_fed(draft: Draft, item: ItemId) {
  require draft.is_without(item),
    every service in draft.services { not service.meal.needs.has(item) }
  claim is_fed(draft.services, item)

  prove is_measured_out(draft.services, item, Nat.from_u64(1).value())
}

proof fn others_stay_fed(now: [Service], was: [Service], item: ItemId, other: ItemId) {
  require only_gained(now, was, item), other != item, is_fed(was, other)
  claim is_fed(now, other)

  prove every per_unit: Nat {
    if is_measured_out(was, other, per_unit.value()) {
      is_measured_out(now, other, per_unit.value())
    }
  } by {
    prove every at in 0..now.size {
      pulled(now[at], other, per_unit.value()) == pulled(was[at], other, per_unit.value())
    }
  }
}

spec fn drawn_for_meal(draws: [Draw], wants: [Want], meal: Int) -> Int {
  draws.sum(draw => if draw.need < wants.size and wants[draw.need].meal == meal {
    draw.amount.value()
  } else {
    0
  })
}

spec fn have_same_meals(now: [Service], was: [Service]) -> Bool {
  now.size == was.size and every at, service in now { identical(service.meal, was[at].meal) }
}

spec fn have_same_boats(now: [Order], was: [Order]) -> Bool {
  now.size == was.size and every at, order in now { order.boat == was[at].boat }
}
