// Decides how many cases of one food each boat carries.
//
// A meal orders from the last boat before it, which brings the freshest food. Each boat in turn
// carries the fewest cases that see its meals through, after what's left from before.
import big { Nat }
import time { Date }
import ./catalog { Days }
import ./ledger { Ledger, Lot, Need }

// The amounts are all in one unit. The needs and the boats are in order of date.
pub data Request {
  needs: List<Need>,
  stores: List<Lot>,
  boats: List<Date>,
  case: Nat,
  keeps: Days?,
} where not case.is_zero()

// `cases` has a count for each boat. The ledger's lots are the stores, and then one for each boat.
pub data Supply { cases: List<Nat>, ledger: Ledger }

// Says whether a lot is just what this boat brings in this many cases.
spec fn is_cargo(lot: Lot, request: Request, boat: Date, cases: Nat) -> Bool {
  lot.arrives == boat
    and lot.amount.value() == cases.value() * request.case.value()
    and lot.use_by == (if request.keeps is some(days) { boat.plus_days(days) } else { none })
}

pub fn order(request: Request) -> Supply {
  // The ledger is for these meals, and holds nothing but the stores and the cases that are ordered.
  claim result.ledger.needs == request.needs
  claim result.cases.size == request.boats.size
  claim result.ledger.lots.size == request.stores.size + request.boats.size
  claim result.ledger.lots[..request.stores.size] == request.stores
  claim every at, boat in request.boats {
    is_cargo(result.ledger.lots[request.stores.size + at], request, boat, result.cases[at])
  }

  var ledger = Ledger(request.needs, request.stores), cases = List<Nat>()
  var needs_by_boat = List.filled(request.boats.size, List<Size>())

  // Meals that no boat can reach get the first call on the stores, since the others can order more.
  for at, need in request.needs {
    if request.boat_for(need.date) is some(boat) {
      needs_by_boat[boat].push(at)
    } else {
      ledger.feed(at)
    }
  }

  for at, boat in request.boats {
    count = cases_for(shortfall(ledger, needs_by_boat[at]), request.case)
    ledger.receive(Lot {
      arrives: boat,
      use_by: request.use_by(boat),
      amount: count.mul(request.case),
    })

    cases.push(count)
    for need in needs_by_boat[at] { ledger.feed(need) }
  }

  Supply { cases, ledger }
}

// Returns none if the cargo keeps forever, or until after the calendar ends.
fn Request.use_by(self, boat: Date) -> Date? { boat.plus_days(try @keeps) }

// Returns the last boat before this date, unless its cargo would have expired by then.
fn Request.boat_for(self, date: Date) -> Size? {
  last = try Size.of(@boats.partition_point(boat => boat < date) - 1)
  if @use_by(@boats[last]) is some(expiry) and expiry < date { none } else { last }
}

// Returns how much more these needs take than the ledger can give them. All its lots have arrived
// by then, so the needs from any one onward can only share what's still good on that one's date.
fn shortfall(ledger: Ledger, needs: [Size]) -> Nat {
  var onward = Nat.zero(), worst = Nat.zero()
  for at in reverse needs {
    need = ledger.needs[at]
    onward = onward.add(need.amount)
    if onward.checked_sub(ledger.available_on(need.date)) is some(gap) and gap.compare(worst) > 0 {
      worst = gap
    }
  }

  worst
}

// This is the only place where an amount is rounded.
fn cases_for(amount: Nat, case: Nat) -> Nat {
  require not case.is_zero()

  // The cases cover the amount, and one fewer wouldn't.
  claim result.value() * case.value() >= amount.value()
  claim (result.value() - 1) * case.value() < amount.value()

  division = amount.div_rem(case) else panic("a case isn't empty")
  if division.remainder.is_zero() {
    division.quotient
  } else {
    division.quotient.add(Nat.from_u64(1))
  }
}
