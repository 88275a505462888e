// Decides how many cases of one food each open boat carries.
//
// A meal orders from the last open boat before it, which brings the freshest food. Each boat in
// turn carries the fewest cases that see its meals through, after the stores, the sent cargo and
// what's left from before. Meals that none can reach are stranded, and their share is kept back.
//
// A boat that may be late only counts as before a meal if it's sure to have come by then. Its cargo
// keeps no longer for that, since the boat may as well be on time.
import big { Nat }
import time { Date }
import ./catalog { Days }
import ./ledger { Label, Lateness, Ledger, Lot, Need, has_come }

// The amounts are all in one unit. The needs and the boats are in order of date. `stocks` are the
// stores and the sent cargo, and `boats` are the open ones.
pub data Request {
  needs: List<Need>,
  stocks: List<Lot>,
  boats: List<Date>,
  case: Nat,
  keeps: Days?,
  late: Lateness,
} where not case.is_zero()

// `cases` has a count for each boat. The ledger's lots are the stocks, and then one for each boat.
pub data Supply { cases: List<Nat>, ledger: Ledger }

// Says whether a lot is just what this boat brings in this many cases.
spec fn is_cargo(lot: Lot, request: Request, boat: Date, cases: Nat) -> Bool {
  lot.arrives == boat
    and lot.amount.value() == cases.value() * request.case.value()
    and lot.use_by == (if request.keeps is some(days) { boat.plus_days(days) } else { none })
}

pub fn order(request: Request) -> Supply {
  proved require request.needs.map(need => need.date).is_sorted() and request.boats.is_sorted()

  // The ledger is for these meals, and holds nothing but the stocks and the cases that are ordered.
  claim result.ledger.needs == request.needs and result.ledger.late == request.late
  claim result.cases.size == request.boats.size
  claim result.ledger.lots.size == request.stocks.size + request.boats.size
  claim result.ledger.lots[..request.stocks.size] == request.stocks
  claim every at, boat in request.boats {
    is_cargo(result.ledger.lots[request.stocks.size + at], request, boat, result.cases[at])
  }

  // Every case is opened: less than one is left of each boat's cargo.
  claim every at in 0..request.boats.size {
    result.ledger.left[request.stocks.size + at].value() < request.case.value()
  }

  var ledger = Ledger(request.needs, request.stocks, request.late), cases = List<Nat>()
  var needs_by_boat = List.filled(request.boats.size, List<Size>())
  var stranded = List<Size>(), fed: Size = 0
  first_sent = request.stocks.filter_map(lot => lot.arrives).min()
  for at, need in request.needs {
    invariant every boat, needs in needs_by_boat {
      are_reached(
        request.needs,
        needs,
        request.boats[boat],
        request.use_by(request.boats[boat]),
        request.late,
      ) and every earlier in needs { earlier < at }
    }

    if request.boat_for(need.date) is some(boat) {
      needs_by_boat[boat].push(at)
    } else if first_sent is some(arrival) and has_come(arrival, need.date, request.late) {
      // Fed now, it might take stores that an earlier meal could use, where sent cargo would do.
      stranded.push(at)
    } else {
      // It has only the stores, and gets the first call on them, since the others can order more.
      ledger.feed(at)
    }
  }

  for at, boat in request.boats {
    invariant ledger.needs == request.needs and ledger.late == request.late and cases.size == at
    invariant ledger.lots.size == request.stocks.size + at
      and ledger.lots[..request.stocks.size] == request.stocks
    invariant every earlier in 0..at {
      is_cargo(
        ledger.lots[request.stocks.size + earlier],
        request,
        request.boats[earlier],
        cases[earlier],
      ) and ledger.left[request.stocks.size + earlier].value() < request.case.value()
    }

    spec before = ledger
    while fed < stranded.size
        and not has_come(boat, request.needs[stranded[fed]].date, request.late) {
      invariant ledger.was_drawn_from(before)

      ledger.feed(stranded[fed])
      fed += 1
    }

    (needs, use_by) = (needs_by_boat[at], request.use_by(boat))
    cases.push(deliver(edit ledger, needs, stranded[fed..], boat, use_by, request.case))
  }

  for need in stranded[fed..] { ledger.feed(need) }

  Supply { cases, ledger }
}

// Says whether these are positions of needs, in order, that a boat's cargo is good for.
spec fn are_reached(all: [Need], needs: [Size], boat: Date, use_by: Date?, late: Int) -> Bool {
  (every at in needs {
    at < all.size
      and boat.day_number() + late < all[at].date.day_number()
      and (if use_by is some(expiry) { all[at].date <= expiry } else { true })
  })
    and every later in 0..needs.size {
      every earlier in 0..later { needs[earlier] < needs[later] }
    }
}

spec fn lacking(ledger: Ledger, needs: [Size]) -> Int {
  needs.sum(at => if at < ledger.unmet.size { ledger.unmet[at].value() } else { 0 })
}

// Receives the cases that a boat's meals need, feeds those meals, and returns the count of cases.
// They leave enough for the stranded meals, which all come after the cargo expires.
fn deliver(
  edit ledger: Ledger,
  needs: [Size],
  stranded: [Size],
  boat: Date,
  use_by: Date?,
  case: Nat,
) -> Nat {
  spec last = (old ledger).lots.size
  require not case.is_zero()
  proved require are_reached(ledger.needs, needs, boat, use_by, ledger.late)

  claim ledger.late == (old ledger).late
    and ledger.needs == (old ledger).needs
    and ledger.lots.size == last + 1
    and ledger.lots[..last] == (old ledger).lots
  claim ledger.lots[last].arrives == boat and ledger.lots[last].use_by == use_by
  claim ledger.lots[last].amount.value() == result.value() * case.value()
  claim every at in 0..last { ledger.left[at].value() <= (old ledger).left[at].value() }
  claim ledger.left[last].value() < case.value()

  // The cargo can only be for what's still lacking when its turn comes.
  for need in needs { ledger.feed(need, ahead_of: Label { arrives: boat, use_by }) }
  count = cases_for(shortfall(ledger, boat, needs, stranded), case)
  ledger.receive(Lot { arrives: boat, use_by, amount: count.mul(case) })
  spec full = ledger
  for done, need in needs {
    invariant every later in done..needs.size {
      ledger.unmet[needs[later]] == full.unmet[needs[later]]
    }

    invariant ledger.left[last].value()
      <= max(full.left[last].value() - lacking(full, needs[..done]), 0)

    ledger.draw(need, ledger.lots.size - 1)
    ledger.feed(need)
  }

  count
}

// Returns none if the cargo keeps forever, or until after the calendar ends.
fn Request.use_by(self, boat: Date) -> Date? { boat.plus_days(try @keeps) }

// Returns the last boat that has come by this date, unless its cargo would have expired by then.
fn Request.boat_for(self, date: Date) -> Size? {
  last = try Size.of(@boats.partition_point(boat => has_come(boat, date, @late)) - 1)
  if @use_by(@boats[last]) is some(expiry) and expiry < date { none } else { last }
}

// Returns how much more a boat's needs take than the ledger can give them, once the later stranded
// meals have their share.
fn shortfall(ledger: Ledger, boat: Date, needs: [Size], stranded: [Size]) -> Nat {
  proved require every at in needs { at < ledger.needs.size }
  claim result.value() <= lacking(ledger, needs)

  if needs.all(at => ledger.unmet[at].is_zero()) { return Nat.zero() }
  var trial = ledger.trial(boat), total = Nat.zero()

  // What these can't find is a shortage, which no order can mend.
  for at in reverse stranded { _ = trial.set_aside(ledger.needs[at].date, ledger.unmet[at]) }
  for done, at in reverse needs {
    invariant total.value() <= lacking(ledger, needs[done..])

    total = total.add(trial.set_aside(ledger.needs[at].date, ledger.unmet[at]))
  }

  total
}

// This is the only place where an amount is rounded.
fn cases_for(amount: Nat, case: Nat) -> Nat {
  require not case.is_zero()

  // The cases cover the amount, and one fewer wouldn't.
  claim result.value() * case.value() >= amount.value()
  claim (result.value() - 1) * case.value() < amount.value()

  division = amount.div_rem(case) else panic("a case isn't empty")
  if division.remainder.is_zero() {
    division.quotient
  } else {
    division.quotient.add(Nat.from_u64(1))
  }
}
