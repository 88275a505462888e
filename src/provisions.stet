// Plans one food, from the meals' exact fractions to the cases on each boat.
//
// The ledger counts in grains. A grain is a part of the case's unit that's so small that every
// amount of this food is a whole number of them, so nothing is rounded on the way.
import big { Nat }
import time { Date }
import ./catalog { Case }
import ./fraction { Fraction }
import ./ledger { Lateness, Ledger, Lot, Need }
import ./schedule { Stock }
import ./supply { Request, Supply }

// `meal` is a position in the plan's meals.
pub data Want { meal: Size, date: Date, amount: Fraction }

// The ledger has a need for each want, in the same order.
pub data Provision { grains_per_unit: Nat, supply: Supply } where not grains_per_unit.is_zero()

// The ledger has each meal's amount exactly, with its date.
pub spec fn Provision.has_needs(self, wants: [Want]) -> Bool {
  needs = @supply.ledger.needs
  needs.size == wants.size and every at, want in wants {
    needs[at].date == want.date
      and want.amount.equals(needs[at].amount.value(), @grains_per_unit.value())
  }
}

// Its first lots are exactly the stocks. The rest are each open boat's whole cases, which keep for
// as long as the catalog says.
pub spec fn Provision.has_lots(self, stocks: [Stock], boats: [Date], case: Case) -> Bool {
  (lots, per_unit) = (@supply.ledger.lots, @grains_per_unit.value())
  lots.size == stocks.size + boats.size
    and @supply.cases.size == boats.size
    and (every at, stock in stocks {
      lots[at].arrives == stock.arrives
        and lots[at].use_by == stock.use_by
        and stock.amount.equals(lots[at].amount.value(), per_unit)
    })
    and (any size: Nat { case.amount.equals(size.value(), per_unit) })
    and every at, boat in boats {
      cargo = lots[stocks.size + at]
      cargo.arrives == boat
        and cargo.use_by == (if case.keeps is some(days) { boat.plus_days(days) } else { none })
        and case.amount.equals(cargo.amount.value(), @supply.cases[at].value() * per_unit)
    }
}

// Less than a case is left of each boat's cargo.
pub spec fn Provision.opens_every_case(self, case: Case) -> Bool {
  left = @supply.ledger.left
  @supply.cases.size <= left.size and every at in left.size - @supply.cases.size..left.size {
    left[at].value() * case.amount.bottom() < case.amount.top() * @grains_per_unit.value()
  }
}

pub fn provide(
  wants: [Want],
  stocks: [Stock],
  boats: [Date],
  case: Case,
  late: Lateness,
) -> Provision {
  proved require wants.map(want => want.date).is_sorted() and boats.is_sorted()
  claim result.has_needs(wants)
  claim result.has_lots(stocks, boats, case)
  claim result.opens_every_case(case)
  claim result.supply.ledger.late == late

  amounts = wants.map(want => want.amount) + stocks.map(stock => stock.amount) + [case.amount]
  per_unit = common_denominator(amounts)
  request = Request {
    needs: wants.map(want => Need { date: want.date, amount: in_grains(want.amount, per_unit) }),
    stocks: stocks.map(stock => {
      Lot {
        arrives: stock.arrives,
        use_by: stock.use_by,
        amount: in_grains(stock.amount, per_unit),
      }
    }),
    boats: copy boats,
    case: in_grains(case.amount, per_unit),
    keeps: case.keeps,
    late,
  }

  Provision { grains_per_unit: per_unit, supply: supply.order(request) }
}

fn common_denominator(amounts: [Fraction]) -> Nat {
  var common = Nat.from_u64(1)
  for amount in amounts {
    common = common.mul(fraction.divide_exactly(amount.denominator, amount.denominator.gcd(common)))
  }

  common
}

fn in_grains(amount: Fraction, per_unit: Nat) -> Nat {
  claim amount.equals(result.value(), per_unit.value())

  amount.numerator.mul(fraction.divide_exactly(per_unit, amount.denominator))
}

// Converts one of the ledger's amounts back to the case's unit.
pub fn Provision.in_units(self, grains: Nat) -> Fraction {
  claim result.equals(grains.value(), @grains_per_unit.value())

  Fraction(grains, @grains_per_unit)
}
