// Plans one food, from the meals' exact fractions to the cases on each boat.
//
// The ledger counts in grains. A grain is a part of the case's unit that's so small that every
// amount of this food is a whole number of them, so nothing is rounded on the way.
import big { Nat }
import time { Date }
import ./catalog { Case }
import ./fraction { Fraction }
import ./ledger { Ledger, Lot, Need }
import ./schedule { Stock }
import ./supply { Request, Supply }

// `meal` is a position in the plan's meals.
pub data Want { meal: Size, date: Date, amount: Fraction }

// The ledger has a need for each want, in the same order.
pub data Provision { grains_per_unit: Nat, supply: Supply } where not grains_per_unit.is_zero()

// The wants and the boats are in order of date.
pub fn provide(wants: [Want], stores: [Stock], boats: [Date], case: Case) -> Provision {
  spec books = result.supply.ledger

  proved require wants.map(want => want.date).is_sorted() and boats.is_sorted()

  // The ledger has each meal's amount and each store's exactly, with their dates.
  claim books.needs.size == wants.size
  claim every at, want in wants {
    books.needs[at].date == want.date
      and want.amount.equals(books.needs[at].amount.value(), result.grains_per_unit.value())
  }

  claim books.lots.size == stores.size + boats.size and result.supply.cases.size == boats.size
  claim every at, stock in stores {
    books.lots[at].arrives is none
      and books.lots[at].use_by == stock.use_by
      and stock.amount.equals(books.lots[at].amount.value(), result.grains_per_unit.value())
  }

  claim any size: Nat {
    case.amount.equals(size.value(), result.grains_per_unit.value())
  }

  // The rest of its food is each boat's whole cases, which keep for as long as the catalog says.
  claim every at, boat in boats {
    cargo = books.lots[stores.size + at]
    cargo.arrives == boat
      and cargo.use_by == (if case.keeps is some(days) { boat.plus_days(days) } else { none })
      and case.amount.equals(
        cargo.amount.value(),
        result.supply.cases[at].value() * result.grains_per_unit.value(),
      )
  }

  // Less than a case is left of each boat's cargo.
  claim every at in 0..boats.size {
    books.left[stores.size + at].value() * case.amount.bottom()
      < case.amount.top() * result.grains_per_unit.value()
  }

  amounts = wants.map(want => want.amount) + stores.map(stock => stock.amount) + [case.amount]
  per_unit = common_denominator(amounts)
  request = Request {
    needs: wants.map(want => Need { date: want.date, amount: in_grains(want.amount, per_unit) }),
    stores: stores.map(stock => {
      Lot { arrives: none, use_by: stock.use_by, amount: in_grains(stock.amount, per_unit) }
    }),
    boats: copy boats,
    case: in_grains(case.amount, per_unit),
    keeps: case.keeps,
  }

  Provision { grains_per_unit: per_unit, supply: supply.order(request) }
}

fn common_denominator(amounts: [Fraction]) -> Nat {
  var common = Nat.from_u64(1)
  for amount in amounts {
    common = common.mul(fraction.divide_exactly(amount.denominator, amount.denominator.gcd(common)))
  }

  common
}

fn in_grains(amount: Fraction, per_unit: Nat) -> Nat {
  claim amount.equals(result.value(), per_unit.value())

  amount.numerator.mul(fraction.divide_exactly(per_unit, amount.denominator))
}

// Converts one of the ledger's amounts back to the case's unit.
pub fn Provision.in_units(self, grains: Nat) -> Fraction {
  claim result.equals(grains.value(), @grains_per_unit.value())

  Fraction(grains, @grains_per_unit)
}
