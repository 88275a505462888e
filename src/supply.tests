import ./helpers { day }

// A request in small numbers. A need is a day and an amount, and a store is a last day and an
// amount.
type Day = Int where 1 <= it <= 9
type Amount = Int where 1 <= it <= 12
type Keeps = Int where 1 <= it <= 6
type Entries = List<(Day, Amount)> where it.size <= 6
data Sketch { needs: Entries, stores: Entries = [], boats: List<Day>, case: Amount, keeps: Keeps? }

fn nat(number: Int) -> Nat { Nat.from_u64(u64(number)) }

fn ints(numbers: [Nat]) -> List<Int> { numbers.map(n => Int(n.to_u64() else panic("it's small"))) }

fn Sketch.boat_days(self) -> List<Day> { Set.of(@boats).keys().sorted() }

// Returns each boat's cases, and what each need lacks.
fn Sketch.outcome(self) -> (List<Int>, List<Int>) {
  supply = order(Request {
    needs: @needs.sorted().map(((on, amount)) => Need { date: day(on), amount: nat(amount) }),
    stores: @stores.map(((last, amount)) => Lot {
      arrives: none,
      use_by: day(last),
      amount: nat(amount),
    }),
    boats: @boat_days().map(on => day(on)),
    case: nat(@case),
    keeps: @keeps.map(days => Days(days)),
  })

  (ints(supply.cases), ints(supply.ledger.unmet))
}

test "an order is rounded up once, and the spare carries over while it keeps" {
  sketch = Sketch { needs: [(2, 3), (3, 3), (6, 4)], boats: [1, 5], case: 10, keeps: 5 }
  expect sketch.outcome() == ([1, 0], [0, 0, 0])
  expect Sketch { ..sketch, keeps: 4 }.outcome() == ([1, 1], [0, 0, 0])
  expect Sketch { ..sketch, case: 3 }.outcome() == ([2, 2], [0, 0, 0])
}

test "a meal on a boat's day orders from the boat before" {
  expect Sketch { needs: [(1, 2), (5, 2)], boats: [1, 5], case: 1, keeps: none }.outcome()
    == ([2, 0], [2, 0])
}

test "stores that expire between two meals only count for the first" {
  expect Sketch {
    needs: [(2, 1), (4, 5)],
    stores: [(3, 12)],
    boats: [1],
    case: 1,
    keeps: 6,
  }.outcome() == ([5], [0, 0])
}

test "stores are kept back for a meal that no boat can reach" {
  expect Sketch {
    needs: [(2, 4), (9, 4)],
    stores: [(9, 4)],
    boats: [1],
    case: 4,
    keeps: 2,
  }.outcome() == ([1], [0, 0])
}

// The least that any way of sharing out the food leaves unmet. By Hall's theorem, that's the most
// by which any set of meals needs more than all the food that's good for one of them.
fn Sketch.least_unmet(self, cases: [Int]) -> Int {
  var worst = 0
  for mask in 0..(1 << @needs.size) {
    var chosen = List<(Day, Amount)>()
    for at, need in @needs {
      if ((mask >> at) & 1) == 1 { chosen.push(need) }
    }

    var gap = chosen.sum(need => Int(need.1))
    for (last, amount) in @stores {
      if chosen.any(need => need.0 <= last) { gap -= amount }
    }

    for at, boat in @boat_days() {
      if chosen.any(need => need.0 > boat and need.0 - boat <= (@keeps else 99)) {
        gap -= cases[at] * @case
      }
    }

    worst = max(worst, gap)
  }

  worst
}

test "meals go short only if they must, and no boat could carry less" (sketch: Sketch) {
  (cases, unmet) = sketch.outcome()
  plenty = List.filled(cases.size, 99)
  expect unmet.sum() == sketch.least_unmet(plenty)
  expect unmet.sum() == sketch.least_unmet(cases)
  for at, count in cases {
    if count == 0 { continue }

    // Not even if the later boats brought plenty.
    expect sketch.least_unmet(cases[..at] + [count - 1] + plenty[at + 1..]) > unmet.sum()
  }
}
