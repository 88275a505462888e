import random
import ./helpers { day }

// A request in small numbers. A need is a day and an amount, and a store is a last day and an
// amount. A row of sent cargo is its boat's day, a last day and an amount.
type Day = Int where 1 <= it <= 9
type Amount = Int where 1 <= it <= 12
type Keeps = Int where 1 <= it <= 6
type Delay = Int where 0 <= it <= 3
type Entries = List<(Day, Amount)> where it.size <= 6

data Sketch {
  needs: Entries,
  stores: Entries = [],
  sent: List<(Day, Day?, Amount)> = [],
  boats: List<Day>,
  case: Amount,
  keeps: Keeps?,
  late: Delay = 0,
}

fn nat(number: Int) -> Nat { Nat.from_u64(u64(number)) }

fn ints(numbers: [Nat]) -> List<Int> { numbers.map(n => Int(n.to_u64() else panic("it's small"))) }

fn Sketch.boat_days(self) -> List<Day> { Set.of(@boats).keys().sorted() }

fn Sketch.supply(self) -> Supply {
  stores =
    @stores.map(((last, amount)) => Lot { arrives: none, use_by: day(last), amount: nat(amount) })
  sent = @sent.map(((boat, last, amount)) => {
    Lot { arrives: day(boat), use_by: last.map(on => day(on)), amount: nat(amount) }
  })

  order(Request {
    needs: @needs.sorted().map(((on, amount)) => Need { date: day(on), amount: nat(amount) }),
    stocks: stores + sent,
    boats: @boat_days().map(on => day(on)),
    case: nat(@case),
    keeps: @keeps.map(days => Days(days)),
    late: @late,
  })
}

// Returns each boat's cases, and what each need lacks.
fn Sketch.outcome(self) -> (List<Int>, List<Int>) {
  supply = @supply()
  (ints(supply.cases), ints(supply.ledger.unmet))
}

test "an order is rounded up once, and the spare carries over while it keeps" {
  sketch = Sketch { needs: [(2, 3), (3, 3), (6, 4)], boats: [1, 5], case: 10, keeps: 5 }
  expect sketch.outcome() == ([1, 0], [0, 0, 0])
  expect Sketch { ..sketch, keeps: 4 }.outcome() == ([1, 1], [0, 0, 0])
  expect Sketch { ..sketch, case: 3 }.outcome() == ([2, 2], [0, 0, 0])
}

test "a meal on a boat's day orders from the boat before" {
  expect Sketch { needs: [(1, 2), (5, 2)], boats: [1, 5], case: 1, keeps: none }.outcome()
    == ([2, 0], [2, 0])
}

test "stores that expire between two meals only count for the first" {
  expect Sketch {
    needs: [(2, 1), (4, 5)],
    stores: [(3, 12)],
    boats: [1],
    case: 1,
    keeps: 6,
  }.outcome() == ([5], [0, 0])
}

test "stores are kept back for a meal that no boat can reach" {
  expect Sketch {
    needs: [(2, 4), (9, 4)],
    stores: [(9, 4)],
    boats: [1],
    case: 4,
    keeps: 2,
  }.outcome() == ([1], [0, 0])
}

test "an earlier boat makes up what a later sent one lacks, if the food keeps" {
  sketch = Sketch { needs: [(2, 2), (6, 9)], sent: [(5, 9, 4)], boats: [1], case: 1, keeps: 5 }
  expect sketch.outcome() == ([7], [0, 0])
  expect Sketch { ..sketch, keeps: 4 }.outcome() == ([2], [0, 5])
}

test "sent cargo is kept back for a meal that no open boat can reach" {
  sketch = Sketch { needs: [(3, 4), (9, 4)], sent: [(1, 9, 5)], boats: [2], case: 1, keeps: 2 }
  expect sketch.outcome() == ([3], [0, 0])
}

test "stores aren't kept back for a meal that sent cargo can feed" {
  expect Sketch {
    needs: [(2, 4), (8, 4)],
    stores: [(8, 4)],
    sent: [(7, 9, 4)],
    boats: [1],
    case: 1,
    keeps: 2,
  }.outcome() == ([0], [0, 0])
}

test "cargo that's only good between two meals feeds neither" {
  expect Sketch {
    needs: [(2, 3), (5, 3)],
    sent: [(2, 4, 9), (6, 3, 9)],
    boats: [1],
    case: 1,
    keeps: 6,
  }.outcome() == ([6], [0, 0])
}

test "the meals that a late boat may miss order from the boat before" {
  sketch = Sketch { needs: [(4, 1), (6, 1), (7, 1), (8, 1)], boats: [1, 5], case: 1, keeps: none }
  expect Sketch { ..sketch, late: 1 }.outcome() == ([2, 2], [0, 0, 0, 0])
  expect Sketch { ..sketch, late: 2 }.outcome() == ([3, 1], [0, 0, 0, 0])
  expect Sketch { ..sketch, late: 3 }.outcome() == ([3, 0], [1, 0, 0, 0])
}

test "food keeps no longer for a boat that may be late" {
  sketch = Sketch { needs: [(4, 1), (5, 1), (6, 1)], boats: [1], case: 1, keeps: 4, late: 2 }
  expect sketch.outcome() == ([2], [0, 0, 1])
  expect Sketch { ..sketch, keeps: 2 }.outcome() == ([0], [1, 1, 1])
}

// The least that any way of sharing out the food leaves unmet. By Hall's theorem, that's the most
// by which any set of meals needs more than all the food that's good for one of them.
fn Sketch.least_unmet(self, cases: [Int]) -> Int {
  var worst = 0
  for mask in 0..(1 << @needs.size) {
    var chosen = List<(Day, Amount)>()
    for at, need in @needs {
      if ((mask >> at) & 1) == 1 { chosen.push(need) }
    }

    var gap = chosen.sum(need => Int(need.1))
    for (last, amount) in @stores {
      if chosen.any(need => need.0 <= last) { gap -= amount }
    }

    for (boat, last, amount) in @sent {
      if chosen.any(need => boat + @late < need.0 <= (last else 9)) { gap -= amount }
    }

    for at, boat in @boat_days() {
      if chosen.any(need => need.0 > boat + @late and need.0 - boat <= (@keeps else 99)) {
        gap -= cases[at] * @case
      }
    }

    worst = max(worst, gap)
  }

  worst
}

// Feeds the meals by date, a unit at a time, from the lot that's first by its last day, the last
// day on which its boat may come, and its place. Returns what each meal lacks, and what's left of
// each lot.
fn Sketch.served_by_date(self, cases: [Int]) -> (List<Int>, List<Int>) {
  var lots = @stores.map(((last, amount)) => (Int(last), 0, Int(amount)))
  for (boat, last, amount) in @sent { lots.push((last else 99, boat + @late, amount)) }
  for at, boat in @boat_days() {
    lots.push((@keeps.map(days => boat + days) else 99, boat + @late, cases[at] * @case))
  }

  var unmet = List<Int>()
  for (on, amount) in @needs.sorted() {
    var lacking = Int(amount)
    while lacking > 0 {
      good = List
        .filled_by(lots.size, at => at)
        .filter(at => lots[at].1 < on <= lots[at].0 and lots[at].2 > 0)
      first = good.min_by(at => (lots[at].0, lots[at].1, at)) else break
      lots[first].2 -= 1
      lacking -= 1
    }

    unmet.push(lacking)
  }

  (unmet, lots.map(lot => lot.2))
}

fn Sketch.check_orders(self) {
  (cases, unmet) = @outcome()
  plenty = List.filled(cases.size, 99)
  expect unmet.sum() == @least_unmet(plenty)
  expect unmet.sum() == @least_unmet(cases)
  for at, count in cases {
    if count == 0 { continue }

    // Not even if the later boats brought plenty.
    expect @least_unmet(cases[..at] + [count - 1] + plenty[at + 1..]) > unmet.sum()
  }
}

fn Sketch.check_use(self) {
  supply = @supply()
  expect (ints(supply.ledger.unmet), ints(supply.ledger.left))
    == @served_by_date(ints(supply.cases))
  expect ints(supply.ledger.unmet) == @served_by_date(List.filled(supply.cases.size, 99)).0
}

fn Sketch.check_sending(self, is_sent: [Bool]) {
  (cases, unmet) = @outcome()
  var marked = Sketch { ..self, boats: [] }, others = List<Int>()
  for at, boat in @boat_days() {
    if is_sent[boat] {
      last = if @keeps is some(days) { Day.of(boat + days) } else { none }
      marked.sent.append(List.filled(cases[at], (boat, last, @case)))
    } else {
      marked.boats.push(boat)
      others.push(cases[at])
    }
  }

  expect marked.outcome() == (others, unmet)
}

// The orders are those for boats that are moved on by `late` days, unless meals would go short on
// those orders when the boats come on time and their food expires sooner.
fn Sketch.check_moving(self) {
  moved = Sketch {
    ..self,
    sent: @sent.filter_map(((boat, last, amount)) => (try Day.of(boat + @late), last, amount)),
    boats: @boats.filter_map(boat => Day.of(boat + @late)),
    late: 0,
  }

  // A boat that's moved past the last day has no meal to carry for.
  (cases, unmet) = moved.outcome()
  all_cases = cases + List.filled(@boat_days().size - cases.size, 0)
  if @keeps is none or @least_unmet(all_cases) == unmet.sum() { expect @outcome().0 == all_cases }
}

test "meals go short only if they must, and no boat could carry less" (sketch: Sketch) {
  sketch.check_orders()
  Sketch { ..sketch, sent: [] }.check_orders()
  Sketch { ..sketch, late: 0 }.check_orders()
}

test "what's used is what expires first, and it's the later meals that go short" (sketch: Sketch) {
  sketch.check_use()
}

test "sending any of the orders leaves the others as they were" (
  sketch: Sketch,
  is_sent: [Bool; 10],
) {
  sketch.check_sending(is_sent)
}

test "allowing for late boats orders what moving them would, where that's safe" (sketch: Sketch) {
  sketch.check_moving()
}

// Generated values lean toward the ends of their ranges, where lots and meals seldom overlap.
test "all of that holds in crowded weeks" {
  var rng = random.new(1)
  late = each(0, 1, 2)
  for _ in 0..2000 {
    var sketch = Sketch {
      needs: [],
      boats: [],
      case: 1 + rng.below(4),
      keeps: 1 + late + rng.below(4),
      late,
    }

    for _ in 0..5 { sketch.needs.push((2 + rng.below(8), 1 + rng.below(5))) }
    for _ in 0..2 { sketch.stores.push((1 + rng.below(9), 1 + rng.below(6))) }
    for _ in 0..3 {
      sketch.sent.push((1 + rng.below(8), Day.of(3 + rng.below(8)), 1 + rng.below(6)))
      sketch.boats.push(1 + rng.below(8))
    }

    sketch.check_orders()
    sketch.check_use()
    sketch.check_moving()
    sketch.check_sending(List.filled_by(10, _ => rng.below(2) == 0))
  }
}
