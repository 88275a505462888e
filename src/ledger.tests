import ./helpers { day }

fn lot(arrives: Int?, use_by: Int?, amount: u64) -> Lot {
  Lot { arrives: arrives.map(day), use_by: use_by.map(day), amount: Nat.from_u64(amount) }
}

fn fed_on_day_five(amount: u64, lots: [Lot], late: Lateness = 0) -> Ledger {
  var ledger = Ledger([Need { date: day(5), amount: Nat.from_u64(amount) }], [], late)
  for delivery in lots { ledger.receive(delivery) }
  ledger.feed(0)
  ledger
}

test "food is good from the day after it arrives through its use-by date" {
  expect fed_on_day_five(3, [each(lot(4, 5, 9), lot(none, none, 3))]).unmet[0].is_zero()
  expect fed_on_day_five(3, [each(lot(5, 9, 9), lot(6, none, 9), lot(none, 4, 9))]).draws == []
}

test "cargo that may be late is good that much later, and no longer" {
  expect fed_on_day_five(3, [each(lot(2, 5, 9), lot(none, 5, 3))], late: 2).unmet[0].is_zero()
  expect fed_on_day_five(3, [each(lot(3, 9, 9), lot(4, none, 9), lot(1, 4, 9))], late: 2).draws
    == []
}

test "what expires first is used first" {
  ledger = fed_on_day_five(6, [lot(none, none, 9), lot(1, 8, 2), lot(2, 6, 3), lot(1, 4, 9)])
  expect ledger.draws.map(draw => (draw.lot, "{draw.amount}")) == [(2, "3"), (1, "2"), (0, "1")]
  expect ledger.left.map(amount => "{amount}") == ["8", "0", "0", "9"]
}

test "on a tie it's the stores, then the earlier boat, then the earlier lot" {
  last: Int? = each(8, none)
  lots = [lot(3, last, 1), lot(2, last, 1), lot(2, last, 1), lot(none, last, 1)]
  expect fed_on_day_five(4, lots).draws.map(draw => draw.lot) == [3, 1, 2, 0]
}

test "feeding can stop where a boat's cargo would have its turn" {
  lots = [lot(none, 9, 1), lot(3, 8, 1), lot(1, 8, 1), lot(4, 7, 1)]
  var ledger = Ledger([Need { date: day(5), amount: Nat.from_u64(9) }], lots, late: 0)
  ledger.feed(0, ahead_of: Label { arrives: day(2), use_by: day(8) })
  expect ledger.draws.map(draw => draw.lot) == [3, 2]
}

test "a trial leaves the food that arrives first for the earlier meals" {
  var trial = Ledger([], [lot(4, 9, 3), lot(none, 6, 3)], late: 0).trial(day(1))
  expect trial.set_aside(day(5), Nat.from_u64(4)).is_zero()
  expect trial.set_aside(day(2), Nat.from_u64(3)) == Nat.from_u64(1)
}

test "what can't be found is recorded" {
  expect fed_on_day_five(7, [lot(1, 9, 5)]).unmet == [Nat.from_u64(2)]
}
