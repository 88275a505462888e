import ./helpers { day }

fn lot(arrives: Int?, use_by: Int?, amount: u64) -> Lot {
  Lot { arrives: arrives.map(day), use_by: use_by.map(day), amount: Nat.from_u64(amount) }
}

fn fed_on_day_five(amount: u64, lots: [Lot]) -> Ledger {
  var ledger = Ledger([Need { date: day(5), amount: Nat.from_u64(amount) }], [])
  for delivery in lots { ledger.receive(delivery) }
  ledger.feed(0)
  ledger
}

test "food is good from the day after it arrives through its use-by date" {
  expect fed_on_day_five(3, [each(lot(4, 5, 9), lot(none, none, 3))]).unmet[0].is_zero()
  expect fed_on_day_five(3, [each(lot(5, 9, 9), lot(6, none, 9), lot(none, 4, 9))]).draws == []
}

test "what expires first is used first" {
  ledger = fed_on_day_five(6, [lot(none, none, 9), lot(1, 8, 2), lot(2, 6, 3), lot(1, 4, 9)])
  expect ledger.draws.map(draw => (draw.lot, "{draw.amount}")) == [(2, "3"), (1, "2"), (0, "1")]
  expect ledger.available_on(day(5)) == Nat.from_u64(8)
}

test "what can't be found is recorded" {
  expect fed_on_day_five(7, [lot(1, 9, 5)]).unmet == [Nat.from_u64(2)]
}
