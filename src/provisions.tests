import ./helpers { day }

fn cases_for(amounts: [Fraction]) -> Text {
  wants = amounts.map(amount => Want { meal: 0, date: day(2), amount })
  case = Case { amount: fraction.of(3, 10), unit: :kilogram, keeps: 5 }
  provision = provide(wants, [], [day(1)], case, late: 0)
  expect provision.supply.ledger.draws.map(draw => provision.in_units(draw.amount)) == amounts
  "{provision.supply.cases[0]}"
}

test "amounts that add up to just one case need just one" {
  expect cases_for([fraction.of(1, 10), fraction.of(2, 10)]) == "1"
  expect cases_for(List.filled(7, fraction.of(3, 70))) == "1"
}

test "the least bit more needs another case" {
  expect cases_for([fraction.of(3, 10), fraction.of(1, u64.max_value())]) == "2"
}
