import ./helpers { measure }

test "amounts are restated in a handy unit" {
  (given, expected) = each(
    ("96 ts", "2 cups"),
    ("5 ts", "1 2/3 tbsp"),
    ("1/2 ts", "1/2 tsp"),
    ("3 pn", "3 pinches"),
    ("21 c", "5 1/4 qt"),
    ("5/2 ga", "2 1/2 gal"),
    ("1/2 ga", "2 qt"),
    ("20 oz", "1 1/4 lb"),
    ("68500 g", "68.5 kg"),
    ("0.035 kg", "35 g"),
    ("125 cl", "1.25 l"),
    ("5/2 dozen", "30 ea"),
    ("1 cn", "1 can"),
    ("0 kg", "0 kg"),
  )

  expect tidy(measure(given)) == expected
}

test "an awkward number is marked as rounded, and never shown as zero" {
  (given, expected) = each(
    ("2/3 l", "~0.667 l"),
    ("100/3 kg", "~33.3 kg"),
    ("100000/3 kg", "~33333 kg"),
    ("1/17 lb", "~0.0588 lb"),
    ("1/300000 g", "~0.00000333 g"),
    ("9.9999 l", "~10.00 l"),
    ("1.025 lb", "1.025 lb"),
    ("1/16 l", "0.0625 l"),
  )

  expect as_given(measure(given)) == expected
}

type Denominator = u8 where it > 0

test "a number with no ~ is exact, and one with it is close" (top: u16, bottom: Denominator) {
  amount = fraction.of(top, bottom)
  text = each(number(amount), decimal(amount))
  shown = fraction.parse(text.trim_prefix("~")) else panic("it's a number")
  expect text.starts_with("~") == (shown != amount)
  expect not shown.is_less_than(amount.times(fraction.of(995, 1000)))
  expect not amount.times(fraction.of(1005, 1000)).is_less_than(shown)
}

test "an amount in full reads back exactly" (top: u16, bottom: Denominator, unit: Unit) {
  given = Measure { amount: fraction.of(top, bottom), unit }
  expect Measure.parse(in_full(given)) == given
}
