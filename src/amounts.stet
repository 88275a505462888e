// Writes amounts for people to read. Nothing that's rounded here is used to work out an order.
import big { Nat }
import ./fraction { Fraction }
import ./units { Measure, Unit }

const largest_handy_denominator = 16
const exact_places = 3
const rounded_digits = 3

// The units that an amount may be restated in, from the smallest. It stays metric or US.
fn ladder(unit: Unit) -> List<Unit> {
  match unit {
    :milligram | :centigram | :decigram | :gram | :kilogram => [:milligram, :gram, :kilogram]
    :millilitre | :cubic_cm | :centilitre | :decilitre | :litre => [:millilitre, :litre]
    :ounce | :pound => [:ounce, :pound]
    :dozen => [:piece]
    :gallon => [:cup, :quart, :gallon]
    _ if unit.dimension is :volume => [:teaspoon, :tablespoon, :cup, :quart]
    else => []
  }
}

fn is_metric(unit: Unit) -> Bool { ladder(unit).any(step => step is :gram | :litre) }

// Writes the measure in the largest handy unit, so that 96 tsp is 2 cups.
pub fn tidy(measure: Measure) -> Text {
  base = measure.amount.times(measure.unit.base_size())
  unit = ladder(measure.unit).last_where(step => not base.is_less_than(step.base_size()))
    else measure.unit
  as_given(Measure { amount: base.over(unit.base_size()), unit })
}

pub fn as_given(measure: Measure) -> Text { with_unit(short_digits(measure), measure) }

// Writes the measure with nothing rounded, however many digits that takes.
pub fn in_full(measure: Measure) -> Text {
  short = short_digits(measure)
  with_unit(if short.starts_with("~") { full_digits(measure.amount) } else { short }, measure)
}

fn short_digits(measure: Measure) -> Text {
  if is_metric(measure.unit) { decimal(measure.amount) } else { number(measure.amount) }
}

// A decimal that ends at all has no more places than its denominator has bits.
fn full_digits(amount: Fraction) -> Text {
  exact_decimal(amount, amount.denominator.bit_length()) else mixed_number(amount)
}

fn with_unit(digits: Str, measure: Measure) -> Text {
  ending = match measure.unit {
    _ if not fraction.of(1).is_less_than(measure.amount) => ""
    :pinch | :dash | :bunch => "es"
    :drop | :cup | :serving | :can | :package | :carton | :slice => "s"
    else => ""
  }

  "{digits} {measure.unit.label}{ending}"
}

// Writes a fraction such as 2 1/3 if a cook could measure it, and otherwise a decimal.
pub fn number(amount: Fraction) -> Text {
  if amount.denominator.compare(Nat.from_u64(largest_handy_denominator)) > 0 {
    return decimal(amount)
  }

  mixed_number(amount)
}

fn mixed_number(amount: Fraction) -> Text {
  parts = shifted(amount, 0)
  if parts.remainder.is_zero() { return "{parts.quotient}" }
  rest = "{parts.remainder}/{amount.denominator}"
  if parts.quotient.is_zero() { rest } else { "{parts.quotient} {rest}" }
}

fn exact_decimal(amount: Fraction, most_places: Size) -> Text? {
  for places in 0..=most_places {
    parts = shifted(amount, places)
    if parts.remainder.is_zero() { return with_point(parts.quotient, places) }
  }

  none
}

// A ~ marks a number that has been rounded.
fn decimal(amount: Fraction) -> Text {
  if exact_decimal(amount, exact_places) is some(text) { return text }
  var places: Size = 0
  while shifted(amount, places).quotient.decimal().size < rounded_digits { places += 1 }
  parts = shifted(amount, places)
  if parts.remainder.is_zero() { return with_point(parts.quotient, places) }
  is_nearer_above = parts.remainder.shl(1).compare(amount.denominator) >= 0
  "~{with_point(parts.quotient.add(Nat.from_u64(if is_nearer_above { 1 } else { 0 })), places)}"
}

// Divides the fraction out, after moving its decimal point to the right.
fn shifted(amount: Fraction, places: Size) -> big.NatDivision {
  amount.numerator.mul(Nat.from_u64(10).pow(places)).div_rem(amount.denominator)
    else panic("a denominator isn't zero")
}

fn with_point(digits: Nat, places: Size) -> Text {
  var text = digits.decimal().pad_start(places + 1, '0')
  if places > 0 { text.insert(text.size - places, ".") }
  text
}
