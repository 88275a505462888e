import ./helpers { measure }

fn Conversions.equates(self, left: Str, right: Str) -> Bool {
  @convert(measure(left), measure(right).unit) == measure(right).amount
}

test "reads a measure" {
  expect Measure.parse(each("1 1/2 c", "1.5cups", " 3/2 Cup "))
    == Measure { amount: fraction.of(3, 2), unit: :cup }
  expect Measure.parse(each("", "kg", "2", "2 cs", "2 kg net", "-2 kg", "1,5 kg", "2½ kg")) is none
  expect Unit.named("t") == :teaspoon and Unit.named("T") == :tablespoon
}

test "each code and label names its own unit" {
  unit = each(Unit.all)
  expect Unit.named(unit.label) == unit
  if unit.code is some(code) { expect Unit.named(code) == unit }
}

test "no two units share a name" {
  unit = each(Unit.all)
  for name in unit.other_names.words() {
    expect Unit.named(name) == unit and Unit.named("{name}s") == unit
  }
}

test "units have their standard sizes" {
  (left, right) = each(
    ("1 kg", "1000000 mg"),
    ("1 dg", "10 cg"),
    ("10 dg", "1 g"),
    ("1 lb", "16 oz"),
    ("1 lb", "0.45359237 kg"),
    ("1 l", "10 dl"),
    ("1 cl", "10 cb"),
    ("1 dl", "100 ml"),
    ("1 ml", "20 dr"),
    ("1 ts", "16 pn"),
    ("1 ts", "8 ds"),
    ("1 tb", "3 ts"),
    ("1 fl", "2 tb"),
    ("1 c", "8 fl"),
    ("1 pt", "2 c"),
    ("1 qt", "2 pt"),
    ("1 ga", "4 qt"),
    ("1 ga", "3.785411784 l"),
    ("1 dozen", "12 ea"),
    ("3 lg", "3 ea"),
  )

  expect Conversions {}.equates(left, right)
}

test "weight and volume need a density" {
  expect Conversions {}.convert(measure("1 l"), :kilogram) fails :no_density
  expect Conversions {}.convert(measure("8 oz"), :fluid_ounce) fails :no_density

  oil = Conversions { density: fraction.of(23, 25) }
  expect oil.equates("1 l", "920 g") and oil.equates("460 g", "1/2 l")
}

test "pieces need a size, which doesn't stand in for a density" {
  expect Conversions {}.convert(
    measure("1 cn"),
    each(Unit.gram, :piece, :slice),
  ) fails :no_piece_size

  var food = Conversions {}
  food.pieces[:can] = PieceSize { base_size: fraction.of(400), dimension: :volume }
  food.pieces[:piece] = PieceSize { base_size: fraction.of(50), dimension: :weight }
  food.pieces[:large] = PieceSize { base_size: fraction.of(75), dimension: :weight }
  expect food.equates("5 cn", "2 l") and food.equates("1 kg", "20 ea")
  expect food.equates("2 lg", "3 ea") and food.equates("2 sm", "100 g")
  expect food.equates("1 dozen", "600 g")
  expect food.convert(measure("1 cn"), each(Unit.gram, :piece)) fails :no_density
}

test "converting there and back loses nothing" (amount: u16, from: Unit, to: Unit) {
  food = Conversions { density: fraction.of(7, 13) }
  there = food.convert(Measure { amount: fraction.of(amount), unit: from }, to) catch _ {
    expect from.is_piece() or to.is_piece()
    return
  }

  expect food.convert(Measure { amount: there, unit: to }, from) == fraction.of(amount)
}
