import ./fraction

test "reads yields" {
  expect parse(each("4", " 4 Servings", "4 portions")) == Measure.parse("4 servings")
  expect parse(each("1 1/2 quarts", "1.5 qt. of stock")) == Measure.parse("3/2 qt")
  expect parse("12 rolls") == Measure.parse("12 ea")
  expect parse("2 dozen rolls") == Measure.parse("2 dozen")
  expect parse(each("", "0", "some", "4-6", "4 to 6 servings", "1,5 l", "2½ cups", "1 lb 8 oz"))
    is none
}

test "a yield with a weight, a volume or servings is read as that, or refused" {
  unit = each(Unit.all.filter(unit => unit.dimension is :weight | :volume | :servings))
  name = each([unit.label] + unit.other_names.words().list())
  (plural, size) = (each("", "s", "(s)"), each("", "large ", "very scant ", "imperial "))
  (tail, is_whole) = each(
    ("", true),
    (".", true),
    (" of salt and pepper sauce", true),
    (" (enough for 1 pie and 2 tarts)", true),
    (" and a half", false),
    (" plus 2 tb", false),
    (", + 2 tb", false),
  )

  makes = parse("3 {size}{name}{plural}{tail}")
  if size == "" and plural == "" and is_whole { expect makes is not none }
  if makes is some(measure) {
    expect size == "" and is_whole and measure == Measure { amount: fraction.of(3), unit }
  }
}

test "a length or an unknown short unit isn't a piece" {
  word = each("inch", "Inches", "in.", "cm", "mm", "gm", "gr", "lt", "ltrs", "svgs")
  expect parse("9 {word}{each("", " crust")}") is none
}

test "a yield of pieces may say what they're like" {
  rest = each("rolls of 50 g", "rolls (a cup each)", "rolls, a cup each", "T-bones", "rolls in all")
  expect parse("12 {rest}") == Measure.parse("12 ea")
  expect parse("2 large loaves") == Measure.parse("2 lg")
}
