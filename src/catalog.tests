const header = "ingredient,case,keeps,density,pieces,also\n"

fn read_text(text: Str) -> (Catalog, List<Text>) {
  var mistakes = List<Problem>()
  catalog = read_catalog(Source { name: "c", text }, edit mistakes)
  (catalog, mistakes.map(problem => problem.text()))
}

test "reads cases, shelf lives and conversions" {
  (catalog, mistakes) = read_text(
    header
      + "Flour,25 kg,90,125 g/cup,,\nTomatoes,24 cans,forever,1/2 kg/l,cn = 400 g,\n"
      + ",,,,,\nWater,tap,,,,\nStock,made,,1 g/ml,,"
  )

  expect mistakes == []
  expect catalog.items.map(item => item.sourcing) == [
    :bought(Case { amount: fraction.of(25), unit: :kilogram, keeps: 90 }),
    :bought(Case { amount: fraction.of(24), unit: :can, keeps: none }),
    :on_tap,
    :made,
  ]

  cups = Measure { amount: fraction.of(8), unit: :cup }
  expect catalog.items[0].conversions.convert(cups, :kilogram) == fraction.of(1)
  litres = Measure { amount: fraction.of(4), unit: :litre }
  expect catalog.items[1].conversions.convert(litres, :can) == fraction.of(5)
}

test "a piece's size may be in any unit" {
  (catalog, _) = read_text(header + "Tomatoes,24 cans,forever,,cn = 14 oz,")
  pounds = Measure { amount: fraction.of(7), unit: :pound }
  expect catalog.items[0].conversions.convert(pounds, :can) == fraction.of(8)
}

test "finds an item by any of its names" {
  (catalog, _) = read_text(header + "Crème fraîche,1 l,9,,,Sour cream; soured cream")
  expect catalog.find(each("CRÈME  FRAÎCHE", "sour cream", "Soured cream")) is not none
  expect catalog.find(each("cream", "")) is none
}

test "each bad row is reported with its line" {
  (row, reason) = each(
    (",1 kg,5,,,", "ingredient is empty"),
    ("B,12,5,,,", "case should be a size"),
    ("B,0 kg,5,,,", "case should be more than zero"),
    ("B,1 kg,,,,", "keeps should be"),
    ("B,1 kg,0,,,", "keeps should be"),
    ("B,1 kg,5,1.03,,", "density should be"),
    ("B,1 kg,5,0 g/ml,,", "density should be"),
    ("B,1 kg,5,1 ml/g,,", "density should be"),
    ("B,1 kg,5,1 l/cup,,", "density should be"),
    ("B,1 kg,5,50 g/ea,,", "density should be"),
    ("B,1 kg,5,,cup = 120 g,", "pieces should be"),
    ("B,1 kg,5,,ea = 0 g,", "pieces should be"),
    ("B,1 kg,5,,ea = 1 g; ea = 2 g,", "pieces has two sizes"),
    ("B,1 kg,5,,ct = 12 ea; ea = 50 g,", "pieces gives \"carton\""),
    ("B,1 kg,5,,,a", "\"a\" is already listed at c:2"),
    ("B,1 kg", ""),
  )

  (_, mistakes) = read_text("{header}A,1 kg,5,,,\n{row}\n")
  expect mistakes.size == 1 and mistakes[0].starts_with("c:3: {reason}")
}

type Count = Int where 1 <= it <= 48

test "a case is the size that its supplier means, or is reported" (
  packs: Count,
  size: Count,
  unit: Unit,
) {
  (number, meant) = each(
    ("{packs}/{size}", none),
    ("{packs} / {size}", none),
    ("{packs}/{size}.5", none),
    ("{packs}", some(fraction.of(u64(packs)))),
    ("{packs}.5", some(fraction.of(u64(2 * packs + 1), 2))),
    ("{packs} 1/{size + 1}", some(fraction.of(u64(packs * (size + 1) + 1), u64(size + 1)))),
    ("0 1/{size + 1}", some(fraction.of(1, u64(size + 1)))),
  )

  (catalog, mistakes) = read_text("{header}A,{number}{each(" ", "")}{unit.label},5,,,")
  if meant is some(amount) {
    expect mistakes == [] and catalog.items[0].sourcing == :bought(Case { amount, unit, keeps: 5 })
  } else {
    expect mistakes.size == 1
    expect mistakes[0].starts_with("c:2: case should be the case's whole size, such as 30 lb or")
  }
}

test "columns are found by name" {
  expect read_text("Keeps, Note ,Ingredient,Case\n5,ripe,Pears,1 kg").1 == []
  expect read_text("ingredient,case,keep\n").1
    == ["c: the column \"keeps\" is missing", "c: the column \"keep\" isn't known"]
}
