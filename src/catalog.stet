// The catalog says how each food is supplied, how long it keeps and how its units convert.
import unicode
import ./fraction { Fraction, Positive }
import ./problems { Place, Problem }
import ./tables { Row, Source }
import ./units { Conversions, Measure, PieceSize, Unit }

pub type Days = Int where it >= 1

// `keeps` counts from the day of the boat, and is none for what keeps forever.
pub data Case { amount: Positive, unit: Unit, keeps: Days? }

// What's on tap is never ordered. What's made has a recipe, and is only listed for its conversions
// or other names.
pub type Sourcing = bought(Case) | on_tap | made

// `names` has `name`, and then those under "also".
pub data Item {
  place: Place,
  name: Text,
  names: List<Text>,
  sourcing: Sourcing,
  conversions: Conversions,
}

pub type ItemId = index of Catalog.items

pub type Catalog { pub readonly items: List<Item> = [], ids: Map<Text, ItemId> = Map() }

// These divide the parts of a name, and a name from its note.
pub const name_marks = ascii_set(",;()")

// Names match whatever their case and spacing, and whichever marks divide them.
pub fn name_key(name: Str) -> Text {
  parts = name.split_in(name_marks).map(part => unicode.words(part).join(" "))
  unicode.name_key(parts.filter(part => not part.is_empty()).join(","))
}

pub fn Catalog.find(self, name: Str) -> ItemId? { @ids.get(name_key(name)) }

// Converts a measure of the named food, or fails with what the catalog would have to say.
pub fn convert(
  place: Place,
  name: Str,
  conversions: Conversions,
  measure: Measure,
  to: Unit,
) -> Fraction {
  claim if succeeds { conversions.is_same_amount(measure, result, to) }

  conversions.convert(measure, to) catch mismatch {
    missing = match mismatch {
      :no_density => "a density"
      :no_piece_size => "a size under pieces"
    }

    fail place.problem(
      "can't convert \"{name}\" from {measure.unit.label} to {to.label} without {missing} in the catalog"
    )
  }
}

// A food that has a case, as a row of the stores or of a sent order has to name.
pub data BoughtFood { id: ItemId, item: read Item, case: Case }

// Looks up `name`, which is the row's ingredient. `why_not` ends the message for a food that isn't
// bought.
pub fn Catalog.bought_food(self, row: Row, name: Str, why_not: Str) -> BoughtFood {
  claim if succeeds {
    @items.get(Int(result.id)) is some(food)
      and identical(food, result.item)
      and food.sourcing == :bought(result.case)
  }

  written = row.cell("ingredient")
  id = @find(name) else fail row.place.problem("\"{written}\" isn't in the catalog")
  :bought(case) = @items[id].sourcing
    else fail row.place.problem("\"{written}\" has no case in the catalog, so {why_not}")
  BoughtFood { id, item: @items[id], case }
}

pub fn BoughtFood.in_case_unit(self, measure: Measure, place: Place) -> Fraction {
  claim if succeeds {
    @item.conversions.is_same_amount(measure, result, @case.unit)
  }

  convert(place, @item.name, @item.conversions, measure, @case.unit)
}

pub fn read_catalog(source: Source, edit mistakes: List<Problem>) -> Catalog {
  var catalog = Catalog {}
  tables.each_row(
    source,
    ["ingredient", "case", "keeps"],
    ["density", "pieces", "also"],
    edit mistakes,
    row => catalog.add(row),
  )

  catalog
}

fn Catalog.add(edit self, row: Row) {
  name = row.name("ingredient")
  conversions = Conversions { density: read_density(row), pieces: read_pieces(row) }
  names = ([name] + entries(row.cell("also"))).map(spelling => Text(spelling))
  @items.push(Item { place: row.place, name, names, sourcing: read_sourcing(row), conversions })
  id = ItemId.at(@items, @items.size - 1)
  for spelling in names {
    earlier = @ids.get_or_insert(name_key(spelling), id)
    if earlier != id {
      fail row.place.problem("\"{spelling}\" is already listed at {@items[earlier].place.text()}")
    }
  }
}

fn entries(cell: Str) -> List<Str> {
  cell.split(';').map(entry => entry.trim()).filter(entry => not entry.is_empty())
}

fn read_sourcing(row: Row) -> Sourcing {
  match row.cell("case").lower_ascii() {
    "tap" => :on_tap
    "made" => :made
    cell if opens_with_ratio(cell) => {
      fail row.invalid("case", "the case's whole size, such as 30 lb or 0.5 gal")
    }
    else => {
      size = Measure.parse(row.cell("case"))
        else fail row.invalid("case", "a size such as 12 kg, or \"tap\" or \"made\"")
      amount = Positive.of(size.amount) else fail row.invalid("case", "more than zero")
      :bought(Case { amount, unit: size.unit, keeps: read_keeps(row) })
    }
  }
}

// A supplier writes 6/5 lb for six bags of 5 lb, which can't be told from a fraction.
fn opens_with_ratio(cell: Str) -> Bool {
  cell.cut('/') is (count, some(_)) and fraction.parse(count) is not none
}

fn read_keeps(row: Row) -> Days? {
  if row.cell("keeps").equals_no_case_ascii("forever") { return none }
  if row.cell("keeps").to_int() is some(days) and days >= 1 { return days }
  fail row.invalid("keeps", "a number of days from 1 up, or \"forever\"")
}

fn read_density(row: Row) -> Positive? {
  // No density is made up for a food that has none, and none that's given is dropped.
  claim if succeeds { (result is none) == row.cell("density").is_empty() }

  if row.cell("density").is_empty() { return none }
  parse_density(row.cell("density"))
    else fail row.invalid("density", "a weight per volume, such as 1.03 g/ml or 125 g/cup")
}

fn parse_density(text: Str) -> Positive? {
  (before, after) = text.cut_last('/')
  (weight, per) = (try Measure.parse(before), try Unit.named((try after).trim()))
  if weight.unit.dimension is not :weight or per.dimension is not :volume { return none }
  Positive.of(weight.amount.times(weight.unit.base_size()).over(per.base_size()))
}

fn read_pieces(row: Row) -> Map<Unit, PieceSize> {
  var pieces = Map<Unit, PieceSize>()
  for entry in entries(row.cell("pieces")) {
    (unit, size) =
      parse_piece(entry) else fail row.invalid("pieces", "a list such as ea = 150 g; can = 400 ml")
    if pieces.has(unit) {
      fail row.place.problem("pieces has two sizes for \"{unit.label}\"")
    }

    pieces[unit] = size
  }

  // A conversion looks up one size, and doesn't follow it to a second.
  for unit, size in pieces {
    if pieces.any((other, _) => other.dimension == size.dimension) {
      fail row.place.problem("pieces gives \"{unit.label}\" in a unit that has its own size there")
    }
  }

  pieces
}

fn parse_piece(entry: Str) -> (Unit, PieceSize)? {
  (name, contents) = entry.cut('=')
  (unit, size) = (try Unit.named(name.trim()), try Measure.parse(try contents))
  if not unit.is_piece() or unit.dimension == size.unit.dimension { return none }
  base_size = try Positive.of(size.amount.times(size.unit.base_size()))
  (unit, PieceSize { base_size, dimension: size.unit.dimension })
}
