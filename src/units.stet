// Kitchen units, and exact conversions between them.
import ./fraction { Fraction, Positive }

// Units of one dimension convert without knowing anything about the food. Cans, slices and so on
// each have their own, since nothing says how many slices are in a can.
pub type Dimension =
  | weight
  | volume
  | count
  | servings
  | cans
  | packages
  | cartons
  | bunches
  | slices

// `code` is the unit in a recipe's columns, and `label` is what's printed. `size` is in grams,
// millilitres or pieces, by the exact US definitions.
pub table Unit | code: Str? | label: Str | dimension: Dimension | size: Str           | other_names: Str {
  milligram    | "mg"       | "mg"       | :weight              | "0.001"             | "milligram"
  centigram    | "cg"       | "cg"       | :weight              | "0.01"              | "centigram"
  decigram     | "dg"       | "dg"       | :weight              | "0.1"               | "decigram"
  gram         | "g"        | "g"        | :weight              | "1"                 | "gram gramme"
  kilogram     | "kg"       | "kg"       | :weight              | "1000"              | "kilogram kilo"
  ounce        | "oz"       | "oz"       | :weight              | "28.349523125"      | "ounce"
  pound        | "lb"       | "lb"       | :weight              | "453.59237"         | "pound lbs"
  millilitre   | "ml"       | "ml"       | :volume              | "1"                 | "millilitre milliliter"
  cubic_cm     | "cb"       | "cc"       | :volume              | "1"                 | ""
  centilitre   | "cl"       | "cl"       | :volume              | "10"                | "centilitre centiliter"
  decilitre    | "dl"       | "dl"       | :volume              | "100"               | "decilitre deciliter"
  litre        | "l"        | "l"        | :volume              | "1000"              | "litre liter"
  drop         | "dr"       | "drop"     | :volume              | "0.05"              | ""
  pinch        | "pn"       | "pinch"    | :volume              | "0.308057599609375" | ""
  dash         | "ds"       | "dash"     | :volume              | "0.61611519921875"  | ""
  teaspoon     | "ts"       | "tsp"      | :volume              | "4.92892159375"     | "teaspoon"
  tablespoon   | "tb"       | "tbsp"     | :volume              | "14.78676478125"    | "tablespoon"
  fluid_ounce  | "fl"       | "fl oz"    | :volume              | "29.5735295625"     | "fluid"
  cup          | "c"        | "cup"      | :volume              | "236.5882365"       | ""
  pint         | "pt"       | "pt"       | :volume              | "473.176473"        | "pint"
  quart        | "qt"       | "qt"       | :volume              | "946.352946"        | "quart"
  gallon       | "ga"       | "gal"      | :volume              | "3785.411784"       | "gallon"
  piece        | "ea"       | "ea"       | :count               | "1"                 | "each piece"
  small        | "sm"       | "small"    | :count               | "1"                 | ""
  medium       | "md"       | "medium"   | :count               | "1"                 | ""
  large        | "lg"       | "large"    | :count               | "1"                 | ""
  dozen        | none       | "dozen"    | :count               | "12"                | "doz"
  serving      | none       | "serving"  | :servings            | "1"                 | "portion person people"
  can          | "cn"       | "can"      | :cans                | "1"                 | "tin"
  package      | "pk"       | "pack"     | :packages            | "1"                 | "package packet"
  carton       | "ct"       | "carton"   | :cartons             | "1"                 | ""
  bunch        | "bn"       | "bunch"    | :bunches             | "1"                 | ""
  slice        | "sl"       | "slice"    | :slices              | "1"                 | ""
}

const base_sizes: List<Positive> = Unit.all.map(unit => {
  fraction.parse(unit.size) else panic("each size in the table is a number")
})

const units_by_name: Map<Text, Unit> = index_names()

fn index_names() -> Map<Text, Unit> {
  var index = Map<Text, Unit>()
  for unit in Unit.all {
    if unit.code is some(code) { index[code] = unit }
    for name in [unit.label] + unit.other_names.words().list() {
      index[name] = unit

      // Symbols have no plural, and "cs" would more likely mean cases than cups.
      if name.size > 2 {
        for ending in ["s", "es"] { index["{name}{ending}"] = unit }
      }
    }
  }

  index
}

// Finds a unit by its code or name. Case only matters for t, a teaspoon, and T, a tablespoon.
pub fn Unit.named(name: Str) -> Unit? {
  match name {
    "t" => :teaspoon
    "T" => :tablespoon
    else => units_by_name.get(name.lower_ascii())
  }
}

pub fn Unit.base_size(self) -> Positive { base_sizes[Int(self)] }

// Says whether this unit counts things, whose size depends on the food.
pub fn Unit.is_piece(self) -> Bool { @dimension is not :weight | :volume }

pub data Measure { amount: Fraction, unit: Unit }

// Splits text such as "1 1/2 cups" or "400g" into its number and the rest.
pub fn split_amount(text: Str) -> (Fraction, Str)? {
  digits = ascii_set("0123456789./ ")
  end = text.skip(0, digits)
  (try fraction.parse(text[..end]), text[end..].trim())
}

// Reads an amount and its unit, as in "12.5 kg".
pub fn Measure.parse(text: Str) -> Measure? {
  (amount, name) = try split_amount(text)
  Measure { amount, unit: try Unit.named(name) }
}

// What the cook has said about one food. `density` is in grams per millilitre, and `pieces` says
// how much is in a can, a bunch and so on.
pub data Conversions { density: Positive? = none, pieces: Map<Unit, PieceSize> = Map() }
pub data PieceSize { base_size: Positive, dimension: Dimension }
pub type Mismatch = no_density | no_piece_size

// One unit of a food is `top / bottom` grams, millilitres or pieces.
spec data ExactSize { top: Int, bottom: Int, dimension: Dimension }

// Nothing that the cook says of a food changes the size of a weight or a volume.
spec fn Conversions.exact_size(self, unit: Unit) -> ExactSize {
  (top, bottom) = (unit.base_size().top(), unit.base_size().bottom())
  standard = ExactSize { top, bottom, dimension: unit.dimension }
  if unit.dimension is :weight | :volume { return standard }
  if @pieces.get(unit) is some(own) {
    return ExactSize {
      top: own.base_size.top(),
      bottom: own.base_size.bottom(),
      dimension: own.dimension,
    }
  }

  if unit.dimension is not :count { return standard }
  piece = @pieces.get(:piece) else return standard
  ExactSize {
    top: piece.base_size.top() * top,
    bottom: piece.base_size.bottom() * bottom,
    dimension: piece.dimension,
  }
}

// Small, medium, large and dozen go by the size of an ordinary piece, unless they have their own.
fn Conversions.size_of(self, unit: Unit) -> PieceSize {
  spec exact = @exact_size(unit)
  claim result.dimension == exact.dimension and result.base_size.equals(exact.top, exact.bottom)

  if unit.is_piece() and @pieces.get(unit) is some(size) { return size }
  if unit.dimension is :count and @pieces.get(:piece) is some(size) {
    return PieceSize { ..size, base_size: size.base_size.times(unit.base_size()) }
  }

  PieceSize { base_size: unit.base_size(), dimension: unit.dimension }
}

// Says whether two measures are exactly the same amount of this food: the same grams, millilitres
// or pieces, where a volume that's compared with a weight counts as what it weighs.
pub spec fn Conversions.is_same_amount(
  self,
  measure: Measure,
  amount: Fraction,
  unit: Unit,
) -> Bool {
  opaque
  (one, other) = (@exact_size(measure.unit), @exact_size(unit))

  // Each side is over the same denominator.
  left = measure.amount.top() * one.top * amount.bottom() * other.bottom
  right = amount.top() * other.top * measure.amount.bottom() * one.bottom
  if one.dimension == other.dimension { return left == right }
  density = @density else return false
  match (one.dimension, other.dimension) {
    (:volume, :weight) => left * density.top() == right * density.bottom()
    (:weight, :volume) => left * density.bottom() == right * density.top()
    else => false
  }
}

// In one unit, the same amount of a food is the same number.
pub proof fn same_unit(conversions: Conversions, measure: Measure, amount: Fraction) {
  require conversions.is_same_amount(measure, amount, measure.unit)
  claim amount.equals(measure.amount.top(), measure.amount.bottom()) by {
    prove conversions.exact_size(measure.unit).top > 0
    prove conversions.exact_size(measure.unit).bottom > 0
  }
}

// Returns how many of the unit `to` make the measure.
pub fn Conversions.convert(self, measure: Measure, to: Unit) -> Fraction {
  spec dimensions = (measure.unit.dimension, to.dimension)
  spec sized = (@exact_size(measure.unit).dimension, @exact_size(to).dimension)

  // Nothing is gained, lost or rounded.
  claim if succeeds { @is_same_amount(measure, result, to) }

  // Weight and volume are never converted without a density, not even by way of a can or a slice.
  claim if @density is none and dimensions is (:weight, :volume) | (:volume, :weight) {
    fails Mismatch.no_density
  }

  claim if @density is none and sized.0 != sized.1 { fails }

  // Nothing else stops a conversion between weights and volumes, or within one dimension.
  claim if dimensions is (:weight, :weight) | (:volume, :volume) { succeeds }
  claim if sized.0 == sized.1 { succeeds }
  claim if @density is not none and sized is (:weight | :volume, :weight | :volume) { succeeds }

  (source, target) = (@size_of(measure.unit), @size_of(to))
  base = measure.amount.times(source.base_size)
  amount = base.over(target.base_size)
  spec one = @exact_size(measure.unit)
  spec other = @exact_size(to)
  spec left = measure.amount.top() * one.top * other.bottom
  spec right = measure.amount.bottom() * one.bottom * other.top
  proof fraction.scales(
    source.base_size,
    one.top,
    one.bottom,
    base,
    measure.amount.top(),
    measure.amount.bottom(),
  )
  proof fraction.divides(
    target.base_size,
    other.top,
    other.bottom,
    amount,
    base.top(),
    base.bottom(),
  )
  proof fraction.scales(
    base,
    one.top * measure.amount.top(),
    one.bottom * measure.amount.bottom(),
    amount,
    other.bottom,
    other.top,
  )
  if source.dimension == target.dimension { return amount }
  match (source.dimension, target.dimension) {
    (:volume, :weight) => {
      density = @density else fail Mismatch.no_density
      weight = amount.times(density)
      proof fraction.scales(amount, left, right, weight, density.top(), density.bottom())
      weight
    }
    (:weight, :volume) => {
      density = @density else fail Mismatch.no_density
      volume = amount.over(density)
      proof fraction.scales(amount, left, right, volume, density.bottom(), density.top())
      volume
    }
    else => fail Mismatch.no_piece_size
  }
}
