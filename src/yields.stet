// Reads how much a recipe makes, from its Yield and Servings lines.
import ./problems { Place, Problem }
import ./units { Measure, Unit }
import ./wording

// These aren't units here, but a yield that's given in one of them doesn't count pieces.
const other_sizes: List<Text> = ["inch", "inches", "cm", "mm", "gm", "gr", "lt", "ltr", "svg"]

pub type Yield = Measure where not it.amount.is_zero()

// A Yield or Servings line before the first ingredient. A line such as "Source: Mum" ends the
// fields, and a yield after that isn't used, but still has to agree with theirs.
pub data Statement { place: Place, text: Text, is_among_fields: Bool }

// The mistakes are in two lists since they're reported apart, around those in the recipe's body.
pub data Reading {
  makes: Yield? = none,
  field_mistakes: List<Problem> = [],
  later_mistakes: List<Problem> = [],
}

// `recipe` is where the recipe starts.
pub fn read(recipe: Place, statements: [Statement]) -> Reading {
  var reading = Reading {}
  for statement in statements {
    stated = parse(statement.text)
    mistake = statement.mistake(stated, reading.makes)
    if statement.is_among_fields {
      if mistake is some(problem) { reading.field_mistakes.push(problem) }
      reading.makes = stated
    } else if mistake is some(problem) and not statement.text.is_empty() {
      reading.later_mistakes.push(problem)
    }
  }

  if reading.makes is none {
    reading.field_mistakes.push(
      recipe.problem("this recipe needs one yield, such as 8 servings, 2 qt or 12 rolls")
    )
  }

  reading
}

fn Statement.mistake(self, stated: Yield?, earlier: Yield?) -> Problem? {
  if stated is none and not @text.is_empty() {
    @place.problem("can't read the yield \"{@text}\": write one amount, such as 8 servings or 2 qt")
  } else if earlier is not none and earlier != stated {
    @place.problem("this recipe already has a different yield")
  } else {
    none
  }
}

// A number alone is of servings. A word that isn't a unit, as in "12 rolls", counts pieces.
pub fn parse(text: Str) -> Yield? {
  (amount, rest) = try units.split_amount(text)
  if rest.is_empty() { return Yield.of(Measure { amount, unit: :serving }) }

  // This rules out 4-6, 1,5 and 2½.
  if not rest[0].is_letter() { return none }
  words = words_outside_brackets(rest)
  if continues_amount(words) { return none }
  unit = Unit.named(words[0]) else :piece
  if not is_size(unit) and names_size(rest) { return none }
  Yield.of(Measure { amount, unit })
}

fn words_outside_brackets(text: Str) -> List<Str> {
  text.split(')')
    .list()
    .flat_map(piece => piece.cut('(').0.words().map(word => word.trim_chars(ascii_set(".,;"))))
}

// Says whether the first number isn't the whole yield, as in "4 to 6" or "1 lb and 8 oz".
fn continues_amount(words: [Str]) -> Bool {
  for at, word in words {
    if at == 0 and word.lower_ascii() is "to" | "or" | "x" { return true }
    next = words.get(at + 1) else break
    is_number = wording.opens_with_number(next)
    if at == 0 and is_number { return true }
    if word.lower_ascii() is "and" | "&" | "plus" | "+"
        and (is_number or next.lower_ascii() is "a" | "half") {
      return true
    }
  }

  false
}

fn is_size(unit: Unit) -> Bool { unit.dimension is :weight | :volume | :servings }

// Says whether the words after a number make it a size and not a count of pieces, as in
// "9 inch crust", "2 qts" or "4 large servings". They end at a mark or at the next number.
fn names_size(text: Str) -> Bool {
  end = text.bytes.find_in(ascii_set(",;(/0123456789")) else text.size
  words = text[..end].words().map(word => word.trim_suffix(".").lower_ascii())
  words.first() == "in" or words.any(word => {
    singular = word.trim_suffix("s")
    [word[..], singular].any(name => {
      other_sizes.has(name) or (Unit.named(name) is some(unit) and is_size(unit))
    })
  })
}
