// Exact fractions that are never negative. They're of any size, since each nested recipe and each
// change of unit multiplies the denominator.
import big { Nat }

// A Fraction is kept in lowest terms, so `==` compares values.
pub type Fraction { pub readonly numerator: Nat, pub readonly denominator: Nat }
  claim @denominator.value() > 0

pub type Positive = Fraction where not it.is_zero()

// Says whether this fraction equals `numerator / denominator`.
pub spec fn Fraction.equals(self, numerator: Int, denominator: Int) -> Bool {
  @top() * denominator == numerator * @bottom()
}

pub spec fn Fraction.top(self) -> Int { @numerator.value() }
pub spec fn Fraction.bottom(self) -> Int { @denominator.value() }

// Divides by a number that's known to be a factor.
pub fn divide_exactly(number: Nat, factor: Nat) -> Nat {
  claim factor.value() > 0 and result.value() * factor.value() == number.value()

  division = number.div_rem(factor) else panic("a factor isn't zero")
  if not division.remainder.is_zero() { panic("a factor leaves no remainder") }
  division.quotient
}

pub fn Fraction.new(numerator: Nat, denominator: Nat) -> Fraction {
  require not denominator.is_zero()
  claim result.equals(numerator.value(), denominator.value())

  common = numerator.gcd(denominator)
  Fraction {
    numerator: divide_exactly(numerator, common),
    denominator: divide_exactly(denominator, common),
  }
}

pub fn whole(take number: Nat) -> Fraction {
  claim result.top() == (old number).value() and result.bottom() == 1

  Fraction { numerator: number, denominator: Nat.from_u64(1) }
}

pub fn of(numerator: u64, denominator: u64 = 1) -> Fraction {
  require denominator > 0
  claim result.equals(numerator, denominator)

  Fraction(Nat.from_u64(numerator), Nat.from_u64(denominator))
}

pub fn Fraction.is_zero(self) -> Bool { @numerator.is_zero() }

pub fn Fraction.is_less_than(self, other: Fraction) -> Bool {
  claim result == (@top() * other.bottom() < other.top() * @bottom())

  @numerator.mul(other.denominator).compare(other.numerator.mul(@denominator)) < 0
}

pub fn Fraction.plus(self, other: Fraction) -> Fraction {
  claim result.equals(@top() * other.bottom() + other.top() * @bottom(), @bottom() * other.bottom())

  Fraction(
    @numerator.mul(other.denominator).add(other.numerator.mul(@denominator)),
    @denominator.mul(other.denominator),
  )
}

pub fn Fraction.times(self, other: Fraction) -> Fraction {
  claim result.equals(@top() * other.top(), @bottom() * other.bottom())

  Fraction(@numerator.mul(other.numerator), @denominator.mul(other.denominator))
}

pub fn Fraction.over(self, divisor: Positive) -> Fraction {
  claim result.equals(@top() * divisor.bottom(), @bottom() * divisor.top())

  Fraction(@numerator.mul(divisor.denominator), @denominator.mul(divisor.numerator))
}

// Scaling a fraction scales any other way of writing it.
pub proof fn scales(from: Fraction, top: Int, bottom: Int, to: Fraction, up: Int, down: Int) {
  require from.equals(top, bottom), to.equals(from.top() * up, from.bottom() * down)
  claim to.equals(top * up, bottom * down)
}

// A quotient is the same for any way of writing the divisor.
pub proof fn divides(divisor: Fraction, top: Int, bottom: Int, to: Fraction, up: Int, down: Int) {
  require divisor.equals(top, bottom), to.equals(up * divisor.bottom(), down * divisor.top())
  claim to.equals(up * bottom, down * top)
}

// Multiplying by a factor and then dividing by it changes nothing.
pub proof fn cancels(from: Fraction, factor: Positive, product: Fraction, to: Fraction) {
  require product.equals(from.top() * factor.top(), from.bottom() * factor.bottom())
  require to.equals(product.top() * factor.bottom(), product.bottom() * factor.top())
  claim to.equals(from.top(), from.bottom()) by {
    (up, down) = (factor.top(), factor.bottom())
    scales(product, from.top() * up, from.bottom() * down, to, down, up)
    prove up * down > 0
    prove (to.top() * from.bottom() - from.top() * to.bottom()) * (up * down) == 0
  }

  claim if from.top() <= from.bottom() { to.top() <= to.bottom() }
}

// Reads 2, 0.5, .5, 3/2 or 1 1/2.
pub fn parse(text: Str) -> Fraction? {
  match text.words().list() {
    [word] => if word.has('/') { parse_ratio(word) } else { parse_decimal(word) }
    [units, part] => {
      rest = try parse_ratio(part)

      // Nobody writes 1 3/2 on purpose.
      if rest.is_less_than(of(1)) { whole(try Nat.parse_decimal(units)).plus(rest) } else { none }
    }
    else => none
  }
}

fn parse_ratio(word: Str) -> Fraction? {
  (above, below) = word.cut('/')
  denominator = try Nat.parse_decimal(try below)
  if denominator.is_zero() { return none }
  Fraction(try Nat.parse_decimal(above), denominator)
}

fn parse_decimal(word: Str) -> Fraction? {
  (units, some(places)) = word.cut('.') else return whole(try Nat.parse_decimal(word))
  if places.is_empty() { return none }
  Fraction(try Nat.parse_decimal("{units}{places}"), Nat.from_u64(10).pow(places.size))
}
