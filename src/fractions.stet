// Exact positive fractions of any size, for prices, ratios and adjustments.
import big { Nat }
import system

// It isn't kept in lowest terms, so compare two by `compare` and not by `==`.
pub type Fraction { pub readonly numerator: Nat, pub readonly denominator: Nat }
  claim @numerator.value() > 0 and @denominator.value() > 0

// Says that the fraction is exactly top / bottom.
pub spec fn Fraction.equals(self, top: Int, bottom: Int) -> Bool {
  @numerator.value() * bottom == top * @denominator.value()
}

pub fn Fraction.of(numerator: u64, denominator: u64 = 1) -> Fraction {
  require numerator > 0, denominator > 0

  Fraction { numerator: Nat.from_u64(numerator), denominator: Nat.from_u64(denominator) }
}

// Accepts digits with at most one point among them, unless they're all zeros.
pub fn is_positive_decimal(text: Str) -> Bool {
  text.bytes.all(byte => byte.is_digit() or byte == '.')
    and text.bytes.count(byte => byte == '.') <= 1
    and text.bytes.any(byte => byte is '1'..='9')
}

pub fn parse_decimal(text: Str) -> Fraction? {
  if not is_positive_decimal(text) { return none }
  (whole, after_point) = text.cut('.')
  decimals = after_point else ""
  numerator = try Nat.parse_decimal("{whole}{decimals}", system.no_limit)
  if numerator.is_zero() { panic("a positive decimal has a digit that isn't 0") }

  Fraction { numerator, denominator: power_of_ten(decimals.size) }
}

fn power_of_ten(exponent: Size) -> Nat { Nat.from_u64(10).pow(exponent) }

// Reads a ratio such as 3:2 or 1.05:1.
pub fn parse_ratio(text: Str) -> Fraction? {
  (left, right) = text.cut(':')
  (try parse_decimal(left)).over(try parse_decimal(try right)).reduced()
}

pub fn Fraction.times(self, other: Fraction) -> Fraction {
  claim result.numerator.value() == @numerator.value() * other.numerator.value()
  claim result.denominator.value() == @denominator.value() * other.denominator.value()

  Fraction {
    numerator: @numerator.mul(other.numerator),
    denominator: @denominator.mul(other.denominator),
  }
}

pub fn Fraction.over(self, other: Fraction) -> Fraction {
  claim result.numerator.value() == @numerator.value() * other.denominator.value()
  claim result.denominator.value() == @denominator.value() * other.numerator.value()

  @times(Fraction { numerator: other.denominator, denominator: other.numerator })
}

// Returns -1, 0 or 1 if this is less than, equal to or greater than the other.
pub fn Fraction.compare(self, other: Fraction) -> Int {
  @numerator.mul(other.denominator).compare(other.numerator.mul(@denominator))
}

// Returns the same number in lowest terms.
pub fn Fraction.reduced(self) -> Fraction {
  claim result.equals(@numerator.value(), @denominator.value())

  common = @numerator.gcd(@denominator)
  Fraction {
    numerator: divide_exactly(@numerator, common),
    denominator: divide_exactly(@denominator, common),
  }
}

// The library's gcd isn't proved, so this checks that it divides the number.
fn divide_exactly(number: Nat, divisor: Nat) -> Nat {
  claim result.value() * divisor.value() == number.value()

  division = number.div_rem(divisor) else panic("the gcd of positive numbers isn't 0")
  if not division.remainder.is_zero() { panic("a gcd divides both numbers") }
  division.quotient
}

// Returns the nearest decimal with that many places. A half is rounded up.
pub fn Fraction.to_decimal(self, places: Size) -> Text {
  division =
    @numerator.mul(power_of_ten(places)).div_rem(@denominator) else panic("a denominator isn't 0")
  rounds_up = division.remainder.add(division.remainder).compare(@denominator) >= 0
  units = if rounds_up { division.quotient.add(Nat.from_u64(1)) } else { division.quotient }

  var digits = units.decimal().pad_start(places + 1, '0')
  if places > 0 { digits.insert(digits.size - places, ".") }
  digits
}

pub fn Fraction.to_ratio(self) -> Text { "{@numerator}:{@denominator}" }
