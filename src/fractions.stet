// Exact fractions of any size, for prices, volumes, ratios and adjustments.
import big { Nat }
import system

// It's positive. It isn't kept in lowest terms, so compare two by `compare` and not by `==`.
pub type Fraction { pub readonly numerator: Nat, pub readonly denominator: Nat }
  claim @numerator.value() > 0 and @denominator.value() > 0

// Says that the fraction is exactly top / bottom.
pub spec fn Fraction.equals(self, top: Int, bottom: Int) -> Bool {
  @numerator.value() * bottom == top * @denominator.value()
}

pub fn Fraction.of(numerator: u64, denominator: u64 = 1) -> Fraction {
  require numerator > 0, denominator > 0

  Fraction { numerator: Nat.from_u64(numerator), denominator: Nat.from_u64(denominator) }
}

// Digits with at most one point among them.
pub spec fn is_plain(text: [u8]) -> Bool {
  every byte in digits_of(text) { '0' <= byte <= '9' }
}

pub spec fn is_number(text: [u8]) -> Bool { is_plain(text) and top_of(text) > 0 }

// A decimal stands for top / bottom, so 12.50 is 1250 / 100.
pub spec fn top_of(text: [u8]) -> Int { value_of_digits(digits_of(text), 10) }

pub spec fn bottom_of(text: [u8]) -> Int {
  claim result > 0

  big.power(10, if text.find('.') is some(point) { text.size - point - 1 } else { 0 })
}

spec fn digits_of(text: [u8]) -> [u8] {
  if text.find('.') is some(point) { text[..point] + text[point + 1..] } else { text }
}

pub spec fn Fraction.is_decimal(self, text: [u8]) -> Bool { @equals(top_of(text), bottom_of(text)) }

pub fn is_positive_decimal(text: Str) -> Bool {
  claim result == is_number(text)

  proof positive_digits(digits_of(text))
  text.bytes.all(byte => byte.is_digit() or byte == '.')
    and text.bytes.count(byte => byte == '.') <= 1
    and text.bytes.any(byte => byte is '1'..='9')
}

proof fn positive_digits(number: [u8]) {
  claim if every byte in number { '0' <= byte <= '9' } {
    (value_of_digits(number, 10) > 0) == any byte in number { byte != '0' }
  }
}

pub fn parse_decimal(text: Str) -> Fraction? {
  // Every positive decimal is read, as exactly the number that was written, and nothing else is.
  claim (result is not none) == is_number(text)
  claim if result is some(number) { number.is_decimal(text) and is_shortest(number) }

  if not is_positive_decimal(text) { return none }
  (whole, after_point) = text.cut('.')

  // Dropping the last zeros makes 7.5 and 7.50 the same Fraction, with no unproved gcd.
  var decimals: Str = after_point else ""
  while decimals.ends_with("0") {
    invariant is_shortened(text, whole, decimals)

    spec longer = decimals
    decimals = decimals[..decimals.size - 1]
    proof drop_zero(text, whole, longer)
  }

  numerator = try Nat.parse_decimal("{whole}{decimals}", system.no_limit)
  proof powers_of_ten(decimals.size)
  Fraction { numerator, denominator: power_of_ten(decimals.size) }
}

spec fn is_shortened(text: [u8], whole: [u8], decimals: [u8]) -> Bool {
  (every byte in whole + decimals { '0' <= byte <= '9' })
    and value_of_digits(whole + decimals, 10) > 0
    and value_of_digits(whole + decimals, 10) * bottom_of(text)
      == top_of(text) * big.power(10, decimals.size)
}

proof fn drop_zero(text: [u8], whole: [u8], decimals: [u8]) {
  require is_shortened(text, whole, decimals), decimals.last() == '0'
  claim is_shortened(text, whole, decimals[..decimals.size - 1])
}

spec fn is_power_of_ten(number: Int) -> Bool {
  if number < 10 { number == 1 } else { number % 10 == 0 and is_power_of_ten(number / 10) }
}

proof fn powers_of_ten(exponent: Int) { claim is_power_of_ten(big.power(10, exponent)) }

// A decimal with no needless zeros after its point.
pub spec fn is_shortest(number: Fraction) -> Bool {
  is_power_of_ten(number.denominator.value())
    and (number.denominator.value() == 1 or number.numerator.value() % 10 != 0)
}

pub spec fn is_same_number(one: [u8], other: [u8]) -> Bool {
  top_of(one) * bottom_of(other) == top_of(other) * bottom_of(one)
}

// Two decimals are read as equal fractions if, and only if, they're the same number.
pub proof fn read_alike(one: Fraction, one_text: [u8], other: Fraction, other_text: [u8]) {
  require one.is_decimal(one_text), is_shortest(one)
  require other.is_decimal(other_text), is_shortest(other)
  claim (one == other) == is_same_number(one_text, other_text)

  one.numerator.equals_by_value(other.numerator)
  one.denominator.equals_by_value(other.denominator)
  one_shortest(
    one.numerator.value(),
    one.denominator.value(),
    other.numerator.value(),
    other.denominator.value(),
  )
}

proof fn one_shortest(a: Int, b: Int, c: Int, d: Int) {
  require is_power_of_ten(b), is_power_of_ten(d)
  claim if a * d == c * b and (b <= d or a % 10 != 0) and (d <= b or c % 10 != 0) {
    a == c and b == d
  }

  decreases b

  if b >= 10 and d >= 10 { one_shortest(a, b / 10, c, d / 10) }
}

pub spec fn is_at_most(one: [u8], other: [u8]) -> Bool {
  top_of(one) * bottom_of(other) <= top_of(other) * bottom_of(one)
}

// Two decimals are read as fractions that are in the same order.
pub proof fn ordered_alike(one: Fraction, one_text: [u8], other: Fraction, other_text: [u8]) {
  require one.is_decimal(one_text), other.is_decimal(other_text)
  claim is_at_most(one_text, other_text)
    == (one.numerator.value() * other.denominator.value()
      <= other.numerator.value() * one.denominator.value())
}

fn power_of_ten(exponent: Size) -> Nat { Nat.from_u64(10).pow(exponent) }

// Two numbers with a colon between them.
pub spec fn is_two_numbers(text: [u8]) -> Bool {
  text.find(':') is some(colon) and is_number(text[..colon]) and is_number(text[colon + 1..])
}

// Says that the fraction is exactly the number before the colon over the one after it.
pub spec fn Fraction.is_ratio(self, text: [u8]) -> Bool {
  colon = text.find(':') else return false
  (left, right) = (text[..colon], text[colon + 1..])
  @equals(top_of(left) * bottom_of(right), bottom_of(left) * top_of(right))
}

// Reads a ratio such as 3:2 or 1.05:1.
pub fn parse_ratio(text: Str) -> Fraction? {
  claim (result is not none) == is_two_numbers(text)
  claim if result is some(ratio) { ratio.is_ratio(text) }

  (left, right) = text.cut(':')
  (try parse_decimal(left)).over(try parse_decimal(try right)).reduced()
}

pub fn Fraction.times(self, other: Fraction) -> Fraction {
  claim result.numerator.value() == @numerator.value() * other.numerator.value()
  claim result.denominator.value() == @denominator.value() * other.denominator.value()

  Fraction {
    numerator: @numerator.mul(other.numerator),
    denominator: @denominator.mul(other.denominator),
  }
}

pub fn Fraction.over(self, other: Fraction) -> Fraction {
  claim result.numerator.value() == @numerator.value() * other.denominator.value()
  claim result.denominator.value() == @denominator.value() * other.numerator.value()

  @times(Fraction { numerator: other.denominator, denominator: other.numerator })
}

// Returns -1, 0 or 1 if this is less than, equal to or greater than the other.
pub fn Fraction.compare(self, other: Fraction) -> Int {
  @numerator.mul(other.denominator).compare(other.numerator.mul(@denominator))
}

// Returns the same number in lowest terms.
pub fn Fraction.reduced(self) -> Fraction {
  claim result.equals(@numerator.value(), @denominator.value())

  common = @numerator.gcd(@denominator)
  Fraction {
    numerator: divide_exactly(@numerator, common),
    denominator: divide_exactly(@denominator, common),
  }
}

// The library's gcd isn't proved, so this checks that it divides the number.
fn divide_exactly(number: Nat, divisor: Nat) -> Nat {
  claim result.value() * divisor.value() == number.value()

  division = number.div_rem(divisor) else panic("the gcd of positive numbers isn't 0")
  if not division.remainder.is_zero() { panic("a gcd divides both numbers") }
  division.quotient
}

// Says that units / scale is at most half a unit too high, and less than half a unit too low.
spec fn Fraction.rounds_to(self, units: Int, scale: Int) -> Bool {
  error = units * @denominator.value() - scale * @numerator.value()
  -@denominator.value() < 2 * error <= @denominator.value()
}

// Returns the nearest decimal with that many places. A half is rounded up.
pub fn Fraction.to_decimal(self, places: Size) -> Text {
  claim is_plain(result) and bottom_of(result) == big.power(10, places)
  claim @rounds_to(top_of(result), bottom_of(result))

  with_point(@nearest_units(power_of_ten(places)), places)
}

fn Fraction.nearest_units(self, scale: Nat) -> Nat {
  claim @rounds_to(result.value(), scale.value())

  division = @numerator.mul(scale).div_rem(@denominator) else panic("a denominator isn't 0")
  rounds_up = division.remainder.add(division.remainder).compare(@denominator) >= 0
  if rounds_up { division.quotient.add(Nat.from_u64(1)) } else { division.quotient }
}

fn with_point(units: Nat, places: Size) -> Text {
  claim is_plain(result) and bottom_of(result) == big.power(10, places)
  claim top_of(result) == units.value()

  var digits = units.decimal().pad_start(places + 1, '0')
  spec padded = digits
  proof leading_zeros(padded, decimal(units.value()))
  if places > 0 { digits.insert(digits.size - places, ".") }
  digits
}

proof fn leading_zeros(padded: [u8], number: [u8]) {
  require padded.size >= number.size and padded[padded.size - number.size..] == number
  require every at in 0..padded.size - number.size { padded[at] == '0' }
  claim value_of_digits(padded, 10) == value_of_digits(number, 10)

  if padded.size > 0 {
    leading_zeros(padded[..padded.size - 1], number[..max(number.size - 1, 0)])
  }
}

pub fn Fraction.to_ratio(self) -> Text { "{@numerator}:{@denominator}" }

// A number that may be zero, such as a volume.
pub type Amount = zero | positive(Fraction)

pub spec fn Amount.top(self) -> Int {
  if self is :positive(number) { number.numerator.value() } else { 0 }
}

pub spec fn Amount.bottom(self) -> Int {
  if self is :positive(number) { number.denominator.value() } else { 1 }
}

// Says that the amount is exactly top / bottom.
pub spec fn Amount.equals(self, top: Int, bottom: Int) -> Bool {
  @top() * bottom == top * @bottom()
}

pub spec fn is_amount(text: [u8]) -> Bool { is_plain(text) and digits_of(text).size > 0 }

pub spec fn Amount.is_read_from(self, text: [u8]) -> Bool {
  match self {
    :zero => is_amount(text) and top_of(text) == 0
    :positive(number) => is_number(text) and number.is_decimal(text) and is_shortest(number)
  }
}

// Reads a plain decimal. Two that are the same number are read as equal amounts.
pub fn parse_amount(text: Str) -> Amount? {
  claim (result is not none) == is_amount(text)
  claim if result is some(amount) { amount.is_read_from(text) }

  if is_zero_decimal(text) { :zero } else { :positive(try parse_decimal(text)) }
}

// Two decimals that are the same number as a third are read as equal amounts.
pub proof fn amounts_agree(
  one: Amount,
  one_text: [u8],
  other: Amount,
  other_text: [u8],
  third: [u8],
) {
  require one.is_read_from(one_text), other.is_read_from(other_text)
  claim if is_same_number(one_text, third) and is_same_number(other_text, third) { one == other }

  if one is :positive(a) and other is :positive(b) { read_alike(a, one_text, b, other_text) }
}

fn is_zero_decimal(text: Str) -> Bool {
  claim result == (is_amount(text) and top_of(text) == 0)

  proof positive_digits(digits_of(text))
  text.bytes.all(byte => byte == '0' or byte == '.')
    and text.bytes.count(byte => byte == '.') <= 1
    and text.bytes.has('0')
}

pub fn Amount.over(self, divisor: Fraction) -> Amount {
  claim result.equals(@top() * divisor.denominator.value(), @bottom() * divisor.numerator.value())

  match self {
    :zero => :zero
    :positive(number) => :positive(number.over(divisor))
  }
}

// Rounds as a Fraction does.
pub fn Amount.to_decimal(self, places: Size) -> Text {
  claim is_plain(result) and bottom_of(result) == big.power(10, places)
  claim match self {
    :zero => top_of(result) == 0
    :positive(number) => number.rounds_to(top_of(result), bottom_of(result))
  }

  match self {
    :zero => with_point(Nat.zero(), places)
    :positive(number) => number.to_decimal(places)
  }
}
