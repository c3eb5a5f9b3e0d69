fn ratio(text: Str) -> Text? { parse_ratio(text).map(fraction => fraction.to_ratio()) }

test "a ratio is read exactly, and put in lowest terms" {
  expect ratio("3:2") == "3:2" and ratio("10:100") == "1:10" and ratio("1.05:1") == "21:20"
  expect ratio(".5:2.") == "1:4"
  expect ratio("100000000000000000000000001:3") == "100000000000000000000000001:3"
  expect ratio(each("", "2", "2:", ":1", "0:1", "1:0", "-2:1", "1:2:3", "2/1")) is none
}

test "only a plain positive number is a decimal" {
  expect parse_decimal(each("", ".", "0", "0.00", "-1", "+1", "1e3", "1,000", "1.2.3", "NaN"))
    is none
}

test "decimals are compared by value" {
  low = parse_decimal("10.5") else panic("that's a decimal")
  same = parse_decimal("010.500") else panic("that's a decimal")
  high = parse_decimal("10.500000000000000000000001") else panic("that's a decimal")
  expect low.compare(same) == 0 and low.compare(high) == -1 and high.compare(low) == 1
}

test "rounding goes to the nearest, and a half goes up" {
  expect Fraction.of(2, 3).to_decimal(4) == "0.6667" and Fraction.of(1, 3).to_decimal(4) == "0.3333"
  expect Fraction.of(1, 8).to_decimal(2) == "0.13" and Fraction.of(1, 800).to_decimal(2) == "0.00"
  expect Fraction.of(1999, 200).to_decimal(2) == "10.00" and Fraction.of(5, 2).to_decimal(0) == "3"
}

test "agrees with machine arithmetic" (top: u16, bottom: u16) {
  (numerator, denominator) = (Int(top) + 1, Int(bottom) + 1)
  fraction = Fraction.of(u64(numerator), u64(denominator))
  common = numerator.gcd(denominator)
  expect fraction.reduced().to_ratio() == "{numerator / common}:{denominator / common}"

  thousandths = (2000 * numerator + denominator) / (2 * denominator)
  expect fraction.to_decimal(3) == "{thousandths / 1000}.{(thousandths % 1000).zero_pad(3)}"
}

fn third_of(text: Str, places: Size) -> Text? {
  parse_amount(text).map(amount => amount.over(Fraction.of(3)).to_decimal(places))
}

test "an amount is a plain decimal, and may be zero" {
  expect third_of("2.5", 3) == "0.833" and third_of("0.001", 2) == "0.00"
  zero = each("0", "0.00", ".0", "0.", "000")
  expect third_of(zero, 2) == "0.00" and third_of(zero, 0) == "0"
  expect parse_amount(each("", ".", "0..0", "-0", "+0", "0e0", "0,0", "-5")) is none
}

test "amounts are equal if they're the same number" {
  expect parse_amount("100") == parse_amount("0100.0") and parse_amount("0") == parse_amount(".00")
  expect parse_amount("100") != parse_amount(each("1", "1000", "0"))
}
