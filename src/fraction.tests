test "a fraction is kept in lowest terms, with its sign on top" {
  expect "{Fraction(254, 10)}" == "127/5"
  expect "{Fraction(3, -6)}" == "-1/2"
  expect "{Fraction(0, -7)}" == "0"
  expect Fraction(-4, -2) == Fraction(2)
}

test "a fraction that can't be held is refused" {
  expect Fraction(1, 0) fails :division_by_zero
  expect Fraction(Int.min_value()) fails :overflow
  expect Fraction(1, Int.min_value()) fails :overflow
  expect Fraction(Int.min_value(), 2) == Fraction(-(1 << 62))
}

test "fractions compare by value" {
  expect Fraction(1, 3).compare(Fraction(1, 2)) == -1
  expect Fraction(2, 6).compare(Fraction(1, 3)) == 0
  expect Fraction(Int.max_value()).compare(Fraction(1, Int.max_value())) == 1
}

fn parsed(text: Str) -> Text { "{Fraction.parse(text)}" }

test parsed {
  "12"                     => "12"
  "-25.4"                  => "-127/5"
  "+1.15E-05"              => "23/2000000"
  "2.5e+3"                 => "2500"
  ".5"                     => "1/2"
  "5."                     => "5"
  "-10/18"                 => "-5/9"
  "-0"                     => "0"
  "0e99999999999999999999" => "0"
  "1.500000000000000000000000000000000000000000000000" => "3/2"
  "9223372036854775807"    => "9223372036854775807"
  "5e-19"                  => "1/2000000000000000000"
}

test "what isn't a number is refused" {
  text = each("", "-", ".", "e5", "1e", "1.2.3", "--1", "+-1", " 1", "1/", "1/-2", "1.5/2", "½")
  expect Fraction.parse(text) fails :not_a_number
}

test "a number that can't be held isn't rounded" {
  text = each("9223372036854775808", "1e19", "1e-19", "0.3333333333333333333", "1e-99999999999")
  expect Fraction.parse(text) fails :overflow
  expect Fraction.parse("1/0") fails :division_by_zero
}

test "digits and exponents past 127 bits overflow" {
  expect Fraction.parse("7".repeat(40)) fails :overflow
  expect Fraction.parse("0.11e-{i128.max_value()}") fails :overflow
}

test "a fraction reads back as it's printed" (number: Ratio) {
  expect Fraction.parse("{reduce(number)}") == reduce(number)
}

test "a decimal is its digits over a power of ten" (whole: u32, places: u16) {
  expected = Fraction(Int(whole) * 100_000 + places, 100_000)
  expect Fraction.parse("{whole}.{Int(places).zero_pad(5)}") == expected
  expect Fraction.parse("{whole}{Int(places).zero_pad(5)}e-5") == expected
}

fn as_decimal(text: Str, places: Size) -> Text { Fraction.parse(text).decimal(places) }

test as_decimal {
  "23/10", 3                => "2.300"
  "-1/20", 2                => "-0.05"
  "0", 1                    => "0.0"
  "0", 0                    => "0"
  "7", 0                    => "7"
  "-700", 0                 => "-700"
  "1/8", 3                  => "0.125"
  "9223372036854775807", 2  => "9223372036854775807.00"
  "-9223372036854775807", 1 => "-9223372036854775807.0"
}

test "writing a decimal never rounds" {
  expect as_decimal(each("1/3", "1/8", "-1/1000"), 2) fails :inexact_decimal(2)
  expect as_decimal("1/2", 0) fails :inexact_decimal(0)
  expect as_decimal("1/3", 1000) fails :inexact_decimal(1000)
}

test "a decimal may have more digits than a fraction does" {
  almost_one = Fraction((1 << 62) - 1, 1 << 62)
  digits = "0.99999999999999999978315956550289911319850943982601165771484375"
  expect almost_one.decimal(62) == digits
  expect almost_one.decimal(1000) == digits + "0".repeat(938)
  expect almost_one.decimal(61) fails :inexact_decimal(61)
}

test "a decimal reads back as its fraction" (top: ratio.Numerator, places: u8) {
  number = Fraction(top, 10.pow(places % 19))
  text = number.decimal(places)
  expect Fraction.parse(text) == number
  expect (text.cut('.').1 else "").size == places
}
