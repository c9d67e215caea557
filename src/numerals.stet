// Reads numbers as instruments and data sheets write them, and writes decimals.
import ./problem { Problem }
import ./ratio { Denominator, Ratio }
import ./spec/arithmetic { Number }

part proofs/numerals

// A number as it's written, with every digit and before anything cancels.
pub spec data Written { top: Int, bottom: Int } where bottom > 0

pub spec fn Written.number(self) -> Number { Number.of(@top, @bottom) }

// A number that's written this way is never refused.
pub spec fn Written.is_readable(self) -> Bool {
  @top.abs() < 1 << 127 and @bottom < 1 << 127 and @number().fits()
}

// What a text means: a sign, and then either a quotient or a decimal.
pub spec fn written(text: [u8]) -> Written fails Problem {
  size = written_size(unsigned(text))
  Written { ..size, top: sign_of(text) * size.top }
}

spec fn written_size(text: [u8]) -> Written fails Problem {
  opaque

  (above, below) = text.cut('/')
  if below is some(bottom) { written_quotient(above, bottom) } else { written_decimal(text) }
}

spec fn written_quotient(above: [u8], below: [u8]) -> Written fails Problem {
  if above.size == 0 or below.size == 0 or not (are_digits(above) and are_digits(below)) {
    fail :not_a_number
  }

  if value_of_digits(below, 10) == 0 { fail :division_by_zero }
  Written { top: value_of_digits(above, 10), bottom: value_of_digits(below, 10) }
}

spec fn written_decimal(text: [u8]) -> Written fails Problem {
  (mantissa, after_e) = text.cut(if text.has('E') { 'E' } else { 'e' })
  (whole, after_point) = mantissa.cut('.')
  (exponent, places) = (after_e else "0".bytes, after_point else [])
  if not (are_digits(whole) and are_digits(places) and are_digits(unsigned(exponent)))
      or whole.size + places.size == 0
      or unsigned(exponent).size == 0 {
    fail :not_a_number
  }

  shift = sign_of(exponent) * value_of_digits(unsigned(exponent), 10) - places.size
  shifted(value_of_digits(whole + places, 10), shift)
}

// Is digits * 10^shift, since pow10 of a negative number is 1.
spec fn shifted(digits: Int, shift: Int) -> Written {
  Written { top: digits * pow10(shift), bottom: pow10(-shift) }
}

spec fn are_digits(text: [u8]) -> Bool {
  every byte in text { '0' <= byte <= '9' }
}

spec fn sign_of(text: [u8]) -> Int {
  if text.first() == '-' { -1 } else { 1 }
}

spec fn unsigned(text: [u8]) -> [u8] {
  if text.first() == '-' or text.first() == '+' { text[1..] } else { text }
}

// A number with this many digits always fits.
const most_digits = 18
const powers_of_ten: List<Denominator> = List.filled_by(most_digits + 1, n => 10.pow(n))

// The usual kind of number, such as "-25.40", isn't reduced, so all that an instrument reports has
// the same denominator.
pub fn parse(text: Str) -> Ratio {
  spec expected = written(text.bytes)
  claim if expected fails problem { fails problem }
  claim if expected succeeds {
    if succeeds { result.number() == expected.number() } else { fails :overflow }
  }

  claim if expected succeeds and expected.is_readable() { succeeds }

  unsigned_decimal(text) else parse_signed(text)
}

fn parse_signed(text: Str) -> Ratio {
  spec expected = written(text.bytes)
  claim if expected fails problem { fails problem }
  claim if expected succeeds {
    if succeeds { result.number() == expected.number() } else { fails :overflow }
  }

  claim if expected succeeds and expected.is_readable() { succeeds }

  (is_negative, rest) = split_sign(text)
  proof sign_is_applied(text.bytes)
  size = unsigned_decimal(rest) else parse_any(rest)
  if is_negative { size.negated() } else { size }
}

inline fn unsigned_decimal(text: [u8]) -> Ratio? {
  claim if result is some(size) {
    unsigned(text) == text
      and written_size(text) returns expected
      and expected.top == size.top
      and expected.bottom == size.bottom
  }

  if text.size > most_digits { return none }
  var digits = 0, after_point = 0
  for i, byte in text {
    invariant digits == value_of_digits(without_point(text[..i], after_point), 10)

    if byte.is_digit() {
      digits = digits * 10 + (byte - '0')
    } else if byte == '.' and after_point == 0 {
      after_point = i + 1
    } else {
      return none
    }
  }

  if text.size == Int(after_point > 0) { return none }
  places = if after_point == 0 { 0 } else { text.size - after_point }
  proof plain_decimal(text, after_point)
  Ratio { top: digits, bottom: powers_of_ten[places] }
}

// Reads any number that has no sign.
fn parse_any(text: Str) -> Ratio {
  spec expected = written_size(text.bytes)
  claim if expected fails problem { fails problem }
  claim if expected succeeds {
    if succeeds { result.number() == expected.number() } else { fails :overflow }
  }

  claim if expected succeeds and expected.is_readable() { succeeds }

  (above, below) = text.cut('/')
  if below is some(bottom) { parse_quotient(above, bottom) } else { parse_decimal(text) }
}

fn parse_quotient(above: Str, below: Str) -> Ratio {
  spec expected = written_quotient(above.bytes, below.bytes)
  claim if expected fails problem { fails problem }
  claim if expected succeeds {
    if succeeds { result.number() == expected.number() } else { fails :overflow }
  }

  claim if expected succeeds and expected.is_readable() { succeeds }

  if not (is_digits(above) and is_digits(below)) { fail Problem.not_a_number }
  bottom = append_digits(0, below)
  if bottom == 0 { fail Problem.division_by_zero }
  ratio.fit(append_digits(0, above), bottom)
}

fn parse_decimal(text: Str) -> Ratio {
  spec expected = written_decimal(text.bytes)
  claim if expected fails problem { fails problem }
  claim if expected succeeds {
    if succeeds { result.number() == expected.number() } else { fails :overflow }
  }

  claim if expected succeeds and expected.is_readable() { succeeds }

  (mantissa, exponent) = if text.has('E') { text.cut('E') } else { text.cut('e') }
  (is_small, power) = split_sign(exponent else "0")
  (whole, after_point) = mantissa.cut('.')
  places = after_point else ""
  if not (is_digits(power) and is_all_digits(whole) and is_all_digits(places))
      or whole.size + places.size == 0 {
    fail Problem.not_a_number
  }

  scientific(whole, places, is_small, power)
}

// Returns whole.places times 10 to the power, or divided by that if it `is_small`.
fn scientific(whole: Str, all_places: Str, is_small: Bool, power: Str) -> Ratio {
  proved require are_digits(whole.bytes), are_digits(all_places.bytes), are_digits(power.bytes)

  spec exponent = (if is_small { -1 } else { 1 }) * value_of_digits(power.bytes, 10)
  spec expected = decimal_of(whole.bytes, all_places.bytes, exponent)
  claim if succeeds { result.number() == expected.number() } else { fails :overflow }
  claim if expected.is_readable() { succeeds }

  // Padding mustn't make a number overflow.
  var places = all_places
  while places.strip_suffix("0") is some(shorter) {
    invariant is_no_longer(decimal_of(whole.bytes, places.bytes, exponent), expected)

    proof zero_is_dropped(whole.bytes, shorter.bytes, exponent)
    places = shorter
  }

  proof digits_are_joined(whole.bytes, places.bytes)
  proof outgrows_its_parts(value_of_digits(whole.bytes + places.bytes, 10), exponent - places.size)
  digits = append_digits(append_digits(0, whole), places)
  if digits == 0 {
    proof arithmetic.equal_quotients(0, 1, 0, pow10(places.size - exponent))
    return Ratio { top: 0, bottom: 1 }
  }

  steps = append_digits(0, power)
  shift =
    (if is_small { -steps } else { steps }).checked_sub(places.size) else fail Problem.overflow
  if shift >= 0 {
    ratio.fit(append_zeros(digits, shift), 1)
  } else {
    ratio.fit(digits, append_zeros(10, -(shift + 1)))
  }
}

fn split_sign(text: Str) -> (Bool, Str) {
  claim result.0 == (sign_of(text.bytes) < 0) and result.1.bytes == unsigned(text.bytes)

  if text.strip_prefix("-") is some(rest) { (true, rest) } else { (false, text.trim_prefix("+")) }
}

fn is_all_digits(text: Str) -> Bool {
  claim result == are_digits(text.bytes)

  text.bytes.all(byte => byte.is_digit())
}

fn is_digits(text: Str) -> Bool { not text.is_empty() and is_all_digits(text) }

fn append_digits(start: i128, digits: Str) -> i128 {
  proved require start >= 0, are_digits(digits.bytes)

  spec expected = appended(start, digits.bytes)
  claim if expected < 1 << 127 { succeeds and result == expected } else { fails :overflow }

  var number = start
  for i, byte in digits.bytes {
    invariant number == appended(start, digits.bytes[..i])

    proof one_more_digit(start, digits.bytes, i)
    number = number.checked_mul(10)?.checked_add(Int(byte) - '0') else fail Problem.overflow
  }

  number
}

// A huge count takes no time, since the number soon overflows.
fn append_zeros(start: i128, count: i128) -> i128 {
  require start > 0

  spec expected = start * pow10(count)
  claim if expected < 1 << 127 { succeeds and result == expected } else { fails :overflow }

  var number = start, left = count
  while left > 0 {
    invariant number > 0 and number * pow10(left) == expected

    number = number.checked_mul(10) else fail Problem.overflow
    left -= 1
  }

  number
}

// Writes the number by long division.
pub fn decimal_text(number: Ratio, places: Size) -> Text {
  claim if number.top * pow10(places) % number.bottom == 0 {
    succeeds
  } else {
    fails :inexact_decimal(_)
  }

  claim if succeeds { is_decimal(result.bytes, number.number(), places) }

  (size, bottom) = (number.top.abs(), number.bottom)
  var digits = "", rest = size % bottom
  for place in 0..places {
    invariant digits.size == place and are_digits(digits.bytes) and 0 <= rest < bottom
    invariant appended(size / bottom, digits.bytes) * bottom + rest == size * pow10(place)

    tenfold = i128(rest) * 10
    digits.push('0' + u8(tenfold / bottom))
    rest = Int(tenfold % bottom)
  }

  if rest != 0 { fail Problem.inexact_decimal(places) }
  (sign, point) = (if number.top < 0 { "-" } else { "" }, if places > 0 { "." } else { "" })
  text = "{sign}{size / bottom}{point}{digits}"
  proof decimal_back(size / bottom)
  proof digits_are_joined(decimal(size / bottom), digits.bytes)
  proof signed_parts(text.bytes, number.top < 0, decimal(size / bottom), digits.bytes)
  spec found = written(text.bytes)
  proof arithmetic.equal_quotients(found.top, found.bottom, number.top, bottom)
  text
}

// The text means exactly that number, and has that many places.
pub spec fn is_decimal(text: [u8], number: Number, places: Int) -> Bool {
  written(text) returns found and found.number() == number and found.bottom == pow10(places)
}
