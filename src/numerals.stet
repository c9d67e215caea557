// Reads numbers as instruments and data sheets write them.
import ./problem { Problem }
import ./ratio { Denominator, Ratio }

// A number with this many digits always fits.
const most_digits = 18
const powers_of_ten: List<Denominator> = List.filled_by(most_digits + 1, n => 10.pow(n))

// The usual kind of number, such as "-25.40", isn't reduced, so all that an instrument reports has
// the same denominator.
pub fn parse(text: Str) -> Ratio { unsigned_decimal(text) else parse_signed(text) }

fn parse_signed(text: Str) -> Ratio {
  (is_negative, rest) = split_sign(text)
  size = unsigned_decimal(rest) else return parse_any(text)
  if is_negative { size.negated() } else { size }
}

inline fn unsigned_decimal(text: [u8]) -> Ratio? {
  if text.size > most_digits { return none }
  var digits = 0, after_point = 0
  for i, byte in text {
    if byte.is_digit() {
      digits = digits * 10 + (byte - '0')
    } else if byte == '.' and after_point == 0 {
      after_point = i + 1
    } else {
      return none
    }
  }

  if text.size == Int(after_point > 0) { return none }
  places = if after_point == 0 { 0 } else { text.size - after_point }
  Ratio { top: digits, bottom: powers_of_ten[places] }
}

fn parse_any(text: Str) -> Ratio {
  (is_negative, rest) = split_sign(text)
  (above, below) = rest.cut('/')
  size = if below is some(bottom) { parse_quotient(above, bottom) } else { parse_decimal(above) }
  if is_negative { size.negated() } else { size }
}

fn parse_quotient(above: Str, below: Str) -> Ratio {
  if not (is_digits(above) and is_digits(below)) { fail Problem.not_a_number }
  bottom = append_digits(0, below)
  if bottom == 0 { fail Problem.division_by_zero }
  ratio.fit(append_digits(0, above), bottom)
}

fn parse_decimal(text: Str) -> Ratio {
  (mantissa, exponent) = if text.has('E') { text.cut('E') } else { text.cut('e') }
  (is_small, power) = split_sign(exponent else "0")
  (whole, after_point) = mantissa.cut('.')
  var places = after_point else ""
  if not (is_digits(power) and is_all_digits(whole) and is_all_digits(places))
      or whole.size + places.size == 0 {
    fail Problem.not_a_number
  }

  // Padding mustn't make a number overflow.
  while places.strip_suffix("0") is some(shorter) { places = shorter }

  digits = append_digits(append_digits(0, whole), places)
  if digits == 0 { return Ratio { top: 0, bottom: 1 } }
  steps = append_digits(0, power)
  shift =
    (if is_small { -steps } else { steps }).checked_sub(places.size) else fail Problem.overflow
  if shift >= 0 {
    ratio.fit(append_zeros(digits, shift), 1)
  } else {
    ratio.fit(digits, append_zeros(10, -(shift + 1)))
  }
}

fn split_sign(text: Str) -> (Bool, Str) {
  if text.strip_prefix("-") is some(rest) { (true, rest) } else { (false, text.trim_prefix("+")) }
}

fn is_all_digits(text: Str) -> Bool { text.bytes.all(byte => byte.is_digit()) }
fn is_digits(text: Str) -> Bool { not text.is_empty() and is_all_digits(text) }

fn append_digits(start: i128, digits: Str) -> i128 {
  var number = start
  for byte in digits.bytes {
    number = number.checked_mul(10)?.checked_add(Int(byte) - '0') else fail Problem.overflow
  }

  number
}

// A huge count takes no time, since the number soon overflows.
fn append_zeros(start: i128, count: i128) -> i128 {
  require start > 0

  var number = start, left = count
  while left > 0 {
    number = number.checked_mul(10) else fail Problem.overflow
    left -= 1
  }

  number
}
