part of numerals

spec fn decimal_of(whole: [u8], places: [u8], exponent: Int) -> Written {
  shifted(value_of_digits(whole + places, 10), exponent - places.size)
}

spec fn is_no_longer(a: Written, b: Written) -> Bool {
  a.number() == b.number() and 0 <= a.top <= b.top and a.bottom <= b.bottom
}

proof fn zero_is_dropped(whole: [u8], places: [u8], exponent: Int) {
  claim is_no_longer(
    decimal_of(whole, places, exponent),
    decimal_of(whole, places + ['0'], exponent),
  )

  (a, b) = (decimal_of(whole, places, exponent), decimal_of(whole, places + ['0'], exponent))
  arithmetic.equal_quotients(a.top, a.bottom, b.top, b.bottom)
}

spec fn appended(start: Int, digits: [u8]) -> Int {
  start * pow10(digits.size) + value_of_digits(digits, 10)
}

proof fn one_more_digit(start: Int, digits: [u8], i: Int) {
  require start >= 0, 0 <= i < digits.size, are_digits(digits)
  claim appended(start, digits[..i + 1]) == 10 * appended(start, digits[..i]) + (digits[i] - '0')
  claim 0 <= appended(start, digits[..i])
    and appended(start, digits[..i + 1]) <= appended(start, digits)
}

proof fn digits_are_joined(whole: [u8], places: [u8]) {
  decreases places.size
  claim appended(value_of_digits(whole, 10), places) == value_of_digits(whole + places, 10)
  claim value_of_digits(whole, 10) <= value_of_digits(whole + places, 10)

  if places.size > 0 { digits_are_joined(whole, places[..places.size - 1]) }
}

proof fn outgrows_its_parts(digits: Int, shift: Int) {
  require digits >= 0

  spec number = shifted(digits, shift)
  claim digits <= number.top
  claim digits == 0 or shift.abs() < 39 or max(number.top, number.bottom) >= 1 << 127

  if shift.abs() >= 39 { pow10_grows(39, shift.abs()) }
}

proof fn sign_is_applied(text: [u8]) {
  claim if written_size(unsigned(text)) returns size {
    written(text).number()
        == (if sign_of(text) < 0 { size.number().negated() } else { size.number() })
      and written(text).is_readable() == size.is_readable()
  }

  if written_size(unsigned(text)) returns size {
    arithmetic.negated_quotient(size.top, size.bottom)
    arithmetic.negation_fits(size.number())
  }
}

// The text is digits, but for a point just before `after_point` unless that's 0.
spec fn is_plain(text: [u8], after_point: Int) -> Bool {
  0 <= after_point <= text.size and every i, byte in text {
    if i == after_point - 1 { byte == '.' } else { '0' <= byte <= '9' }
  }
}

spec fn without_point(text: [u8], after_point: Int) -> [u8] {
  if 0 < after_point <= text.size { text[..after_point - 1] + text[after_point..] } else { text }
}

proof fn plain_decimal(text: [u8], after_point: Int) {
  require is_plain(text, after_point), text.size > Int(after_point > 0)
  claim unsigned(text) == text
  claim written_size(text) returns number
    and number.top == value_of_digits(without_point(text, after_point), 10)
    and number.bottom == pow10(if after_point == 0 { 0 } else { text.size - after_point })

  prove not text.has('/') and not text.has('E') and not text.has('e')
  prove text.cut('/').1 is none and text.cut('e').1 is none
  prove text.find('.') == if after_point == 0 { none } else { some(after_point - 1) }
}

spec fn with_point(whole: [u8], places: [u8]) -> [u8] {
  if places.size > 0 { whole + ['.'] + places } else { whole }
}

proof fn signed_parts(text: [u8], is_negative: Bool, whole: [u8], places: [u8]) {
  require whole.size > 0, are_digits(whole), are_digits(places)
  require text
    == if is_negative { ['-'] + with_point(whole, places) } else { with_point(whole, places) }
  claim written(text) returns found
    and found.top == (if is_negative { -1 } else { 1 }) * value_of_digits(whole + places, 10)
    and found.bottom == pow10(places.size)

  (size, after_point) =
    (with_point(whole, places), if places.size > 0 { whole.size + 1 } else { 0 })
  plain_decimal(size, after_point)
}
