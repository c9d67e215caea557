import ../units {
  celsius, delta_celsius, delta_fahrenheit, fahrenheit, inch, kelvin, micrometer, millimeter,
  number, ppm_per_kelvin,
}
import ./fraction

type Operation = add | subtract | multiply | divide

fn value(amount: Str, unit: Unit) -> Value { Value.of(Quantity.parse(amount, unit)) }

fn apply(left: Value, operation: Operation, right: Value) -> Value {
  var memo = Memo()
  match operation {
    :add => add(left, right, edit memo)
    :subtract => subtract(left, right, edit memo)
    :multiply => multiply(left, right, edit memo)
    :divide => divide(left, right, edit memo)
  }
}

fn order(left: Value, right: Value) -> Int {
  var memo = Memo()
  compare(left, right, edit memo)
}

fn Value.shown_in(self, unit: Unit) -> Text {
  var memo = Memo()
  "{fraction.reduce(convert(self, unit, edit memo).amount)}"
}

test "lengths in different units" {
  (a, b) = (value("1", inch), value("0.4", millimeter))
  expect apply(a, :add, b).shown_in(micrometer) == "25800"
  expect apply(a, :subtract, b).shown_in(millimeter) == "25"
  expect apply(a, :multiply, b).shown_in(millimeter.times(millimeter)) == "254/25"
  expect apply(a, :divide, b).shown_in(number) == "127/2"
  expect order(a, b) == 1 and order(b, a) == -1 and order(a, value("25.4", millimeter)) == 0
  expect absolute(apply(b, :subtract, a)).shown_in(millimeter) == "25"
}

test "subtracting two readings gives a difference" {
  warming = apply(value("77", fahrenheit), :subtract, value("20", celsius))
  expect warming.shown_in(delta_celsius) == "5" and warming.shown_in(delta_fahrenheit) == "9"
  expect warming.shown_in(celsius) fails :reading_mixed_with_difference
  expect apply(warming, :multiply, value("11.5", ppm_per_kelvin)).shown_in(number) == "23/400000"
}

test "a difference moves a reading" {
  (room, step) = (value("20", celsius), value("9", delta_fahrenheit))
  expect apply(room, :add, step).shown_in(celsius) == "25"
  expect apply(step, :add, room).shown_in(celsius) == "25"
  expect apply(room, :subtract, step).shown_in(fahrenheit) == "59"
  expect order(room, value("68", fahrenheit)) == 0
}

test "what would depend on a scale's zero is refused" {
  reading = value("20", each(celsius, fahrenheit, kelvin))
  step = value("1", delta_celsius)
  expect apply(reading, :add, value("1", celsius)) fails :two_readings_added
  expect apply(step, :subtract, reading) fails :reading_mixed_with_difference
  expect order(reading, step) fails :reading_mixed_with_difference
  expect apply(reading, :multiply, step) fails :reading_scaled
  expect apply(step, :divide, reading) fails :reading_scaled
  expect absolute(reading) fails :reading_scaled
}

test "different dimensions are refused, even for amounts of zero" {
  (length, other) = (value("0", inch), value("0", each(number, celsius, inch.times(inch))))
  expect apply(length, :add, other) fails :different_dimensions(_, _)
  expect apply(length, :subtract, other) fails :different_dimensions(_, _)
  expect order(length, other) fails :different_dimensions(_, _)
  expect apply(length, :divide, length) fails :division_by_zero
}
