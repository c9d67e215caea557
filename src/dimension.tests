type Exponents = [Exponent; 8]

fn packed(exponents: [Int]) -> Dimension {
  var word: u64 = 0
  for exponent in reverse exponents { word = word * 128 + u64(exponent.floor_mod(128)) }
  Dimension { word }
}

fn unpacked(dimension: Dimension) -> List<Int> { Base.all.map(base => dimension.exponent(base)) }

fn expect_exponents_combine(a: [Int], b: [Int]) {
  sums = List.filled_by(8, i => a[i] + b[i])
  if sums.all(n => -64 <= n <= 63) {
    expect unpacked(packed(a).times(packed(b))) == sums
  } else {
    expect packed(a).times(packed(b)) fails :exponent_overflow
  }

  differences = List.filled_by(8, i => a[i] - b[i])
  if differences.all(n => -64 <= n <= 63) {
    expect unpacked(packed(a).over(packed(b))) == differences
  } else {
    expect packed(a).over(packed(b)) fails :exponent_overflow
  }
}

test "a product adds exponents, and a quotient subtracts them" (a: Exponents, b: Exponents) {
  expect_exponents_combine(a.map(n => Int(n)), b.map(n => Int(n)))
}

test "an exponent at its limit disturbs no neighbor" {
  lane = each(0..8)
  for x in [-64, -63, -1, 0, 1, 63] {
    for y in [-64, -63, -1, 0, 1, 63] {
      a = List.filled_by(8, i => if i == lane { x } else { -1 })
      b = List.filled_by(8, i => if i == lane { y } else { 1 })
      expect_exponents_combine(a, b)
    }
  }
}

test "different dimensions don't mix" {
  (a, b) = (Dimension.of(each(Base.all)), Dimension.of(each(Base.all)))
  if a == b {
    expect a.plus(b) == a and a.minus(b) == a
    expect a.check_same(b) succeeds
  } else {
    expect a.plus(b) fails :different_dimensions(_, _)
    expect a.as_reading().minus(b.as_reading()) fails :different_dimensions(_, _)
    expect a.check_same(b) fails :different_dimensions(_, _)
  }
}

test "readings and differences" {
  difference = Dimension.of(:temperature)
  reading = difference.as_reading()
  expect reading.minus(reading) == difference
  expect reading.plus(difference) == reading and difference.plus(reading) == reading
  expect reading.minus(difference) == reading
  expect reading.plus(reading) fails :two_readings_added
  expect difference.minus(reading) fails :reading_mixed_with_difference
  expect difference.check_same(reading) fails :reading_mixed_with_difference
  expect reading.times(difference) fails :reading_scaled
  expect difference.over(reading) fails :reading_scaled
}

test "a dimension prints its exponents" {
  expect "{Dimension.number()}" == "number"
  expect "{packed([1, 0, 0, 0, -1])}" == "length temperature^-1"
  expect "{Dimension.of(:temperature).as_reading()}" == "temperature reading"
}
