// Whole numbers, one for each row of a group.
//
// A Series is a stored column times a gain, plus an offset, so adding or multiplying by a constant
// needs no pass over the rows. Each has bounds, and an operation fails with `overflow` before it
// starts unless they show that every row's result fits.
import ./problem { Problem }
import ./ratio { Numerator }

// Holds a group's columns, one after another. A column never changes once it's written. A sheet
// with no rows works out only the bounds, of series from any sheet.
pub type Sheet { pub readonly height: Size = 0, numbers: List<Int> = [], used: Size = 0 }

// Row i's number is gain * x + offset, where x is the sheet's number at start + i, and is between
// `least` and `most`. A constant has no gain, and no column.
pub type Series { gain: Numerator, offset: Numerator, start: Size, least: Int, most: Int }

pub Series is Equal

pub const one = constant(1)

pub fn constant(number: Numerator) -> Series {
  Series { gain: 0, offset: number, start: 0, least: 0, most: 0 }
}

pub fn Series.is_constant(self) -> Bool { @gain == 0 }
pub fn Series.low(self) -> Int { min(@of(@least), @of(@most)) }
pub fn Series.high(self) -> Int { max(@of(@least), @of(@most)) }
pub fn Series.magnitude(self) -> Int { max(-@low(), @high()) }

// The number for a row whose column has x.
pub inline fn Series.of(self, x: Int) -> Int { @gain * x + @offset }

pub fn Series.negated(self) -> Series { Series { ..self, gain: -@gain, offset: -@offset } }

// This series times a multiple plus a term, if it can do without a column of its own.
fn Series.adjusted(self, multiple: Int, term: Int) -> Series? {
  gain = try narrow(i128(@gain) * multiple)
  offset = try narrow(i128(@offset) * multiple + term)
  if gain == 0 { return constant(offset) }
  for x in [@least, @most] { _ = try narrow(i128(try narrow(i128(gain) * x)) + offset) }
  Series { ..self, gain, offset }
}

fn narrow(number: i128) -> Numerator? { Numerator.of(try Int.of(number)) }

pub fn checked(number: i128) -> Numerator { narrow(number) else fail Problem.overflow }

pub fn Sheet.new() -> Sheet { Sheet {} }

// Forgets every column, and starts on a group of that many rows.
pub fn Sheet.start(edit self, height: Size) {
  (@height, @used) = (height, 0)
  @numbers.grow_to(height, 0)
}

pub fn Sheet.column_count(self) -> Size { @used / @height }

// The x of each row. A constant may use any column, since it has no gain.
pub fn Sheet.column(self, series: Series) -> [Int] { @numbers[series.start..][..@height] }

fn Sheet.add_column(edit self, least: Int, most: Int) -> Series {
  start = @used
  @used += @height
  @numbers.grow_to(@used, 0)
  Series { gain: 1, offset: 0, start, least, most }
}

// Makes a series of the number for each row.
pub inline fn Sheet.load(edit self, number_at: fn(Size) -> Numerator) -> Series {
  require @height > 0

  series = @add_column(0, 0)
  edit xs = @numbers[series.start..@used]
  for i, edit x in xs { x = number_at(i) }
  (least, most) = bounds(xs)
  if least == most { constant(least) } else { Series { ..series, least, most } }
}

simd fn bounds(xs: [Int]) -> (Int, Int) {
  var least = Int.max_value(), most = Int.min_value()
  for x in xs { (least, most) = (min(least, x), max(most, x)) }
  (least, most)
}

// Makes a series of f(a, b), which is known to be between `low` and `high`.
inline fn Sheet.combine(
  edit self,
  a: Series,
  b: Series,
  low: i128,
  high: i128,
  f: fn(Int, Int) -> Int,
) -> Series {
  series = @add_column(checked(low), checked(high))
  if @height == 0 { return series }
  (start, end) = (series.start, @used)
  edit numbers = @numbers[..end]
  write_column(edit numbers[start..], numbers[..start], a, b, f)
  series
}

inline fn write_column(
  edit out: [Int],
  earlier: [Int],
  a: Series,
  b: Series,
  f: fn(Int, Int) -> Int,
) {
  (xs, ys) = (earlier[a.start..][..out.size], earlier[b.start..][..out.size])

  // An input is often used just as it was loaded.
  if a.gain == 1 and a.offset == 0 {
    for i in 0..out.size { out[i] = f(xs[i], b.of(ys[i])) }
  } else {
    for i in 0..out.size { out[i] = f(a.of(xs[i]), b.of(ys[i])) }
  }
}

// Returns series * multiple + term.
pub fn Sheet.adjusted(edit self, series: Series, multiple: Int, term: Int = 0) -> Series {
  if series.adjusted(multiple, term) is some(result) { return result }
  if series.is_constant() { fail Problem.overflow }

  // An error is a small difference of two large numbers, so it may fit where they don't.
  written = @combine(series, series, series.low(), series.high(), (x, _) => x)
  written.adjusted(multiple, term) else fail Problem.overflow
}

pub fn Sheet.sum(edit self, a: Series, b: Series) -> Series {
  if a.is_constant() { return @adjusted(b, 1, a.offset) }
  if b.is_constant() { return @adjusted(a, 1, b.offset) }
  @combine(a, b, i128(a.low()) + b.low(), i128(a.high()) + b.high(), (x, y) => x + y)
}

pub fn Sheet.product(edit self, a: Series, b: Series) -> Series {
  if a.is_constant() { return @adjusted(b, a.offset) }
  if b.is_constant() { return @adjusted(a, b.offset) }
  (p, q) = (i128(a.low()) * b.low(), i128(a.low()) * b.high())
  (r, s) = (i128(a.high()) * b.low(), i128(a.high()) * b.high())
  @combine(a, b, min(min(p, q), min(r, s)), max(max(p, q), max(r, s)), (x, y) => x * y)
}

pub fn Sheet.absolute(edit self, series: Series) -> Series {
  if series.low() >= 0 { return series }
  if series.high() <= 0 { return series.negated() }
  @combine(series, series, 0, series.magnitude(), (x, _) => max(x, -x))
}

// Whether a number below, at or above zero is wanted.
pub data Signs { below: Bool, zero: Bool, above: Bool }

// Marks the rows that are marked in `among` and have a wanted sign, and returns how many there are.
pub fn Sheet.mark(self, series: Series, wanted: Signs, among: [Bool], edit marks: [Bool]) -> Size {
  require not series.is_constant()

  // Comparing each x with where the series crosses zero takes no multiplying.
  (rising, signs) = if series.gain > 0 {
    (series, wanted)
  } else {
    (series.negated(), Signs { ..wanted, below: wanted.above, above: wanted.below })
  }

  (floor, ceiling) =
    ((-rising.offset).floor_div(rising.gain), (-rising.offset).ceil_div(rising.gain))
  mark_rows(@column(series), floor, ceiling, signs, among, edit marks)
}

simd fn mark_rows(
  xs: [Int],
  floor: Int,
  ceiling: Int,
  wanted: Signs,
  among: [Bool],
  edit marks: [Bool],
) -> Size {
  require among.size == xs.size, marks.size == xs.size

  var count: Size = 0
  for i, x in xs {
    is_wanted = if x < ceiling {
      wanted.below
    } else if x > floor {
      wanted.above
    } else {
      wanted.zero
    }

    marks[i] = is_wanted & among[i]
    count += Int(is_wanted & among[i])
  }

  count
}
