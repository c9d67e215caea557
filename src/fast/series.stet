// Whole numbers, one for each row of a group.
//
// A Series is a stored column times a gain, plus an offset, so adding or multiplying by a constant
// needs no pass over the rows. Each has bounds, and an operation fails with `overflow` before it
// starts unless they show that every row's result fits.
//
// For proofs, a Series also keeps its own copy of its column. So what's proved of its numbers needs
// no sheet, and `Sheet.has` says that a sheet really holds them.
import ../problem { Problem }
import ../ratio { Numerator }

part proofs/series

// Holds a group's working numbers, in columns that have one for each row. These aren't the batch's
// columns, since any calculation may add one. A column never changes once it's written. A sheet
// with no rows works out only the bounds, of series from any sheet.
pub type Sheet { pub readonly height: Size = 0, numbers: List<Int> = [], used: Size = 0 }
  claim @used <= @numbers.size

// Row i's number is gain * x + offset, where x is the sheet's number at start + i, and is between
// `least` and `most`. A constant has no gain, and no column.
pub type Series {
  gain: Numerator,
  offset: Numerator,
  start: Size,
  least: Int,
  most: Int,
  xs: ProofOnly<Xs>,
}
  claim every row: Size { @least <= @xs.at(row) <= @most }

pub spec fn Series.at(self, row: Int) -> Int {
  opaque

  @gain * @xs.at(row) + @offset
}

pub spec fn Sheet.has(self, series: Series) -> Bool {
  opaque

  @height == 0
    or series.gain == 0
    or (series.start + @height <= @used
      and every row in 0..@height { @numbers[series.start + row] == series.xs.at(row) })
}

// Whether this is the earlier sheet, with perhaps some more columns.
pub spec fn Sheet.extends(self, earlier: Sheet) -> Bool {
  @height == earlier.height and every series: Series {
    if earlier.has(series) { @has(series) }
  }
}

pub const one = constant(1)

pub fn constant(number: Numerator) -> Series {
  claim result.is_constant() and every row: Size { result.at(row) == number }

  Series { gain: 0, offset: number, start: 0, least: 0, most: 0, xs: proof_only(Xs.of([0])) }
}

pub fn Series.is_constant(self) -> Bool { @gain == 0 }

pub fn Series.low(self) -> Int {
  claim every row: Size {
    result <= @at(row) and (result == @at(row) or not @is_constant())
  }

  min(@of(@least), @of(@most))
}

pub fn Series.high(self) -> Int {
  claim every row: Size { result >= @at(row) }

  max(@of(@least), @of(@most))
}

pub fn Series.magnitude(self) -> Int { max(-@low(), @high()) }

// The number for a row whose column has x.
pub inline fn Series.of(self, x: Int) -> Int {
  claim result == @exactly(x)

  @gain * x + @offset
}

pub spec fn Series.exactly(self, x: Int) -> Int { @gain * x + @offset }

pub fn Series.negated(self) -> Series {
  claim every row: Size { result.at(row) == -@at(row) }
  claim every sheet: Sheet { sheet.has(result) == sheet.has(self) }

  Series { ..self, gain: -@gain, offset: -@offset }
}

// This series times a multiple plus a term, if it can do without a column of its own.
fn Series.adjusted(self, multiple: Int, term: Int) -> Series? {
  claim if result is some(series) {
    every row: Size { series.at(row) == @at(row) * multiple + term }
  }

  claim if result is some(series) {
    every sheet: Sheet { sheet.has(series) or not sheet.has(self) }
  }

  gain = try narrow(i128(@gain) * multiple)
  offset = try narrow(i128(@offset) * multiple + term)
  if gain == 0 { return constant(offset) }
  for x in [@least, @most] { _ = try narrow(i128(try narrow(i128(gain) * x)) + offset) }
  Series { ..self, gain, offset }
}

fn narrow(number: i128) -> Numerator? { Numerator.of(try Int.of(number)) }

pub fn checked(number: i128) -> Numerator { narrow(number) else fail Problem.overflow }

pub fn Sheet.new() -> Sheet { Sheet {} }

// Forgets every column, and starts on a group of that many rows.
pub fn Sheet.start(edit self, height: Size) {
  claim @height == height

  (@height, @used) = (height, 0)
  @numbers.grow_to(height, 0)
}

pub fn Sheet.column_count(self) -> Size { @used / @height }

// The x of each row. A constant may use any column, since it has no gain.
pub fn Sheet.column(self, series: Series) -> [Int] {
  claim result.size == @height
  claim if @has(series) {
    every row in 0..@height { series.exactly(result[row]) == series.at(row) }
  }

  @numbers[series.start..][..@height]
}

// Returns where the new column starts.
fn Sheet.add_column(edit self) -> Size {
  claim @height == old @height
  claim result == old @used and @used == result + @height
  claim every i in 0..result { @numbers[i] == (old @numbers)[i] }

  start = @used
  @used += @height
  @numbers.grow_to(@used, 0)
  start
}

// Makes a series of the number for each row.
pub inline fn Sheet.load(edit self, number_at: fn(Size) -> Numerator) -> Series {
  require @height > 0

  claim @extends(old self) and @has(result)
  claim every row in 0..@height { result.at(row) == number_at(row) }

  start = @add_column()
  edit xs = @numbers[start..@used]
  for i, edit x in xs { x = number_at(i) }
  (least, most) = bounds(xs)
  if least == most { return constant(least) }
  Series { gain: 1, offset: 0, start, least, most, xs: proof_only(Xs.of(xs)) }
}

simd fn bounds(xs: [Int]) -> (Int, Int) {
  claim every x in xs { result.0 <= x <= result.1 }

  var least = Int.max_value(), most = Int.min_value()
  for x in xs { (least, most) = (min(least, x), max(most, x)) }
  (least, most)
}

// The last two ignore y.
type Operation = sum | product | same | absolute

inline fn Operation.apply(self, x: Int, y: Int) -> Int {
  claim result == @exactly(x, y)

  match self {
    :sum => x + y
    :product => x * y
    :same => x
    :absolute => max(x, -x)
  }
}

// Writes a column of the operation's results, which are known to be between `low` and `high`.
inline fn Sheet.calculate(
  edit self,
  operation: Operation,
  a: Series,
  b: Series,
  low: i128,
  high: i128,
) -> Series {
  proved require every row: Size { low <= operation.exactly(a.at(row), b.at(row)) <= high }
  claim @extends(old self)
  claim if succeeds {
    every row: Size { result.at(row) == operation.exactly(a.at(row), b.at(row)) }
  }

  claim if succeeds and (old self).has(a) and (old self).has(b) { @has(result) }

  (least, most) = (checked(low), checked(high))
  start = @add_column()
  series = Series {
    gain: 1,
    offset: 0,
    start,
    least,
    most,
    xs: proof_only(results(operation, a, b)),
  }

  if @height == 0 { return series }
  end = @used
  edit numbers = @numbers[..end]
  write_column(edit numbers[start..], numbers[..start], operation, a, b)
  series
}

inline fn write_column(
  edit out: [Int],
  earlier: [Int],
  operation: Operation,
  a: Series,
  b: Series,
) {
  claim a.start + out.size <= earlier.size and b.start + out.size <= earlier.size
  claim every i in 0..out.size {
    out[i] == operation.exactly(a.exactly(earlier[a.start + i]), b.exactly(earlier[b.start + i]))
  }

  (xs, ys) = (earlier[a.start..][..out.size], earlier[b.start..][..out.size])

  // An input is often used just as it was loaded.
  if a.gain == 1 and a.offset == 0 {
    for i in 0..out.size { out[i] = operation.apply(xs[i], b.of(ys[i])) }
  } else {
    for i in 0..out.size { out[i] = operation.apply(a.of(xs[i]), b.of(ys[i])) }
  }
}

// Returns series * multiple + term.
pub fn Sheet.adjusted(edit self, series: Series, multiple: Int, term: Int = 0) -> Series {
  claim @extends(old self)
  claim if succeeds {
    every row: Size { result.at(row) == series.at(row) * multiple + term }
  }

  claim if succeeds and (old self).has(series) { @has(result) }

  if series.adjusted(multiple, term) is some(result) { return result }
  if series.is_constant() { fail Problem.overflow }

  // An error is a small difference of two large numbers, so it may fit where they don't.
  written = @calculate(:same, series, series, series.low(), series.high())
  written.adjusted(multiple, term) else fail Problem.overflow
}

pub fn Sheet.sum(edit self, a: Series, b: Series) -> Series {
  claim @extends(old self)
  claim if succeeds {
    every row: Size { result.at(row) == a.at(row) + b.at(row) }
  }

  claim if succeeds and (old self).has(a) and (old self).has(b) { @has(result) }

  if a.is_constant() { return @adjusted(b, 1, a.offset) }
  if b.is_constant() { return @adjusted(a, 1, b.offset) }
  @calculate(:sum, a, b, i128(a.low()) + b.low(), i128(a.high()) + b.high())
}

pub fn Sheet.product(edit self, a: Series, b: Series) -> Series {
  claim @extends(old self)
  claim if succeeds {
    every row: Size { result.at(row) == a.at(row) * b.at(row) }
  }

  claim if succeeds and (old self).has(a) and (old self).has(b) { @has(result) }

  if a.is_constant() { return @adjusted(b, a.offset) }
  if b.is_constant() { return @adjusted(a, b.offset) }
  (p, q) = (i128(a.low()) * b.low(), i128(a.low()) * b.high())
  (r, s) = (i128(a.high()) * b.low(), i128(a.high()) * b.high())
  (low, high) = (min(min(p, q), min(r, s)), max(max(p, q), max(r, s)))
  prove every row: Size { low <= a.at(row) * b.at(row) <= high } by {
    product_is_between_corners(a.low(), a.at(row), a.high(), b.low(), b.at(row), b.high())
  }

  @calculate(:product, a, b, low, high)
}

pub fn Sheet.absolute(edit self, series: Series) -> Series {
  claim @extends(old self)
  claim if succeeds {
    every row: Size { result.at(row) == series.at(row).abs() }
  }

  claim if succeeds and (old self).has(series) { @has(result) }

  if series.low() >= 0 { return series }
  if series.high() <= 0 { return series.negated() }
  @calculate(:absolute, series, series, 0, series.magnitude())
}

// Whether a number below, at or above zero is wanted.
pub data Signs { below: Bool, zero: Bool, above: Bool }

pub spec fn Signs.accept(self, number: Int) -> Bool {
  if number < 0 { @below } else if number > 0 { @above } else { @zero }
}

// Marks the rows that are marked in `among` and have a wanted sign, and returns how many there are.
pub fn Sheet.mark(self, series: Series, wanted: Signs, among: [Bool], edit marks: [Bool]) -> Size {
  require not series.is_constant()

  claim among.size == @height and marks.size == @height
  claim if @has(series) {
    every row in 0..@height { marks[row] == (among[row] and wanted.accept(series.at(row))) }
  }

  // Comparing each x with where the series crosses zero takes no multiplying.
  (rising, signs) = if series.gain > 0 {
    (series, wanted)
  } else {
    (series.negated(), Signs { ..wanted, below: wanted.above, above: wanted.below })
  }

  (floor, ceiling) =
    ((-rising.offset).floor_div(rising.gain), (-rising.offset).ceil_div(rising.gain))
  prove every x: Int {
    (x < ceiling) == (rising.exactly(x) < 0) and (x > floor) == (rising.exactly(x) > 0)
  }

  mark_rows(@column(series), floor, ceiling, signs, among, edit marks)
}

simd fn mark_rows(
  xs: [Int],
  floor: Int,
  ceiling: Int,
  wanted: Signs,
  among: [Bool],
  edit marks: [Bool],
) -> Size {
  require among.size == xs.size, marks.size == xs.size

  claim every i, x in xs {
    marks[i] == (among[i] and wanted.accept(if x < ceiling { -1 } else { Int(x > floor) }))
  }

  var count: Size = 0
  for i, x in xs {
    is_wanted = if x < ceiling {
      wanted.below
    } else if x > floor {
      wanted.above
    } else {
      wanted.zero
    }

    marks[i] = is_wanted & among[i]
    count += Int(is_wanted & among[i])
  }

  count
}
