// What a chunk's rows add to one of a loop's totals.
//
// A total can overflow partway through a batch, and then the fault names the row. So the terms are
// kept in the order of their rows, and a stretch of them is only added at once if the total would
// have fitted after each.
import ../problem { Problem }
import ../ratio { Denominator, Ratio }
import ../spec/arithmetic { Number }
import ./chunk { Row }
import ./group_value { Amounts }
import ./series { Series, Sheet, checked }

// Each row adds its term / bottom. No term's size is above `largest`.
pub type Tally { terms: List<Int>, pub readonly bottom: Denominator, largest: Int = 0 }
  claim @largest >= 0 and every term in @terms { term.abs() <= @largest }

pub spec fn Tally.term(self, row: Int) -> Int { @terms.get(row) else 0 }

pub spec fn Tally.at(self, row: Int) -> Number { Number.of(@term(row), @bottom) }

// The sum of the terms from `start` up to `end`.
pub spec fn Tally.running_sum(self, start: Int, end: Int) -> Int {
  decreases max(end - start, 0)

  if end <= start { 0 } else { @running_sum(start, end - 1) + @term(end - 1) }
}

// What some rows add, and the lowest and highest that their running sum gets, all over `bottom`.
pub data Swing { sum: Int, low: Int, high: Int, bottom: Denominator }

pub spec fn Swing.is_of(self, tally: Tally, start: Int, end: Int) -> Bool {
  @bottom == tally.bottom
    and @sum == tally.running_sum(start, end)
    and every row in start..end + 1 { @low <= tally.running_sum(start, row) <= @high }
}

// `bottom` is a guess at the terms' common denominator.
pub fn Tally.new(rows: Size, bottom: Denominator) -> Tally {
  Tally { terms: List.filled(rows, 0), bottom }
}

// Records the terms of a group's rows. Their amounts have to share one denominator.
pub fn Tally.record(edit self, amounts: Amounts, rows: [Row], edit sheet: Sheet) {
  require amounts.bottom.is_constant()

  proved require amounts.is_on(sheet), sheet.height == rows.size, chunk.are_rising(rows)
  claim sheet.extends(old sheet)
  claim every row: Row { rows.has(row) or @at(row) == (old self).at(row) }
  claim if succeeds {
    every i, row in rows { @at(row) == amounts.at(i) }
  }

  bottom = amounts.factor.bottom * amounts.bottom.low()
  if @bottom % bottom != 0 { @widen(bottom / bottom.gcd(@bottom)) }

  terms = sheet.adjusted(amounts.top, checked(i128(amounts.factor.top) * (@bottom / bottom)))
  prove every i: Size { Number.of(terms.at(i), @bottom) == amounts.at(i) } by {
    arithmetic.common_factor_cancels(
      amounts.factor.top * amounts.top.at(i),
      bottom,
      @bottom / bottom,
      terms.at(i),
      @bottom,
    )
  }

  @largest = max(@largest, terms.magnitude())
  write_terms(edit @terms, rows, terms, sheet)
}

inline fn write_terms(edit by_row: [Int], rows: [Row], terms: Series, sheet: Sheet) {
  proved require sheet.has(terms), sheet.height == rows.size, chunk.are_rising(rows)
  claim every i, row in rows { by_row.get(row) is some(term) and term == terms.at(i) }
  claim every row, term in by_row {
    term == (old by_row)[row] or any member in rows { member == row }
  }

  for i, x in sheet.column(terms) { by_row[rows[i]] = terms.of(x) }
}

// Records that these rows add nothing.
pub fn Tally.clear(edit self, rows: [Row]) {
  claim every row: Row {
    @at(row) == if rows.has(row) { arithmetic.zero() } else { (old self).at(row) }
  }

  proof arithmetic.equal_quotients(0, @bottom, 0, 1)
  edit by_row = @terms[..]
  for row in rows { by_row[row] = 0 }
}

fn Tally.widen(edit self, multiple: Denominator) {
  claim if succeeds { @bottom == old @bottom * multiple }
  claim every row: Row { @at(row) == (old self).at(row) } by {
    arithmetic.equal_quotients(@term(row), @bottom, (old self).term(row), old @bottom)
  }

  (@bottom, @largest) = (checked(i128(@bottom) * multiple), checked(i128(@largest) * multiple))
  if @largest == 0 { return }
  for edit term in @terms { term *= multiple }
}

// Returns none if the running sum doesn't fit.
pub fn Tally.swing(self, start: Size, end: Size) -> Swing? {
  claim if result is some(swing) { swing.is_of(self, start, end) }

  var sum = 0, low = 0, high = 0
  for i, term in @terms[start..end] {
    // The bounds cover the sum after every row, and not just the last.
    invariant every row in start..start + i + 1 { low <= @running_sum(start, row) <= high }

    sum = try sum.checked_add(term)
    (low, high) = (min(low, sum), max(high, sum))
  }

  Swing { sum, low, high, bottom: @bottom }
}

// The total after the rows. It fails unless the total after each of them is sure to fit.
pub fn Swing.added_to(self, total: Ratio) -> Ratio fails Problem {
  claim if succeeds {
    result.number() == total.number().plus(Number.of(@sum, @bottom))
      and @has_room_in(total.number())
  }

  start = if total.bottom == @bottom { total } else { total.reduced() }
  shared = start.bottom.gcd(@bottom)
  (top, multiple) = (i128(start.top) * (@bottom / shared), start.bottom / shared)
  _ = checked(top + i128(@low) * multiple)
  _ = checked(top + i128(@high) * multiple)
  bottom = checked(i128(@bottom) * multiple)
  prove every sum in @low..@high + 1 { start.number().plus(Number.of(sum, @bottom)).fits() } by {
    sum_over_common_bottom(start, sum, @bottom, shared)
    mul_monotonic(@low, sum, multiple)
    arithmetic.small_terms_fit(top + sum * multiple, bottom)
  }

  proof sum_over_common_bottom(start, @sum, @bottom, shared)
  Ratio { top: checked(top + i128(@sum) * multiple), bottom }
}

pub spec fn Swing.has_room_in(self, total: Number) -> Bool {
  every sum in @low..@high + 1 { total.plus(Number.of(sum, @bottom)).fits() }
}

proof fn sum_over_common_bottom(start: Ratio, sum: Int, bottom: Int, shared: Int) {
  require bottom > 0, shared > 0, start.bottom % shared == 0, bottom % shared == 0

  spec multiple = start.bottom / shared
  spec top = start.top * (bottom / shared) + sum * multiple
  claim multiple > 0
    and start.number().plus(Number.of(sum, bottom)) == Number.of(top, bottom * multiple)

  arithmetic.sum_of_quotients(start.top, start.bottom, sum, bottom)
  arithmetic.common_factor_cancels(
    top,
    bottom * multiple,
    shared,
    start.top * bottom + sum * start.bottom,
    start.bottom * bottom,
  )
}
