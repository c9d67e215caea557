// What a chunk's rows add to one of a loop's totals.
//
// A total can overflow partway through a batch, and then the fault names the row. So the terms are
// kept in the order of their rows, and a stretch of them is only added at once if the total would
// have fitted after each.
import ./chunk { Row }
import ./column { Amounts }
import ./problem { Problem }
import ./ratio { Denominator, Ratio }
import ./series { Sheet, checked }

// Each row adds its term / bottom. No term's size is above `largest`.
pub type Tally { terms: List<Int>, pub readonly bottom: Denominator, largest: Int = 0 }

// What some rows add, and the lowest and highest that their running sum gets, all over `bottom`.
pub data Swing { sum: Int, low: Int, high: Int, bottom: Denominator }

// `bottom` is a guess at the terms' common denominator.
pub fn Tally.new(rows: Size, bottom: Denominator) -> Tally {
  Tally { terms: List.filled(rows, 0), bottom }
}

// Records the terms of a group's rows. Their amounts can't have been divided by a column.
pub fn Tally.record(edit self, amounts: Amounts, rows: [Row], edit sheet: Sheet) {
  require amounts.bottom.is_constant()

  bottom = amounts.factor.bottom * amounts.bottom.low()
  if @bottom % bottom != 0 { @widen(bottom / bottom.gcd(@bottom)) }
  terms = sheet.adjusted(amounts.top, checked(i128(amounts.factor.top) * (@bottom / bottom)))
  @largest = max(@largest, terms.magnitude())
  edit by_row = @terms[..]
  for i, x in sheet.column(terms) { by_row[rows[i]] = terms.of(x) }
}

// Records that these rows add nothing.
pub fn Tally.clear(edit self, rows: [Row]) {
  edit by_row = @terms[..]
  for row in rows { by_row[row] = 0 }
}

fn Tally.widen(edit self, multiple: Denominator) {
  (@bottom, @largest) = (checked(i128(@bottom) * multiple), checked(i128(@largest) * multiple))
  if @largest == 0 { return }
  for edit term in @terms { term *= multiple }
}

// Returns none if the running sum doesn't fit.
pub fn Tally.swing(self, start: Size, end: Size) -> Swing? {
  var sum = 0, low = 0, high = 0
  for term in @terms[start..end] {
    sum = try sum.checked_add(term)
    (low, high) = (min(low, sum), max(high, sum))
  }

  Swing { sum, low, high, bottom: @bottom }
}

// The total after the rows. It fails unless the total after each of them is sure to fit.
pub fn Swing.added_to(self, total: Ratio) -> Ratio fails Problem {
  start = if total.bottom == @bottom { total } else { total.reduced() }
  shared = start.bottom.gcd(@bottom)
  (top, multiple) = (i128(start.top) * (@bottom / shared), start.bottom / shared)
  for extreme in [@low, @high] { _ = checked(top + i128(extreme) * multiple) }
  Ratio { top: checked(top + i128(@sum) * multiple), bottom: checked(i128(@bottom) * multiple) }
}
