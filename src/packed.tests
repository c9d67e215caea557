import ../units { celsius, inch, kelvin, millimeter }
import ./fraction { Fraction }

fn expect_kept(quantities: [Quantity]) {
  batch = PackedBatch.of(quantities)
  expect batch.size() == quantities.size
  for i, quantity in quantities {
    expect batch.at(i).amount() == quantity.amount() and batch.at(i).unit() == quantity.unit()
  }
}

test "a packed batch gives back whatever it was given" (quantities: List<Quantity>) {
  expect_kept(quantities + quantities)
}

test "a packed batch gives back numerators at the edge of a cell" {
  bottom = each(1, 2, 3, 512, 1024, 1_000_000_000, Int.max_value())
  tops = [0, 1, largest_top / 5, largest_top / 5 + 1, largest_top, largest_top + 1, Int.max_value()]
  expect_kept(tops.flat_map(top => [1, -1].map(sign => {
    Quantity.of_ratio(Ratio { top: sign * top, bottom }, inch)
  })))
}

test "a packed batch gives back quantities of more formats than it keeps" {
  quantities = List.filled_by(most_formats + 100, i => Quantity(Fraction(1, i + 1), inch))
  expect_kept(quantities + quantities.last_items(200))
}

test "an instrument's amounts share a format, even if they were reduced" {
  batch = PackedBatch.of([
    Quantity.parse("20.1", celsius),
    Quantity(Fraction.parse("20.5"), celsius),
    Quantity.parse("20.1", kelvin),
    Quantity.parse("20.1", millimeter),
  ])

  expect batch.cells.map(cell => Int(format_of(cell))) == [0, 0, 2, 3]
  expect batch.unpacked.is_empty()
}
