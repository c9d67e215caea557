import gauge { Fault, Fraction, Machine, PackedBatch, Quantity }
import gauge/units { celsius, fahrenheit, inch, micrometer, millimeter, number }
import ./helpers { q }

fn statistics() -> Machine {
  var machine = Machine()
  machine.define("gap", (edit f) => f.absolute(f.subtract(f.input(), f.input())))

  // Readings have no sum, so this averages how far each is from a reference.
  machine.define("mean", (edit f) => {
    reference = f.input()
    total = f.variable(f.subtract(reference, reference))
    count = f.variable(f.constant(q("0", number)))
    f.for_each_row(1, (edit pass, row) => {
      pass.set(total, pass.add(total, pass.subtract(row[0], reference)))
      pass.set(count, pass.add(count, pass.constant(q("1", number))))
    })

    f.add(reference, f.divide(total, count))
  })

  machine.define("total gap", (edit f) => {
    total = f.variable(f.constant(q("0", millimeter)))
    f.for_each_row(2, (edit pass, row) => pass.set(total, pass.add(total, pass.call("gap", row))))
    total
  })

  // For each row, "mean" goes through the whole batch again.
  machine.define("total deviation", (edit f) => {
    total = f.variable(f.constant(q("0", millimeter)))
    f.for_each_row(1, (edit pass, row) => {
      pass.set(total, pass.add(total, pass.call("gap", [row[0], pass.call("mean", row)])))
    })

    total
  })

  machine
}

test "the mean of two thermometers' readings" {
  var machine = statistics()
  batch = [q("20", celsius), q("69.8", fahrenheit), q("20.1", celsius)]
  expect machine.run("mean", [q("32", fahrenheit)], celsius, batch) == Fraction(611, 30)
  expect machine.run("mean", [q("20", celsius)], celsius, []) fails Fault {
    problem: :division_by_zero,
    row: none,
    ..,
  }
}

test "rows may be wide, and loops over them may nest" {
  var machine = statistics()
  batch = ["1", "2", "9", "4"].map(amount => q(amount, millimeter))
  expect machine.run("total gap", [], millimeter, batch) == Fraction(6)
  expect machine.run("total deviation", [], millimeter, batch) == Fraction(10)
}

test "run_rows gives a result for each row" {
  var machine = statistics()
  rows = [q("1", inch), q("25", millimeter), q("1", micrometer), q("1", millimeter)]
  expect machine.run_rows("gap", rows, micrometer) == [Fraction(400), Fraction(999)]
  expect machine.run_rows("gap", [], micrometer).is_empty()
}

test "a packed batch gives what a list gives" {
  var machine = statistics()
  var rows = PackedBatch.of([q("1", inch), q("25", millimeter), q("1/3", inch), q("1e15", inch)])
  expect machine.run_packed_rows("gap", rows, inch)
    == [Fraction(2, 127), Fraction(2_999_999_999_999_999, 3)]
  rows.push(q("1", inch))
  expect machine.run_packed_rows("gap", rows, inch) fails Fault { problem: :ragged_batch(2), .. }
  expect machine.run_packed("total gap", [], millimeter, PackedBatch.of([
    q("1", inch),
    q("25", millimeter),
  ])) == Fraction(2, 5)
}

test "a fault says which row it was" {
  var machine = statistics()
  rows = [q("1", inch), q("2", inch), q("1", inch), q("2", celsius)]
  expect machine.run("total gap", [], inch, rows) fails Fault { procedure: "gap", row: 1, .. }
  expect machine.run_rows("gap", rows, inch) fails Fault { procedure: "gap", row: 1, .. }
  expect machine.run("total deviation", [], inch, rows) fails Fault {
    procedure: "mean",
    row: 3,
    ..,
  }

  expect machine.run("gap", rows[2..], inch) fails Fault { row: none, .. }
  fault = Fault { problem: :division_by_zero, procedure: "gap", row: 7 }
  expect "{fault}" == `in "gap", row 7: division by zero`
}

test "a batch with half a row is refused" {
  var machine = statistics()
  rows = [q("1", inch), q("2", inch), q("3", inch)]
  expect machine.run("total gap", [], inch, rows) fails Fault { problem: :ragged_batch(2), .. }
  expect machine.run_rows("gap", rows, inch) fails Fault { problem: :ragged_batch(2), .. }
  machine.define("an inch", (edit f) => f.constant(q("1", inch)))
  expect machine.run_rows("an inch", rows, inch) fails Fault { problem: :ragged_batch(0), .. }
  expect machine.run_rows("total gap", rows, inch) fails Fault { problem: :missing_batch, .. }
}

test "a long batch works out each factor once" {
  var machine = statistics()
  rows = List.filled_by(4000, i => Quantity(Fraction(i, 1000), [inch, micrometer][i % 2]))
  _ = machine.run("total gap", [], micrometer, rows)
  expect machine.factors_computed() == 3
}
