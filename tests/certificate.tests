// The calculations that round, in the loops and calls that a certificate needs.
import gauge { Builder, Direction, Fault, Fraction, Machine, Operand, PackedBatch }
import gauge/units { celsius, nanometer, number, ppm_per_kelvin }
import ./helpers { five_rows, q }

// length / (1 + rate * (temperature - 20 °C))
fn unrounded(edit f: Builder) -> Operand {
  (length, warming) = (f.input(), f.subtract(f.input(), f.constant(q("20", celsius))))
  growth = f.multiply(f.constant(q("11.5", ppm_per_kelvin)), warming)
  f.divide(length, f.add(f.constant(q("1", number)), growth))
}

fn total(edit f: Builder, name: Str) -> Operand {
  sum = f.variable(f.constant(q("0", nanometer)))
  f.for_each_row(2, (edit pass, row) => pass.set(sum, pass.add(sum, pass.call(name, row))))
  sum
}

// "mean" and "variance" each take the number of rows.
fn laboratory() -> Machine {
  var machine = Machine()
  fine = q("0.001", nanometer)
  machine.define("unrounded", unrounded)
  machine.define("unrounded total", (edit f) => total(edit f, "unrounded"))
  machine.define(
    "at 20",
    (edit f) => f.round(f.call("unrounded", [f.input(), f.input()]), fine, :nearest),
  )
  machine.define(
    "mean",
    (edit f) => f.round(f.divide(total(edit f, "at 20"), f.input()), fine, :nearest),
  )
  machine.define("variance", (edit f) => {
    count = f.input()
    mean = f.call("mean", [count])
    squares = f.variable(f.constant(q("0", nanometer.times(nanometer))))
    f.for_each_row(2, (edit pass, row) => {
      gap = pass.subtract(pass.call("at 20", row), mean)
      pass.set(squares, pass.add(squares, pass.multiply(gap, gap)))
    })

    f.divide(squares, f.subtract(count, f.constant(q("1", number))))
  })

  machine
}

test "five corrected lengths have a mean and a standard deviation, once they're rounded" {
  var machine = laboratory()
  (rows, count) = (five_rows(), [q("5", number)])
  expect machine.run("unrounded total", [], nanometer, rows) fails Fault { problem: :overflow, .. }
  expect machine.run_rows("at 20", rows, nanometer).map(length => length.decimal(3))
    == ["99999988.500", "99999999.500", "99999996.189", "100000008.000", "100000054.156"]
  expect machine.run("mean", count, nanometer, rows).decimal(3) == "100000009.269"

  (direction, expected) = each((Direction.nearest, "26.0"), (:up, "26.1"), (:down, "26.0"))
  machine.define("deviation", (edit f) => {
    f.square_root(f.call("variance", [f.input()]), q("0.1", nanometer), direction)
  })

  expect machine.run("deviation", count, nanometer, rows).decimal(1) == expected
}

test "a long batch has the same mean, as a list or packed, and a fault names its row" {
  var machine = laboratory(), rows = List.filled_by(2000, i => five_rows()[i % 10])
  (count, mean) = ([q("1000", number)], Fraction.parse("100000009.269"))
  expect machine.run("mean", count, nanometer, rows) == mean
  expect machine.run_packed("mean", count, nanometer, PackedBatch.of(rows)) == mean

  rows[2 * 700] = q("100", number)
  expect machine.run_packed("mean", count, nanometer, PackedBatch.of(rows)) fails Fault {
    problem: :different_dimensions(_, _),
    procedure: "at 20",
    row: 700,
  }
}

test "a loop may combine a total that it's still adding to" {
  var machine = Machine()
  machine.define("main", (edit f) => {
    (sum, last) = (f.variable(f.constant(q("0", number))), f.variable(f.constant(q("0", number))))
    f.for_each_row(1, (edit pass, row) => {
      pass.set(sum, pass.add(sum, row[0]))
      pass.when(row[0], :greater, pass.constant(q("1", number)), (edit then) => {
        then.set(last, then.combine([row[0], sum], q("1", number), :down))
      })
    })

    last
  })

  // The total is 400 once the 300 has been added.
  var rows = List.filled(200, q("1", number))
  rows[100] = q("300", number)
  expect machine.run("main", [], number, rows) == Fraction(500)
}
