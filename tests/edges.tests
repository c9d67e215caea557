// Answers at the edges of the rules, which a caller might not expect.
import gauge { Builder, Fault, Fraction, Machine, Operand, PackedBatch, Quantity, Unit }
import gauge/units {
  celsius, inch, kelvin, kilogram, meter, microinch, millimeter, nanometer, number,
}
import ./helpers { q }

const square_nanometer: Unit = nanometer.times(nanometer)

// The lengths are just over 0.1 mm either side of 100 mm, by turns.
fn thousand_lengths() -> List<Quantity> {
  List.filled_by(1000, row => q(["100.100000001", "99.899999999"][row % 2], millimeter))
}

// "squares" adds up the square of how far each row is from its argument, once both are rounded.
fn spread(step: Quantity) -> Machine {
  var machine = Machine()
  machine.define("squares", (edit f) => {
    mean = f.round(f.input(), step, :nearest)
    squares = f.variable(f.constant(q("0", square_nanometer)))
    f.for_each_row(1, (edit pass, row) => {
      gap = pass.subtract(pass.round(row[0], step, :nearest), mean)
      pass.set(squares, pass.add(squares, pass.multiply(gap, gap)))
    })

    squares
  })

  machine.define("deviation", (edit f) => {
    variance = f.divide(f.call("squares", [f.input()]), f.constant(q("999", number)))
    f.square_root(variance, q("0.1", nanometer), :nearest)
  })

  machine
}

fn mean_of(batch: [Quantity]) -> Quantity {
  Quantity(gauge.column_mean(batch, 1, 0, millimeter), millimeter)
}

test "a sum of squares with a fine step overflows within a thousand rows" {
  var machine = spread(q("0.001", nanometer))
  batch = thousand_lengths()
  (mean, packed) = (mean_of(batch), PackedBatch.of(batch))
  expected = Fault { problem: :overflow, procedure: "squares", row: 922 }
  expect machine.run("squares", [mean], square_nanometer, batch) fails fault and fault == expected
  expect machine.run_packed("squares", [mean], square_nanometer, packed) fails packed_fault
    and packed_fault == expected
}

test "a sum of squares with a coarser step has room for a thousand rows" {
  var machine = spread(q("0.1", nanometer))
  batch = thousand_lengths()
  (mean, packed) = (mean_of(batch), PackedBatch.of(batch))
  expect machine.run("deviation", [mean], nanometer, batch).decimal(1) == "100050.0"
  expect machine.run_packed("deviation", [mean], nanometer, packed).decimal(1) == "100050.0"
}

fn squared(edit f: Builder, x: Operand) -> Operand { f.multiply(x, x) }

test "microinches can only be squared once they're converted" {
  var machine = Machine()
  machine.define("square", (edit f) => squared(edit f, f.input()))
  machine.define("converted", (edit f) => squared(edit f, f.convert(f.input(), nanometer)))
  length = q("3", microinch)
  expect machine.run("square", [length], square_nanometer) fails Fault { problem: :overflow, .. }
  expect machine.run("converted", [length], square_nanometer) == Fraction(145_161, 25)
}

test "a comparison is worked out in its left operand's unit, so only one way round may overflow" {
  var machine = Machine()
  for comparison in [gauge.Comparison.less, :greater] {
    machine.define(comparison.name, (edit f) => {
      (holds, yes) = (f.variable(f.constant(q("0", number))), f.constant(q("1", number)))
      f.when(f.input(), comparison, f.input(), (edit then) => then.set(holds, yes))
      holds
    })
  }

  (tiny, huge) = (q("1", nanometer), q("1e10", meter))
  expect machine.run("less", [tiny, huge], number) fails Fault { problem: :overflow, .. }
  expect machine.run("greater", [huge, tiny], number) == Fraction(1)
}

test "a machine and its copy each keep their own later definitions" {
  var original = Machine()
  original.define("double", (edit f) => {
    x = f.input()
    f.add(x, x)
  })

  var copied = copy original
  copied.define("next", (edit f) => f.call("double", [f.call("double", [f.input()])]))
  arguments = [q("1", inch)]
  expect original.run("next", arguments, millimeter) fails Fault { problem: :not_defined, .. }

  original.define("next", (edit f) => {
    f.add(f.call("double", [f.input()]), f.constant(q("1", millimeter)))
  })

  expect original.run("next", arguments, millimeter) == Fraction(259, 5)
  expect copied.run("next", arguments, millimeter) == Fraction(508, 5)
}

// The answer in millimeters, or else the problem's words.
fn ending(edit machine: Machine, name: Str, argument: Quantity) -> Text {
  "{machine.run(name, [argument], millimeter)}" catch fault { "{fault.problem}" }
}

test "dimensions are checked only in the branches that a run takes" {
  var machine = Machine()
  machine.define("main", (edit f) => {
    x = f.variable(f.input())
    f.when(x, :less, f.constant(q("0", millimeter)), (edit then) => {
      then.set(x, then.add(x, then.constant(q("1", kilogram))))
    })

    x
  })

  expect ending(edit machine, "main", q("1", millimeter)) == "1"
  expect ending(edit machine, "main", q("-1", millimeter))
    == "the dimensions differ: length and mass"
}

test "a root's step is checked against its value when it's run, and not when it's defined" {
  var machine = Machine()
  machine.define("root", (edit f) => f.square_root(f.input(), q("1", millimeter), :nearest))
  machine.define("of a reading", (edit f) => f.square_root(f.input(), q("1", celsius), :nearest))
  length = q("4", millimeter)
  expect ending(edit machine, "root", length) == "the dimensions differ: length and length^2"
  expect machine.run("of a reading", [length], celsius) fails Fault { problem: :reading_scaled, .. }
}

test "a reading below absolute zero is converted and averaged like any other" {
  cold = q("-999", celsius)
  expect cold.to(kelvin).amount() == Fraction(-14_517, 20)
  expect gauge.column_mean([cold, q("20", celsius)], 1, 0, celsius) == Fraction(-979, 2)
}

test "a number that needs over 127 bits as it's written overflows, though it would reduce" {
  (fits, too_long) = ("1" + "0".repeat(38), "1" + "0".repeat(39))
  expect Fraction.parse("{fits}/{fits}") == Fraction(1)
  expect Fraction.parse("{too_long}/{too_long}") fails :overflow
}
