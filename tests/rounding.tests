// Worked examples of the calculations that round. Three answers in a row are for nearest, up and
// down.
import gauge {
  Builder, Direction, Fault, Fraction, Machine, Operand, PackedBatch, Problem, Quantity, Unit,
}
import gauge/units {
  delta_fahrenheit, kilogram, ppm_per_fahrenheit, celsius, delta_celsius, fahrenheit, inch, kelvin,
  meter, microinch, micrometer, millimeter, nanometer, number,
}
import ./helpers { q }

const directions: List<Direction> = [:nearest, :up, :down]

fn amounts(texts: Str) -> List<Fraction> { texts.words().map(text => Fraction.parse(text)) }

// Runs a procedure with that many inputs, and asks for its result in the step's unit.
fn run(
  values: [Quantity],
  step: Quantity,
  body: fn(edit Builder, [Operand]) -> Operand fails Fault,
) -> Fraction {
  var machine = Machine()
  machine.define("main", (edit f) => body(edit f, values.map(_ => f.input())))
  machine.run("main", values, step.unit()) catch fault { fail fault.problem }
}

type Outcome = amount(Fraction) | refused(Problem)

// It's the same in a procedure as outside one.
fn rounded(value: Quantity, step: Quantity) -> List<Fraction> {
  directions.map(direction => {
    inside = Outcome.amount(
      run([value], step, (edit f, inputs) => f.round(inputs[0], step, direction))
    ) catch Problem(problem) {
      :refused(problem)
    }

    found = value.round(step, direction) catch problem {
      expect inside == :refused(problem)
      fail problem
    }

    expect found.unit() == step.unit() and inside == :amount(found.amount())
    found.amount()
  })
}

test "a value goes to a multiple of the step, and a tie to the even one" {
  step = q("1", nanometer)
  expect rounded(q("2.5", nanometer), step) == amounts("2 3 2")
  expect rounded(q("0.0035", micrometer), step) == amounts("4 4 3")
  expect rounded(q("-2.5", nanometer), step) == amounts("-2 -2 -3")
  expect rounded(q("100.0125", millimeter), q("0.005", millimeter))
    == amounts("100.01 100.015 100.01")
}

test "a step has to be above zero" {
  step = q(each("0", "-1"), each(millimeter, celsius))
  expect q("1", step.unit()).round(step, each(directions)) fails :step_not_positive
}

test "a definition whose step isn't above zero is refused, and leaves the machine as it was" {
  var machine = Machine()
  step = q(each("0", "-1"), millimeter)
  expect machine.define("main", (edit f) => f.round(f.input(), step, :up)) fails Fault {
    problem: :step_not_positive,
    procedure: "main",
    row: none,
  }

  expect machine.run("main", [step], millimeter) fails Fault { problem: :not_defined, .. }
  machine.define("main", (edit f) => f.input())
  expect machine.run("main", [step], millimeter) == step.amount()
}

test "a reading is counted from the zero of the step's scale" {
  expect rounded(q("68.37", fahrenheit), q("0.1", celsius)) == amounts("20.2 20.3 20.2")
  expect rounded(q("68.37", fahrenheit), q("0.1", kelvin)) == amounts("293.4 293.4 293.3")
  expect rounded(q("273.1", kelvin), q("0.1", celsius)) == amounts("0 0 -0.1")
}

test "a value that wouldn't convert to the step's unit isn't rounded" {
  expect rounded(
    q("68.37", fahrenheit),
    q("0.1", delta_celsius),
  ) fails :reading_mixed_with_difference
  expect rounded(q("1", delta_celsius), q("0.1", celsius)) fails :reading_mixed_with_difference
  expect rounded(q("1", millimeter), q("0.1", celsius)) fails :different_dimensions(_, _)
}

test "only the rounded amount has to fit" {
  awkward = q("9223372036854775807/9223372036854775806", inch)
  expect awkward.to(millimeter) fails :overflow
  expect rounded(awkward, q("0.001", millimeter)) == amounts("25.4 25.401 25.4")
  expect rounded(q("100", millimeter), q("1e-18", millimeter)) == amounts("100 100 100")
  expect rounded(q("1e10", meter), q("1", nanometer)) fails :overflow
}

test "whether the rounded amount fits may depend on the direction" {
  (largest, step) = (Quantity(Fraction(Int.max_value()), meter), q("2", meter))
  expect largest.round(step, :down).amount() == Fraction(Int.max_value() - 1)
  expect largest.round(step, each(Direction.up, :nearest)) fails :overflow
}

// Square roots.

const square_millimeter: Unit = millimeter.times(millimeter)

fn roots(value: Quantity, step: Quantity) -> List<Fraction> {
  directions.map(direction => {
    run([value], step, (edit f, inputs) => f.square_root(inputs[0], step, direction))
  })
}

test "a root is rounded once, whatever its value's unit" {
  step = q("0.001", millimeter)
  expect roots(q("2", square_millimeter), step) == amounts("1.414 1.415 1.414")
  expect roots(q("25.4", inch.times(millimeter)), step) == amounts("25.4 25.4 25.4")
  expect roots(q("6.25", square_millimeter), q("1", millimeter)) == amounts("2 3 2")
  expect roots(q("0", square_millimeter), step) == amounts("0 0 0")
}

test "a root doesn't overflow for its step's square" {
  expect microinch.times(microinch) fails :overflow
  expect roots(q("1", inch.times(inch)), q("1e-18", microinch)) == amounts("1e6 1e6 1e6")
  expect roots(q("1e18", meter.times(meter)), q("0.1", nanometer)) == amounts("1e18 1e18 1e18")
  expect roots(q("2e18", meter.times(meter)), q("0.1", nanometer)) fails :overflow
}

test "a negative value has no root, but a wrong dimension is reported first" {
  step = q("1", millimeter)
  expect roots(q("-1", square_millimeter), step) fails :negative_root
  expect roots(q(each("4", "-4"), millimeter), step) fails :different_dimensions(_, _)
  expect roots(q("1", square_millimeter), q(each("0", "-1"), millimeter)) fails Fault {
    problem: :step_not_positive,
    ..,
  }
}

test "a step whose square no value could have is a wrong dimension" {
  var high = number
  for _ in 0..32 { high = high.times(meter) }
  expect roots(
    q("1", each(high, number.per(high).per(high))),
    q("1", high),
  ) fails :different_dimensions(_, _)
  expect roots(q("4", number.per(high).per(high)), q("1", number.per(high))) == amounts("2 2 2")
}

test "a root refuses a reading, as its value or as its step" {
  expect roots(q(each("4", "-4"), celsius), q("1", delta_celsius)) fails :reading_scaled
  expect roots(q("4", delta_celsius.times(delta_celsius)), q("1", kelvin)) fails :reading_scaled
}

test "each row of a batch has its root, or the first negative one is reported" {
  var machine = Machine(), rows = List.filled(1000, q("2", square_millimeter))
  machine.define("root", (edit f) => f.square_root(f.input(), q("0.001", millimeter), :nearest))
  expected = List.filled(1000, Fraction.parse("1.414"))
  expect machine.run_rows("root", rows, millimeter) == expected
  expect machine.run_packed_rows("root", PackedBatch.of(rows), millimeter) == expected

  for row in [700, 900] { rows[row] = q("-2", square_millimeter) }
  expect machine.run_rows("root", rows, millimeter) fails Fault {
    problem: :negative_root,
    row: 700,
    ..,
  }

  expect machine.run_packed_rows("root", PackedBatch.of(rows), millimeter) fails Fault {
    problem: :negative_root,
    row: 700,
    ..,
  }
}

// Combining uncertainties.

fn combined(values: [Quantity], step: Quantity) -> List<Fraction> {
  directions.map(
    direction => run(values, step, (edit f, inputs) => f.combine(inputs, step, direction))
  )
}

test "uncertainties combine in quadrature, whatever their signs" {
  step = q("0.1", microinch)
  expect combined([q("3", microinch), q("-4", microinch)], step) == amounts("5 5 5")
  expect combined([q("-0.25", microinch)], step) == amounts("0.2 0.3 0.2")
}

test "uncertainties that are combined may differ in unit" {
  step = q("1", nanometer)
  values = [
    q("12", nanometer),
    q("0.5", microinch),
    q("4", inch),
    q("6.4", ppm_per_fahrenheit),
    q("0.04", delta_fahrenheit),
  ]

  found = directions.map(direction => run(values, step, (edit f, x) => {
    f.combine([x[0], x[1], f.multiply(f.multiply(x[2], x[3]), x[4])], step, direction)
  }))

  expect found == amounts("31 32 31")
}

test "a term that's far too small to show still takes an uncertainty up a step" {
  expect combined([q("5", meter), q("1e-18", nanometer)], q("1", meter)) == amounts("5 6 5")
}

test "each combined value has to have the step's dimension, and none may be a reading" {
  (length, mass, step) = (q("12", nanometer), q("1", kilogram), q("1", nanometer))
  expect combined([length, mass], step) fails :different_dimensions(_, _)
  expect combined([mass, mass], step) fails :different_dimensions(_, _)
  expect combined([q("20", celsius)], q("0.1", each(delta_celsius, celsius))) fails :reading_scaled
  expect combined([q("20", delta_celsius)], q("0.1", celsius)) fails :reading_scaled
  expect combined([mass, q("20", celsius)], step) fails :reading_scaled
}

test "combining no values, or to no step, is refused when the procedure is defined" {
  expect combined([], q("1", nanometer)) fails Fault { problem: :nothing_to_combine, .. }
  expect combined([q("1", meter)], q(each("0", "-1"), meter)) fails Fault {
    problem: :step_not_positive,
    ..,
  }
}
