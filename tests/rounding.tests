// The ticket's cases for rounding. Three answers in a row are for nearest, up and down.
import gauge { Builder, Direction, Fault, Fraction, Machine, Operand, Problem, Quantity, Unit }
import gauge/units {
  celsius, delta_celsius, fahrenheit, inch, kelvin, meter, micrometer, millimeter, nanometer,
}

const directions: List<Direction> = [:nearest, :up, :down]

fn q(amount: Str, unit: Unit) -> Quantity { Quantity.parse(amount, unit) }
fn amounts(texts: Str) -> List<Fraction> { texts.words().map(text => Fraction.parse(text)) }

// Runs a procedure with that many inputs, and asks for its result in the step's unit.
fn run(
  values: [Quantity],
  step: Quantity,
  body: fn(edit Builder, [Operand]) -> Operand fails Fault,
) -> Fraction {
  var machine = Machine()
  machine.define("main", (edit f) => body(edit f, values.map(_ => f.input())))
  machine.run("main", values, step.unit()) catch fault { fail fault.problem }
}

type Outcome = amount(Fraction) | refused(Problem)

// It's the same in a procedure as outside one.
fn rounded(value: Quantity, step: Quantity) -> List<Fraction> {
  directions.map(direction => {
    inside = Outcome.amount(
      run([value], step, (edit f, inputs) => f.round(inputs[0], step, direction))
    ) catch Problem(problem) {
      :refused(problem)
    }

    found = value.round(step, direction) catch problem {
      expect inside == :refused(problem)
      fail problem
    }

    expect found.unit() == step.unit() and inside == :amount(found.amount())
    found.amount()
  })
}

test "a value goes to a multiple of the step, and a tie to the even one" {
  step = q("1", nanometer)
  expect rounded(q("2.5", nanometer), step) == amounts("2 3 2")
  expect rounded(q("0.0035", micrometer), step) == amounts("4 4 3")
  expect rounded(q("-2.5", nanometer), step) == amounts("-2 -2 -3")
  expect rounded(q("100.0125", millimeter), q("0.005", millimeter))
    == amounts("100.01 100.015 100.01")
}

test "a step has to be above zero" {
  step = q(each("0", "-1"), each(millimeter, celsius))
  expect q("1", step.unit()).round(step, each(directions)) fails :step_not_positive
}

test "a definition with any other step is refused, and leaves the machine as it was" {
  var machine = Machine()
  step = q(each("0", "-1"), millimeter)
  expect machine.define("main", (edit f) => f.round(f.input(), step, :up)) fails Fault {
    problem: :step_not_positive,
    procedure: "main",
    row: none,
  }

  expect machine.run("main", [step], millimeter) fails Fault { problem: :not_defined, .. }
  machine.define("main", (edit f) => f.input())
  expect machine.run("main", [step], millimeter) == step.amount()
}

test "a reading is counted from the zero of the step's scale" {
  expect rounded(q("68.37", fahrenheit), q("0.1", celsius)) == amounts("20.2 20.3 20.2")
  expect rounded(q("68.37", fahrenheit), q("0.1", kelvin)) == amounts("293.4 293.4 293.3")
  expect rounded(q("273.1", kelvin), q("0.1", celsius)) == amounts("0 0 -0.1")
}

test "a value that wouldn't convert to the step's unit isn't rounded" {
  expect rounded(
    q("68.37", fahrenheit),
    q("0.1", delta_celsius),
  ) fails :reading_mixed_with_difference
  expect rounded(q("1", delta_celsius), q("0.1", celsius)) fails :reading_mixed_with_difference
  expect rounded(q("1", millimeter), q("0.1", celsius)) fails :different_dimensions(_, _)
}

test "only the rounded amount has to fit" {
  awkward = q("9223372036854775807/9223372036854775806", inch)
  expect awkward.to(millimeter) fails :overflow
  expect rounded(awkward, q("0.001", millimeter)) == amounts("25.4 25.401 25.4")
  expect rounded(q("100", millimeter), q("1e-18", millimeter)) == amounts("100 100 100")
  expect rounded(q("1e10", meter), q("1", nanometer)) fails :overflow
}

test "whether the rounded amount fits may depend on the direction" {
  (largest, step) = (Quantity(Fraction(Int.max_value()), meter), q("2", meter))
  expect largest.round(step, :down).amount() == Fraction(Int.max_value() - 1)
  expect largest.round(step, each(Direction.up, :nearest)) fails :overflow
}
