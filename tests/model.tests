// Runs random procedures both on the machine and on a plain model of the spec. The model walks a
// tree, holds every quantity in base units as a fraction of any size, and remembers nothing. It
// follows each quantity's unit only to say when a step has to overflow.
import gauge { Base, Builder, Fraction, Machine, Operand, Quantity, Unit }
import random { Rng }
import gauge/units
import ./big_fraction { BigFraction }
import ./helpers { in_base_units, to_big, whole }

type Operation = add | subtract | multiply | divide | absolute | call

// A procedure has one variable for each input, and its numbers say which.
data Assignment { to: Int, operation: Operation, left: Int, right: Int }

type Statement =
  | assign(Assignment)
  | if_less(Int, Int, List<Statement>, List<Statement>)
  | twice(List<Statement>)
  | each_row(Int, List<Statement>)

// The model.

data Plain {
  size: BigFraction,
  exponents: List<Int>,
  is_reading: Bool,
  scale: BigFraction,
  offset: BigFraction,
}

type Refusal = dimensions | readings | zero | overflow

fn plain(amount: Fraction, unit: Unit) -> Plain {
  Plain {
    size: in_base_units(to_big(amount), unit),
    exponents: Base.all.map(base => Int(unit.dimension.exponent(base))),
    is_reading: unit.dimension.is_reading(),
    scale: to_big(unit.scale),
    offset: to_big(unit.offset),
  }
}

fn check_fits(number: BigFraction) {
  if not number.fits() { fail Refusal.overflow }
}

fn held(quantity: Plain) -> Plain {
  if not quantity.exponents.all(exponent => -64 <= exponent <= 63) { fail Refusal.overflow }
  check_fits(quantity.scale)
  check_fits(quantity.size.over(quantity.scale).minus(quantity.offset))
  quantity
}

// Each number on the way from one quantity's unit to the other's has to fit.
fn check_conversion(from: Plain, to: Plain) {
  if from.scale == to.scale and from.offset == to.offset { return }
  check_fits(from.scale.over(to.scale))
  check_fits(from.size.over(from.scale))
  check_fits(from.size.over(to.scale))
  if from.is_reading { check_fits(from.size.over(to.scale).minus(to.offset)) }
}

fn plain_apply(operation: Operation, a: Plain, b: Plain) -> Plain {
  match operation {
    :add => {
      if a.exponents != b.exponents { fail Refusal.dimensions }
      if a.is_reading and b.is_reading { fail Refusal.readings }
      (start, step) = if b.is_reading { (b, a) } else { (a, b) }
      check_conversion(step, start)
      held(Plain { ..start, size: a.size.plus(b.size) })
    }
    :subtract => {
      if a.exponents != b.exponents { fail Refusal.dimensions }
      if b.is_reading and not a.is_reading { fail Refusal.readings }
      check_conversion(b, a)
      (size, is_reading) = (a.size.minus(b.size), a.is_reading and not b.is_reading)
      held(Plain {
        ..a,
        size,
        is_reading,
        offset: if is_reading { a.offset } else { big_fraction.of(0) },
      })
    }
    :multiply | :divide => {
      if a.is_reading or b.is_reading { fail Refusal.readings }
      if operation == :divide and b.size.sign() == 0 { fail Refusal.zero }
      (sign, size, scale) = if operation == :multiply {
        (1, a.size.times(b.size), a.scale.times(b.scale))
      } else {
        (-1, a.size.over(b.size), a.scale.over(b.scale))
      }

      exponents = List.filled_by(8, i => a.exponents[i] + sign * b.exponents[i])
      held(Plain { ..a, size, scale, exponents })
    }
    :absolute => {
      if a.is_reading { fail Refusal.readings }
      Plain { ..a, size: a.size.times(big_fraction.of(a.size.sign())) }
    }
    :call => plain_apply(:absolute, plain_apply(:subtract, a, b), b)
  }
}

fn check_convertible(from: Plain, to: Plain) {
  if from.exponents != to.exponents { fail Refusal.dimensions }
  if from.is_reading != to.is_reading { fail Refusal.readings }
  check_conversion(from, to)
}

fn plain_run(statements: [Statement], edit variables: [Plain], batch: [Quantity]) {
  for statement in statements {
    match statement {
      :assign(step) => {
        variables[step.to] =
          plain_apply(step.operation, variables[step.left], variables[step.right])
      }
      :if_less(a, b, yes, no) => {
        check_convertible(variables[b], variables[a])
        is_less = variables[a].size.minus(variables[b].size).sign() < 0
        plain_run(if is_less { yes } else { no }, edit variables, batch)
      }
      :twice(body) => for _ in 0..2 { plain_run(body, edit variables, batch) }
      :each_row(to, body) => for reading in batch {
        variables[to] = plain(reading.amount(), reading.unit())
        plain_run(body, edit variables, batch)
      }
    }
  }
}

// The same procedure, built by calls.

fn build(edit f: Builder, statements: [Statement], variables: [Operand]) {
  for statement in statements {
    match statement {
      :assign(step) => {
        (a, b) = (variables[step.left], variables[step.right])
        f.set(variables[step.to], match step.operation {
          :add => f.add(a, b)
          :subtract => f.subtract(a, b)
          :multiply => f.multiply(a, b)
          :divide => f.divide(a, b)
          :absolute => f.absolute(a)
          :call => f.call("gap", [a, b])
        })
      }
      :if_less(a, b, yes, no) => f.when_else(
        variables[a],
        :less,
        variables[b],
        (edit then) => build(edit then, yes, variables),
        (edit other) => build(edit other, no, variables),
      )
      :twice(body) => {
        passes = f.variable(f.constant(whole(0)))
        f.repeat_while(passes, :less, f.constant(whole(2)), (edit pass) => {
          build(edit pass, body, variables)
          pass.set(passes, pass.add(passes, pass.constant(whole(1))))
        })
      }
      :each_row(to, body) => f.for_each_row(1, (edit pass, row) => {
        pass.set(variables[to], row[0])
        build(edit pass, body, variables)
      })
    }
  }
}

fn machine_for(statements: [Statement], output: Int) -> Machine {
  var machine = Machine()
  machine.define("gap", (edit f) => f.absolute(f.subtract(f.input(), f.input())))
  machine.define("main", (edit f) => {
    variables = List.filled_by(choices.size, _ => f.variable(f.input()))
    build(edit f, statements, variables)
    variables[output]
  })

  machine
}

// Random procedures, most of whose steps make sense.

const lengths: List<Unit> = [units.millimeter, units.inch, units.micrometer]
const readings: List<Unit> = [units.celsius, units.fahrenheit, units.kelvin]
const warmings: List<Unit> = [units.delta_kelvin, units.delta_fahrenheit]
const numbers: List<Unit> = [units.number, units.percent]

// The units that each variable may start in.
const choices: List<List<Unit>> = [lengths, lengths, readings, readings, warmings, numbers]

const sensible: List<(Int, Operation, Int, Int)> = [
  (0, :add, 0, 1),
  (1, :subtract, 0, 1),
  (1, :absolute, 0, 0),
  (0, :call, 1, 0),
  (4, :subtract, 2, 3),
  (4, :call, 3, 2),
  (2, :add, 3, 4),
  (3, :add, 4, 2),
  (2, :subtract, 2, 4),
  (5, :divide, 0, 1),
  (0, :multiply, 5, 1),
  (4, :multiply, 4, 5),
  (5, :add, 5, 5),
]

fn any_statements(edit rng: Rng, depth: Int) -> List<Statement> {
  List.filled_by(1 + rng.below(3), _ => any_statement(edit rng, depth))
}

fn any_statement(edit rng: Rng, depth: Int) -> Statement {
  match rng.below(if depth == 0 { 20 } else { 32 }) {
    0 => {
      (to, left, right) = (rng.below(6), rng.below(6), rng.below(6))
      :assign(Assignment { to, operation: Operation.all[rng.below(6)], left, right })
    }
    1..=19 => {
      (to, operation, left, right) = sensible[rng.below(sensible.size)]
      :assign(Assignment { to, operation, left, right })
    }
    20..=24 => {
      (a, b) = [(0, 1), (1, 0), (2, 3), (3, 2), (rng.below(6), rng.below(6))][rng.below(5)]
      :if_less(a, b, any_statements(edit rng, depth - 1), any_statements(edit rng, depth - 1))
    }
    25..=28 => :twice(any_statements(edit rng, depth - 1))
    else => :each_row(rng.below(2), any_statements(edit rng, depth - 1))
  }
}

fn any_quantity(edit rng: Rng, among: [Unit]) -> Quantity {
  Quantity(Fraction(rng.below(200) - 50, [1, 4, 10][rng.below(3)]), among[rng.below(among.size)])
}

// The comparison.

type Outcome = answer(BigFraction) | refused(Refusal)

fn machine_outcome(
  edit machine: Machine,
  inputs: [Quantity],
  unit: Unit,
  batch: [Quantity],
) -> Outcome {
  result = machine.run("main", inputs, unit, batch) catch fault {
    return match fault.problem {
      :different_dimensions(_, _) => :refused(:dimensions)
      :two_readings_added | :reading_mixed_with_difference | :reading_scaled => :refused(:readings)
      :division_by_zero => :refused(:zero)
      :overflow | :exponent_overflow => :refused(:overflow)
      else => panic("{fault}")
    }
  }

  :answer(plain(result, unit).size)
}

fn model_outcome(
  statements: [Statement],
  output: Int,
  inputs: [Quantity],
  unit: Unit,
  batch: [Quantity],
) -> Outcome {
  var variables = inputs.map(input => plain(input.amount(), input.unit()))
  {
    plain_run(statements, edit variables, batch)
    check_convertible(variables[output], plain(Fraction(0), unit))
  } catch Refusal(refusal) {
    return :refused(refusal)
  }

  :answer(variables[output].size)
}

// Runs one random procedure on several inputs, whose units keep changing.
fn compare_runs(seed: Int) -> List<Outcome> {
  var rng = random.new(seed)
  (statements, output) = (any_statements(edit rng, 2) + any_statements(edit rng, 1), rng.below(6))
  unused = machine_for(statements, output)
  var machine = copy unused
  List.filled_by(5, _ => {
    inputs = choices.map(among => any_quantity(edit rng, among))
    batch = List.filled_by(rng.below(4), _row => any_quantity(edit rng, lengths))
    unit = any_quantity(edit rng, choices[output]).unit()
    outcome = machine_outcome(edit machine, inputs, unit, batch)

    var fresh = copy unused
    expect outcome == machine_outcome(edit fresh, inputs, unit, batch)
    expect outcome == model_outcome(statements, output, inputs, unit, batch)
    outcome
  })
}

test "the machine agrees with the model, and with a machine that has never run" (seed: u32) {
  _ = compare_runs(seed)
}

test "most random runs have an answer, and each other outcome comes up" {
  var outcomes = List<Outcome>()
  for seed in 0..300 { outcomes.append(compare_runs(seed)) }
  expect outcomes.count(outcome => outcome is :answer(_)) > outcomes.size * 6 / 10
  expect outcomes.count(outcome => outcome == :refused(:overflow)) < outcomes.size / 20
  for refusal in Refusal.all { expect outcomes.has(:refused(refusal)) }
}
