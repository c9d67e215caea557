// Checks the calculations that round against a slow model, on amounts and units of every size.
// The model neither divides nor takes a root. It searches for the multiple, by comparing.
import big { Integer }
import gauge { Builder, Direction, Fault, Fraction, Machine, Operand, Problem, Quantity, Unit }
import random { Rng }
import gauge/units
import ./big_fraction { BigFraction }
import ./helpers { in_base_units, size_of, to_big }

fn multiple(step: Quantity, count: Integer) -> BigFraction {
  BigFraction { top: count, bottom: Integer.from_int(1) }.times(to_big(step.amount()))
}

type Outcome = amount(BigFraction) | overflow

// `side` is -1, 0 or 1, as a size in base units is below, at or above the true answer.
fn picked(step: Quantity, direction: Direction, side: fn(BigFraction) -> Int) -> Outcome {
  // No multiple as far out as this fits.
  var count = Integer.from_int(-1).shl(127)
  for bit in reverse 0..128 {
    next = count.add(Integer.from_int(1).shl(bit))
    if side(in_base_units(multiple(step, next), step.unit())) <= 0 { count = next }
  }

  (below, above) = (multiple(step, count), multiple(step, count.add_int(1)))
  middle = side(in_base_units(below.plus(above).over(big_fraction.of(2)), step.unit()))
  goes_up = match direction {
    :nearest => middle < 0 or (middle == 0 and count.magnitude.is_odd())
    :up => side(in_base_units(below, step.unit())) < 0
    :down => false
  }

  amount = if goes_up { above } else { below }
  if amount.fits() { :amount(amount) } else { :overflow }
}

fn outcome(calculate: fn() -> Fraction fails Problem) -> Outcome {
  :amount(to_big(calculate() catch :overflow { return :overflow }))
}

// Half of the cases have only small numbers, which make ties and exact multiples.
data Source { rng: Rng, is_small: Bool }

fn Source.new(seed: Int) -> Source { Source { rng: random.new(seed), is_small: seed % 2 == 0 } }

fn Source.term(edit self) -> Int {
  if @is_small { return [1, 1, 1, 2, 2, 3, 4, 5][@rng.below(8)] }
  1 + @rng.below(Int.max_value() >> [0, 30, 50, @rng.below(63)][@rng.below(4)])
}

fn Source.positive(edit self) -> Fraction { Fraction(@term(), @term()) }

fn Source.signed(edit self) -> Fraction {
  Fraction(@term() * [0, 1, 1, 1, -1, -1, -1][@rng.below(7)], @term())
}

fn Source.unit(edit self, base: Unit, is_reading: Bool = false) -> Unit {
  unit = base.scaled(@positive())
  if is_reading { unit.readings(@signed()) } else { unit }
}

fn Source.direction(edit self) -> Direction { Direction.all[@rng.below(3)] }

fn compare_rounding(seed: Int) -> Outcome {
  var source = Source(seed)
  (is_reading, direction) = (seed % 3 == 0, source.direction())
  value = Quantity(source.signed(), source.unit(units.delta_kelvin, is_reading))
  step = Quantity(source.positive(), source.unit(units.delta_kelvin, is_reading))
  truth = size_of(value)
  expected = picked(step, direction, guess => guess.minus(truth).sign())
  expect outcome(() => value.round(step, direction).amount()) == expected
  expected
}

test "a rounded value is the multiple that its direction picks" (seed: u32) {
  _ = compare_rounding(seed)
}

fn picked_root(square: BigFraction, step: Quantity, direction: Direction) -> Outcome {
  picked(step, direction, guess => {
    if guess.sign() < 0 { -1 } else { guess.times(guess).minus(square).sign() }
  })
}

fn run(values: [Quantity], unit: Unit, body: fn(edit Builder) -> Operand fails Fault) -> Fraction {
  var machine = Machine()
  {
    machine.define("main", body)
    machine.run("main", values, unit)
  } catch fault {
    fail fault.problem
  }
}

fn compare_roots(seed: Int) -> Outcome {
  var source = Source(seed)
  value = Quantity(source.positive(), source.unit(units.meter.times(units.meter)))
  (step, direction) = (Quantity(source.positive(), source.unit(units.meter)), source.direction())
  expected = picked_root(size_of(value), step, direction)
  expect outcome(
    () => run([value], step.unit(), (edit f) => f.square_root(f.input(), step, direction))
  ) == expected
  expected
}

test "a root is the multiple that its direction picks" (seed: u32) { _ = compare_roots(seed) }

fn compare_combinations(seed: Int) -> Outcome {
  var source = Source(seed), sum = big_fraction.of(0)
  values =
    List.filled_by(1 + seed / 2 % 4, _ => Quantity(source.signed(), source.unit(units.meter)))
  (step, direction) = (Quantity(source.positive(), source.unit(units.meter)), source.direction())
  for value in values { sum = sum.plus(size_of(value).times(size_of(value))) }
  expected = picked_root(sum, step, direction)
  expect outcome(() => {
    run(values, step.unit(), (edit f) => f.combine(values.map(_ => f.input()), step, direction))
  }) == expected

  expected
}

test "a combination is the multiple that its direction picks" (seed: u32) {
  _ = compare_combinations(seed)
}

fn expect_both_outcomes(compare: fn(Int) -> Outcome fails Problem) {
  overflows = List.filled_by(60, seed => compare(seed)).count(found => found == :overflow)
  expect 0 < overflows < 20
}

test "most random roundings, roots and combinations have an answer, and some overflow" {
  expect_both_outcomes(compare_rounding)
  expect_both_outcomes(compare_roots)
  expect_both_outcomes(compare_combinations)
}
