// Runs random procedures on random batches, both in groups and plainly, a row at a time. The two
// have to give the same results, and the same fault in the same row.
import random { Rng }
import ../../units
import ../builder { Builder, Operand }
import ../direction { Direction }
import ../fraction { Fraction }
import ../machine { Machine }
import ../packed { PackedBatch }
import ../problem { Fault }
import ../quantity { Quantity }

const plainly = Sizes { least_batch: 1 << 40 }

// Groups this small would never be worth running, so each row is made out to cost a great deal.
fn any_sizes(edit rng: Rng) -> Sizes {
  Sizes {
    warm_up: rng.below(3),
    least_batch: 1 + rng.below(3),
    most_registers_per_row: 1 << 40,
    least_chunk: 1 + rng.below(30),
    most_chunk: 1 + rng.below(60),
    least_group: 1 + rng.below(3),
    most_group: 1 + rng.below(40),
    least_stretch: 1 + rng.below(3),
    least_row_cost: 1 << 20,
  }
}

fn pick<T: Copy + Owned>(edit rng: Rng, choices: [T]) -> T { choices[rng.below(choices.size)] }

// Random batches. A row has one quantity of each kind.

const length = 0
const reading = 1
const warming = 2
const number = 3

const kinds: List<List<Unit>> = [
  [units.millimeter, units.inch, units.micrometer],
  [units.celsius, units.fahrenheit, units.kelvin],
  [units.delta_kelvin, units.delta_fahrenheit],
  [units.number, units.percent],
]

data Instrument { unit: Unit, bottom: Int, least: Int, spread: Int }

fn any_instrument(edit rng: Rng, kind: Int) -> Instrument {
  bits = if rng.below(12) == 0 { 20 + rng.below(41) } else { rng.below(9) }
  Instrument {
    unit: pick(edit rng, kinds[kind]),
    bottom: pick(edit rng, [1, 1, 10, 100, 3, 64]),
    least: pick(edit rng, [1, 1, 1 << bits, -(1 << bits) / 2, -(2 << bits)]),
    spread: 1 << bits,
  }
}

fn Instrument.measure(self, edit rng: Rng) -> Quantity {
  Quantity.of_ratio(Ratio { top: @least + rng.below(@spread), bottom: @bottom }, @unit)
}

fn any_quantity(edit rng: Rng, kind: Int) -> Quantity {
  any_instrument(edit rng, kind).measure(edit rng)
}

// Stretches of rows from a few benches, with now and then a quantity that doesn't belong.
fn any_batch(edit rng: Rng) -> List<Quantity> {
  benches =
    List.filled_by(1 + rng.below(3), _ => List.filled_by(4, kind => any_instrument(edit rng, kind)))
  var batch = List<Quantity>(), bench = 0
  for _ in 0..rng.below(90) {
    if rng.below(6) == 0 { bench = rng.below(benches.size) }
    for kind, instrument in benches[bench] {
      batch.push(match rng.below(1000) {
        0 => any_quantity(edit rng, rng.below(4))
        1..=20 => any_quantity(edit rng, kind)
        else => instrument.measure(edit rng)
      })
    }
  }

  batch
}

// Random procedures.

// The operands of each kind that are in scope, and a variable of each.
data Scope { operands: List<List<Operand>>, variables: List<Operand>, may_round: Bool }

fn Scope.new(edit f: Builder, row: [Operand], may_round: Bool) -> Scope {
  variables = row.map(operand => f.variable(operand))
  Scope { operands: List.filled_by(4, kind => [row[kind], variables[kind]]), variables, may_round }
}

fn Scope.any(self, edit f: Builder, edit rng: Rng, kind: Int) -> Operand {
  match rng.below(200) {
    0 => pick(edit rng, @operands[rng.below(4)])
    1..=40 => f.constant(any_quantity(edit rng, kind))
    else => pick(edit rng, @operands[kind].last_items(3))
  }
}

// The kinds of a result and of its two operands.
const sums = [
  (length, length, length),
  (reading, reading, warming),
  (reading, warming, reading),
  (number, number, number),
]

const differences = [
  (length, length, length),
  (warming, reading, reading),
  (reading, reading, warming),
]

const products = [(length, number, length), (warming, warming, number)]
const quotients = [(number, length, length), (length, length, number)]

fn Scope.calculate(edit self, edit f: Builder, edit rng: Rng) {
  operation = rng.below(7)
  (kind, left, right) = match operation {
    0 | 5 => pick(edit rng, sums)
    1 | 6 => pick(edit rng, differences)
    2 | 4 => pick(edit rng, products)
    else => pick(edit rng, quotients)
  }

  (a, b) = (@any(edit f, edit rng, left), @any(edit f, edit rng, right))
  @operands[kind].push(match operation {
    0 => f.add(a, b)
    1 => f.subtract(a, b)
    2 => f.multiply(a, b)
    3 => f.divide(a, b)
    4 => f.absolute(f.multiply(a, b))
    5 => f.convert(f.add(a, b), pick(edit rng, kinds[kind]))
    else => f.call("minus", [a, b])
  })
}

// No group runs these, so the rows that reach one have to be left over.
fn Scope.round(edit self, edit f: Builder, edit rng: Rng, kind: Int) {
  (a, direction) = (@any(edit f, edit rng, kind), pick(edit rng, Direction.all))
  step =
    Quantity(Fraction(1 + rng.below(5), pick(edit rng, [1, 3, 100])), pick(edit rng, kinds[kind]))
  @operands[kind].push(match rng.below(if kind == reading { 1 } else { 3 }) {
    0 => f.round(a, step, direction)
    1 => f.square_root(f.multiply(a, a), step, direction)
    else => f.combine([a, @any(edit f, edit rng, kind)], step, direction)
  })
}

fn Scope.add_steps(edit self, edit f: Builder, edit rng: Rng, depth: Int) {
  for _ in 0..1 + rng.below(3) {
    kind = rng.below(4)
    if @may_round and rng.below(4) == 0 { @round(edit f, edit rng, kind) }
    match rng.below(if depth == 0 { 6 } else { 10 }) {
      0..=3 => @calculate(edit f, edit rng)
      4 | 5 => f.set(@variables[kind], @any(edit f, edit rng, kind))
      6..=8 => {
        (a, b) = (@any(edit f, edit rng, kind), @any(edit f, edit rng, kind))
        var other_rng = random.new(rng.below(1 << 30))
        f.when_else(
          a,
          pick(edit rng, Comparison.all),
          b,
          (edit then) => @add_block(edit then, edit rng, depth - 1),
          (edit other) => @add_block(edit other, edit other_rng, depth - 1),
        )
      }
      else => {
        // How many passes this makes depends on the row.
        left = f.variable(@any(edit f, edit rng, number))
        step = f.constant(Quantity(Fraction(100), units.number))
        f.repeat_while(left, :greater, step, (edit pass) => {
          pass.set(left, pass.subtract(left, step))
          @add_block(edit pass, edit rng, 0)
        })
      }
    }
  }
}

fn Scope.add_block(self, edit f: Builder, edit rng: Rng, depth: Int) {
  var inner = copy self
  inner.add_steps(edit f, edit rng, depth)
}

// The comparison.

type Outcome = results(List<Fraction>) | fault(Fault)

fn outcome(run: fn() -> List<Fraction> fails Fault) -> Outcome {
  :results(run() catch fault { return :fault(fault) })
}

fn machine_for(
  seed: Int,
  sizes: Sizes,
  body: fn(edit Builder, edit Rng) -> Operand fails Fault | Problem,
) -> Machine {
  var machine = Machine.with_sizes(seed % 7 * 30, sizes), rng = random.new(seed)
  machine.define("minus", (edit f) => f.subtract(f.input(), f.input()))
  machine.define("main", (edit f) => body(edit f, edit rng))
  machine
}

fn formula(edit f: Builder, edit rng: Rng, kind: Int, may_round: Bool) -> Operand {
  var scope = Scope(edit f, List.filled_by(4, _ => f.input()), may_round)
  for _ in 0..2 { scope.add_steps(edit f, edit rng, 2) }
  scope.any(edit f, edit rng, kind)
}

fn compare_row_results(seed: Int, may_round: Bool = false) -> Outcome {
  var rng = random.new(seed + 1)
  (kind, batch, sizes) = (rng.below(4), any_batch(edit rng), any_sizes(edit rng))
  unit = pick(edit rng, kinds[kind])
  var plain = machine_for(
    seed,
    plainly,
    (edit f, edit choices) => formula(edit f, edit choices, kind, may_round),
  )
  var fast = machine_for(
    seed,
    sizes,
    (edit f, edit choices) => formula(edit f, edit choices, kind, may_round),
  )
  expected = outcome(() => plain.run_rows("main", batch, unit))
  expect outcome(() => fast.run_rows("main", batch, unit)) == expected
  expect outcome(() => fast.run_packed_rows("main", PackedBatch.of(batch), unit)) == expected
  expected
}

test "each row's result is the same in a group as by itself" (seed: u32) {
  _ = compare_row_results(seed)
}

test "random formulas often have results, and often fail well into their batch" {
  outcomes = List.filled_by(150, seed => compare_row_results(seed))
  expect outcomes.count(found => found is :results(_)) > 150 / 3
  expect outcomes.count(found => found is :fault(fault) and (fault.row else 0) > 5) > 150 / 10
}

// A loop that carries a few variables, most of which are totals or limits. `shown` says which of
// them is the result.
fn summary(
  edit f: Builder,
  edit rng: Rng,
  carried_kinds: [Int],
  shown: Int,
  may_round: Bool,
) -> Operand {
  variables = carried_kinds.map(kind => f.variable(f.constant(any_quantity(edit rng, kind))))
  f.for_each_row(4, (edit pass, row) => {
    var scope = Scope(edit pass, row, may_round)
    scope.add_steps(edit pass, edit rng, rng.below(2))
    for i, kind in carried_kinds {
      if rng.below(3) == 0 {
        (a, b) = (scope.any(edit pass, edit rng, kind), scope.any(edit pass, edit rng, kind))
        pass.when(a, :less, b, (edit then) => scope.update(edit then, edit rng, variables[i], kind))
      } else {
        scope.update(edit pass, edit rng, variables[i], kind)
      }
    }
  })

  variables[shown]
}

fn Scope.update(self, edit f: Builder, edit rng: Rng, variable: Operand, kind: Int) {
  x = @any(edit f, edit rng, kind)
  step = @any(edit f, edit rng, if kind == reading { warming } else { kind })
  comparison = pick(edit rng, Comparison.all)
  match rng.below(15) {
    0..=3 => f.set(variable, f.add(variable, step))
    4 => f.set(variable, f.add(step, variable))
    5 => f.set(variable, f.subtract(variable, step))
    6 => for _ in 0..2 { f.set(variable, f.add(variable, step)) }
    7..=9 => f.when(x, comparison, variable, (edit then) => then.set(variable, x))
    10..=12 => f.when(variable, comparison, x, (edit then) => then.set(variable, x))

    // This limit can move either way.
    13 => f.when(x, comparison, variable, (edit then) => {
      then.set(variable, @any(edit then, edit rng, kind))
    })
    else => f.set(variable, f.call("minus", [variable, step]))
  }
}

fn compare_summaries(
  seed: Int,
  may_round: Bool = false,
  row_cost: Size? = none,
  most_terms: u32? = none,
) -> Outcome {
  var rng = random.new(seed + 1)
  batch = any_batch(edit rng)
  var sizes = any_sizes(edit rng)
  if row_cost is some(cost) { sizes.least_row_cost = cost }
  if most_terms is some(room) { sizes.most_terms = room }
  carried_kinds = List.filled_by(1 + rng.below(3), _ => rng.below(4))
  shown = rng.below(carried_kinds.size)
  unit = pick(edit rng, kinds[carried_kinds[shown]])
  var machines = [plainly, sizes].map(its_sizes => {
    machine_for(seed, its_sizes, (edit f, edit choices) => {
      summary(edit f, edit choices, carried_kinds, shown, may_round)
    })
  })

  expected = outcome(() => [machines[0].run("main", [], unit, batch)])
  edit machine = machines[1]
  expect outcome(() => [machine.run("main", [], unit, batch)]) == expected
  expect outcome(() => [machine.run_packed("main", [], unit, PackedBatch.of(batch))]) == expected
  expected
}

test "a loop's result is the same whether or not it skips rows" (seed: u32) {
  _ = compare_summaries(seed)
}

test "a loop's result is the same wherever its budget runs out" (seed: u32) {
  _ = compare_summaries(seed, row_cost: 1 << (seed % 9))
}

test "a loop's result is the same however little room a chunk has for terms" (seed: u32) {
  _ = compare_summaries(seed, most_terms: seed % 20)
}

test "random loops often have results, and often fail well into their batch" {
  outcomes = List.filled_by(150, seed => compare_summaries(seed))
  expect outcomes.count(found => found is :results(_)) > 150 / 3
  expect outcomes.count(found => found is :fault(fault) and (fault.row else 0) > 5) > 150 / 10
}

test "groups change no result of a procedure that rounds, takes roots or combines" (seed: u32) {
  _ = compare_row_results(seed, may_round: true)
  _ = compare_summaries(seed, may_round: true)
}

test "random formulas and loops that round often have results" {
  outcomes = List.filled_by(75, seed => compare_row_results(seed, may_round: true))
    + List.filled_by(75, seed => compare_summaries(seed, may_round: true))
  expect outcomes.count(found => found is :results(_)) > 150 / 3
}

test "a row that would never end isn't waited for, if an earlier one fails" {
  var machine = Machine()
  machine.define("main", (edit f) => {
    (x, zero) = (f.input(), f.constant(Quantity(Fraction(0), units.number)))
    f.repeat_while(x, :less, zero, (edit _) => {})
    f.divide(x, x)
  })

  rows = List.filled_by(200, row => Quantity(Fraction(100 - row), units.number))
  expect machine.run_rows("main", rows, units.number) fails Fault {
    problem: :division_by_zero,
    row: 100,
    ..,
  }
}

test "a chunk with more formats than groups is still worked out" {
  var machine = Machine()
  machine.define("main", (edit f) => f.absolute(f.input()))
  amounts = List.filled_by(1500, row => Fraction(1, 1 + row / 5))
  expect machine.run_rows("main", amounts.map(x => Quantity(x, units.inch)), units.inch) == amounts
}
