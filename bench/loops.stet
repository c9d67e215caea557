// Times loops and batches of many shapes, which are drawn from the seeds between the two arguments.
// It fails if one takes much longer than it would with its rows taken one at a time.
import gauge { Builder, Fraction, Machine, Operand, PackedBatch, Quantity, Width }
import random { Rng }
import gauge/units { microinch, micrometer, nanometer }
import ./harness { count_argument }
import ./pace

fn pick(edit rng: Rng, choices: [Int]) -> Size { Size(choices[rng.below(choices.size)]) }

// Where the values of a batch are, between -5 and 5 µm.
type Trend = scattered | rising | steady_then_scattered

data Shape {
  width: Width,
  unit_count: Size,
  // How many values in a row come in the same unit.
  run_length: Size,
  trend: Trend,
  is_packed: Bool,
  parts: List<Part>,
  // What the loop's callers have under way, and never touches.
  idle_variables: Size,
  depth: Size,
}

type Part =
  | extremes
  | counts(Size)
  // Keeps the last value above that many hundredths of a micrometer.
  | last_above(Size)
  | count_above_last
  | rounded_above(Size)
  | totals(Size)
  // Finds each row's bin by halving, so a row takes few instructions however many totals there are.
  | histogram(Size)
  | calculations(Size)

fn any_shape(edit rng: Rng) -> Shape {
  width = Width(pick(edit rng, [1, 1, 2, 4, 8, 20]))
  Shape {
    width,
    unit_count: pick(edit rng, [1, 2, 2, 3]),
    run_length: pick(edit rng, [1, 1, width, 1000]),
    trend: Trend.all[pick(edit rng, [0, 0, 0, 1, 2])],
    is_packed: rng.below(2) == 0,
    parts: List.filled_by(1 + rng.below(4), _ => match rng.below(8) {
      0 => Part.extremes
      1 => :counts(pick(edit rng, [1, 3, 4, 8]))
      2 => :last_above(pick(edit rng, [400, 450, 495]))
      3 => :count_above_last
      4 => :rounded_above(pick(edit rng, [300, 450, 495]))
      5 => :totals(pick(edit rng, [1, 10, 300]))
      6 => :histogram(pick(edit rng, [4, 16, 2000, 30_000]))
      else => :calculations(pick(edit rng, [5, 100]))
    }),
    idle_variables: pick(edit rng, [0, 0, 0, 5000]),
    depth: pick(edit rng, [0, 0, 0, 0, 0, 10_000]),
  }
}

// Enough rows to take some tens of milliseconds.
fn Shape.rows(self) -> Size {
  instructions = @parts.sum(part => match part {
    :totals(count) | :calculations(count) => 2 * count
    else => 5
  })

  5_000_000 / (instructions + 3 * @width)
}

fn Shape.batch(self, edit rng: Rng) -> List<Quantity> {
  var instrument = 0
  size = @rows() * @width
  List.filled_by(size, i => {
    if i % @run_length == 0 { instrument = rng.below(@unit_count) }
    if @trend == :steady_then_scattered and i < size / 3 { return hundredths(0) }
    x = -500 + if @trend == :rising { i * 990 / size + rng.below(10) } else { rng.below(1001) }
    match instrument {
      0 => hundredths(x)
      1 => Quantity(Fraction(x * 3937 / 1000, 10), microinch)
      else => Quantity(Fraction(x * 10), nanometer)
    }
  })
}

fn hundredths(count: Int) -> Quantity { Quantity(Fraction(count, 100), micrometer) }

fn add_to(edit f: Builder, total: Operand, term: Operand) { f.set(total, f.add(total, term)) }

fn Shape.variable_count(self, part: Part) -> Size {
  match part {
    :extremes => 2 * @width
    :counts(count) | :totals(count) | :histogram(count) => count
    else => 1
  }
}

fn Part.build(self, edit f: Builder, row: [Operand], own: [Operand], last: Operand) {
  (x, zero, one) = (row[0], f.constant(hundredths(0)), f.constant(hundredths(100)))
  match self {
    :extremes => for i, cell in row {
      f.when(cell, :greater, own[2 * i], (edit then) => then.set(own[2 * i], cell))
      f.when(cell, :less, own[2 * i + 1], (edit then) => then.set(own[2 * i + 1], cell))
    }
    :counts(_) => for i, count in own {
      f.when(row[i % row.size], :greater, zero, (edit then) => add_to(edit then, count, one))
    }
    :last_above(limit) =>
      f.when(x, :greater, f.constant(hundredths(limit)), (edit then) => then.set(last, x))
    :count_above_last =>
      f.when(row[row.size - 1], :greater, last, (edit then) => add_to(edit then, own[0], one))
    :rounded_above(limit) => f.when(x, :greater, f.constant(hundredths(limit)), (edit then) => {
      add_to(edit then, own[0], then.round(x, hundredths(10), :nearest))
    })
    :totals(_) => for i, total in own { add_to(edit f, total, row[i % row.size]) }
    :histogram(_) => count_in_bin(edit f, x, one, own, 0, own.size)
    :calculations(count) => {
      var sum = x
      for i in 0..count { sum = f.absolute(f.subtract(sum, row[i % row.size])) }
      add_to(edit f, own[0], sum)
    }
  }
}

// allow(may-not-terminate): each call halves the range of bins.
fn count_in_bin(edit f: Builder, x: Operand, one: Operand, bins: [Operand], from: Int, to: Int) {
  if to <= from + 1 { return add_to(edit f, bins[from], one) }
  middle = (from + to) / 2
  f.when_else(
    x,
    :less,
    f.constant(Quantity(Fraction(10 * middle - 5 * bins.size, bins.size), micrometer)),
    (edit below) => count_in_bin(edit below, x, one, bins, from, middle),
    (edit above) => count_in_bin(edit above, x, one, bins, middle, to),
  )
}

fn Shape.build(self, edit f: Builder, is_plain: Bool) -> Operand {
  zero = f.constant(hundredths(0))
  for _ in 0..@idle_variables { _ = f.variable(zero) }
  last = f.variable(zero)
  variables = @parts.map(part => List.filled_by(@variable_count(part), _ => f.variable(zero)))
  f.for_each_row(@width, (edit pass, row) => {
    for i, part in @parts { part.build(edit pass, row, variables[i], last) }

    // No row is skipped in a loop that calculates with a variable that it sets.
    if is_plain { pass.set(last, pass.convert(last, micrometer)) }
  })

  var sum = last
  for own in variables { sum = f.add(sum, own[0]) }
  sum
}

fn Shape.machine(self) -> Machine {
  var machine = Machine()
  for name in ["loop", "plain"] {
    names = List.filled_by(@depth, i => "{name} {i}") + [name]
    machine.define(names[0], (edit f) => @build(edit f, is_plain: name == "plain"))
    for i in 1..names.size {
      machine.define(
        names[i],
        (edit f) => f.add(f.constant(hundredths(1)), f.call(names[i - 1], [])),
      )
    }
  }

  machine
}

fn main() {
  for seed in count_argument(0)..count_argument(1) {
    var rng = random.new(seed)
    shape = any_shape(edit rng)
    batch = shape.batch(edit rng)
    packed = PackedBatch.of(batch)
    var machine = shape.machine()
    _ = pace.compare("seed {seed}, {shape}", name => if shape.is_packed {
      machine.run_packed(name, [], micrometer, packed)
    } else {
      machine.run(name, [], micrometer, batch)
    })
  }
}
