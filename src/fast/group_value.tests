import random { Rng }
import ../../units

type Operation = add | subtract | multiply | divide | absolute | convert

const height = 5

// A group's value, and the same rows as the plain code holds them.
data Both { group: GroupValue, values: List<Value> }

fn GroupValue.value_at(self, row: Int, sheet: Sheet) -> Value {
  Amounts { factor, top, bottom } = @amounts
  amount = Ratio {
    top: factor.top * top.of(sheet.column(top)[row]),
    bottom: factor.bottom * bottom.of(sheet.column(bottom)[row]),
  }

  Value { amount, unit: @unit }
}

// Some rows are close together and some aren't, and they have any width up to 62 bits.
fn any_value(edit rng: Rng, among: [Unit], edit sheet: Sheet) -> Both {
  bits = if rng.below(4) == 0 { rng.below(62) } else { rng.below(12) }
  (middle, spread) = (rng.below(2 << bits) - (1 << bits), 1 << rng.below(bits + 1))
  tops = List.filled_by(height, _ => middle + rng.below(spread))
  bottom = [1, 1, 3, 10, 100, 100_000, 1 + rng.below(1 << rng.below(62))][rng.below(7)]
  unit = among[rng.below(among.size)]
  Both {
    group: GroupValue {
      amounts: Amounts(Ratio { top: 1, bottom }, sheet.load(i => tops[i])),
      unit,
    },
    values: tops.map(top => Value { amount: Ratio { top, bottom }, unit }),
  }
}

fn on_groups(operation: Operation, a: GroupValue, b: GroupValue, edit sheet: Sheet) -> GroupValue {
  var memo = Memo()
  match operation {
    :add => add(a, b, edit memo, edit sheet)
    :subtract => subtract(a, b, edit memo, edit sheet)
    :multiply => multiply(a, b, edit memo, edit sheet)
    :divide => divide(a, b, edit memo, edit sheet)
    :absolute => absolute(a, edit sheet)
    :convert => convert(a, b.unit, edit memo, edit sheet)
  }
}

fn on_values(operation: Operation, a: Value, b: Value) -> Value {
  var memo = Memo()
  match operation {
    :add => value.add(a, b, edit memo)
    :subtract => value.subtract(a, b, edit memo)
    :multiply => value.multiply(a, b, edit memo)
    :divide => value.divide(a, b, edit memo)
    :absolute => value.absolute(a)
    :convert => value.convert(a, b.unit, edit memo)
  }
}

fn expect_same_order(a: Both, b: Both, edit sheet: Sheet) {
  var memo = Memo()
  signs = compare(a.group, b.group, edit memo, edit sheet) catch Problem(_) { return }
  for row, x in sheet.column(signs) {
    expect signs.of(x).sign() == value.compare(a.values[row], b.values[row], edit memo)
  }
}

const families: List<List<Unit>> = [
  [units.number, units.percent],
  [units.millimeter, units.inch, units.micrometer],
  [units.celsius, units.fahrenheit, units.kelvin, units.delta_kelvin, units.delta_fahrenheit],
]

// Takes 40 random steps, each on earlier results, and returns how many the groups managed.
fn compare_steps(seed: Int) -> Int {
  var rng = random.new(seed), sheet = Sheet()
  sheet.start(height)
  among = families[rng.below(families.size)]
  var pool = List.filled_by(4, _ => any_value(edit rng, among, edit sheet))
  for _ in 0..40 {
    (a, b) = (pool[rng.below(pool.size)], pool[rng.below(pool.size)])
    expect_same_order(a, b, edit sheet)
    operation = Operation.all[rng.below(Operation.all.size)]
    group = on_groups(operation, a.group, b.group, edit sheet) catch Problem(_) { continue }
    values = List.filled_by(height, row => on_values(operation, a.values[row], b.values[row]))
    for row, expected in values {
      found = group.value_at(row, sheet)
      expect found.unit == expected.unit and found.amount.compare(expected.amount) == 0
    }

    pool.push(Both { group, values })
  }

  pool.size - 4
}

test "a step that succeeds on a group succeeds on each row, with the same result" (seed: u32) {
  _ = compare_steps(seed)
}

test "most random steps succeed on a group" {
  expect List.filled_by(300, seed => compare_steps(seed)).sum() > 300 * 40 / 2
}
