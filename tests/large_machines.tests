// Procedures that a program generates, such as a long calibration table, can be very large. Each
// test here would run out of steps if the work grew with the square of the size.
import gauge { Builder, Fault, Fraction, Machine, Operand, PackedBatch, Quantity }
import gauge/units { number, percent }
import ./helpers { whole }

fn with_sum() -> Machine {
  var machine = Machine()
  machine.define("sum", (edit f) => f.add(f.input(), f.input()))
  machine
}

const size = 100_000

test "a procedure may make a great many calls" {
  var machine = with_sum()
  machine.define("main", (edit f) => {
    x = f.input()
    var total = x
    for _ in 0..size { total = f.call("sum", [total, x]) }
    total
  })

  expect machine.run("main", [whole(1)], number) == Fraction(size + 1)
}

type Part = calculation | call | when | when_else | repeat_while | for_each_row

// Each part adds x to the total once.
fn add_part(edit f: Builder, part: Part, total: Operand, x: Operand) {
  match part {
    :calculation => f.set(total, f.add(total, f.convert(x, number)))
    :call => f.set(total, f.call("sum", [total, x]))
    :when => f.when(x, :equal, x, (edit then) => add_part(edit then, :call, total, x))
    :when_else => f.when_else(
      x,
      :less,
      x,
      (edit _) => {},
      (edit other) => { add_part(edit other, :calculation, total, x) },
    )
    :repeat_while => {
      before = f.variable(total)
      f.repeat_while(total, :equal, before, (edit pass) => add_part(edit pass, :call, total, x))
    }
    :for_each_row =>
      f.for_each_row(1, (edit pass, row) => add_part(edit pass, :call, total, row[0]))
  }
}

fn total_of(edit f: Builder, part: Part, count: Int) -> Operand {
  (x, total) = (f.input(), f.variable(f.constant(whole(0))))
  for _ in 0..count { add_part(edit f, part, total, x) }
  total
}

test "a procedure may have a great many of any part" {
  var machine = with_sum()
  part = each(Part.all)
  machine.define("main", (edit f) => total_of(edit f, part, size))
  expect machine.run("main", [whole(1)], number, [whole(1)]) == Fraction(size)
}

test "a machine may have a great many procedures, each with any part" {
  var machine = with_sum()
  for i in 0..size {
    machine.define("{i}", (edit f) => total_of(edit f, Part.all[i % 6], 1))
  }

  for i in 0..size {
    expect machine.run("{i}", [whole(1)], number, [whole(1)]) == Fraction(1)
  }
}

test "a procedure may have a great many inputs, and be called" {
  var machine = Machine()
  machine.define("last", (edit f) => List.filled_by(2 * size, _ => f.input())[2 * size - 1])
  machine.define(
    "main",
    (edit f) => f.call("last", List.filled_by(2 * size, i => f.constant(whole(i)))),
  )
  expect machine.run("main", [], number) == Fraction(2 * size - 1)
}

// "total" adds up its batch, and "inverse" divides by its input in a callee.
fn crowded() -> Machine {
  var machine = with_sum()
  for i in 0..size { machine.define("{i}", (edit f) => f.absolute(f.input())) }
  machine.define("total", (edit f) => {
    total = f.variable(f.input())
    f.for_each_row(1, (edit pass, row) => pass.set(total, pass.add(total, row[0])))
    total
  })

  machine.define("quotient", (edit f) => f.divide(f.input(), f.input()))
  machine.define("inverse", (edit f) => f.call("quotient", [f.constant(whole(1)), f.input()]))
  machine
}

test "a loop over 64 rows doesn't pay for the machine's other procedures" {
  var machine = crowded()
  rows = List.filled(64, whole(1))
  for _ in 0..20_000 {
    expect machine.run("total", [whole(0)], number, rows) == Fraction(64)
  }
}

type Run = once | packed | rows | packed_rows | failing

test "no kind of run pays for the machine's other procedures, whatever its batch" {
  var machine = crowded()
  (run, count) = (each(Run.all), each(1, 100))
  rows = List.filled(count, whole(1))
  (packed, ones) = (PackedBatch.of(rows), List.filled(count, Fraction(1)))
  for _ in 0..if count == 1 { 100_000 } else { 10_000 } {
    match run {
      :once => expect machine.run("total", [whole(0)], number, rows) == Fraction(count)
      :packed => expect machine.run_packed("total", [whole(0)], number, packed) == Fraction(count)
      :rows => expect machine.run_rows("0", rows, number) == ones
      :packed_rows => expect machine.run_packed_rows("0", packed, number) == ones
      :failing => expect machine.run("inverse", [whole(0)], number, rows) fails Fault {
        procedure: "quotient",
        ..,
      }
    }
  }
}

test "a great many values may be combined, in a mix of units" {
  var machine = Machine()
  machine.define("main", (edit f) => {
    (x, y) = (f.input(), f.input())
    f.combine(List.filled_by(size, i => [x, y][i % 2]), whole(1), :nearest)
  })

  (x, y) = (Quantity(Fraction(1, 3), number), Quantity(Fraction(1000, 7), percent))
  expect machine.run("main", [x, y], number) == Fraction(328)
}
