// Batches that are long enough to be run in groups, with the cases that groups mustn't get wrong.
import gauge { Builder, Fault, Fraction, Machine, Operand, Quantity }
import gauge/units { celsius, inch, micrometer, millimeter, number }
import ./helpers { whole }

// `update` changes a variable for each row.
fn loop_from<E>(edit f: Builder, update: fn(edit Builder, Operand, Operand) fails E) -> Operand {
  variable = f.variable(f.input())
  f.for_each_row(1, (edit pass, row) => update(edit pass, variable, row[0]))
  variable
}

fn statistics(max_passes: Int = 1000) -> Machine {
  var machine = Machine(max_passes)
  machine.define("total", (edit f) => {
    loop_from(edit f, (edit pass, total, x) => pass.set(total, pass.add(total, x)))
  })

  machine.define("largest", (edit f) => {
    loop_from(edit f, (edit pass, largest, x) => {
      pass.when(x, :greater, largest, (edit then) => then.set(largest, x))
    })
  })

  machine.define("down to 0", (edit f) => {
    left = f.variable(f.input())
    f.repeat_while(left, :greater, f.constant(whole(0)), (edit pass) => {
      pass.set(left, pass.subtract(left, pass.constant(whole(1))))
    })

    left
  })

  for name in ["total", "down to 0"] {
    machine.define("total of {name}", (edit f) => {
      loop_from(edit f, (edit pass, total, x) => pass.set(total, pass.add(total, pass.call(name, [
        x,
      ]))))
    })
  }

  machine
}

test "a total that overflows partway is reported at its row, though it would come back" {
  var machine = statistics()
  sign = each(1, -1)
  rows = List.filled_by(400, row => whole(if row < 200 { sign } else { -sign }))
  expect machine.run("total", [whole(sign * (Int.max_value() - 200))], number, rows)
    == Fraction(sign * (Int.max_value() - 200))
  expect machine.run("total", [whole(sign * (Int.max_value() - 199))], number, rows) fails Fault {
    problem: :overflow,
    row: 199,
    ..,
  }
}

test "one row of the wrong dimension is found among many" {
  var machine = statistics(), rows = List.filled(300, whole(1, inch))
  rows[250] = whole(1, celsius)
  expect machine.run(each("total", "largest"), [whole(0, inch)], inch, rows) fails Fault {
    problem: :different_dimensions(_, _),
    row: 250,
    ..,
  }
}

test "a new largest value is converted for each row after it, and that can overflow" {
  var machine = statistics(), rows = List.filled(300, whole(1, micrometer))
  rows[100] = whole(1 << 60, inch)
  expect machine.run("largest", [whole(5, inch)], inch, rows) fails Fault {
    problem: :overflow,
    row: 101,
    ..,
  }
}

test "a limit that comes back toward the rows changes their path" {
  var machine = Machine()
  machine.define("count", (edit f) => {
    (limit, count) = (f.variable(f.constant(whole(10))), f.variable(f.constant(whole(0))))
    f.for_each_row(1, (edit pass, row) => {
      pass.when(row[0], :greater, limit, (edit then) => {
        then.set(limit, then.subtract(row[0], then.constant(whole(10))))
        then.set(count, then.add(count, then.constant(whole(1))))
      })
    })

    count
  })

  var rows = List.filled(300, whole(5))
  rows[100] = whole(11)
  expect machine.run("count", [], number, rows) == Fraction(200)
}

test "a total on the right of its sum takes each row's unit, and that can overflow" {
  var machine = Machine()
  machine.define("total", (edit f) => {
    loop_from(edit f, (edit pass, total, x) => pass.set(total, pass.add(x, total)))
  })

  rows = List.filled(200, whole(1, inch)) + List.filled(100, whole(25_400, micrometer))
  expect machine.run("total", [whole(1 << 60, inch)], inch, rows) fails Fault {
    problem: :overflow,
    row: 200,
    ..,
  }
}

test "the rows of one run share its passes, and those of run_rows don't" {
  var machine = statistics(500)
  rows = List.filled(300, whole(2))
  expect machine.run("total of down to 0", [whole(0)], number, rows) fails Fault {
    problem: :too_many_passes,
    row: 250,
    ..,
  }

  expect machine.run_rows("down to 0", rows, number) == List.filled(300, Fraction(0))
  expect machine.run_rows(
    "down to 0",
    List.filled(20, whole(500)) + List.filled(50, whole(501)),
    number,
  ) fails Fault { problem: :too_many_passes, row: 20, .. }
}

test "long loops may nest" {
  var machine = statistics()
  rows = List.filled_by(100, row => whole(row))
  expect machine.run("total of total", [whole(0)], number, rows) == Fraction(101 * 4950)
  expect machine.run_rows("total", rows, number) fails Fault { problem: :missing_batch, .. }
}

test "rows may each take a path of their own" {
  var machine = statistics()
  rows = List.filled_by(100, row => Quantity.parse("{row}.{row % 9 + 1}", number))
  expect machine.run_rows("down to 0", rows, number)
    == List.filled_by(100, row => Fraction(row % 9 - 9, 10))
}

test "a procedure may have more steps than a group has room for" {
  var machine = Machine()
  machine.define("times 300", (edit f) => {
    x = f.input()
    var sum = x
    for _ in 1..300 { sum = f.add(sum, x) }
    sum
  })

  expect machine.run_rows("times 300", List.filled_by(70, row => whole(row)), number)
    == List.filled_by(70, row => Fraction(300 * row))
}

test "rows that change units share their factors too" {
  var machine = statistics()
  rows = List.filled_by(2000, row => whole(1, [inch, millimeter][row % 2]))
  expect machine.run("total", [whole(0, micrometer)], millimeter, rows) == Fraction(26_400)

  // That's one for each of the first 16 rows, one for each group, and one for the result.
  expect machine.factors_computed() == 19
}

// A row that runs by itself works out a factor, since its unit isn't the last row's.
test "a loop that couldn't skip its first rows skips those that come later" {
  var machine = statistics()
  rising = List.filled_by(10_000, row => whole(row, micrometer))
  lower = List.filled_by(190_000, row => whole(0, [inch, millimeter][row % 2]))
  expect machine.run("largest", [whole(0, micrometer)], micrometer, rising + lower)
    == Fraction(9999)
  expect machine.factors_computed() < lower.size / 10
}
