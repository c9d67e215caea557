// Procedures that a program generates, such as a long calibration table, can be very large. Each
// test here would run out of steps if the work grew with the square of the size.
import gauge { Fraction, Machine, Quantity }
import gauge/units { number }

fn q(amount: Int) -> Quantity { Quantity(Fraction(amount), number) }

fn with_sum() -> Machine {
  var machine = Machine()
  machine.define("sum", (edit f) => f.add(f.input(), f.input()))
  machine
}

const size = 100_000

test "a procedure may make a great many calls" {
  var machine = with_sum()
  machine.define("main", (edit f) => {
    x = f.input()
    var total = x
    for _ in 0..size { total = f.call("sum", [total, x]) }
    total
  })

  expect machine.run("main", [q(1)], number) == Fraction(size + 1)
}
