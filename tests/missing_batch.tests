// A procedure that goes through a batch has no answer without one.
import gauge { Fault, Fraction, Machine, PackedBatch, Quantity }
import gauge/units { millimeter }
import ./helpers { whole }

fn mm(amount: Int) -> Quantity { whole(amount, millimeter) }

fn laboratory() -> Machine {
  var machine = Machine()
  machine.define("sum", (edit f) => {
    total = f.variable(f.constant(mm(0)))
    f.for_each_row(1, (edit pass, row) => pass.set(total, pass.add(total, row[0])))
    total
  })

  machine.define("less the sum", (edit f) => f.subtract(f.input(), f.call("sum", [])))
  machine.define("sum if negative", (edit f) => {
    x = f.input()
    f.when(x, :less, f.constant(mm(0)), (edit then) => { _ = then.call("sum", []) })
    x
  })

  machine.define("double", (edit f) => {
    x = f.input()
    f.add(x, x)
  })

  machine
}

test "a sum takes any batch, even an empty one" {
  var machine = laboratory()
  for (count, total) in [(2, 3), (0, 0)] {
    batch = List.filled_by(count, row => mm(row + 1))
    expect machine.run("sum", [], millimeter, batch) == Fraction(total)
    expect machine.run_packed("sum", [], millimeter, PackedBatch.of(batch)) == Fraction(total)
  }

  expect machine.run("sum", [], millimeter, []) == Fraction(0)
}

test "a sum with no batch is refused, whatever its arguments" {
  var machine = laboratory()
  expect machine.run("sum", List.filled(each(0, 1), mm(1)), millimeter) fails Fault {
    problem: :missing_batch,
    procedure: "sum",
    row: none,
  }
}

test "a procedure that calls a sum can't be run on each row, even of no rows" {
  var machine = laboratory()
  expect machine.run("less the sum", [mm(1)], millimeter, [mm(1), mm(2)]) == Fraction(-2)
  rows = List.filled_by(each(2, 1000, 0), row => mm(row + 1))
  expect machine.run_rows("less the sum", rows, millimeter) fails Fault {
    problem: :missing_batch,
    procedure: "less the sum",
    row: none,
  }

  expect machine.run_packed_rows("less the sum", PackedBatch.of(rows), millimeter) fails Fault {
    problem: :missing_batch,
    procedure: "less the sum",
    row: none,
  }
}

test "a call in a branch that isn't taken needs a batch too" {
  var machine = laboratory()
  expect machine.run("sum if negative", [mm(1)], millimeter, []) == Fraction(1)
  expect machine.run("sum if negative", [mm(1)], millimeter) fails Fault {
    problem: :missing_batch,
    procedure: "sum if negative",
    row: none,
  }
}

test "a procedure with no loop needs no batch, though others on its machine do" {
  var machine = laboratory()
  expect machine.run("double", [mm(1)], millimeter) == Fraction(2)
  expect machine.run_rows("double", [mm(1), mm(2)], millimeter) == [Fraction(2), Fraction(4)]
}

test "a call that's refused doesn't make the procedure that's being defined need a batch" {
  var machine = laboratory()
  machine.define("same", (edit f) => {
    x = f.input()
    f.call("sum", [x]) catch _ { x }
  })

  expect machine.run("same", [mm(1)], millimeter) == Fraction(1)
}

test "the fault says what's missing" {
  fault = Fault { problem: :missing_batch, procedure: "sum" }
  expect "{fault}" == `in "sum": the procedure needs a batch, and wasn't given one`
}
