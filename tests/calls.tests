import gauge { Fault, Machine }
import gauge/units { celsius, inch, millimeter, number }
import ./helpers { q }

fn geometry() -> Machine {
  var machine = Machine()
  machine.define("square", (edit f) => {
    side = f.input()
    f.multiply(side, side)
  })

  machine.define("diagonal squared", (edit f) => {
    f.add(f.call("square", [f.input()]), f.call("square", [f.input()]))
  })

  machine
}

test "two calls of one function keep their own results and units" {
  var machine = geometry()
  sides = [q("3", inch), q("101.6", millimeter)]
  expect "{machine.run("diagonal squared", sides, inch.times(inch))}" == "25"
}

test "a fault names the function that it was in, and the next run starts afresh" {
  var machine = geometry()
  expect machine.run("diagonal squared", [q("3", inch), q("4", celsius)], inch) fails Fault {
    problem: :reading_scaled,
    procedure: "square",
    ..,
  }

  expect "{machine.run("square", [q("3", number)], number)}" == "9"
  expect machine.run("diagonal squared", [q("3", inch), q("4", number)], inch) fails Fault {
    procedure: "diagonal squared",
    ..,
  }
}

test "a call is checked when it's defined" {
  var machine = geometry()
  expect machine.define("cube", (edit f) => f.call("cube", [f.input()])) fails Fault {
    problem: :not_defined,
    ..,
  }

  expect machine.define("cube", (edit f) => f.call("square", [])) fails Fault {
    problem: :wrong_argument_count(1),
    procedure: "square",
    ..,
  }
}

test "calls nest as deep as they're defined" {
  var machine = Machine()
  machine.define("0", (edit f) => f.input())
  for depth in 1..=2000 {
    machine.define("{depth}", (edit f) => {
      f.add(f.call("{depth - 1}", [f.input()]), f.constant(q("1", millimeter)))
    })
  }

  expect "{machine.run("2000", [q("5", inch)], millimeter)}" == "2127"
}
