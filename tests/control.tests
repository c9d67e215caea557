import gauge { Comparison, Fault, Fraction, Machine, Operand, Problem }
import gauge/units { celsius, delta_celsius, inch, millimeter, number }
import ./helpers { q }

// Whether the comparison holds between an inch and each of 26, 25.4 and 25 millimeters.
fn verdicts(comparison: Comparison) -> Text {
  var machine = Machine()
  machine.define("holds", (edit f) => {
    verdict = f.variable(f.constant(q("0", number)))
    f.when(
      f.input(),
      comparison,
      f.input(),
      (edit then) => then.set(verdict, then.constant(q("1", number))),
    )
    verdict
  })

  var text = ""
  for size in ["26", "25.4", "25"] {
    text.add("{machine.run("holds", [q("1", inch), q(size, millimeter)], number)}")
  }

  text
}

test verdicts {
  :less      => "100"
  :at_most   => "110"
  :equal     => "010"
  :not_equal => "101"
  :at_least  => "011"
  :greater   => "001"
}

test "when_else takes one branch, and compares only like with like" {
  var machine = Machine()
  machine.define("larger", (edit f) => {
    (a, b) = (f.input(), f.input())
    larger = f.variable(f.constant(q("0", number)))
    f.when_else(
      a,
      :greater,
      b,
      (edit then) => then.set(larger, a),
      (edit other) => other.set(larger, b),
    )
    larger
  })

  expect "{machine.run("larger", [q("1", inch), q("25", millimeter)], millimeter)}" == "127/5"
  expect "{machine.run("larger", [q("1", inch), q("26", millimeter)], millimeter)}" == "26"
  expect machine.run("larger", [q("1", inch), q("1", number)], inch) fails Fault {
    problem: :different_dimensions(_, _),
    ..,
  }

  expect machine.run("larger", [q("1", celsius), q("1", delta_celsius)], celsius) fails Fault {
    problem: :reading_mixed_with_difference,
    ..,
  }
}

// Counts the blocks that it takes to reach a height.
fn stacker(max_passes: Int) -> Machine {
  var machine = Machine(max_passes)
  machine.define("stack", (edit f) => {
    (goal, block) = (f.input(), f.input())
    height = f.variable(f.constant(q("0", millimeter)))
    f.repeat_while(height, :less, goal, (edit pass) => pass.set(height, pass.add(height, block)))
    f.divide(height, block)
  })

  machine
}

test "a loop runs until its comparison fails, and works out each factor once" {
  var machine = stacker(Int.max_value())
  expect "{machine.run("stack", [q("100", inch), q("0.1", inch)], number)}" == "1000"
  expect machine.factors_computed() == 4
  expect "{machine.run("stack", [q("0", inch), q("0.1", inch)], number)}" == "0"
}

test "max_passes stops a loop that never ends, and each run counts afresh" {
  var machine = stacker(10)
  for block in ["0", "0.099"] {
    expect machine.run("stack", [q("1", inch), q(block, inch)], number) fails Fault {
      problem: :too_many_passes,
      ..,
    }

    expect "{machine.run("stack", [q("1", inch), q("0.1", inch)], number)}" == "10"
  }
}

test "an exponent that grows in a loop overflows, and doesn't wrap around" {
  var machine = Machine()
  machine.define("power", (edit f) => {
    (one, meter) = (f.constant(q("1", number)), f.constant(q("1", units.meter)))
    power = f.variable(one)
    f.repeat_while(one, :equal, one, (edit pass) => pass.set(power, pass.multiply(power, meter)))
    power
  })

  expect machine.run("power", [], number) fails Fault { problem: :exponent_overflow, .. }
}

test "only a variable can be set" {
  var machine = Machine()
  expect machine.define("bad", (edit f) => {
    x = f.input()
    f.set(x, x)
    x
  }) fails Fault { problem: :not_a_variable, .. }
}

test "what a block worked out can't be used after it" {
  var machine = Machine(), leaked = List<Operand>()
  expect machine.define("bad", (edit f) => {
    x = f.input()
    f.when(x, :less, x, (edit then) => leaked.push(then.add(x, x)))
    leaked[0]
  }) fails Fault { problem: :out_of_scope, .. }
}

test "half a block is never run, even if its failure is caught" {
  var machine = Machine()
  expect machine.define("bad", (edit f) => {
    x = f.input()
    f.when(x, :less, x, (edit then) => then.set(x, x)) catch _ {}
    x
  }) fails Fault { problem: :unfinished_block, .. }
}

test "an input may be declared inside a loop" {
  var machine = Machine()
  machine.define("count times", (edit f) => {
    total = f.variable(f.constant(q("0", inch)))
    f.for_each_row(1, (edit pass, _) => pass.set(total, pass.add(total, pass.input())))
    total
  })

  rows = List.filled(each(3, 300), q("1", number))
  expect machine.run("count times", [q("2", inch)], inch, rows) == Fraction(2 * rows.size)
}

test "a fault can be caught at each call that takes a closure" {
  var machine = Machine(), caught = List<Problem>()
  machine.define("bad", (edit f) => {
    x = f.input()
    f.when(x, :less, x, (edit then) => then.set(x, x)) catch fault { caught.push(fault.problem) }
    f.when_else(
      x,
      :less,
      x,
      (edit then) => then.set(x, x),
      (edit other) => other.set(x, x),
    ) catch fault {
      caught.push(fault.problem)
    }

    f.repeat_while(x, :less, x, (edit pass) => pass.set(x, x)) catch fault {
      caught.push(fault.problem)
    }

    f.for_each_row(1, (edit pass, _) => pass.set(x, x)) catch fault { caught.push(fault.problem) }
    f.add(x, x)
  }) catch fault {
    caught.push(fault.problem)
  }

  expect caught == List.filled(4, Problem.not_a_variable) + [:unfinished_block]
}

test "a closure's other failures still reach the caller" {
  var machine = Machine()
  expect machine.define("bad", (edit f) => {
    x = f.variable(f.input())
    f.when(x, :less, x, (edit then) => then.set(x, then.constant(q("one", inch))))
    x
  }) fails Problem.not_a_number
}
