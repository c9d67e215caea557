import gauge { Builder, Fault, Machine, Operand, Width }
import gauge/units {
  celsius, delta_celsius, fahrenheit, inch, micrometer, millimeter, number, ppm_per_fahrenheit,
  ppm_per_kelvin,
}
import ./helpers { q }

// length / (1 + rate * (temperature - 20 °C))
fn length_at_20(edit f: Builder) -> Operand {
  (length, temperature, rate) = (f.input(), f.input(), f.input())
  warming = f.subtract(temperature, f.constant(q("20", celsius)))
  f.divide(length, f.add(f.constant(q("1", number)), f.multiply(rate, warming)))
}

fn laboratory() -> Machine {
  var machine = Machine()
  machine.define("at 20", length_at_20)
  machine.define("sum", (edit f) => f.add(f.input(), f.input()))
  machine.define("gap", (edit f) => f.absolute(f.subtract(f.input(), f.input())))
  machine
}

test "one procedure takes whatever units the instruments report" {
  var machine = laboratory()
  metric = [q("100.0023", millimeter), q("22", celsius), q("11.5", ppm_per_kelvin)]
  imperial = [q("4.000128", inch), q("73", fahrenheit), q("6.4", ppm_per_fahrenheit)]
  for _ in 0..2 {
    expect "{machine.run("at 20", metric, millimeter)}" == "100"
    expect "{machine.run("at 20", imperial, millimeter)}" == "508/5"
    expect "{machine.run("at 20", metric, inch)}" == "500/127"
  }
}

test "factors are worked out once while the units stay the same" {
  var machine = laboratory()
  for i in 1..=100 {
    _ = machine.run("sum", [q("{i}", inch), q("1", millimeter)], micrometer)
  }

  expect machine.factors_computed() == 2
  expect "{machine.run("sum", [q("1", inch), q("1", micrometer)], micrometer)}" == "25401"
  expect machine.factors_computed() == 3
}

test "a remembered factor doesn't let the wrong dimensions through" {
  var machine = laboratory()
  _ = machine.run("sum", [q("1", number), q("1", millimeter.per(inch))], number)
  expect machine.run(
    "sum",
    [q("1", number), q("1", millimeter.per(inch).times(delta_celsius))],
    number,
  ) fails Fault { problem: :different_dimensions(_, _), .. }
}

test "two readings have a difference, and no sum" {
  var machine = laboratory()
  readings = [q("20", celsius), q("77", fahrenheit)]
  expect "{machine.run("gap", readings, delta_celsius)}" == "5"
  expect machine.run("gap", readings, celsius) fails Fault {
    problem: :reading_mixed_with_difference,
    ..,
  }

  expect machine.run("sum", readings, celsius) fails Fault { problem: :two_readings_added, .. }
}

test "convert insists on a dimension" {
  var machine = Machine()
  machine.define("length", (edit f) => f.convert(f.input(), inch))
  expect machine.run("length", [q("1", number)], number) fails Fault {
    problem: :different_dimensions(_, _),
    ..,
  }

  expect "{machine.run("length", [q("1", millimeter)], micrometer)}" == "1000"
}

test "a fault says what went wrong, and where" {
  var machine = laboratory()
  _ = machine.run("sum", [q("1", inch), q("1", celsius)], inch) catch fault {
    expect "{fault}" == `in "sum": the dimensions differ: length and temperature reading`
    return
  }

  expect false
}

test "names and argument counts are checked" {
  var machine = laboratory()
  expect machine.run("mean", [], inch) fails Fault { problem: :not_defined, .. }
  expect machine.run_rows("mean", [], inch) fails Fault { problem: :not_defined, .. }
  expect machine.run("sum", [q("1", inch)], inch) fails Fault {
    problem: :wrong_argument_count(2),
    ..,
  }

  expect machine.define("sum", (edit f) => f.input()) fails Fault { problem: :already_defined, .. }
}

test "an operand of another procedure is refused, and nothing is defined" {
  var machine = Machine(), leaked = List<Operand>()
  machine.define("first", (edit f) => {
    leaked.push(f.input())
    leaked[0]
  })

  expect machine.define("second", (edit f) => f.add(f.input(), leaked[0])) fails Fault {
    problem: :out_of_scope,
    ..,
  }

  expect machine.run("second", [q("1", inch)], inch) fails Fault { problem: :not_defined, .. }
}

// It once named the sum's own register, so each run added to what the last one had left.
test "an operand from another machine can't stand for the result that it's used in" {
  var machine = Machine(), other = Machine(), leaked = List<Operand>()
  other.define("twice", (edit f) => {
    x = f.input()
    leaked.push(f.add(x, x))
    leaked[0]
  })

  expect machine.define("sum", (edit f) => f.add(f.input(), leaked[0])) fails Fault {
    problem: :out_of_scope,
    ..,
  }
}

test "an operand from another machine doesn't stand for one of this procedure's" {
  var machine = Machine(), other = Machine(), leaked = List<Operand>()
  other.define("offset", (edit f) => {
    leaked.push(f.constant(q("5", millimeter)))
    f.add(f.input(), leaked[0])
  })

  expect machine.define("offset", (edit f) => f.add(f.input(), leaked[0])) fails Fault {
    problem: :out_of_scope,
    ..,
  }
}

test "an operand from a failed definition doesn't stand for one of the next attempt's" {
  var machine = Machine(), leaked = List<Operand>()
  expect machine.define("offset", (edit f) => {
    leaked.push(f.constant(q("5", millimeter)))
    f.call("misspelled", [f.input(), leaked[0]])
  }) fails Fault { problem: :not_defined, .. }

  expect machine.define("offset", (edit f) => f.add(f.input(), leaked[0])) fails Fault {
    problem: :out_of_scope,
    ..,
  }
}

test "an operand isn't taken by another machine's definition that's made inside its own" {
  var machine = Machine(), other = Machine()
  expect other.define("outer", (edit outer) => {
    offset = outer.constant(q("5", millimeter))
    machine.define("inner", (edit f) => f.add(f.input(), offset))
    offset
  }) fails Fault { problem: :out_of_scope, procedure: "inner", .. }
}

test "a caller can catch a definition's fault, and read it" {
  var machine = laboratory(), message = ""
  machine.define("sum", (edit f) => f.add(f.input(), f.input())) catch fault { message = "{fault}" }
  expect message == `in "sum": a procedure already has that name`
}

fn machine_after(earlier: Int) -> Machine {
  var machine = Machine()
  for i in 0..earlier { machine.define("{i}", (edit f) => f.input()) }
  machine
}

// The operands of a row, from the definition of "p" on a machine with that many other procedures.
fn saved_row(width: Width, earlier: Int) -> List<Operand> {
  var machine = machine_after(earlier), saved = List<Operand>()
  machine.define("p", (edit f) => {
    zero = f.constant(q("0", millimeter))
    f.for_each_row(width, (edit _, row) => saved.extend(row))
    zero
  })

  saved
}

// For each column, whether a row that's above zero only there fails, in a "p" that divides by zero
// when the operand is above zero. It's none if that definition is refused.
fn failing_columns(operand: Operand, width: Width, earlier: Int) -> List<Bool>? {
  var machine = machine_after(earlier)
  machine.define("p", (edit f) => {
    zero = f.constant(q("0", millimeter))
    f.for_each_row(width, (edit pass, _) => {
      pass.when(operand, :greater, zero, (edit then) => { _ = then.divide(zero, zero) })
    })

    zero
  }) catch Fault { problem: :out_of_scope, .. } {
    return none
  }

  List.filled_by(width, column => {
    row = List.filled_by(width, i => q(if i == column { "1" } else { "0" }, millimeter))
    found = machine.run("p", [], millimeter, row) catch Fault { problem: :division_by_zero, .. } {
      return true
    }

    expect found.numerator == 0
    false
  })
}

test "a row's operand from another machine doesn't stand for another column" {
  found = failing_columns(saved_row(2, 0)[1], 2, 1)
  expect found is none or found == some([false, true])
}

test "it's refused or stands for its twin, whatever the machines had before" {
  (width, theirs) = (Width(each(2..=8)), each(0..=8))
  for column, operand in saved_row(width, theirs) {
    for ours in 0..=8 {
      found = failing_columns(operand, width, ours)
      expect found == some(List.filled_by(width, i => i == column))
        or (found is none and ours != theirs)
    }
  }
}
