import gauge { Builder, Fault, Machine, Operand }
import gauge/units {
  celsius, delta_celsius, fahrenheit, inch, micrometer, millimeter, number, ppm_per_fahrenheit,
  ppm_per_kelvin,
}
import ./helpers { q }

// length / (1 + rate * (temperature - 20 °C))
fn length_at_20(edit f: Builder) -> Operand {
  (length, temperature, rate) = (f.input(), f.input(), f.input())
  warming = f.subtract(temperature, f.constant(q("20", celsius)))
  f.divide(length, f.add(f.constant(q("1", number)), f.multiply(rate, warming)))
}

fn laboratory() -> Machine {
  var machine = Machine()
  machine.define("at 20", length_at_20)
  machine.define("sum", (edit f) => f.add(f.input(), f.input()))
  machine.define("gap", (edit f) => f.absolute(f.subtract(f.input(), f.input())))
  machine
}

test "one procedure takes whatever units the instruments report" {
  var machine = laboratory()
  metric = [q("100.0023", millimeter), q("22", celsius), q("11.5", ppm_per_kelvin)]
  imperial = [q("4.000128", inch), q("73", fahrenheit), q("6.4", ppm_per_fahrenheit)]
  for _ in 0..2 {
    expect "{machine.run("at 20", metric, millimeter)}" == "100"
    expect "{machine.run("at 20", imperial, millimeter)}" == "508/5"
    expect "{machine.run("at 20", metric, inch)}" == "500/127"
  }
}

test "factors are worked out once while the units stay the same" {
  var machine = laboratory()
  for i in 1..=100 {
    _ = machine.run("sum", [q("{i}", inch), q("1", millimeter)], micrometer)
  }

  expect machine.factors_computed() == 2
  expect "{machine.run("sum", [q("1", inch), q("1", micrometer)], micrometer)}" == "25401"
  expect machine.factors_computed() == 3
}

test "a remembered factor doesn't let the wrong dimensions through" {
  var machine = laboratory()
  _ = machine.run("sum", [q("1", number), q("1", millimeter.per(inch))], number)
  expect machine.run(
    "sum",
    [q("1", number), q("1", millimeter.per(inch).times(delta_celsius))],
    number,
  ) fails Fault { problem: :different_dimensions(_, _), .. }
}

test "two readings have a difference, and no sum" {
  var machine = laboratory()
  readings = [q("20", celsius), q("77", fahrenheit)]
  expect "{machine.run("gap", readings, delta_celsius)}" == "5"
  expect machine.run("gap", readings, celsius) fails Fault {
    problem: :reading_mixed_with_difference,
    ..,
  }

  expect machine.run("sum", readings, celsius) fails Fault { problem: :two_readings_added, .. }
}

test "convert insists on a dimension" {
  var machine = Machine()
  machine.define("length", (edit f) => f.convert(f.input(), inch))
  expect machine.run("length", [q("1", number)], number) fails Fault {
    problem: :different_dimensions(_, _),
    ..,
  }

  expect "{machine.run("length", [q("1", millimeter)], micrometer)}" == "1000"
}

test "a fault says what went wrong, and where" {
  var machine = laboratory()
  _ = machine.run("sum", [q("1", inch), q("1", celsius)], inch) catch fault {
    expect "{fault}" == `in "sum": the dimensions differ: length and temperature reading`
    return
  }

  expect false
}

test "names and argument counts are checked" {
  var machine = laboratory()
  expect machine.run("mean", [], inch) fails Fault { problem: :not_defined, .. }
  expect machine.run_rows("mean", [], inch) fails Fault { problem: :not_defined, .. }
  expect machine.run("sum", [q("1", inch)], inch) fails Fault {
    problem: :wrong_argument_count(2),
    ..,
  }

  expect machine.define("sum", (edit f) => f.input()) fails Fault { problem: :already_defined, .. }
}

test "a caller can catch a definition's fault, and read it" {
  var machine = laboratory(), message = ""
  machine.define("sum", (edit f) => f.add(f.input(), f.input())) catch fault { message = "{fault}" }
  expect message == `in "sum": a procedure already has that name`
}
