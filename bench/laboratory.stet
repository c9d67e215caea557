// A gauge laboratory's thirty procedures.
import gauge { Builder, Machine, Operand, Quantity, Unit }
import gauge/units { celsius, micrometer, millimeter, number }

pub fn machine() -> Machine {
  var lab = Machine()
  lab.define("warming", (edit f) => f.subtract(f.input(), amount(edit f, "20", celsius)))
  lab.define("at 20 by product", (edit f) => {
    (length, growth) = length_and_growth(edit f)
    f.multiply(length, f.subtract(amount(edit f, "1", number), growth))
  })

  lab.define("at 20 by quotient", (edit f) => {
    (length, growth) = length_and_growth(edit f)
    f.divide(length, f.add(amount(edit f, "1", number), growth))
  })

  lab.define("tolerance", tolerance)
  lab.define("total error", total_error)
  lab.define("worst error", worst_error)
  lab.define("out of tolerance", out_of_tolerance)
  for degree in 2..25 {
    lab.define("calibration {degree}", (edit f) => calibration(edit f, degree))
  }

  lab
}

fn amount(edit f: Builder, text: Str, unit: Unit) -> Operand {
  f.constant(Quantity.parse(text, unit))
}

// Takes a length, a temperature and a rate, and returns the length and rate * warming.
fn length_and_growth(edit f: Builder) -> (Operand, Operand) {
  (length, temperature, rate) = (f.input(), f.input(), f.input())
  (length, f.multiply(rate, f.subtract(temperature, amount(edit f, "20", celsius))))
}

// Each step is a length in millimeters, and the tolerance in micrometers for anything longer.
const tolerances: List<(Text, Text)> = [
  ("10", "0.6"),
  ("25", "0.8"),
  ("50", "1"),
  ("75", "1.2"),
  ("100", "1.6"),
  ("150", "2"),
]

fn tolerance(edit f: Builder) -> Operand {
  length = f.input()
  allowed = f.variable(amount(edit f, "0.4", micrometer))
  for (above, limit) in tolerances {
    f.when(length, :greater, amount(edit f, above, millimeter), (edit then) => {
      then.set(allowed, amount(edit then, limit, micrometer))
    })
  }

  allowed
}

// Calls `body` with each row's error and its tolerance.
fn for_each_error<E>(edit f: Builder, body: fn(edit Builder, Operand, Operand) fails E) {
  nominal = f.input()
  f.for_each_row(3, (edit pass, row) => {
    length = pass.call("at 20 by product", row)
    body(edit pass, pass.subtract(length, nominal), pass.call("tolerance", [length]))
  })
}

fn total_error(edit f: Builder) -> Operand {
  total = f.variable(amount(edit f, "0", micrometer))
  for_each_error(edit f, (edit pass, error, _) => pass.set(total, pass.add(total, error)))
  total
}

fn worst_error(edit f: Builder) -> Operand {
  worst = f.variable(amount(edit f, "0", micrometer))
  for_each_error(edit f, (edit pass, error, _) => {
    size = pass.absolute(error)
    pass.when(size, :greater, worst, (edit then) => then.set(worst, size))
  })

  worst
}

fn out_of_tolerance(edit f: Builder) -> Operand {
  count = f.variable(amount(edit f, "0", number))
  for_each_error(edit f, (edit pass, error, allowed) => {
    pass.when(pass.absolute(error), :greater, allowed, (edit then) => {
      then.set(count, then.add(count, amount(edit then, "1", number)))
    })
  })

  count
}

// A polynomial, by Horner's rule. The archive doesn't use these, but a real machine has them.
fn calibration(edit f: Builder, degree: Int) -> Operand {
  x = f.input()
  var sum = amount(edit f, "1", number)
  for k in 0..degree {
    sum = f.add(f.multiply(sum, x), amount(edit f, "{k}.5", number))
  }

  sum
}
