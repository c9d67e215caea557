# gauge

This is a Stet package for a gauge laboratory's calculations. You describe a procedure once, give it measurements in whatever units your instruments report, and get an exact fraction in the unit that you ask for. It refuses what makes no sense, such as adding a length to a mass, and it never rounds unless you ask it to.

## A first example

Add the package to your project with `stet add DIR lab/gauge`, where DIR is this folder. This program works out how much longer a steel part is than it would be at 20 °C.

```stet
import lab/gauge { Fraction, Machine, Quantity }
import lab/gauge/units { celsius, fahrenheit, inch, micrometer, millimeter, ppm_per_kelvin }

fn main() {
  var machine = Machine()

  // The closure runs once. Its calls on `f` describe the procedure, and it returns the result.
  machine.define("growth", (edit f) => {
    (length, temperature) = (f.input(), f.input())
    warming = f.subtract(temperature, f.constant(Quantity.parse("20", celsius)))
    steel = f.constant(Quantity.parse("11.5", ppm_per_kelvin))
    f.multiply(length, f.multiply(steel, warming))
  })

  part = [Quantity.parse("100", millimeter), Quantity.parse("22", celsius)]
  Console.print("{machine.run("growth", part, micrometer)}")

  thou = inch.scaled(Fraction(1, 1000))  // You can define units of your own.
  other = [Quantity.parse("4000", thou), Quantity.parse("77", fahrenheit)]
  Console.print("{machine.run("growth", other, thou)}")
}
```

It prints the growth of the first part in micrometers, and of the second in thousandths of an inch:

```text
23/10
23/100
```

## From a batch to a certificate

A *batch* is a list of quantities, one row after another. Here each row is a gauge block's length and the temperature at which it was measured. This program corrects each length to 20 °C, and then finds the mean, the standard deviation and the combined uncertainty.

```stet
import lab/gauge { Builder, Fraction, Machine, Operand, Quantity, Unit }
import lab/gauge/units {
  celsius, fahrenheit, inch, microinch, millimeter, nanometer, number, ppm_per_kelvin,
}

fn q(amount: Str, unit: Unit) -> Quantity { Quantity.parse(amount, unit) }

// length / (1 + 11.5 ppm/K × (temperature - 20 °C))
fn length_at_20(edit f: Builder) -> Operand {
  (length, temperature) = (f.input(), f.input())
  warming = f.subtract(temperature, f.constant(q("20", celsius)))
  growth = f.multiply(f.constant(q("11.5", ppm_per_kelvin)), warming)
  corrected = f.divide(length, f.add(f.constant(q("1", number)), growth))
  f.round(corrected, q("0.001", nanometer), :nearest)
}

// This procedure and the next take the number of rows as their argument.
fn mean_length(edit f: Builder) -> Operand {
  count = f.input()
  total = f.variable(f.constant(q("0", nanometer)))
  f.for_each_row(2, (edit pass, row) => pass.set(total, pass.add(total, pass.call("at 20", row))))
  f.round(f.divide(total, count), q("0.001", nanometer), :nearest)
}

fn standard_deviation(edit f: Builder) -> Operand {
  count = f.input()
  mean = f.call("mean", [count])
  squares = f.variable(f.constant(q("0", nanometer.times(nanometer))))
  f.for_each_row(2, (edit pass, row) => {
    gap = pass.subtract(pass.call("at 20", row), mean)
    pass.set(squares, pass.add(squares, pass.multiply(gap, gap)))
  })

  variance = f.divide(squares, f.subtract(count, f.constant(q("1", number))))
  f.square_root(variance, q("0.1", nanometer), :nearest)
}

// An uncertainty is rounded up, so that it's never understated.
fn uncertainty(edit f: Builder) -> Operand {
  f.combine([f.input(), f.input()], q("1", nanometer), :up)
}

fn main() {
  var machine = Machine()
  machine.define("at 20", length_at_20)
  machine.define("mean", mean_length)
  machine.define("deviation", standard_deviation)
  machine.define("uncertainty", uncertainty)

  batch = [
    q("100.00023", millimeter), q("20.21", celsius),
    q("100.00031", millimeter), q("20.27", celsius),
    q("3.937012", inch), q("68.17", fahrenheit),
    q("99.99987", millimeter), q("19.88", celsius),
    q("3.937009", inch), q("67.96", fahrenheit),
  ]

  for length in machine.run_rows("at 20", batch, nanometer) {
    Console.print("length: {length.decimal(3)} nm")
  }

  count = Quantity(Fraction(batch.size / 2), number)
  mean = machine.run("mean", [count], nanometer, batch)
  deviation = machine.run("deviation", [count], nanometer, batch)
  combined = machine.run("uncertainty", [q("12", nanometer), q("0.5", microinch)], nanometer)
  Console.print("mean: {mean.decimal(3)} nm")
  Console.print("standard deviation: {deviation.decimal(1)} nm")
  Console.print("combined uncertainty: {combined} nm")
}
```

```text
length: 99999988.500 nm
length: 99999999.500 nm
length: 99999996.189 nm
length: 100000008.000 nm
length: 100000054.156 nm
mean: 100000009.269 nm
standard deviation: 26.0 nm
combined uncertainty: 18 nm
```

demo/main.stet goes on to a branch, and shows how to catch a refusal.

### Where to round

Round each row straight after dividing it, as `length_at_20` does. Each quotient has a denominator of its own, so without that even these five lengths would overflow their sum. Choose a step well below what the certificate shows, start each total at zero in the step's unit, and round the mean too before you subtract it from each row.

A finer step leaves less room. With a step of 0.001 nm:

- **The total** has room for about 90 million lengths of 100 mm.
- **The sum of squares** can run out much sooner. It has room for about 900 million rows that are 100 nm from the mean, but only about 900 that are 0.1 mm from it.

A step that's ten times as coarse gives the total ten times the room, and the sum of squares a hundred times.

## The calls

| To | Call |
|-|-|
| Make a number | `Fraction(5, 9)`, or `Fraction.parse` of `"25.4"`, `"1.15e-5"` or `"5/9"` |
| Write a decimal | `fraction.decimal(places)`, which fails with `inexact_decimal` if it would have to round |
| Define a unit | `scaled`, `times` and `per`, on a unit from `gauge/units` or `Unit.base(:current)` |
| Give a unit its own zero, or remove that | `unit.readings(offset)`, `unit.difference()` |
| Make a quantity, or take one apart | `Quantity(amount, unit)`, `Quantity.parse(text, unit)`, `amount()`, `unit()` |
| Convert or round one | `quantity.to(unit)`, `quantity.round(step, direction)` |
| Define a procedure | `machine.define(name, (edit f) => …)` |
| Calculate in it | `f.input`, `constant`, `add`, `subtract`, `multiply`, `divide`, `absolute`, `convert`, `round`, `square_root`, `combine` |
| Branch, loop and reuse | `f.variable`, `set`, `when`, `when_else`, `repeat_while`, `for_each_row`, `call` |
| Run it once | `machine.run(name, arguments, unit)`, with the batch as a fourth argument if it needs one |
| Run it on each row | `machine.run_rows(name, rows, unit)` |
| Total or average a column | `gauge.column_total(batch, width, column, unit)`, `gauge.column_mean(…)` |
| Keep a long batch small | `PackedBatch()`, its `push` and `at`, and then `run_packed`, `run_packed_rows`, `packed_column_total` or `packed_column_mean` |

## Rules to know

**Faults.** A definition that's refused, or a run that has no answer, fails with a `Fault`. It gives the problem, the procedure and the batch's row. A `repeat_while` may run forever, unless you limit its passes with `Machine(max_passes: n)`.

**Temperatures.** `celsius`, `fahrenheit` and `kelvin` are for *readings*, and `delta_celsius` and the like are for *differences*. A reading minus a reading is a difference, and a reading plus or minus a difference is a reading. Readings can also be compared, rounded, and averaged by `column_mean`. Anything else is refused, so to average readings inside a procedure, average how far each is from one of them.

**Rounding.** A *step* is a quantity above zero, and a rounded result is a whole multiple of it, in its unit. The direction is `:up` (towards plus infinity), `:down` (towards minus infinity) or `:nearest`, where a tie goes to the even multiple. A reading takes a step on a scale of readings, such as 0.1 °C, and is counted from that scale's zero. `square_root` takes a value whose dimension is the square of the step's, and fails with `negative_root` if it's below zero. `combine` gives the root of the sum of the squares of one or more values. All three round the true answer once, and overflow only if the rounded amount doesn't fit.

**Overflow.** A numerator and a denominator each have 63 bits, and a dimension's exponents run from -64 to 63. A calculation that doesn't round fails if any number on the way doesn't fit, even where its answer would. That includes conversion factors and the sizes of units. A cubic nanometer and a square microinch are both too small to fit, so use `f.convert(x, nanometer)` before you square microinches.

**A forgotten batch.** A procedure needs a batch if it has a `for_each_row`, or calls a procedure that needs one, even in a branch that isn't taken. Running it without one, or by `run_rows` or `run_packed_rows`, fails with `missing_batch`. An empty batch still counts as a batch.

**Columns.** Columns count from 0, and a column's values may differ in unit. A column outside the row fails with `no_such_column`, and half a row with `ragged_batch`. A value that can't be converted fails as `to` would, and the fault names the first such row. With no rows, the total is 0 and the mean fails with `division_by_zero`. The total of two or more readings fails with `two_readings_added`. Both calls overflow if a running total doesn't fit.

**Long batches.** An instrument's measurement takes 8 bytes in a `PackedBatch` and 56 in a list, and the answers are the same. Either kind is spread over all the cores, unless `STET_CORES` says otherwise. Rows that reach `round`, `square_root` or `combine` run on one core, and so does a column's total or mean.

NOTES.md has the finer rules.

## What's proved

The compiler proves the following. The proofs cover the calls that return, so they don't rule out a panic or a hang. They take the standard library's claims as given, including those about threads, and assume that the helpers which a claim calls return.

**Arithmetic**
- Quantities of different dimensions are never added, subtracted, compared or converted into each other, and readings follow the rules above.
- Each result is exactly the right quantity, with the right exponents, and a comparison finds the true order.
- An addition, subtraction, comparison or conversion that makes sense is refused only for overflow. A number overflows only if it doesn't fit in lowest terms.
- If a quantity converts to another unit, then it converts back to the original fraction.

**Rounding**
- A rounded value, root or combination is exactly the multiple that its direction picks, and overflows only if that doesn't fit. Rounding up never gives less than the true answer, rounding down never gives more, and an exact multiple stays as it is.
- A step of the wrong dimension is refused, and so is a reading in a root or a combination.

**Running a procedure**
- A procedure's instructions give what they would on a simple reference machine, which takes one instruction and one row at a time and remembers nothing. This holds whenever a run is given a procedure's name, the right number of arguments and any batch that it needs.
- So earlier runs, remembered factors, packing a batch and running rows together never change an answer, a problem or the row that's reported.
- A procedure that was marked as needing a batch fails with `missing_batch` when it has none.

**Defining a procedure**
- `f.add`, `subtract`, `multiply`, `divide`, `absolute`, `convert`, `round`, `square_root`, `variable` and `set` each add the right instruction.
- Those calls and `f.combine` are refused only for an operand that's out of scope, setting what isn't a variable, a step that isn't above zero, or combining nothing.
- A definition that fails leaves the machine unchanged.

**Columns**
- A total is exactly the sum of the column's values, and a mean is exactly that sum over their count, as a list and packed. Different dimensions are never mixed, nor are readings and differences, and two readings have no total.
- A call is refused only for the reasons above, or for a mean that doesn't fit.

**Numbers and units**
- Every `Fraction` is in lowest terms, and a `PackedBatch` gives back what it was given.
- A number's text is read exactly or refused. It's accepted if it's well formed, fits, and is written with at most 127 bits above and below the line.
- A decimal's text means exactly its fraction, and is refused only if it can't be exact.
- Units that you define get the right size, zero and dimension. Each one in `gauge/units` matches a second definition at the end of that file.

A few things are checked on every call instead:
- `define` panics if a procedure could read a register before writing it. The proof about earlier runs rests on that check.
- The square root of a number of over 63 bits is checked by squaring it, and a wrong one would panic. So would an index or a sum that's out of range.
- Where floats guess a common divisor, the guess is checked in whole numbers, and a wrong one isn't used.

## What's only tested

- **Turning the rest of your calls into instructions.** That covers inputs, branches, loops, calls, what `f.combine` passes on and which operand is the result. It also covers storing a procedure under its name without disturbing the others. Random procedures are compared with slow, separate models.
- **Which operands are in scope, and which procedures need a batch.**
- **The details of a fault.** These are the procedure that it names, which `Problem` describes a wrong dimension, reading or exponent, and the faults for a wrong name, a wrong number of arguments or half a row in `run_rows`.
- **That a run doesn't panic or hang,** and that a million lengths near 100 mm, given to six places, don't overflow a column's total or mean.
- **Speed and memory.** A loop takes at most four times as long as it would one row at a time, and one with 9,000 totals stays under 200 MB on four cores. Defining a procedure takes time in proportion to its size, unless its blocks nest deeply, and a short run doesn't pay for the machine's other procedures. What `factors_computed` counts is tested too.
- **Text.** That covers how fractions, decimals and faults are laid out, and that a number written with over 127 bits overflows.

## For maintainers

| Where | What's there |
|-|-|
| gauge.stet, units.stet | What callers import |
| src/ | Numbers, units, and the machine that runs one row at a time. Start at machine.stet |
| src/fast/ | The code that runs a long batch in groups. It changes no answer |
| src/spec/ | What the code is proved against, and none of it is compiled into a caller. model.stet defines each instruction, and semantics.stet is the reference machine |
| proofs/ in each of those | The lemmas of the module with the same name |
| proofs/found/ | Proofs that the compiler has saved |
| tests/, and each .tests file in src | The tests of the public calls, and of single modules |
| bench/, test/ | Benchmarks, and the scripts that check them and this page's examples |

To check a change, run `stet prove --thorough` and then `stet test --thorough --scripts`.

A value is a fraction, an exact scale, and one word that holds eight exponents and a bit for "reading". It stays in the unit that it came in. Each instruction remembers its last conversion factor, and `machine.factors_computed()` counts the times that one had to be worked out.

A batch of 64 rows or more is sorted into groups that share their units and denominators, and each instruction then runs once for a whole group. A loop adds whole stretches of rows to its totals at once. Any row that a group can't finish runs by itself, in its turn, as when it fails, rounds, nears the limits or sets a new worst error. A loop also keeps a budget, and takes its rows one at a time wherever groups don't pay. That happens when nearly every row has its own mix of units and branches, or when thousands of totals meet hundreds of units.

These times are from a noisy server with four cores:

| Benchmark | What it does | Time |
|-|-|-|
| bench/archive.stet | Reads, corrects and sums up two million rows | 0.26 s packed, 0.39 s as a list |
| bench/certificate.stet | Corrects, rounds and sums a million rows | 0.25 s |
| bench/columns.stet | Totals a column of a million lengths | 0.01 s |
| bench/probes.stet | Finds the extremes of a million rows of eight probes | 0.5 s |
| bench/loop_totals.stet | Adds each of 500,000 rows to 2,000 totals | 1.5 s |
