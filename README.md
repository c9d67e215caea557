# gauge

A calculation machine for measurements. You define units and build procedures by calls, feed them quantities in whatever units your instruments report, and get exact fractions in the units that you ask for.

Add it to a Stet project with `stet add DIR lab/gauge`, where DIR is this folder.

```stet
import lab/gauge { Fraction, Machine, Quantity }
import lab/gauge/units { celsius, fahrenheit, inch, micrometer, millimeter, ppm_per_kelvin }

fn main() {
  var machine = Machine()

  // How much longer a steel part is than it would be at 20 °C.
  machine.define("growth", (edit f) => {
    (length, temperature) = (f.input(), f.input())
    warming = f.subtract(temperature, f.constant(Quantity.parse("20", celsius)))
    steel = f.constant(Quantity.parse("11.5", ppm_per_kelvin))
    f.multiply(length, f.multiply(steel, warming))
  })

  part = [Quantity.parse("100", millimeter), Quantity.parse("22", celsius)]
  Console.print("{machine.run("growth", part, micrometer)}")  // 23/10

  thou = inch.scaled(Fraction(1, 1000))  // A unit of your own.
  other = [Quantity.parse("4000", thou), Quantity.parse("77", fahrenheit)]
  Console.print("{machine.run("growth", other, thou)}")  // 23/100
}
```

demo/main.stet goes on to a loop, a branch and a call, and to a certificate's mean, standard deviation and uncertainty. Build it with `stet build demo/main.stet -o tmp/demo`, and run `tmp/demo`.

## The calls

| To | Call |
|-|-|
| Make a number | `Fraction(5, 9)`, or `Fraction.parse` of `"25.4"`, `"1.15e-5"` or `"5/9"` |
| Write a decimal | `fraction.decimal(places)`, which gives `"2.300"` for 23/10 and 3. It never rounds, and fails with `inexact_decimal` if it would have to |
| Define a unit | Start from one in `gauge/units` or from `Unit.base(:current)`, and use `scaled`, `times` and `per`. `readings(offset)` makes a scale with its own zero, such as Celsius, and `difference()` undoes that |
| Make or convert a quantity | `Quantity(amount, unit)`, `Quantity.parse(text, unit)`, `quantity.to(unit)`. `amount()` and `unit()` take one apart |
| Define a procedure | `machine.define(name, (edit f) => …)`. The closure returns the result |
| Calculate in it | `f.input`, `constant`, `add`, `subtract`, `multiply`, `divide`, `absolute`, `convert` |
| Round, take a root or combine uncertainties | `f.round(x, step, direction)`, `f.square_root(x, step, direction)`, `f.combine([x, y], step, direction)`. Outside a procedure, `quantity.round(step, direction)` |
| Branch, loop and reuse | `f.variable`, `set`, `when`, `when_else`, `repeat_while`, `for_each_row`, `call` |
| Run it once | `machine.run(name, arguments, unit)`. A fourth argument is the batch, if the procedure needs one |
| Run it on each row of a batch | `machine.run_rows(name, rows, unit)` |
| Total or average a column, with no procedure | `gauge.column_total(batch, width, column, unit)`, `gauge.column_mean(batch, width, column, unit)` |
| Keep a long batch small | `push` its quantities onto a `PackedBatch()`, and give that to `machine.run_packed`, `run_packed_rows`, `gauge.packed_column_total` or `packed_column_mean`. `at(i)` gives one back |

A definition that's refused, or a run that has no answer, fails with a `Fault`, which gives the problem, the procedure and the batch's row. `Machine(max_passes: n)` stops a `repeat_while` that never ends.

**A procedure needs a batch** if it has a `for_each_row`, or calls a procedure that needs one, whether or not that branch is taken. Running it with no batch, or once for each row by `run_rows` or `run_packed_rows`, fails with `missing_batch`. The fault names the procedure that was run, and no row. It comes after `not_defined` and before any other, even with no rows to run on. A batch that's given but empty is still a batch.

**A column's total and mean.** Give the batch, the width of a row, a column counting from 0, and the unit for the answer. The column's values may differ in unit and sign, and the answer is exact.

```stet
batch = [
  Quantity.parse("1", inch), Quantity.parse("20", celsius),
  Quantity.parse("25", millimeter), Quantity.parse("69.8", fahrenheit),
]

total = gauge.column_total(batch, 2, 0, millimeter)  // 252/5
mean = gauge.column_mean(batch, 2, 0, millimeter)  // 126/5
temperature = gauge.packed_column_mean(PackedBatch.of(batch), 2, 1, celsius)  // 41/2
```

A width of 0 or a column outside the row fails with `no_such_column`, and then half a row with `ragged_batch`. A value that can't be converted to the unit fails as `to` would, and the fault names the first such row. With no rows, the total is 0 and the mean fails with `division_by_zero`. A column of readings has a mean, but the total of two or more fails with `two_readings_added`. Both calls overflow if a running total doesn't fit, even where the answer would.

**Long batches.** Hold one in a `PackedBatch`. An instrument's reading takes 8 bytes there and 56 in a list, and the answers are the same. Either kind of batch is spread over all the cores, unless `STET_CORES` says otherwise. Rows that are rounded, or that reach a root or a combination, run on one, and so does a column's total or mean.

**Readings.** `celsius`, `fahrenheit` and `kelvin` are readings, and `delta_celsius` and the like are differences. A reading minus a reading is a difference, and a reading plus or minus a difference is a reading. Two readings can be compared, and one can be rounded. A column of them has a mean. Anything else is refused, so to average readings inside a procedure, average how far each is from one of them.

**Rounding.** Nothing is rounded unless you ask. A step is a quantity above zero, such as `Quantity.parse("0.005", millimeter)`, and the result is a whole multiple of it, in its unit. The direction is `:up` (towards plus infinity), `:down` (towards minus infinity) or `:nearest`, where a tie goes to the even multiple.

- `round` takes a value of the step's dimension. A reading takes a step on a scale of readings, such as 0.1 °C, and is counted from that scale's zero.
- `square_root` takes a value whose dimension is the square of the step's, in any unit. A negative one fails with `negative_root`.
- `combine` gives the square root of the sum of the squares of one or more values, each of the step's dimension. Neither it nor `square_root` takes a reading.

All three round the true answer, once, and overflow only if the rounded amount doesn't fit.

**Where to round.** Round each row straight after dividing it, and before adding it to a total. Each quotient has a denominator of its own, so even five corrected lengths overflow their sum, but multiples of one step share theirs. Choose a step well below what the certificate shows, and start the total at zero in the step's unit. Round the mean too, before you subtract it from each row and square that.

```stet
step = Quantity.parse("0.001", nanometer)
total = f.variable(f.constant(Quantity.parse("0", nanometer)))
f.for_each_row(2, (edit pass, row) => {
  length = pass.round(pass.call("at 20", row), step, :nearest)
  pass.set(total, pass.add(total, length))
})

f.round(f.divide(total, count), step, :nearest)
```

That total has room for about 90 million lengths of 100 mm. For more, take a coarser step, or add up how far each is from the nominal length.

**Convert microinches before you square them** with `f.multiply`, as by `f.convert(x, nanometer)`. A square microinch is too small a unit to fit, so even 3 µin × 3 µin overflows. `combine` needs no such help.

**Overflow.** A numerator and a denominator each have 63 bits, and exponents run from -64 to 63. That goes for every result and every unit's scale. Outside the three calculations that round, it goes for every converted operand and conversion factor too. Sums of quotients with many different divisors get there quickly. So do products of tiny units, such as nm³, unless you `convert` along the way.

## How it works

A value is a fraction, an exact scale, and one word that has eight exponents and a bit for "reading". It stays in the unit that it came in. An addition checks both words in one comparison, and a multiplication adds all the exponents at once. Each instruction remembers its last conversion factor, and `machine.factors_computed()` counts the times that one had to be worked out. Fractions are reduced only when they'd overflow otherwise, and on the way out. The calculations that round work in fractions of any size, which take no memory of their own while they fit in 128 bits.

A batch of 64 rows or more is sorted into groups that share their units and denominators. (A machine with over 4,000 operands needs a row for every 64 of them.) Each instruction then runs once for a whole group, on columns of whole numbers, after their bounds have shown that no row can overflow. A loop over the batch adds whole stretches of rows to its totals at once. Any other row runs by itself, in its turn, so results and faults are those of running every row that way. That's the case for a row that fails, comes near the limits, sets a new worst error, reaches `round`, `square_root` or `combine`, or has a numerator of over 47 bits. It's also the case for a loop's rows that reach another loop, and for all the rows of a loop that calculates with what an earlier row left behind, other than to add to it or compare with it.

A loop keeps count of what its groups cost and what they save. Where they don't pay, as when nearly every row has its own mix of units and branches, it takes the rows one at a time, and tries groups again further on. The more totals it has, the fewer rows it looks at together, so each core holds about 16 MB of their terms at most. With thousands of totals and hundreds of different units or denominators, that leaves groups too small to pay.

## Speed

bench/archive.stet makes two million rows of quantities from text, corrects them in two ways, goes through them in three loops, and runs a tenth of them singly. These are the medians of seven runs on a noisy Xeon server. The memory includes 45 MB for the benchmark's own archive.

| The batch is | On four cores | On one | Peak memory |
|-|-|-|-|
| A `PackedBatch` | 0.26 s | 0.43 s | 131 MB |
| A list | 0.39 s | 0.79 s | 416 MB |

Reading the text, which the caller does on one core, is the largest part. bench/main.stet times a simpler batch.

bench/certificate.stet corrects, rounds and sums a million rows, in millimeters and inches by turns, in about 0.25 s. `combine` takes time in proportion to its values if they have only a few different denominators, and to the square of their number if each has its own.

bench/columns.stet takes the total or the mean of a million lengths, in millimeters and inches by turns, in about 0.01 s.

bench/probes.stet keeps the extremes, some counts and a last value for a million rows of eight probes in mixed units. That takes about as long as one row at a time, which is about half a second. bench/loops.stet makes the same comparison for loops of many shapes. On one core, the slowest of 700 took about two and a half times as long as one row at a time.

bench/loop_totals.stet adds each of 500,000 rows to 2,000 totals in about 1.5 s and 100 MB, on four cores.

## What's proved

The rules about running a procedure start from its instructions. Turning your calls into those instructions is proved as far as "Defining a procedure" says below. The rest of that is only tested, including inputs, branches, loops, calls, what `f.combine` passes on, and which operand is the result.

**A run gives what a plain machine gives.** That machine, in src/spec/semantics.stet, takes one instruction and one row at a time, in exact fractions. It starts each run afresh and remembers no factors. Given a procedure's name, the right number of arguments and a batch if it needs one, `run`, `run_packed`, `run_rows` and `run_packed_rows` give its answers, or else its problem and its row. So:

- Running rows in groups, or skipping a stretch of a loop, changes no result, comparison or total, nor which row's fault is reported.
- Each instruction gets the operands that it names, through branches, loops and calls.
- An earlier run never changes an answer, even if it failed. Nor does a remembered factor, or packing the batch.

**A forgotten batch gives no answer.** If a procedure was marked as needing a batch when it was defined, then `run` with none, `run_rows` and `run_packed_rows` all fail with `missing_batch`, its name and no row, whatever else they're given. That the right procedures are marked is only tested.

**Each instruction is right,** on one row or on a group, and so is `Quantity.to`:

- Quantities of different dimensions are never added, subtracted, compared or converted into each other. That goes for a loop's totals too.
- Subtracting two readings gives a difference. Adding two is refused, and so is multiplying, dividing or taking the absolute value of one.
- A product or a quotient has exactly the right exponents, and none wraps around.
- A result is exactly the right quantity, and a comparison finds the true order.
- An addition, subtraction, comparison or conversion that makes sense is refused only for overflow.
- A fraction overflows only if it doesn't fit in lowest terms. But an instruction's result isn't the only one that has to fit: so do its scale, its conversion factor, and each stage of converting an operand. src/spec/model.stet has the details.

**Rounding is right,** in `Quantity.round` and in the instructions that round, take a root and combine:

- The result is exactly the multiple of the step that its direction picks for the true answer, and it overflows only if that multiple doesn't fit.
- In base units, rounding up never gives less than the true answer, and rounding down never gives more. An answer that's already a multiple stays as it is. These are in src/spec/rounding_laws.stet.
- A value is only rounded to a step of its own dimension, a reading only to a reading, and a difference only to a difference. A root's value has the square of its step's dimension, and a combination's values all have their step's. Neither of those takes a reading.

**A column's total and mean are right,** as a list and packed:

- In base units, a total is exactly the sum of the column's values, and a mean is exactly that sum over their count. The total of no rows is 0. These are in src/spec/columns_laws.stet.
- There's an answer only if every value has the dimension of the unit asked for. Readings and differences are never mixed, and two readings never have a total.
- A list and a packed batch give the same answer, or the same problem and row.
- A call is refused only for a column outside the row, half a row, a value that can't be converted, a total of two or more readings, a mean of no rows, or a running total or mean that doesn't fit. Of the values that can't be converted, it names the first. src/spec/columns_model.stet has the details.

**Numbers, units and batches:**

- Every `Fraction` is in lowest terms.
- If a quantity converts to another unit, then it converts back, and `amount()` is the original fraction.
- A number's text is read exactly or refused. It's never refused if it's well formed, fits, and has at most 127 bits above and below the line as it's written.
- A decimal's text means exactly its fraction. It's refused only if the fraction isn't exact at the places that were asked for. How the text is laid out is only tested.
- `scaled`, `times`, `per`, `readings` and `difference` give exactly the right scale, offset and dimension. Each unit in `gauge/units` has the size that's written out a second time at the end of that file.
- A `PackedBatch` gives back each amount and unit that it was given.

**Defining a procedure:**

- `f.add`, `subtract`, `multiply`, `divide`, `absolute`, `convert`, `round`, `square_root`, `variable` and `set` each add the right instruction, with the operands, unit, step and direction that they were given.
- Those calls and `f.combine` are refused only for an operand that's out of scope, for setting what isn't a variable, for a step that isn't above zero, or for combining nothing.
- A definition that fails leaves the machine unchanged.

**Where the proofs stop.** They cover the calls that return, so they don't rule out a panic or a hang. They take the standard library's claims as given, including those about threads, and take it that the helpers which a claim calls return.

## What's checked at run time

- Each `define` checks that the procedure writes a register before it reads it, and panics if not. The proof about earlier runs rests on this check, which is itself proved.
- In a group, floats guess the divisor that puts a quotient in lowest terms. Each guess is checked in whole numbers, and a row with a wrong one is reduced by itself.
- The square root of a whole number of over 63 bits comes from the standard library, which doesn't prove it. Each is checked by squaring, and a wrong one would panic.
- Indexes and integer arithmetic that the compiler can't prove safe.

## What's only tested

- That `f.input`, `combine`, `when`, `when_else`, `repeat_while`, `for_each_row` and `call` are compiled to the right instructions, that `define` stores a procedure's instructions, constants and result under the right name and they pass its check, and that a new definition doesn't change an earlier one's answers. Random procedures are compared with a walk over the calls that defined them, and with a model that has fractions of any size, and that says exactly which runs overflow. The calculations that round have a model of their own, which searches for the multiple.
- Which operands are in scope, and that one from another definition is refused or stands for its twin.
- Which procedures need a batch. Random ones are compared with a search through the calls that defined them.
- Which `Problem` names a refusal over dimensions, readings or exponents, since the plain machine shares the code that picks it. That it's refused is proved.
- That a run doesn't panic or hang. Random procedures and batches are run both in groups and a row at a time.
- That a long batch really does run in groups, that the floats guess right, and what `factors_computed` counts. These only affect speed.
- That a loop isn't much slower than taking its rows one at a time. Scripts hold a hundred random loops, and five summaries of probes, to four times as long.
- That loops with up to 9,000 totals stay under 200 MB on four cores. It's proved only that the rows which a loop looks at together, times its totals, are within a fixed limit, unless they're eight rows or fewer.
- That defining a procedure takes time in proportion to its size, unless its blocks nest deeply, and that a short run doesn't pay for the machine's other procedures.
- That a million lengths near 100 mm, given to six places, don't overflow a column's total or mean.
- Which procedure or call a fault names, and the faults for a wrong name, a wrong number of arguments, or half a row in `run_rows`.
- What happens to a number that needs more than 127 bits as it's written, other than that it's never read wrongly.
- How fractions and faults are printed, and a decimal's layout: a digit before the point, the places that were asked for after it, no point for 0 places, and no sign unless it's below zero.
