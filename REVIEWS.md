# Reviews

## 2027-01-07, at 54ab345

**No bug found.**

### What was tried
All of it went through an optimized caller that uses only the package's public calls.

- About 19,000 random machines, against a separate model in Python's fractions. They had branches, loops, nested loops over the batch, calls, totals, worst-so-far variables, rounding, roots and combinations. Batches had 0 to 6,000 rows, with mixed units, ties, a few bad rows, and numbers near 2⁴⁷ and 2⁶³. Each ran as a list and packed, on one, three or four cores, and had two columns totaled and averaged. Every answer agreed, as did each fault's problem, procedure and row. Nothing panicked or hung.
- A million lengths to six places, with millimeters and inches in three different orders, and a million temperatures in °C and °F. A total or a mean took about 0.01 s, and 0.06 s in microinches.
- Loops over a million rows whose maximum keeps rising or ties, a million different denominators, rows of 5,000, a chain of 100,000 calls, a procedure of 500,000 instructions, 10,000 values combined, and a failing row ahead of rows that would loop forever. None of these took over 2 s.
- Odd numerals, decimals at the limits, inputs declared inside loops, operands that escape their closure, definitions that catch a fault and carry on, a copied machine, the demo, and README.md's first two examples.

### For the owner to decide
All but the last are in README.md or NOTES.md, and look deliberate. The first three give an answer with no warning.

1. **A missing batch counts as an empty one.** A procedure that sums its batch gives 0 mm if `run`'s fourth argument is forgotten. `run_rows` always gives an empty batch, so "this row minus the batch's sum", on 1 mm and 2 mm, gives 1 and 2, where a technician might expect −2 and −1.
2. **A reading below absolute zero is accepted.** If an instrument reports −999 °C for "no reading", the mean of that and 20 °C is −489.5 °C.
3. **An empty column of readings totals 0 in any unit,** so it's both 0 °C and 0 °F. Two readings have no total, which is the first open question in NOTES.md.
4. **Ordinary amounts can overflow on the way to an answer that fits.** The mean of 900 rows of 100.00023000000001 mm, as software that uses floats may print it, is right, but that of 1,000 overflows. So does 3 µin × 3 µin. `1.1499999999999999e-05` can't be read at all, since it doesn't fit.
5. **A loop with very many totals takes a lot of memory.** With 2,000 totals, on four cores, the caller peaked at 2.1 GB for 500,000 rows of one. A histogram of 2,000 bins over 200,000 rows peaked at 1.1 GB.

## 2027-01-07, at 0208e46

**Two bugs found:** a loop that takes minutes where half a second would do, and a minor one about another machine's operand.

### Bugs

**1. A loop that keeps each column's extremes, and the last reading out of tolerance, takes over two minutes for a million rows.**

The batch has 1,000,000 rows of eight probes' deviations. Each value is drawn by itself: half the time from −5.00 to 5.00 µm, to two places, and otherwise from −196.8 to 196.8 µin, to one. Each is read by `Quantity.parse`. The procedure is this, where `zero` is the constant 0 µm, `tolerance` is 4.5 µm, and `nothing` and `one` are the numbers 0 and 1:

```stet
highs = List.filled_by(8, _ => f.variable(zero))
lows = List.filled_by(8, _ => f.variable(zero))
overs = List.filled_by(4, _ => f.variable(nothing))
last = f.variable(zero)
f.for_each_row(8, (edit pass, row) => {
  for i in 0..8 {
    pass.when(row[i], :greater, highs[i], (edit then) => then.set(highs[i], row[i]))
    pass.when(row[i], :less, lows[i], (edit then) => then.set(lows[i], row[i]))
  }

  for i in 0..4 {
    pass.when(row[i], :greater, zero, (edit then) => then.set(overs[i], then.add(overs[i], one)))
  }

  pass.when(row[0], :greater, tolerance, (edit then) => then.set(last, row[0]))
})
```

It returns a sum made from `highs[0]`, `lows[0]`, `last` and `overs[0]`.

- **Right:** about half a second. SPEC.md wants long batches to be quick, and the same loop gives the same answer in 0.5 s if it's given more to do: an unused `_ = pass.absolute(last)` at the end of its body. Without the line that sets `last`, it takes 0.4 s.
- **Seen:** 140 s packed, 142 s as a list, and 143 s packed on one core. 100,000 rows took 6.1 s, where 0.05 s would do.
- **Milder cases,** each of a million rows, where 0.2 to 0.5 s would do:
  - 37 s if a whole row shares its unit, and the text has no trailing zeros ("1.5" for "1.50").
  - 12 s without the four counts.
  - 4.5 s with four probes.
  - 5.9 s if the loop also compares `row[1]` with `last`.

**2. Another machine's operand can be accepted, and stand for a different column.** This is minor, since the caller has to carry an operand out of its closure.

On a new machine, define "p" with the constant `zero`, 0 mm, and then a `for_each_row(2, …)` whose closure saves `row[1]` in a list outside. On a second machine, first define a procedure that just returns `f.input()`. Then define "p" there with the same constant and loop. Have its body divide `zero` by `zero` when the saved operand is greater than `zero`, and have it return `zero`.

- **Right:** NOTES.md says that the operand is refused, or else "stands for its twin here", which is `row[1]`. So either the definition fails with `out_of_scope`, or the row (0 mm, 1 mm) fails and the row (1 mm, 0 mm) doesn't.
- **Seen:** the definition is accepted, and the operand stands for `row[0]`. The row (1 mm, 0 mm) fails with a division by zero, and (0 mm, 1 mm) gives 0. A saved `row[0]` is refused in the same place. With no earlier procedure on the second machine, both stand for their twins.

### What else was tried
It all went through optimized callers that use only the package's public calls.

- About 1,500 random machines on batches of 10,000 to 300,000 rows, longer than the last review's, with lengths at and beside the ends of chunks and windows. They had totals, variables set under each of the six comparisons, quotients, up to 6,000 denominators and numerators of up to 47 bits. Listed and packed loops, and `run_packed_rows`, agreed with running one row at a time, on each answer and each fault's row. Nothing panicked or hung.
- Loops over 1 to 20 probes, timed against the same loop run one row at a time, with and without mixed units and trailing zeros.
- Eight copies of a machine running two million shared rows from inside the caller's own `parallel.filled_by`, with `STET_CORES` unset and at 1, 2 and 64. The answers and `factors_computed` agreed.
- `PackedBatch.reserve(1)` before each of two million pushes, which took 0.04 s in all.

The last review's five points for the owner still stand, and this one adds none.
