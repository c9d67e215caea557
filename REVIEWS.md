# Reviews

## 2027-01-07, at 54ab345

**No bug found.**

### What was tried
All of it went through an optimized caller that uses only the package's public calls.

- About 19,000 random machines, against a separate model in Python's fractions. They had branches, loops, nested loops over the batch, calls, totals, worst-so-far variables, rounding, roots and combinations. Batches had 0 to 6,000 rows, with mixed units, ties, a few bad rows, and numbers near 2⁴⁷ and 2⁶³. Each ran as a list and packed, on one, three or four cores, and had two columns totaled and averaged. Every answer agreed, as did each fault's problem, procedure and row. Nothing panicked or hung.
- A million lengths to six places, with millimeters and inches in three different orders, and a million temperatures in °C and °F. A total or a mean took about 0.01 s, and 0.06 s in microinches.
- Loops over a million rows whose maximum keeps rising or ties, a million different denominators, rows of 5,000, a chain of 100,000 calls, a procedure of 500,000 instructions, 10,000 values combined, and a failing row ahead of rows that would loop forever. None of these took over 2 s.
- Odd numerals, decimals at the limits, inputs declared inside loops, operands that escape their closure, definitions that catch a fault and carry on, a copied machine, the demo, and README.md's first two examples.

### For the owner to decide
All but the last are in README.md or NOTES.md, and look deliberate. The first three give an answer with no warning.

1. **A missing batch counts as an empty one.** A procedure that sums its batch gives 0 mm if `run`'s fourth argument is forgotten. `run_rows` always gives an empty batch, so "this row minus the batch's sum", on 1 mm and 2 mm, gives 1 and 2, where a technician might expect −2 and −1.
2. **A reading below absolute zero is accepted.** If an instrument reports −999 °C for "no reading", the mean of that and 20 °C is −489.5 °C.
3. **An empty column of readings totals 0 in any unit,** so it's both 0 °C and 0 °F. Two readings have no total, which is the first open question in NOTES.md.
4. **Ordinary amounts can overflow on the way to an answer that fits.** The mean of 900 rows of 100.00023000000001 mm, as software that uses floats may print it, is right, but that of 1,000 overflows. So does 3 µin × 3 µin. `1.1499999999999999e-05` can't be read at all, since it doesn't fit.
5. **A loop with very many totals takes a lot of memory.** With 2,000 totals, on four cores, the caller peaked at 2.1 GB for 500,000 rows of one. A histogram of 2,000 bins over 200,000 rows peaked at 1.1 GB.
