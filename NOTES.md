# Notes

## Open questions about the spec
None.

## Rules that must always hold
1. Quantities with different dimensions are never added, subtracted, compared, combined or converted into each other. A value is only rounded to a step of its own dimension, and a root is only taken of the square of its step's.
2. Subtracting two temperature readings gives a difference. Anything whose answer would depend on where a scale puts its zero is refused, even for kelvin readings. So two readings are never added, even in a column's total, and a reading is never scaled, has no root and can't be combined. The one exception is the total of no rows, which is 0 in any unit.
3. Converting to another unit and back returns exactly the original fraction, or reports overflow.
4. A result is exact, or there is no result. Nothing is rounded unless that was asked for, and no number or exponent wraps around. A decimal's text is exactly its fraction, and a column's total or mean is never rounded.
5. Nothing that's done for speed changes an answer, or which row's fault is reported. That covers what an instruction remembers, what an earlier run left behind even if it failed, running rows in groups or on several threads, and packing a batch.
6. A rounded result, root or combination is exactly the multiple of the step that its direction picks for the true answer, whatever units the values came in. So rounding up never understates an uncertainty, and an answer that's already a multiple stays as it is. It overflows only if that multiple doesn't fit in a fraction.
7. A procedure that needs a batch never gives an answer without one.
8. An operand of another procedure, another machine or a failed definition is refused, or else stands for its own twin and nothing else. It has a twin only if its definition had the same name and had made the very same calls as this one, after as many operands of earlier procedures. A 64-bit hash of those calls tells them apart.
9. A loop over a long batch is never much slower than taking its rows one at a time, and never needs memory for every total in every row.

## Other rules that a user would notice

### Units and numbers
- The base dimensions are the seven of the SI and angle, whose base unit is a turn.
- A reading below absolute zero isn't refused.
- A sum, a difference or a comparison is worked out in the left operand's unit, or in the reading's if just one is a reading. So near the limits, swapping the operands can change whether it overflows. Asking whether 1 nm is less than 10¹⁰ m does, and asking whether 10¹⁰ m is greater than 1 nm doesn't.
- `Fraction.parse` accepts no spaces. It reports overflow if the number as written needs more than 127 bits above or below the line, even if it would reduce to less. Trailing zeros after the point don't count.
- A decimal has a digit before its point, no point if it has no places, and no sign unless it's below zero.

### Defining a procedure
- A name can be defined only once.
- A procedure calls only those that were defined before it, so it never calls itself.
- An operand that's made inside a branch or a loop can't be used after it. A variable that was made before it carries a value out.
- A call that's refused while a procedure is being defined doesn't make it need a batch, if the definition carries on.

### Running a procedure
- Units are checked when a procedure runs, and only in the branches that it takes. That goes for a step's unit too, so a root whose step is a reading can be defined, and fails when it's run.
- `missing_batch` comes after `not_defined` and before any other fault, even with no rows to run on. It names the procedure that was run, and no row.
- A batch that doesn't divide into whole rows is refused.
- `run_rows` returns nothing if any row fails. It gives each run its own count of `max_passes`.
- `factors_computed` counts a factor once for a whole group of rows. It's the same on any number of cores.

### Rounding
- A step is above zero if its amount is, so a step of -1 °C is refused, though that reading is above absolute zero.
- A root or a combination reports a reading, wherever it is among the values and the step, before a wrong dimension.
- `combine` takes time in proportion to its values if they have only a few different denominators, and to the square of their number if each has its own.
- A root's `different_dimensions` holds the value's dimension and the square of the step's. If that square's exponents are out of range, it holds the step's own.

### A column's total and mean
- A column is added up from its first row to its last, in the unit asked for.
- A column's faults come in this order: a column outside the row (even in an empty batch), half a row, a value that can't be converted, two readings in a total, and then an overflow or a mean of no rows. Only a conversion's fault names a row.
- A column's fault has "column total" or "column mean" in place of a procedure's name.
