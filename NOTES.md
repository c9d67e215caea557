# Notes

## Open questions about the spec
None.

## Rules that must always hold
1. Quantities with different dimensions are never added, subtracted, compared, combined or converted into each other. A value is only rounded to a step of its own dimension, and a root is only taken of the square of its step's.
2. Subtracting two temperature readings gives a difference, and adding two readings is refused, in a column's total too. A reading is never scaled, so it has no root and can't be combined.
3. Converting to another unit and back returns exactly the original fraction, or reports overflow.
4. A result is exact, or there is no result. Nothing is rounded unless that was asked for, and no number or exponent wraps around. A decimal's text is exactly its fraction, and a column's total or mean is never rounded.
5. What an instruction remembers never changes an answer. Nor does an earlier run, even one that failed.
6. Running rows in groups, on several threads or from a `PackedBatch` never changes an answer, or which row's fault is reported. That goes for a column's total and mean too.
7. A rounded result, root or combination is exactly the multiple of the step that its direction picks for the true answer, whatever units the values came in. So rounding up never understates an uncertainty, and an answer that's already a multiple stays as it is. It overflows only if that multiple doesn't fit in a fraction.
8. A procedure that needs a batch never gives an answer without one.
9. An operand from another definition is refused, or stands for its own twin and nothing else.
10. A loop over a long batch is never much slower than taking its rows one at a time, and never needs memory for every total in every row.

## Other rules that a user would notice
- The base dimensions are the seven of the SI and angle, whose base unit is a turn.
- Units are checked when a procedure runs, and only in the branches that it takes. That goes for a step's unit too, so a root whose step is a reading can be defined, and fails when it's run.
- A calculation other than `round`, `square_root` and `combine` overflows if a number on the way doesn't fit, even where its answer would. So 1 nm × 1 nm × 1 nm does, and so does asking whether 1 nm is less than 10¹⁰ m.
- Anything whose answer would depend on where a scale puts its zero is refused, even for kelvin readings. The exception is the total of no rows, which is 0 in any unit.
- A procedure calls only those that were defined before it, so it never calls itself.
- A root or a combination reports a reading, wherever it is among the values and the step, before a wrong dimension.
- A root's `different_dimensions` holds the value's dimension and the square of the step's. If that square's exponents are out of range, it holds the step's own.
- A step is above zero if its amount is, so a step of -1 °C is refused, though that reading is above absolute zero.
- A sum, a difference or a comparison is worked out in the left operand's unit, or in the reading's if just one is a reading. So near the limits, swapping the operands can change whether it overflows.
- A reading below absolute zero isn't refused.
- `Fraction.parse` accepts no spaces. It reports overflow if the number as written needs more than 127 bits above or below the line, even if it would reduce to less. Trailing zeros after the point don't count.
- A name can be defined only once, and a definition that fails changes nothing.
- An operand that's made inside a branch or a loop can't be used after it. A variable that was made before it carries a value out.
- An operand of another procedure, another machine or a failed definition is refused. The exception is a definition that had the same name and had made the very same calls as this one, after as many operands of earlier procedures, whose operand stands for its twin here. A 64-bit hash of those calls tells them apart.
- `run_rows` returns nothing if any row fails. It gives each run its own count of `max_passes`.
- A call that's refused while a procedure is being defined doesn't make it need a batch, if the definition carries on.
- A batch that doesn't divide into whole rows is refused.
- A column of one reading is its own total.
- A column's faults come in this order: `no_such_column` (for a negative column too, and even in an empty batch), `ragged_batch`, the first row that can't be converted, `two_readings_added` for a total, and then an overflow or a division by zero. Only a conversion's fault names a row.
- A column is added up from its first row to its last, in the unit asked for. It overflows if any total on the way doesn't fit, and so does its mean.
- A column's fault has "column total" or "column mean" in place of a procedure's name.
- `factors_computed` counts a factor once for a whole group of rows. It's the same on any number of cores.
