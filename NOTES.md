# Notes

## Open questions about the spec
- **How large may a fraction be?** The spec only says that overflow is reported. Here a numerator and a denominator each have at most 63 bits, in lowest terms.
- **May a step overflow when its answer would fit?** The spec only allows for overflow in a conversion. Here any step does if a number on the way doesn't fit. So 1 nm × 1 nm × 1 nm overflows, since its unit is 10⁻²⁷ m³, and so does asking whether 1 nm is less than 10¹⁰ m. The alternative is wider arithmetic, with a change of unit where a scale doesn't fit.
- **Must every operand from another definition be refused?** Here its exact twin stands in for it (see below). Refusing those too would take a random number for each definition, so every program that imports the package would have to grant it `Random`.
- **What else may be done with a temperature reading?** The spec covers adding and subtracting two. Here anything whose answer would depend on where a scale puts its zero is refused: multiplying or dividing a reading, taking its absolute value, subtracting one from a difference, and comparing or converting between a reading and a difference. That goes for kelvin readings too.
- **May a function call itself?** The spec asks for loops and reusable functions. Here a procedure calls only those that were defined before it.

## Rules that must always hold
1. Quantities with different dimensions are never added, subtracted, compared or converted into each other.
2. Subtracting two temperature readings gives a difference, and adding two readings is refused.
3. Converting to another unit and back returns exactly the original fraction, or reports overflow.
4. A result is exact, or there is no result. Nothing is rounded, and no number or exponent wraps around.
5. What an instruction remembers never changes an answer. Nor does an earlier run, even one that failed.
6. Running rows in groups, on several threads or from a `PackedBatch` never changes an answer, or which row's fault is reported.

## Other rules that a user would notice
- The base dimensions are the seven of the SI and angle, whose base unit is a turn.
- Units are checked when a procedure runs, and only in the branches that it takes.
- A sum, a difference or a comparison is worked out in the left operand's unit, or in the reading's if just one is a reading. So near the limits, swapping the operands can change whether it overflows.
- A reading below absolute zero isn't refused.
- `Fraction.parse` accepts no spaces. It reports overflow if the number as written needs more than 127 bits above or below the line, even if it would reduce to less. Trailing zeros after the point don't count.
- A name can be defined only once, and a definition that fails changes nothing.
- An operand that's made inside a branch or a loop can't be used after it. A variable that was made before it carries a value out.
- An operand of another procedure, another machine or a failed definition is refused. The exception is a definition that had the same name and had made the very same calls as this one, whose operand stands for its twin here. A 64-bit hash of those calls tells them apart.
- `run_rows` returns nothing if any row fails. It gives each run an empty batch, and its own count of `max_passes`.
- A batch that doesn't divide into whole rows is refused.
- `factors_computed` counts a factor once for a whole group of rows. It's the same on any number of cores.
