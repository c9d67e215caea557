# Notes

## Open questions about the spec
- **How large may a fraction be?** The spec only says that overflow is reported. Here a numerator and a denominator each have at most 63 bits, in lowest terms.
- **What else may be done with a temperature reading?** The spec covers adding and subtracting two. Here anything whose answer would depend on where a scale puts its zero is refused: multiplying or dividing a reading, taking its absolute value, subtracting one from a difference, and comparing or converting between a reading and a difference. That goes for kelvin readings too.
- **May a function call itself?** The spec asks for loops and reusable functions. Here a procedure calls only those that were defined before it.

## Rules that must always hold
1. Quantities with different dimensions are never added, subtracted, compared or converted into each other.
2. Subtracting two temperature readings gives a difference, and adding two readings is refused.
3. Converting to another unit and back returns exactly the original fraction, or reports overflow.
4. A result is exact, or there is no result. Nothing is rounded, and no number or exponent wraps around.
5. What an instruction remembers never changes an answer. Nor does an earlier run, even one that failed.
