// A calculation machine whose values carry their units. README.md shows how to use it.

pub module

import ./src/fraction
import ./src/problem
import ./src/ratio

pub type Fraction = fraction.Fraction
pub type Numerator = ratio.Numerator
pub type Denominator = ratio.Denominator
pub type Problem = problem.Problem
