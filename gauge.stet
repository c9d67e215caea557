// A calculation machine whose values carry their units. README.md shows how to use it.

pub module

import ./src/dimension
import ./src/fraction
import ./src/problem
import ./src/quantity
import ./src/ratio
import ./src/unit

pub type Fraction = fraction.Fraction
pub type Numerator = ratio.Numerator
pub type Denominator = ratio.Denominator
pub type Base = dimension.Base
pub type Exponent = dimension.Exponent
pub type Dimension = dimension.Dimension
pub type Unit = unit.Unit
pub type Quantity = quantity.Quantity
pub type Problem = problem.Problem
