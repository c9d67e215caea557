// A calculation machine whose values carry their units. README.md shows how to use it.

pub module

import ./src/builder
import ./src/bytecode
import ./src/dimension
import ./src/direction
import ./src/fraction
import ./src/machine
import ./src/packed
import ./src/problem
import ./src/quantity
import ./src/ratio
import ./src/columns
import ./src/unit

pub type Fraction = fraction.Fraction
pub type Numerator = ratio.Numerator
pub type Denominator = ratio.Denominator
pub type Base = dimension.Base
pub type Exponent = dimension.Exponent
pub type Dimension = dimension.Dimension
pub type Unit = unit.Unit
pub type Quantity = quantity.Quantity
pub type Direction = direction.Direction
pub type PackedBatch = packed.PackedBatch

pub type Machine = machine.Machine
pub type Builder = builder.Builder
pub type Operand = builder.Operand
pub type Comparison = bytecode.Comparison
pub type Width = bytecode.Width

pub type Problem = problem.Problem
pub type Fault = problem.Fault

// The total of one column of a batch, as an amount of `unit`. The rows come one after another, each
// has `width` quantities, and columns count from 0. Two readings can't be added, even here.
pub fn column_total(batch: [Quantity], width: Size, column: Int, unit: Unit) -> Fraction
    fails Fault {
  columns.total(:listed(batch), width, column, unit)
}

// Like `column_total`, on a packed batch.
pub fn packed_column_total(batch: PackedBatch, width: Size, column: Int, unit: Unit) -> Fraction
    fails Fault {
  columns.total(:packed(batch), width, column, unit)
}

// The arithmetic mean of one column, from a batch like `column_total`'s. Readings have one too.
pub fn column_mean(batch: [Quantity], width: Size, column: Int, unit: Unit) -> Fraction
    fails Fault {
  columns.mean(:listed(batch), width, column, unit)
}

// Like `column_mean`, on a packed batch.
pub fn packed_column_mean(batch: PackedBatch, width: Size, column: Int, unit: Unit) -> Fraction
    fails Fault {
  columns.mean(:packed(batch), width, column, unit)
}
