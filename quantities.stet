// Quantities in dimensions and units of your own, with exact arithmetic.

pub module

must only panic explicitly

import ./core/fraction

pub const max_bits = fraction.max_bits

pub type Fraction = fraction.Fraction

pub type Overflow = fraction.Overflow
pub type DivisionByZero = fraction.DivisionByZero
pub type NotANumber = fraction.NotANumber
