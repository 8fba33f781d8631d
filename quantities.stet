// Quantities in dimensions and units of your own, with exact arithmetic.

pub module

must only panic explicitly

import ./core/dimension
import ./core/format
import ./core/fraction
import ./core/quantity
import ./core/reading
import ./core/text_error
import ./core/unit
import ./core/vocabulary

pub type BaseDimension = dimension.BaseDimension

pub const max_bits = fraction.max_bits

pub type Fraction = fraction.Fraction
pub type Dimension = dimension.Dimension
pub type Unit = unit.Unit
pub type Prefix = unit.Prefix
pub type Quantity = quantity.Quantity
pub type Reading = reading.Reading
pub type Format = format.Format
pub type Style = format.Style
pub type Notation = format.Notation
pub type Parts = format.Parts
pub type Vocabulary = vocabulary.Vocabulary
pub type Entry = vocabulary.Entry

pub type Overflow = fraction.Overflow
pub type DivisionByZero = fraction.DivisionByZero
pub type NotANumber = fraction.NotANumber
pub type Incompatible = dimension.Incompatible
pub type FactorNotPositive = unit.FactorNotPositive
pub type FormatError = format.FormatError
pub type VocabularyError = vocabulary.VocabularyError
pub type TextError = text_error.TextError

// Only claims use this.
pub type Ratio = fraction.Ratio
