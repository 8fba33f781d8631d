// What each failure holds and says. The claims only cover when it happens.
import quantities {
  DivisionByZero, FactorNotPositive, Format, FormatError, Fraction, Incompatible, NotANumber,
  Overflow, Quantity, Reading, Style, TextError, VocabularyError,
}
import ./fixtures { feet, inches, kelvin, meter }

test "Incompatible names both dimensions, in the same order for every call" {
  (left, right) = (kelvin.dimension, meter.dimension)
  (room, rise) = (Reading(Fraction(293), kelvin), Quantity(Fraction(1), kelvin))
  (mark, length) = (Reading(Fraction(1), meter), Quantity(Fraction(1), meter))
  expect kelvin.factor_to(meter) fails Incompatible { left, right }
  expect room.amount_in(meter) fails Incompatible { left, right }
  expect room.add(length) fails Incompatible { left, right }
  expect room.sub(mark) fails Incompatible { left, right }
  expect room.compare(mark) fails Incompatible { left, right }
  expect Reading.mean([room, room, mark]) fails Incompatible { left, right }
  expect Format([kelvin, meter]) fails Incompatible { left, right }

  // In a display, the amount's dimension comes before the format's.
  format = Format([meter])
  expect format.parts(rise) fails Incompatible { left, right }
  expect format.text(rise) fails Incompatible { left, right }
  expect format.reading_parts(room) fails Incompatible { left, right }
  expect format.reading_text(room) fails Incompatible { left, right }
}

test "a format's failures name the symbol" {
  expect Format([inches, feet]) fails FormatError.not_descending("foot")
  expect Format([feet, inches], Style { step: Fraction(5) }) fails FormatError.not_whole_steps(
    "foot"
  )
}

test "each failure says what went wrong" {
  expect "{Overflow {}}" == "the exact answer is too large to represent"
  expect "{DivisionByZero {}}" == "division by zero"
  expect "{NotANumber { input: "1,5" }}" == "\"1,5\" isn't a number"
  expect "{FactorNotPositive { symbol: "x", factor: Fraction(-1, 2) }}"
    == "the factor of x is -1/2, and has to be positive"

  expect "{FormatError.no_units}" == "a format needs at least one unit"
  expect "{FormatError.step_not_positive}" == "a format's step has to be positive"
  expect "{FormatError.not_descending("ft")}" == "ft has to be smaller than the unit before it"
  expect "{FormatError.not_whole_steps("ft")}"
    == "one ft isn't a whole number of the format's steps"
  expect "{FormatError.different_zeros}"
    == "a reading can't be shown in units that have different zeros"

  expect "{VocabularyError.ambiguous("min")}" == "\"min\" would stand for two different units"
  expect "{VocabularyError.bad_spelling("cup 2")}"
    == "\"cup 2\" can't be a spelling, since it's empty or \"1\", or has a space at one end or "
      + "before a digit"

  expect "{TextError.unknown_unit("FT")}" == "\"FT\" isn't a known unit"
  expect "{TextError.malformed("1,500")}" == "an amount can't be read at \"1,500\""
  expect "{TextError.different_zeros}"
    == "a reading can't be given in units that have different zeros"
  expect "{TextError.two_systems("g")}" == "the part in g may be the same amount in another system"
  expect "{TextError.out_of_order("ft")}" == "ft has to be smaller than the unit before it"
}
