// Units that have a plural, such as "cups".
import quantities {
  Entry, Format, FormatError, Fraction, Notation, Quantity, Reading, Style, TextError, Unit,
  Vocabulary, VocabularyError,
}
import ./fixtures {
  Positive, cups, degrees, feet, grams, inches, kelvin, listing, long_kilo, meter, milli,
  quantity_of, reading_of, scoops, second, show, tablespoon, tiny,
}

test "a plural replaces any earlier one, and leaves the rest of the unit alone" {
  unit = each(tablespoon, feet, degrees)
  given = unit.with_plural("several").with_plural("many")
  expect given.plural == "many" and given == unit.with_plural("many") and given != unit
  expect (given.symbol, given.dimension, given.factor, given.zero)
    == (unit.symbol, unit.dimension, unit.factor, unit.zero)
}

test "no other new unit has a plural" {
  for unit in [
    kelvin,
    Unit.one(),
    cups.derive("cup", Fraction(1)),
    cups.named("cup"),
    cups.mul(feet),
    cups.div(feet),
    feet.pow(1),
  ] {
    expect unit.plural is none
  }
}

test "a plural changes no conversion" {
  expect Quantity(Fraction(3), cups).amount_in(tablespoon) == Fraction(48)
  expect Reading(Fraction(20), degrees).amount_in(kelvin) == Fraction.parse("293.15")
}

test "a number that's more than 0 and at most 1 gets the symbol, and any other the plural" {
  quarters = Format([cups], Style { step: Fraction(1, 4), notation: :fraction })
  expect ["3", "1", "1/2", "5/4", "0", "-1", "-3"].map(amount => show(quarters, amount, cups))
    == ["3 cups", "1 cup", "1/2 cup", "1 1/4 cups", "0 cups", "-1 cup", "-3 cups"]
}

test "the word goes by the number that's shown, and not by the amount before rounding" {
  tenths = Format([cups], Style { step: Fraction(1, 10) })
  expect ["0.04", "0.5", "1.04", "1.05"].map(amount => show(tenths, amount, cups))
    == ["0.0 cups", "0.5 cup", "1.0 cup", "1.1 cups"]

  finest = Format([cups], Style { step: tiny })
  expect finest.text(Quantity(Fraction(1).add(tiny), cups)).ends_with("5 cups")
  expect finest.text(Quantity(tiny, cups)).ends_with("5 cup")
}

test "each part has its own word" {
  expect ["71", "13", "23.6"].map(amount => show(Format([feet, inches]), amount, inches))
    == ["5 feet 11 inches", "1 foot 1 inch", "2 feet"]

  with_zeros = Format([feet, inches], Style { show_zeros: true })
  expect show(with_zeros, "24", inches) == "2 feet 0 inches"
  expect show(with_zeros, "1", inches) == "0 feet 1 inch"
  expect show(Format([cups, tablespoon]), "35", tablespoon) == "2 cups 3 tbsp"
}

test "a reading is worded as a quantity is" {
  format = Format([degrees])
  expect ["293.15", "274.15", "273.15"].map(
    amount => format.reading_text(reading_of(amount, kelvin))
  ) == ["20 degrees", "1 degree", "0 degrees"]
  expect show(format, "1", kelvin) == "1 degree"
}

test "of the units that are made from another, only a prefixed one is shown with a plural" {
  kilograms = Format([grams.prefixed(long_kilo)])
  expect show(kilograms, "2000", grams) == "2 kilograms"
  expect show(kilograms, "1000", grams) == "1 kilogram"
  expect show(Format([cups.named("c")]), "4", cups) == "4 c"
  expect show(Format([cups.derive("pint", Fraction(2))]), "4", cups) == "2 pint"
  expect show(Format([feet.pow(2)]), "3", feet.pow(2)) == "3 foot^2"
}

test "a format's failures name the symbol" {
  expect Format([inches, feet]) fails FormatError.not_descending("foot")
  expect Format([feet, inches], Style { step: Fraction(5) }) fails FormatError.not_whole_steps(
    "foot"
  )
}

test "a display differs from one without plurals only in its words" (
  top: i8,
  bottom: Positive,
  per_inch: Positive,
  notation: Notation,
  rounding: Round,
  show_zeros: Bool,
) {
  style = Style { step: Fraction(1, per_inch), notation, rounding, show_zeros }
  (worded, plain) =
    (Format([feet, inches], style), Format([feet.named("foot"), inches.named("inch")], style))
  length = Quantity(Fraction(top, bottom), feet)
  expect worded.parts(length) == plain.parts(length)
  expect worded.text(length).replace("feet", "foot").replace("inches", "inch") == plain.text(length)
}

test "a vocabulary knows its units' plurals, and their prefixed units'" {
  vocabulary = Vocabulary([
    Entry { unit: feet, spellings: ["feet"] },
    Entry { unit: inches },
    Entry { unit: grams, prefixes: [long_kilo] },
  ])
  expect vocabulary.find("inches") == inches
    and vocabulary.find("kilograms") == grams.prefixed(long_kilo)
  expect vocabulary.parse_quantity("2 kilograms 5 grams") == Quantity(Fraction(2005), grams)

  // The word needn't agree with its number, and a failure names the symbol.
  expect vocabulary.parse_quantity("5 foot 1 inches") == Quantity(Fraction(61), inches)
  expect vocabulary.parse_quantity("2 inches 5 feet") fails TextError.out_of_order("foot")
}

test "a plural that a format shows reads back" {
  vocabulary = Vocabulary([
    Entry { unit: cups, prefixes: [long_kilo] },
    Entry { unit: scoops, prefixes: [long_kilo] },
    Entry { unit: tablespoon },
  ])
  format = Format([cups.prefixed(long_kilo), scoops.prefixed(long_kilo), cups, scoops, tablespoon])
  text = "2 kilocups 2 kilo(1/4 cups) 3 cups 3 (1/4 cups) 2 tbsp"
  expect show(format, "2503 7/8", cups) == text
  expect vocabulary.parse_quantity(text) == quantity_of("2503 7/8", cups)
}

test "a vocabulary never guesses a plural" {
  expect listing([cups.named("cup")]).parse_quantity("3 cups") fails TextError.unknown_unit("cups")
}

test "a vocabulary refuses a plural that stands for another unit too" {
  expect listing([cups, feet.with_plural("cups")]) fails VocabularyError.ambiguous("cups")
  expect Vocabulary([
    Entry { unit: meter.with_plural("ms") },
    Entry { unit: second, prefixes: [milli] },
  ]) fails VocabularyError.ambiguous("ms")
  expect Vocabulary([
    Entry { unit: feet.named("kilograms") },
    Entry { unit: grams, prefixes: [long_kilo] },
  ]) fails VocabularyError.ambiguous("kilograms")
  expect listing([feet.with_plural("foot"), cups, cups.named("c").with_plural("cups")]) succeeds
}

test "a vocabulary refuses a plural that could be misread" {
  plural = each("", "1", " cups", "cups ", "cups 2")
  expect listing([cups.with_plural(plural)]) fails VocabularyError.bad_spelling(plural)
}
