// Units that have a plural, such as "cups".
import quantities {
  Entry, Format, FormatError, Fraction, Notation, Prefix, Quantity, Reading, Style, TextError, Unit,
  Vocabulary, VocabularyError,
}
import ./text { show }
import ./units { kelvin, meter, milli, second }
import ./vocabulary { listing }

const cup = Unit.base("volume", "cup").with_plural("cups")
const tablespoon = cup.derive("tbsp", Fraction(1, 16))
const inch = Unit.base("length", "inch").with_plural("inches")
const foot = inch.derive("foot", Fraction(12)).with_plural("feet")
const gram = Unit.base("mass", "gram").with_plural("grams")

const degree =
  kelvin.derive("degree", Fraction(1), zero: Fraction.parse("273.15")).with_plural("degrees")

const kilo = Prefix { symbol: "kilo", factor: Fraction(1000) }

test "a plural replaces any earlier one, and leaves the rest of the unit alone" {
  unit = each(tablespoon, foot, degree)
  given = unit.with_plural("several").with_plural("many")
  expect given.plural == "many" and given == unit.with_plural("many") and given != unit
  expect (given.symbol, given.dimension, given.factor, given.zero)
    == (unit.symbol, unit.dimension, unit.factor, unit.zero)
}

test "a prefix goes before a plural as it does before a symbol" {
  expect gram.prefixed(kilo).plural == "kilograms" and tablespoon.prefixed(kilo).plural is none
  word = each("fluid ounces", "m3", "1/4 cups", "", "1")
  expect cup.with_plural(word).prefixed(kilo).plural == cup.named(word).prefixed(kilo).symbol
}

test "no other new unit has a plural" {
  for unit in [
    kelvin,
    Unit.one(),
    cup.derive("cup", Fraction(1)),
    cup.named("cup"),
    cup.mul(foot),
    cup.div(foot),
    foot.pow(1),
  ] {
    expect unit.plural is none
  }
}

test "a plural changes no conversion" {
  expect Quantity(Fraction(3), cup).amount_in(tablespoon) == Fraction(48)
  expect Reading(Fraction(20), degree).amount_in(kelvin) == Fraction.parse("293.15")
}

test "whatever is printed without a format uses the symbol" {
  expect "{foot}" == "foot" and "{cup.div(foot).mul(gram.pow(2))}" == "(cup/foot)·gram^2"
  expect "{Quantity(Fraction(3), cup)}" == "3 cup"
  expect "{Reading(Fraction(3), foot)}" == "a reading of 36 inch"
}

test "a number that's more than 0 and at most 1 gets the symbol, and any other the plural" {
  quarters = Format([cup], Style { step: Fraction(1, 4), notation: :fraction })
  expect ["3", "1", "1/2", "5/4", "0", "-1", "-3"].map(amount => show(quarters, amount, cup))
    == ["3 cups", "1 cup", "1/2 cup", "1 1/4 cups", "0 cups", "-1 cup", "-3 cups"]
}

test "the word goes by the number that's shown, and not by the amount before rounding" {
  tenths = Format([cup], Style { step: Fraction(1, 10) })
  expect ["0.04", "0.5", "1.04", "1.05"].map(amount => show(tenths, amount, cup))
    == ["0.0 cups", "0.5 cup", "1.0 cup", "1.1 cups"]

  tiny = Fraction(2).pow(-4095)
  finest = Format([cup], Style { step: tiny })
  expect finest.text(Quantity(Fraction(1).add(tiny), cup)).ends_with("5 cups")
  expect finest.text(Quantity(tiny, cup)).ends_with("5 cup")
}

test "each part has its own word" {
  expect ["71", "13", "23.6"].map(amount => show(Format([foot, inch]), amount, inch))
    == ["5 feet 11 inches", "1 foot 1 inch", "2 feet"]

  with_zeros = Format([foot, inch], Style { show_zeros: true })
  expect show(with_zeros, "24", inch) == "2 feet 0 inches"
  expect show(with_zeros, "1", inch) == "0 feet 1 inch"
  expect show(Format([cup, tablespoon]), "35", tablespoon) == "2 cups 3 tbsp"
}

test "a reading is worded as a quantity is" {
  format = Format([degree])
  expect ["293.15", "274.15", "273.15"].map(
    amount => format.reading_text(Reading(Fraction.parse(amount), kelvin))
  ) == ["20 degrees", "1 degree", "0 degrees"]
  expect show(format, "1", kelvin) == "1 degree"
}

test "of the units that are made from another, only a prefixed one is shown with a plural" {
  kilograms = Format([gram.prefixed(kilo)])
  expect show(kilograms, "2000", gram) == "2 kilograms"
  expect show(kilograms, "1000", gram) == "1 kilogram"
  expect show(Format([cup.named("c")]), "4", cup) == "4 c"
  expect show(Format([cup.derive("pint", Fraction(2))]), "4", cup) == "2 pint"
  expect show(Format([foot.pow(2)]), "3", foot.pow(2)) == "3 foot^2"
}

test "a plural is written after its number as a symbol would be" {
  scoop = cup.derive("1/4 cup", Fraction(1, 4)).with_plural("1/4 cups")
  expect show(Format([scoop]), "3/4", cup) == "3 (1/4 cups)"
  expect show(Format([cup.with_plural("cupfuls")]), "2", cup) == "2 cupfuls"

  // The symbol has no say in whether the plural is bare or in parentheses.
  words: List<Text> = ["cups", "½ pints", ".5 l", "1", ""]
  (symbol, plural, style) = (each(words), each(words), Style { gap: each("", " ", "_") })
  expect show(Format([cup.named(symbol).with_plural(plural)], style), "3", cup)
    == show(Format([cup.named(plural)], style), "3", cup)
}

test "a format's failures name the symbol" {
  expect Format([inch, foot]) fails FormatError.not_descending("foot")
  expect Format([foot, inch], Style { step: Fraction(5) }) fails FormatError.not_whole_steps("foot")
}

type Positive = u8 where it > 0

test "a display differs from one without plurals only in its words" (
  top: i8,
  bottom: Positive,
  per_inch: Positive,
  notation: Notation,
  rounding: Round,
  show_zeros: Bool,
) {
  style = Style { step: Fraction(1, per_inch), notation, rounding, show_zeros }
  (worded, plain) =
    (Format([foot, inch], style), Format([foot.named("foot"), inch.named("inch")], style))
  length = Quantity(Fraction(top, bottom), foot)
  expect worded.parts(length) == plain.parts(length)
  expect worded.text(length).replace("feet", "foot").replace("inches", "inch") == plain.text(length)
}

test "a vocabulary knows its units' plurals, and their prefixed units'" {
  vocabulary = Vocabulary([
    Entry { unit: foot, spellings: ["feet"] },
    Entry { unit: inch },
    Entry { unit: gram, prefixes: [kilo] },
  ])
  expect vocabulary.find("inches") == inch and vocabulary.find("kilograms") == gram.prefixed(kilo)
  expect vocabulary.parse_quantity("2 kilograms 5 grams") == Quantity(Fraction(2005), gram)

  // The word needn't agree with its number, and a failure names the symbol.
  expect vocabulary.parse_quantity("5 foot 1 inches") == Quantity(Fraction(61), inch)
  expect vocabulary.parse_quantity("2 inches 5 feet") fails TextError.out_of_order("foot")
}

test "a plural that a format shows reads back" {
  scoop = cup.derive("1/4 cup", Fraction(1, 4)).with_plural("1/4 cups")
  vocabulary = Vocabulary([
    Entry { unit: cup, prefixes: [kilo] },
    Entry { unit: scoop, prefixes: [kilo] },
    Entry { unit: tablespoon },
  ])
  format = Format([cup.prefixed(kilo), scoop.prefixed(kilo), cup, scoop, tablespoon])
  text = "2 kilocups 2 kilo(1/4 cups) 3 cups 3 (1/4 cups) 2 tbsp"
  expect show(format, "2503 7/8", cup) == text
  expect vocabulary.parse_quantity(text) == Quantity(Fraction.parse("2503 7/8"), cup)
}

test "a vocabulary never guesses a plural" {
  expect listing([cup.named("cup")]).parse_quantity("3 cups") fails TextError.unknown_unit("cups")
}

test "a vocabulary refuses a plural that stands for another unit too" {
  expect listing([cup, foot.with_plural("cups")]) fails VocabularyError.ambiguous("cups")
  expect Vocabulary([
    Entry { unit: meter.with_plural("ms") },
    Entry { unit: second, prefixes: [milli] },
  ]) fails VocabularyError.ambiguous("ms")
  expect Vocabulary([
    Entry { unit: foot.named("kilograms") },
    Entry { unit: gram, prefixes: [kilo] },
  ]) fails VocabularyError.ambiguous("kilograms")
  expect listing([foot.with_plural("foot"), cup, cup.named("c").with_plural("cups")]) succeeds
}

test "a vocabulary refuses a plural that could be misread" {
  plural = each("", "1", " cups", "cups ", "cups 2")
  expect listing([cup.with_plural(plural)]) fails VocabularyError.bad_spelling(plural)
}
