// Units that have a plural, such as "cups".
import quantities {
  Entry, Fraction, Prefix, Quantity, Reading, TextError, Unit, Vocabulary, VocabularyError,
}
import ./units { kelvin, meter, milli, second }
import ./vocabulary { listing }

const cup = Unit.base("volume", "cup").with_plural("cups")
const tablespoon = cup.derive("tbsp", Fraction(1, 16))
const inch = Unit.base("length", "inch").with_plural("inches")
const foot = inch.derive("foot", Fraction(12)).with_plural("feet")
const gram = Unit.base("mass", "gram").with_plural("grams")

const degree =
  kelvin.derive("degree", Fraction(1), zero: Fraction.parse("273.15")).with_plural("degrees")

const kilo = Prefix { symbol: "kilo", factor: Fraction(1000) }

test "a plural replaces any earlier one, and leaves the rest of the unit alone" {
  unit = each(tablespoon, foot, degree)
  given = unit.with_plural("several").with_plural("many")
  expect given.plural == "many" and given == unit.with_plural("many") and given != unit
  expect (given.symbol, given.dimension, given.factor, given.zero)
    == (unit.symbol, unit.dimension, unit.factor, unit.zero)
}

test "a prefix goes before a plural as it does before a symbol" {
  expect gram.prefixed(kilo).plural == "kilograms" and tablespoon.prefixed(kilo).plural is none
  word = each("fluid ounces", "m3", "1/4 cups", "", "1")
  expect cup.with_plural(word).prefixed(kilo).plural == cup.named(word).prefixed(kilo).symbol
}

test "no other new unit has a plural" {
  for unit in [
    kelvin,
    Unit.one(),
    cup.derive("cup", Fraction(1)),
    cup.named("cup"),
    cup.mul(foot),
    cup.div(foot),
    foot.pow(1),
  ] {
    expect unit.plural is none
  }
}

test "a plural changes no conversion" {
  expect Quantity(Fraction(3), cup).amount_in(tablespoon) == Fraction(48)
  expect Reading(Fraction(20), degree).amount_in(kelvin) == Fraction.parse("293.15")
}

test "whatever is printed without a format uses the symbol" {
  expect "{foot}" == "foot" and "{cup.div(foot).mul(gram.pow(2))}" == "(cup/foot)·gram^2"
  expect "{Quantity(Fraction(3), cup)}" == "3 cup"
  expect "{Reading(Fraction(3), foot)}" == "a reading of 36 inch"
}

test "a vocabulary knows its units' plurals, and their prefixed units'" {
  vocabulary = Vocabulary([
    Entry { unit: foot, spellings: ["feet"] },
    Entry { unit: inch },
    Entry { unit: gram, prefixes: [kilo] },
  ])
  expect vocabulary.find("inches") == inch and vocabulary.find("kilograms") == gram.prefixed(kilo)
  expect vocabulary.parse_quantity("2 kilograms 5 grams") == Quantity(Fraction(2005), gram)

  // The word needn't agree with its number, and a failure names the symbol.
  expect vocabulary.parse_quantity("5 foot 1 inches") == Quantity(Fraction(61), inch)
  expect vocabulary.parse_quantity("2 inches 5 feet") fails TextError.out_of_order("foot")
}

test "a vocabulary never guesses a plural" {
  expect listing([cup.named("cup")]).parse_quantity("3 cups") fails TextError.unknown_unit("cups")
}

test "a vocabulary refuses a plural that stands for another unit too" {
  expect listing([cup, foot.with_plural("cups")]) fails VocabularyError.ambiguous("cups")
  expect Vocabulary([
    Entry { unit: meter.with_plural("ms") },
    Entry { unit: second, prefixes: [milli] },
  ]) fails VocabularyError.ambiguous("ms")
  expect Vocabulary([
    Entry { unit: foot.named("kilograms") },
    Entry { unit: gram, prefixes: [kilo] },
  ]) fails VocabularyError.ambiguous("kilograms")
  expect listing([foot.with_plural("foot"), cup, cup.named("c").with_plural("cups")]) succeeds
}

test "a vocabulary refuses a plural that could be misread" {
  plural = each("", "1", " cups", "cups ", "cups 2")
  expect listing([cup.with_plural(plural)]) fails VocabularyError.bad_spelling(plural)
}
