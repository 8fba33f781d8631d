// How a vocabulary is made, and what it finds.
import quantities {
  Entry, FactorNotPositive, Fraction, Overflow, Prefix, Quantity, TextError, Vocabulary,
  VocabularyError,
}
import ./fixtures {
  celsius, cup, cups, feet, foot, grams, huge, inch, inches, kelvin, kilo, known, listing, liter,
  long_kilo, meter, milli, minute, scoop, second,
}

test "a unit is looked up by its symbol, another spelling or a prefixed symbol" {
  expect known.find("cup") == cup and known.find("cups") == cup and known.find("1/4 cup") == scoop
  expect known.find("km") == meter.derive("km", Fraction(1000))
  expect known.find("m°C")?.zero == celsius.zero
  expect known.find(each("Km", "FT", "kg", "m/s", "", " m", "m ", "floz", "(1/4 cup)")) is none
}

test "a prefix doesn't apply to a unit's other spellings" {
  vocabulary = Vocabulary([Entry { unit: meter, spellings: ["meter"], prefixes: [kilo] }])
  expect vocabulary.find("km") is not none and vocabulary.find("kmeter") is none
}

test "any run of white space in a spelling is one space" {
  spaces: List<Text> = [" ", "  ", "\t", "\u{a0}", "\u{202f} \n"]
  fluid_ounce = cup.named("fl{each(spaces)}oz")
  expect listing([fluid_ounce]).find("fl{each(spaces)}oz") == fluid_ounce
  expect listing([fluid_ounce, liter.named("fl oz")]) fails VocabularyError.ambiguous("fl oz")
}

test "a spelling can't stand for units that differ" {
  expect Vocabulary([
    Entry { unit: minute },
    Entry { unit: inch, prefixes: [milli] },
  ]) fails VocabularyError.ambiguous("min")
  expect Vocabulary([
    Entry { unit: inch },
    Entry { unit: foot, spellings: ["in"] },
  ]) fails VocabularyError.ambiguous("in")

  // Each of these differs from a kelvin in just one way.
  other = each(second, kelvin.prefixed(kilo), celsius)
  expect listing([kelvin, other.named("K")]) fails VocabularyError.ambiguous("K")
}

test "nor can two spellings that are written alike after a number" {
  bracketed = liter.named("(1/4 cup)")
  expect listing([scoop, bracketed]) fails VocabularyError.ambiguous("(1/4 cup)")
  expect listing([bracketed, scoop]) fails VocabularyError.ambiguous("1/4 cup")
  expect listing([scoop, liter.named("1/4 cup")]) fails VocabularyError.ambiguous("1/4 cup")
  expect listing([scoop, scoop.named("(1/4 cup)"), cup, liter.named("(cup)")]) succeeds
}

test "equal units can share a spelling" {
  expect listing([foot, foot]).find("ft") == foot
  same = meter.derive("foot", Fraction.parse("0.3048"))
  expect Vocabulary([Entry { unit: foot }, Entry { unit: same, spellings: ["ft"] }]).find("ft")
    == foot
}

test "a spelling that could be misread is refused" {
  spelling = each("", "1", " ", " cup", "cup ", "cup\u{a0}", "cup 2", "cup\t 2x", "1 1/2 cup")
  expect listing([cup.named(spelling)]) fails VocabularyError.bad_spelling(spelling)
  expect Vocabulary([
    Entry { unit: cup, spellings: [spelling] },
  ]) fails VocabularyError.bad_spelling(spelling)
}

test "a prefixed unit is checked like any other" {
  expect Vocabulary([
    Entry { unit: meter, prefixes: [Prefix { ..kilo, symbol: " k" }] },
  ]) fails VocabularyError.bad_spelling(" km")
  expect Vocabulary([
    Entry { unit: meter, prefixes: [Prefix { ..kilo, factor: Fraction(0) }] },
  ]) fails FactorNotPositive { symbol: "km", .. }
  expect Vocabulary([Entry { unit: meter.derive("x", huge), prefixes: [kilo] }]) fails Overflow {}
}

test "a vocabulary knows its units' plurals, and their prefixed units'" {
  vocabulary = Vocabulary([
    Entry { unit: feet, spellings: ["feet"] },
    Entry { unit: inches },
    Entry { unit: grams, prefixes: [long_kilo] },
  ])
  expect vocabulary.find("inches") == inches
    and vocabulary.find("kilograms") == grams.prefixed(long_kilo)
  expect vocabulary.parse_quantity("2 kilograms 5 grams") == Quantity(Fraction(2005), grams)

  // The word needn't agree with its number, and a failure names the symbol.
  expect vocabulary.parse_quantity("5 foot 1 inches") == Quantity(Fraction(61), inches)
  expect vocabulary.parse_quantity("2 inches 5 feet") fails TextError.out_of_order("foot")
}

test "a vocabulary never guesses a plural" {
  expect listing([cups.named("cup")]).parse_quantity("3 cups") fails TextError.unknown_unit("cups")
}

test "a vocabulary refuses a plural that stands for another unit too" {
  expect listing([cups, feet.with_plural("cups")]) fails VocabularyError.ambiguous("cups")
  expect Vocabulary([
    Entry { unit: meter.with_plural("ms") },
    Entry { unit: second, prefixes: [milli] },
  ]) fails VocabularyError.ambiguous("ms")
  expect Vocabulary([
    Entry { unit: feet.named("kilograms") },
    Entry { unit: grams, prefixes: [long_kilo] },
  ]) fails VocabularyError.ambiguous("kilograms")
  expect listing([feet.with_plural("foot"), cups, cups.named("c").with_plural("cups")]) succeeds
}

test "a vocabulary refuses a plural that could be misread" {
  plural = each("", "1", " cups", "cups ", "cups 2")
  expect listing([cups.with_plural(plural)]) fails VocabularyError.bad_spelling(plural)
}
