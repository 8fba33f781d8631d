// A vowel sign or a combining accent is part of its word.
import quantities { Entry, Format, Fraction, Prefix, Quantity, TextError, Unit, Vocabulary }
import unicode
import ./fixtures { kilo, listing, meter }

const gram = Unit.base("mass", "ग्राम")

test "a prefixed word with vowel signs is shown whole, and reads back" {
  prefix = Prefix { ..kilo, symbol: "किलो" }
  flour = Quantity(Fraction(2000), gram)
  expect Format([gram.prefixed(prefix)]).text(flour) == "2 किलोग्राम"
  vocabulary = Vocabulary([Entry { unit: gram, prefixes: [prefix] }])
  expect vocabulary.parse_quantity("2 किलोग्राम") == flour
  expect gram.pow(2).symbol == "ग्राम^2"
}

test "a prefix joins words in other scripts, however their accents are encoded" {
  (symbol, word) = each(("กิโล", "กรัม"), ("kilo", "mètre"), ("kilo", "me\u{300}tre"))
  expect meter.named(word).prefixed(Prefix { ..kilo, symbol }).symbol == symbol + word
}

test "a spelling doesn't end before a vowel sign" {
  short = listing([gram.named("ग")])
  expect short.parse_leading_quantity("2 गाजर") == (Quantity(Fraction(2), Unit.one()), "गाजर")
  expect short.parse_quantity("2 गाजर") fails TextError.unknown_unit("गाजर")
  expect short.parse_leading_quantity("2 ग आटा") == (Quantity(Fraction(2), gram), "आटा")
}

test "spellings match character for character" {
  (listed, other) = each(("mètre", "me\u{300}tre"), ("me\u{300}tre", "mètre"))
  vocabulary = listing([meter.named(listed)])
  expect vocabulary.parse_quantity("2 {listed}") == Quantity(Fraction(2), meter)
  expect vocabulary.parse_quantity("2 {other}") fails TextError.unknown_unit(other)
}

// Shows all that's made of a word, as a symbol, as a plural and as text that starts with a
// spelling.
fn uses_of(word: Str) -> Text {
  unit = Unit.base(word, word).with_plural("{word}s")
  prefixed = unit.prefixed(kilo)
  compound = unit.mul(unit).div(unit.pow(4))
  (quantity, rest) = listing([meter]).parse_leading_quantity("2 {word}")
  "{prefixed} {prefixed.plural else ""} {compound} {compound.dimension} {quantity} {rest}"
}

test "every combining mark does what a letter does" {
  with_letter = uses_of("mX")
  ranges = unicode.category_ranges("M") else panic("it's a category")
  for at in 0..ranges.size by 2 {
    for code in ranges[at]..=ranges[at + 1] {
      mark = Char.of(u32(code)) else panic("it's assigned")
      expect uses_of("m{mark}") == with_letter.replace("X", "{mark}")
    }
  }
}
