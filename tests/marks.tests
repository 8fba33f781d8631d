// A vowel sign or a combining accent is part of its word.
import quantities { Fraction, Quantity, TextError, Unit }
import ./fixtures { hindi_gram, listing, meter }

test "a spelling doesn't end before a vowel sign" {
  short = listing([hindi_gram.named("ग")])
  expect short.parse_leading_quantity("2 गाजर") == (Quantity(Fraction(2), Unit.one()), "गाजर")
  expect short.parse_quantity("2 गाजर") fails TextError.unknown_unit("गाजर")
  expect short.parse_leading_quantity("2 ग आटा") == (Quantity(Fraction(2), hindi_gram), "आटा")
}

test "spellings match character for character" {
  (listed, other) = each(("mètre", "me\u{300}tre"), ("me\u{300}tre", "mètre"))
  vocabulary = listing([meter.named(listed)])
  expect vocabulary.parse_quantity("2 {listed}") == Quantity(Fraction(2), meter)
  expect vocabulary.parse_quantity("2 {other}") fails TextError.unknown_unit(other)
}
