// Reading a whole text as an amount.
import quantities { DivisionByZero, Fraction, Overflow, Quantity, TextError, Unit }
import ./fixtures { cup, foot, household, inch, known, listing, meter, quantity_of }

test "a number by itself is a plain number" {
  expect known.parse_quantity(each("2.5", " 2 1/2 ", "+2½")) == quantity_of("5/2", Unit.one())
  expect listing([]).parse_quantity("−1e3") == quantity_of("-1000", Unit.one())
}

test "any run of white space is one space" {
  space = each(" ", "\t", "\u{a0}", "\u{202f}\r\n ")
  expect known.parse_quantity(" 1 1/2 cup , 1 ½ fl oz ".replace(" ", space))
    == quantity_of("27/16", cup)
}

test "a mixed number's fraction needn't be less than 1" {
  expect Fraction.parse("1 3/2") == Fraction(5, 2)
  expect household.parse_quantity("-5 ft 1 3/2 in") == quantity_of("-125/2", inch)
}

test "the longest number is taken" {
  expect known.parse_quantity(each("1e3mm", "1.m", ".1E+1 m", "100e-2m")) == quantity_of("1", meter)
  expect known.parse_quantity(each("1½ cups", "1 ½ cup")) == quantity_of("3/2", cup)
  expect known.parse_quantity("3 1/4 cup") == quantity_of("13/4", cup)
  expect known.parse_quantity("3 (1/4 cup)") == quantity_of("3/4", cup)
  expect known.parse_quantity("3 (½ pint)") == quantity_of("3", cup)

  odd = listing([meter.named("e"), foot.named("e3")])
  expect odd.parse_quantity("2e") == quantity_of("2", meter)
    and odd.parse_quantity("2 e3") == quantity_of("2", foot)
  expect odd.parse_quantity("2e3") == quantity_of("2000", Unit.one())
}

test "then the longest spelling that no letter follows, without going back" {
  vocabulary = listing([meter, meter.pow(2), foot.named("m x"), inch])
  expect vocabulary.parse_quantity("2 m^2") == quantity_of("2", meter.pow(2))
  expect vocabulary.parse_quantity("2 m x") == quantity_of("2", foot)
  expect vocabulary.parse_quantity("2 m xé") fails TextError.malformed("xé")
  expect listing([meter, foot.named("m2"), inch])
    .parse_quantity("1 m2 in") fails TextError.malformed("in")
}

test "spellings match character for character" {
  (listed, other) = each(("mètre", "me\u{300}tre"), ("me\u{300}tre", "mètre"))
  vocabulary = listing([meter.named(listed)])
  expect vocabulary.parse_quantity("2 {listed}") == Quantity(Fraction(2), meter)
  expect vocabulary.parse_quantity("2 {other}") fails TextError.unknown_unit(other)
}

test "an unknown unit is quoted" {
  for (text, piece) in [
    ("5 meters", "meters"),
    ("5 FT", "FT"),
    ("5 mé", "mé"),
    ("5 ft 3 inches, or so", "inches"),
    ("5kg/m3 +", "kg/m3"),
    ("5 %", "%"),
    ("3 (1/3 cup) + 1 tbsp", "(1/3 cup)"),
    ("3 (cup)", "(cup)"),
    ("3 ½ pint", "pint"),
    ("1e−3 m", "e−3"),
  ] {
    expect known.parse_quantity(text) fails TextError.unknown_unit(piece)
  }
}

test "malformed text is quoted" {
  for (text, piece) in [
    ("", ""),
    (" ", ""),
    ("ft", "ft"),
    ("- 5 ft", "-"),
    ("--5 ft", "-5"),
    ("5 ft 11", "11"),
    ("5 ft 11 5/8 ", "11 5/8"),
    ("5 ft -3 in", "-3"),
    ("5 ft + +3 in", "+3"),
    ("5 ft,", ","),
    ("5 ft, + 3 in", "+"),
    ("5 ft tall", "tall"),
    ("5 m/s", "/s"),
    ("1,500 g", "1,500"),
    ("2-3 cups", "2-3"),
    ("2 3 cups", "2"),
    ("1.5½ cup", "1.5½"),
    ("1.5 1/4 cup", "1.5"),
    ("1/ cup", "1/"),
  ] {
    expect known.parse_quantity(text) fails TextError.malformed(piece)
  }
}

test "a number fails as it does alone" {
  expect known.parse_quantity(each("1/0 cup", "1 cup 1 1/0 tbsp", "0/0")) fails DivisionByZero {}
  expect known.parse_quantity("1e1234 mm") fails Overflow {}
}
