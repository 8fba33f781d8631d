// How symbols and plurals are written: with a prefix, in a compound and after a number.
import quantities { Entry, Format, Fraction, Prefix, Quantity, Reading, Style, Unit, Vocabulary }
import unicode
import ./fixtures {
  cups, feet, grams, hindi_gram, joule, kelvin, kilo, kilogram, listing, long_kilo, meter, scoop,
  scoops, second, show, tablespoon,
}

test "a compound symbol can be read only one way" {
  speed = meter.div(second)
  expect "{speed}" == "m/s" and "{speed.div(second)}" == "(m/s)/s"
  expect "{kilogram.mul(speed)}" == "kg·(m/s)" and "{kilogram.mul(meter.pow(2))}" == "kg·m^2"
  expect "{joule.div(kilogram.mul(kelvin))}" == "J/(kg·K)" and "{speed.pow(-2)}" == "(m/s)^-2"
  expect "{meter.pow(2).prefixed(kilo)}" == "k(m^2)" and "{meter.prefixed(kilo).pow(2)}" == "km^2"
  expect "{Unit.one().div(second)}" == "1/s"
}

test "a declared symbol stays in one piece, however it's spelled" {
  expect "{second.pow(-1).named("s⁻¹").prefixed(kilo)}" == "k(s⁻¹)"
  expect "{meter.pow(3).named("m3").prefixed(kilo)}" == "k(m3)"
  expect "{joule.div(kilogram.mul(kelvin).named("kg K"))}" == "J/(kg K)"
  expect "{meter.mul(second).named("m*s").pow(2)}" == "(m*s)^2"
}

test "a base unit's symbol stays in one piece when a quantity is printed" {
  speed = Unit.base("speed", "m/s")
  expect "{Quantity(Fraction(5), speed)}" == "5 m/s"
  expect "{Quantity(Fraction(5), speed.pow(2))}" == "5 (m/s)^2"
  expect "{Quantity(Fraction(5), meter.div(speed))}" == "5 m/(m/s)"
}

test "an empty symbol leaves no operator dangling" {
  count = Unit.base("count", "")
  expect "{count.pow(-1)}" == "1^-1" and "{meter.div(count)}" == "m/1"
}

test "a word needs no parentheses, in any script" {
  symbol = each("Ω", "µm", "米", "°C", "%", "€", "\"", "tCO₂")
  unit = meter.named(symbol)
  expect "{unit.prefixed(kilo).pow(2)}" == "k{symbol}^2"
  expect "{unit.mul(unit.pow(-1)).div(unit)}" == "{symbol}·{symbol}^-1/{symbol}"
}

test "a prefix goes before a plural as it does before a symbol" {
  expect grams.prefixed(long_kilo).plural == "kilograms"
    and tablespoon.prefixed(long_kilo).plural is none
  word = each("fluid ounces", "m3", "1/4 cups", "", "1")
  expect cups.with_plural(word).prefixed(long_kilo).plural
    == cups.named(word).prefixed(long_kilo).symbol
}

test "whatever is printed without a format uses the symbol" {
  expect "{feet}" == "foot" and "{cups.div(feet).mul(grams.pow(2))}" == "(cup/foot)·gram^2"
  expect "{Quantity(Fraction(3), cups)}" == "3 cup"
  expect "{Reading(Fraction(3), feet)}" == "a reading of 36 inch"
}

test "a plain number has no symbol" {
  expect show(Format([Unit.one()]), "7", Unit.one()) == "7"
  expect show(Format([Unit.one().derive("dozen", Fraction(12)), Unit.one()]), "27", Unit.one())
    == "2 dozen 3"
}

test "a symbol that starts with a digit doesn't run into its number" {
  per_second = Unit.one().div(second)
  expect show(Format([per_second], Style { gap: "" }), "5", per_second) == "5(1/s)"
  expect show(Format([scoop]), "3", scoop) == "3 (1/4 cup)"
}

test "nor does a base unit's, when a quantity is printed without a format" {
  expect "{Quantity(Fraction(3), Unit.base("time", "1/60 s"))}" == "3 (1/60 s)"
  expect "{Quantity(Fraction(3), Unit.base("count", each("1", "")))}" == "3"
}

test "nor does a symbol that starts with a fraction character" {
  symbol = "{each("¼½¾⅐⅑⅒⅓⅔⅕⅖⅗⅘⅙⅚⅛⅜⅝⅞".char_list())} pint"
  unit = Unit.base("volume", symbol)
  expect show(Format([unit]), "3", unit) == "3 ({symbol})"
  expect "{Quantity(Fraction(3), unit)}" == "3 ({symbol})"
}

test "a symbol that only looks like those needs no parentheses" {
  symbol = each("»", "¿", "⅏", "⅟", "pint½")
  expect show(Format([meter.named(symbol)]), "3", meter) == "3 {symbol}"
}

test "a plural is written after its number as a symbol would be" {
  expect show(Format([scoops]), "3/4", cups) == "3 (1/4 cups)"
  expect show(Format([cups.with_plural("cupfuls")]), "2", cups) == "2 cupfuls"

  // The symbol has no say in whether the plural is bare or in parentheses.
  words: List<Text> = ["cups", "½ pints", ".5 l", "1", ""]
  (symbol, plural, style) = (each(words), each(words), Style { gap: each("", " ", "_") })
  expect show(Format([cups.named(symbol).with_plural(plural)], style), "3", cups)
    == show(Format([cups.named(plural)], style), "3", cups)
}

test "a prefixed word with vowel signs is shown whole, and reads back" {
  prefix = Prefix { ..kilo, symbol: "किलो" }
  flour = Quantity(Fraction(2000), hindi_gram)
  expect Format([hindi_gram.prefixed(prefix)]).text(flour) == "2 किलोग्राम"
  vocabulary = Vocabulary([Entry { unit: hindi_gram, prefixes: [prefix] }])
  expect vocabulary.parse_quantity("2 किलोग्राम") == flour
  expect hindi_gram.pow(2).symbol == "ग्राम^2"
}

test "a prefix joins words in other scripts, however their accents are encoded" {
  (symbol, word) = each(("กิโล", "กรัม"), ("kilo", "mètre"), ("kilo", "me\u{300}tre"))
  expect meter.named(word).prefixed(Prefix { ..kilo, symbol }).symbol == symbol + word
}

// Shows all that's made of a word, as a symbol, as a plural and as text that starts with a
// spelling.
fn uses_of(word: Str) -> Text {
  unit = Unit.base(word, word).with_plural("{word}s")
  prefixed = unit.prefixed(kilo)
  compound = unit.mul(unit).div(unit.pow(4))
  (quantity, rest) = listing([meter]).parse_leading_quantity("2 {word}")
  "{prefixed} {prefixed.plural else ""} {compound} {compound.dimension} {quantity} {rest}"
}

test "every combining mark does what a letter does" {
  with_letter = uses_of("mX")
  ranges = unicode.category_ranges("M") else panic("it's a category")
  for at in 0..ranges.size by 2 {
    for code in ranges[at]..=ranges[at + 1] {
      mark = Char.of(u32(code)) else panic("it's assigned")
      expect uses_of("m{mark}") == with_letter.replace("X", "{mark}")
    }
  }
}
