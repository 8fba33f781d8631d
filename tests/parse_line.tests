// Reading the start of a line, and where its amount may end.
import quantities { Fraction, Incompatible, Quantity, TextError, Unit }
import ./fixtures {
  celsius, cup, cups, foot, gram, hindi_gram, household, inch, kelvin, known, listing, meter,
  quantity_of, reading_of,
}

test "the start of a line is read, and the rest is given back" {
  for (line, quantity, rest) in [
    ("1½ cups plain flour", quantity_of("3/2", cup), "plain flour"),
    ("1 cup, sifted", quantity_of("1", cup), ", sifted"),
    ("1 cup + 2 tbsp + a pinch", quantity_of("9/8", cup), "+ a pinch"),
    (" 9 fl  oz\u{a0} whole\u{a0} milk \n", quantity_of("9/8", cup), "whole\u{a0} milk \n"),
    ("5 ft 11 in ", quantity_of("71", inch), ""),
    ("2 large eggs", quantity_of("2", Unit.one()), "large eggs"),
    ("2, beaten", quantity_of("2", Unit.one()), ", beaten"),
    ("2 to 3 cups", quantity_of("2", Unit.one()), "to 3 cups"),
    ("-2", quantity_of("-2", Unit.one()), ""),
  ] {
    expect known.parse_leading_quantity(line) == (quantity, rest)
  }

  expect known.parse_leading_reading("21.5 °C probe 4") == (reading_of("294.65", kelvin), "probe 4")
  expect known.parse_leading_reading("1 °C 1 °F probe") fails TextError.different_zeros
}

// This only compiles if the rests borrow from nothing but the line.
fn rests_of(line: Str) -> (Str, Str) {
  vocabulary = listing([celsius])
  (vocabulary.parse_leading_quantity(line).1, vocabulary.parse_leading_reading(line).1)
}

test "the rest of a line outlives the vocabulary" {
  expect rests_of("21.5 °C probe 4") == ("probe 4", "probe 4")
}

test "an amount ends at a space, a comma or the line's end" {
  expect known.parse_leading_quantity("2-3 cups") fails TextError.malformed("2-3")
  expect known.parse_leading_quantity("5 m/s wind") fails TextError.malformed("/s")
  expect known.parse_leading_quantity("1 cup+ sugar") fails TextError.malformed("sugar")
  expect known.parse_leading_quantity("2large eggs") fails TextError.unknown_unit("large")
  expect known.parse_leading_quantity("flour, 1 cup") fails TextError.malformed("flour,")
}

test "a number that comes next has to begin another part" {
  expect known.parse_leading_quantity("1,500 g flour") fails TextError.malformed("1,500")
  expect known.parse_leading_quantity(
    each("2 3 cups", "2 + 3 cups", "2 -3 cups")
  ) fails TextError.malformed("2")
  expect known.parse_leading_quantity(
    each("5 ft 11 tall", "5 ft, ½ tall", "5 ft + .5 tall")
  ) fails TextError.unknown_unit("tall")
  expect known.parse_leading_quantity("5 ft -3 in") fails TextError.malformed("-3")
  expect known.parse_leading_quantity("1 cup, 120 g") fails Incompatible { .. }
  expect known.parse_leading_reading("21.5 °C 4") fails TextError.malformed("4")
}

test "a dash or a slash doesn't cut an amount short" {
  for (line, piece) in [
    ("5' - 11\" tall", "-"),
    ("5' –11\" tall", "–11\""),
    ("5 ft + - 3 in", "-"),
    ("2 - 3 cups", "2"),
    ("1 / 2 cup", "1"),
  ] {
    expect known.parse_leading_quantity(line) fails TextError.malformed(piece)
  }

  expect known.parse_leading_reading("20 °C — 25 °C") fails TextError.malformed("—")
  expect known.parse_leading_quantity("1 ¹\u{2044}₂ cups") fails TextError.unknown_unit(
    "¹\u{2044}₂"
  )
  expect known.parse_leading_quantity("2 – 3 cups") fails TextError.unknown_unit("–")
}

test "a dash before a word ends an amount, as does a slash or a superscript after a unit" {
  for (line, quantity, rest) in [
    ("1 cup - sifted", quantity_of("1", cup), "- sifted"),
    ("250 g / 9 oz butter", quantity_of("250", gram), "/ 9 oz butter"),
    ("5 g ¹³C", quantity_of("5", gram), "¹³C"),
    ("5 ft + 3 in tall", quantity_of("63", inch), "tall"),
    ("5 m / s", quantity_of("5", meter), "/ s"),
    ("9.81 m s⁻²", quantity_of("9.81", meter), "s⁻²"),
  ] {
    expect known.parse_leading_quantity(line) == (quantity, rest)
  }

  expect known.parse_leading_reading("21.5 °C - probe 4")
    == (reading_of("294.65", kelvin), "- probe 4")
}

test "a raised fraction after a unit ends an amount, and so does a word between parts" {
  expect household.parse_leading_quantity("5 ft ¹\u{2044}₂ in")
    == (quantity_of("5", foot), "¹\u{2044}₂ in")
  expect household.parse_leading_quantity("1 cup plus 2 tbsp")
    == (quantity_of("1", cups), "plus 2 tbsp")
}

test "a listed spelling may have a slash or a superscript" {
  unit = meter.named(each("m / s", "m s⁻²", "/ s", "¹³C"))
  expect listing([foot.named("m"), unit]).parse_leading_quantity("5 {unit} at noon")
    == (quantity_of("5", unit), "at noon")
}

test "a spelling doesn't end before a vowel sign" {
  short = listing([hindi_gram.named("ग")])
  expect short.parse_leading_quantity("2 गाजर") == (Quantity(Fraction(2), Unit.one()), "गाजर")
  expect short.parse_quantity("2 गाजर") fails TextError.unknown_unit("गाजर")
  expect short.parse_leading_quantity("2 ग आटा") == (Quantity(Fraction(2), hindi_gram), "आटा")
}

// A line mustn't give back a piece of its amount as the rest. The tests below know nothing of where
// an amount may end. They build lines whose amount is known, and compare with reading that whole.

// These show the quantity and the reading, each with the rest of its line, or why it's refused.
fn read_whole(text: Str, rest: Str) -> (Text, Text) {
  (
    ("{(known.parse_quantity(text), rest)}") catch e { "{e}" },
    ("{(known.parse_reading(text), rest)}") catch e { "{e}" },
  )
}

fn read_line(line: Str) -> (Text, Text) {
  (
    ("{known.parse_leading_quantity(line)}") catch e { "{e}" },
    ("{known.parse_leading_reading(line)}") catch e { "{e}" },
  )
}

const amounts: List<Text> = ["2", "-1½", "5'", "1 m 2 ft", "20 °C"]
const punctuation: List<Text> = ["", " ", "\u{a0}", ",", "+", "-", "−", "–", "—"]

type Choices = List<u8> where it.size <= 20

fn joined(choices: Choices) -> Text {
  choices.map(choice => punctuation[Int(choice) % punctuation.size]).join("")
}

test "numbers with only punctuation between them are read together or refused" (choices: Choices) {
  for amount in amounts {
    for first in punctuation {
      for next in ["3", "11\"", ".5 in", "½ in", "5 m°C"] {
        line = amount + first + joined(choices) + next
        expect (line, read_line(line)) == (line, read_whole(line, ""))
      }
    }
  }
}

test "so is a plain number with the rest of its fraction or power" {
  next = each("/\u{2044}⁰¹²³⁴⁵⁶⁷⁸⁹".char_list())
  line = "{each("1", "-2.5", "1 1/2")}{each("", " ", "\u{a0}\t")}{next}{each("", " 2 cups")}"
  expect known.parse_leading_quantity(line) fails _
  expect read_line(line) == read_whole(line, "")
}

test "a word after the punctuation leaves the amount as it is" (choices: Choices) {
  for amount in amounts {
    for words in ["", "or 3 in", "(3 in)"] {
      rest = ",{joined(choices)}{words}"
      expect read_line(amount + rest) == read_whole(amount, rest)
      expect read_line("{amount} —{rest}") == read_whole(amount, "—{rest}")
    }
  }
}
