// The text that a format shows: its sign, its numbers and which word each part gets.
import quantities { Format, Fraction, Notation, Quantity, Reading, Style, Unit }
import ./fixtures {
  Positive, celsius, cups, degrees, fahrenheit, feet, foot, grams, hour, household, inch, inches,
  kelvin, long_kilo, meter, minute, reading_of, second, show, tablespoon, tiny,
}

test "five feet twelve inches is six feet" {
  height = Format([foot, inch])
  expect show(height, "71.49", inch) == "5 ft 11 in" and show(height, "71.5", inch) == "6 ft"
  expect show(height, "1.82", meter) == "6 ft"
  tenths = Format([foot, inch], Style { step: Fraction(1, 10), show_zeros: true })
  expect show(tenths, "71.94", inch) == "5 ft 11.9 in"
    and show(tenths, "71.95", inch) == "6 ft 0.0 in"
}

test "one sign covers the whole amount, and zero has none" {
  height = Format([foot, inch])
  expect show(height, "-63", inch) == "-5 ft 3 in" and show(height, "-3", inch) == "-3 in"
  expect show(height, "-0.2", inch) == "0 in" and show(height, "0", inch) == "0 in"
}

test "parts that are zero are left out unless they're asked for" {
  expect show(Format([hour, minute, second]), "3605", second) == "1 h 5 s"
  clock = Format([hour, minute, second], Style { show_zeros: true, gap: "", separator: ", " })
  expect show(clock, "5", second) == "0h, 0min, 5s"
}

test "fractions are shown in lowest terms" {
  style = Style { step: Fraction(1, 16), notation: :fraction, gap: "" }
  tape = Format([foot.named("'"), inch.named("\"")], style)
  expect show(tape, "63.51", inch) == "5' 3 1/2\"" and show(tape, "0.19", inch) == "3/16\""
  expect show(tape, "3", inch) == "3\"" and show(tape, "11.97", inch) == "1'"
}

test "the step decides the number of places" {
  for (step, text) in [
    ("5", "10 m"),
    ("1", "12 m"),
    ("0.5", "12.0 m"),
    ("0.04", "12.04 m"),
    ("1/16", "12.0625 m"),
    ("0.001", "12.050 m"),
  ] {
    expect show(Format([meter], Style { step: Fraction.parse(step) }), "12.05", meter) == text
  }

  expect show(Format([meter], Style { step: Fraction(1, 3) }), "12.3", meter) == "12 1/3 m"
}

test "the notation and the step alone decide how the last part is written" {
  (twos, fives, threes) = (each(0..5), each(0..5), each(0, 1))
  step = Fraction(each(1, 7), 2.pow(twos) * 5.pow(fives) * 3.pow(threes))
  notation = each(Notation.all)
  places = if notation is :decimal and threes == 0 { max(twos, fives) } else { 0 }
  format = Format([Unit.one()], Style { step, notation })
  for count in 0..=30 {
    amount = step.mul(Fraction(count))
    text = format.text(Quantity(amount, Unit.one()))
    (_, digits) = text.cut('.')
    expect (digits else "").size == places and Fraction.parse(text) == amount
  }
}

test "the text agrees with a clock that's wound a tenth of a second at a time" {
  (show_zeros, sign) = (each(false, true), each(1, -1))
  format = Format([hour, minute, second], Style { step: Fraction(1, 10), show_zeros })
  var hours = 0, minutes = 58, tenths = 0
  for total in 34_800..37_300 {
    var pieces = List<Text>()
    if hours > 0 or show_zeros { pieces.push("{hours} h") }
    if minutes > 0 or show_zeros { pieces.push("{minutes} min") }
    if tenths > 0 or show_zeros { pieces.push("{tenths / 10}.{tenths % 10} s") }
    expected = "{if sign < 0 { "-" } else { "" }}{pieces.join(" ")}"

    // Half a step short, so that every carry comes from the rounding.
    expect format.text(Quantity(Fraction(sign * (total * 10 - 5), 100), second)) == expected

    tenths += 1
    if tenths == 600 {
      tenths = 0
      minutes += 1
    }

    if minutes == 60 {
      minutes = 0
      hours += 1
    }
  }
}

test "a reading and a rise are shown differently" {
  format = Format([fahrenheit], Style { step: Fraction(1, 10) })
  expect format.reading_text(Reading(Fraction(20), celsius)) == "68.0 °F"
  expect format.text(Quantity(Fraction(20), celsius)) == "36.0 °F"
  expect format.reading_text(Reading(Fraction(-18), celsius)) == "-0.4 °F"
}

test "a reading below absolute zero is accepted, and shown" {
  hundredths = Format([kelvin], Style { step: Fraction(1, 100) })
  expect hundredths.reading_text(household.parse_reading("-300 °C")) == "-26.85 K"
}

test "a power of a unit shows a reading from the base unit's zero" {
  expect Format([celsius.pow(1)]).reading_text(reading_of("20", celsius)) == "293 °C^1"
}

test "a sensor's 32-bit float is rounded from the decimal that it prints as" {
  sensed = Reading(Fraction.from_float(F32(21.55)), celsius)
  expect Format([celsius], Style { step: Fraction(1, 10) }).reading_text(sensed) == "21.6 °C"
}

test "the text says exactly what the parts do" (
  top: Int,
  bottom: Positive,
  per_inch: Positive,
  notation: Notation,
  show_zeros: Bool,
) {
  format = Format([foot, inch], Style {
    step: Fraction(1, per_inch),
    notation,
    show_zeros,
    gap: "_",
    separator: ";",
  })

  length = Quantity(Fraction(top, bottom), inch)
  (text, parts) = (format.text(length), format.parts(length))

  var amounts: List<Fraction> = [Fraction(0), Fraction(0)]
  for piece in text.trim_prefix("-").split(';') {
    (number, symbol) = piece.cut('_')
    amounts[if symbol == "ft" { 0 } else { 1 }] = Fraction.parse(number)
  }

  expect amounts == parts.amounts and text.starts_with("-") == parts.is_negative
}

test "the longest decimal is written in full" {
  text = Format([Unit.one()], Style { step: tiny }).text(Quantity(tiny, Unit.one()))
  expect text.size == 4097 and Fraction.parse(text) == tiny
}

test "a number that's more than 0 and at most 1 gets the symbol, and any other the plural" {
  quarters = Format([cups], Style { step: Fraction(1, 4), notation: :fraction })
  expect ["3", "1", "1/2", "5/4", "0", "-1", "-3"].map(amount => show(quarters, amount, cups))
    == ["3 cups", "1 cup", "1/2 cup", "1 1/4 cups", "0 cups", "-1 cup", "-3 cups"]
}

test "the word goes by the number that's shown, and not by the amount before rounding" {
  tenths = Format([cups], Style { step: Fraction(1, 10) })
  expect ["0.04", "0.5", "1.04", "1.05"].map(amount => show(tenths, amount, cups))
    == ["0.0 cups", "0.5 cup", "1.0 cup", "1.1 cups"]

  finest = Format([cups], Style { step: tiny })
  expect finest.text(Quantity(Fraction(1).add(tiny), cups)).ends_with("5 cups")
  expect finest.text(Quantity(tiny, cups)).ends_with("5 cup")
}

test "each part has its own word" {
  expect ["71", "13", "23.6"].map(amount => show(Format([feet, inches]), amount, inches))
    == ["5 feet 11 inches", "1 foot 1 inch", "2 feet"]

  with_zeros = Format([feet, inches], Style { show_zeros: true })
  expect show(with_zeros, "24", inches) == "2 feet 0 inches"
  expect show(with_zeros, "1", inches) == "0 feet 1 inch"
  expect show(Format([cups, tablespoon]), "35", tablespoon) == "2 cups 3 tbsp"
}

test "a plain number can have a plural" {
  items = Unit.one().with_plural("items")
  expect ["3", "1", "0"].map(amount => show(Format([items]), amount, items))
    == ["3 items", "1", "0 items"]
}

test "a reading is worded as a quantity is" {
  format = Format([degrees])
  expect ["293.15", "274.15", "273.15"].map(
    amount => format.reading_text(reading_of(amount, kelvin))
  ) == ["20 degrees", "1 degree", "0 degrees"]
  expect show(format, "1", kelvin) == "1 degree"
}

test "of the units that are made from another, only a prefixed one is shown with a plural" {
  kilograms = Format([grams.prefixed(long_kilo)])
  expect show(kilograms, "2000", grams) == "2 kilograms"
  expect show(kilograms, "1000", grams) == "1 kilogram"
  expect show(Format([cups.named("c")]), "4", cups) == "4 c"
  expect show(Format([cups.derive("pint", Fraction(2))]), "4", cups) == "2 pint"
  expect show(Format([feet.pow(2)]), "3", feet.pow(2)) == "3 foot^2"
}

test "a display differs from one without plurals only in its words" (
  top: i8,
  bottom: Positive,
  per_inch: Positive,
  notation: Notation,
  rounding: Round,
  show_zeros: Bool,
) {
  style = Style { step: Fraction(1, per_inch), notation, rounding, show_zeros }
  (worded, plain) =
    (Format([feet, inches], style), Format([feet.named("foot"), inches.named("inch")], style))
  length = Quantity(Fraction(top, bottom), feet)
  expect worded.parts(length) == plain.parts(length)
  expect worded.text(length).replace("feet", "foot").replace("inches", "inch") == plain.text(length)
}
