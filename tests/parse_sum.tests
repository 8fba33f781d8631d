// Which parts of a text may be added, and what they add up to. An amount that's given in two
// systems, as in "8 oz, 225 g", mustn't be added to itself.
import quantities {
  DivisionByZero, Entry, Fraction, Incompatible, Overflow, Quantity, Reading, TextError, Unit,
  Vocabulary,
}
import ./fixtures {
  Positive, celsius, centi, cup, fahrenheit, foot, gram, household, huge, inch, kelvin, kilo, known,
  listing, meter, ounce, pound, quantity_of, reading_of, tiny,
}

test "parts are added, and one sign covers them all" {
  expect known.parse_quantity("5 ft 11 5/8 in") == quantity_of("573/8", inch)
  expect known.parse_quantity(each("-5'11\"", "−5 ft 11 in", "-5 ft + 11 in"))
    == quantity_of("-71", inch)
  expect known.parse_quantity(each("5 ft 14 in", "+5ft14in", "5 ft,14 in"))
    == quantity_of("74", inch)
  expect known.parse_quantity(each("1 cup + 2 tbsp", "9 fl  oz")) == quantity_of("9/8", cup)
}

test "parts have one dimension, and descend" {
  expect known.parse_quantity("3 in 5 ft") fails TextError.out_of_order("ft")
  expect known.parse_quantity("1 cup 1 cup") fails TextError.out_of_order("cup")
  expect known.parse_quantity("1 m 1 in 1 ft") fails TextError.out_of_order("ft")
  expect known.parse_quantity(each("5 ft 3 g", "5 m 3 ft 0 g")) fails Incompatible {
    left: foot.dimension,
    right: gram.dimension,
  }
}

test "otherwise only the final amount can overflow" {
  expect known.parse_quantity("1e1230 km") == quantity_of("1e1233", meter)
  expect known.parse_quantity(
    each("1e1231 km", "1e-1230 in", "1.04e1233 m 1e1233 cm")
  ) fails Overflow {}
  expect known.parse_quantity("1e-1230 in 4.6e-1230 mm") == quantity_of("3e-1232", meter)
}

test "only a reading is moved by its unit's zero" {
  expect known.parse_reading("20 °C") == reading_of("68", fahrenheit)
  expect known.parse_quantity("20 °C") == quantity_of("36", fahrenheit)
  expect known.parse_reading("−40 °F") == reading_of("-40", celsius)
  expect known.parse_reading("2.5") == reading_of("5/2", Unit.one())
}

test "a reading's units share a zero, which is applied once" {
  expect known.parse_reading("-1 °C 500 m°C") == reading_of("271.65", kelvin)
  expect known.parse_quantity("1 °C 1 °F") == quantity_of("14/9", kelvin)
  expect known.parse_reading(
    each("1 °C 1 °F", "1 °C 0 °F 1 m°C", "1 K 1 m°C")
  ) fails TextError.different_zeros
  expect known.parse_reading("1 °C 1 mm") fails Incompatible { .. }
}

test "a reading overflows only if it's over the limit once its zero is applied" {
  steep = listing([kelvin.derive("u", Fraction(2), zero: huge.neg())])
  expect steep.parse_reading("{huge} u") == Reading(huge, kelvin)
  expect steep.parse_quantity("{huge} u") fails Overflow {}
  expect steep.parse_reading("-{huge} u") fails Overflow {}
}

test "the first fault from the left is reported, and a part's dimension before its order" {
  expect household.parse_quantity("3 in 5 ft 1/0 in") fails TextError.out_of_order("ft")
  expect household.parse_quantity("1/0 in 5 ft") fails DivisionByZero {}
  expect household.parse_quantity("1 in 1 lb") fails Incompatible {
    left: inch.dimension,
    right: pound.dimension,
  }
}

test "a reading's zeros are checked after its parts' order, and before its size" {
  expect household.parse_reading("1 °C 1 °F 1 K") fails TextError.out_of_order("K")
  expect household.parse_reading("1e1233 °C 1 °F") fails TextError.different_zeros
  expect household.parse_quantity("1e1233 °C 1 °F") fails Overflow {}
}

const both = Vocabulary([
  Entry { unit: meter, prefixes: [centi] },
  Entry { unit: gram, prefixes: [kilo] },
  Entry { unit: inch },
  Entry { unit: foot, spellings: ["feet"] },
  Entry { unit: ounce },
  Entry { unit: pound },
  Entry { unit: celsius },
  Entry { unit: fahrenheit },
])

test "a part in another system is refused if it's as large as the unit before it" {
  expect both.parse_leading_quantity("8 oz, 225 g butter") fails TextError.two_systems("g")
  expect both.parse_quantity(each("6 feet 183 cm", "-1 ft 30.48 cm")) fails TextError.two_systems(
    "cm"
  )
  expect both.parse_quantity("1 kg 1 oz 29 g") fails TextError.two_systems("g")
  expect both.parse_reading("20 °C 68 °F") fails TextError.two_systems("°F")
  expect both.parse_leading_reading("20 °C 68 °F indoors") fails TextError.two_systems("°F")
}

test "a part's order is checked first, and later faults after" {
  expect both.parse_quantity("225 g 8 oz") fails TextError.out_of_order("oz")
  expect both.parse_quantity("8 oz 225 g 1 lb") fails TextError.two_systems("g")
  expect both.parse_quantity("1e1233 m 1e1233 ft") fails TextError.two_systems("ft")
}

test "a smaller part is added, and so is one whose unit divides the one before it" {
  for (text, amount, unit) in [
    ("5 ft 14 in", "74", inch),
    ("1 lb 16 oz", "2", pound),
    ("1 kg 1500 g", "2500", gram),
    ("1 ft 30.47 cm", "0.6095", meter),
    ("1 lb 450 g", "903.59237", gram),
  ] {
    expect both.parse_quantity(text) == quantity_of(amount, unit)
  }
}

test "half of a unit is added to a part that's less than one of it, in any system" {
  expect household.parse_quantity("½ lb 225 g") == quantity_of("451.796185", gram)
}

test "the check doesn't overflow where the units' ratio would" {
  (large, whole, odd) =
    (meter.derive("L", huge), meter.derive("w", tiny), meter.derive("o", Fraction(3, 1024)))
  vocabulary = listing([large, whole, odd])
  expect large.factor_to(each(whole, odd)) fails Overflow {}
  expect vocabulary.parse_quantity("1 L {huge} w") == Quantity(huge.add(Fraction(1)), meter)
  expect vocabulary.parse_quantity("1 L 1024 o") == Quantity(huge.add(Fraction(3)), meter)
}

test "one or more of a unit is never added to its own conversion" (
  extra: u16,
  whole: Positive,
  above: Positive,
  below: Positive,
) {
  // This lies strictly between two whole numbers of ounces.
  large = ounce.derive("u", Fraction(whole).add(Fraction(above, Int(above) + below)))
  amount = Fraction(Int(extra) + 8, 8)
  converted = Quantity(amount, large).amount_in(ounce)
  vocabulary = listing([large, ounce])
  for text in [
    "{amount} u, {converted} oz",
    "-{amount} u {converted} oz",
    "{converted} oz {amount} u",
  ] {
    expect vocabulary.parse_quantity(text) fails _
    expect vocabulary.parse_reading(text) fails _
    expect vocabulary.parse_leading_quantity("{text} butter") fails _
    expect vocabulary.parse_leading_reading("{text} butter") fails _
  }
}
