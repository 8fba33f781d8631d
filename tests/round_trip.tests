// What a format shows has to read back as exactly the rounded amount, whatever its symbols and
// plurals are and whatever else the vocabulary lists.
import quantities {
  Entry, Format, Fraction, Notation, Overflow, Quantity, Reading, Style, Unit, Vocabulary,
}
import random
import ./fixtures {
  Positive, celsius, centi, cup, cups, foot, half_pint, inch, known, listing, long_kilo, meter,
  quantity_of, scoops, show, tablespoon, tiny,
}

test "a symbol in parentheses reads back" {
  milk = Quantity(Fraction(3), cup)
  expect Format([half_pint]).text(milk) == "3 (½ pint)"
  expect known.parse_quantity(Format([half_pint]).text(milk)) == milk
}

test "a plural that a format shows reads back" {
  vocabulary = Vocabulary([
    Entry { unit: cups, prefixes: [long_kilo] },
    Entry { unit: scoops, prefixes: [long_kilo] },
    Entry { unit: tablespoon },
  ])
  format = Format([cups.prefixed(long_kilo), scoops.prefixed(long_kilo), cups, scoops, tablespoon])
  text = "2 kilocups 2 kilo(1/4 cups) 3 cups 3 (1/4 cups) 2 tbsp"
  expect show(format, "2503 7/8", cups) == text
  expect vocabulary.parse_quantity(text) == quantity_of("2503 7/8", cups)
}

// These could run into a number, a separator or another symbol.
const fragments = "mme1203./½⅞()+,-−  \u{a0}\u{301}".char_list()

// Some of these extend the symbol or the plural of an earlier unit.
fn awkward_word(units: [Unit], edit rng: random.Rng) -> Text {
  earlier = units.map(unit => unit.symbol) + units.filter_map(unit => unit.plural)
  var word = if rng.below(2) == 0 { rng.choice(earlier) else "" } else { "" }
  for _ in 0..=rng.below(3) { word.push_char(fragments[rng.below(fragments.size)]) }
  if rng.below(8) == 0 { "({word})" } else { word }
}

// Adds a unit under an awkward symbol, and perhaps a plural, that the vocabulary accepts.
fn add_awkward(edit units: List<Unit>, unit: Unit, has_plural: Bool, edit rng: random.Rng) {
  loop {
    var awkward = unit.named(awkward_word(units, edit rng))
    if has_plural {
      awkward = awkward.with_plural(awkward_word(units + [awkward], edit rng))
    }

    _ = listing(units + [awkward]) catch _ { continue }
    units.push(awkward)
    return
  }
}

test "what a format shows reads back" (
  seed: Int,
  top: i32,
  per_unit: Positive,
  notation: Notation,
  rounding: Round,
  show_zeros: Bool,
) {
  uses_plurals = each(false, true)
  var rng = random.new(seed), units = List<Unit>()
  for size in [60, 12, 1, 7, 7, 7, 7, 7] {
    has_plural = uses_plurals and rng.below(4) > 0
    add_awkward(edit units, celsius.derive("u", Fraction(size, 3)), has_plural, edit rng)
  }

  vocabulary = listing(units)
  style = Style { step: Fraction(1, per_unit), notation, rounding, show_zeros }
  for shown in [units[..3], units[..1], units[1..3]] {
    format = Format(shown, style)
    quantity = Quantity(Fraction(top, 7), celsius)
    parts = format.parts(quantity)
    var sum = Fraction(0)
    for i, amount in parts.amounts { sum = sum.add(amount.mul(shown[i].factor)) }
    rounded = if parts.is_negative { sum.neg() } else { sum }

    text = format.text(quantity)
    expect vocabulary.parse_quantity(text) == Quantity(rounded, celsius)
    expect vocabulary.parse_leading_quantity(text) == (Quantity(rounded, celsius), "")
    expect vocabulary.parse_reading(format.reading_text(Reading(Fraction(top, 7), celsius)))
      == Reading(rounded, celsius)
  }
}

test "a display in two systems reads back" (hundredths: i16, show_zeros: Bool) {
  centimeter = meter.prefixed(centi)
  format = Format([meter, foot, inch, centimeter], Style { step: Fraction(1, 100), show_zeros })
  length = Quantity(Fraction(hundredths, 100), centimeter)
  expect known.parse_quantity(format.text(length)) == length
}

test "the longest numbers that a format writes read back" {
  longest = Quantity(Fraction(2).sub(tiny), meter)
  format = Format([meter], Style { step: tiny, notation: each(Notation.all) })
  expect known.parse_quantity(format.text(longest)) == longest
}

test "a display reads back even if one of its parts is over the limit in base units" {
  // So many feet have too large a numerator, and the inches make up a whole number of meters.
  far = Quantity(Fraction(127).mul(Fraction(10).pow(1230)), meter)
  format = Format([foot, inch])
  expect Quantity(format.parts(far).amounts[0], foot) fails Overflow {}
  expect known.parse_quantity(format.text(far)) == far
}

test "a display is refused if its rounded amount overflows" {
  text = Format([inch]).text(Quantity(Fraction(10).pow(1231), meter))
  expect known.parse_quantity(text) fails Overflow {}
}
