# quantities
A Stet package for arithmetic on quantities in dimensions and units that you declare. Amounts and
factors are exact fractions, a reading of 20 °C is kept apart from a rise of 20 °C, and amounts can
be shown in mixed units such as feet and inches, and read from text.

Add it to your project with `stet add PATH/TO/THIS/FOLDER lab/quantities`, and then:

```stet
import lab/quantities { Entry, Format, Fraction, Quantity, Reading, Style, Unit, Vocabulary }

const meter = Unit.base("length", "m")
const inch = meter.derive("in", Fraction.parse("0.0254"))
const foot = inch.derive("ft", Fraction(12))
const cup = Unit.base("volume", "cup").with_plural("cups")

const kelvin = Unit.base("temperature", "K")
const celsius = kelvin.derive("°C", Fraction(1), zero: Fraction.parse("273.15"))
const fahrenheit = celsius.derive("°F", Fraction(5, 9), zero: Fraction(-160, 9))

const vocabulary = Vocabulary([
  Entry { unit: foot, spellings: ["feet", "'"] },
  Entry { unit: inch, spellings: ["inches", "\""] },
  Entry { unit: celsius },
])

fn main() {
  height = Quantity(Fraction.parse("1.82"), meter)
  eighths = Style { step: Fraction(1, 8), notation: :fraction }
  Console.print("{height.amount_in(inch)}")  // 9100/127
  Console.print(Format([foot, inch], eighths).text(height))  // 5 ft 11 5/8 in
  Console.print(Format([foot, inch]).text(height))  // 6 ft
  Console.print(Format([cup]).text(Quantity(Fraction(3), cup)))  // 3 cups

  room = Reading(Fraction(20), celsius)
  rise = room.sub(Reading(Fraction(0), celsius))
  Console.print("{room.amount_in(fahrenheit)}")  // 68
  Console.print("{rise.amount_in(fahrenheit)}")  // 36
  Console.print("{room.add(rise).amount_in(celsius)}")  // 40

  _ = height.add(rise) catch e {
    Console.print("{e}")  // length (m) is incompatible with temperature (K)
  }

  Console.print("{vocabulary.parse_quantity("5 feet 11½ in").amount_in(inch)}")  // 143/2
  (sensed, rest) = vocabulary.parse_leading_reading("−40 °C probe 4")
  Console.print("{sensed.amount_in(fahrenheit)} at {rest}")  // -40 at probe 4
}
```

demo/ has a recipe scaler and a sensor logger. Run one with `stet run demo/recipe.stet`.

## What's in it
| Type | Make one with | It has |
|-|-|-|
| `Fraction` | `Fraction(5, 9)`, `from_big`, `from_float` of an F32 or F64, or `parse` of "0.3048", "1.6e-19", "5/9", "1 1/2" or "−2⅜" | `add sub mul div pow neg abs compare sign is_whole to_float` |
| `Unit` | `Unit.base(dimension_name, symbol)`, which declares a base dimension, or `Unit.one()` for plain numbers | `derive prefixed named with_plural mul div pow factor_to` |
| `Prefix` | `Prefix { symbol: "k", factor: Fraction(1000) }` | |
| `Dimension` | the `dimension` of a unit, quantity or reading | `mul div pow exponent is_scalar base_symbol` |
| `Quantity` | `Quantity(amount, unit)` | `amount_in add sub compare neg abs scale mul div pow` |
| `Reading` | `Reading(amount, unit)` | `amount_in compare`, `sub` of a reading, `add` of a quantity, `Reading.mean` |
| `Format` | `Format(units, style)`, with the largest unit first | `text reading_text`, and `parts reading_parts` for your own wording |
| `Vocabulary` | `Vocabulary(entries)`, each an `Entry { unit, spellings, prefixes }` | `find parse_quantity parse_reading parse_leading_quantity parse_leading_reading` |

- **Units.** In `parent.derive(symbol, factor, zero)`, the new unit is `factor` parents, and `zero`
  is what the parent reads when the new unit reads 0. Only readings use the zero. Give an irrational
  factor as an approximation, which is then treated as exact.
- **Plurals.** `unit.with_plural("cups")` gives a unit a plural, in place of any earlier one. The
  package never guesses one. A format writes a part's symbol if the number shown, without its sign,
  is more than 0 and at most 1, as in "1/2 cup" and "1.0 cup". Otherwise it writes the plural, as in
  "1 1/4 cups" and "0 cups", with the gap and parentheses that a symbol would get. Nothing else
  writes a plural. A prefix goes before it as before a symbol, so "kilo" and "grams" give
  "kilograms". A unit that's derived, renamed, or a product, quotient or power starts with none.
- **Letters** include every Unicode combining mark, such as a vowel sign or an accent, both when a
  symbol is built and when text is read. So "किलो" on "ग्राम" gives "किलोग्राम", with no parentheses.
  Spellings match character for character, so list a word in each encoding that you expect.
- **Readings.** Use a `Reading` for a point on a scale, and a `Quantity` for everything else. Code
  that adds two readings doesn't compile.
- **Floats.** `from_float` takes a float of either size, or any other type of number, as the decimal
  that it prints as, so 0.1 is 1/10.
- **Size.** A numerator or denominator can have 4,096 bits (`max_bits`, about 1,233 digits) in
  lowest terms. That also applies to an amount in base units, which is how it's kept. `from_big`
  reduces its arguments first, in a time that grows with the square of their length, so limit any
  that come from outside.
- **Long logs.** A million terms with short denominators are averaged or added up in a few seconds,
  even if their total has thousands of bits.
- **Style.** `step` is how much of the last unit to round to (1), `rounding` is any `Round`
  (`:half_up`), and `notation` is `:decimal` or `:fraction`. `show_zeros`, `gap` and `separator` set
  the layout. Each larger unit has to be a whole number of steps.
- **Failures** are `Incompatible`, `Overflow`, `DivisionByZero`, `NotANumber`, `FactorNotPositive`,
  `FormatError`, `VocabularyError` and `TextError`. `Fraction(n, 0)` panics as `n / 0` does, so use
  `div` for a divisor from outside.

## Reading text
- **A vocabulary** knows each unit by its symbol, any plural and any other `spellings`, and each of
  its prefixed units by its symbol and any plural. All of those count as spellings, and none has to
  agree with its number. Case matters, and a compound such as m/s^2 has to be listed. Making one
  fails with `:ambiguous` for a spelling that would stand for units that differ in dimension, factor
  or zero. It fails with `:bad_spelling` for one that's empty or "1", or has a space at either end or
  before a digit. In spellings and text, any run of white space counts as one space.
- **Text** is an optional sign, which covers every part, and then parts that are each a number and a
  spelling, as in `-5'11"` or "1 cup + 2 tbsp". One "+" or "," may stand between parts. They need one
  dimension and strictly descending units, but needn't be carried. A reading's units have to share a
  zero, which is applied once. A number by itself is a plain number.
- **An amount in two systems,** such as "8 oz, 225 g" or "6 feet 183 cm", fails with `:two_systems`.
  That's any part that's at least as large as one of the unit before it, unless that unit is a whole
  number of the part's own, as in "5 ft 14 in". So "1 lb 450 g" is still a sum, and so is "½ lb 225 g".
- **Numbers** are those of `Fraction.parse`, which include the fraction characters ¼ to ¾ and ⅐ to ⅞.
  The longest number is taken, and then the longest spelling that no letter directly follows. So a
  spelling that starts with a digit, a point or a fraction character goes in parentheses: "3 1/4 cup"
  is 13/4 cup, and "3 (1/4 cup)" is 3/4 cup.
- **The start of a line** is read by the `parse_leading_` calls, which also return the rest, unchanged
  but for leading spaces. The amount has to end at a space, a comma or the line's end. It can't end
  where only spaces, commas, "+" and dashes ("-", "−", "–" or "—") stand between it and a number. Nor
  can a number with no unit end before a slash ("/" or "⁄") or a superscript digit, after any spaces.
  Unless another part begins there, the line fails as it does when it's read whole. So "2 - 3 cups",
  `5' - 11" tall`, "1,500 g flour" and "1 / 2 cup" are refused.
- **Check the dimension** that you get from the start of a line, since words aren't understood.
  "2 to 3 cups" is 2, and the rest is "to 3 cups". An unlisted unit after the first number is just such
  a word. "5 m / s" and "9.81 m s⁻²" stop at m, unless "m / s" and "m s⁻²" are listed.
- **Failures** are `Incompatible`, `DivisionByZero`, `Overflow` and a `TextError`, which is
  `:unknown_unit`, `:malformed`, `:out_of_order`, `:two_systems` or `:different_zeros`. The first two
  of those quote the piece at fault, and the next two give the symbol of the part's unit.
- **Time** grows with the text's length, and at least with the square of its number of parts. A text
  can't have more parts than the vocabulary has units of one dimension. With numbers of the largest
  size, 100 parts take about 0.1 s, and 300 about 2 s.
- **A format's text reads back** as exactly the rounded amount, unless that overflows, if it has the
  default gap and separator and the vocabulary lists its units. So give a unit its plural before you
  list it.

## When you get an `Overflow`
A call overflows when its exact answer is over the limit. The answer is what would be kept: an
amount in base units, a unit's factor and zero, a dimension's exponents (which are Ints), or each
rounded part of a display. So 1e1232 m can be shown to two places, but a third of 1e1233 m can't,
since 333…3.33 has too large a numerator.

Only these calls can overflow when their answer would fit:
- `Reading.mean`, if the sum of the first few readings has a denominator over the limit. A large sum
  does no harm.
- `Format(units, style)`, if one step in base units is over the limit, or the number of steps in a
  unit before the last is.
- `Fraction.parse`, if a number in "a/b" or "a b/c" has more than 4,096 digits, not counting
  leading zeros.
- Reading text, if one of its numbers overflows when it's parsed alone, as in "1e1234 mm".

## What's proved
- Adding, subtracting, comparing, converting, averaging or showing fails with `Incompatible` exactly
  when the dimensions differ, and they differ exactly when one of their exponents does.
- Sums, differences, products, quotients, powers, means and conversions are exact, and have the
  right dimension.
- A base unit has factor 1 and zero 0. A derived or prefixed unit has exactly the factor and zero that
  its declaration gives, and a derived one has its symbol. A product, quotient or power of units has
  an exact factor, and zero 0.
- A unit that's given a plural has that one, and keeps its symbol, dimension, factor and zero. A
  prefixed unit has a plural exactly when its unit does, and no other new unit has one.
- `Overflow` is reported only as the section above says. For parsing a number, reading text and
  making a vocabulary, that's only tested.
- Quantities and readings compare by their amounts in base units. Two that were made in the same
  unit compare as their numbers do.
- If two readings have a difference, adding it back always succeeds and restores the reading.
- Converting a quantity or a reading through any chain of units gives what converting directly
  does, and the chain's factors multiply to the direct one, whenever no step is refused. A step can
  overflow where the direct conversion wouldn't.
- A format is accepted exactly when it has units of one dimension in descending order, its step is
  positive, each larger unit is a whole number of steps, and it doesn't overflow as described above.
  It shows a reading only if all of its units share a zero.
- A format's parts add up to the amount after one rounding. No part is as large as one of the unit
  before it, and zero is never negative.
- A format's text is those parts: the sign, and then each part's exact number and word, in order.
  A part is left out only if it's zero, as the style says. So it never reads 5 ft 12 in.
- A part's word is its unit's symbol if its number is more than 0 and at most 1, or if the unit has
  no plural. Otherwise it's the plural.
- A word that's empty or "1" isn't written. Any other that starts with a digit, a point or a fraction
  character gets parentheses, as in "3 (1/4 cup)". That doesn't prove that the text can't be misread,
  which depends on your gap, separator and words. If the cup's plural is empty, 2 cups and 1/2 tbsp
  are shown as "2 1/2 tbsp".
- In a vocabulary, `find` of a listed unit's symbol, plural or other spelling gives a unit of the same
  dimension, factor and zero. Finding a unit by one of its entry's `prefixes` is only tested.
- Once a text has been split into parts, they're accepted exactly when they have one dimension and
  descending units, which for a reading have to share a zero, and no part breaks the rule on two
  systems. Their sum is exact, with one sign for all of them, and overflows only if it's over the
  limit. The zero is applied once to a reading, and never to a quantity.
- Splitting a text always comes to an end.

The rest of reading text is only tested, partly against a slow model in tests/parse_model.tests. That
includes getting the right sign, numbers and units, handing them to the proved sum, and returning the
rest of a line. So it isn't proved that a format's text reads back, that no piece of a text is
dropped, or that no text panics.

The proofs take the claims of Stet's `big` and standard libraries as given, and are about calls that
return. A few internal assumptions, such as that a gcd is positive, are checked at run time, as is
the denominator in `Fraction(n, d)`. The compiler keeps readings and differences apart, and
test/from_a_program.sh checks that it refuses to mix them.

These are only tested too:
- parsing numbers, converting floats, and that `max_bits` is 4,096
- the default style, and whether the last part is a decimal or a fraction, and to how many places
- how prefixed and compound symbols, and prefixed plurals, are spelled
- which vocabularies are refused, and that `find` gives none for a spelling that isn't listed
- which `FormatError` or `TextError` you get, and what any failure holds and says
- how values print without a format
- how long a long log or a long text takes
