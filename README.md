# quantities
This is a Stet package for measurements in units that you declare, such as a recipe's cups or a
sensor's degrees. It reads them from text, does exact arithmetic on them, and shows them in mixed
units such as feet and inches. It refuses to add a length to a weight, and it keeps a reading of
20 °C apart from a rise of 20 °C.

## Read, scale and show an amount
Add the package to your project with `stet add PATH/TO/THIS/FOLDER lab/quantities`. Save this program
as src/main.stet, and run `stet run src/main.stet`. What each line prints is written beside it.

```stet
import lab/quantities { Entry, Format, Fraction, Style, Unit, Vocabulary }

// Declare a base unit, and derive the others from it.
const milliliter = Unit.base("volume", "ml")
const cup = milliliter.derive("cup", Fraction(240)).with_plural("cups")
const tablespoon = cup.derive("tbsp", Fraction(1, 16))

// A vocabulary lists the units that text may use.
const kitchen = Vocabulary([Entry { unit: cup }, Entry { unit: tablespoon }])

fn main() {
  milk = kitchen.parse_quantity("1 cup + 3 tbsp")
  scaled = milk.scale(Fraction(5, 2))
  Console.print("{scaled.amount_in(milliliter)}")  // 1425/2

  // A format rounds to a step of its last unit, which is 1 by default.
  halves = Style { step: Fraction(1, 2), notation: :fraction }
  Console.print(Format([cup, tablespoon], halves).text(scaled))  // 2 cups 15 1/2 tbsp
  Console.print(Format([cup, tablespoon]).text(scaled))  // 3 cups

  (flour, rest) = kitchen.parse_leading_quantity("1½ cups plain flour")
  Console.print("{Format([milliliter]).text(flour)} of {rest}")  // 360 ml of plain flour
}
```

Use a `Reading` for a point on a scale, and a `Quantity` for everything else. Subtracting two
readings gives a quantity, and code that adds them doesn't compile.

```stet
import lab/quantities { Entry, Fraction, Reading, Unit, Vocabulary }

// `zero` is what the parent unit reads when the new one reads 0.
const kelvin = Unit.base("temperature", "K")
const celsius = kelvin.derive("°C", Fraction(1), zero: Fraction.parse("273.15"))
const fahrenheit = celsius.derive("°F", Fraction(5, 9), zero: Fraction(-160, 9))

fn main() {
  (room, probe) = Vocabulary([Entry { unit: celsius }]).parse_leading_reading("20 °C probe 4")
  rise = room.sub(Reading(Fraction(0), celsius))
  Console.print("{room.amount_in(fahrenheit)} at {probe}")  // 68 at probe 4
  Console.print("{rise.amount_in(fahrenheit)}")  // 36
  Console.print("{room.add(rise).amount_in(celsius)}")  // 40

  _ = rise.amount_in(Unit.base("length", "m")) catch e {
    Console.print("{e}")  // temperature (K) is incompatible with length (m)
  }
}
```

demo/ has a recipe scaler and a sensor logger. Try `stet run demo/recipe.stet`.

## What's in it
| Type | Make one with | It has |
|-|-|-|
| `Fraction` | `Fraction(5, 9)`, `from_big`, `from_float`, or `parse` of "0.3048", "1.6e-19", "5/9", "1 1/2" or "−2⅜" | `add sub mul div pow neg abs compare sign is_whole to_float` |
| `Unit` | `Unit.base(dimension_name, symbol)`, or `Unit.one()` for plain numbers | `derive prefixed named with_plural mul div pow factor_to` |
| `Prefix` | `Prefix { symbol: "k", factor: Fraction(1000) }` | |
| `Dimension` | the `dimension` of a unit, quantity or reading | `mul div pow exponent is_scalar base_symbol` |
| `Quantity` | `Quantity(amount, unit)` | `amount_in add sub compare neg abs scale mul div pow` |
| `Reading` | `Reading(amount, unit)` | `amount_in compare sub add`, and `Reading.mean` |
| `Format` | `Format(units, style)`, with the largest unit first | `text reading_text`, and `parts reading_parts` for your own wording |
| `Style` | `Style {}`, which rounds half up, writes decimals and single spaces, and hides zero parts | `step rounding notation show_zeros gap separator` |
| `Vocabulary` | `Vocabulary(entries)`, each an `Entry { unit, spellings, prefixes }` | `find parse_quantity parse_reading parse_leading_quantity parse_leading_reading` |

The failures are `Incompatible`, `Overflow`, `DivisionByZero`, `NotANumber`, `FactorNotPositive`,
`FormatError`, `VocabularyError` and `TextError`.

## What's proved and what's only tested
These rules are proved for every input:
- Adding, subtracting, comparing, converting, averaging or showing fails with `Incompatible` exactly
  when the dimensions differ.
- Arithmetic, means, comparisons and conversions are exact, and answers have the right dimension.
  Those calls and formats overflow only as the limits below say.
- A unit has exactly the factor and zero that its declaration gives, and a plural changes neither.
- If two readings have a difference, adding it back succeeds and restores the reading.
- Converting through a chain of units gives what converting directly does, unless a step is refused.
- A format is accepted exactly when it has units of one dimension in descending order, its step is
  positive, each larger unit is a whole number of steps, and it doesn't overflow. It shows a reading
  only if its units share a zero.
- A format's text is the amount after one rounding, and it carries, so it never says 5 ft 12 in. A
  part is left out only if it's zero. It gets its unit's plural, if there is one, unless its number
  is more than 0 and at most 1.
- A vocabulary finds a unit of the right dimension, factor and zero for each listed symbol, plural or
  other spelling.
- Splitting a text into parts always comes to an end. The parts are then accepted exactly as the
  second rule of "Reading text" says, and their sum is exact.

The proofs are about calls that return, and take the claims of Stet's libraries as given. A few
internal assumptions, such as that a gcd is positive, are checked at run time.

The rest of reading text is only tested, partly against a slow model. So it isn't proved that the
right sign, numbers and units are found, that no piece is dropped, that no text panics, or that a
display reads back. Converting floats, the default style, the choice of decimals or fractions and of
places, prefixed and compound symbols, and printing without a format are only tested too. So are
finding prefixed or unlisted spellings, which vocabularies are refused, what failures hold and say,
the size of the limit, and speed.

tests/ holds the tests, by subject, with what they share in fixtures.tests. A few more sit beside
their code in core/ and demo/. test/ holds scripts that time long logs and texts, run the examples
above, and check that mixing readings with differences doesn't compile. Run everything with
`stet prove` and `stet test --scripts`.

## Limits
- A numerator or denominator can have 4,096 bits (`max_bits`, about 1,233 digits) in lowest terms,
  and a dimension's exponents are Ints. A call fails with `Overflow` if what it would keep is larger.
  That's an amount in base units, a unit's factor and zero, or a rounded part of a display. So one
  step of a chain of conversions can overflow where the direct conversion wouldn't.
- Four calls can overflow even though their answer would fit:
  - `Reading.mean` does if a running total's denominator is over the limit.
  - Making a `Format` does if its step in base units, or the number of steps in a larger unit, is.
  - `Fraction.parse` does if a number in "a/b" or "a b/c" has over 4,096 digits after leading zeros.
  - Reading text does if a number would overflow by itself, as in "1e1234 mm".
- Exact amounts grow, so repeated smoothing overflows after about 1,200 readings. Only a format
  rounds.
- A million terms with short denominators are added or averaged in a few seconds. But multiplying,
  dividing or converting a total of thousands of bits at every step of a long log is slow.
- The time that `from_big` takes grows with the square of its arguments' length, so limit any that
  come from outside. `Fraction(n, 0)` panics, so use `div` for a divisor from outside.
- The time to read a text grows with its length, and at least with the square of its number of
  parts. It can't have more parts than the vocabulary has units of one dimension. With the largest
  numbers, 100 parts take about 0.1 s, and 300 about 2 s.
- An irrational factor has to be approximated, and is then treated as exact. `from_float` takes any
  number as the decimal that it prints as, even an F32 that was rounded from halfway.
- A display is only sure to read back if it has the default gap and separator, doesn't overflow, and
  the vocabulary lists its units. So give a unit its plural before you list it.

## Reading text
1. A text is an optional sign, which covers every part, and then parts that are each a number and a
   spelling, as in `-5'11"`. One "+" or "," may stand between parts. A number by itself is a plain
   number.
2. The parts need one dimension and strictly descending units. A reading's units have to share a
   zero, which is applied once. A part can't be as large as one of the unit before it, unless that
   unit is a whole number of its own. So "8 oz, 225 g" fails with `:two_systems`, but "5 ft 14 in"
   and "½ lb 225 g" are sums.
3. A vocabulary knows a unit by its symbol and any plural, with or without its entry's `prefixes`,
   and by its entry's `spellings`. They match character for character, including case and how accents
   are encoded. A compound such as m/s has to be listed. A spelling can't be empty or "1", or have a
   space at either end or before a digit.
4. The `parse_leading_` calls read the start of a line, and return the rest without its leading
   spaces. The amount has to end at a space, a comma or the line's end. It can't end where only
   spaces, commas, "+" and dashes ("-", "−", "–" or "—") stand between it and a number. Nor can a
   number with no unit end before a slash ("/" or "⁄") or a superscript digit. Unless another part
   begins there, the line fails as it does when it's read whole, as "2 - 3 cups", "1,500 g flour" and
   "1 / 2 cup" do.
5. Words aren't understood, so check the dimension that you get from a line. "2 to 3 cups" is the
   plain number 2, and so is 2 of an unlisted unit. "5 m / s" and "9.81 m s⁻²" stop at m unless those
   compounds are listed. The line "5 ft ¹⁄₂ in" stops at 5 ft, which its dimension won't show.

NOTES.md has the remaining details, such as where parentheses go and what a failure quotes.
