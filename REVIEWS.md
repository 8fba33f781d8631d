# Reviews

## 2027-01-06, at 1db59d0
I found one bug, which is of speed, and no panic or answer that the rules forbid.

### What I tried
I called the package from a program made by `stet build`, and compared it with models in Python.
They agreed on:
- 80,000 displays of quantities and readings, with every rounding, many ties, and awkward symbols
  and plurals. Each read back, both whole and from the start of a line.
- 200,000 texts that were amounts or nearly so, of which a quarter were accepted.
- 104,000 conversions to and from floats, with every exponent, halfway cases and subnormals.

By hand, I tried about 70 recipe lines, sensor lines and odd texts, both sides of the 4,096-bit limit,
the extreme exponents, texts of 10 MB and a vocabulary of 50,000 units.

### Bug: a mean of a long log of ratios takes minutes
- **Input:** a thermistor on a 12-bit divider, logged a million times. For `i` in `0..1_000_000`, with
  `n = 1500 + i % 1000`, take `Reading(Fraction(10_000 * n, 4095 - n), ohm)`, where `ohm` is a base
  unit. Call `Reading.mean` on them. No reading has a denominator over 2,595.
- **Right:** about 9,925.94 Ω, within seconds. The exact mean has 3,304 bits over 3,291, so it's
  within the limit. Python's `fractions`, which also keeps its running total in lowest terms, gets
  it in 4.4 s on the same machine.
- **Seen:** the right answer after 141 s, and after 12 s for 100,000 readings. With 4095 as every
  denominator, a million take 0.2 s. Summing the 100,000 by `Quantity.add` also takes 12 s.

### For the owner to decide
These follow the written rules, but could hurt a user.
1. **An amount that's given in two systems is added to itself.** At the start of a line,
   "8 oz, 225 g butter" is 451.8 g and "butter". "6 feet 183 cm" is 3.66 m. Parts needn't be carried,
   so nothing warns of it. Should a part that's about as large as the one before it be refused?
2. **A spaced sign or slash ends an amount without warning.** At the start of a line, `5' - 11" tall`
   is 5 ft, with the rest `- 11" tall`, though `5'-11"` is refused. Checking the dimension doesn't
   catch that. Likewise "5 m / s" is 5 m, and "1 / 2 cup" and "1 ¹⁄₂ cups" are the plain number 1.
3. **An empty plural removes the unit from a display,** and a blank column in a table of units could
   give one. With `cup.with_plural("")` and tbsp, as fractions at a step of 1/2, both 32 1/2 tbsp and
   2 1/2 tbsp are shown as "2 1/2 tbsp". Should an empty plural be refused, or mean none?
4. **One prefix serves both the symbol and the plural.** So "k" on a "g" whose plural is "grams" gives
   "kg" with the plural "kgrams".
5. **A space hides a leading digit.** Three of the unit " 1/4 cup" are shown as `3  1/4 cup`, with no
   parentheses. A vocabulary refuses such a symbol, but a format doesn't.

The gaps that the owner has already settled, such as "293 °C^1" and a mean's overflow, behave as
NOTES.md says. So does its open question, on the plural "ms".
