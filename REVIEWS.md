# Reviews

## 2027-01-06, at 1db59d0
I found one bug, which is of speed, and no panic or answer that the rules forbid.

### What I tried
I called the package from a program made by `stet build`, and compared it with models in Python.
They agreed on:
- 80,000 displays of quantities and readings, with every rounding, many ties, and awkward symbols
  and plurals. Each read back, both whole and from the start of a line.
- 200,000 texts that were amounts or nearly so, of which a quarter were accepted.
- 104,000 conversions to and from floats, with every exponent, halfway cases and subnormals.

By hand, I tried about 70 recipe lines, sensor lines and odd texts, both sides of the 4,096-bit limit,
the extreme exponents, texts of 10 MB and a vocabulary of 50,000 units.

### Bug: a mean of a long log of ratios takes minutes
- **Input:** a thermistor on a 12-bit divider, logged a million times. For `i` in `0..1_000_000`, with
  `n = 1500 + i % 1000`, take `Reading(Fraction(10_000 * n, 4095 - n), ohm)`, where `ohm` is a base
  unit. Call `Reading.mean` on them. No reading has a denominator over 2,595.
- **Right:** about 9,925.94 Ω, within seconds. The exact mean has 3,304 bits over 3,291, so it's
  within the limit. Python's `fractions`, which also keeps its running total in lowest terms, gets
  it in 4.4 s on the same machine.
- **Seen:** the right answer after 141 s, and after 12 s for 100,000 readings. With 4095 as every
  denominator, a million take 0.2 s. Summing the 100,000 by `Quantity.add` also takes 12 s.

### For the owner to decide
These follow the written rules, but could hurt a user.
1. **An amount that's given in two systems is added to itself.** At the start of a line,
   "8 oz, 225 g butter" is 451.8 g and "butter". "6 feet 183 cm" is 3.66 m. Parts needn't be carried,
   so nothing warns of it. Should a part that's about as large as the one before it be refused?
2. **A spaced sign or slash ends an amount without warning.** At the start of a line, `5' - 11" tall`
   is 5 ft, with the rest `- 11" tall`, though `5'-11"` is refused. Checking the dimension doesn't
   catch that. Likewise "5 m / s" is 5 m, and "1 / 2 cup" and "1 ¹⁄₂ cups" are the plain number 1.
3. **An empty plural removes the unit from a display,** and a blank column in a table of units could
   give one. With `cup.with_plural("")` and tbsp, as fractions at a step of 1/2, both 32 1/2 tbsp and
   2 1/2 tbsp are shown as "2 1/2 tbsp". Should an empty plural be refused, or mean none?
4. **One prefix serves both the symbol and the plural.** So "k" on a "g" whose plural is "grams" gives
   "kg" with the plural "kgrams".
5. **A space hides a leading digit.** Three of the unit " 1/4 cup" are shown as `3  1/4 cup`, with no
   parentheses. A vocabulary refuses such a symbol, but a format doesn't.

The gaps that the owner has already settled, such as "293 °C^1" and a mean's overflow, behave as
NOTES.md says. So does its open question, on the plural "ms".

## 2027-01-06, a second review, at 6887788
I found two small bugs, and no panic or slip in the arithmetic. The code is as it was at 1db59d0, so
the slow mean above is still open.

### What I tried
I looked where the review above didn't, from a program that has the package by `stet add`.
- 30,000 random systems of units agreed with a model in Python. That covered 360,000 derived, prefixed
  and compound units, whose symbols a separate parser read back, as well as products taken in two
  orders, means, differences, and printing without a format. 3,000 also agreed in a JavaScript build.
- A constant vocabulary of 29 units, each with the 24 SI prefixes, read back 111,360 displays in
  eight tasks at once. `stet release` of that program passes.
- A million sensor lines or floats were read, averaged, sorted and shown, in under 3 s for each job.
- The compiler refused all 14 attempts to forge or edit a value, mix readings with differences, or use
  its own ordering, sums or keys in place of the package's.
- By hand, I tried about 25 laboratory lines, words in other scripts, and 32-bit floats.

### Bug 1: an F32 isn't taken as the decimal that it prints as
- **Input:** a sensor's value `x: F32 = 21.55`, which prints as 21.55. Show
  `Reading(Fraction.from_float(x), celsius)` in °C, at a step of 0.1.
- **Right:** 431/20 and "21.6 °C", as for the F64 21.55. NOTES.md says "A float is taken as the decimal
  that it prints as, so 0.1 is 1/10".
- **Seen:** 21549999237060547/1000000000000000 and "21.5 °C". Likewise the F32 0.1 isn't 1/10, and is
  shown as "0.2 K" at that step with `:ceiling`. The signature says F64, but the call compiles with no
  warning, and neither README.md nor NOTES.md limits the rule to F64. `Fraction.parse("{x}")` is right.

### Bug 2: a prefix doesn't join a word that has a vowel sign or a combining accent
- **Input:** the Hindi gram, `Unit.base("mass", "ग्राम")`, with the prefix "किलो" (1,000). Show 2,000 grams
  in the prefixed unit. Then list the gram with that prefix, and read "2 किलोग्राम".
- **Right:** "2 किलोग्राम", and 2,000 grams. It's one plain word, like the "grams" that gives "kilograms"
  in README.md, and NOTES.md has parentheses for a part "that could be misread". The Russian "грамм"
  does give "килограмм".
- **Seen:** "2 किलो(ग्राम)", and `"किलोग्राम" isn't a known unit`. At the start of a line, "2 किलोग्राम आटा"
  is the plain number 2. The Thai "กรัม" does the same. So does "mètre" if its accent is a character of
  its own (`"me\u{300}tre"`), though not if "è" is one character.

### For the owner to decide
These follow the written rules, but could hurt a user. They go on from the five above.

6. **Smoothing a log overflows after about 1,200 readings.** Start at 20 °C, and repeat
   `smooth = smooth.add(reading.sub(smooth).scale(Fraction(1, 10)))` with readings that cycle from 20.0
   to 20.6 °C. The 1,231st fails with `Overflow`, so a logger would pass a short test and fail in use.
   Only a format rounds, so the caller has to rebuild the reading from its parts. Should there be a
   call that rounds an amount, or a warning in README.md?
7. **A compound that's written with spaces is cut short at the start of a line.** With m, s and N listed,
   "9.81 m s⁻²" is 9.81 m and "5 N m torque" is 5 N. "1.5 × 10^3 m" is the plain number 1.5. Checking
   the dimension catches these, but README.md only advises that for an unlisted unit.
8. **A prefix on `Unit.one()` keeps the "1".** So "k" gives "k1", and a prefix "100" gives "1001", which
   reads as another number.
