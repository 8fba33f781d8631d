# Notes

## Open questions
None.

## Rules that must always hold
1. I can never add, subtract, compare or convert things of different dimensions.
2. A reading is never taken for a difference. Two readings don't add, and only a reading is moved by
   a unit's zero.
3. If I subtract one reading from another and add the difference back, I get the first reading.
4. Converting through any chain of units gives exactly what converting directly does.
5. An answer is exact, or I'm told that it overflowed. Nothing is rounded unless I ask to show it.
6. A display is rounded once, as a whole, and carries. I never see 5 ft 12 in.
7. I'm told of an overflow only if the answer is over the limit, as it would be kept: in base units,
   or as a display's rounded parts. There are four exceptions: a mean whose running total has a
   denominator over the limit, making a format whose step in base units or number of steps in a
   larger unit is over it, parsing "a/b" or "a b/c" with a number of more than 4,096 digits, and
   reading text with a number that overflows when it's parsed alone.
8. What a format shows, with the default gap and separator, reads back as exactly the rounded amount
   shown, in any vocabulary that lists its units. It's refused only if that amount overflows.
9. Text is read exactly or refused. No piece of it is dropped.
10. A plural changes only the wording. It changes no conversion, and no number that's shown.
11. A unit with no plural is always shown by its symbol. The package never guesses a plural.

## Other rules
- A base dimension is identified by its name and its base unit's symbol together. So "length" in m
  and "length" in ft are incompatible, and declaring the same pair twice gives the same dimension.
- Two units may share a symbol, unless they differ and one vocabulary lists both.
- `==` compares units' plurals, as it does their symbols. So a vocabulary that lists the cup with no
  plural, or with another, doesn't list the cup with "cups", and needn't read "3 cups".
- A vocabulary is refused for a plural that's ambiguous or a bad spelling, as it is for such a symbol.
  So m with the plural "ms" can't be listed beside the millisecond.
- A factor has to be positive, so a scale that runs backward can't be declared.
- A prefix keeps its unit's zero. A product, quotient or power of units has the base units' zero,
  so a reading of 20 °C is shown in `celsius.pow(1)` as "293 °C^1".
- A reading has no lowest value, so one below absolute zero is accepted.
- A float of 32 or 64 bits is taken as the decimal that it prints as, so 0.1 is 1/10. `from_float`
  takes any other type of number in the same way.
- A mean's running total is in the list's order, so the order can decide whether it overflows. A
  reading of another dimension is reported as that, wherever it is and whatever else overflows.
- A dimension's exponents are Ints, and overflow beyond that. Anything to the power 0 is 1.
- In a display, one minus sign covers every part, and an amount that rounds to nothing is shown as 0
  of the last unit.
- A decimal has as many places as the step. A step with no exact decimal, such as 1/3, is always
  shown as a fraction.
- A unit whose symbol is "1" or empty is shown as a bare number, wherever it is in a format. Any
  other symbol that starts with a digit, a point or a fraction character is put in parentheses after
  a number, as in "5 (1/s)", "3 (1/4 cup)" or "3 (½ pint)". A plural is judged by itself in the same
  way, so an empty one gives a bare number, and `Unit.one()` with the plural "items" shows "3 items".
- In a compound symbol, a part that could be misread is put in parentheses, as in "k(m3)" or
  "J/(kg K)". An empty symbol is written as 1 there, as in "m/1".
- A reading can only be shown in units that share a zero.
- Printed without a format, a quantity or a reading is exact and in base units.
- A mixed number's fraction needn't be less than 1, so "1 3/2" is 5/2.
- A fraction character stands alone, or after a whole number. "−" is a minus only at the start, and
  not in an exponent. No space may follow a sign.
- A number that's parsed alone can have only one plain space inside it. In spellings and in text
  that a vocabulary reads, white space is whatever Unicode says it is. Digits are 0 to 9.
- "1/4 cup" and "(1/4 cup)" are written alike after a number, so a vocabulary refuses them for units
  that differ. If equal units are written alike, a lookup gives the one that was listed first.
- No part has its own sign, so "5 ft -3 in" is refused.
- If only m is listed, "5 m/s" is malformed at "/s", and doesn't have the unknown unit "m/s".
- Text with several faults is refused for the first from the left. A part is checked for its
  dimension, then its order, and then for being in a second system. A reading's zeros, and then the
  final amount's size, are checked last.
- What follows a number in place of a spelling is an unknown unit, unless it starts with a digit, a
  point, a fraction character, a sign, a comma or "/". Then the text is malformed.
- An unknown unit is quoted up to the next space, comma or "+" outside parentheses. Malformed text is
  quoted from the fault, or from the number that lacks a unit, up to the next space.
