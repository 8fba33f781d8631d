# Notes

## Rules that must always hold
1. I can never add, subtract, compare or convert things of different dimensions.
2. A reading is never taken for a difference. Two readings don't add, and only a reading is moved by
   a unit's zero.
3. If I subtract one reading from another and add the difference back, I get the first reading.
4. Converting through any chain of units gives exactly what converting directly does.
5. An answer is exact, or I'm told that it overflowed. I'm told so only if the answer is over the
   limit, as it would be kept, apart from the four exceptions that README.md lists.
6. Nothing is rounded unless I ask to show it. A display is rounded once, as a whole, and carries,
   so I never see 5 ft 12 in.
7. What a format shows, with the default gap and separator, reads back as exactly the rounded amount
   shown, in any vocabulary that lists its units. It's refused only if that amount overflows.
8. Text is read exactly or refused. No piece of it is dropped.
9. A plural is never guessed, and changes only the wording, never a conversion or a number.

## Other rules
SPEC.md and README.md give the rest.

### Numbers
- A mixed number's fraction needn't be less than 1, so "1 3/2" is 5/2.
- Digits are 0 to 9. A fraction character, which is one of ¼ to ¾ and ⅐ to ⅞, stands alone or after a
  whole number. A number that's parsed alone can have only one plain space inside it.
- No space may follow a sign, and "−" is a minus only at the start, not in an exponent. No part of a
  text has its own sign, so "5 ft -3 in" is refused.

### Dimensions, units and readings
- A base dimension is identified by its name and its base unit's symbol together. So "length" in m
  and "length" in ft are incompatible, and declaring the same pair twice gives the same dimension.
- A factor has to be positive, so a scale that runs backward can't be declared.
- Anything to the power 0 is 1.
- A prefix keeps its unit's zero. A product, quotient or power of units has the base units' zero,
  so a reading of 20 °C is shown in `celsius.pow(1)` as "293 °C^1".
- A reading has no lowest value, so one below absolute zero is accepted.
- A mean's running total is in the list's order, so the order can decide whether it overflows. A
  reading of another dimension is reported as that, wherever it is and whatever else overflows.

### Symbols and plurals
- Parentheses go around whatever could be misread in a compound symbol, as in "k(m3)" or "J/(kg K)".
  After a number, they go around a symbol that starts with a digit, a point or a fraction character,
  both in a display and in text that's read. So "3 (1/4 cup)" is 3/4 cup, and "3 1/4 cup" is 13/4 cup.
- A symbol that's empty or "1" isn't written after a number, even in the middle of a display, which
  can then be misread. In a compound it's written as 1, as in "m/1".
- Every combining mark counts as a letter, in symbols and in text, so "किलो" on "ग्राम" is "किलोग्राम".
- A plural is prefixed, written, checked and compared as a symbol is, and by itself. So `Unit.one()`
  with the plural "items" shows "3 items", m with the plural "ms" can't be listed beside the
  millisecond, and listing a cup with no plural doesn't list one with "cups". A plural replaces any
  earlier one, only a prefixed unit inherits it, and only a format writes it. In text that's read, it
  needn't agree with its number.

### Vocabularies
- Two units may share a symbol, but a vocabulary fails with `:ambiguous` if units that differ in
  dimension, factor or zero are written alike after a number, as "1/4 cup" and "(1/4 cup)" are. If
  they don't differ, a lookup gives the one that was listed first.
- In spellings and in text, any run of Unicode white space counts as one space.

### Displays
- One minus sign covers every part, and an amount that rounds to nothing is shown as 0 of the last
  unit.
- A decimal has as many places as the step. A step with no exact decimal, such as 1/3, is always
  shown as a fraction.
- Printed without a format, a quantity or a reading is exact and in base units.

### Reading text
- The longest number is taken, and then the longest spelling that no letter directly follows.
- Text with several faults is refused for the first from the left. A part is checked for its
  dimension, then its order, and then for being in a second system. A reading's zeros, and then the
  final amount's size, are checked last.
- What follows a number in place of a spelling is an unknown unit, unless it starts with a digit, a
  point, a fraction character, a sign, a comma or "/". Then the text is malformed. If only m is
  listed, "5 m/s" is malformed at "/s", and doesn't have the unknown unit "m/s".
- An unknown unit is quoted up to the next space, comma or "+" outside parentheses. Malformed text is
  quoted from the fault, or from the number that lacks a unit, up to the next space. `:out_of_order`
  and `:two_systems` give the symbol of the part's unit.
