# Notes

## Open questions
- SPEC.md says that adding two readings "is refused", but not when. Here it doesn't compile, since a
  reading and a difference have different types. Dimensions are checked as the program runs.
- SPEC.md doesn't say what a mixed-unit display does with units that share no rounding step, such as
  feet and whole centimeters. They're refused, since showing them would round a second time.
- SPEC.md doesn't say whether an overflow may be reported for an answer that would fit. Here that
  happens only in rule 7's three cases. Should any of them give its answer instead?
  - The mean of 1/1, 1/2 … 1/2900 and then their negatives overflows, though it's 0. Without that
    limit, a mean's time could grow much faster than its list.
  - A format in meters and half meters with a step of 2^-4095 overflows. That limit could go at no
    cost in time, but it only affects sizes or ratios of over 1,200 digits.
  - "a/a" overflows if a has 4,097 digits. Without that limit, long input would be slow to refuse.
- Should a format refuse a unit with no symbol anywhere but last? Here it's accepted, so in plain
  numbers and half percents, both 1.005 and 0.015 are shown as "1 1/2 %". Refusing it would also
  rule out a layout such as "5:11".
- Should a reading be refused in a compound of a unit with an offset zero? Here it's measured from
  the base units' zero, which suits °C/h, but shows 20 °C in `celsius.pow(1)` as "293 °C^1".
- Should a mixed number's fraction have to be less than 1? Here it needn't, so "1 3/2" is 5/2. But
  "1 500/3" is then 503/3, even if the space was meant to group thousands.

## Rules that must always hold
1. I can never add, subtract, compare or convert things of different dimensions.
2. A reading is never taken for a difference. Two readings don't add, and only a reading is moved by
   a unit's zero.
3. If I subtract one reading from another and add the difference back, I get the first reading.
4. Converting through any chain of units gives exactly what converting directly does.
5. An answer is exact, or I'm told that it overflowed. Nothing is rounded unless I ask to show it.
6. A display is rounded once, as a whole, and carries. I never see 5 ft 12 in.
7. I'm told of an overflow only if the answer is over the limit, as it would be kept: in base units,
   or as a display's rounded parts. There are three exceptions: a mean whose running total has a
   denominator over the limit, making a format whose step in base units or number of steps in a
   larger unit is over it, and parsing "a/b" or "a b/c" with a number of more than 4,096 digits.

## Other rules
- A base dimension is identified by its name and its base unit's symbol together. So "length" in m
  and "length" in ft are incompatible, and declaring the same pair twice gives the same dimension.
- Symbols are only labels. Nothing is looked up by one, and two units may share one.
- A factor has to be positive, so a scale that runs backward can't be declared.
- A prefix keeps its unit's zero. A product, quotient or power of units has the base units' zero.
- A reading has no lowest value, so one below absolute zero is accepted.
- A float is taken as the decimal that it prints as, so 0.1 is 1/10.
- A mean's running total is in the list's order, so the order can decide whether it overflows. A
  reading of another dimension is reported as that, wherever it is and whatever else overflows.
- A dimension's exponents are Ints, and overflow beyond that. Anything to the power 0 is 1.
- In a display, one minus sign covers every part, and an amount that rounds to nothing is shown as 0
  of the last unit.
- A decimal has as many places as the step. A step with no exact decimal, such as 1/3, is always
  shown as a fraction.
- A unit whose symbol is "1" or empty is shown as a bare number. Any other symbol that starts with
  a digit or a point is put in parentheses after a number, as in "5 (1/s)" or "3 (1/4 cup)".
- In a compound symbol, a part that could be misread is put in parentheses, as in "k(m3)" or
  "J/(kg K)". An empty symbol is written as 1 there, as in "m/1".
- A reading can only be shown in units that share a zero.
- Printed without a format, a quantity or a reading is exact and in base units.
