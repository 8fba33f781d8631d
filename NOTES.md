# Notes

## Open questions
- SPEC.md says that adding two readings "is refused", but not when. Here it doesn't compile, since a
  reading and a difference have different types. Dimensions are checked as the program runs.
- SPEC.md doesn't say what a mixed-unit display does with units that share no rounding step, such as
  feet and whole centimeters. They're refused, since showing them would round a second time.

## Rules that must always hold
1. I can never add, subtract, compare or convert things of different dimensions.
2. A reading is never taken for a difference. Two readings don't add, and only a reading is moved by
   a unit's zero.
3. If I subtract one reading from another and add the difference back, I get the first reading.
4. Converting through any chain of units gives exactly what converting directly does.
5. An answer is exact, or I'm told that it overflowed. Nothing is rounded unless I ask to show it.
6. A display is rounded once, as a whole, and carries. I never see 5 ft 12 in.
