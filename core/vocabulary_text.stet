// Reads text from the left: the longest number, then the longest spelling, and never going back.
part of vocabulary

// Reads text such as "5 ft 11 5/8 in", "1 cup + 2 tbsp" or "2.5", exactly.
pub fn Vocabulary.parse_quantity(self, text: Str) -> Quantity
    fails TextError | Incompatible | DivisionByZero | Overflow {
  @split_sum(text, :whole_text).0.quantity()
}

// The same for a reading, such as "21.5 °C", whose units have to share a zero.
pub fn Vocabulary.parse_reading(self, text: Str) -> Reading
    fails TextError | Incompatible | DivisionByZero | Overflow {
  @split_sum(text, :whole_text).0.reading()
}

// Reads the start of a line such as "1½ cups plain flour". It also returns the rest of the line,
// without its leading spaces.
pub fn Vocabulary.parse_leading_quantity(self, line: Str) -> (Quantity, Str)
    fails TextError | Incompatible | DivisionByZero | Overflow {
  from line

  (sum, rest) = @split_sum(line, :start_of_line)
  (sum.quantity(), skip_spaces(rest))
}

// The same for a reading, as in "21.5 °C probe 4".
pub fn Vocabulary.parse_leading_reading(self, line: Str) -> (Reading, Str)
    fails TextError | Incompatible | DivisionByZero | Overflow {
  from line

  (sum, rest) = @split_sum(line, :start_of_line)
  (sum.reading(), skip_spaces(rest))
}

// How much of its text an amount has to take up.
type Extent = whole_text | start_of_line

// Reads terms until the amount can end, and returns the text after them too.
fn Vocabulary.split_sum(self, text: Str, extent: Extent) -> (WrittenSum, Str)
    fails TextError | Incompatible | DivisionByZero | Overflow {
  from text
  claim if succeeds { result.0.terms.size > 0 }
  claim terminates

  var rest = skip_spaces(text)
  var sum = WrittenSum(next_sign(edit rest))
  loop {
    decreases rest.size

    (numeral, number) = next_number(edit rest)
    unit = @next_unit(edit rest)
    is_end = can_end(extent, rest, has_unit: unit is not none)

    // Only a number that's the whole amount can go without a unit.
    if unit is none and not (is_end and sum.terms.is_empty()) { fail missing_unit(numeral, rest) }
    sum.push(Term { number, unit: unit else Unit.one() })
    if is_end { return (sum, rest) }
    rest = skip_separator(rest)
  }
}

// Whether an amount can end just before `rest`. If a line could end anywhere else, "5 m/s" might be
// misread as 5 m, "5 ft - 3 in" as 5 ft, or "1 / 2 cup" as 1.
fn can_end(extent: Extent, rest: Str, has_unit: Bool) -> Bool {
  match extent {
    :whole_text => skip_spaces(rest).is_empty()
    :start_of_line =>
      is_at_break(rest) and not leads_to_number(rest) and (has_unit or not continues_number(rest))
  }
}

fn is_at_break(rest: Str) -> Bool {
  rest.is_empty()
    or starts_with_char(rest, next => next.is_space() or punctuation_of(next).is_break)
}

fn leads_to_number(rest: Str) -> Bool {
  (_, after) =
    unicode.split_prefix_where(rest, next => next.is_space() or punctuation_of(next).joins_numbers)
  split_numeral(after) is not none
}

fn continues_number(rest: Str) -> Bool {
  starts_with_char(skip_spaces(rest), next => punctuation_of(next).continues_number)
}

// Removes any sign from the start of the text, and returns whether it was a minus.
fn next_sign(edit text: Str) -> Bool fails TextError {
  (is_negative, rest) = split_leading_sign(text)
  if not starts_with_char(rest, next => not next.is_space()) { fail malformed_at(text) }
  text = rest
  is_negative
}

// Removes the longest number, and returns both how it's written and its value.
fn next_number(edit text: Str) -> (Str, Fraction) fails TextError | DivisionByZero | Overflow {
  claim if succeeds { text.size < old text.size }

  (numeral, rest) = split_numeral(text) else fail malformed_at(text)
  number = Fraction.parse(squeezed(numeral)) catch NotANumber(_) { panic("it's a numeral") }
  text = rest
  (numeral, number)
}

// Removes any spaces and the longest spelling that no letter or mark follows, and returns its unit.
// If there's none, the text is left as it was.
fn Vocabulary.next_unit(self, edit text: Str) -> Unit? {
  claim text.size <= old text.size

  var rest = skip_spaces(text), written = "", found: Unit? = none
  while written.size < @longest and next_squeezed(edit rest) is some(character) {
    written.push_char(character)
    if not starts_with_char(rest, is_letter_or_mark) and @units.get(written) is some(unit) {
      found = unit
      text = rest
    }
  }

  found
}

// Skips what stands between two terms. A text can't end with a separator.
fn skip_separator(text: Str) -> Str fails TextError {
  start = skip_spaces(text)
  var rest = start
  if not (rest.next_char() is some(first) and punctuation_of(first).separates) { return start }
  rest = skip_spaces(rest)
  if rest.is_empty() { fail malformed_at(start) }
  rest
}
