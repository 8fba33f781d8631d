// Reads text from the left: the longest number, then the longest spelling, and never going back.
part of vocabulary

// Reads text such as "5 ft 11 5/8 in", "1 cup + 2 tbsp" or "2.5", exactly.
pub fn Vocabulary.parse_quantity(self, text: Str) -> Quantity
    fails TextError | Incompatible | DivisionByZero | Overflow {
  @split_sum(text, is_end_of_text).0.quantity()
}

// The same for a reading, such as "21.5 °C", whose units have to share a zero.
pub fn Vocabulary.parse_reading(self, text: Str) -> Reading
    fails TextError | Incompatible | DivisionByZero | Overflow {
  @split_sum(text, is_end_of_text).0.reading()
}

// Reads the start of a line such as "1½ cups plain flour". It also returns the rest of the line,
// without its leading spaces.
pub fn Vocabulary.parse_leading_quantity(self, line: Str) -> (Quantity, Str)
    fails TextError | Incompatible | DivisionByZero | Overflow {
  (sum, rest) = @split_sum(line, is_end_in_line)
  (sum.quantity(), skip_spaces(rest))
}

// The same for a reading, as in "21.5 °C probe 4".
pub fn Vocabulary.parse_leading_reading(self, line: Str) -> (Reading, Str)
    fails TextError | Incompatible | DivisionByZero | Overflow {
  (sum, rest) = @split_sum(line, is_end_in_line)
  (sum.reading(), skip_spaces(rest))
}

fn is_end_of_text(rest: Str) -> Bool { skip_spaces(rest).is_empty() }

// Stopping anywhere else could misread "5 m/s" as 5 m, "1,500 g" as 1, or "5 ft - 3 in" as 5 ft.
fn is_end_in_line(rest: Str) -> Bool {
  is_at_break = rest.is_empty() or starts_with_char(rest, next => next.is_space() or next == ',')
  is_at_break and split_numeral(unicode.split_prefix_where(rest, could_join_numbers).1) is none
}

fn could_join_numbers(character: Char) -> Bool {
  character.is_space() or punctuation_of(character).joins_numbers
}

// Whether this could be more of the number before it, as in "1 / 2 cup" or "10 ³".
fn could_continue_number(rest: Str) -> Bool {
  starts_with_char(skip_spaces(rest), next => punctuation_of(next).continues_number)
}

// Reads terms until `is_end` accepts what follows them, and returns that too.
fn Vocabulary.split_sum(self, text: Str, is_end: fn(Str) -> Bool) -> (WrittenSum, Str)
    fails TextError | Incompatible | DivisionByZero | Overflow {
  claim if succeeds { result.0.terms.size > 0 }
  claim terminates

  // The next term starts at `next`, and the sign or separator before it at `lead`.
  var lead = skip_spaces(text)
  (is_negative, unsigned) = split_leading_sign(lead)
  var next = unsigned, sum = WrittenSum(is_negative)
  loop {
    decreases next.size

    (numeral, after_numeral) = split_numeral(next) else fail TextError.malformed(
      first_word(if first_word(next).is_empty() { lead } else { next })
    )

    number = Fraction.parse(squeezed(numeral)) catch NotANumber(_) { panic("it's a numeral") }
    (unit, rest) = @split_unit(skip_spaces(after_numeral)) else {
      is_alone =
        sum.terms.is_empty() and is_end(after_numeral) and not could_continue_number(after_numeral)
      if not is_alone { fail missing_unit(numeral, after_numeral) }
      sum.push(Term { number, unit: Unit.one() })
      return (sum, after_numeral)
    }

    sum.push(Term { number, unit })
    if is_end(rest) { return (sum, rest) }
    lead = skip_spaces(rest)
    next = skip_separator(lead)
  }
}

// Returns the unit of the longest spelling that no letter or mark follows, and the text after it.
fn Vocabulary.split_unit(self, text: Str) -> (Unit, Str)? {
  claim if result is some(split) { split.1.size <= text.size }

  var rest = text, written = "", found: (Unit, Str)? = none
  while written.size < @longest and next_squeezed(edit rest) is some(character) {
    written.push_char(character)
    if not starts_with_char(rest, is_letter_or_mark) and @units.get(written) is some(unit) {
      found = (unit, rest)
    }
  }

  found
}

fn skip_separator(text: Str) -> Str {
  var rest = text
  has_separator = rest.next_char() is some(first) and punctuation_of(first).separates
  if has_separator { skip_spaces(rest) } else { text }
}

// Says what's wrong when no known spelling follows a number.
fn missing_unit(numeral: Str, rest: Str) -> TextError {
  next = skip_spaces(rest)
  could_be_unit = starts_with_char(next, first => punctuation_of(first).could_start_unit)
    and not starts_like_number(next)
  if could_be_unit {
    :unknown_unit(first_unit(next))
  } else {
    :malformed(numeral + first_word(rest))
  }
}

// Returns what was meant as a unit, such as "meters" or "(1/3 cup)".
fn first_unit(text: Str) -> Str {
  var is_inside = false
  for (at, character) in unicode.char_indices(text) {
    if character is '(' | ')' { is_inside = character == '(' }
    if not is_inside and (character.is_space() or punctuation_of(character).separates) {
      return text.first_bytes(at)
    }
  }

  text
}

fn first_word(text: Str) -> Str {
  unicode.split_prefix_where(text, character => not character.is_space()).0
}

fn starts_with_char(text: Str, matches: fn(Char) -> Bool) -> Bool {
  var rest = text
  rest.next_char() is some(first) and matches(first)
}
