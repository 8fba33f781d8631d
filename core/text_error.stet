// Why a text couldn't be read as an amount, and which piece of it is quoted.
import unicode
import ./punctuation { punctuation_of }
import ./spaces { skip_spaces, starts_with_char }
import ./symbols { starts_like_number }

pub type TextError =
  // This follows a number, and isn't in the vocabulary.
  | unknown_unit(Text)
  | malformed(Text)
  // This unit isn't smaller than the one before it.
  | out_of_order(Text)
  // The part in this unit is at least one of the unit before it, which isn't a whole number of this
  // one. Adding it could double an amount such as "8 oz, 225 g".
  | two_systems(Text)
  // A reading's units have to share a zero. Otherwise there's no telling which one to apply.
  | different_zeros

TextError is Shown {
  fn text(self) -> Text {
    match self {
      :unknown_unit(piece) => "\"{piece}\" isn't a known unit"
      :malformed(piece) => "an amount can't be read at \"{piece}\""
      :out_of_order(symbol) => "{symbol} has to be smaller than the unit before it"
      :two_systems(symbol) => "the part in {symbol} may be the same amount in another system"
      :different_zeros => "a reading can't be given in units that have different zeros"
    }
  }
}

// Quotes the text from its fault.
pub fn malformed_at(text: Str) -> TextError { :malformed(up_to_space(text)) }

// Says what's wrong when no known spelling follows a number.
pub fn missing_unit(numeral: Str, rest: Str) -> TextError {
  next = skip_spaces(rest)
  could_be_unit = starts_with_char(next, first => punctuation_of(first).could_start_unit)
    and not starts_like_number(next)
  if could_be_unit {
    :unknown_unit(first_unit(next))
  } else {
    :malformed(numeral + up_to_space(rest))
  }
}

// Returns what was meant as a unit, such as "meters" or "(1/3 cup)".
fn first_unit(text: Str) -> Str {
  var is_inside = false
  for (at, character) in unicode.char_indices(text) {
    if character is '(' | ')' { is_inside = character == '(' }
    if not is_inside and (character.is_space() or punctuation_of(character).separates) {
      return text.first_bytes(at)
    }
  }

  text
}

fn up_to_space(text: Str) -> Str {
  unicode.split_prefix_where(text, character => not character.is_space()).0
}
