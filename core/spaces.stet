// Steps through text by characters. In spellings and text, any run of white space counts as one
// space.
import unicode

pub fn skip_spaces(text: Str) -> Str {
  claim result.size <= text.size

  unicode.split_prefix_where(text, character => character.is_space()).1
}

// Removes the first character from the text and returns it. A run of white space is one ' '.
pub fn next_squeezed(edit text: Str) -> Char? {
  claim if result is not none { text.size < old text.size }

  character = try text.next_char()
  if not character.is_space() { return character }
  text = skip_spaces(text)
  ' '
}

pub fn squeezed(text: Str) -> Text {
  var rest = text, out = ""
  while next_squeezed(edit rest) is some(character) { out.push_char(character) }
  out
}

pub fn starts_with_char(text: Str, matches: fn(Char) -> Bool) -> Bool {
  var rest = text
  rest.next_char() is some(first) and matches(first)
}
