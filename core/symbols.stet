// Joins words to each other, and to numbers. A word is a unit's symbol or its plural. A user can
// declare any word, such as "m/s", "N m" or "1/4 cup", so each is put in parentheses wherever it
// could otherwise be misread.
import unicode
import ./fraction { is_fraction_character }

// Writes a number with its word. A plain number needs none, and 3 of "1/4 cup" isn't 3 1/4 cup.
pub fn label(number: Str, gap: Str, word: Str) -> Text {
  claim result == number.bytes + suffix(gap, word)

  if is_bare(word) { return number }
  if starts_like_number(word) { "{number}{gap}({word})" } else { "{number}{gap}{word}" }
}

// What `label` writes after a number and its gap. A vocabulary looks for this in text, which is why
// a display reads back.
pub fn as_written(word: Str) -> Text { label("", "", word) }

// Whether the text starts with a digit, a point or a fraction character.
pub fn starts_like_number(text: Str) -> Bool {
  claim result == could_be_number(text)

  var rest = text
  rest.next_char() is some(first) and (first is '0'..='9' | '.' or is_fraction_character(first))
}

// What follows a number of this word.
pub spec fn suffix(gap: [u8], word: [u8]) -> [u8] {
  // What comes after the gap can't be taken for more of the number.
  claim if result.size > gap.size { not could_be_number(result[gap.size..]) }

  if word == "1" or word == "" { return "" }
  if could_be_number(word) { gap + "(" + word + ")" } else { gap + word }
}

// The longer cases are ¼ to ¾, and ⅐ to ⅞, in UTF-8. The claim on `starts_like_number` holds only
// if those are the characters that `ratio_of` lists, in numerals.stet.
spec fn could_be_number(text: [u8]) -> Bool {
  text is ['0'..='9' | '.', ..] | [0xc2, 0xbc..=0xbe, ..] | [0xe2, 0x85, 0x90..=0x9e, ..]
}

// A thousand m^2 is k(m^2), and not km^2.
pub fn prefixed(prefix: Str, word: Str) -> Text { "{prefix}{grouped(word, :plain)}" }

pub fn power(symbol: Str, exponent: i128) -> Text { "{operand(symbol, :plain)}^{exponent}" }

pub fn product(factors: [Text]) -> Text {
  match factors {
    [] => "1"
    [only] => only
    else => factors.map(factor => operand(factor, :product)).join("·")
  }
}

pub fn quotient(above: Str, below: Str) -> Text {
  "{operand(above, :product)}/{operand(below, :power)}"
}

// Whether the word stands for a plain number.
fn is_bare(word: Str) -> Bool { word == "1" or word.is_empty() }

// What a word may be read as, from the most tightly bound to the least.
type Form = plain | power | product | anything

fn operand(symbol: Str, loosest: Form) -> Text {
  if is_bare(symbol) { "1" } else { grouped(symbol, loosest) }
}

// Adds parentheses if the word is bound less tightly than `loosest`.
fn grouped(word: Str, loosest: Form) -> Text {
  // An exponent's minus sign isn't the hyphen of "ft-lb".
  characters = word.replace("^-", "^").char_list()
  if is_bare(word) or characters.all(character => Int(form_of(character)) <= Int(loosest)) {
    word
  } else {
    "({word})"
  }
}

// A vowel sign or a combining accent is as much a part of its word as a letter is.
pub fn is_letter_or_mark(character: Char) -> Bool {
  unicode.is_letter(character)
    or unicode.category(character) is :nonspacing_mark | :spacing_mark | :enclosing_mark
}

const signs = "°℃℉%‰'\"′\u{2033}_₀₁₂₃₄₅₆₇₈₉".char_list()
const in_powers = "^()0123456789⁻⁰¹²³⁴⁵⁶⁷⁸⁹".char_list()

// A character that isn't known could be an operator, and needless parentheses mislead no one.
fn form_of(character: Char) -> Form {
  is_currency = unicode.category(character) is :currency_symbol
  if is_letter_or_mark(character) or is_currency or signs.has(character) { return :plain }
  if in_powers.has(character) { return :power }
  if character == '·' { :product } else { :anything }
}
