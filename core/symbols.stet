// Joins symbols into compound ones. A user can declare any symbol, such as "m/s", "N m" or "s⁻¹",
// so each is put in parentheses wherever its neighbors could otherwise take it apart.
import unicode

// Whether the symbol stands for a plain number.
pub fn is_bare(symbol: Str) -> Bool { symbol == "1" or symbol.is_empty() }

// A thousand m^2 is k(m^2), and not km^2.
pub fn prefixed(prefix: Str, symbol: Str) -> Text { "{prefix}{grouped(symbol, :word)}" }

pub fn power(symbol: Str, exponent: i128) -> Text { "{operand(symbol, :word)}^{exponent}" }

pub fn product(factors: [Text]) -> Text {
  match factors {
    [] => "1"
    [only] => only
    else => factors.map(factor => operand(factor, :product)).join("·")
  }
}

pub fn quotient(above: Str, below: Str) -> Text {
  "{operand(above, :product)}/{operand(below, :power)}"
}

// What a symbol may be read as, from the most tightly bound to the least.
type Form = word | power | product | anything

fn operand(symbol: Str, loosest: Form) -> Text {
  if is_bare(symbol) { "1" } else { grouped(symbol, loosest) }
}

// Adds parentheses if the symbol is bound less tightly than `loosest`.
fn grouped(symbol: Str, loosest: Form) -> Text {
  // An exponent's minus sign isn't the hyphen of "ft-lb".
  characters = symbol.replace("^-", "^").char_list()
  if is_bare(symbol) or characters.all(character => Int(form_of(character)) <= Int(loosest)) {
    symbol
  } else {
    "({symbol})"
  }
}

const signs = "°℃℉%‰'\"′\u{2033}_₀₁₂₃₄₅₆₇₈₉".char_list()
const in_powers = "^()0123456789⁻⁰¹²³⁴⁵⁶⁷⁸⁹".char_list()

// A character that isn't known could be an operator, and needless parentheses mislead no one.
fn form_of(character: Char) -> Form {
  is_currency = unicode.category(character) is :currency_symbol
  if unicode.is_letter(character) or is_currency or signs.has(character) { return :word }
  if in_powers.has(character) { return :power }
  if character == '·' { :product } else { :anything }
}
