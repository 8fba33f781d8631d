// The units that a program wants recognized in text, and how they're spelled.
part vocabulary_text

import unicode
import ./amount { Amount, Part, TextError }
import ./dimension { Incompatible }
import ./fraction {
  DivisionByZero, Fraction, NotANumber, Overflow, split_leading_sign, split_numeral,
}
import ./quantity { Quantity }
import ./reading { Reading }
import ./spaces { next_squeezed, skip_spaces, squeezed }
import ./symbols { starts_like_number }
import ./unit { FactorNotPositive, Prefix, Unit }

// The unit is known by its symbol and by `spellings`, and each prefixed unit by its symbol alone.
pub data Entry { unit: Unit, spellings: List<Text> = [], prefixes: List<Prefix> = [] }

pub type VocabularyError =
  // This spelling would stand for units that differ in dimension, factor or zero.
  | ambiguous(Text)
  // This spelling couldn't be told from a plain number, or from the start of the next part.
  | bad_spelling(Text)

VocabularyError is Shown {
  fn text(self) -> Text {
    match self {
      :ambiguous(spelling) => "\"{spelling}\" would stand for two different units"
      :bad_spelling(spelling) => "\"{spelling}\" can't be a spelling, since it's empty or \"1\", or has a space at one end or "
        + "before a digit"
    }
  }
}

// The keys are spellings, with their white space squeezed. None takes more than `longest` bytes
// when it's written after a number.
pub type Vocabulary { units: Map<Text, Unit>, longest: Size }

pub fn Vocabulary.new(entries: [Entry]) -> Vocabulary
    fails VocabularyError | FactorNotPositive | Overflow {
  var vocabulary = Vocabulary { units: Map(), longest: 0 }
  for entry in entries {
    vocabulary.add(entry.unit.symbol, entry.unit)
    for spelling in entry.spellings { vocabulary.add(spelling, entry.unit) }
    for prefix in entry.prefixes {
      prefixed = entry.unit.prefixed(prefix)
      vocabulary.add(prefixed.symbol, prefixed)
    }
  }

  vocabulary
}

// Looks up a spelling. If equal units share it, this returns the one that was listed first.
pub fn Vocabulary.find(self, spelling: Str) -> Unit? { @units.get(squeezed(spelling)) }

fn Vocabulary.add(edit self, spelling: Str, unit: Unit) fails VocabularyError {
  key = squeezed(spelling)
  if not is_spelling(key) { fail VocabularyError.bad_spelling(spelling) }

  // "1/4 cup" clashes with "(1/4 cup)" too, since they're written alike after a number.
  written = if starts_like_number(key) { "({key})" } else { key }
  if @written_as(written) is some(other) and not measures_alike(unit, other) {
    fail VocabularyError.ambiguous(spelling)
  }

  if not @units.has(key) { @units[key] = unit }
  @longest = max(@longest, written.size)
}

// Returns the unit that's written like this after a number.
fn Vocabulary.written_as(self, written: Str) -> read Unit? {
  if starts_like_number(written) { return none }
  if @units.get(written) is some(unit) { return unit }
  inner = try (try written.strip_prefix("(")).strip_suffix(")")
  if starts_like_number(inner) { @units.get(inner) } else { none }
}

// A spelling such as "ft 3" would swallow the next part's number in "5 ft 3 in".
fn is_spelling(key: Str) -> Bool {
  key != "1"
    and key.split(' ').all(word => not word.is_empty())
    and not (any at in 1..key.size { key[at - 1] == ' ' and key[at].is_digit() })
}

fn measures_alike(a: Unit, b: Unit) -> Bool {
  a.dimension == b.dimension and a.factor == b.factor and a.zero == b.zero
}
