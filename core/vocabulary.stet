// The units that a program wants recognized in text, and how they're spelled.
part vocabulary_text

import unicode
import ./dimension { Incompatible }
import ./fraction {
  DivisionByZero, Fraction, NotANumber, Overflow, split_leading_sign, split_numeral,
}
import ./punctuation { punctuation_of }
import ./quantity { Quantity }
import ./reading { Reading }
import ./spaces { next_squeezed, skip_spaces, squeezed, starts_with_char }
import ./symbols { as_written, is_letter_or_mark }
import ./text_error { TextError, malformed_at, missing_unit }
import ./unit { FactorNotPositive, Prefix, Unit }
import ./written_sum { Term, WrittenSum }

// The unit is known by its symbol, any plural and `spellings`. Each prefixed unit is known by its
// symbol and any plural.
pub data Entry { unit: Unit, spellings: List<Text> = [], prefixes: List<Prefix> = [] }

pub type VocabularyError =
  // This spelling would stand for units that differ in dimension, factor or zero.
  | ambiguous(Text)
  // This spelling couldn't be told from a plain number, or from the start of the next part.
  | bad_spelling(Text)

VocabularyError is Shown {
  fn text(self) -> Text {
    match self {
      :ambiguous(spelling) => "\"{spelling}\" would stand for two different units"
      :bad_spelling(spelling) => "\"{spelling}\" can't be a spelling, since it's empty or \"1\", or has a space at one end or "
        + "before a digit"
    }
  }
}

// `spellings` have their white space squeezed. The keys of `units` are those spellings as they're
// written after a number, so "1/4 cup" clashes with "(1/4 cup)". None has over `longest` bytes.
pub type Vocabulary { spellings: Set<Text>, units: Map<Text, Unit>, longest: Size }

pub fn Vocabulary.new(entries: [Entry]) -> Vocabulary
    fails VocabularyError | FactorNotPositive | Overflow {
  // No unit loses a spelling to one that differs from it.
  claim if succeeds {
    every entry in entries { result.knows(entry) }
  }

  var vocabulary = Vocabulary { spellings: Set(), units: Map(), longest: 0 }
  for at, entry in entries {
    // Later entries can't take a spelling from earlier ones.
    invariant every i in 0..at { vocabulary.knows(entries[i]) }

    vocabulary.add_unit(entry.unit)
    for count, spelling in entry.spellings {
      invariant every i in 0..at { vocabulary.knows(entries[i]) }
      invariant vocabulary.knows_unit(entry.unit)
      invariant every i in 0..count { vocabulary.finds(entry.spellings[i], entry.unit) }

      vocabulary.add(spelling, entry.unit)
    }

    for prefix in entry.prefixes { vocabulary.add_unit(entry.unit.prefixed(prefix)) }
  }

  vocabulary
}

// Looks up a spelling. If equal units share it, this returns the one that was listed first.
pub fn Vocabulary.find(self, spelling: Str) -> Unit? {
  plain = squeezed(spelling)
  if @spellings.has(plain) { @units.get(as_written(plain)) } else { none }
}

// A format may write a unit's symbol or its plural, and either has to read back.
fn Vocabulary.add_unit(edit self, unit: Unit) fails VocabularyError {
  claim if succeeds { @knows_unit(unit) }
  claim every other: Text {
    every known: Unit {
      if (old self).finds(other, known) { @finds(other, known) }
    }
  }

  @add(unit.symbol, unit)
  if unit.plural is some(plural) { @add(plural, unit) }
}

fn Vocabulary.add(edit self, spelling: Str, unit: Unit) fails VocabularyError {
  claim if succeeds { @finds(spelling, unit) }
  claim every other: Text {
    every known: Unit {
      if (old self).finds(other, known) { @finds(other, known) }
    }
  }

  plain = squeezed(spelling)
  if not is_spelling(plain) { fail VocabularyError.bad_spelling(spelling) }

  written = as_written(plain)
  if not measures_alike(@units.get_or_insert(written, unit), unit) {
    fail VocabularyError.ambiguous(spelling)
  }

  @spellings.add(plain)
  @longest = max(@longest, written.size)
}

// A spelling such as "ft 3" would swallow the next part's number in "5 ft 3 in".
fn is_spelling(spelling: Str) -> Bool {
  spelling != "1"
    and spelling.split(' ').all(word => not word.is_empty())
    and not (any at in 1..spelling.size { spelling[at - 1] == ' ' and spelling[at].is_digit() })
}

fn measures_alike(a: Unit, b: Unit) -> Bool {
  a.dimension == b.dimension and a.factor == b.factor and a.zero == b.zero
}

spec fn Vocabulary.knows(self, entry: Entry) -> Bool {
  @knows_unit(entry.unit) and every spelling in entry.spellings { @finds(spelling, entry.unit) }
}

spec fn Vocabulary.knows_unit(self, unit: Unit) -> Bool {
  @finds(unit.symbol, unit) and if unit.plural is some(plural) { @finds(plural, unit) }
}

spec fn Vocabulary.finds(self, spelling: Str, unit: Unit) -> Bool {
  opaque
  @find(spelling) is some(found)
    and found.dimension == unit.dimension
    and found.factor == unit.factor
    and found.zero == unit.zero
}
