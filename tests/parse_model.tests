// Compares the reading of text with a slow model, which follows the rules word for word. It finds
// the longest number by trying `Fraction.parse` on every prefix, and the longest spelling from a
// list.
import quantities {
  DivisionByZero, Fraction, Incompatible, NotANumber, Overflow, Quantity, TextError, Unit,
}
import random
import unicode
import ./fixtures { celsius, fahrenheit, foot, inch, kelvin, listing, meter, yard }

const plural_foot = foot.with_plural("fts")
const half_inch = inch.derive("½ in", Fraction(1, 2)).with_plural("½ ins")

// Each unit, with each way that it's written after a number.
const written: List<(Text, Unit)> = [
  ("m", meter),
  ("yd", yard),
  ("m2", meter.pow(2).named("m2")),
  ("ft", plural_foot),
  ("fts", plural_foot),
  ("'", foot.named("'")),
  ("in", inch),
  ("m in", inch.derive("m in", Fraction(3))),
  ("e", inch.derive("e", Fraction(1, 7))),
  ("(½ in)", half_inch),
  ("(½ ins)", half_inch),
  ("kK", kelvin.derive("kK", Fraction(1000))),
  ("°Ré", celsius.derive("°Ré", Fraction(5, 4))),
  ("°C", celsius),
  ("°F", fahrenheit),
  ("cK", kelvin.derive("cK", Fraction(1, 100))),
  ("m°C", celsius.derive("m°C", Fraction(1, 1000))),
]

const listed = listing(written.map(pair => pair.1))

// The tests of single cases say which text has an unknown unit and which is malformed.
type Refusal = unreadable | order | systems | zeros | dimensions | division | overflow
type Outcome = amount(Quantity, Text) | refused(Refusal)

fn squeeze(text: Str) -> Text { unicode.words("|{text}|").join(" ").trim_chars("|") }

fn has_sign(text: Str) -> Bool { ["+", "-", "−"].any(sign => text.starts_with(sign)) }

// Returns the longest number that the text starts with, which may have a sign.
fn longest_number(text: Str) -> Str? {
  for size in reverse 1..=text.size {
    numeral = text.slice(0, size) else continue
    if numeral.trim() != numeral { continue }
    _ = Fraction.parse(numeral) catch e {
      if e is NotANumber(_) { continue }
    }

    return numeral
  }

  none
}

fn longest_spelling(text: Str) -> (Text, Unit)? {
  written
    .filter(
      pair => text.strip_prefix(pair.0) is some(rest)
        and unicode.category(rest.char_list().first() else ' ').label[0] is not 'L' | 'M'
    )
    .max_by(pair => pair.0.size)
}

fn after_separator(text: Str) -> Str {
  start = text.trim_start()
  if start.starts_with("+") or start.starts_with(",") { start[1..].trim_start() } else { start }
}

// Whether only spaces, commas, "+" and dashes come before some number.
fn leads_to_number(text: Str) -> Bool {
  any at in 0..text.size {
    text.slice(0, at) is some(between)
      and between.char_list().all(character => " ,+-−–—".contains("{character}"))
      and longest_number(text[at..]) is not none
  }
}

fn has_slash_or_superscript(text: Str) -> Bool {
  "/\u{2044}⁰¹²³⁴⁵⁶⁷⁸⁹".char_list().any(first => text.trim_start().starts_with("{first}"))
}

// A reading is returned as its distance from the base units' zero.
fn model(original: Str, is_reading: Bool, is_line: Bool) -> Outcome {
  text = squeeze(original)
  var rest = text.trim_start(), units = List<Unit>(), sum = Fraction(0), is_plain = false
  is_negative = rest.starts_with("-") or rest.starts_with("−")
  while not is_plain {
    start = if units.is_empty() { rest } else { after_separator(rest) }
    numeral = longest_number(start) else break
    if has_sign(numeral) and not units.is_empty() { return :refused(:unreadable) }
    number = Fraction.parse(numeral) catch e {
      return :refused(if e is DivisionByZero(_) { :division } else { :overflow })
    }

    rest = start[numeral.size..]
    (spelling, unit) = longest_spelling(rest.trim_start()) else ("", Unit.one())
    is_plain = spelling.is_empty()
    if not is_plain { rest = rest.trim_start()[spelling.size..] }
    if units.last() is some(last) {
      if is_plain { return :refused(:unreadable) }
      if last.dimension != unit.dimension { return :refused(:dimensions) }
      if last.factor.compare(unit.factor) <= 0 { return :refused(:order) }
      size = last.factor_to(unit)
      if number.compare(size) >= 0 and not size.is_whole() { return :refused(:systems) }
    }

    units.push(unit)
    sum = sum.add(number.abs().mul(unit.factor))
  }

  is_at_break = rest.is_blank() or (is_line and (rest.starts_with(" ") or rest.starts_with(",")))
  is_cut_short = leads_to_number(rest) or (is_plain and has_slash_or_superscript(rest))
  if units.is_empty() or not is_at_break or is_cut_short { return :refused(:unreadable) }

  if is_reading and units.any(unit => unit.zero != units[0].zero) { return :refused(:zeros) }
  signed = if is_negative { sum.neg() } else { sum }
  base_amount = if is_reading { signed.add(units[0].zero) } else { signed }
  :amount(Quantity { base_amount, dimension: units[0].dimension }, rest.trim_start())
}

fn actual(text: Str, is_reading: Bool, is_line: Bool) -> Outcome {
  (quantity, rest) = read_as(text, is_reading, is_line) catch e {
    return :refused(match e {
      TextError(:unknown_unit(piece)) | TextError(:malformed(piece)) => {
        expect text.contains(piece) and (not piece.is_empty() or unicode.trim(text).is_empty())
        :unreadable
      }
      TextError(:out_of_order(_)) => :order
      TextError(:two_systems(_)) => :systems
      TextError(:different_zeros) => :zeros
      Incompatible(_) => :dimensions
      DivisionByZero(_) => :division
      Overflow(_) => :overflow
    })
  }

  expect text.ends_with(rest)
  :amount(quantity, squeeze(rest))
}

fn read_as(text: Str, is_reading: Bool, is_line: Bool) -> (Quantity, Str) {
  if not is_reading {
    if is_line { return listed.parse_leading_quantity(text) }
    return (listed.parse_quantity(text), "")
  }

  (reading, rest) = if is_line {
    listed.parse_leading_reading(text)
  } else {
    (listed.parse_reading(text), "")
  }

  (Quantity { base_amount: reading.base_amount, dimension: reading.dimension }, rest)
}

fn expect_agreement(text: Str) {
  for is_reading in [false, true] {
    for is_line in [false, true] {
      expect (text, actual(text, is_reading, is_line)) == (text, model(text, is_reading, is_line))
    }
  }
}

const numbers: List<Text> = [
  "0", "1", "12", "183", "2.", ".5", "1.5e1", "3E-1", "3/4", "1 1/2", "⅜", "1½",
]

const gaps: List<Text> = ["", " ", " ", "\u{a0}\t"]
const separators: List<Text> = ["", "", "", "", "+", "+", ",", ",", "-", "–", ", —"]
const strays = "01./\u{2044}²eE½+-−,() xé\u{301}".char_list()

// Builds text that's well formed or nearly so, since random text is refused at once.
fn sample(edit rng: random.Rng) -> Text {
  var pieces = List<Text>(), unit = rng.below(written.size)
  for _ in 0..=rng.below(3) {
    for choices in [gaps, separators, gaps, numbers, gaps] {
      pieces.push(choices[rng.below(choices.size)])
    }

    pieces.push(written[unit % written.size].0)
    unit += 1 + rng.below(2)
  }

  pieces[2] = ""
  for _ in 0..rng.below(3) {
    pieces[rng.below(pieces.size)] = if rng.below(3) == 0 {
      ""
    } else {
      "{strays[rng.below(strays.size)]}"
    }
  }

  pieces.join("") + ["", "", " ", " of  it", ", 2"][rng.below(5)]
}

test "text that's nearly an amount is read as the model reads it" (seed: Int) {
  var rng = random.new(seed)
  for _ in 0..5 { expect_agreement(sample(edit rng)) }
}

test "so is every short text of a number's characters" {
  characters: List<Text> = ["", "1", "0", ".", "/", "e", "-", "½", " "]
  start = each(characters) + each(characters)
  for third in characters {
    for fourth in characters {
      for end in ["", "2 m"] { expect_agreement(start + third + fourth + end) }
    }
  }
}

test "any text is read or refused, without a panic" (text: Text, start: Bool) {
  _ = actual(if start { "1 ft {text}" } else { text }, each(false, true), each(false, true))
}

test "the samples reach each outcome often" {
  var rng = random.new(1), counts = Map<Text, Int>()
  for _ in 0..500 {
    counts.increment(match model(sample(edit rng), true, true) {
      :amount(_, _) => "amount"
      :refused(refusal) => refusal.name
    })
  }

  for name in ["amount", "unreadable", "order", "systems", "zeros", "dimensions"] {
    expect (counts.get(name) else 0) >= 5
  }
}
