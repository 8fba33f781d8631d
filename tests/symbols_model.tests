// A symbol has to mean its unit to someone who reads it. Here each letter stands for a prime, so
// the right value of any symbol is known, and a reader that shares no code with the package works
// out the value of the symbol that was written.
import quantities { Dimension, Format, Fraction, Notation, Prefix, Quantity, Reading, Style, Unit }

const letters = Map<Char, Int>.of_pairs([('m', 2), ('s', 3), ('Ω', 5), ('k', 7)])
const superscripts = "⁰¹²³⁴⁵⁶⁷⁸⁹".char_list()

// Reads by the usual rules. What's written together binds first, as a prefix does, then a power,
// and then products and quotients from the left.
type Reader { rest: List<Char> }

fn Reader.skip(edit self, choices: Str) -> Bool {
  next = @rest.first() else return false
  if not choices.char_list().has(next) { return false }
  _ = @rest.remove(0)
  true
}

fn Reader.number(edit self, digits: [Char]) -> Int? {
  var number: Int? = none
  while @rest.first() is some(next) and digits.find(next) is some(digit) {
    number = (number else 0) * 10 + digit
    _ = @rest.remove(0)
  }

  number
}

fn Reader.word(edit self) -> Fraction? {
  size = @rest.size
  var value = Fraction(@number("0123456789".char_list()) else 1)
  while @rest.first() is some(next) and letters.get(next) is some(prime) {
    value = value.mul(Fraction(prime))
    _ = @rest.remove(0)
  }

  if @skip("(") {
    value = value.mul(try @product())
    if not @skip(")") { return none }
  }

  if @rest.size < size { value } else { none }
}

// An exponent is written as in "m^-2", "m⁻²" or "m2".
fn Reader.power(edit self) -> Fraction? {
  word = try @word()
  is_negative = if @skip("^") { @skip("-") } else { @skip("⁻") }
  exponent = @number("0123456789".char_list()) else @number(superscripts) else 1
  word.pow(if is_negative { -exponent } else { exponent })
}

fn Reader.product(edit self) -> Fraction? {
  var value = try @power()
  loop {
    if @skip("/÷") {
      value = value.div(try @power())
    } else if @skip("·⋅×*.- ") {
      value = value.mul(try @power())
    } else {
      return value
    }
  }
}

// Returns none if the symbol is malformed.
fn value_of(symbol: Str) -> Fraction? {
  if symbol.is_empty() { return Fraction(1) }
  var reader = Reader { rest: symbol.char_list() }
  value = try reader.product()
  if reader.rest.is_empty() { value } else { none }
}

expect value_of("m/s·Ω") == Fraction(10, 3) and value_of("m/(s Ω)") == Fraction(2, 15)
expect value_of("ks⁻¹") == Fraction(1, 21) and value_of("k(s^-1)") == Fraction(7, 3)
expect value_of("m³^2") is none and value_of("m/") is none and value_of("^2") is none

// What a user might declare.
const declared: List<Text> = [
  "m",
  "kΩ",
  "1",
  "",
  "10m",
  "m^2",
  "s^-1",
  "m²",
  "m⁴",
  "s⁻¹",
  "m3",
  "m/s",
  "m÷s",
  "1/s",
  "1/4 m",
  "Ω·m",
  "Ω⋅m",
  "Ω×m",
  "Ω*m",
  "Ω.m",
  "Ω-m",
  "Ω m",
  "(m/s)",
]

fn pick(choice: u8) -> Str { declared[Int(choice) % declared.size] }

fn meaning(symbol: Str) -> Fraction { value_of(symbol) else panic("it's well formed") }

fn unit_for(choice: u8) -> Unit { Unit.one().derive(pick(choice), meaning(pick(choice))) }

type Exponent = Int where -2 <= it <= 2
type Step = times(u8) | times_on_left(u8) | over(u8) | under(u8) | power(Exponent) | prefix

test "a compound unit's symbol reads as that unit" (first: u8, steps: [Step; 4]) {
  var unit = unit_for(first)
  for step in steps {
    unit = match step {
      :times(other) => unit.mul(unit_for(other))
      :times_on_left(other) => unit_for(other).mul(unit)
      :over(other) => unit.div(unit_for(other))
      :under(other) => unit_for(other).div(unit)
      :power(exponent) => unit.pow(exponent)
      :prefix => unit.prefixed(Prefix { symbol: "k", factor: meaning("k") })
    }

    expect value_of(unit.symbol) == unit.factor
  }
}

test "a dimension's name and symbol read as that dimension" (bases: [(u8, Exponent); 3]) {
  var dimension = Dimension.scalar(), value = Fraction(1)
  for (choice, exponent) in bases {
    dimension = dimension.mul(Dimension.base(pick(choice), pick(choice)).pow(exponent))
    value = value.mul(meaning(pick(choice)).pow(exponent))
    expect value_of(dimension.base_symbol()) == value
    expect dimension.is_scalar() or value_of("{dimension}") == value
  }
}

// Returns the longest number that the text starts with.
fn leading_number(text: Str) -> Fraction? {
  for size in reverse 1..=text.size {
    return Fraction.parse(text.first_bytes(size)) catch _ { continue }
  }

  none
}

test "the number that a reader sees is the amount, whatever symbol follows it" {
  base = Unit.base("anything", each(declared + [".5 m", "½ m"]))
  amount = Fraction(each(0, 3, 8, -21), 4)
  style = Style { step: Fraction(1, 4), notation: each(Notation.all), gap: each("", " ") }
  for unit in [base, base.pow(2), Unit.one().div(base)] {
    (quantity, reading) = (Quantity(amount, unit), Reading(amount, unit))
    expect leading_number(Format([unit], style).text(quantity)) == amount
    expect leading_number(Format([unit], style).reading_text(reading)) == amount
    expect leading_number("{quantity}") == amount
    expect leading_number("{reading}".trim_prefix("a reading of ")) == amount
  }
}
