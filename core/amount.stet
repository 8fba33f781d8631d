// An amount as text gives it, in parts, such as "-5 ft 3 in".
import ./dimension { Incompatible, check_same }
import ./fraction { DivisionByZero, Fraction, Overflow }
import ./quantity { Quantity }
import ./reading { Reading }
import ./unit { Unit }

pub type TextError =
  // This follows a number, and isn't in the vocabulary.
  | unknown_unit(Text)
  | malformed(Text)
  // This unit isn't smaller than the one before it.
  | out_of_order(Text)
  // A reading's units have to share a zero. Otherwise there's no telling which one to apply.
  | different_zeros

TextError is Shown {
  fn text(self) -> Text {
    match self {
      :unknown_unit(piece) => "\"{piece}\" isn't a known unit"
      :malformed(piece) => "an amount can't be read at \"{piece}\""
      :out_of_order(symbol) => "{symbol} has to be smaller than the unit before it"
      :different_zeros => "a reading can't be given in units that have different zeros"
    }
  }
}

pub data Part { number: Fraction, unit: Unit }

// The sign covers every part.
pub type Amount { pub readonly is_negative: Bool, pub readonly parts: List<Part> }

pub fn Amount.new(is_negative: Bool) -> Amount { Amount { is_negative, parts: [] } }

// Each part is checked as it's read, so no text gets further than a vocabulary has units.
pub fn Amount.push(edit self, take part: Part) fails TextError | Incompatible {
  if @parts.last() is some(last) {
    check_same(last.unit.dimension, part.unit.dimension)
    if part.unit.factor.compare(last.unit.factor) >= 0 {
      fail TextError.out_of_order(part.unit.symbol)
    }
  }

  @parts.push(part)
}

pub fn Amount.quantity(self) -> Quantity fails Overflow {
  Quantity { base_amount: @added_to(Fraction(0)), dimension: @first_unit().dimension }
}

// The zero is applied once, and the sign doesn't cover it.
pub fn Amount.reading(self) -> Reading fails TextError | Overflow {
  first = @first_unit()
  if @parts.any(part => part.unit.zero != first.zero) { fail TextError.different_zeros }
  Reading.in_base_units(@added_to(first.zero), first.dimension)
}

fn Amount.first_unit(self) -> read Unit {
  first = @parts.first() else panic("text has at least one part")
  first.unit
}

// Adds the parts, in base units, to `start`. Only the answer has to be within the limit, so nothing
// before it is made a Fraction.
fn Amount.added_to(self, start: Fraction) -> Fraction fails Overflow {
  var top = start.numerator, bottom = start.denominator
  for part in @parts {
    above = part.number.numerator.mul(part.unit.factor.numerator).mul(bottom)
    below = part.number.denominator.mul(part.unit.factor.denominator)
    top = if @is_negative { top.mul(below).sub(above) } else { top.mul(below).add(above) }
    bottom = bottom.mul(below)
  }

  Fraction.from_big(top, bottom) catch DivisionByZero(_) { panic("a denominator is positive") }
}
