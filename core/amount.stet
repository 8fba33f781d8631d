// An amount as text gives it, in parts, such as "-5 ft 3 in".
import ./dimension { Incompatible, check_same }
import ./fraction { DivisionByZero, Fraction, Overflow, Ratio, divides, fits, order }
import ./quantity { Quantity }
import ./reading { Reading }
import ./unit { Unit, is_less }

pub type TextError =
  // This follows a number, and isn't in the vocabulary.
  | unknown_unit(Text)
  | malformed(Text)
  // This unit isn't smaller than the one before it.
  | out_of_order(Text)
  // The part in this unit is at least one of the unit before it, which isn't a whole number of this
  // one. Adding it could double an amount such as "8 oz, 225 g".
  | two_systems(Text)
  // A reading's units have to share a zero. Otherwise there's no telling which one to apply.
  | different_zeros

TextError is Shown {
  fn text(self) -> Text {
    match self {
      :unknown_unit(piece) => "\"{piece}\" isn't a known unit"
      :malformed(piece) => "an amount can't be read at \"{piece}\""
      :out_of_order(symbol) => "{symbol} has to be smaller than the unit before it"
      :two_systems(symbol) => "the part in {symbol} may be the same amount in another system"
      :different_zeros => "a reading can't be given in units that have different zeros"
    }
  }
}

pub data Part { number: Fraction, unit: Unit }

// The sign covers every part.
pub type Amount { pub readonly is_negative: Bool, pub readonly parts: List<Part> }
  claim every i in 1..@parts.size { @parts[0].unit.dimension == @parts[i].unit.dimension }
  claim every i in 1..@parts.size { order(@parts[i].unit.factor, @parts[i - 1].unit.factor) < 0 }
  claim every i in 1..@parts.size { @parts[i].adds_to(@parts[i - 1].unit) }

pub fn Amount.new(is_negative: Bool) -> Amount { Amount { is_negative, parts: [] } }

// Each part is checked as it's read, so no text gets further than a vocabulary has units.
pub fn Amount.push(edit self, take part: Part) fails TextError | Incompatible {
  spec before = old @parts

  claim (fails Incompatible)
    == (before.size > 0 and before[0].unit.dimension != part.unit.dimension)
  claim succeeds
    == (before.is_empty()
      or (before[0].unit.dimension == part.unit.dimension
        and order(part.unit.factor, before[before.size - 1].unit.factor) < 0
        and part.adds_to(before[before.size - 1].unit)))
  claim @is_negative == old @is_negative
  claim if succeeds { identical(@parts, old @parts + [part]) }

  if @parts.last() is some(last) {
    check_same(@parts[0].unit.dimension, part.unit.dimension)
    if part.unit.factor.compare(last.unit.factor) >= 0 {
      fail TextError.out_of_order(part.unit.symbol)
    }

    if part.could_restate(last.unit) { fail TextError.two_systems(part.unit.symbol) }
  }

  @parts.push(part)
}

fn Part.could_restate(self, larger: Unit) -> Bool {
  claim result == not @adds_to(larger)

  // One of the larger unit is top/bottom of this part's. As a Fraction, that could overflow.
  top = larger.factor.numerator.mul(@unit.factor.denominator)
  bottom = larger.factor.denominator.mul(@unit.factor.numerator)
  if @number.numerator.mul(bottom).compare(top.mul(@number.denominator)) < 0 { return false }

  division = top.magnitude.div_rem(bottom.magnitude) else panic("a factor is positive")
  not division.remainder.is_zero()
}

pub fn Amount.quantity(self) -> Quantity fails Overflow {
  spec exact = @sum_from(Ratio { top: 0, bottom: 1 }, @parts.size)

  proved require @parts.size > 0
  claim succeeds == fits(exact.top, exact.bottom)
  claim if succeeds { result.base_amount.equals(exact.top, exact.bottom) }
  claim if succeeds { identical(result.dimension, @parts[0].unit.dimension) }

  Quantity { base_amount: @added_to(Fraction(0)), dimension: @parts[0].unit.dimension }
}

// The zero is applied once, and the sign doesn't cover it.
pub fn Amount.reading(self) -> Reading fails TextError | Overflow {
  spec exact = @sum_from(@parts[0].unit.zero.ratio(), @parts.size)

  proved require @parts.size > 0
  claim (fails TextError) == not @has_one_zero()
  claim succeeds == (@has_one_zero() and fits(exact.top, exact.bottom))
  claim if succeeds { result.base_amount.equals(exact.top, exact.bottom) }
  claim if succeeds { identical(result.dimension, @parts[0].unit.dimension) }

  first = @parts[0].unit
  if @parts.any(part => part.unit.zero != first.zero) { fail TextError.different_zeros }
  Reading.in_base_units(@added_to(first.zero), first.dimension)
}

// Adds the parts, in base units, to `start`. Only the answer has to be within the limit, so nothing
// before it is made a Fraction.
fn Amount.added_to(self, start: Fraction) -> Fraction fails Overflow {
  spec exact = @sum_from(start.ratio(), @parts.size)

  claim succeeds == fits(exact.top, exact.bottom)
  claim if succeeds { result.equals(exact.top, exact.bottom) }

  var top = start.numerator, bottom = start.denominator
  for at, part in @parts {
    invariant Ratio { top: top.value(), bottom: bottom.value() } == @sum_from(start.ratio(), at)

    above = part.number.numerator.mul(part.unit.factor.numerator).mul(bottom)
    below = part.number.denominator.mul(part.unit.factor.denominator)
    top = if @is_negative { top.mul(below).sub(above) } else { top.mul(below).add(above) }
    bottom = bottom.mul(below)
  }

  Fraction.from_big(top, bottom) catch DivisionByZero(_) { panic("a denominator is positive") }
}

// Whether the part is more of an amount in the larger unit, and not that amount said again. It's
// either less than one of that unit, as a format's parts are, or in a subdivision of it.
spec fn Part.adds_to(self, larger: Unit) -> Bool {
  is_less(@number, @unit, larger) or divides(@unit.factor, larger.factor)
}

spec fn Amount.has_one_zero(self) -> Bool {
  every part in @parts { part.unit.zero == @parts[0].unit.zero }
}

// `start`, plus the first `count` parts in base units. Each has the amount's sign.
spec fn Amount.sum_from(self, start: Ratio, count: Int) -> Ratio {
  claim if start.bottom > 0 { result.bottom > 0 }

  if count <= 0 or count > @parts.size { return start }
  (sum, part) = (@sum_from(start, count - 1), @parts[count - 1])
  top = (if @is_negative { -1 } else { 1 }) * part.number.top() * part.unit.factor.top()
  bottom = part.number.bottom() * part.unit.factor.bottom()
  Ratio { top: sum.top * bottom + top * sum.bottom, bottom: sum.bottom * bottom }
}
