// The sum that a text such as "-5 ft 3 in" stands for: which terms it may have, and its value.
import ./dimension { Incompatible, check_same }
import ./fraction { DivisionByZero, Fraction, Overflow, Ratio, divides, fits, order }
import ./quantity { Quantity }
import ./reading { Reading }
import ./text_error { TextError }
import ./unit { Unit, is_less }

// One part of a text, such as "3 in".
pub data Term { number: Fraction, unit: Unit }

// The sign covers every term.
pub type WrittenSum { pub readonly is_negative: Bool, pub readonly terms: List<Term> }
  claim every i in 1..@terms.size { @terms[0].unit.dimension == @terms[i].unit.dimension }
  claim every i in 1..@terms.size { order(@terms[i].unit.factor, @terms[i - 1].unit.factor) < 0 }
  claim every i in 1..@terms.size { @terms[i].avoids_two_systems(@terms[i - 1].unit) }

pub fn WrittenSum.new(is_negative: Bool) -> WrittenSum { WrittenSum { is_negative, terms: [] } }

// Each term is checked as it's read, so no text gets further than a vocabulary has units.
pub fn WrittenSum.push(edit self, take term: Term) fails TextError | Incompatible {
  spec before = old @terms

  claim (fails Incompatible)
    == (before.size > 0 and before[0].unit.dimension != term.unit.dimension)
  claim succeeds
    == (before.is_empty()
      or (before[0].unit.dimension == term.unit.dimension
        and order(term.unit.factor, before[before.size - 1].unit.factor) < 0
        and term.avoids_two_systems(before[before.size - 1].unit)))
  claim @is_negative == old @is_negative
  claim if succeeds { identical(@terms, old @terms + [term]) }

  if @terms.last() is some(last) {
    check_same(@terms[0].unit.dimension, term.unit.dimension)
    if term.unit.factor.compare(last.unit.factor) >= 0 {
      fail TextError.out_of_order(term.unit.symbol)
    }

    if term.makes_two_systems(last.unit) { fail TextError.two_systems(term.unit.symbol) }
  }

  @terms.push(term)
}

// The rule behind `TextError.two_systems`, for a term that follows one in the larger unit.
fn Term.makes_two_systems(self, larger: Unit) -> Bool {
  claim result == not @avoids_two_systems(larger)

  // One of the larger unit is top/bottom of this term's. As a Fraction, that could overflow.
  top = larger.factor.numerator.mul(@unit.factor.denominator)
  bottom = larger.factor.denominator.mul(@unit.factor.numerator)
  if @number.numerator.mul(bottom).compare(top.mul(@number.denominator)) < 0 { return false }

  division = top.magnitude.div_rem(bottom.magnitude) else panic("a factor is positive")
  not division.remainder.is_zero()
}

pub fn WrittenSum.quantity(self) -> Quantity fails Overflow {
  spec exact = @sum_from(Ratio { top: 0, bottom: 1 }, @terms.size)

  proved require @terms.size > 0
  claim succeeds == fits(exact.top, exact.bottom)
  claim if succeeds { result.base_amount.equals(exact.top, exact.bottom) }
  claim if succeeds { identical(result.dimension, @terms[0].unit.dimension) }

  Quantity { base_amount: @added_to(Fraction(0)), dimension: @terms[0].unit.dimension }
}

// The zero is applied once, and the sign doesn't cover it.
pub fn WrittenSum.reading(self) -> Reading fails TextError | Overflow {
  spec exact = @sum_from(@terms[0].unit.zero.ratio(), @terms.size)

  proved require @terms.size > 0
  claim (fails TextError) == not @has_one_zero()
  claim succeeds == (@has_one_zero() and fits(exact.top, exact.bottom))
  claim if succeeds { result.base_amount.equals(exact.top, exact.bottom) }
  claim if succeeds { identical(result.dimension, @terms[0].unit.dimension) }

  first = @terms[0].unit
  if @terms.any(term => term.unit.zero != first.zero) { fail TextError.different_zeros }
  Reading.in_base_units(@added_to(first.zero), first.dimension)
}

// Adds the terms, in base units, to `start`. Only the answer has to be within the limit, so nothing
// before it is made a Fraction.
fn WrittenSum.added_to(self, start: Fraction) -> Fraction fails Overflow {
  spec exact = @sum_from(start.ratio(), @terms.size)

  claim succeeds == fits(exact.top, exact.bottom)
  claim if succeeds { result.equals(exact.top, exact.bottom) }

  var top = start.numerator, bottom = start.denominator
  for at, term in @terms {
    invariant Ratio { top: top.value(), bottom: bottom.value() } == @sum_from(start.ratio(), at)

    above = term.number.numerator.mul(term.unit.factor.numerator).mul(bottom)
    below = term.number.denominator.mul(term.unit.factor.denominator)
    top = if @is_negative { top.mul(below).sub(above) } else { top.mul(below).add(above) }
    bottom = bottom.mul(below)
  }

  Fraction.from_big(top, bottom) catch DivisionByZero(_) { panic("a denominator is positive") }
}

// Whether the term is more of an amount in the larger unit, and not that amount said again. It's
// either less than one of that unit, as a format's parts are, or in a subdivision of it.
spec fn Term.avoids_two_systems(self, larger: Unit) -> Bool {
  is_less(@number, @unit, larger) or divides(@unit.factor, larger.factor)
}

spec fn WrittenSum.has_one_zero(self) -> Bool {
  every term in @terms { term.unit.zero == @terms[0].unit.zero }
}

// `start`, plus the first `count` terms in base units. Each has the sum's sign.
spec fn WrittenSum.sum_from(self, start: Ratio, count: Int) -> Ratio {
  claim if start.bottom > 0 { result.bottom > 0 }

  if count <= 0 or count > @terms.size { return start }
  (sum, term) = (@sum_from(start, count - 1), @terms[count - 1])
  top = (if @is_negative { -1 } else { 1 }) * term.number.top() * term.unit.factor.top()
  bottom = term.number.bottom() * term.unit.factor.bottom()
  Ratio { top: sum.top * bottom + top * sum.bottom, bottom: sum.bottom * bottom }
}
