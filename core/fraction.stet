// Exact fractions, which every amount, factor and zero is made of.
part numerals, powers, reduced, total

import big { Integer, Nat }
import ./gcd as euclid { gcd }
import ./spaces { skip_spaces }

// The most bits that a numerator or a denominator may have, in lowest terms. That's about 1,233
// digits, and enough for any F64. Without a limit, repeated arithmetic would silently get slower
// and slower.
pub const max_bits = 4096

// An exact answer needed more than `max_bits`, or a dimension's exponent didn't fit in an Int.
// README.md lists the calls that also limit a number on the way to their answer.
pub data Overflow {}

Overflow is Shown {
  fn text(self) -> Text { "the exact answer is too large to represent" }
}

pub data DivisionByZero {}

DivisionByZero is Shown {
  fn text(self) -> Text { "division by zero" }
}

// A rational number. It's always in lowest terms, so `==` compares values.
pub type Fraction { pub readonly numerator: Integer, pub readonly denominator: Integer }
  claim @bottom() > 0 and gcd(@top().abs(), @bottom()) == 1
  claim within_limit(@top(), @bottom())

Fraction is Equal

// Prints as "3" or "-5/9".
Fraction is Shown {
  fn text(self) -> Text {
    if @is_whole() { "{@numerator}" } else { "{@numerator}/{@denominator}" }
  }
}

// As with `/`, a zero denominator is the caller's mistake. For one from outside, use `div`.
pub fn Fraction.new(numerator: Int, denominator: Int = 1) -> Fraction {
  require denominator != 0
  claim result.equals(numerator, denominator)
  claim if denominator == 1 { result.is_integer(numerator) }

  Fraction.from_big(Integer.from_int(numerator), Integer.from_int(denominator)) catch _ {
    panic("an Int is within the limit")
  }
}

pub fn Fraction.from_big(numerator: Integer, denominator: Integer) -> Fraction
    fails DivisionByZero | Overflow {
  claim (fails DivisionByZero) == (denominator.value() == 0)
  claim if denominator.value() != 0 { succeeds == fits(numerator.value(), denominator.value()) }
  claim if succeeds { result.equals(numerator.value(), denominator.value()) }

  if denominator.is_zero() { fail DivisionByZero {} }
  if denominator.negative {
    reduce(numerator.neg(), denominator.neg())
  } else {
    reduce(numerator, denominator)
  }
}

internal fn Fraction.from_nat(number: Nat) -> Fraction fails Overflow {
  claim succeeds == fits(number.value(), 1)
  claim if succeeds { result.is_integer(number.value()) }

  if number.bit_length() > max_bits { fail Overflow {} }
  Fraction { numerator: number.to_integer(), denominator: Integer.from_int(1) }
}

pub fn Fraction.is_whole(self) -> Bool {
  claim result == (@bottom() == 1)

  @denominator.to_int() == 1
}

// Returns -1, 0 or 1.
pub fn Fraction.sign(self) -> Int {
  claim result == @top().sign()

  @numerator.sign()
}

// Returns -1, 0 or 1, as this is less than, equal to or greater than `other`.
pub fn Fraction.compare(self, other: Fraction) -> Int {
  claim result == order(self, other)

  @numerator.mul(other.denominator).compare(other.numerator.mul(@denominator))
}

pub fn Fraction.neg(self) -> Fraction {
  claim result.top() == -@top() and result.bottom() == @bottom()

  Fraction { numerator: @numerator.neg(), denominator: @denominator }
}

pub fn Fraction.abs(self) -> Fraction {
  claim result.top() == @top().abs() and result.bottom() == @bottom()

  Fraction { numerator: @numerator.abs(), denominator: @denominator }
}

pub fn Fraction.add(self, other: Fraction) -> Fraction fails Overflow {
  claim succeeds == sum_fits(self, other)
  claim if succeeds { result.is_sum(self, other) }

  reduced_sum(@numerator, @denominator, other).into_fraction()
}

pub fn Fraction.sub(self, other: Fraction) -> Fraction fails Overflow {
  claim succeeds == difference_fits(self, other)
  claim if succeeds { result.is_difference(self, other) }

  @add(other.neg())
}

pub fn Fraction.mul(self, other: Fraction) -> Fraction fails Overflow {
  claim succeeds == product_fits(self, other)
  claim if succeeds {
    result.equals(@top() * other.top(), @bottom() * other.bottom())
  }

  reduce(@numerator.mul(other.numerator), @denominator.mul(other.denominator))
}

pub fn Fraction.div(self, other: Fraction) -> Fraction fails DivisionByZero | Overflow {
  claim (fails DivisionByZero) == (other.top() == 0)
  claim succeeds == quotient_fits(self, other)
  claim if succeeds {
    result.equals(@top() * other.bottom(), @bottom() * other.top())
  }

  Fraction.from_big(@numerator.mul(other.denominator), @denominator.mul(other.numerator))
}

// Multiplies by a count, which needn't be within the limit itself.
internal fn Fraction.times(self, count: Nat) -> Fraction fails Overflow {
  claim succeeds == fits(count.value() * @top(), @bottom())
  claim if succeeds { result.equals(count.value() * @top(), @bottom()) }

  reduce(count.to_integer().mul(@numerator), @denominator)
}

// Returns self * factor + offset, where only the answer has to fit.
internal fn Fraction.mul_add(self, factor: Fraction, offset: Fraction) -> Fraction fails Overflow {
  claim succeeds == multiply_add_fits(self, factor, offset)
  claim if succeeds { result.is_multiply_add(self, factor, offset) }

  below = @denominator.mul(factor.denominator)
  above = @numerator.mul(factor.numerator).mul(offset.denominator).add(offset.numerator.mul(below))
  reduce(above, below.mul(offset.denominator))
}

// Returns (self - offset) / factor, where only the answer has to fit.
internal fn Fraction.undo_mul_add(self, factor: Fraction, offset: Fraction) -> Fraction
    fails Overflow {
  proved require factor.top() > 0
  claim succeeds == subtract_divide_fits(self, offset, factor)
  claim if succeeds { @is_multiply_add(result, factor, offset) }

  above = @numerator.mul(offset.denominator).sub(offset.numerator.mul(@denominator))
  below = @denominator.mul(offset.denominator)
  reduce(above.mul(factor.denominator), below.mul(factor.numerator))
}

// The claims are written in these terms, whose arithmetic has no limits.

pub spec fn Fraction.top(self) -> Int { @numerator.value() }

pub spec fn Fraction.bottom(self) -> Int { @denominator.value() }

// A value that needn't be in lowest terms, or within the limit.
pub spec data Ratio { top: Int, bottom: Int }

pub spec fn Fraction.ratio(self) -> Ratio { Ratio { top: @top(), bottom: @bottom() } }

// Whether this is exactly top/bottom.
pub spec fn Fraction.equals(self, top: Int, bottom: Int) -> Bool {
  opaque
  @top() * bottom == top * @bottom()
}

pub spec fn Fraction.is_integer(self, n: Int) -> Bool { @top() == n and @bottom() == 1 }

pub spec fn Fraction.is_sum(self, a: Fraction, b: Fraction) -> Bool {
  @equals(a.top() * b.bottom() + b.top() * a.bottom(), a.bottom() * b.bottom())
}

pub spec fn Fraction.is_difference(self, a: Fraction, b: Fraction) -> Bool {
  @equals(a.top() * b.bottom() - b.top() * a.bottom(), a.bottom() * b.bottom())
}

pub spec fn Fraction.is_product(self, a: Fraction, b: Fraction) -> Bool {
  @equals(a.top() * b.top(), a.bottom() * b.bottom())
}

pub spec fn Fraction.is_quotient(self, a: Fraction, b: Fraction) -> Bool {
  @equals(a.top() * b.bottom(), a.bottom() * b.top())
}

// Whether this is exactly a * b + c.
pub spec fn Fraction.is_multiply_add(self, a: Fraction, b: Fraction, c: Fraction) -> Bool {
  below = a.bottom() * b.bottom()
  @equals(a.top() * b.top() * c.bottom() + c.top() * below, below * c.bottom())
}

// The sign of a - b.
pub spec fn order(a: Fraction, b: Fraction) -> Int {
  (a.top() * b.bottom() - b.top() * a.bottom()).sign()
}

// Whether `large` is a whole number of `small`.
pub spec fn divides(small: Fraction, large: Fraction) -> Bool {
  small.top() > 0 and large.top() * small.bottom() % (large.bottom() * small.top()) == 0
}

// Whether top/bottom is within the limit once it's in lowest terms.
pub spec fn fits(top: Int, bottom: Int) -> Bool {
  opaque
  common = gcd(top.abs(), bottom.abs())
  common > 0 and within_limit(top.abs() / common, bottom.abs() / common)
}

pub spec fn sum_fits(a: Fraction, b: Fraction) -> Bool {
  fits(a.top() * b.bottom() + b.top() * a.bottom(), a.bottom() * b.bottom())
}

pub spec fn difference_fits(a: Fraction, b: Fraction) -> Bool {
  fits(a.top() * b.bottom() - b.top() * a.bottom(), a.bottom() * b.bottom())
}

pub spec fn product_fits(a: Fraction, b: Fraction) -> Bool {
  fits(a.top() * b.top(), a.bottom() * b.bottom())
}

pub spec fn quotient_fits(a: Fraction, b: Fraction) -> Bool {
  b.top() != 0 and fits(a.top() * b.bottom(), a.bottom() * b.top())
}

// Whether a * b + c is within the limit.
pub spec fn multiply_add_fits(a: Fraction, b: Fraction, c: Fraction) -> Bool {
  below = a.bottom() * b.bottom()
  fits(a.top() * b.top() * c.bottom() + c.top() * below, below * c.bottom())
}

// Whether (a - b) / c is within the limit.
pub spec fn subtract_divide_fits(a: Fraction, b: Fraction, c: Fraction) -> Bool {
  above = a.top() * b.bottom() - b.top() * a.bottom()
  fits(above * c.bottom(), a.bottom() * b.bottom() * c.top())
}

spec fn within_limit(top: Int, bottom: Int) -> Bool {
  big.bit_size(top.abs()) <= max_bits and big.bit_size(bottom) <= max_bits
}

// A value that some Fraction has is within the limit, however it's written.
pub proof fn value_fits(known: Fraction, top: Int, bottom: Int) {
  require bottom > 0, known.equals(top, bottom)
  claim fits(top, bottom)

  common = gcd(top.abs(), bottom)
  euclid.divides_both(top.abs(), bottom)
  euclid.reduces(top.abs(), bottom)
  euclid.lowest_terms_are_unique(
    known.top().abs(),
    known.bottom(),
    top.abs() / common,
    bottom / common,
  )
}

// Whether a value is within the limit doesn't depend on how it's written.
pub proof fn fits_by_value(a: Int, b: Int, c: Int, d: Int) {
  require b > 0, d > 0, a * d == c * b
  claim fits(a, b) == fits(c, d)

  euclid.same_lowest_terms(a.abs(), b, c.abs(), d)
}

// Each value has only one Fraction.
pub proof fn same_value(a: Fraction, b: Fraction, top: Int, bottom: Int) {
  require bottom > 0, a.equals(top, bottom), b.equals(top, bottom)
  claim a == b

  prove a.top() * b.bottom() == b.top() * a.bottom()

  euclid.lowest_terms_are_unique(a.top().abs(), a.bottom(), b.top().abs(), b.bottom())
  a.numerator.equals_by_value(b.numerator)
  a.denominator.equals_by_value(b.denominator)
}

proof fn in_lowest_terms(x: Fraction, top: Int, bottom: Int) {
  require bottom > 0, gcd(top.abs(), bottom) == 1, x.equals(top, bottom)
  claim x.top() == top and x.bottom() == bottom

  euclid.lowest_terms_are_unique(x.top().abs(), x.bottom(), top.abs(), bottom)
}

pub proof fn whole_if_divisible(x: Fraction, top: Int, bottom: Int) {
  require bottom > 0, top >= 0, x.equals(top, bottom)
  claim (x.bottom() == 1) == (top % bottom == 0)

  if top % bottom == 0 { cancel(x.top(), top / bottom * x.bottom(), bottom) }
}

pub proof fn denominator_divides(x: Fraction, top: Int, bottom: Int) {
  require bottom > 0, x.equals(top, bottom)
  claim bottom % x.bottom() == 0

  euclid.same_lowest_terms(x.top().abs(), x.bottom(), top.abs(), bottom)
  euclid.divides_both(top.abs(), bottom)
}

pub proof fn cancel(a: Int, b: Int, factor: Int) {
  require factor > 0, a * factor == b * factor
  claim a == b
}
