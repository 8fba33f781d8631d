// Powers of fractions, by repeated squaring.
part of fraction

// Anything to the power 0 is 1.
pub fn Fraction.pow(self, exponent: Int) -> Fraction fails DivisionByZero | Overflow {
  claim (fails DivisionByZero) == (@top() == 0 and exponent < 0)
  claim succeeds == power_fits(self, exponent)
  claim if succeeds { result.is_power(self, exponent) }
  claim if succeeds and @top() > 0 { result.top() > 0 }

  if exponent >= 0 {
    proof raised_is_reduced(self, exponent)
    return @raised(exponent)
  }

  proof reciprocal_fits(self)
  reciprocal = Fraction(1).div(self)
  proof reciprocal_raised(self, reciprocal, -exponent)
  reciprocal.raised(exponent)
}

// Ignores the exponent's sign, since the lowest Int can't be negated.
fn Fraction.raised(self, exponent: Int) -> Fraction fails Overflow {
  claim succeeds == raised_fits(self, exponent.abs())
  claim if succeeds { result.is_raised(self, exponent.abs()) }

  var base = copy self, product = Fraction(1), remaining = exponent
  spec var base_count = 1
  spec var product_count = 0
  while remaining != 0 {
    invariant base.is_raised(self, base_count) and product.is_raised(self, product_count)
    invariant product_count + base_count * remaining.abs() == exponent.abs()
    decreases remaining.abs()

    if remaining % 2 != 0 {
      proof raised_multiply(self, product, product_count, base, base_count, exponent.abs())
      product = product.mul(base)
      spec product_count += base_count
    }

    remaining /= 2

    // A last square that isn't needed could overflow when the answer doesn't.
    if remaining != 0 {
      proof raised_multiply(self, base, base_count, base, base_count, exponent.abs())
      base = base.mul(base)
      spec base_count *= 2
    }
  }

  product
}

// Whether this is exactly `base` to the power `n`.
pub spec fn Fraction.is_power(self, base: Fraction, n: Int) -> Bool {
  if n >= 0 {
    @equals(base.top().power(n), base.bottom().power(n))
  } else {
    @equals(base.bottom().power(-n), base.top().power(-n))
  }
}

// Whether `base` has a power `n`, and that's within the limit.
pub spec fn power_fits(base: Fraction, n: Int) -> Bool {
  if n >= 0 {
    fits(base.top().power(n), base.bottom().power(n))
  } else {
    base.top() != 0 and fits(base.bottom().power(-n), base.top().power(-n))
  }
}

// The proof follows the numerator and the denominator separately, since nothing in a power cancels.

spec fn Fraction.is_raised(self, base: Fraction, n: Int) -> Bool {
  @top() == base.top().power(n) and @bottom() == base.bottom().power(n)
}

spec fn raised_fits(base: Fraction, n: Int) -> Bool {
  within_limit(base.top().power(n), base.bottom().power(n))
}

proof fn raised_is_reduced(base: Fraction, n: Int) {
  require n >= 0
  claim gcd(base.top().power(n).abs(), base.bottom().power(n)) == 1
  claim fits(base.top().power(n), base.bottom().power(n)) == raised_fits(base, n)

  power_of_abs(base.top(), n)
  euclid.powers_are_coprime(base.top().abs(), base.bottom(), n)
}

// Two powers multiply to a third, which fits if any higher power does.
proof fn raised_multiply(base: Fraction, x: Fraction, m: Int, y: Fraction, n: Int, most: Int) {
  require m >= 0, n > 0, m + n <= most, x.is_raised(base, m), y.is_raised(base, n)
  claim if raised_fits(base, most) { product_fits(x, y) }
  claim every z: Fraction {
    if z.is_product(x, y) { z.is_raised(base, m + n) }
  } by {
    in_lowest_terms(z, base.top().power(m + n), base.bottom().power(m + n))
  }

  power_of_sum(base.top(), m, n)
  power_of_sum(base.bottom(), m, n)
  raised_is_reduced(base, m + n)
  power_grows_in_bits(base.top(), m + n, most)
  power_grows_in_bits(base.bottom(), m + n, most)
}

proof fn reciprocal_fits(x: Fraction) {
  claim if x.top() != 0 { fits(x.bottom(), x.top()) }
}

proof fn reciprocal_raised(x: Fraction, reciprocal: Fraction, n: Int) {
  require n > 0, x.top() != 0, reciprocal.equals(x.bottom(), x.top())
  claim raised_fits(reciprocal, n) == power_fits(x, -n)
  claim every z: Fraction {
    if z.is_raised(reciprocal, n) { z.is_power(x, -n) }
  }

  sign = x.top().sign()
  in_lowest_terms(reciprocal, sign * x.bottom(), x.top().abs())
  raised_is_reduced(reciprocal, n)
  power_of_abs(x.top(), n)

  // The two cross products are equal, so their powers are too.
  power_of_product(reciprocal.top(), x.top(), n)
  power_of_product(x.bottom(), reciprocal.bottom(), n)  // This is the other side.
}

proof fn power_of_abs(a: Int, n: Int) {
  decreases n
  claim a.power(n).abs() == a.abs().power(n)

  if n > 0 { power_of_abs(a, n - 1) }
}

proof fn power_grows_in_bits(a: Int, few: Int, many: Int) {
  require 0 < few <= many
  claim big.bit_size(a.power(few).abs()) <= big.bit_size(a.power(many).abs())

  power_of_abs(a, few)
  if a != 0 { power_grows_with_exponent(a.abs(), few, many) }
  big.bit_size_is_monotonic(a.power(few).abs(), a.power(many).abs())
}
