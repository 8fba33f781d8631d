// Cancels what a numerator and a denominator share. That comes before any check of their size, so
// only a number in lowest terms is ever held to the limit.
part of fraction

// A rational number in lowest terms, which may be over the limit.
type Reduced { numerator: Integer, denominator: Integer }
  claim @denominator.value() > 0 and gcd(@numerator.value().abs(), @denominator.value()) == 1

fn reduce(top: Integer, bottom: Integer) -> Fraction fails Overflow {
  proved require bottom.value() > 0
  claim succeeds == fits(top.value(), bottom.value())
  claim if succeeds { result.equals(top.value(), bottom.value()) }
  claim if succeeds { result.top().sign() == top.value().sign() }

  divide_by_gcd(top, bottom, euclid.of_nats(top.magnitude, bottom.magnitude)).into_fraction()
}

// Adds a term to top/bottom, which is in lowest terms. Both a Fraction and a Total add by this.
fn reduced_sum(top: Integer, bottom: Integer, term: Fraction) -> Reduced {
  spec exact = Ratio { top: top.value(), bottom: bottom.value() }.plus(term)

  proved require bottom.value() > 0 and gcd(top.value().abs(), bottom.value()) == 1
  claim result.is_lowest_terms_of(exact.top, exact.bottom)

  sum = top.mul(term.denominator).add(term.numerator.mul(bottom))
  common = euclid.of_sum(sum.magnitude, bottom.magnitude, term.denominator.magnitude)
  proof euclid.cancels_in_sum(top.value(), bottom.value(), term.top(), term.bottom())
  divide_by_gcd(sum, bottom.mul(term.denominator), common)
}

// The caller finds the gcd, since a sum has a quicker way to.
fn divide_by_gcd(top: Integer, bottom: Integer, common: Nat) -> Reduced {
  proved require bottom.value() > 0 and common.value() == gcd(top.value().abs(), bottom.value())
  claim result.is_lowest_terms_of(top.value(), bottom.value())

  proof euclid.divides_both(top.value().abs(), bottom.value())
  proof euclid.reduces(top.value().abs(), bottom.value())
  above = top.magnitude.div_rem(common)?.quotient else panic("a gcd is positive")
  below = bottom.magnitude.div_rem(common)?.quotient else panic("a gcd is positive")
  Reduced {
    numerator: Integer.from_sign_and_magnitude(top.negative, above),
    denominator: below.to_integer(),
  }
}

fn Reduced.into_fraction(take self) -> Fraction fails Overflow {
  if is_over_limit(@numerator) or is_over_limit(@denominator) { fail Overflow {} }
  Fraction { numerator: @numerator, denominator: @denominator }
}

fn is_over_limit(number: Integer) -> Bool { number.magnitude.bit_length() > max_bits }

// Whether this is top/bottom, with both divided by their gcd.
spec fn Reduced.is_lowest_terms_of(self, top: Int, bottom: Int) -> Bool {
  (above, below, common) = (@numerator.value(), @denominator.value(), gcd(top.abs(), bottom))
  common > 0
    and above.abs() == top.abs() / common
    and below == bottom / common
    and above.sign() == top.sign()
    and above * bottom == top * below
}
