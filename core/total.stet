// The running total behind a mean.
part of fraction

// The numerator may pass `max_bits`, since a sum can be too large when its mean isn't, and it only
// gains a bit each time that the count doubles. The denominator is held to the limit, because it
// could grow by thousands of bits with each term.
internal type Total { sum: Reduced }

internal fn Total.zero() -> Total {
  claim result.ratio() == Ratio { top: 0, bottom: 1 }

  Total { sum: Reduced { numerator: Integer.from_int(0), denominator: Integer.from_int(1) } }
}

internal fn Total.add(self, term: Fraction) -> Total fails Overflow {
  spec exact = @ratio().plus(term)

  claim succeeds == exact.denominator_fits()
  claim if succeeds { result.ratio().equals(exact) }

  sum = reduced_sum(@sum.numerator, @sum.denominator, term)
  if is_over_limit(sum.denominator) { fail Overflow {} }
  Total { sum }
}

internal fn Total.divided_by(self, count: Int) -> Fraction fails Overflow {
  proved require count > 0
  claim succeeds == fits(@ratio().top, @ratio().bottom * count)
  claim if succeeds { result.equals(@ratio().top, @ratio().bottom * count) }

  reduce(@sum.numerator, @sum.denominator.mul_int(count))
}

internal spec fn Total.ratio(self) -> Ratio {
  Ratio { top: @sum.numerator.value(), bottom: @sum.denominator.value() }
}

pub spec fn Ratio.equals(self, other: Ratio) -> Bool { @top * other.bottom == other.top * @bottom }

pub spec fn Ratio.plus(self, term: Fraction) -> Ratio {
  Ratio { top: @top * term.bottom() + term.top() * @bottom, bottom: @bottom * term.bottom() }
}

// Whether the denominator is within the limit once this is in lowest terms.
pub spec fn Ratio.denominator_fits(self) -> Bool {
  opaque
  common = gcd(@top.abs(), @bottom)
  common > 0 and big.bit_size(@bottom / common) <= max_bits
}

// Adding a term to equal totals gives equal totals.
pub proof fn adds_alike(a: Ratio, b: Ratio, term: Fraction) {
  require a.bottom > 0, b.bottom > 0, a.equals(b)
  claim a.plus(term).denominator_fits() == b.plus(term).denominator_fits()
  claim every next: Total {
    if next.ratio().equals(a.plus(term)) { next.ratio().equals(b.plus(term)) }
  } by {
    // `next` equals the first sum, which equals the second.
    equals_chain(next.ratio(), a.plus(term), b.plus(term))
  }

  (x, y) = (a.plus(term), b.plus(term))
  euclid.same_lowest_terms(x.top.abs(), x.bottom, y.top.abs(), y.bottom)
}

// Equal totals have the same mean.
pub proof fn divides_alike(a: Ratio, b: Ratio, count: Int) {
  require a.bottom > 0, b.bottom > 0, count > 0, a.equals(b)
  claim fits(a.top, a.bottom * count) == fits(b.top, b.bottom * count)
  claim every mean: Fraction {
    if mean.equals(a.top, a.bottom * count) { mean.equals(b.top, b.bottom * count) }
  }

  fits_by_value(a.top, a.bottom * count, b.top, b.bottom * count)
}

proof fn equals_chain(a: Ratio, b: Ratio, c: Ratio) {
  require b.bottom > 0, a.equals(b), b.equals(c)
  claim a.equals(c)
}
