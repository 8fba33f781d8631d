// Greatest common divisors. The one in `big` claims nothing about its result, and the proof that
// each fraction has just one form needs a claim.
import big { Nat }

// Euclid's definition.
pub spec fn gcd(a: Int, b: Int) -> Int {
  decreases max(b, 0)
  claim if a >= 0 and (a > 0 or b > 0) { result > 0 }

  if b <= 0 { a } else { gcd(b, a % b) }
}

pub fn of_nats(a: Nat, b: Nat) -> Nat {
  claim result.value() == gcd(a.value(), b.value())

  // Most amounts are small, and then nothing need be copied.
  if of_small(a, b) is some(common) { return common }

  var dividend = copy a, divisor = copy b
  loop {
    invariant gcd(dividend.value(), divisor.value()) == gcd(a.value(), b.value())
    decreases divisor.value()

    if of_small(dividend, divisor) is some(common) { return common }
    division = dividend.div_rem(divisor) else return dividend
    dividend = replace(edit divisor, division.remainder)
  }
}

// Returns what cancels in a/b + c/d, given its numerator over b * d. `cancels_in_sum` shows that
// only a factor of both denominators can. So if one of them is short, as a term's is beside a long
// running total, this takes a few steps where the gcd with b * d would take thousands.
pub fn of_sum(numerator: Nat, b: Nat, d: Nat) -> Nat {
  claim result.value()
    == gcd(numerator.value(), gcd(b.value(), d.value()) * gcd(b.value(), d.value()))

  shared = of_nats(b, d)
  of_nats(numerator, shared.mul(shared))
}

// Returns the gcd if both numbers fit in a u64, where Euclid's steps needn't allocate.
fn of_small(a: Nat, b: Nat) -> Nat? { Nat.from_u64(of_words(try a.to_u64(), try b.to_u64())) }

fn of_words(a: u64, b: u64) -> u64 {
  claim result == gcd(a, b)

  var dividend = a, divisor = b
  while divisor != 0 {
    // Euclid's step keeps the gcd.
    invariant gcd(dividend, divisor) == gcd(a, b)
    decreases divisor

    remainder = dividend % divisor
    dividend = divisor
    divisor = remainder
  }

  dividend
}

// The gcd divides both of its numbers.
pub proof fn divides_both(a: Int, b: Int) {
  require a >= 0, b >= 0, a > 0 or b > 0
  decreases b
  claim a == a / gcd(a, b) * gcd(a, b) and b == b / gcd(a, b) * gcd(a, b)

  g = gcd(a, b)
  if b > 0 {
    divides_both(b, a % b)
    quotient = a / b * (b / g) + a % b / g
    prove a == quotient * g
    division_is_unique(a, g, quotient, 0)
  }
}

// Multiplying both numbers by a factor multiplies their gcd by it.
pub proof fn scales(a: Int, b: Int, factor: Int) {
  require a >= 0, b >= 0, factor > 0
  decreases b
  claim gcd(a * factor, b * factor) == gcd(a, b) * factor

  if b > 0 { scales(b, a % b, factor) }
}

// Dividing by the gcd leaves no common factor.
pub proof fn reduces(a: Int, b: Int) {
  require a >= 0, b > 0
  claim gcd(a / gcd(a, b), b / gcd(a, b)) == 1

  divides_both(a, b)
  scales(a / gcd(a, b), b / gcd(a, b), gcd(a, b))
}

// If a/b and c/d are equal and both in lowest terms, they're written the same.
pub proof fn lowest_terms_are_unique(a: Int, b: Int, c: Int, d: Int) {
  require a >= 0, b > 0, c >= 0, d > 0
  require gcd(a, b) == 1, gcd(c, d) == 1, a * d == c * b
  claim a == c and b == d

  scales(a, b, d)
  scales(c, d, b)
}

// Equal fractions reduce to the same terms.
pub proof fn same_lowest_terms(a: Int, b: Int, c: Int, d: Int) {
  require a >= 0, b > 0, c >= 0, d > 0, a * d == c * b
  claim a / gcd(a, b) == c / gcd(c, d) and b / gcd(a, b) == d / gcd(c, d)

  divides_both(a, b)
  divides_both(c, d)
  reduces(a, b)
  reduces(c, d)
  lowest_terms_are_unique(a / gcd(a, b), b / gcd(a, b), c / gcd(c, d), d / gcd(c, d))
}

// If a/b is in lowest terms, so are its powers.
pub proof fn powers_are_coprime(a: Int, b: Int, n: Int) {
  require a >= 0, b > 0, gcd(a, b) == 1
  claim a.power(n) >= 0 and gcd(a.power(n), b.power(n)) == 1

  power_is_coprime(a, b, n)
  power_is_coprime(b, a.power(n), n)
}

// Two numbers are coprime if their gcd is 1. If a is coprime to b, so is each power of a.
proof fn power_is_coprime(a: Int, b: Int, n: Int) {
  require a >= 0, b >= 0, gcd(a, b) == 1
  decreases n
  claim a.power(n) >= 0 and gcd(a.power(n), b) == 1

  if n > 0 {
    power_is_coprime(a, b, n - 1)
    product_is_coprime(a, a.power(n - 1), b)
  }
}

// If a and b are each coprime to c, so is their product.
proof fn product_is_coprime(a: Int, b: Int, c: Int) {
  require a >= 0, b >= 0, c >= 0, gcd(a, c) == 1, gcd(b, c) == 1
  claim gcd(a * b, c) == 1

  if b > 0 and c > 0 {
    // What divides a * b and c divides gcd(a * b, c * b), which is b, and so divides gcd(b, c).
    common = gcd(a * b, c)
    divides_both(a * b, c)
    (x, y) = (a * b / common, c / common)
    scales(a, c, b)
    scales(x, y * b, common)
    scales(gcd(x, y * b), y, common)
  }
}

// If a/b and c/d are in lowest terms, what cancels in their sum divides the square of gcd(b, d).
pub proof fn cancels_in_sum(a: Int, b: Int, c: Int, d: Int) {
  require b > 0, d > 0, gcd(a.abs(), b) == 1, gcd(c.abs(), d) == 1
  claim gcd((a * d + c * b).abs(), b * d) == gcd((a * d + c * b).abs(), gcd(b, d) * gcd(b, d))

  // With `shared` taken out once, the sum is top / (shared * x * y).
  shared = gcd(b, d)
  (x, y) = (b / shared, d / shared)
  top = (a * y + c * x).abs()
  divides_both(b, d)
  reduces(b, d)
  scales(top, shared * x * y, shared)
  scales(top, shared, shared)

  // Neither x nor y has a factor in common with `top`.
  sum_is_coprime(a, x, c, y, shared)
  sum_is_coprime(c, y, a, x, shared)
  ignores_coprime(top, shared * x, y)
  ignores_coprime(top, shared, x)
}

// The numerator of a/(x * shared) + c/(y * shared), over shared * x * y, is coprime to x, if the
// first fraction is in lowest terms and y is coprime to x.
proof fn sum_is_coprime(a: Int, x: Int, c: Int, y: Int, shared: Int) {
  require x > 0, y > 0, shared > 0, gcd(a.abs(), x * shared) == 1, gcd(y, x) == 1
  claim gcd((a * y + c * x).abs(), x) == 1

  factor_is_coprime(a.abs(), x, shared)
  product_is_coprime(a.abs(), y, x)
  shifted_is_coprime(a * y, x, c)
}

// A number that's coprime to a product is coprime to a factor of it.
proof fn factor_is_coprime(a: Int, b: Int, c: Int) {
  require a >= 0, b > 0, c > 0, gcd(a, b * c) == 1
  claim gcd(a, b) == 1

  common = gcd(a, b)
  divides_both(a, b)
  scales(a / common, b / common * c, common)
}

// A number that's coprime to b stays so when a multiple of b is added to it.
proof fn shifted_is_coprime(a: Int, b: Int, count: Int) {
  require b > 0, gcd(a.abs(), b) == 1
  claim gcd((a + count * b).abs(), b) == 1

  // What divides the sum and b divides a.
  sum = a + count * b
  common = gcd(sum.abs(), b)
  divides_both(sum.abs(), b)
  quotient = sum.sign() * (sum.abs() / common) - count * (b / common)
  scales(quotient.abs(), b / common, common)
}

// Multiplying b by a number that's coprime to a doesn't change the gcd of a and b.
proof fn ignores_coprime(a: Int, b: Int, c: Int) {
  require a >= 0, b > 0, c > 0, gcd(a, c) == 1
  claim gcd(a, b * c) == gcd(a, b)

  (wide, narrow) = (gcd(a, b * c), gcd(a, b))
  divides_both(a, b)
  scales(a / narrow, b / narrow * c, narrow)
  prove narrow <= wide  // It divides `wide`.

  // `wide` divides gcd(a * b, c * b), which is b.
  divides_both(a, b * c)
  (x, y) = (a / wide, b * c / wide)
  scales(a, c, b)
  scales(x * b, y, wide)
  prove b == gcd(x * b, y) * wide
  scales(x, gcd(x * b, y), wide)
  prove wide <= narrow  // So it divides `narrow`.
}
