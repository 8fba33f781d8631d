// Laws about several calls. This file is only here for its proofs, and users can't import it.
import ./core/fraction { Fraction, cancel, order, same_value, value_fits }
import ./core/quantity { Quantity }
import ./core/reading { Reading }
import ./core/unit { Unit }

// If two readings have a difference, adding it back can't fail, and restores the reading.
pub fn difference_restores(later: Reading, earlier: Reading) -> Bool {
  claim result

  difference = later.sub(earlier) catch _ { return true }

  spec start = earlier.base_amount
  spec step = difference.base_amount
  spec top = start.top() * step.bottom() + step.top() * start.bottom()
  spec bottom = start.bottom() * step.bottom()
  proof value_fits(later.base_amount, top, bottom)

  restored = earlier.add(difference) catch _ { return false }
  proof same_value(restored.base_amount, later.base_amount, top, bottom)
  restored == later
}

// Converting a quantity through each unit of a route gives what converting it directly does.
pub fn quantity_chain(start: Quantity, route: [Unit], last: Unit) -> Bool {
  claim if succeeds { result }

  var current = copy start
  for unit in route {
    // No hop changes the amount in base units.
    invariant current.base_amount == start.base_amount

    amount = current.amount_in(unit)
    next = Quantity(amount, unit)

    spec top = amount.top() * unit.factor.top()
    proof same_value(
      next.base_amount,
      current.base_amount,
      top,
      amount.bottom() * unit.factor.bottom(),
    )
    current = next
  }

  (chained, direct) = (current.amount_in(last), start.amount_in(last))
  proof same_quotient(chained, direct, start.base_amount, last.factor)
  chained == direct
}

// The same goes for a reading, whatever the units' zeros are.
pub fn reading_chain(start: Reading, route: [Unit], last: Unit) -> Bool {
  claim if succeeds { result }

  var current = copy start
  for unit in route {
    // No hop changes the amount in base units.
    invariant current.base_amount == start.base_amount

    amount = current.amount_in(unit)
    next = Reading(amount, unit)

    spec below = amount.bottom() * unit.factor.bottom()
    spec top = amount.top() * unit.factor.top() * unit.zero.bottom() + unit.zero.top() * below
    proof same_value(next.base_amount, current.base_amount, top, below * unit.zero.bottom())
    current = next
  }

  current.base_amount == start.base_amount and current.amount_in(last) == start.amount_in(last)
}

// The factors of a route's hops multiply to the direct factor.
pub fn factor_chain(first: Unit, route: [Unit]) -> Bool {
  claim if succeeds { result }

  var current = copy first, product = first.factor_to(first)
  for unit in route {
    // The hops so far multiply to the direct factor from the first unit to this one.
    invariant product.is_quotient(first.factor, current.factor)

    hop = current.factor_to(unit)
    next = product.mul(hop)
    proof quotients_chain(next, product, hop, first.factor, current.factor, unit.factor)
    product = next
    current = unit
  }

  direct = first.factor_to(current)
  proof same_quotient(product, direct, first.factor, current.factor)
  product == direct
}

// Quantities compare as their amounts do, in whichever unit those are written.
pub fn quantity_order(x: Fraction, y: Fraction, unit: Unit) -> Bool {
  claim if succeeds { result }

  (a, b) = (Quantity(x, unit), Quantity(y, unit))
  spec (top, bottom) = (unit.factor.top(), unit.factor.bottom())
  proof keeps_order(a.base_amount, b.base_amount, x, y, top, 0, bottom)
  a.compare(b) == x.compare(y)
}

// The same goes for readings, whatever the unit's zero is.
pub fn reading_order(x: Fraction, y: Fraction, unit: Unit) -> Bool {
  claim if succeeds { result }

  (a, b) = (Reading(x, unit), Reading(y, unit))
  spec scale = unit.factor.top() * unit.zero.bottom()
  spec shift = unit.zero.top() * unit.factor.bottom()
  spec divisor = unit.factor.bottom() * unit.zero.bottom()
  proof keeps_order(a.base_amount, b.base_amount, x, y, scale, shift, divisor)
  a.compare(b) == x.compare(y)
}

// If a is (x * scale + shift) / divisor, and b comes from y in the same way, they're in x and y's
// order.
proof fn keeps_order(
  a: Fraction,
  b: Fraction,
  x: Fraction,
  y: Fraction,
  scale: Int,
  shift: Int,
  divisor: Int,
) {
  require scale > 0, divisor > 0
  require a.equals(x.top() * scale + shift * x.bottom(), x.bottom() * divisor)
  require b.equals(y.top() * scale + shift * y.bottom(), y.bottom() * divisor)
  claim order(a, b) == order(x, y)

  after = a.top() * b.bottom() - b.top() * a.bottom()
  before = x.top() * y.bottom() - y.top() * x.bottom()

  // Over a common denominator the shift cancels, so `after` is a positive multiple of `before`.
  multiply_both_sides(
    a.top() * (x.bottom() * divisor),
    (x.top() * scale + shift * x.bottom()) * a.bottom(),
    b.bottom() * y.bottom(),
  )
  multiply_both_sides(
    b.top() * (y.bottom() * divisor),
    (y.top() * scale + shift * y.bottom()) * b.bottom(),
    a.bottom() * x.bottom(),
  )
  same_sign(after, x.bottom() * y.bottom() * divisor, before, a.bottom() * b.bottom() * scale)
}

proof fn same_sign(a: Int, a_factor: Int, b: Int, b_factor: Int) {
  require a_factor > 0, b_factor > 0, a * a_factor == b * b_factor
  claim a.sign() == b.sign()
}

proof fn same_quotient(x: Fraction, y: Fraction, a: Fraction, b: Fraction) {
  require b.top() > 0, x.is_quotient(a, b), y.is_quotient(a, b)
  claim x == y

  same_value(x, y, a.top() * b.bottom(), a.bottom() * b.top())
}

// (a / b) * (b / c) is a / c.
proof fn quotients_chain(
  product: Fraction,
  x: Fraction,
  y: Fraction,
  a: Fraction,
  b: Fraction,
  c: Fraction,
) {
  require b.top() > 0, x.is_quotient(a, b), y.is_quotient(b, c), product.is_product(x, y)
  claim product.is_quotient(a, c)

  // The hops' product has b above and below, where it cancels.
  shared = b.top() * b.bottom()
  (top, bottom) = (a.top() * c.bottom(), a.bottom() * c.top())
  (hops_top, hops_bottom) = (x.top() * y.top(), x.bottom() * y.bottom())
  prove hops_top * bottom * shared == top * hops_bottom * shared by {
    multiply_both_sides(
      x.top() * (a.bottom() * b.top()),
      a.top() * b.bottom() * x.bottom(),
      y.top() * (b.bottom() * c.top()),
    )
    multiply_both_sides(
      y.top() * (b.bottom() * c.top()),
      b.top() * c.bottom() * y.bottom(),
      a.top() * b.bottom() * x.bottom(),
    )
  }

  cancel(hops_top * bottom, top * hops_bottom, shared)
  multiply_both_sides(product.top() * hops_bottom, hops_top * product.bottom(), bottom)
  cancel(product.top() * bottom, top * product.bottom(), hops_bottom)
}
