// Laws about several calls. This file is only here for its proofs, and users can't import it.
import ./core/fraction { Fraction, cancel, same_value, value_fits }
import ./core/quantity { Quantity }
import ./core/reading { Reading }
import ./core/unit { Unit }

// If two readings have a difference, adding it back can't fail, and restores the reading.
pub fn difference_restores(later: Reading, earlier: Reading) -> Bool {
  claim result

  difference = later.sub(earlier) catch _ { return true }

  spec start = earlier.base_amount
  spec step = difference.base_amount
  spec top = start.top() * step.bottom() + step.top() * start.bottom()
  spec bottom = start.bottom() * step.bottom()
  proof value_fits(later.base_amount, top, bottom)

  restored = earlier.add(difference) catch _ { return false }
  proof same_value(restored.base_amount, later.base_amount, top, bottom)
  restored == later
}

// Converting a quantity through each unit of a route gives what converting it directly does.
pub fn quantity_chain(start: Quantity, route: [Unit], last: Unit) -> Bool {
  claim if succeeds { result }

  var current = copy start
  for unit in route {
    // No hop changes the amount in base units.
    invariant current.base_amount == start.base_amount

    amount = current.amount_in(unit)
    next = Quantity(amount, unit)

    spec top = amount.top() * unit.factor.top()
    proof same_value(
      next.base_amount,
      current.base_amount,
      top,
      amount.bottom() * unit.factor.bottom(),
    )
    current = next
  }

  (chained, direct) = (current.amount_in(last), start.amount_in(last))
  proof same_quotient(chained, direct, start.base_amount, last.factor)
  chained == direct
}

// The same goes for a reading, whatever the units' zeros are.
pub fn reading_chain(start: Reading, route: [Unit], last: Unit) -> Bool {
  claim if succeeds { result }

  var current = copy start
  for unit in route {
    // No hop changes the amount in base units.
    invariant current.base_amount == start.base_amount

    amount = current.amount_in(unit)
    next = Reading(amount, unit)

    spec below = amount.bottom() * unit.factor.bottom()
    spec top = amount.top() * unit.factor.top() * unit.zero.bottom() + unit.zero.top() * below
    proof same_value(next.base_amount, current.base_amount, top, below * unit.zero.bottom())
    current = next
  }

  current.base_amount == start.base_amount and current.amount_in(last) == start.amount_in(last)
}

// The factors of a route's hops multiply to the direct factor.
pub fn factor_chain(first: Unit, route: [Unit]) -> Bool {
  claim if succeeds { result }

  var current = copy first, product = first.factor_to(first)
  for unit in route {
    // The hops so far multiply to the direct factor from the first unit to this one.
    invariant product.is_quotient(first.factor, current.factor)

    hop = current.factor_to(unit)
    next = product.mul(hop)
    proof quotients_chain(next, product, hop, first.factor, current.factor, unit.factor)
    product = next
    current = unit
  }

  direct = first.factor_to(current)
  proof same_quotient(product, direct, first.factor, current.factor)
  product == direct
}

proof fn same_quotient(x: Fraction, y: Fraction, a: Fraction, b: Fraction) {
  require b.top() > 0, x.is_quotient(a, b), y.is_quotient(a, b)
  claim x == y

  same_value(x, y, a.top() * b.bottom(), a.bottom() * b.top())
}

// (a / b) * (b / c) is a / c.
proof fn quotients_chain(
  product: Fraction,
  x: Fraction,
  y: Fraction,
  a: Fraction,
  b: Fraction,
  c: Fraction,
) {
  require b.top() > 0, x.is_quotient(a, b), y.is_quotient(b, c), product.is_product(x, y)
  claim product.is_quotient(a, c)

  // The hops' product has b above and below, where it cancels.
  shared = b.top() * b.bottom()
  (top, bottom) = (a.top() * c.bottom(), a.bottom() * c.top())
  (hops_top, hops_bottom) = (x.top() * y.top(), x.bottom() * y.bottom())
  prove hops_top * bottom * shared == top * hops_bottom * shared by {
    multiply_both_sides(
      x.top() * (a.bottom() * b.top()),
      a.top() * b.bottom() * x.bottom(),
      y.top() * (b.bottom() * c.top()),
    )
    multiply_both_sides(
      y.top() * (b.bottom() * c.top()),
      b.top() * c.bottom() * y.bottom(),
      a.top() * b.bottom() * x.bottom(),
    )
  }

  cancel(hops_top * bottom, top * hops_bottom, shared)
  multiply_both_sides(product.top() * hops_bottom, hops_top * product.bottom(), bottom)
  cancel(product.top() * bottom, top * product.bottom(), hops_bottom)
}
