// Quantities, such as a length, a cup of flour or a rise in temperature. A unit's zero plays no
// part in them.
import ./dimension { Dimension, Incompatible, check_same }
import ./fraction {
  DivisionByZero, Fraction, Overflow, difference_fits, order, power_fits, product_fits,
  quotient_fits, sum_fits,
}
import ./symbols { label }
import ./unit { Unit }

// The amount is kept in base units, so 1 ft == 12 in.
pub data Quantity { base_amount: Fraction, dimension: Dimension }

// Prints exactly, in base units, as in "381/1250 m".
Quantity is Shown {
  fn text(self) -> Text { label("{@base_amount}", " ", @dimension.base_symbol()) }
}

pub fn Quantity.new(amount: Fraction, unit: Unit) -> Quantity fails Overflow {
  claim succeeds == product_fits(amount, unit.factor)
  claim if succeeds { identical(result.dimension, unit.dimension) }
  claim if succeeds { result.base_amount.is_product(amount, unit.factor) }

  Quantity { base_amount: amount.mul(unit.factor), dimension: unit.dimension }
}

pub fn Quantity.amount_in(self, unit: Unit) -> Fraction fails Incompatible | Overflow {
  claim (fails Incompatible) == (@dimension != unit.dimension)
  claim succeeds == (@dimension == unit.dimension and quotient_fits(@base_amount, unit.factor))
  claim if succeeds { result.is_quotient(@base_amount, unit.factor) }

  check_same(@dimension, unit.dimension)
  unit.count_in(@base_amount)
}

pub fn Quantity.add(self, other: Quantity) -> Quantity fails Incompatible | Overflow {
  claim (fails Incompatible) == (@dimension != other.dimension)
  claim succeeds == (@dimension == other.dimension and sum_fits(@base_amount, other.base_amount))
  claim if succeeds { identical(result.dimension, @dimension) }
  claim if succeeds { result.base_amount.is_sum(@base_amount, other.base_amount) }

  check_same(@dimension, other.dimension)
  Quantity { base_amount: @base_amount.add(other.base_amount), dimension: @dimension }
}

pub fn Quantity.sub(self, other: Quantity) -> Quantity fails Incompatible | Overflow {
  claim (fails Incompatible) == (@dimension != other.dimension)
  claim succeeds
    == (@dimension == other.dimension and difference_fits(@base_amount, other.base_amount))
  claim if succeeds { identical(result.dimension, @dimension) }
  claim if succeeds {
    result.base_amount.is_difference(@base_amount, other.base_amount)
  }

  check_same(@dimension, other.dimension)
  Quantity { base_amount: @base_amount.sub(other.base_amount), dimension: @dimension }
}

// Returns -1, 0 or 1, as this is less than, equal to or greater than `other`.
pub fn Quantity.compare(self, other: Quantity) -> Int fails Incompatible {
  claim fails == (@dimension != other.dimension)
  claim if succeeds { result == order(@base_amount, other.base_amount) }

  check_same(@dimension, other.dimension)
  @base_amount.compare(other.base_amount)
}

pub fn Quantity.neg(self) -> Quantity {
  claim identical(result.dimension, @dimension)
  claim result.base_amount.equals(-@base_amount.top(), @base_amount.bottom())

  Quantity { ..self, base_amount: @base_amount.neg() }
}

pub fn Quantity.abs(self) -> Quantity {
  claim identical(result.dimension, @dimension)
  claim result.base_amount.equals(@base_amount.top().abs(), @base_amount.bottom())

  Quantity { ..self, base_amount: @base_amount.abs() }
}

// Multiplies by a plain number.
pub fn Quantity.scale(self, factor: Fraction) -> Quantity fails Overflow {
  claim succeeds == product_fits(@base_amount, factor)
  claim if succeeds { identical(result.dimension, @dimension) }
  claim if succeeds { result.base_amount.is_product(@base_amount, factor) }

  Quantity { ..self, base_amount: @base_amount.mul(factor) }
}

pub fn Quantity.mul(self, other: Quantity) -> Quantity fails Overflow {
  claim succeeds
    == (@dimension.product_fits(other.dimension, 1)
      and product_fits(@base_amount, other.base_amount))
  claim if succeeds { result.dimension.is_product(@dimension, other.dimension, 1) }
  claim if succeeds {
    result.base_amount.is_product(@base_amount, other.base_amount)
  }

  Quantity {
    base_amount: @base_amount.mul(other.base_amount),
    dimension: @dimension.mul(other.dimension),
  }
}

pub fn Quantity.div(self, other: Quantity) -> Quantity fails DivisionByZero | Overflow {
  claim (fails DivisionByZero) == (other.base_amount.top() == 0)
  claim succeeds
    == (@dimension.product_fits(other.dimension, -1)
      and quotient_fits(@base_amount, other.base_amount))
  claim if succeeds { result.dimension.is_product(@dimension, other.dimension, -1) }
  claim if succeeds {
    result.base_amount.is_quotient(@base_amount, other.base_amount)
  }

  Quantity {
    base_amount: @base_amount.div(other.base_amount),
    dimension: @dimension.div(other.dimension),
  }
}

pub fn Quantity.pow(self, exponent: Int) -> Quantity fails DivisionByZero | Overflow {
  claim (fails DivisionByZero) == (@base_amount.top() == 0 and exponent < 0)
  claim succeeds == (@dimension.power_fits(exponent) and power_fits(@base_amount, exponent))
  claim if succeeds { result.dimension.is_power(@dimension, exponent) }
  claim if succeeds { result.base_amount.is_power(@base_amount, exponent) }

  Quantity { base_amount: @base_amount.pow(exponent), dimension: @dimension.pow(exponent) }
}
