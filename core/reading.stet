// Absolute readings, such as what a thermometer shows. A reading is a point on a scale and not an
// amount of something, so there's no way to add two, or to multiply one.
import ./dimension { Dimension, Incompatible, check_same }
import ./fraction {
  Fraction, Overflow, difference_fits, multiply_add_fits, order, subtract_divide_fits, sum_fits,
}
import ./quantity { Quantity }
import ./unit { Unit }

// Kept as what the base unit would read, so 0 °C == 32 °F.
pub type Reading { pub readonly base_amount: Fraction, pub readonly dimension: Dimension }

Reading is Equal

// Prints exactly, in base units, as in "a reading of 5463/20 K".
Reading is Shown {
  fn text(self) -> Text {
    "a reading of {Quantity { base_amount: @base_amount, dimension: @dimension }}"
  }
}

pub fn Reading.new(amount: Fraction, unit: Unit) -> Reading fails Overflow {
  claim succeeds == multiply_add_fits(amount, unit.factor, unit.zero)
  claim if succeeds { identical(result.dimension, unit.dimension) }
  claim if succeeds {
    result.base_amount.is_multiply_add(amount, unit.factor, unit.zero)
  }

  Reading { base_amount: amount.mul_add(unit.factor, unit.zero), dimension: unit.dimension }
}

// Returns what an instrument marked in `unit` would show.
pub fn Reading.amount_in(self, unit: Unit) -> Fraction fails Incompatible | Overflow {
  claim (fails Incompatible) == (@dimension != unit.dimension)
  claim succeeds
    == (@dimension == unit.dimension and subtract_divide_fits(@base_amount, unit.zero, unit.factor))
  claim if succeeds { @base_amount.is_multiply_add(result, unit.factor, unit.zero) }

  check_same(@dimension, unit.dimension)
  @base_amount.undo_mul_add(unit.factor, unit.zero)
}

// Returns how far this reading is above `other`.
pub fn Reading.sub(self, other: Reading) -> Quantity fails Incompatible | Overflow {
  claim (fails Incompatible) == (@dimension != other.dimension)
  claim succeeds
    == (@dimension == other.dimension and difference_fits(@base_amount, other.base_amount))
  claim if succeeds { identical(result.dimension, @dimension) }
  claim if succeeds {
    result.base_amount.is_difference(@base_amount, other.base_amount)
  }

  check_same(@dimension, other.dimension)
  Quantity { base_amount: @base_amount.sub(other.base_amount), dimension: @dimension }
}

// Returns the reading that's `difference` above this one. To go down, add `difference.neg()`.
pub fn Reading.add(self, difference: Quantity) -> Reading fails Incompatible | Overflow {
  claim (fails Incompatible) == (@dimension != difference.dimension)
  claim succeeds
    == (@dimension == difference.dimension and sum_fits(@base_amount, difference.base_amount))
  claim if succeeds { identical(result.dimension, @dimension) }
  claim if succeeds {
    result.base_amount.is_sum(@base_amount, difference.base_amount)
  }

  check_same(@dimension, difference.dimension)
  Reading { base_amount: @base_amount.add(difference.base_amount), dimension: @dimension }
}

// Returns -1, 0 or 1, as this is below, equal to or above `other`.
pub fn Reading.compare(self, other: Reading) -> Int fails Incompatible {
  claim fails == (@dimension != other.dimension)
  claim if succeeds { result == order(@base_amount, other.base_amount) }

  check_same(@dimension, other.dimension)
  @base_amount.compare(other.base_amount)
}

// Returns the average, which is the same on any scale, or none if there are no readings.
pub fn Reading.mean(readings: [Reading]) -> Reading? fails Incompatible | Overflow {
  first = try readings.first()
  var total = Fraction(0)
  for reading in readings {
    check_same(first.dimension, reading.dimension)
    total = total.add(reading.base_amount)
  }

  Reading { base_amount: total.mul(Fraction(1, readings.size)), dimension: first.dimension }
}
