// Absolute readings, such as what a thermometer shows. A reading is a point on a scale and not an
// amount of something, so there's no way to add two, or to multiply one.
import ./dimension { Dimension, Incompatible, check_same }
import ./fraction {
  Fraction, Overflow, Ratio, Total, adds_alike, difference_fits, divides_alike, fits,
  multiply_add_fits, order, subtract_divide_fits, sum_fits,
}
import ./quantity { Quantity }
import ./unit { Unit }

// Kept as what the base unit would read, so 0 °C == 32 °F.
pub type Reading { pub readonly base_amount: Fraction, pub readonly dimension: Dimension }

Reading is Equal

// Prints exactly, in base units, as in "a reading of 5463/20 K".
Reading is Shown {
  fn text(self) -> Text {
    "a reading of {Quantity { base_amount: @base_amount, dimension: @dimension }}"
  }
}

pub fn Reading.new(amount: Fraction, unit: Unit) -> Reading fails Overflow {
  claim succeeds == multiply_add_fits(amount, unit.factor, unit.zero)
  claim if succeeds { identical(result.dimension, unit.dimension) }
  claim if succeeds {
    result.base_amount.is_multiply_add(amount, unit.factor, unit.zero)
  }

  Reading { base_amount: amount.mul_add(unit.factor, unit.zero), dimension: unit.dimension }
}

internal fn Reading.in_base_units(
  take base_amount: Fraction,
  take dimension: Dimension,
) -> Reading {
  Reading { base_amount, dimension }
}

// Returns what an instrument marked in `unit` would show.
pub fn Reading.amount_in(self, unit: Unit) -> Fraction fails Incompatible | Overflow {
  claim (fails Incompatible) == (@dimension != unit.dimension)
  claim succeeds
    == (@dimension == unit.dimension and subtract_divide_fits(@base_amount, unit.zero, unit.factor))
  claim if succeeds { @base_amount.is_multiply_add(result, unit.factor, unit.zero) }

  check_same(@dimension, unit.dimension)
  @base_amount.undo_mul_add(unit.factor, unit.zero)
}

// Returns how far this reading is above `other`.
pub fn Reading.sub(self, other: Reading) -> Quantity fails Incompatible | Overflow {
  claim (fails Incompatible) == (@dimension != other.dimension)
  claim succeeds
    == (@dimension == other.dimension and difference_fits(@base_amount, other.base_amount))
  claim if succeeds { identical(result.dimension, @dimension) }
  claim if succeeds {
    result.base_amount.is_difference(@base_amount, other.base_amount)
  }

  check_same(@dimension, other.dimension)
  Quantity { base_amount: @base_amount.sub(other.base_amount), dimension: @dimension }
}

// Returns the reading that's `difference` above this one. To go down, add `difference.neg()`.
pub fn Reading.add(self, difference: Quantity) -> Reading fails Incompatible | Overflow {
  claim (fails Incompatible) == (@dimension != difference.dimension)
  claim succeeds
    == (@dimension == difference.dimension and sum_fits(@base_amount, difference.base_amount))
  claim if succeeds { identical(result.dimension, @dimension) }
  claim if succeeds {
    result.base_amount.is_sum(@base_amount, difference.base_amount)
  }

  check_same(@dimension, difference.dimension)
  Reading { base_amount: @base_amount.add(difference.base_amount), dimension: @dimension }
}

// Returns -1, 0 or 1, as this is below, equal to or above `other`.
pub fn Reading.compare(self, other: Reading) -> Int fails Incompatible {
  claim fails == (@dimension != other.dimension)
  claim if succeeds { result == order(@base_amount, other.base_amount) }

  check_same(@dimension, other.dimension)
  @base_amount.compare(other.base_amount)
}

// Returns the average, which is the same on any scale, or none if there are no readings. Besides
// the answer, the denominator of each running total has to be within the limit.
pub fn Reading.mean(readings: [Reading]) -> Reading? fails Incompatible | Overflow {
  spec sum = sum_of(readings, readings.size)

  claim (fails Incompatible) == not is_one_dimension(readings)
  claim succeeds == (is_one_dimension(readings) and mean_fits(readings))
  claim if succeeds { (result is none) == readings.is_empty() }
  claim if succeeds and result is some(mean) {
    identical(mean.dimension, readings[0].dimension)
      and mean.base_amount.equals(sum.top, sum.bottom * readings.size)
  }

  // These come first, so that an overflow can't hide a reading that doesn't belong.
  first = try readings.first()
  for reading in readings { check_same(first.dimension, reading.dimension) }
  prove is_one_dimension(readings)

  var total = Total.zero()
  for at, reading in readings {
    // The total is the exact sum so far, in other terms.
    invariant total.ratio().equals(sum_of(readings, at))
    invariant every count in 1..=at { sum_of(readings, count).denominator_fits() }

    proof adds_alike(total.ratio(), sum_of(readings, at), reading.base_amount)
    prove sum_of(readings, at + 1) == sum_of(readings, at).plus(reading.base_amount)
    total = total.add(reading.base_amount)
  }

  proof divides_alike(total.ratio(), sum, readings.size)
  Reading { base_amount: total.divided_by(readings.size), dimension: first.dimension }
}

spec fn is_one_dimension(readings: [Reading]) -> Bool {
  opaque
  every reading in readings { readings[0].dimension == reading.dimension }
}

// The exact sum of the first `count` readings, in base units.
spec fn sum_of(readings: [Reading], count: Int) -> Ratio {
  claim result.bottom > 0

  if count <= 0 or count > readings.size { return Ratio { top: 0, bottom: 1 } }
  sum_of(readings, count - 1).plus(readings[count - 1].base_amount)
}

// Whether the mean is within the limit, and so is the denominator of each running total.
spec fn mean_fits(readings: [Reading]) -> Bool {
  if readings.is_empty() { return true }
  sum = sum_of(readings, readings.size)
  fits(sum.top, sum.bottom * readings.size)
    and every count in 1..=readings.size { sum_of(readings, count).denominator_fits() }
}
