// The arithmetic behind a format's claims.
part of format

// Dividing a unit by `step_size` counts its steps.
proof fn counts_steps(unit: Unit, step: Fraction, last: Unit, step_size: Fraction) {
  require step.top() > 0, step_size.top() > 0, step_size.is_product(step, last.factor)
  claim quotient_fits(unit.factor, step_size) == size_fits(unit, step, last)
  claim divides(step_size, unit.factor) == is_whole_steps(unit, step, last)

  (top, bottom) = steps_per(unit, step, last)
  (above, below) = (unit.factor.top() * step_size.bottom(), unit.factor.bottom() * step_size.top())
  multiply_both_sides(
    step_size.top() * (step.bottom() * last.factor.bottom()),
    step.top() * last.factor.top() * step_size.bottom(),
    unit.factor.top() * unit.factor.bottom(),
  )
  fits_by_value(top, bottom, above, below)
  stays_whole(top, bottom, above, below)
  stays_whole(above, below, top, bottom)
}

proof fn stays_whole(a: Int, b: Int, c: Int, d: Int) {
  require a >= 0, b > 0, c >= 0, d > 0, a * d == c * b
  claim if a % b == 0 { c % d == 0 }
}

// A count of steps that has been carried gives parts that are each below the previous unit.
proof fn part_is_less(format: Format, parts: Parts, carried: Carried, i: Int) {
  require format.are_counts(parts, carried),
    carried.is_carried(format.sizes),
    1 <= i < format.units.size
  claim is_less(parts.amounts[i], format.units[i], format.units[i - 1])

  (amount, unit, larger) = (parts.amounts[i], format.units[i], format.units[i - 1])
  (step, step_size, last) = (format.style.step, format.step_size, format.sizes.size)
  steps = if i < last {
    carried.counts[i].value() * format.sizes[i].value()
  } else {
    carried.rest.value()
  }

  if i < last {
    worth_grows(carried.counts, format.sizes, i + 1, last)
    prove amount.top() * unit.factor.top() * step_size.bottom()
      == steps * step_size.top() * amount.bottom() * unit.factor.bottom()
  } else {
    last_part_steps(amount, step, unit.factor, step_size, steps)
  }

  fewer_steps(
    amount.top() * unit.factor.top(),
    amount.bottom() * unit.factor.bottom(),
    steps,
    larger.factor,
    format.sizes[i - 1].value(),
    step_size,
  )
}

proof fn last_part_steps(
  amount: Fraction,
  step: Fraction,
  factor: Fraction,
  step_size: Fraction,
  steps: Int,
) {
  require amount.equals(steps * step.top(), step.bottom()), step_size.is_product(step, factor)
  claim amount.top() * factor.top() * step_size.bottom()
    == steps * step_size.top() * amount.bottom() * factor.bottom()

  multiply_both_sides(
    step_size.top() * (step.bottom() * factor.bottom()),
    step.top() * factor.top() * step_size.bottom(),
    steps * amount.bottom(),
  )
}

// If top/bottom is fewer steps than `larger` is, then it's less than `larger`.
proof fn fewer_steps(
  top: Int,
  bottom: Int,
  steps: Int,
  larger: Fraction,
  size: Int,
  step_size: Fraction,
) {
  require bottom > 0, step_size.top() > 0, steps < size
  require top * step_size.bottom() == steps * step_size.top() * bottom
  require larger.equals(size * step_size.top(), step_size.bottom())
  claim top * larger.bottom() < larger.top() * bottom
}

// A multiple of a step needs no more places than the step does.
proof fn multiple_has_places(amount: Fraction, step: Fraction, scale: Int) {
  require step.top() > 0, is_multiple(amount, step), scale > 0, scale % step.bottom() == 0
  claim amount.top() >= 0 and scale % amount.bottom() == 0

  prove every count: Nat {
    if amount.equals(count.value() * step.top(), step.bottom()) {
      amount.top() >= 0 and scale % amount.bottom() == 0
    }
  } by {
    times = scale / step.bottom()
    fraction.denominator_divides(amount, count.value() * step.top() * times, scale)
  }
}

proof fn places_are_exact(rest: Int, bottom: Int, places: Int, digits: Int) {
  require 0 <= rest < bottom, big.power(10, places) % bottom == 0
  require digits == rest * big.power(10, places) / bottom
  claim digits * bottom == rest * big.power(10, places) and 0 <= digits < big.power(10, places)

  scale = big.power(10, places)
  division_is_unique(rest * scale, bottom, rest * (scale / bottom), 0)
}

proof fn padded_digits(number: Nat, places: Int, padded: [u8]) {
  spec n = number.value()

  require places > 0,
    0 <= n < big.power(10, places),
    padded == signed_decimal(n).pad_start(places, '0')

  claim padded.size == places and value_of_digits(padded, 10) == n
  claim every digit in padded { '0' <= digit <= '9' }

  digit_count(n, places)
  one_byte_each(signed_decimal(n))
  leading_zeros(places - signed_decimal(n).size, signed_decimal(n))
}

proof fn digit_count(n: Int, places: Int) {
  require places > 0, 0 <= n < big.power(10, places)
  decreases places
  claim signed_decimal(n).size <= places
    and every digit in signed_decimal(n) { '0' <= digit <= '9' }

  if n >= 10 { digit_count(n / 10, places - 1) }
}

proof fn one_byte_each(digits: [u8]) {
  require every digit in digits { '0' <= digit <= '9' }
  decreases digits.size
  claim digits.char_count() == digits.size

  if digits.size > 0 { one_byte_each(digits[..digits.size - 1]) }
}

proof fn leading_zeros(count: Int, digits: [u8]) {
  decreases (digits.size, max(count, 0))
  claim value_of_digits(repeated_byte('0', count) + digits, 10) == value_of_digits(digits, 10)

  if digits.size > 0 {
    leading_zeros(count, digits[..digits.size - 1])
  } else if count > 0 {
    leading_zeros(count - 1, digits)
  }
}
