// The arithmetic behind a format's claims.
part of format

// Dividing a unit by `step_size` counts its steps.
proof fn counts_steps(unit: Unit, step: Fraction, last: Unit, step_size: Fraction) {
  require step.top() > 0, step_size.top() > 0, step_size.is_product(step, last.factor)
  claim quotient_fits(unit.factor, step_size) == size_fits(unit, step, last)
  claim divides(step_size, unit.factor) == is_whole_steps(unit, step, last)

  (top, bottom) = steps_per(unit, step, last)
  (above, below) = (unit.factor.top() * step_size.bottom(), unit.factor.bottom() * step_size.top())
  multiply_both_sides(
    step_size.top() * (step.bottom() * last.factor.bottom()),
    step.top() * last.factor.top() * step_size.bottom(),
    unit.factor.top() * unit.factor.bottom(),
  )
  fits_by_value(top, bottom, above, below)
  stays_whole(top, bottom, above, below)
  stays_whole(above, below, top, bottom)
}

proof fn stays_whole(a: Int, b: Int, c: Int, d: Int) {
  require a >= 0, b > 0, c >= 0, d > 0, a * d == c * b
  claim if a % b == 0 { c % d == 0 }

  if a % b == 0 {
    fraction.cancel(c, a / b * d, b)
    division_is_unique(c, d, a / b, 0)
  }
}

// A count of steps that has been carried gives parts that are each below the previous unit.
proof fn part_is_less(format: Format, parts: Parts, carried: Carried, i: Int) {
  require format.are_counts(parts, carried),
    carried.is_carried(format.sizes),
    1 <= i < format.units.size
  claim is_less(parts.amounts[i], format.units[i], format.units[i - 1])

  (amount, unit, larger) = (parts.amounts[i], format.units[i], format.units[i - 1])
  (step, step_size, last) = (format.style.step, format.step_size, format.sizes.size)
  steps = if i < last {
    carried.counts[i].value() * format.sizes[i].value()
  } else {
    carried.rest.value()
  }

  if i < last {
    worth_grows(carried.counts, format.sizes, i + 1, last)
    prove amount.top() * unit.factor.top() * step_size.bottom()
      == steps * step_size.top() * amount.bottom() * unit.factor.bottom()
  } else {
    last_part_steps(amount, step, unit.factor, step_size, steps)
  }

  fewer_steps(
    amount.top() * unit.factor.top(),
    amount.bottom() * unit.factor.bottom(),
    steps,
    larger.factor,
    format.sizes[i - 1].value(),
    step_size,
  )
}

proof fn last_part_steps(
  amount: Fraction,
  step: Fraction,
  factor: Fraction,
  step_size: Fraction,
  steps: Int,
) {
  require amount.equals(steps * step.top(), step.bottom()), step_size.is_product(step, factor)
  claim amount.top() * factor.top() * step_size.bottom()
    == steps * step_size.top() * amount.bottom() * factor.bottom()

  multiply_both_sides(
    step_size.top() * (step.bottom() * factor.bottom()),
    step.top() * factor.top() * step_size.bottom(),
    steps * amount.bottom(),
  )
}

// If top/bottom is fewer steps than `larger` is, then it's less than `larger`.
proof fn fewer_steps(
  top: Int,
  bottom: Int,
  steps: Int,
  larger: Fraction,
  size: Int,
  step_size: Fraction,
) {
  require bottom > 0, step_size.top() > 0, steps < size
  require top * step_size.bottom() == steps * step_size.top() * bottom
  require larger.equals(size * step_size.top(), step_size.bottom())
  claim top * larger.bottom() < larger.top() * bottom
}
