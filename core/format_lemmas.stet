// Why a count of steps that has been carried gives parts that are each below the previous unit.
part of format

proof fn part_is_less(format: Format, parts: Parts, carried: Carried, i: Int) {
  require format.are_counts(parts, carried),
    carried.is_carried(format.sizes),
    1 <= i < format.units.size
  claim is_less(parts.amounts[i], format.units[i], format.units[i - 1])

  (amount, unit, larger) = (parts.amounts[i], format.units[i], format.units[i - 1])
  (step, step_size, last) = (format.style.step, format.step_size, format.sizes.size)
  steps = if i < last {
    carried.counts[i].value() * format.sizes[i].value()
  } else {
    carried.rest.value()
  }

  if i < last {
    worth_grows(carried.counts, format.sizes, i + 1, last)
    prove amount.top() * unit.factor.top() * step_size.bottom()
      == steps * step_size.top() * amount.bottom() * unit.factor.bottom()
  } else {
    last_part_steps(amount, step, unit.factor, step_size, steps)
  }

  fewer_steps(
    amount.top() * unit.factor.top(),
    amount.bottom() * unit.factor.bottom(),
    steps,
    larger.factor,
    format.sizes[i - 1].value(),
    step_size,
  )
}

proof fn last_part_steps(
  amount: Fraction,
  step: Fraction,
  factor: Fraction,
  step_size: Fraction,
  steps: Int,
) {
  require amount.equals(steps * step.top(), step.bottom()), step_size.is_product(step, factor)
  claim amount.top() * factor.top() * step_size.bottom()
    == steps * step_size.top() * amount.bottom() * factor.bottom()

  multiply_both_sides(
    step_size.top() * (step.bottom() * factor.bottom()),
    step.top() * factor.top() * step_size.bottom(),
    steps * amount.bottom(),
  )
}

// If top/bottom is fewer steps than `larger` is, then it's less than `larger`.
proof fn fewer_steps(
  top: Int,
  bottom: Int,
  steps: Int,
  larger: Fraction,
  size: Int,
  step_size: Fraction,
) {
  require bottom > 0, step_size.top() > 0, steps < size
  require top * step_size.bottom() == steps * step_size.top() * bottom
  require larger.equals(size * step_size.top(), step_size.bottom())
  claim top * larger.bottom() < larger.top() * bottom
}
