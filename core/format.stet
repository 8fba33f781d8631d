// Mixed-unit display. An amount is rounded once, to a whole number of steps, and only then shared
// among the units. Rounding each part by itself is what leads to 5 ft 12 in.
part format_text, format_text_spec, format_lemmas

import big { Integer, Nat }
import ./carry { Carried, carry, worth, worth_grows }
import ./dimension { Incompatible, check_same }
import ./fraction {
  Fraction, Overflow, Ratio, divides, fits, fits_by_value, order, product_fits, quotient_fits,
  whole_if_divisible,
}
import ./quantity { Quantity }
import ./reading { Reading }
import ./symbols { label, suffix }
import ./unit { Unit, is_less }

pub data Style {
  // The amount is rounded to a multiple of this much of the last unit.
  step: Fraction = Fraction(1),
  rounding: Round = :half_up,
  notation: Notation = :decimal,
  // Whether to write "6 ft 0 in" in place of "6 ft".
  show_zeros: Bool = false,
  // What goes between a number and its symbol, and between one part and the next.
  gap: Text = " ",
  separator: Text = " ",
}

// Whether the last part is written as "2.50" or "2 1/2". A decimal has as many places as the step
// does. A step such as 1/3 has no exact decimal, so it always gives fractions.
pub type Notation = decimal | fraction

pub type FormatError =
  | no_units
  | step_not_positive
  // This unit isn't smaller than the one before it.
  | not_descending(Text)
  // This unit isn't a whole number of steps, so what's left after it would need a second rounding.
  | not_whole_steps(Text)
  // A reading's units have to share a zero. Otherwise 0.005 °C could be shown as 5 mK.
  | different_zeros

FormatError is Shown {
  fn text(self) -> Text {
    match self {
      :no_units => "a format needs at least one unit"
      :step_not_positive => "a format's step has to be positive"
      :not_descending(symbol) => "{symbol} has to be smaller than the unit before it"
      :not_whole_steps(symbol) => "one {symbol} isn't a whole number of the format's steps"
      :different_zeros => "a reading can't be shown in units that have different zeros"
    }
  }
}

// A rounded amount, with one entry for each of a format's units. The sign covers them all.
pub data Parts { is_negative: Bool, amounts: List<Fraction> }

// A checked list of units, with a style. `step_size` is one step in base units, and `sizes` has the
// number of steps in each unit but the last.
pub type Format {
  pub readonly units: List<Unit>,
  pub readonly style: Style,
  step_size: Fraction,
  sizes: List<Nat>,
}
  claim @units.size == @sizes.size + 1
  claim is_one_dimension(@units)
  claim @step_size.top() > 0 and @step_size.is_product(@style.step, @units[@sizes.size].factor)
  claim every i, size in @sizes { is_size_of(@units[i], size, @step_size) }

// Takes the units from the largest to the smallest.
pub fn Format.new(units: [Unit], style: Style = Style {}) -> Format
    fails FormatError | Incompatible | Overflow {
  claim succeeds == (can_carry(units, style.step) and steps_fit(units, style.step))
  claim (fails Incompatible) == (style.step.top() > 0 and not is_one_dimension(units))
  claim if can_carry(units, style.step) { succeeds or fails Overflow(_) }
  claim if fails Overflow(_) { not steps_fit(units, style.step) }
  claim if succeeds { identical(result.units, units) and result.style == style }

  last = units.last() else fail FormatError.no_units
  if style.step.sign() <= 0 { fail FormatError.step_not_positive }
  for unit in units { check_same(unit.dimension, last.dimension) }
  prove is_one_dimension(units)
  for i in 1..units.size {
    if units[i].factor.compare(units[i - 1].factor) >= 0 {
      fail FormatError.not_descending(units[i].symbol)
    }
  }

  step_size = style.step.mul(last.factor)
  var sizes = List<Nat>()
  for at in 0..units.size - 1 {
    invariant sizes.size == at and every i, size in sizes { is_size_of(units[i], size, step_size) }

    proof counts_steps(units[at], style.step, last, step_size)
    sizes.push(steps_in(units[at], step_size))
  }

  Format { units: copy units, style, step_size, sizes }
}

fn steps_in(unit: Unit, step_size: Fraction) -> Nat {
  proved require step_size.top() > 0
  claim (fails Overflow) == not quotient_fits(unit.factor, step_size)
  claim succeeds == (quotient_fits(unit.factor, step_size) and divides(step_size, unit.factor))
  claim if succeeds { is_size_of(unit, result, step_size) }

  steps = unit.factor.div(step_size) catch fraction.DivisionByZero(_) {
    panic("a step is positive")
  }

  proof whole_if_divisible(
    steps,
    unit.factor.top() * step_size.bottom(),
    unit.factor.bottom() * step_size.top(),
  )
  if not steps.is_whole() { fail FormatError.not_whole_steps(unit.symbol) }
  steps.numerator.magnitude
}

// Rounds a quantity and splits it, for a caller who wants to choose the wording.
pub fn Format.parts(self, quantity: Quantity) -> Parts fails Incompatible | Overflow {
  spec exact = quantity.base_amount.ratio()

  claim (fails Incompatible) == (quantity.dimension != @last_unit().dimension)
  claim if fails Overflow(_) { @has_oversized_part(exact) }
  claim if succeeds { @splits(exact, result) and result.is_carried(@units) }

  check_same(quantity.dimension, @last_unit().dimension)
  @split(quantity.base_amount.numerator, quantity.base_amount.denominator)
}

// The same for a reading, which is measured from the units' zero.
pub fn Format.reading_parts(self, reading: Reading) -> Parts
    fails FormatError | Incompatible | Overflow {
  spec exact = @above_zero(reading)

  claim (fails Incompatible) == (reading.dimension != @last_unit().dimension)
  claim (fails FormatError) == (reading.dimension == @last_unit().dimension and not @has_one_zero())
  claim if fails Overflow(_) { @has_oversized_part(exact) }
  claim if succeeds { @splits(exact, result) and result.is_carried(@units) }

  last = @last_unit()
  check_same(reading.dimension, last.dimension)
  if @units.any(unit => unit.zero != last.zero) { fail FormatError.different_zeros }

  // The difference isn't made a Fraction, since it can be over the limit until it's rounded.
  amount = reading.base_amount
  above =
    amount.numerator.mul(last.zero.denominator).sub(last.zero.numerator.mul(amount.denominator))
  @split(above, amount.denominator.mul(last.zero.denominator))
}

fn Format.last_unit(self) -> read Unit { @units[@sizes.size] }

// Splits top/bottom base units.
fn Format.split(self, top: Integer, bottom: Integer) -> Parts fails Overflow {
  spec exact = Ratio { top: top.value(), bottom: bottom.value() }

  proved require bottom.value() > 0
  claim if fails { @has_oversized_part(exact) }
  claim if succeeds { @splits(exact, result) and result.is_carried(@units) }

  dividend = top.mul(@step_size.denominator)
  divisor = bottom.mul(@step_size.numerator)
  steps = dividend.div_rounded(divisor, @style.rounding) else panic("a step is positive")
  carried = carry(steps.magnitude, @sizes)
  prove @is_rounding(exact, steps.sign() < 0, carried)

  var amounts = List<Fraction>()
  for at, count in carried.counts {
    invariant amounts.size == at
      and every i in 0..at { amounts[i].is_integer(carried.counts[i].value()) }

    amounts.push(Fraction.from_nat(count))
  }

  amounts.push(@style.step.times(carried.rest))
  parts = Parts { is_negative: steps.sign() < 0, amounts }

  prove every i in 1..@units.size { is_less(parts.amounts[i], @units[i], @units[i - 1]) } by {
    part_is_less(self, parts, carried, i)
  }

  parts
}

// Whether the units descend within one dimension, and each but the last is a whole number of steps.
pub spec fn can_carry(units: [Unit], step: Fraction) -> Bool {
  if units.is_empty() { return false }
  last = units[units.size - 1]
  step.top() > 0
    and is_one_dimension(units)
    and (every i in 1..units.size { order(units[i].factor, units[i - 1].factor) < 0 })
    and every i in 0..units.size - 1 { is_whole_steps(units[i], step, last) }
}

// Whether a step in base units is within the limit, and so is the number of steps in each unit but
// the last.
pub spec fn steps_fit(units: [Unit], step: Fraction) -> Bool {
  if units.is_empty() { return true }
  last = units[units.size - 1]
  product_fits(step, last.factor)
    and every i in 0..units.size - 1 { size_fits(units[i], step, last) }
}

spec fn is_one_dimension(units: [Unit]) -> Bool {
  opaque
  every unit in units { unit.dimension == units[units.size - 1].dimension }
}

spec fn is_whole_steps(unit: Unit, step: Fraction, last: Unit) -> Bool {
  (top, bottom) = steps_per(unit, step, last)
  bottom > 0 and top % bottom == 0
}

spec fn size_fits(unit: Unit, step: Fraction, last: Unit) -> Bool {
  (top, bottom) = steps_per(unit, step, last)
  fits(top, bottom)
}

// The number of steps in a unit, as a numerator and a denominator.
spec fn steps_per(unit: Unit, step: Fraction, last: Unit) -> (Int, Int) {
  (
    unit.factor.top() * step.bottom() * last.factor.bottom(),
    unit.factor.bottom() * step.top() * last.factor.top(),
  )
}

pub spec fn Format.has_one_zero(self) -> Bool {
  every a in @units {
    every b in @units { a.zero == b.zero }
  }
}

// How far a reading is above the units' zero, in base units.
pub spec fn Format.above_zero(self, reading: Reading) -> Ratio {
  (amount, zero) = (reading.base_amount, @units[@sizes.size].zero)
  Ratio {
    top: amount.top() * zero.bottom() - zero.top() * amount.bottom(),
    bottom: amount.bottom() * zero.bottom(),
  }
}

// Whether the parts add up to the amount after a single rounding, and leave nothing to carry.
pub spec fn Format.splits(self, exact: Ratio, parts: Parts) -> Bool {
  any carried: Carried {
    @are_counts(parts, carried) and @is_rounding(exact, parts.is_negative, carried)
  }
}

// Whether rounding and splitting the amount gives a part that's over the limit.
pub spec fn Format.has_oversized_part(self, exact: Ratio) -> Bool {
  any carried: Carried {
    (@is_rounding(exact, false, carried) or @is_rounding(exact, true, carried))
      and not @counts_fit(carried)
  }
}

spec fn Format.counts_fit(self, carried: Carried) -> Bool {
  (every count in carried.counts { fits(count.value(), 1) })
    and fits(carried.rest.value() * @style.step.top(), @style.step.bottom())
}

spec fn Format.are_counts(self, parts: Parts, carried: Carried) -> Bool {
  last = @sizes.size
  parts.amounts.size == last + 1
    and carried.counts.size == last
    and (every i in 0..last { parts.amounts[i].is_integer(carried.counts[i].value()) })
    and parts.amounts[last].equals(carried.rest.value() * @style.step.top(), @style.step.bottom())
}

spec fn Format.is_rounding(self, exact: Ratio, is_negative: Bool, carried: Carried) -> Bool {
  steps = worth(carried.counts, @sizes, @sizes.size) + carried.rest.value()
  carried.counts.size == @sizes.size
    and carried.is_carried(@sizes)
    and (steps > 0 or not is_negative)
    and big.is_rounded_quotient(
      if is_negative { -steps } else { steps },
      exact.top * @step_size.bottom(),
      exact.bottom * @step_size.top(),
      @style.rounding,
    )
}

// Whether no part amounts to one of the unit before it. Unlike `splits`, this knows nothing of
// steps.
pub spec fn Parts.is_carried(self, units: [Unit]) -> Bool {
  @amounts.size == units.size
    and every i in 1..units.size { is_less(@amounts[i], units[i], units[i - 1]) }
}

// Whether a unit is exactly `size` steps.
spec fn is_size_of(unit: Unit, size: Nat, step_size: Fraction) -> Bool {
  size.value() > 0 and unit.factor.equals(size.value() * step_size.top(), step_size.bottom())
}
