// Which formats are accepted, and how one rounds an amount and splits it into parts.
import quantities {
  Format, FormatError, Fraction, Incompatible, Overflow, Parts, Quantity, Reading, Style, Unit,
}
import ./fixtures {
  Positive, celsius, foot, hour, huge, inch, kelvin, meter, milli, quantity_of, reading_of, second,
  yard,
}

fn parts(is_negative: Bool, amounts: [Int]) -> Parts {
  Parts { is_negative, amounts: amounts.map(amount => Fraction(amount)) }
}

test "rounding carries through every unit" {
  format = Format([yard, foot, inch])
  expect format.parts(quantity_of("71.5", inch)) == parts(false, [2, 0, 0])
  expect format.parts(quantity_of("-71.49", inch)) == parts(true, [1, 2, 11])
  expect format.parts(quantity_of("-0.49", inch)) == parts(false, [0, 0, 0])
}

test "a unit needn't be a whole number of the next one" {
  day = hour.derive("d", Fraction(24))
  year = day.derive("y", Fraction.parse("365.25"))
  format = Format([year, day, hour])
  expect format.parts(Quantity(Fraction(366), day)) == parts(false, [1, 0, 18])
  expect format.parts(quantity_of("365.24", day)) == parts(false, [1, 0, 0])
}

test "a format that couldn't carry properly is refused" {
  centimeter = meter.derive("cm", Fraction(1, 100))
  expect Format([]) fails FormatError.no_units
  expect Format([foot], Style { step: Fraction(each(0, -1)) }) fails FormatError.step_not_positive
  expect Format([each(inch, foot), foot]) fails FormatError.not_descending("ft")
  expect Format([foot, centimeter]) fails FormatError.not_whole_steps("ft")
  expect Format([foot, inch], Style {
    step: Fraction(each(5, 24)),
  }) fails FormatError.not_whole_steps("ft")

  expect Format([hour, foot]) fails Incompatible { .. }
  _ = Format([foot, centimeter], Style { step: Fraction(1, 100) })
}

test "a format refuses what it can't show" {
  expect Format([foot]).parts(Quantity(Fraction(1), second)) fails Incompatible { .. }
  expect Format([foot]).reading_parts(Reading(Fraction(1), second)) fails Incompatible { .. }
  expect Format([inch]).parts(Quantity(huge, meter)) fails Overflow {}
}

test "a reading is measured from the zero that its units share" {
  frost = reading_of("271.9", kelvin)
  expect Format([celsius, celsius.prefixed(milli)]).reading_parts(frost) == parts(true, [1, 250])
  mixed = Format([celsius, kelvin.prefixed(milli)])
  expect mixed.reading_parts(frost) fails FormatError.different_zeros
  expect mixed.parts(quantity_of("1.25", kelvin)) == parts(false, [1, 250])
}

test "one unit that doesn't belong is found anywhere in a format" {
  at = each(0..4)
  units = [1000, 100, 10, 1].map(size => celsius.derive("u", Fraction(size)))
  frost = Reading(Fraction(-1234), celsius)
  expect Format(units).reading_parts(frost) == parts(true, [1, 2, 3, 4])

  var changed = copy units
  changed[at] = kelvin.derive("x", units[at].factor)
  expect Format(changed).reading_parts(frost) fails FormatError.different_zeros
  expect Format(changed).reading_text(frost) fails FormatError.different_zeros

  changed[at] = meter.derive("x", units[at].factor)
  expect Format(changed) fails Incompatible { .. }

  changed[at] = celsius.derive("x", units[at].factor.add(Fraction(1, 2)))
  blamed: Text = if at < 3 { "x" } else { "u" }
  expect Format(changed) fails FormatError.not_whole_steps(blamed)

  changed = copy units
  changed.insert(at + 1, units[at].named("x"))
  expect Format(changed) fails FormatError.not_descending("x")
}

// Tries the whole numbers on each side, and picks one by the words that define the mode.
fn plain_round(top: Int, bottom: Int, rounding: Round) -> Int {
  (below, above) = (top.floor_div(bottom), top.ceil_div(bottom))
  (inward, outward) = if top < 0 { (above, below) } else { (below, above) }
  (down_by, up_by) = (top - below * bottom, above * bottom - top)
  nearest: Int? = if down_by < up_by { below } else if up_by < down_by { above } else { none }
  match rounding {
    :floor => below
    :ceiling => above
    :down => inward
    :up => outward
    :half_up => nearest else outward
    :half_down => nearest else inward
    :half_even => nearest else (if below % 2 == 0 { below } else { above })
  }
}

test "yards, feet and quarter inches agree with an odometer" {
  rounding = each(Round.all)
  format = Format([yard, foot, inch], Style { step: Fraction(1, 4), rounding })
  for sixteenths in -1200..=1200 {
    quarters = plain_round(sixteenths, 4, rounding)
    var yards = 0, feet = 0, rest = 0
    for _ in 0..quarters.abs() {
      rest += 1
      if rest == 48 {
        rest = 0
        feet += 1
      }

      if feet == 3 {
        feet = 0
        yards += 1
      }
    }

    amounts: List<Fraction> = [Fraction(yards), Fraction(feet), Fraction(rest, 4)]
    expect format.parts(Quantity(Fraction(sixteenths, 16), inch))
      == Parts { is_negative: quarters < 0, amounts }
  }
}

test "the parts add up to the amount, rounded once" (
  top: i32,
  bottom: Positive,
  per_inch: Positive,
  gaps: List<Positive>,
  rounding: Round,
) {
  var units: List<Unit> = [inch]
  var size = Int(per_inch)
  for gap in gaps {
    size += gap
    units.insert(0, inch.derive("u", Fraction(size, per_inch)))
  }

  format = Format(units, Style { step: Fraction(1, per_inch), rounding })
  found = format.parts(Quantity(Fraction(top, bottom), inch))
  var total = Quantity(Fraction(0), inch)
  for i, amount in reverse found.amounts {
    expect amount.sign() >= 0
    total = total.add(Quantity(amount, units[i]))
    if i > 0 {
      expect total.compare(Quantity(Fraction(1), units[i - 1])) < 0
    }
  }

  steps = plain_round(Int(top) * per_inch, bottom, rounding)
  expect total.amount_in(inch) == Fraction(steps.abs(), per_inch)
    and found.is_negative == (steps < 0)
}
