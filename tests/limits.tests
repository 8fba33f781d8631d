// Amounts at the limit of 4,096 bits, which generated values don't reach.
import quantities {
  Format, Fraction, Incompatible, Overflow, Prefix, Quantity, Reading, Style, Unit,
}
import ./fixtures { celsius, fahrenheit, foot, huge, inch, kelvin, meter, reading_of, second, tiny }

test "quantities overflow only if the answer does" {
  (large, small) = (Quantity(huge, meter), Quantity(tiny, meter))
  expect small.add(small) == small.scale(Fraction(2)) and small.sub(small).base_amount.sign() == 0
  expect large.mul(small) == Quantity(Fraction(1), meter.pow(2))
  expect small.div(small) == Quantity(Fraction(1), Unit.one())
  expect small.amount_in(meter.derive("u", tiny)) == Fraction(1)

  expect large.add(small) fails Overflow {}
  expect large.sub(large.neg()) fails Overflow {}
  expect small.scale(Fraction(1, 2)) fails Overflow {}
  expect large.div(small) fails Overflow {}
}

test "readings overflow only if the answer does" {
  cold = Reading(tiny, kelvin)
  expect cold.add(Quantity(tiny, kelvin)).sub(cold) == Quantity(tiny, celsius)
  expect cold.amount_in(fahrenheit) fails Overflow {}

  // The product of the amount and the factor is over the limit, and the zero brings it back.
  steep = kelvin.derive("u", Fraction(2), zero: huge.neg())
  expect Reading(huge, steep) == Reading(huge, kelvin)
  expect Reading(huge, kelvin).amount_in(steep) == huge
}

test "units overflow only if their factor or zero does" {
  (large, small) = (meter.derive("L", huge), second.derive("S", tiny))
  expect large.mul(small).factor == Fraction(1) and large.div(large).factor == Fraction(1)
  expect large.prefixed(Prefix { symbol: "t", factor: tiny }).factor_to(meter) == Fraction(1)

  expect large.div(small) fails Overflow {}
  expect large.derive("u", Fraction(2)) fails Overflow {}
  expect large.derive("u", Fraction(1), zero: Fraction(2)) fails Overflow {}
}

test "a format's step has to fit, and so does the number of steps in each larger unit" {
  (double, half) = (meter.derive("d", Fraction(2)), meter.derive("h", Fraction(1, 2)))
  expect Format([double, meter], Style { step: tiny.add(tiny) }) succeeds
  expect Format([double, meter], Style { step: tiny }) fails Overflow {}
  expect Format([half], Style { step: tiny }) fails Overflow {}
}

test "an amount is shown even if its number of steps is over the limit" {
  hundredths = Style { step: Fraction(1, 100) }
  far = Fraction.parse("1e1232")
  expect Format([meter], hundredths).text(Quantity(far, meter)) == "{far}.00 m"
  expect Format([kelvin], hundredths).reading_text(Reading(far, kelvin)) == "{far}.00 K"
}

test "a reading is shown even if its exact distance from the zero is over the limit" {
  cold = Reading(tiny, kelvin)
  expect cold.amount_in(celsius) fails Overflow {}
  expect Format([celsius], Style { step: Fraction(1, 100) }).reading_text(cold) == "-273.15 °C"
}

test "a display overflows if one of its parts does" {
  expect Format([foot, inch]).text(Quantity(huge, meter)) fails Overflow {}

  // This rounds to 1,235 threes over 100, whose numerator is over the limit.
  thirds = Quantity(Fraction.parse("1e1233").div(Fraction(3)), meter)
  expect Format([meter], Style { step: Fraction(1, 100) }).text(thirds) fails Overflow {}
}

test "a mean can be taken of readings whose sum is over the limit" {
  hot = reading_of("1e1233", kelvin)
  expect Reading.mean(List.filled(each(2, 3, 1000), hot)) == hot
}

test "a mean overflows if it's over the limit, or a running total's denominator is" {
  (zero, halves) = (Reading(Fraction(0), kelvin), Reading(tiny, kelvin))
  expect Reading.mean([halves, zero]) fails Overflow {}

  // Each pair cancels, so only the order decides whether the denominators multiply.
  third = Fraction(1, 3)
  (a, b, c, d) =
    (halves, Reading(tiny.neg(), kelvin), Reading(third, kelvin), Reading(third.neg(), kelvin))
  expect Reading.mean([a, b, c, d]) == zero
  expect Reading.mean([a, c, b, d]) fails Overflow {}
}

test "an overflow doesn't hide a reading of another dimension" {
  length = Reading(Fraction(1), meter)
  hot = reading_of("1e1233", kelvin)
  expect Reading.mean([hot, hot, length]) fails Incompatible { .. }
  expect Reading.mean([
    Reading(tiny, kelvin),
    Reading(Fraction(1, 3), kelvin),
    length,
  ]) fails Incompatible { .. }
}

// Moves a tenth of the way to the next of the readings 20.0 to 20.6 °C, after `count` of them.
fn smooth(smoothed: Reading, count: Int) -> Reading {
  next = Reading(Fraction(200 + count % 7, 10), celsius)
  smoothed.add(next.sub(smoothed).scale(Fraction(1, 10)))
}

test "repeated smoothing overflows at the 1,231st reading" {
  var smoothed = reading_of("20", celsius)
  for count in 0..1230 { smoothed = smooth(smoothed, count) }
  expect smooth(smoothed, 1230) fails Overflow {}
}
