// Arithmetic on quantities, and converting them.
import quantities { DivisionByZero, Fraction, Incompatible, Overflow, Quantity, Unit }
import ./fixtures {
  Positive, celsius, fahrenheit, foot, hour, huge, inch, joule, kelvin, kilogram, meter, mile,
  minute, quantity_of, second,
}

test "quantities in different units add, subtract and compare" {
  expect quantity_of("5", foot).add(quantity_of("7", inch)).amount_in(meter)
    == Fraction.parse("1.7018")
  expect quantity_of("1", inch).sub(quantity_of("1", foot)) == quantity_of("11", inch).neg()
  expect quantity_of("-3", inch).abs() == quantity_of("3", inch)
    and quantity_of("1", foot) == quantity_of("12", inch)
  expect quantity_of("1", meter).compare(quantity_of("3", foot)) == 1
  expect quantity_of("1", meter).compare(quantity_of("4", foot)) == -1
  expect quantity_of("1", foot).compare(quantity_of("12", inch)) == 0
}

test "different dimensions never mix, even at zero" {
  unit = each(second, meter.pow(2), Unit.one(), Unit.base("length", "ft"))
  (length, other) = (quantity_of(each("0", "1"), meter), quantity_of(each("0", "1"), unit))
  (left, right) = (meter.dimension, unit.dimension)
  expect length.add(other) fails Incompatible { left, right }
  expect length.sub(other) fails Incompatible { left, right }
  expect length.compare(other) fails Incompatible { left, right }
  expect length.amount_in(unit) fails Incompatible { left, right }
  expect length != other
}

test "dimensions are carried through products, quotients and powers" {
  speed = quantity_of("30", mile).div(Quantity(Fraction(1, 2), hour))
  expect speed.amount_in(foot.div(second)) == Fraction(88)
  energy = quantity_of("1000", kilogram).mul(speed.pow(2)).scale(Fraction(1, 2))
  expect energy.amount_in(joule) == Fraction.parse("359720.57088")
  percent = Unit.one().derive("%", Fraction(1, 100))
  expect quantity_of("3", inch).div(quantity_of("1", foot)).amount_in(percent) == Fraction(25)
}

test "a negative power inverts the amount, the factor and the dimension" {
  hertz = Unit.one().div(second)
  expect minute.pow(-1).factor_to(hertz) == Fraction(1, 60)
  expect quantity_of("2", second).pow(-1) == Quantity(Fraction(1, 2), hertz)
  expect quantity_of("-2", minute).pow(-3).amount_in(minute.pow(-3)) == Fraction(-1, 8)
}

test "a power is repeated multiplication or division" {
  (unit, exponent) = (each(minute, fahrenheit, mile.div(hour)), each(-4..=4))
  base = Quantity(Fraction(-3, 7), unit)
  var power = quantity_of("1", Unit.one()), power_unit = Unit.one()
  for _ in 0..exponent.abs() {
    power = if exponent < 0 { power.div(base) } else { power.mul(base) }
    power_unit = if exponent < 0 { power_unit.div(unit) } else { power_unit.mul(unit) }
  }

  expect base.pow(exponent) == power and unit.pow(exponent).named("u") == power_unit.named("u")
}

test "a rise of twenty degrees ignores the scale's zero" {
  expect quantity_of("20", celsius).amount_in(fahrenheit) == Fraction(36)
  expect quantity_of("20", celsius) == quantity_of("20", kelvin)
}

test "what can't be exact is reported" {
  expect quantity_of("1", meter).div(quantity_of("0", second)) fails DivisionByZero {}
  expect quantity_of("0", meter).pow(-1) fails DivisionByZero {}
  far = Quantity(huge, meter)
  expect far.add(far) fails Overflow {}
  expect far.amount_in(inch) fails Overflow {}
  expect quantity_of("1", meter).pow(Int.max_value()).mul(quantity_of("1", meter)) fails Overflow {}
}

test "a quantity prints exactly, in base units" {
  expect "{quantity_of("1", foot)}" == "381/1250 m"
    and "{quantity_of("2", joule)}" == "2 m^2·kg/s^2"
  expect "{quantity_of("1", foot).div(quantity_of("1", inch))}" == "12"
}

// The hops are declared in one order and converted in another.
test "any chain of conversions gives the direct one" (
  amount: Int,
  ratios: List<(Positive, Positive)>,
  route: List<u8>,
) {
  var units: List<Unit> = [meter]
  for (top, bottom) in ratios {
    units.push(units[units.size - 1].derive("u", Fraction(top, bottom)))
  }

  var at = 0, current = Fraction(amount), factor = Fraction(1)
  for hop in route {
    next = Int(hop) % units.size
    current = Quantity(current, units[at]).amount_in(units[next])
    factor = factor.mul(units[at].factor_to(units[next]))
    at = next
  }

  var expected = Fraction(1)
  for (top, bottom) in ratios[..at] { expected = expected.mul(Fraction(bottom, top)) }
  expect factor == expected and meter.factor_to(units[at]) == expected
  expect current == Fraction(amount).mul(expected)
}
