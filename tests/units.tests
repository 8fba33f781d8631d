// How units are declared.
import quantities {
  FactorNotPositive, Fraction, Incompatible, Overflow, Prefix, Quantity, Reading, Unit,
}
import ./fixtures {
  celsius, cups, degrees, fahrenheit, feet, foot, hour, inch, joule, kelvin, kilo, meter, mile,
  milli, second, tablespoon,
}

test "factors match the published ones" {
  expect mile.factor_to(meter.prefixed(kilo)) == Fraction.parse("1.609344")
  expect mile.div(hour).factor_to(meter.div(second)) == Fraction.parse("0.44704")
  gallon = inch.pow(3).derive("gal", Fraction(231))
  expect gallon.factor_to(meter.pow(3)) == Fraction.parse("0.003785411784")
  expect fahrenheit.zero == Fraction.parse("459.67").mul(Fraction(5, 9))
}

test "factors far beyond 64 bits stay exact" {
  electronvolt = joule.derive("eV", Fraction.parse("1.602176634e-19"))
  quetta = Prefix { symbol: "Q", factor: Fraction(10).pow(30) }
  expect electronvolt.factor_to(joule.prefixed(quetta)) == Fraction.parse("1.602176634e-49")
  expect electronvolt.pow(100) fails Overflow {}
}

test "there's no factor between dimensions" {
  expect foot.factor_to(
    each(second, foot.pow(2), Unit.one(), Unit.base("length", "ft"))
  ) fails Incompatible { .. }
}

test "a factor has to be positive" {
  factor = Fraction(each(0, -1))
  expect meter.derive("x", factor) fails FactorNotPositive { symbol: "x", factor }
  expect meter.prefixed(Prefix { symbol: "x", factor }) fails FactorNotPositive { .. }
}

test "a prefix or a new name keeps the zero, and a product drops it" {
  expect celsius.prefixed(milli).zero == celsius.zero and celsius.named("C").zero == celsius.zero
  expect joule.div(celsius).named("J/K") == joule.div(kelvin)
  expect celsius.mul(second).named("K·s") == kelvin.mul(second)
  expect celsius.pow(2).named("K^2") == kelvin.pow(2)
}

test "a compound unit has the base units' zero, whichever side the offset is on" {
  (left, right) = (each(celsius, fahrenheit, hour), each(celsius, fahrenheit, hour))
  expect left.mul(right).zero == Fraction(0) and left.div(right).zero == Fraction(0)
  expect left.pow(each(-2..=2)).zero == Fraction(0)
}

test "a plural replaces any earlier one, and leaves the rest of the unit alone" {
  unit = each(tablespoon, feet, degrees)
  given = unit.with_plural("several").with_plural("many")
  expect given.plural == "many" and given == unit.with_plural("many") and given != unit
  expect (given.symbol, given.dimension, given.factor, given.zero)
    == (unit.symbol, unit.dimension, unit.factor, unit.zero)
}

test "no other new unit has a plural" {
  for unit in [
    kelvin,
    Unit.one(),
    cups.derive("cup", Fraction(1)),
    cups.named("cup"),
    cups.mul(feet),
    cups.div(feet),
    feet.pow(1),
  ] {
    expect unit.plural is none
  }
}

test "a plural changes no conversion" {
  expect Quantity(Fraction(3), cups).amount_in(tablespoon) == Fraction(48)
  expect Reading(Fraction(20), degrees).amount_in(kelvin) == Fraction.parse("293.15")
}
