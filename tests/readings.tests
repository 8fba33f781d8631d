import quantities { Fraction, Incompatible, Overflow, Quantity, Reading, Unit }
import ./units { celsius, fahrenheit, hour, kelvin, meter, milli }

fn reads(amount: Int, unit: Unit) -> Reading { Reading(Fraction(amount), unit) }

test "a reading of twenty degrees and a rise of twenty convert differently" {
  expect reads(20, celsius).amount_in(fahrenheit) == Fraction(68)
  expect reads(20, celsius).sub(reads(0, celsius)).amount_in(fahrenheit) == Fraction(36)
}

test "the well-known temperatures" {
  expect reads(0, celsius) == reads(32, fahrenheit)
    and reads(100, celsius) == reads(212, fahrenheit)
  expect reads(-40, celsius) == reads(-40, fahrenheit)
  expect reads(0, kelvin).amount_in(fahrenheit) == Fraction.parse("-459.67")
  expect reads(21_500, celsius.prefixed(milli)).amount_in(celsius) == Fraction.parse("21.5")
  expect "{reads(0, celsius)}" == "a reading of 5463/20 K"
}

test "a reading of a rate isn't moved by its scale's zero" {
  expect reads(5, celsius.div(hour)).amount_in(kelvin.div(hour)) == Fraction(5)
  expect reads(9, fahrenheit.div(hour)) == reads(5, celsius.div(hour))
}

test "readings compare by where they are, and not by their numbers" {
  expect reads(20, celsius).compare(reads(60, fahrenheit)) == 1
  expect reads(200, kelvin).compare(reads(0, celsius)) == -1
  expect reads(10, celsius).compare(reads(50, fahrenheit)) == 0
}

test "a reading doesn't mix with another dimension" {
  room = reads(20, celsius)
  expect room.sub(reads(20, meter)) fails Incompatible { .. }
  expect room.add(Quantity(Fraction(0), meter)) fails Incompatible { .. }
  expect room.compare(reads(20, meter)) fails Incompatible { .. }
  expect room.amount_in(meter) fails Incompatible { .. }
  expect Reading.mean([room, reads(20, meter)]) fails Incompatible { .. }
}

test "a difference that's too large is reported" {
  far = Fraction(2).pow(4095)
  expect Reading(far, kelvin).sub(Reading(far.neg(), kelvin)) fails Overflow {}
}

test "the mean of readings on different scales" {
  expect Reading.mean([]) is none
  expect Reading.mean([reads(10, celsius), reads(68, fahrenheit), reads(60, celsius)])
    == reads(30, celsius)
}

test "a mean refuses another dimension anywhere in its list" {
  var readings = List.filled(4, reads(20, celsius))
  readings[each(0..4)] = reads(20, meter)
  expect Reading.mean(readings) fails Incompatible { .. }
}

type Positive = u8 where it > 0
data Scale { top: Positive, bottom: Positive, zero: i16 }

fn Scale.on(self, parent: Unit) -> Unit {
  parent.derive("u", Fraction(@top, @bottom), zero: Fraction(@zero, 10))
}

test "adding a difference back restores the reading" (a: Int, b: Int, first: Scale, second: Scale) {
  (later, earlier) = (reads(a, first.on(celsius)), reads(b, second.on(fahrenheit)))
  difference = later.sub(earlier)
  expect earlier.add(difference) == later and later.add(difference.neg()) == earlier
  expect earlier.add(difference).amount_in(first.on(celsius)) == Fraction(a)
}

test "readings are as far above their mean as below it" (samples: List<(i32, Scale)>) {
  readings = samples.map(((amount, scale)) => reads(amount, scale.on(celsius)))
  mean = Reading.mean(readings) else {
    expect readings.is_empty()
    return
  }

  var balance = Quantity(Fraction(0), kelvin)
  for reading in readings { balance = balance.add(reading.sub(mean)) }
  expect balance == Quantity(Fraction(0), kelvin)
}

test "a reading follows each scale's definition down a chain" (amount: Int, scales: List<Scale>) {
  var unit = copy celsius
  for scale in scales { unit = scale.on(unit) }

  var expected = Fraction(amount)
  for scale in reverse scales {
    expected = expected.mul(Fraction(scale.top, scale.bottom)).add(Fraction(scale.zero, 10))
  }

  expect reads(amount, unit).amount_in(celsius) == expected
  expect Reading(expected, celsius).amount_in(unit) == Fraction(amount)
}
