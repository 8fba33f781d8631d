// Readings, their differences and their means.
import quantities { Fraction, Incompatible, Overflow, Quantity, Reading, Unit }
import ./fixtures { Positive, celsius, fahrenheit, hour, huge, kelvin, meter, milli, reading_of }

test "a reading of twenty degrees and a rise of twenty convert differently" {
  expect reading_of("20", celsius).amount_in(fahrenheit) == Fraction(68)
  expect reading_of("20", celsius).sub(reading_of("0", celsius)).amount_in(fahrenheit)
    == Fraction(36)
}

test "the well-known temperatures" {
  expect reading_of("0", celsius) == reading_of("32", fahrenheit)
    and reading_of("100", celsius) == reading_of("212", fahrenheit)
  expect reading_of("-40", celsius) == reading_of("-40", fahrenheit)
  expect reading_of("0", kelvin).amount_in(fahrenheit) == Fraction.parse("-459.67")
  expect reading_of("21500", celsius.prefixed(milli)).amount_in(celsius) == Fraction.parse("21.5")
  expect "{reading_of("0", celsius)}" == "a reading of 5463/20 K"
}

test "a reading of a rate isn't moved by its scale's zero" {
  expect reading_of("5", celsius.div(hour)).amount_in(kelvin.div(hour)) == Fraction(5)
  expect reading_of("9", fahrenheit.div(hour)) == reading_of("5", celsius.div(hour))
}

test "readings compare by where they are, and not by their numbers" {
  expect reading_of("20", celsius).compare(reading_of("60", fahrenheit)) == 1
  expect reading_of("200", kelvin).compare(reading_of("0", celsius)) == -1
  expect reading_of("10", celsius).compare(reading_of("50", fahrenheit)) == 0
}

test "a reading doesn't mix with another dimension" {
  room = reading_of("20", celsius)
  expect room.sub(reading_of("20", meter)) fails Incompatible { .. }
  expect room.add(Quantity(Fraction(0), meter)) fails Incompatible { .. }
  expect room.compare(reading_of("20", meter)) fails Incompatible { .. }
  expect room.amount_in(meter) fails Incompatible { .. }
  expect Reading.mean([room, reading_of("20", meter)]) fails Incompatible { .. }
}

test "a difference that's too large is reported" {
  expect Reading(huge, kelvin).sub(Reading(huge.neg(), kelvin)) fails Overflow {}
}

test "the mean of readings on different scales" {
  expect Reading.mean([]) is none
  expect Reading.mean([
    reading_of("10", celsius),
    reading_of("68", fahrenheit),
    reading_of("60", celsius),
  ]) == reading_of("30", celsius)
}

test "a mean refuses another dimension anywhere in its list" {
  var readings = List.filled(4, reading_of("20", celsius))
  readings[each(0..4)] = reading_of("20", meter)
  expect Reading.mean(readings) fails Incompatible { .. }
}

data Scale { top: Positive, bottom: Positive, zero: i16 }

fn Scale.on(self, parent: Unit) -> Unit {
  parent.derive("u", Fraction(@top, @bottom), zero: Fraction(@zero, 10))
}

test "adding a difference back restores the reading" (a: Int, b: Int, first: Scale, second: Scale) {
  (later, earlier) =
    (Reading(Fraction(a), first.on(celsius)), Reading(Fraction(b), second.on(fahrenheit)))
  difference = later.sub(earlier)
  expect earlier.add(difference) == later and later.add(difference.neg()) == earlier
  expect earlier.add(difference).amount_in(first.on(celsius)) == Fraction(a)
}

test "readings are as far above their mean as below it" (samples: List<(i32, Scale)>) {
  readings = samples.map(((amount, scale)) => Reading(Fraction(amount), scale.on(celsius)))
  mean = Reading.mean(readings) else {
    expect readings.is_empty()
    return
  }

  var balance = Quantity(Fraction(0), kelvin)
  for reading in readings { balance = balance.add(reading.sub(mean)) }
  expect balance == Quantity(Fraction(0), kelvin)
}

test "a reading follows each scale's definition down a chain" (amount: Int, scales: List<Scale>) {
  var unit = copy celsius
  for scale in scales { unit = scale.on(unit) }

  var expected = Fraction(amount)
  for scale in reverse scales {
    expected = expected.mul(Fraction(scale.top, scale.bottom)).add(Fraction(scale.zero, 10))
  }

  expect Reading(Fraction(amount), unit).amount_in(celsius) == expected
  expect Reading(expected, celsius).amount_in(unit) == Fraction(amount)
}
