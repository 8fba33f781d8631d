// Logs three thermometers that report in different units, and sums up what they saw.
import quantities { Format, Fraction, Prefix, Quantity, Reading, Style, Unit }

const milli = Prefix { symbol: "m", factor: Fraction(1, 1000) }
const kelvin = Unit.base("temperature", "K")
const celsius = kelvin.derive("°C", Fraction(1), zero: Fraction.parse("273.15"))
const fahrenheit = celsius.derive("°F", Fraction(5, 9), zero: Fraction(-160, 9))

const minute = Unit.base("time", "min")
const hour = minute.derive("h", Fraction(60))

const tenths = Style { step: Fraction(1, 10), rounding: :half_even }

fn main() {
  readings = [
    Reading(Fraction(20), celsius),
    Reading(Fraction.from_float(84.2), fahrenheit),
    Reading(Fraction(40_000), celsius.prefixed(milli)),
  ]

  (in_celsius, in_fahrenheit) = (Format([celsius], tenths), Format([fahrenheit], tenths))
  for reading in readings {
    Console.print("read {in_celsius.reading_text(reading)} = {in_fahrenheit.reading_text(reading)}")
  }

  if Reading.mean(readings) is some(mean) {
    Console.print("mean {in_celsius.reading_text(mean)}, or exactly {mean.amount_in(celsius)}")
  }

  rise = readings[2].sub(readings[0])
  elapsed = Quantity(Fraction(95), minute)
  Console.print("rose {in_celsius.text(rise)} = {in_fahrenheit.text(rise)}")

  rate = Format([celsius.div(hour)], tenths).text(rise.div(elapsed))
  Console.print("took {Format([hour, minute]).text(elapsed)}, at {rate}")
}
