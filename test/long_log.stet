// A long log has to be averaged or added up in seconds, though its total grows to thousands of
// bits. A test can't tell, since its clock is simulated.
import quantities { Format, Fraction, Quantity, Reading, Style, Unit }

const ohm = Unit.base("resistance", "Ω")
const hundredths = Format([ohm], Style { step: Fraction(1, 100) })

type Fault = wrong(Text, Text) | slow(Text, Duration)

fn check<E>(name: Str, expected: Str, limit: Duration, job: fn() -> Text fails E) {
  start = Clock.monotonic()
  answer = job()
  elapsed = Clock.monotonic() - start
  Console.print("{name} took {elapsed}")
  if answer != expected { fail Fault.wrong(name, answer) }
  if elapsed >= limit { fail Fault.slow(name, elapsed) }
}

fn main() {
  thermistor = List.filled_by(1_000_000, i => {
    n = 1500 + i % 1000
    Fraction(10_000 * n, 4095 - n)
  })

  check("the mean of a million readings", "9925.94 Ω", 10s, () => {
    mean = Reading.mean(thermistor.map(amount => Reading(amount, ohm))) else panic("it isn't empty")
    hundredths.reading_text(mean)
  })

  check("the sum of a million quantities", "9925942374.04 Ω", 10s, () => {
    var sum = Quantity(Fraction(0), ohm)
    for amount in thermistor { sum = sum.add(Quantity(amount, ohm)) }
    hundredths.text(sum)
  })
}
