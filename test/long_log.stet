// A long log has to be averaged or added up in seconds, though its total grows to thousands of
// bits. A test can't tell, since its clock is simulated.
import quantities { Format, Fraction, Quantity, Reading, Style, Unit }
import random

const ohm = Unit.base("resistance", "Ω")
const hundredths = Format([ohm], Style { step: Fraction(1, 100) })

type Fault = wrong(Text, Text) | slow(Text, Duration)

fn check<E>(name: Str, expected: Str, limit: Duration, job: fn() -> Text fails E) {
  start = Clock.monotonic()
  answer = job()
  elapsed = Clock.monotonic() - start
  Console.print("{name} took {elapsed}")
  if answer != expected { fail Fault.wrong(name, answer) }
  if elapsed >= limit { fail Fault.slow(name, elapsed) }
}

fn mean_of(amounts: [Fraction]) -> Reading {
  Reading.mean(amounts.map(amount => Reading(amount, ohm))) else panic("no log is empty")
}

fn fold<T: Owned, E>(amounts: [Fraction], take start: T, add: fn(T, Quantity) -> T fails E) -> T {
  var total = start
  for amount in amounts { total = add(total, Quantity(amount, ohm)) }
  total
}

const nothing = Quantity(Fraction(0), ohm)

fn check_thermistor() {
  thermistor = List.filled_by(1_000_000, i => {
    n = 1500 + i % 1000
    Fraction(10_000 * n, 4095 - n)
  })

  check("the mean of a million readings", "9925.94 Ω", 10s, () => {
    hundredths.reading_text(mean_of(thermistor))
  })

  check("the sum of a million quantities", "9925942374.04 Ω", 10s, () => {
    hundredths.text(fold(thermistor, nothing, (sum, term) => sum.add(term)))
  })
}

// Tries each call that can keep a running total, with the total on either side. The ratios have
// both signs and no pattern, and the log's second half undoes its first.
fn check_every_way() {
  var rng = random.new(1)
  half = List.filled_by(50_000, _ => Fraction(rng.below(20_000) - 10_000, 1 + rng.below(2500)))
  log = half + [Fraction(100_001)] + half.map(amount => amount.neg())

  check("a mean", "a reading of 1 Ω", 3s, () => "{mean_of(log)}")
  check("adding to a total", "100001 Ω", 3s, () => {
    "{fold(log, nothing, (sum, term) => sum.add(term))}"
  })

  check("adding a total", "100001 Ω", 3s, () => {
    "{fold(log, nothing, (sum, term) => term.add(sum))}"
  })

  check("subtracting", "-100001 Ω", 3s, () => {
    "{fold(log, nothing, (sum, term) => sum.sub(term))}"
  })

  check("moving a reading", "a reading of 100001 Ω", 3s, () => {
    "{fold(log, Reading(Fraction(0), ohm), (reading, term) => reading.add(term))}"
  })
}

fn main() {
  check_every_way()
  check_thermistor()
}
