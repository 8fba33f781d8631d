// Long text has to be refused within a second. A test can't tell, since its clock is simulated.
import quantities { Entry, Fraction, Unit, Vocabulary }

const meter = Unit.base("length", "m")
const vocabulary = Vocabulary([Entry { unit: meter.derive("ft", Fraction.parse("0.3048")) }])

type Call = quantity | reading | leading_quantity | leading_reading

fn is_refused(call: Call, text: Str) -> Bool {
  {
    match call {
      :quantity => _ = vocabulary.parse_quantity(text)
      :reading => _ = vocabulary.parse_reading(text)
      :leading_quantity => _ = vocabulary.parse_leading_quantity(text)
      :leading_reading => _ = vocabulary.parse_leading_reading(text)
    }
  } catch _ {
    return true
  }

  false
}

fn main() -> u8 {
  for text in [
    " ".repeat(1_000_000),
    "9".repeat(1_000_000),
    "1 ft ".repeat(200_000),
    "1 ft{" -".repeat(500_000)} 1 ft",
  ] {
    for call in Call.all {
      start = Clock.monotonic()
      if not is_refused(call, text) or Clock.monotonic() - start >= 1s {
        Console.print(
          "\"{text.first_bytes(10)}…\" wasn't refused within a second, as a {call.name}"
        )
        return 1
      }
    }
  }

  0
}
