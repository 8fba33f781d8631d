// Long text has to be refused within a second, and for the right reason. A test can't time it,
// since its clock is simulated.
import quantities { Entry, Fraction, Overflow, TextError, Unit, Vocabulary }

const meter = Unit.base("length", "m")
const vocabulary = Vocabulary([Entry { unit: meter.derive("ft", Fraction.parse("0.3048")) }])

type Call = quantity | reading | leading_quantity | leading_reading

// Returns what the call's failure says, or none if it accepts the text.
fn refusal(call: Call, text: Str) -> Text? {
  {
    match call {
      :quantity => _ = vocabulary.parse_quantity(text)
      :reading => _ = vocabulary.parse_reading(text)
      :leading_quantity => _ = vocabulary.parse_leading_quantity(text)
      :leading_reading => _ = vocabulary.parse_leading_reading(text)
    }
  } catch e {
    return "{e}"
  }

  none
}

fn main() -> u8 {
  for (text, reason) in [
    (" ".repeat(1_000_000), "{TextError.malformed("")}"),
    ("9".repeat(1_000_000), "{Overflow {}}"),
    ("1 ft ".repeat(200_000), "{TextError.out_of_order("ft")}"),
    ("1 ft{" -".repeat(500_000)} 1 ft", "{TextError.malformed("-")}"),
  ] {
    for call in Call.all {
      start = Clock.monotonic()
      found = refusal(call, text) else "it was accepted"
      elapsed = Clock.monotonic() - start
      if found != reason or elapsed >= 1s {
        Console.print("\"{text.first_bytes(10)}…\" as a {call.name}, after {elapsed}: {found}")
        return 1
      }
    }
  }

  0
}
