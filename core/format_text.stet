// Writes a format's parts as text. They've been rounded already, so nothing here rounds.
part of format

// Returns text such as "5 ft 11 in". A minus sign covers all of the parts.
pub fn Format.text(self, quantity: Quantity) -> Text fails Incompatible | Overflow {
  @write(@parts(quantity))
}

// The same for a reading, which is measured from the units' zero.
pub fn Format.reading_text(self, reading: Reading) -> Text
    fails FormatError | Incompatible | Overflow {
  @write(@reading_parts(reading))
}

fn Format.write(self, parts: Parts) -> Text {
  require parts.amounts.size == @units.size

  var pieces = List<Text>()
  for i, amount in parts.amounts {
    is_last = i == parts.amounts.size - 1
    if amount.sign() == 0 and not @style.show_zeros and not (is_last and pieces.is_empty()) {
      continue
    }

    number = if is_last { @style.last_number(amount) } else { "{amount}" }
    pieces.push(@units[i].label(number, @style.gap))
  }

  "{if parts.is_negative { "-" } else { "" }}{pieces.join(@style.separator)}"
}

// `amount` is a multiple of the step, and isn't negative.
fn Style.last_number(self, amount: Fraction) -> Text {
  if @notation is :decimal and decimal_places(@step) is some(places) {
    as_decimal(amount, places)
  } else {
    as_mixed_number(amount)
  }
}

// Returns how many places it takes to write a number exactly, or none if its decimal never ends.
fn decimal_places(number: Fraction) -> Size? {
  denominator = number.denominator.magnitude
  var power = Nat.from_u64(1)

  // Each place cancels a 2 and a 5, and the denominator has fewer of either than it has bits.
  for places in 0..denominator.bit_length() {
    if divide(power, denominator).remainder.is_zero() { return places }
    power = power.mul(Nat.from_u64(10))
  }

  none
}

fn as_decimal(amount: Fraction, places: Size) -> Text {
  if places == 0 { return "{amount}" }
  split = divide(amount.numerator.magnitude, amount.denominator.magnitude)
  digits = divide(split.remainder.mul(Nat.from_u64(10).pow(places)), amount.denominator.magnitude)
  "{split.quotient}.{digits.quotient.decimal().pad_start(places, '0')}"
}

fn as_mixed_number(amount: Fraction) -> Text {
  split = divide(amount.numerator.magnitude, amount.denominator.magnitude)
  if amount.is_whole() or split.quotient.is_zero() {
    "{amount}"
  } else {
    "{split.quotient} {split.remainder}/{amount.denominator}"
  }
}

fn divide(number: Nat, denominator: Nat) -> big.NatDivision {
  number.div_rem(denominator) else panic("a denominator is positive")
}
