// Writes a format's parts as text. They've been rounded already, so nothing here rounds.
part of format

// Returns text such as "5 ft 11 in". A minus sign covers all of the parts.
pub fn Format.text(self, quantity: Quantity) -> Text fails Incompatible | Overflow {
  spec exact = quantity.base_amount.ratio()

  claim (fails Incompatible) == (quantity.dimension != @last_unit().dimension)
  claim if fails Overflow(_) { @has_oversized_part(exact) }
  claim if succeeds { @shows(exact, result) }

  @write(@parts(quantity))
}

// The same for a reading, which is measured from the units' zero.
pub fn Format.reading_text(self, reading: Reading) -> Text
    fails FormatError | Incompatible | Overflow {
  spec exact = @above_zero(reading)

  claim (fails Incompatible) == (reading.dimension != @last_unit().dimension)
  claim (fails FormatError) == (reading.dimension == @last_unit().dimension and not @has_one_zero())
  claim if fails Overflow(_) { @has_oversized_part(exact) }
  claim if succeeds { @shows(exact, result) }

  @write(@reading_parts(reading))
}

fn Format.write(self, parts: Parts) -> Text {
  require parts.amounts.size == @units.size
  proved require @is_writable(parts)
  claim @is_text_of(parts, result)

  var pieces = List<Text>()
  for i, amount in parts.amounts {
    invariant @are_pieces(parts, pieces, i)
    invariant if not @style.show_zeros and i < parts.amounts.size {
      pieces.is_empty() == every earlier in 0..i { parts.amounts[earlier].top() == 0 }
    }

    is_last = i == parts.amounts.size - 1
    if amount.sign() == 0 and not @style.show_zeros and not (is_last and pieces.is_empty()) {
      continue
    }

    number = if is_last { @style.last_number(amount) } else { "{amount}" }
    prove is_numeral(number, amount)
    pieces.push(label(number, @style.gap, word_for(amount, @units[i])))
  }

  "{if parts.is_negative { "-" } else { "" }}{pieces.join(@style.separator)}"
}

// Chooses as English does, in "0 cups", "1/2 cup", "1 cup" and "1 1/4 cups". A part has no sign.
fn word_for(amount: Fraction, unit: Unit) -> Str {
  proved require amount.top() >= 0
  claim result == due_word(amount, unit)

  plural = unit.plural else return unit.symbol
  is_singular = amount.sign() > 0 and amount.numerator.compare(amount.denominator) <= 0
  if is_singular { unit.symbol } else { plural }
}

fn Style.last_number(self, amount: Fraction) -> Text {
  proved require @step.top() > 0 and is_multiple(amount, @step)
  claim is_numeral(result, amount)

  if @notation is :decimal and decimal_places(@step) is some(places) {
    proof multiple_has_places(amount, @step, big.power(10, places))
    as_decimal(amount, places)
  } else {
    as_mixed_number(amount)
  }
}

// Returns how many places it takes to write a number exactly, or none if its decimal never ends.
fn decimal_places(number: Fraction) -> Size? {
  claim if result is some(places) { big.power(10, places) % number.bottom() == 0 }

  denominator = number.denominator.magnitude
  var power = Nat.from_u64(1)

  // Each place cancels a 2 and a 5, and the denominator has fewer of either than it has bits.
  for places in 0..denominator.bit_length() {
    invariant power.value() == big.power(10, places)

    if divide(power, denominator).remainder.is_zero() { return places }
    power = power.mul(Nat.from_u64(10))
  }

  none
}

fn as_decimal(amount: Fraction, places: Size) -> Text {
  proved require amount.top() >= 0 and big.power(10, places) % amount.bottom() == 0
  claim is_numeral(result, amount)

  if places == 0 { return "{amount}" }
  split = divide(amount.numerator.magnitude, amount.denominator.magnitude)
  digits = divide(split.remainder.mul(Nat.from_u64(10).pow(places)), amount.denominator.magnitude)
  padded = digits.quotient.decimal().pad_start(places, '0')
  proof places_are_exact(split.remainder.value(), amount.bottom(), places, digits.quotient.value())
  proof padded_digits(digits.quotient, places, padded)
  "{split.quotient}.{padded}"
}

fn as_mixed_number(amount: Fraction) -> Text {
  proved require amount.top() >= 0
  claim is_mixed_number(result, amount)

  split = divide(amount.numerator.magnitude, amount.denominator.magnitude)
  if amount.is_whole() or split.quotient.is_zero() {
    "{amount}"
  } else {
    "{split.quotient} {split.remainder}/{amount.denominator}"
  }
}

fn divide(number: Nat, denominator: Nat) -> big.NatDivision {
  number.div_rem(denominator) else panic("a denominator is positive")
}
