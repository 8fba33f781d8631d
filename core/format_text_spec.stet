// What a format's text has to say. Only claims use these.
part of format

// Whether the text gives the amount after a single rounding, with nothing left to carry.
pub spec fn Format.shows(self, exact: Ratio, text: [u8]) -> Bool {
  any parts: Parts {
    @splits(exact, parts) and parts.is_carried(@units) and @is_text_of(parts, text)
  }
}

// Whether the text is the parts' sign, and then a piece for each part that's shown.
spec fn Format.is_text_of(self, parts: Parts, text: [u8]) -> Bool {
  sign = if parts.is_negative { "-" } else { "" }
  any pieces: List<Text> {
    @are_pieces(parts, pieces, parts.amounts.size) and text == sign + pieces.join(@style.separator)
  }
}

// Whether these are the pieces for the first `count` parts, in order. Each is its part's exact
// number, with the word that it calls for.
spec fn Format.are_pieces(self, parts: Parts, pieces: [Text], count: Int) -> Bool {
  if count <= 0 or count > parts.amounts.size or count > @units.size { return pieces.is_empty() }
  at = count - 1
  if not @is_shown(parts, at) { return @are_pieces(parts, pieces, at) }
  amount = parts.amounts[at]
  pieces.size > 0
    and is_piece(pieces[pieces.size - 1], amount, suffix(@style.gap, due_word(amount, @units[at])))
    and @are_pieces(parts, pieces[..pieces.size - 1], at)
}

// The symbol if the number is more than 0 and at most 1, or if there's no plural.
spec fn due_word(amount: Fraction, unit: Unit) -> [u8] {
  if 0 < amount.top() <= amount.bottom() { return unit.symbol }
  if unit.plural is some(plural) { plural } else { unit.symbol }
}

// A zero is left out, unless zeros are asked for or there'd be nothing else to show.
spec fn Format.is_shown(self, parts: Parts, at: Int) -> Bool {
  0 <= at < parts.amounts.size
    and (parts.amounts[at].top() != 0
      or @style.show_zeros
      or (at == parts.amounts.size - 1 and every amount in parts.amounts { amount.top() == 0 }))
}

spec fn is_piece(piece: [u8], amount: Fraction, ending: [u8]) -> Bool {
  opaque
  any number: Text {
    is_numeral(number, amount) and piece == number.bytes + ending
  }
}

// Whether the text is exactly the amount, written like "2", "1/2", "2 1/2" or "2.50".
spec fn is_numeral(text: [u8], amount: Fraction) -> Bool {
  opaque
  amount.top() >= 0 and (is_mixed_number(text, amount) or is_decimal(text, amount))
}

spec fn is_mixed_number(text: [u8], amount: Fraction) -> Bool {
  (whole, rest) = (amount.top() / amount.bottom(), amount.top() % amount.bottom())
  fraction = signed_decimal(rest) + "/" + signed_decimal(amount.bottom())
  if amount.bottom() == 1 { return text == signed_decimal(whole) }
  if whole == 0 { text == fraction } else { text == signed_decimal(whole) + " " + fraction }
}

spec fn is_decimal(text: [u8], amount: Fraction) -> Bool {
  (whole, rest) = (amount.top() / amount.bottom(), amount.top() % amount.bottom())
  any digits: Text {
    text == signed_decimal(whole) + "." + digits.bytes
      and digits.size > 0
      and (every digit in digits.bytes { '0' <= digit <= '9' })
      and value_of_digits(digits, 10) * amount.bottom() == rest * big.power(10, digits.size)
  }
}

// Whether each part is a count, apart from the last, which is a count of steps.
spec fn Format.is_writable(self, parts: Parts) -> Bool {
  any carried: Carried { @are_counts(parts, carried) }
}

spec fn is_multiple(amount: Fraction, step: Fraction) -> Bool {
  any count: Nat { amount.equals(count.value() * step.top(), step.bottom()) }
}
