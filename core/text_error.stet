// Why a text couldn't be read as an amount.

pub type TextError =
  // This follows a number, and isn't in the vocabulary.
  | unknown_unit(Text)
  | malformed(Text)
  // This unit isn't smaller than the one before it.
  | out_of_order(Text)
  // The part in this unit is at least one of the unit before it, which isn't a whole number of this
  // one. Adding it could double an amount such as "8 oz, 225 g".
  | two_systems(Text)
  // A reading's units have to share a zero. Otherwise there's no telling which one to apply.
  | different_zeros

TextError is Shown {
  fn text(self) -> Text {
    match self {
      :unknown_unit(piece) => "\"{piece}\" isn't a known unit"
      :malformed(piece) => "an amount can't be read at \"{piece}\""
      :out_of_order(symbol) => "{symbol} has to be smaller than the unit before it"
      :two_systems(symbol) => "the part in {symbol} may be the same amount in another system"
      :different_zeros => "a reading can't be given in units that have different zeros"
    }
  }
}
