// What each punctuation mark means to the reader of an amount. The columns are separate rules:
// - `separates`: one of these may stand between two terms, as in "1 cup + 2 tbsp".
// - `is_break`: a line's amount may end directly before one, as before a space, in "1 cup, sifted".
// - `joins_numbers`: an amount can't end if only these and spaces stand between it and another
//   number, as in "2 - 3 cups" or "1,500 g".
// - `continues_number`: a number with no unit can't end before one, as in "1 / 2 cup" or "10 ³".
// - `could_start_unit`: if this follows a number and no spelling matches, the unit is unknown.
//   Otherwise the text is malformed.
pub table Punctuation | separates: Bool | is_break: Bool | joins_numbers: Bool
    | continues_number: Bool | could_start_unit: Bool {
  comma  | true  | true  | true  | false | false
  plus   | true  | false | true  | false | false
  minus  | false | false | true  | false | false
  dash   | false | false | true  | false | true
  slash  | false | false | false | true  | false
  raised | false | false | false | true  | true
  other  | false | false | false | false | true
}

pub table punctuation_of(character: Char) -> Punctuation {
  ','        => :comma
  '+'        => :plus
  '-' or '−' => :minus
  '–' or '—' => :dash
  '/'        => :slash
  // These are the fraction slash and the superscript digits.
  '\u{2044}' or '⁰' or '¹' or '²' or '³' or '⁴'..='⁹' => :raised
  else       => :other
}
