// Fractions to and from the ways that people and sensors write numbers.
part of fraction

pub data NotANumber { input: Text }

NotANumber is Shown {
  fn text(self) -> Text { "\"{@input}\" isn't a number" }
}

// Reads "12", "-0.3048", "1.602e-19", "5/9", "1 1/2" or "−2⅜", exactly. A sign covers the whole
// number.
pub fn Fraction.parse(text: Str) -> Fraction fails NotANumber | DivisionByZero | Overflow {
  (is_negative, rest) = split_leading_sign(text.trim())
  found = parse_unsigned(rest) else fail NotANumber { input: text }
  if is_negative { found.neg() } else { found }
}

// Returns the decimal that an F32 or an F64 prints as, so 0.1 becomes 1/10 and not the binary
// fraction nearest to that. It refuses NaN and the infinities. It takes any Number, since a literal
// such as 20 isn't a Float.
pub fn Fraction.from_float(number: any Number) -> Fraction fails NotANumber {
  Fraction.parse("{number}") catch e {
    match e {
      NotANumber(problem) => fail problem
      else => panic("a finite float is within the limit")
    }
  }
}

// Returns the nearest float, or none if that would be infinite.
pub fn Fraction.to_float(self) -> F64? { @numerator.divide_to_float(@denominator) }

fn parse_unsigned(text: Str) -> Fraction? {
  var whole = text
  if whole.next_back() is some(last) and ratio_of(last) is some(ratio) {
    return parse_ratio(if whole.is_empty() { ratio } else { "{whole.trim_suffix(" ")} {ratio}" })
  }

  if text.has('/') { parse_ratio(text) } else { parse_decimal(text) }
}

pub fn is_fraction_character(character: Char) -> Bool { ratio_of(character) is not none }

// The ratio that a fraction character stands for.
table ratio_of(character: Char) -> Str? {
  '¼'  => "1/4"
  '½'  => "1/2"
  '¾'  => "3/4"
  '⅐'  => "1/7"
  '⅑'  => "1/9"
  '⅒'  => "1/10"
  '⅓'  => "1/3"
  '⅔'  => "2/3"
  '⅕'  => "1/5"
  '⅖'  => "2/5"
  '⅗'  => "3/5"
  '⅘'  => "4/5"
  '⅙'  => "1/6"
  '⅚'  => "5/6"
  '⅛'  => "1/8"
  '⅜'  => "3/8"
  '⅝'  => "5/8"
  '⅞'  => "7/8"
  else => none
}

fn parse_ratio(text: Str) -> Fraction? {
  (above, below) = text.cut('/')
  (first, second) = above.cut(' ')
  (whole_digits, top_digits) = if second is some(digits) { (first, digits) } else { ("0", first) }
  bottom_digits = try below
  if not (is_digits(whole_digits) and is_digits(top_digits) and is_digits(bottom_digits)) {
    return none
  }

  bottom = read_digits(bottom_digits)
  Fraction.from_big(read_digits(whole_digits).mul(bottom).add(read_digits(top_digits)), bottom)
}

fn parse_decimal(text: Str) -> Fraction? {
  (mantissa, exponent_text) = if text.has('E') { text.cut('E') } else { text.cut('e') }
  (is_exponent_negative, exponent_digits) = split_sign(exponent_text else "0")
  (whole, after_point) = mantissa.cut('.')
  places = after_point else ""
  digits = "{whole}{places}"
  if not (is_digits(digits) and is_digits(exponent_digits)) { return none }

  // Zeros at the end go into the exponent, so that any number of them can be read.
  last = digits.bytes.find_last_where(digit => digit != '0') else return Fraction(0)
  significand = read_digits(digits.first_bytes(last + 1))
  written = read_digits(exponent_digits)
  exponent = if is_exponent_negative { written.neg() } else { written }
  times_power_of_ten(significand, exponent.add_int(whole.size - last - 1))
}

// The significand doesn't end in 0, so it can't cancel both the twos and the fives of a power of
// ten. An exponent beyond `max_bits` therefore overflows, and its power needn't be worked out.
fn times_power_of_ten(significand: Integer, exponent: Integer) -> Fraction {
  count = exponent.to_int() else fail Overflow {}
  if not (-max_bits <= count <= max_bits) { fail Overflow {} }
  power = Integer.from_int(10).pow(count.abs())
  if count < 0 {
    Fraction.from_big(significand, power)
  } else {
    Fraction.from_big(significand.mul(power), Integer.from_int(1))
  }
}

// A number's own sign may be "−" too, but its exponent's may not.
pub fn split_leading_sign(text: Str) -> (Bool, Str) {
  if text.strip_prefix("−") is some(rest) { (true, rest) } else { split_sign(text) }
}

fn split_sign(text: Str) -> (Bool, Str) {
  if text.strip_prefix("-") is some(rest) { (true, rest) } else { (false, text.trim_prefix("+")) }
}

fn is_digits(text: Str) -> Bool {
  not text.is_empty() and text.bytes.all(byte => byte.is_digit())
}

// No decimal within the limit has more than `max_bits` significant digits, so a longer run is
// refused before any time is spent on it. `digits` has passed `is_digits`.
fn read_digits(digits: Str) -> Integer {
  first = digits.bytes.find_where(digit => digit != '0') else return Integer.from_int(0)
  number = Nat.parse_decimal(digits.last_bytes(digits.size - first), max_bits) else fail Overflow {}
  number.to_integer()
}

// Splits the text after the longest unsigned number that it starts with. Once its white space is
// squeezed, that's something that `Fraction.parse` reads.
pub fn split_numeral(text: Str) -> (Str, Str)? {
  claim if result is some(split) { split.1.size < text.size }

  rest = try (after_fraction(text) else after_mixed_number(text) else after_decimal(text))
  (text.first_bytes(text.size - rest.size), rest)
}

fn after_fraction(text: Str) -> Str? {
  var rest = text
  if is_fraction_character(try rest.next_char()) { return rest }
  after_digits(try (try after_digits(text)).strip_prefix("/"))
}

fn after_mixed_number(text: Str) -> Str? { after_fraction(skip_spaces(try after_digits(text))) }

fn after_decimal(text: Str) -> Str? {
  rest = if after_digits(text) is some(after_whole) {
    after_whole.strip_prefix(".")?.trim_start_chars(digit_set) else after_whole
  } else {
    try after_digits(try text.strip_prefix("."))
  }

  exponent = rest.strip_prefix("e") else rest.strip_prefix("E") else return rest
  after_digits(split_sign(exponent).1) else rest
}

const digit_set = ascii_set("0123456789")

fn after_digits(text: Str) -> Str? {
  rest = text.trim_start_chars(digit_set)
  if rest.size < text.size { rest } else { none }
}
