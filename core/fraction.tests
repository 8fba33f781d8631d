import unicode

fn power_of_two(bits: Size) -> Integer { Integer.from_int(1).shl(bits) }

test "a fraction is kept in lowest terms, with its sign on top" {
  expect "{Fraction(6, -4)}" == "-3/2" and "{Fraction(-6, -3)}" == "2"
  expect Fraction(0, -7) == Fraction(0) and "{Fraction(0, -7)}" == "0"
  expect "{Fraction(Int.min_value(), -1)}" == "9223372036854775808"
}

test "nothing is divided by zero" {
  expect Fraction.from_big(Integer.from_int(0), Integer.from_int(0)) fails DivisionByZero {}
  expect Fraction(1).div(Fraction(0)) fails DivisionByZero {}
}

test "arithmetic agrees with the schoolbook's" (a: i16, b: i16, c: i16, d: i16) {
  if b == 0 or d == 0 { return }
  (x, y) = (Fraction(a, b), Fraction(c, d))
  expect x.add(y) == Fraction(Int(a) * d + Int(c) * b, Int(b) * d)
  expect x.sub(y) == Fraction(Int(a) * d - Int(c) * b, Int(b) * d)
  expect x.mul(y) == Fraction(Int(a) * c, Int(b) * d)
  expect x.compare(y) == x.sub(y).sign()
  expect x.abs() == Fraction(Int(a).abs(), Int(b).abs()) and x.neg() == Fraction(-Int(a), b)
  if c != 0 { expect x.div(y) == Fraction(Int(a) * d, Int(b) * c) }
}

test "a sum is in lowest terms, whatever its denominators share" (
  a: Int,
  b: u64,
  c: Int,
  d: u64,
  shared: u64,
) {
  if b == 0 or d == 0 or shared == 0 { return }
  x = Fraction.from_big(
    Integer.from_int(a),
    Nat.from_u64(shared).pow(3).mul(Nat.from_u64(b)).to_integer(),
  )
  y = Fraction.from_big(
    Integer.from_int(c),
    Nat.from_u64(shared).pow(2).mul(Nat.from_u64(d)).to_integer(),
  )
  top = x.numerator.mul(y.denominator).add(y.numerator.mul(x.denominator))
  sum = Fraction.from_big(top, x.denominator.mul(y.denominator))
  expect x.add(y) == sum and y.add(x) == sum and sum.sub(x) == y and sum.sub(y) == x
}

test "4096 bits fit, and one more overflows" {
  largest = Fraction.from_big(power_of_two(4096).sub_int(1), Integer.from_int(1))
  expect largest.add(Fraction(1)) fails Overflow {}
  expect largest.neg().sub(Fraction(1)) fails Overflow {}
  expect Fraction(1).div(largest).mul(Fraction(1, 2)) fails Overflow {}
}

test "only the answer has to fit, and not the steps to it" {
  large = Fraction.from_big(power_of_two(4096).sub_int(1), power_of_two(4095))
  expect large.div(large) == Fraction(1) and large.sub(large) == Fraction(0)
  expect Fraction.from_big(power_of_two(9001), power_of_two(9000)) == Fraction(2)
}

test "a power is repeated multiplication" (top: i8, bottom: i8, count: u8) {
  if top == 0 or bottom == 0 { return }
  base = Fraction(top, bottom)
  var product = Fraction(1)
  for _ in 0..count { product = product.mul(base) }
  expect base.pow(count) == product and base.pow(-Int(count)) == Fraction(1).div(product)
}

test "powers at the extremes" {
  expect Fraction(2).pow(4095).numerator == power_of_two(4095)
  expect Fraction(2).pow(each(4096, -4096, Int.max_value(), Int.min_value())) fails Overflow {}
  expect Fraction(-1).pow(Int.min_value()) == Fraction(1)
  expect Fraction(-1).pow(Int.max_value()) == Fraction(-1)
  expect Fraction(0).pow(0) == Fraction(1)
  expect Fraction(0).pow(-1) fails DivisionByZero {}
}

expect Fraction.parse("-0.3048") == Fraction(-381, 1250)
expect Fraction.parse(" +1200 ") == Fraction(1200)
expect Fraction.parse(".5") == Fraction(1, 2) and Fraction.parse("5.") == Fraction(5)
expect Fraction.parse("1.50e-3") == Fraction(3, 2000) and Fraction.parse("25E+2") == Fraction(2500)
expect Fraction.parse("10/18") == Fraction(5, 9) and Fraction.parse("-1 1/2") == Fraction(-3, 2)
expect Fraction.parse("1/0") fails DivisionByZero {}

expect Fraction.parse("−2⅜") == Fraction(-19, 8) and Fraction.parse("−1e-1") == Fraction(-1, 10)

test "a fraction character is read as Unicode spells it out, and its neighbors aren't read" {
  character = Char.of(u32(each(0xb0, 0x2140, 0x2150) + each(0..16))) else panic("it's assigned")
  if character is not '¼'..='¾' | '⅐'..='⅞' {
    expect Fraction.parse("{character}") fails NotANumber { .. }
    return
  }

  value = Fraction.parse(unicode.nfkd("{character}").replace("\u{2044}", "/"))
  expect Fraction.parse("{character}") == value and Fraction.parse(" -{character} ") == value.neg()
  expect Fraction.parse("12{each("", " ")}{character}") == value.add(Fraction(12))
}

test "what isn't a number is refused" {
  text = each(
    "",
    ".",
    "-",
    "--1",
    "+-1",
    "1e",
    "e5",
    "1e1.5",
    "1.2.3",
    "1,5",
    "1 2",
    "1/",
    "/2",
    "1/-2",
    "1/2/3",
    "1.5/2",
    "1 -1/2",
    "1 1 1/2",
    "- 1/2",
    "1.5½",
    "1.½",
    "1e3½",
    "1/2½",
    "1 1 ½",
    "½½",
    "½1",
    "½/2",
    "- ½",
    "1  ½",
    "1  1/2",
    "−",
    "−-1",
    "-−1",
    "1e−3",
    "0x10",
    "NaN",
  )

  expect Fraction.parse(text) fails NotANumber { input: text }
}

test "a long numeral is read if its value fits, and is refused quickly if not" {
  zeros = "0".repeat(100_000)
  expect Fraction.parse("{zeros}1.{zeros}") == Fraction(1)
  expect Fraction.parse("0.{zeros}1e100001") == Fraction(1)
  expect Fraction.parse("0e{"9".repeat(30)}") == Fraction(0)
  expect Fraction.parse("{Integer.from_int(5).pow(4095)}e-4095") == Fraction(2).pow(-4095)
  for text in ["1e1234", "1e-1234", "1e999999999999", "1e-{"9".repeat(30)}", "7".repeat(100_000)] {
    expect Fraction.parse(text) fails Overflow {}
  }
}

test "a number in a ratio can have 4096 digits, and no more" {
  most = "7".repeat(4096)
  expect Fraction.parse("{most}/{most}") == Fraction(1)
  expect Fraction.parse("-1 00{most}/00{most}") == Fraction(-2)
  expect Fraction.parse("7{most}/7{most}") fails Overflow {}
}

test "the decimal with the most digits is read" {
  longest = Fraction.from_big(power_of_two(4096).sub_int(1), power_of_two(4095))
  digits = "{longest.numerator.mul(Integer.from_int(5).pow(4095))}"
  expect digits.size == 4096 and Fraction.parse("{digits}e-4095") == longest
}

test "a fraction reads back from its text" (top: Integer, bottom: Integer) {
  number = Fraction.from_big(top, bottom) catch _ { return }
  expect Fraction.parse("{number}") == number
}

test "a decimal is its digits times a power of ten" (whole: u32, places: u16, exponent: i8) {
  digits = Fraction(Int(whole) * 100_000 + places, 100_000)
  text = "{whole}.{Int(places).zero_pad(5)}e{exponent}"
  expect Fraction.parse(text) == digits.mul(Fraction(10).pow(exponent))
}

test "any text is read or refused, without a panic" (text: Text) {
  _ = Fraction.parse(text) catch _ { return }
}

test "a finite float survives the trip through a fraction" (number: F64) {
  if number.is_finite() {
    expect Fraction.from_float(number).to_float() == number
  } else {
    expect Fraction.from_float(number) fails NotANumber { .. }
  }
}

test "floats at the extremes" {
  expect Fraction.from_float(0.1) == Fraction(1, 10)
  for number in [F64.max_value(), F64.from_bits(1)] {
    expect Fraction.from_float(number).to_float() == number
  }

  expect Fraction.from_float(F64.infinity()) fails NotANumber { .. }
  expect Fraction(10).pow(309).to_float() is none
}

test "a float is taken as the decimal that it prints as, whatever its size" {
  expect Fraction.from_float(F32(21.55)) == Fraction(431, 20)
  expect Fraction.from_float(F32(0.1)) == Fraction(1, 10)
  expect Fraction.from_float(F32(-40.1)) == Fraction(-401, 10)
  expect Fraction.from_float(F32.max_value()) == Fraction.parse("3.4028235e38")
  expect Fraction.from_float(F32.from_bits(1)) == Fraction.parse("1e-45")
  expect Fraction.from_float(F32(each(0, 1, -1)) / 0.0) fails NotANumber { .. }

  expect "{Fraction.from_float(21.549999237060547)}" == "21549999237060547/1000000000000000"
  expect Fraction.from_float(20) == Fraction(20)
}

test "so is any other number, and zero has no sign" {
  expect "{Fraction.from_float(u64.max_value())}" == "18446744073709551615"
  expect Fraction.from_float(-0.0) == Fraction(0)
}

// A float of either size can tell all of these decimals apart.
type SixDigits = Int where -999_999 <= it <= 999_999
type Exponent = Int where -37 <= it <= 32

test "a short decimal survives the trip through a float" (digits: SixDigits, exponent: Exponent) {
  text = "{digits}e{exponent}"
  exact = Fraction(digits).mul(Fraction(10).pow(exponent))
  double = text.to_float() else panic("it's a decimal")
  expect Fraction.from_float(double) == exact

  // A decimal that's halfway between two F32s isn't what either of them prints as.
  single = text.to_f32() else panic("it's a decimal")
  neighbors = [F32.infinity(), -F32.infinity()].map(toward => single.nextafter(toward))
  is_halfway = neighbors.any(neighbor => F64(neighbor) + F64(single) == 2.0 * double)
  expect Fraction.from_float(single) == if is_halfway { Fraction.parse("{single}") } else { exact }
}

test "an F32 that was rounded from halfway is still taken as it prints" {
  single = F32(91_750_100.0)
  expect "{Fraction.from_float(single)}" == "{single}"
}

// The exact value of a positive, normal float with these bits.
fn value_of_bits(bits: u64) -> Fraction {
  significand = Int(bits % (1 << 52)) + (1 << 52)
  Fraction(significand).mul(Fraction(2).pow(Int(bits >> 52) - 1075))
}

// Both numbers are too long for a float, so converting them and then dividing would round twice.
test "no float is nearer to a fraction than its own" (top: u64, bottom: u64, power: i8) {
  (above, below) = (Nat.from_u64(top | 1 << 63), Nat.from_u64(bottom | 1 << 63))
  exact = Fraction.from_big(above.to_integer(), below.to_integer()).mul(Fraction(3).pow(power))
  number = exact.to_float() else panic("it's far below the largest float")
  error = value_of_bits(number.bits()).sub(exact).abs()
  for neighbor in [number.bits() - 1, number.bits() + 1] {
    expect error.compare(value_of_bits(neighbor).sub(exact).abs()) <= 0
  }

  expect exact.neg().to_float() == -number
}
