fn power_of_two(bits: Size) -> Integer { Integer.from_int(1).shl(bits) }

test "a fraction is kept in lowest terms, with its sign on top" {
  expect "{Fraction(6, -4)}" == "-3/2" and "{Fraction(-6, -3)}" == "2"
  expect Fraction(0, -7) == Fraction(0) and "{Fraction(0, -7)}" == "0"
  expect "{Fraction(Int.min_value(), -1)}" == "9223372036854775808"
}

test "nothing is divided by zero" {
  expect Fraction.from_big(Integer.from_int(0), Integer.from_int(0)) fails DivisionByZero {}
  expect Fraction(1).div(Fraction(0)) fails DivisionByZero {}
}

test "arithmetic agrees with the schoolbook's" (a: i16, b: i16, c: i16, d: i16) {
  if b == 0 or d == 0 { return }
  (x, y) = (Fraction(a, b), Fraction(c, d))
  expect x.add(y) == Fraction(Int(a) * d + Int(c) * b, Int(b) * d)
  expect x.sub(y) == Fraction(Int(a) * d - Int(c) * b, Int(b) * d)
  expect x.mul(y) == Fraction(Int(a) * c, Int(b) * d)
  expect x.compare(y) == x.sub(y).sign()
  expect x.abs() == Fraction(Int(a).abs(), Int(b).abs()) and x.neg() == Fraction(-Int(a), b)
  if c != 0 { expect x.div(y) == Fraction(Int(a) * d, Int(b) * c) }
}

test "4096 bits fit, and one more overflows" {
  largest = Fraction.from_big(power_of_two(4096).sub_int(1), Integer.from_int(1))
  expect largest.add(Fraction(1)) fails Overflow {}
  expect largest.neg().sub(Fraction(1)) fails Overflow {}
  expect Fraction(1).div(largest).mul(Fraction(1, 2)) fails Overflow {}
}

test "only the answer has to fit, and not the steps to it" {
  large = Fraction.from_big(power_of_two(4096).sub_int(1), power_of_two(4095))
  expect large.div(large) == Fraction(1) and large.sub(large) == Fraction(0)
  expect Fraction.from_big(power_of_two(9001), power_of_two(9000)) == Fraction(2)
}
