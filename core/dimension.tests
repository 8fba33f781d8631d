const length = Dimension.base("length", "m")
const mass = Dimension.base("mass", "kg")
const duration = Dimension.base("time", "s")

data Powers { length: i8, mass: i8, duration: i8 }

fn build(powers: Powers) -> Dimension {
  length.pow(powers.length).mul(mass.pow(powers.mass)).mul(duration.pow(powers.duration))
}

test "dimensions are equal exactly when their exponents are" (a: Powers, b: Powers) {
  expect (build(a) == build(b)) == (a == b)
  expect build(a).mul(build(b)) == build(b).mul(build(a))
  expect build(a).mul(build(b)).div(build(b)) == build(a)
  expect build(a).div(build(a)) == Dimension.scalar()
}

test "a dimension prints the same however it was built" {
  pressure = mass.div(duration.pow(2)).div(length)
  expect "{pressure}" == "mass/(length·time^2)" and pressure.base_symbol() == "kg/(m·s^2)"
  expect "{mass.mul(length)}" == "length·mass" and "{length.mul(mass)}" == "length·mass"
  expect "{duration.pow(-1)}" == "1/time" and "{length.pow(0)}" == "scalar"
}

test "one name with two base units is two dimensions" {
  check_same(length, Dimension.base("length", "m"))
  in_feet = Dimension.base("length", "ft")
  expect check_same(length, in_feet) fails Incompatible { left: length, right: in_feet }
  expect "{Incompatible { left: length, right: in_feet }}"
    == "length (m) is incompatible with length (ft)"
}

test "an exponent overflows and doesn't wrap" {
  expect length.pow(Int.max_value()).mul(length) fails Overflow {}
  expect length.pow(2).pow(Int.max_value()) fails Overflow {}
  lowest = length.pow(Int.min_value())
  expect lowest.div(lowest).is_scalar() and "{lowest}" == "1/length^9223372036854775808"
  expect lowest.pow(-1) fails Overflow {}
}
