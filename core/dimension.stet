// Dimensions, which are products of powers of the base dimensions that a user declares.
import ./fraction { Overflow }
import ./symbols

// Amounts are kept in their base unit, so that unit is part of a base dimension's identity.
// Otherwise a length based on meters would silently add to one based on feet.
pub data BaseDimension { name: Text, symbol: Text }

// No exponent is 0, so `==` compares dimensions however they were arrived at.
pub type Dimension { exponents: Map<BaseDimension, Int> }
  claim every _, exponent in @exponents { exponent != 0 }

Dimension is Equal

// Prints as "length/time^2".
Dimension is Shown {
  fn text(self) -> Text {
    if @is_scalar() { "scalar" } else { @formula(base => base.name) }
  }
}

pub data Incompatible { left: Dimension, right: Dimension }

Incompatible is Shown {
  fn text(self) -> Text {
    "{@left} ({@left.base_symbol()}) is incompatible with {@right} ({@right.base_symbol()})"
  }
}

pub fn check_same(left: Dimension, right: Dimension) fails Incompatible {
  claim succeeds == (left == right)

  if left != right { fail Incompatible { left, right } }
}

// The dimension of plain numbers, such as a length divided by a length.
pub fn Dimension.scalar() -> Dimension {
  claim every base: BaseDimension { result.exponent(base) == 0 }

  Dimension { exponents: Map() }
}

// `symbol` is that of the dimension's base unit.
pub fn Dimension.base(name: Str, symbol: Str) -> Dimension {
  claim result.is_base(name, symbol)

  var exponents = Map<BaseDimension, Int>()
  exponents[BaseDimension { name, symbol }] = 1
  Dimension { exponents }
}

pub fn Dimension.exponent(self, base: BaseDimension) -> Int { @exponents.get(base) else 0 }

pub fn Dimension.is_scalar(self) -> Bool {
  claim result == every base: BaseDimension { @exponent(base) == 0 }

  @exponents.is_empty()
}

pub fn Dimension.mul(self, other: Dimension) -> Dimension fails Overflow {
  claim succeeds == @product_fits(other, 1)
  claim if succeeds { result.is_product(self, other, 1) }

  @times_power(other, 1)
}

pub fn Dimension.div(self, other: Dimension) -> Dimension fails Overflow {
  claim succeeds == @product_fits(other, -1)
  claim if succeeds { result.is_product(self, other, -1) }

  @times_power(other, -1)
}

pub fn Dimension.pow(self, power: Int) -> Dimension fails Overflow {
  claim succeeds == @power_fits(power)
  claim if succeeds { result.is_power(self, power) }

  Dimension.scalar().times_power(self, power)
}

fn Dimension.times_power(self, other: Dimension, power: Int) -> Dimension fails Overflow {
  claim succeeds == @product_fits(other, power)
  claim if succeeds { result.is_product(self, other, power) }

  var exponents = copy @exponents
  for base, exponent in other.exponents {
    // The bases that have been visited have their new exponents, and the rest have their old ones.
    invariant every key: BaseDimension {
      added = if _rest.has(key) { 0 } else { other.exponent(key) * power }
      (exponents.get(key) else 0) == @exponent(key) + added
    }

    total = Int.of(i128(exponent) * power + (exponents.get(base) else 0)) else fail Overflow {}
    if total == 0 { _ = exponents.swap_remove(base) } else { exponents[base] = total }
  }

  Dimension { exponents }
}

// Returns the dimension in terms of its base units, as in "m/s^2", or "1" for a scalar.
pub fn Dimension.base_symbol(self) -> Text { @formula(base => base.symbol) }

fn Dimension.formula(self, word_for: fn(BaseDimension) -> Text) -> Text {
  var above = List<Text>(), below = List<Text>()
  for entry in @exponents.entry_list().sorted_by(entry => (entry.key.name, entry.key.symbol)) {
    word = word_for(entry.key)
    size = i128(entry.value).abs()
    term = if size == 1 { word } else { symbols.power(word, size) }
    if entry.value > 0 { above.push(term) } else { below.push(term) }
  }

  top = symbols.product(above)
  if below.is_empty() { top } else { symbols.quotient(top, symbols.product(below)) }
}

// Ties `==`, which decides what may be added, to the exponents that the other claims describe.
pub proof fn equal_by_exponents(a: Dimension, b: Dimension) {
  claim (a == b) == every base: BaseDimension { a.exponent(base) == b.exponent(base) }
}

// Whether this is one base dimension, to the power 1.
pub spec fn Dimension.is_base(self, name: Str, symbol: Str) -> Bool {
  every base: BaseDimension {
    @exponent(base) == if base.name == name and base.symbol == symbol { 1 } else { 0 }
  }
}

// Whether this is `left` times `right` to the given power.
pub spec fn Dimension.is_product(self, left: Dimension, right: Dimension, power: Int) -> Bool {
  every base: BaseDimension {
    @exponent(base) == left.exponent(base) + right.exponent(base) * power
  }
}

pub spec fn Dimension.is_power(self, other: Dimension, power: Int) -> Bool {
  every base: BaseDimension { @exponent(base) == other.exponent(base) * power }
}

// Whether each exponent of this times `other` to the given power fits in an Int.
pub spec fn Dimension.product_fits(self, other: Dimension, power: Int) -> Bool {
  every base: BaseDimension { is_int(@exponent(base) + other.exponent(base) * power) }
}

pub spec fn Dimension.power_fits(self, power: Int) -> Bool {
  every base: BaseDimension { is_int(@exponent(base) * power) }
}

spec fn is_int(n: Int) -> Bool { Int.min_value() <= n <= Int.max_value() }
