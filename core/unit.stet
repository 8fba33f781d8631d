// Units and prefixes. Each unit knows its exact size in base units, so a conversion doesn't depend
// on the route by which either unit was declared.
import ./dimension { BaseDimension, Dimension, Incompatible, check_same }
import ./fraction {
  DivisionByZero, Fraction, Overflow, multiply_add_fits, power_fits, product_fits, quotient_fits,
  same_value, value_fits,
}
import ./symbols

// A reading of x in this unit is x * factor + zero in base units, and a difference is x * factor.
pub type Unit {
  pub readonly symbol: Text,
  pub readonly plural: Text? = none,
  pub readonly dimension: Dimension,
  pub readonly factor: Fraction,
  pub readonly zero: Fraction,
}
  claim @factor.top() > 0

Unit is Equal

Unit is Shown {
  fn text(self) -> Text { @symbol }
}

// A factor of 0 couldn't be converted back, and a negative one would reverse comparisons.
pub data FactorNotPositive { symbol: Text, factor: Fraction }

FactorNotPositive is Shown {
  fn text(self) -> Text {
    "the factor of {@symbol} is {@factor}, and has to be positive"
  }
}

pub data Prefix { symbol: Text, factor: Fraction }

// Declares a base dimension, and returns its base unit.
pub fn Unit.base(dimension_name: Str, symbol: Str) -> Unit {
  claim result.symbol == symbol and result.dimension.is_base(dimension_name, symbol)
  claim result.factor.is_integer(1) and result.zero.is_integer(0)
  claim result.plural is none

  dimension = Dimension.base(dimension_name, symbol)
  Unit { symbol, dimension, factor: Fraction(1), zero: Fraction(0) }
}

// The unit of plain numbers, from which to derive a percent or a dozen.
pub fn Unit.one() -> Unit {
  claim every base: BaseDimension { result.dimension.exponent(base) == 0 }
  claim result.factor.is_integer(1) and result.zero.is_integer(0)
  claim result.plural is none

  Unit { symbol: "1", dimension: Dimension.scalar(), factor: Fraction(1), zero: Fraction(0) }
}

// Declares a unit that is `factor` of this one. `zero` is what this unit reads when the new one
// reads 0, so by default the two share their zero.
pub fn Unit.derive(self, symbol: Str, factor: Fraction, zero: Fraction = Fraction(0)) -> Unit
    fails FactorNotPositive | Overflow {
  claim (fails FactorNotPositive) == (factor.top() <= 0)
  claim if factor.top() > 0 {
    succeeds == (product_fits(factor, @factor) and multiply_add_fits(zero, @factor, @zero))
  }

  claim if succeeds {
    result.symbol == symbol and identical(result.dimension, @dimension)
  }

  claim if succeeds { result.factor.is_product(factor, @factor) }
  claim if succeeds { result.zero.is_multiply_add(zero, @factor, @zero) }
  claim if succeeds { result.plural is none }

  if factor.sign() <= 0 { fail FactorNotPositive { symbol, factor } }
  Unit {
    symbol,
    dimension: @dimension,
    factor: factor.mul(@factor),
    zero: zero.mul_add(@factor, @zero),
  }
}

// The zero is kept, so a reading of 20,000 m°C is 20 °C. Any plural gets the prefix too.
pub fn Unit.prefixed(self, prefix: Prefix) -> Unit fails FactorNotPositive | Overflow {
  claim (fails FactorNotPositive) == (prefix.factor.top() <= 0)
  claim if prefix.factor.top() > 0 { succeeds == product_fits(prefix.factor, @factor) }
  claim if succeeds { identical(result.dimension, @dimension) }
  claim if succeeds { (result.plural is none) == (@plural is none) }
  claim if succeeds {
    result.factor.is_product(prefix.factor, @factor) and result.zero == @zero
  }

  spec (top, bottom) = (@zero.top() * @factor.bottom(), @zero.bottom() * @factor.bottom())
  proof value_fits(@zero, top, bottom)
  unit = @derive(symbols.prefixed(prefix.symbol, @symbol), prefix.factor)
  proof same_value(unit.zero, @zero, top, bottom)
  Unit { ..unit, plural: @plural.map(plural => symbols.prefixed(prefix.symbol, plural)) }
}

// Returns the same unit under another symbol, and with no plural.
pub fn Unit.named(self, symbol: Str) -> Unit {
  claim result.symbol == symbol and identical(result.dimension, @dimension)
  claim result.factor == @factor and result.zero == @zero
  claim result.plural is none

  Unit { ..self, symbol, plural: none }
}

// Returns the same unit with a plural, such as "cups" or "feet", in place of any earlier one.
pub fn Unit.with_plural(self, plural: Str) -> Unit {
  claim result.plural == plural
  claim result.symbol == @symbol and identical(result.dimension, @dimension)
  claim result.factor == @factor and result.zero == @zero

  Unit { ..self, plural }
}

// A product, quotient or power uses only its units' sizes, so J/°C is the same size as J/K. Its
// zero is that of the base units.
pub fn Unit.mul(self, other: Unit) -> Unit fails Overflow {
  claim succeeds
    == (@dimension.product_fits(other.dimension, 1) and product_fits(@factor, other.factor))
  claim if succeeds { result.dimension.is_product(@dimension, other.dimension, 1) }
  claim if succeeds { result.plural is none }
  claim if succeeds {
    result.factor.is_product(@factor, other.factor) and result.zero.is_integer(0)
  }

  Unit {
    symbol: symbols.product([@symbol, other.symbol]),
    dimension: @dimension.mul(other.dimension),
    factor: @factor.mul(other.factor),
    zero: Fraction(0),
  }
}

pub fn Unit.div(self, other: Unit) -> Unit fails Overflow {
  claim succeeds
    == (@dimension.product_fits(other.dimension, -1) and quotient_fits(@factor, other.factor))
  claim if succeeds { result.dimension.is_product(@dimension, other.dimension, -1) }
  claim if succeeds { result.plural is none }
  claim if succeeds {
    result.factor.is_quotient(@factor, other.factor) and result.zero.is_integer(0)
  }

  Unit {
    symbol: symbols.quotient(@symbol, other.symbol),
    dimension: @dimension.div(other.dimension),
    factor: other.count_in(@factor),
    zero: Fraction(0),
  }
}

pub fn Unit.pow(self, exponent: Int) -> Unit fails Overflow {
  claim succeeds == (@dimension.power_fits(exponent) and power_fits(@factor, exponent))
  claim if succeeds { result.dimension.is_power(@dimension, exponent) }
  claim if succeeds { result.plural is none }
  claim if succeeds {
    result.factor.is_power(@factor, exponent) and result.zero.is_integer(0)
  }

  Unit {
    symbol: symbols.power(@symbol, exponent),
    dimension: @dimension.pow(exponent),
    factor: @factor.pow(exponent) catch DivisionByZero(_) { panic("a factor is positive") },
    zero: Fraction(0),
  }
}

// Returns how many of `other` make one of this unit.
pub fn Unit.factor_to(self, other: Unit) -> Fraction fails Incompatible | Overflow {
  claim (fails Incompatible) == (@dimension != other.dimension)
  claim succeeds == (@dimension == other.dimension and quotient_fits(@factor, other.factor))
  claim if succeeds { result.is_quotient(@factor, other.factor) }

  check_same(@dimension, other.dimension)
  other.count_in(@factor)
}

// Returns how many of this unit there are in an amount of base units.
internal fn Unit.count_in(self, base_amount: Fraction) -> Fraction fails Overflow {
  claim succeeds == quotient_fits(base_amount, @factor)
  claim if succeeds { result.is_quotient(base_amount, @factor) }

  base_amount.div(@factor) catch DivisionByZero(_) { panic("a factor is positive") }
}

// Whether `amount` of `unit` is less than one of `larger`.
pub spec fn is_less(amount: Fraction, unit: Unit, larger: Unit) -> Bool {
  amount.top() * unit.factor.top() * larger.factor.bottom()
    < larger.factor.top() * amount.bottom() * unit.factor.bottom()
}
