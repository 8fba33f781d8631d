// The units, vocabulary and helpers that the tests share. There are no tests here.
import quantities { Entry, Format, Fraction, Prefix, Quantity, Reading, Unit, Vocabulary }

// Twice the first overflows, and so does half of the second.
pub const huge = Fraction(2).pow(4095)
pub const tiny = Fraction(2).pow(-4095)

pub type Positive = u8 where it > 0

pub const kilo = Prefix { symbol: "k", factor: Fraction(1000) }
pub const long_kilo = Prefix { ..kilo, symbol: "kilo" }
pub const centi = Prefix { symbol: "c", factor: Fraction(1, 100) }
pub const milli = Prefix { symbol: "m", factor: Fraction(1, 1000) }

pub const meter = Unit.base("length", "m")
pub const inch = meter.derive("in", Fraction.parse("0.0254"))
pub const foot = inch.derive("ft", Fraction(12))
pub const yard = foot.derive("yd", Fraction(3))
pub const mile = yard.derive("mi", Fraction(1760))

pub const second = Unit.base("time", "s")
pub const minute = second.derive("min", Fraction(60))
pub const hour = minute.derive("h", Fraction(60))

// Each of these is a base unit, so they don't mix.
pub const gram = Unit.base("mass", "g")
pub const kilogram = Unit.base("mass", "kg")
pub const hindi_gram = Unit.base("mass", "ग्राम")

pub const ounce = gram.derive("oz", Fraction.parse("28.349523125"))
pub const pound = ounce.derive("lb", Fraction(16))
pub const joule = kilogram.mul(meter.pow(2)).div(second.pow(2)).named("J")

pub const liter = Unit.base("volume", "l")
pub const cup = liter.derive("cup", Fraction(1, 4))
pub const half_pint = cup.named("½ pint")
pub const scoop = cup.derive("1/4 cup", Fraction(1, 4))

pub const kelvin = Unit.base("temperature", "K")
pub const celsius = kelvin.derive("°C", Fraction(1), zero: Fraction.parse("273.15"))
pub const fahrenheit = celsius.derive("°F", Fraction(5, 9), zero: Fraction(-160, 9))

// These units have plurals. All but `degrees` have base units of their own, so they don't mix with
// the units above.
pub const inches = Unit.base("length", "inch").with_plural("inches")
pub const feet = inches.derive("foot", Fraction(12)).with_plural("feet")
pub const grams = Unit.base("mass", "gram").with_plural("grams")
pub const degrees = celsius.named("degree").with_plural("degrees")
pub const cups = Unit.base("volume", "cup").with_plural("cups")
pub const scoops = cups.derive("1/4 cup", Fraction(1, 4)).with_plural("1/4 cups")

// This goes with `cups`, and has no plural.
pub const tablespoon = cups.derive("tbsp", Fraction(1, 16))

pub const known = Vocabulary([
  Entry { unit: meter, prefixes: [kilo, centi, milli] },
  Entry { unit: kelvin },
  Entry { unit: gram },
  Entry { unit: liter },
  Entry { unit: inch, spellings: ["\""] },
  Entry { unit: foot, spellings: ["'"] },
  Entry { unit: celsius, prefixes: [milli] },
  Entry { unit: fahrenheit },
  Entry { unit: cup, spellings: ["cups"] },
  Entry { unit: cup.derive("tbsp", Fraction(1, 16)) },
  Entry { unit: cup.derive("fl oz", Fraction(1, 8)) },
  Entry { unit: scoop },
  Entry { unit: half_pint },
])

// This has pounds, and no prefixes. Its cup is a base unit.
pub const household = listing([
  meter,
  gram,
  kelvin,
  cups.named("cup"),
  inch,
  foot,
  pound,
  tablespoon,
  celsius,
  fahrenheit,
])

pub fn listing(units: [Unit]) -> Vocabulary { Vocabulary(units.map(unit => Entry { unit })) }

pub fn quantity_of(amount: Str, unit: Unit) -> Quantity { Quantity(Fraction.parse(amount), unit) }

pub fn reading_of(amount: Str, unit: Unit) -> Reading { Reading(Fraction.parse(amount), unit) }

pub fn show(format: Format, amount: Str, unit: Unit) -> Text {
  format.text(quantity_of(amount, unit))
}
