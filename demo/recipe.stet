// Scales a recipe, and shows each amount in measures that a kitchen has.
import quantities { Format, Fraction, Quantity, Style, Unit }

const milliliter = Unit.base("volume", "ml")
const teaspoon = milliliter.derive("tsp", Fraction.parse("4.92892159375"))
const tablespoon = teaspoon.derive("tbsp", Fraction(3))
const cup = tablespoon.derive("cup", Fraction(16)).with_plural("cups")

const gram = Unit.base("mass", "g")
const pound = gram.derive("lb", Fraction.parse("453.59237"))
const ounce = pound.derive("oz", Fraction(1, 16))

const quarters = Style { step: Fraction(1, 4), notation: :fraction, separator: " + " }
const by_volume = Format([cup, tablespoon, teaspoon], quarters)
const by_weight = Format([pound, ounce], quarters)

data Ingredient { name: Text, quantity: Quantity }

fn main() {
  for_four = [
    Ingredient { name: "milk", quantity: Quantity(Fraction.parse("1 1/4"), cup) },
    Ingredient { name: "sugar", quantity: Quantity(Fraction(2), tablespoon) },
    Ingredient { name: "vanilla", quantity: Quantity(Fraction(5), milliliter) },
    Ingredient { name: "flour", quantity: Quantity(Fraction(175), gram) },
  ]

  Console.print("Pancakes for 10")
  for ingredient in for_four {
    scaled = ingredient.quantity.scale(Fraction(10, 4))
    format = if scaled.dimension == gram.dimension { by_weight } else { by_volume }
    Console.print("{ingredient.name}: {format.text(scaled)}")
  }

  // A volume becomes a weight only by way of a density.
  (milk, flour) = (for_four[0].quantity, for_four[3].quantity)
  _ = milk.add(flour) catch e { Console.print("milk + flour: {e}") }
  density = Quantity(Fraction.parse("1.03"), gram.div(milliliter))
  Console.print("batter for 4: {by_weight.text(milk.mul(density).add(flour))}")
}
