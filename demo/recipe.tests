import system { FakeLog, FakeStdout }

test "the recipe is scaled into kitchen measures" {
  var stdout = FakeStdout.new()
  code = with Console = edit stdout, Log = FakeLog.new() { main() }
  expect code == 0
  expect stdout.out.utf8_lossy().lines() == [
    "Pancakes for 10",
    "milk: 3 cups + 2 tbsp",
    "sugar: 5 tbsp",
    "vanilla: 2 1/2 tsp",
    "flour: 15 1/2 oz",
    "milk + flour: volume (ml) is incompatible with mass (g)",
    "batter for 4: 1 lb + 1 oz",
  ]
}
