#!/bin/sh
# Adds the package to a new program, as a user would. README.md's examples have to print what their
# comments say, and code that takes a reading for a difference mustn't build.
set -e
package=$(pwd)
work=$(mktemp -d)
trap 'rm -rf "$work"' EXIT
cd "$work"
mkdir src
cp "$package/package.stet" .
echo 'fn main() {}' > src/main.stet
stet add "$package" lab/quantities

examples=$(grep -c '^```stet$' "$package/README.md")
for number in $(seq "$examples"); do
  awk -v wanted="$number" '/^```/ { inside = $0 == "```stet" && ++seen == wanted; next } inside' \
    "$package/README.md" > src/main.stet
  sed -n 's|.*)  // ||p' src/main.stet > expected
  test -s expected
  stet run src/main.stet > printed
  diff expected printed
done

build_with() {
  cat > src/main.stet <<END
import lab/quantities { Fraction, Quantity, Reading, Unit }

fn main() {
  kelvin = Unit.base("temperature", "K")
  (room, rise) = (Reading(Fraction(293), kelvin), Quantity(Fraction(20), kelvin))
  Console.print("{room} {rise} {$1}")
}
END
  stet build src/main.stet --dev -o misuse > report 2>&1
}

# This one shows that the others are refused for their own expression.
build_with 'room.add(rise)'
for misuse in 'room.add(room)' 'rise.add(room)' 'rise.sub(room)' 'rise.mul(room)' \
  'room.compare(rise)' 'room.sub(rise)' 'room.scale(Fraction(2))' 'room.neg()' \
  'quantities.Format([kelvin]).text(room)' 'quantities.Format([kelvin]).reading_text(rise)'; do
  if build_with "$misuse"; then
    echo "$misuse was accepted"
    exit 1
  fi

  grep -q 'main.stet:6:.*error.*Reading' report || { cat report; exit 1; }
done
