test "it agrees with the library's gcd" (a: Nat, b: Nat, shared: Nat) {
  (x, y) = (a.mul(shared), b.mul(shared))
  expect of_nats(x, y) == x.gcd(y)
}

test "numbers on both sides of a word's limit" {
  word = Nat.from_u64(0xffff_ffff_ffff_ffff)
  huge = word.mul(word)
  expect of_nats(huge, word) == word and of_nats(word, huge) == word
  expect of_nats(huge, Nat.zero()) == huge and of_nats(Nat.zero(), huge) == huge
  expect of_nats(word, word.add(Nat.from_u64(1))) == Nat.from_u64(1)
}
