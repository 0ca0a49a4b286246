import random

fn oracle_of(keys: [u8]) -> Oracle<u8> {
  var oracle = Oracle<u8>.new()
  for key in keys { oracle.push(key) }
  oracle
}

// Counts the keys that are the same before two places, by comparing them.
fn common_context(keys: [u8], a: Int, b: Int) -> Int {
  var length = 0
  while length < min(a, b) and keys[a - 1 - length] == keys[b - 1 - length] { length += 1 }
  length
}

fn expect_exact_and_compact(keys: [u8]) {
  oracle = oracle_of(keys)
  places = List.filled_by(keys.size + 1, place => Size(place))
  for place in places {
    for length in [0, 1, 2, 3, 4, 7] {
      alike = places.filter(other => other == place or common_context(keys, place, other) >= length)
      expect oracle.places_like(place, length).sorted() == alike
    }
  }

  expect oracle.transitions.values().sum(targets => targets.size) <= keys.size
}

test "the suffix links of the textbook's example" {
  links = oracle_of("abbbaab").states[1..].map(state => state.suffix)
  expect links.map(link => link.place) == [0, 0, 2, 3, 1, 1, 2]
  expect links.map(link => link.length) == [0, 0, 1, 2, 1, 1, 2]
}

// The textbook's oracle links place 11 to place 4, which only shares "bc" with it.
test "it finds a repeat that the textbook's oracle overlooks" {
  expect oracle_of("abbcabcdabc").places_like(11, 3) == [7, 11]
}

test "it finds exactly the matching places in every short sequence of three keys" {
  for size in 0..=8 {
    for number in 0..3.pow(size) {
      expect_exact_and_compact(List.filled_by(size, digit => u8(number / 3.pow(digit) % 3)))
    }
  }
}

test "it finds exactly the matching places in a sequence that quotes itself" (seed: u64) {
  var rng = random.new(seed), keys = List<u8>()
  key_count = rng.between(2, 5)
  while keys.size < 80 {
    keys.push(u8(rng.below(key_count)))
    start = rng.below(keys.size)
    for offset in 0..rng.below(10) { keys.push(keys[start + offset]) }
  }

  expect_exact_and_compact(keys)
}
