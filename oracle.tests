import random

fn oracle_of(keys: [u8]) -> Oracle<u8> {
  var oracle = Oracle<u8>.new()
  for key in keys { oracle.push(key) }
  oracle
}

// Counts the keys that are the same before two places, by comparing them.
fn common_context(keys: [u8], a: Int, b: Int) -> Int {
  var length = 0
  while length < min(a, b) and keys[a - 1 - length] == keys[b - 1 - length] { length += 1 }
  length
}

fn expect_exact_and_compact(keys: [u8]) {
  oracle = oracle_of(keys)
  places = List.filled_by(keys.size + 1, place => Size(place))
  for length in [0, 1, 2, 3, 4, 7] {
    groups = oracle.context_groups(length)
    for place in places {
      alike = places.filter(other => other == place or common_context(keys, place, other) >= length)
      expect oracle.places_like(place, length).sorted() == alike
      expect places.filter(other => groups[other] == groups[place]) == alike
    }
  }

  expect oracle.transitions.values().sum(targets => targets.size) <= keys.size
}

test "the suffix links of the textbook's example" {
  links = oracle_of("abbbaab").states[1..].map(state => state.suffix)
  expect links.map(link => link.place) == [0, 0, 2, 3, 1, 1, 2]
  expect links.map(link => link.length) == [0, 0, 1, 2, 1, 1, 2]
}

// The textbook's oracle links place 11 to place 4, which only shares "bc" with it.
test "it finds a repeat that the textbook's oracle overlooks" {
  expect oracle_of("abbcabcdabc").places_like(11, 3) == [7, 11]
}

test "it finds exactly the matching places in every short sequence of three keys" {
  for size in 0..=8 {
    for number in 0..3.pow(size) {
      expect_exact_and_compact(List.filled_by(size, digit => u8(number / 3.pow(digit) % 3)))
    }
  }
}

fn quoting_itself(size: Int, longest_quote: Int, edit rng: random.Rng) -> List<u8> {
  var keys = List<u8>()
  key_count = rng.between(2, 5)
  while keys.size < size {
    keys.push(u8(rng.below(key_count)))
    start = rng.below(keys.size)
    for offset in 0..rng.below(longest_quote + 1) { keys.push(keys[start + offset]) }
  }

  keys
}

test "it finds exactly the matching places in a sequence that quotes itself" (seed: u64) {
  var rng = random.new(seed)
  expect_exact_and_compact(quoting_itself(80, 9, edit rng))
}

// These have long repeats, or many repeats inside one another.
type Pattern = fibonacci | thue_morse | growing_runs | shrinking_runs | long_quotes | noise

fn long_sequence(pattern: Pattern, size: Size) -> List<u8> {
  var rng = random.new(1), keys: List<u8> = [0]
  for round in 1..=size {
    if keys.size >= size { break }
    keys = match pattern {
      :fibonacci => keys.flat_map(key => List.filled_by(2 - key, at => u8(at)))
      :thue_morse => keys + keys.map(key => 1 - key)
      :growing_runs => keys + List.filled(round, u8(1)) + [0]
      :shrinking_runs => List.filled(round, u8(1)) + [0] + keys
      :long_quotes => quoting_itself(size, 300, edit rng)
      :noise => List.filled_by(size, _ => u8(rng.below(2)))
    }
  }

  keys.truncate(size)
  keys
}

test "it finds exactly the matching places in a long sequence, as that grows" {
  keys = long_sequence(each(Pattern.all), 2000)

  // `common[other]` counts the keys that are the same before `other` and before the last place.
  var oracle = Oracle<u8>.new(), common: List<Int> = [0]
  for at, key in keys {
    oracle.push(key)
    common = List.filled_by(at + 2, other => if other > 0 and keys[other - 1] == key {
      common[other - 1] + 1
    } else {
      0
    })

    longest = common[..at + 1].max() else 0
    expect oracle.states[at + 1].suffix.length == longest
    expect oracle.states[at + 1].suffix.place == common.find(longest)
    if at % 50 != 49 { continue }

    places = List.filled_by(at + 2, place => Size(place))
    for length in [1, 3, longest / 2, longest, longest + 1] {
      expect oracle.places_like(at + 1, length).sorted()
        == places.filter(other => other == at + 1 or common[other] >= length)
    }
  }
}

test "it has no more transitions than keys in a large source" {
  keys = long_sequence(each(Pattern.all), 50_000)
  expect oracle_of(keys).transitions.values().sum(targets => targets.size) <= keys.size
}
