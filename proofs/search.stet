// Why `places_like` finds each matching place once, and no other. Nothing here is built.
//
// The suffix links are exact, so from any matching place they lead through matching places to the
// first one. The search goes the other way, from that one to its children.
part of oracle

spec fn children_mirror_links(states: [State]) -> Bool {
  opaque

  (every child in 1..states.size {
    states[child].suffix.place < child and states[states[child].suffix.place].children.has(child)
  })
    and every parent in 0..states.size { has_own_children(states, parent, states[parent].children) }
}

spec fn has_own_children(states: [State], parent: Int, children: [Size]) -> Bool {
  children.all_distinct(child => child) and every child in children {
    0 < child < states.size and states[child].suffix.place == parent
  }
}

spec fn is_alike<K: Exact + Equal>(keys: [K], a: Int, b: Int, length: Int) -> Bool {
  a == b or common(keys, a, b) >= length
}

proof fn common_measures_context<K: Exact + Equal>(keys: [K], a: Int, b: Int, length: Int) {
  require 0 <= a <= keys.size, 0 <= b <= keys.size, length >= 0
  claim have_same_context(keys, a, b, length) == (common(keys, a, b) >= length)
  decreases length

  if length > 0 and a > 0 and b > 0 { common_measures_context(keys, a - 1, b - 1, length - 1) }
}

// Says that the search follows the link between `child` and its parent.
spec fn is_long_link(states: [State], child: Int, length: Int) -> Bool {
  0 < child < states.size and states[child].suffix.length >= length
}

proof fn link_is_alike<K: Exact + Equal>(
  keys: [K],
  states: [State],
  place: Int,
  child: Int,
  length: Int,
) {
  require links_are_exact(keys, states), is_long_link(states, child, length)

  spec parent = states[child].suffix.place
  claim is_alike(keys, place, child, length) == is_alike(keys, place, parent, length)

  compare_three(keys, place, child, parent)
}

// Says that the search has tried the children of the first `visited` places that it found, and the
// first `tried` children of the next one.
spec fn has_searched<K: Exact + Equal>(
  keys: [K],
  states: [State],
  place: Int,
  length: Int,
  found: [Size],
  visited: Int,
  tried: Int,
) -> Bool {
  opaque

  if found.is_empty() or not (0 <= visited <= found.size) { return false }
  not is_long_link(states, found[0], length)
    and found.all_distinct(other => other)
    and (every other in found { other < states.size and is_alike(keys, place, other, length) })
    and every child: Size {
      if is_long_link(states, child, length) {
        found.has(child) == was_tried(states, found, visited, tried, child)
      }
    }
}

spec fn was_tried(states: [State], found: [Size], visited: Int, tried: Int, child: Size) -> Bool {
  if child >= states.size or not (0 <= visited <= found.size) { return false }
  parent = states[child].suffix.place
  if found[..visited].has(parent) { return true }
  visited < found.size
    and found[visited] == parent
    and parent < states.size
    and 0 <= tried <= states[parent].children.size
    and states[parent].children[..tried].has(child)
}

proof fn search_is_bounded<K: Exact + Equal>(
  keys: [K],
  states: [State],
  place: Int,
  length: Int,
  found: [Size],
  visited: Int,
) {
  require has_searched(keys, states, place, length, found, visited, 0)
  claim found.size <= states.size

  pigeonhole_in_range(found, other => other, 0, states.size)
}

proof fn search_tries_child<K: Exact + Equal>(
  keys: [K],
  states: [State],
  place: Int,
  length: Int,
  before: [Size],
  found: [Size],
  visited: Int,
  at: Int,
) {
  require links_are_exact(keys, states), children_mirror_links(states)
  require has_searched(keys, states, place, length, before, visited, at)
  require 0 <= visited < before.size, before[visited] < states.size

  spec parent = before[visited]
  spec children = states[parent].children

  require 0 <= at < children.size

  spec child = children[at]

  require found == if is_long_link(states, child, length) { before + [child] } else { before }

  claim has_searched(keys, states, place, length, found, visited, at + 1)

  if is_long_link(states, child, length) { link_is_alike(keys, states, place, child, length) }
}

proof fn search_leaves_parent<K: Exact + Equal>(
  keys: [K],
  states: [State],
  place: Int,
  length: Int,
  found: [Size],
  visited: Int,
) {
  require children_mirror_links(states), 0 <= visited < found.size, found[visited] < states.size

  spec tried = states[found[visited]].children.size

  require has_searched(keys, states, place, length, found, visited, tried)

  claim has_searched(keys, states, place, length, found, visited + 1, 0)
}

proof fn search_finds<K: Exact + Equal>(
  keys: [K],
  states: [State],
  place: Int,
  length: Int,
  found: [Size],
  other: Size,
) {
  require links_are_exact(keys, states),
    has_searched(keys, states, place, length, found, found.size, 0)
  require other < states.size, is_alike(keys, place, other, length)
  claim found.has(other)
  decreases other

  spec first = found[0]
  compare_three(keys, place, first, other)
  if other > first {
    link_is_alike(keys, states, place, other, length)
    search_finds(keys, states, place, length, found, states[other].suffix.place)
  }
}

proof fn search_ends<K: Exact + Equal>(
  keys: [K],
  states: [State],
  place: Size,
  length: Size,
  found: [Size],
) {
  require links_are_exact(keys, states),
    has_searched(keys, states, place, length, found, found.size, 0)
  require states.size == keys.size + 1, place <= keys.size
  claim found.all_distinct(other => other)
  claim every other: Size {
    found.has(other) == (other == place or have_same_context(keys, place, other, length))
  } by {
    if other <= keys.size {
      common_measures_context(keys, place, other, length)
      if is_alike(keys, place, other, length) {
        search_finds(keys, states, place, length, found, other)
      }
    }
  }
}

// Groups.

// The first place from `start` on that matches `place`.
spec fn first_match<K: Exact + Equal>(keys: [K], place: Int, length: Int, start: Int) -> Int {
  claim min(start, place) <= result <= place
  claim result == place or have_same_context(keys, place, result, length)
  claim every other in start..result { not have_same_context(keys, place, other, length) }
  decreases place - start

  if start >= place { return place }
  if have_same_context(keys, place, start, length) { return start }
  first_match(keys, place, length, start + 1)
}

spec fn first_matches<K: Exact + Equal>(keys: [K], length: Int) -> [Int] {
  opaque

  range_list(0, keys.size + 1).map(place => first_match(keys, place, length, 0))
}

proof fn matches_share_first<K: Exact + Equal>(keys: [K], a: Int, b: Int, length: Int) {
  require a >= 0, b >= 0
  claim (first_match(keys, a, length, 0) == first_match(keys, b, length, 0))
    == (a == b or have_same_context(keys, a, b, length))
}

proof fn first_matches_are_groups<K: Exact + Equal>(keys: [K], length: Int) {
  spec firsts = first_matches(keys, length)
  claim firsts.size == keys.size + 1
  claim every a in 0..firsts.size {
    every b in 0..firsts.size {
      (firsts[a] == firsts[b]) == (a == b or have_same_context(keys, a, b, length))
    }
  } by {
    matches_share_first(keys, a, b, length)
  }

  claim every place in 0..firsts.size {
    0 <= firsts[place] <= place and firsts[firsts[place]] == firsts[place]
  }
}
