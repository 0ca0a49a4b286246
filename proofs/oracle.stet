// Why the oracle's suffix links are exact. Nothing here is built.
//
// Each context belongs to the place where it first appears. That place's transitions say where each
// key first follows the context. To add a key, `add_transitions` climbs the suffix links, which
// pass through the owner of each context that the key comes after, from the longest to the
// shortest.
part of oracle

// Counts the keys that are the same before two places.
spec fn common<K: Exact + Equal>(keys: [K], a: Int, b: Int) -> Int {
  opaque

  claim 0 <= result <= max(min(a, b), 0)
  decreases a

  if 0 < a <= keys.size and 0 < b <= keys.size and keys[a - 1] == keys[b - 1] {
    common(keys, a - 1, b - 1) + 1
  } else {
    0
  }
}

proof fn common_is_symmetric<K: Exact + Equal>(keys: [K], a: Int, b: Int) {
  claim common(keys, a, b) == common(keys, b, a)
  decreases a

  if a > 0 { common_is_symmetric(keys, a - 1, b - 1) }
}

// Of three places, the two pairs that have the least in common have the same amount.
proof fn compare_three<K: Exact + Equal>(keys: [K], a: Int, b: Int, c: Int) {
  claim common(keys, a, b) == common(keys, b, a)
  claim common(keys, a, c) == common(keys, c, a)
  claim common(keys, b, c) == common(keys, c, b)
  claim common(keys, a, b) >= min(common(keys, a, c), common(keys, b, c))
  claim common(keys, a, c) >= min(common(keys, a, b), common(keys, b, c))
  claim common(keys, b, c) >= min(common(keys, a, b), common(keys, a, c))
}

// So any other place looks the same from `a` as from `b`, as far back as those two agree.
proof fn compare_with_all<K: Exact + Equal>(keys: [K], a: Int, b: Int) {
  claim every c in 0..=keys.size {
    min(common(keys, a, c), common(keys, a, b)) == min(common(keys, b, c), common(keys, a, b))
  }
}

// Suffix links.

// Says that `link` leads to the first of the earlier places that have the most in common with
// `place`.
spec fn is_suffix_link<K: Exact + Equal>(keys: [K], place: Int, link: Link) -> Bool {
  link.place < place
    and common(keys, place, link.place) == link.length
    and (every other in 0..place { common(keys, place, other) <= link.length })
    and (every other in 0..link.place { common(keys, place, other) < link.length })
}

spec fn links_are_exact<K: Exact + Equal>(keys: [K], states: [State]) -> Bool {
  every place in 1..states.size { is_suffix_link(keys, place, states[place].suffix) }
}

// The length of the shortest context that first appears at this place.
spec fn shortest_new(states: [State], place: Int) -> Int {
  if 0 < place < states.size { states[place].suffix.length + 1 } else { 0 }
}

proof fn links_survive_key<K: Exact + Equal>(keys: [K], states: [State], key: K) {
  require states.size == keys.size + 1, links_are_exact(keys, states)
  claim links_are_exact(keys + [key], states)

  prove every place in 1..states.size { is_suffix_link(keys + [key], place, states[place].suffix) }
}

// Transitions.

// Says that before `end`, `key` never follows the last `length` keys of the context of `from`.
spec fn never_follows<K: Exact + Equal>(
  keys: [K],
  from: Int,
  key: K,
  length: Int,
  end: Int,
) -> Bool {
  end <= keys.size and every at in 0..end { keys[at] != key or common(keys, from, at) < length }
}

// The length of the shortest context that the first `count` targets don't account for.
spec fn shortest_after(shortest: Int, targets: [Link], count: Int) -> Int {
  if 0 < count <= targets.size { targets[count - 1].length } else { shortest }
}

// Says that `target` is where `key` first follows at least `length` keys of the context of `from`.
spec fn is_target<K: Exact + Equal>(
  keys: [K],
  from: Int,
  key: K,
  length: Int,
  target: Link,
) -> Bool {
  0 < target.place <= keys.size
    and keys[target.place - 1] == key
    and length < target.length
    and target.length == common(keys, from, target.place - 1) + 1
    and never_follows(keys, from, key, length, target.place - 1)
}

// Says that `targets` accounts for each time that `key` follows a context that first appears at
// `from`, in the first `end` keys.
spec fn targets_are_exact<K: Exact + Equal>(
  keys: [K],
  from: Int,
  key: K,
  shortest: Int,
  targets: [Link],
  end: Int,
) -> Bool {
  opaque

  if end > keys.size or from < 0 { return false }
  if from >= end or keys[from] == key { return targets.is_empty() }
  never_follows(keys, from, key, shortest_after(shortest, targets, targets.size), end)
    and every at in 0..targets.size {
      targets[at].place <= end
        and is_target(keys, from, key, shortest_after(shortest, targets, at), targets[at])
    }
}

spec fn targets_of<K: Key + Copy + Owned>(
  transitions: Transitions<K>,
  from: Size,
  key: K,
) -> [Link] {
  if transitions.get((from, key)) is some(targets) { targets } else { [] }
}

spec fn is_indexed<K: Key + Copy + Owned>(
  keys: [K],
  states: [State],
  transitions: Transitions<K>,
  from: Size,
  key: K,
  end: Int,
) -> Bool {
  targets = targets_of(transitions, from, key)
  targets_are_exact(keys, from, key, shortest_new(states, from), targets, end)
}

spec fn transitions_are_exact<K: Key + Copy + Owned>(
  keys: [K],
  states: [State],
  transitions: Transitions<K>,
) -> Bool {
  opaque

  every from: Size {
    every key: K { is_indexed(keys, states, transitions, from, key, keys.size) }
  }
}

// Adding a key. From here on, `keys` ends with the new key, and `states` doesn't have its state
// yet.

spec fn end_for<K: Exact>(keys: [K], from: Int, place: Int) -> Int {
  if from >= place { keys.size } else { keys.size - 1 }
}

// Says that the transitions from `place` on account for the new key, and the rest for all but it.
spec fn is_updated_from<K: Key + Copy + Owned>(
  keys: [K],
  states: [State],
  transitions: Transitions<K>,
  place: Int,
) -> Bool {
  opaque

  every from: Size {
    every key: K {
      is_indexed(keys, states, transitions, from, key, end_for(keys, from, place))
    }
  }
}

// Says that the new key comes after a context that first appears at `place`, and that it has never
// followed that context before.
spec fn has_climbed_to<K: Exact + Equal>(keys: [K], states: [State], place: Int) -> Bool {
  last = keys.size - 1
  0 <= place <= last
    and states.size == keys.size
    and links_are_exact(keys, states)
    and shortest_new(states, place) <= common(keys, last, place)
    and never_follows(keys, last, keys[last], shortest_new(states, place), last)
}

proof fn targets_survive_key<K: Exact + Equal>(
  keys: [K],
  new_key: K,
  from: Int,
  key: K,
  shortest: Int,
  targets: [Link],
) {
  require targets_are_exact(keys, from, key, shortest, targets, keys.size)
  claim targets_are_exact(keys + [new_key], from, key, shortest, targets, keys.size)

  if from < keys.size {
    prove every at in 0..keys.size { common(keys + [new_key], from, at) == common(keys, from, at) }
  }
}

// The new key needs no target if it's another key, or if it has less context than they account for.
proof fn needs_no_target<K: Key + Copy + Owned>(
  keys: [K],
  states: [State],
  transitions: Transitions<K>,
  from: Size,
  key: K,
) {
  spec shortest = shortest_new(states, from)
  spec targets = targets_of(transitions, from, key)
  spec last = keys.size - 1

  require 0 <= from < last, targets_are_exact(keys, from, key, shortest, targets, last)
  require keys[last] != key
    or keys[from] == key
    or common(keys, from, last) < shortest
    or not never_follows(keys, from, key, common(keys, from, last), last)

  claim targets_are_exact(keys, from, key, shortest, targets, keys.size)
}

proof fn lengths_grow<K: Exact + Equal>(
  keys: [K],
  from: Int,
  key: K,
  shortest: Int,
  targets: [Link],
  end: Int,
  count: Int,
) {
  require targets_are_exact(keys, from, key, shortest, targets, end), 0 <= count <= targets.size
  claim shortest <= shortest_after(shortest, targets, count)
  decreases count

  if count > 0 {
    lengths_grow(keys, from, key, shortest, targets, end, count - 1)
  }
}

proof fn climb_starts<K: Key + Copy + Owned>(
  keys: [K],
  states: [State],
  transitions: Transitions<K>,
  new_key: K,
) {
  require states.size == keys.size + 1, links_are_exact(keys, states)
  require transitions_are_exact(keys, states, transitions)

  spec all = keys + [new_key]
  claim has_climbed_to(all, states, keys.size)
  claim is_updated_from(all, states, transitions, keys.size)

  links_survive_key(keys, states, new_key)
  prove every from: Size {
    every key: K {
      is_indexed(all, states, transitions, from, key, end_for(all, from, keys.size))
    }
  } by {
    targets_survive_key(
      keys,
      new_key,
      from,
      key,
      shortest_new(states, from),
      targets_of(transitions, from, key),
    )
  }
}

// What's known on following the suffix link from `child` to `place`.
proof fn follow_link<K: Exact + Equal>(keys: [K], states: [State], child: Int, place: Int) {
  spec last = keys.size - 1

  require has_climbed_to(keys, states, child), child > 0, place == states[child].suffix.place

  spec length = states[child].suffix.length
  claim place < child
    and common(keys, last, place) == length
    and shortest_new(states, place) <= length
  claim every other in 0..place { common(keys, last, other) < shortest_new(states, place) }
  claim every other in place + 1..child { common(keys, other, last) < shortest_new(states, other) }

  compare_three(keys, last, child, place)
  if place > 0 {
    compare_three(keys, child, place, states[place].suffix.place)
    compare_with_all(keys, last, place)
  }

  prove every other in place + 1..child {
    common(keys, other, last) < shortest_new(states, other)
  } by {
    compare_three(keys, last, child, other)
    compare_three(keys, last, place, other)
  }
}

// The places that a link passes over own none of the new key's contexts.
proof fn skips_to_link<K: Key + Copy + Owned>(
  keys: [K],
  states: [State],
  transitions: Transitions<K>,
  child: Int,
  place: Int,
) {
  require has_climbed_to(keys, states, child), child > 0, place == states[child].suffix.place
  require is_updated_from(keys, states, transitions, child)
  claim is_updated_from(keys, states, transitions, place + 1)

  follow_link(keys, states, child, place)
  prove every from: Size {
    every key: K {
      is_indexed(keys, states, transitions, from, key, end_for(keys, from, place + 1))
    }
  } by {
    if place < from < child { needs_no_target(keys, states, transitions, from, key) }
  }
}

// Once the new key is known to have followed a context before, it has followed the shorter ones
// too.
proof fn climb_ends<K: Key + Copy + Owned>(
  keys: [K],
  states: [State],
  transitions: Transitions<K>,
  place: Int,
  link: Link,
) {
  spec last = keys.size - 1

  require 0 <= place <= last, is_updated_from(keys, states, transitions, place)
  require link.place <= last, is_target(keys, last, keys[last], link.length - 1, link)
  require never_follows(keys, last, keys[last], link.length, last)
  require every from in 0..place { common(keys, last, from) < link.length }

  claim is_suffix_link(keys, keys.size, link)
  claim transitions_are_exact(keys, states, transitions)

  prove every from: Size {
    every key: K { is_indexed(keys, states, transitions, from, key, keys.size) }
  } by {
    if from < place { compare_three(keys, last, from, link.place - 1) }
  }
}

// Each of the rest is for one path through `add_transitions`. `before` is the transitions as they
// were before it followed the link from `child` to `place`.
proof fn ends_at_next_place<K: Key + Copy + Owned>(
  keys: [K],
  states: [State],
  transitions: Transitions<K>,
  child: Int,
  place: Size,
  link: Link,
) {
  require has_climbed_to(keys, states, child), child > 0, place == states[child].suffix.place
  require is_updated_from(keys, states, transitions, child)
  require place < child, keys[place] == keys[keys.size - 1]
  require link.place == place + 1, link.length == shortest_new(states, child)
  claim is_suffix_link(keys, keys.size, link)
  claim transitions_are_exact(keys, states, transitions)

  follow_link(keys, states, child, place)
  skips_to_link(keys, states, transitions, child, place)
  climb_ends(keys, states, transitions, place + 1, link)
}

proof fn ends_at_target<K: Key + Copy + Owned>(
  keys: [K],
  states: [State],
  before: Transitions<K>,
  transitions: Transitions<K>,
  child: Int,
  place: Size,
  at: Int,
  link: Link,
) {
  require has_climbed_to(keys, states, child), child > 0, place == states[child].suffix.place
  require is_updated_from(keys, states, before, child), identical(before, transitions)

  spec last = keys.size - 1
  spec targets = targets_of(transitions, place, keys[last])

  require 0 <= at < targets.size,
    link.place == targets[at].place,
    link.length == shortest_new(states, child)
  require link.length <= targets[at].length, at == 0 or targets[at - 1].length < link.length

  claim is_suffix_link(keys, keys.size, link)
  claim transitions_are_exact(keys, states, transitions)

  follow_link(keys, states, child, place)
  skips_to_link(keys, states, transitions, child, place)
  prove targets_are_exact(keys, place, keys[last], shortest_new(states, place), targets, last)
  compare_with_all(keys, last, place)
  climb_ends(keys, states, transitions, place + 1, link)
}

proof fn new_target_is_exact<K: Key + Copy + Owned>(
  keys: [K],
  states: [State],
  before: Transitions<K>,
  transitions: Transitions<K>,
  child: Int,
  place: Size,
  target: Link,
) {
  require has_climbed_to(keys, states, child), child > 0, place == states[child].suffix.place
  require is_updated_from(keys, states, before, child)

  spec last = keys.size - 1
  spec targets = targets_of(before, place, keys[last])

  require place < child, keys[place] != keys[last]
  require target.place == keys.size, target.length == shortest_new(states, child)
  require targets.is_empty() or targets[targets.size - 1].length < target.length
  require targets_of(transitions, place, keys[last]) == targets + [target]
  require every from: Size {
    every key: K {
      (from == place and key == keys[last])
        or targets_of(transitions, from, key) == targets_of(before, from, key)
    }
  }

  claim is_updated_from(keys, states, transitions, place)

  follow_link(keys, states, child, place)
  skips_to_link(keys, states, before, child, place)
  common_is_symmetric(keys, last, place)
  prove targets_are_exact(keys, place, keys[last], shortest_new(states, place), targets, last)
  prove targets_are_exact(
    keys,
    place,
    keys[last],
    shortest_new(states, place),
    targets + [target],
    keys.size,
  )
  prove every from: Size {
    every key: K {
      is_indexed(keys, states, transitions, from, key, end_for(keys, from, place))
    }
  }
}

proof fn ends_at_shorter_target<K: Key + Copy + Owned>(
  keys: [K],
  states: [State],
  before: Transitions<K>,
  transitions: Transitions<K>,
  child: Int,
  place: Size,
  link: Link,
) {
  require has_climbed_to(keys, states, child), child > 0, place == states[child].suffix.place
  require is_updated_from(keys, states, before, child),
    is_updated_from(keys, states, transitions, place)

  spec last = keys.size - 1
  spec targets = targets_of(before, place, keys[last])

  require targets.size > 0,
    link == targets[targets.size - 1],
    link.length < shortest_new(states, child)

  claim is_suffix_link(keys, keys.size, link)
  claim transitions_are_exact(keys, states, transitions)

  follow_link(keys, states, child, place)
  lengths_grow(keys, place, keys[last], shortest_new(states, place), targets, last, targets.size)
  compare_with_all(keys, last, place)
  climb_ends(keys, states, transitions, place, link)
}

proof fn climb_goes_on<K: Key + Copy + Owned>(
  keys: [K],
  states: [State],
  before: Transitions<K>,
  child: Int,
  place: Size,
) {
  require has_climbed_to(keys, states, child), child > 0, place == states[child].suffix.place
  require is_updated_from(keys, states, before, child)

  spec last = keys.size - 1

  require place < child, keys[place] != keys[last], targets_of(before, place, keys[last]).is_empty()

  claim has_climbed_to(keys, states, place)

  follow_link(keys, states, child, place)
  prove is_indexed(keys, states, before, place, keys[last], last)
  compare_with_all(keys, last, place)
}

proof fn ends_at_root<K: Key + Copy + Owned>(
  keys: [K],
  states: [State],
  transitions: Transitions<K>,
) {
  require has_climbed_to(keys, states, 0), is_updated_from(keys, states, transitions, 0)
  claim is_suffix_link(keys, keys.size, Link { place: 0, length: 0 })
  claim transitions_are_exact(keys, states, transitions)
}

// Adding the new key's state changes no other link.
proof fn new_state_is_exact<K: Key + Copy + Owned>(
  keys: [K],
  before: [State],
  states: [State],
  transitions: Transitions<K>,
) {
  require before.size == keys.size, states.size == keys.size + 1
  require every place in 0..before.size { states[place].suffix == before[place].suffix }
  require links_are_exact(keys, before), is_suffix_link(keys, keys.size, states[keys.size].suffix)
  require transitions_are_exact(keys, before, transitions)
  claim links_are_exact(keys, states)
  claim transitions_are_exact(keys, states, transitions)
}
