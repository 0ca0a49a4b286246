// A factor oracle: an index of a sequence's repeated passages, built one key at a time.
//
// It has a state for each *place* in the sequence. Place p comes after the first p keys, so it's
// just before position p. A place's *context* is the keys that lead up to it.
//
// The construction is that of Allauzen, Crochemore and Raffinot, with one refinement. Their oracle
// keeps a single target for each transition, and so overlooks some repeats. This one keeps another
// whenever the transition is seen after a longer context, which makes its suffix links exact.

part proofs/oracle, proofs/search

// Leads to a place whose context has `length` keys in common with another.
data Link { place: Size, length: Size }

// `suffix` leads to the first place that has the longest context in common with this one. Those
// links form a tree, whose root is place 0.
data State { suffix: Link, children: List<Size> = [] }

// For a place and a key, the places where that key has followed part of the same context, in
// order of length. A length includes the key. The step to the next place is implied by `keys`.
type Transitions<K: Key + Copy + Owned> = Map<(Size, K), List<Link>>

pub type Oracle<K: Key + Copy + Owned> {
  pub readonly keys: List<K>,
  states: List<State>,
  transitions: Transitions<K>,
}
  claim links_lead_back(@states, @keys.size)
  claim every state in @states { state.children.all(child => child <= @keys.size) }
  claim targets_fit(@transitions, @keys.size)
  claim links_are_exact(@keys, @states)
  claim transitions_are_exact(@keys, @states, @transitions)
  claim children_mirror_links(@states)

pub fn Oracle.new() -> Oracle<K> {
  Oracle { keys: [], states: [State { suffix: Link { place: 0, length: 0 } }], transitions: Map() }
}

pub fn Oracle.push(edit self, take key: K) {
  claim terminates

  spec keys = @keys
  spec states = @states
  suffix = add_transitions(edit @transitions, @keys, @states, key)
  proof links_survive_key(keys, states, key)
  @keys.push(key)
  @states.push(State { suffix })
  @states[suffix.place].children.push(@keys.size)
  proof new_state_is_exact(@keys, states, @states, @transitions)
}

// Records that `key` follows each context that `keys` ends with, from the longest down to one that
// it has followed before. Returns the suffix link for the place after `key`.
fn add_transitions<K: Key + Copy + Owned>(
  edit transitions: Transitions<K>,
  keys: [K],
  states: [State],
  key: K,
) -> Link {
  proved require links_lead_back(states, keys.size) and targets_fit(transitions, keys.size)
  proved require links_are_exact(keys, states) and transitions_are_exact(keys, states, transitions)
  spec all = keys + [key]
  claim result.length <= result.place <= keys.size
  claim targets_fit(transitions, keys.size + 1)
  claim is_suffix_link(all, keys.size + 1, result)
  claim transitions_are_exact(all, states, transitions)

  proof climb_starts(keys, states, transitions, key)
  var place = keys.size
  while place > 0 {
    invariant place <= keys.size and targets_fit(transitions, keys.size + 1)
    invariant every (from, _), targets in transitions {
      if from < place { targets.all(target => target.place <= keys.size) }
    }

    invariant has_climbed_to(all, states, place)
      and is_updated_from(all, states, transitions, place)
    decreases place

    spec child = place
    spec before = transitions
    length = states[place].suffix.length + 1
    place = states[place].suffix.place
    if keys[place] == key {
      link = Link { place: place + 1, length }
      proof ends_at_next_place(all, states, before, child, place, link)
      return link
    }

    edit targets = transitions.get_or_insert((place, key), [])
    at = targets.partition_point(target => target.length < length)
    if at < targets.size {
      link = Link { place: targets[at].place, length }
      proof ends_at_target(all, states, before, transitions, child, place, at, link)
      return link
    }

    added = Link { place: keys.size + 1, length }
    targets.push(added)
    proof new_target_is_exact(all, states, before, transitions, child, place, added)

    if at > 0 {
      link = targets[at - 1]
      proof ends_at_shorter_target(all, states, before, transitions, child, place, link)
      return link
    }

    proof climb_goes_on(all, states, before, child, place)
  }

  proof ends_at_root(all, states, transitions)
  Link { place: 0, length: 0 }
}

// Says whether two places have the same `length` keys before them, by comparing those keys.
pub fn Oracle.contexts_match(self, a: Size, b: Size, length: Size) -> Bool {
  require a <= @keys.size, b <= @keys.size
  claim result == have_same_context(@keys, a, b, length)

  length <= min(a, b) and @keys[a - length..a] == @keys[b - length..b]
}

// Returns an earlier place that has the same `length` keys before it as the end has, if any does.
pub fn Oracle.place_like_end(self, length: Int) -> Size? {
  require length >= 1
  claim if result is some(place) {
    place < @keys.size and have_same_context(@keys, @keys.size, place, length)
  }

  if @keys.is_empty() { return none }
  link = @states[@keys.size].suffix
  proof common_measures_context(@keys, @keys.size, link.place, length)
  if link.length >= length { link.place } else { none }
}

// Returns `place`, and every other place that has the same `length` keys before it.
pub fn Oracle.places_like(self, place: Size, length: Size) -> List<Size> {
  require place <= @keys.size
  claim terminates
  claim result.all(other => other <= @keys.size) and result.all_distinct(other => other)
  claim every other: Size {
    result.has(other) == (other == place or have_same_context(@keys, place, other, length))
  }

  var first = place
  while first > 0 and @states[first].suffix.length >= length {
    invariant first <= place and is_alike(@keys, place, first, length)
    decreases first

    proof link_is_alike(@keys, @states, place, first, length)
    first = @states[first].suffix.place
  }

  var found: List<Size> = [first], visited = 0
  while visited < found.size {
    // No place is found twice, so there are at most as many passes as there are places.
    invariant has_searched(@keys, @states, place, length, found, visited, 0)
    decreases @states.size - visited

    proof search_is_bounded(@keys, @states, place, length, found, visited)
    parent = found[visited]
    for at, child in @states[parent].children {
      invariant visited < found.size and found[visited] == parent

      spec before = found
      if @states[child].suffix.length >= length { found.push(child) }
      proof search_tries_child(@keys, @states, place, length, before, found, visited, at)
    }

    proof search_leaves_parent(@keys, @states, place, length, found, visited)
    visited += 1
  }

  proof search_ends(@keys, @states, place, length, found)
  found
}

// Returns a number for each place, which it shares with just the places that `places_like` finds.
pub fn Oracle.context_groups(self, length: Size) -> List<Size> {
  claim result.size == @keys.size + 1 and result.all(group => group <= @keys.size)
  claim every a in 0..result.size {
    every b in 0..result.size {
      (result[a] == result[b]) == (a == b or have_same_context(@keys, a, b, length))
    }
  }

  spec firsts = first_matches(@keys, length)
  proof first_matches_are_groups(@keys, length)
  var groups = List.filled_by(@keys.size + 1, place => Size(place))
  for place in 0..groups.size {
    invariant groups.size == firsts.size and every other in 0..groups.size {
      groups[other] == if firsts[other] < place { firsts[other] } else { other }
    }

    // A group takes the number of its first place, so each is only searched for once.
    if groups[place] < place { continue }
    matches = @places_like(place, length)
    spec before = groups
    for at, other in matches {
      invariant groups.size == before.size and every each in 0..groups.size {
        groups[each] == if matches[..at].has(each) { place } else { before[each] }
      }

      groups[other] = place
    }
  }

  groups
}

pub spec fn have_same_context<K: Exact + Equal>(keys: [K], a: Int, b: Int, length: Int) -> Bool {
  length <= a <= keys.size
    and length <= b <= keys.size
    and every back in 1..=length { keys[a - back] == keys[b - back] }
}

spec fn links_lead_back(states: [State], last_place: Int) -> Bool {
  states.size == last_place + 1 and every place in 1..states.size {
    states[place].suffix.length <= states[place].suffix.place < place
  }
}

spec fn targets_fit<K: Key + Copy + Owned>(transitions: Transitions<K>, last_place: Int) -> Bool {
  every _, targets in transitions {
    targets.all(target => target.length <= target.place <= last_place)
  }
}
