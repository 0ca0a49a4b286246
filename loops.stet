// Finds a closed loop: a passage that goes round and round, with no choice of key and no way out by
// a copy or an ordinary jump. The source may have it many times, as it has a held note, so the walk
// can be stuck there and seldom play the same position twice.
import ./bans { Bans }
import ./oracle { Oracle, have_same_context }

// `positions` are all those where the source goes round the loop, even banned ones, which may be
// unbanned at any time. The `lead_in` items before each of them are its context, so they have the
// loop's keys too, and count as part of it.
pub type Loop { pub readonly positions: List<Size>, lead_in: Size }
  claim @positions.is_sorted()

pub fn Loop.empty() -> Loop {
  claim result.is_empty()

  Loop { positions: [], lead_in: 0 }
}

// Returns the closed loop that the walk goes round from `start`, if it has at most `max_length`
// keys. Otherwise, or if nothing else may be played, it returns an empty one.
pub fn find_loop<K: Key + Copy + Owned>(
  oracle: Oracle<K>,
  bans: Bans,
  start: Size,
  min_context: Size,
  max_length: Int,
) -> Loop {
  require start <= oracle.keys.size
  spec keys = oracle.keys
  claim result.is_empty() or result.is_closed(keys, bans, start, min_context)
  claim result.is_empty() or result.leaves_something_out(keys.size, bans)

  var positions = List<Size>(), tried = Set<Size>(), place = start
  for _ in 0..max_length {
    invariant offers_no_choice(keys, bans, min_context, positions)
    invariant leads_into(keys, bans, min_context, start, positions) or place == start
    invariant every position in positions {
      leads_into(keys, bans, min_context, position + 1, positions)
        or have_same_context(keys, position + 1, place, min_context)
        or position + 1 == place
    }

    matches = oracle.places_like(place, min_context).filter(position => position < oracle.keys.size)
    choices = matches.filter(position => not bans.has(position))
    first = choices.first() else break
    if choices.any(position => oracle.keys[position] != oracle.keys[first]) { break }

    // The way from `start` leads into a loop, but doesn't come back.
    if not tried.add(first) { break }

    alike = matches.filter(position => oracle.keys[position] == oracle.keys[first])
    prove every position in alike {
      position == first or have_same_context(keys, position + 1, first + 1, min_context)
    }

    spec earlier = positions
    positions.extend(alike)
    prove leads_into(keys, bans, min_context, place, positions)
    prove every position in earlier { leads_into(keys, bans, min_context, position + 1, positions) }
    place = first + 1
    if oracle.contexts_match(start, place, min_context) {
      // The walk is back where it began, so even the last choices lead into the loop.
      prove leads_into(keys, bans, min_context, start, positions)
      prove leads_into(keys, bans, min_context, place, positions)
      prove every position in positions {
        leads_into(keys, bans, min_context, position + 1, positions)
      }

      prove offers_no_choice(keys, bans, min_context, positions)
      spec unsorted = positions
      found = Loop { positions: positions.sorted(), lead_in: min_context }
      prove every position: Size { found.positions.has(position) == unsorted.has(position) }
      for position in 0..oracle.keys.size {
        if not found.has(position) and not bans.has(position) { return found }
      }

      break
    }
  }

  Loop.empty()
}

// Takes in the key that the oracle has just learned, if it's more of the loop.
pub fn Loop.follow<K: Key + Copy + Owned>(edit self, oracle: Oracle<K>) {
  claim @is_or_extends(old self, oracle.keys)

  earlier = oracle.place_like_end(@lead_in + 1) else return
  at = @positions.partition_point(position => position + 1 < earlier)
  if @positions.get(at) != earlier - 1 { return }
  last = oracle.keys.size - 1
  @positions.insert(@positions.partition_point(position => position < last), last)
}

pub fn Loop.has(self, position: Size) -> Bool {
  claim result == @covers(position)

  next = @positions.partition_point(other => other < position)
  next < @positions.size and @positions[next] - position <= @lead_in
}

pub fn Loop.is_lead_in(self, position: Size) -> Bool {
  claim result == @is_led_into_by(position)

  next = @positions.partition_point(other => other < position)
  next < @positions.size and 0 < @positions[next] - position <= @lead_in
}

pub fn Loop.is_empty(self) -> Bool { @positions.is_empty() }

// Says that from `start`, no copy or ordinary jump ever leaves the loop or has a choice of key.
pub spec fn Loop.is_closed<K: Exact + Equal>(
  self,
  keys: [K],
  bans: Bans,
  start: Int,
  min_context: Int,
) -> Bool {
  @lead_in == min_context
    and leads_into(keys, bans, min_context, start, @positions)
    and (every position in @positions {
      leads_into(keys, bans, min_context, position + 1, @positions)
    })
    and offers_no_choice(keys, bans, min_context, @positions)
}

// All that may be new is the last position, if it has the key and the context of an old one.
pub spec fn Loop.is_or_extends<K: Exact + Equal>(self, before: Loop, keys: [K]) -> Bool {
  @lead_in == before.lead_in and every position: Size {
    if before.positions.has(position) {
      @positions.has(position)
    } else if @positions.has(position) {
      position == keys.size - 1 and any other in before.positions {
        have_same_context(keys, keys.size, other + 1, @lead_in + 1)
      }
    }
  }
}

pub spec fn Loop.leaves_something_out(self, size: Int, bans: Bans) -> Bool {
  any position in 0..size { bans.allows(position) and not @covers(position) }
}

pub spec fn Loop.is_led_into_by(self, position: Size) -> Bool {
  @covers(position) and not @positions.has(position)
}

pub spec fn Loop.covers(self, position: Int) -> Bool {
  any other in @positions { position <= other <= position + @lead_in }
}

spec fn leads_into<K: Exact + Equal>(
  keys: [K],
  bans: Bans,
  min_context: Int,
  place: Int,
  positions: [Size],
) -> Bool {
  every next: Size {
    if leads_to(keys, bans, min_context, place, next) { positions.has(next) }
  }
}

spec fn offers_no_choice<K: Exact + Equal>(
  keys: [K],
  bans: Bans,
  min_context: Int,
  positions: [Size],
) -> Bool {
  every position in positions {
    position < keys.size and every other: Size {
      if leads_to(keys, bans, min_context, position, other) { keys[other] == keys[position] }
    }
  }
}

// Says whether a copy or an ordinary jump from `place` could play `next`.
pub spec fn leads_to<K: Exact + Equal>(
  keys: [K],
  bans: Bans,
  min_context: Int,
  place: Int,
  next: Size,
) -> Bool {
  next < keys.size
    and not bans.has(next)
    and (next == place or have_same_context(keys, place, next, min_context))
}
