// Finds a trap: a set of positions that copies and ordinary jumps lead all round and never out of,
// while more than `patience` others could be played.

part proofs/traps

import bitset { BitSet }
import ./bans { Bans }
import ./loops { Loop, leads_to }
import ./oracle { Oracle, have_same_context }
import ./position_set { PositionSet }

// Returns the positions of the trap that `start` is in, unless there are more than `max_size`.
pub fn find_trap<K: Key + Copy + Owned>(
  oracle: Oracle<K>,
  bans: Bans,
  min_context: Size,
  patience: Int,
  start: Size,
  max_size: Int,
) -> PositionSet? {
  require start < oracle.keys.size, patience >= 1
  spec paths = paths_in(oracle.keys, bans, min_context)
  claim terminates
  claim if result is some(trap) {
    paths.is_trap(trap.list, patience) and trap.has(start) and trap.list.size <= max_size
  }

  claim if result is none {
    every trap: List<Size> {
      if paths.is_trap(trap, patience) and trap.has(start) { trap.size > max_size }
    }
  }

  limit = min(max_size, oracle.keys.size - patience - 1)
  proof trap_is_what_it_reaches(paths, patience, start)
  positions = try reached_from(oracle, bans, min_context, start, limit)
  proof count_outside(paths, positions.list)
  proof trap_has_one_size(paths, patience, start, positions.list)
  if not positions.has(start) { return none }
  if bans.count_allowed(oracle.keys.size) - positions.list.size <= patience { return none }
  if not all_lead_to(oracle, min_context, positions, start, proof_only(bans)) { return none }
  proof round_trips_make_trap(paths, patience, start, positions.list)
  positions
}

// Returns the positions that copies and jumps lead to from `start`, unless there are over `limit`.
fn reached_from<K: Key + Copy + Owned>(
  oracle: Oracle<K>,
  bans: Bans,
  min_context: Size,
  start: Size,
  limit: Int,
) -> PositionSet? {
  require start < oracle.keys.size
  spec paths = paths_in(oracle.keys, bans, min_context)
  claim terminates
  claim if result is some(reached) {
    paths.reaches_just(start, reached.list) and reached.list.size <= max(limit, 0)
  }

  claim if result is none { paths.reaches_over(start, limit) }

  size = oracle.keys.size
  var reached = PositionSet.new(), tried = BitSet.new(), waiting: List<Size> = [start + 1]
  while waiting.pop() is some(place) {
    invariant every position in reached.list { paths.reaches(start, position) }
    invariant every other in waiting {
      0 < other <= size and (other == start + 1 or reached.list.has(other - 1))
    }

    invariant tried.has(start + 1) or waiting.has(start + 1)
    invariant every position in reached.list {
      position < size and (tried.has(position + 1) or waiting.has(position + 1))
    }

    invariant every position in 0..size {
      if tried.has(position) and not bans.has(position) { reached.list.has(position) }
    }

    invariant has_all_matches(oracle.keys, min_context, tried)
    decreases (count_missing(tried, size), waiting.size)

    // Matching places lead to the same positions, so only one of them is tried.
    if tried.has(place) { continue }
    spec tried_before = tried
    spec waiting_before = waiting
    spec reached_before = reached.list
    matches = oracle.places_like(place, min_context)
    for at, position in matches {
      invariant every other: Size {
        tried.has(other) == (tried_before.has(other) or matches[..at].has(other))
      }

      invariant every other in waiting_before { waiting.has(other) }
      invariant every other in reached_before { reached.list.has(other) }
      invariant every other in reached.list {
        reached_before.has(other) or (other < size and waiting.has(other + 1))
      }

      tried.add(position)
      if position == size or bans.has(position) { continue }

      proof step_from_reached(paths, start, place - 1, position)
      proof copying_reaches(paths, start, position, bans.next_edge(position, size))

      // Copying reaches everything up to the next ban. In ordinary play, that alone is over the
      // limit, so the search ends at once.
      if bans.next_edge(position, size) - position > limit { return none }
      reached.add(position)
      proof reaches_at_least(paths, start, reached.list)
      if reached.list.size > limit { return none }
      waiting.push(position + 1)
    }

    proof matches_were_added(oracle.keys, min_context, place, tried_before, tried)
  }

  proof closed_set_holds(paths, start, reached.list)
  reached
}

// Says whether copies and jumps lead from each of `positions` to `goal`, by searching backward.
fn all_lead_to<K: Key + Copy + Owned>(
  oracle: Oracle<K>,
  min_context: Size,
  positions: PositionSet,
  goal: Size,
  bans: ProofOnly<Bans>,
) -> Bool {
  require goal < oracle.keys.size
  spec size = oracle.keys.size
  spec paths = paths_in(oracle.keys, bans, min_context)
  proved require paths.reaches_just(goal, positions.list) and positions.has(goal)
  claim terminates
  claim result == every position in positions.list { paths.reaches(position, goal) }

  proof reached_is_allowed(paths, goal)
  var leading = BitSet.new(), waiting: List<Size> = [goal]
  while waiting.pop() is some(position) {
    invariant every other in waiting {
      other < size and positions.has(other) and paths.reaches(other, goal)
    }

    invariant leading.has(goal) or waiting.has(goal)
    invariant every other in positions.list {
      if leading.has(other + 1) {
        paths.reaches(other, goal) and (leading.has(other) or waiting.has(other))
      }
    }

    invariant has_all_matches(oracle.keys, min_context, leading)
    decreases (count_missing(leading, size), waiting.size)

    if leading.has(position) { continue }
    spec leading_before = leading
    spec waiting_before = waiting
    matches = oracle.places_like(position, min_context)
    for at, place in matches {
      invariant every other: Size {
        leading.has(other) == (leading_before.has(other) or matches[..at].has(other))
      }

      invariant every other in waiting_before { waiting.has(other) }
      invariant every other in positions.list {
        if leading.has(other + 1) and not leading_before.has(other + 1) { waiting.has(other) }
      }

      leading.add(place)
      if place > 0 and positions.has(place - 1) {
        proof step_to_leading(paths, place - 1, position, goal)
        waiting.push(place - 1)
      }
    }

    proof matches_were_added(oracle.keys, min_context, position, leading_before, leading)
  }

  proof backward_search_ends(paths, goal, positions.list, leading)
  positions.list.all(position => leading.has(position + 1))
}

// The claims are written in terms of these definitions.

// Where copies and ordinary jumps lead. The run limit and labels play no part in it.
pub spec data Paths<K: Exact + Equal> { keys: List<K>, bans: Bans, min_context: Int }

pub spec fn paths_in<K: Exact + Equal>(keys: [K], bans: Bans, min_context: Int) -> Paths<K> {
  Paths { keys, bans, min_context }
}

pub spec fn Paths.is_trap(self, positions: [Size], patience: Int) -> Bool {
  opaque

  not positions.is_empty()
    and positions.all_distinct(position => position)
    and (every position in positions { @reaches_just(position, positions) })
    and @allowed_outside(positions) > patience
}

pub spec fn Paths.allowed_outside(self, positions: [Size]) -> Int {
  range_list(0, @keys.size)
    .count(at => @bans.allows(at) and not positions.any(position => position == at))
}

pub spec fn Paths.reaches_just(self, from: Size, positions: [Size]) -> Bool {
  every to: Size { @reaches(from, to) == positions.has(to) }
}

spec fn Paths.reaches_over(self, from: Size, limit: Int) -> Bool {
  every positions: List<Size> {
    if @reaches_just(from, positions) { positions.size > limit }
  }
}

spec data Steps { count: Int }

// Says whether `to` can be played one step or more after `from`.
pub spec fn Paths.reaches(self, from: Size, to: Size) -> Bool {
  opaque

  any steps: Steps { @reaches_in(from, to, steps.count) }
}

spec fn Paths.reaches_in(self, from: Size, to: Size, steps: Int) -> Bool {
  decreases steps

  if steps <= 1 { return @is_step(from, to) }
  any via: Size { @reaches_in(from, via, steps - 1) and @is_step(via, to) }
}

// Says that a copy or a jump leads from `from` to one of `positions`.
pub spec fn Paths.leads_into(self, from: Size, positions: [Size]) -> Bool {
  any to in positions { @is_step(from, to) }
}

pub spec fn Paths.is_step(self, from: Size, to: Size) -> Bool {
  leads_to(@keys, @bans, @min_context, from + 1, to)
}
