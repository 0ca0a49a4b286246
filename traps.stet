// Finds a trap: a set of positions that copies and ordinary jumps lead all round and never out of,
// while more than `patience` others could be played.
import bitset { BitSet }
import ./bans { Bans }
import ./oracle { Oracle }
import ./position_set { PositionSet }

// Returns the positions of the trap that `start` is in, unless there are more than `max_size`.
pub fn find_trap<K: Key + Copy + Owned>(
  oracle: Oracle<K>,
  bans: Bans,
  min_context: Size,
  patience: Int,
  start: Size,
  max_size: Int,
) -> PositionSet? {
  require start < oracle.keys.size, patience >= 1

  limit = min(max_size, oracle.keys.size - patience - 1)
  positions = try reached_from(oracle, bans, min_context, start, limit)
  if not positions.has(start) { return none }
  if bans.count_allowed(oracle.keys.size) - positions.list.size <= patience { return none }
  if not all_lead_to(oracle, min_context, positions, start) { return none }
  positions
}

// Returns the positions that copies and jumps lead to from `start`, unless there are over `limit`.
fn reached_from<K: Key + Copy + Owned>(
  oracle: Oracle<K>,
  bans: Bans,
  min_context: Size,
  start: Size,
  limit: Int,
) -> PositionSet? {
  require start < oracle.keys.size

  size = oracle.keys.size
  var reached = PositionSet.new(), tried = BitSet.new(), waiting: List<Size> = [start + 1]
  while waiting.pop() is some(place) {
    // Matching places lead to the same positions, so only one of them is tried.
    if tried.has(place) { continue }
    for position in oracle.places_like(place, min_context) {
      tried.add(position)
      if position == size or bans.has(position) { continue }

      // Copying reaches everything up to the next ban. In ordinary play, that alone is over the
      // limit, so the search ends at once.
      if bans.next_edge(position, size) - position > limit { return none }
      reached.add(position)
      if reached.list.size > limit { return none }
      waiting.push(position + 1)
    }
  }

  reached
}

// Says whether copies and jumps lead from each of `positions` to `goal`, by searching backward.
fn all_lead_to<K: Key + Copy + Owned>(
  oracle: Oracle<K>,
  min_context: Size,
  positions: PositionSet,
  goal: Size,
) -> Bool {
  require goal < oracle.keys.size

  var leading = BitSet.new(), waiting: List<Size> = [goal]
  while waiting.pop() is some(position) {
    if leading.has(position) { continue }
    for place in oracle.places_like(position, min_context) {
      leading.add(place)
      if place > 0 and positions.has(place - 1) { waiting.push(place - 1) }
    }
  }

  positions.list.all(position => leading.has(position + 1))
}
