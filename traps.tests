import random
import ./tests/support/trap_model { all_traps }

test "it finds just the traps that the model does, up to the size that it's given" (seed: u64) {
  var rng = random.new(seed), oracle = Oracle<Int>.new(), bans = Bans.new(), banned = Set<Int>()
  for _ in 0..rng.between(1, 4) {
    lowest = rng.below(9)
    key_count = rng.between(1, 3)
    for _ in 0..rng.between(1, 12) { oracle.push(lowest + rng.below(key_count)) }
  }

  for _ in 0..rng.below(5) {
    start = rng.below(oracle.keys.size)
    end = start + rng.between(1, 3)
    bans.set(start, end, true)
    for position in start..end { banned.add(position) }
  }

  min_context = rng.below(4)
  patience = rng.between(1, 12)
  traps = all_traps(oracle.keys, banned, min_context, patience)
  for start in 0..oracle.keys.size {
    if traps.first_where(trap => trap.has(start)) is some(trap) {
      found =
        find_trap(oracle, bans, min_context, patience, start, trap.size) else PositionSet.new()
      expect Set.of(found.list.map(position => Int(position))) == trap
      expect find_trap(oracle, bans, min_context, patience, start, trap.size - 1) is none
    } else {
      expect find_trap(oracle, bans, min_context, patience, start, Int.max_value()) is none
    }
  }
}
