// Finds traps by their definition, with no help from the package.

pub fn all_traps(keys: [Int], banned: Set<Int>, min_context: Int, patience: Int) -> List<Set<Int>> {
  unbanned = List.filled_by(keys.size, at => at).filter(at => not banned.has(at))
  onward = List.filled_by(
    keys.size,
    from => unbanned.filter(to => is_seamless(keys, from + 1, to, min_context)),
  )
  reached = List.filled_by(keys.size, from => reached_from(onward, from))

  var traps = List<Set<Int>>()
  for position in unbanned {
    set = reached[position]
    if not set.has(position) or traps.any(trap => trap.has(position)) { continue }
    if unbanned.size - set.size > patience and set.all(other => reached[other] == set) {
      traps.push(set)
    }
  }

  traps
}

pub fn is_seamless(keys: [Int], place: Int, to: Int, length: Int) -> Bool {
  to == place or (length <= min(place, to) and keys[place - length..place] == keys[to - length..to])
}

// Returns what can be reached in one step or more.
fn reached_from(onward: [List<Int>], from: Int) -> Set<Int> {
  var reached = Set<Int>(), waiting: List<Int> = [from]
  while waiting.pop() is some(position) {
    for next in onward[position] {
      if reached.add(next) { waiting.push(next) }
    }
  }

  reached
}

// Follows how long the walk has been in a trap, while the traps change under it. A stay goes on
// for as long as each step is in a trap that overlaps the one before, and counts at its largest.
pub data StayModel { trap: Set<Int> = Set(), size: Int = 0, steps: Int = 0 }

pub fn StayModel.record(edit self, traps: [Set<Int>], position: Int) {
  trap = traps.first_where(trap => trap.has(position)) else Set()
  if not trap.has_any(@trap) { self = StayModel {} }
  if trap.is_empty() { return }
  self = StayModel { trap, size: max(@size, trap.size), steps: @steps + 1 }
}
