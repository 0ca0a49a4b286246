// Why `find_trap` finds a trap exactly when there's one. Nothing here is built.
part of traps

// Paths.

proof fn path_reaches<K: Exact + Equal>(paths: Paths<K>, from: Size, to: Size, steps: Steps) {
  require paths.reaches_in(from, to, steps.count)
  claim paths.reaches(from, to)
}

proof fn step_from_reached<K: Exact + Equal>(paths: Paths<K>, from: Size, via: Size, to: Size) {
  require via == from or paths.reaches(from, via), paths.is_step(via, to)
  claim paths.reaches(from, to)

  if via == from { path_reaches(paths, from, to, Steps { count: 1 }) }
  prove every steps: Steps {
    if paths.reaches_in(from, via, steps.count) { paths.reaches(from, to) }
  } by {
    path_reaches(paths, from, to, Steps { count: max(steps.count, 1) + 1 })
  }
}

// Whatever holds one step from `from`, and is kept by each step, holds all along a path.
proof fn holds_after<K: Exact + Equal>(
  paths: Paths<K>,
  from: Size,
  holds: fn(Size) -> Bool,
  steps: Int,
) {
  require every via: Size {
    every to: Size {
      if (via == from or holds(via)) and paths.is_step(via, to) { holds(to) }
    }
  }

  claim every to: Size {
    if paths.reaches_in(from, to, steps) { holds(to) }
  }

  decreases steps

  if steps > 1 { holds_after(paths, from, holds, steps - 1) }
}

proof fn holds_where_reached<K: Exact + Equal>(
  paths: Paths<K>,
  from: Size,
  holds: fn(Size) -> Bool,
) {
  require every via: Size {
    every to: Size {
      if (via == from or holds(via)) and paths.is_step(via, to) { holds(to) }
    }
  }

  claim every to: Size {
    if paths.reaches(from, to) { holds(to) }
  }

  prove every steps: Steps {
    every to: Size {
      if paths.reaches_in(from, to, steps.count) { holds(to) }
    }
  } by {
    holds_after(paths, from, holds, steps.count)
  }
}

proof fn steps_extend_paths<K: Exact + Equal>(paths: Paths<K>, from: Size) {
  claim every via: Size {
    every to: Size {
      if (via == from or paths.reaches(from, via)) and paths.is_step(via, to) {
        paths.reaches(from, to)
      }
    }
  } by {
    step_from_reached(paths, from, via, to)
  }
}

proof fn paths_join<K: Exact + Equal>(paths: Paths<K>, from: Size, via: Size) {
  require paths.reaches(from, via)
  claim every to: Size {
    if paths.reaches(via, to) { paths.reaches(from, to) }
  }

  steps_extend_paths(paths, from)
  holds_where_reached(paths, via, to => paths.reaches(from, to))
}

proof fn step_to_leading<K: Exact + Equal>(paths: Paths<K>, from: Size, via: Size, to: Size) {
  require paths.is_step(from, via), paths.reaches(via, to)
  claim paths.reaches(from, to)

  paths_join(paths, from, via)
}

proof fn reached_is_allowed<K: Exact + Equal>(paths: Paths<K>, from: Size) {
  claim every to: Size {
    if paths.reaches(from, to) { to < paths.keys.size and not paths.bans.has(to) }
  }
}

proof fn closed_set_holds<K: Exact + Equal>(paths: Paths<K>, from: Size, positions: [Size]) {
  require every via: Size {
    every to: Size {
      if (via == from or positions.has(via)) and paths.is_step(via, to) { positions.has(to) }
    }
  }

  claim every to: Size {
    if paths.reaches(from, to) { positions.has(to) }
  }

  holds_where_reached(paths, from, to => positions.has(to))
}

pub proof fn loop_covers_all_it_reaches<K: Exact + Equal>(
  paths: Paths<K>,
  found: Loop,
  from: Size,
) {
  require found.is_closed(paths.keys, paths.bans, from + 1, paths.min_context)
  claim every to: Size {
    if paths.reaches(from, to) { found.covers(to) }
  }

  closed_set_holds(paths, from, found.positions)
}

// Sizes.

proof fn reaches_at_least<K: Exact + Equal>(paths: Paths<K>, from: Size, reached: [Size]) {
  require reached.all_distinct(position => position),
    every to in reached { paths.reaches(from, to) }
  claim paths.reaches_over(from, reached.size - 1)

  prove every positions: List<Size> {
    if paths.reaches_just(from, positions) { positions.size >= reached.size }
  } by {
    pigeonhole(reached, position => position, positions)
  }
}

spec fn run_of(start: Size, end: Size) -> [Size] {
  claim result.size == max(end - start, 0) and result.all_distinct(position => position)
  claim every position in result { start <= position < end }
  decreases end

  if end <= start { [] } else { run_of(start, end - 1) + [Size(end - 1)] }
}

proof fn copying_reaches<K: Exact + Equal>(paths: Paths<K>, from: Size, start: Size, end: Size) {
  require paths.reaches(from, start), start < end <= paths.keys.size
  require every position in start..end { not paths.bans.has(position) }
  claim every position in start..end { paths.reaches(from, position) }
  claim paths.reaches_over(from, end - start - 1)
  decreases end

  if end > start + 1 {
    copying_reaches(paths, from, start, end - 1)
    step_from_reached(paths, from, end - 2, end - 1)
  }

  reaches_at_least(paths, from, run_of(start, end))
}

proof fn count_outside<K: Exact + Equal>(paths: Paths<K>, positions: [Size]) {
  require positions.all_distinct(position => position)
  require every position in positions {
    position < paths.keys.size and not paths.bans.has(position)
  }

  claim paths.allowed_outside(positions) + positions.size
    == range_list(0, paths.keys.size).count(position => paths.bans.allows(position))
  decreases positions.size

  if positions.last() is some(last) {
    spec rest = positions[..positions.size - 1]
    count_outside(paths, rest)
    one_fewer(
      paths.keys.size,
      last,
      at => paths.bans.allows(at) and not rest.any(position => position == at),
      at => paths.bans.allows(at) and not positions.any(position => position == at),
    )
  }
}

proof fn one_fewer(end: Int, lost: Int, before: fn(Int) -> Bool, after: fn(Int) -> Bool) {
  require lost >= 0, before(lost), every at in 0..end { after(at) == (before(at) and at != lost) }
  claim range_list(0, end).count(before) == range_list(0, end).count(after) + Int(lost < end)
  decreases end

  if end > 0 { one_fewer(end - 1, lost, before, after) }
}

// The two searches.

spec fn has_all_matches<K: Exact + Equal>(keys: [K], length: Int, places: BitSet) -> Bool {
  every place: Size {
    every other: Size {
      if places.has(place) and have_same_context(keys, place, other, length) { places.has(other) }
    }
  }
}

spec fn count_missing(places: BitSet, last: Size) -> Int {
  claim result >= 0
  decreases last

  Int(not places.has(last)) + if last > 0 { count_missing(places, last - 1) } else { 0 }
}

proof fn fewer_are_missing(before: BitSet, after: BitSet, added: Size, last: Size) {
  require not before.has(added), after.has(added)
  require every place: Size {
    if before.has(place) { after.has(place) }
  }

  claim count_missing(after, last) + Int(added <= last) <= count_missing(before, last)
  decreases last

  if last > 0 { fewer_are_missing(before, after, added, last - 1) }
}

proof fn matches_were_added<K: Exact + Equal>(
  keys: [K],
  length: Size,
  place: Size,
  before: BitSet,
  after: BitSet,
) {
  require place <= keys.size <= 1 << 56,
    not before.has(place),
    has_all_matches(keys, length, before)
  require every other: Size {
    after.has(other)
      == (before.has(other) or other == place or have_same_context(keys, place, other, length))
  }

  claim has_all_matches(keys, length, after)
  claim count_missing(after, keys.size) < count_missing(before, keys.size)

  fewer_are_missing(before, after, place, keys.size)
}

// If the search never came to a position, it never came to any that follows it, and so that
// position doesn't lead to the goal.
proof fn backward_search_ends<K: Exact + Equal>(
  paths: Paths<K>,
  goal: Size,
  positions: [Size],
  leading: BitSet,
) {
  require paths.reaches_just(goal, positions), leading.has(goal), paths.keys.size <= 1 << 56
  require has_all_matches(paths.keys, paths.min_context, leading)
  require every position in positions {
    if leading.has(position + 1) { leading.has(position) }
  }

  claim every position in positions {
    if not leading.has(position + 1) { not paths.reaches(position, goal) }
  } by {
    prove every via in positions {
      every to: Size {
        if not leading.has(via + 1) and paths.is_step(via, to) {
          positions.has(to) and not leading.has(to)
        }
      }
    } by {
      step_from_reached(paths, goal, via, to)
    }

    holds_where_reached(paths, position, to => positions.has(to) and not leading.has(to))
  }
}

// Traps.

proof fn round_trips_make_trap<K: Exact + Equal>(
  paths: Paths<K>,
  patience: Int,
  start: Size,
  positions: [Size],
) {
  require paths.reaches_just(start, positions), positions.has(start)
  require positions.all_distinct(position => position), paths.allowed_outside(positions) > patience
  require every position in positions { paths.reaches(position, start) }
  claim paths.is_trap(positions, patience)

  prove every position in positions { paths.reaches_just(position, positions) } by {
    paths_join(paths, start, position)
    paths_join(paths, position, start)
  }
}

proof fn trap_is_what_it_reaches<K: Exact + Equal>(paths: Paths<K>, patience: Int, start: Size) {
  claim every to: Size {
    if paths.reaches(start, to) { to < paths.keys.size and not paths.bans.has(to) }
  }

  claim every trap: List<Size> {
    if paths.is_trap(trap, patience) and trap.has(start) {
      paths.reaches_just(start, trap)
        and (every position in trap { paths.reaches(position, start) })
        and trap.size + patience
          < range_list(0, paths.keys.size).count(position => paths.bans.allows(position))
          <= paths.keys.size
    }
  } by {
    count_outside(paths, trap)
  }
}

pub proof fn trap_has_one_size<K: Exact + Equal>(
  paths: Paths<K>,
  patience: Int,
  start: Size,
  positions: [Size],
) {
  require paths.reaches_just(start, positions), positions.all_distinct(position => position)
  claim every trap: List<Size> {
    if paths.is_trap(trap, patience) and trap.has(start) {
      trap.size == positions.size
        and every position: Size { trap.has(position) == positions.has(position) }
    }
  } by {
    pigeonhole(trap, position => position, positions)
    pigeonhole(positions, position => position, trap)
  }
}

pub proof fn trap_can_be_entered<K: Exact + Equal>(paths: Paths<K>, patience: Int, trap: [Size]) {
  require paths.is_trap(trap, patience), patience >= 0
  claim every position in trap { position < paths.keys.size and not paths.bans.has(position) }

  claim any outside in 0..paths.keys.size {
    paths.bans.allows(outside) and not trap.any(position => position == outside)
  }
}

pub proof fn trap_is_closed<K: Exact + Equal>(
  paths: Paths<K>,
  patience: Int,
  trap: [Size],
  from: Size,
) {
  require paths.is_trap(trap, patience), trap.has(from), patience >= 0
  claim paths.reaches_just(from, trap) and trap.all_distinct(position => position)
  claim from < paths.keys.size and not paths.bans.has(from)
  claim every to: Size {
    if paths.is_step(from, to) { trap.has(to) }
  }

  claim any outside in 0..paths.keys.size {
    paths.bans.allows(outside) and not trap.any(position => position == outside)
  }

  steps_extend_paths(paths, from)
}

// From a position in a trap there's always a step, and each one stays in the trap.
pub proof fn traps_lead_on<K: Exact + Equal>(paths: Paths<K>, patience: Int, from: Size) {
  require patience >= 0
  claim every trap: List<Size> {
    if paths.is_trap(trap, patience) and trap.has(from) {
      paths.leads_into(from, trap) and every to: Size {
        if paths.is_step(from, to) { trap.has(to) }
      }
    }
  } by {
    trap_is_closed(paths, patience, trap, from)
    if not paths.leads_into(from, trap) { holds_where_reached(paths, from, _ => false) }
  }
}

// Traps that one position leads into are the same.
pub proof fn leads_into_one_trap<K: Exact + Equal>(
  paths: Paths<K>,
  patience: Int,
  from: Size,
  trap: [Size],
) {
  require paths.is_trap(trap, patience), paths.leads_into(from, trap), patience >= 0
  claim every other: List<Size> {
    if paths.is_trap(other, patience) and paths.leads_into(from, other) {
      other.size == trap.size and every position: Size { other.has(position) == trap.has(position) }
    }
  } by {
    prove every inside in trap {
      every to in other {
        if paths.is_step(from, inside) and paths.is_step(from, to) {
          other.size == trap.size
            and every position: Size { other.has(position) == trap.has(position) }
        }
      }
    } by {
      trap_has_all_matches(paths, patience, trap, inside)
      trap_has_one_size(paths, patience, to, trap)
    }
  }
}

// Whatever led to `position` also leads to the places that match it.
pub proof fn trap_has_all_matches<K: Exact + Equal>(
  paths: Paths<K>,
  patience: Int,
  trap: [Size],
  position: Size,
) {
  require paths.is_trap(trap, patience), trap.has(position), patience >= 0
  claim has_matches_of(paths, trap, position)

  prove every from in trap {
    every to: Size {
      if paths.is_step(from, to) { trap.has(to) and has_matches_of(paths, trap, to) }
    }
  } by {
    trap_is_closed(paths, patience, trap, from)
  }

  holds_where_reached(paths, position, to => trap.has(to) and has_matches_of(paths, trap, to))
}

pub spec fn has_matches_of<K: Exact + Equal>(paths: Paths<K>, trap: [Size], place: Size) -> Bool {
  every other: Size {
    if leads_to(paths.keys, paths.bans, paths.min_context, place, other) { trap.has(other) }
  }
}
