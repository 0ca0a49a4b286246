// A set of banned positions, which is changed a range at a time.

// The edges are the positions where a ban starts or stops, in order. So a position is banned if an
// odd number of them are at or before it.
pub type Bans { edges: List<Size> }
  claim every later in 0..@edges.size {
    every earlier in 0..later { @edges[earlier] < @edges[later] }
  }

pub fn Bans.new() -> Bans {
  claim every position: Size { not result.has(position) }

  Bans { edges: [] }
}

pub fn Bans.has(self, position: Size) -> Bool {
  is_odd(@edges.partition_point(edge => edge <= position))
}

// Returns the next position where a ban starts or stops, or `end` if that comes first.
pub fn Bans.next_edge(self, position: Size, end: Size) -> Size {
  require position < end
  claim position < result <= end
  claim every other in position..result { @has(other) == @has(position) }
  claim result == end or @has(result) != @has(position)

  next = @edges.partition_point(edge => edge <= position)
  if next < @edges.size { min(@edges[next], end) } else { end }
}

// Says whether every position from `start` up to but not including `end` is banned, or none is.
pub fn Bans.is_set(self, start: Size, end: Size, is_banned: Bool) -> Bool {
  claim result == every position in start..end { @has(position) == is_banned }

  start >= end or (@has(start) == is_banned and @next_edge(start, end) == end)
}

// Counts the positions before `end` that aren't banned.
pub fn Bans.count_allowed(self, end: Size) -> Size {
  claim terminates
  claim result == range_list(0, end).count(position => @allows(position))

  var count: Size = 0, position: Size = 0
  while position < end {
    invariant position <= end and count == range_list(0, position).count(other => @allows(other))
    decreases end - position

    edge = @next_edge(position, end)
    prove range_list(position, edge).count(other => @allows(other))
      == if @has(position) { 0 } else { edge - position }
    if not @has(position) { count += edge - position }
    position = edge
  }

  count
}

// Bans or allows the positions from `start` up to but not including `end`.
pub fn Bans.set(edit self, start: Size, end: Size, is_banned: Bool) {
  require start <= end
  claim every position: Size {
    @has(position) == if start <= position < end { is_banned } else { (old self).has(position) }
  }

  if start == end { return }
  before = @edges.partition_point(edge => edge < start)
  through = @edges.partition_point(edge => edge <= end)
  @edges.remove_range(before, through)
  if is_odd(through) != is_banned { @edges.insert(before, end) }
  if is_odd(before) != is_banned { @edges.insert(before, start) }
}

pub spec fn Bans.allows(self, position: Int) -> Bool {
  Size.of(position) is some(at) and not @has(at)
}

fn is_odd(count: Int) -> Bool { count % 2 == 1 }
