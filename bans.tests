// With so few positions, ranges often touch and overlap.
type Position = Int where 0 <= it <= 12

test "it agrees with a flag for each position" (changes: List<(Position, Position, Bool)>) {
  var bans = Bans.new(), flags = List.filled(14, false)
  for (a, b, is_banned) in changes {
    bans.set(min(a, b), max(a, b), is_banned)
    for position in min(a, b)..max(a, b) { flags[position] = is_banned }
    for position, flag in flags {
      expect bans.has(position) == flag
      expect bans.count_allowed(position) == flags[..position].count(other => not other)
    }
  }
}

test "bans that touch are merged" {
  var bans = Bans.new()
  for start in 0..1000 { bans.set(start, start + 1, true) }
  expect bans.edges == [0, 1000]
}
