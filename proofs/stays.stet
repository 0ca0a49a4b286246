// Why the walk leaves a trap when it should, and only then. Nothing here is built.
part of improvise

proof fn trap_can_be_played<Item: Copy + Owned, K: Key + Copy + Owned, Label: Equal + Copy + Owned>(
  player: Improviser<Item, K, Label>,
) {
  claim if player.trap is not none { player.run.end > 0 and player.may_play(player.run.end - 1) }

  if player.trap is some(trap) {
    trap_is_closed(
      paths_in(player.keys(), player.bans, trap.min_context),
      trap.patience,
      trap.positions.list,
      player.run.end - 1,
    )
  }
}

// Any trap that the walk is in has the same positions as the one that it noticed.
proof fn there_is_one_trap<Item: Copy + Owned, K: Key + Copy + Owned, Label: Equal + Copy + Owned>(
  player: Improviser<Item, K, Label>,
) {
  claim if player.has_noticed_trap() and player.trap is some(noticed) {
    every trap: List<Size> {
      if player.is_trap(trap) and player.has_stayed_in(trap, 1) {
        trap.size == noticed.positions.list.size
          and every position: Size { trap.has(position) == noticed.positions.list.has(position) }
      }
    }
  }

  if player.trap is some(trap) {
    spec paths = paths_in(player.keys(), player.bans, trap.min_context)
    trap_is_closed(paths, trap.patience, trap.positions.list, player.run.end - 1)
    trap_has_one_size(paths, trap.patience, player.run.end - 1, trap.positions.list)
  }
}
