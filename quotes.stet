// Plays a passage that the caller chooses, as part of the walk.
part of improvise

// Plays the positions from `start` up to but not including `end`, and the walk goes on from there.
// If any of them is unlearned or banned, or would make a run longer than `max_run`, it returns none
// and changes nothing.
pub fn Improviser.quote(edit self, start: Size, end: Size) -> List<Step<Item, Label>>? {
  require start <= end

  var steps = List<Step<Item, Label>>()
  if start == end { return steps }
  if not @can_quote(start, end) { return none }

  for position in start..end {
    // A quote never leaves a trap for patience's sake, but the steps after it may have to.
    @look_for_trap()
    steps.push(@step_to(position))
  }

  steps
}

fn Improviser.can_quote(self, start: Size, end: Size) -> Bool {
  require start < end

  run_before = if start == @run.end { @run.length } else { 0 }
  end <= @items.size
    and not @is_banned(start)
    and @bans.next_edge(start, end) == end
    and run_before + (end - start) <= @preferences.max_run
}
