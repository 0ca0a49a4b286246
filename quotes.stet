// Plays a passage that the caller chooses, as part of the walk.
part of improvise

// Plays the positions from `start` up to but not including `end`, and the walk goes on from there.
// If any of them is unlearned or banned, or would make a run longer than `max_run`, it returns none
// and changes nothing.
pub fn Improviser.quote(edit self, start: Size, end: Size) -> List<Step<Item, Label>>? {
  require start <= end
  spec initial = old self
  claim terminates
  claim initial.has_same_setup(self)
  claim if start == end or result is none { identical(self, initial) }
  claim (result is not none) == every position in start..end { initial.may_reach(start, position) }
  claim if result is some(steps) {
    steps.size == end - start and every at, step in steps { step.position == start + at }
  }

  claim if result is some(steps) {
    initial.are_true_steps(steps) and initial.leads_by(route_of(steps), self)
  }

  // Like a plan, it keeps the bans and the run limit.
  claim if result is some(steps) { initial.may_follow(route_of(steps)) }

  var steps = List<Step<Item, Label>>()
  if start == end { return steps }
  if not @can_quote(start, end) { return none }

  for position in start..end {
    invariant steps.size == position - start and initial.has_same_setup(self)
    invariant @run_length_with(position) == initial.run_length_with(start) + (position - start)

    // The steps so far were really played.
    invariant initial.are_true_steps(steps) and initial.leads_by(route_of(steps), self)

    spec before = self

    // Patience has no say in a quote, but the steps after it may have to leave a trap.
    @look_for_trap()
    step = @step_to(position)
    proof step_adds_to_steps(initial, steps, before, step, self)
    steps.push(step)
  }

  steps
}

fn Improviser.can_quote(self, start: Size, end: Size) -> Bool {
  require start < end
  claim result == every position in start..end { @may_reach(start, position) }

  run_before = if start == @run.end { @run.length } else { 0 }
  end <= @items.size
    and @bans.is_set(start, end, false)
    and run_before + (end - start) <= @preferences.max_run
}

// Says whether this position may be played, after all those from `start` that come before it.
pub spec fn Improviser.may_reach(self, start: Size, position: Size) -> Bool {
  position < @items.size
    and not @is_banned(position)
    and @run_length_with(start) + (position - start) <= @preferences.max_run
}
