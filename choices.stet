// Chooses the position that a single step plays.
part of improvise

// What a search asks of a position, besides that it may be played. If `label` is none, any will do.
data Wish<Label: Copy + Owned> {
  label: Label?,
  must_be_fresh: Bool = false,
  must_leave_trap: Bool = false,
}

// Takes the best kind of step that's possible.
fn Improviser.choose(self, guide: Label?, edit rng: random.Rng) -> Size? {
  claim if result is some(position) { @may_play(position) }
  claim if result is none {
    every position in 0..@items.size { not @may_play(position) }
  }

  claim if guide is none and @can_break_out_of_trap() {
    result is some(position) and not @is_in_trap(position)
  }

  claim if result is some(position) {
    @is_seamless(position)
      or @is_worth_a_break(position, guide)
      or (@can_break_out_of_trap() and not @is_in_trap(position))
  }

  claim if result is some(position) { @heeds_guide(position, guide) }
  claim if result is some(position) { @heeds_patience(position, guide) }

  if @choose_trap_exit(guide, edit rng) is some(position) { return position }
  @choose_ordinary(guide, edit rng)
}

// Chooses as if there were no trap.
fn Improviser.choose_ordinary(self, guide: Label?, edit rng: random.Rng) -> Size? {
  claim if result is some(position) { @could_choose(position, guide) }
  claim if result is none {
    every position in 0..@items.size { not @may_play(position) }
  }

  anything = Wish<Label> { label: none }
  if guide is not none and not @gives_up_on(guide) {
    guided = Wish<Label> { label: guide }
    if @choose_onward(guided, edit rng) is some(position) { return position }
    if @choose_anywhere(guided, edit rng) is some(after_break) {
      if @preferences.guidance == :insist { return after_break }
      if @choose_exit(anything, edit rng) is some(position) { return position }
      return @choose_seamless(anything, edit rng) else after_break
    }
  }

  @choose_onward(anything, edit rng) else @choose_anywhere(anything, edit rng)
}

// Says whether to leave a rut as if there were no guide, since staying would never play its label.
fn Improviser.gives_up_on(self, guide: Label?) -> Bool {
  require guide is not none
  claim result
    == (@is_futile(guide)
      and any position in 0..@items.size { @may_play(position) and @leaves_rut(position) })

  if @preferences.guidance != :prefer or @ruts.closed_loop.is_empty() { return false }
  if not @ruts.is_in_rut(@preferences.patience) { return false }

  guided = Wish<Label> { label: guide }
  for position in 0..@items.size {
    invariant every other in 0..position {
      if @meets(other, guided) {
        @ruts.closed_loop.is_led_into_by(other) and not @is_seamless(other)
      }
    }

    if not @can_play(position, guided) { continue }
    if not @ruts.closed_loop.is_lead_in(position) or @move_to(position) != :break { return false }
  }

  @can_play_any(Wish { label: none, must_be_fresh: true })
}

// Chooses a break out of a trap, if the walk has been in one for long enough.
fn Improviser.choose_trap_exit(self, guide: Label?, edit rng: random.Rng) -> Size? {
  claim if result is some(position) {
    @can_break_out_of_trap() and @may_play(position) and not @is_in_trap(position)
  }

  claim if result is some(position) {
    @heeds_guide(position, guide) and @heeds_patience(position, guide)
  }

  claim if result is none and guide is none { not @can_break_out_of_trap() }

  if not @should_leave_trap(guide) { return none }

  // After a restart, a jump may lead out.
  way_out = Wish<Label> { label: none, must_leave_trap: true }
  if @choose_seamless(way_out, edit rng) is not none { return none }

  // Like any break, it has to land on the label if it can, and to leave a rut.
  label = if @can_play_any(Wish { label: guide }) { guide } else { none }
  must_be_fresh = @ruts.is_in_rut(@preferences.patience)
  @choose_anywhere(Wish { ..way_out, label, must_be_fresh }, edit rng)
}

// Chooses a seamless step, unless only a break leads out of a rut.
fn Improviser.choose_onward(self, wish: Wish<Label>, edit rng: random.Rng) -> Size? {
  if @choose_exit(wish, edit rng) is some(position) { return position }
  if @choose_break_out(wish, edit rng) is some(position) { return position }
  @choose_seamless(wish, edit rng)
}

// Chooses a seamless way out of a rut, if the walk is in one.
fn Improviser.choose_exit(self, wish: Wish<Label>, edit rng: random.Rng) -> Size? {
  if not @ruts.is_in_rut(@preferences.patience) { return none }
  @choose_seamless(Wish { ..wish, must_be_fresh: true }, edit rng)
}

// Chooses a break out of a rut, for when no seamless way out meets the wish.
fn Improviser.choose_break_out(self, wish: Wish<Label>, edit rng: random.Rng) -> Size? {
  if not @ruts.is_in_rut(@preferences.patience) { return none }
  landing = try @choose_anywhere(Wish { ..wish, must_be_fresh: true }, edit rng)

  // If there's a seamless way out with another label, the break would only be for the label's sake.
  if wish.label is not none and @preferences.guidance == :prefer {
    if @choose_exit(Wish<Label> { label: none }, edit rng) is not none { return none }
  }

  landing
}

// Chooses between copying and an ordinary jump.
fn Improviser.choose_seamless(self, wish: Wish<Label>, edit rng: random.Rng) -> Size? {
  claim if result is some(position) { @meets(position, wish) and @is_seamless(position) }
  claim if result is none {
    every position in 0..@items.size { not (@meets(position, wish) and @is_seamless(position)) }
  }

  from = @place()
  can_copy = @can_play(from, wish)
  if can_copy and rng.chance(@preferences.continuity) { return from }

  matches = @oracle.places_like(from, @preferences.min_context)
  landing = @choose_landing(matches, wish, edit rng)
  if landing is none and can_copy { from } else { landing }
}

fn Improviser.choose_anywhere(self, wish: Wish<Label>, edit rng: random.Rng) -> Size? {
  claim if result is some(position) { @meets(position, wish) }
  claim if result is none {
    every position in 0..@items.size { position == @place() or not @meets(position, wish) }
  }

  @choose_landing(List.filled_by(@items.size, position => Size(position)), wish, edit rng)
}

fn Improviser.choose_landing(
  self,
  places: [Size],
  wish: Wish<Label>,
  edit rng: random.Rng,
) -> Size? {
  claim if result is some(position) { places.has(position) and @meets(position, wish) }
  claim if result is none {
    every position in places { position == @place() or not @meets(position, wish) }
  }

  from = @place()
  landings = places.filter(place => place != from and @can_play(place, wish))
  choose_by_recency(landings, @preferences.recency_half_life, edit rng)
}

fn Improviser.can_play(self, position: Size, wish: Wish<Label>) -> Bool {
  claim result == @meets(position, wish)

  position < @items.size
    and (wish.label is none or @labels[position] == wish.label)
    and not @is_banned(position)
    and (position != @run.end or @run.length < @preferences.max_run)
    and not (wish.must_be_fresh and @ruts.is_repeat(position, @preferences.patience))
    and not (wish.must_leave_trap and @is_in_trap(position))
}

fn Improviser.can_play_any(self, wish: Wish<Label>) -> Bool {
  claim result == any position in 0..@items.size { @meets(position, wish) }

  for position in 0..@items.size {
    if @can_play(position, wish) { return true }
  }

  false
}

fn choose_by_recency(positions: [Size], half_life: Positive?, edit rng: random.Rng) -> Size? {
  items_per_halving = half_life else return rng.choice(positions)

  // Ages are measured from the newest choice and not from the end of the source, or the weights of
  // old choices could all round to 0.
  newest = try positions.max()
  weights = positions.map(position => (F64(position - newest) / F64(items_per_halving)).exp2())
  positions[rng.weighted(weights) else panic("the newest choice has a weight of 1")]
}

spec fn Improviser.meets(self, position: Size, wish: Wish<Label>) -> Bool {
  @may_play(position)
    and (wish.label is none or @has_label(position, wish.label))
    and not (wish.must_be_fresh and @is_repeat(position))
    and not (wish.must_leave_trap and @is_in_trap(position))
}
