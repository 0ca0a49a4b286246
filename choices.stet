// Chooses the position that a single step plays. Of those that the bans and the run limit allow, it
// takes one of the first kind that there is:
//
// 1. A break out of a trap, if it's time for one.
// 2. In a rut, a seamless way out that has the guiding label.
// 3. In a rut, a break out that has the label. Under `:prefer`, only if no way out is seamless.
// 4. A seamless step that has the label.
// 5. Under `:prefer`, a seamless step without it, and in a rut a way out first.
// 6. A break to the label.
//
// With no guide, every position counts as having the label. The same goes if none has it, or the
// walk gives up on it.
//
// A draw that finds something uses up random numbers, even if its position is then passed over. So
// moving a draw, or replacing one with a plain test, changes the steps that a caller's numbers
// give.
part of improvise

// What a search asks of a position, besides that it may be played. If `label` is none, any will do.
data Wish<Label: Copy + Owned> {
  label: Label? = none,
  must_be_fresh: Bool = false,
  must_leave_trap: Bool = false,
}

fn Improviser.choose(self, guide: Label?, edit rng: random.Rng) -> Size? {
  claim if result is some(position) { @may_play(position) }
  claim if result is none {
    every position in 0..@items.size { not @may_play(position) }
  }

  claim if guide is none and @stay_calls_for_break() {
    result is some(position) and not @is_in_trap(position)
  }

  claim if result is some(position) {
    @is_seamless(position)
      or @is_worth_a_break(position, guide)
      or (@stay_calls_for_break() and not @is_in_trap(position))
  }

  claim if result is some(position) { @heeds_guide(position, guide) }
  claim if result is some(position) { @heeds_patience(position, guide) }

  @choose_trap_exit(guide, edit rng) else @choose_ignoring_trap(guide, edit rng)
}

// Chooses a break out of a trap, if the walk should leave one and no seamless step does.
fn Improviser.choose_trap_exit(self, guide: Label?, edit rng: random.Rng) -> Size? {
  claim if result is some(position) {
    @stay_calls_for_break() and @may_play(position) and not @is_in_trap(position)
  }

  claim if result is some(position) {
    @heeds_guide(position, guide) and @heeds_patience(position, guide)
  }

  claim if result is none and guide is none { not @stay_calls_for_break() }

  if not @should_leave_trap(guide) { return none }

  // After a restart, a jump may lead out.
  way_out = Wish<Label> { must_leave_trap: true }
  if @draw_seamless(way_out, edit rng) is not none { return none }

  // Like any break, it has to land on the label if it can, and to leave a rut.
  label = if @can_play_any(Wish { label: guide }) { guide } else { none }
  must_be_fresh = @is_in_rut()
  @draw_anywhere(Wish { ..way_out, label, must_be_fresh }, edit rng)
}

fn Improviser.choose_ignoring_trap(self, guide: Label?, edit rng: random.Rng) -> Size? {
  claim if result is some(position) { @could_choose(position, guide) }
  claim if result is none {
    every position in 0..@items.size { not @may_play(position) }
  }

  if guide is none or @gives_up_on(guide) { return @choose_requiring(none, edit rng) }
  guided = match @preferences.guidance {
    :insist => @choose_requiring(guide, edit rng)
    :prefer => @choose_preferring(guide, edit rng)
  }

  guided else @choose_requiring(none, edit rng)
}

// Chooses among the positions that have this label, or among all of them if it's none.
fn Improviser.choose_requiring(self, label: Label?, edit rng: random.Rng) -> Size? {
  if @is_in_rut() {
    fresh = Wish<Label> { label, must_be_fresh: true }
    if @draw_seamless(fresh, edit rng) is some(position) { return position }
    if @draw_anywhere(fresh, edit rng) is some(position) { return position }
  }

  wish = Wish<Label> { label }
  @draw_seamless(wish, edit rng) else @draw_anywhere(wish, edit rng)
}

// Follows the same order, but makes no break that would only be for the label's sake. It returns
// none if nothing that may be played has the label.
fn Improviser.choose_preferring(self, label: Label?, edit rng: random.Rng) -> Size? {
  any_fresh = Wish<Label> { must_be_fresh: true }
  if @is_in_rut() {
    fresh = Wish<Label> { label, must_be_fresh: true }
    if @draw_seamless(fresh, edit rng) is some(position) { return position }
    if @draw_anywhere(fresh, edit rng) is some(position) {
      if @draw_seamless(any_fresh, edit rng) is none { return position }
    }
  }

  wish = Wish<Label> { label }
  if @draw_seamless(wish, edit rng) is some(position) { return position }

  // Only a break reaches the label, so any seamless step comes first.
  last_resort = try @draw_anywhere(wish, edit rng)
  if @is_in_rut() and @draw_seamless(any_fresh, edit rng) is some(position) { return position }
  @draw_seamless(Wish {}, edit rng) else last_resort
}

// Says whether to leave a rut as if there were no guide, since staying would never play its label.
fn Improviser.gives_up_on(self, guide: Label?) -> Bool {
  require guide is not none
  claim result
    == (@is_futile(guide)
      and any position in 0..@items.size { @may_play(position) and @leaves_rut(position) })

  if @preferences.guidance != :prefer or @ruts.closed_loop.is_empty() { return false }
  if not @is_in_rut() { return false }

  guided = Wish<Label> { label: guide }
  for position in 0..@items.size {
    invariant every other in 0..position {
      if @meets(other, guided) {
        @ruts.closed_loop.is_led_into_by(other) and not @is_seamless(other)
      }
    }

    if not @can_play(position, guided) { continue }
    if not @ruts.closed_loop.is_lead_in(position) or @move_to(position) != :break { return false }
  }

  @can_play_any(Wish { must_be_fresh: true })
}

// Drawing a position that meets a wish.

// Draws the copy or an ordinary jump.
fn Improviser.draw_seamless(self, wish: Wish<Label>, edit rng: random.Rng) -> Size? {
  claim if result is some(position) { @meets(position, wish) and @is_seamless(position) }
  claim if result is none {
    every position in 0..@items.size { not (@meets(position, wish) and @is_seamless(position)) }
  }

  from = @place()
  can_copy = @can_play(from, wish)
  if can_copy and rng.chance(@preferences.continuity) { return from }

  matches = @oracle.places_like(from, @preferences.min_context)
  landing = @draw_landing(matches, wish, edit rng)
  if landing is none and can_copy { from } else { landing }
}

fn Improviser.draw_anywhere(self, wish: Wish<Label>, edit rng: random.Rng) -> Size? {
  claim if result is some(position) { @meets(position, wish) }
  claim if result is none {
    every position in 0..@items.size { position == @place() or not @meets(position, wish) }
  }

  @draw_landing(List.filled_by(@items.size, position => Size(position)), wish, edit rng)
}

fn Improviser.draw_landing(self, places: [Size], wish: Wish<Label>, edit rng: random.Rng) -> Size? {
  claim if result is some(position) { places.has(position) and @meets(position, wish) }
  claim if result is none {
    every position in places { position == @place() or not @meets(position, wish) }
  }

  from = @place()
  landings = places.filter(place => place != from and @can_play(place, wish))
  draw_by_recency(landings, @preferences.recency_half_life, edit rng)
}

fn draw_by_recency(positions: [Size], half_life: Positive?, edit rng: random.Rng) -> Size? {
  items_per_halving = half_life else return rng.choice(positions)

  // Ages are measured from the newest choice and not from the end of the source, or the weights of
  // old choices could all round to 0.
  newest = try positions.max()
  weights = positions.map(position => (F64(position - newest) / F64(items_per_halving)).exp2())
  positions[rng.weighted(weights) else panic("the newest choice has a weight of 1")]
}

fn Improviser.can_play(self, position: Size, wish: Wish<Label>) -> Bool {
  claim result == @meets(position, wish)

  position < @items.size
    and (wish.label is none or @labels[position] == wish.label)
    and not @is_banned(position)
    and (position != @run.end or @run.length < @preferences.max_run)
    and not (wish.must_be_fresh and @ruts.is_repeat(position, @preferences.patience))
    and not (wish.must_leave_trap and @is_in_trap(position))
}

fn Improviser.can_play_any(self, wish: Wish<Label>) -> Bool {
  claim result == any position in 0..@items.size { @meets(position, wish) }

  for position in 0..@items.size {
    if @can_play(position, wish) { return true }
  }

  false
}

fn Improviser.is_in_rut(self) -> Bool { @ruts.is_in_rut(@preferences.patience) }

fn Improviser.is_fresh(self, position: Size) -> Bool {
  not @ruts.is_repeat(position, @preferences.patience)
}

spec fn Improviser.meets(self, position: Size, wish: Wish<Label>) -> Bool {
  @may_play(position)
    and (wish.label is none or @has_label(position, wish.label))
    and not (wish.must_be_fresh and @is_repeat(position))
    and not (wish.must_leave_trap and @is_in_trap(position))
}
