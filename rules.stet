// Defines the terms that the claims about steps are written in. Nothing here is built.
part of improvise

// The source, and where the walk is.

pub spec fn Improviser.keys(self) -> [K] { @oracle.keys }

pub spec fn Improviser.run_end(self) -> Int { @run.end }

pub spec fn Improviser.run_length(self) -> Int { @run.length }

// How long the run would be if this position were played next.
pub spec fn Improviser.run_length_with(self, position: Int) -> Int {
  if position == @run_end() { @run_length() + 1 } else { 1 }
}

pub spec fn Improviser.may_play(self, position: Size) -> Bool {
  position < @items.size
    and not @is_banned(position)
    and @run_length_with(position) <= @preferences.max_run
}

// Every position that was played, in order.
pub spec fn Improviser.heard(self) -> [Size] { @ruts.heard }

// Says whether this position could be reached by a copy or an ordinary jump.
pub spec fn Improviser.is_seamless(self, position: Int) -> Bool {
  position == @place() or have_same_context(@keys(), @place(), position, @preferences.min_context)
}

pub spec fn Improviser.has_label(self, position: Int, guide: Label?) -> Bool {
  guide is not none and 0 <= position < @labels.size and @labels[position] == guide
}

// What every step does, whether it's single, planned or quoted.

// The source, the bans and the preferences are the same.
pub spec fn Improviser.has_same_setup(self, later: Improviser<Item, K, Label>) -> Bool {
  identical(later, Improviser {
    ..self,
    run: later.run,
    is_new_phrase: later.is_new_phrase,
    ruts: later.ruts,
    watch: later.watch,
  }) and later.watch.last_ban == @watch.last_ban
}

// The step has its own item and label, and says how it was really reached from `place`.
pub spec fn Improviser.is_true_step(self, step: Step<Item, Label>, place: Int) -> Bool {
  step.position < @items.size
    and identical(step.item, @items[step.position])
    and identical(step.label, @labels[step.position])
    and step.from == place
    and (step.move == :copy) == (step.position == place)
    and (step.move == :break) == @is_break(place, step.position)
}

pub spec fn Improviser.is_break(self, place: Int, position: Int) -> Bool {
  position != place and not have_same_context(@keys(), place, position, @preferences.min_context)
}

pub type Spot = routes.Spot

pub spec fn Improviser.spot(self) -> Spot {
  Spot { place: @place(), run_end: @run_end(), run_length: @run_length() }
}

pub spec fn Improviser.has_stepped_to(
  self,
  position: Size,
  later: Improviser<Item, K, Label>,
) -> Bool {
  later.heard() == @heard() + [position] and later.spot() == @spot().after(position)
}

// Ruts.

pub spec fn Improviser.is_repeat(self, position: Int) -> Bool {
  @ruts.counts_as_repeat(position, @preferences.patience)
}

pub spec fn Improviser.repeats_in_a_row(self) -> Int { @ruts.repeats_in_a_row }

// How many repeats in a row there would be if this position were played next.
pub spec fn Improviser.repeats_with(self, position: Int) -> Int {
  if @is_repeat(position) { @repeats_in_a_row() + 1 } else { 0 }
}

// The step is counted truly as a repeat or not, and any closed loop that it finds really is closed.
pub spec fn Improviser.counts_toward_ruts(
  self,
  position: Size,
  later: Improviser<Item, K, Label>,
) -> Bool {
  found = later.ruts.closed_loop
  later.repeats_in_a_row() == @repeats_with(position)
    and (identical(found, @ruts.closed_loop)
      or found.is_empty()
      or found.is_closed(@keys(), @bans, later.place(), @preferences.min_context))
}

// Says whether the walk is in a rut, and playing this position would leave it.
pub spec fn Improviser.leaves_rut(self, position: Int) -> Bool {
  @preferences.patience is some(steps) and @repeats_in_a_row() >= steps and not @is_repeat(position)
}

// Traps, by what was really played.

pub spec fn Improviser.is_trap(self, positions: [Size]) -> Bool {
  @preferences.patience is some(steps)
    and paths_in(@keys(), @bans, @preferences.min_context).is_trap(positions, steps)
}

pub spec fn Improviser.has_stayed_in(self, positions: [Size], steps: Int) -> Bool {
  steps <= @heard().size
    and every step in @heard().size - steps..@heard().size { positions.has(@heard()[step]) }
}

pub spec fn Improviser.has_noticed_trap(self) -> Bool {
  @watch.stay is some(stay)
    and stay.certainty is :sure_since(_)
    and stay.min_context == @preferences.min_context
    and stay.patience == @preferences.patience
}

// Says whether the next step would know that the walk is in a trap of this size.
pub spec fn Improviser.notices_trap(self, size: Int) -> Bool {
  @has_noticed_trap()
    or (@preferences.patience is some(steps)
      and lowest_bit(@ruts.step_count) >= max(size, steps + 1))
}

// An unguided step has to break out of a real trap that it knows of, once the walk has enjoyed it
// for long enough, if only a break leaves it.
pub spec fn Improviser.must_break_out_of(self, trap: [Size]) -> Bool {
  @is_trap(trap)
    and @preferences.patience is some(steps)
    and @has_stayed_in(trap, trap.size + 2 * steps)
    and @notices_trap(trap.size)
    and @only_a_break_leaves(trap)
}

// No step breaks for a trap's sake unless this holds.
pub spec fn Improviser.may_break_out_of(self, trap: [Size]) -> Bool {
  @has_played_enough_of(trap) and @only_a_break_leaves(trap)
}

// The walk is in a real trap, and has played its size and twice the patience there. But a ban since
// it last played anything else may have taken that out of the trap. Then it's enough that the stay
// was noticed at least the trap's size in steps ago.
pub spec fn Improviser.has_played_enough_of(self, trap: [Size]) -> Bool {
  @is_trap(trap)
    and @run.end > 0
    and paths_in(@keys(), @bans, @preferences.min_context).leads_into(@run.end - 1, trap)
    and @preferences.patience is some(steps)
    and (@has_stayed_in(trap, trap.size + 2 * steps)
      or (@watch.last_ban is some(banned_at)
        and @has_stayed_in(trap, @heard().size - banned_at)
        and @watch.stay is some(stay)
        and stay.first_found_at + trap.size <= @heard().size))
}

// In a rut, the break has to leave that too.
pub spec fn Improviser.only_a_break_leaves(self, trap: [Size]) -> Bool {
  (every other in 0..@items.size {
    if @may_play(other) and @is_seamless(other) { trap.has(other) }
  })
    and any other in 0..@items.size {
      @may_play(other) and not trap.has(other) and not (@is_in_rut() and @is_repeat(other))
    }
}

// What a single step may choose.

// Says whether a single step may play this position, for any reason but to leave a trap.
pub spec fn Improviser.could_choose(self, position: Size, guide: Label?) -> Bool {
  @may_play(position)
    and (@is_seamless(position) or @is_worth_a_break(position, guide))
    and @heeds_guide(position, guide)
    and @heeds_patience(position, guide)
}

pub spec fn Improviser.is_no_needless_break(self, step: Step<Item, Label>, guide: Label?) -> Bool {
  step.move != :break
    or @is_worth_a_break(step.position, guide)
    or any trap: List<Size> { @may_break_out_of(trap) and not trap.has(step.position) }
}

pub spec fn Improviser.leaves_trap_if_it_must(self, step: Step<Item, Label>) -> Bool {
  every trap: List<Size> {
    if @must_break_out_of(trap) { step.move == :break and not trap.has(step.position) }
  }
}

// Unless it's out of a trap, a break has to do what each seamless step wouldn't: leave a rut, or
// reach a label that's insisted on.
pub spec fn Improviser.is_worth_a_break(self, position: Size, guide: Label?) -> Bool {
  every other in 0..@items.size {
    if @may_play(other) and @is_seamless(other) {
      (@leaves_rut(position) and not @leaves_rut(other))
        or (@preferences.guidance == :insist
          and @has_label(position, guide)
          and not @has_label(other, guide))
    }
  }
}

// The label is only passed over if it's just preferred, and then only to avoid a break, or to leave
// a rut where it's futile.
pub spec fn Improviser.heeds_guide(self, position: Size, guide: Label?) -> Bool {
  @has_label(position, guide)
    or (@is_futile(guide) and @leaves_rut(position))
    or every other in 0..@items.size {
      if @may_play(other) and @has_label(other, guide) {
        @preferences.guidance == :prefer and @is_seamless(position) and not @is_seamless(other)
      }
    }
}

// The label is just preferred, and is only on items that lead into the closed loop, which no copy
// or jump would play. So the walk could stay there for ever, and never have it.
pub spec fn Improviser.is_futile(self, guide: Label?) -> Bool {
  @preferences.guidance == :prefer
    and not @ruts.closed_loop.is_empty()
    and every position in 0..@items.size {
      if @may_play(position) and @has_label(position, guide) {
        @ruts.closed_loop.is_led_into_by(position) and not @is_seamless(position)
      }
    }
}

// A way out of a rut is only passed over because of the guiding label, and never a futile one.
pub spec fn Improviser.heeds_patience(self, position: Size, guide: Label?) -> Bool {
  @leaves_rut(position) or every way_out in 0..@items.size {
    if @may_play(way_out) and @leaves_rut(way_out) {
      not @is_futile(guide)
        and if @has_label(way_out, guide) {
          // It would be a break for a preferred label, since there's a seamless way out without it.
          @preferences.guidance == :prefer
            and @has_label(position, guide)
            and not @is_seamless(way_out)
            and any other in 0..@items.size {
              @may_play(other) and @leaves_rut(other) and @is_seamless(other)
            }
        } else if @is_seamless(way_out) {
          @has_label(position, guide)
        } else {
          // A break has to land on the label if it can.
          any other in 0..@items.size { @may_play(other) and @has_label(other, guide) }
        }
    }
  }
}
