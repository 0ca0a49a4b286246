// Why the walk leaves a trap when it should, and only then. Nothing here is built.
part of improvise

proof fn trap_can_be_played<Item: Copy + Owned, K: Key + Copy + Owned, Label: Equal + Copy + Owned>(
  player: Improviser<Item, K, Label>,
) {
  claim if player.watch.is_sure() {
    any position in 0..player.items.size { player.may_play(position) }
  }

  if player.watch.is_sure() and player.watch.stay is some(stay) {
    spec paths = paths_in(player.keys(), player.bans, stay.min_context)
    trap_can_be_entered(paths, stay.patience, stay.trap.list)
  }
}

proof fn trap_leads_on<Item: Copy + Owned, K: Key + Copy + Owned, Label: Equal + Copy + Owned>(
  player: Improviser<Item, K, Label>,
  position: Size,
) {
  claim if player.is_in_trap(position) and player.watch.stay is some(stay) {
    paths_in(player.keys(), player.bans, stay.min_context).leads_into(position, stay.trap.list)
  }

  if player.watch.stay is some(stay) {
    traps_lead_on(paths_in(player.keys(), player.bans, stay.min_context), stay.patience, position)
  }
}

// Any trap that the walk is in has the same positions as the one that it noticed.
proof fn there_is_one_trap<Item: Copy + Owned, K: Key + Copy + Owned, Label: Equal + Copy + Owned>(
  player: Improviser<Item, K, Label>,
) {
  claim if player.has_noticed_trap() {
    every trap: List<Size> {
      if player.is_trap(trap) and player.has_stayed_in(trap, 1) {
        trap.size == player.known_trap().size
          and every position: Size { trap.has(position) == player.known_trap().has(position) }
      }
    }
  }

  if player.watch.is_sure() and player.watch.stay is some(stay) {
    spec paths = paths_in(player.keys(), player.bans, stay.min_context)
    traps_lead_on(paths, stay.patience, player.run.end - 1)
    leads_into_one_trap(paths, stay.patience, player.run.end - 1, stay.trap.list)
  }
}

// Once the walk has looked, its record of the stay agrees with what was really played.
proof fn stay_agrees_with_history<Item: Copy + Owned, K: Key + Copy + Owned, Label: Equal + Copy + Owned>(
  start: Improviser<Item, K, Label>,
  looked: Improviser<Item, K, Label>,
) {
  require start.looks_and_becomes(looked), start.overlooks_no_trap(looked)
  claim if looked.is_stay_used_up() {
    start.has_played_enough_of(looked.known_trap()) and not looked.known_trap().is_empty()
  }

  claim every trap: List<Size> {
    if start.must_break_out_of(trap) { looked.stay_calls_for_break() and looked.knows_trap(trap) }
  }

  there_is_one_trap(looked)
  prove every trap: List<Size> {
    if start.must_break_out_of(trap) { looked.is_trap(trap) and looked.has_stayed_in(trap, 1) }
  }
}

// What `next` claims for the laws in proved.stet.

// Says when a step notices loops and traps, which bounds a stay in a trap.
pub spec fn Improviser.looks_on_schedule(self, later: Improviser<Item, K, Label>) -> Bool {
  (if @preferences.patience is some(steps) {
    if later.heard().size % steps == 0 {
      later.has_just_looked_for_loop()
    } else {
      identical(later.ruts.closed_loop, @ruts.closed_loop)
    }
  })
    and every trap: List<Size> {
      if later.is_trap(trap) and later.has_stayed_in(trap, 2) and @notices_trap(trap.size) {
        later.has_noticed_trap()
      }
    }
}

pub spec fn Improviser.has_just_looked_for_loop(self) -> Bool {
  found = @ruts.closed_loop
  found.is_empty()
    or (found.is_closed(@keys(), @bans, @place(), @preferences.min_context)
      and found.leaves_something_out(@items.size, @bans))
}

// Whether it's time to leave a trap doesn't depend on the guide, which can only put that off.
pub spec fn Improviser.follows_unguided_look(
  self,
  step: Step<Item, Label>,
  guide: Label?,
  looked: Improviser<Item, K, Label>,
) -> Bool {
  if looked.stay_calls_for_break() {
    guide is not none or step.move == :break
  } else {
    step.move != :break or @is_worth_a_break(step.position, guide)
  }
}

// Only claims call this. It's no spec function, since those can't rely on a call that edits.
fn Improviser.after_looking(self) -> Improviser<Item, K, Label> {
  var looked = self
  looked.look_for_trap()
  looked.look_again_at_deadline()
  looked
}

// How long a stay can last. Within twice the larger of its size and the patience, a look finds the
// trap. Within the patience, a look for a closed loop leaves something outside that isn't a repeat.

spec fn power_of_two_from(least: Int) -> Int {
  require 1 <= least <= 1 << 56
  claim least <= result <= max(2 * (least - 1), 1) and result.is_power_of_two()
  decreases least

  if least == 1 { 1 } else { 2 * power_of_two_from((least + 1) / 2) }
}

proof fn multiple_has_low_bits_clear(number: Size, power: Int) {
  require number > 0, power.is_power_of_two(), number & (power - 1) == 0
  claim lowest_bit(number) >= power
}

// The first step after this one that looks for a trap of this size.
pub spec fn next_look(step: Int, size: Int) -> Int {
  if not (1 <= size <= 1 << 56) { return step + size }
  period = power_of_two_from(size)
  (step / period + 1) * period
}

pub spec fn looks_for(step: Int, size: Int) -> Bool {
  if Size.of(step) is some(count) { lowest_bit(count) >= size } else { true }
}

pub proof fn look_comes_in_time(step: Int, size: Int) {
  require step >= 0, size >= 2
  claim step < next_look(step, size) <= step + 2 * (size - 1)
  claim looks_for(next_look(step, size), size)

  if size <= 1 << 56 and Size.of(next_look(step, size)) is some(look) {
    multiple_has_low_bits_clear(look, power_of_two_from(size))
  }
}

pub spec fn Improviser.has_room_outside(self, trap: [Size]) -> Bool {
  any position in 0..@items.size {
    not @is_banned(position) and not trap.has(position) and not @ruts.closed_loop.covers(position)
  }
}

pub proof fn loop_leaves_room<Item: Copy + Owned, K: Key + Copy + Owned, Label: Equal + Copy + Owned>(
  player: Improviser<Item, K, Label>,
  trap: [Size],
  patience: Int,
) {
  require player.preferences.patience is some(steps) and steps == patience
  require player.is_trap(trap), player.has_stayed_in(trap, 1), player.place() == player.run_end()
  claim if player.has_just_looked_for_loop() { player.has_room_outside(trap) }

  spec paths = paths_in(player.keys(), player.bans, player.preferences.min_context)
  spec found = player.ruts.closed_loop
  trap_is_closed(paths, patience, trap, player.run.end - 1)
  if player.has_just_looked_for_loop() and not found.is_empty() {
    loop_covers_all_it_reaches(paths, found, player.run.end - 1)
  }
}

// After a restart, the jumps either all lead back into the trap or all lead elsewhere.
pub proof fn long_stay_ends<Item: Copy + Owned, K: Key + Copy + Owned, Label: Equal + Copy + Owned>(
  player: Improviser<Item, K, Label>,
  trap: [Size],
  patience: Int,
) {
  require player.preferences.patience is some(steps) and steps == patience
  require player.is_trap(trap), player.has_stayed_in(trap, trap.size + 2 * patience)
  require player.notices_trap(trap.size), player.has_room_outside(trap)
  claim player.must_break_out_of(trap) or player.is_led_out_of(trap)

  spec paths = paths_in(player.keys(), player.bans, player.preferences.min_context)
  trap_is_closed(paths, patience, trap, player.run.end - 1)
  prove every other in 0..player.items.size {
    if not player.is_banned(other)
        and not trap.has(other)
        and not player.ruts.closed_loop.covers(other) {
      player.may_play(other) and not player.is_repeat(other)
    }
  }

  prove every inside in trap {
    every other in 0..player.items.size {
      if player.is_seamless(inside) and player.is_seamless(other) and player.may_play(other) {
        trap.has(other)
      }
    }
  } by {
    trap_has_all_matches(paths, patience, trap, inside)
  }
}

pub spec fn Improviser.is_led_out_of(self, trap: [Size]) -> Bool {
  (any other in 0..@items.size { @may_play(other) and @is_seamless(other) })
    and every position in trap { not @is_seamless(position) }
}

pub proof fn traps_are_apart<Item: Copy + Owned, K: Key + Copy + Owned, Label: Equal + Copy + Owned>(
  player: Improviser<Item, K, Label>,
  trap: [Size],
  patience: Int,
) {
  require player.preferences.patience is some(steps) and steps == patience
  require player.is_trap(trap), player.has_stayed_in(trap, 1)
  claim every other: List<Size> {
    if player.may_break_out_of(other) {
      every position in trap { other.has(position) }
    }
  }

  spec paths = paths_in(player.keys(), player.bans, player.preferences.min_context)
  traps_lead_on(paths, patience, player.run.end - 1)
  leads_into_one_trap(paths, patience, player.run.end - 1, trap)
}
