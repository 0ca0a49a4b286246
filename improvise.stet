// Continues any sequence in its own style. An Improviser copies from what it has learned for a
// while, and then jumps to another place where the same keys have just gone by.
//
//     var player = Improviser<Text, Text>.new()
//     for word in "the cat saw the dog and the dog ran".words() { player.learn(word, word) }
//     step = player.next(rng.next()) else return

pub module

part choices, plans, quotes, rules, proofs/plans, proofs/stays

import random
import ./bans { Bans }
import ./loops { find_loop }
import ./oracle { Oracle, have_same_context }
import ./position_set { PositionSet }
import ./routes { Chart, RouteCosts, Run, best_is_least, best_at_end }
import ./ruts { RutDetector }
import ./sliding_min { Cost, impossible }
import ./stays { Stay }
import ./traps {
  find_trap, leads_into_one_trap, loop_covers_all_it_reaches, paths_in, trap_can_be_entered,
  trap_has_all_matches, trap_is_closed, traps_lead_on,
}

pub type Positive = Int where it >= 1
pub type Probability = F64 where 0.0 <= it <= 1.0

// What to do when no copy or ordinary jump leads to the guiding label. `:prefer` plays another
// label to avoid a break, and `:insist` makes the break.
pub type Guidance = prefer | insist

pub data Preferences {
  // How many keys have to match before the two ends of an ordinary jump.
  min_context: Size = 2,
  // The most items that are played in their source order, counting the one that a jump lands on.
  max_run: Positive = 16,
  // The chance of copying the next item when an ordinary jump would also do.
  continuity: Probability = 0.8,
  // Makes jumps and breaks favor what was learned lately. Of two places to land, one that's this
  // many items older is half as likely. With none, they're all equally likely.
  recency_half_life: Positive? = none,
  guidance: Guidance = :prefer,
  // The walk is in a rut after this many steps in a row that each replay a position that was heard
  // within as many steps, or after at most twice as many in a closed loop of up to this many keys.
  // It then goes elsewhere, by a break if need be. After a while, it also breaks out of any part
  // that no copy or jump leaves, if more items than this lie outside it. With none, it stays.
  patience: Positive? = 32,
}

// How the walk reached an item.
// - `:copy`: it's the next one in the source.
// - `:jump`: the `min_context` keys before it match those before the place that the walk left.
// - `:break`: they don't, so you may want to hide the seam with a pause or a fade.
pub type Move = copy | jump | break

// Positions count the items that were learned, from 0. `from` is the position that copying would
// have played.
pub data Step<Item: Copy + Owned, Label: Copy + Owned = Text> {
  item: Item,
  label: Label? = none,
  position: Size,
  from: Size,
  move: Move,
}

// A trap that the walk has been in from the step `since`, and the preferences that make it one.
data Trap<Label: Copy + Owned> {
  positions: PositionSet,
  since: Size,
  min_context: Size,
  patience: Positive,
  // The guides that were found to belong to this trap, so that each costs only one pass.
  own_labels: List<Label> = [],
}

pub type Improviser<Item: Copy + Owned, K: Key + Copy + Owned, Label: Equal + Copy + Owned = Text> {
  // You can change these between any two steps.
  pub preferences: Preferences,
  pub readonly items: List<Item>,
  pub readonly labels: List<Label?>,
  oracle: Oracle<K>,
  bans: Bans,
  ruts: RutDetector,
  // This is none until a trap is noticed, and again after any change that might have opened it.
  trap: Trap<Label>?,
  // This outlasts such a change, until the walk is known to be out of the trap.
  stay: Stay<Label>?,
  // How many steps had been played when something was last banned that wasn't already.
  last_ban: Size?,
  run: Run,
  is_new_phrase: Bool,
}
  claim @labels.size == @items.size and @oracle.keys.size == @items.size
  claim @run.length <= @run.end <= @items.size
  claim @run.end == if @ruts.heard.last() is some(last) { last + 1 } else { 0 }
  claim if @trap is some(trap) {
    paths_in(@oracle.keys, @bans, trap.min_context).is_trap(trap.positions.list, trap.patience)
      and @ruts.is_within_since(trap.positions.list, trap.since)
      and @run.end > 0
      and paths_in(@oracle.keys, @bans, trap.min_context)
        .leads_into(@run.end - 1, trap.positions.list)
  }

pub fn Improviser.new(preferences: Preferences = Preferences {}) -> Improviser<Item, K, Label> {
  claim identical(result.preferences, preferences) and result.is_new_phrase
  claim result.items.is_empty() and result.run_length() == 0
  claim result.heard().is_empty() and result.repeats_in_a_row() == 0
  claim result.ruts.closed_loop.is_empty()
  claim every position: Size { not result.is_banned(position) }

  Improviser {
    preferences,
    items: [],
    labels: [],
    oracle: Oracle.new(),
    bans: Bans.new(),
    ruts: RutDetector.new(),
    trap: none,
    stay: none,
    last_ban: none,
    run: Run { end: 0, length: 0 },
    is_new_phrase: true,
  }
}

// Adds an item to the end of the source, at any time. Items with equal keys count as alike. A
// label, such as a chord or a mood, lets you ask `next` for items of that kind.
pub fn Improviser.learn(edit self, take item: Item, take key: K, take label: Label? = none) {
  claim terminates
  claim identical(@items, old @items + [old item])
  claim identical(@keys(), (old self).keys() + [old key])
  claim identical(@labels, old @labels + [old label])
  claim identical(self, Improviser {
    ..old self,
    items: @items,
    labels: @labels,
    oracle: @oracle,
    ruts: @ruts,
    trap: none,
  })

  claim @heard() == (old self).heard() and @repeats_in_a_row() == (old self).repeats_in_a_row()
  claim @ruts.closed_loop.is_or_extends(old @ruts.closed_loop, @keys())

  @trap = none
  @items.push(item)
  @labels.push(label)
  @oracle.push(key)
  @ruts.closed_loop.follow(@oracle)
}

// Bans the positions from `start` up to but not including `end`, even if they haven't been learned
// yet. Their keys still count as context for a jump that lands just after them.
pub fn Improviser.ban(edit self, start: Size, end: Size) {
  require start <= end
  claim if every position in start..end { (old self).is_banned(position) } {
    identical(self, old self)
  } else {
    identical(self, Improviser { ..old self, bans: @bans, trap: none, last_ban: @ruts.step_count })
  }

  claim every position: Size {
    @is_banned(position) == ((old self).is_banned(position) or start <= position < end)
  }

  if @bans.is_set(start, end, true) { return }
  @trap = none
  @last_ban = @ruts.step_count
  @bans.set(start, end, true)
}

// Lets a range be played again, whichever bans covered it.
pub fn Improviser.unban(edit self, start: Size, end: Size) {
  require start <= end
  claim if every position in start..end { not (old self).is_banned(position) } {
    identical(self, old self)
  } else {
    identical(self, Improviser { ..old self, bans: @bans, trap: none })
  }

  claim every position: Size {
    @is_banned(position) == ((old self).is_banned(position) and not (start <= position < end))
  }

  if @bans.is_set(start, end, false) { return }
  @trap = none
  @bans.set(start, end, false)
}

pub fn Improviser.is_banned(self, position: Size) -> Bool { @bans.has(position) }

// Begins a new phrase. Like the first, it carries on from the end of the source.
pub fn Improviser.restart(edit self) {
  claim identical(self, Improviser { ..old self, is_new_phrase: true })
  claim @place() == @items.size

  @is_new_phrase = true
}

// Plays one item, or returns none if there's nothing that may be played. The same calls with the
// same numbers give the same steps. `guide` is the label that you'd like the item to have. If
// nothing that may be played has it, the walk goes on without.
pub fn Improviser.next(edit self, random_number: u64, guide: Label? = none) -> Step<Item, Label>? {
  claim terminates
  claim identical(self, Improviser {
    ..old self,
    run: @run,
    is_new_phrase: @is_new_phrase,
    ruts: @ruts,
    trap: @trap,
    stay: @stay,
  })

  claim if result is some(step) { (old self).may_play(step.position) }
  claim if result is none {
    identical(self, old self) and every position in 0..@items.size { not @may_play(position) }
  }

  claim if result is some(step) {
    identical(step.item, @items[step.position]) and identical(step.label, @labels[step.position])
  }

  claim if result is some(step) {
    step.from == (old self).place()
      and @place() == step.position + 1
      and @run_end() == step.position + 1
      and @run_length() == (old self).run_length_with(step.position)
  }

  claim if result is some(step) {
    if step.position == step.from {
      step.move == :copy
    } else if have_same_context(@keys(), step.from, step.position, @preferences.min_context) {
      step.move == :jump
    } else {
      step.move == :break
    }
  }

  claim if result is some(step) {
    @heard() == (old self).heard() + [step.position]
      and @repeats_in_a_row() == (old self).repeats_with(step.position)
  }

  claim identical(@ruts.closed_loop, old @ruts.closed_loop)
    or @ruts.closed_loop.is_empty()
    or @ruts.closed_loop.is_closed(@keys(), @bans, @place(), @preferences.min_context)

  // These two say when loops and traps are noticed, so that proved.stet can bound a stay in a trap.
  claim if result is not none and @preferences.patience is some(steps) {
    if @heard().size % steps == 0 {
      @has_just_looked_for_loop()
    } else {
      identical(@ruts.closed_loop, old @ruts.closed_loop)
    }
  }

  claim if result is not none {
    every trap: List<Size> {
      if @is_trap(trap) and @has_stayed_in(trap, 2) and (old self).notices_trap(trap.size) {
        @has_noticed_trap()
      }
    }
  }

  claim if result is some(step) and step.move == :break {
    (old self).is_worth_a_break(step.position, guide) or any trap: List<Size> {
      (old self).may_break_out_of(trap) and not trap.has(step.position)
    }
  }

  claim if guide is none and result is some(step) {
    every trap: List<Size> {
      if (old self).is_time_to_leave(trap) { step.move == :break and not trap.has(step.position) }
    }
  }

  // Whether it's time to leave a trap doesn't depend on the guide, which can only put that off.
  claim if result is some(step) {
    if (old self).after_looking().can_break_out_of_trap() {
      guide is not none or step.move == :break
    } else {
      step.move != :break or (old self).is_worth_a_break(step.position, guide)
    }
  }

  claim if result is some(step) { (old self).heeds_guide(step.position, guide) }
  claim if result is some(step) { (old self).heeds_patience(step.position, guide) }

  proof trap_can_be_played(self)
  @look_for_trap()
  if not @was_just_held_by(guide) { @look_again_if_due() }
  is_held = @is_held_by(guide)
  proof trap_can_be_played(self)
  proof there_is_one_trap(self)
  prove if @can_break_out_of_trap() and @trap is some(trap) {
    (old self).may_break_out_of(trap.positions.list)
  }

  prove every trap: List<Size> {
    if (old self).is_time_to_leave(trap) {
      @is_trap(trap) and @has_stayed_in(trap, 1) and @can_break_out_of_trap()
    }
  }

  var rng = random.new(random_number)
  position = try @choose(guide, is_held, edit rng)
  @step_to(position)
}

fn Improviser.step_to(edit self, position: Size) -> Step<Item, Label> {
  require position < @items.size

  from = @place()
  move = @move_to(position)

  if @trap is some(trap) {
    proof traps_lead_on(paths_in(@keys(), @bans, trap.min_context), trap.patience, position)
    if not trap.positions.has(position) {
      @trap = none
      @stay = none
    }
  }

  @run = Run { end: position + 1, length: if position == @run.end { @run.length + 1 } else { 1 } }
  @is_new_phrase = false
  @ruts.record(position, @preferences.patience)
  @look_for_loop()
  @follow_stay(position)
  Step { item: @items[position], label: @labels[position], position, from, move }
}

// The position that copying would play next. A new phrase waits at the end of the source, however
// much more is learned.
fn Improviser.place(self) -> Size {
  if @is_new_phrase { @items.size } else { @run.end }
}

fn Improviser.move_to(self, position: Size) -> Move {
  require position < @items.size

  from = @place()
  if position == from { return :copy }
  if @oracle.contexts_match(from, position, @preferences.min_context) { :jump } else { :break }
}

// Looking can cost as much as a few jumps, so it's only done once in every `patience` steps.
fn Improviser.look_for_loop(edit self) {
  if @preferences.patience is some(steps) and @ruts.step_count % steps == 0 {
    @ruts.closed_loop = find_loop(@oracle, @bans, @place(), @preferences.min_context, steps)
  }
}

// A step outside the trap as it was last found may have left it, or be in a part that's new.
fn Improviser.follow_stay(edit self, position: Size) {
  require position < @items.size
  claim terminates
  claim identical(self, Improviser { ..old self, stay: @stay })

  step = @ruts.step_count
  edit stay = @stay else return
  if stay.is_for(@preferences.min_context, @preferences.patience) {
    if not stay.record(position, step) { return }
    max_size = stay.largest_to_look_for(step)
    found = find_trap(@oracle, @bans, stay.min_context, stay.patience, position, max_size)
    if found is some(positions) and stay.go_on_in(positions, step) { return }
  }

  @stay = none
}

// A look costs more the larger the trap that it can find. So at every 64th step it's for a trap of
// up to 64 positions, at every 128th for one of up to 128, and so on for each power of two that's
// over the patience.
fn Improviser.look_for_trap(edit self) {
  claim terminates
  claim identical(self, Improviser { ..old self, trap: @trap, stay: @stay })
  claim if @trap is none { identical(@stay, old @stay) } else { @has_noticed_trap() }
  claim @has_no_older_stay_than(old self)
  claim if @trap is none {
    every trap: List<Size> {
      not (@is_trap(trap) and @has_stayed_in(trap, 1) and (old self).notices_trap(trap.size))
    }
  }

  min_context = @preferences.min_context
  if @trap?.min_context != min_context or @trap?.patience != @preferences.patience { @trap = none }
  patience = @preferences.patience else return
  if @trap is not none { return }

  max_size = lowest_bit(@ruts.step_count)
  if max_size > patience { @search_for_trap(patience, max_size) }
}

// A trap that's only found at those steps could be forgotten each time, by a change that comes
// before the walk is free to leave. So once a stay is due to end, the trap is found again at once.
fn Improviser.look_again_if_due(edit self) {
  claim terminates
  claim identical(self, Improviser { ..old self, trap: @trap, stay: @stay })
  claim if old @trap is not none {
    identical(self, old self)
  } else {
    @trap is none or @has_noticed_trap()
  }

  claim @has_no_older_stay_than(old self)
  claim identical(self, old self) or any position in 0..@items.size { @may_play(position) }

  step = @ruts.step_count
  stay = @stay else return
  if @trap is not none or not stay.is_due(step) { return }
  if not stay.is_for(@preferences.min_context, @preferences.patience) { return }

  // A call that plays nothing changes nothing.
  if not @can_play_any(Wish { label: none }) { return }
  @search_for_trap(stay.patience, stay.largest_to_look_for(step))
  if @trap is none { @stay = none }
}

fn Improviser.search_for_trap(edit self, patience: Positive, max_size: Int) {
  proved require @trap is none and @preferences.patience == patience
  claim terminates
  claim identical(self, Improviser { ..old self, trap: @trap, stay: @stay })
  claim if @trap is none { identical(@stay, old @stay) } else { @has_noticed_trap() }
  claim @has_no_older_stay_than(old self)
  claim if @trap is none {
    every trap: List<Size> {
      not (@is_trap(trap) and @has_stayed_in(trap, 1) and trap.size <= max_size)
    }
  }

  step = @ruts.step_count
  min_context = @preferences.min_context
  spec paths = paths_in(@keys(), @bans, min_context)
  proof traps_lead_on(paths, patience, max(@run.end - 1, 0))
  start = @position_to_search_from() else return
  positions = find_trap(@oracle, @bans, min_context, patience, start, max_size) else return
  since = @ruts.within_since(positions)
  goes_on = edit @stay is some(stay)
    and stay.is_for(min_context, patience)
    and stay.go_on_in(positions, step)
  if not goes_on {
    entry = if @has_banned_since(since) { none } else { some(since) }
    @stay = Stay.new(positions, min_context, patience, entry, step)
  }

  @trap = Trap { positions, since, min_context, patience }
}

// A ban may have taken the last position out of the trap, and left the walk nowhere else to go.
fn Improviser.position_to_search_from(self) -> Size? {
  spec paths = paths_in(@keys(), @bans, @preferences.min_context)
  claim if result is some(start) {
    start < @items.size
      and @run.end > 0
      and (start == @run.end - 1 or paths.is_step(@run.end - 1, start))
  } else {
    @run.end == 0 or every next: Size { not paths.is_step(@run.end - 1, next) }
  }

  if @run.end == 0 { return none }
  if not @has_banned_since(@ruts.step_count) { return @run.end - 1 }
  @oracle.places_like(@run.end, @preferences.min_context)
    .first_where(place => place < @items.size and not @is_banned(place))
}

fn Improviser.has_banned_since(self, step: Size) -> Bool {
  @last_ban is some(last) and last >= step
}

fn lowest_bit(number: Size) -> Int { number & (-number) }

fn Improviser.is_in_trap(self, position: Size) -> Bool {
  @trap is some(trap) and trap.positions.has(position)
}

// A closed loop is left within twice the patience, so waiting that long lets its rule go first.
fn Improviser.is_tired_of_trap(self) -> Bool {
  trap = @trap else return false
  step = @ruts.step_count
  size = trap.positions.list.size
  if (step - trap.since - size) / 2 >= trap.patience { return true }

  // A ban may have cut that count short, by taking something that was played out of the trap.
  @has_banned_since(trap.since)
    and @stay is some(stay)
    and step - stay.noticed_at >= size
    and stay.is_due(step)
}

fn Improviser.was_just_held_by(self, guide: Label?) -> Bool {
  claim if guide is none { not result }

  @stay is some(stay) and stay.was_just_held_by(guide, @ruts.step_count)
}

// Says whether the guide keeps the walk in a trap that it's tired of.
fn Improviser.is_held_by(edit self, guide: Label?) -> Bool {
  claim terminates
  claim identical(self, Improviser { ..old self, trap: @trap, stay: @stay })
  claim if old @trap is some(before) {
    @trap is some(trap) and identical(trap, Trap { ..before, own_labels: trap.own_labels })
  } else {
    @trap is none
  }

  claim @has_no_older_stay_than(old self)
  claim if guide is none { not result }

  if not @is_tired_of_trap() { return false }
  label = guide else return false
  edit trap = @trap else return false
  if trap.own_labels.has(label) { return true }
  if not trap.owns(label, @labels, @bans) { return false }
  trap.own_labels.push(label)
  if edit @stay is some(stay) { stay.hold(label, @ruts.step_count, @items.size) }
  true
}

// Says whether a label is in the trap, and on nothing else that's unbanned but the `min_context`
// items that lead into it. As with a closed loop, a break to those would only start it again.
fn Trap.owns<Label: Equal + Copy + Owned>(
  self,
  label: Label,
  labels: [Label?],
  bans: Bans,
) -> Bool {
  var is_inside = false, lead_in_start = labels.size
  for position, other in reverse labels {
    if @positions.has(position) {
      lead_in_start = position - @min_context
      if other == label { is_inside = true }
    } else if other == label and position < lead_in_start and not bans.has(position) {
      return false
    }
  }

  is_inside
}
