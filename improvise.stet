// Continues any sequence in its own style. An Improviser copies from what it has learned for a
// while, and then jumps to another place where the same keys have just gone by.
//
//     var player = Improviser<Text, Text>.new()
//     for word in "the cat saw the dog and the dog ran".words() { player.learn(word, word) }
//     step = player.next(rng.next()) else return
//
// This file has the public types and the basic calls. choices.stet chooses a single step,
// stays.stet says when to leave a trap, and rules.stet defines the terms that the claims use.

pub module

part choices, plans, quotes, rules, stays, proofs/plans, proofs/stays

import random
import ./bans { Bans }
import ./loops { find_loop }
import ./oracle { Oracle, have_same_context }
import ./position_set { PositionSet }
import ./routes { Chart, RouteCosts, Run, best_is_least, best_at_end }
import ./ruts { RutDetector }
import ./sliding_min { Cost, impossible }
import ./traps {
  find_trap, leads_into_one_trap, loop_covers_all_it_reaches, paths_in, trap_can_be_entered,
  trap_has_all_matches, trap_is_closed, traps_lead_on,
}

pub type Positive = Int where it >= 1
pub type Probability = F64 where 0.0 <= it <= 1.0

// What to do when no copy or ordinary jump leads to the guiding label. `:prefer` plays another
// label to avoid a break, and `:insist` makes the break.
pub type Guidance = prefer | insist

pub data Preferences {
  // How many keys have to match before the two ends of an ordinary jump.
  min_context: Size = 2,
  // The most items that are played in their source order, counting the one that a jump lands on.
  max_run: Positive = 16,
  // The chance of copying the next item when an ordinary jump would also do.
  continuity: Probability = 0.8,
  // Makes jumps and breaks favor what was learned lately. Of two places to land, one that's this
  // many items older is half as likely. With none, they're all equally likely.
  recency_half_life: Positive? = none,
  guidance: Guidance = :prefer,
  // The walk is in a rut after this many steps in a row that each replay a position that was heard
  // within as many steps, or after at most twice as many in a closed loop of up to this many keys.
  // It then goes elsewhere, by a break if need be. After a while, it also breaks out of any part
  // that no copy or jump leaves, if more items than this lie outside it. With none, it stays.
  patience: Positive? = 32,
}

// How the walk reached an item.
// - `:copy`: it's the next one in the source.
// - `:jump`: the `min_context` keys before it match those before the place that the walk left.
// - `:break`: they don't, so you may want to hide the seam with a pause or a fade.
pub type Move = copy | jump | break

// Positions count the items that were learned, from 0. `from` is the position that copying would
// have played.
pub data Step<Item: Copy + Owned, Label: Copy + Owned = Text> {
  item: Item,
  label: Label? = none,
  position: Size,
  from: Size,
  move: Move,
}

pub type Improviser<Item: Copy + Owned, K: Key + Copy + Owned, Label: Equal + Copy + Owned = Text> {
  // You can change these between any two steps.
  pub preferences: Preferences,
  pub readonly items: List<Item>,
  pub readonly labels: List<Label?>,
  oracle: Oracle<K>,
  bans: Bans,
  ruts: RutDetector,
  watch: TrapWatch<Label>,
  run: Run,
  is_new_phrase: Bool,
}
  claim @labels.size == @items.size and @oracle.keys.size == @items.size
  claim @run.length <= @run.end <= @items.size
  claim @run.end == if @ruts.heard.last() is some(last) { last + 1 } else { 0 }
  claim @watch.is_true_of(@oracle.keys, @bans, @ruts, @run)

pub fn Improviser.new(preferences: Preferences = Preferences {}) -> Improviser<Item, K, Label> {
  claim identical(result.preferences, preferences) and result.is_new_phrase
  claim result.items.is_empty() and result.run_length() == 0
  claim result.heard().is_empty() and result.repeats_in_a_row() == 0
  claim result.ruts.closed_loop.is_empty()
  claim every position: Size { not result.is_banned(position) }

  Improviser {
    preferences,
    items: [],
    labels: [],
    oracle: Oracle.new(),
    bans: Bans.new(),
    ruts: RutDetector.new(),
    watch: TrapWatch {},
    run: Run { end: 0, length: 0 },
    is_new_phrase: true,
  }
}

// Adds an item to the end of the source, at any time. Items with equal keys count as alike. A
// label, such as a chord or a mood, lets you ask `next` for items of that kind.
pub fn Improviser.learn(edit self, take item: Item, take key: K, take label: Label? = none) {
  claim terminates
  claim identical(@items, old @items + [old item])
  claim identical(@keys(), (old self).keys() + [old key])
  claim identical(@labels, old @labels + [old label])
  claim identical(self, Improviser {
    ..old self,
    items: @items,
    labels: @labels,
    oracle: @oracle,
    ruts: @ruts,
    watch: (old @watch).in_doubt(),
  })

  claim @heard() == (old self).heard() and @repeats_in_a_row() == (old self).repeats_in_a_row()
  claim @ruts.closed_loop.is_or_extends(old @ruts.closed_loop, @keys())

  @watch.note_change()
  @items.push(item)
  @labels.push(label)
  @oracle.push(key)
  @ruts.closed_loop.follow(@oracle)
}

// Bans the positions from `start` up to but not including `end`, even if they haven't been learned
// yet. Their keys still count as context for a jump that lands just after them.
pub fn Improviser.ban(edit self, start: Size, end: Size) {
  require start <= end
  claim if every position in start..end { (old self).is_banned(position) } {
    identical(self, old self)
  } else {
    identical(self, Improviser { ..old self, bans: @bans, watch: @watch })
      and identical(@watch, TrapWatch { ..(old @watch).in_doubt(), last_ban: @ruts.step_count })
  }

  claim every position: Size {
    @is_banned(position) == ((old self).is_banned(position) or start <= position < end)
  }

  if @bans.is_set(start, end, true) { return }
  @watch.note_ban(@ruts.step_count)
  @bans.set(start, end, true)
}

// Lets a range be played again, whichever bans covered it.
pub fn Improviser.unban(edit self, start: Size, end: Size) {
  require start <= end
  claim if every position in start..end { not (old self).is_banned(position) } {
    identical(self, old self)
  } else {
    identical(self, Improviser { ..old self, bans: @bans, watch: (old @watch).in_doubt() })
  }

  claim every position: Size {
    @is_banned(position) == ((old self).is_banned(position) and not (start <= position < end))
  }

  if @bans.is_set(start, end, false) { return }
  @watch.note_change()
  @bans.set(start, end, false)
}

pub fn Improviser.is_banned(self, position: Size) -> Bool { @bans.has(position) }

// Begins a new phrase. Like the first, it carries on from the end of the source.
pub fn Improviser.restart(edit self) {
  claim identical(self, Improviser { ..old self, is_new_phrase: true })
  claim @place() == @items.size

  @is_new_phrase = true
}

// Plays one item, or returns none if there's nothing that may be played. The same calls with the
// same numbers give the same steps. `guide` is the label that you'd like the item to have. If
// nothing that may be played has it, the walk goes on without.
pub fn Improviser.next(edit self, random_number: u64, guide: Label? = none) -> Step<Item, Label>? {
  spec start = old self
  claim terminates
  claim start.has_same_setup(self)
  claim if result is some(step) {
    start.may_play(step.position)
      and start.is_true_step(step, start.place())
      and start.has_stepped_to(step.position, self)
      and start.counts_toward_ruts(step.position, self)
      and start.heeds_guide(step.position, guide)
      and start.heeds_patience(step.position, guide)
      and start.is_no_needless_break(step, guide)
      and (guide is not none or start.leaves_trap_if_it_must(step))
  } else {
    identical(self, start) and every position in 0..@items.size { not @may_play(position) }
  }

  // Only the laws in proved.stet need these two.
  claim if result is not none { start.looks_on_schedule(self) }
  claim if result is some(step) {
    start.follows_unguided_look(step, guide, start.after_looking())
  }

  @review_stay(guide)
  proof there_is_one_trap(self)
  var rng = random.new(random_number)
  position = try @choose(guide, edit rng)
  @step_to(position)
}

// Plays a position, whether a single step, a plan or a quote chose it.
fn Improviser.step_to(edit self, position: Size) -> Step<Item, Label> {
  require position < @items.size

  from = @place()
  move = @move_to(position)

  proof trap_leads_on(self, position)
  @run = Run { end: position + 1, length: if position == @run.end { @run.length + 1 } else { 1 } }
  @is_new_phrase = false
  @ruts.record(position, @preferences.patience)
  @watch.follow_stay(position, @ruts.step_count, @oracle, @bans, @preferences)
  @look_for_loop()
  Step { item: @items[position], label: @labels[position], position, from, move }
}

// The position that copying would play next. A new phrase waits at the end of the source, however
// much more is learned.
fn Improviser.place(self) -> Size {
  if @is_new_phrase { @items.size } else { @run.end }
}

fn Improviser.move_to(self, position: Size) -> Move {
  require position < @items.size

  from = @place()
  if position == from { return :copy }
  if @oracle.contexts_match(from, position, @preferences.min_context) { :jump } else { :break }
}

// Looking can cost as much as a few jumps, so it's only done once in every `patience` steps.
fn Improviser.look_for_loop(edit self) {
  if @preferences.patience is some(steps) and @ruts.step_count % steps == 0 {
    @ruts.closed_loop = find_loop(@oracle, @bans, @place(), @preferences.min_context, steps)
  }
}
