// Follows the walk's stay in a trap, to say when it has to leave.
//
// 1. A stay begins when one of the routine looks finds a trap (`look_for_trap`).
// 2. It's used up after the trap's size plus twice the patience in steps (`is_stay_used_up`). The
//    walk then has to leave, unless its guide holds it (`should_leave_trap`).
// 3. Learning, a ban or an unban may change or open the trap, so it puts the stay in doubt
//    (`note_change`). A stay that's in doubt goes on counting, but causes no break.
// 4. Finding the trap again after each change would cost too much. So that waits for a routine
//    look, or else for the stay's deadline (`look_again_at_deadline`).
// 5. The stay ends when the walk is found to be out of the trap (`follow_stay`), or the trap is
//    gone at the deadline.
//
// Times here are counts of the steps that have been played.
part of improvise

// Checks that could come at every step are spaced out, to cost about this many positions a step.
const positions_per_step = 256

// All that the walk remembers of traps. Only this file changes it.
type TrapWatch<Label: Equal + Copy + Owned> {
  stay: Stay<Label>? = none,
  // When something was last banned. A ban can take what was played out of a trap, even before that
  // trap is found, so the positions played up to then may not show how long a stay has lasted.
  last_ban: Size? = none,
}

type Stay<Label: Equal + Copy + Owned> {
  // The trap as it was last found, and the preferences that make it one.
  trap: PositionSet,
  min_context: Size,
  patience: Positive,
  certainty: Certainty,
  // The most positions that the trap has had.
  largest_size: Size,
  // When the walk entered it, unless a ban may have hidden that by the time it was first found.
  entered_at: Size?,
  first_found_at: Size,
  last_found_at: Size,
  holds: List<Hold<Label>> = [],
}

type Certainty =
  // Nothing has changed since the trap was last found, and every step from this one on was in it.
  | sure_since(Size)
  | in_doubt
  // It's in doubt, and the walk has played something else. It has left, or the trap has grown.
  | strayed

// A guide that was found to hold the walk in the trap. Finding that out takes a pass over the
// source, so even after a change, single steps take it on trust for a while.
data Hold<Label: Equal + Copy + Owned> { label: Label, checked_at: Size, trusted_until: Int }

// When to leave.

// Brings the stay up to date before a single step.
fn Improviser.review_stay(edit self, guide: Label?) {
  spec start = old self
  claim terminates
  claim start.looks_and_becomes(self) and start.overlooks_no_trap(self)
  claim identical(self, start) or any position in 0..@items.size { @may_play(position) }
  claim if @stay_calls_for_break() { start.may_break_out_of(@known_trap()) }
  claim every trap: List<Size> {
    if start.must_break_out_of(trap) { @stay_calls_for_break() and @knows_trap(trap) }
  }

  // A guide can only put the break off.
  claim if guide is none or @stay_calls_for_break() {
    @stay_calls_for_break() == start.after_looking().stay_calls_for_break()
  }

  proof trap_can_be_played(self)
  @look_for_trap()
  if not @watch.trusts_hold_by(guide, @ruts.step_count) { @look_again_at_deadline() }
  @check_guide(guide)
  proof trap_can_be_played(self)
  proof stay_agrees_with_history(start, self)
}

// `check_guide` has to come first, or no guide is known to hold the walk.
fn Improviser.should_leave_trap(self, guide: Label?) -> Bool {
  @is_stay_used_up() and not @watch.is_held_by(guide)
}

// A closed loop is left within twice the patience, so waiting that long lets its rule go first.
fn Improviser.is_stay_used_up(self) -> Bool {
  stay = @watch.stay else return false
  :sure_since(since) = stay.certainty else return false
  now = @ruts.step_count
  size = stay.trap.list.size

  // This is `now - since >= size + 2 * patience`, which a huge patience would overflow.
  if (now - since - size) / 2 >= stay.patience { return true }

  // A ban may have cut that count short, by taking something that was played out of the trap.
  @watch.has_banned_since(since) and now - stay.first_found_at >= size and stay.is_at_deadline(now)
}

// Says whether the walk has to leave now, to be sure of doing so in 3 × (size + patience) steps.
// That's one step early, since after a restart, a rut's break may land in the trap again.
fn Stay.is_at_deadline(self, now: Size) -> Bool {
  // This is `length + 1 >= 3 * (size + patience)`, which a huge patience would overflow.
  (@longest_possible_length(now) + 1) / 3 - @largest_size >= @patience
}

// No trap goes unfound for more than twice the larger of its size and the patience.
fn Stay.longest_possible_length(self, now: Size) -> Int {
  unfound = 2 * min(max(@largest_size, @patience), @first_found_at)
  now - (@entered_at else max(@first_found_at - unfound, 0))
}

// Says whether a position is in the trap, if the walk is sure of one.
fn Improviser.is_in_trap(self, position: Size) -> Bool {
  @watch.stay is some(stay) and stay.certainty is :sure_since(_) and stay.trap.has(position)
}

// Guides that hold the walk.

// Once the stay is used up, finds out whether the guide holds the walk, and remembers it if so.
fn Improviser.check_guide(edit self, guide: Label?) {
  claim terminates
  claim (old self).differs_only_in_stay(self)
  claim if old @watch.stay is some(before) {
    @watch.stay is some(stay) and identical(stay, Stay { ..before, holds: stay.holds })
  } else {
    @watch.stay is none
  }

  label = guide else return
  if not @should_leave_trap(guide) { return }
  edit stay = @watch.stay else return
  if not stay.owns(label, @labels, @bans) { return }

  now = @ruts.step_count
  trusted_until = now + @items.size / positions_per_step
  stay.holds.retain(hold => hold.label != label)
  stay.holds.push(Hold { label, checked_at: now, trusted_until })
}

// Says whether a label is in the trap, and on nothing else that's unbanned but the `min_context`
// items that lead into it. As with a closed loop, a break to those would only start it again.
fn Stay.owns(self, label: Label, labels: [Label?], bans: Bans) -> Bool {
  var is_inside = false, lead_in_start = labels.size
  for position, other in reverse labels {
    if @trap.has(position) {
      lead_in_start = position - @min_context
      if other == label { is_inside = true }
    } else if other == label and position < lead_in_start and not bans.has(position) {
      return false
    }
  }

  is_inside
}

// A check from before the trap was last found may be out of date. A step follows every check, so
// the two can't have the same time unless the check came second.
fn TrapWatch.is_held_by(self, guide: Label?) -> Bool {
  claim if guide is none { not result }

  guide is not none
    and @stay is some(stay)
    and stay.holds.any(hold => hold.checked_at >= stay.last_found_at and guide == hold.label)
}

fn TrapWatch.trusts_hold_by(self, guide: Label?, now: Size) -> Bool {
  claim if guide is none { not result }

  guide is not none
    and @stay is some(stay)
    and stay.holds.any(hold => now < hold.trusted_until and guide == hold.label)
}

// Changes that put a stay in doubt.

fn TrapWatch.note_change(edit self) {
  if edit @stay is some(stay) and stay.certainty is :sure_since(_) { stay.certainty = :in_doubt }
}

fn TrapWatch.note_ban(edit self, now: Size) {
  @note_change()
  @last_ban = now
}

fn TrapWatch.is_sure(self) -> Bool { @stay is some(stay) and stay.certainty is :sure_since(_) }

fn TrapWatch.has_banned_since(self, time: Size) -> Bool { @last_ban is some(last) and last >= time }

fn Stay.is_for(self, preferences: Preferences) -> Bool {
  preferences.min_context == @min_context and preferences.patience == @patience
}

// Finding the trap.

// Comes before every step. A look costs more the larger the trap that it can find. So at every 64th
// step it's for a trap of up to 64 positions, at every 128th for one of up to 128, and so on for
// each power of two that's over the patience.
fn Improviser.look_for_trap(edit self) {
  claim terminates
  claim (old self).looks_and_becomes(self) and (old self).overlooks_no_trap(self)
  claim @watch.is_sure() or identical(@watch, (old @watch).in_doubt())

  // The caller sets the preferences directly, so this is the first chance to see a change.
  if @watch.stay is some(stay) and not stay.is_for(@preferences) { @watch.note_change() }
  patience = @preferences.patience else return
  if @watch.is_sure() { return }

  max_size = lowest_bit(@ruts.step_count)
  if max_size > patience { @find_trap_of_up_to(max_size, patience) }
}

fn lowest_bit(number: Size) -> Int { number & (-number) }

// Routine looks alone could leave the walk in doubt whenever it's free to leave, if a change always
// came first. So from the deadline on, it looks at once.
fn Improviser.look_again_at_deadline(edit self) {
  proved require not @watch.is_sure() or @has_noticed_trap()
  claim terminates
  claim (old self).looks_and_becomes(self)
  claim if (old @watch).is_sure() { identical(self, old self) }
  claim identical(self, old self) or any position in 0..@items.size { @may_play(position) }

  now = @ruts.step_count
  stay = @watch.stay else return
  if @watch.is_sure() or not stay.is_at_deadline(now) or not stay.is_for(@preferences) { return }

  // A call that plays nothing changes nothing.
  if not @can_play_any(Wish {}) { return }
  @find_trap_of_up_to(stay.largest_to_look_for(now), stay.patience)
  if not @watch.is_sure() { @watch.stay = none }
}

// A trap with more positions than the stay has had steps can be forgotten, since a routine look
// will find it afresh in time. The search may always go `positions_per_step` further, as any step
// can afford that, so that a young stay in a small trap keeps its count.
fn Stay.largest_to_look_for(self, now: Size) -> Int {
  @longest_possible_length(now) + positions_per_step
}

// If the walk is in a trap of up to this size, it becomes sure of it, in the same stay or a new
// one.
fn Improviser.find_trap_of_up_to(edit self, max_size: Int, patience: Positive) {
  proved require not @watch.is_sure() and @preferences.patience == patience
  claim terminates
  claim (old self).looks_and_becomes(self)
  claim if not @watch.is_sure() {
    identical(self, old self) and every trap: List<Size> {
      not (@is_trap(trap) and @has_stayed_in(trap, 1) and trap.size <= max_size)
    }
  }

  now = @ruts.step_count
  min_context = @preferences.min_context
  proof traps_lead_on(paths_in(@keys(), @bans, min_context), patience, max(@run.end - 1, 0))
  start = @position_to_search_from() else return
  trap = find_trap(@oracle, @bans, min_context, patience, start, max_size) else return
  since = @ruts.within_since(trap)
  if edit @watch.stay is some(stay) and stay.is_for(@preferences) and stay.overlaps(trap) {
    stay.go_on_in(trap, :sure_since(since), now)
    return
  }

  largest_size = trap.list.size
  @watch.stay = Stay {
    trap,
    min_context,
    patience,
    certainty: :sure_since(since),
    largest_size,
    entered_at: if @watch.has_banned_since(since) { none } else { some(since) },
    first_found_at: now,
    last_found_at: now,
  }
}

// A ban may have taken the last position out of the trap, and left the walk nowhere else to go.
fn Improviser.position_to_search_from(self) -> Size? {
  spec paths = paths_in(@keys(), @bans, @preferences.min_context)
  claim if result is some(start) {
    start < @items.size
      and @run.end > 0
      and (start == @run.end - 1 or paths.is_step(@run.end - 1, start))
  } else {
    @run.end == 0 or every next: Size { not paths.is_step(@run.end - 1, next) }
  }

  if @run.end == 0 { return none }
  if not @watch.has_banned_since(@ruts.step_count) { return @run.end - 1 }
  @oracle.places_like(@run.end, @preferences.min_context)
    .first_where(place => place < @items.size and not @is_banned(place))
}

// A trap that changes is still the same one if it keeps any of its positions.
fn Stay.overlaps(self, trap: PositionSet) -> Bool { trap.list.any(position => @trap.has(position)) }

fn Stay.go_on_in(edit self, take trap: PositionSet, certainty: Certainty, now: Size) {
  claim @first_found_at == old @first_found_at

  @largest_size = max(@largest_size, trap.list.size)
  @trap = trap
  @certainty = certainty
  @last_found_at = now
}

// Leaving the trap.

// Comes after every step, and ends the stay if that has left the trap.
fn TrapWatch.follow_stay<Label: Equal + Copy + Owned, K: Key + Copy + Owned>(
  edit self,
  position: Size,
  now: Size,
  oracle: Oracle<K>,
  bans: Bans,
  preferences: Preferences,
) {
  require position < oracle.keys.size
  claim terminates
  claim @last_ban == old @last_ban
  claim if @is_sure() { identical(self, old self) }
  claim @is_sure()
    == ((old self).is_sure()
      and old @stay is some(before)
      and before.is_for(preferences)
      and before.trap.has(position))

  edit stay = @stay else return
  goes_on = stay.is_for(preferences) and stay.follow_to(position, now, oracle, bans)
  if not goes_on { @stay = none }
}

// Takes in a step, and returns false if the walk is now known to be out of the trap.
fn Stay.follow_to<Label: Equal + Copy + Owned, K: Key + Copy + Owned>(
  edit self,
  position: Size,
  now: Size,
  oracle: Oracle<K>,
  bans: Bans,
) -> Bool {
  require position < oracle.keys.size

  if @certainty is :sure_since(_) { return @trap.has(position) }
  if not @trap.has(position) { @certainty = :strayed }
  can_afford_search = now - @last_found_at >= @largest_size / positions_per_step
  if @certainty is not :strayed or not can_afford_search { return true }

  max_size = @largest_to_look_for(now)
  trap = find_trap(oracle, bans, @min_context, @patience, position, max_size) else return false
  if not @overlaps(trap) { return false }
  @go_on_in(trap, :in_doubt, now)
  true
}

// The claims above, and the one on Improviser, are written in terms of these definitions.

// Any trap that the walk is sure of is a real one, and the walk has been in it for as long as it
// thinks.
spec fn TrapWatch.is_true_of<Label: Equal + Copy + Owned, K: Key + Copy + Owned>(
  self,
  keys: [K],
  bans: Bans,
  ruts: RutDetector,
  run: Run,
) -> Bool {
  if @stay is some(stay) and stay.certainty is :sure_since(since) {
    paths_in(keys, bans, stay.min_context).is_trap(stay.trap.list, stay.patience)
      and ruts.is_within_since(stay.trap.list, since)
      and run.end > 0
      and paths_in(keys, bans, stay.min_context).leads_into(run.end - 1, stay.trap.list)
  }
}

// This is empty unless the walk is sure of a trap.
spec fn Improviser.known_trap(self) -> [Size] {
  if @watch.stay is some(stay) and stay.certainty is :sure_since(_) { stay.trap.list } else { [] }
}

spec fn Improviser.knows_trap(self, trap: [Size]) -> Bool {
  every position: Size { trap.has(position) == @known_trap().has(position) }
}

// By the walk's own record, an unguided step would now break out of a trap. `must_break_out_of` and
// `may_break_out_of` bound this from each side, by what was really played.
spec fn Improviser.stay_calls_for_break(self) -> Bool {
  @is_stay_used_up() and @only_a_break_leaves(@known_trap())
}

spec fn Improviser.differs_only_in_stay(self, later: Improviser<Item, K, Label>) -> Bool {
  identical(later, Improviser { ..self, watch: later.watch })
    and later.watch.last_ban == @watch.last_ban
}

// A look only changes the stay. It never backdates one, or leaves the walk sure of a trap that was
// found with other preferences.
spec fn Improviser.looks_and_becomes(self, later: Improviser<Item, K, Label>) -> Bool {
  @differs_only_in_stay(later)
    and (not later.watch.is_sure() or later.has_noticed_trap())
    and if later.watch.stay is some(stay) {
      stay.first_found_at == @heard().size
        or (@watch.stay is some(earlier) and earlier.first_found_at == stay.first_found_at)
    }
}

// If the walk isn't sure of a trap after a routine look, it's in none that the look was for.
spec fn Improviser.overlooks_no_trap(self, later: Improviser<Item, K, Label>) -> Bool {
  later.watch.is_sure() or every trap: List<Size> {
    not (later.is_trap(trap) and later.has_stayed_in(trap, 1) and @notices_trap(trap.size))
  }
}

// The watch as a change leaves it. Any stay is kept, but it's in doubt.
spec fn TrapWatch.in_doubt(self) -> TrapWatch<Label> {
  if @stay is some(stay) and stay.certainty is :sure_since(_) {
    TrapWatch { ..self, stay: Stay { ..stay, certainty: :in_doubt } }
  } else {
    self
  }
}
