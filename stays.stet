// Remembers the walk's stay in a trap. Learning, a ban or an unban may change or open the trap, and
// finding it again after each one would cost too much. So a Stay says when that can't wait.
import ./position_set { PositionSet }

// Checks that could come at every step are spaced out, to cost about this many positions a step.
const positions_per_step = 256

pub type Stay<Label: Equal + Copy + Owned> {
  // The preferences that make it a trap.
  pub readonly min_context: Size,
  pub readonly patience: Int where it >= 1,
  // The step when the trap was first found.
  pub readonly noticed_at: Size,
  // The step when the walk entered it, unless a ban may have hidden that by then.
  since: Size?,
  // The most positions that it has had.
  size: Size,
  // The trap as it was last found, when that was, and whether the walk has played anything else.
  positions: PositionSet,
  found_at: Size,
  has_strayed: Bool = false,
  holds: List<Hold<Label>> = [],
}

// A guide that was found to hold the walk, and the step until which that isn't checked again.
data Hold<Label: Equal + Copy + Owned> { label: Label, until: Int }

pub fn Stay.new(
  take positions: PositionSet,
  min_context: Size,
  patience: Int,
  since: Size?,
  step: Size,
) -> Stay<Label> {
  require patience >= 1
  claim result.noticed_at == step

  size = positions.list.size
  Stay { min_context, patience, noticed_at: step, since, size, positions, found_at: step }
}

pub fn Stay.is_for(self, min_context: Size, patience: Int?) -> Bool {
  min_context == @min_context and patience == @patience
}

// Carries on in a trap that has just been found, or returns false if that's another one.
pub fn Stay.go_on_in(edit self, positions: PositionSet, step: Size) -> Bool {
  claim @noticed_at == old @noticed_at

  if not positions.list.any(position => @positions.has(position)) { return false }
  @positions = positions
  @found_at = step
  @has_strayed = false
  @size = max(@size, positions.list.size)
  true
}

// Counts a step, and says whether to check now if the walk has left the trap or that has grown.
pub fn Stay.record(edit self, position: Size, step: Size) -> Bool {
  if not @positions.has(position) { @has_strayed = true }
  @has_strayed and step - @found_at >= @size / positions_per_step
}

// Says whether the walk has to leave now, to be sure of doing so in 3 × (size + patience) steps.
// That's one step early, since after a restart, a rut's break may land in the trap again.
pub fn Stay.is_due(self, step: Size) -> Bool {
  (@longest_so_far(step) + 1) / 3 - @size >= @patience
}

// A trap that has grown larger than this will be noticed afresh before it has to be left.
pub fn Stay.largest_to_look_for(self, step: Size) -> Int {
  @longest_so_far(step) + positions_per_step
}

// No trap goes unnoticed for more than twice the larger of its size and the patience.
fn Stay.longest_so_far(self, step: Size) -> Int {
  unnoticed = 2 * min(max(@size, @patience), @noticed_at)
  step - (@since else max(@noticed_at - unnoticed, 0))
}

// Records that a guide holds the walk, which took a pass over the source to find out.
pub fn Stay.hold(edit self, take label: Label, step: Size, source_size: Size) {
  claim @noticed_at == old @noticed_at

  @holds.retain(hold => hold.label != label)
  @holds.push(Hold { label, until: step + source_size / positions_per_step })
}

pub fn Stay.was_just_held_by(self, guide: Label?, step: Size) -> Bool {
  @holds.any(hold => guide == hold.label and step < hold.until)
}
