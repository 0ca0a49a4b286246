// A model of what has been learned, banned and played, in the terms of README.md and NOTES.md. It
// searches plain lists, and shares no code with the package.
import improvise { Preferences }
import ./trap_model { all_traps, is_seamless }

pub data WalkModel {
  preferences: Preferences,
  items: List<Text> = [],
  keys: List<Int> = [],
  labels: List<Int?> = [],
  banned: Set<Int> = Set(),
  heard: List<Int> = [],
  has_restarted: Bool = false,
  // For each step, whether it was a repeat, by the patience of the time.
  repeats: List<Bool> = [],
  // Each key of the closed loop that was last found, after its context, and where the source has
  // it.
  loop_passages: Set<List<Int>> = Set(),
  closed_loop: Set<Int> = Set(),
  // For each position, how many steps had been played when a change last found it in a trap.
  trapped_until: Map<Int, Int> = Map(),
  last_ban: Int = 0,
}

// What happens.

pub fn WalkModel.learn(edit self, item: Text, key: Int, label: Int?) {
  @note_traps()
  @items.push(item)
  @keys.push(key)
  @labels.push(label)
  @closed_loop = @positions_of(@loop_passages)
}

pub fn WalkModel.ban(edit self, start: Int, end: Int) {
  @note_traps()
  @last_ban = @heard.size
  for position in start..end { @banned.add(position) }
}

pub fn WalkModel.unban(edit self, start: Int, end: Int) {
  @note_traps()
  @banned.retain(position => position < start or position >= end)
}

pub fn WalkModel.play(edit self, position: Int) {
  @repeats.push(@heard_lately().has(position))
  @heard.push(position)
  @has_restarted = false
  if @preferences.patience is some(steps) and @heard.size % steps == 0 {
    @loop_passages = @find_loop(@preferences.min_context, steps)
    @closed_loop = @positions_of(@loop_passages)
  }
}

// Where the walk can go.

pub fn WalkModel.place(self) -> Int {
  if @heard.last() is some(position) and not @has_restarted { position + 1 } else { @keys.size }
}

pub fn WalkModel.run_length_with(self, position: Int) -> Int {
  var length = 1
  while @heard.get(@heard.size - length) == position - length { length += 1 }
  length
}

fn WalkModel.unbanned(self) -> List<Int> {
  List.filled_by(@keys.size, at => at).filter(at => not @banned.has(at))
}

pub fn WalkModel.allowed(self) -> List<Int> {
  @unbanned().filter(position => @run_length_with(position) <= @preferences.max_run)
}

pub fn WalkModel.seamless(self) -> List<Int> {
  @allowed().filter(position => is_seamless(@keys, @place(), position, @preferences.min_context))
}

// Says whether the positions could be played one after another.
pub fn WalkModel.allows_passage(self, start: Int, end: Int) -> Bool {
  var tried = copy self
  for position in start..end {
    if not tried.allowed().has(position) { return false }
    tried.heard.push(position)
  }

  true
}

pub fn WalkModel.with_label(self, positions: [Int], guide: Int?) -> List<Int> {
  positions.filter(position => guide is not none and @labels[position] == guide)
}

// Ruts and closed loops.

pub fn WalkModel.is_in_rut(self) -> Bool {
  steps = @preferences.patience else return false
  @repeats.last_items(steps).count(is_repeat => is_repeat) == steps
}

// Returns the positions that would count as repeats.
pub fn WalkModel.heard_lately(self) -> Set<Int> {
  patience = @preferences.patience else return Set()
  Set.of(@heard.last_items(patience)).union(@closed_loop)
}

pub fn WalkModel.ways_out_of_rut(self) -> List<Int> {
  if not @is_in_rut() { return [] }
  heard_lately = @heard_lately()
  @allowed().filter(position => not heard_lately.has(position))
}

pub fn WalkModel.only_leads_into_loop(self, position: Int) -> Bool {
  @closed_loop.has(position)
    and not @loop_passages.any(passage => @keys[..position + 1].last_items(passage.size) == passage)
}

// Follows the keys from the walk's place, to see if they have to come round to it again. If so, it
// returns each of them after its context.
fn WalkModel.find_loop(self, length: Int, patience: Int) -> Set<List<Int>> {
  if @place() < length { return Set() }
  unbanned = @unbanned()
  var passage = copy @keys[@place() - length..@place()], found = Set<List<Int>>()
  for _ in 0..patience {
    choices =
      unbanned.filter(at => at >= length and @keys[at - length..at] == passage.last_items(length))
    if Set.of(choices.map(at => @keys[at])).size != 1 { break }
    passage.push(@keys[choices[0]])
    found.add(copy passage.last_items(length + 1))
    if passage.last_items(length) == passage[..length] {
      return if @positions_of(found).has_all(Set.of(unbanned)) { Set() } else { found }
    }
  }

  Set()
}

fn WalkModel.positions_of(self, passages: Set<List<Int>>) -> Set<Int> {
  var positions = Set<Int>()
  for passage in passages {
    for start in 0..@keys.size - passage.size + 1 {
      if @keys[start..start + passage.size] == passage {
        positions.extend(List.filled_by(passage.size, ahead => start + ahead))
      }
    }
  }

  positions
}

// Traps.

fn WalkModel.traps(self) -> List<Set<Int>> {
  patience = @preferences.patience else return []
  all_traps(@keys, @banned, @preferences.min_context, patience)
}

// Comes before each change to the source or the bans.
fn WalkModel.note_traps(edit self) {
  if @heard.is_empty() { return }
  for trap in @traps() {
    for position in trap { @trapped_until[position] = @heard.size }
  }
}

// Counts the last steps that are in the trap, or were in one and came before a ban.
fn WalkModel.steps_in(self, trap: Set<Int>) -> Int {
  for step, position in reverse @heard {
    was_trapped = step < @last_ban and @trapped_until.get(position) is some(until) and step < until
    if not trap.has(position) and not was_trapped { return @heard.size - 1 - step }
  }

  @heard.size
}

// Returns the trap that the walk is in, if it has just played its size in steps there.
pub fn WalkModel.enjoyed_trap(self) -> Set<Int>? {
  last = try @heard.last()
  @traps().first_where(trap => {
    trap.any(position => is_seamless(@keys, last + 1, position, @preferences.min_context))
      and @steps_in(trap) >= trap.size
  })
}

// Returns that trap once the walk has also played twice its patience there. If a ban has taken any
// of those steps out of the trap, it needn't wait for that.
pub fn WalkModel.outstayed_trap(self) -> Set<Int>? {
  trap = try @enjoyed_trap()
  patience = @preferences.patience else panic("a trap needs a patience")
  steps = @steps_in(trap)
  is_cut_short = @heard.last_items(steps).any(position => not trap.has(position))
  if steps >= trap.size + 2 * patience or is_cut_short { trap } else { none }
}

pub fn WalkModel.is_only_outside(self, trap: Set<Int>, guide: Int?) -> Bool {
  labeled = @with_label(@unbanned(), guide)
  not labeled.is_empty() and not labeled.any(position => trap.has(position))
}
