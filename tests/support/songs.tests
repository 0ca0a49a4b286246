// Builds songs that end in a loop or a trap, plays them, and says what a listener would notice.
import improvise { Improviser, Step }
import random

// Each item is its own key.
pub type Player = Improviser<Int, Int>

pub fn teach(edit player: Player, keys: [Int], label: Text? = none) {
  for key in keys { player.learn(key, key, label) }
}

// Its keys come nowhere else.
pub fn verse(size: Size) -> List<Int> { List.filled_by(size, at => -1 - at) }

// After the usual verse, this makes a trap of the positions from 202 to 319.
pub fn chorus() -> List<Int> { List.filled_by(120, at => at % 40) }

pub fn song(ending: [Int], verse_size: Size = 200) -> Player {
  var player = Player.new()
  teach(edit player, verse(verse_size), "verse")
  teach(edit player, ending, "chorus")
  player
}

// Plays a single step, or a plan of one step.
pub fn play_one(
  edit player: Player,
  number: u64,
  guide: Text? = none,
  is_planned: Bool = false,
) -> Step<Int> {
  if not is_planned {
    return player.next(number, guide) else panic("the player fell silent")
  }

  steps = player.plan(number, [guide]) else panic("there was no route")
  steps[0]
}

pub fn play(edit player: Player, count: Size, seed: Int, guide: Text? = none) -> List<Step<Int>> {
  var rng = random.new(u64(seed))
  List.filled_by(count, _ => play_one(edit player, rng.next(), guide))
}

// Each plan has 16 steps.
pub fn play_plans(
  edit player: Player,
  count: Size,
  seed: Int,
  guide: Text? = none,
) -> List<Step<Int>> {
  var rng = random.new(u64(seed)), steps = List<Step<Int>>()
  for _ in 0..count {
    steps += player.plan(rng.next(), List.filled(16, guide)) else panic("there was no route")
  }

  steps
}

// Returns a player that has stayed in the chorus for far longer than its patience allows.
pub fn tired_of_chorus() -> Player {
  var player = song(chorus())
  expect player.plan(1, List<Text?>.filled(500, none)) is some(steps) and has_no_break(steps)
  player
}

// Returns the most steps in a row that are at the positions from `first` to `last`.
pub fn longest_stay(steps: [Step<Int>], first: Int, last: Int = Int.max_value()) -> Int {
  stays = steps.split_where(step => not (first <= step.position <= last))
  stays.map(stay => stay.size).max() else 0
}

pub fn has_no_break(steps: [Step<Int>]) -> Bool { steps.all(step => step.move != :break) }

pub fn breaks_to_below(steps: [Step<Int>], end: Int) -> Bool {
  steps.any(step => step.move == :break and step.position < end)
}
