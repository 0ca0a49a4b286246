// Judges the walk as a listener would, by how long a trap holds it.
import improvise { Improviser, Preferences, Step }
import random

type Player = Improviser<Int, Int>

fn teach(edit player: Player, keys: [Int], label: Text) {
  for key in keys { player.learn(key, key, label) }
}

fn chorus() -> List<Int> { List.filled_by(120, at => at % 40) }

// The verse's keys come nowhere else.
fn song(ending: [Int], verse_size: Size = 200) -> Player {
  var player = Player.new()
  teach(edit player, List.filled_by(verse_size, at => -1 - at), "verse")
  teach(edit player, ending, "chorus")
  player
}

fn play(edit player: Player, count: Size, seed: Int, guide: Text? = none) -> List<Step<Int>> {
  var rng = random.new(u64(seed))
  List.filled_by(count, _ => player.next(rng.next(), guide) else panic("the player fell silent"))
}

// Returns the most steps in a row that are at the positions from `first` to `last`.
fn longest_stay(steps: [Step<Int>], first: Int, last: Int) -> Int {
  stays = steps.split_where(step => not (first <= step.position <= last))
  stays.map(stay => stay.size).max() else 0
}

test "a long closing chorus is enjoyed for a while, and then left" {
  var player = song(chorus())
  steps = play(edit player, 20_000, each(0..5))
  expect steps[..118].all(step => step.position >= 202 and step.move != :break)
  expect longest_stay(steps, 202, 319) <= 450
}

test "an ending that offers a choice of key is left too" {
  var player = song("xxxy".repeat(20).bytes.map(letter => Int(letter)))
  expect longest_stay(play(edit player, 20_000, each(0..5)), 202, 279) <= 330
}

fn song_with_coda() -> Player {
  var player = song(chorus())
  teach(edit player, List.filled_by(50, at => 1000 + at), "coda")
  player
}

test "a ban closes a trap just as the end of the source does" {
  var player = song_with_coda()
  player.ban(320, 370)
  steps = play(edit player, 20_000, each(0..5))
  expect longest_stay(steps, 202, 319) <= 450
  expect steps.all(step => step.position < 320)
}
