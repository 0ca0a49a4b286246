// Judges the walk as a listener would, by how long a trap holds it.
import improvise { Improviser, Preferences, Step }
import random
import ./trap_model { all_traps }

type Player = Improviser<Int, Int>

fn teach(edit player: Player, keys: [Int], label: Text) {
  for key in keys { player.learn(key, key, label) }
}

fn chorus() -> List<Int> { List.filled_by(120, at => at % 40) }

// The verse's keys come nowhere else.
fn song(ending: [Int], verse_size: Size = 200) -> Player {
  var player = Player.new()
  teach(edit player, List.filled_by(verse_size, at => -1 - at), "verse")
  teach(edit player, ending, "chorus")
  player
}

fn play(edit player: Player, count: Size, seed: Int, guide: Text? = none) -> List<Step<Int>> {
  var rng = random.new(u64(seed))
  List.filled_by(count, _ => player.next(rng.next(), guide) else panic("the player fell silent"))
}

// Returns the most steps in a row that are at the positions from `first` to `last`.
fn longest_stay(steps: [Step<Int>], first: Int, last: Int) -> Int {
  stays = steps.split_where(step => not (first <= step.position <= last))
  stays.map(stay => stay.size).max() else 0
}

test "a long closing chorus is enjoyed for a while, and then left" {
  var player = song(chorus())
  steps = play(edit player, 20_000, each(0..5))
  expect steps[..118].all(step => step.position >= 202 and step.move != :break)
  expect longest_stay(steps, 202, 319) <= 450
}

test "an ending that offers a choice of key is left too" {
  var player = song("xxxy".repeat(20).bytes.map(letter => Int(letter)))
  expect longest_stay(play(edit player, 20_000, each(0..5)), 202, 279) <= 330
}

fn song_with_coda() -> Player {
  var player = song(chorus())
  teach(edit player, List.filled_by(50, at => 1000 + at), "coda")
  player
}

test "a ban closes a trap just as the end of the source does" {
  var player = song_with_coda()
  player.ban(320, 370)
  steps = play(edit player, 20_000, each(0..5))
  expect longest_stay(steps, 202, 319) <= 450
  expect steps.all(step => step.position < 320)
}

// A motif, several times over with a few slips. Its keys may or may not be in other sections too.
fn random_section(edit rng: random.Rng) -> List<Int> {
  lowest = 10 * rng.below(5)
  key_count = rng.between(1, 8)
  motif = List.filled_by(rng.between(1, 9), _ => lowest + rng.below(key_count))
  List.filled_by(rng.between(1, 24), at => if rng.chance(0.05) {
    lowest + rng.below(key_count)
  } else {
    motif[at % motif.size]
  })
}

fn random_preferences(edit rng: random.Rng) -> Preferences {
  Preferences {
    min_context: rng.between(1, 3),
    max_run: rng.between(1, 20),
    continuity: F64(rng.below(5)) / 4.0,
    recency_half_life: if rng.chance(0.5) { rng.between(1, 9) } else { none },
    patience: rng.between(1, 12),
  }
}

fn change_something(edit player: Player, edit rng: random.Rng) {
  start = rng.below(player.items.size)
  match rng.below(4) {
    0 => player.preferences = random_preferences(edit rng)
    1 => player.ban(start, start + rng.between(1, 9))
    2 => player.unban(start, start + rng.between(1, 30))
    else => teach(edit player, random_section(edit rng), "section")
  }
}

test "no trap holds the walk for more than 3 * (size + patience) steps" (seed: u64) {
  var rng = random.new(seed)
  var player = Player.new(random_preferences(edit rng))
  for _ in 0..rng.between(2, 3) { teach(edit player, random_section(edit rng), "section") }

  for _ in 0..4 {
    patience = player.preferences.patience else panic("only a limit is drawn")
    banned = Set.of(List.filled_by(player.items.size, at => at).filter(at => player.is_banned(at)))
    traps = all_traps(player.items, banned, player.preferences.min_context, patience)
    restart_chance = [0.0, 0.0, 0.1, 1.0][rng.below(4)]
    var stays = List.filled(traps.size, 0)
    for _ in 0..rng.between(1, 400) {
      if rng.chance(restart_chance) { player.restart() }
      step = player.next(rng.next()) else break
      for at, trap in traps {
        stays[at] = if trap.has(step.position) { stays[at] + 1 } else { 0 }
        expect stays[at] <= 3 * (trap.size + patience)
      }
    }

    change_something(edit player, edit rng)
  }
}
