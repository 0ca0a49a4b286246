// Judges the walk as a listener would, by how long it stays in a loop that nothing leads out of. It
// knows the loop from how it built the source, and nothing of how the package counts repeats.
import improvise { Guidance, Improviser, Positive, Preferences, Step }
import random
import ./support/songs { Player, has_no_break, longest_stay, play, play_one, song, teach }

// The verse and then a held note, with a label on the first `labeled` items of that.
fn song_with_onset(labeled: Size) -> Player {
  var player = song([])
  teach(edit player, List.filled(labeled, 0), "onset")
  teach(edit player, List.filled(8 - labeled, 0))
  player
}

// Worked cases.

test "a held note is left while it's still being fed in" {
  set_time_limit(120s)
  (period, is_planned) = each((1, false), (8, false), (32, false), (1, true))
  var player = song(List.filled(8, 0), verse_size: 8), rng = random.new(1)
  steps = List.filled_by(10_000, at => {
    if at % period == 0 { player.learn(0, 0) }
    play_one(edit player, rng.next(), is_planned: is_planned)
  })

  expect longest_stay(steps, 10) <= 64
}

test "a riff is left while it's still being fed in" {
  var player = song(List.filled_by(12, at => at % 4)), rng = random.new(1)
  steps = List.filled_by(10_000, at => {
    player.learn(at % 4, at % 4)
    play_one(edit player, rng.next())
  })

  expect longest_stay(steps, 202) <= 64
}

test "a preferred label that only leads into a held note doesn't hold the walk there" {
  var player = song_with_onset(1)
  steps = play(edit player, 20_000, 1, guide: "onset")
  expect longest_stay(steps, 202) <= 64 and steps.any(step => step.position < 200)
}

test "a held note is left as if unguided when the preferred label only leads in" (number: u64) {
  var player = song_with_onset(1)
  for _ in 0..64 { _ = player.quote(205, 206) }
  var unguided = copy player
  step = player.next(number, "onset")
  expect step == unguided.next(number) and step is some(exit) and exit.position < 200
}

test "a label holds the walk in a held note if it's insisted on, or is on the whole note" {
  var insisting = song_with_onset(1), preferring = song_with_onset(8)
  insisting.preferences.guidance = :insist
  expect play(edit insisting, 20_000, 1, guide: "onset").all(step => step.position == 200)
  expect has_no_break(play(edit preferring, 20_000, 1, guide: "onset"))
}

test "a plan's other guides don't free it from a closed loop that isn't a trap" (seed: u64) {
  var player = song(List.filled(8, 0), verse_size: 8), rng = random.new(seed)
  guides = [some(Text("chorus"))] + List<Text?>.filled(15, "verse")
  for _ in 0..100 {
    steps = player.plan(rng.next(), guides) else panic("there was no route")
    expect steps.size == 16 and steps.all(step => step.position >= 10 and step.move != :break)
  }
}

// Drawn sessions.

data Session { player: Improviser<Text, Int>, patience: Positive, loop_keys: List<Int> }

// A tune, and then a closed loop that fits in the patience.
fn draw_session(edit rng: random.Rng) -> Session {
  patience = rng.between(1, 32)
  min_context = rng.between(1, 4)
  var player = Improviser<Text, Int>.new(Preferences {
    min_context,
    max_run: rng.between(1, 40),
    continuity: F64(rng.below(5)) / 4.0,
    recency_half_life: if rng.chance(0.5) { rng.between(1, 50) } else { none },
    patience,
  })

  for key in 0..rng.between(1, 30) { player.learn("tune", -1 - key, "tune {rng.below(2)}") }

  // The loop comes at least twice after its lead-in, and may stop partway round. Its notes
  // may be held, but never for so long that the context can't tell which comes next.
  held_for = rng.between(1, min(min_context, patience))
  note_count = rng.between(1, patience / held_for)
  loop_keys = List.filled_by(note_count * held_for, at => at / held_for)
  for at in 0..min_context + 2 * loop_keys.size + rng.below(200) {
    item = if at < min_context { "lead-in" } else { "loop" }
    player.learn(item, loop_keys[at % loop_keys.size], "{item} {rng.below(2)}")
  }

  Session { player, patience, loop_keys }
}

test "a loop that fits in its patience never holds the walk for long" (seed: u64) {
  var rng = random.new(seed), session = draw_session(edit rng)
  edit player = session.player

  // A ban closes a loop just as the end of the source does.
  player.ban(player.items.size, 1 << 56)
  for _ in 0..rng.below(3) { player.learn("banned", 1000) }

  var steps_in_loop = 0
  for _ in 0..600 {
    step = player.next(rng.next()) else panic("the player fell silent")
    if step.item == "loop" { steps_in_loop += 1 }
    if step.item == "tune" { steps_in_loop = 0 }
    expect steps_in_loop <= 2 * session.patience
  }
}

test "a closed loop is left in time while more of it is learned, banned and unbanned" (seed: u64) {
  var rng = random.new(seed), session = draw_session(edit rng)
  edit player = session.player
  start = player.items.find("lead-in") else panic("a loop has a lead-in")

  // The first time round is never banned, so the loop stays closed.
  spare = start + player.preferences.min_context + session.loop_keys.size
  if rng.chance(0.5) { player.ban(spare, 1 << 56) }
  chances = List.filled_by(4, _ => [0.0, 0.1, 1.0][rng.below(3)])

  var steps_in_loop = 0
  for _ in 0..600 {
    if rng.chance(chances[0]) {
      player.learn("loop", session.loop_keys[(player.items.size - start) % session.loop_keys.size])
    }

    at = rng.between(spare, player.items.size)
    if rng.chance(chances[1]) { player.ban(at, at + rng.below(9)) }
    if rng.chance(chances[2]) { player.unban(at, at + rng.below(9)) }
    step = if rng.chance(chances[3]) {
      player.plan(rng.next(), [none]).map(steps => steps[0])
    } else {
      player.next(rng.next())
    }

    // With one round left, the run limit forces breaks, and one that lands on the lead-in is out.
    expect step is not none
    steps_in_loop = if step?.item == "loop" { steps_in_loop + 1 } else { 0 }
    expect steps_in_loop <= 2 * session.patience
  }
}

test "a closed loop is left in time under a preferred label that's nowhere in it" (seed: u64) {
  var rng = random.new(seed), session = draw_session(edit rng)
  edit player = session.player
  guide = rng.choice(["lead-in 0", "lead-in 1", "tune 0", "unknown"])
  is_planned = rng.chance(0.3)

  // A break that the run limit forces may land on the label, and lead straight back in.
  var steps_in_loop = 0
  for _ in 0..300 {
    step = if is_planned {
      player.plan(rng.next(), [guide]).map(steps => steps[0])
    } else {
      player.next(rng.next(), guide)
    }

    expect step is not none
    steps_in_loop = if step?.item == "loop" { steps_in_loop + 1 } else { 0 }
    expect steps_in_loop <= 2 * session.patience
  }
}
