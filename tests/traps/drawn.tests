// Draws songs and sessions at random, and holds them to the rules on traps. A model finds the
// traps.
import improvise { Preferences }
import random
import ../support/songs { Player, play, teach, verse }
import ../support/trap_model { StayModel, all_traps, is_seamless }

fn random_preferences(edit rng: random.Rng) -> Preferences {
  Preferences {
    min_context: rng.between(1, 3),
    max_run: rng.between(1, 20),
    continuity: F64(rng.below(5)) / 4.0,
    recency_half_life: if rng.chance(0.5) { rng.between(1, 9) } else { none },
    patience: rng.between(1, 12),
  }
}

fn traps_of(player: Player) -> List<Set<Int>> {
  patience = player.preferences.patience else panic("only a limit is drawn")
  banned = Set.of(List.filled_by(player.items.size, at => at).filter(at => player.is_banned(at)))
  all_traps(player.items, banned, player.preferences.min_context, patience)
}

// While nothing changes.

// A motif, several times over with a few slips. Its keys may or may not be in other sections too.
fn random_section(edit rng: random.Rng) -> List<Int> {
  lowest = 10 * rng.below(5)
  key_count = rng.between(1, 8)
  motif = List.filled_by(rng.between(1, 9), _ => lowest + rng.below(key_count))
  List.filled_by(rng.between(1, 24), at => if rng.chance(0.05) {
    lowest + rng.below(key_count)
  } else {
    motif[at % motif.size]
  })
}

fn change_something(edit player: Player, edit rng: random.Rng) {
  start = rng.below(player.items.size)
  match rng.below(4) {
    0 => player.preferences = random_preferences(edit rng)
    1 => player.ban(start, start + rng.between(1, 9))
    2 => player.unban(start, start + rng.between(1, 30))
    else => teach(edit player, random_section(edit rng), "section")
  }
}

test "no trap holds the walk for more than 3 * (size + patience) steps" (seed: u64) {
  var rng = random.new(seed)
  var player = Player.new(random_preferences(edit rng))
  for _ in 0..rng.between(2, 3) { teach(edit player, random_section(edit rng), "section") }

  for _ in 0..4 {
    patience = player.preferences.patience else panic("only a limit is drawn")
    traps = traps_of(player)
    restart_chance = [0.0, 0.0, 0.1, 1.0][rng.below(4)]
    var stays = List.filled(traps.size, 0)
    for _ in 0..rng.between(1, 400) {
      if rng.chance(restart_chance) { player.restart() }
      step = player.next(rng.next()) else break
      for at, trap in traps {
        stays[at] = if trap.has(step.position) { stays[at] + 1 } else { 0 }
        expect stays[at] <= 3 * (trap.size + patience)
      }
    }

    change_something(edit player, edit rng)
  }
}

// Amid small changes.

// The changes are small, so that a trap often outlives them. Most are in or near the trap: they
// ban what was just played, lift an earlier ban, or learn an earlier key again.
fn change_a_little(edit player: Player, last: Size, edit rng: random.Rng) {
  size = player.items.size
  anywhere = rng.below(size)
  match rng.below(8) {
    0 => player.ban(last, last + 1)
    1 => player.ban(anywhere, anywhere + rng.below(3))
    2 if size < 45 => teach(edit player, [player.items[rng.between(size - 8, size - 1)]], "chorus")
    3 => player.unban(anywhere, anywhere + rng.below(9))
    4 => player.unban(0, size)
    else => {
      player.unban(0, size)
      at = if rng.chance(0.5) { last } else { anywhere }
      player.ban(at, at + 1)
    }
  }
}

// Returns how many calls had to leave a trap. Each turn of the host is the same but for its
// changes, since a steady beat is what can keep missing the walk's own.
fn run_restless_session(seed: u64) -> Int {
  var rng = random.new(seed), stay = StayModel {}, last: Size = 0, exits = 0
  var player = Player.new(Preferences { ..random_preferences(edit rng), min_context: 1 })
  patience = player.preferences.patience else panic("only a limit is drawn")
  teach(edit player, verse(patience + rng.between(1, 4)), "verse")
  key_count = rng.between(2, 5)
  teach(edit player, List.filled_by(rng.between(8, 20), _ => rng.below(key_count)), "chorus")

  change_chance = [0.1, 0.5, 1.0][rng.below(3)]
  restart_chance = [0.0, 0.0, 0.3][rng.below(3)]
  plan_size = [0, 0, 1, 4, 8][rng.below(5)]
  held_turns = [0, 0, 3, 99][rng.below(4)]
  var traps = traps_of(player)
  for turn in 0..200 {
    if rng.chance(change_chance) {
      change_a_little(edit player, last, edit rng)
      traps = traps_of(player)
    }

    // The walk is still in a trap if it can only go on in one.
    onward = List.filled_by(player.items.size, at => at).first_where(at => {
      not player.is_banned(at) and is_seamless(player.items, last + 1, at, 1)
    })

    trap = traps.first_where(trap => onward is some(at) and trap.has(at)) else Set()
    if not trap.has_any(stay.trap) { stay = StayModel {} }

    if rng.chance(restart_chance) { player.restart() }
    guide: Text? = if turn % (held_turns + 1) < held_turns { "chorus" } else { none }
    steps = if plan_size == 0 or turn == 0 {
      play(edit player, 1, rng.below(1 << 32), guide)
    } else {
      player.plan(rng.next(), List.filled(plan_size, guide)) else panic("there was no route")
    }

    if guide is none and stay.steps >= 3 * (max(stay.size, trap.size) + patience) {
      expect not trap.has(steps[0].position)
      exits += 1
    }

    for step in steps {
      stay.record(traps, step.position)
      last = step.position
    }
  }

  exits
}

test "learning, bans and unbans never extend the bound on a trap" (seed: u64) {
  _ = run_restless_session(seed)
}

test "restless sessions reach the bound on a trap, and are judged there" {
  expect List.filled_by(60, seed => run_restless_session(u64(seed))).sum() >= 10
}

// Under a plan's guides.

fn positions_labeled(player: Player, guide: Text?) -> List<Int> {
  List
    .filled_by(player.items.size, at => at)
    .filter(at => guide is not none and player.labels[at] == guide and not player.is_banned(at))
}

// A label may be inside the trap, outside it, in both, or only on what's banned.
test "a plan leaves a trap if any guide asks for what's only outside it" (seed: u64) {
  var rng = random.new(seed), player = Player.new(Preferences { patience: rng.between(2, 8) })
  for at in 0..12 { player.learn(-1 - at, -1 - at, "{at / 4}") }
  for at in 0..32 { player.learn(at % 10, at % 10, "{rng.between(2, 4)}") }
  player.ban(0, rng.below(5))
  trap = traps_of(player).first() else panic("the ending is a trap")

  // This ends in the trap, and long past its bound.
  player.preferences.max_run = 30
  for _ in 0..5 {
    _ = player.quote(14, 44) else panic("the trap may be played")
  }

  for _ in 0..10 {
    guides = List.filled_by(rng.between(1, 5), _ => if rng.chance(0.8) {
      some("{rng.below(6)}")
    } else {
      none
    })

    is_called_out = guides.any(guide => {
      labeled = positions_labeled(player, guide)
      not labeled.is_empty() and labeled.all(at => not trap.has(at))
    })

    var tried = copy player, stepping = copy player
    steps = tried.plan(rng.next(), guides) else panic("there was no route")
    single = play(edit stepping, 1, 1, guides[0])[0]
    expect trap.has(steps[0].position) == (trap.has(single.position) and not is_called_out)
  }
}
