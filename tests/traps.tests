// Judges the walk as a listener would, by how long a trap holds it.
import improvise { Guidance, Preferences, Step }
import random
import ./support/songs {
  Player, breaks_to_below, chorus, has_no_break, longest_stay, play, play_plans, song, teach,
  tired_of_chorus, verse,
}
import ./support/trap_model { StayModel, all_traps, is_seamless }

test "a long closing chorus is enjoyed for a while, and then left" {
  var player = song(chorus())
  steps = play(edit player, 20_000, each(0..5))
  expect steps[..118].all(step => step.position >= 202 and step.move != :break)
  expect longest_stay(steps, 202, 319) <= 450
}

test "an ending that offers a choice of key is left too" {
  var player = song("xxxy".repeat(20).bytes.map(letter => Int(letter)))
  expect longest_stay(play(edit player, 20_000, each(0..5)), 202, 279) <= 330
}

fn song_with_coda() -> Player {
  var player = song(chorus())
  teach(edit player, List.filled_by(50, at => 1000 + at), "coda")
  player
}

test "a ban closes a trap just as the end of the source does" {
  var player = song_with_coda()
  player.ban(320, 370)
  steps = play(edit player, 20_000, each(0..5))
  expect longest_stay(steps, 202, 319) <= 450
  expect steps.all(step => step.position < 320)
}

// The numbers were recorded before the package knew of traps.
test "a source with no trap plays the steps that it always has" {
  var player = song_with_coda()
  steps = play(edit player, 20_000, 1)
  expect (steps.sum(step => Int(step.position)), steps.count(step => step.move == :break))
    == (4_879_466, 402)
}

test "a piece is only interrupted if more than its patience lies outside" {
  seed = each(0..5)
  var with_count_in = song(chorus(), verse_size: 30), with_verse = song(chorus(), verse_size: 31)
  expect has_no_break(play(edit with_count_in, 20_000, seed))
  expect breaks_to_below(play(edit with_verse, 451, seed), 33)
}

test "with no limit to its patience, it stays in a trap" {
  var player = song(chorus())
  player.preferences.patience = none
  expect has_no_break(play(edit player, 20_000, each(0..5)))
}

// Positions 200 and 201 have the label too, but they only lead back into the trap.
test "a guide to the trap's own label holds the walk there, until it's dropped" {
  var player = song(chorus())
  player.preferences.guidance = each(Guidance.all)
  expect has_no_break(play(edit player, 20_000, each(0..3), guide: "chorus"))
  expect breaks_to_below(play(edit player, 1, 0), 202)
}

test "a preferred label outside a trap is reached by the break that leaves it" {
  var player = song(chorus())
  steps = play(edit player, 451, each(0..20), guide: "verse")
  expect has_no_break(steps[..118]) and breaks_to_below(steps, 200)
}

test "a label that's both in and out of a trap only holds the walk while the rest is banned" {
  var player = Player.new()
  teach(edit player, [1000], "chorus")
  teach(edit player, verse(199), "verse")
  teach(edit player, chorus(), "chorus")
  player.preferences.guidance = each(Guidance.all)
  player.ban(0, 1)
  expect has_no_break(play(edit player, 1000, 1, guide: "chorus"))
  player.unban(0, 1)
  landings = List.filled_by(30, seed => {
    var tried = copy player
    steps = play(edit tried, 451, seed, guide: "chorus")
    steps.first_where(step => step.move == :break)?.position else panic("the walk was held")
  })

  expect Set.of(landings).keys().sorted() == [0, 200, 201]
}

test "a label that's only on the way into a trap is reached too" {
  var player = song([])
  teach(edit player, chorus()[..2], "pickup")
  teach(edit player, chorus()[2..], "chorus")
  steps = play(edit player, 451, 1, guide: "pickup")
  expect steps.first_where(step => step.move == :break)?.label == "pickup"
}

test "a label that's unknown or banned doesn't hold the walk in a trap" {
  var player = song_with_coda()
  player.ban(320, 370)
  player.preferences.guidance = each(Guidance.all)
  expect longest_stay(play(edit player, 2000, 1, each("coda", "unknown")), 202, 319) <= 450
}

type Change = ban_the_verse | raise_patience | drop_patience | match_everything

// After 182 steps, the break would have been next.
test "what has stopped being a trap is no reason for a break" {
  change = each(Change.all)
  var player = song(chorus(), verse_size: if change == :raise_patience { 31 } else { 200 })
  _ = play(edit player, each(117, 128, 182), 1)
  match change {
    :ban_the_verse => player.ban(0, 200)
    :raise_patience => player.preferences.patience = 33
    :drop_patience => player.preferences.patience = none
    :match_everything => player.preferences.min_context = 0
  }

  expect has_no_break(play(edit player, 20_000, 2))
}

test "a way out that's learned or unbanned is no reason for a break either" {
  var player = song(chorus())
  player.preferences.max_run = Int.max_value()  // Only a break could end a run in the verse.
  way_back = [-1, -2]
  is_learned_late = each(true, false)
  if not is_learned_late {
    // The last two keys send a new phrase to the chorus.
    teach(edit player, way_back + [38, 39], "coda")
    player.ban(320, 324)
  }

  expect has_no_break(play(edit player, 182, 1))
  if is_learned_late { teach(edit player, way_back, "coda") } else { player.unban(320, 324) }
  expect has_no_break(play(edit player, 2000, 2))
}

test "a restart doesn't start the count of steps in a trap again" (seed: u32) {
  var player = song(chorus()), steps = play(edit player, 100, seed)
  player.restart()
  steps += play(edit player, 83, seed)
  expect has_no_break(steps[..182]) and breaks_to_below(steps[182..], 202)
}

test "a restart that leads out of a trap by a jump needs no break" {
  var player = song(chorus())
  player.ban(320, 1 << 56)
  _ = play(edit player, 1, 1)
  teach(edit player, [-1, -2], "coda")
  expect has_no_break(play(edit player, 181, 1))
  player.restart()
  expect player.next(0)
    == Step<Int> { item: -3, label: "verse", position: 2, from: 322, move: :jump }
}

test "learning at every step doesn't keep the walk in a trap that stays one" {
  var player = song(chorus()), steps = List<Step<Int>>()
  player.ban(320, 321)
  for number in 0..451 {
    steps += play(edit player, 1, number)
    teach(edit player, [1000 + number], "solo")
  }

  expect longest_stay(steps, 202, 319) <= 450
}

test "recency weighs where a break out of a trap lands" {
  var player = song(chorus()), counts = List.filled(202, 0)
  _ = play(edit player, 182, 1)
  player.preferences.recency_half_life = 1
  for number in 0..2000 {
    var tried = copy player
    counts[play(edit tried, 1, number)[0].position] += 1
  }

  for age, expected in [1000, 500, 250] { expect (counts[201 - age] - expected).abs() <= 70 }
}

test "plan after plan leaves a trap" {
  var player = song(chorus())
  steps = play_plans(edit player, 1250, each(0..2))
  expect has_no_break(steps[..118])
  expect longest_stay(steps, 202, 319) <= 466
}

test "with no limit to its patience, plan after plan stays in a trap" {
  var player = song(chorus())
  player.preferences.patience = none
  expect has_no_break(play_plans(edit player, 1250, 1))
}

test "a guide to the trap's own label holds plans there too" {
  var player = song(chorus())
  player.preferences.guidance = each(Guidance.all)
  expect has_no_break(play_plans(edit player, 50, 1, guide: "chorus"))
  expect breaks_to_below(play_plans(edit player, 1, 1)[..1], 202)
}

// Each plan is guided once to "chorus", and then 15 times to `rest`.
fn plan_changes(guidance: Guidance, rest: Text?) -> List<Step<Int>> {
  var player = song(chorus()), rng = random.new(1), steps = List<Step<Int>>()
  player.preferences.guidance = guidance
  guides = List.filled_by(16, at => if at == 0 { some(Text("chorus")) } else { rest })
  for _ in 0..1250 {
    steps += player.plan(rng.next(), guides) else panic("there was no route")
  }

  steps
}

test "a plan's first guide doesn't hold it in a trap against its others" {
  steps = plan_changes(:prefer, "verse")
  expect has_no_break(steps[..118]) and longest_stay(steps, 202, 319) <= 466
}

test "it does hold it if the others ask for nothing outside" {
  expect has_no_break(plan_changes(:prefer, each<Text?>("chorus", none)))
}

test "a plan that insists on those guides has no miss" {
  for at, step in plan_changes(:insist, "verse") {
    expect step.label == if at % 16 == 0 { "chorus" } else { "verse" }
  }
}

test "one plan may overstay in a trap, and its steps count toward leaving" {
  var player = tired_of_chorus()
  expect breaks_to_below(play(edit player, 1, 1), 202)
}

test "a plan stays in a trap if its ending leaves it no way out" {
  var player = tired_of_chorus()
  expect player.plan(1, [none], ending: 20) is some([step]) and step.position >= 202
  expect player.plan(1, [none, none], ending: 20) is some([first, _]) and first.position < 202
}

// Under `:prefer`, a single step jumps to the verse. Under `:insist` it breaks to a "solo", which
// may be in the verse or in the trap.
test "after a restart, a plan only has to leave a trap if every single step would" {
  var player = song([], verse_size: 3)
  teach(edit player, [1000], "solo")
  teach(edit player, List.filled_by(196, at => -100 - at), "verse")
  teach(edit player, chorus()[..100], "chorus")
  teach(edit player, chorus()[100..], "solo")
  _ = play(edit player, 182, 1)
  player.ban(320, 322)
  teach(edit player, [-1, -2], "coda")
  expect player.plan(1, List<Text?>.filled(100, none)) is some(stay) and has_no_break(stay)
  player.restart()

  // Each plan would do best to break to 300, in the trap, and copy its ending from 301.
  player.preferences.guidance = each(Guidance.all)
  for number in 0..100 {
    var tried = copy player
    steps = tried.plan(u64(number), ["solo", "solo"], ending: 21) else []
    expect steps[0].position == if player.preferences.guidance == :prefer { 2 } else { 300 }
  }
}

// The trap is noticed at step 128, in the middle of a quote, and its time is up after 182.
test "quotes may overstay in a trap, and their steps count toward leaving" {
  var player = song(chorus())
  player.preferences.max_run = 40
  count = each(4, 5, 20)
  for _ in 0..count {
    expect player.quote(240, 280) is some(steps) and steps.size == 40 and has_no_break(steps)
  }

  expect breaks_to_below(play(edit player, 1, 1), 202) == (count > 4)
}

test "a quote from outside a trap starts the count again" {
  var player = tired_of_chorus()
  expect player.quote(200, 204) is some(steps) and steps[0].move == :break
  expect has_no_break(play(edit player, 118, 1))
}

type Chore = repeat_ban | empty_ban | needless_unban | moving_ban | learn_chorus

fn do_chore(edit player: Player, chore: Chore, turn: Size) {
  match chore {
    :repeat_ban => player.ban(0, 5)
    :empty_ban => player.ban(0, 0)
    :needless_unban => player.unban(0, 5)
    :moving_ban => {
      player.unban(0, 5)
      player.ban(turn % 5, turn % 5 + 1)
    }
    :learn_chorus => teach(edit player, [turn % 40], "chorus")
  }
}

fn plan_amid(chore: Chore, opening: Size, count: Size) -> List<Step<Int>> {
  var player = song(chorus()), steps = player.quote(0, opening) else panic("the verse was refused")
  for turn in 0..count {
    do_chore(edit player, chore, turn)
    steps += play_plans(edit player, 1, turn)
  }

  steps
}

test "plan after plan leaves a trap, whatever is banned or learned between them" {
  set_time_limit(120s)
  chore = each(Chore.all)
  bound = if chore == :learn_chorus { 4216 } else { 466 }
  expect longest_stay(plan_amid(chore, 5, 1250), 202) <= bound
}

test "that holds after an opening of any length" {
  chore = each(Chore.repeat_ban, :empty_ban, :needless_unban, :moving_ban)
  expect longest_stay(plan_amid(chore, each(0..17), 60), 202, 319) <= 466
}

test "guided steps leave a trap, whatever is banned between them" {
  var player = song(chorus()), steps = List<Step<Int>>()
  chore = each(Chore.empty_ban, :moving_ban)
  for turn in 0..20_000 {
    do_chore(edit player, chore, turn)
    steps += play(edit player, 1, turn, guide: if turn % 16 == 0 { "chorus" } else { "verse" })
  }

  expect longest_stay(steps, 202, 319) <= 466
}

test "bans between steps don't bring back a trap that has gone" {
  var player = song(chorus())
  _ = play(edit player, each(117, 128, 182), 1)
  player.ban(0, 200)
  for turn in 0..5000 {
    player.ban(0, 0)
    expect has_no_break(play(edit player, 1, turn))
  }
}

test "a ban or an unban that changes nothing changes no step" {
  var player = song(chorus())
  player.ban(0, 5)
  var untouched = copy player
  for number in 0..1000 {
    player.ban(1, 4)
    player.unban(5, 1 << 56)
    expect player.next(u64(number)) == untouched.next(u64(number))
  }
}

test "a ban on whatever was just played doesn't keep the walk in a trap" {
  var player = song(chorus()), steps = List<Step<Int>>()
  for turn in 0..2000 {
    steps += play(edit player, 1, turn)
    player.unban(0, 320)
    player.ban(steps[turn].position, steps[turn].position + 1)
  }

  expect has_no_break(steps[..118]) and longest_stay(steps, 202, 319) <= 450
}

test "a walk that's overdue leaves as soon as its guide stops holding it" {
  var player = song(chorus())
  player.ban(320, 321)
  _ = play(edit player, 1, 1)
  for turn in 0..500 {
    teach(edit player, [1000 + turn], if turn % 3 == 0 { "solo" } else { "coda" })
    expect has_no_break(play(edit player, 1, turn, guide: "chorus"))
  }

  // In a source of this size, a guide that holds the walk is checked at every third step.
  teach(edit player, [2000], "chorus")
  expect not has_no_break(play(edit player, 3, 1, guide: "chorus"))
}

test "a quote from outside a trap starts the count again, even if it's then banned" {
  var player = tired_of_chorus()
  player.ban(0, 1)
  _ = player.quote(200, 202)
  player.ban(200, 202)
  expect has_no_break(play(edit player, 118, 1))
}

test "a trap that's learned after another gets its own count" {
  var player = tired_of_chorus()
  teach(edit player, List.filled_by(120, at => 1000 + at % 40), "coda")
  player.preferences.max_run = 1000
  _ = player.quote(319, 440)
  player.ban(0, 1)
  player.ban(320, 322)
  expect has_no_break(play(edit player, 60, 1))
}

// A motif, several times over with a few slips. Its keys may or may not be in other sections too.
fn random_section(edit rng: random.Rng) -> List<Int> {
  lowest = 10 * rng.below(5)
  key_count = rng.between(1, 8)
  motif = List.filled_by(rng.between(1, 9), _ => lowest + rng.below(key_count))
  List.filled_by(rng.between(1, 24), at => if rng.chance(0.05) {
    lowest + rng.below(key_count)
  } else {
    motif[at % motif.size]
  })
}

fn random_preferences(edit rng: random.Rng) -> Preferences {
  Preferences {
    min_context: rng.between(1, 3),
    max_run: rng.between(1, 20),
    continuity: F64(rng.below(5)) / 4.0,
    recency_half_life: if rng.chance(0.5) { rng.between(1, 9) } else { none },
    patience: rng.between(1, 12),
  }
}

fn change_something(edit player: Player, edit rng: random.Rng) {
  start = rng.below(player.items.size)
  match rng.below(4) {
    0 => player.preferences = random_preferences(edit rng)
    1 => player.ban(start, start + rng.between(1, 9))
    2 => player.unban(start, start + rng.between(1, 30))
    else => teach(edit player, random_section(edit rng), "section")
  }
}

test "no trap holds the walk for more than 3 * (size + patience) steps" (seed: u64) {
  var rng = random.new(seed)
  var player = Player.new(random_preferences(edit rng))
  for _ in 0..rng.between(2, 3) { teach(edit player, random_section(edit rng), "section") }

  for _ in 0..4 {
    patience = player.preferences.patience else panic("only a limit is drawn")
    traps = traps_of(player)
    restart_chance = [0.0, 0.0, 0.1, 1.0][rng.below(4)]
    var stays = List.filled(traps.size, 0)
    for _ in 0..rng.between(1, 400) {
      if rng.chance(restart_chance) { player.restart() }
      step = player.next(rng.next()) else break
      for at, trap in traps {
        stays[at] = if trap.has(step.position) { stays[at] + 1 } else { 0 }
        expect stays[at] <= 3 * (trap.size + patience)
      }
    }

    change_something(edit player, edit rng)
  }
}

// The changes are small, so that a trap often outlives them. Most are in or near the trap: they
// ban what was just played, lift an earlier ban, or learn an earlier key again.
fn change_a_little(edit player: Player, last: Size, edit rng: random.Rng) {
  size = player.items.size
  anywhere = rng.below(size)
  match rng.below(8) {
    0 => player.ban(last, last + 1)
    1 => player.ban(anywhere, anywhere + rng.below(3))
    2 if size < 45 => teach(edit player, [player.items[rng.between(size - 8, size - 1)]], "chorus")
    3 => player.unban(anywhere, anywhere + rng.below(9))
    4 => player.unban(0, size)
    else => {
      player.unban(0, size)
      at = if rng.chance(0.5) { last } else { anywhere }
      player.ban(at, at + 1)
    }
  }
}

fn traps_of(player: Player) -> List<Set<Int>> {
  patience = player.preferences.patience else panic("only a limit is drawn")
  banned = Set.of(List.filled_by(player.items.size, at => at).filter(at => player.is_banned(at)))
  all_traps(player.items, banned, player.preferences.min_context, patience)
}

// Returns how many calls had to leave a trap. Each turn of the host is the same but for its
// changes, since a steady beat is what can keep missing the walk's own.
fn run_restless_session(seed: u64) -> Int {
  var rng = random.new(seed), stay = StayModel {}, last: Size = 0, exits = 0
  var player = Player.new(Preferences { ..random_preferences(edit rng), min_context: 1 })
  patience = player.preferences.patience else panic("only a limit is drawn")
  teach(edit player, verse(patience + rng.between(1, 4)), "verse")
  key_count = rng.between(2, 5)
  teach(edit player, List.filled_by(rng.between(8, 20), _ => rng.below(key_count)), "chorus")

  change_chance = [0.1, 0.5, 1.0][rng.below(3)]
  restart_chance = [0.0, 0.0, 0.3][rng.below(3)]
  plan_size = [0, 0, 1, 4, 8][rng.below(5)]
  held_turns = [0, 0, 3, 99][rng.below(4)]
  var traps = traps_of(player)
  for turn in 0..200 {
    if rng.chance(change_chance) {
      change_a_little(edit player, last, edit rng)
      traps = traps_of(player)
    }

    // The walk is still in a trap if it can only go on in one.
    onward = List.filled_by(player.items.size, at => at).first_where(at => {
      not player.is_banned(at) and is_seamless(player.items, last + 1, at, 1)
    })

    trap = traps.first_where(trap => onward is some(at) and trap.has(at)) else Set()
    if not trap.has_any(stay.trap) { stay = StayModel {} }

    if rng.chance(restart_chance) { player.restart() }
    guide: Text? = if turn % (held_turns + 1) < held_turns { "chorus" } else { none }
    steps = if plan_size == 0 or turn == 0 {
      play(edit player, 1, rng.below(1 << 32), guide)
    } else {
      player.plan(rng.next(), List.filled(plan_size, guide)) else panic("there was no route")
    }

    if guide is none and stay.steps >= 3 * (max(stay.size, trap.size) + patience) {
      expect not trap.has(steps[0].position)
      exits += 1
    }

    for step in steps {
      stay.record(traps, step.position)
      last = step.position
    }
  }

  exits
}

test "learning, bans and unbans never extend the bound on a trap" (seed: u64) {
  _ = run_restless_session(seed)
}

test "stays that reach that bound are met, and judged" {
  expect List.filled_by(60, seed => run_restless_session(u64(seed))).sum() >= 10
}

fn positions_labeled(player: Player, guide: Text?) -> List<Int> {
  List
    .filled_by(player.items.size, at => at)
    .filter(at => guide is not none and player.labels[at] == guide and not player.is_banned(at))
}

// A label may be inside the trap, outside it, in both, or only on what's banned.
test "a plan leaves a trap if any guide asks for what's only outside it" (seed: u64) {
  var rng = random.new(seed), player = Player.new(Preferences { patience: rng.between(2, 8) })
  for at in 0..12 { player.learn(-1 - at, -1 - at, "{at / 4}") }
  for at in 0..32 { player.learn(at % 10, at % 10, "{rng.between(2, 4)}") }
  player.ban(0, rng.below(5))
  trap = traps_of(player).first() else panic("the ending is a trap")

  // This ends in the trap, and long past its bound.
  player.preferences.max_run = 30
  for _ in 0..5 {
    _ = player.quote(14, 44) else panic("the trap may be played")
  }

  for _ in 0..10 {
    guides = List.filled_by(rng.between(1, 5), _ => if rng.chance(0.8) {
      some("{rng.below(6)}")
    } else {
      none
    })

    is_called_out = guides.any(guide => {
      labeled = positions_labeled(player, guide)
      not labeled.is_empty() and labeled.all(at => not trap.has(at))
    })

    var tried = copy player, stepping = copy player
    steps = tried.plan(rng.next(), guides) else panic("there was no route")
    single = play(edit stepping, 1, 1, guides[0])[0]
    expect trap.has(steps[0].position) == (trap.has(single.position) and not is_called_out)
  }
}
