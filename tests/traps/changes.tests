// Judges a stay in a trap while the source, the bans or the preferences change.
import improvise { Step }
import ../support/songs {
  Player, chorus, has_no_break, longest_stay, play, play_plans, song, teach, tired_of_chorus,
}

type Change = ban_the_verse | raise_patience | drop_patience | match_everything

type Chore = repeat_ban | empty_ban | needless_unban | moving_ban | learn_chorus

fn do_chore(edit player: Player, chore: Chore, turn: Size) {
  match chore {
    :repeat_ban => player.ban(0, 5)
    :empty_ban => player.ban(0, 0)
    :needless_unban => player.unban(0, 5)
    :moving_ban => {
      player.unban(0, 5)
      player.ban(turn % 5, turn % 5 + 1)
    }
    :learn_chorus => teach(edit player, [turn % 40], "chorus")
  }
}

fn plan_amid(chore: Chore, opening: Size, count: Size) -> List<Step<Int>> {
  var player = song(chorus()), steps = player.quote(0, opening) else panic("the verse was refused")
  for turn in 0..count {
    do_chore(edit player, chore, turn)
    steps += play_plans(edit player, 1, turn)
  }

  steps
}

// Changes that open a trap.

// After 182 steps, the break would have been next.
test "what has stopped being a trap is no reason for a break" {
  change = each(Change.all)
  var player = song(chorus(), verse_size: if change == :raise_patience { 31 } else { 200 })
  _ = play(edit player, each(117, 128, 182), 1)
  match change {
    :ban_the_verse => player.ban(0, 200)
    :raise_patience => player.preferences.patience = 33
    :drop_patience => player.preferences.patience = none
    :match_everything => player.preferences.min_context = 0
  }

  expect has_no_break(play(edit player, 20_000, 2))
}

test "a trap needs no break once a way out is learned or unbanned" {
  var player = song(chorus())
  player.preferences.max_run = Int.max_value()  // Only a break could end a run in the verse.
  way_back = [-1, -2]
  is_learned_late = each(true, false)
  if not is_learned_late {
    // The last two keys send a new phrase to the chorus.
    teach(edit player, way_back + [38, 39], "coda")
    player.ban(320, 324)
  }

  expect has_no_break(play(edit player, 182, 1))
  if is_learned_late { teach(edit player, way_back, "coda") } else { player.unban(320, 324) }
  expect has_no_break(play(edit player, 2000, 2))
}

test "bans between steps don't bring back a trap that has gone" {
  var player = song(chorus())
  _ = play(edit player, each(117, 128, 182), 1)
  player.ban(0, 200)
  for turn in 0..5000 {
    player.ban(0, 0)
    expect has_no_break(play(edit player, 1, turn))
  }
}

// Changes that leave it a trap.

test "a ban or an unban that changes nothing changes no step" {
  var player = song(chorus())
  player.ban(0, 5)
  var untouched = copy player
  for number in 0..1000 {
    player.ban(1, 4)
    player.unban(5, 1 << 56)
    expect player.next(u64(number)) == untouched.next(u64(number))
  }
}

test "learning at every step doesn't keep the walk in a trap that stays one" {
  var player = song(chorus()), steps = List<Step<Int>>()
  player.ban(320, 321)
  for number in 0..451 {
    steps += play(edit player, 1, number)
    teach(edit player, [1000 + number], "solo")
  }

  expect longest_stay(steps, 202, 319) <= 450
}

test "a ban on whatever was just played doesn't keep the walk in a trap" {
  var player = song(chorus()), steps = List<Step<Int>>()
  for turn in 0..2000 {
    steps += play(edit player, 1, turn)
    player.unban(0, 320)
    player.ban(steps[turn].position, steps[turn].position + 1)
  }

  expect has_no_break(steps[..118]) and longest_stay(steps, 202, 319) <= 450
}

test "guided steps leave a trap, whatever is banned between them" {
  var player = song(chorus()), steps = List<Step<Int>>()
  chore = each(Chore.empty_ban, :moving_ban)
  for turn in 0..20_000 {
    do_chore(edit player, chore, turn)
    steps += play(edit player, 1, turn, guide: if turn % 16 == 0 { "chorus" } else { "verse" })
  }

  expect longest_stay(steps, 202, 319) <= 466
}

test "a walk that's overdue leaves as soon as its guide stops holding it" {
  var player = song(chorus())
  player.ban(320, 321)
  _ = play(edit player, 1, 1)
  for turn in 0..500 {
    teach(edit player, [1000 + turn], if turn % 3 == 0 { "solo" } else { "coda" })
    expect has_no_break(play(edit player, 1, turn, guide: "chorus"))
  }

  // In a source of this size, a guide that holds the walk is checked at every third step.
  teach(edit player, [2000], "chorus")
  expect not has_no_break(play(edit player, 3, 1, guide: "chorus"))
}

test "plan after plan leaves a trap, whatever is banned or learned between them" {
  set_time_limit(120s)
  chore = each(Chore.all)
  bound = if chore == :learn_chorus { 4216 } else { 466 }
  expect longest_stay(plan_amid(chore, 5, 1250), 202) <= bound
}

test "plans leave a trap amid bans, after an opening of any length" {
  chore = each(Chore.repeat_ban, :empty_ban, :needless_unban, :moving_ban)
  expect longest_stay(plan_amid(chore, each(0..17), 60), 202, 319) <= 466
}

test "a trap that's learned after another gets its own count" {
  var player = tired_of_chorus()
  teach(edit player, List.filled_by(120, at => 1000 + at % 40), "coda")
  player.preferences.max_run = 1000
  _ = player.quote(319, 440)
  player.ban(0, 1)
  player.ban(320, 322)
  expect has_no_break(play(edit player, 60, 1))
}
