// Judges how plans and quotes stay in a trap, and count toward leaving it.
import improvise { Guidance, Step }
import random
import ../support/songs {
  breaks_to_below, chorus, has_no_break, longest_stay, play, play_plans, song, teach,
  tired_of_chorus,
}

// Each plan is guided once to "chorus", and then 15 times to `rest`.
fn plan_changes(guidance: Guidance, rest: Text?) -> List<Step<Int>> {
  var player = song(chorus()), rng = random.new(1), steps = List<Step<Int>>()
  player.preferences.guidance = guidance
  guides = List.filled_by(16, at => if at == 0 { some(Text("chorus")) } else { rest })
  for _ in 0..1250 {
    steps += player.plan(rng.next(), guides) else panic("there was no route")
  }

  steps
}

// Plans with no guide.

test "plan after plan leaves a trap" {
  var player = song(chorus())
  steps = play_plans(edit player, 1250, each(0..2))
  expect has_no_break(steps[..118])
  expect longest_stay(steps, 202, 319) <= 466
}

test "with no limit to its patience, plan after plan stays in a trap" {
  var player = song(chorus())
  player.preferences.patience = none
  expect has_no_break(play_plans(edit player, 1250, 1))
}

test "one plan may overstay in a trap, and its steps count toward leaving" {
  var player = tired_of_chorus()
  expect breaks_to_below(play(edit player, 1, 1), 202)
}

test "a plan stays in a trap if its ending leaves it no way out" {
  var player = tired_of_chorus()
  expect player.plan(1, [none], ending: 20) is some([step]) and step.position >= 202
  expect player.plan(1, [none, none], ending: 20) is some([first, _]) and first.position < 202
}

// Plans with guides.

test "a guide to the trap's own label holds plans there, until it's dropped" {
  var player = song(chorus())
  player.preferences.guidance = each(Guidance.all)
  expect has_no_break(play_plans(edit player, 50, 1, guide: "chorus"))
  expect breaks_to_below(play_plans(edit player, 1, 1)[..1], 202)
}

test "a plan's first guide doesn't hold it in a trap against its others" {
  steps = plan_changes(:prefer, "verse")
  expect has_no_break(steps[..118]) and longest_stay(steps, 202, 319) <= 466
}

test "a plan's first guide holds it in a trap if its others ask for nothing outside" {
  expect has_no_break(plan_changes(:prefer, each<Text?>("chorus", none)))
}

test "plans that insist on labels in and out of a trap have no miss" {
  for at, step in plan_changes(:insist, "verse") {
    expect step.label == if at % 16 == 0 { "chorus" } else { "verse" }
  }
}

// Under `:prefer`, a single step jumps to the verse. Under `:insist` it breaks to a "solo", which
// may be in the verse or in the trap.
test "after a restart, a plan only has to leave a trap if every single step would" {
  var player = song([], verse_size: 3)
  teach(edit player, [1000], "solo")
  teach(edit player, List.filled_by(196, at => -100 - at), "verse")
  teach(edit player, chorus()[..100], "chorus")
  teach(edit player, chorus()[100..], "solo")
  _ = play(edit player, 182, 1)
  player.ban(320, 322)
  teach(edit player, [-1, -2], "coda")
  expect player.plan(1, List<Text?>.filled(100, none)) is some(stay) and has_no_break(stay)
  player.restart()

  // Each plan would do best to break to 300, in the trap, and copy its ending from 301.
  player.preferences.guidance = each(Guidance.all)
  for number in 0..100 {
    var tried = copy player
    steps = tried.plan(u64(number), ["solo", "solo"], ending: 21) else []
    expect steps[0].position == if player.preferences.guidance == :prefer { 2 } else { 300 }
  }
}

// Quotes.

// The trap is noticed at step 128, in the middle of a quote, and its time is up after 182.
test "quotes may overstay in a trap, and their steps count toward leaving" {
  var player = song(chorus())
  player.preferences.max_run = 40
  count = each(4, 5, 20)
  for _ in 0..count {
    expect player.quote(240, 280) is some(steps) and steps.size == 40 and has_no_break(steps)
  }

  expect breaks_to_below(play(edit player, 1, 1), 202) == (count > 4)
}

test "a quote from outside a trap starts the count again" {
  var player = tired_of_chorus()
  expect player.quote(200, 204) is some(steps) and steps[0].move == :break
  expect has_no_break(play(edit player, 118, 1))
}

test "a quote from outside a trap starts the count again, even if it's then banned" {
  var player = tired_of_chorus()
  player.ban(0, 1)
  _ = player.quote(200, 202)
  player.ban(200, 202)
  expect has_no_break(play(edit player, 118, 1))
}
