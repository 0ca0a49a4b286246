// Quotes whose steps can be worked out by hand.
import improvise { Move, Step }
import random
import ./support/tunes { Chord, Player, tune }

// Returns the positions that were played, and how the first was reached and from where.
fn quote(edit player: Player, start: Size, end: Size) -> (List<Size>, Move, Size) {
  steps = player.quote(start, end) else panic("the quote was refused")
  expect steps[1..].all(step => step.move == :copy and step.from == step.position)
  (steps.map(step => step.position), steps[0].move, steps[0].from)
}

// Asks again before each of many single steps, which have to be those of a player that never asked.
fn expect_no_change(edit player: Player, start: Size, end: Size, seed: u64) {
  var untouched = copy player, rng = random.new(seed)
  for _ in 0..100 {
    expect player.quote(start, end)?.size == if start == end { some(0) } else { none }
    number = rng.next()
    expect player.next(number) == untouched.next(number)
  }
}

test "the walk goes on from the end of a quote" (number: u64) {
  var player = tune()
  steps = player.quote(1, 4) else []
  expect steps == [
    Step<u8, Chord> { item: 'b', label: :c, position: 1, from: 7, move: :jump },
    Step<u8, Chord> { item: 'c', label: :c, position: 2, from: 2, move: :copy },
    Step<u8, Chord> { item: 'a', label: :c, position: 3, from: 3, move: :copy },
  ]

  player.preferences.continuity = 1.0
  expect player.next(number) is some(step) and step.position == 4 and step.move == :copy
}

test "a quote's first step is judged from where the walk is" {
  var player = tune()
  expect quote(edit player, 0, 3) == ([0, 1, 2], :break, 7)
  steps = player.quote(3, 6) else []
  expect steps == [
    Step<u8, Chord> { item: 'a', label: :c, position: 3, from: 3, move: :copy },
    Step<u8, Chord> { item: 'd', label: :c, position: 4, from: 4, move: :copy },
    Step<u8, Chord> { item: 'e', label: :f, position: 5, from: 5, move: :copy },
  ]

  expect quote(edit player, 2, 3) == ([2], :break, 6)
}

test "a passage that's empty or not all learned changes nothing" (seed: u64) {
  var player = tune()
  (start, end) = each((5, 8), (3, 3), (20, 20), (7, 8), (0, 1 << 56))
  expect_no_change(edit player, start, end, seed)
}

test "a passage can be quoted once it's all learned" {
  var player = tune()
  expect player.quote(5, 8) is none
  player.learn('f', 'f')
  expect quote(edit player, 5, 8) == ([5, 6, 7], :break, 8)
}

test "after a restart, a quote is reached from the end of the source" {
  var player = tune()
  _ = quote(edit player, 0, 2)
  var restarted = copy player
  restarted.restart()
  expect quote(edit player, 4, 6) == ([4, 5], :break, 2)
  expect quote(edit restarted, 4, 6) == ([4, 5], :jump, 7)
}

test "a plan goes on from the end of a quote" (number: u64) {
  var player = tune()
  _ = quote(edit player, 1, 4)
  steps = player.plan(number, [:c, :f, :c]) else []
  expect steps.map(step => step.position) == [4, 5, 6] and steps.all(step => step.move == :copy)
}

test "quoted steps count toward a rut, and a quote may stay in one" (number: u64) {
  var player = tune()
  player.preferences.continuity = 0.0
  player.preferences.patience = 3
  _ = quote(edit player, 1, 4)
  var once = copy player
  expect once.next(number) is some(again) and again.position == 1 and again.move == :jump

  _ = quote(edit player, 1, 4)
  var twice = copy player
  expect twice.next(number) is some(onward) and onward.position == 4 and onward.move == :copy
  expect quote(edit player, 1, 4) == ([1, 2, 3], :jump, 4)
}

test "a passage with a banned position anywhere in it changes nothing" {
  var player = tune()
  banned = each(1..4)
  player.ban(banned, banned + 1)
  expect_no_change(edit player, 1, 4, 1)
  expect_no_change(edit player, banned, banned, 1)
}

test "a quote may reach right up to a ban on either side" {
  var player = tune()
  player.ban(0, 1)
  player.ban(4, 7)
  expect quote(edit player, 1, 4) == ([1, 2, 3], :jump, 7)
}

test "a quote fits just what an unban has freed from two bans that overlap" {
  var player = tune()
  player.ban(0, 5)
  player.ban(2, 7)
  player.unban(3, 5)
  expect player.quote(2, 5) is none and player.quote(3, 6) is none
  expect quote(edit player, 3, 5) == ([3, 4], :break, 7)
}

test "a passage that's longer than the run limit changes nothing" {
  var player = tune()
  player.preferences.max_run = 3
  expect_no_change(edit player, 0, 4, 1)
}

test "a quote that carries on a run has to fit in what's left of it, even after a restart" {
  var player = tune()
  player.preferences.max_run = 4
  _ = quote(edit player, 0, 2)
  if each(false, true) { player.restart() }
  expect player.quote(2, 5) is none
  expect quote(edit player, 2, 4).0 == [2, 3]
  expect player.quote(4, 5) is none
  expect quote(edit player, 3, 7) == ([3, 4, 5, 6], :break, 4)
}

test "a long quote can be played by raising the limit, and lowering it ends the run" (number: u64) {
  var player = tune()
  player.preferences.continuity = 1.0
  player.preferences.max_run = Int.max_value()
  expect quote(edit player, 0, 4).0 == [0, 1, 2, 3]
  player.preferences.max_run = 2
  expect player.quote(4, 4) is some([])
  expect player.next(number) is some(step) and step.position == 1 and step.move == :jump
}
