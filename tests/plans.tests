// Plans whose best routes can be worked out by hand.
import improvise { Guidance, Move, Preferences, Step }
import random
import ./support/tunes { Chord, Player, player_of, tune }

fn riff() -> Player { player_of("abcdbca", f_position: 3) }

fn plan(
  edit player: Player,
  number: u64,
  guides: [Chord?],
  ending: u8? = none,
) -> (List<Size>, List<Move>) {
  steps = player.plan(number, guides, ending) else panic("there was no route")
  (steps.map(step => step.position), steps.map(step => step.move))
}

// Returns each route that comes up over many numbers.
fn routes(player: Player, guides: [Chord?], ending: u8? = none) -> List<List<Size>> {
  all = List.filled_by(100, number => {
    var tried = copy player
    plan(edit tried, u64(number), guides, ending).0
  })

  Set.of(all).keys().sorted()
}

test "a plan jumps to where the coming chord can be reached" (number: u64, guidance: Guidance) {
  var player = tune()
  player.preferences.guidance = guidance
  steps = player.plan(number, [:c, :f, :c]) else []
  expect steps == [
    Step<u8, Chord> { item: 'd', label: :c, position: 4, from: 7, move: :jump },
    Step<u8, Chord> { item: 'e', label: :f, position: 5, from: 5, move: :copy },
    Step<u8, Chord> { item: 'a', label: :c, position: 6, from: 6, move: :copy },
  ]
}

test "a plan misses a preferred label to save a break" (number: u64) {
  var player = tune()
  expect routes(player, [:c, :f, :f, :c]) == [[4, 5, 6, 1], [4, 5, 6, 4]]
  expect plan(edit player, number, [:c, :f, :f, :c]).1 == [:jump, :copy, :copy, :jump]
}

test "a plan breaks for a label that's insisted on" (number: u64) {
  var player = tune()
  player.preferences.guidance = :insist
  (positions, moves) = plan(edit player, number, [:c, :f, :f, :c])
  expect positions == [4, 5, 5, 6] and moves == [:jump, :copy, :break, :copy]
}

test "a plan goes round a ban" (number: u64) {
  var player = tune()
  player.ban(4, 5)
  expect routes(player, [:c, :f, :c]) == [[1, 2, 3]]
  player.preferences.guidance = :insist
  (positions, moves) = plan(edit player, number, [:c, :f, :c])
  expect positions == [1, 5, 6] and moves == [:jump, :break, :copy]
}

test "a plan reaches its ending, and puts off the break that it takes" (number: u64) {
  var player = tune()
  expect routes(player, [none, none], 'c') == [[1, 2]]
  expect routes(player, [none, none, none], 'c') == [[1, 2, 2], [4, 5, 2]]
  expect plan(edit player, number, [none, none, none], 'c').1 == [:jump, :copy, :break]
}

test "a plan's ending outranks a label that's insisted on, and is worth a break" (number: u64) {
  var player = tune()
  player.preferences.guidance = :insist
  var other = copy player
  expect plan(edit player, number, [:f], 'b') == ([1], [:jump])
  expect plan(edit other, number, [:f], 'c') == ([2], [:break])
}

test "a plan with no route, or with no steps, changes nothing" (number: u64) {
  var player = tune()
  ending: u8 = each('z', 'c')
  if ending == 'c' { player.ban(2, 3) }
  var untouched = copy player, rng = random.new(number)
  for _ in 0..50 {
    expect player.plan(number, List<Chord?>.filled(rng.between(1, 3), none), ending) is none
    expect player.plan(number, [], ending) is some(steps) and steps.is_empty()
    later = rng.next()
    expect player.next(later) == untouched.next(later)
  }
}

test "an empty source only has a plan of no steps" {
  var player = Player.new()
  expect player.plan(0, [none]) is none
  expect player.plan(0, []) is some(steps) and steps.is_empty()
}

test "continuity chooses among the best routes" {
  var player = riff()
  expect routes(player, [:c, :c, :f]) == [[1, 2, 3], [1, 5, 3]]
  player.preferences.continuity = 1.0
  expect routes(player, [:c, :c, :f]) == [[1, 2, 3]]
  player.preferences.continuity = 0.0
  expect routes(player, [:c, :c, :f]) == [[1, 5, 3]]
}

test "continuity and recency set a planned step's odds" {
  var player = player_of("aaaaaaaaaaaa", f_position: 1), counts = List.filled(12, 0)
  _ = plan(edit player, 0, [:f])
  player.preferences.continuity = 0.5
  player.preferences.recency_half_life = 1
  for number in 0..2000 {
    var tried = copy player
    counts[plan(edit tried, u64(number), [:c, :f]).0[0]] += 1
  }

  for (position, expected) in [(2, 1000), (11, 500), (10, 250), (9, 125)] {
    expect (counts[position] - expected).abs() <= 60
  }
}

fn riff_in_threes() -> Player {
  var player = riff()
  player.preferences.continuity = 1.0
  player.preferences.max_run = 3
  player
}

test "a plan jumps early, so that its last step can be a copy" {
  expect routes(riff_in_threes(), [:c, :c, :f, :c]) == [[1, 5, 3, 4]]
}

test "a plan's run counts for the step or the plan after it" (first: u64, second: u64) {
  var player = riff_in_threes()
  expect plan(edit player, first, [:c, :c, :f]).0 == [1, 2, 3]
  var stepping = copy player
  expect stepping.next(second) is some(step) and step.position != 4
  steps = player.plan(second, [none], 'b') else []
  expect steps == [Step<u8, Chord> { item: 'b', label: :c, position: 1, from: 4, move: :break }]
}

test "a run that's under way counts after a restart too" {
  var player = riff_in_threes()
  _ = plan(edit player, 0, [:c, :c, :f])
  player.restart()
  player.ban(1, 2)
  expect player.plan(0, [none], 'b') is none
  player.preferences.max_run = 4
  expect routes(player, [none], 'b') == [[4]]
}

// The walk has just run out of patience, in an ending that only a break leaves.
fn in_a_rut() -> Player {
  var player = player_of("abcxyxy", f_position: 5)
  player.preferences.patience = 4
  expect not plan(edit player, 1, List<Chord?>.filled(20, none)).1.has(:break)
  player
}

test "a plan starts by leaving a rut, though it costs a break" {
  expect routes(in_a_rut(), [none]) == [[0], [1], [2]]
}

test "a plan stays in a rut if its first guide holds it, or its ending leaves no way out" {
  expect routes(in_a_rut(), [:f, none]).all(route => route[0] >= 4)
  expect routes(in_a_rut(), [none], 'y') == [[4], [6]]
}

test "in a rut, a plan that's under way takes a way out that costs nothing" (number: u64) {
  // Each jump would rather land on 38 or 39, and go on doing so.
  var player = player_of("a".repeat(40), f_position: 0)
  player.preferences = Preferences {
    min_context: 1,
    continuity: 0.0,
    recency_half_life: 1,
    patience: 3,
  }

  (positions, moves) = plan(edit player, number, List<Chord?>.filled(60, none))
  expect not moves.has(:break)
  var repeats = 0
  for at, position in positions {
    repeats = if positions[..at].last_items(3).has(position) { repeats + 1 } else { 0 }
    expect repeats <= 3
  }
}

test "a held note with every chord has a perfect route for any changes" {
  var player = Player.new(Preferences { max_run: 1_000_000 }), rng = random.new(1)
  for position in 0..10_000 { player.learn('a', 'a', Chord.all[position % 3]) }
  guides = List.filled_by(96, _ => rng.choice(Chord.all))
  steps = player.plan(rng.next(), guides) else []
  expect steps.map(step => step.label) == guides and steps.all(step => step.move != :break)
}
