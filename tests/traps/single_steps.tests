// Judges single steps as a listener would, by how long a trap holds them.
import improvise { Guidance, Step }
import ../support/songs {
  Player, breaks_to_below, chorus, has_no_break, longest_stay, play, song, teach, verse,
}

fn song_with_coda() -> Player {
  var player = song(chorus())
  teach(edit player, List.filled_by(50, at => 1000 + at), "coda")
  player
}

// With no guide.

test "a long closing chorus is enjoyed for a while, and then left" {
  var player = song(chorus())
  steps = play(edit player, 20_000, each(0..5))
  expect steps[..118].all(step => step.position >= 202 and step.move != :break)
  expect longest_stay(steps, 202, 319) <= 450
}

test "a trap that offers a choice of key is left" {
  var player = song("xxxy".repeat(20).bytes.map(letter => Int(letter)))
  expect longest_stay(play(edit player, 20_000, each(0..5)), 202, 279) <= 330
}

test "a ban closes a trap just as the end of the source does" {
  var player = song_with_coda()
  player.ban(320, 370)
  steps = play(edit player, 20_000, each(0..5))
  expect longest_stay(steps, 202, 319) <= 450
  expect steps.all(step => step.position < 320)
}

// The numbers were recorded before the package knew of traps.
test "a source with no trap plays the steps that it always has" {
  var player = song_with_coda()
  steps = play(edit player, 20_000, 1)
  expect (steps.sum(step => Int(step.position)), steps.count(step => step.move == :break))
    == (4_879_466, 402)
}

test "a piece is only interrupted if more than its patience lies outside" {
  seed = each(0..5)
  var with_count_in = song(chorus(), verse_size: 30), with_verse = song(chorus(), verse_size: 31)
  expect has_no_break(play(edit with_count_in, 20_000, seed))
  expect breaks_to_below(play(edit with_verse, 451, seed), 33)
}

test "with no limit to its patience, it stays in a trap" {
  var player = song(chorus())
  player.preferences.patience = none
  expect has_no_break(play(edit player, 20_000, each(0..5)))
}

test "recency weighs where a break out of a trap lands" {
  var player = song(chorus()), counts = List.filled(202, 0)
  _ = play(edit player, 182, 1)
  player.preferences.recency_half_life = 1
  for number in 0..2000 {
    var tried = copy player
    counts[play(edit tried, 1, number)[0].position] += 1
  }

  for age, expected in [1000, 500, 250] { expect (counts[201 - age] - expected).abs() <= 70 }
}

// After a restart.

test "a restart doesn't start the count of steps in a trap again" (seed: u32) {
  var player = song(chorus()), steps = play(edit player, 100, seed)
  player.restart()
  steps += play(edit player, 83, seed)
  expect has_no_break(steps[..182]) and breaks_to_below(steps[182..], 202)
}

test "a restart that leads out of a trap by a jump needs no break" {
  var player = song(chorus())
  player.ban(320, 1 << 56)
  _ = play(edit player, 1, 1)
  teach(edit player, [-1, -2], "coda")
  expect has_no_break(play(edit player, 181, 1))
  player.restart()
  expect player.next(0)
    == Step<Int> { item: -3, label: "verse", position: 2, from: 322, move: :jump }
}

// With a guide.

// Positions 200 and 201 have the label too, but they only lead back into the trap.
test "a guide to the trap's own label holds the walk there, until it's dropped" {
  var player = song(chorus())
  player.preferences.guidance = each(Guidance.all)
  expect has_no_break(play(edit player, 20_000, each(0..3), guide: "chorus"))
  expect breaks_to_below(play(edit player, 1, 0), 202)
}

test "a preferred label outside a trap is reached by the break that leaves it" {
  var player = song(chorus())
  steps = play(edit player, 451, each(0..20), guide: "verse")
  expect has_no_break(steps[..118]) and breaks_to_below(steps, 200)
}

test "a preferred label that only leads into a trap is reached by the break that leaves it" {
  var player = song([])
  teach(edit player, chorus()[..2], "pickup")
  teach(edit player, chorus()[2..], "chorus")
  steps = play(edit player, 451, 1, guide: "pickup")
  expect steps.first_where(step => step.move == :break)?.label == "pickup"
}

test "a label that's both in and out of a trap only holds the walk while the rest is banned" {
  var player = Player.new()
  teach(edit player, [1000], "chorus")
  teach(edit player, verse(199), "verse")
  teach(edit player, chorus(), "chorus")
  player.preferences.guidance = each(Guidance.all)
  player.ban(0, 1)
  expect has_no_break(play(edit player, 1000, 1, guide: "chorus"))
  player.unban(0, 1)
  landings = List.filled_by(30, seed => {
    var tried = copy player
    steps = play(edit tried, 451, seed, guide: "chorus")
    steps.first_where(step => step.move == :break)?.position else panic("the walk was held")
  })

  expect Set.of(landings).keys().sorted() == [0, 200, 201]
}

test "a label that's unknown or banned doesn't hold the walk in a trap" {
  var player = song_with_coda()
  player.ban(320, 370)
  player.preferences.guidance = each(Guidance.all)
  expect longest_stay(play(edit player, 2000, 1, each("coda", "unknown")), 202, 319) <= 450
}
