import random

// Its items are letters, which are alike whatever their case.
type Player = Improviser<u8, u8>

fn Improviser.positions(edit self, count: Size, seed: u64 = 1) -> List<Size> {
  @play(count, seed).map(step => step.position)
}

fn Improviser.play(edit self, count: Size, seed: u64 = 1) -> List<Step<Item, Label>> {
  var rng = random.new(seed)
  List.filled_by(count, _ => @next(rng.next()) else panic("the player fell silent"))
}

fn teach(edit player: Player, letters: Str) {
  for letter in letters.bytes { player.learn(letter, letter.lower_ascii()) }
}

fn player_of(letters: Str, preferences: Preferences = Preferences {}) -> Player {
  var player = Player.new(preferences)
  teach(edit player, letters)
  player
}

// Copies, jumps and breaks.

test "it's silent until it has learned something" {
  var player = Player.new()
  expect player.next(0) is none
  teach(edit player, "a")
  expect player.next(0) == Step<u8> { item: 'a', position: 0, from: 1, move: :break }
}

test "it carries on from the end of the source, matching keys and not items" {
  var player = player_of("xABCdab", Preferences { continuity: 1.0 })
  steps = player.play(5)
  expect steps.map(step => step.item) == "CdabC".bytes
  expect steps.map(step => step.position) == [3, 4, 5, 6, 3]
  expect steps.map(step => step.move) == [:jump, :copy, :copy, :copy, :jump]
}

test "a match that's too short makes a break" {
  var player = player_of("xabcdab", Preferences { min_context: each(3, 1 << 56) })
  expect player.next(u64(each(0..20)))?.move == :break
}

test "it matches a very long context in a large source" {
  var rng = random.new(1), passage = ""
  for _ in 0..30_000 { passage.add("{rng.below(4)}") }
  var player = player_of("x{passage}y{passage}", Preferences { min_context: 30_000 })
  expect player.next(0) == Step<u8> { item: 'y', position: 30_001, from: 60_002, move: :jump }

  player.preferences.min_context += 1
  player.restart()
  expect player.next(0)?.move == :break
}

test "with no context required, every jump is ordinary" {
  var player = player_of("abcdef", Preferences { min_context: 0, continuity: 0.0 })
  expect player.play(100).all(step => step.move == :jump)
}

test "a run ends at the limit, even where nothing matches" {
  limit = each(1, 2, 5)
  var player = player_of("abcdefghijklmnop", Preferences { max_run: limit, continuity: 1.0 })
  copies_in_a_row = player.play(300).split_where(step => step.move == :break).map(run => run.size)
  expect copies_in_a_row.max() == limit - 1
}

test "continuity is the share of copies where a jump would also do" {
  percent = each(0, 30, 90)
  preferences = Preferences { max_run: 5000, continuity: F64(percent) / 100.0 }
  var player = player_of("a".repeat(1000), preferences)
  copies = player.play(2000).count(step => step.move == :copy)
  expect (copies - 20 * percent).abs() <= 60
}

test "it jumps to every matching place, both earlier and later" {
  var player = player_of("abXabYabZab", Preferences { continuity: 0.0, patience: none })
  jumps = player.play(600).filter(step => step.move == :jump)

  // Nothing leads to the opening "ab", so no jump leaves from 2.
  expect Set.of(jumps.map(step => (step.from, step.position))).keys().sorted()
    == [(5, 2), (5, 8), (8, 2), (8, 5), (11, 2), (11, 5), (11, 8)]
}

test "the same numbers give the same steps" {
  var first = player_of("abracadabra"), second = player_of("abracadabra")
  expect first.play(100) == second.play(100)
}

// Learning and restarts while it plays.

test "what's learned during a run can be copied at once" {
  var player = player_of("abcab", Preferences { continuity: 1.0 })
  expect player.positions(3) == [2, 3, 4]
  teach(edit player, "xy")
  expect player.positions(2) == [5, 6]
}

test "after a restart it answers the latest input" {
  var player = player_of("abcdeab", Preferences { continuity: 1.0 })
  expect player.positions(1) == [2]
  teach(edit player, "de")
  player.restart()
  expect player.next(0) == Step<u8> { item: 'a', position: 5, from: 9, move: :jump }
}

test "answering every input doesn't get around the run limit" {
  var player = player_of("abcdefgha", Preferences { max_run: 3 }), heard = List<Size>()
  for letter in ["b", "c", "d", "e"] {
    teach(edit player, letter)
    player.restart()
    heard += player.positions(1)
  }

  expect heard[..3] == [2, 3, 4] and heard[3] != 5
}

// Bans.

test "it plays everything but a banned range" {
  var player = player_of("abcdefgh", Preferences { max_run: 3 })
  player.ban(2, 5)
  expect Set.of(player.positions(200)).keys().sorted() == [0, 1, 5, 6, 7]
}

test "a ban stops a run that's under way" {
  var player = player_of("abcdeab", Preferences { continuity: 1.0 })
  expect player.positions(2) == [2, 3]
  player.ban(1, 7)
  expect player.next(0) == Step<u8> { item: 'a', position: 0, from: 4, move: :break }
}

test "banned keys still count as context" {
  var player = player_of("abcdeab")
  player.ban(0, 2)
  expect player.next(0) == Step<u8> { item: 'c', position: 2, from: 7, move: :jump }
}

test "a ban covers what's learned later, until it's lifted" {
  var player = player_of("ab")
  player.ban(0, 1 << 56)
  teach(edit player, "cd")
  expect player.next(0) is none
  player.unban(3, 4)
  expect player.positions(3) == [3, 3, 3]
}

test "it falls silent if the only item left would make a run too long" {
  var player = player_of("ab", Preferences { max_run: 1 })
  player.ban(1, 2)
  expect player.positions(1) == [0]
  player.unban(1, 2)
  player.ban(0, 1)
  expect player.next(0) is none
  player.restart()
  expect player.next(0) is none
  player.preferences.max_run = 2
  expect player.positions(1) == [1]
}

// Recency.

// Counts the first steps that land on each position, in 7,000 new phrases.
fn count_openings(edit player: Player, guide: Text? = none) -> List<Int> {
  var counts = List.filled(player.items.size, 0)
  for number in 0..7000 {
    player.restart()
    step = player.next(u64(number), guide) else panic("the player fell silent")
    counts[step.position] += 1
  }

  counts
}

fn is_near(count: Int, expected: Int) -> Bool { (count - expected).abs() <= 150 }

test "with no half-life, all matches are equally likely" {
  var player = player_of("abXabYabZab")
  counts = count_openings(edit player)
  expect [2, 5, 8].all(position => is_near(counts[position], 2333))
}

test "a match that's a half-life older is half as likely" {
  var player = player_of("abXabYabZab", Preferences { recency_half_life: 3 })
  counts = count_openings(edit player)
  expect is_near(counts[2], 1000) and is_near(counts[5], 2000) and is_near(counts[8], 4000)
}

test "breaks favor recent items" {
  var player = player_of("xyz", Preferences { recency_half_life: 1 })
  counts = count_openings(edit player)
  expect is_near(counts[0], 1000) and is_near(counts[1], 2000) and is_near(counts[2], 4000)
}

test "a match that's thousands of half-lives old is still better than a break" {
  var player = player_of("abX{"-".repeat(5000)}ab", Preferences { recency_half_life: 1 })
  expect player.positions(1) == [2]
}

// Guides.

// Each letter's label is the character at the same position in `labels`.
fn labeled_player(letters: Str, labels: Str, guidance: Guidance) -> Player {
  var player = Player.new(Preferences { continuity: 1.0, guidance })
  for at, letter in letters.bytes { player.learn(letter, letter, labels[at..at + 1]) }
  player
}

test "a guide chooses among the matches, and can cut a run short" {
  var player = labeled_player("abXabYab", "..x..y..", each(Guidance.all))
  expect player.next(u64(each(0..10)), guide: "x")?.position == 2
  expect player.positions(2) == [3, 4]
  expect player.next(0, guide: "x")
    == Step<u8> { item: 'X', label: "x", position: 2, from: 5, move: :jump }
}

test "recency weighs the places that a guide leaves, for a jump and for a break" {
  var player = labeled_player(each("abXabYabZab", "cdXefYghZab"), "..x..y..x..", each(Guidance.all))
  player.preferences.recency_half_life = 3
  player.preferences.patience = none
  counts = count_openings(edit player, "x")
  expect is_near(counts[2], 1400) and counts[2] + counts[8] == 7000
}

test "only insisting makes a break to reach a label" {
  (guidance, position, move) = each((Guidance.prefer, 2, Move.jump), (:insist, 3, :break))
  var player = labeled_player("abXYab", "...y..", guidance)
  step = player.next(0, guide: "y")
  expect step?.position == position and step?.move == move
}

test "a break that's needed anyway goes to the label" {
  var player = labeled_player("abcdef", "...y..", each(Guidance.all))
  expect player.next(u64(each(0..10)), guide: "y")?.position == 3
}

test "a label that's unknown or banned doesn't stop the walk" {
  var player = labeled_player("abXYab", "...y..", each(Guidance.all))
  player.ban(3, 4)
  expect player.next(0, guide: each("y", "unknown"))?.position == 2
}

// Ruts.

test "it breaks out of a loop when its patience runs out" {
  var player = player_of("abcdxyxy", Preferences { continuity: 1.0, patience: 4 })
  expect player.positions(6) == [6, 7, 6, 7, 6, 7]
  step = player.play(1)[0]
  expect step.move == :break and step.position < 6
}

test "a restart doesn't start the count of repeats again" (seed: u64) {
  var player = player_of("abcdxyxy", Preferences { continuity: 1.0, patience: 4 })
  expect player.positions(5, seed) == [6, 7, 6, 7, 6]
  player.restart()
  steps = player.play(2, seed)
  expect steps[0].position == 6 and steps[1].move == :break and steps[1].position < 4
}

test "a step with no limit to its patience starts the count of repeats again" (seed: u64) {
  var player = player_of("abcdxyxy", Preferences { continuity: 1.0, patience: 4 })
  expect player.positions(5, seed) == [6, 7, 6, 7, 6]
  player.preferences.patience = none
  expect player.positions(1, seed) == [7]
  player.preferences.patience = 4
  expect player.positions(4, seed) == [6, 7, 6, 7]
  expect player.next(seed) is some(step) and step.move == :break and step.position < 4
}

test "a note that's held for no longer than the context can only go on by a break" (number: u64) {
  var player = player_of("aa")
  expect player.next(number)?.move == :break
}

test "a note that's held once more than the context repeats until patience runs out" (seed: u64) {
  var player = player_of("aaa")
  steps = player.play(34, seed)
  expect steps[..33].all(step => step.move == :jump and step.position == 2)
  expect steps[33].move == :break and steps[33].position < 2
}

test "it breaks out of a loop that the source goes round many times" {
  var player = player_of("abcdefgh" + each("x".repeat(60), "xy".repeat(20), "stuvwxyz".repeat(5)))
  expect player.positions(65).any(position => position < 8)
}

test "a long loop gets no break if it has a way out, or is all that may be played" {
  vamp = "wxyz".repeat(50)
  (letters, ban_end) = each(("ab{vamp}cdab{vamp}cdab", 0), (vamp, 0), ("abcd{vamp}", 4))
  var player = player_of(letters)
  player.ban(0, ban_end)
  expect player.play(1000).all(step => step.move != :break)
}

test "a loop that's learned during the performance doesn't hold the walk" {
  var player = player_of("abcdefgh")
  _ = player.play(each(0, 1, 31, 40))
  teach(edit player, "x".repeat(60))
  player.restart()
  expect player.positions(65).any(position => position < 8)
}

test "a break out of a loop doesn't land where the loop begins" {
  var player =
    player_of("a" + "xy".repeat(40), Preferences { min_context: 10, recency_half_life: 1 })
  expect player.play(65).first_where(step => step.move == :break)?.position == 0
}

test "with no limit to its patience, it stays in a loop rather than break" {
  var player = player_of("abcd" + "xy".repeat(each(2, 40)), Preferences { patience: none })
  expect player.play(200).all(step => step.position >= 6 and step.move != :break)
}

test "it leaves a rut by an ordinary jump if there is one" {
  preferences = Preferences { continuity: 1.0, recency_half_life: 1, patience: 4 }
  var player = player_of("xy{"-".repeat(100)}xyxy", preferences)
  expect player.positions(6) == [104, 105, 104, 105, 104, 105]
  expect player.next(0) == Step<u8> { item: '-', position: 2, from: 106, move: :jump }
}

test "a loop stays seamless when there's nowhere else to go" {
  var player = player_of("abcdxyxy", Preferences { patience: 4 })
  player.ban(0, 6)
  expect player.play(200).all(step => step.move != :break)
}

// Guides in a rut.

// Returns a player that has just gone round the closing "xy" until its patience ran out.
fn player_in_rut(letters: Str, labels: Str, guidance: Guidance) -> Player {
  var player = labeled_player(letters, labels, guidance)
  player.preferences.patience = 4
  end = player.items.size
  player.ban(0, end - 2)
  expect player.positions(6) == [end - 2, end - 1, end - 2, end - 1, end - 2, end - 1]
  player.unban(0, end - 2)
  player
}

test "a rut is no reason to break away from the guiding label" {
  var player = labeled_player("abc", "..y", each(Guidance.all))
  player.preferences.patience = 2
  for number in 0..20 { expect player.next(u64(number), guide: "y")?.position == 2 }
}

test "a preferred label is no reason to break out of a rut that a jump leaves" {
  var player =
    Player.new(Preferences { min_context: 2, continuity: 1.0, recency_half_life: 1, patience: 4 })
  player.learn('z', 'z', "z")
  teach(edit player, "xy-xyxy")
  expect player.positions(6) == [6, 7, 6, 7, 6, 7]
  expect player.next(u64(each(0..10)), guide: each<Text?>(none, "z"))
    == Step<u8> { item: '-', position: 3, from: 8, move: :jump }
}

test "insisting breaks out of a rut to the label, though a jump leaves it" {
  var player = player_in_rut("zxy-xyxy", each("z.......", "z.....zz"), :insist)
  expect player.next(u64(each(0..10)), guide: "z")
    == Step<u8> { item: 'z', label: "z", position: 0, from: 8, move: :break }
}

test "a break that a rut needs anyway goes to the label" {
  var player = player_in_rut("abzdxyxy", each("..z.....", "..z...zz"), each(Guidance.all))
  expect player.next(u64(each(0..10)), guide: "z")
    == Step<u8> { item: 'z', label: "z", position: 2, from: 8, move: :break }
}

test "it stays in a rut that has the preferred label, if the only jump out has another" {
  var player = player_in_rut("zxy-xyxy", "z.....zz", :prefer)
  expect player.next(u64(each(0..10)), guide: "z")
    == Step<u8> { item: 'x', label: "z", position: 6, from: 8, move: :jump }
}

test "a preferred label that's out of reach doesn't hold the walk in a rut" {
  var player = player_in_rut("zxy-xyxy", ".......z", :prefer)
  expect player.next(u64(each(0..10)), guide: "z")
    == Step<u8> { item: '-', label: ".", position: 3, from: 8, move: :jump }
}

test "it stays in a rut if the only way out is a break away from the preferred label" {
  var player = player_in_rut("abcdxyxy", ".......z", :prefer)
  expect player.next(u64(each(0..10)), guide: "z")
    == Step<u8> { item: 'x', label: ".", position: 6, from: 8, move: :jump }
}

// The caller's own types.

data Frame { name: Text, angles: List<F64> }
type Mood = calm | alert

test "items, keys and labels can be of the caller's own types" {
  var player = Improviser<Frame, (Int, Text), Mood>.new()
  player.learn(Frame { name: "sit", angles: [0.5] }, (0, "low"), :calm)
  player.learn(Frame { name: "stand", angles: [1.5] }, (1, "high"), :alert)
  expect player.next(0, guide: :alert)?.item == Frame { name: "stand", angles: [1.5] }
}

unique type Clip { name: Text }

test "an item that can't be copied can be shared" {
  var player = Improviser<Frozen<Clip>, Int>.new()
  player.learn(Frozen.of(Clip { name: "rain" }), 0)
  expect player.play(2).all(step => step.item.name == "rain")
}
