// Learns and bans before every step in a large trap, while a guide holds the walk past its bound.
// Finding the trap again after each change would take an hour.
import improvise { Improviser }
import random

const verse_size = 200
const chorus_size = 100_000

fn main() {
  var player = Improviser<Int, Int>.new(), rng = random.new(1), learned: Size = 0
  for at in 0..verse_size { player.learn(at, -1 - at, "verse") }
  while learned < 3 * chorus_size { learn_chorus(edit player, edit learned) }

  began = Clock.monotonic()
  for turn in 0..1_200_000 {
    if turn % 64 == 0 { learn_chorus(edit player, edit learned) }
    player.unban(0, player.items.size)
    banned = verse_size + 10 + rng.below(chorus_size)
    player.ban(banned, banned + 1)
    step = player.next(rng.next(), guide: "chorus") else panic("the player fell silent")
    if step.move == :break { panic("the guide didn't hold the walk") }
    if Clock.monotonic() - began >= 30s { panic("only {turn} steps were played in time") }
  }

  player.unban(0, player.items.size)
  last = player.next(rng.next()) else panic("the player fell silent")
  if last.position >= verse_size + 2 { panic("the walk stayed once the guide was dropped") }
}

fn learn_chorus(edit player: Improviser<Int, Int>, edit learned: Size) {
  player.learn(player.items.size, learned % chorus_size, "chorus")
  learned += 1
}
