// Quotes from a million items: first all of them, and then many short passages, whose time mustn't
// depend on the size of the source.
import improvise { Improviser, Preferences }
import random

const size = 1_000_000

fn main() {
  var player = Improviser<Int, Int, Int>.new(Preferences { max_run: size }), rng = random.new(1)
  for position in 0..size { player.learn(position, position % 250_000) }

  whole = player.quote(0, size) else panic("the whole source was refused")
  if whole.map(step => step.item) != player.items { panic("the quote isn't the source") }

  // These take some milliseconds. With a pass over the source for each, they'd take many seconds.
  player.ban(size - 1, size)
  began = Clock.monotonic()
  for _ in 0..20_000 {
    start = rng.below(size - 8)
    if player.quote(start, start + 8) is none { panic("a short passage was refused") }
    if player.quote(start, size) is not none { panic("a banned item was played") }
  }

  taken = Clock.monotonic() - began
  if taken >= 2s { panic("the short quotes took {taken}") }
}
