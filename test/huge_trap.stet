// Plays from a million items, nearly all of which are one trap, until the walk leaves it.
import improvise { Improviser }
import random

const size = 1_000_000
const verse_size = 100

fn main() {
  var player = Improviser<Int, Int, Int>.new(), rng = random.new(1)
  for position in 0..size {
    player.learn(position, if position < verse_size { -1 - position } else { position % 250_000 })
  }

  trap_start = verse_size + player.preferences.min_context
  trap_size = size - trap_start
  for played in 0..=3 * (trap_size + 32) {
    step = player.next(rng.next()) else panic("the player fell silent")
    if step.move != :break and step.position >= trap_start { continue }
    if step.move != :break or step.position >= trap_start { panic("only the way out is a break") }
    if played < trap_size { panic("the trap was left after only {played} steps") }
    return
  }

  panic("the trap held the walk for too long")
}
