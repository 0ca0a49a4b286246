// Plans 96 steps from 10,000 items within a quarter of a second, and then plans from a million.
import improvise { Improviser, Preferences }
import random

fn player_of(size: Size, key_count: Int) -> Improviser<Int, Int, Int> {
  var player = Improviser<Int, Int, Int>.new(Preferences { guidance: :insist })
  for position in 0..size { player.learn(position, position % key_count, position % 3) }
  player
}

fn time_plan(
  edit player: Improviser<Int, Int, Int>,
  length: Size,
  edit rng: random.Rng,
) -> Duration {
  guides = List.filled_by(length, _ => some(rng.below(3)))
  start = Clock.monotonic()
  steps = player.plan(rng.next(), guides) else panic("there was no route")
  taken = Clock.monotonic() - start
  if steps.map(step => step.label) != guides { panic("a label that's insisted on was missed") }
  taken
}

fn main() {
  var rng = random.new(1)
  for key_count in [1, 12, 10_000] {
    var player = player_of(10_000, key_count)
    for max_run in [1, 48, 1_000_000] {
      player.preferences.max_run = max_run

      // Other scripts run beside this one, so it has a few tries.
      times = List.filled_by(5, _ => time_plan(edit player, 96, edit rng))
      if times.all(taken => taken >= 250ms) {
        panic("with {key_count} keys and runs of {max_run}, plans took {times}")
      }
    }
  }

  var huge = player_of(1_000_000, 12)
  _ = time_plan(edit huge, 16, edit rng)
}
