// Times learning, playing, quoting and planning, on ordinary sources and on the ones that are
// hardest for the package.
import improvise { Improviser, Positive, Preferences }
import random

type Source = twelve_keys | two_keys | all_alike | all_different

fn key_at(source: Source, position: Int, edit rng: random.Rng) -> Int {
  match source {
    :twelve_keys => rng.below(12)
    :two_keys => rng.below(2)
    :all_alike => 0
    :all_different => position
  }
}

fn time_steps(
  edit player: Improviser<Int, Int, Int>,
  guide: Int?,
  step_count: Positive = 500,
) -> Text {
  var total = 0s, slowest = 0s
  for number in 0..step_count {
    start = Clock.monotonic()
    _ = player.next(u64(number), guide) else panic("most of the source may be played")
    taken = Clock.monotonic() - start
    total += taken
    slowest = max(slowest, taken)
  }

  "mean {total.micros() / step_count} us, slowest {slowest.micros()} us"
}

// As many steps as `time_steps` plays, from between two bans.
fn time_quotes(edit player: Improviser<Int, Int, Int>) -> Text {
  start = Clock.monotonic()
  for _ in 0..50 {
    _ = player.quote(5100, 5110) else panic("the passage may be played")
  }

  "mean {(Clock.monotonic() - start).micros() / 500} us"
}

fn time_plans(edit player: Improviser<Int, Int, Int>, edit rng: random.Rng) {
  for max_run in [1, 16, 1_000_000] {
    player.preferences.max_run = max_run
    guides = List.filled_by(96, _ => some(rng.below(4)))
    start = Clock.monotonic()
    _ = player.plan(rng.next(), guides) else panic("most of the source may be played")
    Console.print("  a plan of 96, with runs of {max_run}: {(Clock.monotonic() - start).ms()} ms")
  }
}

// The source ends with a chorus, three times over, and the walk has time to leave it.
fn time_trap(size: Size, chorus_size: Positive) {
  var player = Improviser<Int, Int, Int>.new()
  for position in 0..size - 3 * chorus_size { player.learn(position, -1 - position, 0) }
  for at in 0..3 * chorus_size { player.learn(player.items.size, at % chorus_size, 1) }

  step_count = max(6 * chorus_size, 2000)
  Console.print("{size} items, ending in a trap of about {3 * chorus_size}")
  Console.print("  its own label:  {time_steps(edit player, 1, step_count)}")
  Console.print("  no guide:       {time_steps(edit player, none)}")
}

fn main() {
  var rng = random.new(1)
  for size in [10_000, 1_000_000] {
    for source in Source.all {
      var player = Improviser<Int, Int, Int>.new(Preferences { recency_half_life: size / 4 })
      start = Clock.monotonic()
      for position in 0..size {
        player.learn(position, key_at(source, position, edit rng), position / 16 % 4)
      }

      Console.print("{size} items, {source.name}: learned in {(Clock.monotonic() - start).ms()} ms")
      for position in 0..size by 1000 { player.ban(position, position + 10) }
      Console.print("  no guide:       {time_steps(edit player, none)}")
      Console.print("  a known label:  {time_steps(edit player, 1)}")
      Console.print("  an unknown one: {time_steps(edit player, 99)}")
      Console.print("  a quoted step:  {time_quotes(edit player)}")
      time_plans(edit player, edit rng)
    }

    time_trap(size, 40)
    time_trap(size, size / 3 - 100)
  }
}
