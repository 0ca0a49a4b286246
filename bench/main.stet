// Times learning and playing, on ordinary sources and on the ones that are hardest for the package.
import improvise { Improviser, Preferences }
import random

const step_count = 500

type Source = twelve_keys | two_keys | all_alike | all_different

fn key_at(source: Source, position: Int, edit rng: random.Rng) -> Int {
  match source {
    :twelve_keys => rng.below(12)
    :two_keys => rng.below(2)
    :all_alike => 0
    :all_different => position
  }
}

fn time_steps(edit player: Improviser<Int, Int, Int>, guide: Int?) -> Text {
  var total = 0s, slowest = 0s
  for number in 0..step_count {
    start = Clock.monotonic()
    _ = player.next(u64(number), guide) else panic("most of the source may be played")
    taken = Clock.monotonic() - start
    total += taken
    slowest = max(slowest, taken)
  }

  "mean {total.micros() / step_count} us, slowest {slowest.micros()} us"
}

fn main() {
  var rng = random.new(1)
  for size in [10_000, 1_000_000] {
    for source in Source.all {
      var player = Improviser<Int, Int, Int>.new(Preferences { recency_half_life: size / 4 })
      start = Clock.monotonic()
      for position in 0..size {
        player.learn(position, key_at(source, position, edit rng), position / 16 % 4)
      }

      Console.print("{size} items, {source.name}: learned in {(Clock.monotonic() - start).ms()} ms")
      for position in 0..size by 1000 { player.ban(position, position + 10) }
      Console.print("  no guide:       {time_steps(edit player, none)}")
      Console.print("  a known label:  {time_steps(edit player, 1)}")
      Console.print("  an unknown one: {time_steps(edit player, 99)}")
    }
  }
}
