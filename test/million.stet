// Plays from a million items with the default preferences, but for a longer context. A count of
// each context says where a jump is possible, with no help from the oracle.
import improvise { Improviser, Preferences }
import random

const size = 1_000_000

// With two keys there are about as many contexts as places, so some have a match and some have
// none. The walk never circles in such a source, so a rut is no reason for a break.
const context_length = 20

fn main() {
  var rng = random.new(1)
  keys = List.filled_by(size, _ => u8(rng.below(2)))
  var player = Improviser<Int, Int, Int>.new(Preferences { min_context: context_length })
  var times_followed = Map<List<u8>, Int>()
  for position, key in keys {
    player.learn(position, Int(key))
    if position >= context_length { times_followed.increment(context_at(keys, position)) }
  }

  var from = size, run_length = 0, jumps = 0, breaks = 0
  for _ in 0..30_000 {
    step = player.next(rng.next()) else panic("the player fell silent")
    check(step.item == step.position and step.from == from, "a step is out of place")
    run_length = if step.position == from { run_length + 1 } else { 1 }
    check(run_length <= player.preferences.max_run, "a run is too long")
    match step.move {
      :copy => check(step.position == from, "a copy isn't the next item")
      :jump => {
        check(context_at(keys, step.position) == context_at(keys, from), "a jump has a seam")
        jumps += 1
      }
      :break => {
        own_count = if from < size { 1 } else { 0 }
        check(
          from < context_length or (times_followed.get(context_at(keys, from)) else 0) == own_count,
          "a break was made where a jump was possible",
        )
        breaks += 1
      }
    }

    from = step.position + 1
  }

  check(jumps > 100 and breaks > 100, "{jumps} jumps and {breaks} breaks are too few to judge")
}

fn context_at(keys: [u8], place: Int) -> List<u8> { copy keys[place - context_length..place] }

fn check(holds: Bool, problem: Str) {
  if not holds { panic("{problem}") }
}
