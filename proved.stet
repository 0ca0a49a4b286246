// Laws about several steps, as a listener would check them. This file is only here for its proofs.
import ./improvise { Improviser }

pub type Event = learn(Text, Int) | ban(Size, Size) | unban(Size, Size) | restart | play(u64, Text?)

// Returns the positions that were played. The claim looks only at those, and not at the player's
// own count of its run.
pub fn perform(edit player: Improviser<Text, Int>, events: [Event]) -> List<Size> {
  claim has_no_run_over(result, old player.preferences.max_run)

  var heard = List<Size>()
  for event in events {
    // The player's own run covers any run that `heard` ends with.
    invariant if heard.last() is some(last) {
      player.run_length() > 0 and player.run_end() == last + 1
    }

    invariant every start in 0..heard.size {
      if is_run(heard, start, heard.size) { heard.size - start <= player.run_length() }
    }

    match event {
      :learn(item, key) => player.learn(item, key)
      :ban(start, end) => player.ban(start, end)
      :unban(start, end) => player.unban(start, end)
      :restart => player.restart()
      :play(number, guide) => if player.next(number, guide) is some(step) {
        heard.push(step.position)
      }
    }
  }

  heard
}

// Asking for a label that's only preferred never causes a break: without the guide there would have
// been one too, whatever the random numbers.
pub fn guide_causes_break(
  player: Improviser<Text, Int>,
  guide: Text?,
  numbers: (u64, u64),
) -> Bool {
  claim if player.preferences.guidance == :prefer { not result }

  var guided = copy player, unguided = copy player
  guided.next(numbers.0, guide)?.move == :break and unguided.next(numbers.1)?.move != :break
}

spec fn is_run(positions: [Size], start: Int, end: Int) -> Bool {
  0 <= start
    and end <= positions.size
    and every at in start + 1..end { positions[at] == positions[at - 1] + 1 }
}

spec fn has_no_run_over(positions: [Size], limit: Int) -> Bool {
  every start in 0..positions.size { not is_run(positions, start, start + limit + 1) }
}
