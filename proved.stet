// Laws about several steps, as a listener would check them. This file is only here for its proofs.

// A panic would stop the host's performance, so every index is proved, in all that this imports.
// The line can't go in a module that users import. Their releases would have to prove it again,
// and would fail, since they don't prove the claims that it rests on.
must only panic explicitly

import ./improvise {
  Improviser, Positive, Spot, Step, long_stay_ends, look_comes_in_time, loop_leaves_room, next_look,
  route_of, traps_are_apart,
}

pub data Passage { start: Size, end: Size } where start <= end

pub type Event =
  | learn(Text, Int)
  | ban(Passage)
  | unban(Passage)
  | restart
  | play(u64, Text?)
  | plan(u64, List<Text?>, Int?)
  | quote(Passage)

// Returns the positions that were played. The claim looks only at those, and not at the player's
// own count of its run.
pub fn perform(edit player: Improviser<Text, Int>, events: [Event]) -> List<Size> {
  claim has_no_run_over(result, old player.preferences.max_run)

  var heard = List<Size>()
  for event in events {
    // The player's own run covers any run that `heard` ends with.
    invariant if heard.last() is some(last) {
      player.run_length() > 0 and player.run_end() == last + 1
    }

    invariant every start in 0..heard.size {
      if is_run(heard, start, heard.size) { heard.size - start <= player.run_length() }
    }

    match event {
      :learn(item, key) => player.learn(item, key)
      :ban(passage) => player.ban(passage.start, passage.end)
      :unban(passage) => player.unban(passage.start, passage.end)
      :restart => player.restart()
      :play(number, guide) => if player.next(number, guide) is some(step) {
        heard.push(step.position)
      }
      :plan(number, guides, ending) => {
        spec before = player
        steps = player.plan(number, guides, ending) else continue
        hear_route(edit heard, steps, proof_only(before))
      }
      :quote(passage) => {
        spec before = player
        steps = player.quote(passage.start, passage.end) else continue
        hear_route(edit heard, steps, proof_only(before))
      }
    }
  }

  heard
}

fn hear_route(
  edit heard: List<Size>,
  steps: [Step<Text>],
  before: ProofOnly<Improviser<Text, Int>>,
) {
  spec route = route_of(steps)
  spec limit = before.preferences.max_run
  proved require before.may_follow(route)
  proved require has_no_run_over(heard, limit) and covers_run(before.spot(), heard)
  claim has_no_run_over(heard, limit) and covers_run(before.spot_after(route), heard)

  for at, step in steps {
    invariant has_no_run_over(heard, limit) and covers_run(before.spot_after(route[..at]), heard)

    heard.push(step.position)
  }
}

// Asking for a label that's only preferred never causes a break: without the guide there would have
// been one too, whatever the random numbers.
pub fn guide_causes_break(
  player: Improviser<Text, Int>,
  guide: Text?,
  numbers: (u64, u64),
) -> Bool {
  claim if player.preferences.guidance == :prefer { not result }

  var guided = copy player, unguided = copy player
  guided.next(numbers.0, guide)?.move == :break and unguided.next(numbers.1)?.move != :break
}

pub data Turn { restarts: Bool, number: u64 }

// Plays with no guide, and returns how many steps in a row are in the trap. The player may have any
// past, and may restart before any step.
pub fn time_stay(
  edit player: Improviser<Text, Int>,
  trap: List<Size>,
  patience: Positive,
  turns: [Turn],
) -> Int {
  proved require player.preferences.patience == patience and player.is_trap(trap)
  claim result <= 3 * (trap.size + patience)

  spec start = player.heard().size
  spec look = next_look(start, max(trap.size, patience + 1))
  spec due = 2 * (trap.size + patience)
  proof look_comes_in_time(start, max(trap.size, patience + 1))
  for steps, turn in turns {
    invariant player.preferences.patience == patience and player.is_trap(trap)
    invariant player.heard().size == start + steps and player.has_stayed_in(trap, steps)
    invariant start + steps <= look or player.has_noticed_trap()
    invariant steps <= player.heard().size % patience or player.has_room_outside(trap)

    // After a restart, a rut's break may land in the trap, but then the rut is over.
    invariant steps <= due or (steps == due + 1 and player.repeats_in_a_row() == 0)

    if turn.restarts { player.restart() }
    prove if steps >= due { player.must_break_out_of(trap) or player.is_led_out_of(trap) } by {
      long_stay_ends(player, trap, patience)
    }

    spec before = player
    step = player.next(turn.number) else return steps
    if not trap.has(step.position) { return steps }
    prove if steps >= due { before.leaves_rut(step.position) } by {
      traps_are_apart(before, trap, patience)
    }

    proof loop_leaves_room(player, trap, patience)
  }

  turns.size
}

spec fn is_run(positions: [Size], start: Int, end: Int) -> Bool {
  0 <= start
    and end <= positions.size
    and every at in start + 1..end { positions[at] == positions[at - 1] + 1 }
}

spec fn covers_run(spot: Spot, heard: [Size]) -> Bool {
  (if heard.last() is some(last) { spot.run_length > 0 and spot.run_end == last + 1 })
    and every start in 0..heard.size {
      if is_run(heard, start, heard.size) { heard.size - start <= spot.run_length }
    }
}

spec fn has_no_run_over(positions: [Size], limit: Int) -> Bool {
  every start in 0..positions.size { not is_run(positions, start, start + limit + 1) }
}
