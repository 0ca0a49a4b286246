// Notices when a walk is going round in a small circle. Jumps alone may never lead out of one: a
// source that ends in "xyxy", and has no other "xy", can only go on with "xy" again.
import ./loops { Loop }
import ./position_set { PositionSet }

pub type RutDetector {
  pub readonly step_count: Size,
  last_played_at: Map<Size, Size>,
  pub readonly repeats_in_a_row: Size,
  // The closed loop that the walk was in when it last looked. All of that counts as heard.
  pub closed_loop: Loop,
  // Every position that was played, in order.
  pub readonly heard: ProofOnly<List<Size>>,
}
  claim @step_count == @heard.size
  claim every position, step in @last_played_at { @heard.get(step) == position }
  claim every step, position in @heard {
    @last_played_at.get(position) is some(last) and last >= step
  }

pub fn RutDetector.new() -> RutDetector {
  claim result.heard.is_empty() and result.repeats_in_a_row == 0
  claim result.closed_loop.is_empty()

  RutDetector {
    step_count: 0,
    last_played_at: Map(),
    repeats_in_a_row: 0,
    closed_loop: Loop.empty(),
    heard: proof_only([]),
  }
}

pub fn RutDetector.record(edit self, position: Size, patience: Int?) {
  claim @heard == old @heard + [position] and identical(@closed_loop, old @closed_loop)
  claim @repeats_in_a_row
    == if (old self).counts_as_repeat(position, patience) { old @repeats_in_a_row + 1 } else { 0 }

  if @is_repeat(position, patience) { @repeats_in_a_row += 1 } else { @repeats_in_a_row = 0 }
  @last_played_at[position] = @step_count
  @step_count += 1
  @heard = proof_only(@heard + [position])
}

// Says whether a position was played within the last `patience` steps, or is in the closed loop.
pub fn RutDetector.is_repeat(self, position: Size, patience: Int?) -> Bool {
  claim result == @counts_as_repeat(position, patience)

  steps = patience else return false
  @closed_loop.has(position)
    or (@last_played_at.get(position) is some(step) and @step_count - step <= steps)
}

pub fn RutDetector.is_in_rut(self, patience: Int?) -> Bool {
  patience is some(steps) and @repeats_in_a_row >= steps
}

// Returns the step from which nothing has been played but `positions`.
pub fn RutDetector.within_since(self, positions: PositionSet) -> Size {
  claim @is_within_since(positions.list, result)

  var since: Size = 0
  for position, step in @last_played_at {
    invariant every other, last in @last_played_at {
      _rest.has(other) or positions.has(other) or last < since
    }

    if step >= since and not positions.has(position) { since = step + 1 }
  }

  since
}

pub spec fn RutDetector.is_within_since(self, positions: [Size], since: Int) -> Bool {
  0 <= since <= @heard.size
    and (since == 0 or not positions.has(@heard[since - 1]))
    and every step in since..@heard.size { positions.has(@heard[step]) }
}

pub spec fn RutDetector.counts_as_repeat(self, position: Int, patience: Int?) -> Bool {
  patience is some(steps)
    and (@closed_loop.covers(position)
      or any step in max(@heard.size - steps, 0)..@heard.size { @heard[step] == position })
}
