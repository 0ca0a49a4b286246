// Notices when a walk is going round in a small circle. Jumps alone may never lead out of one: a
// source that ends in "xyxy", and has no other "xy", can only go on with "xy" again.

pub type RutDetector {
  step_count: Size,
  last_played_at: Map<Size, Size>,
  pub readonly repeats_in_a_row: Size,
  // Every position that was played, in order.
  pub readonly heard: ProofOnly<List<Size>>,
}
  claim @step_count == @heard.size
  claim every position, step in @last_played_at { @heard.get(step) == position }
  claim every step, position in @heard {
    @last_played_at.get(position) is some(last) and last >= step
  }

pub fn RutDetector.new() -> RutDetector {
  claim result.heard.is_empty() and result.repeats_in_a_row == 0

  RutDetector { step_count: 0, last_played_at: Map(), repeats_in_a_row: 0, heard: proof_only([]) }
}

pub fn RutDetector.record(edit self, position: Size, patience: Int?) {
  claim @heard == old @heard + [position]
  claim @repeats_in_a_row
    == if was_heard_lately(old @heard, position, patience) { old @repeats_in_a_row + 1 } else { 0 }

  if @is_repeat(position, patience) { @repeats_in_a_row += 1 } else { @repeats_in_a_row = 0 }
  @last_played_at[position] = @step_count
  @step_count += 1
  @heard = proof_only(@heard + [position])
}

// Says whether a position was played within the last `patience` steps.
pub fn RutDetector.is_repeat(self, position: Size, patience: Int?) -> Bool {
  claim result == was_heard_lately(@heard, position, patience)

  steps = patience else return false
  @last_played_at.get(position) is some(step) and @step_count - step <= steps
}

pub fn RutDetector.is_in_rut(self, patience: Int?) -> Bool {
  patience is some(steps) and @repeats_in_a_row >= steps
}

pub spec fn was_heard_lately(heard: [Size], position: Int, patience: Int?) -> Bool {
  patience is some(steps)
    and any step in max(heard.size - steps, 0)..heard.size { heard[step] == position }
}
