// Notices when a walk is going round in a small circle. Jumps alone may never lead out of one: a
// source that ends in "xyxy", and has no other "xy", can only go on with "xy" again.

pub type RutDetector { step_count: Size, last_played_at: Map<Size, Size>, repeats_in_a_row: Size }

pub fn RutDetector.new() -> RutDetector {
  RutDetector { step_count: 0, last_played_at: Map(), repeats_in_a_row: 0 }
}

pub fn RutDetector.record(edit self, position: Size, patience: Int?) {
  if @is_repeat(position, patience) { @repeats_in_a_row += 1 } else { @repeats_in_a_row = 0 }
  @last_played_at[position] = @step_count
  @step_count += 1
}

// Says whether a position was played within the last `patience` steps.
pub fn RutDetector.is_repeat(self, position: Size, patience: Int?) -> Bool {
  steps = patience else return false
  @last_played_at.get(position) is some(step) and @step_count - step <= steps
}

pub fn RutDetector.is_in_rut(self, patience: Int?) -> Bool {
  patience is some(steps) and @repeats_in_a_row >= steps
}
