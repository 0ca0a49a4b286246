// Finds best routes by trying every step after every run, with no help from the package.
import improvise { Preferences }
import ./trap_model { is_seamless }

pub data Request {
  keys: List<Int>,
  labels: List<Int?>,
  banned: Set<Int>,
  preferences: Preferences,
  guides: List<Int?>,
  ending: Int?,
}

// A route's breaks and misses, with the one that matters more first.
pub type Faults = (Int, Int)

pub data RouteModel { request: Request, known: Map<(Int, Int, Int), Faults?> = Map() }

// Returns the fewest faults from this step on, if it plays `position` and so makes a run of
// `length`. It returns none if no route does that.
pub fn RouteModel.faults(edit self, step: Int, place: Int, position: Int, length: Int) -> Faults? {
  preferences = @request.preferences
  if @request.banned.has(position) or length > preferences.max_run { return none }
  (first, second) = try @faults_after(step, position, length)

  guide = @request.guides[step]
  misses = if guide is not none and @request.labels[position] != guide { 1 } else { 0 }
  breaks = if is_seamless(@request.keys, place, position, preferences.min_context) { 0 } else { 1 }
  match preferences.guidance {
    :prefer => (first + breaks, second + misses)
    :insist => (first + misses, second + breaks)
  }
}

fn RouteModel.faults_after(edit self, step: Int, position: Int, length: Int) -> Faults? {
  if step + 1 == @request.guides.size {
    if @request.ending is some(key) and @request.keys[position] != key { return none }
    return (0, 0)
  }

  if @known.get((step, position, length)) is some(faults) { return faults }
  var found = List<Faults>()
  for next in 0..@request.keys.size {
    next_length = if next == position + 1 { length + 1 } else { 1 }
    if @faults(step + 1, position + 1, next, next_length) is some(faults) { found.push(faults) }
  }

  @known[(step, position, length)] = found.min()
  found.min()
}
