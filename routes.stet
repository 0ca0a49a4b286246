// Works out what the best route costs from each step of a plan, and each place in the source.
//
// A route is a series of runs, joined by *leaps*, which are jumps or breaks. Working back from the
// last step, a run costs the least, over the steps where it could end, of its misses up to there
// and the best leap from there. So no table has to count how long the run has been.
import ./sliding_min { Cost, SlidingMin, add_costs, impossible }

// All that a plan's costs depend on.
pub data Chart<Label: Equal + Copy + Owned> {
  // For each place, a number that it shares with those that an ordinary jump leads to.
  groups: List<Size>,
  // These three are by position.
  labels: List<Label?>,
  is_banned: List<Bool>,
  may_end: List<Bool>,
  guides: List<Label?>,
  max_run: Int,
  break_cost: Cost,
  miss_cost: Cost,
}

// The source positions that were last played in a row, up to but not including `end`.
pub data Run { end: Size, length: Size }

// Each cost is for the rest of the plan, from the step that's its row.
pub type RouteCosts<Label: Equal + Copy + Owned> {
  pub readonly chart: Chart<Label>,
  // By position, if the step starts a run there. This leaves out the leap that gets there.
  landings: List<List<Cost>>,
  // By place, if the step leaps from there. An extra row is for ending there.
  leaps: List<List<Cost>>,
}

pub fn RouteCosts.new(take chart: Chart<Label>) -> RouteCosts<Label> {
  size = chart.labels.size
  length = chart.guides.size
  var landings = List.filled(length, List<Cost>()), leaps = List.filled(length + 1, List<Cost>())

  // A run moves one place at each step, so its place plus the steps that are left stays the same.
  // For each such sum, a window holds what the run would cost if it ended at each later step.
  var windows = List.filled(size + length + 1, SlidingMin.new())
  for step in reverse 0..length + 1 {
    edit runs = windows[length - step..length - step + size + 1]
    if step == length {
      leaps[step] = List.filled_by(size + 1, place => chart.end_cost(place))
    } else {
      landings[step] = chart.price_landings(step, edit runs)
      leaps[step] = chart.price_leaps(landings[step])
    }

    for place, cost in leaps[step] { runs[place].push(step, cost) }
  }

  RouteCosts { chart, landings, leaps }
}

// Returns, for each position, the least that the rest of the plan costs if this step plays it.
// `place` is only apart from the end of the run after a restart.
pub fn RouteCosts.by_position(self, step: Size, place: Size, run: Run) -> List<Cost> {
  List.filled_by(@chart.labels.size, position => {
    rest = if position == run.end { @price_going_on(step, run) } else { @landings[step][position] }
    add_costs(@chart.seam_cost(place, position), rest)
  })
}

// The run that's under way has less room than a new one, so each of its ends is tried in turn.
fn RouteCosts.price_going_on(self, step: Size, run: Run) -> Cost {
  left = min(@chart.guides.size - step, @chart.labels.size - run.end)
  var cost: Cost = impossible
  for ahead in reverse 0..min(@chart.max_run - run.length, left) {
    rest = min(cost, @leaps[step + ahead + 1][run.end + ahead + 1])
    cost = add_costs(@chart.item_cost(step + ahead, run.end + ahead), rest)
  }

  cost
}

// Moves each run's start back to this step, and returns what the runs then cost.
fn Chart.price_landings(self, step: Size, edit runs: [SlidingMin]) -> List<Cost> {
  last_end = step + min(@max_run, @guides.size - step)
  var costs = List<Cost>.filled(@labels.size, impossible)
  for position in 0..@labels.size {
    edit run = runs[position]
    run.drop_after(last_end)
    run.charge(@item_cost(step, position))
    costs[position] = run.least()
  }

  costs
}

fn Chart.price_leaps(self, landings: [Cost]) -> List<Cost> {
  var anywhere = BestTwo {}, by_group = List.filled(@groups.size, BestTwo {})
  for position, cost in landings {
    anywhere.offer(position, cost)
    by_group[@groups[position]].offer(position, cost)
  }

  List.filled_by(@groups.size, place => {
    by_break = add_costs(@break_cost, anywhere.least_except(place))
    min(by_group[@groups[place]].least_except(place), by_break)
  })
}

// A leap can't land on the position that a copy would play, so the second best is needed too.
data BestTwo { position: Size = 0, best: Cost = impossible, second: Cost = impossible }

fn BestTwo.offer(edit self, position: Size, cost: Cost) {
  if cost < @best {
    self = BestTwo { position, best: cost, second: @best }
  } else {
    @second = min(@second, cost)
  }
}

fn BestTwo.least_except(self, position: Int) -> Cost {
  if position == @position { @second } else { @best }
}

fn Chart.item_cost(self, step: Int, position: Int) -> Cost {
  if @is_banned[position] { return impossible }
  if @guides[step] is none or @labels[position] == @guides[step] { 0 } else { @miss_cost }
}

fn Chart.seam_cost(self, place: Int, position: Int) -> Cost {
  if @groups[place] == @groups[position] { 0 } else { @break_cost }
}

fn Chart.end_cost(self, place: Int) -> Cost {
  if place > 0 and @may_end[place - 1] { 0 } else { impossible }
}
