// Works out what the best route costs from each step of a plan, and each place in the source.
//
// A route is a series of runs, joined by *leaps*, which are jumps or breaks. Working back from the
// last step, a run costs the least, over the steps where it could end, of its misses up to there
// and the best leap from there. So no table has to count how long the run has been.

part proofs/routes

import ./sliding_min { Cost, SlidingMin, add_costs, impossible }

// All that a plan's costs depend on.
pub data Chart<Label: Equal + Copy + Owned> {
  // For each place, a number that it shares with those that an ordinary jump leads to.
  groups: List<Size>,
  // These three are by position.
  labels: List<Label?>,
  is_banned: List<Bool>,
  may_end: List<Bool>,
  guides: List<Label?>,
  max_run: Int,
  break_cost: Cost,
  miss_cost: Cost,
}
  where groups.size == labels.size + 1
    and groups.all(group => group <= labels.size)
    and is_banned.size == labels.size
    and may_end.size == labels.size
    and max_run >= 1

// The source positions that were last played in a row, up to but not including `end`.
pub data Run { end: Size, length: Size }

// Each cost is for the rest of the plan, from the step that's its row.
pub type RouteCosts<Label: Equal + Copy + Owned> {
  pub readonly chart: Chart<Label>,
  // By position, if the step starts a run there. This leaves out the leap that gets there.
  landings: List<List<Cost>>,
  // By place, if the step leaps from there. An extra row is for ending there.
  leaps: List<List<Cost>>,
}
  claim @landings.size == @chart.guides.size and @leaps.size == @chart.guides.size + 1
  claim every step, row in @landings { @chart.are_landings(step, row) }
  claim every step, row in @leaps { @chart.are_leaps(step, row) }

pub fn RouteCosts.new(take chart: Chart<Label>) -> RouteCosts<Label> {
  claim identical(result.chart, old chart)

  size = chart.labels.size
  length = chart.guides.size
  var landings = List.filled(length, List<Cost>()), leaps = List.filled(length + 1, List<Cost>())

  // A run moves one place at each step, so its place plus the steps that are left stays the same.
  // For each such sum, a window holds what the run would cost if it ended at each later step.
  var windows = List.filled(size + length + 1, SlidingMin.new())
  for step in reverse 0..length + 1 {
    invariant windows.size == size + length + 1
      and landings.size == length
      and leaps.size == length + 1
    invariant every done in step..length { chart.are_landings(done, landings[done]) }
    invariant every done in step..length + 1 { chart.are_leaps(done, leaps[done]) }
    invariant every at, window in windows {
      if at >= length - step { chart.holds_runs(window, step, at - (length - step)) }
    }

    edit runs = windows[length - step..length - step + size + 1]
    if step == length {
      leaps[step] = List.filled_by(size + 1, place => chart.end_cost(place))
    } else {
      landings[step] = chart.price_landings(step, edit runs)
      leaps[step] = chart.price_leaps(landings[step], proof_only(step))
    }

    chart.end_runs(step, leaps[step], edit runs)
  }

  RouteCosts { chart, landings, leaps }
}

// Returns, for each position, the least that the rest of the plan costs if this step plays it.
// `place` is only apart from the end of the run after a restart.
pub fn RouteCosts.by_position(self, step: Size, place: Size, run: Run) -> List<Cost> {
  require step < @chart.guides.size, place <= @chart.labels.size
  claim result.size == @chart.labels.size
  claim every position, cost in result {
    cost
      == @chart.best_via(step, Spot { place, run_end: run.end, run_length: run.length }, position)
  }

  List.filled_by(@chart.labels.size, position => {
    rest = if position == run.end { @price_going_on(step, run) } else { @landings[step][position] }
    add_costs(@chart.seam_cost(place, position), rest)
  })
}

// The run that's under way has less room than a new one, so each of its ends is tried in turn.
fn RouteCosts.price_going_on(self, step: Size, run: Run) -> Cost {
  require step < @chart.guides.size, run.end < @chart.labels.size
  spec last_end = @chart.last_end(step, run.length)
  claim result
    == if step < last_end { @chart.best_playing(step, run.end, last_end) } else { impossible }

  left = min(@chart.guides.size - step, @chart.labels.size - run.end)
  var cost: Cost = impossible
  for ahead in reverse 0..min(@chart.max_run - run.length, left) {
    invariant ahead < 0
      or cost
        == if step + ahead < last_end and ahead < left {
          @chart.best_playing(step + ahead, run.end + ahead, last_end)
        } else {
          impossible
        }

    invariant ahead >= 0 or cost == impossible

    rest = min(cost, @leaps[step + ahead + 1][run.end + ahead + 1])
    cost = add_costs(@chart.item_cost(step + ahead, run.end + ahead), rest)
  }

  cost
}

fn Chart.price_landings(self, step: Size, edit runs: [SlidingMin]) -> List<Cost> {
  require step < @guides.size, runs.size == @groups.size
  proved require every place, run in runs { @holds_runs(run, step + 1, place + 1) }
  claim @are_landings(step, result)
  claim every place, run in runs { @holds_copies(run, step, place) }

  var costs = List<Cost>.filled(@labels.size, impossible)
  for position in 0..@labels.size {
    costs[position] = @extend_run(step, position, edit runs[position])
  }

  costs
}

// Moves a run's start back to this step, and returns what it then costs.
fn Chart.extend_run(self, step: Size, position: Size, edit run: SlidingMin) -> Cost {
  require step < @guides.size, position < @labels.size
  proved require @holds_runs(run, step + 1, position + 1)
  claim @holds_copies(run, step, position) and result == @best_landing(step, position)

  run.drop_after(step + min(@max_run, @guides.size - step))
  run.charge(@item_cost(step, position))
  run.least()
}

// Lets each run end at this step.
fn Chart.end_runs(self, step: Size, leaps: [Cost], edit runs: [SlidingMin]) {
  require step <= @guides.size, runs.size == leaps.size
  proved require @are_leaps(step, leaps)
  proved require every place, run in runs { @holds_copies(run, step, place) }
  claim every place, run in runs { @holds_runs(run, step, place) }

  for place, cost in leaps {
    invariant every done in 0..place { @holds_runs(runs[done], step, done) }
    invariant every other in place..runs.size { @holds_copies(runs[other], step, other) }

    runs[place].push(step, cost)
  }
}

fn Chart.price_leaps(self, landings: [Cost], step: ProofOnly<Int>) -> List<Cost> {
  require landings.size == @labels.size
  proved require 0 <= step < @guides.size and @are_landings(step, landings)
  claim @are_leaps(step, result)

  var anywhere = BestTwo {}, by_group = List.filled(@groups.size, BestTwo {})
  for position, cost in landings {
    invariant anywhere.is_before(position) and every two in by_group { two.is_before(position) }
    invariant every place in 0..@groups.size {
      @best_leap(step, place, position) == min(
        by_group[@groups[place]].least_except(place),
        @break_cost + anywhere.least_except(place),
      )
    }

    anywhere.offer(position, cost)
    by_group[@groups[position]].offer(position, cost)
  }

  List.filled_by(@groups.size, place => {
    by_break = add_costs(@break_cost, anywhere.least_except(place))
    min(by_group[@groups[place]].least_except(place), by_break)
  })
}

// A leap can't land on the position that a copy would play, so the second best is needed too.
data BestTwo { position: Size = 0, best: Cost = impossible, second: Cost = impossible }

fn BestTwo.offer(edit self, position: Size, cost: Cost) {
  proved require @is_before(position)
  claim @is_before(position + 1)
  claim every other: Int {
    @least_except(other)
      == min((old self).least_except(other), if other == position { impossible } else { cost })
  }

  if cost < @best {
    self = BestTwo { position, best: cost, second: @best }
  } else {
    @second = min(@second, cost)
  }
}

fn BestTwo.least_except(self, position: Int) -> Cost {
  if position == @position { @second } else { @best }
}

fn Chart.item_cost(self, step: Int, position: Int) -> Cost {
  require 0 <= step < @guides.size, 0 <= position < @labels.size

  if @is_banned[position] { return impossible }
  if @guides[step] is none or @labels[position] == @guides[step] { 0 } else { @miss_cost }
}

fn Chart.seam_cost(self, place: Int, position: Int) -> Cost {
  require 0 <= place < @groups.size, 0 <= position < @groups.size

  if @groups[place] == @groups[position] { 0 } else { @break_cost }
}

fn Chart.end_cost(self, place: Int) -> Cost {
  require place <= @labels.size

  if place > 0 and @may_end[place - 1] { 0 } else { impossible }
}

// The claims are written in terms of these definitions. Those named `best` try every route, and
// give the least that the plan can cost from `step` on.

// Where the walk is.
pub spec data Spot { place: Int, run_end: Int, run_length: Int }

pub spec fn Spot.after(self, position: Int) -> Spot {
  Spot {
    place: position + 1,
    run_end: position + 1,
    run_length: if position == @run_end { @run_length + 1 } else { 1 },
  }
}

// The step plays `position`.
pub spec fn Chart.best_via(self, step: Int, spot: Spot, position: Int) -> Int {
  if not (0 <= spot.place <= @labels.size and 0 <= position < @labels.size) { return impossible }
  length = spot.after(position).run_length
  if length > @max_run { return impossible }
  rest = @best_playing(step, position, @last_end(step + 1, length))
  min(@seam_cost(spot.place, position) + rest, impossible)
}

pub spec fn Chart.best_from(self, step: Int, spot: Spot) -> Int {
  @best(step, spot.place, @last_end(step, spot.run_length))
}

// The step by which a run has to end, if it has this length before `step`.
spec fn Chart.last_end(self, step: Int, length: Int) -> Int {
  min(step + @max_run - length, @guides.size)
}

// The walk is at `place`, in a run that has to end by the step `last_end`.
spec fn Chart.best(self, step: Int, place: Int, last_end: Int) -> Int {
  claim 0 <= result <= impossible
  decreases (@guides.size - step, @labels.size + 2)

  if not (0 <= step <= @guides.size and 0 <= place <= @labels.size) { return impossible }
  if step == @guides.size { return @end_cost(place) }
  leap = @best_leap(step, place, @labels.size)
  if step < last_end { min(leap, @best_playing(step, place, last_end)) } else { leap }
}

// The step leaps to one of the first `count` positions.
spec fn Chart.best_leap(self, step: Int, place: Int, count: Int) -> Int {
  claim 0 <= result <= impossible
  decreases (@guides.size - step, count + 1)

  if not (0 <= step < @guides.size and 0 <= place <= @labels.size and 0 < count <= @labels.size) {
    return impossible
  }

  position = count - 1
  others = @best_leap(step, place, position)
  if position == place { return others }
  min(others, @seam_cost(place, position) + @best_playing(step, position, @last_end(step, 0)))
}

spec fn Chart.best_playing(self, step: Int, position: Int, last_end: Int) -> Int {
  claim 0 <= result <= impossible
  decreases (@guides.size - step, 0)

  if not (0 <= step < @guides.size and 0 <= position < @labels.size) { return impossible }
  min(@item_cost(step, position) + @best(step + 1, position + 1, last_end), impossible)
}

spec fn Chart.best_landing(self, step: Int, position: Int) -> Int {
  @best_playing(step, position, @last_end(step, 0))
}
