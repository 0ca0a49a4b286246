// What the tables and windows hold, and why a best route can be chosen a step at a time. Nothing
// here is built.
part of routes

spec fn Chart.are_landings(self, step: Int, row: [Cost]) -> Bool {
  row.size == @labels.size and every position, cost in row { cost == @best_landing(step, position) }
}

spec fn Chart.are_leaps(self, step: Int, row: [Cost]) -> Bool {
  row.size == @groups.size and every place, cost in row { cost == @best(step, place, step) }
}

// The window has the runs from this step and place, with the one that ends at once.
spec fn Chart.holds_runs(self, window: SlidingMin, step: Int, place: Int) -> Bool {
  opaque

  window.is_after(step - 1)
    and if step > @guides.size or place > @labels.size {
      every last: Int { window.least_through(last) == impossible }
    } else {
      every last in step..=@last_end(step, 0) {
        window.least_through(last) == @best(step, place, last)
      }
    }
}

// It has them all but that one.
spec fn Chart.holds_copies(self, window: SlidingMin, step: Int, place: Int) -> Bool {
  opaque

  window.is_after(step) and every last in step + 1..=@last_end(step, 0) {
    window.least_through(last) == @best_playing(step, place, last)
  }
}

// Nothing has been offered from this position on.
spec fn BestTwo.is_before(self, position: Int) -> Bool {
  @best <= @second and (@position < position or @best == impossible)
}

pub spec fn Chart.is_dead_end(self, step: Int, spot: Spot) -> Bool {
  every position in 0..@labels.size { @best_via(step, spot, position) == impossible }
}

pub spec fn Chart.is_cheapest(self, step: Int, spot: Spot, position: Int) -> Bool {
  cost = @best_via(step, spot, position)
  cost < impossible and every other in 0..@labels.size { cost <= @best_via(step, spot, other) }
}

pub proof fn best_is_least<Label: Equal + Copy + Owned>(
  chart: Chart<Label>,
  step: Int,
  spot: Spot,
) {
  require 0 <= step < chart.guides.size
  require 0 <= spot.place <= chart.labels.size, spot.place == spot.run_end

  spec best = chart.best_from(step, spot)
  claim every position in 0..chart.labels.size { best <= chart.best_via(step, spot, position) }
  claim best == impossible
    or any position in 0..chart.labels.size { best == chart.best_via(step, spot, position) }
}

pub proof fn best_at_end<Label: Equal + Copy + Owned>(chart: Chart<Label>, spot: Spot) {
  require 0 < spot.place <= chart.labels.size
  claim chart.best_from(chart.guides.size, spot)
    == if chart.may_end[spot.place - 1] { 0 } else { impossible }
}
