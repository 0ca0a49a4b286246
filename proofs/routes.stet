// What the tables and windows hold, and why a best route can be chosen a step at a time. Nothing
// here is built.
part of routes

spec fn Chart.are_landings(self, step: Int, row: [Cost]) -> Bool {
  row.size == @labels.size and every position, cost in row { cost == @best_landing(step, position) }
}

spec fn Chart.are_leaps(self, step: Int, row: [Cost]) -> Bool {
  row.size == @groups.size and every place, cost in row { cost == @best(step, place, step) }
}

// The window has the runs from this step and place, with the one that ends at once.
spec fn Chart.holds_runs(self, window: SlidingMin, step: Int, place: Int) -> Bool {
  opaque

  window.is_after(step - 1)
    and if step > @guides.size or place > @labels.size {
      every last: Int { window.least_through(last) == impossible }
    } else {
      every last in step..=@last_end(step, 0) {
        window.least_through(last) == @best(step, place, last)
      }
    }
}

// It has them all but that one.
spec fn Chart.holds_copies(self, window: SlidingMin, step: Int, place: Int) -> Bool {
  opaque

  window.is_after(step) and every last in step + 1..=@last_end(step, 0) {
    window.least_through(last) == @best_playing(step, place, last)
  }
}

// Nothing has been offered from this position on.
spec fn BestTwo.is_before(self, position: Int) -> Bool {
  @best <= @second and (@position < position or @best == impossible)
}
