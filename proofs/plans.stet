// Why choosing each step by its cost gives a best route. Nothing here is built.
part of improvise

spec fn Improviser.is_charted(self, chart: Chart<Label>, ending: K?) -> Bool {
  opaque

  worse = chart.guides.size + 1
  identical(chart.labels, @labels)
    and chart.max_run == @preferences.max_run
    and chart.guides.size <= 1 << 30
    and chart.break_cost == (if @preferences.guidance == :prefer { worse } else { 1 })
    and chart.miss_cost == (if @preferences.guidance == :insist { worse } else { 1 })
    and (every position in 0..@items.size {
      chart.is_banned[position] == @is_banned(position)
        and chart.may_end[position] == @has_ending(position, ending)
    })
    and every place in 0..chart.groups.size {
      every position in 0..chart.groups.size {
        (chart.groups[place] != chart.groups[position]) == @is_break(place, position)
      }
    }
}

spec fn Improviser.exit_for(self, must_leave: MustLeave) -> Exit {
  Exit { is_from_rut: must_leave.rut, trap: if must_leave.trap { @known_trap() } else { [] } }
}

spec fn Improviser.starts_best(self, chart: Chart<Label>, first: Size, exit: Exit) -> Bool {
  cost = chart.best_via(0, @spot(), first)
  cost < impossible and every other in 0..@items.size {
    if chart.best_via(0, @spot(), other) < impossible {
      @rank(first, exit) <= @rank(other, exit)
        and if @rank(first, exit) == @rank(other, exit) {
          cost <= chart.best_via(0, @spot(), other)
        }
    }
  }
}

spec fn Improviser.is_best_start(self, chart: Chart<Label>, first: Size) -> Bool {
  opaque

  chart.guides.size > 0 and any exit: Exit {
    @patience_asks_for(exit, chart.guides) and @starts_best(chart, first, exit)
  }
}

spec fn Improviser.cost_of(self, chart: Chart<Label>, route: [Size]) -> Int {
  opaque

  claim result >= 0

  @breaks_in(route) * chart.break_cost + @misses_in(route, chart.guides) * chart.miss_cost
}

// The least that a whole route costs, if it starts with these positions.
spec fn Improviser.outlook(self, chart: Chart<Label>, route: [Size]) -> Int {
  @cost_of(chart, route) + chart.best_from(route.size, @spot_after(route))
}

// These positions are the start of a best route.
spec fn Improviser.is_on_course(self, chart: Chart<Label>, route: [Size]) -> Bool {
  opaque

  route.is_empty()
    or (@may_follow(route)
      and @is_best_start(chart, route[0])
      and @outlook(chart, route) < impossible
      and @outlook(chart, route) == chart.best_via(0, @spot(), route[0]))
}

// What the first step has to leave. `looked` is the player once it has looked for a trap.

proof fn rut_ignores_trap<Item: Copy + Owned, K: Key + Copy + Owned, Label: Equal + Copy + Owned>(
  start: Improviser<Item, K, Label>,
  looked: Improviser<Item, K, Label>,
  guide: Label?,
) {
  require start.differs_only_in_stay(looked)
  claim start.must_leave_rut(guide) == looked.must_leave_rut(guide)

  prove every position: Size {
    start.may_play(position) == looked.may_play(position)
      and start.is_seamless(position) == looked.is_seamless(position)
      and start.leaves_rut(position) == looked.leaves_rut(position)
      and start.has_label(position, guide) == looked.has_label(position, guide)
  }

  prove every position: Size {
    start.is_worth_a_break(position, guide) == looked.is_worth_a_break(position, guide)
  }

  prove every position: Size {
    start.heeds_guide(position, guide) == looked.heeds_guide(position, guide)
  }

  prove every position: Size {
    start.heeds_patience(position, guide) == looked.heeds_patience(position, guide)
  }

  prove every position: Size {
    start.could_choose(position, guide) == looked.could_choose(position, guide)
  }
}

proof fn label_is_outside_known_trap<Item: Copy + Owned, K: Key + Copy + Owned, Label: Equal + Copy + Owned>(
  start: Improviser<Item, K, Label>,
  looked: Improviser<Item, K, Label>,
  guides: [Label?],
) {
  require start.differs_only_in_stay(looked)
  claim every trap: List<Size> {
    if looked.knows_trap(trap) and start.prefers_label_outside(trap, guides) {
      looked.prefers_label_outside(looked.known_trap(), guides)
    }
  }
}

// `kept` are the possible first steps that have the lowest rank.
proof fn cheapest_exit_starts_best<Item: Copy + Owned, K: Key + Copy + Owned, Label: Equal + Copy + Owned>(
  start: Improviser<Item, K, Label>,
  looked: Improviser<Item, K, Label>,
  chart: Chart<Label>,
  exit: Exit,
  costs: [Cost],
  kept: [Size],
  first: Size,
) {
  require start.differs_only_in_stay(looked)
  require costs.size == start.items.size, first < costs.size, costs[first] < impossible
  require every position in 0..costs.size {
    chart.best_via(0, start.spot(), position) == costs[position]
  }

  require every other in kept { other < costs.size and costs[first] <= costs[other] }
  require every other in 0..costs.size {
    if kept.has(other) {
      looked.rank(first, exit) == looked.rank(other, exit)
    } else if costs[other] < impossible {
      looked.rank(first, exit) < looked.rank(other, exit)
    }
  }

  claim start.starts_best(chart, first, exit)
}

// Routes, a step at a time.

proof fn step_adds_to_steps<Item: Copy + Owned, K: Key + Copy + Owned, Label: Equal + Copy + Owned>(
  start: Improviser<Item, K, Label>,
  steps: [Step<Item, Label>],
  before: Improviser<Item, K, Label>,
  step: Step<Item, Label>,
  after: Improviser<Item, K, Label>,
) {
  require start.has_same_setup(before),
    start.are_true_steps(steps),
    start.leads_by(route_of(steps), before)
  require before.is_true_step(step, before.place()), before.has_stepped_to(step.position, after)
  claim route_of(steps + [step]) == route_of(steps) + [step.position]
  claim start.are_true_steps(steps + [step])
  claim start.leads_by(route_of(steps) + [step.position], after)
}

proof fn route_grows<Item: Copy + Owned, K: Key + Copy + Owned, Label: Equal + Copy + Owned>(
  player: Improviser<Item, K, Label>,
  route: [Size],
  position: Size,
) {
  spec longer = route + [position]
  spec next = player.spot_after(route).after(position)
  claim player.spot_after(longer) == next
  claim player.may_follow(longer)
    == (player.may_follow(route)
      and position < player.items.size
      and not player.is_banned(position)
      and next.run_length <= player.preferences.max_run)
}

proof fn cost_grows<Item: Copy + Owned, K: Key + Copy + Owned, Label: Equal + Copy + Owned>(
  player: Improviser<Item, K, Label>,
  chart: Chart<Label>,
  ending: K?,
  route: [Size],
  position: Size,
) {
  require player.is_charted(chart, ending), route.size < chart.guides.size
  require position < player.items.size, not player.is_banned(position), player.may_follow(route)

  spec spot = player.spot_after(route)
  spec cost = player.cost_of(chart, route + [position]) - player.cost_of(chart, route)
  claim cost >= 0
  claim if spot.after(position).run_length <= player.preferences.max_run {
    chart.best_via(route.size, spot, position)
      == min(cost + chart.best_from(route.size + 1, spot.after(position)), impossible)
  }
}

// No route costs less than the tables say for its first step.
proof fn no_route_is_cheaper<Item: Copy + Owned, K: Key + Copy + Owned, Label: Equal + Copy + Owned>(
  player: Improviser<Item, K, Label>,
  chart: Chart<Label>,
  ending: K?,
  route: [Size],
) {
  require player.is_charted(chart, ending),
    0 < route.size <= chart.guides.size,
    player.may_follow(route)
  claim chart.best_via(0, player.spot(), route[0]) <= player.outlook(chart, route)
  decreases route.size

  spec before = route[..route.size - 1]
  spec last = route[route.size - 1]
  route_grows(player, before, last)
  if route.size > 1 {
    no_route_is_cheaper(player, chart, ending, before)
    best_is_least(chart, before.size, player.spot_after(before))
  }
}

proof fn whole_route_costs<Item: Copy + Owned, K: Key + Copy + Owned, Label: Equal + Copy + Owned>(
  player: Improviser<Item, K, Label>,
  chart: Chart<Label>,
  ending: K?,
  route: [Size],
) {
  require player.is_charted(chart, ending),
    route.size > 0,
    player.is_route(route, chart.guides.size, ending)
  claim chart.best_via(0, player.spot(), route[0]) <= player.cost_of(chart, route) < impossible

  no_route_is_cheaper(player, chart, ending, route)
  best_at_end(chart, player.spot_after(route))
}

proof fn dead_end_means_no_route<Item: Copy + Owned, K: Key + Copy + Owned, Label: Equal + Copy + Owned>(
  player: Improviser<Item, K, Label>,
  chart: Chart<Label>,
  ending: K?,
  route: [Size],
) {
  require player.is_charted(chart, ending),
    route.size < chart.guides.size,
    player.is_on_course(chart, route)
  claim if chart.is_dead_end(route.size, player.spot_after(route)) {
    route.is_empty()
      and every other: List<Size> { not player.is_route(other, chart.guides.size, ending) }
  }

  if route.size > 0 { best_is_least(chart, route.size, player.spot_after(route)) }
  prove every other: List<Size> {
    if player.is_route(other, chart.guides.size, ending) { not chart.is_dead_end(0, player.spot()) }
  } by {
    whole_route_costs(player, chart, ending, other)
  }
}

proof fn step_keeps_course<Item: Copy + Owned, K: Key + Copy + Owned, Label: Equal + Copy + Owned>(
  player: Improviser<Item, K, Label>,
  chart: Chart<Label>,
  ending: K?,
  route: [Size],
  position: Size,
) {
  require player.is_charted(chart, ending),
    route.size < chart.guides.size,
    player.is_on_course(chart, route)
  require if route.is_empty() {
    player.is_best_start(chart, position)
  } else {
    chart.is_cheapest(route.size, player.spot_after(route), position)
  }

  claim player.is_on_course(chart, route + [position])

  spec spot = player.spot_after(route)
  cost_grows(player, chart, ending, route, position)
  if route.size > 0 { best_is_least(chart, route.size, spot) }
}

proof fn cheaper_is_better<Item: Copy + Owned, K: Key + Copy + Owned, Label: Equal + Copy + Owned>(
  player: Improviser<Item, K, Label>,
  chart: Chart<Label>,
  ending: K?,
  route: [Size],
  other: [Size],
) {
  require player.is_charted(chart, ending),
    route.size == chart.guides.size,
    other.size == route.size
  claim if player.cost_of(chart, route) <= player.cost_of(chart, other) {
    player.is_as_good(route, other, chart.guides)
  }
}

proof fn whole_course_is_best<Item: Copy + Owned, K: Key + Copy + Owned, Label: Equal + Copy + Owned>(
  player: Improviser<Item, K, Label>,
  chart: Chart<Label>,
  ending: K?,
  route: [Size],
) {
  require player.is_charted(chart, ending),
    0 < route.size,
    route.size == chart.guides.size,
    player.is_on_course(chart, route)
  claim player.is_route(route, route.size, ending)
  claim any exit: Exit {
    player.patience_asks_for(exit, chart.guides)
      and player.is_best(route, chart.guides, ending, exit)
  }

  best_at_end(chart, player.spot_after(route))
  spec cost = chart.best_via(0, player.spot(), route[0])
  prove every other: List<Size> {
    if player.is_route(other, route.size, ending) {
      other[0] < player.items.size
        and chart.best_via(0, player.spot(), other[0]) < impossible
        and if cost <= chart.best_via(0, player.spot(), other[0]) {
          player.is_as_good(route, other, chart.guides)
        }
    }
  } by {
    whole_route_costs(player, chart, ending, other)
    cheaper_is_better(player, chart, ending, route, other)
  }
}
