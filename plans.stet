// Plans several steps at once, over guides that are known ahead.
part of improvise

// Plays a step for each guide, by a best route whose last item has the key `ending`. Under
// `:prefer` that has the fewest breaks, and then the fewest steps that miss their guide. Under
// `:insist` the misses come first. If there's no route, it returns none and changes nothing.
pub fn Improviser.plan(
  edit self,
  random_number: u64,
  guides: [Label?],
  ending: K? = none,
) -> List<Step<Item, Label>>? {
  spec start = old self
  claim terminates
  claim start.has_same_setup(self)
  claim if guides.is_empty() or result is none { identical(self, start) }
  claim if result is none {
    every route: List<Size> { not start.is_route(route, guides.size, ending) }
  }

  claim if result is some(steps) { start.is_route(route_of(steps), guides.size, ending) }
  claim if result is some(steps) {
    start.are_true_steps(steps) and start.leads_by(route_of(steps), self)
  }

  claim if result is some(steps) and not guides.is_empty() {
    any exit: Exit {
      start.patience_asks_for(exit, guides) and start.is_best(route_of(steps), guides, ending, exit)
    }
  }

  var steps = List<Step<Item, Label>>()
  if guides.is_empty() { return steps }

  tables = RouteCosts.new(@chart(guides, ending))
  var rng = random.new(random_number)
  for at in 0..guides.size {
    invariant steps.size == at and start.has_same_setup(self) and (at > 0 or identical(self, start))

    // The steps so far were really played, and are the start of a best route.
    invariant start.are_true_steps(steps)
      and start.leads_by(route_of(steps), self)
      and start.is_on_course(tables.chart, route_of(steps))

    // Only the first step can be none, since each one is part of a whole route.
    proof dead_end_means_no_route(start, tables.chart, ending, route_of(steps))
    spec before = self
    step = try @plan_step(tables, at, edit rng)
    proof step_adds_to_steps(start, steps, before, step, self)
    proof step_keeps_course(start, tables.chart, ending, route_of(steps), step.position)
    steps.push(step)
  }

  proof whole_course_is_best(start, tables.chart, ending, route_of(steps))
  steps
}

// Plays a step from which a best route can be finished.
fn Improviser.plan_step(
  edit self,
  tables: RouteCosts<Label>,
  at: Size,
  edit rng: random.Rng,
) -> Step<Item, Label>? {
  require at < tables.chart.guides.size, tables.chart.labels.size == @items.size
  spec start = old self
  claim if result is none {
    identical(self, start) and tables.chart.is_dead_end(at, start.spot())
  }

  claim if result is some(step) {
    start.has_same_setup(self)
      and start.is_true_step(step, start.place())
      and start.has_stepped_to(step.position, self)
  }

  claim if result is some(step) {
    if at == 0 {
      start.is_best_start(tables.chart, step.position)
    } else {
      tables.chart.is_cheapest(at, start.spot(), step.position)
    }
  }

  costs = tables.by_position(at, @place(), @run)
  var choices = possible_positions(costs)
  if choices.is_empty() { return none }

  @look_for_trap()
  spec var exit = Exit { is_from_rut: false, trap: [] }
  if at == 0 {
    @look_again_at_deadline()
    @check_guide(tables.chart.guides[0])
    must_leave = @what_to_leave(tables.chart.guides, edit rng)
    spec exit = @exit_for(must_leave)
    proof rut_ignores_trap(start, self, tables.chart.guides[0])
    proof stay_agrees_with_history(start, self)
    proof label_is_outside_known_trap(start, self, tables.chart.guides)
    prove start.patience_asks_for(exit, tables.chart.guides)
    choices = @keep_ways_out(choices, must_leave)
  }

  position = @choose_among(cheapest(choices, costs), tables.chart.groups, edit rng)
  prove if at == 0 { start.starts_best(tables.chart, position, exit) } by {
    cheapest_exit_starts_best(start, self, tables.chart, exit, costs, choices, position)
  }

  @step_to(position)
}

fn Improviser.chart(self, guides: [Label?], ending: K?) -> Chart<Label> {
  claim identical(result.guides, guides) and @is_charted(result, ending)

  if guides.size > 1 << 30 { panic("the costs of over a billion steps would overflow") }

  // One fault of the worse kind costs more than one of the other kind at every step.
  worse: Cost = guides.size + 1
  Chart {
    groups: @oracle.context_groups(@preferences.min_context),
    labels: @labels,
    is_banned: List.filled_by(@items.size, position => @is_banned(position)),
    may_end: @oracle.keys.map(key => ending is none or ending == key),
    guides,
    max_run: @preferences.max_run,
    break_cost: if @preferences.guidance == :prefer { worse } else { 1 },
    miss_cost: if @preferences.guidance == :insist { worse } else { 1 },
  }
}

fn possible_positions(costs: [Cost]) -> List<Size> {
  claim every position: Size {
    result.has(position) == (position < costs.size and costs[position] < impossible)
  }

  List.filled_by(costs.size, position => Size(position)).filter(at => costs[at] < impossible)
}

fn Improviser.has_guide_to_leave_for(self, guides: [Label?]) -> Bool {
  claim result == @prefers_label_outside(@known_trap(), guides)

  @preferences.guidance == :prefer and guides.any(guide => @is_only_outside_trap(guide))
}

fn Improviser.is_only_outside_trap(self, guide: Label?) -> Bool {
  claim result == @is_only_outside(@known_trap(), guide)

  var is_outside = false
  for position, label in @labels {
    invariant is_outside
      == any other in 0..position { @has_label(other, guide) and not @is_banned(other) }

    if guide is none or label != guide { continue }
    if @is_in_trap(position) { return false }
    if not @is_banned(position) { is_outside = true }
  }

  is_outside
}

// What a plan's first step has to leave, if it can.
data MustLeave { rut: Bool, trap: Bool }

// A plan has to leave whatever a single step with its first guide would. Once the stay in a trap is
// used up, it also has to leave that for any guide that prefers a label that's only outside.
fn Improviser.what_to_leave(self, guides: [Label?], edit rng: random.Rng) -> MustLeave {
  require not guides.is_empty()
  claim if @must_leave_rut(guides[0]) { result.rut }
  claim if result.rut { @must_leave_rut(guides[0]) or result.trap }
  claim if result.trap { @is_stay_used_up() }
  claim if @is_stay_used_up() and @prefers_label_outside(@known_trap(), guides) { result.trap }
  claim if guides[0] is none and @stay_calls_for_break() { result.trap }

  guide = guides[0]
  single_breaks_out = @choose_trap_exit(guide, edit rng) is not none
  if single_breaks_out or (@is_stay_used_up() and @has_guide_to_leave_for(guides)) {
    return MustLeave { rut: @is_in_rut(), trap: true }
  }

  // Whether a single step leaves a rut doesn't depend on chance, so one try settles it.
  single = @choose_ignoring_trap(guide, edit rng) else panic("a route's first step may be played")
  MustLeave {
    rut: @is_in_rut() and @is_fresh(single),
    trap: @should_leave_trap(guide) and @always_leaves_trap(single, guide),
  }
}

// Says whether a step that chose `single` would have left the trap with any random number.
fn Improviser.always_leaves_trap(self, single: Size, guide: Label?) -> Bool {
  require single < @items.size

  if @is_in_trap(single) { return false }

  // After a restart, if one jump leads out then they all do.
  if @move_to(single) != :break { return true }

  // This break is for a label or a rut, so it may only have left the trap by chance.
  wish = Wish {
    label: if @labels[single] == guide { guide } else { none },
    must_be_fresh: @is_in_rut() and @is_fresh(single),
  }

  @watch.stay is some(stay) and not stay.trap.list.any(position => @can_play(position, wish))
}

// Keeps the choices that leave what they must, as far as any do.
fn Improviser.keep_ways_out(self, take choices: List<Size>, must_leave: MustLeave) -> List<Size> {
  spec exit = @exit_for(must_leave)
  claim result.is_empty() == (old choices).is_empty()
  claim every kept in result {
    (old choices).has(kept) and every other in old choices {
      if result.has(other) {
        @rank(kept, exit) == @rank(other, exit)
      } else {
        @rank(kept, exit) < @rank(other, exit)
      }
    }
  }

  if must_leave.rut { choices = narrow(choices, position => @is_fresh(position)) }
  if must_leave.trap {
    choices = narrow(choices, position => not @is_in_trap(position))
  }

  choices
}

fn cheapest(choices: [Size], costs: [Cost]) -> List<Size> {
  proved require not choices.is_empty() and choices.all(position => position < costs.size)
  claim not result.is_empty()
  claim every position in result {
    choices.has(position) and choices.all(other => costs[position] <= costs[other])
  }

  least = choices.map(position => costs[position]).min()
  choices.filter(position => costs[position] == least)
}

// Chooses among positions that are all on a best route.
fn Improviser.choose_among(
  self,
  take choices: List<Size>,
  groups: [Size],
  edit rng: random.Rng,
) -> Size {
  proved require groups.size == @items.size + 1
  proved require not choices.is_empty() and choices.all(position => position < @items.size)
  claim (old choices).has(result)

  if @is_in_rut() { choices = narrow(choices, position => @is_fresh(position)) }

  from = @place()
  if choices.has(from) and rng.chance(@preferences.continuity) { return from }
  choices = narrow(choices, position => groups[position] == groups[from])
  choices.retain(position => position != from)
  draw_by_recency(choices, @preferences.recency_half_life, edit rng) else from
}

// Keeps the choices that are wanted, unless none is.
fn narrow(take choices: List<Size>, is_wanted: pure fn(Size) -> Bool) -> List<Size> {
  wanted = choices.filter(position => is_wanted(position))
  if wanted.is_empty() { choices } else { wanted }
}

// The claims of `plan` are written in terms of these definitions.

pub spec fn route_of<Item: Copy + Owned, Label: Copy + Owned>(
  steps: [Step<Item, Label>],
) -> [Size] {
  steps.map(step => step.position)
}

// Playing the route takes the walk to where `later` is.
pub spec fn Improviser.leads_by(self, route: [Size], later: Improviser<Item, K, Label>) -> Bool {
  later.heard() == @heard() + route and later.spot() == @spot_after(route)
}

pub spec fn Improviser.spot_after(self, route: [Size]) -> Spot {
  claim result.run_length >= 0

  last = route.last() else return @spot()
  @spot_after(route[..route.size - 1]).after(last)
}

pub spec fn Improviser.is_route(self, route: [Size], length: Int, ending: K?) -> Bool {
  route.size == length
    and @may_follow(route)
    and if route.last() is some(last) { @has_ending(last, ending) }
}

pub spec fn Improviser.has_ending(self, position: Int, ending: K?) -> Bool {
  0 <= position < @keys().size and (ending is none or ending == @keys()[position])
}

// The route keeps the bans and the run limit.
pub spec fn Improviser.may_follow(self, route: [Size]) -> Bool {
  every at, position in route {
    position < @items.size
      and not @is_banned(position)
      and @spot_after(route[..at + 1]).run_length <= @preferences.max_run
  }
}

pub spec fn Improviser.are_true_steps(self, steps: [Step<Item, Label>]) -> Bool {
  every at, step in steps {
    @is_true_step(step, if at == 0 { @place() } else { steps[at - 1].position + 1 })
  }
}

pub spec fn Improviser.breaks_in(self, route: [Size]) -> Int {
  claim 0 <= result <= route.size

  last = route.last() else return 0
  before = route[..route.size - 1]
  @breaks_in(before) + if @is_break(@spot_after(before).place, last) { 1 } else { 0 }
}

pub spec fn Improviser.misses_in(self, route: [Size], guides: [Label?]) -> Int {
  claim 0 <= result <= route.size

  last = route.last() else return 0
  at = route.size - 1
  is_miss = at < guides.size and guides[at] is not none and not @has_label(last, guides[at])
  @misses_in(route[..at], guides) + if is_miss { 1 } else { 0 }
}

// A MustLeave as the claims see it, with the trap's positions, or none if it needn't be left.
pub spec data Exit { is_from_rut: Bool, trap: List<Size> }

// Every step that the claims of `next` allow leaves the rut.
pub spec fn Improviser.must_leave_rut(self, guide: Label?) -> Bool {
  @is_in_rut() and every position in 0..@items.size {
    if @could_choose(position, guide) { @leaves_rut(position) }
  }
}

// Says whether patience could ask this exit of a plan. It leaves open which guides hold the walk in
// a trap.
pub spec fn Improviser.patience_asks_for(self, exit: Exit, guides: [Label?]) -> Bool {
  guide = guides.first() else return false
  (if @must_leave_rut(guide) { exit.is_from_rut })
    and (if exit.is_from_rut { @must_leave_rut(guide) or not exit.trap.is_empty() })
    and (exit.trap.is_empty() or @has_played_enough_of(exit.trap))
    and every trap: List<Size> {
      if @must_break_out_of(trap) and (guide is none or @prefers_label_outside(trap, guides)) {
        every position in trap { exit.trap.has(position) }
      }
    }
}

// One of the guides prefers a label that's on something unbanned, and on nothing in the trap.
pub spec fn Improviser.prefers_label_outside(self, trap: [Size], guides: [Label?]) -> Bool {
  @preferences.guidance == :prefer and any guide in guides { @is_only_outside(trap, guide) }
}

pub spec fn Improviser.is_only_outside(self, trap: [Size], guide: Label?) -> Bool {
  (any position in 0..@items.size { @has_label(position, guide) and not @is_banned(position) })
    and every position in trap { not @has_label(position, guide) }
}

// A route only counts if no other's first step has a lower rank. Staying in a rut is the worse.
pub spec fn Improviser.rank(self, first: Size, exit: Exit) -> Int {
  (if exit.is_from_rut and @is_repeat(first) { 2 } else { 0 })
    + if exit.trap.has(first) { 1 } else { 0 }
}

// The route counts, and none that counts does better.
pub spec fn Improviser.is_best(
  self,
  route: [Size],
  guides: [Label?],
  ending: K?,
  exit: Exit,
) -> Bool {
  every other: List<Size> {
    if @is_route(other, guides.size, ending) and route.size > 0 and other.size > 0 {
      @rank(route[0], exit) <= @rank(other[0], exit)
        and if @rank(route[0], exit) == @rank(other[0], exit) { @is_as_good(route, other, guides) }
    }
  }
}

pub spec fn Improviser.is_as_good(self, route: [Size], other: [Size], guides: [Label?]) -> Bool {
  breaks_saved = @breaks_in(other) - @breaks_in(route)
  misses_saved = @misses_in(other, guides) - @misses_in(route, guides)
  match @preferences.guidance {
    :prefer => breaks_saved > 0 or (breaks_saved == 0 and misses_saved >= 0)
    :insist => misses_saved > 0 or (misses_saved == 0 and breaks_saved >= 0)
  }
}
