// Plans several steps at once, over guides that are known ahead.
part of improvise

// Plays a step for each guide, by a best route whose last item has the key `ending`. Under
// `:prefer` that has the fewest breaks, and then the fewest steps that miss their guide. Under
// `:insist` the misses come first. If there's no route, it returns none and changes nothing.
pub fn Improviser.plan(
  edit self,
  random_number: u64,
  guides: [Label?],
  ending: K? = none,
) -> List<Step<Item, Label>>? {
  var steps = List<Step<Item, Label>>()
  if guides.is_empty() { return steps }

  routes = RouteCosts.new(@chart(guides, ending))
  var rng = random.new(random_number)
  for step in 0..guides.size {
    costs = routes.by_position(step, @place(), @run)
    var choices = possible_positions(costs)

    // Only the first step can find none, since each choice is part of a whole route.
    if choices.is_empty() { return none }
    @look_for_trap()
    if step == 0 { choices = @keep_ways_out(choices, guides[0], edit rng) }
    position = @choose_among(cheapest(choices, costs), routes.chart.groups, edit rng)
    steps.push(@step_to(position))
  }

  steps
}

fn Improviser.chart(self, guides: [Label?], ending: K?) -> Chart<Label> {
  // One fault of the worse kind costs more than one of the other kind at every step.
  worse: Cost = guides.size + 1
  Chart {
    groups: @oracle.context_groups(@preferences.min_context),
    labels: @labels,
    is_banned: List.filled_by(@items.size, position => @is_banned(position)),
    may_end: @oracle.keys.map(key => ending is none or ending == key),
    guides,
    max_run: @preferences.max_run,
    break_cost: if @preferences.guidance == :prefer { worse } else { 1 },
    miss_cost: if @preferences.guidance == :insist { worse } else { 1 },
  }
}

fn possible_positions(costs: [Cost]) -> List<Size> {
  List.filled_by(costs.size, position => Size(position)).filter(at => costs[at] < impossible)
}

// Keeps the choices that leave a rut or a trap, if a single step with this guide would have to.
fn Improviser.keep_ways_out(
  edit self,
  take choices: List<Size>,
  guide: Label?,
  edit rng: random.Rng,
) -> List<Size> {
  is_held = @is_held_by(guide)
  single = @choose(guide, is_held, edit rng) else panic("a route's first step may be played")

  // Whether a single step leaves a rut doesn't depend on chance, so one try settles it.
  if @ruts.is_in_rut(@preferences.patience) and @is_fresh(single) {
    choices = narrow(choices, position => @is_fresh(position))
  }

  if not is_held and @must_leave_trap(single, guide, edit rng) {
    choices = narrow(choices, position => not @is_in_trap(position))
  }

  choices
}

// Says whether the walk is tired of a trap, and any single step would leave it. `single` is one
// such step's choice.
fn Improviser.must_leave_trap(self, single: Size, guide: Label?, edit rng: random.Rng) -> Bool {
  if not @is_tired_of_trap() or @is_in_trap(single) { return false }
  if @choose_trap_exit(guide, edit rng) is not none { return true }

  // After a restart, if one jump leads out then they all do.
  if @move_to(single) != :break { return true }

  // This break is for a label or a rut, so it may only have left the trap by chance.
  wish = Wish {
    label: if @labels[single] == guide { guide } else { none },
    must_be_fresh: @ruts.is_in_rut(@preferences.patience) and @is_fresh(single),
  }

  @trap is some(trap) and not trap.positions.list.any(position => @can_play(position, wish))
}

fn Improviser.is_fresh(self, position: Size) -> Bool {
  not @ruts.is_repeat(position, @preferences.patience)
}

fn cheapest(choices: [Size], costs: [Cost]) -> List<Size> {
  least = choices.map(position => costs[position]).min()
  choices.filter(position => costs[position] == least)
}

// Chooses among positions that are all on a best route.
fn Improviser.choose_among(
  self,
  take choices: List<Size>,
  groups: [Size],
  edit rng: random.Rng,
) -> Size {
  if @ruts.is_in_rut(@preferences.patience) {
    choices = narrow(choices, position => @is_fresh(position))
  }

  from = @place()
  if choices.has(from) and rng.chance(@preferences.continuity) { return from }
  choices = narrow(choices, position => groups[position] == groups[from])
  choices.retain(position => position != from)
  choose_by_recency(choices, @preferences.recency_half_life, edit rng) else from
}

// Keeps the choices that are wanted, unless none is.
fn narrow(take choices: List<Size>, is_wanted: pure fn(Size) -> Bool) -> List<Size> {
  wanted = choices.filter(position => is_wanted(position))
  if wanted.is_empty() { choices } else { wanted }
}
