// Plans several steps at once, over guides that are known ahead.
part of improvise

// Plays a step for each guide, by a best route whose last item has the key `ending`. Under
// `:prefer` that has the fewest breaks, and then the fewest steps that miss their guide. Under
// `:insist` the misses come first. If there's no route, it returns none and changes nothing.
pub fn Improviser.plan(
  edit self,
  random_number: u64,
  guides: [Label?],
  ending: K? = none,
) -> List<Step<Item, Label>>? {
  var steps = List<Step<Item, Label>>()
  if guides.is_empty() { return steps }

  routes = RouteCosts.new(@chart(guides, ending))
  var rng = random.new(random_number)
  for step in 0..guides.size {
    costs = routes.by_position(step, @place(), @run)
    choices = possible_positions(costs)

    // Only the first step can find none, since each choice is part of a whole route.
    if choices.is_empty() { return none }
    @look_for_trap()
    position = @choose_among(cheapest(choices, costs), routes.chart.groups, edit rng)
    steps.push(@step_to(position))
  }

  steps
}

fn Improviser.chart(self, guides: [Label?], ending: K?) -> Chart<Label> {
  // One fault of the worse kind costs more than one of the other kind at every step.
  worse: Cost = guides.size + 1
  Chart {
    groups: @oracle.context_groups(@preferences.min_context),
    labels: @labels,
    is_banned: List.filled_by(@items.size, position => @is_banned(position)),
    may_end: @oracle.keys.map(key => ending is none or ending == key),
    guides,
    max_run: @preferences.max_run,
    break_cost: if @preferences.guidance == :prefer { worse } else { 1 },
    miss_cost: if @preferences.guidance == :insist { worse } else { 1 },
  }
}

fn possible_positions(costs: [Cost]) -> List<Size> {
  List.filled_by(costs.size, position => Size(position)).filter(at => costs[at] < impossible)
}

fn cheapest(choices: [Size], costs: [Cost]) -> List<Size> {
  least = choices.map(position => costs[position]).min()
  choices.filter(position => costs[position] == least)
}

// Chooses among positions that are all on a best route.
fn Improviser.choose_among(
  self,
  take choices: List<Size>,
  groups: [Size],
  edit rng: random.Rng,
) -> Size {
  if @ruts.is_in_rut(@preferences.patience) {
    choices = narrow(choices, position => not @ruts.is_repeat(position, @preferences.patience))
  }

  from = @place()
  if choices.has(from) and rng.chance(@preferences.continuity) { return from }
  choices = narrow(choices, position => groups[position] == groups[from])
  choices.retain(position => position != from)
  choose_by_recency(choices, @preferences.recency_half_life, edit rng) else from
}

// Keeps the choices that are wanted, unless none is.
fn narrow(take choices: List<Size>, is_wanted: pure fn(Size) -> Bool) -> List<Size> {
  wanted = choices.filter(position => is_wanted(position))
  if wanted.is_empty() { choices } else { wanted }
}
