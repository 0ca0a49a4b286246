// Judges a step by the rules in NOTES.md, given a model of the walk just before it.
import improvise { Improviser, Step }
import ./route_model { Faults, RouteModel }
import ./walk_model { WalkModel }

pub type Player = Improviser<Text, Int, Int>

// Keeps the choices that are wanted, unless none is.
fn narrow(choices: [Int], wanted: [Int]) -> List<Int> {
  kept = choices.filter(position => wanted.has(position))
  if kept.is_empty() { copy choices } else { kept }
}

fn overlap(positions: [Int], others: [Int]) -> Bool { positions.any(at => others.has(at)) }

// Every step.

// It keeps the bans and the run limit, has its own item, and says truly how it was reached.
pub fn expect_true_step(walk: WalkModel, step: Step<Text, Int>) {
  expect walk.allowed().has(step.position)
  expect step.item == walk.items[step.position] and step.label == walk.labels[step.position]
  expect step.from == walk.place()
  expect (step.move == :copy) == (step.position == walk.place())
  expect (step.move == :break) == not walk.seamless().has(step.position)
}

// It's one of the choices, and a continuity of 0 or 1 settles whether it's the copy.
fn expect_chosen_from(choices: [Int], walk: WalkModel, step: Step<Text, Int>) {
  expect choices.has(step.position)

  continuity = walk.preferences.continuity
  if choices.has(walk.place()) and choices.size > 1 and (continuity == 0.0 or continuity == 1.0) {
    expect (step.move == :copy) == (continuity == 1.0)
  }
}

// Single steps.

pub fn judge_single_step(walk: WalkModel, step: Step<Text, Int>, guide: Int?) {
  options = options_for(walk, guide)
  is_trap_exit = may_be_trap_exit(walk, step)

  // The label is played if a seamless step reaches it, and any break lands on it.
  if not options.labeled.is_empty() and (options.can_reach_label() or step.move == :break) {
    expect step.label == guide
  }

  // Outside a rut, there's a break just when one is forced, or to leave a trap.
  if not walk.is_in_rut() {
    expect (step.move == :break) == (options.must_break() or is_trap_exit)
  }

  // It's one of the best steps, unless it leaves a trap. tests/traps checks that one does in time.
  var choices = options.best()
  if is_trap_exit and not choices.has(step.position) {
    landings = if walk.is_in_rut() { options.ways_out } else { options.allowed }
    choices = landings.filter(position => not options.seamless.has(position))
  }

  expect_chosen_from(choices, walk, step)
}

// Says whether nothing but a trap called for this step's break.
pub fn is_only_for_trap(walk: WalkModel, step: Step<Text, Int>, guide: Int?) -> Bool {
  step.move == :break
    and not walk.is_in_rut()
    and not options_for(walk, guide).must_break()
    and may_be_trap_exit(walk, step)
}

// A break may leave a trap once that has been enjoyed, if no seamless step does.
fn may_be_trap_exit(walk: WalkModel, step: Step<Text, Int>) -> Bool {
  step.move == :break
    and walk.enjoyed_trap() is some(trap)
    and not trap.has(step.position)
    and walk.seamless().all(position => trap.has(position))
}

// The positions that may be played, and those of them that are seamless, that have the guiding
// label and that leave a rut.
data Options {
  allowed: List<Int>,
  seamless: List<Int>,
  labeled: List<Int>,
  ways_out: List<Int>,
  insists: Bool,
}

fn options_for(walk: WalkModel, guide: Int?) -> Options {
  allowed = walk.allowed()
  seamless = walk.seamless()
  ways_out = walk.ways_out_of_rut()
  insists = walk.preferences.guidance == :insist
  var labeled = walk.with_label(allowed, guide)

  // In a rut that can be left, a preferred label counts for nothing if it's only on the way into
  // the closed loop, where only a break would reach it.
  is_futile = labeled.all(at => walk.only_leads_into_loop(at) and not seamless.has(at))
  if is_futile and not insists and not ways_out.is_empty() { labeled = [] }
  Options { allowed, seamless, labeled, ways_out, insists }
}

fn Options.can_reach_label(self) -> Bool { overlap(@labeled, @seamless) }

// No step is seamless, or none of those has a label that's insisted on.
fn Options.must_break(self) -> Bool {
  @seamless.is_empty() or (@insists and not @labeled.is_empty() and not @can_reach_label())
}

// A label that's just preferred is only reached by a break that's needed anyway.
fn Options.may_break_to_label(self) -> Bool {
  rut_breaks_to_label = not overlap(@ways_out, @seamless) and overlap(@ways_out, @labeled)
  @insists or @seamless.is_empty() or rut_breaks_to_label
}

// The label comes first, and then a way out of a rut, and then a seamless step.
fn Options.best(self) -> List<Int> {
  choices = if @labeled.is_empty() or @may_break_to_label() { @allowed } else { @seamless }
  narrow(narrow(narrow(choices, @labeled), @ways_out), @seamless)
}

// Planned steps.

// Returns the fewest faults that a route can finish with, for each position that step `at` can
// play.
pub fn faults_by_position(walk: WalkModel, edit routes: RouteModel, at: Int) -> Map<Int, Faults> {
  var faults = Map<Int, Faults>()
  for position in 0..walk.keys.size {
    length = walk.run_length_with(position)
    faults[position] = routes.faults(at, walk.place(), position, length) else continue
  }

  faults
}

// The fewest faults come first, and then a way out of a rut, and then a seamless step.
pub fn judge_planned_step(walk: WalkModel, step: Step<Text, Int>, faults: Map<Int, Faults>) {
  fewest = faults.values().min()
  best = faults.keys().filter(position => faults[position] == fewest)
  expect_chosen_from(narrow(narrow(best, walk.ways_out_of_rut()), walk.seamless()), walk, step)
}

// Whether a plan has to start by leaving. Where the model can't tell, it goes by what the plan did.
pub type MustLeave = no | maybe | yes

// The positions of a rut or a trap.
pub data Exit { from: Set<Int> = Set(), must_leave: MustLeave = :no }

// Drops the first steps that don't count, unless none would be left.
pub fn Exit.rule_out(self, edit faults: Map<Int, Faults>, played: Int) {
  applies = match @must_leave {
    :no => false
    :maybe => not @from.has(played)
    :yes => true
  }

  if applies and faults.any((position, _) => not @from.has(position)) {
    faults.retain((position, _) => not @from.has(position))
  }
}

// A plan leaves a rut if a single step would. Those are judged too, so they can stand as the model.
// One that its guides take out of a trap may have to leave the rut with it.
pub fn rut_exit(walk: WalkModel, player: Player, guides: [Int?]) -> Exit {
  if not walk.is_in_rut() { return Exit {} }
  from = walk.heard_lately()
  if not from.has(try_step(player, 0, guides[0])) { return Exit { from, must_leave: :yes } }
  leaves_trap = walk.outstayed_trap() is some(trap) and is_guided_out(walk, trap, guides)
  Exit { from, must_leave: if leaves_trap { :maybe } else { :no } }
}

// A plan leaves a trap that it has outstayed if every single step would.
pub fn trap_exit(walk: WalkModel, player: Player, guides: [Int?]) -> Exit {
  trap = walk.outstayed_trap() else return Exit {}
  guide = if is_guided_out(walk, trap, guides) { none } else { guides[0] }
  for number in 0..300 {
    if trap.has(try_step(player, u64(number), guide)) { return Exit {} }
  }

  // If single steps have another reason to leave, the package may not have found the trap yet.
  is_for_trap = not walk.is_in_rut()
    and (guide is none or walk.preferences.guidance == :prefer)
    and walk.seamless().any(position => trap.has(position))
  Exit { from: trap, must_leave: if is_for_trap { :yes } else { :maybe } }
}

// A preferred label that's only outside a trap makes a plan leave as if it had no first guide.
fn is_guided_out(walk: WalkModel, trap: Set<Int>, guides: [Int?]) -> Bool {
  walk.preferences.guidance == :prefer and guides.any(guide => walk.is_only_outside(trap, guide))
}

fn try_step(player: Player, number: u64, guide: Int?) -> Int {
  var tried = copy player
  tried.preferences.recency_half_life = none
  tried.next(number, guide)?.position else panic("a route's first step may be played")
}
