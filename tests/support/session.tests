// Makes each call on both a player and a model of its walk, and has the judge check every step.
import improvise { Move, Preferences }
import random
import ./judge {
  Player, expect_true_step, faults_by_position, is_only_for_trap, judge_planned_step,
  judge_single_step, rut_exit, trap_exit,
}
import ./route_model { Request, RouteModel }
import ./walk_model { WalkModel }

pub type Session { player: Player, pub readonly walk: WalkModel, pub readonly reached: Reached }

// What a session came across, so that a test can show that the rare rules were really judged.
pub data Reached {
  moves_in_ruts: Set<Move> = Set(),
  // The breaks that only a trap called for.
  trap_breaks: Int = 0,
  // The plans that had to leave a rut or a trap.
  planned_rut_exits: Int = 0,
  planned_trap_exits: Int = 0,
  // The moves that quotes began with, where none is a refusal.
  quote_starts: Set<Move?> = Set(),
}

pub fn Session.new(preferences: Preferences) -> Session {
  Session { player: Player.new(preferences), walk: WalkModel { preferences }, reached: Reached {} }
}

pub fn Session.set_preferences(edit self, preferences: Preferences) {
  @player.preferences = preferences
  @walk.preferences = preferences
}

pub fn Session.learn(edit self, key: Int, label: Int?) {
  item: Text = "item {@walk.items.size}"
  @player.learn(item, key, label)
  @walk.learn(item, key, label)
}

pub fn Session.ban(edit self, start: Size, end: Size) {
  @player.ban(start, end)
  @walk.ban(start, end)
}

pub fn Session.unban(edit self, start: Size, end: Size) {
  @player.unban(start, end)
  @walk.unban(start, end)
}

pub fn Session.restart(edit self) {
  @player.restart()
  @walk.has_restarted = true
}

pub fn Session.play(edit self, number: u64, guide: Int?) {
  var unguided = copy @player
  played = @player.next(number, guide)
  expect (played is none) == @walk.allowed().is_empty()
  step = played else return
  expect_true_step(@walk, step)
  judge_single_step(@walk, step, guide)

  // A preferred label is never worth a break, so the walk would have made one without it.
  if step.move == :break and @walk.preferences.guidance == :prefer {
    expect unguided.next(number)?.move == :break
  }

  if @walk.is_in_rut() { @reached.moves_in_ruts.add(step.move) }
  if is_only_for_trap(@walk, step, guide) { @reached.trap_breaks += 1 }
  @walk.play(step.position)
}

pub fn Session.plan(edit self, number: u64, guides: [Int?], ending: Int?) {
  var routes = RouteModel {
    request: Request {
      keys: @walk.keys,
      labels: @walk.labels,
      banned: @walk.banned,
      preferences: @walk.preferences,
      guides,
      ending,
    },
  }

  before = copy @player
  played = @player.plan(number, guides, ending)
  for at in 0..guides.size {
    var faults = faults_by_position(@walk, edit routes, at)
    expect (played is none) == faults.is_empty()
    steps = played else return
    step = steps[at]
    if at == 0 {
      rut = rut_exit(@walk, before, guides)
      trap = trap_exit(@walk, before, guides)

      // The rut comes first, if no route leaves both.
      rut.rule_out(edit faults, step.position)
      trap.rule_out(edit faults, step.position)
      if rut.must_leave == :yes { @reached.planned_rut_exits += 1 }
      if trap.must_leave == :yes { @reached.planned_trap_exits += 1 }
    }

    expect_true_step(@walk, step)
    judge_planned_step(@walk, step, faults)
    @walk.play(step.position)
  }

  expect played?.size == guides.size
}

fn Session.quote(edit self, start: Size, end: Size) {
  played = @player.quote(start, end)
  expect (played is not none) == @walk.allows_passage(start, end)
  if start < end {
    @reached.quote_starts.add(played.map(steps => steps[0].move))
  }

  steps = played else return
  expect steps.size == end - start
  for at, step in steps {
    expect step.position == start + at
    expect_true_step(@walk, step)
    @walk.play(step.position)
  }
}

// Drawing calls at random.

// A plan is often short, since only then can its ending keep it in a rut or a trap.
pub fn Session.plan_at_random(edit self, edit rng: random.Rng) {
  guides =
    List.filled_by(rng.below(if rng.chance(0.5) { 3 } else { 10 }), _ => random_label(edit rng))
  ending: Int? = if rng.chance(0.4) { rng.below(8) } else { none }
  @plan(rng.next(), guides, ending)
}

// A quote often starts where the last run ended, or goes back over what was just played.
pub fn Session.quote_at_random(edit self, edit rng: random.Rng) {
  start = if @walk.heard.last() is some(last) and rng.chance(0.7) {
    max(last + 1 - rng.below(4), 0)
  } else {
    rng.below(@walk.items.size + 2)
  }

  @quote(start, start + rng.below(7))
}

pub fn random_preferences(edit rng: random.Rng) -> Preferences {
  Preferences {
    min_context: rng.below(5),
    max_run: rng.between(1, 6),
    continuity: F64(rng.below(4)) / 3.0,
    recency_half_life: if rng.chance(0.5) { rng.between(1, 9) } else { none },
    guidance: if rng.chance(0.5) { :prefer } else { :insist },
    patience: if rng.chance(0.5) { rng.between(1, 6) } else { none },
  }
}

pub fn random_label(edit rng: random.Rng) -> Int? {
  if rng.chance(0.5) { rng.below(3) } else { none }
}
