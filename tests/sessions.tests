// Runs random sessions through the public calls, and judges every step by the rules in NOTES.md.
import improvise { Move, Positive, Preferences }
import random
import ./support/session { Reached, Session, random_label, random_preferences }

fn run_busy_session(seed: u64, has_plans: Bool = false, has_quotes: Bool = false) {
  var rng = random.new(seed)
  var session = Session.new(random_preferences(edit rng))
  key_count = rng.between(1, 5)

  // Only a tiny source often leaves the walk with one choice or none.
  max_size = if rng.chance(0.3) { rng.between(1, 4) } else { 100 }
  for _ in 0..500 {
    match rng.below(40) {
      0 => session.set_preferences(random_preferences(edit rng))
      1 => session.restart()
      2..=5 => {
        start = rng.below(session.walk.items.size + 2)
        end = start + rng.below(8)
        if rng.chance(0.4) { session.ban(start, end) } else { session.unban(start, end) }
      }
      6..=13 if session.walk.items.size < max_size => {
        session.learn(rng.below(key_count), random_label(edit rng))
      }
      14..=23 if has_plans and session.walk.items.size <= 25 => { session.plan_at_random(edit rng) }
      24..=31 if has_quotes => session.quote_at_random(edit rng)
      else => session.play(rng.next(), random_label(edit rng))
    }
  }
}

test "every step keeps the rules while the source, bans and preferences change" (seed: u64) {
  run_busy_session(seed)
}

test "every plan is a best route, among single steps and changes" (seed: u64) {
  run_busy_session(seed, has_plans: true)
}

test "every quote is played whole or not at all, among steps, plans and changes" (seed: u64) {
  run_busy_session(seed, has_plans: true, has_quotes: true)
}

// A busy session seldom stays in one place for long enough to run out of patience. So this one's
// source ends in a loop, and nothing changes but the guide.
fn run_quiet_session(
  seed: u64,
  patience: Positive,
  has_plans: Bool = false,
  has_quotes: Bool = false,
) -> Reached {
  var rng = random.new(seed)
  var preferences = Preferences { ..random_preferences(edit rng), patience }
  if rng.chance(0.7) { preferences.max_run = 16 }
  var session = Session.new(preferences)

  // The loop's keys may come earlier too, which gives it a seamless way out.
  period = rng.between(1, 4)
  for _ in 0..rng.between(1, 20) { session.learn(rng.below(5), random_label(edit rng)) }

  for at in 0..if rng.chance(0.7) { 8 } else { 50 } {
    session.learn(at % period, random_label(edit rng))
  }

  var guide: Int? = none
  for _ in 0..300 {
    if has_plans and rng.chance(0.1) { session.plan_at_random(edit rng) }
    if has_quotes and rng.chance(0.2) { session.quote_at_random(edit rng) }
    if rng.chance(0.2) { guide = random_label(edit rng) }
    session.play(rng.next(), guide)
  }

  session.reached
}

test "every step keeps the rules in a long session that falls into ruts" (seed: u64) {
  _ = run_quiet_session(seed, 1 + Int(seed % 8))
}

test "ruts are met, and judged, with the default patience and with little" {
  patience = each(4, Preferences {}.patience else panic("the default has a limit"))
  var moves = Set<Move>()
  for seed in 0..60 {
    moves.add_all(run_quiet_session(u64(seed), patience).moves_in_ruts)
  }

  expect moves == Set.of(Move.all)
}

// This source ends in keys of its own, with enough variety to keep the walk out of ruts. The
// changes are rare, so that a trap has often been noticed by the time that one opens it.
fn run_trapped_session(seed: u64, has_plans: Bool = false, has_quotes: Bool = false) -> Reached {
  var rng = random.new(seed)
  var session = Session.new(Preferences {
    ..random_preferences(edit rng),
    min_context: rng.between(1, 2),
    patience: rng.between(2, 8),
  })

  for _ in 0..rng.between(3, 12) { session.learn(rng.below(6), random_label(edit rng)) }

  for _ in 0..rng.between(8, 24) { session.learn(6 + rng.below(2), random_label(edit rng)) }

  var guide: Int? = none
  for _ in 0..400 {
    position = rng.below(session.walk.items.size)
    preferences = session.walk.preferences
    match rng.below(200) {
      0 => session.set_preferences(Preferences { ..preferences, min_context: rng.between(0, 3) })
      1 => {
        patience: Positive? = if rng.chance(0.8) { rng.between(2, 14) } else { none }
        session.set_preferences(Preferences { ..preferences, patience })
      }
      2 => session.learn(rng.between(5, 7), random_label(edit rng))
      3 | 4 => session.ban(position, position + 1)
      5 => session.unban(position, 1 << 56)
      6..=9 => session.restart()
      10..=19 => guide = random_label(edit rng)
      20..=29 if has_plans => session.plan_at_random(edit rng)
      // Guides and endings often take the walk out of a trap before it's tired of it.
      30..=69 if has_plans => {
        guides = [guide] + List<Int?>.filled(rng.below(12), none)
        session.plan(rng.next(), guides, none)
      }
      70..=109 if has_quotes => session.quote_at_random(edit rng)
      else => session.play(rng.next(), guide)
    }
  }

  session.reached
}

test "every step keeps the rules in a long session that falls into traps" (seed: u64) {
  _ = run_trapped_session(seed)
}

test "breaks out of traps are met, and judged" {
  expect List.filled_by(20, seed => run_trapped_session(u64(seed)).trap_breaks).sum() >= 20
}

test "every plan is a best route in a session that falls into ruts" (seed: u64) {
  _ = run_quiet_session(seed, 1 + Int(seed % 8), has_plans: true)
}

test "every plan is a best route in a session that falls into traps" (seed: u64) {
  _ = run_trapped_session(seed, has_plans: true)
}

test "plans that have to leave a rut or a trap are met, and judged" {
  sessions = List.filled_by(20, seed => run_trapped_session(u64(seed), has_plans: true))
  expect sessions.sum(reached => reached.planned_rut_exits) >= 10
  expect sessions.sum(reached => reached.planned_trap_exits) >= 10
}

test "quoted steps count as played in a session that falls into ruts" (seed: u64) {
  _ = run_quiet_session(seed, 1 + Int(seed % 8), has_quotes: true)
}

test "quoted steps count as played in a session that falls into traps" (seed: u64) {
  _ = run_trapped_session(seed, has_plans: seed % 2 == 0, has_quotes: true)
}

test "quotes that begin with each move, and ones that are refused, are met and judged" {
  reached = run_trapped_session(1, has_quotes: true)
  expect reached.quote_starts == Set<Move?>.of([none, :copy, :jump, :break])
}

test "every step keeps the rules with each preference at the ends of its range" {
  var rng = random.new(1)
  var session = Session.new(Preferences {
    min_context: each(0, 1, 1 << 56),
    max_run: each(1, Int.max_value()),
    continuity: each(0.0, 1.0),
    recency_half_life: each(1, Int.max_value()),
    patience: each(1, Int.max_value()),
  })

  for _ in 0..12 { session.learn(rng.below(2), random_label(edit rng)) }

  for _ in 0..30 {
    session.play(0, random_label(edit rng))
    session.play(u64.max_value(), random_label(edit rng))
    session.play(rng.next(), random_label(edit rng))
  }

  for _ in 0..10 { session.plan_at_random(edit rng) }
  for _ in 0..10 { session.quote_at_random(edit rng) }
}
