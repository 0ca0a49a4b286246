// Judges every step of random sessions that fall into traps.
import improvise { Move, Positive, Preferences }
import random
import ../support/session { Reached, Session, random_label, random_preferences }

// This source ends in keys of its own, with enough variety to keep the walk out of ruts. The
// changes are rare, so that a trap has often been noticed by the time that one opens it.
fn run_trapped_session(seed: u64, has_plans: Bool = false, has_quotes: Bool = false) -> Reached {
  var rng = random.new(seed)
  var session = Session.new(Preferences {
    ..random_preferences(edit rng),
    min_context: rng.between(1, 2),
    patience: rng.between(2, 8),
  })

  for _ in 0..rng.between(3, 12) { session.learn(rng.below(6), random_label(edit rng)) }

  for _ in 0..rng.between(8, 24) { session.learn(6 + rng.below(2), random_label(edit rng)) }

  var guide: Int? = none
  for _ in 0..400 {
    position = rng.below(session.walk.items.size)
    preferences = session.walk.preferences
    match rng.below(200) {
      0 => session.set_preferences(Preferences { ..preferences, min_context: rng.between(0, 3) })
      1 => {
        patience: Positive? = if rng.chance(0.8) { rng.between(2, 14) } else { none }
        session.set_preferences(Preferences { ..preferences, patience })
      }
      2 => session.learn(rng.between(5, 7), random_label(edit rng))
      3 | 4 => session.ban(position, position + 1)
      5 => session.unban(position, 1 << 56)
      6..=9 => session.restart()
      10..=19 => guide = random_label(edit rng)
      20..=29 if has_plans => session.plan_at_random(edit rng)
      // Guides and endings often take the walk out of a trap before it's tired of it.
      30..=69 if has_plans => {
        guides = [guide] + List<Int?>.filled(rng.below(12), none)
        session.plan(rng.next(), guides, none)
      }
      70..=109 if has_quotes => session.quote_at_random(edit rng)
      else => session.play(rng.next(), guide)
    }
  }

  session.reached
}

test "every step keeps the rules in a long session that falls into traps" (seed: u64) {
  _ = run_trapped_session(seed)
}

test "breaks out of traps are met, and judged" {
  expect List.filled_by(20, seed => run_trapped_session(u64(seed)).trap_breaks).sum() >= 20
}

test "every plan is a best route in a session that falls into traps" (seed: u64) {
  _ = run_trapped_session(seed, has_plans: true)
}

test "plans that have to leave a rut or a trap are met, and judged" {
  sessions = List.filled_by(20, seed => run_trapped_session(u64(seed), has_plans: true))
  expect sessions.sum(reached => reached.planned_rut_exits) >= 10
  expect sessions.sum(reached => reached.planned_trap_exits) >= 10
}

test "quoted steps count as played in a session that falls into traps" (seed: u64) {
  _ = run_trapped_session(seed, has_plans: seed % 2 == 0, has_quotes: true)
}

test "quotes that begin with each move, and ones that are refused, are met and judged" {
  reached = run_trapped_session(1, has_quotes: true)
  expect reached.quote_starts == Set<Move?>.of([none, :copy, :jump, :break])
}
