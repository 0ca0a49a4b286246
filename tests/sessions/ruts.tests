// Judges every step of random sessions that fall into ruts.
import improvise { Move, Positive, Preferences }
import random
import ../support/session { Reached, Session, random_label, random_preferences }

// A busy session seldom stays in one place for long enough to run out of patience. So this one's
// source ends in a loop, and nothing changes but the guide.
fn run_quiet_session(
  seed: u64,
  patience: Positive,
  has_plans: Bool = false,
  has_quotes: Bool = false,
) -> Reached {
  var rng = random.new(seed)
  var preferences = Preferences { ..random_preferences(edit rng), patience }
  if rng.chance(0.7) { preferences.max_run = 16 }
  var session = Session.new(preferences)

  // The loop's keys may come earlier too, which gives it a seamless way out.
  period = rng.between(1, 4)
  for _ in 0..rng.between(1, 20) { session.learn(rng.below(5), random_label(edit rng)) }

  for at in 0..if rng.chance(0.7) { 8 } else { 50 } {
    session.learn(at % period, random_label(edit rng))
  }

  var guide: Int? = none
  for _ in 0..300 {
    if has_plans and rng.chance(0.1) { session.plan_at_random(edit rng) }
    if has_quotes and rng.chance(0.2) { session.quote_at_random(edit rng) }
    if rng.chance(0.2) { guide = random_label(edit rng) }
    session.play(rng.next(), guide)
  }

  session.reached
}

test "every step keeps the rules in a long session that falls into ruts" (seed: u64) {
  _ = run_quiet_session(seed, 1 + Int(seed % 8))
}

test "ruts are met, and judged, with the default patience and with little" {
  patience = each(4, Preferences {}.patience else panic("the default has a limit"))
  var moves = Set<Move>()
  for seed in 0..60 {
    moves.add_all(run_quiet_session(u64(seed), patience).moves_in_ruts)
  }

  expect moves == Set.of(Move.all)
}

test "every plan is a best route in a session that falls into ruts" (seed: u64) {
  _ = run_quiet_session(seed, 1 + Int(seed % 8), has_plans: true)
}

test "quoted steps count as played in a session that falls into ruts" (seed: u64) {
  _ = run_quiet_session(seed, 1 + Int(seed % 8), has_quotes: true)
}
