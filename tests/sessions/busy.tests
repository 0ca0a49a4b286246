// Judges every step of random sessions where the source, the bans and the preferences keep
// changing.
import improvise { Preferences }
import random
import ../support/session { Session, random_label, random_preferences }

fn run_busy_session(seed: u64, has_plans: Bool = false, has_quotes: Bool = false) {
  var rng = random.new(seed)
  var session = Session.new(random_preferences(edit rng))
  key_count = rng.between(1, 5)

  // Only a tiny source often leaves the walk with one choice or none.
  max_size = if rng.chance(0.3) { rng.between(1, 4) } else { 100 }
  for _ in 0..500 {
    match rng.below(40) {
      0 => session.set_preferences(random_preferences(edit rng))
      1 => session.restart()
      2..=5 => {
        start = rng.below(session.walk.items.size + 2)
        end = start + rng.below(8)
        if rng.chance(0.4) { session.ban(start, end) } else { session.unban(start, end) }
      }
      6..=13 if session.walk.items.size < max_size => {
        session.learn(rng.below(key_count), random_label(edit rng))
      }
      14..=23 if has_plans and session.walk.items.size <= 25 => { session.plan_at_random(edit rng) }
      24..=31 if has_quotes => session.quote_at_random(edit rng)
      else => session.play(rng.next(), random_label(edit rng))
    }
  }
}

test "every step keeps the rules while the source, bans and preferences change" (seed: u64) {
  run_busy_session(seed)
}

test "every plan is a best route, among single steps and changes" (seed: u64) {
  run_busy_session(seed, has_plans: true)
}

test "every quote is played whole or not at all, among steps, plans and changes" (seed: u64) {
  run_busy_session(seed, has_plans: true, has_quotes: true)
}

test "every step keeps the rules with each preference at the ends of its range" {
  var rng = random.new(1)
  var session = Session.new(Preferences {
    min_context: each(0, 1, 1 << 56),
    max_run: each(1, Int.max_value()),
    continuity: each(0.0, 1.0),
    recency_half_life: each(1, Int.max_value()),
    patience: each(1, Int.max_value()),
  })

  for _ in 0..12 { session.learn(rng.below(2), random_label(edit rng)) }

  for _ in 0..30 {
    session.play(0, random_label(edit rng))
    session.play(u64.max_value(), random_label(edit rng))
    session.play(rng.next(), random_label(edit rng))
  }

  for _ in 0..10 { session.plan_at_random(edit rng) }
  for _ in 0..10 { session.quote_at_random(edit rng) }
}
