// Runs random sessions through the public calls, and judges every step by the rules in NOTES.md.
// The judge searches a plain list, and shares no code with the package.
import improvise { Improviser, Preferences, Step }
import random

data Entry { item: Text, key: Int, label: Int? }

data Judge {
  source: List<Entry> = [],
  banned: Set<Int> = Set(),
  heard: List<Int> = [],
  has_restarted: Bool = false,
}

fn Judge.place(self) -> Int {
  if @heard.last() is some(position) and not @has_restarted { position + 1 } else { @source.size }
}

fn Judge.matches(self, position: Int, length: Int) -> Bool {
  if length > position or length > @place() { return false }
  for back in 1..=length {
    if @source[position - back].key != @source[@place() - back].key { return false }
  }

  true
}

fn Judge.run_length_with(self, position: Int) -> Int {
  var length = 1
  while @heard.get(@heard.size - length) == position - length { length += 1 }
  length
}

fn Judge.hear(edit self, played: Step<Text, Int>?, guide: Int?, preferences: Preferences) {
  allowed = List
    .filled_by(@source.size, position => position)
    .filter(
      position => not @banned.has(position) and @run_length_with(position) <= preferences.max_run
    )
  expect (played is none) == allowed.is_empty()
  step = played else return

  expect allowed.has(step.position)
  expect step.item == @source[step.position].item and step.label == @source[step.position].label
  expect step.from == @place()

  seamless =
    allowed.filter(position => position == @place() or @matches(position, preferences.min_context))
  expect (step.move == :copy) == (step.position == @place())
  expect (step.move == :break) == not seamless.has(step.position)

  guided = allowed.filter(position => guide is not none and @source[position].label == guide)
  can_reach_label = guided.any(position => seamless.has(position))
  must_break_to_label = not guided.is_empty()
    and not can_reach_label
    and (preferences.guidance == :insist or seamless.is_empty())
  if can_reach_label or must_break_to_label { expect step.label == guide }
  if step.move == :break and not guided.is_empty() { expect step.label == guide }
  if preferences.patience is none {
    expect (step.move == :break) == (seamless.is_empty() or must_break_to_label)
  }

  @heard.push(step.position)
  @has_restarted = false
}

fn random_preferences(edit rng: random.Rng) -> Preferences {
  Preferences {
    min_context: rng.below(5),
    max_run: rng.between(1, 6),
    continuity: F64(rng.below(4)) / 3.0,
    recency_half_life: if rng.chance(0.5) { rng.between(1, 9) } else { none },
    guidance: if rng.chance(0.5) { :prefer } else { :insist },
    patience: if rng.chance(0.5) { rng.between(1, 6) } else { none },
  }
}

fn random_label(edit rng: random.Rng) -> Int? {
  if rng.chance(0.5) { rng.below(3) } else { none }
}

test "every step keeps the rules while the source, bans and preferences change" (seed: u64) {
  var rng = random.new(seed), judge = Judge {}
  var player = Improviser<Text, Int, Int>.new(random_preferences(edit rng))
  key_count = rng.between(1, 5)

  // Only a tiny source often leaves the walk with one choice or none.
  max_size = if rng.chance(0.3) { rng.between(1, 4) } else { 100 }
  for _ in 0..500 {
    match rng.below(40) {
      0 => player.preferences = random_preferences(edit rng)
      1 => {
        player.restart()
        judge.has_restarted = true
      }
      2..=5 => {
        start = rng.below(judge.source.size + 2)
        end = start + rng.below(8)
        if rng.chance(0.4) {
          player.ban(start, end)
          for position in start..end { judge.banned.add(position) }
        } else {
          player.unban(start, end)
          judge.banned.retain(position => position < start or position >= end)
        }
      }
      6..=13 if judge.source.size < max_size => {
        entry = Entry {
          item: "item {judge.source.size}",
          key: rng.below(key_count),
          label: random_label(edit rng),
        }

        player.learn(entry.item, entry.key, entry.label)
        judge.source.push(entry)
      }
      else => {
        guide = random_label(edit rng)
        judge.hear(player.next(rng.next(), guide), guide, player.preferences)
      }
    }
  }
}
