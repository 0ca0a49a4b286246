// Runs random sessions through the public calls, and judges every step by the rules in NOTES.md.
// The judge searches a plain list, and shares no code with the package.
import improvise { Improviser, Move, Positive, Preferences, Step }
import random
import ./support/route_model { Faults, Request, RouteModel }
import ./support/trap_model { all_traps, is_seamless }

type Player = Improviser<Text, Int, Int>

data Entry { item: Text, key: Int, label: Int? }

data Judge {
  source: List<Entry> = [],
  banned: Set<Int> = Set(),
  heard: List<Int> = [],
  // For each step, whether it was a repeat, by the patience of the time.
  repeats: List<Bool> = [],
  // Each key of the closed loop that was last found, after its context, and where the source has
  // it.
  loop_passages: Set<List<Int>> = Set(),
  closed_loop: Set<Int> = Set(),
  // For each position, how many steps had been played when a change last found it in a trap.
  trapped_until: Map<Int, Int> = Map(),
  last_ban: Int = 0,
  has_restarted: Bool = false,
  // The moves that were made in a rut, to show that a test reaches them.
  moves_in_ruts: Set<Move> = Set(),
  // The same, for the breaks that only a trap called for.
  trap_breaks: Int = 0,
  // And for the plans that had to leave a rut or a trap.
  planned_rut_exits: Int = 0,
  planned_trap_exits: Int = 0,
  // And for the moves that quotes began with, where none is a refusal.
  quote_starts: Set<Move?> = Set(),
}

fn Judge.place(self) -> Int {
  if @heard.last() is some(position) and not @has_restarted { position + 1 } else { @source.size }
}

fn Judge.matches(self, position: Int, length: Int) -> Bool {
  if length > position or length > @place() { return false }
  for back in 1..=length {
    if @source[position - back].key != @source[@place() - back].key { return false }
  }

  true
}

fn Judge.run_length_with(self, position: Int) -> Int {
  var length = 1
  while @heard.get(@heard.size - length) == position - length { length += 1 }
  length
}

fn Judge.is_in_rut(self, patience: Int?) -> Bool {
  patience is some(steps) and @repeats.last_items(steps).count(is_repeat => is_repeat) == steps
}

// Follows the keys from the walk's place, to see if they have to come round to it again. If so, it
// returns each of them after its context.
fn Judge.find_loop(self, length: Int, patience: Int) -> Set<List<Int>> {
  if @place() < length { return Set() }
  keys = @source.map(entry => entry.key)
  unbanned = List.filled_by(keys.size, at => at).filter(at => not @banned.has(at))
  var passage = copy keys[@place() - length..@place()], found = Set<List<Int>>()
  for _ in 0..patience {
    choices =
      unbanned.filter(at => at >= length and keys[at - length..at] == passage.last_items(length))
    if Set.of(choices.map(at => keys[at])).size != 1 { break }
    passage.push(keys[choices[0]])
    found.add(copy passage.last_items(length + 1))
    if passage.last_items(length) == passage[..length] {
      return if @positions_of(found).has_all(Set.of(unbanned)) { Set() } else { found }
    }
  }

  Set()
}

fn Judge.positions_of(self, passages: Set<List<Int>>) -> Set<Int> {
  keys = @source.map(entry => entry.key)
  var positions = Set<Int>()
  for passage in passages {
    for start in 0..keys.size - passage.size + 1 {
      if keys[start..start + passage.size] == passage {
        positions.extend(List.filled_by(passage.size, ahead => start + ahead))
      }
    }
  }

  positions
}

fn Judge.traps(self, preferences: Preferences) -> List<Set<Int>> {
  patience = preferences.patience else return []
  all_traps(@source.map(entry => entry.key), @banned, preferences.min_context, patience)
}

// Comes before each change to the source or the bans.
fn Judge.note_traps(edit self, preferences: Preferences) {
  if @heard.is_empty() { return }
  for trap in @traps(preferences) {
    for position in trap { @trapped_until[position] = @heard.size }
  }
}

// Counts the last steps that are in the trap, or were in one and came before a ban.
fn Judge.steps_in(self, trap: Set<Int>) -> Int {
  for step, position in reverse @heard {
    was_trapped = step < @last_ban and @trapped_until.get(position) is some(until) and step < until
    if not trap.has(position) and not was_trapped { return @heard.size - 1 - step }
  }

  @heard.size
}

// Returns the trap that the walk is in, if it has just played its size in steps there.
fn Judge.heard_out_trap(self, preferences: Preferences) -> Set<Int>? {
  last = try @heard.last()
  keys = @source.map(entry => entry.key)
  @traps(preferences).first_where(trap => {
    trap.any(position => is_seamless(keys, last + 1, position, preferences.min_context))
      and @steps_in(trap) >= trap.size
  })
}

// Keeps the choices that are wanted, unless none is.
fn narrow(choices: [Int], wanted: [Int]) -> List<Int> {
  kept = choices.filter(position => wanted.has(position))
  if kept.is_empty() { copy choices } else { kept }
}

fn Judge.allowed(self, preferences: Preferences) -> List<Int> {
  List
    .filled_by(@source.size, position => position)
    .filter(
      position => not @banned.has(position) and @run_length_with(position) <= preferences.max_run
    )
}

fn Judge.seamless(self, preferences: Preferences) -> List<Int> {
  @allowed(preferences)
    .filter(position => position == @place() or @matches(position, preferences.min_context))
}

fn Judge.heard_lately(self, preferences: Preferences) -> Set<Int> {
  patience = preferences.patience else return Set()
  Set.of(@heard.last_items(patience)).union(@closed_loop)
}

// Checks what all steps have in common, and counts the step as played.
fn Judge.record(edit self, step: Step<Text, Int>, choices: [Int], preferences: Preferences) {
  expect @allowed(preferences).has(step.position)
  expect step.item == @source[step.position].item and step.label == @source[step.position].label
  expect step.from == @place()
  expect (step.move == :copy) == (step.position == @place())
  expect (step.move == :break) == not @seamless(preferences).has(step.position)
  expect choices.has(step.position)

  is_certain = preferences.continuity == 0.0 or preferences.continuity == 1.0
  if choices.has(@place()) and choices.size > 1 and is_certain {
    expect (step.move == :copy) == (preferences.continuity == 1.0)
  }

  @repeats.push(@heard_lately(preferences).has(step.position))
  @heard.push(step.position)
  @has_restarted = false
  if preferences.patience is some(steps) and @heard.size % steps == 0 {
    @loop_passages = @find_loop(preferences.min_context, steps)
    @closed_loop = @positions_of(@loop_passages)
  }
}

// In a rut that can be left, a preferred label counts for nothing if it's only on the way into the
// closed loop, where only a break would reach it.
fn Judge.is_dropped(self, guide: Int?, preferences: Preferences) -> Bool {
  if preferences.guidance != :prefer or not @is_in_rut(preferences.patience) { return false }
  allowed = @allowed(preferences)
  if @heard_lately(preferences).has_all(Set.of(allowed)) { return false }
  keys = @source.map(entry => entry.key)
  seamless = @seamless(preferences)
  allowed.filter(at => guide is not none and @source[at].label == guide).all(at => {
    @closed_loop.has(at)
      and not @loop_passages.any(passage => keys[..at + 1].last_items(passage.size) == passage)
      and not seamless.has(at)
  })
}

fn Judge.hear(edit self, played: Step<Text, Int>?, asked: Int?, preferences: Preferences) {
  guide = if @is_dropped(asked, preferences) { none } else { asked }
  allowed = @allowed(preferences)
  expect (played is none) == allowed.is_empty()
  step = played else return

  seamless = @seamless(preferences)
  guided = allowed.filter(position => guide is not none and @source[position].label == guide)
  can_reach_label = guided.any(position => seamless.has(position))
  must_break_to_label = not guided.is_empty()
    and not can_reach_label
    and (preferences.guidance == :insist or seamless.is_empty())
  if can_reach_label or must_break_to_label { expect step.label == guide }
  if step.move == :break and not guided.is_empty() { expect step.label == guide }

  is_in_rut = @is_in_rut(preferences.patience)
  breaks_out_of_trap = step.move == :break
    and @heard_out_trap(preferences) is some(trap)
    and not trap.has(step.position)
    and seamless.all(position => trap.has(position))
  if not is_in_rut {
    must_break = seamless.is_empty() or must_break_to_label
    expect (step.move == :break) == (must_break or breaks_out_of_trap)
    if breaks_out_of_trap and not must_break { @trap_breaks += 1 }
  }

  heard_lately = @heard_lately(preferences)
  ways_out = allowed.filter(position => is_in_rut and not heard_lately.has(position))
  must_break_out = not ways_out.is_empty() and not ways_out.any(position => seamless.has(position))
  can_break_to_label = preferences.guidance == :insist
    or seamless.is_empty()
    or (must_break_out and guided.any(position => ways_out.has(position)))

  // The label comes first, and then a way out of a rut, and then a seamless step.
  var choices = allowed
  if not guided.is_empty() and not can_break_to_label { choices = seamless }
  choices = narrow(narrow(narrow(choices, guided), ways_out), seamless)

  // A break out of a trap may be made instead. tests/traps.tests checks that one comes in time.
  if breaks_out_of_trap and not choices.has(step.position) {
    choices =
      (if is_in_rut { ways_out } else { allowed }).filter(position => not seamless.has(position))
  }

  if is_in_rut { @moves_in_ruts.add(step.move) }
  @record(step, choices, preferences)
}

// Keeps the first steps that count, by seeing what single steps would do. Those are judged too.
fn Judge.first_steps(
  edit self,
  player: Player,
  guides: [Int?],
  possible: [Int],
  played: Int,
) -> List<Int> {
  preferences = player.preferences
  is_in_rut = @is_in_rut(preferences.patience)
  heard_lately = @heard_lately(preferences)
  var choices = copy possible, guide = guides[0]
  if is_in_rut and not heard_lately.has(try_step(player, 0, guide)) {
    choices = narrow(choices, choices.filter(position => not heard_lately.has(position)))
    @planned_rut_exits += 1
  }

  trap = @heard_out_trap(preferences) else return choices
  due = trap.size + 2 * (preferences.patience else panic("a trap needs a patience"))
  is_cut_short = @heard.last_items(@steps_in(trap)).any(position => not trap.has(position))
  if @steps_in(trap) < due and not is_cut_short { return choices }

  // A guide to what's only outside makes it leave as if it had none, and so leave a rut too.
  if preferences.guidance == :prefer and guides.any(other => @is_only_outside(trap, other)) {
    guide = none
    if is_in_rut and not heard_lately.has(played) {
      choices = choices.filter(position => not heard_lately.has(position))
    }
  }

  for number in 0..300 {
    if trap.has(try_step(player, u64(number), guide)) { return choices }
  }

  // If single steps have another reason to leave, the trap may not have been noticed yet.
  is_for_trap = not is_in_rut
    and (guide is none or preferences.guidance == :prefer)
    and @seamless(preferences).any(position => trap.has(position))
  if not is_for_trap and trap.has(played) { return choices }
  if is_for_trap { @planned_trap_exits += 1 }
  narrow(choices, choices.filter(position => not trap.has(position)))
}

fn Judge.is_only_outside(self, trap: Set<Int>, guide: Int?) -> Bool {
  labeled = List
    .filled_by(@source.size, at => at)
    .filter(at => guide is not none and @source[at].label == guide and not @banned.has(at))
  not labeled.is_empty() and not labeled.any(at => trap.has(at))
}

fn try_step(player: Player, number: u64, guide: Int?) -> Int {
  var tried = copy player
  tried.preferences.recency_half_life = none
  tried.next(number, guide)?.position else panic("a route's first step may be played")
}

fn plan(edit player: Player, edit judge: Judge, number: u64, guides: [Int?], ending: Int?) {
  before = copy player
  preferences = player.preferences
  var model = RouteModel {
    request: Request {
      keys: judge.source.map(entry => entry.key),
      labels: judge.source.map(entry => entry.label),
      banned: judge.banned,
      preferences,
      guides,
      ending,
    },
  }

  played = player.plan(number, guides, ending)
  for at, guide in guides {
    var faults = Map<Int, Faults>()
    for position in 0..judge.source.size {
      length = judge.run_length_with(position)
      faults[position] = model.faults(at, judge.place(), position, length) else continue
    }

    expect (played is none) == faults.is_empty()
    steps = played else return
    var choices = faults.keys()
    if at == 0 {
      choices = judge.first_steps(before, guides, choices, steps[0].position)
    }

    fewest = choices.map(position => faults[position]).min()
    choices.retain(position => faults[position] == fewest)
    if judge.is_in_rut(preferences.patience) {
      heard_lately = judge.heard_lately(preferences)
      choices = narrow(choices, choices.filter(position => not heard_lately.has(position)))
    }

    judge.record(steps[at], narrow(choices, judge.seamless(preferences)), preferences)
  }

  expect played?.size == guides.size
}

// A plan is often short, since only then can its ending keep it in a rut or a trap.
fn plan_at_random(edit player: Player, edit judge: Judge, edit rng: random.Rng) {
  guides =
    List.filled_by(rng.below(if rng.chance(0.5) { 3 } else { 10 }), _ => random_label(edit rng))
  ending: Int? = if rng.chance(0.4) { rng.below(8) } else { none }
  plan(edit player, edit judge, rng.next(), guides, ending)
}

// Says whether the positions could be played one after another.
fn Judge.allows_passage(self, start: Int, end: Int, preferences: Preferences) -> Bool {
  var tried = copy self
  for position in start..end {
    if not tried.allowed(preferences).has(position) { return false }
    tried.heard.push(position)
  }

  true
}

// A quote often starts where the last run ended, or goes back over what was just played.
fn quote_at_random(edit player: Player, edit judge: Judge, edit rng: random.Rng) {
  start = if judge.heard.last() is some(last) and rng.chance(0.7) {
    max(last + 1 - rng.below(4), 0)
  } else {
    rng.below(judge.source.size + 2)
  }

  end = start + rng.below(7)
  played = player.quote(start, end)
  expect (played is not none) == judge.allows_passage(start, end, player.preferences)
  if start < end { judge.quote_starts.add(played.map(steps => steps[0].move)) }
  steps = played else return
  expect steps.size == end - start
  for at, step in steps { judge.record(step, [start + at], player.preferences) }
}

fn learn(edit player: Player, edit judge: Judge, key: Int, label: Int?) {
  judge.note_traps(player.preferences)
  entry = Entry { item: "item {judge.source.size}", key, label }
  player.learn(entry.item, entry.key, entry.label)
  judge.source.push(entry)
  judge.closed_loop = judge.positions_of(judge.loop_passages)
}

fn ban(edit player: Player, edit judge: Judge, start: Size, end: Size) {
  judge.note_traps(player.preferences)
  judge.last_ban = judge.heard.size
  player.ban(start, end)
  for position in start..end { judge.banned.add(position) }
}

fn unban(edit player: Player, edit judge: Judge, start: Size, end: Size) {
  judge.note_traps(player.preferences)
  player.unban(start, end)
  judge.banned.retain(position => position < start or position >= end)
}

fn play(edit player: Player, edit judge: Judge, number: u64, guide: Int?) {
  var unguided = copy player
  played = player.next(number, guide)
  judge.hear(played, guide, player.preferences)

  // A preferred label is never worth a break, so the walk would have made one without it.
  if played?.move == :break and player.preferences.guidance == :prefer {
    expect unguided.next(number)?.move == :break
  }
}

fn random_preferences(edit rng: random.Rng) -> Preferences {
  Preferences {
    min_context: rng.below(5),
    max_run: rng.between(1, 6),
    continuity: F64(rng.below(4)) / 3.0,
    recency_half_life: if rng.chance(0.5) { rng.between(1, 9) } else { none },
    guidance: if rng.chance(0.5) { :prefer } else { :insist },
    patience: if rng.chance(0.5) { rng.between(1, 6) } else { none },
  }
}

fn random_label(edit rng: random.Rng) -> Int? {
  if rng.chance(0.5) { rng.below(3) } else { none }
}

fn run_busy_session(seed: u64, has_plans: Bool = false, has_quotes: Bool = false) {
  var rng = random.new(seed), judge = Judge {}
  var player = Player.new(random_preferences(edit rng))
  key_count = rng.between(1, 5)

  // Only a tiny source often leaves the walk with one choice or none.
  max_size = if rng.chance(0.3) { rng.between(1, 4) } else { 100 }
  for _ in 0..500 {
    match rng.below(40) {
      0 => player.preferences = random_preferences(edit rng)
      1 => {
        player.restart()
        judge.has_restarted = true
      }
      2..=5 => {
        start = rng.below(judge.source.size + 2)
        end = start + rng.below(8)
        if rng.chance(0.4) {
          ban(edit player, edit judge, start, end)
        } else {
          unban(edit player, edit judge, start, end)
        }
      }
      6..=13 if judge.source.size < max_size => {
        learn(edit player, edit judge, rng.below(key_count), random_label(edit rng))
      }
      14..=23 if has_plans and judge.source.size <= 25 => {
        plan_at_random(edit player, edit judge, edit rng)
      }
      24..=31 if has_quotes => quote_at_random(edit player, edit judge, edit rng)
      else => play(edit player, edit judge, rng.next(), random_label(edit rng))
    }
  }
}

test "every step keeps the rules while the source, bans and preferences change" (seed: u64) {
  run_busy_session(seed)
}

test "every plan is a best route, among single steps and changes" (seed: u64) {
  run_busy_session(seed, has_plans: true)
}

test "every quote is played whole or not at all, among steps, plans and changes" (seed: u64) {
  run_busy_session(seed, has_plans: true, has_quotes: true)
}

// A busy session seldom stays in one place for long enough to run out of patience. So this one's
// source ends in a loop, and nothing changes but the guide.
fn run_quiet_session(
  seed: u64,
  patience: Positive,
  has_plans: Bool = false,
  has_quotes: Bool = false,
) -> Judge {
  var rng = random.new(seed), judge = Judge {}
  var player = Player.new(Preferences { ..random_preferences(edit rng), patience })
  if rng.chance(0.7) { player.preferences.max_run = 16 }

  // The loop's keys may come earlier too, which gives it a seamless way out.
  period = rng.between(1, 4)
  for _ in 0..rng.between(1, 20) {
    learn(edit player, edit judge, rng.below(5), random_label(edit rng))
  }

  for at in 0..if rng.chance(0.7) { 8 } else { 50 } {
    learn(edit player, edit judge, at % period, random_label(edit rng))
  }

  var guide: Int? = none
  for _ in 0..300 {
    if has_plans and rng.chance(0.1) { plan_at_random(edit player, edit judge, edit rng) }
    if has_quotes and rng.chance(0.2) { quote_at_random(edit player, edit judge, edit rng) }
    if rng.chance(0.2) { guide = random_label(edit rng) }
    play(edit player, edit judge, rng.next(), guide)
  }

  judge
}

test "every step keeps the rules in a long session that falls into ruts" (seed: u64) {
  _ = run_quiet_session(seed, 1 + Int(seed % 8))
}

test "ruts are met, and judged, with the default patience and with little" {
  patience = each(4, Preferences {}.patience else panic("the default has a limit"))
  var moves = Set<Move>()
  for seed in 0..60 {
    moves.add_all(run_quiet_session(u64(seed), patience).moves_in_ruts)
  }

  expect moves == Set.of(Move.all)
}

// This source ends in keys of its own, with enough variety to keep the walk out of ruts. The
// changes are rare, so that a trap has often been noticed by the time that one opens it.
fn run_trapped_session(seed: u64, has_plans: Bool = false, has_quotes: Bool = false) -> Judge {
  var rng = random.new(seed), judge = Judge {}
  var player = Player.new(Preferences {
    ..random_preferences(edit rng),
    min_context: rng.between(1, 2),
    patience: rng.between(2, 8),
  })

  for _ in 0..rng.between(3, 12) {
    learn(edit player, edit judge, rng.below(6), random_label(edit rng))
  }

  for _ in 0..rng.between(8, 24) {
    learn(edit player, edit judge, 6 + rng.below(2), random_label(edit rng))
  }

  var guide: Int? = none
  for _ in 0..400 {
    position = rng.below(judge.source.size)
    match rng.below(200) {
      0 => player.preferences.min_context = rng.between(0, 3)
      1 => player.preferences.patience = if rng.chance(0.8) { rng.between(2, 14) } else { none }
      2 => learn(edit player, edit judge, rng.between(5, 7), random_label(edit rng))
      3 | 4 => ban(edit player, edit judge, position, position + 1)
      5 => unban(edit player, edit judge, position, 1 << 56)
      6..=9 => {
        player.restart()
        judge.has_restarted = true
      }
      10..=19 => guide = random_label(edit rng)
      20..=29 if has_plans => plan_at_random(edit player, edit judge, edit rng)
      // Guides and endings often take the walk out of a trap before it's tired of it.
      30..=69 if has_plans => {
        guides = [guide] + List<Int?>.filled(rng.below(12), none)
        plan(edit player, edit judge, rng.next(), guides, none)
      }
      70..=109 if has_quotes => quote_at_random(edit player, edit judge, edit rng)
      else => play(edit player, edit judge, rng.next(), guide)
    }
  }

  judge
}

test "every step keeps the rules in a long session that falls into traps" (seed: u64) {
  _ = run_trapped_session(seed)
}

test "breaks out of traps are met, and judged" {
  expect List.filled_by(20, seed => run_trapped_session(u64(seed)).trap_breaks).sum() >= 20
}

test "every plan is a best route in a session that falls into ruts" (seed: u64) {
  _ = run_quiet_session(seed, 1 + Int(seed % 8), has_plans: true)
}

test "every plan is a best route in a session that falls into traps" (seed: u64) {
  _ = run_trapped_session(seed, has_plans: true)
}

test "plans that have to leave a rut or a trap are met, and judged" {
  judges = List.filled_by(20, seed => run_trapped_session(u64(seed), has_plans: true))
  expect judges.sum(judge => judge.planned_rut_exits) >= 10
  expect judges.sum(judge => judge.planned_trap_exits) >= 10
}

test "quoted steps count as played in a session that falls into ruts" (seed: u64) {
  _ = run_quiet_session(seed, 1 + Int(seed % 8), has_quotes: true)
}

test "quoted steps count as played in a session that falls into traps" (seed: u64) {
  _ = run_trapped_session(seed, has_plans: seed % 2 == 0, has_quotes: true)
}

test "quotes that begin with each move, and ones that are refused, are met and judged" {
  judge = run_trapped_session(1, has_quotes: true)
  expect judge.quote_starts == Set<Move?>.of([none, :copy, :jump, :break])
}

test "every step keeps the rules with each preference at the ends of its range" {
  var rng = random.new(1), judge = Judge {}
  var player = Player.new(Preferences {
    min_context: each(0, 1, 1 << 56),
    max_run: each(1, Int.max_value()),
    continuity: each(0.0, 1.0),
    recency_half_life: each(1, Int.max_value()),
    patience: each(1, Int.max_value()),
  })

  for _ in 0..12 {
    learn(edit player, edit judge, rng.below(2), random_label(edit rng))
  }

  for _ in 0..30 {
    play(edit player, edit judge, 0, random_label(edit rng))
    play(edit player, edit judge, u64.max_value(), random_label(edit rng))
    play(edit player, edit judge, rng.next(), random_label(edit rng))
  }

  for _ in 0..10 { plan_at_random(edit player, edit judge, edit rng) }
  for _ in 0..10 { quote_at_random(edit player, edit judge, edit rng) }
}
