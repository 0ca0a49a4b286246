# improvise

A Stet package that continues any sequence in its own style, for a musical accompanist, an idle animation or an ambient soundtrack. You feed it items, each with a key that says which count as alike. It copies from them for a while, and then jumps to another place where the same keys have just gone by. It can go on learning while it plays.

Add it with `stet add DIR local/improvise`, where DIR is this folder, and ship your program with `stet release` as usual.

```stet
import random
import local/improvise { Improviser, Preferences }

fn main() {
  // The items are MIDI pitches, and the key makes notes an octave apart count as alike.
  var player = Improviser<Int, Int>.new(Preferences { min_context: 2, max_run: 4 })
  for pitch in [60, 62, 64, 60, 72, 74, 76, 77, 79, 64, 65, 67, 60, 62] {
    player.learn(pitch, pitch % 12)
  }

  var rng = random.new(1)
  for _ in 0..12 {
    step = player.next(rng.next()) else break
    Console.print("{step.item} from position {step.position}, by a {step.move.name}")
  }
}
```

demo/main.stet varies the "Ode to Joy" with chord labels, a ban and live input. Build it with `stet build demo/main.stet -o tmp/demo`, and run `tmp/demo 7`, where 7 is any seed.

## Calls

An `Improviser<Item, Key, Label>` takes your own types, and `Label` is Text if you leave it out. Each step holds a copy of its item, so wrap items in `Frozen` if they're large or can't be copied. Positions count the learned items from 0.

| Call | What it does |
|-|-|
| `learn(item, key)`, `learn(item, key, label)` | Adds an item to the end of the source. A label might be a chord or a mood. |
| `next(number)`, `next(number, guide: label)` | Plays one item, given a random u64. The same calls give the same steps. It returns none if nothing may be played. |
| `plan(number, guides)`, `plan(number, guides, ending: key)` | Plays a step for each guide, by the best route through them all. See [Planning ahead](#planning-ahead). |
| `quote(start, end)` | Plays the positions from `start` up to but not including `end`, or else nothing. `start` can't be after `end`. See [Quoting a passage](#quoting-a-passage). |
| `ban(start, end)`, `unban(start, end)` | Bans or allows the positions from `start` up to but not including `end`, learned yet or not. `start` can't be after `end`. |
| `restart()` | Begins a new phrase. Like the first, it carries on from the end of the source, so use it to answer what was just fed in. |
| `items`, `labels`, `is_banned(position)` | Read back what you gave it. |

A step has the `item`, its `label`, its source `position`, the position that copying would have played (`from`), and its `move`:

- `:copy` is the next item in the source.
- `:jump` lands where the `min_context` keys before `position` match those before `from`.
- `:break` is any other jump. You may want to hide its seam with a pause or a fade.

## Planning ahead

If you know the coming chords, plan over them, so that the walk only jumps to places from which it can follow them. Give a label or none for each step, and if you like, the key that the last item must have.

```stet
import local/improvise { Improviser, Preferences }

fn main() {
  var player = Improviser<Text, Text>.new(Preferences { min_context: 1 })
  for note in "a b c a d e a".words() {
    player.learn(note, note, if note == "e" { "F" } else { "C" })
  }

  // This plays d e a b. Single steps might start with b, and miss the F.
  steps = player.plan(7, ["C", "F", "C", none], ending: "b") else return
  for step in steps { Console.print("{step.item}, by a {step.move.name}") }
}
```

A *route* is any series of that many positions that keeps the bans and the run limit, and has the ending. A *miss* is a step whose item lacks its guiding label. Under `:prefer`, a plan plays a route with the fewest breaks, and among those the fewest misses. Under `:insist`, the misses come first. If there's no route, it returns none and changes nothing. An empty list gives no steps.

It still improvises. Each step is chosen among the positions from which a best route can be finished. In a rut it avoids repeats if it can, then it puts off a break if it can, and then continuity and recency weigh what's left.

Planned steps count as played, so mix plans freely with the other calls. If patience would make a single step with the first guide leave a rut or a trap, only the routes that start by leaving it count, unless there are none. Under `:prefer`, the first guide can't hold a plan in a trap if another asks for a label that's on something unbanned outside it, and on nothing inside. Otherwise patience never costs a plan a break or a miss, so a long plan may overstay in a trap.

## Quoting a passage

Quote a passage to open with the theme, or to bring a phrase of it back. You get a step for each position, and the walk goes on from where the passage ends.

```stet
import local/improvise { Improviser, Preferences }

fn main() {
  var player = Improviser<Text, Text>.new(Preferences { min_context: 1 })
  for note in "a b c a d e a".words() { player.learn(note, note) }

  // This plays b c a, by a jump and two copies.
  theme = player.quote(1, 4) else return
  for step in theme { Console.print("{step.item}, by a {step.move.name}") }

  // From there, the walk copies the d or jumps back to the b.
  onward = player.next(7) else return
  Console.print("{onward.item}, by a {onward.move.name}")
}
```

The first step is a copy, a jump or a break, judged from where the walk is, and the others are copies. Continuity, recency and patience have no say, so a quote may stay in a rut or overstay in a trap. Quoted steps count as played, so mix quotes freely with the other calls.

A quote returns none, and changes nothing, if any of the passage hasn't been learned, is banned, or would make a run longer than `max_run`. That counts the run so far, if the passage starts with the item after the last one played. **To quote more than the default of 16 items, raise `max_run` first.** You can lower it again straight afterward. An empty passage gives no steps, wherever it is.

## Preferences

You can change `player.preferences` between any two steps.

| Field | Default | Meaning |
|-|-|-|
| `min_context` | 2 | How many keys have to match for a jump. More gives smoother jumps, but fewer of them, and so more breaks. |
| `max_run` | 16 | The most items that are played in their source order, counting the one that a jump lands on. |
| `continuity` | 0.8 | The chance of copying when a jump would also do. |
| `recency_half_life` | none | Favors what was learned lately: a place that's this many items older is half as likely to be landed on. |
| `guidance` | `:prefer` | If no copy or jump leads to the guiding label, `:prefer` plays another label, and `:insist` makes a break. |
| `patience` | 32 | After this many repeats in a row, the walk is in a rut, and goes elsewhere, by a break if need be. It also leaves a trap. The guiding label comes first, though, and can hold it in either. With none it stays. |

A repeat is a step that replays a position heard within the last `patience` steps, or that goes round a *closed loop*. That's a passage of up to `patience` keys, such as a held last note, which copies and jumps can only play over and over. However many times the source has it, and even while more of it is being learned, the walk leaves within twice its patience. That doesn't count the `min_context` items that lead in, so a held note may last that many steps longer. A preferred label that's only on those items doesn't hold the walk there, so the break out misses it.

A *trap* is a part of the source that copies and jumps lead all round and never out of, such as a last chorus in a new key, while more than `patience` unbanned items lie outside it. It can be of any length, and a ban can close one too. The walk enjoys a trap for at least as many steps as it has positions, unless something else takes it out, and then leaves by a break. Once it has played 3 × (size + `patience`) steps in a row there, the next single step or plan leaves, unless a guide holds it. Learning, bans and unbans don't extend that, though a trap that grows counts at its new size. A change of `min_context` or `patience` may start the count again.

## Limits

- A short `recency_half_life`, or a `continuity` of 0, may keep the walk in a part that has a way out. That's no trap, so patience doesn't end it.
- To save breaks, plans that are much longer than `max_run` may keep to a small part of the piece. Shorter plans or a higher limit help.
- A trap that isn't a closed loop may hold the walk for as long as it's learned as fast as it's played.
- A plan's first guide can hold plan after plan in a closed loop that isn't a trap, whatever its other guides ask for.

## How it works, and how fast

The index is a factor oracle, built one item at a time in linear space. It keeps a few more transitions than the textbook's, which overlooks some repeats.

A step costs at worst a few passes over the source, and a single `learn` at worst one, as when it ends a very long held note. In bench/main.stet, with 10,000 items, steps took under 0.1 ms on average. With a million, learning them all took under a second and about 230 MB, and the slowest step took about 75 ms. The walk looks for a larger trap less often, so looking adds little to ordinary play, and finding one of a million positions took about 25 ms. A break out of one costs a pass, like any other. Learning and bans between steps add little, unless a guide is holding the walk past a trap's bound. Then the trap has to be found again now and then, which added up to 7 µs to the average step.

A plan's time and memory grow in proportion to its length times the source's size, whatever the keys and the run limit. Planning 96 steps from 10,000 items took 20 to 40 ms and about 20 MB. The slowest that was found, with Text labels, one key throughout and a patience of 1, took 100 to 140 ms. From a million items, 96 steps took 4 to 8 s and 2 GB.

A quote costs about what that many single copies would, and one that's refused costs next to nothing. Like those, it looks for loops and traps now and then, which is slower where very many places match. From a million items, a quoted step took about 2 ms on average with one key throughout, and 0.01 ms with twelve. Quoting a whole million that seldom match took under half a second.

Adding very many separate bans out of order is slow, since each one moves all those after it: 100,000 in reverse take seconds. Add them in order of position if you can.

## What's proved

For every step, whether it's single, planned or quoted:

- It's marked truly as a copy, a jump or a break. A jump's preceding keys really match.
- Its item and label are the ones that were learned at its position.
- It never plays a banned position. `ban` and `unban` change exactly their range, and do nothing at all if that's already as asked.
- It never makes a run longer than `max_run`, even across restarts, other calls, learning and bans.

For a single step:

- `next` returns none only if every position is banned or would make the run too long.
- Where a copy or jump is possible, it only breaks to do what none of those would: leave a rut, reach a label under `:insist`, or leave a trap. That has to be a trap at that moment, where the walk has just played more than its size in steps. The one exception is if something has been newly banned since the walk last played outside it, since that may have taken those steps out of the trap. Then what's proved is that it's a trap at that moment, that the walk leads into it, and that it noticed a trap at least that many steps ago.
- It has the guiding label, if anything that may be played does. The exceptions are under `:prefer`, when only a break would reach the label, and either the step is a copy or a jump, or it leaves a rut and the label is only on items that lead into the closed loop.
- Under `:prefer`, a guide never causes a break: the same step with no guide would have made one too.
- With no guide, it leaves a rut, if anything may be played that isn't a repeat. With a guide, it only stays because of the label, as NOTES.md describes, and never for a preferred one that only leads into the closed loop.
- It counts as a repeat exactly when its position was played within the last `patience` steps, or is in the closed loop that was last found. That loop really was closed when it was found, though learning or an unban may have opened it since. Learning only adds an item to it that has the same key and context as one that's in it.
- With patience and no guide, the walk plays at most 3 × (size + `patience`) single steps in a row in any trap, while the source, bans and preferences stay the same. That holds whatever was played before, and across restarts.

For a plan:

- It plays a route of the length and ending that you asked for. It returns none only if there's no route at all. Then, or with an empty list, nothing changes.
- No other route does better, unless patience rules that route out by its first step. Patience can only do that when a single step would have to leave a rut, or when the walk has just spent a trap's size plus twice the patience in that trap, with the same exception for bans.
- If a single step would have to leave a rut, the plan starts by leaving it, if any route does. The same goes for a trap that only a break leaves, once the walk has noticed it and just spent its size plus twice the patience there, if the plan has no first guide, or prefers a label that's only outside the trap. The rut comes first, though.

For a quote:

- It plays exactly its passage, in order, and the walk goes on from its end.
- It returns none exactly when a position in it is unlearned, is banned or would make the run too long. Then, or with an empty passage, nothing changes.

The oracle finds every matching place once, and no other, in a source of any size. `learn`, `next`, `plan` and `quote` always end, and no index is out of range.

The claims are in improvise.stet, plans.stet, quotes.stet, routes.stet, sliding_min.stet, oracle.stet, ruts.stet, loops.stet, traps.stet, stays.stet, bans.stet and proved.stet, and the reasoning about the oracle, traps and plans is in proofs/.

### Where the proofs stop

- They don't say that you'll hear the whole piece. Leaving a rut or a trap takes just one step, which may lead straight back in. See also the [limits](#limits).
- They're checked here, by `stet prove`. Your own release only proves the few that its code needs, so `stet add` counts guards in the package, such as its indexes, that are proved here never to fail.
- The package is generic, and the proofs are checked for the types that the demo, the benchmark and proved.stet use. That's Int keys for every call, and Text keys for all but `plan` and `quote`. Other types are only tested.
- They're about calls that return, and take the claims of Stet's own libraries as given.
- They say which steps are allowed, and nothing about the odds among those, or about time and memory.

### Only tested

- That continuity and recency set the odds as described, and that the same numbers give the same steps.
- That closed loops are found, and so left in time, even amid learning, bans and unbans.
- That a trap is left within its bound amid learning, bans and unbans, and that the walk has then played its size in steps there.
- Which guiding labels hold the walk in a trap, and that the others let it out.
- Whether a plan has to leave a trap, in any other case, such as with a first guide, after a restart, or after learning or a ban.
- How a plan chooses among its best routes.
- That planned and quoted steps count toward ruts, and toward noticing loops and traps. So after a plan or a quote, the proved rules on ruts rest on a count of repeats that's only tested.
- That a program which uses the package can be released. test/release.sh tries the examples above, and one that makes every call.
- That the oracle takes linear space, on sources of up to 50,000 items.

tests/sessions.tests also judges every step of random sessions by brute force, ruts, traps, plans and quotes included, and the scripts in test/ play, plan and quote from a million items. One holds a plan of 96 steps from 10,000 items to a quarter of a second, another holds 20,000 short quotes from a million to 2 s, and a third holds 1.2 million steps amid changes to a large trap to 30 s. The other times above are only measured.

### Checked at run time

- The ranges of preferences, bans and quotes, where your own code doesn't prove them.
- That a choice by recency picks something, and that a single step is possible wherever a plan has a route. Both always should hold, and the call panics if not.
- That a plan's costs, and counts such as that of the steps played, don't overflow. `plan` panics if it's asked for over a billion steps.
