# improvise

This Stet package continues any sequence in its own style. A musical accompanist, an idle animation or an ambient soundtrack can use it to stay fresh from a single performance.

You feed it items, each with a key that says which count as alike. It walks through that source, copying for a while, and then jumps to another place where the same keys have just gone by. It can go on learning while it plays.

## Getting started

In your project, run `stet add DIR local/improvise`, where DIR is this folder. Put this in src/main.stet, and run it with `stet run`. You can ship it with `stet release` as usual.

```stet
import random
import local/improvise { Improviser, Preferences }

fn main() {
  // The items are MIDI pitches, and the key makes notes an octave apart count as alike.
  var player = Improviser<Int, Int>.new(Preferences { min_context: 2, max_run: 4 })
  for pitch in [60, 62, 64, 60, 72, 74, 76, 77, 79, 64, 65, 67, 60, 62] {
    player.learn(pitch, pitch % 12)
  }

  var rng = random.new(1)
  for _ in 0..12 {
    step = player.next(rng.next()) else break
    Console.print("{step.item} from position {step.position}, by a {step.move.name}")
  }
}
```

It prints twelve steps, which begin like this:

```text
64 from position 2, by a jump
60 from position 3, by a copy
72 from position 4, by a copy
74 from position 5, by a copy
```

For a fuller example, demo/main.stet varies the "Ode to Joy" with chords, a ban and live input. Run it from this folder with `stet run demo/main.stet -- 7`, where 7 is any seed.

## Calls

An `Improviser<Item, Key, Label>` takes your own types. A label, such as a chord or a mood, is Text unless you say otherwise, and a *guide* is the label that you'd like a step to have. Positions count the learned items from 0. A range goes from `start` up to but not including `end`, and `start` can't be after `end`.

| Call | What it does |
|-|-|
| `learn(item, key)`, `learn(item, key, label)` | Adds an item to the end of the source. |
| `next(number)`, `next(number, guide: label)` | Plays a single step, given a random u64, or returns none if nothing may be played. The same calls give the same steps. |
| `plan(number, guides)`, `plan(number, guides, ending: key)` | Plays a step for each guide, by [planning ahead](#planning-ahead). |
| `quote(start, end)` | [Quotes a passage](#quoting-a-passage) whole, or else plays nothing. |
| `ban(start, end)`, `unban(start, end)` | Bans or allows a range, whether or not it has been learned yet. |
| `restart()` | Begins a new phrase. Like the first, it carries on from the end of the source, so use it to answer what was just fed in. |
| `items`, `labels`, `is_banned(position)` | Read back what you gave it. |

A step has the `item`, its `label`, its source `position`, the position that copying would have played (`from`), and its `move`:

- `:copy` is the next item in the source.
- `:jump` lands where the last few keys before `position` match those before `from`.
- `:break` is any other jump. You may want to hide its seam with a pause or a fade.

Each step holds a copy of its item, so wrap items in `Frozen` if they're large or can't be copied.

## Preferences

You can change `player.preferences` between any two steps.

| Field | Default | Meaning |
|-|-|-|
| `min_context` | 2 | This many keys have to match for a jump. More gives smoother jumps, but fewer of them, and so more breaks. |
| `max_run` | 16 | At most this many items are played in their source order, counting the one that a jump lands on. |
| `continuity` | 0.8 | This is the chance of copying when a jump would also do. |
| `recency_half_life` | none | A place that was learned this many items earlier is half as likely to be landed on. |
| `guidance` | `:prefer` | If no copy or jump leads to the guide's label, `:prefer` plays another label, and `:insist` makes a break. |
| `patience` | 32 | This sets how long the walk may stay stuck, as the next section explains. With none, it may stay for ever. |

## When the walk gets stuck

Copies and jumps alone can leave the walk going round one part of the source. It then moves on, by a break if need be, unless your guide holds it there.

- A *rut* is `patience` repeats in a row. A repeat is a step that replays a position from the last `patience` steps.
- A *closed loop* is a passage of up to `patience` keys, such as a held last note, that can only be played over and over. Going round it also counts as repeating, and the walk leaves within twice its patience.
- A *trap* is a part of any length, such as a last chorus in a new key, that copies and jumps lead all round and never out of. It only counts if more than `patience` unbanned items lie outside it. The walk may enjoy it for at least as many steps as it has items, and leaves within 3 × (its size + `patience`) steps.

## Planning ahead

If you know the coming chords, plan over them, so that the walk only jumps to places from which it can follow them. Give a label or none for each step, and if you like, the key that the last item must have.

```stet
import local/improvise { Improviser, Preferences }

fn main() {
  var player = Improviser<Text, Text>.new(Preferences { min_context: 1 })
  for note in "a b c a d e a".words() {
    player.learn(note, note, if note == "e" { "F" } else { "C" })
  }

  // This plays d e a b. Single steps might start with b, and miss the F.
  steps = player.plan(7, ["C", "F", "C", none], ending: "b") else return
  for step in steps { Console.print("{step.item}, by a {step.move.name}") }
}
```

A plan takes a best route among those that keep the bans and the run limit, and have the ending. Under `:prefer`, that's one with the fewest breaks, and then the fewest steps that miss their label. Under `:insist`, the misses come first. If there's no route, it returns none and changes nothing.

It still improvises, since it chooses among the best routes at random. If it's time to leave a rut or a trap, it starts by doing so where it can. Planned steps count as played, so you can mix plans freely with the other calls.

## Quoting a passage

Quote a passage to open with the theme, or to bring a phrase of it back. You get a step for each position. They count as played, and the walk goes on from where the passage ends.

```stet
import local/improvise { Improviser, Preferences }

fn main() {
  var player = Improviser<Text, Text>.new(Preferences { min_context: 1 })
  for note in "a b c a d e a".words() { player.learn(note, note) }

  // This plays b c a, by a jump and two copies.
  theme = player.quote(1, 4) else return
  for step in theme { Console.print("{step.item}, by a {step.move.name}") }

  // From there, the walk copies the d or jumps back to the b.
  onward = player.next(7) else return
  Console.print("{onward.item}, by a {onward.move.name}")
}
```

A quote returns none, and changes nothing, if any of the passage hasn't been learned, is banned, or would make a run longer than `max_run`. **To quote more than the default of 16 items, raise `max_run` first.** You can lower it again straight afterward.

## Limits

- A short `recency_half_life`, or a `continuity` of 0, may keep the walk in a part that has a way out. That's no trap, so patience doesn't end it.
- To save breaks, plans that are much longer than `max_run` may keep to a small part of the piece. Shorter plans or a higher limit help.
- A trap that isn't a closed loop may hold the walk for as long as it's learned as fast as it's played.
- A plan's first guide can hold plan after plan in a closed loop that isn't a trap, whatever its other guides ask for.
- A long plan or a quote may overstay in a rut or a trap, and a change of `min_context` or `patience` may start a trap's count again.
- Leaving takes just one step, which may lead straight back in. So you may not hear the whole piece.
- The bound on a closed loop doesn't count the `min_context` items that lead in, so a held note may last that many steps longer.
- A quote that starts with the item after the last one played carries on that run. So the same passage may be refused at one moment and played at another, and none doesn't say why.
- Adding very many separate bans out of order is slow: 100,000 in reverse take seconds.

## Speed

The source is indexed by a factor oracle, which links its repeated passages. A step costs at worst a few passes over the source, and a `learn` at worst one. A quoted step costs about as much as a copy. A plan's time and memory grow with its length times the source's size. bench/main.stet measures these.

With 10,000 items, a step averaged about 0.1 ms or less. A plan of 96 steps took 20 to 40 ms and about 20 MB, and up to 140 ms on the hardest source that was found.

A million items took under a second and about 230 MB to learn. The slowest step then took about 0.1 s, and a plan of 96 steps took 4 to 8 s and 2 GB. On sources that were built to be hard, a step has taken 0.3 s, and a quote of 16 items 2 s.

## What's proved

`stet prove` proves these for every source and every random number:

- Every step has the item and label that were learned at its position, and is marked truly as a copy, a jump or a break. A jump's preceding keys really match.
- Nothing that's banned is played, and no run is longer than `max_run`, however you mix the calls.
- `next` returns none only if nothing may be played.
- Where a copy or a jump is possible, a single step only breaks to leave a rut, to leave a real trap, or to reach a label that you insist on. Preferring a label never causes its break.
- A single step has the guide's label if a copy or a jump can play it. Under `:insist`, it has the label if anything that may be played does.
- With no guide, a single step leaves a rut if anything but a repeat may be played. Such steps also leave a trap within its bound, while the source, the bans and the preferences stay the same.
- A plan has the length and ending that you asked for, and returns none only if there's no route. No route does better, apart from those that patience rules out by their first step.
- A quote plays exactly its passage, and is refused for just the reasons given above. A plan or a quote that's refused changes nothing.
- `learn`, `next`, `plan` and `quote` always end, and no index is out of range.

The proofs cover Int keys for every call, and Text keys for all but `plan` and `quote`. They take the claims of Stet's own libraries as given. They're checked here and not in your project, so `stet add` counts guards that are proved here never to fail.

They say nothing of a call that panics. That happens if a preference or a range is invalid, a plan has over a billion steps, or a count overflows. Two things that should always hold are also checked as it runs: that a choice by recency picks something, and that a single step is possible wherever a plan has a route.

## What's only tested

`stet test --scripts` tests these, by worked cases, by random sessions that a slow model judges, and on sources of a million items:

- Continuity and recency set the odds as described, also among a plan's best routes, and the same numbers give the same steps.
- Closed loops are found, and left in time.
- A trap is left neither too soon nor too late amid learning, bans and unbans.
- The right guides hold the walk in a trap, and a plan starts by leaving one whenever it should. Only some cases of the latter are proved.
- Planned and quoted steps count toward ruts, and toward finding loops and traps. So after those, the proved rules on ruts rest on a count that's only tested.
- The package works with other types, and a program that uses it can be released.
- The oracle takes linear space, and plans, quotes and changes to a large trap keep within generous time limits. The times above are only measured.

NOTES.md has the finer rules, and `stet prove --list-claims` lists the exact claims.
