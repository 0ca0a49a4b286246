# Reviews

These describe the package as it was. Their bugs have since been mended, and what they left to the owner is settled in NOTES.md.

## 2027-01-08, at 1ea820d

One bug was found. It was all tried from a separate project that adds the package, with the default preferences and no guide unless it says otherwise.

### What was tried
- The README's three examples and the demo.
- One session of steps and plans with ten sets of key and label types, such as optionals, records, lists and empty text. All played the same positions.
- The odds from continuity and recency, for steps and plans, with consecutive random numbers. They were as described.
- 4,000 drawn songs that end in a loop or a trap, with guides, restarts and short plans. With nothing learned meanwhile, each was left in time.
- Steps, plans and quotes from eight kinds of source of 300,000 items, with preferences up to the ends of their ranges. No step took over 30 ms. A plan of 100,000 steps from 200 items took 0.6 s, and 30 million steps took 14 MB.
- Learning while playing, and the gaps that README.md and NOTES.md name, as below.

### Bug: a closed loop holds the walk for good while more of it is being learned
**Input.** The performer holds a note, or rests, and the host goes on feeding that in while the accompanist plays.

```stet
var player = Improviser<Text, Text>.new(), rng = random.new(1)
for note in "a b c d e f g h x x x x x x x x".words() { player.learn(note, note) }
for _ in 0..10_000 {
  player.learn("x", "x")
  step = player.next(rng.next()) else break
  Console.print("{step.position}")
}
```

**The right answer.** The walk leaves the held note within 64 steps, by a break to one of a to h. At every moment the x's are a closed loop, and README.md says of one, "However many times the source has it, the walk leaves within twice its patience." Unlike the bound on traps, that has no exception for learning, and SPEC.md asks for playing "while learning from new input". NOTES.md only says that what was found stays a repeat whatever is learned.

**What it did.** All 10,000 steps played x, for each of ten seeds. They did too with an x learned only before every 8th step, or every 32nd. With none learned, the longest stay was 59 steps.

It also happens after a tune of 200 different keys, which makes the loop a trap as well:

| The loop | One more of it is learned | The longest stay, in 10,000 steps with each of two seeds |
|-|-|-|
| A held note | never | 53 |
| A held note | before every step | 10,000, as with plans of one step |
| A held note | before every 8th step | 2,816 |
| A held note | before every 64th step | 97 |
| A riff of four keys | before every step | 9,440 |

### For the owner to decide
None of these breaks a written rule, but each could hurt a user. "The verse" is 200 keys that come nowhere else, and "the chorus" is 40 other keys. The first three were played for 100,000 steps with each of five seeds.

1. **Recency can hold the walk in an ending for good.** Take the chorus, the verse, and the chorus three times. With a `recency_half_life` of 8 or 16, no step left the last three choruses. With 32, stays reached 20,000 steps, and with none, 125. It's no trap, since the first chorus leads out, but recency all but never chooses that. To a listener it's the fault that traps were added to cure.
2. **So can a continuity of 0.** Take the verse, the chorus twice, and 8 more keys. Each time, the walk spent over 99,000 steps in a row after the verse. With a continuity of 0.8, the longest stay was 753.
3. **Plans that are well over `max_run` in length never bring back most of the piece.** Take the verse, and the chorus three times. Unguided plans of 32 or 96 steps, one after another, never played positions 0 to 185. Each break out of the trap landed just before it, to save a second break. Plans of 16 played the whole verse. NOTES.md allows this, but the ticket for plans says, "Plan after plan mustn't get stuck."
4. **A preferred label can hold the walk in a loop without ever being played.** Take the verse and then a held note 8 times, with the label only on the first of the 8. Guided to that label, 100,000 steps all played the held note, and none had the label. In NOTES.md, the rule for ruts allows this, while the rule for traps says that such a label doesn't hold the walk.
5. **A quote can be refused for the run limit, and none doesn't say why.** This is the open question in NOTES.md. A theme of 17 items gives none, and so does 16 to 20 straight after 0 to 16. A phrase that fits is also refused now and then, when the walk happens to have just played the item before it. From 32 keys twice over, quoting 8 to 24 after 5 to 40 single steps gave none 137 times in 10,000. The README's example would just return there.

## 2027-01-08, a second review, at 7f28d31

Three more bugs were found, of which the last is slight. As before, it was tried from separate projects, with the default preferences and no guide unless it says otherwise. "The song" is the verse and then the chorus three times, so its trap is positions 202 to 319.

### What was tried
- Releasing a caller's program, changes between plans, and the edge of the bound on closed loops. Each gave a bug below.
- Plans and quotes with Text keys, which README.md doesn't call proved. 26,000 plans agreed with trying every route, and 11,000 quotes with the rules, among bans, restarts, learning and changes of `max_run`. As JavaScript, they played the same positions.
- Quoting to one player whatever another played by steps and plans. Their next steps agreed in all of 29,000 tries, in songs that end in a loop or a trap.
- A restart before every phrase of 4 to 64 steps. Loops and traps were still left in time.
- `Frozen` items of 1 MB that can't be copied, with copies of one player in four tasks. The items were right, and equal seeds agreed.
- Eight hard sources, such as the Fibonacci and Thue-Morse words, with Text labels, a ban in every 20 positions, and a range of contexts and patience. Plans of 96 from 10,000 items took at most 77 ms. A million items were learned in under 0.5 s. From those, the slowest step took 0.3 s and the slowest quote of 16 took 1.9 s, which is well over README.md's figures for its benchmark.

### Bug 1: a program that uses the package can't be released
**Input.** Run `stet new app tool`, and in app run `stet add DIR local/improvise`. Put README.md's first example in src/main.stet, remove the starter's other code and tests, and run `stet release`.

**The right answer.** It writes out/main, as the starter does with a `main` that only prints. SPEC.md asks for "a package that other programs import", and Stet's guide says that `stet build` isn't for shipping.

**What it did.** It printed "FAILED: 18 errors. Nothing was built." All are in the package, like this one:

```text
deps/local.improvise/oracle.stet:48:3: error: unproved: This index may be out of range, and `must only panic explicitly` covers it. This is in package `local/improvise`. Its author needs to fix it.
```

The README's plan gave 30 errors, and its quote gave 18. For all three, `stet build` and `stet prove` pass and the program runs. A fourth caller still failed after `stet prove deps` had passed. The package's own `stet release` passes, so the fault may lie partly with the toolchain, which was 20270105-b000e3838.

### Bug 2: plan after plan stays in a trap for good, if `learn`, `ban` or `unban` is called between them
**Input.** The host opens with five items of the theme, and bans them before each plan. After the first time, that ban changes nothing.

```stet
var player = Improviser<Int, Int>.new(), rng = random.new(1)
for at in 0..320 { player.learn(at, if at < 200 { -1 - at } else { at % 40 }) }
_ = player.quote(0, 5)
for _ in 0..1250 {
  player.ban(0, 5)
  steps = player.plan(rng.next(), List<Text?>.filled(16, none)) else break
  for step in steps { Console.print("{step.position}") }
}
```

**The right answer.** No more than 466 steps in a row are in the trap. The ticket for plans says, "Plan after plan mustn't get stuck", lets them mix freely with bans and learning, and gives that bound for this song in its case 7. The source, the bans and the preferences are the same for every plan here.

**What it did.** It entered the trap and stayed for all of the last 19,957 steps, and for over 19,900 with each of ten seeds. With the ban made just once, the longest stay was 197.

- It was as stuck with `ban(0, 0)`, with an `unban` of nothing, with a ban that moves, and with one more key of the chorus learned before each plan.
- The opening's length matters. Each of 1 to 15 got stuck, while 0 and 16 gave stays of 304. One single step as the opening got stuck too, for plans of 8, 12 or 16.
- A ban before every 2nd, 4th or 8th plan was enough.
- Unguided single steps with `ban(0, 0)` before each do leave, within 308. Guided ones may not. With the song labeled "verse" and "chorus", and each 16 steps guided once to "chorus" and then 15 times to "verse", all 20,000 were in the trap. Without the empty ban, the longest stay was 183.

Unlike the first review's bug, this needs no closed loop and no learning.

### Bug 3: a held note can last a little over twice the patience
**Input.** Learn the verse and then one key 1,000 times, and play 100,000 single steps, with numbers from `random.new(1)`.

**The right answer.** At most 64 steps in a row play the held note. README.md says that the walk leaves a closed loop "within twice its patience", and NOTES.md that a loop "includes the `min_context` items that lead into it".

**What it did.** It played 65 in a row. With a `min_context` of 8 it played 71, and with a patience of 8 as well, 23 where 16 are promised.

### For the owner to decide
These go on from the five above, and break no written rule.

6. **Long plans can shrink a piece that has no trap at all.** Take 403 keys that all differ, but for one note that's held three times in the middle. In 96,000 steps, single steps and plans of 16 played every position, and the held note under 1% of the time. Plans of 96 played just 31 positions, and the held note 78% of the time, up to 81 times in a row, since that saves breaks. With 400 notes drawn from twelve and a `min_context` of 4, plans of 32 or 96 played only 41 to 128 of the positions. Each was tried with three seeds.
7. **A plan's first guide can hold the walk in a trap against all its other guides.** Plan the labeled song over one "chorus" and 15 of "verse", again and again, with no ban. All 20,000 steps were in the trap, so 15 in 16 missed their label. Single steps with those guides left within 183. NOTES.md allows this, but changes that repeat always begin on the same chord.
