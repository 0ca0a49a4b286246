# Reviews

## 2027-01-08, at 1ea820d

One bug was found. It was all tried from a separate project that adds the package, with the default preferences and no guide unless it says otherwise.

### What was tried
- The README's three examples and the demo.
- One session of steps and plans with ten sets of key and label types, such as optionals, records, lists and empty text. All played the same positions.
- The odds from continuity and recency, for steps and plans, with consecutive random numbers. They were as described.
- 4,000 drawn songs that end in a loop or a trap, with guides, restarts and short plans. With nothing learned meanwhile, each was left in time.
- Steps, plans and quotes from eight kinds of source of 300,000 items, with preferences up to the ends of their ranges. No step took over 30 ms. A plan of 100,000 steps from 200 items took 0.6 s, and 30 million steps took 14 MB.
- Learning while playing, and the gaps that README.md and NOTES.md name, as below.

### Bug: a closed loop holds the walk for good while more of it is being learned
**Input.** The performer holds a note, or rests, and the host goes on feeding that in while the accompanist plays.

```stet
var player = Improviser<Text, Text>.new(), rng = random.new(1)
for note in "a b c d e f g h x x x x x x x x".words() { player.learn(note, note) }
for _ in 0..10_000 {
  player.learn("x", "x")
  step = player.next(rng.next()) else break
  Console.print("{step.position}")
}
```

**The right answer.** The walk leaves the held note within 64 steps, by a break to one of a to h. At every moment the x's are a closed loop, and README.md says of one, "However many times the source has it, the walk leaves within twice its patience." Unlike the bound on traps, that has no exception for learning, and SPEC.md asks for playing "while learning from new input". NOTES.md only says that what was found stays a repeat whatever is learned.

**What it did.** All 10,000 steps played x, for each of ten seeds. They did too with an x learned only before every 8th step, or every 32nd. With none learned, the longest stay was 59 steps.

It also happens after a tune of 200 different keys, which makes the loop a trap as well:

| The loop | One more of it is learned | The longest stay, in 10,000 steps with each of two seeds |
|-|-|-|
| A held note | never | 53 |
| A held note | before every step | 10,000, as with plans of one step |
| A held note | before every 8th step | 2,816 |
| A held note | before every 64th step | 97 |
| A riff of four keys | before every step | 9,440 |

### For the owner to decide
None of these breaks a written rule, but each could hurt a user. "The verse" is 200 keys that come nowhere else, and "the chorus" is 40 other keys. The first three were played for 100,000 steps with each of five seeds.

1. **Recency can hold the walk in an ending for good.** Take the chorus, the verse, and the chorus three times. With a `recency_half_life` of 8 or 16, no step left the last three choruses. With 32, stays reached 20,000 steps, and with none, 125. It's no trap, since the first chorus leads out, but recency all but never chooses that. To a listener it's the fault that traps were added to cure.
2. **So can a continuity of 0.** Take the verse, the chorus twice, and 8 more keys. Each time, the walk spent over 99,000 steps in a row after the verse. With a continuity of 0.8, the longest stay was 753.
3. **Plans that are well over `max_run` in length never bring back most of the piece.** Take the verse, and the chorus three times. Unguided plans of 32 or 96 steps, one after another, never played positions 0 to 185. Each break out of the trap landed just before it, to save a second break. Plans of 16 played the whole verse. NOTES.md allows this, but the ticket for plans says, "Plan after plan mustn't get stuck."
4. **A preferred label can hold the walk in a loop without ever being played.** Take the verse and then a held note 8 times, with the label only on the first of the 8. Guided to that label, 100,000 steps all played the held note, and none had the label. In NOTES.md, the rule for ruts allows this, while the rule for traps says that such a label doesn't hold the walk.
5. **A quote can be refused for the run limit, and none doesn't say why.** This is the open question in NOTES.md. A theme of 17 items gives none, and so does 16 to 20 straight after 0 to 16. A phrase that fits is also refused now and then, when the walk happens to have just played the item before it. From 32 keys twice over, quoting 8 to 24 after 5 to 40 single steps gave none 137 times in 10,000. The README's example would just return there.
