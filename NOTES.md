# Notes

## Rules that must always hold
These hold for single, planned and quoted steps alike, however they're mixed.

1. An ordinary jump is seamless: the keys before the place that it leaves and before the place where it lands are the same, for the length that I asked for. Any other jump is marked as a break.
2. Each step has the item that I fed in at its position, and says truly how it was reached.
3. I never hear more of the source in a row than my limit.
4. Nothing in a range that I banned is played.
5. It keeps playing for as long as there's anything that these rules allow.
6. No break is needless. While there's a seamless way to go on, a single step only breaks to have a label that I insist on, to leave a rut that no seamless step leaves, or to leave a trap that's still one, where I've already heard its size in steps. A plan only makes the breaks of a best route, and never one to leave what has stopped being a trap. A quote only makes the one that reaches its start.
7. With patience, a closed loop is left within twice the patience, and a trap within 3 × (its size + `patience`) steps, even amid learning, bans and unbans, while the preferences stay the same. Only a guide, a plan that's under way or a quote may overstay that. A trap that grows counts at its new size.
8. A plan is a best route: none that counts does better, and I only get none when there's no route at all.
9. A quote plays exactly the passage that I asked for, in order, or else plays nothing and changes nothing.
10. A program that uses the package as README.md shows can be released.

## Other rules

### The source and bans
- Nothing that was learned is ever forgotten.
- Banned items still count as context, so a jump can land just after a banned range.
- A ban or an unban that changes nothing has no effect on the steps.

### Jumps, breaks and runs
- A jump's context is that of the two places in the source. Just after a break, not all of it has been heard.
- A place with fewer than `min_context` items before it matches nothing. With a `min_context` of 0, everything matches.
- A break may land on any position that may be played, including the one that was just played.
- Lowering `max_run` to the length of the current run, or below it, ends that run at the next step.
- A restart only moves the walk to the end of the source. It doesn't start the count of repeats or of steps in a trap again, and if the next step or quote begins with the item after the last one played, that's still the same run.

### Guides and priorities
- Bans and the run limit outrank the guiding label, which outranks patience and continuity. A plan's ending outranks its guides and patience, and is worth any break that it takes.
- Recency only weighs the choices that are left, and never causes a break. It takes no account of what was played lately.
- The music goes on when no item has the guiding label, even if it's insisted on.
- A single step's break lands on the guiding label if anything that may be played has it, except when it leaves a closed loop that the label only leads into.

### Ruts and closed loops
- A repeat is judged by the `patience` in force when it's played, so a step with none starts the count again.
- The walk looks for a closed loop after every `patience` steps. What it finds counts as repeats until the next look, whatever is learned or unbanned meanwhile, and so does any more of the loop that's learned or unbanned. The `min_context` items that lead into a loop are repeats too, even where the rest of it is banned. A loop doesn't count if nothing else may be played.
- A closed loop is judged by its keys, so it's left even if its items differ each time round.
- A single step doesn't wait for a seamless way out of a rut. If no copy or jump leaves it at the step when patience runs out, the walk breaks, even if one would a step later.
- There's no break out of a rut while the guiding label is only on repeats, unless it's just preferred and only on items that lead into the closed loop, which no copy or jump reaches. Then the walk leaves as it would with no guide, and misses the label.
- Under `:prefer`, if the only seamless ways out of a rut lack the label, the walk stays while a seamless step inside has it, even if a break could reach the label elsewhere. `:insist` makes that break. If no seamless step has the preferred label, the walk takes one of those ways out.

### Traps
- The break out of a trap comes after its size plus twice the `patience` in steps there, or later if the walk hasn't found the trap by then, or something has changed since it did. After a ban, it may come as soon as its size plus the `patience`.
- The steps in a trap are counted by the positions that were played, even before those became a trap. A break that lands inside doesn't start the count again, and a ban doesn't take steps back.
- A trap that changes is still the same trap if it keeps any of its positions. Its bound goes by the largest size that it has had during the stay.
- There's no break out of a trap if a jump leaves it, as one may after a restart.
- A break out of a trap may land in another one. In a rut, it has to leave that too.
- A guiding label holds the walk in a trap if it's in there, and on nothing else that's unbanned but the `min_context` items that lead in. A label that's anywhere else doesn't hold it. The held steps count, so the walk may leave as soon as the guide changes.
- If a change stops a guide from holding the walk, single steps may take one step for every 256 items to notice. Likewise, after a change, a trip out of a trap may go unnoticed if it's shorter than one step for every 256 of its positions.

### Plans and quotes
- Each planned step is chosen among the positions from which a best route can be finished. In a rut it avoids repeats if it can, then it puts off a break if it can, and then continuity and recency weigh what's left.
- If patience would make a single step with a plan's first guide leave a rut or a trap, only the routes that start by leaving it count, unless there are none. Otherwise patience never costs a plan a break or a miss, with one exception: under `:prefer`, the first guide can't hold a plan in a trap if another asks for a label that's on something unbanned outside it, and on nothing inside.
- If a plan has to leave both a rut and a trap, and no route's first step leaves both, it leaves the rut if it can, and otherwise the trap.
- A plan needn't leave a trap before the break out of it is due, even if a single step would, for a label that's insisted on or by the jump after a restart.
- A quote's first step is a copy, a jump or a break, judged from where the walk is, and the others are copies. Continuity, recency and patience have no say in it.
- A plan with no guides gives no steps and changes nothing. So does an empty quote, wherever it is.
