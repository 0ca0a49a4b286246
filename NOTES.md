# Notes

## Open questions
- **Should a plan's other guides also free it from a closed loop that isn't a trap?** The ticket only names traps, so a first guide can still hold plan after plan in a held note that has no more than `patience` items outside it. A closed loop that is a trap is left by the trap's bound, and not within twice the patience.

## Rules that must always hold
1. An ordinary jump is seamless: the keys before the place that it leaves and before the place where it lands are the same, for the length that I asked for.
2. Any other jump, such as one out of a trap, is marked as a break, and while there's a seamless way to go on, a single step only makes a break that my preferences call for: to have a label that I insist on, to leave a rut that no seamless step leaves, or to leave a real trap where I've already heard its size in steps. A plan only makes the breaks of a best route, and a quote only the one that reaches its start.
3. I never hear more of the source in a row than my limit.
4. Nothing in a range that I banned is played.
5. Each item is the one that I fed in at the position that comes with it.
6. It keeps playing for as long as there's anything that these rules allow.
7. With patience, a closed loop is left within twice the patience, and a trap within 3 × (its size + `patience`) steps, even amid learning, bans and unbans, while the preferences stay the same. Only a guide, a plan that's under way or a quote may overstay that. A trap that grows counts at its new size.
8. A plan is a best route: none that counts does better, and I only get none when there's no route at all.
9. Rules 1 to 5 hold for planned and quoted steps as for single ones, even across plans, quotes and single steps.
10. A quote plays exactly the passage that I asked for, in order, or else plays nothing and changes nothing.
11. Each quoted step has its own item, and says truly how it was reached.
12. No break is made to leave what has stopped being a trap.
13. A program that uses the package as README.md shows can be released.

## Other rules
- Recency favors what was learned lately, whatever was played lately.
- A rut is worth a break to a single step, which doesn't wait for a seamless way out. If no copy or jump leaves it at the step when patience runs out, the walk breaks, even if one would a step later.
- A guiding label is a wish unless it's insisted on. Either way, the music goes on when no item has the label.
- A guiding label may hold the walk in a rut for as long as it's asked for. There's no break out of a rut while the label is only on repeats, unless it's just preferred and only on items that lead into the closed loop, which no copy or jump reaches. Then the walk leaves as it would with no guide, and misses the label. And under `:prefer`, if the only seamless ways out lack the label while a seamless step inside the rut has it, the walk stays, even if a break could reach the label elsewhere. `:insist` makes that break.
- The item that a jump lands on counts toward the run. With a limit of 1, no two neighbors in the source are played in order.
- Banned items still count as context, so a jump can land just after a banned range.
- A jump's context is that of the two places in the source. Just after a break, not all of it has been heard.
- A place with fewer than `min_context` items before it matches nothing. With a `min_context` of 0, everything matches.
- A break may land on any position that may be played, including the one that was just played. A single step's break lands on the guiding label if any such position has it, except when it leaves a closed loop that the label only leads into.
- Bans and the run limit outrank the guiding label, which outranks patience and continuity. Recency only weighs the choices that are left, and never causes a break.
- If no copy or jump leads to a preferred label, a rut is still left by any seamless way out.
- A repeat is judged by the `patience` in force when it's played, so a step with none starts the count again. A restart doesn't.
- The walk looks for a closed loop after every `patience` steps. What it finds counts as repeats until the next look, whatever is learned or unbanned meanwhile, and so does any more of the loop that's learned or unbanned. The `min_context` items that lead into a loop are repeats too, even where the rest of it is banned. A loop doesn't count if nothing else may be played.
- A closed loop is judged by its keys, so it's left even if its items differ each time round.
- The break out of a trap comes after its size plus twice the `patience` in steps there, or later if the walk hasn't noticed the trap by then, or something has changed since it did. After a ban, it may come as soon as its size plus the `patience`.
- A trap that changes is still the same trap if it keeps any of its positions. Its bound goes by the largest size that it has had during the stay, and a ban doesn't take back steps that were played in it.
- A ban or an unban that changes nothing has no effect on the steps.
- The steps in a trap are counted by the positions that were played, even before those became a trap. A restart, or a break that lands inside, doesn't start the count again.
- A break out of a trap may land in another one, or on the items that lead straight back in. In a rut, it has to leave that too.
- A guiding label holds the walk in a trap if it's in there, and on nothing else that's unbanned but the `min_context` items that lead in. A label that's anywhere else doesn't hold it. The held steps count, so the walk may leave as soon as the guide changes.
- If a change stops a guide from holding the walk, single steps may take one step for every 256 items to notice. Likewise, after a change, a trip out of a trap may go unnoticed if it's shorter than one step for every 256 of its positions.
- There's no break out of a trap if a jump leaves it, as one may after a restart.
- Lowering `max_run` to the length of the current run, or below it, ends that run at the next step.
- A restart only moves the walk to the end of the source. If the new phrase begins with the item after the last one played, that's still the same run.
- Nothing that was learned is ever forgotten.
- If a plan has to leave both a rut and a trap, and no route's first step leaves both, it leaves the rut if it can, and otherwise the trap.
- A plan needn't leave a trap that the walk isn't tired of yet, even if a single step would, for a label that's insisted on or by the jump after a restart. Nor need it leave one where its first guide holds the walk, unless it's under `:prefer` and another guide's label is on something unbanned outside the trap, and on nothing inside.
- A plan's first step out of a rut or a trap may lead straight back in, if that's the best route.
- A plan's ending outranks its guides and patience, and is worth any break that it takes.
- A quote never plays a banned item or runs past `max_run`. It gives none, with no reason.
- A short half-life, or a continuity of 0, may keep the walk in a part that has a way out.
- To save breaks, plans that are much longer than `max_run` may keep to a small part of the piece.
- A trap that isn't a closed loop may hold the walk for as long as it's learned as fast as it's played.
- A quote that starts with the item after the last one played carries on that run, even after a restart. So the same passage may be refused at one moment and played at another.
