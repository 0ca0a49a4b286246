# Notes

## Open questions
- **What does "recency" prefer?** It's read as a taste for material that was learned lately. It could also mean avoiding what was played lately, and `patience` does some of that.
- **Is freshness worth a break?** Some sources end in a loop that no ordinary jump leaves. By default the walk breaks out after 32 repeated steps, and `patience: none` turns that off.
- **Is a guiding label a wish or an order?** The spec calls it a preference, so by default it's never worth a break, and `:insist` makes it worth one. Either way, the music goes on when no item has the label.
- **Does the item that a jump lands on count toward the run?** It does, which is the stricter reading. With a limit of 1, no two neighbors in the source are played in order.

## Rules that must always hold
1. An ordinary jump is seamless: the keys before the place that it leaves and before the place where it lands are the same, for the length that I asked for.
2. Any other jump is marked as a break, and while there's a seamless way to go on, I only get a break that my preferences call for: to reach a label, or to leave a rut.
3. I never hear more of the source in a row than my limit.
4. Nothing in a range that I banned is played.
5. Each item is the one that I fed in at the position that comes with it.
6. It keeps playing for as long as there's anything that these rules allow.
