# Notes

## Rules that always hold
1. What I get back, markers included, is never larger than my budget. A cut item takes the size that it's allowed, and if any item is cut, the items and markers take exactly my budget.
2. Every item that I marked as required is there, whole or cut. If they can't fit at their least sizes, I'm told how much room is missing. With that much more the call succeeds, and with any less it doesn't.
3. No item appears without its companions, or without theirs. Any of them may be cut.
4. My items stay in order, and the kept items, whole or cut, plus the markers' counts add up to my list's length.
5. Items get their first turn from the highest priority down, and context comes last. Once an item is in, nothing pushes it out or shrinks it.
6. A list that fits comes back whole.
7. A cut item is allowed at least its least size, and less than its full size. An item with no least size, one of 0, or one that isn't below its size, is never cut.
8. An ample size only limits how a cut item grows. The item only gets more than that once another turn would add no item, and every other cut item is whole or has its own ample size. So it never takes room that a lower priority or the context would use.
9. However long my list is, an item that has a priority and whose companions are all in is never omitted if it would fit, at its least size, in the room that's unused or that cut items took past their ample sizes.
10. The same call always gives the same result.

## Other rules
- A required item or a companion grows when its own priority's turn is over, even if no other item has that priority.
- Room that an item frees is open to the rest of its priority before any cut item grows into it. Those that were passed over are tried again until none gets in, and nothing grows between those tries.
- Whether a gap is short goes by its items' full sizes. Short gaps are tried in the order that the items beside them were added, with the gap before an item first. That can decide which is filled when their items have companions.
- A side of the context stops at another item that's kept for its own sake, whose own context goes on from there. It goes on past any other item that's already in, and leaves it cut if it is.
- Each turn of the context starts again beside its items, so the nearest lines go first. An item with a priority that got in late, even as another item's context, has its own from the next turn on, and catches up with the others. Context that began at the list's two ends goes on too, after theirs.
- When a call first stops trying items that need more than 16 companions, during the priorities' turns, it looks down the ranking for one that fits and starts again from there. It only does that once.
