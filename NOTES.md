# Notes

## Open questions
None.

## Rules that always hold
1. What I get back, markers included, is never larger than my budget. A cut item takes the size that it's allowed.
2. Every item that I marked as required is there, whole or cut. If they can't fit at their least sizes, I'm told how much room is missing. With that much more the call succeeds, and with any less it doesn't.
3. No item appears without its companions, or without theirs. Any of them may be cut.
4. My items stay in order, and the kept items, whole or cut, plus the markers' counts add up to my list's length.
5. Items get their first turn from the highest priority down, and context comes last. Once an item is in, nothing pushes it out or shrinks it.
6. A list that fits comes back whole.
7. A cut item is allowed at least its least size, and less than its full size. An item with no least size, one of 0, or one that isn't below its size, is never cut.
8. Nothing is cut while room is left: if any item is cut, the items and markers take exactly my budget.
9. An item never grows past its ample size into room that a lower priority or the context would use. It only gets what they've left once another turn would add no item, and only once every other cut item is whole or has its own ample size.
10. Ample sizes don't change the sizes that items come in at, or a shortfall. One below the least size counts as the least size. One of 0, one that isn't below the item's size, or one on an item that can't be cut has no effect.
11. However long my list is, an item that has a priority and whose companions are all in is never omitted if it would fit, at its least size, in the room that's unused or that cut items took past their ample sizes.
12. The same call always gives the same result.

## Other rules
- If a list has a companion that doesn't exist, that's reported whatever the budget is, and the first such companion is the one named, going by the list's order and then by that item's `companions`.
- When a call first stops trying items that need more than 16 companions, during the priorities' turns, it looks down the ranking for one that fits and starts again from there. It only does that once.
- A side of an item's context also stops at another item that's kept for its own sake, whose own context goes on from there.
- Short gaps are tried in the order that the items beside them were added, with the gap before an item first. That can decide which is filled when their items have companions.
- A required item or a companion grows when its own priority's turn is over, even if no other item has that priority.
- Room that an item frees is open to the rest of its priority before any cut item grows into it. Those that were passed over are tried again until none gets in, and nothing grows between those tries.
- Whether a gap is short goes by its items' full sizes.
- Context that reaches an item that's already cut, such as a companion at its ample size, leaves it cut and goes on past it.
- Each turn of the context starts again beside its items, so the nearest lines go first, and one that got in late catches up with the others.
- An item with a priority has context of its own from the next turn on, however it got in, even as another item's context.
- Context that began at the list's two ends goes on in later turns, after that of any items which got in late.
