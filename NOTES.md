# Notes

## Open questions
- **Is one more rare slow case acceptable?** Passed-over items are tried again in rounds, as before, and with least sizes that can take thousands of rounds (README.md, "Speed"). It took 4 to 5 s on 2 of 12,000 logs of 50,000 lines that were drawn to provoke it, where the ticket asks for well under a second. In both, every third line came first, a few lines had companions, and the least size was half a marker. Limiting the rounds would end it, but would change some results, so it's left as it is.

## Rules that always hold
1. What I get back, markers included, is never larger than my budget. A cut item takes the size that it's allowed.
2. Every item that I marked as required is there, whole or cut. If they can't fit at their least sizes, I'm told how much room is missing. With that much more the call succeeds, and with any less it doesn't.
3. No item appears without its companions, or without theirs. Any of them may be cut.
4. My items stay in order, and the kept items, whole or cut, plus the markers' counts add up to my list's length.
5. Items get their turn from the highest priority down, and context comes last. Once an item is in, nothing pushes it out or shrinks it.
6. A list that fits comes back whole.
7. A cut item is allowed at least its least size, and less than its full size. An item with no least size, one of 0, or one that isn't below its size, is never cut.
8. Nothing is cut while room is left: if any item is cut, the items and markers take exactly my budget.

## Other rules
- If a list has a companion that doesn't exist, that's reported whatever the budget is, and the first such companion is the one named, going by the list's order and then by that item's `companions`.
- The shortcuts depend on a count of work and not on the clock, so the same call always gives the same result.
- A side of an item's context also stops at another item that's kept for its own sake, whose own context goes on from there.
- Short gaps are tried in the order that the items beside them were added, with the gap before an item first. That can decide which is filled when their items have companions.
- A required item or a companion grows when its own priority's turn is over, even if no other item has that priority.
- Room that an item frees is open to the rest of its priority before any cut item grows into it. Nothing grows between the tries of items that were passed over.
- Whether a gap is short goes by its items' full sizes.
