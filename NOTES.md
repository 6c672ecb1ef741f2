# Notes

## Open questions
- **How hard should the package look before it says that something can't fit?** Keeping more can cost less, since a short gap may be smaller than its marker. The package tries each gap by itself, when an item beside it is added, and it tries the whole list. So a shortfall always names a budget that works, but a smaller one may too, and an item can be passed over although it would fit. Each happened in about one of 1,000 random lists of 12 items with companions. The alternative is an exact search (a minimum cut), which would settle it for markers of one size, but is slower and much more code. With markers of size 12:
  - 1,000 required lines of size 10 have lines of size 2 between them, which all need one legend of size 40. One long line ends the list. It asks for 22,012, where 12,050 would do.
  - A short gap stays because its item needs a heading, and the heading then gets in by its priority. The gap isn't tried again until context is added, so the room that it frees goes to context, and not to an item that was passed over.
- **Are the shortcuts for long chains of companions acceptable?** README.md describes them. Without them, 4,000 lines from two jobs can take a minute. With them, 2 of 1,000 such logs were trimmed differently.
- **What is left to be context, if every item has a priority?** Priority 0 is taken to mean "only as context". So if ordinary lines have priority 1, the list's first lines take the room, and an error gets no context. The alternative is to give an item its context before lower priorities get their turn.
- **Should the caller be told when the most important item doesn't fit?** An error line that's longer than the budget is passed over like any other item, so the result may not show what failed. Marking it as required gives a shortfall instead.

## Rules that always hold
1. What I get back, markers included, is never larger than my budget.
2. Every item that I marked as required is there. If they can't fit, I'm told how much room is missing, and with that much more the call succeeds.
3. No item appears without its companions, or without theirs.
4. My items stay in order, and the kept items plus the markers' counts add up to my list's length.
5. Items get their turn from the highest priority down, and context comes last. Once an item is in, nothing pushes it out.
6. A list that fits comes back whole.

## Other rules
- If a list has a companion that doesn't exist, that's reported whatever the budget is, and the first such companion is the one named, going by the list's order and then by that item's `companions`.
- The shortcuts depend on a count of work and not on the clock, so the same call always gives the same result.
- A side of an item's context also stops at another item that's kept for its own sake, whose own context goes on from there.
- Short gaps are tried in the order that the items beside them were added, with the gap before an item first. That can decide which is filled when their items have companions.
