# Notes

## Open questions
- **How hard should the package look before it says that the required items can't fit?** Keeping more can cost less, since a short gap may be smaller than its marker. With companions, and markers whose size depends on their count, the very smallest result takes a search over combinations of gaps. The package tries each gap by itself, and the whole list. So a shortfall always names a budget that works, but in rare cases a smaller one would too. In the same way, an item can be passed over although it would fit along with some unrelated item that shrinks a marker.
- **What is left to be context, if every item has a priority?** Priority 0 is taken to mean "only as context".

## Rules that always hold
1. What I get back, markers included, is never larger than my budget.
2. Every item that I marked as required is there. If they can't fit, I'm told how much room is missing, and with that much more the call succeeds.
3. No item appears without its companions, or without theirs.
4. My items stay in order, and the kept items plus the markers' counts add up to my list's length.
5. Items get their turn from the highest priority down, and context comes last. Once an item is in, nothing pushes it out.
6. A list that fits comes back whole.

## Other rules
- If a list has a companion that doesn't exist, that's reported whatever the budget is, and the first such companion is the one named, going by the list's order and then by that item's `companions`.
- A side of an item's context also stops at another item that's kept for its own sake, whose own context goes on from there.
- Short gaps are tried in the order that the items beside them were added, with the gap before an item first. That can decide which is filled when their items have companions.
