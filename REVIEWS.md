# Reviews

## 2027-01-07, at f38e97a
One bug, of speed. No wrong result or panic was found.

### What was tried
- The ticket's 8 cases, the README's example and the demo. Also an empty list, negative budgets, a companion outside the list, and sizes and priorities of 2^56.
- 200,000 calls on generated lists of up to 22 items, against a separate version of "How it chooses". All matched. With the ample sizes taken off, all matched the package from before the ticket.
- In those results, a search for an item that's cut to more than its ample size while a lower priority or a line of context would fit. There were 8, all with companions and markers that vary in size. See the first question below.
- The time for about 940 lists of 50,000 items, at 6 budgets each, with companions in chains, trees, rings and graphs.
- About 2,400 calls on lists of 6,000 items, with the shortcuts and without. Two results differed, by under 2% of the items kept.

### Bug: minutes of work when each item needs two earlier ones
**Input.** A build's targets, one row each, where each needs two of the 1,000 before it, and the latest matter most.
```stet
var items = List<Item>(), x = 1
for at in 0..200_000 {
  var companions = List<Int>()
  for _ in 0..2 {
    x = x * 48_271 % 2_147_483_647
    companions.push(max(at - 1 - x % 1_000, 0))
  }

  items.push(Item { size: 1, priority: at + 1, companions })
}

_ = trim(items, 160_000, _ => 1)
```
**Right.** A result in seconds. README.md says that the shortcuts deal with long chains of companions, and gives about 30 s for a million lines that each need one earlier line. This list takes 0.2 s if markers have size 0. It isn't either of the slow cases that README.md names: the items don't share one group, and nothing is cut. So it isn't the one that the owner accepted in the last ticket.

**Seen.** 106 s. With a budget of 100,000 it takes 68 s, against 0.9 s with one companion each. With a budget of four fifths of the list, 100,000 items take 52 s and 50,000 take 19 s. It takes a large budget: 50,000 items at a budget of 5,000 take 0.5 s.

### For the owner to decide
README.md or NOTES.md names or implies each of these. Markers have size 10.
1. **Should a refused item get another turn when context frees room?** It doesn't, and the room goes past an ample size, though the ticket says that it never goes there if a lower priority would use it. Items 0 to 4 have sizes 1000, 500, 50, 500 and 30. Item 0 has priority 2, least size 20 and ample size 40, and item 2 has priority 1. Then come 21 required items of size 20, and between each two an item of size 1 that needs item 4. At a budget of 710, item 0 is cut to 230 and item 2 is omitted. With item 0 at 40 and item 2 kept, the total would be 580.
2. **Should a long error still fill the notification when the lines beside it are long too?** This is the open question in NOTES.md. Sizes 900, 1220 and 900, all with least size 60 and ample size 100, and priority 1 on the middle one. At a budget of 400 it's cut to 380, with no context. A long linker command just before its error gives no context on that side.
3. **Is a shortfall acceptable where a selection fits?** Sizes 30 and 500, then 101 required items of size 20, and between each two an item of size 1 that needs item 0. A budget of 2,200 fails and asks for 2,650, though omitting just item 1 takes 2,160. It also happens with no companions and one marker size, which README.md doesn't say. With two required items of size 20, around one of size 100 with priority 1 and least size 4, a budget of 44 fails and asks for 50.
4. **Should a required item with no priority grow last?** One of size 500, least size 30 and ample size 100, followed by 20 items of size 40 and priority 1, stays at 30 in a budget of 400, while nine of the others are kept.

## 2027-01-08, at cd727d6
One bug, a wrong result on long lists. No panic was found.

### What was tried
- The package as a user gets it: `stet add`, `stet prove deps`, and a release of a caller that has `must not panic` and `must terminate`. All work as README.md says.
- The benchmark at a million items, against the package from before each of the last two tickets. It's about as fast.
- The time for 6,000 lists of 50,000 items, and about 100 of the slower ones at 500,000. They had nested blocks, threads of replies, mutual companions, items of size 0, cuts, and markers that are large or grow with their count.
- 300,000 short lists, each with changes that shouldn't matter: repeated companions, items that name themselves, priorities near 2^56, least and ample sizes that have no effect, and (with no cuts) all sizes times 2^50. No result changed.
- About 1,100 lists of 10,000 items, with the shortcuts and without. Then about 860 lists of 50,000, searched for an omitted item that has a priority and would fit in the room left.

### Bug: most of the budget goes unused, while items that fit are omitted
**Input.** Short items, such as tokens, where each needs one of the nine before it, and the latest matter most.
```stet
var items = List<Item>(), x = 1
for at in 0..3_000 {
  x = x * 48_271 % 2_147_483_647
  items.push(Item { size: 1, priority: at + 1, companions: [max(at - 1 - x % 9, 0)] })
}

pieces = trim(items, 1_000, _ => 20)
```
**Right.** A result that uses the room, such as the first 980 items and one marker, which take 1,000. That's what it gives for just the first 1,100 of these items, and what a copy without the shortcuts gives for all 3,000. SPEC.md adds items and context "while room remains", and step 3 of "How it chooses" keeps the items that were passed over if they now fit.

**Seen.** The first 337 items and one marker, which take 357 of the 1,000. Item 337 is omitted, though it has size 1, outranks every kept item, is next to the kept stretch, and only needs item 330, which is kept. Nothing tells the caller.

It also happens in lists of 50,000, with scattered or few priorities, and with markers such as "[12 lines omitted]". With 50,000 items of size 10 and markers of 120, it uses 10,850 of 20,000. The loss was only large where a marker is several times an item's size.

The owner accepted the shortcuts, but was told that they "only change the result where keeping more would have taken no more room". That doesn't warn that an item can stay out with its companions in and 643 to spare.

### For the owner to decide
1. **Should a lower priority grow into room that a higher one, passed over earlier, would now fit in?** It does, as the steps in README.md imply. Sizes 20, 100, 20, 6 and 100, with markers of 10. Items 0 and 2 are required, item 1 has priority 1 and least size 4, and item 3 has priority 2. At a budget of 60, item 1 is cut to 10 and item 3 is omitted, though both fit with item 1 at 4.
2. **Does the accepted slow case, of trying passed-over items again, cover this one?** It starts from one gap, and not thousands, and is slower than README.md's 5 s. Each of `n` items is `Item { size: 50, least_size: 1, priority: 1 + at * 7_919 % 1_009 }`, markers are `count => count + 1`, and the budget is `n + 1`. That takes 16 s for 50,000 items, and 189 s for 150,000. With a budget of 100,000, the 50,000 take 40 ms.
