# Reviews

## 2027-01-07, at f38e97a
One bug, of speed. No wrong result or panic was found.

### What was tried
- The ticket's 8 cases, the README's example and the demo. Also an empty list, negative budgets, a companion outside the list, and sizes and priorities of 2^56.
- 200,000 calls on generated lists of up to 22 items, against a separate version of "How it chooses". All matched. With the ample sizes taken off, all matched the package from before the ticket.
- In those results, a search for an item that's cut to more than its ample size while a lower priority or a line of context would fit. There were 8, all with companions and markers that vary in size. See the first question below.
- The time for about 940 lists of 50,000 items, at 6 budgets each, with companions in chains, trees, rings and graphs.
- About 2,400 calls on lists of 6,000 items, with the shortcuts and without. Two results differed, by under 2% of the items kept.

### Bug: minutes of work when each item needs two earlier ones
**Input.** A build's targets, one row each, where each needs two of the 1,000 before it, and the latest matter most.
```stet
var items = List<Item>(), x = 1
for at in 0..200_000 {
  var companions = List<Int>()
  for _ in 0..2 {
    x = x * 48_271 % 2_147_483_647
    companions.push(max(at - 1 - x % 1_000, 0))
  }

  items.push(Item { size: 1, priority: at + 1, companions })
}

_ = trim(items, 160_000, _ => 1)
```
**Right.** A result in seconds. README.md says that the shortcuts deal with long chains of companions, and gives about 30 s for a million lines that each need one earlier line. This list takes 0.2 s if markers have size 0. It isn't either of the slow cases that README.md names: the items don't share one group, and nothing is cut. So it isn't the one that the owner accepted in the last ticket.

**Seen.** 106 s. With a budget of 100,000 it takes 68 s, against 0.9 s with one companion each. With a budget of four fifths of the list, 100,000 items take 52 s and 50,000 take 19 s. It takes a large budget: 50,000 items at a budget of 5,000 take 0.5 s.

### For the owner to decide
README.md or NOTES.md names or implies each of these. Markers have size 10.
1. **Should a refused item get another turn when context frees room?** It doesn't, and the room goes past an ample size, though the ticket says that it never goes there if a lower priority would use it. Items 0 to 4 have sizes 1000, 500, 50, 500 and 30. Item 0 has priority 2, least size 20 and ample size 40, and item 2 has priority 1. Then come 21 required items of size 20, and between each two an item of size 1 that needs item 4. At a budget of 710, item 0 is cut to 230 and item 2 is omitted. With item 0 at 40 and item 2 kept, the total would be 580.
2. **Should a long error still fill the notification when the lines beside it are long too?** This is the open question in NOTES.md. Sizes 900, 1220 and 900, all with least size 60 and ample size 100, and priority 1 on the middle one. At a budget of 400 it's cut to 380, with no context. A long linker command just before its error gives no context on that side.
3. **Is a shortfall acceptable where a selection fits?** Sizes 30 and 500, then 101 required items of size 20, and between each two an item of size 1 that needs item 0. A budget of 2,200 fails and asks for 2,650, though omitting just item 1 takes 2,160. It also happens with no companions and one marker size, which README.md doesn't say. With two required items of size 20, around one of size 100 with priority 1 and least size 4, a budget of 44 fails and asks for 50.
4. **Should a required item with no priority grow last?** One of size 500, least size 30 and ample size 100, followed by 20 items of size 40 and priority 1, stays at 30 in a budget of 400, while nine of the others are kept.
