# trim
Shortens a list to a size budget, such as a long build log that has to fit in a notification. You give each item a size and a priority, mark those that must stay, and name the companions that an item makes no sense without. You get back the stretches to keep and the gaps between them, with room already counted for a marker in each gap.

Add it to a Stet project with `stet add PATH/TO/THIS/FOLDER local/trim`.

```stet
import local/trim { Item, trim }

fn marker(count: Size) -> Text { "[{count} omitted]" }

fn main() {
  lines = List.filled_by(1000, at => if at == 700 { "error: disk full" } else { "step {at} ok" })
  var items = lines.map(line => Item { size: line.size + 1 })  // The 1 is for the newline.
  items[700].priority = 1
  items[700].companions = [0]
  items[999].is_required = true

  for piece in trim(items, 110, count => marker(count).size + 1) {
    match piece {
      :kept(span) => for line in lines[span.start..span.end] { Console.print(line) }
      :omitted(span) => Console.print(marker(span.count()))
    }
  }
}
```
```text
step 0 ok
[698 omitted]
step 699 ok
error: disk full
step 701 ok
[296 omitted]
step 998 ok
step 999 ok
```

[demo/main.stet](demo/main.stet) fits a log of 50,000 lines into 600 bytes.

## The call
`trim(items, budget, marker_size)` returns a list of pieces. Each is `:kept(span)` or `:omitted(span)`, for the positions `span.start..span.end`. The package never sees your data, so sizes can be bytes, rows, tokens or anything else that adds up. `marker_size` gives the size of the marker for a number of omitted items, as in `_ => 1` for a marker that takes one row.

| An `Item`'s field | Default | Meaning |
|-|-|-|
| `size` | | What it takes from the budget, with any separator. |
| `priority` | 0 | Higher goes first. Leave ordinary items at 0, so that they can serve as context. |
| `is_required` | false | It has to stay. |
| `companions` | none | The positions of items that have to be there if this one is. It's one-way, and may be circular. |

| It fails with | When |
|-|-|
| `Shortfall { needed, missing }` | The required items, their companions and the markers don't fit. A budget of `needed`, which is `missing` more, does. Even a list with nothing required needs room for one marker, or for all of itself. |
| `NoSuchCompanion { item, companion }` | A companion's position is outside the list. |

## How it chooses
A list that fits comes back whole. Otherwise it keeps:
1. **The required items.**
2. **The items that have a priority,** from the highest down, with ties in the list's order. One that doesn't fit is passed over, and tried again after the others.
3. **Context** around the items from 1 and 2, in rounds of one item before and one after each, starting with the required ones and then by priority. A side stops at the first item that doesn't fit. If 1 and 2 kept nothing, it grows inward from the list's start and end.

An item that doesn't fit is passed over without a report, so mark it as required if you'd rather have a shortfall. Priority 0 means "only as context": if every item has a priority, the list's first items take the room, and an error gets no context.

Every item brings its companions, which get no context of their own. When a gap beside a newly kept item is no larger than its marker, the gap's items are kept instead, unless their companions would make the total larger.

It doesn't search every combination. If items have companions, or markers vary in size, there can be one that would fit where `trim` reports a shortfall, or passes an item over and shows context instead. That's rare, but the difference can be large if the items in many short gaps share a companion that isn't kept. Mark such a companion as required.

Trying long chains of companions one item at a time would take too long. So once a call has tried and refused about a million items' worth of them, it takes two shortcuts. An item that needs one that didn't fit is passed over for good, and a short gap that needs more than 16 companions may be left unfilled. These only change the result where keeping more would have taken no more room.

## What's proved
For every list, budget and set of marker sizes, the call ends without a panic.

If it succeeds:
- Kept items and markers together never exceed the budget.
- Every required item is kept, and no item appears without its companions.
- The pieces run through the list in order, and the kept items plus the omitted counts equal its length. Two markers are never side by side.
- A list that fits comes back whole.

If it fails:
- `NoSuchCompanion` is reported exactly when there's such a companion, and names the first one.
- After a shortfall, a budget of `needed` or more succeeds, and any smaller one fails. `missing` is `needed` less the budget.
- `needed` is no more than the whole list takes, and no more than the required items, their companions and their markers take. So with valid companions, the call succeeds whenever either of those fits.

Two steps of how it chooses are proved by themselves. The ranking has the required items first, and goes by priority and then by the list's order. And trying an item, or widening the context, never pushes out one that's already in.

### Where the proofs stop
- They take `marker_size` to return, and to give the same size for the same count. They don't cover running out of memory, or how long a call takes.
- They assume the claims of Stet's own libraries, a few of which, such as one about sorting, aren't proved.
- `stet add` says that the package has 5 loops that may not terminate, because it doesn't run the proofs. `stet prove deps` does, and a program that has `must terminate` and `must not panic` can call `trim`.

## What's only tested
- **Which other items get in:** that they take their turns in the ranked order, that one is only passed over if it doesn't fit, how context widens, and that short gaps are filled. The proofs would allow a result with just the required items and their companions. [tests/model.tests](tests/model.tests) compares the choice with a plain version of "How it chooses", on generated lists of up to 200 items.
- **The shortcuts:** that the first changes nothing with one marker size and no item smaller than that, and that generated logs of 20,000 lines from several jobs are trimmed within a test's time limit.
- **That no selection does better,** with one marker size and no companions. The shortfall and the choice of priority items match the best of all selections, on generated lists of up to nine items.
- The failures' messages, and that `marker_size` is only asked once for each count from 1 to the list's length.

## Speed
[bench/main.stet](bench/main.stet) times several shapes of list. A log of 50,000 lines takes about 10 ms, and up to 0.2 s if every line has a priority. A million lines take 0.1 to 6 s. If several jobs share the log, and each line needs an earlier one from its own job, 50,000 lines take up to 2 s and a million take 25 s.

The slowest case known is thousands of items that each need the same large, scattered group of companions, with a budget that holds the group but not one of them as well. That took 9 s for 20,000 items, and grows with the number of those items times the group's size.
