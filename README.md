# trim
Shortens a list to a size budget, such as a long build log that has to fit in a notification. You give each item a size and a priority, mark those that must stay, and name the companions that an item makes no sense without. You get back the stretches to keep, the long items to cut short, and the gaps between them, with room already counted for a marker in each gap.

Add it to a Stet project with `stet add PATH/TO/THIS/FOLDER local/trim`.

```stet
import local/trim { Item, trim }

fn marker(count: Size) -> Text { "[{count} omitted]" }

fn main() {
  var lines = List.filled_by(1000, at => "step {at} ok")
  lines[700] = "error: can't write to /srv/größen/übersicht/2027/januar.csv: disk full"

  // The 1 is for the newline.
  var items = lines.map(line => Item { size: line.size + 1, least_size: 30 })
  items[700].priority = 1
  items[700].companions = [0]
  items[999].is_required = true

  for piece in trim(items, 86, count => marker(count).size + 1) {
    match piece {
      :kept(span) => for line in lines[span.start..span.end] { Console.print(line) }
      // `first_bytes` never splits a character. The "…" and the newline take 4 bytes.
      :cut(cut) => Console.print("{lines[cut.at].first_bytes(cut.size - 4)}…")
      :omitted(span) => Console.print(marker(span.count()))
    }
  }
}
```
```text
step 0 ok
[699 omitted]
error: can't write to /srv/grö…
[298 omitted]
step 999 ok
```
With a budget of 140, the error is whole, and "step 998 ok" is added as context.

[demo/main.stet](demo/main.stet) fits a log of 50,000 lines into 600 bytes, and one with a long linker error into 400. Its lines have an ample size of 100 bytes, so the error is cut to about that, and the lines around it show what was running.

## The call
`trim(items, budget, marker_size)` returns a list of pieces. `:kept(span)` and `:omitted(span)` are for the positions `span.start..span.end`. `:cut(cut)` is for the one item at `cut.at`, which you cut to no more than `cut.size`. It counts as kept, and takes that size from the budget. The package never sees your data, so sizes can be bytes, rows, tokens or anything else that adds up. `marker_size` gives the size of the marker for a number of omitted items, as in `_ => 1` for a marker that takes one row.

| An `Item`'s field | Default | Meaning |
|-|-|-|
| `size` | | What it takes from the budget, with any separator. |
| `least_size` | 0 | The smallest that it's still worth showing at, with any separator and "…". If this is 0, or isn't below `size`, the item is never cut, so every item can have the same one. |
| `ample_size` | 0 | How much of it is enough, with any separator and "…". Once cut, it only grows past this into room that nothing else uses. One below `least_size` counts as `least_size`. It has no effect if it's 0 or isn't below `size`, or if the item can't be cut, so every item can have the same one. |
| `priority` | 0 | Higher goes first. Leave ordinary items at 0, so that they can serve as context. |
| `is_required` | false | It has to stay. |
| `companions` | none | The positions of items that have to be there if this one is. It's one-way, and may be circular. |

| It fails with | When |
|-|-|
| `Shortfall { needed, missing }` | The required items and their companions, at their least sizes, don't fit with the markers. A budget of `needed`, which is `missing` more, does. Even a list with nothing required needs room for one marker, or for all of itself. |
| `NoSuchCompanion { item, companion }` | A companion's position is outside the list. |

## How it chooses
A list that fits comes back whole. Otherwise it keeps:
1. **The required items,** at their least sizes.
2. **The items that have a priority,** from the highest down, with ties in the list's order. Each comes in at its least size, or is passed over. When all of one priority have had their turn, the cut items of that priority or higher grow.
3. **The items that were passed over,** if they now fit at their least sizes. Then all cut items grow, including those of priority 0.
4. **Context** around the items from 1 to 3, in rounds of one item before and one after each, starting with the required ones and then by priority. A side stops at the first item that doesn't fit. If 1 to 3 kept nothing, it grows inward from the list's start and end. If context frees room, all cut items grow once more.
5. **More of the cut items,** past their ample sizes, if any room is still left. So nothing is cut while there's room to spare.

**Growing** hands out the unused budget as if one unit at a time. Each goes to the cut item with the highest priority, then the smallest allowed size, then the earliest position. A required item or a companion grows by its own priority. In 2 to 4, any item that has reached its ample size stops competing: the others go on growing, and the lower priorities and the context get what's left. An item that reaches its full size is part of an ordinary kept stretch.

An item that doesn't fit even at its least size is passed over without a report, so mark it as required if you'd rather have a shortfall. Priority 0 means "only as context": if every item has a priority, the list's first items take the room, and an error gets no context.

Every item brings its companions, which get no context of their own. When a gap beside a newly kept item is no larger than its marker, the gap's items are kept instead, unless their companions would make the total larger. Context, the items that fill a gap, and the new companions of either come whole or not at all, whatever their ample sizes. Other companions come in at their least sizes.

It doesn't search every combination. If items have companions, or markers vary in size, there can be one that would fit where `trim` reports a shortfall, or passes an item over and shows context instead. That's rare, but the difference can be large if the items in many short gaps share a companion that isn't kept. Mark such a companion as required.

Trying long chains of companions one item at a time would take too long. So once a call has tried and refused about a million items' worth of them, it takes two shortcuts. An item that needs one that didn't fit is passed over for good, and a short gap that needs more than 16 companions may be left unfilled. These only change the result where keeping more would have taken no more room.

## What's proved
For every list, budget and set of marker sizes, the call ends without a panic.

If it succeeds:
- Kept items and markers together never exceed the budget, and take exactly the budget if any item is cut.
- A cut item is allowed at least its least size, and less than its full size. An item with no least size below its size is never cut.
- A cut item is only past its ample size if every other cut item has reached its own. A cut item with no ample size counts as not having reached it.
- Every required item is kept, and no item appears without its companions. Any of these may be cut.
- The pieces run through the list in order, and the kept items, whole or cut, plus the omitted counts equal its length. Two markers are never side by side.
- A list that fits comes back whole.

If it fails:
- `NoSuchCompanion` is reported exactly when there's such a companion, and names the first one.
- After a shortfall, the same call succeeds with a budget of `needed` or more, and fails with any less. `missing` is `needed` less the budget.
- `needed` is no more than the whole list takes, and no more than the required items, their companions and their markers take, with each item at its least size. So with valid companions, the call succeeds whenever either of those fits.

While it chooses:
- The items are ranked with the required ones first, then by priority, and then in the list's order.
- Trying an item, growing, or widening the context never pushes out or shrinks an item that's already in.
- No cut item is past its ample size before step 5 of "How it chooses".

### Where the proofs stop
- The rules on ample sizes only cover items that are still cut. That an item doesn't pass its ample size too early by growing all the way to its full size is only tested.
- `needed` is the least budget that `trim` accepts. A selection that it doesn't try may fit in less.
- The proofs take `marker_size` to return, and to give the same size for the same count. They don't cover running out of memory, or how long a call takes.
- They assume the claims of Stet's own libraries, a few of which, such as one about sorting, aren't proved.
- `stet add` says that the package has 5 loops that may not terminate, because it doesn't run the proofs. `stet prove deps` does, and a program that has `must terminate` and `must not panic` can call `trim`.

## What's only tested
- **Which other items get in:** that they take their turns in the ranked order, that one is only passed over if it doesn't fit, how context widens, and that short gaps are filled. The proofs would allow a result with just the required items and their companions. [tests/model.tests](tests/model.tests) compares the choice with a plain version of "How it chooses", on generated lists of up to 200 items.
- **Which items are cut, and to what sizes:** when they grow, which of them gets the room, and that context and short gaps come whole. The same plain version checks those, handing out one unit at a time.
- **That the lower priorities and the context get the room** that an item leaves at its ample size. The plain version checks that too. So does a test that doesn't use it, in which what a required item has past its ample size never costs another item room.
- **The shortcuts:** that the first changes nothing with one marker size and no size or least size smaller than that, and that generated logs of 20,000 lines from several jobs are trimmed within a test's time limit.
- **That no selection does better,** with one marker size, no companions and nothing to cut. The shortfall and the choice of priority items match the best of all selections, on generated lists of up to nine items.
- The failures' messages, and that `marker_size` is only asked once for each count from 1 to the list's length.

## Speed
[bench/main.stet](bench/main.stet) times several shapes of list. A log of 50,000 lines takes about 10 ms, and up to 0.2 s if every line has a priority. A million lines take 0.1 to 6 s. If several jobs share the log, and each line needs an earlier one from its own job, 50,000 lines take up to 2 s and a million take about 30 s. Growing the cut items adds up to 0.2 s for 50,000 lines, even if their sizes are huge and each has a different priority.

The slowest case known is thousands of items that each need the same large, scattered group of companions, with a budget that holds the group but not one of them as well. That took 9 s for 20,000 items, and grows with the number of those items times the group's size.

Trying passed-over items again can also be slow, if thousands of gaps are each two items whose least sizes add up to just their marker's size. A little room then passes from one gap to the next, and each round fills only a few. That took 5 s for 50,000 items, and grows with the square of the number of those gaps.
