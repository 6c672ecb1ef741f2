# trim
Shortens a list to a size budget, such as a long build log that has to fit in a notification. You give each item a size and a priority, mark those that must stay, and name the companions that an item makes no sense without. You get back the stretches to keep, the long items to cut short, and the gaps between them, with room already counted for a marker in each gap.

Add it to a Stet project with `stet add PATH/TO/THIS/FOLDER local/trim`.

```stet
import local/trim { Item, trim }

fn marker(count: Size) -> Text { "[{count} omitted]" }

fn main() {
  var lines = List.filled_by(1000, at => "step {at} ok")
  lines[700] = "error: can't write to /srv/größen/übersicht/2027/januar.csv: disk full"

  // The 1 is for the newline.
  var items = lines.map(line => Item { size: line.size + 1, least_size: 30 })
  items[700].priority = 1
  items[700].companions = [0]
  items[999].is_required = true

  for piece in trim(items, 86, count => marker(count).size + 1) {
    match piece {
      :kept(span) => for line in lines[span.start..span.end] { Console.print(line) }
      // `first_bytes` never splits a character. The "…" and the newline take 4 bytes.
      :cut(cut) => Console.print("{lines[cut.at].first_bytes(cut.size - 4)}…")
      :omitted(span) => Console.print(marker(span.count()))
    }
  }
}
```
```text
step 0 ok
[699 omitted]
error: can't write to /srv/grö…
[298 omitted]
step 999 ok
```
With a budget of 140, the error is whole, and "step 998 ok" is added as context.

[demo/main.stet](demo/main.stet) fits a log of 50,000 lines into 600 bytes, and one with a long linker error into 400. Its lines have an ample size of 100 bytes, so the error is cut to about that, and the lines around it show what was running.

## The call
`trim(items, budget, marker_size)` returns a list of pieces. `:kept(span)` and `:omitted(span)` are for the positions `span.start..span.end`. `:cut(cut)` is for the one item at `cut.at`, which you cut to no more than `cut.size`. It counts as kept, and takes that size from the budget. The package never sees your data, so sizes can be bytes, rows, tokens or anything else that adds up. `marker_size` gives the size of the marker for a number of omitted items, as in `_ => 1` for a marker that takes one row.

| An `Item`'s field | Default | Meaning |
|-|-|-|
| `size` | | What it takes from the budget, with any separator. |
| `least_size` | 0 | The smallest that it's still worth showing at, with any separator and "…". If this is 0, or isn't below `size`, the item is never cut, so every item can have the same one. |
| `ample_size` | 0 | How much of it is enough, with any separator and "…". Once cut, it only grows past this into room that nothing else uses. One below `least_size` counts as `least_size`. It has no effect if it's 0 or isn't below `size`, or if the item can't be cut, so every item can have the same one. |
| `priority` | 0 | Higher goes first. Leave ordinary items at 0, so that they can serve as context. |
| `is_required` | false | It has to stay. If it's cut, it grows by its own priority, so with none it grows last. Give it one if its length matters. |
| `companions` | none | The positions of items that have to be there if this one is. It's one-way, and may be circular. |

| It fails with | When |
|-|-|
| `Shortfall { needed, missing }` | The required items and their companions, at their least sizes, don't fit with the markers. A budget of `needed`, which is `missing` more, does. Even a list with nothing required needs room for one marker, or for all of itself. The markers around the required items count even where an optional item, cut short, would take less than one. That can happen with no companions and one marker size. |
| `NoSuchCompanion { item, companion }` | A companion's position is outside the list. |

## How it chooses
A list that fits comes back whole. Otherwise it keeps:
1. **The required items,** at their least sizes.
2. **The items that have a priority,** from the highest down, with ties in the list's order. Each comes in at its least size, or is passed over. When all of one priority have had their turn, the cut items of that priority or higher grow. They don't wait for a higher item that was passed over, even if it would now fit.
3. **The items that were passed over,** if they now fit at their least sizes. Then all cut items grow, including those of priority 0.
4. **Context** around the items from 1 to 3, in rounds of one item before and one after each, starting with the required ones and then by priority. A side stops at the first item that doesn't fit. If 1 to 3 kept nothing, it grows inward from the list's start and end.
5. **Steps 3 and 4 again,** until they add no item, since context can free room by shrinking a marker. The sides that had stopped get another turn, and an item that gets in late has context of its own.
6. **More of the cut items,** past their ample sizes, if any room is still left. So nothing is cut while there's room to spare, even if one long error then fills the notification.

**Growing** hands out the unused budget as if one unit at a time. Each goes to the cut item with the highest priority, then the smallest allowed size, then the earliest position. A required item or a companion grows by its own priority. In 2 to 5, any item that has reached its ample size stops competing: the others go on growing, and the lower priorities and the context get what's left. An item that reaches its full size is part of an ordinary kept stretch.

An item that doesn't fit even at its least size is passed over without a report, so mark it as required if you'd rather have a shortfall. Priority 0 means "only as context": if every item has a priority, the list's first items take the room, and an error gets no context.

Every item brings its companions, which get no context of their own. When a gap beside a newly kept item is no larger than its marker, the gap's items are kept instead, unless their companions would make the total larger. Context, the items that fill a gap, and the new companions of either come whole or not at all, whatever their ample sizes. Other companions come in at their least sizes.

It doesn't search every combination. If items have companions, or markers vary in size, there can be one that would fit where `trim` reports a shortfall, or passes an item over and shows context instead. That's rare, but the difference can be large if the items in many short gaps share a companion that isn't kept. Mark such a companion as required.

### Shortcuts on long lists
Trying every item in full could take minutes. So once a call has done a million or more items' worth of work for nothing, it takes shortcuts. It doesn't tell you that it has. They go by a count of work and not by the clock, so the same call always gives the same result.

No shortcut leaves out an item that has a priority, has its companions in, and fits. Here is what they can cost you:
- **An item that lacks a companion can be left out, though the two would fit.** That happens if it, or something that it needs, has been refused before, or if it needs more than 16 companions that aren't in yet, counting theirs. Context can stop early for the same reasons. The room goes to lower priorities, context and cut items instead. If the missing companions have no priority, much of the budget can go unused, so give a priority to those that matter, or mark them as required.
- **A short gap that needs more than 16 companions can keep its marker.** That wastes room, and can make a shortfall larger. An item can also be left out if it only fits because the companions of a short gap beside it would free room somewhere else.
- **Steps 3 to 5 can go out of order.** Items that are near the latest ones to get in, or that need them, go first. So room can go to a lower priority, to context or to a cut item, ahead of a higher priority further away. This takes a list of more than 2,000 items, and is the only shortcut that can affect one with no companions.

## What's proved
For every list, budget and set of marker sizes, the call ends without a panic.

If it succeeds:
- Kept items and markers together never exceed the budget, and take exactly the budget if any item is cut.
- A cut item is allowed at least its least size, and less than its full size. An item with no least size below its size is never cut.
- A cut item is only past its ample size if every other cut item has reached its own. A cut item with no ample size counts as not having reached it.
- Every required item is kept, and no item appears without its companions. Any of these may be cut.
- An item that has a priority, and whose companions are all in, is never omitted if it would fit at its least size, with a marker for what's left of its gap on each side. That counts the room that's unused, and the room that cut items took past their ample sizes. It holds whatever shortcuts are taken.
- The pieces run through the list in order, and the kept items, whole or cut, plus the omitted counts equal its length. Two markers are never side by side.
- A list that fits comes back whole.

If it fails:
- `NoSuchCompanion` is reported exactly when there's such a companion, and names the first one.
- After a shortfall, the same call succeeds with a budget of `needed` or more, and fails with any less. `missing` is `needed` less the budget.
- `needed` is no more than the whole list takes, and no more than the required items, their companions and their markers take, with each item at its least size. So with valid companions, the call succeeds whenever either of those fits.

While it chooses:
- The items are ranked with the required ones first, then by priority, and then in the list's order.
- Trying an item, growing, or widening the context never pushes out or shrinks an item that's already in.
- No cut item is past its ample size before step 6 of "How it chooses". When that step starts, no omitted item with a priority and its companions in would fit in the room that's left.

### Where the proofs stop
- The rules on ample sizes only cover items that are still cut. That an item doesn't pass its ample size too early by growing all the way to its full size is only tested.
- `needed` is the least budget that `trim` accepts. A selection that it doesn't try may fit in less.
- The proofs take `marker_size` to return, and to give the same size for the same count. They don't cover running out of memory, or how long a call takes.
- They assume the claims of Stet's own libraries, a few of which, such as one about sorting, aren't proved.
- `stet add` says that the package has 7 loops that may not terminate, because it doesn't run the proofs. `stet prove deps` does, and a program that has `must terminate` and `must not panic` can call `trim`.

## What's only tested
- **Which other items get in:** that they take their turns in the ranked order, that one which lacks a companion, or needs a short gap filled, is only passed over if it doesn't fit, how context widens, and that short gaps are filled. The proofs would allow a result with no context, or with a lower priority in place of a higher one. [tests/model.tests](tests/model.tests) compares the choice with a plain version of "How it chooses", on generated lists of up to 200 items. [tests/freed_room.tests](tests/freed_room.tests) checks that no line of context is left out if it has its companions and fits.
- **Which items are cut, and to what sizes:** when they grow, which of them gets the room, and that context and short gaps come whole. The same plain version checks those, handing out one unit at a time.
- **That the lower priorities and the context get the room** that an item leaves at its ample size. The plain version checks that too. So does a test that doesn't use it, in which what a required item has past its ample size never costs another item room.
- **The shortcuts:** that giving up on refused items changes nothing with one marker size and no size or least size smaller than that, and that they leave out no context that has its companions and fits. Lists of 20,000 to 200,000 items, in shapes that need the shortcuts, are trimmed within a test's time limit.
- **That no selection does better,** with one marker size, no companions and nothing to cut. The shortfall and the choice of priority items match the best of all selections, on generated lists of up to nine items.
- The failures' messages, and that `marker_size` is only asked once for each count from 1 to the list's length.

## Speed
[bench/main.stet](bench/main.stet) times several shapes of list. A log of 50,000 lines takes about 10 ms, and up to 0.2 s if every line has a priority. A million lines take 0.1 to 6 s. If several jobs share the log, and each line needs an earlier one from its own job, 50,000 lines take up to 2 s and a million take about 40 s. Growing the cut items adds up to 0.2 s for 50,000 lines, even if their sizes are huge and each has a different priority.

With the shortcuts, 200,000 items that each need two earlier ones take 2 to 4 s, and so do 150,000 that only fit one after another, at the ends of a gap. Chains of companions take longer if a marker is many times an item's size: up to 8 s for 50,000 items, with markers of 120 and items of about 2.

Two slow cases are known, and both grow with the square of the list's length:
- Thousands of items each need one item that itself names thousands of scattered companions, and the budget holds those but not one of the items as well. That took 0.6 s for 20,000 items, and 16 s for 200,000.
- Each item that gets in makes way for just one more, which is far away in the list and doesn't name it. For example, each of thousands of gaps frees a little room once it's filled, and needs all the room that the others have freed so far. That took 5 s for 25,000 items.
