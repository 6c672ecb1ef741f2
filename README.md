# trim
This package shortens a list to fit a size budget. Say that a build log of fifty thousand lines has to fit in a notification, and still show what failed. You give each line's size, and say which lines matter. `trim` tells you which lines to keep, which long ones to cut short, and where to put a marker such as "[699 omitted]". The markers count toward the budget.

It never sees your data, so sizes can be bytes, rows, tokens or anything else that adds up.

## Trimming a log
Add the package to a Stet project with `stet add PATH/TO/THIS/FOLDER local/trim`. This program fits 1,000 lines into 86 bytes. The last line has to stay, the error comes next, and the error makes no sense without the first line.

```stet
import local/trim { Item, trim }

fn marker(count: Size) -> Text { "[{count} omitted]" }

fn main() {
  var lines = List.filled_by(1000, at => "step {at} ok")
  lines[700] = "error: can't write to /srv/größen/übersicht/2027/januar.csv: disk full"

  // The 1 is for the newline.
  var items = lines.map(line => Item { size: line.size + 1, least_size: 30 })
  items[700].priority = 1
  items[700].companions = [0]
  items[999].is_required = true

  for piece in trim(items, 86, count => marker(count).size + 1) {
    match piece {
      :kept(span) => for line in lines[span.start..span.end] { Console.print(line) }
      // `first_bytes` never splits a character. The "…" and the newline take 4 bytes.
      :cut(cut) => Console.print("{lines[cut.at].first_bytes(cut.size - 4)}…")
      :omitted(span) => Console.print(marker(span.count()))
    }
  }
}
```
```text
step 0 ok
[699 omitted]
error: can't write to /srv/grö…
[298 omitted]
step 999 ok
```
With a budget of 140, the error is whole, and "step 998 ok" is added as context. [demo/main.stet](demo/main.stet) is a fuller example, with headings, warnings and a very long linker error.

## The call
`trim(items, budget, marker_size)` takes an `Item` for each entry of your list. `marker_size` gives the size of the marker for a number of omitted items, as in `_ => 1` for a marker that takes one row. The same call always gives the same result.

| An `Item`'s field | Default | Meaning |
|-|-|-|
| `size` | | This is what the item takes from the budget, with any separator. |
| `priority` | 0 | A higher one goes first, and 0 means "only as context". |
| `is_required` | false | The item has to stay, though it may be cut. |
| `companions` | none | The items at these positions have to be there if this one is. That's one-way, and may be circular. |
| `least_size` | 0 | The item may be cut down to this size. If it's 0, or isn't below `size`, the item is never cut. |
| `ample_size` | 0 | This much of the item is enough. Once cut, it only grows past this into room that nothing else uses. |

Least and ample sizes include any separator and "…", and every item can have the same ones. An ample size has no effect if it's 0 or isn't below `size`, or if the item can't be cut. One below the least size counts as the least size. It never changes the size that an item comes in at, or a shortfall.

The result is a list of pieces, in your list's order:
- `:kept(span)` says to show the items at `span.start..span.end` whole.
- `:cut(cut)` says to cut the item at `cut.at` to no more than `cut.size`. It counts as kept, and takes that size from the budget.
- `:omitted(span)` says to show one marker in place of those items.

The call can fail in two ways:
- `Shortfall { needed, missing }` means that the required items and their companions don't fit with the markers, even at their least sizes. A budget of `needed`, which is `missing` more, is enough. Even a list with nothing required needs room for one marker, or for all of itself.
- `NoSuchCompanion { item, companion }` means that a companion's position is outside the list. It's reported whatever the budget is, and names the first one, by the list's order and then by that item's `companions`.

Three things are easy to get wrong:
- Leave ordinary lines at priority 0. If every item has a priority, the list's first items take the room, and an error gets no context.
- An item that doesn't fit even at its least size is passed over without a report. Mark it as required if you'd rather have a shortfall.
- A required item that's cut grows by its own priority, so with none it grows last. Give it one if its length matters.

## How it chooses
A list that fits comes back whole. Any other goes through six steps.
1. **The required items come in,** at their least sizes.
2. **The items that have a priority come in,** from the highest down, with ties in the list's order. Each comes in at its least size, or is passed over. When all of one priority have had their turn, the cut items of that priority or higher grow. They don't wait for a higher item that was passed over, even if it would now fit.
3. **The items that were passed over come in,** if they now fit at their least sizes. Then all cut items grow, including those of priority 0.
4. **Context is added** around the items from steps 1 to 3. Each round adds one item before and one after each of them, starting with the required ones and then by priority. A side stops at the first item that doesn't fit. If steps 1 to 3 kept nothing, the context grows inward from the list's start and end.
5. **Steps 3 and 4 repeat** until they add no item, since context can free room by shrinking a marker. The sides that had stopped get another turn, and an item that gets in late has context of its own.
6. **The cut items grow past their ample sizes,** if any room is left. So nothing is cut while there's room to spare, even if one long error then fills the notification.

**Growing** hands out the unused budget as if one unit at a time. Each unit goes to the cut item with the highest priority, then the smallest allowed size, then the earliest position. A required item or a companion goes by its own priority. Until step 6, an item stops at its ample size while the others go on, and the lower priorities and the context get what's left. An item that reaches its full size is part of an ordinary kept stretch.

**Companions** come in with the item that needs them, and get no context of their own.

**A short gap** is one that's no larger than its marker. When there's one beside a newly kept item, its items are kept instead, unless their companions would make the total larger.

Context, the items that fill a gap, and the new companions of either come whole or not at all, whatever their ample sizes. Other companions come in at their least sizes.

## What's proved
These hold for every list, budget and set of marker sizes. The call always ends, and never panics.

If it succeeds:
- Kept items and markers together never exceed the budget, and take exactly the budget if any item is cut.
- Every required item is kept, and no item appears without its companions. Any of these may be cut.
- The pieces run through the list in order, and the kept items, whole or cut, plus the omitted counts equal its length. Two markers are never side by side.
- A list that fits comes back whole.
- A cut item is allowed at least its least size, and less than its full size. An item with no least size below its size is never cut.
- A cut item is only past its ample size if every other cut item has reached its own. A cut item with no ample size counts as not having reached it.
- An item that has a priority, and whose companions are all in, is never omitted if it would fit at its least size, with a marker for what's left of its gap on each side. That counts the room that's unused, and the room that cut items took past their ample sizes.

If it fails:
- `NoSuchCompanion` is reported exactly when there's such a companion, and names the first one.
- After a shortfall, the same call succeeds with a budget of `needed` or more, and fails with any less. `missing` is `needed` less the budget.
- `needed` is no more than the whole list takes. Nor is it more than the required items, their companions and their markers take, with each item at its least size. So with valid companions, the call succeeds whenever either of those fits.

While it chooses:
- The items are ranked with the required ones first, then by priority, and then in the list's order.
- Trying an item, growing, or widening the context never pushes out or shrinks an item that's already in.
- No cut item is past its ample size before step 6. When that step starts, no omitted item with a priority and its companions in would fit in the room that's left.

The proofs assume that `marker_size` returns, and gives the same size for the same count. They also assume the claims of Stet's own libraries, a few of which, such as one about sorting, aren't proved. They don't cover running out of memory, or how long a call takes.

`stet add` says that the package has 7 loops that may not terminate, because it doesn't run the proofs. `stet prove deps` does. Even so, Stet rejects a call of `trim` from code that has `must terminate` or `must not panic`. It accepts one under `must only panic explicitly`.

## What's only tested
The proofs would allow a result with no context, or with a lower priority in place of a higher one. So [tests/model.tests](tests/model.tests) compares `trim` with a plain version of "How it chooses", on generated lists of up to 200 items. That checks:
- The items take their turns in the ranked order. One that lacks a companion, or needs a short gap filled, is only passed over if it doesn't fit.
- Context widens and short gaps are filled as described, and both come whole.
- The right items are cut, and they grow at the right times and to the right sizes.
- The lower priorities and the context get the room that an item leaves at its ample size. An item doesn't take that room by growing all the way to its full size either, which the proofs leave open.

Other tests check that:
- No line of context is left out if it has its companions and fits, even when shortcuts are taken.
- What a required item has past its ample size never costs another item room.
- With one marker size, no companions and nothing to cut, no selection has a smaller shortfall or a better choice of priority items. That's tried on lists of up to nine items.
- Giving up on refused items changes nothing, if there's one marker size and no size or least size is smaller than that.
- Lists of 20,000 to 200,000 items, in shapes that need the shortcuts, are trimmed within a test's time limit.
- The failures' messages are right, and `marker_size` is only asked once for each count from 1 to the list's length.

## Odd lists and huge lists
Most callers can stop reading here.

### It doesn't try every selection
`needed` is the least budget that `trim` accepts, and a selection that it doesn't try may fit in less.
- A shortfall counts the markers around the required items, even where an optional item, cut short, would take less than a marker. That can happen with no companions and one marker size.
- If items have companions, or markers vary in size, `trim` can report a shortfall where some selection would fit. It can also pass over an item that would fit in one, and show context instead. That's rare, but the difference can be large if the items in many short gaps share a companion that isn't kept. Mark such a companion as required.

### What a shortcut can cost
Trying every item in full could take minutes. So once a call has done a million or more items' worth of work for nothing, it takes shortcuts, without telling you. They go by a count of work, and not by the clock. All that's proved above still holds, so none of them leaves out an item that has a priority, has its companions in, and fits.
- **Refused items.** An item that lacks a companion can be left out, though the two would fit, if it or something that it needs has been refused before. An item can also be left out if it only fits because the companions of a short gap beside it would free room somewhere else.
- **Large groups.** An item can be left out, though it would fit, if it needs more than 16 companions that aren't in yet, counting theirs.
- **Costly gaps.** A short gap that needs more than 16 companions can keep its marker. That wastes room, and can make a shortfall larger.
- **Nearby first.** Steps 3 to 5 can go out of order, starting with the items that are near the latest ones to get in, or that need them. So room can go to a lower priority, to context or to a cut item, ahead of a higher priority further away. This takes a list of more than 2,000 items, and is the only shortcut that can affect one with no companions.

The first two can also stop the context early. The room that they pass up goes to lower priorities, context and cut items instead. If the missing companions have no priority, much of the budget can go unused, so give a priority to those that matter, or mark them as required.

### Which lists are slow
[bench/main.stet](bench/main.stet) times several shapes of list.

| The list | The time |
|-|-|
| A log of 50,000 lines | About 10 ms, or up to 0.2 s if every line has a priority |
| A log of a million lines | 0.1 to 6 s |
| A log that several jobs share, where each line needs an earlier one from its own job | Up to 2 s for 50,000 lines, and about 40 s for a million |
| 200,000 items that each need two earlier ones | 2 to 4 s |
| 150,000 items that only fit one after another, at the ends of a gap | 2 to 4 s |
| Chains of companions, where a marker is many times an item's size | Up to 8 s for 50,000 items of about 2, with markers of 120 |

Growing the cut items adds up to 0.2 s for 50,000 lines, even if their sizes are huge and each has a different priority.

Two known kinds of list take a time that grows with the square of their length:
- Thousands of items each need one item that itself names thousands of scattered companions, and the budget holds those but not one of the items as well. That took 0.6 s for 20,000 items, and 16 s for 200,000.
- Each item that gets in makes way for just one more, which is far away in the list and doesn't name it. For example, each of thousands of gaps frees a little room once it's filled, and needs all the room that the others have freed so far. That took 5 s for 25,000 items.
