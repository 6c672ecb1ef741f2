// Says whether a result has room for an item that it omits.

import ../selection { change_in_gap, is_gap, marker_change, piece_size }
import ./sizes { ample_size_of, least_size_of }
import ../trim { Item, Piece, companions_exist, covers_in_order, shows }

// Whether an omitted item has its companions in, and would fit in this much room at its least size.
pub spec fn could_add(
  items: [Item],
  kept: [Size],
  marker_sizes: [Size],
  at: Int,
  room: Int,
) -> Bool {
  lacks_only_itself(items, kept, at)
    and least_size_of(items[at]) + marker_change(kept, marker_sizes, at) <= room
}

pub spec fn lacks_only_itself(items: [Item], kept: [Size], at: Int) -> Bool {
  0 <= at < items.size
    and not kept.has(at)
    and every other in items[at].companions { other == at or (other >= 0 and kept.has(other)) }
}

// Whether no item that has a priority could be added in this much room.
pub spec fn is_full(items: [Item], kept: [Size], marker_sizes: [Size], room: Int) -> Bool {
  every at, item in items {
    if item.priority > 0 { not could_add(items, kept, marker_sizes, at, room) }
  }
}

// How much the cut items before `end` take past their ample sizes.
pub spec fn past_ample(items: [Item], allowed: [Size], end: Int) -> Int {
  claim result >= 0

  if not (0 < end <= items.size and end <= allowed.size) { return 0 }
  item = items[end - 1]
  past_ample(items, allowed, end - 1)
    + if allowed[end - 1] < item.size { max(allowed[end - 1] - ample_size_of(item), 0) } else { 0 }
}

// The same, for one piece of a result.
pub spec fn piece_past_ample(piece: Piece, items: [Item]) -> Int {
  if piece is :cut(cut) and cut.at < items.size {
    max(cut.size - ample_size_of(items[cut.at]), 0)
  } else {
    0
  }
}

// The room in a result that's unused, or that cut items took past their ample sizes.
pub spec fn spare_room(pieces: [Piece], items: [Item], marker_sizes: [Size], budget: Int) -> Int {
  budget
    - pieces.sum(piece => piece_size(piece, items.map(item => item.size), marker_sizes))
    + pieces.sum(piece => piece_past_ample(piece, items))
}

// If no cut item was past its ample size before, all that's past one now came from growing.
pub proof fn past_ample_was_grown(items: [Item], before: [Size], after: [Size], end: Int) {
  require before.size == items.size and after.size == items.size and 0 <= end <= items.size
  require every at, item in items {
    before[at] <= after[at] and (before[at] >= item.size or before[at] <= ample_size_of(item))
  }

  claim past_ample(items, after, end) <= after[..end].sum() - before[..end].sum()

  if end > 0 { past_ample_was_grown(items, before, after, end - 1) }
}

// The first `count` pieces take no more past the ample sizes than the items that they cover.
pub proof fn pieces_past_ample(items: [Item], allowed: [Size], pieces: [Piece], count: Int) {
  require allowed.size == items.size and covers_in_order(pieces, items.size)
  require every piece in pieces {
    if piece is :cut(cut) {
      cut.at < items.size and cut.size == allowed[cut.at] and cut.size < items[cut.at].size
    }
  }

  require 0 <= count <= pieces.size
  claim pieces[..count].sum(piece => piece_past_ample(piece, items))
    <= past_ample(items, allowed, if count == 0 { 0 } else { pieces[count - 1].span().end })

  if count > 0 {
    pieces_past_ample(items, allowed, pieces, count - 1)
    span = pieces[count - 1].span()
    past_ample_rises(items, allowed, span.start, span.end)
  }
}

proof fn past_ample_rises(items: [Item], allowed: [Size], start: Int, end: Int) {
  require allowed.size == items.size and 0 <= start <= end <= items.size
  claim past_ample(items, allowed, start) <= past_ample(items, allowed, end)

  if end > start { past_ample_rises(items, allowed, start, end - 1) }
}

// Whether no gap in a result has an item with a priority that has its companions, and would fit in
// this much room at its least size, with a marker for what's left of the gap on each side.
pub spec fn omits_none_that_fit(
  pieces: [Piece],
  items: [Item],
  marker_sizes: [Size],
  room: Int,
) -> Bool {
  marker_sizes.size == items.size + 1 and every piece in pieces {
    if piece is :omitted(gap) {
      gap.end <= items.size and every at in gap.start..gap.end {
        if items[at].priority > 0
            and (every other in items[at].companions { other == at or shows(pieces, other) }) {
          least_size_of(items[at])
              + marker_sizes[at - gap.start]
              + marker_sizes[gap.end - at - 1]
              - marker_sizes[gap.end - gap.start]
            > room
        }
      }
    }
  }
}

pub proof fn full_in_pieces(
  pieces: [Piece],
  items: [Item],
  kept: [Size],
  marker_sizes: [Size],
  room: Int,
) {
  require marker_sizes.size == items.size + 1
    and is_full(items, kept, marker_sizes, room)
    and companions_exist(items)
  require every at in 0..items.size { shows(pieces, at) == kept.has(at) }
  require every piece in pieces {
    if piece is :omitted(gap) { is_gap(kept, items.size, gap.start, gap.end) }
  }

  claim omits_none_that_fit(pieces, items, marker_sizes, room)

  prove every piece in pieces {
    if piece is :omitted(gap) {
      every at in gap.start..gap.end {
        marker_change(kept, marker_sizes, at)
          == marker_sizes[at - gap.start]
            + marker_sizes[gap.end - at - 1]
            - marker_sizes[gap.end - gap.start]
      }
    }
  } by {
    if piece is :omitted(gap) { change_in_whole_gap(kept, marker_sizes, gap.start, gap.end) }
  }
}

proof fn change_in_whole_gap(kept: [Size], marker_sizes: [Size], start: Int, end: Int) {
  require is_gap(kept, marker_sizes.size - 1, start, end)
  claim every at in start..end {
    marker_change(kept, marker_sizes, at)
      == marker_sizes[at - start] + marker_sizes[end - at - 1] - marker_sizes[end - start]
  } by {
    change_in_gap(kept, marker_sizes, start, at, end)
  }
}
