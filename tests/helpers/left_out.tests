// Checks that a result doesn't leave out what it has room for. This only looks at the result, and
// knows nothing of the steps that led to it.

import trim { Item, Piece }
import ./calls { Call, kept_by }

// The room that's unused, or that items took past their ample sizes.
fn spare_room(call: Call, pieces: [Piece]) -> Int {
  call.budget - pieces.sum(piece => match piece {
    // A required item that's whole has grown to that. Any other may have come whole.
    :kept(span) => call.items[span.start..span.end].sum(item => {
      if item.is_required { ample_size(item) } else { item.size }
    })
    :cut(cut) => min(cut.size, ample_size(call.items[cut.at]))
    :omitted(span) => call.marker_sizes[span.count()]
  })
}

fn least_size(item: Item) -> Size {
  if item.least_size == 0 { item.size } else { min(item.least_size, item.size) }
}

fn ample_size(item: Item) -> Size {
  if item.least_size == 0 or item.ample_size == 0 { return item.size }
  min(max(item.ample_size, item.least_size), item.size)
}

// The omitted items that have their companions in, and would fit at the size that `size_of` gives.
fn would_fit(call: Call, pieces: [Piece], size_of: fn(Item) -> Size) -> List<Int> {
  room = spare_room(call, pieces)
  kept = kept_by(call.items, pieces)
  var found = List<Int>()
  for piece in pieces {
    :omitted(gap) = piece else continue
    for at in gap.start..gap.end {
      new_markers = call.marker_sizes[at - gap.start]
        + call.marker_sizes[gap.end - at - 1]
        - call.marker_sizes[gap.count()]
      if size_of(call.items[at]) + new_markers > room { continue }
      if call.items[at].companions.all(other => other == at or kept.has(other)) { found.push(at) }
    }
  }

  found
}

pub fn expect_no_priority_left_out(call: Call, pieces: [Piece]) {
  expect would_fit(call, pieces, least_size).first_where(at => call.items[at].priority > 0) is none
}

// Context reaches an item if everything is kept between it and one that's kept for its own sake.
pub fn expect_no_context_left_out(call: Call, pieces: [Piece]) {
  kept = kept_by(call.items, pieces)
  for at in would_fit(call, pieces, item => item.size) {
    for step in [-1, 1] {
      var next = at + step
      while kept.has(next) {
        expect not call.items[next].is_required and call.items[next].priority == 0
        next += step
      }
    }
  }
}
