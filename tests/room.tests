// Checks that a result doesn't leave out what it has room for. This only looks at the result, and
// knows nothing of the steps that led to it.

import random
import trim { Item, Piece, Shortfall, Span, trim }

// `markers` has a size for each count from 0, which has no marker, to the list's length.
pub data Call { items: List<Item>, budget: Int, markers: List<Size> }

pub fn call_with(take items: List<Item>, budget: Int, marker_size: fn(Size) -> Size) -> Call {
  markers: List<Size> =
    List.filled_by(items.size + 1, count => if count == 0 { 0 } else { marker_size(count) })
  Call { items, budget, markers }
}

pub fn Call.pieces(self) -> List<Piece> { trim(@items, @budget, count => @markers[count]) }

// The room that's unused, or that items took past their ample sizes.
fn Call.spare_room(self, pieces: [Piece]) -> Int {
  @budget - pieces.sum(piece => match piece {
    // A required item that's whole has grown to that. Any other may have come whole.
    :kept(span) => @items[span.start..span.end].sum(item => {
      if item.is_required { ample_size(item) } else { item.size }
    })
    :cut(cut) => min(cut.size, ample_size(@items[cut.at]))
    :omitted(span) => @markers[span.count()]
  })
}

fn least_size(item: Item) -> Size {
  if item.least_size == 0 { item.size } else { min(item.least_size, item.size) }
}

fn ample_size(item: Item) -> Size {
  if item.least_size == 0 or item.ample_size == 0 { return item.size }
  min(max(item.ample_size, item.least_size), item.size)
}

// The omitted items that have their companions in, and would fit at the size that `size_of` gives.
fn Call.would_fit(self, pieces: [Piece], size_of: fn(Item) -> Size) -> List<Int> {
  room = @spare_room(pieces)
  is_kept = kept_flags(pieces)
  var found = List<Int>()
  for piece in pieces {
    :omitted(gap) = piece else continue
    for at in gap.start..gap.end {
      new_markers = @markers[at - gap.start] + @markers[gap.end - at - 1] - @markers[gap.count()]
      if size_of(@items[at]) + new_markers > room { continue }
      if @items[at].companions.all(other => other == at or is_kept[other]) { found.push(at) }
    }
  }

  found
}

fn kept_flags(pieces: [Piece]) -> List<Bool> {
  pieces.flat_map(piece => List.filled(piece.span().count(), piece is not :omitted(_)))
}

pub fn Call.expect_no_priority_left_out(self, pieces: [Piece]) {
  expect @would_fit(pieces, least_size).first_where(at => @items[at].priority > 0) is none
}

// Context reaches an item if everything is kept between it and one that's kept for its own sake.
pub fn Call.expect_no_context_left_out(self, pieces: [Piece]) {
  is_kept = kept_flags(pieces)
  for at in @would_fit(pieces, item => item.size) {
    for step in [-1, 1] {
      var next = at + step
      while is_kept.get(next) == true {
        expect not @items[next].is_required and @items[next].priority == 0
        next += step
      }
    }
  }
}

// Keeping an item often frees room in these. Markers grow with their counts or jump about, and many
// items are tiny or share one companion.
pub fn random_call(edit rng: random.Rng, count: Size) -> Call {
  one_in = List.filled_by(4, _ => rng.between(2, 8))
  largest = rng.between(1, 20)
  shared = rng.below(count)
  items = List.filled_by(count, _ => Item {
    size: rng.between(0, if rng.below(one_in[0]) == 0 { largest } else { 2 }),
    least_size: rng.between(0, 3),
    ample_size: rng.between(0, 6),
    priority: if rng.below(one_in[1]) == 0 { rng.between(1, 5) } else { 0 },
    is_required: rng.below(3 * one_in[2]) == 0,
    companions: match rng.below(2 * one_in[3]) {
      0 => [shared]
      1 => [rng.below(count)]
      else => []
    },
  })

  base = rng.between(0, 6)
  slope = rng.between(0, 4)
  spread = rng.between(0, 4)
  budget = rng.between(0, items.sum(item => item.size))
  call_with(items, budget, omitted => base + omitted * slope / 2 + rng.between(0, spread))
}

test "no item with a priority is left out if it would fit" (seed: u64) {
  var rng = random.new(seed)
  for count in 1..=60 {
    call = random_call(edit rng, count)
    call.expect_no_priority_left_out(call.pieces() catch Shortfall(_) { continue })
  }
}

test "no context is left out if it would fit" (seed: u64) {
  var rng = random.new(seed)
  for count in 1..=60 {
    call = random_call(edit rng, count)
    call.expect_no_context_left_out(call.pieces() catch Shortfall(_) { continue })
  }
}
