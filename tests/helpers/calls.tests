// A call of `trim` as one value, and what its result keeps.

import trim { Item, Piece, trim }

// `marker_sizes` has a size for each count from 0, which has no marker, to the list's length.
pub data Call { items: List<Item>, budget: Int, marker_sizes: List<Size> }

pub fn call_with(take items: List<Item>, budget: Int, marker_size: fn(Size) -> Size) -> Call {
  marker_sizes: List<Size> =
    List.filled_by(items.size + 1, count => if count == 0 { 0 } else { marker_size(count) })
  Call { items, budget, marker_sizes }
}

// What the whole list takes.
pub fn Call.whole_size(self) -> Int { @items.sum(item => item.size) }

pub fn Call.pieces(self) -> List<Piece> { trim(@items, @budget, count => @marker_sizes[count]) }

// Each kept position, and the size that it's allowed.
pub type Kept = Map<Int, Int>

// Fails the test unless the pieces run through the whole list in order, with no two stretches or
// markers side by side.
pub fn kept_by(items: [Item], pieces: [Piece]) -> Kept {
  var kept = Map<Int, Int>(), end = 0
  for i, piece in pieces {
    expect piece.span().start == end
    end = piece.span().end
    match piece {
      :kept(span) => {
        expect i == 0 or pieces[i - 1] is not :kept(_)
        for at in span.start..span.end { kept[at] = items[at].size }
      }
      :cut(cut) => kept[cut.at] = cut.size
      :omitted(_) => expect i == 0 or pieces[i - 1] is not :omitted(_)
    }
  }

  expect end == items.size
  kept
}

// What the kept items and the markers between them would take.
pub fn Call.total_for(self, kept: Kept) -> Int {
  var total = 0, start = 0
  for end in kept.keys().sorted() + [@items.size] {
    if end > start { total += @marker_sizes[end - start] }
    start = end + 1
  }

  total + kept.values().sum()
}
