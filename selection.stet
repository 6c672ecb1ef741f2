// Tracks which items are kept, and what they and the markers between them add up to.

import ./position_set { PositionSet }
import ./trim { Piece, Span }

// Totals are i128s, because a list's sizes can add up to more than an Int holds.
pub type Selection {
  sizes: List<Size>,
  // The total size of the items before each position.
  offsets: List<i128>,
  // Indexed by the number of omitted items. A gap of none has no marker, so the first is 0.
  marker_sizes: List<Size>,
  // The kept positions, and the position just past the list, so that every gap ends at one.
  gap_ends: PositionSet,
  // For each of `gap_ends`, how many omitted items come just before it.
  gap_before: List<Size>,
  // The kept positions, in the order that they were kept.
  pub readonly history: List<Size>,
  pub readonly item_total: i128,
  pub readonly total: i128,
}

// Starts with every item omitted.
pub fn Selection.new(take sizes: List<Size>, take marker_sizes: List<Size>) -> Selection {
  require marker_sizes.size == sizes.size + 1 and marker_sizes[0] == 0

  var offsets: List<i128> = [0]
  for at, size in sizes { offsets.push(offsets[at] + size) }

  count = sizes.size
  var gap_ends = PositionSet(count + 1), gap_before = List<Size>.filled(count + 1, 0)
  gap_ends.add(count)
  gap_before[count] = count
  total = marker_sizes[count]
  Selection {
    sizes,
    offsets,
    marker_sizes,
    gap_ends,
    gap_before,
    history: [],
    item_total: 0,
    total,
  }
}

pub fn Selection.has(self, at: Size) -> Bool { @gap_ends.has[at] }

// Returns the gap just before a kept item, if there is one.
pub fn Selection.gap_up_to(self, at: Size) -> Span? {
  count = @gap_before[at]
  if count == 0 { none } else { Span { start: at - count, end: at } }
}

// Returns the gap just after a kept item, if there is one.
pub fn Selection.gap_after(self, at: Size) -> Span? { @gap_up_to(@next_gap_end(at)) }

// Whether a gap's marker is smaller than the items that it replaces.
pub fn Selection.marker_saves_room(self, gap: Span) -> Bool {
  @marker_sizes[gap.count()] < @offsets[gap.end] - @offsets[gap.start]
}

// Keeps an omitted item, which splits its gap in two.
pub fn Selection.keep(edit self, at: Size) {
  require at < @sizes.size and not @has(at)

  end = @next_gap_end(at)
  whole = @gap_before[end]
  after = end - at - 1
  before = whole - after - 1
  @gap_ends.add(at)
  @gap_before[at] = before
  @gap_before[end] = after
  @history.push(at)
  @item_total += @sizes[at]
  @total += @sizes[at] + @marker_sizes[before] + @marker_sizes[after] - @marker_sizes[whole]
}

// Omits the items that were kept most recently, until only `count` are left.
pub fn Selection.undo_to(edit self, count: Size) {
  while @history.size > count { @undo_last() }
}

fn Selection.undo_last(edit self) {
  at = @history.pop() else panic("nothing is kept")
  end = @next_gap_end(at)
  before = @gap_before[at]
  after = @gap_before[end]
  whole = before + 1 + after
  @gap_ends.remove(at)
  @gap_before[end] = whole
  @item_total -= @sizes[at]
  @total -= @sizes[at] + @marker_sizes[before] + @marker_sizes[after] - @marker_sizes[whole]
}

fn Selection.next_gap_end(self, at: Size) -> Size {
  @gap_ends.first_from(at + 1) else panic("the list's end is always a gap's end")
}

// Returns the kept stretches and the gaps, in order.
pub fn Selection.pieces(self) -> List<Piece> {
  count = @sizes.size
  var pieces = List<Piece>(), start = 0
  while start < count {
    is_kept = @has(start)
    var end = start + 1
    while end < count and @has(end) == is_kept { end += 1 }
    span = Span { start, end }
    pieces.push(if is_kept { :kept(span) } else { :omitted(span) })
    start = end
  }

  pieces
}
