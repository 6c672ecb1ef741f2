// Terms for a selection's claims, and lemmas about how keeping an item changes its cost.

part of selection

pub spec fn piece_size(piece: Piece, sizes: [Size], marker_sizes: [Size]) -> Int {
  match piece {
    :kept(span) => if span.end <= sizes.size { sizes[span.start..span.end].sum() } else { 0 }
    :cut(cut) => cut.size
    :omitted(span) => marker_sizes.get(span.end - span.start) else 0
  }
}

// All that `Selection.pieces` claims of its result.
pub spec fn Selection.is_shown_by(self, pieces: [Piece]) -> Bool {
  covers_in_order(pieces, @sizes.size)
    and (every at in 0..@sizes.size { shows(pieces, at) == @history.has(at) })
    and pieces.sum(piece => piece_size(piece, @sizes, @marker_sizes)) == @total
    and (every piece in pieces {
      if piece is :cut(cut) {
        cut.at < @sizes.size and cut.size == @allowed[cut.at] and cut.size < @sizes[cut.at]
      }
    })
    and every piece in pieces {
      if piece is :omitted(gap) { is_gap(@history, @sizes.size, gap.start, gap.end) }
    }
}

// The size of a result that keeps these items, with a marker in each gap.
pub spec fn result_size(is_kept: [Bool], sizes: [Size], marker_sizes: [Size]) -> Int {
  cost_before(is_kept + [true], sizes, marker_sizes, is_kept.size + 1)
}

// Whether `start..end` is a whole gap, in a list of `count` items.
pub spec fn is_gap(kept: [Size], count: Int, start: Int, end: Int) -> Bool {
  0 <= start < end <= count
    and (start == 0 or is_in(kept, start - 1))
    and (end == count or is_in(kept, end))
    and every at in start..end { not is_in(kept, at) }
}

// How much keeping an omitted item would change what the markers take.
pub spec fn marker_change(kept: [Size], marker_sizes: [Size], at: Int) -> Int {
  start = gap_start(kept, at)
  end = gap_end(kept, marker_sizes.size - 1, at)
  (marker_sizes.get(at - start) else 0)
    + (marker_sizes.get(end - at - 1) else 0)
    - (marker_sizes.get(end - start) else 0)
}

spec fn is_in(kept: [Size], at: Int) -> Bool { 0 <= at <= 1 << 56 and kept.has(at) }

spec fn gap_start(kept: [Size], at: Int) -> Int {
  if at <= 0 or is_in(kept, at - 1) { at } else { gap_start(kept, at - 1) }
}

spec fn gap_end(kept: [Size], count: Int, at: Int) -> Int {
  decreases count - at

  if at >= count or is_in(kept, at) { at } else { gap_end(kept, count, at + 1) }
}

// The terms below take a Bool for each position, and one past the list, that says whether it's one
// of `gap_ends`.

// How many omitted items come just before a position.
spec fn omitted_before(ends: [Bool], at: Int) -> Int {
  claim result >= 0
  claim if 0 <= at <= ends.size {
    result <= at
      and (every before in at - result..at { not ends[before] })
      and (result == at or ends[at - result - 1])
  }

  if 0 < at <= ends.size and not ends[at - 1] { omitted_before(ends, at - 1) + 1 } else { 0 }
}

// A kept item pays for itself and for the marker before it, and the list's end for the last marker.
spec fn charge(ends: [Bool], sizes: [Size], marker_sizes: [Size], at: Int) -> Int {
  if not (ends.get(at) else false) { return 0 }
  (sizes.get(at) else 0) + (marker_sizes.get(omitted_before(ends, at)) else 0)
}

spec fn cost_before(ends: [Bool], sizes: [Size], marker_sizes: [Size], end: Int) -> Int {
  claim 0 <= result <= max(end, 0) * (1 << 57)

  if end <= 0 { return 0 }
  cost_before(ends, sizes, marker_sizes, end - 1) + charge(ends, sizes, marker_sizes, end - 1)
}

pub proof fn change_in_gap(kept: [Size], marker_sizes: [Size], start: Int, at: Int, end: Int) {
  require is_gap(kept, marker_sizes.size - 1, start, end) and start <= at < end
  claim marker_change(kept, marker_sizes, at)
    == marker_sizes[at - start] + marker_sizes[end - at - 1] - marker_sizes[end - start]

  end_is_found(kept, marker_sizes.size - 1, start, at, end)
}

// Growing changes the total by as much as it changes the sizes.
pub proof fn total_follows_sizes(a: Selection, b: Selection) {
  require a.sizes == b.sizes and a.marker_sizes == b.marker_sizes and a.history == b.history
  claim b.total - a.total == b.allowed.sum() - a.allowed.sum()

  prove a.gap_ends.has == b.gap_ends.has

  kept_sizes_differ(a.gap_ends.has, a.allowed, b.allowed, a.marker_sizes, a.sizes.size)
}

// So undoing what was kept brings back the earlier total.
pub proof fn total_follows_from_history(a: Selection, b: Selection) {
  require a.sizes == b.sizes and a.marker_sizes == b.marker_sizes and a.history == b.history
  require every at in a.history { a.allowed[at] == b.allowed[at] }
  claim a.total == b.total and a.allowed == b.allowed

  prove a.allowed == b.allowed
}

// The sizes of omitted items make no difference to the total.
pub proof fn total_is_result_size(selection: Selection, is_kept: [Bool], sizes: [Size]) {
  require is_kept.size == selection.sizes.size and sizes.size == is_kept.size
  require every at in 0..is_kept.size { is_kept[at] == selection.history.has(at) }
  require every at in selection.history { sizes[at] == selection.allowed[at] }
  claim selection.total == result_size(is_kept, sizes, selection.marker_sizes)

  prove selection.gap_ends.has == is_kept + [true]
}

proof fn nothing_kept(ends: [Bool], sizes: [Size], marker_sizes: [Size]) {
  require ends.size == sizes.size + 1 and marker_sizes.size == ends.size
  require ends[sizes.size] and every at in 0..sizes.size { not ends[at] }
  claim omitted_before(ends, sizes.size) == sizes.size
  claim cost_before(ends, sizes, marker_sizes, ends.size) == marker_sizes[sizes.size]
}

// Keeping `at`, in the gap that stops at `end`, changes the charges of those two and no others.
proof fn split_gap(ends: [Bool], sizes: [Size], marker_sizes: [Size], at: Int, end: Int) {
  require ends.size == sizes.size + 1 and marker_sizes.size == ends.size
  require 0 <= at < end < ends.size and ends[end] and every between in at..end { not ends[between] }

  spec split = ends.with_item_at(at, true)
  spec whole = omitted_before(ends, end)
  claim whole >= end - at
  claim omitted_before(split, at) == whole - (end - at)
    and omitted_before(split, end) == end - at - 1
  claim every other in 0..ends.size {
    if ends[other] and other != end { omitted_before(split, other) == omitted_before(ends, other) }
  }

  claim cost_before(split, sizes, marker_sizes, ends.size)
      - cost_before(ends, sizes, marker_sizes, ends.size)
    == sizes[at]
      + marker_sizes[whole - (end - at)]
      + marker_sizes[end - at - 1]
      - marker_sizes[whole]

  two_charges_differ(ends, split, sizes, marker_sizes, at, end, ends.size)
}

proof fn two_charges_differ(
  a: [Bool],
  b: [Bool],
  sizes: [Size],
  marker_sizes: [Size],
  first: Int,
  second: Int,
  end: Int,
) {
  require 0 <= first < second
  require every at in 0..end {
    at == first
      or at == second
      or charge(a, sizes, marker_sizes, at) == charge(b, sizes, marker_sizes, at)
  }

  claim cost_before(b, sizes, marker_sizes, end) - cost_before(a, sizes, marker_sizes, end)
    == (if first < end {
      charge(b, sizes, marker_sizes, first) - charge(a, sizes, marker_sizes, first)
    } else {
      0
    })
      + (if second < end {
        charge(b, sizes, marker_sizes, second) - charge(a, sizes, marker_sizes, second)
      } else {
        0
      })

  if end > 0 {
    two_charges_differ(a, b, sizes, marker_sizes, first, second, end - 1)
  }
}

// What a run of kept items, or of omitted ones, adds to the cost.
proof fn run_cost(ends: [Bool], sizes: [Size], marker_sizes: [Size], start: Int, end: Int) {
  require ends.size == sizes.size + 1 and marker_sizes.size == ends.size and marker_sizes[0] == 0
  require 0 <= start < end <= sizes.size and every at in start..end { ends[at] == ends[start] }

  spec added =
    cost_before(ends, sizes, marker_sizes, end) - cost_before(ends, sizes, marker_sizes, start)
  claim if ends[start] {
    added == marker_sizes[omitted_before(ends, start)] + sizes[start..end].sum()
      and omitted_before(ends, end) == 0
  } else {
    added == 0 and omitted_before(ends, end) == omitted_before(ends, start) + end - start
  }

  if end > start + 1 { run_cost(ends, sizes, marker_sizes, start, end - 1) }
}

// Changing a kept item's size changes the cost by as much.
proof fn one_size_differs(
  ends: [Bool],
  sizes: [Size],
  marker_sizes: [Size],
  at: Int,
  size: Size,
  end: Int,
) {
  require 0 <= at < sizes.size and at < ends.size and ends[at]
  claim cost_before(ends, sizes.with_item_at(at, size), marker_sizes, end)
      - cost_before(ends, sizes, marker_sizes, end)
    == if at < end { size - sizes[at] } else { 0 }

  if end > 0 {
    one_size_differs(ends, sizes, marker_sizes, at, size, end - 1)
  }
}

proof fn one_kept_size_differs(kept: [Size], sizes: [Size], at: Size, size: Size) {
  require at < sizes.size and kept.has(at)
  require every i in 0..kept.size {
    every j in 0..i { kept[i] != kept[j] }
  }

  spec changed = sizes.with_item_at(at, size)
  claim kept.sum(other => changed.get(other) else 0)
    == kept.sum(other => sizes.get(other) else 0) + size - sizes[at]
}

proof fn kept_sizes_differ(ends: [Bool], a: [Size], b: [Size], marker_sizes: [Size], end: Int) {
  require a.size == b.size and ends.size == a.size + 1 and 0 <= end <= a.size
  require every at in 0..a.size { ends[at] or a[at] == b[at] }
  claim cost_before(ends, b, marker_sizes, end) - cost_before(ends, a, marker_sizes, end)
    == b[..end].sum() - a[..end].sum()

  if end > 0 { kept_sizes_differ(ends, a, b, marker_sizes, end - 1) }
}

proof fn end_is_found(kept: [Size], count: Int, start: Int, at: Int, end: Int) {
  require is_gap(kept, count, start, end) and start <= at <= end
  claim gap_end(kept, count, at) == end
  decreases end - at

  if at < end { end_is_found(kept, count, start, at + 1, end) }
}
