// Tracks which items are kept and at what sizes, and what they and the markers between them add up
// to.

part proofs/selection

import ./position_set { PositionSet }
import ./trim { Cut, Piece, Span, covers_in_order, shows }

// Totals are i128s, because a list's sizes can add up to more than an Int holds.
pub type Selection {
  pub readonly sizes: List<Size>,
  // The same as `sizes`, except for the kept items that are cut.
  pub readonly allowed: List<Size>,
  // Until an item is cut, there's no need to look at `allowed`.
  pub readonly was_ever_cut: Bool = false,
  // The total size of the items before each position.
  offsets: List<i128>,
  // Indexed by the number of omitted items. A gap of none has no marker, so the first is 0.
  pub readonly marker_sizes: List<Size>,
  // The kept positions, and the position just past the list, so that every gap ends at one.
  gap_ends: PositionSet,
  // For each of `gap_ends`, how many omitted items come just before it.
  gap_before: List<Size>,
  // The kept positions, in the order that they were kept.
  pub readonly history: List<Size>,
  pub readonly item_total: i128,
  pub readonly total: i128,
}
  claim @marker_sizes.size == @sizes.size + 1 and @marker_sizes[0] == 0
  claim @offsets.size == @sizes.size + 1 and @gap_before.size == @sizes.size + 1
  claim @gap_ends.has.size == @sizes.size + 1 and @gap_ends.has[@sizes.size]
  claim every at in 0..=@sizes.size {
    if @gap_ends.has[at] { @gap_before[at] == omitted_before(@gap_ends.has, at) }
  }
  claim every at in @history { at < @sizes.size }
  claim every at in 0..@sizes.size { @gap_ends.has[at] == @history.has(at) }
  claim every i in 0..@history.size {
    every j in 0..i { @history[i] != @history[j] }
  }
  claim @history.size <= @sizes.size
  claim every at in 0..=@sizes.size { @offsets[at] == @sizes[..at].sum() }
  claim @allowed.size == @sizes.size and (@was_ever_cut or @allowed == @sizes)
  claim every at in 0..@sizes.size {
    @allowed[at] <= @sizes[at] and (@gap_ends.has[at] or @allowed[at] == @sizes[at])
  }
  claim @item_total == @history.sum(at => @allowed.get(at) else 0)
  claim 0 <= @item_total <= @history.size * (1 << 56)
  claim @total == cost_before(@gap_ends.has, @allowed, @marker_sizes, @sizes.size + 1)

// Starts with every item omitted.
pub fn Selection.new(take sizes: List<Size>, take marker_sizes: List<Size>) -> Selection {
  require marker_sizes.size == sizes.size + 1 and marker_sizes[0] == 0
  claim result.sizes == old sizes and result.marker_sizes == old marker_sizes
  claim result.history.is_empty()

  var offsets: List<i128> = [0]
  for at, size in sizes {
    invariant offsets.size == at + 1 and every end in 0..=at { offsets[end] == sizes[..end].sum() }
    invariant 0 <= offsets[at] <= at * (1 << 56)

    offsets.push(offsets[at] + size)
  }

  count = sizes.size
  var gap_ends = PositionSet(count + 1), gap_before = List<Size>.filled(count + 1, 0)
  gap_ends.add(count)
  gap_before[count] = count
  total = marker_sizes[count]
  proof nothing_kept(gap_ends.has, sizes, marker_sizes)
  Selection {
    sizes,
    allowed: sizes,
    offsets,
    marker_sizes,
    gap_ends,
    gap_before,
    history: [],
    item_total: 0,
    total,
  }
}

pub fn Selection.has(self, at: Size) -> Bool {
  require at < @sizes.size
  claim result == @history.has(at)

  @gap_ends.has[at]
}

pub fn Selection.is_cut(self, at: Size) -> Bool {
  require at < @sizes.size
  claim result == (@allowed[at] < @sizes[at])

  @was_ever_cut and @allowed[at] < @sizes[at]
}

// Returns the gap just before a kept item, if there is one.
pub fn Selection.gap_up_to(self, at: Size) -> Span? {
  proved require at <= @sizes.size and @gap_ends.has[at]
  claim if result is some(gap) { gap.end <= @sizes.size }

  count = @gap_before[at]
  if count == 0 { none } else { Span { start: at - count, end: at } }
}

// Returns the gap just after a kept item, if there is one.
pub fn Selection.gap_after(self, at: Size) -> Span? {
  require at < @sizes.size
  claim if result is some(gap) { gap.end <= @sizes.size }

  @gap_up_to(@next_gap_end(at))
}

// Whether a gap's marker is smaller than the items that it replaces.
pub fn Selection.marker_saves_room(self, gap: Span) -> Bool {
  require gap.end <= @sizes.size
  claim result == (@marker_sizes[gap.count()] < @sizes[gap.start..gap.end].sum())

  @marker_sizes[gap.count()] < @offsets[gap.end] - @offsets[gap.start]
}

// How much keeping an omitted item would change what the rest of its gap takes, if each side then
// had its marker or its items, whichever is smaller. This doesn't count any companions. It also
// says whether either side would be short enough to fill.
pub fn Selection.best_change_around(self, at: Size) -> (i128, Bool) {
  require at < @sizes.size and not @has(at)
  claim result.0 <= marker_change(@history, @marker_sizes, at)

  end = @next_gap_end(at)
  start = end - @gap_before[end]
  proof change_in_gap(@history, @marker_sizes, start, at, end)
  (before, is_short_before) = @best_size(start, at)
  (after, is_short_after) = @best_size(at + 1, end)
  (before + after - @marker_sizes[end - start], is_short_before or is_short_after)
}

fn Selection.best_size(self, start: Size, end: Size) -> (i128, Bool) {
  require start <= end <= @sizes.size

  size = @offsets[end] - @offsets[start]
  marker = @marker_sizes[end - start]
  (min(size, marker), start < end and size <= marker)
}

// Keeps an omitted item whole, which splits its gap in two.
pub fn Selection.keep(edit self, at: Size) {
  require at < @sizes.size and not @has(at)
  claim @history == old @history + [at] and @allowed == old @allowed
  claim @total == old @total + @sizes[at] + marker_change(old @history, @marker_sizes, at)

  end = @next_gap_end(at)
  proof change_in_gap(@history, @marker_sizes, end - @gap_before[end], at, end)
  proof split_gap(@gap_ends.has, @allowed, @marker_sizes, at, end)
  whole = @gap_before[end]
  after = end - at - 1
  before = whole - after - 1
  @gap_ends.add(at)
  @gap_before[at] = before
  @gap_before[end] = after
  @history.push(at)
  proof pigeonhole_in_range(@history, kept => kept, 0, @sizes.size)
  @item_total += @sizes[at]
  @total += @sizes[at] + @marker_sizes[before] + @marker_sizes[after] - @marker_sizes[whole]
}

// Changes how much a kept item takes.
pub fn Selection.allow(edit self, at: Size, size: Size) {
  require at < @sizes.size and @has(at) and size <= @sizes[at]
  claim @allowed == (old @allowed).with_item_at(at, size)
  claim @total == old @total + size - old @allowed[at]

  change = size - @allowed[at]
  proof one_size_differs(@gap_ends.has, @allowed, @marker_sizes, at, size, @sizes.size + 1)
  proof one_kept_size_differs(@history, @allowed, at, size)
  @allowed[at] = size
  if size < @sizes[at] { @was_ever_cut = true }
  proof sum_bounds(@history, kept => @allowed.get(kept) else 0, 0, 1 << 56)
  @item_total += change
  @total += change
}

// Omits the items that were kept most recently, until only `count` are left.
pub fn Selection.undo_to(edit self, count: Size) {
  claim @history == (old @history)[..min(count, old @history.size)]
  claim every at in @history { @allowed[at] == (old @allowed)[at] }

  while @history.size > count { @undo_last() }
}

fn Selection.undo_last(edit self) {
  require not @history.is_empty()
  claim @history == (old @history)[..old @history.size - 1]
  claim every at in @history { @allowed[at] == (old @allowed)[at] }

  at = @history[@history.size - 1]
  if @is_cut(at) { @allow(at, @sizes[at]) }
  end = @next_gap_end(at)
  spec omitted = @gap_ends.has.with_item_at(at, false)
  proof split_gap(omitted, @allowed, @marker_sizes, at, end)
  prove omitted.with_item_at(at, true) == @gap_ends.has
  before = @gap_before[at]
  after = @gap_before[end]
  whole = before + 1 + after
  @gap_ends.remove(at, next: end)
  @gap_before[end] = whole
  _ = @history.pop()
  proof sum_bounds(@history, kept => @allowed.get(kept) else 0, 0, 1 << 56)
  @item_total -= @sizes[at]
  @total -= @sizes[at] + @marker_sizes[before] + @marker_sizes[after] - @marker_sizes[whole]
}

fn Selection.next_gap_end(self, at: Size) -> Size {
  require at < @sizes.size
  claim at < result <= @sizes.size and @gap_ends.has[result]
  claim every between in at + 1..result { not @gap_ends.has[between] }

  @gap_ends.first_from(at + 1) else panic("the list's end is always a gap's end")
}

// Returns the kept stretches, the cut items and the gaps, in order.
pub fn Selection.pieces(self) -> List<Piece> {
  claim covers_in_order(result, @sizes.size)
  claim every at in 0..@sizes.size { shows(result, at) == @history.has(at) }
  claim result.sum(piece => piece_size(piece, @sizes, @marker_sizes)) == @total
  claim every piece in result {
    if piece is :cut(cut) {
      cut.at < @sizes.size and @is_cut(cut.at) and cut.size == @allowed[cut.at]
    }
  }

  claim every piece in result {
    if piece is :omitted(gap) { is_gap(@history, @sizes.size, gap.start, gap.end) }
  }

  count = @sizes.size
  spec ends = @gap_ends.has
  var pieces = List<Piece>(), start = 0
  while start < count {
    invariant 0 <= start <= count and covers_in_order(pieces, start)
    invariant if 0 < start < count {
      ends[start] != ends[start - 1] or @is_cut(start) or @is_cut(start - 1)
    }

    invariant if start > 0 {
      (pieces[pieces.size - 1] is :omitted(_)) != ends[start - 1]
        and (pieces[pieces.size - 1] is :cut(_)) == @is_cut(start - 1)
    }

    invariant every at in 0..count { shows(pieces, at) == (at < start and ends[at]) }
    invariant pieces.sum(piece => piece_size(piece, @sizes, @marker_sizes))
      == cost_before(ends, @allowed, @marker_sizes, start)
        + @marker_sizes[omitted_before(ends, start)]

    is_kept = @has(start)
    is_cut = @is_cut(start)
    var end = start + 1
    while not is_cut and end < count and @has(end) == is_kept and not @is_cut(end) { end += 1 }
    proof run_cost(ends, @allowed, @marker_sizes, start, end)
    prove is_cut or @allowed[start..end] == @sizes[start..end]
    span = Span { start, end }
    pieces.push(
      if is_cut {
        :cut(Cut { at: start, size: @allowed[start] })
      } else if is_kept {
        :kept(span)
      } else {
        :omitted(span)
      }
    )
    start = end
  }

  pieces
}
