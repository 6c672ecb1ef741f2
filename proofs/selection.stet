// Lemmas about how keeping an item changes a selection's cost.

part of selection

proof fn nothing_kept(ends: [Bool], sizes: [Size], marker_sizes: [Size]) {
  require ends.size == sizes.size + 1 and marker_sizes.size == ends.size
  require ends[sizes.size] and every at in 0..sizes.size { not ends[at] }
  claim omitted_before(ends, sizes.size) == sizes.size
  claim cost_before(ends, sizes, marker_sizes, ends.size) == marker_sizes[sizes.size]
}

// Keeping `at`, in the gap that stops at `end`, changes the charges of those two and no others.
proof fn split_gap(ends: [Bool], sizes: [Size], marker_sizes: [Size], at: Int, end: Int) {
  require ends.size == sizes.size + 1 and marker_sizes.size == ends.size
  require 0 <= at < end < ends.size and ends[end] and every between in at..end { not ends[between] }

  spec split = ends.with_item_at(at, true)
  spec whole = omitted_before(ends, end)
  claim whole >= end - at
  claim omitted_before(split, at) == whole - (end - at)
    and omitted_before(split, end) == end - at - 1
  claim every other in 0..ends.size {
    if ends[other] and other != end { omitted_before(split, other) == omitted_before(ends, other) }
  }

  claim cost_before(split, sizes, marker_sizes, ends.size)
      - cost_before(ends, sizes, marker_sizes, ends.size)
    == sizes[at]
      + marker_sizes[whole - (end - at)]
      + marker_sizes[end - at - 1]
      - marker_sizes[whole]

  two_charges_differ(ends, split, sizes, marker_sizes, at, end, ends.size)
}

proof fn two_charges_differ(
  a: [Bool],
  b: [Bool],
  sizes: [Size],
  marker_sizes: [Size],
  first: Int,
  second: Int,
  end: Int,
) {
  require 0 <= first < second
  require every at in 0..end {
    at == first
      or at == second
      or charge(a, sizes, marker_sizes, at) == charge(b, sizes, marker_sizes, at)
  }

  claim cost_before(b, sizes, marker_sizes, end) - cost_before(a, sizes, marker_sizes, end)
    == (if first < end {
      charge(b, sizes, marker_sizes, first) - charge(a, sizes, marker_sizes, first)
    } else {
      0
    })
      + (if second < end {
        charge(b, sizes, marker_sizes, second) - charge(a, sizes, marker_sizes, second)
      } else {
        0
      })

  if end > 0 {
    two_charges_differ(a, b, sizes, marker_sizes, first, second, end - 1)
  }
}

// What a run of kept items, or of omitted ones, adds to the cost.
proof fn run_cost(ends: [Bool], sizes: [Size], marker_sizes: [Size], start: Int, end: Int) {
  require ends.size == sizes.size + 1 and marker_sizes.size == ends.size and marker_sizes[0] == 0
  require 0 <= start < end <= sizes.size and every at in start..end { ends[at] == ends[start] }

  spec added =
    cost_before(ends, sizes, marker_sizes, end) - cost_before(ends, sizes, marker_sizes, start)
  claim if ends[start] {
    added == marker_sizes[omitted_before(ends, start)] + sizes[start..end].sum()
      and omitted_before(ends, end) == 0
  } else {
    added == 0 and omitted_before(ends, end) == omitted_before(ends, start) + end - start
  }

  if end > start + 1 { run_cost(ends, sizes, marker_sizes, start, end - 1) }
}

// Changing a kept item's size changes the cost by as much.
proof fn one_size_differs(
  ends: [Bool],
  sizes: [Size],
  marker_sizes: [Size],
  at: Int,
  size: Size,
  end: Int,
) {
  require 0 <= at < sizes.size and at < ends.size and ends[at]
  claim cost_before(ends, sizes.with_item_at(at, size), marker_sizes, end)
      - cost_before(ends, sizes, marker_sizes, end)
    == if at < end { size - sizes[at] } else { 0 }

  if end > 0 {
    one_size_differs(ends, sizes, marker_sizes, at, size, end - 1)
  }
}

proof fn one_kept_size_differs(kept: [Size], sizes: [Size], at: Size, size: Size) {
  require at < sizes.size and kept.has(at)
  require every i in 0..kept.size {
    every j in 0..i { kept[i] != kept[j] }
  }

  spec changed = sizes.with_item_at(at, size)
  claim kept.sum(other => changed.get(other) else 0)
    == kept.sum(other => sizes.get(other) else 0) + size - sizes[at]
}

proof fn kept_sizes_differ(ends: [Bool], a: [Size], b: [Size], marker_sizes: [Size], end: Int) {
  require a.size == b.size and ends.size == a.size + 1 and 0 <= end <= a.size
  require every at in 0..a.size { ends[at] or a[at] == b[at] }
  claim cost_before(ends, b, marker_sizes, end) - cost_before(ends, a, marker_sizes, end)
    == b[..end].sum() - a[..end].sum()

  if end > 0 { kept_sizes_differ(ends, a, b, marker_sizes, end - 1) }
}

proof fn end_is_found(kept: [Size], count: Int, start: Int, at: Int, end: Int) {
  require is_gap(kept, count, start, end) and start <= at <= end
  claim gap_end(kept, count, at) == end
  decreases end - at

  if at < end { end_is_found(kept, count, start, at + 1, end) }
}
