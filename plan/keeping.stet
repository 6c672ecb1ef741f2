// Keeps one item with its companions, and the short gaps beside them. Steps 1 to 5 all do that.

part of plan

// Why an item is tried, and so the size that it comes in at.
table Reason | sizing: Sizing {
  priority   | :least
  context    | :whole
}

// Gives each of these items a turn, in order.
fn Plan.try_each(edit self, ranked: [Int], budget: Int) {
  proved require @selection.total <= budget and every at in ranked { 0 <= at < @items.size }
  claim @extends(old self) and @selection.total <= budget
  claim if @selection.history.size == old @selection.history.size {
    every at in ranked { not @could_add(at, budget - @selection.total) }
  }

  for at in ranked { _ = @try_to_keep(at, :priority, budget) }
}

// Keeps an item and its companions if the total then fits, and says whether the item is kept.
fn Plan.try_to_keep(edit self, at: Size, reason: Reason, budget: Int) -> Bool {
  require at < @items.size
  claim @extends(old self)
  claim if old @selection.total <= budget { @selection.total <= budget }
  claim if @selection.history.size == old @selection.history.size {
    @selection.history == old @selection.history
      and @selection.total == old @selection.total
      and if reason is :priority { not @could_add(at, budget - @selection.total) }
  }

  if @selection.has(at) { return true }
  if not @is_worth_trying(at, reason, budget) { return false }

  kept_count = @selection.history.size
  @keep_and_fill(at, reason.sizing)
  if @selection.total <= budget { return true }

  wasted = @selection.history.size - kept_count
  @selection.undo_to(kept_count)
  if wasted > small_group {
    @count_large_group(reason, wasted)
    @count_refusal(at, reason, wasted, budget)
  }

  proof total_follows_from_history(@selection, old @selection)
  false
}

// Returns false if an omitted item is too large, or if it would take too long to find out. No
// shortcut refuses an item that has its companions in, and room for itself.
fn Plan.is_worth_trying(edit self, at: Size, reason: Reason, budget: Int) -> Bool {
  proved require at < @items.size and not @selection.history.has(at)
  claim @extends(old self) and identical(@selection, old @selection)
  claim if reason is :priority and @could_add(at, budget - @selection.total) { result }

  item = @items[at]
  if item.companions.all(companion => companion == at or @selection.has(companion)) {
    (change, has_short_side) = @selection.best_change_around(at)
    if @selection.total + reason.sizing.size_of(item) + change <= budget { return true }

    // It could still fit if a short gap's companions free room somewhere else.
    if not has_short_side or @gives_up_on_refused_items() { return false }
  }

  if @oversized.is_known[at] or @skips_as_large_group(at, reason) { return false }
  :too_large(seen_count) =
    @oversized.check(@items, @selection, at, reason.sizing, budget) else return true
  if seen_count > small_group { @count_large_group(reason, seen_count) }
  false
}

// Keeps an item and its companions, whatever they cost. It fills the gaps beside them at once,
// since an item may only fit when a marker beside it is gone.
fn Plan.keep_and_fill(edit self, at: Size, sizing: Sizing) {
  require at < @items.size
  claim @extends(old self) and @selection.history.has(at)
  claim if (old self).lacks_only_itself(at) {
    @selection.total <= (old self).total_with(at, sizing)
  }

  kept_count = @selection.history.size
  _ = @keep_group([at], sizing, limit: none)
  @fill_short_gaps(since: kept_count)
}

// Tries to fill the gaps on both sides of each item that was kept after the first `since`.
fn Plan.fill_short_gaps(edit self, since: Size) {
  claim @extends(old self) and @selection.total <= old @selection.total

  // Filling a gap adds to the history, so this also reaches the gaps beside what that brings.
  for next in since..@items.size {
    at = @selection.history.get(next) else break
    if @selection.gap_up_to(at) is some(gap) { @fill_if_no_larger(gap) }
    if @selection.gap_after(at) is some(gap) { @fill_if_no_larger(gap) }
  }
}

// Keeps a gap's items and their companions in place of its marker, unless the total would grow.
fn Plan.fill_if_no_larger(edit self, gap: Span) {
  require gap.end <= @items.size
  claim @extends(old self) and @selection.total <= old @selection.total

  if @selection.marker_saves_room(gap) { return }

  kept_count = @selection.history.size
  total = @selection.total
  positions = List.filled_by(gap.count(), offset => gap.start + offset)
  limit = Limit { size: total - @selection.item_total, count: @most_to_fill(gap) }
  group = @keep_group(positions, :whole, limit)
  is_filled = group.is_complete and @selection.total <= total
  if not is_filled {
    @selection.undo_to(kept_count)
    proof total_follows_from_history(@selection, old @selection)
  }

  @count_gap(wasted: if is_filled { 0 } else { group.found.size })
}

// Keeps the wanted items and their companions, and returns those that are new. If they're over the
// limit, it keeps none of them, and the group isn't complete.
fn Plan.keep_group(edit self, wanted: [Int], sizing: Sizing, limit: Limit?) -> Group {
  proved require every at in wanted { 0 <= at < @items.size }
  claim @extends(old self)
  claim if limit is none {
    every at in wanted { @selection.history.has(at) }
  }

  claim result.is_complete or @selection.total == old @selection.total
  claim if old @selection.history.is_empty() {
    every i, at in @selection.history {
      wanted.has(at) or is_named_earlier(@items, @selection.history, i)
    }
  }

  claim every at in @selection.history {
    old @selection.history.has(at) or @selection.allowed[at] == sizing.size_of(@items[at])
  }

  claim if result.is_complete and wanted.size == 1 and (old self).lacks_only_itself(wanted[0]) {
    @selection.total == (old self).total_with(wanted[0], sizing)
  }

  spec is_alone = wanted.size == 1 and @lacks_only_itself(wanted[0])
  group = @finder.group(@items, @selection, wanted, limit)
  if not group.is_complete { return group }

  found = group.found
  prove if is_alone { found.size >= 1 and found[0] == wanted[0] }
  prove if is_alone and found.size > 1 {
    wanted.has(found[1]) or is_named_earlier(@items, found, 1)
  }

  // A second item would be a companion of the first, and those are all in.
  prove if is_alone { found.size == 1 }
  for i, at in found {
    invariant @selection.history == old @selection.history + found[..i]
    invariant if is_alone {
      @selection.total
        == if i == 0 { old @selection.total } else { (old self).total_with(wanted[0], sizing) }
    }

    @selection.keep(at)
    size = sizing.size_of(@items[at])
    if size < @items[at].size { @selection.allow(at, size) }
  }

  group
}
