// Passes over the items that need many companions.

part of plan

fn Plan.searches(self, reason: Reason) -> edit Allowance {
  if reason is :context { @context_allowance } else { @search_allowance }
}

// Whether an item needs more than a few companions that aren't in yet, counting theirs.
fn Plan.needs_large_group(edit self, at: Size) -> Bool {
  require at < @items.size
  claim @extends(old self) and identical(@selection, old @selection)

  limit = Limit { size: i128.max_value(), count: 1 + small_group }
  not @finder.group(@items, @selection, [at], limit).is_complete
}

// Returns the index of an early item that needs a large group and would fit, or `ranked.size` if it
// finds none. It only tries a few, supposing that those after one that fits will fit too.
fn Plan.find_large_fit(edit self, ranked: [Int], budget: Int) -> Size {
  proved require every at in ranked { 0 <= at < @items.size }
  claim @extends(old self) and @selection.total == old @selection.total

  var large = List<Size>()
  for i, at in ranked {
    if not @oversized.is_known[at] and @needs_large_group(at) { large.push(i) }
  }

  // The steps double until one fits, and then halve.
  var low = 0, high = large.size
  while low < high {
    middle = min(2 * low, (low + high) / 2)
    if @would_fit(ranked[large[middle]], :priority, budget) {
      high = middle
    } else {
      low = middle + 1
    }
  }

  proof total_follows_from_history(@selection, old @selection)
  large.get(low) else ranked.size
}

fn Plan.would_fit(edit self, at: Size, reason: Reason, budget: Int) -> Bool {
  require at < @items.size
  claim @extends(old self) and @selection.history == old @selection.history

  kept_count = @selection.history.size
  @keep_and_fill(at, reason.sizing)
  fits = @selection.total <= budget
  @searches(reason).spend(@selection.history.size - kept_count)
  @selection.undo_to(kept_count)
  fits
}
