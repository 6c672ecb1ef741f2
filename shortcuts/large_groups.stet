// The "Large groups" shortcut. Once its allowance is used up, an item that needs more than a few
// companions is passed over without being tried.

part of plan

fn Plan.large_group_allowance(self, reason: Reason) -> edit Allowance {
  match reason {
    :priority => @allowances.large_groups
    :context => @allowances.context_large_groups
  }
}

fn Plan.count_large_group(edit self, reason: Reason, wasted: Size) {
  @large_group_allowance(reason).spend(wasted)
}

fn Plan.skips_as_large_group(edit self, at: Size, reason: Reason) -> Bool {
  require at < @items.size
  claim @extends(old self) and identical(@selection, old @selection)

  @large_group_allowance(reason).is_used_up() and @needs_large_group(at)
}

// Whether an item needs more than a few companions that aren't in yet, counting theirs.
fn Plan.needs_large_group(edit self, at: Size) -> Bool {
  require at < @items.size
  claim @extends(old self) and identical(@selection, old @selection)

  limit = Limit { size: i128.max_value(), count: 1 + small_group }
  not @finder.group(@items, @selection, [at], limit).is_complete
}

// Step 2 can use up the allowance on large groups that don't fit, before it reaches those that do.
// So it gets one new allowance, at the turn of an item whose group fits.
type Restart = unplanned | due_at(Size) | over

// `waiting` has the ranked items that haven't had a turn, and it's now the first one's.
fn Plan.restart_large_groups_if_due(edit self, waiting: [Int], budget: Int) {
  proved require not waiting.is_empty() and every at in waiting { 0 <= at < @items.size }
  claim @extends(old self) and @selection.total == old @selection.total

  if @restart is :unplanned and @allowances.large_groups.is_used_up() {
    @restart = if @find_large_fit(waiting, budget) is some(at) { :due_at(at) } else { :over }
  }

  if @restart is :due_at(at) and at == waiting[0] {
    @allowances.large_groups = Allowance.for_list(@items.size)
    @restart = :over
  }
}

// Returns an early one of the ranked items that needs a large group and would fit. It only tries a
// few, supposing that those after one that fits will fit too.
fn Plan.find_large_fit(edit self, ranked: [Int], budget: Int) -> Size? {
  proved require every at in ranked { 0 <= at < @items.size }
  claim @extends(old self) and @selection.total == old @selection.total

  var large = List<Size>()
  for at in ranked {
    if not @oversized.is_known[at] and @needs_large_group(at) { large.push(at) }
  }

  // The steps double until one fits, and then halve.
  var low = 0, high = large.size
  while low < high {
    middle = min(2 * low, (low + high) / 2)
    if @would_fit(large[middle], :priority, budget) { high = middle } else { low = middle + 1 }
  }

  proof total_follows_from_history(@selection, old @selection)
  large.get(low)
}

// Keeps an item to see whether it fits, and undoes that.
fn Plan.would_fit(edit self, at: Size, reason: Reason, budget: Int) -> Bool {
  require at < @items.size
  claim @extends(old self) and @selection.history == old @selection.history

  kept_count = @selection.history.size
  @keep_and_fill(at, reason.sizing)
  fits = @selection.total <= budget
  @count_large_group(reason, @selection.history.size - kept_count)
  @selection.undo_to(kept_count)
  fits
}
