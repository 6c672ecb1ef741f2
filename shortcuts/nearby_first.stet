// The "Nearby first" shortcut. Once its allowance is used up, the items near those that were just
// kept get extra turns, ahead of the next pass over the list. When each item only makes way for
// the next, that saves a pass for each.

part of plan

fn Plan.count_pass(edit self) { @allowances.nearby_first.spend(@items.size) }

fn Plan.puts_nearby_first(self) -> Bool { @allowances.nearby_first.is_used_up() }

// Step 3's retries, for just the items near those that were kept after the first `since`, and so on
// from those that it adds.
fn Plan.retry_nearby(edit self, since: Size, budget: Int) {
  proved require @selection.total <= budget and since < @selection.history.size
  claim @extends(old self) and @selection.total <= budget

  nearby = Nearby(@items)
  var focus = Focus { since }
  while @is_narrow(focus) {
    decreases (@items.size - @selection.history.size, @items.size - focus.reach)

    kept_count = @selection.history.size
    @try_each(@ranked_within(focus, nearby), budget)
    focus = focus.next(kept_count, @selection.history.size)
  }
}

// The same for step 5. When the retries add nothing, the cut items grow and then the context does.
fn Plan.repeat_nearby(edit self, since: Size, budget: Int) {
  proved require @selection.total <= budget and since < @selection.history.size
  claim @outgrows(old self) and @selection.total <= budget
  claim stays_ample(@items, @selection, old @selection)

  nearby = Nearby(@items)
  var focus = Focus { since }, growth = Growth()
  while @is_narrow(focus) {
    invariant @extends(old self) and focus.since < @selection.history.size
    invariant growth.is_for(@items, @selection) and @selection.total + growth.reserved <= budget
    decreases (@items.size - @selection.history.size, @items.size - focus.reach)

    kept_count = @selection.history.size
    ranked = @ranked_within(focus, nearby)
    @try_each(ranked, Int(budget - growth.reserved))
    if @selection.history.size == kept_count {
      growth.reserve_for_all(@items, @selection, budget)
      @widen_context(ranked, from_ends: false, Int(budget - growth.reserved))
    }

    focus = focus.next(kept_count, @selection.history.size)
  }

  growth.finish(@items, edit @selection)
}

// Where to look: up to `reach` positions from each item that was kept after the first `since`.
type Focus { since: Size, reach: Size = 1 } where reach >= 1

// Moves to the items that a turn added, or looks twice as far if it added none.
fn Focus.next(self, kept_before: Size, kept_after: Size) -> Focus {
  proved require @reach <= 1 << 55

  if kept_after > kept_before {
    Focus { since: kept_before }
  } else {
    Focus { ..self, reach: 2 * @reach }
  }
}

// A focus looks both ways from each of its items, and sorts what it finds. So once their reaches
// add up to an eighth of the list, a whole pass is about as quick. Changing this changes some
// results.
const list_per_reach = 8

fn Plan.is_narrow(self, focus: Focus) -> Bool {
  proved require focus.since < @selection.history.size
  claim if result { focus.reach <= @items.size / list_per_reach }

  focus.reach <= @items.size / list_per_reach / (@selection.history.size - focus.since)
}

fn Plan.ranked_within(self, focus: Focus, nearby: Nearby) -> List<Int> {
  proved require focus.since < @selection.history.size and nearby.named_by.size == @items.size
  claim every at in result { 0 <= at < @items.size }

  nearby.around(@selection.history[focus.since..], focus.reach)
    .filter(at => is_wanted(@items[at]))
    .sorted_by(at => rank(@items[at]))
}
