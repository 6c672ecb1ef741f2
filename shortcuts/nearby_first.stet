// The "Nearby first" shortcut. Once its allowance is used up, the items near those that were just
// kept get extra turns, ahead of the next pass over the list.

part of plan

fn Plan.count_pass(edit self) { @allowances.nearby_first.spend(@items.size) }

fn Plan.puts_nearby_first(self) -> Bool { @allowances.nearby_first.is_used_up() }

// Gives more turns to just the items near those that were kept after the first `since`, and so on
// from those that it adds. When each item only makes way for the next, that saves a pass for each.
// It looks twice as far whenever it adds nothing, until a whole pass would be about as quick.
fn Plan.follow_up(edit self, since: Size, with_context: Bool, budget: Int) {
  proved require @selection.total <= budget and since < @selection.history.size
  claim @outgrows(old self) and @selection.total <= budget
  claim stays_ample(@items, @selection, old @selection)

  nearby = Nearby(@items)
  var growth = Growth(), recent = since, reach = 1
  while reach <= @items.size / 8 / (@selection.history.size - recent) {
    invariant @extends(old self) and growth.is_for(@items, @selection)
    invariant 0 <= recent < @selection.history.size and reach >= 1
    decreases (@items.size - @selection.history.size, @items.size - reach)

    kept_count = @selection.history.size
    ranked = nearby.around(@selection.history[recent..], reach)
      .filter(at => is_wanted(@items[at]))
      .sorted_by(at => rank(@items[at]))

    for at in ranked {
      invariant @selection.history.size >= kept_count

      _ = @try_to_keep(at, :priority, Int(budget - growth.reserved))
    }

    if with_context and @selection.history.size == kept_count {
      growth.reserve(@items, @selection, above: -1, budget)
      chosen = ranked.filter(at => @selection.has(at))
      @widen_context(chosen, from_ends: false, Int(budget - growth.reserved))
    }

    if @selection.history.size > kept_count {
      recent = kept_count
      reach = 1
    } else {
      reach *= 2
    }
  }

  growth.finish(@items, edit @selection)
}
