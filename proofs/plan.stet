// Terms for a plan's claims.

part of plan

spec fn Plan.lacks_only_itself(self, at: Int) -> Bool {
  lacks_only_itself(@items, @selection.history, at)
}

// What the total would be with just one more item.
spec fn Plan.total_with(self, at: Int, sizing: Sizing) -> Int {
  item = @items.get(at) else return @selection.total
  @selection.total
    + sizing.size_of(item)
    + marker_change(@selection.history, @selection.marker_sizes, at)
}

spec fn Plan.could_add(self, at: Int, room: Int) -> Bool {
  could_add(@items, @selection.history, @selection.marker_sizes, at, room)
}

pub spec fn Plan.is_full(self, room: Int) -> Bool {
  is_full(@items, @selection.history, @selection.marker_sizes, room)
}

// Whether this plan is for the same list as an earlier one, and has kept all that it had, at no
// less than the same sizes.
pub spec fn Plan.outgrows(self, earlier: Plan) -> Bool {
  @items == earlier.items
    and @selection.marker_sizes == earlier.selection.marker_sizes
    and earlier.selection.history.is_prefix_of(@selection.history)
    and every at in earlier.selection.history {
      @selection.allowed[at] >= earlier.selection.allowed[at]
    }
}

// The same, with nothing grown, and nothing new that's cut to more than its ample size.
pub spec fn Plan.extends(self, earlier: Plan) -> Bool {
  @outgrows(earlier)
    and stays_ample(@items, @selection, earlier.selection)
    and every at in earlier.selection.history {
      @selection.allowed[at] == earlier.selection.allowed[at]
    }
}

pub spec fn has_companions(items: [Item], kept: [Size]) -> Bool {
  every at in kept {
    at < items.size
      and every companion in items[at].companions { companion >= 0 and kept.has(companion) }
  }
}

// How many items a side could take before it reaches an end of the list.
spec fn steps_left(edge: Edge, count: Int) -> Int {
  if edge.step == 1 { count - edge.next } else { edge.next + 1 }
}
