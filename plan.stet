// Decides which items to keep.

import ./companions { Finder }
import ./selection { Selection }
import ./trim { Item }

pub type Plan { items: [Item], finder: Finder, pub readonly selection: Selection }

pub fn Plan.new(items: [Item], take marker_sizes: List<Size>) -> Plan {
  selection = Selection(items.map(item => item.size), marker_sizes)
  Plan { items, finder: Finder(items.size), selection }
}

// Keeps the required items and their companions, whatever they cost.
pub fn Plan.keep_required(edit self) {
  _ = @keep_group(positions_where(@items, item => item.is_required), room: none)
}

// Keeps the wanted items and their companions. If those that are new wouldn't fit in `room` even
// without markers, it keeps none of them and returns false.
fn Plan.keep_group(edit self, wanted: [Size], room: i128?) -> Bool {
  group = @finder.group(@items, @selection, wanted, room) else return false
  for at in group { @selection.keep(at) }
  true
}

fn positions_where(items: [Item], matches: fn(Item) -> Bool) -> List<Size> {
  var positions = List<Size>()
  for at, item in items {
    if matches(item) { positions.push(at) }
  }

  positions
}
