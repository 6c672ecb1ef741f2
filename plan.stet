// Decides which items to keep.

import ./selection { Selection }
import ./trim { Item }

pub type Plan { items: [Item], pub readonly selection: Selection }

pub fn Plan.new(items: [Item], take marker_sizes: List<Size>) -> Plan {
  Plan { items, selection: Selection(items.map(item => item.size), marker_sizes) }
}

pub fn Plan.keep_required(edit self) {
  for at, item in @items {
    if item.is_required { @selection.keep(at) }
  }
}
