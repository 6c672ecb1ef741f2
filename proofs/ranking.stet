// Terms for the order of the ranked items.

part of ranking

spec fn goes_before(items: [Item], a: Int, b: Int) -> Bool {
  require 0 <= a < items.size and 0 <= b < items.size

  if items[a].is_required != items[b].is_required { return items[a].is_required }
  if items[a].priority != items[b].priority { return items[a].priority > items[b].priority }
  a < b
}

// Whether these are positions in the list, and include each item that has a priority.
pub spec fn has_every_priority(items: [Item], ranked: [Int]) -> Bool {
  (every at in ranked { 0 <= at < items.size }) and every at, item in items {
    if item.priority > 0 { ranked.has(at) }
  }
}
