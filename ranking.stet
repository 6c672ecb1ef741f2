// Puts the items that are wanted for their own sake in the order that they get their turns.

part proofs/ranking

import ./trim { Item }

// Returns the positions of the items that are wanted for their own sake: the required ones, and
// then those with a priority. Each of the two runs from the highest priority to the lowest.
pub fn by_importance(items: [Item]) -> List<Int> {
  claim every at in result { 0 <= at < items.size }
  claim every at, item in items { result.has(at) == (item.is_required or item.priority > 0) }
  claim every i in 0..result.size {
    every j in 0..i { goes_before(items, result[j], result[i]) }
  }

  positions_where(items, is_wanted).sorted_by(at => rank(items[at]))
}

pub fn is_wanted(item: Item) -> Bool { item.is_required or item.priority > 0 }

pub fn rank(item: Item) -> (Bool, Int) { (not item.is_required, -item.priority) }

pub fn positions_where(items: [Item], matches: fn(Item) -> Bool) -> List<Int> {
  claim every at in result { 0 <= at < items.size }
  claim every at, item in items { result.has(at) == matches(item) }
  claim every i in 0..result.size {
    every j in 0..i { result[j] < result[i] }
  }

  var positions = List<Int>()
  for at, item in items {
    if matches(item) { positions.push(at) }
  }

  positions
}
