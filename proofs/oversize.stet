// The term that shows that a search ends.

part of oversize

// A visit takes one pass for each companion that isn't done, and one more to finish.
spec fn work_left(visit: Visit, items: [Item]) -> Int {
  claim result >= 1

  item = items.get(visit.at) else return 1
  max(item.companions.size - visit.done, 0) + 1
}
