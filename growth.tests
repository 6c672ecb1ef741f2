// Returns a selection that keeps every item at these sizes.
fn selection_at(items: [Item], allowed: [Size]) -> Selection {
  var selection = Selection(items.map(item => item.size), List.filled(items.size + 1, 0))
  for at, size in allowed {
    selection.keep(at)
    selection.allow(at, size)
  }

  selection
}

fn grown(items: [Item], allowed: [Size], budget: Int) -> List<Size> {
  var selection = selection_at(items, allowed)
  grow_all(items, edit selection, budget)
  selection.allowed
}

test "the smallest grow first, and the earliest get what can't be shared evenly" {
  items = List.filled(3, Item { size: 50 })
  expect grown(items, [30, 10, 20], 65) == [30, 15, 20]
  expect grown(items, [30, 10, 20], 73) == [30, 22, 21]
  expect grown(items, [30, 10, 20], 92) == [31, 31, 30]
  expect grown(items, [30, 10, 20], 999) == [50, 50, 50]
}

test "a higher priority is made whole before a lower one grows" {
  items = [Item { size: 50 }, Item { size: 50, priority: 1 }]
  expect grown(items, [1, 40], 50) == [1, 49]
  expect grown(items, [1, 40], 53) == [3, 50]
}

test "the largest sizes are shared out at once" {
  items = List.filled(256, Item { size: 1 << 56 })
  expect grown(items, List.filled(256, 1), Int.max_value())
    == List.filled_by(256, at => if at < 255 { 1 << 55 } else { (1 << 55) - 1 })
}

type Small = Int where 0 <= it < 10
data Sample { allowed: Small, lacking: Small, priority: Small }
type Samples = List<Sample> where it.size <= 12

test "growing is the same as handing out one unit at a time" (samples: Samples) {
  items = samples.map(sample => Item {
    size: sample.allowed + sample.lacking,
    priority: sample.priority % 3,
  })

  start: List<Size> = samples.map(sample => Size(sample.allowed))
  var expected = copy start
  loop {
    expect grown(items, start, expected.sum()) == expected
    next = List
        .filled_by(items.size, at => at)
        .filter(at => expected[at] < items[at].size)
        .min_by(at => (-items[at].priority, expected[at], at))
      else break
    expected[next] += 1
  }
}
