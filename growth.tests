import random

// Returns a selection that keeps every item at these sizes.
fn selection_at(items: [Item], allowed: [Size]) -> Selection {
  var selection = Selection(items.map(item => item.size), List.filled(items.size + 1, 0))
  for at, size in allowed {
    selection.keep(at)
    selection.allow(at, size)
  }

  selection
}

fn grown(items: [Item], allowed: [Size], budget: Int) -> List<Size> {
  var selection = selection_at(items, allowed)
  grow_all(items, edit selection, :whole, budget)
  selection.allowed
}

test "the smallest grow first, and the earliest get what can't be shared evenly" {
  items = List.filled(3, Item { size: 50 })
  expect grown(items, [30, 10, 20], 65) == [30, 15, 20]
  expect grown(items, [30, 10, 20], 73) == [30, 22, 21]
  expect grown(items, [30, 10, 20], 92) == [31, 31, 30]
  expect grown(items, [30, 10, 20], 999) == [50, 50, 50]
}

test "a higher priority is made whole before a lower one grows" {
  items = [Item { size: 50 }, Item { size: 50, priority: 1 }]
  expect grown(items, [1, 40], 50) == [1, 49]
  expect grown(items, [1, 40], 53) == [3, 50]
}

test "the largest sizes are shared out at once" {
  items = List.filled(256, Item { size: 1 << 56 })
  expect grown(items, List.filled(256, 1), Int.max_value())
    == List.filled_by(256, at => if at < 255 { 1 << 55 } else { (1 << 55) - 1 })
}

test "the highest priorities are kept apart, at the largest size" {
  priorities: List<Size> = [0, (1 << 56) - 1, 1 << 56]
  items = priorities.map(priority => Item { size: 1 << 56, priority })
  expect grown(items, [1, 1, 1], (1 << 56) + 7) == [1, 6, 1 << 56]
}

type Small = Int where 0 <= it < 10
data Sample { allowed: Small, lacking: Small, priority: Small }
type Samples = List<Sample> where it.size <= 12

test "growing is the same as handing out one unit at a time" (samples: Samples) {
  items = samples.map(sample => Item {
    size: sample.allowed + sample.lacking,
    priority: sample.priority % 3,
  })

  start: List<Size> = samples.map(sample => Size(sample.allowed))
  var expected = copy start
  loop {
    expect grown(items, start, expected.sum()) == expected
    next = List
        .filled_by(items.size, at => at)
        .filter(at => expected[at] < items[at].size)
        .min_by(at => (-items[at].priority, expected[at], at))
      else break
    expected[next] += 1
  }
}

// Items of any priority come in at any turn, as companions can, and each turn has some more room.
test "reserving room is the same as handing it out at each turn" (seed: u64) {
  var rng = random.new(seed)
  count = rng.between(1, 40)
  lowest = rng.between(0, count)
  var items = List.filled_by(count, _ => Item {
    size: rng.between(6, 12),
    least_size: 1,
    priority: rng.between(lowest, count),
  })

  if each(false, true) {
    for edit item in items { item.ample_size = rng.between(0, 12) }
  }

  var order = List.filled_by(count, at => at)
  rng.shuffle(edit order)

  var selection = Selection(items.map(item => item.size), List.filled(count + 1, 0))
  var growth = Growth(), expected = Map<Int, Int>(), budget = 0
  for i, at in order {
    turn = count - 1 - i
    expected[at] = rng.between(1, 6)
    selection.keep(at)
    selection.allow(at, expected[at])
    budget += expected[at] + rng.between(0, 6)
    growth.start_turn(items, selection, turn, budget)
    for _ in expected.values().sum()..budget {
      next = expected.keys()
          .filter(other => expected[other] < items[other].size and items[other].priority > turn)
          .filter(
            other => items[other].ample_size == 0 or expected[other] < items[other].ample_size
          )
          .min_by(other => (-items[other].priority, expected[other], other))
        else break
      expected[next] += 1
    }

    expect selection.total + growth.reserved == expected.values().sum()
  }

  growth.finish(items, edit selection)
  for at, size in expected { expect selection.allowed[at] == size }
}
