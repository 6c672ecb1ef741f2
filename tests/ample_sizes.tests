// How far a cut item grows while something else could use the room.

import random
import trim { Item, Shortfall, trim }
import ./helpers/calls { kept_by }
import ./helpers/examples { cut_to, items_sized, kept, omitted }
import ./helpers/generators { random_call }

// A long error with three short lines on each side.
fn long_error(ample_size: Size) -> List<Item> {
  var items = items_sized([20, 20, 20, 500, 20, 20, 20])
  items[3] = Item { size: 500, least_size: 30, ample_size, priority: 1 }
  items
}

test "an item stops at its ample size, and the context gets the rest" {
  expect trim(long_error(60), 120, _ => 10)
    == [omitted(0, 2), kept(2, 3), cut_to(3, 60), kept(4, 5), omitted(5, 7)]
  expect trim(long_error(60), 70, _ => 10) == [omitted(0, 3), cut_to(3, 50), omitted(4, 7)]
}

test "an ample size has no effect if it's 0, or isn't below the item's size" {
  expect trim(long_error(each(0, 500, 600)), 120, _ => 10)
    == [omitted(0, 3), cut_to(3, 100), omitted(4, 7)]
}

test "an ample size below the least size counts as the least size" {
  expect trim(long_error(10), 90, _ => 10)
    == [omitted(0, 2), kept(2, 3), cut_to(3, 30), kept(4, 5), omitted(5, 7)]
}

test "an ample size doesn't let an item be cut" {
  var items = items_sized([50, 200, 50])
  items[1] = Item { size: 200, least_size: each(0, 200, 300), ample_size: 60, priority: 1 }
  expect trim(items, 220, _ => 10) == [omitted(0, 1), kept(1, 2), omitted(2, 3)]
}

test "an ample size leaves room for a lower priority" {
  var items = items_sized([300, 50, 40, 50])
  items[0] = Item { size: 300, least_size: 20, ample_size: 80, priority: 2 }
  items[2].priority = 1
  expect trim(items, 140, _ => 10) == [cut_to(0, 80), omitted(1, 2), kept(2, 3), omitted(3, 4)]
}

test "the other cut items go on growing when one has its ample size" {
  items = [
    Item { size: 300, least_size: 20, ample_size: 40, priority: 1 },
    Item { size: 50 },
    Item { size: 300, least_size: 20, priority: 1 },
  ]

  expect trim(items, 150, _ => 10) == [cut_to(0, 40), omitted(1, 2), cut_to(2, 100)]
}

test "a required item and its companion stop at their ample sizes, which a shortfall ignores" {
  var items = items_sized([200, 50, 50, 300])
  items[0] = Item { size: 200, least_size: 25, ample_size: 30 }
  items[3] = Item { size: 300, least_size: 40, ample_size: 70, is_required: true, companions: [0] }
  expect trim(items, 74, _ => 10) fails Shortfall { needed: 75, missing: 1 }
  expect trim(items, 160, _ => 10) == [cut_to(0, 30), omitted(1, 2), kept(2, 3), cut_to(3, 70)]
}

test "a required item only reaches its ample size early if it has a priority" {
  var items = List.filled(21, Item { size: 40, priority: 1 })
  items[0] = Item { size: 500, least_size: 30, ample_size: 100, is_required: true }
  expect trim(items, 400, _ => 10) == [cut_to(0, 30), kept(1, 10), omitted(10, 21)]

  items[0].priority = 2
  expect trim(items, 400, _ => 10) == [cut_to(0, 110), kept(1, 8), omitted(8, 21)]
}

test "room that nothing else uses takes an item past its ample size" {
  expect trim(long_error(60), 125, _ => 10)
    == [omitted(0, 2), kept(2, 3), cut_to(3, 65), kept(4, 5), omitted(5, 7)]
  expect trim(long_error(60), 619, _ => 10) == [kept(0, 3), cut_to(3, 499), kept(4, 7)]
  expect trim(long_error(60), 620, _ => 10) == [kept(0, 7)]
}

test "a long error between long lines takes all the room" {
  var items =
    items_sized([900, 1_220, 900]).map(item => Item { ..item, least_size: 60, ample_size: 100 })
  items[1].priority = 1
  expect trim(items, 400, _ => 10) == [omitted(0, 1), cut_to(1, 380), omitted(2, 3)]
}

test "room past the ample sizes is shared in the usual order, and can make an item whole" {
  items = [
    Item { size: 300, least_size: 20, ample_size: 40, priority: 1 },
    Item { size: 300, least_size: 20, ample_size: 60, priority: 1 },
    Item { size: 100, least_size: 20, ample_size: 30, priority: 2 },
  ]

  expect trim(items, 150, _ => 10) == [cut_to(0, 40), cut_to(1, 60), cut_to(2, 50)]
  expect trim(items, 223, _ => 10) == [cut_to(0, 62), cut_to(1, 61), kept(2, 3)]
}

// This doesn't go by the plain version, so it would also catch a mistake that the two share.
test "what a required item has past its ample size never costs another item room" (seed: u64) {
  var rng = random.new(seed)
  var just_ample = random_call(edit rng, 20, :ample_sizes)
  at = rng.below(20)
  ample_size = rng.between(1, 12)
  just_ample.items[at] = Item {
    ..just_ample.items[at],
    size: ample_size,
    least_size: rng.between(1, ample_size),
    ample_size,
    is_required: true,
  }

  var longer = copy just_ample
  longer.items[at].size += rng.between(1, 100)
  for budget in 0..just_ample.whole_size() {
    just_ample.budget = budget
    longer.budget = budget
    pieces = just_ample.pieces() catch Shortfall(_) { continue }
    expected = kept_by(just_ample.items, pieces)
    kept = kept_by(longer.items, longer.pieces())
    expect kept.keys() == expected.keys()
    for other, size in expected {
      item = longer.items[other]
      expect kept[other] >= if item.ample_size > 0 { min(size, item.ample_size) } else { size }
    }
  }
}
