// Which items are cut, and how they grow.

import trim { Item, Shortfall, trim }
import ./helpers/examples { cut_to, items_from, items_sized, kept, omitted, picture }

test "an item isn't cut if its least size is 0, or isn't below its size" {
  items = [Item { size: 50, least_size: each(0, 50, 80), is_required: true }]
  expect trim(items, 49, _ => 10) fails Shortfall { needed: 50, missing: 1 }
}

test "a long item is cut to the room that's left, or passed over if its least size doesn't fit" {
  var items = items_sized([20, 20, 500, 20, 20])
  items[2] = Item { size: 500, least_size: 30, priority: 1 }
  expect trim(items, 100, _ => 10) == [omitted(0, 2), cut_to(2, 80), omitted(3, 5)]
  expect trim(items, 49, _ => 10) == [kept(0, 1), omitted(1, 5)]
}

test "a required item and its companion come in at their least sizes, and share the rest" {
  var items = items_sized([50, 200, 50, 300])
  items[1].least_size = 25
  items[3] = Item { size: 300, least_size: 40, is_required: true, companions: [1] }
  expect trim(items, 84, _ => 10) fails Shortfall { needed: 85, missing: 1 }
  expect trim(items, 85, _ => 10) == [omitted(0, 1), cut_to(1, 25), omitted(2, 3), cut_to(3, 40)]
  expect trim(items, 105, _ => 10) == [omitted(0, 1), cut_to(1, 43), omitted(2, 3), cut_to(3, 42)]
  expect trim(items, 600, _ => 10) == [kept(0, 4)]
}

test "huge items are cut at once" {
  items = List.filled(2, Item { size: 1_000_000_000_000, least_size: 1, is_required: true })
  expect trim(items, 1_000_000_000_001, _ => 10)
    == [cut_to(0, 500_000_000_001), cut_to(1, 500_000_000_000)]
}

test "items of one priority all come in before they share the room" {
  var items = items_sized([50, 300, 50, 45, 50, 300])
  for at in [1, 3, 5] {
    items[at] = Item { ..items[at], least_size: 20, priority: 1 }
  }

  expect trim(items, 176, _ => 10)
    == [omitted(0, 1), cut_to(1, 51), omitted(2, 3), kept(3, 4), omitted(4, 5), cut_to(5, 50)]
}

test "a higher priority grows before the next comes in, and priority 0 grows last" {
  var items = items_sized([100, 50, 100, 50, 100])
  items[0] = Item { size: 100, least_size: 20, priority: 1 }
  items[2] = Item { size: 100, least_size: 20, priority: 2 }
  items[4] = Item { size: 100, least_size: 20, is_required: true }
  expect trim(items, 170, _ => 10)
    == [cut_to(0, 30), omitted(1, 2), kept(2, 3), omitted(3, 4), cut_to(4, 20)]
  expect trim(items, 150, _ => 10) == [omitted(0, 2), kept(2, 3), omitted(3, 4), cut_to(4, 30)]
}

test "a required item grows by its own priority, even if no other item has it" {
  var items = items_from("R..5")
  items[0] = Item { size: 100, least_size: 20, is_required: true, priority: each(6, 5, 4) }
  expect picture(items, 50, 3) == if items[0].priority == 6 { "/..." } else { "/..#" }
}

test "a companion grows by its own priority" {
  var items = items_from("...9..5")
  items[3].companions = [0]
  items[0] = Item { size: 100, least_size: 20, priority: each(6, 5, 0) }
  expect picture(items, 50, 3) == if items[0].priority == 6 { "/..#..." } else { "/..#..#" }
}

test "between two priorities, a cut item grows without waiting for one that was passed over" {
  var items = items_sized([20, 100, 20, 6, 100])
  for at in [0, 2] { items[at].is_required = true }
  items[1] = Item { size: 100, least_size: 4, priority: 1 }
  items[3].priority = 2
  expect trim(items, 60, _ => 10) == [kept(0, 1), cut_to(1, 10), kept(2, 3), omitted(3, 5)]
}

// Item 1 doesn't fit at its turn, and item 0 grows to 27. Item 2 then brings it, and frees 1 more.
test "a companion that comes in late gets a share of new room, but none of what others have" {
  items = [
    Item { size: 100, least_size: 20, priority: 2 },
    Item { size: 100, least_size: 8, priority: 2 },
    Item { size: 100, least_size: 1, priority: 1, companions: [1] },
  ]

  expect trim(items, 37, _ => 10) == [cut_to(0, 27), cut_to(1, 9), cut_to(2, 1)]
}
