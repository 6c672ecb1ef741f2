// Where the room goes when keeping an item shrinks a marker, or does away with one.

import random
import trim { Item, Shortfall, trim }
import ./helpers/examples { cut_to, items_from, items_sized, kept, omitted }
import ./helpers/generators { random_freeing_call }
import ./helpers/left_out { expect_no_context_left_out, expect_no_priority_left_out }

test "an item that was passed over gets in once a marker has shrunk" {
  var items = items_from("1.........9")
  items[0].size = 0
  expect trim(items, 11, count => "{count}".size) == [kept(0, 1), omitted(1, 10), kept(10, 11)]
}

test "room that an item frees goes to the rest of its priority before a cut item grows" {
  var items = items_sized([100, 20, 100, 20, 6, 100])
  for at in [1, 3] { items[at].is_required = true }
  items[0] = Item { size: 100, least_size: 10, priority: 2 }
  items[2] = Item { size: 100, least_size: 4, priority: 1 }
  items[4].priority = 1
  expect trim(items, 80, _ => 10)
    == [cut_to(0, 20), kept(1, 2), cut_to(2, 4), kept(3, 5), omitted(5, 6)]
}

test "room that context frees goes to the items that are cut" {
  var items = items_sized([500, 4, 100])
  items[0] = Item { size: 500, least_size: 30, priority: 1 }
  expect trim(items, 100, count => if count == 1 { 10 } else { 20 })
    == [cut_to(0, 86), kept(1, 2), omitted(2, 3)]
}

test "room that context frees goes first to an item that's short of its ample size" {
  items = [
    Item { size: 500, least_size: 30, ample_size: 40, priority: 2 },
    Item { size: 500, least_size: 30, ample_size: 44, priority: 1 },
    Item { size: 4 },
    Item { size: 100 },
  ]

  expect trim(items, 100, count => if count == 1 { 10 } else { 20 })
    == [cut_to(0, 42), cut_to(1, 44), kept(2, 3), omitted(3, 4)]
}

// Five items, and then 21 required ones with a short gap between each two. The gaps all need item
// 4, so they stay until the context brings it, and filling them then frees 150.
fn before_short_gaps(first: [Item]) -> List<Item> {
  first + List.filled_by(41, i => {
    if i % 2 == 0 {
      Item { size: 20, is_required: true }
    } else {
      Item { size: 1, companions: [4] }
    }
  })
}

test "an item that was passed over gets the room that context frees, before one with its ample size" {
  var items = before_short_gaps(items_sized([1_000, 500, 50, 500, 30]))
  items[0] = Item { size: 1_000, least_size: 20, ample_size: 40, priority: 2 }
  items[2].priority = 1
  expect trim(items, 710, _ => 10)
    == [cut_to(0, 170), omitted(1, 2), kept(2, 3), omitted(3, 4), kept(4, 46)]
}

test "an item that was passed over gets the room that context frees, when nothing is cut" {
  var items = before_short_gaps(items_sized([40, 500, 50, 500, 30]))
  items[0].priority = 2
  items[2].priority = 1
  expect trim(items, 710, _ => 10)
    == [kept(0, 1), omitted(1, 2), kept(2, 3), omitted(3, 4), kept(4, 46)]
}

test "a side that had stopped gets the room that context frees, before an item with its ample size" {
  var items = before_short_gaps(items_sized([1_000, 50, 500, 500, 30]))
  items[0] = Item { size: 1_000, least_size: 20, ample_size: 40, priority: 2, is_required: true }
  expect trim(items, 710, _ => 10) == [cut_to(0, 180), kept(1, 2), omitted(2, 4), kept(4, 46)]
}

test "an item that gets in late has context of its own" {
  var items = before_short_gaps(items_sized([500, 45, 50, 500, 30]))
  items[2].priority = 1
  expect trim(items, 670, _ => 10) == [omitted(0, 1), kept(1, 3), omitted(3, 4), kept(4, 46)]
}

// Item 0 is refused as context, before item 4 frees any room.
test "an item that's too large to be context can still get in late, cut short" {
  var items = before_short_gaps(items_sized([5_000, 20, 500, 500, 30]))
  items[0] = Item { size: 5_000, least_size: 50, priority: 1 }
  items[1] = Item { size: 20, priority: 2, is_required: true }
  expect trim(items, 690, _ => 10) == [cut_to(0, 190), kept(1, 2), omitted(2, 4), kept(4, 46)]
}

// Item 0 frees 3, which lets item 3 in. Item 4 frees 3 more, which item 1 needs.
test "context from the list's ends goes on after an item gets in late" {
  var items = items_sized([0, 8, 99, 4, 0, 99, 99, 99])
  items[3].priority = 1
  expect trim(items, 26, count => 3 * count + 1)
    == [kept(0, 2), omitted(2, 3), kept(3, 5), omitted(5, 8)]
}

test "no item with a priority is left out if it would fit" (seed: u64) {
  var rng = random.new(seed)
  for count in 1..=60 {
    call = random_freeing_call(edit rng, count)
    expect_no_priority_left_out(call, call.pieces() catch Shortfall(_) { continue })
  }
}

test "no context is left out if it would fit" (seed: u64) {
  var rng = random.new(seed)
  for count in 1..=60 {
    call = random_freeing_call(edit rng, count)
    expect_no_context_left_out(call, call.pieces() catch Shortfall(_) { continue })
  }
}
