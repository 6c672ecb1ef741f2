// The companions that an item brings with it, and those that aren't in the list.

import trim { NoSuchCompanion, Shortfall }
import ./helpers/examples { items_from, picture }

test "companions are kept, and so are theirs" {
  var items = items_from("......R..")
  items[6].companions = [3]
  items[3].companions = [0]
  items[8].companions = [6]
  expect picture(items, 39, 3) == "#..#..#.."
  expect picture(items, 38, 3) fails Shortfall { needed: 39, missing: 1 }
}

test "companions that are repeated or circular are counted once" {
  var items = items_from("R...R...")
  items[0].companions = [0, 2, 2]
  items[2].companions = [0, 4]
  items[4].companions = [2]
  expect picture(items, 39, 3) == "#.#.#..."
}

test "a companion outside the list is refused, whatever the budget" {
  var items = items_from("...")
  outside = each(-1, 3, Int.max_value(), Int.min_value())
  items[1].companions = [0, outside]
  expect picture(items, each(0, 30), 3) fails NoSuchCompanion { item: 1, companion: outside }
  expect "{NoSuchCompanion { item: 1, companion: 3 }}"
    == "item 1 names companion 3, which isn't in the list"
}

test "the first missing companion is the one named, whatever its item's importance" {
  var items = items_from("..9R")
  items[0].companions = [3]
  items[1].companions = [2, 7, 9, -4]
  items[2].companions = [5]
  items[3].companions = [6]
  expect picture(items, each(-1, 30, 40), 3) fails NoSuchCompanion { item: 1, companion: 7 }
}
