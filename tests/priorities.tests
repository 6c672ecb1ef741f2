// The order in which items with a priority come in, and which are passed over.

import ./helpers/examples { items_from, picture }

test "higher priorities go first, and equal ones in the list's order" {
  items = items_from(".1..5..9..5.")
  expect picture(items, 16, 3) == ".......#...."
  expect picture(items, 29, 3) == "....#..#...."
  expect picture(items, 42, 3) == "....#..#..#."
  expect picture(items, 55, 3) == ".#..#..#..#."
}

test "an item that doesn't fit is passed over for one that does" {
  var items = items_from(".9..1.")
  items[1].size = 11
  expect picture(items, 16, 3) == "....#."
}

test "an item is left out if its marker or its companion doesn't fit" {
  expect picture(items_from("..9.."), 15, 3) == "#...."

  var items = items_from(".9...1.")
  items[1].companions = [3]
  expect picture(items, 16, 3) == ".....#."
  expect picture(items, 29, 3) == ".#.#..."
}
