// Required items, and the shortfall when they don't fit.

import trim { Item, Shortfall, trim }
import ./helpers/examples { cut_to, items_from, kept, omitted, picture }

test "required items stay, with a marker in each gap" {
  expect trim(items_from("..RR..."), 26, _ => 3) == [omitted(0, 2), kept(2, 4), omitted(4, 7)]
}

test "a required item comes before any priority" {
  expect picture(items_from(".9..R."), 16, 3) == "....#."
}

test "the shortfall counts the markers" {
  expect picture(items_from("..R..R"), 25, 3) fails Shortfall { needed: 26, missing: 1 }
  expect picture(items_from("..R..R"), 26, 3) == "..#..#"
}

test "a shortfall counts a marker where a cut item would take less" {
  items = [
    Item { size: 20, is_required: true },
    Item { size: 100, least_size: 4, priority: 1 },
    Item { size: 20, is_required: true },
  ]

  expect trim(items, 44, _ => 10) fails Shortfall { needed: 50, missing: 6 }
  expect trim(items, 50, _ => 10) == [kept(0, 1), cut_to(1, 10), kept(2, 3)]
}

test "a marker's size can depend on its count" {
  items = items_from(".........R..........")
  expect trim(items, 12, count => "{count}".size) fails Shortfall { needed: 13, missing: 1 }
}

test "a budget that can't hold even one marker is a shortfall" {
  expect picture(items_from("..."), 2, 3) fails Shortfall { needed: 3, missing: 1 }
  expect picture([], -5, 3) fails Shortfall { needed: 0, missing: 5 }
}

test "the shortfall never asks for more than the whole list takes" {
  expect picture(items_from(".R."), 29, 99) fails Shortfall { needed: 30, missing: 1 }
}

test "sizes may add up to more than an Int holds" {
  items = List.filled(256, Item { size: 1 << 56, is_required: true })
  expect picture(items, 6, 3) fails Shortfall { missing: 18_446_744_073_709_551_610, .. }
}

test "a shortfall reads as a sentence" {
  expect "{Shortfall { needed: 26, missing: 1 }}"
    == "the budget is 1 short of the 26 that the required items and markers need"
}
