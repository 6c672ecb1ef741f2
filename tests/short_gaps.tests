// Gaps whose items are kept because their marker would be no smaller.

import trim { Item, Shortfall, trim }
import ./helpers/examples { cut_to, items_from, items_sized, kept, omitted, picture }

test "a gap that's no larger than its marker is kept instead" {
  expect picture(items_from(".R.R....."), 50, 10) == "####....."
  expect picture(items_from(".R.R....."), 54, 15) fails Shortfall { needed: 55, missing: 1 }
}

// The gaps in the next three tests are beside companions, since context would fill any others.
test "a gap that's exactly as large as its marker is kept, and a larger one isn't" {
  var items = items_from(each(".........R", ".........9"))
  items[9].companions = [0, 3]
  expect picture(items, 70, 20) == "####.....#"
  expect picture(items, 68, 19) == "#..#.....#"
}

test "a short gap is filled if its companions leave the total the same, but not one larger" {
  var items = items_from("............R")
  items[12].companions = [0, 3]
  items[1].companions = [4]
  expect picture(items, 90, 30) == "#####.......#"
  expect picture(items, 88, 29) == "#..#........#"
}

test "filling a gap can leave another that's short enough to fill" {
  var items = items_from("..............R")
  items[14].companions = [5, 2, 0]
  items[1] = Item { size: 5, companions: [3] }
  expect picture(items, 80, 15) == "######........#"
}

test "an item can fit because the gap beside it is filled" {
  expect picture(items_from("R.9......"), 45, 15) == "###......"
}

test "a short gap stays if its companions would make the total larger" {
  var items = items_from("R.R.......")
  items[1].companions = [6]
  expect picture(items, 50, 15) == "#.#......."
}

test "a short gap is filled along with its companions" {
  var items = items_from("R.R.R.....")
  items[1].companions = [3]
  expect picture(items, 65, 15) == "#####....."
}

test "the short gap before an item is tried before the one after it" {
  var items = items_sized([100, 5, 1, 20, 1, 5, 1])
  items[5] = Item { size: 5, is_required: true, companions: [3] }
  items[4].companions = [2]
  items[6].companions = [1]
  expect trim(items, 43, _ => 10) == [omitted(0, 1), kept(1, 7)]
  expect trim(items, 42, _ => 10) fails Shortfall { needed: 43, missing: 1 }
}

test "a short gap is filled with whole items and companions, or not at all" {
  var items = items_from("R.R.....").map(item => Item { ..item, least_size: 2 })
  expect picture(items, 24, 10) == "/#/....."
  expect picture(items, 22, 9) == "/./....."

  items[1].companions = [3]
  expect picture(items, 44, 20) == "/#/#...."
  expect picture(items, 42, 19) == "/./....."
}

test "a short gap is filled with whole items, whatever their ample sizes" {
  items = items_from("R.R.....").map(item => Item { ..item, least_size: 2, ample_size: 3 })
  expect trim(items, 26, _ => 10) == [cut_to(0, 3), kept(1, 2), cut_to(2, 3), omitted(3, 8)]
}
