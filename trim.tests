import ./tests/examples { cut_to, items_from, items_sized, kept, omitted, picture }

test "a list that fits comes back whole" {
  expect trim(items_from(".R."), 30, _ => 99) == [kept(0, 3)]
  expect trim([], 0, _ => 99) == []
}

test "required items stay, with a marker in each gap" {
  expect trim(items_from("..RR..."), 26, _ => 3) == [omitted(0, 2), kept(2, 4), omitted(4, 7)]
}

test "the shortfall counts the markers" {
  expect picture(items_from("..R..R"), 25, 3) fails Shortfall { needed: 26, missing: 1 }
  expect picture(items_from("..R..R"), 26, 3) == "..#..#"
}

test "a marker's size can depend on its count" {
  items = items_from(".........R..........")
  expect trim(items, 12, count => "{count}".size) fails Shortfall { needed: 13, missing: 1 }
}

test "a marker's size is asked for at most once for each count, and never for an empty gap" {
  var asked = List<Int>()
  _ = trim(items_from("R..9...."), 40, count => {
    asked.push(count)
    3
  })

  expect asked.all(count => 1 <= count <= 8) and Set.of(asked).size == asked.size
}

test "a budget that can't hold even one marker is a shortfall" {
  expect picture(items_from("..."), 2, 3) fails Shortfall { needed: 3, missing: 1 }
  expect picture([], -5, 3) fails Shortfall { needed: 0, missing: 5 }
}

test "the shortfall never asks for more than the whole list takes" {
  expect picture(items_from(".R."), 29, 99) fails Shortfall { needed: 30, missing: 1 }
}

test "sizes may add up to more than an Int holds" {
  items = List.filled(256, Item { size: 1 << 56, is_required: true })
  expect picture(items, 6, 3) fails Shortfall { missing: 18_446_744_073_709_551_610, .. }
}

test "a shortfall reads as a sentence" {
  expect "{Shortfall { needed: 26, missing: 1 }}"
    == "the budget is 1 short of the 26 that the required items and markers need"
}

test "companions are kept, and so are theirs" {
  var items = items_from("......R..")
  items[6].companions = [3]
  items[3].companions = [0]
  items[8].companions = [6]
  expect picture(items, 39, 3) == "#..#..#.."
  expect picture(items, 38, 3) fails Shortfall { needed: 39, missing: 1 }
}

test "companions that are repeated or circular are counted once" {
  var items = items_from("R...R...")
  items[0].companions = [0, 2, 2]
  items[2].companions = [0, 4]
  items[4].companions = [2]
  expect picture(items, 39, 3) == "#.#.#..."
}

test "a companion outside the list is refused, whatever the budget" {
  var items = items_from("...")
  outside = each(-1, 3, Int.max_value(), Int.min_value())
  items[1].companions = [0, outside]
  expect picture(items, each(0, 30), 3) fails NoSuchCompanion { item: 1, companion: outside }
  expect "{NoSuchCompanion { item: 1, companion: 3 }}"
    == "item 1 names companion 3, which isn't in the list"
}

test "the first missing companion is the one named, whatever its item's importance" {
  var items = items_from("..9R")
  items[0].companions = [3]
  items[1].companions = [2, 7, 9, -4]
  items[2].companions = [5]
  items[3].companions = [6]
  expect picture(items, each(-1, 30, 40), 3) fails NoSuchCompanion { item: 1, companion: 7 }
}

test "higher priorities go first, and equal ones in the list's order" {
  items = items_from(".1..5..9..5.")
  expect picture(items, 16, 3) == ".......#...."
  expect picture(items, 29, 3) == "....#..#...."
  expect picture(items, 42, 3) == "....#..#..#."
  expect picture(items, 55, 3) == ".#..#..#..#."
}

test "a required item comes before any priority" {
  expect picture(items_from(".9..R."), 16, 3) == "....#."
}

test "an item that doesn't fit is passed over for one that does" {
  var items = items_from(".9..1.")
  items[1].size = 11
  expect picture(items, 16, 3) == "....#."
}

test "an item is left out if its marker or its companion doesn't fit" {
  expect picture(items_from("..9.."), 15, 3) == "#...."

  var items = items_from(".9...1.")
  items[1].companions = [3]
  expect picture(items, 16, 3) == ".....#."
  expect picture(items, 29, 3) == ".#.#..."
}

test "a gap that's no larger than its marker is kept instead" {
  expect picture(items_from(".R.R....."), 50, 10) == "####....."
  expect picture(items_from(".R.R....."), 54, 15) fails Shortfall { needed: 55, missing: 1 }
}

// The gaps in the next three tests are beside companions, since context would fill any others.
test "a gap that's exactly as large as its marker is kept, and a larger one isn't" {
  var items = items_from(each(".........R", ".........9"))
  items[9].companions = [0, 3]
  expect picture(items, 70, 20) == "####.....#"
  expect picture(items, 68, 19) == "#..#.....#"
}

test "a short gap is filled if its companions leave the total the same, but not one larger" {
  var items = items_from("............R")
  items[12].companions = [0, 3]
  items[1].companions = [4]
  expect picture(items, 90, 30) == "#####.......#"
  expect picture(items, 88, 29) == "#..#........#"
}

test "filling a gap can leave another that's short enough to fill" {
  var items = items_from("..............R")
  items[14].companions = [5, 2, 0]
  items[1] = Item { size: 5, companions: [3] }
  expect picture(items, 80, 15) == "######........#"
}

test "an item can fit because the gap beside it is filled" {
  expect picture(items_from("R.9......"), 45, 15) == "###......"
}

test "a short gap stays if its companions would make the total larger" {
  var items = items_from("R.R.......")
  items[1].companions = [6]
  expect picture(items, 50, 15) == "#.#......."
}

test "a short gap is filled along with its companions" {
  var items = items_from("R.R.R.....")
  items[1].companions = [3]
  expect picture(items, 65, 15) == "#####....."
}

test "context grows evenly, starting before the most important item" {
  items = items_from("....1.......9....")
  expect picture(items, 39, 3) == "....#......##...."
  expect picture(items, 49, 3) == "....#......###..."
  expect picture(items, 59, 3) == "...##......###..."
  expect picture(items, 109, 3) == "..#####...#####.."
}

test "a required item gets context before one with any priority" {
  items = items_from("...9......R...")
  expect picture(items, 39, 3) == "...#.....##..."
  expect picture(items, 49, 3) == "...#.....###.."
  expect picture(items, 59, 3) == "..##.....###.."
}

test "required items get context by their priorities, and then in the list's order" {
  var items = items_from("...R....R....R...")
  items[13].priority = 1
  expect picture(items, 62, 3) == "...#....#...###.."
  expect picture(items, 82, 3) == "..###...#...###.."
  expect picture(items, 92, 3) == "..###..##...###.."
}

test "the lowest priority comes before any context" {
  expect picture(items_from("...R.....1..."), 29, 3) == "...#.....#..."
}

test "context stops at an item that doesn't fit, and goes on elsewhere" {
  var items = items_from("....R......")
  items[2].size = 100
  expect picture(items, 66, 3) == "...######.."
}

test "context brings its companions, which get no context of their own" {
  var items = items_from("........R....")
  items[7].companions = [2]
  expect picture(items, 69, 3) == "..#...#####.."
}

test "context carries on past a companion" {
  var items = items_from(".....R")
  items[5].companions = [4]
  expect picture(items, 43, 3) == "..####"
}

test "with nothing chosen, the list's start and end are kept" {
  expect picture(items_from("........"), 33, 3) == "##.....#"
}

test "an item that was passed over gets in once a marker has shrunk" {
  var items = items_from("1.........9")
  items[0].size = 0
  expect trim(items, 11, count => "{count}".size) == [kept(0, 1), omitted(1, 10), kept(10, 11)]
}

test "the largest budget is met exactly by the largest sizes" {
  items = List.filled(256, Item { size: 1 << 56, priority: 1 })
  expect trim(items, Int.max_value(), _ => (1 << 56) - 1) == [kept(0, 127), omitted(127, 256)]
}

test "a required item and its companion come in at their least sizes, and share the rest" {
  var items = items_sized([50, 200, 50, 300])
  items[1].least_size = 25
  items[3] = Item { size: 300, least_size: 40, is_required: true, companions: [1] }
  expect trim(items, 84, _ => 10) fails Shortfall { needed: 85, missing: 1 }
  expect trim(items, 85, _ => 10) == [omitted(0, 1), cut_to(1, 25), omitted(2, 3), cut_to(3, 40)]
  expect trim(items, 105, _ => 10) == [omitted(0, 1), cut_to(1, 43), omitted(2, 3), cut_to(3, 42)]
  expect trim(items, 600, _ => 10) == [kept(0, 4)]
}

test "an item isn't cut if its least size is 0, or isn't below its size" {
  items = [Item { size: 50, least_size: each(0, 50, 80), is_required: true }]
  expect trim(items, 49, _ => 10) fails Shortfall { needed: 50, missing: 1 }
}

test "huge items are cut at once" {
  items = List.filled(2, Item { size: 1_000_000_000_000, least_size: 1, is_required: true })
  expect trim(items, 1_000_000_000_001, _ => 10)
    == [cut_to(0, 500_000_000_001), cut_to(1, 500_000_000_000)]
}

test "a short gap is filled with whole items and companions, or not at all" {
  var items = items_from("R.R.....").map(item => Item { ..item, least_size: 2 })
  expect picture(items, 24, 10) == "/#/....."
  expect picture(items, 22, 9) == "/./....."

  items[1].companions = [3]
  expect picture(items, 44, 20) == "/#/#...."
  expect picture(items, 42, 19) == "/./....."
}

test "a long item is cut to the room that's left, or passed over if its least size doesn't fit" {
  var items = items_sized([20, 20, 500, 20, 20])
  items[2] = Item { size: 500, least_size: 30, priority: 1 }
  expect trim(items, 100, _ => 10) == [omitted(0, 2), cut_to(2, 80), omitted(3, 5)]
  expect trim(items, 49, _ => 10) == [kept(0, 1), omitted(1, 5)]
}

test "items of one priority all come in before they share the room" {
  var items = items_sized([50, 300, 50, 45, 50, 300])
  for at in [1, 3, 5] {
    items[at] = Item { ..items[at], least_size: 20, priority: 1 }
  }

  expect trim(items, 176, _ => 10)
    == [omitted(0, 1), cut_to(1, 51), omitted(2, 3), kept(3, 4), omitted(4, 5), cut_to(5, 50)]
}

test "a higher priority grows before the next comes in, and priority 0 grows last" {
  var items = items_sized([100, 50, 100, 50, 100])
  items[0] = Item { size: 100, least_size: 20, priority: 1 }
  items[2] = Item { size: 100, least_size: 20, priority: 2 }
  items[4] = Item { size: 100, least_size: 20, is_required: true }
  expect trim(items, 170, _ => 10)
    == [cut_to(0, 30), omitted(1, 2), kept(2, 3), omitted(3, 4), cut_to(4, 20)]
  expect trim(items, 150, _ => 10) == [omitted(0, 2), kept(2, 3), omitted(3, 4), cut_to(4, 30)]
}

test "a required item grows by its own priority, even if no other item has it" {
  var items = items_from("R..5")
  items[0] = Item { size: 100, least_size: 20, is_required: true, priority: each(6, 5, 4) }
  expect picture(items, 50, 3) == if items[0].priority == 6 { "/..." } else { "/..#" }
}

test "a companion grows by its own priority" {
  var items = items_from("...9..5")
  items[3].companions = [0]
  items[0] = Item { size: 100, least_size: 20, priority: each(6, 5, 0) }
  expect picture(items, 50, 3) == if items[0].priority == 6 { "/..#..." } else { "/..#..#" }
}

test "context comes whole or not at all" {
  var items = items_sized([50, 200, 30, 20, 50]).map(item => Item { ..item, least_size: 15 })
  items[2].priority = 1
  expect trim(items, 100, _ => 10) == [omitted(0, 2), kept(2, 4), omitted(4, 5)]
}

test "the companions of context come whole or not at all" {
  var items = items_from(".....R")
  items[4].companions = [0]
  items[0] = Item { size: 30, least_size: 1 }
  expect picture(items, 52, 3) == ".....#"
  expect picture(items, 53, 3) == "#...##"
}

test "room that context frees goes to the items that are cut" {
  var items = items_sized([500, 4, 100])
  items[0] = Item { size: 500, least_size: 30, priority: 1 }
  expect trim(items, 100, count => if count == 1 { 10 } else { 20 })
    == [cut_to(0, 86), kept(1, 2), omitted(2, 3)]
}

// Item 1 doesn't fit at its turn, and item 0 grows to 27. Item 2 then brings it, and frees 1 more.
test "a companion that comes in late gets a share of new room, but none of what others have" {
  items = [
    Item { size: 100, least_size: 20, priority: 2 },
    Item { size: 100, least_size: 8, priority: 2 },
    Item { size: 100, least_size: 1, priority: 1, companions: [1] },
  ]

  expect trim(items, 37, _ => 10) == [cut_to(0, 27), cut_to(1, 9), cut_to(2, 1)]
}

// A long error with three short lines on each side.
fn long_error(ample_size: Size) -> List<Item> {
  var items = items_sized([20, 20, 20, 500, 20, 20, 20])
  items[3] = Item { size: 500, least_size: 30, ample_size, priority: 1 }
  items
}

test "an item stops at its ample size, and the context gets the rest" {
  expect trim(long_error(60), 120, _ => 10)
    == [omitted(0, 2), kept(2, 3), cut_to(3, 60), kept(4, 5), omitted(5, 7)]
  expect trim(long_error(60), 70, _ => 10) == [omitted(0, 3), cut_to(3, 50), omitted(4, 7)]
}

test "an ample size has no effect if it's 0, or isn't below the item's size" {
  expect trim(long_error(each(0, 500, 600)), 120, _ => 10)
    == [omitted(0, 3), cut_to(3, 100), omitted(4, 7)]
}

test "an ample size below the least size counts as the least size" {
  expect trim(long_error(10), 90, _ => 10)
    == [omitted(0, 2), kept(2, 3), cut_to(3, 30), kept(4, 5), omitted(5, 7)]
}

test "an ample size leaves room for a lower priority" {
  var items = items_sized([300, 50, 40, 50])
  items[0] = Item { size: 300, least_size: 20, ample_size: 80, priority: 2 }
  items[2].priority = 1
  expect trim(items, 140, _ => 10) == [cut_to(0, 80), omitted(1, 2), kept(2, 3), omitted(3, 4)]
}

test "the other cut items go on growing when one has its ample size" {
  items = [
    Item { size: 300, least_size: 20, ample_size: 40, priority: 1 },
    Item { size: 50 },
    Item { size: 300, least_size: 20, priority: 1 },
  ]

  expect trim(items, 150, _ => 10) == [cut_to(0, 40), omitted(1, 2), cut_to(2, 100)]
}

test "a required item and its companion stop at their ample sizes, which a shortfall ignores" {
  var items = items_sized([200, 50, 50, 300])
  items[0] = Item { size: 200, least_size: 25, ample_size: 30 }
  items[3] = Item { size: 300, least_size: 40, ample_size: 70, is_required: true, companions: [0] }
  expect trim(items, 74, _ => 10) fails Shortfall { needed: 75, missing: 1 }
  expect trim(items, 160, _ => 10) == [cut_to(0, 30), omitted(1, 2), kept(2, 3), cut_to(3, 70)]
}

test "context comes whole, whatever its ample size" {
  var items =
    items_sized([50, 50, 30, 100, 50]).map(item => Item { ..item, least_size: 15, ample_size: 40 })
  items[2].priority = 1
  expect trim(items, 140, _ => 10) == [kept(0, 3), omitted(3, 5)]
}

test "a short gap is filled with whole items, whatever their ample sizes" {
  items = items_from("R.R.....").map(item => Item { ..item, least_size: 2, ample_size: 3 })
  expect trim(items, 26, _ => 10) == [cut_to(0, 3), kept(1, 2), cut_to(2, 3), omitted(3, 8)]
}

test "an ample size doesn't let an item be cut" {
  var items = items_sized([50, 200, 50])
  items[1] = Item { size: 200, least_size: each(0, 200, 300), ample_size: 60, priority: 1 }
  expect trim(items, 220, _ => 10) == [omitted(0, 1), kept(1, 2), omitted(2, 3)]
}

test "room that nothing else uses takes an item past its ample size" {
  expect trim(long_error(60), 125, _ => 10)
    == [omitted(0, 2), kept(2, 3), cut_to(3, 65), kept(4, 5), omitted(5, 7)]
  expect trim(long_error(60), 619, _ => 10) == [kept(0, 3), cut_to(3, 499), kept(4, 7)]
  expect trim(long_error(60), 620, _ => 10) == [kept(0, 7)]
}

test "room past the ample sizes is shared in the usual order, and can make an item whole" {
  items = [
    Item { size: 300, least_size: 20, ample_size: 40, priority: 1 },
    Item { size: 300, least_size: 20, ample_size: 60, priority: 1 },
    Item { size: 100, least_size: 20, ample_size: 30, priority: 2 },
  ]

  expect trim(items, 150, _ => 10) == [cut_to(0, 40), cut_to(1, 60), cut_to(2, 50)]
  expect trim(items, 223, _ => 10) == [cut_to(0, 62), cut_to(1, 61), kept(2, 3)]
}

test "room that context frees goes first to an item that's short of its ample size" {
  items = [
    Item { size: 500, least_size: 30, ample_size: 40, priority: 2 },
    Item { size: 500, least_size: 30, ample_size: 44, priority: 1 },
    Item { size: 4 },
    Item { size: 100 },
  ]

  expect trim(items, 100, count => if count == 1 { 10 } else { 20 })
    == [cut_to(0, 42), cut_to(1, 44), kept(2, 3), omitted(3, 4)]
}

test "context goes on past a companion that's cut to its ample size" {
  var items = items_from(".....R")
  items[5].companions = [4]
  items[4] = Item { size: 100, least_size: 5, ample_size: 20 }
  expect trim(items, 53, _ => 3) == [omitted(0, 2), kept(2, 4), cut_to(4, 20), kept(5, 6)]
}

// Five items, and then 21 required ones with a short gap between each two. The gaps all need item
// 4, so they stay until the context brings it, and filling them then frees 150.
fn before_short_gaps(first: [Item]) -> List<Item> {
  first + List.filled_by(41, i => {
    if i % 2 == 0 {
      Item { size: 20, is_required: true }
    } else {
      Item { size: 1, companions: [4] }
    }
  })
}

test "an item that was passed over gets the room that context frees, before one with its ample size" {
  var items = before_short_gaps(items_sized([1_000, 500, 50, 500, 30]))
  items[0] = Item { size: 1_000, least_size: 20, ample_size: 40, priority: 2 }
  items[2].priority = 1
  expect trim(items, 710, _ => 10)
    == [cut_to(0, 170), omitted(1, 2), kept(2, 3), omitted(3, 4), kept(4, 46)]
}

test "an item that was passed over gets the room that context frees, when nothing is cut" {
  var items = before_short_gaps(items_sized([40, 500, 50, 500, 30]))
  items[0].priority = 2
  items[2].priority = 1
  expect trim(items, 710, _ => 10)
    == [kept(0, 1), omitted(1, 2), kept(2, 3), omitted(3, 4), kept(4, 46)]
}

test "a side that had stopped gets the room that context frees, before an item with its ample size" {
  var items = before_short_gaps(items_sized([1_000, 50, 500, 500, 30]))
  items[0] = Item { size: 1_000, least_size: 20, ample_size: 40, priority: 2, is_required: true }
  expect trim(items, 710, _ => 10) == [cut_to(0, 180), kept(1, 2), omitted(2, 4), kept(4, 46)]
}

test "between two priorities, a cut item grows without waiting for one that was passed over" {
  var items = items_sized([20, 100, 20, 6, 100])
  for at in [0, 2] { items[at].is_required = true }
  items[1] = Item { size: 100, least_size: 4, priority: 1 }
  items[3].priority = 2
  expect trim(items, 60, _ => 10) == [kept(0, 1), cut_to(1, 10), kept(2, 3), omitted(3, 5)]
}

test "an item that gets in late has context of its own" {
  var items = before_short_gaps(items_sized([500, 45, 50, 500, 30]))
  items[2].priority = 1
  expect trim(items, 670, _ => 10) == [omitted(0, 1), kept(1, 3), omitted(3, 4), kept(4, 46)]
}

// Item 0 is refused as context, before item 4 frees any room.
test "an item that's too large to be context can still get in late, cut short" {
  var items = before_short_gaps(items_sized([5_000, 20, 500, 500, 30]))
  items[0] = Item { size: 5_000, least_size: 50, priority: 1 }
  items[1] = Item { size: 20, priority: 2, is_required: true }
  expect trim(items, 690, _ => 10) == [cut_to(0, 190), kept(1, 2), omitted(2, 4), kept(4, 46)]
}

// Item 0 frees 3, which lets item 3 in. Item 4 frees 3 more, which item 1 needs.
test "context from the list's ends goes on after an item gets in late" {
  var items = items_sized([0, 8, 99, 4, 0, 99, 99, 99])
  items[3].priority = 1
  expect trim(items, 26, count => 3 * count + 1)
    == [kept(0, 2), omitted(2, 3), kept(3, 5), omitted(5, 8)]
}
