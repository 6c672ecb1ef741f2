// The context around the items that are kept for their own sake.

import random
import trim { Item, Shortfall, trim }
import ./helpers/calls { call_with, kept_by }
import ./helpers/examples { cut_to, items_from, items_sized, kept, omitted, picture }
import ./helpers/generators { random_call }

test "context grows evenly, starting before the most important item" {
  items = items_from("....1.......9....")
  expect picture(items, 39, 3) == "....#......##...."
  expect picture(items, 49, 3) == "....#......###..."
  expect picture(items, 59, 3) == "...##......###..."
  expect picture(items, 109, 3) == "..#####...#####.."
}

test "two chosen items side by side get context as one stretch, starting beside the higher" {
  items = items_from("...19....")
  expect trim(items, 36, _ => 3) == [omitted(0, 3), kept(3, 6), omitted(6, 9)]
  expect trim(items, 56, _ => 3) == [omitted(0, 2), kept(2, 7), omitted(7, 9)]
}

test "a required item gets context before one with any priority" {
  items = items_from("...9......R...")
  expect picture(items, 39, 3) == "...#.....##..."
  expect picture(items, 49, 3) == "...#.....###.."
  expect picture(items, 59, 3) == "..##.....###.."
}

test "required items get context by their priorities, and then in the list's order" {
  var items = items_from("...R....R....R...")
  items[13].priority = 1
  expect picture(items, 62, 3) == "...#....#...###.."
  expect picture(items, 82, 3) == "..###...#...###.."
  expect picture(items, 92, 3) == "..###..##...###.."
}

test "the lowest priority comes before any context" {
  expect picture(items_from("...R.....1..."), 29, 3) == "...#.....#..."
}

test "context stops at an item that doesn't fit, and goes on elsewhere" {
  var items = items_from("....R......")
  items[2].size = 100
  expect picture(items, 66, 3) == "...######.."
}

test "with nothing chosen, the list's start and end are kept" {
  expect picture(items_from("........"), 33, 3) == "##.....#"
}

test "context brings its companions, which get no context of their own" {
  var items = items_from("........R....")
  items[7].companions = [2]
  expect picture(items, 69, 3) == "..#...#####.."
}

test "context carries on past a companion" {
  var items = items_from(".....R")
  items[5].companions = [4]
  expect picture(items, 43, 3) == "..####"
}

test "context goes on past a companion that's cut to its ample size" {
  var items = items_from(".....R")
  items[5].companions = [4]
  items[4] = Item { size: 100, least_size: 5, ample_size: 20 }
  expect trim(items, 53, _ => 3) == [omitted(0, 2), kept(2, 4), cut_to(4, 20), kept(5, 6)]
}

test "context comes whole or not at all" {
  var items = items_sized([50, 200, 30, 20, 50]).map(item => Item { ..item, least_size: 15 })
  items[2].priority = 1
  expect trim(items, 100, _ => 10) == [omitted(0, 2), kept(2, 4), omitted(4, 5)]
}

test "the companions of context come whole or not at all" {
  var items = items_from(".....R")
  items[4].companions = [0]
  items[0] = Item { size: 30, least_size: 1 }
  expect picture(items, 52, 3) == ".....#"
  expect picture(items, 53, 3) == "#...##"
}

test "context comes whole, whatever its ample size" {
  var items =
    items_sized([50, 50, 30, 100, 50]).map(item => Item { ..item, least_size: 15, ample_size: 40 })
  items[2].priority = 1
  expect trim(items, 140, _ => 10) == [kept(0, 3), omitted(3, 5)]
}

fn is_chosen(item: Item) -> Bool { item.is_required or item.priority > 0 }

// This doesn't go by the plain version, so it would also catch a mistake that the two share.
test "with one marker size and no companions, context has no holes and leaves no room" (seed: u64) {
  var rng = random.new(seed)
  items = random_call(edit rng, 20, :no_cuts).items.map(item => Item { ..item, companions: [] })
  marker = rng.between(0, 6)
  for budget in 0..items.sum(item => item.size) {
    call = call_with(items, budget, _ => marker)
    pieces = call.pieces() catch Shortfall(_) { continue }
    kept = kept_by(items, pieces)
    has_chosen = kept.keys().any(at => is_chosen(items[at]))
    for piece in pieces {
      :kept(span) = piece else continue
      if has_chosen {
        expect items[span.start..span.end].any(item => is_chosen(item))
      } else {
        expect span.start == 0 or span.end == items.size
      }

      for beside in [span.start - 1, span.end] {
        item = items.get(beside) else continue
        var wider = copy kept
        wider[beside] = item.size
        expect call.total_for(wider) > budget
      }
    }
  }
}
