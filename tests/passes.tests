// Long lists in which each item that gets in only makes way for one or two more. A pass over the
// list for each would take these far past a test's time limit.

import random
import trim { Item }
import ./room { Call, call_with }

const count = 120_000
const huge = 1_000_000_000

// A list that repeats a pattern. The items that have a priority get a random one.
fn repeating(pattern: [Item]) -> List<Item> {
  var rng = random.new(1)
  List.filled_by(count, at => {
    item = pattern[at % pattern.size]
    Item { ..item, priority: if item.priority > 0 { rng.between(1, count) } else { 0 } }
  })
}

fn cuttable(least_size: Size) -> Item {
  Item { size: huge, least_size, ample_size: least_size, priority: 1 }
}

fn Call.expect_kept(self, kept: Size) {
  pieces = @pieces()
  expect pieces.sum(piece => if piece is :omitted(_) { 0 } else { piece.span().count() }) == kept
  @expect_no_priority_left_out(pieces)
  @expect_no_context_left_out(pieces)
}

test "only the ends of a gap fit, since a marker grows by an item's size for each" {
  set_time_limit(30s)
  (base, slope) = each((1, 1), (12, 3))
  call_with(repeating([cuttable(slope)]), base + slope * count, omitted => base + slope * omitted)
    .expect_kept(count)
}

test "only the ends of a gap fit, since there's no room for a second marker" {
  set_time_limit(30s)
  call_with(repeating([cuttable(1)]), 1_100_000, _ => 1_000_000).expect_kept(100_000)
}

test "a little room passes from one gap of two to the next" {
  set_time_limit(30s)
  var items = repeating([Item { size: 10, is_required: true }, cuttable(6), cuttable(6)])
  for at in 0..count { items[at].priority = 1 + at * 7_919 % 1_009 }
  call_with(items, count / 3 * 22 + 6, _ => 12).expect_kept(count)
}

test "each item's context frees the room for another item" {
  set_time_limit(30s)
  items = repeating([Item { size: huge }, cuttable(1), Item { size: 0 }])
  call_with(items, count + 2, omitted => omitted + 1).expect_kept(count / 3 * 2)
}

test "each side of the context takes the only room, and then frees it for another" {
  set_time_limit(30s)
  required = Item { size: 1, priority: 1, is_required: true }
  items = repeating([required, Item { size: 2 }, Item { size: 0 }, Item { size: huge }])
  call_with(items, count / 4 * 5 + 1, omitted => omitted + 1).expect_kept(count / 4 * 3)
}

// The chain is ruled out before the second item, as context, shrinks the one large marker.
test "a scattered chain that was ruled out gets in link by link" {
  set_time_limit(30s)
  required = Item { size: 1, is_required: true }
  var items =
    [required, Item { size: 0 }, Item { size: huge }] + repeating([required, cuttable(11)])
  links = List.filled_by(count / 2, link => 4 + 2 * (link * 7_919 % (count / 2)))
  for link, at in links {
    items[at].priority = link + 1
    items[at].companions = [links[max(link - 1, 0)]]
  }

  budget = 1 + 1_000_000 + count / 2 * 11
  call_with(items, budget, omitted => if omitted == 2 { 1_000_000 } else { 10 })
    .expect_kept(count + 2)
}
