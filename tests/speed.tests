// Long lists that have to be trimmed within a test's time limit. Each group below is a shape that
// would take minutes if it were done the plain way.

import random
import trim { Item, Piece, Shortfall, trim }
import ./helpers/examples { cut_to, kept, omitted }
import ./helpers/calls { Call, call_with }
import ./helpers/left_out { expect_no_context_left_out, expect_no_priority_left_out }

const huge = 1_000_000_000

// Chains of companions, which mustn't be walked again for each of their items.

test "a chain of fifty thousand companions is kept as far as it fits" {
  items =
    List.filled_by(50_000, at => Item { size: 10, priority: at + 1, companions: [max(at - 1, 0)] })
  expect trim(items, 250_003, _ => 3) == [kept(0, 25_000), omitted(25_000, 50_000)]
}

// Two jobs write to a log in turns, and each line needs the line before it from the same job. The
// first job's lines take 30, and the second's take each of `other_sizes` in rotation.
fn two_jobs(count: Size, other_sizes: [Size]) -> List<Item> {
  List.filled_by(count, at => Item {
    size: if at % 2 == 0 { 30 } else { other_sizes[at / 2 % other_sizes.size] },
    companions: if at < 2 { [] } else { [at - 2] },
  })
}

// The result that has the first job's first `shown` lines, and no others.
fn first_job_only(shown: Size, count: Size) -> List<Piece> {
  List.filled_by(2 * shown, at => {
    if at % 2 == 0 {
      kept(at, at + 1)
    } else {
      omitted(at, if at == 2 * shown - 1 { count } else { at + 1 })
    }
  })
}

test "a required job is kept when the lines between are short, but not worth keeping" {
  var items = two_jobs(100_000, [20, 5])
  items[99_998].is_required = true
  expect trim(items, 50_000 * (30 + 12), _ => 12) == first_job_only(50_000, 100_000)
}

test "a job is kept as far as it fits with its markers, when the latest lines matter most" {
  var items = two_jobs(50_000, each<List<Size>>([30], [20, 5]))
  for at in 0..items.size by 2 { items[at].priority = at + 1 }
  expect trim(items, 10_000 * (30 + 12), _ => 12) == first_job_only(10_000, 50_000)
}

// Its first line is so long that it only pays to keep the second job after 5,000 lines. By then,
// the gaps that were refused have used up their allowance.
test "a long chain of short gaps is still filled once that makes the total smaller" {
  var items = two_jobs(20_000, [10])
  for at in 0..items.size by 2 { items[at].is_required = true }
  items[1].size = 10_000
  items[19_999].size = 1_000_000
  expect trim(items, 10_000 * 30 + 10_000 + 9_998 * 10 + 12, _ => 12)
    == [kept(0, 19_999), omitted(19_999, 20_000)]
}

type Ranking = latest_first | earliest_first | scattered | one_job | one_job_required

// Several jobs write to a log in any order. A line needs one of the last few from its own job, and
// in some logs its step's heading too.
fn random_log(edit rng: random.Rng, count: Size, ranking: Ranking, shortest: Size) -> List<Item> {
  var jobs = List.filled(rng.between(2, 8), List<Int>()), items = List<Item>()
  reach = rng.between(1, 3)
  has_headings = rng.below(2) == 0
  longest = shortest + rng.between(20, 80)
  for at in 0..count {
    job = rng.below(jobs.size)
    var item = Item { size: rng.between(shortest, longest) }
    if has_headings { item.companions.push(at - at % 1_000) }
    if rng.choice(jobs[job].last_items(reach)) is some(earlier) { item.companions.push(earlier) }
    match ranking {
      :latest_first => item.priority = at + 1
      :earliest_first => item.priority = count - at
      :scattered => item.priority = rng.between(1, 1_000)
      :one_job => if job == 0 { item.priority = at + 1 }
      :one_job_required => item.is_required = job == 0
    }

    jobs[job].push(at)
    items.push(item)
  }

  items
}

test "any long log of several jobs is trimmed in time, and not by giving up early" (seed: u64) {
  var rng = random.new(seed)
  marker = 15
  shortest = if rng.below(2) == 0 { 1 } else { marker + 1 }
  items = random_log(edit rng, 20_000, Ranking.all[rng.below(Ranking.all.size)], shortest)
  budget = items.sum(item => item.size) * rng.between(1, 9) / 10
  call = call_with(items, budget, _ => marker)
  expect_no_priority_left_out(call, call.pieces() catch Shortfall(_) { return })
}

// Large groups of companions, which thousands of items each need and few have room for.

// Each item outranks those before it, and needs some of the `reach` just before it. The exact
// answers below depend on this way of drawing them.
fn latest_first(count: Size, size: Size, companion_count: Size, reach: Int) -> List<Item> {
  var items = List<Item>(), x = 1
  for at in 0..count {
    var companions = List<Int>()
    for _ in 0..companion_count {
      x = x * 48_271 % 2_147_483_647
      companions.push(max(at - 1 - x % reach, 0))
    }

    items.push(Item { size, priority: at + 1, companions })
  }

  items
}

fn first_only(shown: Size, count: Size) -> List<Piece> { [kept(0, shown), omitted(shown, count)] }

test "tokens that each need an earlier one use the whole budget, however many there are" {
  count = each(1_100, 3_000, 50_000)
  expect trim(latest_first(count, 1, 1, 9), 1_000, _ => 20) == first_only(980, count)
}

test "short lines that each need an earlier one use the whole budget, even with a long marker" {
  expect trim(latest_first(50_000, 10, 1, 9), 20_000, _ => 120) == first_only(1_988, 50_000)
}

test "two hundred thousand targets that each need two earlier ones are trimmed in time" {
  set_time_limit(30s)
  pieces = trim(latest_first(200_000, 1, 2, 1_000), 160_000, _ => 1)
  expect pieces.sum(piece => if piece is :kept(span) { span.count() } else { 1 }) == 160_000
  expect pieces.any(piece => piece is :kept(span) and span.end > 170_000)
}

// In each of these, thousands of items need groups that are nearly as large as the budget.
test "long lists are trimmed in time however many companions their items need, and from how far" {
  set_time_limit(60s)
  (count, companion_count, reach, size, marker) = each(
    (200_000, 3, 1_000, 1, 1),
    (200_000, 2, 10_000, 1, 0),
    (100_000, 2, 1_000, 1, 20),
    (100_000, 2, 1_000, 10, 12),
  )

  call = call_with(latest_first(count, size, companion_count, reach), count * size / 2, _ => marker)
  pieces = call.pieces()
  expect_no_priority_left_out(call, pieces)

  // Giving up on the large groups would keep just the list's first half, or less.
  expect pieces.any(piece => piece is :kept(span) and span.end > count / 2)
}

// Cut items, which mustn't grow by one unit or one turn at a time.

test "fifty thousand lines, each with its own priority, grow in turn" {
  items =
    List.filled_by(50_000, at => Item { size: 100 * huge, least_size: huge, priority: 50_000 - at })
  expect trim(items, 4_000_062 * huge, _ => 12 * huge)
    == [kept(0, 40_000), cut_to(40_000, 50 * huge), omitted(40_001, 50_000)]
}

// The first line of every three is required. The second doesn't fit at its turn, but the third
// brings it in, and together they take 4 less than their marker. The first two have the same
// priority.
test "thousands of turns each free room for the same lines, and add one to them" {
  count = 48_000
  items = List.filled_by(count, at => Item {
    size: 100 * huge,
    least_size: 4 * huge,
    priority: if at % 3 == 2 { count - at } else { count },
    is_required: at % 3 == 0,
    companions: if at % 3 == 2 { [at - 1] } else { [] },
  })

  budget = count / 3 * 16 * huge
  sizes =
    trim(items, budget, _ => 12 * huge).map(piece => if piece is :cut(cut) { cut.size } else { 0 })
  expect sizes.size == count and sizes.sum() == budget
  for at, size in sizes {
    expect size == if at % 3 == 2 { 4 * huge } else { 6 * huge }
  }
}

test "fifty thousand lines stop at their ample sizes, and then take what's left in turn" {
  items = List.filled_by(50_000, at => Item {
    size: 100 * huge,
    least_size: huge,
    ample_size: 2 * huge,
    priority: 50_000 - at,
  })

  expect trim(items, (40_000 * 100 + 10_000 * 2) * huge, _ => huge)
    == [kept(0, 40_000)] + List.filled_by(10_000, i => cut_to(40_000 + i, 2 * huge))
}

// Items that each only make way for one or two more, which mustn't cost a pass over the list each.

const long_count = 120_000

// A list that repeats a pattern. The items that have a priority get a random one.
fn repeating(pattern: [Item]) -> List<Item> {
  var rng = random.new(1)
  List.filled_by(long_count, at => {
    item = pattern[at % pattern.size]
    Item { ..item, priority: if item.priority > 0 { rng.between(1, long_count) } else { 0 } }
  })
}

fn cuttable(least_size: Size) -> Item {
  Item { size: huge, least_size, ample_size: least_size, priority: 1 }
}

fn Call.expect_kept(self, kept_count: Size) {
  pieces = @pieces()
  expect pieces.sum(piece => if piece is :omitted(_) { 0 } else { piece.span().count() })
    == kept_count
  expect_no_priority_left_out(self, pieces)
  expect_no_context_left_out(self, pieces)
}

// Only an item at an end of the gap fits, until the last one frees 1.
test "a hundred and fifty thousand items are cut in time when markers grow with their counts" {
  set_time_limit(30s)
  items = List.filled_by(150_000, at => Item {
    size: 50,
    least_size: 1,
    priority: 1 + at * 7_919 % 1_009,
  })

  expect trim(items, 150_001, count => count + 1)
    == List.filled_by(150_000, at => cut_to(at, if at == 765 { 2 } else { 1 }))
}

test "only the ends of a gap fit, since a marker grows by an item's size for each" {
  set_time_limit(30s)
  (base, slope) = each((1, 1), (12, 3))
  call_with(repeating([cuttable(slope)]), base + slope * long_count, count => base + slope * count)
    .expect_kept(long_count)
}

test "only the ends of a gap fit, since there's no room for a second marker" {
  set_time_limit(30s)
  call_with(repeating([cuttable(1)]), 1_100_000, _ => 1_000_000).expect_kept(100_000)
}

test "a little room passes from one gap of two to the next" {
  set_time_limit(30s)
  var items = repeating([Item { size: 10, is_required: true }, cuttable(6), cuttable(6)])
  for at in 0..long_count { items[at].priority = 1 + at * 7_919 % 1_009 }
  call_with(items, long_count / 3 * 22 + 6, _ => 12).expect_kept(long_count)
}

test "each item's context frees the room for another item" {
  set_time_limit(30s)
  items = repeating([Item { size: huge }, cuttable(1), Item { size: 0 }])
  call_with(items, long_count + 2, count => count + 1).expect_kept(long_count / 3 * 2)
}

test "each side of the context takes the only room, and then frees it for another" {
  set_time_limit(30s)
  required = Item { size: 1, priority: 1, is_required: true }
  items = repeating([required, Item { size: 2 }, Item { size: 0 }, Item { size: huge }])
  call_with(items, long_count / 4 * 5 + 1, count => count + 1).expect_kept(long_count / 4 * 3)
}

// The chain is ruled out before the second item, as context, shrinks the one large marker.
test "a scattered chain that was ruled out gets in link by link" {
  set_time_limit(30s)
  required = Item { size: 1, is_required: true }
  var items =
    [required, Item { size: 0 }, Item { size: huge }] + repeating([required, cuttable(11)])
  links = List.filled_by(long_count / 2, link => 4 + 2 * (link * 7_919 % (long_count / 2)))
  for link, at in links {
    items[at].priority = link + 1
    items[at].companions = [links[max(link - 1, 0)]]
  }

  budget = 1 + 1_000_000 + long_count / 2 * 11
  call_with(items, budget, count => if count == 2 { 1_000_000 } else { 10 })
    .expect_kept(long_count + 2)
}
