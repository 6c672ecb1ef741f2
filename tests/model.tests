// Compares the package with a slow, plain version of the README's "How it chooses". That recounts
// the total each time and remembers nothing, and it shares no code with the package.

import random
import trim { Item, Piece, Shortfall, trim }
import ./helpers/calls { Kept, kept_by }
import ./helpers/generators { random_freeing_call }

// `markers` has a size for each count, from 0 to the list's length.
data Problem { items: List<Item>, markers: List<Size> }

fn Problem.size_of(self, kept: Kept) -> Int {
  var total = 0, start = 0
  for end in kept.keys().sorted() + [@items.size] {
    if end > start { total += @markers[end - start] }
    start = end + 1
  }

  total + kept.values().sum()
}

fn Problem.with_companions(self, kept: Kept, wanted: [Int], may_cut: Bool) -> Kept {
  var more = copy kept, line = Deque<Int>()
  for at in wanted { line.push_back(at) }
  while line.pop_front() is some(at) {
    if more.has(at) { continue }
    item = @items[at]
    more[at] = if may_cut and item.least_size > 0 {
      min(item.least_size, item.size)
    } else {
      item.size
    }

    for companion in item.companions { line.push_back(companion) }
  }

  more
}

// Returns the omitted positions on one side of an item, in the list's order.
fn Problem.gap_beside(self, kept: Kept, at: Int, step: Int) -> List<Int> {
  var gap = List<Int>(), next = at + step
  while 0 <= next < @items.size and not kept.has(next) {
    gap.push(next)
    next += step
  }

  gap.sorted()
}

// Adds the wanted items and their companions, and fills the short gaps beside all that's new. The
// README doesn't say which gap goes first, so this follows the package in that.
fn Problem.adding(self, kept: Kept, wanted: [Int], may_cut: Bool) -> Kept {
  var more = @with_companions(kept, wanted, may_cut), next = kept.size
  while next < more.size {
    for step in [-1, 1] {
      gap = @gap_beside(more, more.keys()[next], step)
      if gap.is_empty() or gap.sum(at => @items[at].size) > @markers[gap.size] { continue }
      filled = @with_companions(more, gap, may_cut: false)
      if @size_of(filled) <= @size_of(more) { more = filled }
    }

    next += 1
  }

  more
}

// Says whether the item is now kept.
fn Problem.offer(self, edit kept: Kept, at: Int, budget: Int, may_cut: Bool) -> Bool {
  more = @adding(kept, [at], may_cut)
  if @size_of(more) <= budget { kept = more }
  kept.has(at)
}

// Hands out one unit at a time to the cut items of this priority or higher.
fn Problem.grow(self, edit kept: Kept, priority: Int, budget: Int, past_ample: Bool = false) {
  for _ in @size_of(kept)..budget {
    next = kept.keys()
        .filter(at => kept[at] < @items[at].size and @items[at].priority >= priority)
        .filter(at => past_ample or @items[at].ample_size == 0 or kept[at] < @items[at].ample_size)
        .min_by(at => (-@items[at].priority, kept[at], at))
      else return
    kept[next] += 1
  }
}

fn Problem.by_priority(self, is_wanted: fn(Item) -> Bool) -> List<Int> {
  List
    .filled_by(@items.size, at => Int(at))
    .filter(at => is_wanted(@items[at]))
    .sorted_by(at => (-@items[at].priority, at))
}

data Side { from: Int, step: Int, is_open: Bool = true }

fn Problem.add_context(self, edit kept: Kept, chosen: [Int], from_ends: Bool, budget: Int) {
  var sides = List<Side>()
  for from in chosen { sides += [Side { from, step: -1 }, Side { from, step: 1 }] }
  if from_ends {
    sides += [Side { from: -1, step: 1 }, Side { from: @items.size, step: -1 }]
  }

  for distance in 1..=@items.size {
    for edit side in sides {
      at = side.from + side.step * distance
      side.is_open = side.is_open
        and 0 <= at < @items.size
        and not chosen.has(at)
        and @offer(edit kept, at, budget, may_cut: false)
    }
  }
}

fn Problem.try_again(self, edit kept: Kept, ranked: [Int], budget: Int) {
  for _ in ranked {
    before = copy kept
    for at in ranked { _ = @offer(edit kept, at, budget, may_cut: true) }
    if kept == before { break }
  }
}

fn Problem.plain_choice(self, budget: Int) -> Kept fails Shortfall {
  whole = @items.sum(item => item.size)
  if whole <= budget {
    return Map.of_pairs(List.filled_by(@items.size, at => (Int(at), Int(@items[at].size))))
  }

  required = @by_priority(item => item.is_required)
  var kept = @adding(Map(), required.sorted(), may_cut: true)
  needed = min(@size_of(kept), whole)
  if needed > budget { fail Shortfall { needed, missing: needed - budget } }

  ranked = @by_priority(item => not item.is_required and item.priority > 0)
  for priority in reverse 1..=(@items.map(item => item.priority).max() else 0) {
    for at in ranked {
      if @items[at].priority == priority { _ = @offer(edit kept, at, budget, may_cut: true) }
    }

    @grow(edit kept, priority, budget)
  }

  @try_again(edit kept, ranked, budget)
  @grow(edit kept, 0, budget)
  from_ends = kept.is_empty()
  @add_context(edit kept, required + ranked.filter(at => kept.has(at)), from_ends, budget)
  loop {
    count = kept.size
    @try_again(edit kept, ranked, budget)
    @grow(edit kept, 0, budget)
    @add_context(edit kept, required + ranked.filter(at => kept.has(at)), from_ends, budget)
    if kept.size == count { break }
  }

  @grow(edit kept, 0, budget, past_ample: true)
  kept
}

fn Problem.expect_same_choice(self, budget: Int) {
  expected = @plain_choice(budget) catch short {
    expect trim(@items, budget, count => @markers[count]) fails Shortfall {
      needed: short.needed,
      missing: short.missing,
    }

    return
  }

  expect kept_by(@items, trim(@items, budget, count => @markers[count])) == expected
}

// Stet's own generated lists have few ordinary items, which leaves little to be context. Here each
// list has its own share of each kind of item, and the sizes are small so that ties are common.
fn random_problem(edit rng: random.Rng, count: Int) -> Problem {
  one_in = List.filled_by(3, _ => rng.between(2, 12))
  largest = rng.between(1, 6)
  items = List.filled_by(count, _ => Item {
    size: rng.between(0, largest),
    priority: if rng.below(one_in[0]) == 0 { rng.between(1, 3) } else { 0 },
    is_required: rng.below(2 * one_in[1]) == 0,
    companions: List.filled_by(
      if rng.below(one_in[2]) == 0 { rng.between(1, 2) } else { 0 },
      _ => rng.below(count),
    ),
  })

  smallest_marker = rng.between(0, 6)
  spread = rng.between(0, 3)
  Problem {
    items,
    markers: List.filled_by(count + 1, _ => smallest_marker + rng.between(0, spread)),
  }
}

// Makes the items longer, and gives most of them a least size, which is often below a marker's.
fn Problem.with_least_sizes(self, edit rng: random.Rng) -> Problem {
  longest = rng.between(0, 12)
  priorities = rng.between(0, 6)
  items = @items.map(item => Item {
    ..item,
    size: item.size + rng.between(0, longest),
    least_size: rng.between(0, 4),
    priority: if rng.below(2) == 0 { item.priority } else { rng.between(0, priorities) },
  })

  Problem { ..self, items }
}

// Some of these are 0, some are below the least size, and some aren't below the item's size.
fn Problem.with_ample_sizes(self, edit rng: random.Rng) -> Problem {
  largest = rng.between(1, 12)
  Problem {
    ..self,
    items: @items.map(item => Item { ..item, ample_size: rng.between(0, largest) }),
  }
}

test "short lists are trimmed as the plain version does, at every budget" (seed: u64) {
  var rng = random.new(seed)
  for count in 0..=20 {
    problem = random_problem(edit rng, count)
    for budget in -1..=problem.items.sum(item => item.size) { problem.expect_same_choice(budget) }
  }
}

// These are long enough for gaps to cross the blocks of a PositionSet.
test "long lists are trimmed as the plain version does" (seed: u64) {
  var rng = random.new(seed)
  count = rng.between(60, 200)
  problem = random_problem(edit rng, count)
  problem.expect_same_choice(rng.between(0, problem.items.sum(item => item.size)))
}

test "short lists are cut as the plain version does, at every budget" (seed: u64) {
  var rng = random.new(seed)
  for count in 0..=12 {
    problem = random_problem(edit rng, count).with_least_sizes(edit rng)
    for budget in -1..=problem.items.sum(item => item.size) { problem.expect_same_choice(budget) }
  }
}

test "long lists are cut as the plain version does" (seed: u64) {
  var rng = random.new(seed)
  count = rng.between(60, 200)
  problem = random_problem(edit rng, count).with_least_sizes(edit rng)
  problem.expect_same_choice(rng.between(0, problem.items.sum(item => item.size)))
}

test "short lists with ample sizes are cut as the plain version does, at every budget" (seed: u64) {
  var rng = random.new(seed)
  for count in 0..=12 {
    problem = random_problem(edit rng, count).with_least_sizes(edit rng).with_ample_sizes(edit rng)
    for budget in -1..=problem.items.sum(item => item.size) { problem.expect_same_choice(budget) }
  }
}

test "long lists with ample sizes are cut as the plain version does" (seed: u64) {
  var rng = random.new(seed)
  count = rng.between(60, 200)
  problem = random_problem(edit rng, count).with_least_sizes(edit rng).with_ample_sizes(edit rng)
  problem.expect_same_choice(rng.between(0, problem.items.sum(item => item.size)))
}

test "lists in which items often free room are trimmed as the plain version does" (seed: u64) {
  var rng = random.new(seed)
  for count in 1..=40 {
    call = random_freeing_call(edit rng, count)
    Problem { items: call.items, markers: call.marker_sizes }.expect_same_choice(call.budget)
  }
}

// The next two don't go by the plain version, so they would also catch a mistake that it shares.
test "what a required item has past its ample size never costs another item room" (seed: u64) {
  var rng = random.new(seed)
  problem = random_problem(edit rng, 20).with_least_sizes(edit rng).with_ample_sizes(edit rng)
  at = rng.below(20)
  ample_size = rng.between(1, 12)
  var just_ample = copy problem.items
  just_ample[at] = Item {
    ..just_ample[at],
    size: ample_size,
    least_size: rng.between(1, ample_size),
    ample_size,
    is_required: true,
  }

  var longer = copy just_ample
  longer[at].size += rng.between(1, 100)
  for budget in 0..just_ample.sum(item => item.size) {
    pieces = trim(just_ample, budget, count => problem.markers[count]) catch Shortfall(_) {
      continue
    }

    expected = kept_by(just_ample, pieces)
    kept = kept_by(longer, trim(longer, budget, count => problem.markers[count]))
    expect kept.keys() == expected.keys()
    for other, size in expected {
      item = longer[other]
      expect kept[other] >= if item.ample_size > 0 { min(size, item.ample_size) } else { size }
    }
  }
}

test "with one marker size and no companions, context has no holes and leaves no room" (seed: u64) {
  var rng = random.new(seed)
  items = random_problem(edit rng, 20).items.map(item => Item { ..item, companions: [] })
  marker = rng.between(0, 6)
  problem = Problem { items, markers: List.filled(21, marker) }
  for budget in 0..items.sum(item => item.size) {
    pieces = trim(items, budget, _ => marker) catch Shortfall(_) { continue }
    kept = kept_by(items, pieces)
    has_chosen = kept.keys().any(at => is_chosen(items[at]))
    for piece in pieces {
      :kept(span) = piece else continue
      if has_chosen {
        expect items[span.start..span.end].any(item => is_chosen(item))
      } else {
        expect span.start == 0 or span.end == items.size
      }

      for beside in [span.start - 1, span.end] {
        if 0 <= beside < items.size {
          expect problem.size_of(problem.with_companions(kept, [beside], may_cut: false)) > budget
        }
      }
    }
  }
}

fn is_chosen(item: Item) -> Bool { item.is_required or item.priority > 0 }
