// Compares the package with a slow, plain version of the README's "How it chooses". That recounts
// the total each time and remembers nothing, and it shares no code with the package.

import random
import trim { Item, Piece, Shortfall, trim }

// `markers` has a size for each count, from 0 to the list's length.
data Problem { items: List<Item>, markers: List<Size> }

// In these methods, `kept` is the kept positions, in the order that they were added.
fn Problem.size_of(self, kept: [Int]) -> Int {
  var total = 0, start = 0
  for end in kept.sorted() + [@items.size] {
    if end > start { total += @markers[end - start] }
    start = end + 1
  }

  total + kept.sum(at => @items[at].size)
}

fn Problem.with_companions(self, kept: [Int], wanted: [Int]) -> List<Int> {
  var more = copy kept, next = kept.size
  for at in wanted { _ = more.push_unique(at) }
  while next < more.size {
    for companion in @items[more[next]].companions { _ = more.push_unique(companion) }
    next += 1
  }

  more
}

// Returns the omitted positions on one side of an item, in the list's order.
fn Problem.gap_beside(self, kept: [Int], at: Int, step: Int) -> List<Int> {
  var gap = List<Int>(), next = at + step
  while 0 <= next < @items.size and not kept.has(next) {
    gap.push(next)
    next += step
  }

  gap.sorted()
}

// Adds the wanted items and their companions, and fills the short gaps beside all that's new. The
// README doesn't say which gap goes first, so this follows the package in that.
fn Problem.adding(self, kept: [Int], wanted: [Int]) -> List<Int> {
  var more = @with_companions(kept, wanted), next = kept.size
  while next < more.size {
    for step in [-1, 1] {
      gap = @gap_beside(more, more[next], step)
      if gap.is_empty() or gap.sum(at => @items[at].size) > @markers[gap.size] { continue }
      filled = @with_companions(more, gap)
      if @size_of(filled) <= @size_of(more) { more = filled }
    }

    next += 1
  }

  more
}

// Says whether the item is now kept.
fn Problem.offer(self, edit kept: List<Int>, at: Int, budget: Int) -> Bool {
  more = @adding(kept, [at])
  if @size_of(more) <= budget { kept = more }
  kept.has(at)
}

fn Problem.by_priority(self, is_wanted: fn(Item) -> Bool) -> List<Int> {
  List
    .filled_by(@items.size, at => Int(at))
    .filter(at => is_wanted(@items[at]))
    .sorted_by(at => (-@items[at].priority, at))
}

data Side { from: Int, step: Int, is_open: Bool = true }

fn Problem.add_context(self, edit kept: List<Int>, chosen: [Int], budget: Int) {
  var sides = List<Side>()
  for from in chosen { sides += [Side { from, step: -1 }, Side { from, step: 1 }] }
  if chosen.is_empty() {
    sides = [Side { from: -1, step: 1 }, Side { from: @items.size, step: -1 }]
  }

  for distance in 1..=@items.size {
    for edit side in sides {
      at = side.from + side.step * distance
      side.is_open = side.is_open
        and 0 <= at < @items.size
        and not chosen.has(at)
        and @offer(edit kept, at, budget)
    }
  }
}

fn Problem.plain_choice(self, budget: Int) -> List<Int> fails Shortfall {
  whole = @items.sum(item => item.size)
  if whole <= budget { return List.filled_by(@items.size, at => Int(at)) }

  required = @by_priority(item => item.is_required)
  var kept = @adding([], required.sorted())
  needed = min(@size_of(kept), whole)
  if needed > budget { fail Shortfall { needed, missing: needed - budget } }

  ranked = @by_priority(item => not item.is_required and item.priority > 0)
  for _ in ranked {
    before = copy kept
    for at in ranked { _ = @offer(edit kept, at, budget) }
    if kept == before { break }
  }

  chosen = required + ranked.filter(at => kept.has(at))
  @add_context(edit kept, chosen, budget)
  kept.sorted()
}

fn Problem.expect_same_choice(self, budget: Int) {
  expected = @plain_choice(budget) catch short {
    expect trim(@items, budget, count => @markers[count]) fails Shortfall {
      needed: short.needed,
      missing: short.missing,
    }

    return
  }

  expect kept_positions(trim(@items, budget, count => @markers[count])) == expected
}

fn kept_positions(pieces: [Piece]) -> List<Int> {
  var kept = List<Int>()
  for piece in pieces {
    if piece is :kept(span) {
      for at in span.start..span.end { kept.push(at) }
    }
  }

  kept
}

// Stet's own generated lists have few ordinary items, which leaves little to be context. Here each
// list has its own share of each kind of item, and the sizes are small so that ties are common.
fn random_problem(edit rng: random.Rng, count: Int) -> Problem {
  one_in = List.filled_by(3, _ => rng.between(2, 12))
  largest = rng.between(1, 6)
  items = List.filled_by(count, _ => Item {
    size: rng.between(0, largest),
    priority: if rng.below(one_in[0]) == 0 { rng.between(1, 3) } else { 0 },
    is_required: rng.below(2 * one_in[1]) == 0,
    companions: List.filled_by(
      if rng.below(one_in[2]) == 0 { rng.between(1, 2) } else { 0 },
      _ => rng.below(count),
    ),
  })

  smallest_marker = rng.between(0, 6)
  spread = rng.between(0, 3)
  Problem {
    items,
    markers: List.filled_by(count + 1, _ => smallest_marker + rng.between(0, spread)),
  }
}

test "short lists are trimmed as the plain version does, at every budget" (seed: u64) {
  var rng = random.new(seed)
  for count in 0..=20 {
    problem = random_problem(edit rng, count)
    for budget in -1..=problem.items.sum(item => item.size) { problem.expect_same_choice(budget) }
  }
}

// These are long enough for gaps to cross the blocks of a PositionSet.
test "long lists are trimmed as the plain version does" (seed: u64) {
  var rng = random.new(seed)
  count = rng.between(60, 200)
  problem = random_problem(edit rng, count)
  problem.expect_same_choice(rng.between(0, problem.items.sum(item => item.size)))
}

// This doesn't go by the plain version, so it would also catch a mistake that the two share.
test "with one marker size and no companions, context has no holes and leaves no room" (seed: u64) {
  var rng = random.new(seed)
  items = random_problem(edit rng, 20).items.map(item => Item { ..item, companions: [] })
  marker = rng.between(0, 6)
  problem = Problem { items, markers: List.filled(21, marker) }
  for budget in 0..items.sum(item => item.size) {
    pieces = trim(items, budget, _ => marker) catch Shortfall(_) { continue }
    kept = kept_positions(pieces)
    has_chosen = kept.any(at => is_chosen(items[at]))
    for piece in pieces {
      :kept(span) = piece else continue
      if has_chosen {
        expect items[span.start..span.end].any(item => is_chosen(item))
      } else {
        expect span.start == 0 or span.end == items.size
      }

      for beside in [span.start - 1, span.end] {
        if 0 <= beside < items.size { expect problem.size_of(kept + [beside]) > budget }
      }
    }
  }
}

fn is_chosen(item: Item) -> Bool { item.is_required or item.priority > 0 }
