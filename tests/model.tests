// Compares the package with a slow, plain version of the README's "How it chooses". That recounts
// the total each time and remembers nothing, and it shares no code with the package.
//
// It relies on a `Kept` having its positions in the order that they were added.

import random
import trim { Item, Shortfall }
import ./helpers/calls { Call, Kept, kept_by }
import ./helpers/generators { Cuts, random_call, random_freeing_call }

fn Call.with_companions(self, kept: Kept, wanted: [Int], may_cut: Bool) -> Kept {
  var more = copy kept, line = Deque<Int>()
  for at in wanted { line.push_back(at) }
  while line.pop_front() is some(at) {
    if more.has(at) { continue }
    item = @items[at]
    more[at] = if may_cut and item.least_size > 0 {
      min(item.least_size, item.size)
    } else {
      item.size
    }

    for companion in item.companions { line.push_back(companion) }
  }

  more
}

// Returns the omitted positions on one side of an item, in the list's order.
fn Call.gap_beside(self, kept: Kept, at: Int, step: Int) -> List<Int> {
  var gap = List<Int>(), next = at + step
  while 0 <= next < @items.size and not kept.has(next) {
    gap.push(next)
    next += step
  }

  gap.sorted()
}

// Adds the wanted items and their companions, and fills the short gaps beside all that's new. The
// README doesn't say which gap goes first, so this follows the package in that.
fn Call.adding(self, kept: Kept, wanted: [Int], may_cut: Bool) -> Kept {
  var more = @with_companions(kept, wanted, may_cut), next = kept.size
  while next < more.size {
    for step in [-1, 1] {
      gap = @gap_beside(more, more.keys()[next], step)
      if gap.is_empty() or gap.sum(at => @items[at].size) > @marker_sizes[gap.size] { continue }
      filled = @with_companions(more, gap, may_cut: false)
      if @total_for(filled) <= @total_for(more) { more = filled }
    }

    next += 1
  }

  more
}

// Says whether the item is now kept.
fn Call.offer(self, edit kept: Kept, at: Int, may_cut: Bool) -> Bool {
  more = @adding(kept, [at], may_cut)
  if @total_for(more) <= @budget { kept = more }
  kept.has(at)
}

// Hands out one unit at a time to the cut items of this priority or higher.
fn Call.grow(self, edit kept: Kept, priority: Int, past_ample: Bool = false) {
  for _ in @total_for(kept)..@budget {
    next = kept.keys()
        .filter(at => kept[at] < @items[at].size and @items[at].priority >= priority)
        .filter(at => past_ample or @items[at].ample_size == 0 or kept[at] < @items[at].ample_size)
        .min_by(at => (-@items[at].priority, kept[at], at))
      else return
    kept[next] += 1
  }
}

fn Call.by_priority(self, is_wanted: fn(Item) -> Bool) -> List<Int> {
  List
    .filled_by(@items.size, at => Int(at))
    .filter(at => is_wanted(@items[at]))
    .sorted_by(at => (-@items[at].priority, at))
}

data Side { from: Int, step: Int, is_open: Bool = true }

fn Call.add_context(self, edit kept: Kept, chosen: [Int], from_ends: Bool) {
  var sides = List<Side>()
  for from in chosen { sides += [Side { from, step: -1 }, Side { from, step: 1 }] }
  if from_ends {
    sides += [Side { from: -1, step: 1 }, Side { from: @items.size, step: -1 }]
  }

  for distance in 1..=@items.size {
    for edit side in sides {
      at = side.from + side.step * distance
      side.is_open = side.is_open
        and 0 <= at < @items.size
        and not chosen.has(at)
        and @offer(edit kept, at, may_cut: false)
    }
  }
}

fn Call.try_again(self, edit kept: Kept, ranked: [Int]) {
  for _ in ranked {
    before = copy kept
    for at in ranked { _ = @offer(edit kept, at, may_cut: true) }
    if kept == before { break }
  }
}

fn Call.plain_choice(self) -> Kept fails Shortfall {
  whole = @whole_size()
  if whole <= @budget {
    return Map.of_pairs(List.filled_by(@items.size, at => (Int(at), Int(@items[at].size))))
  }

  required = @by_priority(item => item.is_required)
  var kept = @adding(Map(), required.sorted(), may_cut: true)
  needed = min(@total_for(kept), whole)
  if needed > @budget { fail Shortfall { needed, missing: needed - @budget } }

  ranked = @by_priority(item => not item.is_required and item.priority > 0)
  for priority in reverse 1..=(@items.map(item => item.priority).max() else 0) {
    for at in ranked {
      if @items[at].priority == priority { _ = @offer(edit kept, at, may_cut: true) }
    }

    @grow(edit kept, priority)
  }

  var from_ends = false
  loop {
    count = kept.size
    @try_again(edit kept, ranked)
    @grow(edit kept, 0)
    if kept.is_empty() { from_ends = true }
    @add_context(edit kept, required + ranked.filter(at => kept.has(at)), from_ends)
    if kept.size == count { break }
  }

  @grow(edit kept, 0, past_ample: true)
  kept
}

fn Call.expect_same_choice(self) {
  expected = @plain_choice() catch short {
    expect @pieces() fails Shortfall { needed: short.needed, missing: short.missing }
    return
  }

  expect kept_by(@items, @pieces()) == expected
}

fn compare_short_lists(seed: u64, cuts: Cuts, longest: Size) {
  var rng = random.new(seed)
  for count in 0..=longest {
    var call = random_call(edit rng, count, cuts)
    for budget in -1..=call.whole_size() {
      call.budget = budget
      call.expect_same_choice()
    }
  }
}

// It's long enough for gaps to cross the blocks of a PositionSet.
fn compare_long_list(seed: u64, cuts: Cuts) {
  var rng = random.new(seed)
  count = rng.between(60, 200)
  random_call(edit rng, count, cuts).expect_same_choice()
}

// Stet gives each test about the same amount of work. Joining these with `each` would try a third
// as many long lists, and half as many short ones.

test "short lists are trimmed as the plain version does, at every budget" (seed: u64) {
  compare_short_lists(seed, :no_cuts, longest: 20)
}

test "short lists are cut as the plain version does, at every budget" (seed: u64) {
  compare_short_lists(seed, :least_sizes, longest: 12)
}

test "short lists with ample sizes are cut as the plain version does, at every budget" (seed: u64) {
  compare_short_lists(seed, :ample_sizes, longest: 12)
}

test "long lists are trimmed as the plain version does" (seed: u64) {
  compare_long_list(seed, :no_cuts)
}

test "long lists are cut as the plain version does" (seed: u64) {
  compare_long_list(seed, :least_sizes)
}

test "long lists with ample sizes are cut as the plain version does" (seed: u64) {
  compare_long_list(seed, :ample_sizes)
}

test "lists in which items often free room are trimmed as the plain version does" (seed: u64) {
  var rng = random.new(seed)
  for count in 1..=40 { random_freeing_call(edit rng, count).expect_same_choice() }
}
