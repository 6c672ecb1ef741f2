// These start with an allowance used up, so that the shortcuts are taken on short lists too.

import random
import ./tests/helpers/calls { Call, call_with }
import ./tests/helpers/generators { random_chains, random_freeing_call }
import ./tests/helpers/left_out { expect_no_context_left_out, expect_no_priority_left_out }
import ./trim { Piece }

fn plan_for(call: Call) -> Plan { Plan(call.items, call.marker_sizes) }

fn Plan.finish(take self, budget: Int) -> List<Piece> {
  @keep_required()
  @spend(budget)
  @selection.pieces()
}

// Keeping more then never makes the total smaller, so what needs an item that doesn't fit can't
// fit.
test "if no item is smaller than a marker, ruling items out changes nothing" (seed: u64) {
  var rng = random.new(seed)
  marker = rng.between(0, 6)
  reach = rng.between(2, 6)
  is_latest_first = rng.below(2) == 0
  var items = List.filled_by(200, at => Item {
    size: marker + rng.between(0, 6),
    priority: if is_latest_first { at } else { rng.below(4) },
    companions: List.filled_by(
      if rng.below(8) == 0 { 2 } else { 1 },
      _ => (at - rng.between(reach - 1, reach) + if rng.below(50) == 0 { 9 } else { 0 }).clamp(
        0,
        199,
      ),
    ),
  })

  can_cut = each(false, true)
  for edit item in items {
    if can_cut {
      item = Item { ..item, size: item.size + rng.between(0, 6), least_size: item.size }
    }
  }

  if can_cut and each(false, true) {
    for edit item in items { item.ample_size = item.least_size + rng.between(0, 3) }
  }

  budget = rng.between(marker, marker + items.sum(item => item.size))
  call = call_with(items, budget, _ => marker)
  var hurried = plan_for(call)
  hurried.allowances.refused_items = Allowance(0)
  expect hurried.finish(budget) == plan_for(call).finish(budget)
}

// Each gap has one item of size 0, which needs the one in the next gap.
test "with no allowance for gaps, one is filled if it needs 16 companions, but not if it needs 17" {
  companion_count = each(16, 17)
  count = 2 * (companion_count + 1)
  items = List.filled_by(count, at => {
    if at % 2 == 1 { return Item { size: 10, is_required: true } }
    Item { size: 0, companions: [(at + 2) % count] }
  })

  call = call_with(items, 0, _ => 3)
  var plan = plan_for(call)
  plan.allowances.costly_gaps = Allowance(-10_000)
  plan.keep_required()
  expect plan.selection.has(0) == (companion_count == 16)
}

// Items of size 10 that each need the one before, and then one that's too large to keep.
fn chain_of(count: Size) -> List<Item> {
  List.filled_by(count, at => Item { size: 10, companions: [max(at - 1, 0)] })
    + [Item { size: 9_999 }]
}

test "with no allowance for large groups, an item gets in if it needs 16 companions, but not 17" {
  companion_count = each(16, 17)
  call = call_with(chain_of(20), 500, _ => 3)
  var plan = plan_for(call)
  plan.allowances.large_groups = Allowance(0)
  expect plan.try_to_keep(companion_count, :priority, call.budget) == (companion_count == 16)

  // The context's allowance is its own.
  expect plan.try_to_keep(companion_count, :context, call.budget)
}

test "when the allowance for large groups runs out, they start again at the first that fits" {
  var items = chain_of(100)
  for at in 0..100 { items[at].priority = at + 1 }
  fitting = each(18..=100)
  call = call_with(items, 10 * fitting + 3, _ => 3)
  var plan = plan_for(call)
  plan.allowances.large_groups = Allowance(0)
  plan.take_turns(by_importance(items), call.budget)
  expect plan.selection.history.size == fitting and plan.selection.history[0] == fitting - 1
}

// As context, item 1 frees 10. Item 3 then takes 7, and item 4 would take 2.
test "with no allowance for passes, a late item still grows before it has context" {
  var items = List.filled(100, Item { size: 1_000 })
  items[0] = Item { size: 1, is_required: true }
  items[1].size = 0
  items[3] = Item { size: 100, least_size: 12, ample_size: each(13, 15), priority: 1 }
  items[4].size = 12
  call = call_with(items, 1 + 995, omitted => 10 * omitted + 5)
  var plan = plan_for(call)
  plan.allowances.nearby_first = Allowance(0)
  plan.keep_required()
  plan.spend(call.budget)
  expect plan.selection.allowed[3] == items[3].ample_size
  expect plan.selection.has(4) == (items[3].ample_size == 13)
}

test "whatever shortcuts are taken, nothing is left out that has its companions and would fit" (
  seed: u64,
) {
  var rng = random.new(seed)
  for count in 20..=200 by 20 {
    call = if rng.below(3) == 0 {
      random_freeing_call(edit rng, count)
    } else {
      random_chains(edit rng, count)
    }

    var plan = plan_for(call)
    plan.allowances = Allowances {
      refused_items: Allowance(0),
      costly_gaps: Allowance(rng.between(-1_000, 1_000)),
      large_groups: Allowance(rng.between(-500, 500)),
      context_large_groups: Allowance(rng.between(-500, 500)),
      nearby_first: Allowance(rng.between(-500, 500)),
    }

    plan.keep_required()
    if plan.selection.total > call.budget { continue }
    plan.spend(call.budget)
    pieces = plan.selection.pieces()
    expect_no_priority_left_out(call, pieces)
    expect_no_context_left_out(call, pieces)
  }
}
