// Decides which items to keep, by the six steps of README.md's "How it chooses".
//
// The steps are in this file, and plan/ has the context and the keeping of one item. What only
// happens on long lists is in shortcuts/, where allowance.stet says what turns each shortcut on.

part plan/context, plan/keeping, proofs/plan
part shortcuts/costly_gaps, shortcuts/large_groups, shortcuts/nearby_first, shortcuts/refused_items

import ./companions { Finder, Group, Limit, is_named_earlier, longest_chain }
import ./growth { Growth, grow_all, stays_ample }
import ./oversize { Oversized }
import ./proofs/leftover { could_add, is_full, lacks_only_itself, past_ample, past_ample_was_grown }
import ./proofs/required { just_what_must_stay, required_size, staying }
import ./proofs/sizes { ample_size_of, least_size_of }
import ./ranking { by_importance, has_every_priority, is_wanted, positions_where, rank }
import ./selection {
  Selection, marker_change, total_follows_from_history, total_follows_sizes, total_is_result_size,
}
import ./shortcuts/allowance { Allowance, Allowances, small_group }
import ./shortcuts/nearby { Nearby }
import ./sizing { Sizing }
import ./trim { Item, Span, companions_exist }

pub type Plan {
  pub readonly items: [Item],
  finder: Finder,
  oversized: Oversized,
  pub readonly selection: Selection,
  // The items that are kept for their own sake, and have had context.
  is_chosen: List<Bool>,
  // The rest is for the shortcuts.
  allowances: Allowances,
  restart: Restart = :unplanned,
}
  claim @selection.sizes == @items.map(item => item.size) and @finder.is_found.size == @items.size
  claim @oversized.is_known.size == @items.size and @is_chosen.size == @items.size
  claim companions_exist(@items)
  claim has_companions(@items, @selection.history)
  claim every at, item in @items { @selection.allowed[at] >= least_size_of(item) }

pub fn Plan.new(items: [Item], take marker_sizes: List<Size>) -> Plan {
  proved require companions_exist(items)
  require marker_sizes.size == items.size + 1 and marker_sizes[0] == 0
  claim result.items == items and result.selection.marker_sizes == old marker_sizes
  claim result.selection.history.is_empty()

  selection = Selection(items.map(item => item.size), marker_sizes)
  Plan {
    items,
    finder: Finder(items.size),
    oversized: Oversized(items.size),
    selection,
    is_chosen: List.filled(items.size, false),
    allowances: Allowances(items.size),
  }
}

// Step 1 keeps the required items and their companions at their least sizes, whatever they cost.
pub fn Plan.keep_required(edit self) {
  proved require @selection.history.is_empty()
  claim @extends(old self)
  claim @selection.total <= required_size(@items, @selection.marker_sizes)
  claim every at, item in @items {
    if item.is_required { @selection.history.has(at) }
  }

  _ = @keep_group(positions_where(@items, item => item.is_required), :least, limit: none)
  proof just_what_must_stay(@items, @selection.history)
  proof total_is_result_size(@selection, staying(@items), @items.map(item => least_size_of(item)))
  @fill_short_gaps(since: 0)
}

// Steps 2 to 6 spend what the required items have left of the budget.
pub fn Plan.spend(edit self, budget: Int) {
  proved require @selection.total <= budget
  proved require every at, item in @items {
    if @selection.is_cut(at) { @selection.allowed[at] <= ample_size_of(item) }
  }

  claim @is_full(budget - @selection.total + past_ample(@items, @selection.allowed, @items.size))
  claim @outgrows(old self) and @selection.total <= budget
  claim @selection.total == budget or every at in 0..@items.size { not @selection.is_cut(at) }
  claim stays_ample(@items, @selection, old @selection)
    or every at, item in @items { @selection.allowed[at] >= ample_size_of(item) }

  ranked = by_importance(@items)
  @take_turns(ranked, budget)         // Step 2.
  @add_all_that_fits(ranked, budget)  // Steps 3 to 5.
  spec ample = @selection

  // Step 6. Everything else has had its turn, and nothing stays cut while room is left.
  grow_all(@items, edit @selection, :whole, budget)
  proof total_follows_sizes(ample, @selection)
  proof past_ample_was_grown(@items, ample.allowed, @selection.allowed, @items.size)
}

// Step 2 tries each of the ranked items once. After each priority, the cut items of that one or
// higher grow.
fn Plan.take_turns(edit self, ranked: [Int], budget: Int) {
  proved require @selection.total <= budget and every at in ranked { 0 <= at < @items.size }
  claim @outgrows(old self) and @selection.total <= budget
  claim stays_ample(@items, @selection, old @selection)

  var growth = Growth()
  for i, at in ranked {
    invariant @extends(old self) and growth.is_for(@items, @selection)

    if @items[at].is_required { continue }
    growth.start_turn(@items, @selection, @items[at].priority, budget)
    unreserved = Int(budget - growth.reserved)
    @restart_large_groups_if_due(ranked[i..], unreserved)
    _ = @try_to_keep(at, :priority, unreserved)
  }

  growth.start_turn(@items, @selection, 0, budget)
  growth.finish(@items, edit @selection)
}

// Step 5 repeats steps 3 and 4 until they add no item, since context can free room by shrinking a
// marker. No item takes room from them by growing past its ample size.
fn Plan.add_all_that_fits(edit self, ranked: [Int], budget: Int) {
  proved require @selection.total <= budget and has_every_priority(@items, ranked)
  claim @outgrows(old self) and @selection.total <= budget
  claim stays_ample(@items, @selection, old @selection)
  claim @selection.total == budget
    or every at, item in @items { @selection.allowed[at] >= ample_size_of(item) }
  claim @is_full(budget - @selection.total)

  var from_ends = false
  loop {
    decreases @items.size - @selection.history.size

    @retry_and_grow(ranked, budget)  // Step 3.
    spec grown = @selection

    // With no item to widen around, the list's two ends are more use to a reader than a lone
    // marker.
    kept_count = @selection.history.size
    if kept_count == 0 { from_ends = true }
    @widen_context(ranked, from_ends, budget)  // Step 4.
    if @selection.history.size == kept_count {
      proof total_follows_from_history(@selection, grown)
      break
    }

    if @puts_nearby_first() { @repeat_nearby(since: kept_count, budget) }
  }
}

// Step 3 keeps the items that were passed over if they now fit, and then grows all the cut items.
fn Plan.retry_and_grow(edit self, ranked: [Int], budget: Int) {
  proved require @selection.total <= budget and has_every_priority(@items, ranked)
  claim @outgrows(old self) and @selection.total <= budget
  claim stays_ample(@items, @selection, old @selection)
  claim @selection.total == budget
    or every at, item in @items { @selection.allowed[at] >= ample_size_of(item) }
  claim @is_full(budget - @selection.total)

  @retry_passed_over(ranked, budget)
  spec retried = @selection
  grow_all(@items, edit @selection, :ample, budget)
  proof total_follows_sizes(retried, @selection)
}

// Keeping an item can shrink a marker, so one that was passed over may fit on a later pass.
fn Plan.retry_passed_over(edit self, ranked: [Int], budget: Int) {
  proved require @selection.total <= budget and every at in ranked { 0 <= at < @items.size }
  claim @outgrows(old self) and @selection.total <= budget
  claim stays_ample(@items, @selection, old @selection)
  claim every at in ranked { not @could_add(at, budget - @selection.total) }

  loop {
    decreases @items.size - @selection.history.size

    kept_count = @selection.history.size
    @try_each(ranked, budget)
    @count_pass()
    if @selection.history.size == kept_count { break }
    if @puts_nearby_first() { @retry_nearby(since: kept_count, budget) }
  }
}
