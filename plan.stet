// Decides which items to keep.

import ./allowance { Allowance, small_group }
import ./companions { Finder, Limit, is_named_earlier, longest_chain }
import ./growth { Growth, grow_all, stays_ample }
import ./leftover { could_add, is_full, lacks_only_itself, past_ample, past_ample_was_grown }
import ./nearby { Nearby }
import ./oversize { Oversized }
import ./required { just_what_must_stay, required_size, smallest, staying }
import ./selection {
  Selection, marker_change, total_follows_from_history, total_follows_sizes, total_is_size_of,
}
import ./sizing { Sizing }
import ./trim { Item, Span, companions_exist, enough }

pub type Plan {
  pub readonly items: [Item],
  finder: Finder,
  oversized: Oversized,
  pub readonly selection: Selection,
  // The items that are kept for their own sake, and have had context.
  is_chosen: List<Bool>,
  // For items that turn out not to fit, and for gaps that turn out not to be worth filling.
  item_allowance: Allowance = Allowance(),
  gap_allowance: Allowance = Allowance(),
  // For all the work on large groups that don't fit, which ruling items out may not save. The
  // context has its own, so that it can still use the room if no item with a priority fits.
  search_allowance: Allowance,
  context_allowance: Allowance,
  // For passes over all the items that were passed over.
  pass_allowance: Allowance,
}
  claim @selection.sizes == @items.map(item => item.size) and @finder.is_found.size == @items.size
  claim @oversized.is_known.size == @items.size and @is_chosen.size == @items.size
  claim companions_exist(@items)
  claim has_companions(@items, @selection.history)
  claim every at, item in @items { @selection.allowed[at] >= smallest(item) }

// One side of an item's context. It grows by taking the item at `next`, and then moves by `step`.
type Edge { next: Int, step: Int } where step == 1 or step == -1

pub fn Plan.new(items: [Item], take marker_sizes: List<Size>) -> Plan {
  proved require companions_exist(items)
  require marker_sizes.size == items.size + 1 and marker_sizes[0] == 0
  claim result.items == items and result.selection.marker_sizes == old marker_sizes
  claim result.selection.history.is_empty()

  selection = Selection(items.map(item => item.size), marker_sizes)
  Plan {
    items,
    finder: Finder(items.size),
    oversized: Oversized(items.size),
    selection,
    is_chosen: List.filled(items.size, false),
    search_allowance: Allowance.for_list(items.size),
    context_allowance: Allowance.for_list(items.size),
    pass_allowance: Allowance.for_list(items.size),
  }
}

// Keeps the required items and their companions at their least sizes, whatever they cost.
pub fn Plan.keep_required(edit self) {
  proved require @selection.history.is_empty()
  claim @extends(old self)
  claim @selection.total <= required_size(@items, @selection.marker_sizes)
  claim every at, item in @items {
    if item.is_required { @selection.history.has(at) }
  }

  _ = @keep_group(positions_where(@items, item => item.is_required), :least, limit: none)
  proof just_what_must_stay(@items, @selection.history)
  proof total_is_size_of(@selection, staying(@items), @items.map(item => smallest(item)))
  @fill_short_gaps(since: 0)
}

// Spends what the required items have left of the budget.
pub fn Plan.spend(edit self, budget: Int) {
  proved require @selection.total <= budget
  proved require every at, item in @items {
    if @selection.is_cut(at) { @selection.allowed[at] <= enough(item) }
  }

  claim @is_full(budget - @selection.total + past_ample(@items, @selection.allowed, @items.size))
  claim @outgrows(old self) and @selection.total <= budget
  claim @selection.total == budget or every at in 0..@items.size { not @selection.is_cut(at) }
  claim stays_ample(@items, @selection, old @selection)
    or every at, item in @items { @selection.allowed[at] >= enough(item) }

  @add_all_that_fits(budget)
  spec ample = @selection

  // Everything else has had its turn, and nothing stays cut while room is left.
  grow_all(@items, edit @selection, :whole, budget)
  proof total_follows_sizes(ample, @selection)
  proof past_ample_was_grown(@items, ample.allowed, @selection.allowed, @items.size)
}

// Adds the items that have a priority, and then the context. No item takes room from them by
// growing past its ample size.
fn Plan.add_all_that_fits(edit self, budget: Int) {
  proved require @selection.total <= budget
  claim @outgrows(old self) and @selection.total <= budget
  claim stays_ample(@items, @selection, old @selection)
  claim @selection.total == budget
    or every at, item in @items { @selection.allowed[at] >= enough(item) }
  claim @is_full(budget - @selection.total)

  ranked = by_importance(@items)
  @take_turns(ranked, budget)

  // Context can free room, by shrinking a marker, so all that was refused then gets another turn.
  var from_ends = false
  loop {
    decreases @items.size - @selection.history.size

    spec count_before = @selection.history.size
    @retry_passed_over(ranked, budget)
    spec retried = @selection
    grow_all(@items, edit @selection, :ample, budget)
    spec grown = @selection
    proof total_follows_sizes(retried, grown)
    prove retried.allowed.sum() <= grown.allowed.sum()
    prove @is_full(budget - @selection.total)

    // With no item to widen around, the list's two ends are more use to a reader than a lone
    // marker.
    kept_count = @selection.history.size
    if kept_count == 0 { from_ends = true }
    @widen_context(ranked.filter(at => @selection.has(at)), from_ends, budget)
    if @selection.history.size == kept_count {
      proof total_follows_from_history(@selection, grown)
      break
    }

    if @pass_allowance.is_used_up() { @follow_up(since: kept_count, with_context: true, budget) }
    prove count_before < @selection.history.size <= @items.size
  }
}

// Tries each of the ranked items once. After each priority, the cut items of that one or higher
// grow.
fn Plan.take_turns(edit self, ranked: [Int], budget: Int) {
  proved require @selection.total <= budget and every at in ranked { 0 <= at < @items.size }
  claim @outgrows(old self) and @selection.total <= budget
  claim stays_ample(@items, @selection, old @selection)

  var growth = Growth(), resume_at: Int? = none
  for i, at in ranked {
    invariant @extends(old self) and growth.is_for(@items, @selection)

    if @items[at].is_required { continue }
    growth.start_turn(@items, @selection, @items[at].priority, budget)
    unreserved = Int(budget - growth.reserved)

    // The first time that large groups are given up on, they start again at one that fits.
    if @search_allowance.is_used_up() and resume_at is none {
      resume_at = i + @find_large_fit(ranked[i..], unreserved)
    }

    if resume_at == i { @search_allowance = Allowance.for_list(@items.size) }
    _ = @try_to_keep(at, :least, unreserved)
  }

  growth.start_turn(@items, @selection, 0, budget)
  growth.finish(@items, edit @selection)
}

// Returns the index of an early item that needs a large group and would fit, or `ranked.size` if it
// finds none. It only tries a few, supposing that those after one that fits will fit too.
fn Plan.find_large_fit(edit self, ranked: [Int], budget: Int) -> Size {
  proved require every at in ranked { 0 <= at < @items.size }
  claim @extends(old self) and @selection.total == old @selection.total

  var large = List<Size>()
  for i, at in ranked {
    if not @oversized.is_known[at] and @needs_large_group(at) { large.push(i) }
  }

  // The steps double until one fits, and then halve.
  var low = 0, high = large.size
  while low < high {
    middle = min(2 * low, (low + high) / 2)
    if @would_fit(ranked[large[middle]], :least, budget) { high = middle } else { low = middle + 1 }
  }

  proof total_follows_from_history(@selection, old @selection)
  large.get(low) else ranked.size
}

// Keeping an item can shrink a marker, so one that was passed over may fit on a later pass.
fn Plan.retry_passed_over(edit self, ranked: [Int], budget: Int) {
  proved require @selection.total <= budget and every at in ranked { 0 <= at < @items.size }
  claim @outgrows(old self) and @selection.total <= budget
  claim stays_ample(@items, @selection, old @selection)
  claim every at in ranked { not @could_add(at, budget - @selection.total) }

  loop {
    decreases @items.size - @selection.history.size

    kept_count = @selection.history.size
    for i, at in ranked {
      invariant @selection.history.size >= kept_count
      invariant if @selection.history.size == kept_count {
        every tried in ranked[..i] { not @could_add(tried, budget - @selection.total) }
      }

      _ = @try_to_keep(at, :least, budget)
    }

    @pass_allowance.spend(@items.size)
    if @selection.history.size == kept_count { break }
    if @pass_allowance.is_used_up() { @follow_up(since: kept_count, with_context: false, budget) }
  }
}

// Gives more turns to just the items near those that were kept after the first `since`, and so on
// from those that it adds. When each item only makes way for the next, that saves a pass for each.
// It looks twice as far whenever it adds nothing, until a whole pass would be about as quick.
fn Plan.follow_up(edit self, since: Size, with_context: Bool, budget: Int) {
  proved require @selection.total <= budget and since < @selection.history.size
  claim @outgrows(old self) and @selection.total <= budget
  claim stays_ample(@items, @selection, old @selection)

  nearby = Nearby(@items)
  var growth = Growth(), recent = since, reach = 1
  while reach <= @items.size / 8 / (@selection.history.size - recent) {
    invariant @extends(old self) and growth.is_for(@items, @selection)
    invariant 0 <= recent < @selection.history.size and reach >= 1
    decreases (@items.size - @selection.history.size, @items.size - reach)

    kept_count = @selection.history.size
    ranked = nearby.around(@selection.history[recent..], reach)
      .filter(at => is_wanted(@items[at]))
      .sorted_by(at => rank(@items[at]))

    for at in ranked {
      invariant @selection.history.size >= kept_count

      _ = @try_to_keep(at, :least, Int(budget - growth.reserved))
    }

    if with_context and @selection.history.size == kept_count {
      growth.reserve(@items, @selection, above: -1, budget)
      chosen = ranked.filter(at => @selection.has(at))
      @widen_context(chosen, from_ends: false, Int(budget - growth.reserved))
    }

    if @selection.history.size > kept_count {
      recent = kept_count
      reach = 1
    } else {
      reach *= 2
    }
  }

  growth.finish(@items, edit @selection)
}

// Widens the context around the chosen items in rounds, by one item on each side per round. A side
// stops at the first item that doesn't fit, so that context has no holes.
fn Plan.widen_context(edit self, chosen: [Int], from_ends: Bool, budget: Int) {
  proved require every at in chosen { 0 <= at < @items.size }
  claim @extends(old self)
  claim if old @selection.total <= budget { @selection.total <= budget }

  // A side also stops at another chosen item, whose own context goes on from there.
  for at in chosen { @is_chosen[at] = true }
  var edges = first_edges(chosen, from_ends, @items.size)
  spec var rounds = 0
  while not edges.is_empty() {
    invariant every edge in edges { 0 <= steps_left(edge, @items.size) <= @items.size - rounds }
    decreases @items.size + 1 - rounds

    prove 0 <= steps_left(edges[0], @items.size) <= @items.size - rounds
    var growing = List<Edge>()
    for edge in edges {
      at = edge.next
      if 0 <= at < @items.size and not @is_chosen[at] and @try_to_keep(at, :whole, budget) {
        growing.push(Edge { ..edge, next: at + edge.step })
      }
    }

    edges = growing
    spec rounds += 1
  }

  @oversized.forget_whole()
}

// How many items a side could take before it reaches an end of the list.
spec fn steps_left(edge: Edge, count: Int) -> Int {
  if edge.step == 1 { count - edge.next } else { edge.next + 1 }
}

fn first_edges(chosen: [Int], from_ends: Bool, count: Size) -> List<Edge> {
  proved require every at in chosen { 0 <= at < count }
  claim every edge in result { 0 <= steps_left(edge, count) <= count }

  var edges =
    chosen.flat_map(at => [Edge { next: at - 1, step: -1 }, Edge { next: at + 1, step: 1 }])
  if from_ends {
    edges += [Edge { next: 0, step: 1 }, Edge { next: count - 1, step: -1 }]
  }

  edges
}

// Keeps an item and its companions if the total then fits, and says whether the item is kept.
fn Plan.try_to_keep(edit self, at: Size, sizing: Sizing, budget: Int) -> Bool {
  require at < @items.size
  claim @extends(old self)
  claim if old @selection.total <= budget { @selection.total <= budget }
  claim if @selection.history.size == old @selection.history.size {
    @selection.history == old @selection.history
      and @selection.total == old @selection.total
      and if sizing is :least { not @could_add(at, budget - @selection.total) }
  }

  if @selection.has(at) { return true }
  if not @is_worth_trying(at, sizing, budget) { return false }

  kept_count = @selection.history.size
  @keep_and_fill(at, sizing)
  if @selection.total <= budget { return true }

  wasted = @selection.history.size - kept_count
  @selection.undo_to(kept_count)
  if wasted > small_group {
    @item_allowance.spend(wasted)
    @searches(sizing).spend(wasted)
    if @item_allowance.is_used_up() { @rule_out(at, sizing, budget) }
  }

  proof total_follows_from_history(@selection, old @selection)
  false
}

// Returns false if an omitted item is too large, or if it would take too long to find out. No
// shortcut refuses an item that has its companions in, and room for itself.
fn Plan.is_worth_trying(edit self, at: Size, sizing: Sizing, budget: Int) -> Bool {
  proved require at < @items.size and not @selection.history.has(at)
  claim @extends(old self) and identical(@selection, old @selection)
  claim if sizing is :least and @could_add(at, budget - @selection.total) { result }

  item = @items[at]
  if item.companions.all(companion => companion == at or @selection.has(companion)) {
    (change, has_short_side) = @selection.best_change_around(at)
    if @selection.total + sizing.size_of(item) + change <= budget { return true }

    // It could still fit if a short gap's companions free room somewhere else.
    if not has_short_side or @item_allowance.is_used_up() { return false }
  }

  if @oversized.is_known[at] { return false }
  if @searches(sizing).is_used_up() and @needs_large_group(at) { return false }
  if not @oversized.has(@items, @selection, at, sizing, budget) { return true }
  if @oversized.last_count > small_group { @searches(sizing).spend(@oversized.last_count) }
  false
}

fn Plan.searches(self, sizing: Sizing) -> edit Allowance {
  if sizing is :whole { @context_allowance } else { @search_allowance }
}

// Whether an item needs more than a few companions that aren't in yet, counting theirs.
fn Plan.needs_large_group(edit self, at: Size) -> Bool {
  require at < @items.size
  claim @extends(old self) and identical(@selection, old @selection)

  limit = Limit { size: i128.max_value(), count: 1 + small_group }
  @finder.group(@items, @selection, [at], limit) is none
}

// Gives up on an item that didn't fit, and so on all that need it, until their companions are in.
// It does the same for the items that are 1, 2, 4 and more links down its chain until one fits, so
// that a few tries settle a chain.
fn Plan.rule_out(edit self, at: Size, sizing: Sizing, budget: Int) {
  require at < @items.size
  claim @extends(old self) and @selection.history == old @selection.history

  @oversized.add(at, sizing)
  group = @finder.group(@items, @selection, [at], limit: none) else panic("there's no limit")
  chain = longest_chain(@items, group)
  var links = 1
  while links < chain.size and not @would_fit(chain[links], sizing, budget) {
    @oversized.add(chain[links], sizing)
    links *= 2
  }
}

fn Plan.would_fit(edit self, at: Size, sizing: Sizing, budget: Int) -> Bool {
  require at < @items.size
  claim @extends(old self) and @selection.history == old @selection.history

  kept_count = @selection.history.size
  @keep_and_fill(at, sizing)
  fits = @selection.total <= budget
  @searches(sizing).spend(@selection.history.size - kept_count)
  @selection.undo_to(kept_count)
  fits
}

// Keeps an item and its companions, whatever they cost. It fills the gaps beside them at once,
// since an item may only fit when a marker beside it is gone.
fn Plan.keep_and_fill(edit self, at: Size, sizing: Sizing) {
  require at < @items.size
  claim @extends(old self) and @selection.history.has(at)
  claim if (old self).only_lacks(at) { @selection.total <= (old self).total_with(at, sizing) }

  kept_count = @selection.history.size
  _ = @keep_group([at], sizing, limit: none)
  @fill_short_gaps(since: kept_count)
}

// Tries to fill the gaps on both sides of each item that was kept after the first `since`.
fn Plan.fill_short_gaps(edit self, since: Size) {
  claim @extends(old self) and @selection.total <= old @selection.total

  var next = since
  while next < @selection.history.size {
    decreases @items.size - next

    at = @selection.history[next]
    if @selection.gap_up_to(at) is some(gap) { @fill_if_no_larger(gap) }
    if @selection.gap_after(at) is some(gap) { @fill_if_no_larger(gap) }
    next += 1
  }
}

// Keeps a gap's items and their companions in place of its marker, unless the total would grow.
// While the allowance is used up, it also leaves a gap that needs more than a few companions.
fn Plan.fill_if_no_larger(edit self, gap: Span) {
  require gap.end <= @items.size
  claim @extends(old self) and @selection.total <= old @selection.total

  if @selection.marker_saves_room(gap) { return }

  kept_count = @selection.history.size
  total = @selection.total
  positions = List.filled_by(gap.count(), offset => gap.start + offset)
  limit = Limit {
    size: total - @selection.item_total,
    count: if @gap_allowance.is_used_up() { gap.count() + small_group } else { @items.size },
  }

  is_filled = @keep_group(positions, :whole, limit) and @selection.total <= total
  if not is_filled {
    @selection.undo_to(kept_count)
    proof total_follows_from_history(@selection, old @selection)
    @gap_allowance.spend(@finder.last_count)
  }

  @gap_allowance.recover()
}

// Keeps the wanted items and their companions. If those that are new are over the limit, it keeps
// none of them and returns false.
fn Plan.keep_group(edit self, wanted: [Int], sizing: Sizing, limit: Limit?) -> Bool {
  proved require every at in wanted { 0 <= at < @items.size }
  claim @extends(old self)
  claim if limit is none {
    every at in wanted { @selection.history.has(at) }
  }

  claim result or @selection.total == old @selection.total
  claim if old @selection.history.is_empty() {
    every i, at in @selection.history {
      wanted.has(at) or is_named_earlier(@items, @selection.history, i)
    }
  }

  claim every at in @selection.history {
    old @selection.history.has(at) or @selection.allowed[at] == sizing.size_of(@items[at])
  }

  claim if result and wanted.size == 1 and (old self).only_lacks(wanted[0]) {
    @selection.total == (old self).total_with(wanted[0], sizing)
  }

  spec is_alone = wanted.size == 1 and @only_lacks(wanted[0])
  group = @finder.group(@items, @selection, wanted, limit) else return false
  prove if is_alone { group.size >= 1 and group[0] == wanted[0] }
  prove if is_alone and group.size > 1 {
    wanted.has(group[1]) or is_named_earlier(@items, group, 1)
  }

  // A second item would be a companion of the first, and those are all in.
  prove if is_alone { group.size == 1 }
  for i, at in group {
    invariant @selection.history == old @selection.history + group[..i]
    invariant if is_alone {
      @selection.total
        == if i == 0 { old @selection.total } else { (old self).total_with(wanted[0], sizing) }
    }

    @selection.keep(at)
    size = sizing.size_of(@items[at])
    if size < @items[at].size { @selection.allow(at, size) }
  }

  true
}

// Returns the positions of the items that are wanted for their own sake: the required ones, and
// then those with a priority. Each of the two runs from the highest priority to the lowest.
fn by_importance(items: [Item]) -> List<Int> {
  claim every at in result { 0 <= at < items.size }
  claim every at, item in items { result.has(at) == (item.is_required or item.priority > 0) }
  claim every i in 0..result.size {
    every j in 0..i { goes_before(items, result[j], result[i]) }
  }

  positions_where(items, is_wanted).sorted_by(at => rank(items[at]))
}

fn is_wanted(item: Item) -> Bool { item.is_required or item.priority > 0 }

fn rank(item: Item) -> (Bool, Int) { (not item.is_required, -item.priority) }

fn positions_where(items: [Item], matches: fn(Item) -> Bool) -> List<Int> {
  claim every at in result { 0 <= at < items.size }
  claim every at, item in items { result.has(at) == matches(item) }
  claim every i in 0..result.size {
    every j in 0..i { result[j] < result[i] }
  }

  var positions = List<Int>()
  for at, item in items {
    if matches(item) { positions.push(at) }
  }

  positions
}

spec fn goes_before(items: [Item], a: Int, b: Int) -> Bool {
  require 0 <= a < items.size and 0 <= b < items.size

  if items[a].is_required != items[b].is_required { return items[a].is_required }
  if items[a].priority != items[b].priority { return items[a].priority > items[b].priority }
  a < b
}

spec fn Plan.only_lacks(self, at: Int) -> Bool { lacks_only_itself(@items, @selection.history, at) }

// What the total would be with just one more item.
spec fn Plan.total_with(self, at: Int, sizing: Sizing) -> Int {
  item = @items.get(at) else return @selection.total
  @selection.total
    + sizing.size_of(item)
    + marker_change(@selection.history, @selection.marker_sizes, at)
}

spec fn Plan.could_add(self, at: Int, room: Int) -> Bool {
  could_add(@items, @selection.history, @selection.marker_sizes, at, room)
}

pub spec fn Plan.is_full(self, room: Int) -> Bool {
  is_full(@items, @selection.history, @selection.marker_sizes, room)
}

// Whether this plan is for the same list as an earlier one, and has kept all that it had, at no
// less than the same sizes.
pub spec fn Plan.outgrows(self, earlier: Plan) -> Bool {
  @items == earlier.items
    and @selection.marker_sizes == earlier.selection.marker_sizes
    and earlier.selection.history.is_prefix_of(@selection.history)
    and every at in earlier.selection.history {
      @selection.allowed[at] >= earlier.selection.allowed[at]
    }
}

// The same, with nothing grown, and nothing new that's cut to more than its ample size.
pub spec fn Plan.extends(self, earlier: Plan) -> Bool {
  @outgrows(earlier)
    and stays_ample(@items, @selection, earlier.selection)
    and every at in earlier.selection.history {
      @selection.allowed[at] == earlier.selection.allowed[at]
    }
}

pub spec fn has_companions(items: [Item], kept: [Size]) -> Bool {
  every at in kept {
    at < items.size
      and every companion in items[at].companions { companion >= 0 and kept.has(companion) }
  }
}
