// Decides when the items that are cut grow, and by how much in all.

part proofs/growth

import ./proofs/sizes { ample_size_of }
import ./selection { Selection }
import ./sharing { Share, share_out, total_of }
import ./sizing { Goal }
import ./trim { Item }

// Grows the cut items of every priority, until they have the sizes that `goal` gives them or the
// budget is used up.
pub fn grow_all(items: [Item], edit selection: Selection, goal: Goal, budget: Int) {
  proved require selection.sizes == items.map(item => item.size) and selection.total <= budget
  claim has_grown(selection, old selection) and selection.total <= budget
  claim if goal is :ample { stays_ample(items, selection, old selection) }
  claim if old selection.total == budget { selection.allowed == old selection.allowed }
  claim selection.total == budget
    or every at, item in items { selection.allowed[at] >= goal.size_of(item) }

  if not selection.was_ever_cut or selection.total == budget { return }

  var shares = List<Share>()
  for at in 0..items.size {
    invariant every share in shares {
      share.at < at and is_fresh(share, selection) and share.most == goal.size_of(items[share.at])
    }

    invariant are_in_order(shares)
    invariant every earlier in 0..at {
      if selection.allowed[earlier] < goal.size_of(items[earlier]) {
        any share in shares { share.at == earlier }
      }
    }

    if share_for(items, selection, at, goal) is some(share) { shares.push(share) }
  }

  spec before = shares
  share_out(edit shares, budget - selection.total)
  proof fresh_gain_nothing(before, selection)
  proof gain_follows_total(before, shares, selection)
  apply(edit selection, shares)
}

// Returns none unless the item is cut to less than the size that `goal` gives it.
fn share_for(items: [Item], selection: Selection, at: Size, goal: Goal) -> Share? {
  require at < items.size and at < selection.sizes.size

  if not selection.is_cut(at) { return none }
  allowed = selection.allowed[at]
  most = goal.size_of(items[at])
  if allowed < most { Share { at, priority: items[at].priority, allowed, most } } else { none }
}

fn apply(edit selection: Selection, shares: [Share]) {
  proved require every share in shares { is_valid(share, selection) }
  claim has_grown(selection, old selection)
  claim every at in 0..selection.sizes.size {
    selection.allowed[at] == (old selection).allowed[at]
      or any share in shares { share.at == at and share.allowed == selection.allowed[at] }
  }

  claim selection.total <= old selection.total + gain_of(shares, old selection)
  claim if are_in_order(shares) {
    selection.total == old selection.total + gain_of(shares, old selection)
      and every share in shares { selection.allowed[share.at] == share.allowed }
  }

  for i, share in shares {
    invariant if are_in_order(shares) {
      selection.total == old selection.total + gain_of(shares[..i], old selection)
        and (every j in 0..i { selection.allowed[shares[j].at] == shares[j].allowed })
        and every j in i..shares.size {
          selection.allowed[shares[j].at] == (old selection).allowed[shares[j].at]
        }
    }

    selection.allow(share.at, share.allowed)
  }
}

// Grows the cut items toward their ample sizes, between one priority's turn and the next.
//
// Thousands of turns can each free some room for the same thousands of items. So a turn only
// reserves the room, and it's all shared out after the last.
pub type Growth {
  // The priority whose turn it is. Only items with a higher one grow.
  turn: Int = Int.max_value(),
  // How many of the selection's items have been looked at.
  seen_count: Size = 0,
  // The cut items that can't grow yet, and those that can.
  waiting: Heap<Share> = Heap(),
  batches: List<Batch> = [Batch {}],
  // The room that belongs to the items in `batches`, and how much more would be ample for them all.
  pub readonly reserved: i128 = 0,
  lacking: i128 = 0,
}
  claim @batches.size > 0 and @reserved == room_of(@batches) and @reserved >= 0
  claim 0 <= @lacking <= (@seen_count - @waiting.size) * (1 << 56)

// Some cut items, and the room that was reserved from their arrival until the next batch's. Earlier
// batches have a share in that room too, but later ones don't.
type Batch { shares: List<Share> = [], room: i128 = 0 } where room >= 0

pub fn Growth.new() -> Growth { Growth {} }

// Reserves room for the cut items above this priority, unless it's already its turn.
pub fn Growth.start_turn(
  edit self,
  items: [Item],
  selection: Selection,
  priority: Size,
  budget: Int,
) {
  proved require selection.sizes == items.map(item => item.size) and @is_for(items, selection)
  proved require selection.total + @reserved <= budget
  claim @is_for(items, selection) and selection.total + @reserved <= budget

  if priority != @turn { @reserve(items, selection, above: priority, budget) }
}

// Reserves room for all the cut items, including those of priority 0.
pub fn Growth.reserve_for_all(edit self, items: [Item], selection: Selection, budget: Int) {
  proved require selection.sizes == items.map(item => item.size) and @is_for(items, selection)
  proved require selection.total + @reserved <= budget
  claim @is_for(items, selection) and selection.total + @reserved <= budget

  @reserve(items, selection, above: below_every_priority, budget)
}

const below_every_priority = -1

// Reserves room for the cut items with a priority above this one, which is no higher than before.
fn Growth.reserve(edit self, items: [Item], selection: Selection, above: Int, budget: Int) {
  proved require selection.sizes == items.map(item => item.size) and @is_for(items, selection)
  proved require selection.total + @reserved <= budget
  claim @is_for(items, selection) and selection.total + @reserved <= budget

  for i, at in selection.history[@seen_count..] {
    invariant @waiting.size <= old @waiting.size + i

    if share_for(items, selection, at, :ample) is some(share) { @waiting.push(share, is_higher) }
  }

  @seen_count = selection.history.size
  while @waiting.peek() is some(first) and first.priority > above {
    invariant @is_for(items, selection) and @batches.size > 0 and @reserved == room_of(@batches)
    decreases @waiting.size

    share = @waiting.pop(is_higher) else panic("it has a first item")

    // Only an item that came in after its turn could outrank an earlier one for room that's already
    // reserved.
    if share.priority > @turn { @batches.push(Batch {}) }
    @batches[@batches.size - 1].shares.push(share)
    @lacking += share.most - share.allowed
  }

  room = min(@lacking, budget - selection.total - @reserved)
  @batches[@batches.size - 1].room += room
  @reserved += room
  @lacking -= room
  @turn = above
}

fn is_higher(a: Share, b: Share) -> Bool { a.priority > b.priority }

// Shares out the room that's reserved. Going through the batches in order would visit the early
// items again for each one. So each is shared out alone, and then they're joined as in a merge
// sort.
pub fn Growth.finish(self, items: [Item], edit selection: Selection) {
  proved require selection.sizes == items.map(item => item.size) and @is_for(items, selection)
  claim has_grown(selection, old selection) and selection.total <= old selection.total + @reserved
  claim stays_ample(items, selection, old selection)

  var batches = List<Batch>()
  for i, batch in @batches {
    invariant batches.size == i and room_of(batches) == room_of(@batches[..i])
    invariant every done in batches { is_shared_out(done, items, selection) }

    batches.push(Batch {
      ..batch,
      shares: after_sharing(batch.shares, batch.room, items, selection),
    })
  }

  while batches.size > 1 {
    invariant batches.size > 0 and room_of(batches) == @reserved
    invariant every batch in batches { is_shared_out(batch, items, selection) }
    decreases batches.size

    var joined = List<Batch>()
    for i in 0..batches.size / 2 {
      invariant joined.size == i and room_of(joined) == room_of(batches[..2 * i])
      invariant every batch in joined { is_shared_out(batch, items, selection) }

      proof two_more_rooms(batches, 2 * i)
      joined.push(join(batches[2 * i], batches[2 * i + 1], items, selection))
    }

    batches = joined + batches[2 * joined.size..]
  }

  apply(edit selection, batches[0].shares)
}

// Shares out the later batch's room again, among both. What a later item got of it without the
// earlier ones is the most that it can get with them.
fn join(earlier: Batch, later: Batch, items: [Item], selection: Selection) -> Batch {
  proved require selection.sizes == items.map(item => item.size)
  proved require is_shared_out(earlier, items, selection) and is_shared_out(later, items, selection)
  proved require earlier.room + later.room < 1 << 127
  claim is_shared_out(result, items, selection) and result.room == earlier.room + later.room

  uncapped =
    earlier.shares.map(share => Share { ..share, most: Goal.ample.size_of(items[share.at]) })
  capped = later.shares.map(share => Share {
    ..share,
    allowed: selection.allowed[share.at],
    most: share.allowed,
  })

  proof fresh_gain_nothing(capped, selection)
  Batch {
    shares: after_sharing(uncapped + capped, later.room, items, selection),
    room: earlier.room + later.room,
  }
}

fn after_sharing(shares: [Share], room: i128, items: [Item], selection: Selection) -> List<Share> {
  proved require room >= 0
    and every share in shares { is_valid(share, selection) and stops_at_ample(share, items) }
  claim every share in result { is_valid(share, selection) and stops_at_ample(share, items) }
  claim gain_of(result, selection) <= gain_of(shares, selection) + room

  var in_order = shares.sorted_by(share => share.at)
  spec before = in_order
  share_out(edit in_order, room)
  proof gain_follows_total(before, in_order, selection)
  in_order
}
