// Decides when the items that are cut grow, and by how much in all.

import ./selection { Selection }
import ./sharing { Share, share_out }
import ./trim { Item }

// Grows the cut items of every priority, until they're whole or the budget is used up.
pub fn grow_all(items: [Item], edit selection: Selection, budget: Int) {
  var shares = List<Share>()
  for at in 0..items.size {
    if selection.is_cut(at) { shares.push(share_for(items, selection, at)) }
  }

  share_out(edit shares, budget - selection.total)
  apply(edit selection, shares)
}

fn share_for(items: [Item], selection: Selection, at: Size) -> Share {
  require at < items.size and at < selection.sizes.size

  Share {
    at,
    priority: items[at].priority,
    allowed: selection.allowed[at],
    most: selection.sizes[at],
  }
}

fn apply(edit selection: Selection, shares: [Share]) {
  for share in shares { selection.allow(share.at, share.allowed) }
}

// Grows the cut items between one priority's turn and the next.
//
// Thousands of turns can each free some room for the same thousands of items. So a turn only
// reserves the room, and it's all shared out after the last.
pub type Growth {
  // The priority whose turn it is. Only items with a higher one grow.
  turn: Int = Int.max_value(),
  // How many of the selection's items have been looked at.
  seen_count: Size = 0,
  // The cut items that can't grow yet, and those that can.
  waiting: Heap<Share> = Heap(),
  batches: List<Batch> = [Batch {}],
  // The room that belongs to the items in `batches`, and how much more would make them whole.
  pub readonly reserved: i128 = 0,
  lacking: i128 = 0,
}

// Some cut items, and the room that was reserved from their arrival until the next batch's. Earlier
// batches have a share in that room too, but later ones don't.
type Batch { shares: List<Share> = [], room: i128 = 0 }

pub fn Growth.new() -> Growth { Growth {} }

// Reserves room for the cut items above this priority, unless it's already its turn.
pub fn Growth.start_turn(
  edit self,
  items: [Item],
  selection: Selection,
  priority: Size,
  budget: Int,
) {
  if priority == @turn { return }

  for at in selection.history[@seen_count..] {
    if selection.is_cut(at) { @waiting.push(share_for(items, selection, at), is_higher) }
  }

  @seen_count = selection.history.size
  while @waiting.peek() is some(first) and first.priority > priority {
    share = @waiting.pop(is_higher) else panic("it has a first item")

    // Only an item that missed its turn, and came in as a companion, could outrank an earlier one
    // for room that's already reserved.
    if share.priority > @turn { @batches.push(Batch {}) }
    @batches[@batches.size - 1].shares.push(share)
    @lacking += share.most - share.allowed
  }

  room = min(@lacking, budget - selection.total - @reserved)
  @batches[@batches.size - 1].room += room
  @reserved += room
  @lacking -= room
  @turn = priority
}

fn is_higher(a: Share, b: Share) -> Bool { a.priority > b.priority }

// Shares out the room that's reserved. Going through the batches in order would visit the early
// items again for each one. So each is shared out alone, and then they're joined as in a merge
// sort.
pub fn Growth.finish(self, edit selection: Selection) {
  var batches = @batches.map(batch => Batch { ..batch, shares: shared(batch.shares, batch.room) })
  while batches.size > 1 {
    batches = List.filled_by((batches.size + 1) / 2, i => {
      if 2 * i + 1 < batches.size {
        join(batches[2 * i], batches[2 * i + 1], selection)
      } else {
        batches[2 * i]
      }
    })
  }

  apply(edit selection, batches[0].shares)
}

// Shares out the later batch's room again, among both. What a later item got of it without the
// earlier ones is the most that it can get with them.
fn join(earlier: Batch, later: Batch, selection: Selection) -> Batch {
  shares = earlier.shares.map(share => Share { ..share, most: selection.sizes[share.at] })
    + later.shares.map(share => Share {
      ..share,
      allowed: selection.allowed[share.at],
      most: share.allowed,
    })

  Batch { shares: shared(shares, later.room), room: earlier.room + later.room }
}

fn shared(shares: [Share], room: i128) -> List<Share> {
  var in_order = shares.sorted_by(share => share.at)
  share_out(edit in_order, room)
  in_order
}
