// Hands out unused room to the items that are cut.
//
// The result is as if each unit went to the cut item with the highest priority, then the smallest
// allowed size, then the earliest position.

import ./selection { Selection }
import ./trim { Item }

// A cut item in the queue for the next unit. It has to leave the queue while it grows.
type Entry { priority: Size, allowed: Size, at: Size }

fn entry_for(items: [Item], selection: Selection, at: Size) -> Entry {
  require at < items.size and at < selection.sizes.size

  Entry { priority: items[at].priority, allowed: selection.allowed[at], at }
}

fn grows_before(a: Entry, b: Entry) -> Bool {
  (-a.priority, a.allowed, a.at) < (-b.priority, b.allowed, b.at)
}

// Grows the cut items between one priority's turn and the next.
//
// Many turns can each free some room for the same large group of items. So that they aren't all
// visited each time, the room is only reserved, and it's shared out when that can't wait.
pub type Growth {
  // The priority whose turn it is. Only items with a higher one grow.
  turn: Int = Int.max_value(),
  // How many of the selection's items have been looked at.
  seen_count: Size = 0,
  // The cut items that can't grow yet, and those that can.
  waiting: Heap<Entry> = Heap(),
  queue: Heap<Entry> = Heap(),
  // The room that belongs to the items in `queue`, and how much more would make them whole.
  pub readonly reserved: i128 = 0,
  lacking: i128 = 0,
}

pub fn Growth.new() -> Growth { Growth {} }

// Reserves room for the cut items above this priority, unless it's already its turn.
pub fn Growth.start_turn(
  edit self,
  items: [Item],
  edit selection: Selection,
  priority: Size,
  budget: Int,
) {
  if priority == @turn { return }

  for i in @seen_count..selection.history.size {
    at = selection.history[i]
    if selection.is_cut(at) { @waiting.push(entry_for(items, selection, at), grows_before) }
  }

  @seen_count = selection.history.size
  while @waiting.peek() is some(first) and first.priority > priority {
    entry = @waiting.pop(grows_before) else panic("it has a first entry")

    // An item that missed its turn, and came in as a companion, has no share in the earlier room.
    if entry.priority > @turn { @settle(items, edit selection) }
    @queue.push(entry, grows_before)
    @lacking += items[entry.at].size - entry.allowed
  }

  room = min(@lacking, budget - selection.total - @reserved)
  @reserved += room
  @lacking -= room
  @turn = priority
}

// Shares out the room that's reserved.
pub fn Growth.settle(edit self, items: [Item], edit selection: Selection) {
  share_out(items, edit selection, edit @queue, selection.total + @reserved)
  @reserved = 0
}

// Grows the cut items of every priority, until they're whole or the budget is used up.
pub fn grow_all(items: [Item], edit selection: Selection, budget: Int) {
  var queue = Heap<Entry>()
  for at in selection.history {
    if selection.is_cut(at) { queue.push(entry_for(items, selection, at), grows_before) }
  }

  share_out(items, edit selection, edit queue, budget)
}

// Grows the items in the queue, until they're whole or the selection's total reaches `limit`.
fn share_out(items: [Item], edit selection: Selection, edit queue: Heap<Entry>, limit: i128) {
  while selection.total < limit and queue.peek() is some(first) {
    room = limit - selection.total
    peers = pop_peers(edit queue, first.priority, room)
    level = highest_level(selection, peers, room)
    raise(edit selection, peers, level, limit)

    // What's left isn't enough for all of them, so the earliest get one more unit each.
    raise(edit selection, peers, level + 1, limit)
    for at in peers {
      if selection.is_cut(at) { queue.push(entry_for(items, selection, at), grows_before) }
    }
  }
}

// Takes the items of one priority from the front of the queue, and returns them in the list's
// order. It takes no more than there are units of room, since those behind them can't get any.
fn pop_peers(edit queue: Heap<Entry>, priority: Size, room: i128) -> List<Size> {
  var peers = List<Size>()
  while peers.size < room and queue.peek() is some(next) and next.priority == priority {
    peers.push(next.at)
    queue.pop(grows_before)
  }

  peers.sorted()
}

// Returns the largest size that there's room to raise all of these items to.
fn highest_level(selection: Selection, peers: [Size], room: i128) -> Size {
  var low: Size = 0, high: Size = 0
  for at in peers { high = max(high, selection.sizes[at]) }
  while low < high {
    middle = high - (high - low) / 2
    if can_raise(selection, peers, middle, room) { low = middle } else { high = middle - 1 }
  }

  low
}

fn can_raise(selection: Selection, peers: [Size], level: Size, room: i128) -> Bool {
  var left = room
  for at in peers {
    left -= units_up_to(selection, at, level)
    if left < 0 { return false }
  }

  true
}

// Raises each item in turn to `level`, or as near as the selection's total can go within `limit`.
fn raise(edit selection: Selection, peers: [Size], level: Int, limit: i128) {
  for at in peers {
    units = min(units_up_to(selection, at, level), limit - selection.total)
    selection.allow(at, Size(selection.allowed[at] + units))
  }
}

// How many more units an item needs to reach `level`, or to be whole if that takes fewer.
fn units_up_to(selection: Selection, at: Size, level: Int) -> Size {
  level.clamp(selection.allowed[at], selection.sizes[at]) - selection.allowed[at]
}
