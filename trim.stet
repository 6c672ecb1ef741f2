// Shortens a list to a size budget, counting the markers that are left in its gaps.

pub module

// These cover the modules that this one imports, too.
must not panic
must terminate

part proofs/trim

import ./plan { Plan }
import ./proofs/leftover {
  full_in_pieces, omits_none_that_fit, past_ample, pieces_past_ample, spare_room,
}
import ./proofs/required { required_size }
import ./proofs/sizes { ample_size_of }
import ./selection { piece_size }

// Describes one entry of the caller's list.
pub data Item {
  // In the same unit as the budget, such as bytes, rows or tokens. Include any separator.
  size: Size,
  // The smallest that it's still worth showing at, including any separator and "…". If this is 0,
  // or isn't below `size`, the item is never cut.
  least_size: Size = 0,
  // How much of it is enough, including any separator and "…". A cut item only grows past this into
  // room that nothing else uses. If it's below `least_size`, it counts as that. It has no effect if
  // it's 0 or isn't below `size`, or if the item can't be cut.
  ample_size: Size = 0,
  // Higher priorities are added first, and equal ones in the list's order. An item with priority 0
  // is only kept as context, as a companion, or in place of a marker that would be no smaller.
  priority: Size = 0,
  is_required: Bool = false,
  // The positions of the items that this one makes no sense without. They don't need it in return,
  // unless they name it too.
  companions: List<Int> = [],
}

// The items at positions `start..end` of the original list.
pub data Span { start: Size, end: Size } where start < end

pub fn Span.count(self) -> Size { @end - @start }

// The item at position `at`, which the caller has to cut to no more than `size`.
pub data Cut { at: Size, size: Size } where at < 1 << 56

// A stretch of items to show whole, an item to cut short, or a gap to show one marker for.
pub type Piece = kept(Span) | cut(Cut) | omitted(Span)

pub fn Piece.span(self) -> Span {
  match self {
    :kept(span) | :omitted(span) => span
    :cut(cut) => Span { start: cut.at, end: cut.at + 1 }
  }
}

// The budget is too small for the required items and their companions, at their least sizes, and
// the markers around them. A budget of `needed`, which is `missing` more, is enough. These are
// i128s because sizes can add up to more than an Int holds.
pub data Shortfall { needed: i128, missing: i128 }

Shortfall is Shown {
  fn text(self) -> Text {
    "the budget is {@missing} short of the {@needed} that the required items and markers need"
  }
}

// The item at position `item` names a companion that's outside the list.
pub data NoSuchCompanion { item: Size, companion: Int }

NoSuchCompanion is Shown {
  fn text(self) -> Text {
    "item {@item} names companion {@companion}, which isn't in the list"
  }
}

// Chooses the items to keep, and returns the pieces in the list's order.
//
// `marker_size` gives the size of the marker that replaces a number of items. It may be asked about
// any number from 1 to the list's length, once each.
pub fn trim(items: [Item], budget: Int, marker_size: fn(Size) -> Size) -> List<Piece>
    fails Shortfall | NoSuchCompanion {
  // Kept items and markers together never exceed the budget, and take all of it if any item is cut.
  claim if succeeds {
    total = result.sum(piece => match piece {
      :kept(span) => items[span.start..span.end].sum(item => item.size)
      :cut(cut) => cut.size
      :omitted(span) => marker_size(span.count())
    })

    if result.any(piece => piece is :cut(_)) { total == budget } else { total <= budget }
  }

  claim if succeeds {
    every piece in result {
      if piece is :cut(cut) {
        cut.at < items.size and 0 < items[cut.at].least_size <= cut.size < items[cut.at].size
      }
    }
  }

  // No item is cut to more than its ample size while another is cut to less than its own.
  claim if succeeds {
    (every piece in result {
      if piece is :cut(cut) { cut.size <= ample_size_of(items[cut.at]) }
    })
      or every piece in result {
        if piece is :cut(cut) { cut.size >= ample_size_of(items[cut.at]) }
      }
  }

  claim if succeeds { covers_in_order(result, items.size) }
  claim if succeeds {
    every at, item in items {
      (shows(result, at) or not item.is_required)
        and if shows(result, at) {
          every companion in item.companions { shows(result, companion) }
        }
    }
  }

  claim (fails NoSuchCompanion) == not companions_exist(items)
  claim if fails NoSuchCompanion(named) { is_first_missing(named, items) }
  claim if fails Shortfall(short) {
    budget < short.needed <= items.sum(item => item.size) and short.missing == short.needed - budget
  }

  // It asks for no more than the required items, their companions and the markers around them take,
  // with each item at its least size.
  spec marker_sizes = range_list(0, items.size + 1).map(count => {
    if 0 < count <= items.size { marker_size(count) } else { 0 }
  })

  claim if fails Shortfall(short) { short.needed <= required_size(items, marker_sizes) }

  // No item with a priority is omitted if its companions are in, and it would fit in the room
  // that's unused or that cut items took past their ample sizes.
  claim if succeeds {
    omits_none_that_fit(
      result,
      items,
      marker_sizes,
      spare_room(result, items, marker_sizes, budget),
    )
  }

  claim if succeeds and items.sum(item => item.size) <= budget {
    (every at in 0..items.size { shows(result, at) })
      and every piece in result { piece is :kept(_) }
  }

  check_companions(items)

  var whole: i128 = 0
  for item in items { whole += item.size }
  if whole <= budget {
    return if items.is_empty() { [] } else { [:kept(Span { start: 0, end: items.size })] }
  }

  var plan = Plan(items, ask_marker_sizes(items.size, marker_size))
  plan.keep_required()
  if plan.selection.total > budget {
    // The whole list has no markers, so it can be the smaller of the two.
    needed = min(plan.selection.total, whole)
    fail Shortfall { needed, missing: needed - budget }
  }

  plan.spend(budget)
  pieces = plan.selection.pieces()
  proof pieces_follow_plan(pieces, plan, items, budget, marker_sizes, marker_size)
  pieces
}

// Returns a marker's size for each count up to `longest`. A gap of none has no marker.
fn ask_marker_sizes(longest: Size, marker_size: fn(Size) -> Size) -> List<Size> {
  proved require longest < 1 << 56
  claim result.size == longest + 1 and result[0] == 0
  claim every count in 1..=longest { result[count] == marker_size(count) }

  var marker_sizes: List<Size> = [0]
  for count in 1..longest + 1 { marker_sizes.push(marker_size(count)) }

  marker_sizes
}

fn check_companions(items: [Item]) fails NoSuchCompanion {
  claim succeeds == companions_exist(items)
  claim if fails NoSuchCompanion(named) { is_first_missing(named, items) }

  for at, item in items {
    for companion in item.companions {
      if not (0 <= companion < items.size) { fail NoSuchCompanion { item: at, companion } }
    }
  }
}

// Whether the pieces run through `count` items in order, with none skipped or repeated, and with no
// two stretches or two markers side by side.
pub spec fn covers_in_order(pieces: [Piece], count: Int) -> Bool {
  pieces.sum(piece => piece.span().count()) == count
    and (if pieces.size == 0 {
      count == 0
    } else {
      pieces[0].span().start == 0 and pieces[pieces.size - 1].span().end == count
    })
    and (every piece in pieces { piece.span().end <= count })
    and every i in 1..pieces.size {
      pieces[i].span().start == pieces[i - 1].span().end
        and not (pieces[i] is :kept(_) and pieces[i - 1] is :kept(_))
        and not (pieces[i] is :omitted(_) and pieces[i - 1] is :omitted(_))
    }
}

// Whether the item at a position is in one of the kept stretches, or is cut.
pub spec fn shows(pieces: [Piece], at: Int) -> Bool {
  any piece in pieces {
    piece is not :omitted(_) and piece.span().start <= at < piece.span().end
  }
}

// An item's ample size as it counts, or its full size if that has no effect. This is the name that
// callers' claims know it by.
pub spec fn enough(item: Item) -> Size { ample_size_of(item) }

pub spec fn companions_exist(items: [Item]) -> Bool {
  every item in items {
    every companion in item.companions { 0 <= companion < items.size }
  }
}

// Whether this names the first item that has a companion outside the list, and its first such one.
pub spec fn is_first_missing(named: NoSuchCompanion, items: [Item]) -> Bool {
  named.item < items.size
    and (every item in items[..named.item] {
      every companion in item.companions { 0 <= companion < items.size }
    })
    and any i, companion in items[named.item].companions {
      companion == named.companion
        and not (0 <= companion < items.size)
        and every earlier in items[named.item].companions[..i] { 0 <= earlier < items.size }
    }
}
