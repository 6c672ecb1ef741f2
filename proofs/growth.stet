// Terms for the claims about growing, and lemmas for how much room some shares would add.

part of growth

// Whether a selection has the same items as an earlier one, with none of them smaller.
pub spec fn has_grown(selection: Selection, earlier: Selection) -> Bool {
  selection.sizes == earlier.sizes
    and selection.marker_sizes == earlier.marker_sizes
    and selection.history == earlier.history
    and every at in 0..earlier.sizes.size { selection.allowed[at] >= earlier.allowed[at] }
}

// Whether each item takes what it did in an earlier selection, or no more than its ample size.
pub spec fn stays_ample(items: [Item], selection: Selection, earlier: Selection) -> Bool {
  selection.sizes.size == items.size
    and earlier.sizes.size == items.size
    and every at, item in items {
      selection.allowed[at] == earlier.allowed[at] or selection.allowed[at] <= ample_size_of(item)
    }
}

// Whether all the items that it has looked at are still as they were in the selection.
pub spec fn Growth.is_for(self, items: [Item], selection: Selection) -> Bool {
  @seen_count <= selection.history.size
    and (every share in @waiting.items() {
      is_fresh(share, selection) and stops_at_ample(share, items)
    })
    and every batch in @batches {
      every share in batch.shares { is_fresh(share, selection) and stops_at_ample(share, items) }
    }
}

// Whether a share is for a kept item, and would neither shrink it nor take it past its size.
spec fn is_valid(share: Share, selection: Selection) -> Bool {
  share.at < selection.sizes.size
    and selection.history.has(share.at)
    and selection.allowed[share.at] <= share.allowed
    and share.most <= selection.sizes[share.at]
}

spec fn is_fresh(share: Share, selection: Selection) -> Bool {
  is_valid(share, selection) and share.allowed == selection.allowed[share.at]
}

spec fn stops_at_ample(share: Share, items: [Item]) -> Bool {
  share.at < items.size and share.most <= ample_size_of(items[share.at])
}

spec fn are_in_order(shares: [Share]) -> Bool {
  every i in 0..shares.size {
    every j in 0..i { shares[j].at < shares[i].at }
  }
}

spec fn gain_of(shares: [Share], selection: Selection) -> Int {
  shares.sum(share => share.allowed - (selection.allowed.get(share.at) else 0))
}

spec fn room_of(batches: [Batch]) -> Int { batches.sum(batch => batch.room) }

spec fn is_shared_out(batch: Batch, items: [Item], selection: Selection) -> Bool {
  gain_of(batch.shares, selection) <= batch.room
    and every share in batch.shares { is_valid(share, selection) and stops_at_ample(share, items) }
}

proof fn fresh_gain_nothing(shares: [Share], selection: Selection) {
  require every share in shares { selection.allowed.get(share.at) == share.allowed }
  claim gain_of(shares, selection) == 0
}

proof fn gain_follows_total(a: [Share], b: [Share], selection: Selection) {
  require a.size == b.size and every i in 0..a.size { a[i].at == b[i].at }
  claim gain_of(b, selection) - gain_of(a, selection) == total_of(b) - total_of(a)

  if a.size > 0 {
    gain_follows_total(a[..a.size - 1], b[..b.size - 1], selection)
  }
}

proof fn two_more_rooms(batches: [Batch], i: Int) {
  require 0 <= i and i + 2 <= batches.size
  claim room_of(batches[..i + 2]) == room_of(batches[..i]) + batches[i].room + batches[i + 1].room
  claim batches[i].room + batches[i + 1].room <= room_of(batches)
}
