// Counts the work that a call throws away, so that it knows when to take shortcuts.
//
// In a long chain of companions, each item that's tried and refused repeats most of the work of the
// one before. The work is counted in items, so that a result doesn't depend on the machine.

// A group of this many items is cheap enough to try every time.
pub const small_group = 16

// It takes about a tenth of a second to keep this many items and to undo that.
const full_allowance = 1_000_000

// Each allowance turns on one of README.md's shortcuts when it's used up. The file in this folder
// that's named for the shortcut has all the code that spends, tests or refills its allowance.
pub data Allowances {
  // "Refused items". It pays for the large groups that were kept, didn't fit and were undone.
  refused_items: Allowance,
  // "Large groups". These pay for all the work on large groups that don't fit, which giving up on
  // refused items may not save. The context has its own, so that it can still use the room if no
  // item with a priority fits.
  large_groups: Allowance,
  context_large_groups: Allowance,
  // "Costly gaps". It pays for the short gaps that turn out not to be worth filling.
  costly_gaps: Allowance,
  // "Nearby first". It pays for passes over all the items that were passed over.
  nearby_first: Allowance,
}

pub fn Allowances.new(count: Size) -> Allowances {
  Allowances {
    refused_items: Allowance(),
    large_groups: Allowance.for_list(count),
    context_large_groups: Allowance.for_list(count),
    costly_gaps: Allowance(),
    nearby_first: Allowance.for_list(count),
  }
}

pub type Allowance { left: Int }

pub fn Allowance.new(count: Int = full_allowance) -> Allowance { Allowance { left: count } }

// For work that takes as long as the list is. It's enough to go through a list of 2,000 items once
// for each of them, and through any list 16 times.
pub fn Allowance.for_list(count: Size) -> Allowance { Allowance(4 * full_allowance + 16 * count) }

pub fn Allowance.is_used_up(self) -> Bool { @left <= 0 }

// The work that uses it up can overdraw it. Any more isn't counted.
pub fn Allowance.spend(edit self, count: Size) {
  if not @is_used_up() { @left -= count }
}

// Pays off a little of an overdraft, so that long work is possible again in proportion to the rest.
pub fn Allowance.recover(edit self) {
  if @is_used_up() { @left += small_group }
}
