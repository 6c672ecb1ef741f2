// Counts the work that a call throws away, so that it knows when to take shortcuts.
//
// In a long chain of companions, each item that's tried and refused repeats most of the work of the
// one before. The work is counted in items, so that a result doesn't depend on the machine.

// A group of this many items is cheap enough to try every time.
pub const small_group = 16

// It takes about a tenth of a second to keep this many items and to undo that.
const full_allowance = 1_000_000

pub type Allowance { left: Int }

pub fn Allowance.new(count: Int = full_allowance) -> Allowance { Allowance { left: count } }

// For work that takes as long as the list is. It's enough to go through a list of 2,000 items once
// for each of them, and through any list 16 times.
pub fn Allowance.for_list(count: Size) -> Allowance { Allowance(4 * full_allowance + 16 * count) }

pub fn Allowance.is_used_up(self) -> Bool { @left <= 0 }

// The work that uses it up can overdraw it. Any more isn't counted.
pub fn Allowance.spend(edit self, count: Size) {
  if not @is_used_up() { @left -= count }
}

// Pays off a little of an overdraft, so that long work is possible again in proportion to the rest.
pub fn Allowance.recover(edit self) {
  if @is_used_up() { @left += small_group }
}
