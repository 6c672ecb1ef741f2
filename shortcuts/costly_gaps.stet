// The "Costly gaps" shortcut. While its allowance is used up, a short gap keeps its marker if it
// needs more than a few companions.

part of plan

// How many items filling a gap may bring in, counting its own.
fn Plan.most_to_fill(self, gap: Span) -> Int {
  if @allowances.costly_gaps.is_used_up() { gap.count() + small_group } else { @items.size }
}

// Each gap that's tried also pays off a little of an overdraft, so this shortcut turns off again.
fn Plan.count_gap(edit self, wasted: Size) {
  @allowances.costly_gaps.spend(wasted)
  @allowances.costly_gaps.recover()
}
