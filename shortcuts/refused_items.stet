// The "Refused items" shortcut. Once its allowance is used up, an item that's refused is ruled out,
// and so is all that needs it. Nor is an item tried just in case a short gap's companions free room
// for it.

part of plan

fn Plan.gives_up_on_refused_items(self) -> Bool { @allowances.refused_items.is_used_up() }

// Counts an item that didn't fit, once the `wasted` items that came in with it have been undone.
fn Plan.count_refusal(edit self, at: Size, reason: Reason, wasted: Size, budget: Int) {
  require at < @items.size
  claim @extends(old self) and @selection.history == old @selection.history

  @allowances.refused_items.spend(wasted)
  if @gives_up_on_refused_items() { @rule_out(at, reason, budget) }
}

// Gives up on an item that didn't fit, and so on all that need it, until their companions are in.
// It does the same for the items that are 1, 2, 4 and more links down its chain until one fits, so
// that a few tries settle a chain.
fn Plan.rule_out(edit self, at: Size, reason: Reason, budget: Int) {
  require at < @items.size
  claim @extends(old self) and @selection.history == old @selection.history

  @oversized.add(at, reason.sizing)
  group = @finder.group(@items, @selection, [at], limit: none)
  chain = longest_chain(@items, group.found)
  var links = 1
  while links < chain.size and not @would_fit(chain[links], reason, budget) {
    @oversized.add(chain[links], reason.sizing)
    links *= 2
  }
}
