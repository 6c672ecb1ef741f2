// Gives up on the items that have been refused.

part of plan

// Gives up on an item that didn't fit, and so on all that need it, until their companions are in.
// It does the same for the items that are 1, 2, 4 and more links down its chain until one fits, so
// that a few tries settle a chain.
fn Plan.rule_out(edit self, at: Size, reason: Reason, budget: Int) {
  require at < @items.size
  claim @extends(old self) and @selection.history == old @selection.history

  @oversized.add(at, reason.sizing)
  group = @finder.group(@items, @selection, [at], limit: none)
  chain = longest_chain(@items, group.found)
  var links = 1
  while links < chain.size and not @would_fit(chain[links], reason, budget) {
    @oversized.add(chain[links], reason.sizing)
    links *= 2
  }
}
