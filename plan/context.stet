// Step 4, which widens the context around the items that are kept for their own sake.

part of plan

// One side of an item's context. It grows by taking the item at `next`, and then moves by `step`.
type Edge { next: Int, step: Int } where step == 1 or step == -1

// Widens the context around the ranked items that are in, by one item on each side per round. A
// side stops at the first item that doesn't fit, so that context has no holes.
fn Plan.widen_context(edit self, ranked: [Int], from_ends: Bool, budget: Int) {
  proved require every at in ranked { 0 <= at < @items.size }
  claim @extends(old self)
  claim if old @selection.total <= budget { @selection.total <= budget }

  // A side also stops at another chosen item, whose own context goes on from there.
  chosen = ranked.filter(at => @selection.has(at))
  for at in chosen { @is_chosen[at] = true }
  var edges = first_edges(chosen, from_ends, @items.size)
  spec var rounds = 0
  while not edges.is_empty() {
    invariant every edge in edges { 0 <= steps_left(edge, @items.size) <= @items.size - rounds }
    decreases @items.size + 1 - rounds

    prove 0 <= steps_left(edges[0], @items.size) <= @items.size - rounds
    var growing = List<Edge>()
    for edge in edges {
      at = edge.next
      if 0 <= at < @items.size and not @is_chosen[at] and @try_to_keep(at, :context, budget) {
        growing.push(Edge { ..edge, next: at + edge.step })
      }
    }

    edges = growing
    spec rounds += 1
  }

  @oversized.forget_whole()
}

fn first_edges(chosen: [Int], from_ends: Bool, count: Size) -> List<Edge> {
  proved require every at in chosen { 0 <= at < count }
  claim every edge in result { 0 <= steps_left(edge, count) <= count }

  var edges =
    chosen.flat_map(at => [Edge { next: at - 1, step: -1 }, Edge { next: at + 1, step: 1 }])
  if from_ends {
    edges += [Edge { next: 0, step: 1 }, Edge { next: count - 1, step: -1 }]
  }

  edges
}
