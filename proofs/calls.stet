// Claims about more than one call of `trim`, and the call that has it proved for any markers.

part of proved

// The claims of `trim` are proved for each closure that it's given. This one can give any size for
// any count, so it stands for all of them.
pub fn trim_with_any_markers(items: [Item], budget: Int, marker_sizes: [Size]) -> List<Piece> {
  trim(items, budget, count => marker_sizes.get(count) else 0)
}

// After a shortfall, the same call succeeds with a budget of `needed` or more. With any less, it
// asks for that same budget again.
pub fn needed_is_the_least_budget(
  items: [Item],
  marker_sizes: [Size],
  first_budget: Int,
  second_budget: Int,
) -> Bool {
  claim result

  :needs(needed) = outcome(items, first_budget, marker_sizes) else return true
  outcome(items, second_budget, marker_sizes)
    == if second_budget >= needed { :trimmed } else { :needs(needed) }
}

type Outcome = trimmed | needs(i128) | invalid

fn outcome(items: [Item], budget: Int, marker_sizes: [Size]) -> Outcome {
  _ = trim_with_any_markers(items, budget, marker_sizes) catch e {
    return if e is Shortfall(short) { :needs(short.needed) } else { :invalid }
  }

  :trimmed
}
