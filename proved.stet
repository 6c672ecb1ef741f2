// This file is only here for the proofs, and the package's users can't import it.

import ./trim { Item, Piece, trim }

// The claims of `trim` are proved for each closure that it's given. This one can give any size for
// any count, so it stands for all of them.
pub fn trim_with_any_markers(items: [Item], budget: Int, marker_sizes: [Size]) -> List<Piece> {
  trim(items, budget, count => marker_sizes.get(count) else 0)
}
