// Carries what's known of a finished plan over to the pieces that `trim` returns.

part of trim

proof fn pieces_follow_plan(
  pieces: [Piece],
  plan: Plan,
  items: [Item],
  budget: Int,
  marker_sizes: [Size],
  marker_size: fn(Size) -> Size,
) {
  spec selection = plan.selection

  require plan.items == items and selection.marker_sizes == marker_sizes
  require every count in 1..=items.size { marker_sizes[count] == marker_size(count) }
  require selection.is_shown_by(pieces)
  require plan.is_full(budget - selection.total + past_ample(items, selection.allowed, items.size))
  require selection.total == budget
    or every at, item in items { selection.allowed[at] >= item.size }

  claim if pieces.any(piece => piece is :cut(_)) { selection.total == budget }
  claim selection.total == pieces.sum(piece => match piece {
    :kept(span) => items[span.start..span.end].sum(item => item.size)
    :cut(cut) => cut.size
    :omitted(span) => marker_size(span.count())
  })

  spec room = spare_room(pieces, items, marker_sizes, budget)
  claim omits_none_that_fit(pieces, items, marker_sizes, room)

  sizes_agree(pieces, items, selection.sizes, selection.marker_sizes, marker_size)
  pieces_past_ample(items, selection.allowed, pieces, pieces.size)
  full_in_pieces(pieces, items, selection.history, marker_sizes, room)
}

// A selection's own lists give the pieces the same sizes as the caller's items and function do.
proof fn sizes_agree(
  pieces: [Piece],
  items: [Item],
  sizes: [Size],
  marker_sizes: [Size],
  marker_size: fn(Size) -> Size,
) {
  require sizes == items.map(item => item.size) and marker_sizes.size == items.size + 1
  require every count in 1..=items.size { marker_sizes[count] == marker_size(count) }
  require every piece in pieces { piece.span().end <= items.size }
  claim pieces.sum(piece => piece_size(piece, sizes, marker_sizes))
    == pieces.sum(piece => match piece {
      :kept(span) => items[span.start..span.end].sum(item => item.size)
      :cut(cut) => cut.size
      :omitted(span) => marker_size(span.count())
    })

  if pieces.size > 0 {
    sizes_agree(pieces[..pieces.size - 1], items, sizes, marker_sizes, marker_size)
  }
}
