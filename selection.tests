import ./tests/helpers/examples { cut_to, kept, omitted }

// Every size is a different power of two, so a total shows just what was counted.
fn five_items() -> Selection { Selection([1, 2, 4, 8, 16], [0, 32, 64, 128, 256, 512]) }

test "one marker replaces a list that has nothing kept" {
  expect five_items().total == 512
  expect five_items().pieces() == [omitted(0, 5)]
}

test "keeping an item splits its gap, and undoing that joins it again" {
  var selection = five_items()
  selection.keep(1)
  expect selection.total == 32 + 2 + 128
  selection.keep(2)
  expect selection.total == 32 + 2 + 4 + 64
  expect selection.pieces() == [omitted(0, 1), kept(1, 3), omitted(3, 5)]

  selection.undo_to(1)
  expect selection.total == 32 + 2 + 128 and selection.item_total == 2
}

test "a cut item is a piece of its own, until it's allowed its full size" {
  var selection = five_items()
  for at in 1..5 { selection.keep(at) }
  selection.allow(2, 3)
  selection.allow(3, 5)
  expect selection.total == 32 + 2 + 3 + 5 + 16
  expect selection.pieces() == [omitted(0, 1), kept(1, 2), cut_to(2, 3), cut_to(3, 5), kept(4, 5)]

  expect selection.pieces()[2].span() == Span { start: 2, end: 3 }
  selection.allow(2, 4)
  expect selection.pieces()[1] == kept(1, 3)
}

type Position = Int where 0 <= it < 5
type Step = keep(Position) | allow(Position, Position) | undo_to(Position)

test "the running totals match a recount of the pieces" (steps: List<Step>) {
  var selection = five_items()
  for step in steps {
    match step {
      :keep(at) => if not selection.has(at) { selection.keep(at) }
      :allow(at, size) => if selection.has(at) {
        selection.allow(at, min(size, selection.sizes[at]))
      }
      :undo_to(count) => selection.undo_to(count)
    }

    var items = 0, markers = 0
    for piece in selection.pieces() {
      match piece {
        :kept(span) => items += selection.sizes[span.start..span.end].sum()
        :cut(cut) => items += cut.size
        :omitted(span) => markers += selection.marker_sizes[span.count()]
      }
    }

    expect selection.item_total == items and selection.total == items + markers
  }
}
