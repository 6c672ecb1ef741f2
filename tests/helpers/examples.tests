// Short ways to write down a list and its result.

import trim { Cut, Item, Piece, Span, trim }

// Draws the result with a # for each whole item, a / for each cut one and a dot for each omitted
// one.
pub fn picture(items: [Item], budget: Int, marker: Size) -> Text {
  trim(items, budget, _ => marker)
    .map(piece => match piece {
      :kept(span) => "#".repeat(span.count())
      :cut(_) => "/"
      :omitted(span) => ".".repeat(span.count())
    })
    .join("")
}

// Returns items of size 10. An R is a required one, and a digit is a priority.
pub fn items_from(pattern: Str) -> List<Item> {
  pattern.bytes.map(letter => Item {
    size: 10,
    priority: Int(letter.to_digit(10) else 0),
    is_required: letter == 'R',
  })
}

pub fn items_sized(sizes: [Size]) -> List<Item> { sizes.map(size => Item { size }) }

pub fn kept(start: Size, end: Size) -> Piece { :kept(Span { start, end }) }
pub fn omitted(start: Size, end: Size) -> Piece { :omitted(Span { start, end }) }
pub fn cut_to(at: Size, size: Size) -> Piece { :cut(Cut { at, size }) }
