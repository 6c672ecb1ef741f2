// Shortens a list to a size budget, counting the markers that are left in its gaps.

pub module

// The items at positions `start..end` of the original list.
pub data Span { start: Size, end: Size } where start < end

pub fn Span.count(self) -> Size { @end - @start }

// A stretch of items to show, or a gap to show one marker for.
pub type Piece = kept(Span) | omitted(Span)
