// How the planner speaks of a piece: as a range of the document's positions.

// The positions that are new in a piece. It also has a copy of the `overlap` positions before
// those. If pieces have labels, the room in one depends on its `number`. Otherwise that's 0.
pub data Span {
  start: Size,
  end: Size,
  overlap: Size = 0,
  number: Size = 0,
  is_oversized: Bool = false,
}

// A piece whose end hasn't been chosen.
pub data Opening { start: Size, overlap: Size = 0, number: Size = 0 }

// A piece that `fits` is asked about. If there's an `amount`, the piece fits only if its overlap
// also adds no more than that to its size.
pub data Probe { start: Size, end: Size, overlap: Size = 0, number: Size = 0, amount: Int? = none }

pub fn Opening.span(self, end: Size) -> Span {
  Span { start: @start, end, overlap: @overlap, number: @number }
}

pub fn Opening.probe(self, end: Size) -> Probe {
  Probe { start: @start, end, overlap: @overlap, number: @number }
}

// Returns the piece that would start at `start`, with no overlap. That's this one or the next.
pub fn Opening.at(self, start: Size) -> Opening {
  // Each piece has a position, so no number is near the largest. But claims ask about any.
  next = min(@number + 1, Size.largest())
  Opening { start, number: if start == @start or @number == 0 { @number } else { next } }
}

pub fn Probe.span(self) -> Span {
  Span { start: @start, end: @end, overlap: @overlap, number: @number }
}

pub fn Span.opening(self) -> Opening {
  Opening { start: @start, overlap: @overlap, number: @number }
}

pub fn Span.probe(self) -> Probe { @opening().probe(@end) }

// Claims are written in these terms.

pub spec fn are_consecutive(planned: [Span], start: Int, end: Int) -> Bool {
  end == (if planned.is_empty() { start } else { planned[planned.size - 1].end })
    and every index, span in planned {
      span.start < span.end
        and span.start == if index == 0 { start } else { planned[index - 1].end }
    }
}

pub spec fn are_numbered(planned: [Span], is_numbered: Bool) -> Bool {
  every index, span in planned {
    span.number == if is_numbered { index + 1 } else { 0 }
  }
}
