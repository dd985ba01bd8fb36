// How the planner speaks of a piece: as a range of the document's positions.

import ./label { Label, is_label_at }

// The positions that are new in a piece. It also has a copy of the `overlap` positions before
// those. Its room depends on its `label`.
pub data Span {
  start: Size,
  end: Size,
  overlap: Size = 0,
  label: Label? = none,
  is_oversized: Bool = false,
}

// A piece whose end hasn't been chosen.
pub data Opening { start: Size, overlap: Size = 0, label: Label? = none }

// A piece that `fits` is asked about. If there's an `amount`, the piece fits only if its overlap
// also adds no more than that to its size.
pub data Probe {
  start: Size,
  end: Size,
  overlap: Size = 0,
  label: Label? = none,
  amount: Int? = none,
}

pub fn Opening.span(self, end: Size) -> Span {
  Span { start: @start, end, overlap: @overlap, label: @label }
}

pub fn Opening.probe(self, end: Size) -> Probe {
  Probe { start: @start, end, overlap: @overlap, label: @label }
}

// Returns the piece that would start at `start`, with no overlap. That's this one or the next.
pub fn Opening.at(self, start: Size) -> Opening {
  own = @label else return Opening { start }
  Opening { start, label: if start == @start { own } else { own.next() } }
}

pub fn Probe.span(self) -> Span {
  Span { start: @start, end: @end, overlap: @overlap, label: @label }
}

pub fn Span.opening(self) -> Opening { Opening { start: @start, overlap: @overlap, label: @label } }

pub fn Span.probe(self) -> Probe { @opening().probe(@end) }

// Claims are written in these terms.

pub spec fn are_consecutive(planned: [Span], start: Int, end: Int) -> Bool {
  end == (if planned.is_empty() { start } else { planned[planned.size - 1].end })
    and every index, span in planned {
      span.start < span.end
        and span.start == if index == 0 { start } else { planned[index - 1].end }
    }
}

pub spec fn are_numbered(planned: [Span], first_label: Label?) -> Bool {
  every index, span in planned { is_label_at(span.label, index, first_label) }
}
