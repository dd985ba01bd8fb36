// Decides where to cut. It sees a document only as a row of positions, each of which may have a
// boundary before it, and asks `fits(start, end)` about the piece that a range would make.
//
// A longer range needn't make a larger piece, since a tokenizer may count a whole word as less
// than a part of it. So every range that's chosen is one that was asked about.

import ./boundary { Boundary }

// One entry for each position, and a last one for the document's end.
pub type Boundaries = List<Boundary?> where it.size >= 2 and it[it.size - 1] is not none

pub data Span { start: Size, end: Size, is_oversized: Bool = false }

pub fn spans<E>(boundaries: Boundaries, fits: fn(Size, Size) -> Bool fails E) -> List<Span>
    fails E {
  var planned = List<Span>(), start: Size = 0
  while start < boundaries.size - 1 {
    span = next_span(boundaries, start, fits)
    planned.push(span)
    start = span.end
  }

  planned
}

fn next_span<E>(boundaries: Boundaries, start: Size, fits: fn(Size, Size) -> Bool fails E) -> Span
    fails E {
  ends = rising_boundaries(boundaries, start, horizon(boundaries, start, fits))
  fitting = ends.partition_point(end => fits(start, end))
  if fitting > 0 { return Span { start, end: ends[fitting - 1] } }

  end = oversized_end(boundaries, ends[0], fits)
  Span { start, end, is_oversized: not fits(start, end) }
}

// Extends an oversized character over those after it in the same text that don't fit either.
// Otherwise a context that leaves no room would be sent again with every character.
fn oversized_end<E>(
  boundaries: Boundaries,
  first_end: Size,
  fits: fn(Size, Size) -> Bool fails E,
) -> Size fails E {
  var end = first_end
  while end < boundaries.size - 1 and boundaries[end]?.is_inside_text == true {
    next = next_boundary(boundaries, end)
    if fits(end, next) { break }
    end = next
  }

  end
}

// Returns a boundary that's too far from `start` to fit, or else the document's end. Doubling the
// distance keeps the measure from being given the whole rest of the document for each piece.
fn horizon<E>(boundaries: Boundaries, start: Size, fits: fn(Size, Size) -> Bool fails E) -> Size
    fails E {
  last = boundaries.size - 1
  var end = next_boundary(boundaries, start)
  while end < last and fits(start, end) {
    end = next_boundary(boundaries, min(end + (end - start), last) - 1)
  }

  end
}

// Lists the boundaries after `start`, up to `end`, that have no higher one before them. However
// much fits, the last of its highest boundaries is among these.
fn rising_boundaries(boundaries: Boundaries, start: Size, end: Size) -> List<Size> {
  var rising = List<Size>(), highest: Boundary? = none
  for at in start + 1..end + 1 {
    boundary = boundaries[at] else continue
    if highest is some(earlier) and earlier.is_above(boundary) { continue }
    highest = boundary
    rising.push(at)
  }

  rising
}

pub fn next_boundary(boundaries: Boundaries, after: Size) -> Size {
  var at = after + 1
  while boundaries[at] is none { at += 1 }
  at
}
