// Finds how far one piece reaches: to the last of the highest boundaries that fit, or else over
// what can't be cut and is oversized.
//
// A longer range needn't make a larger piece, since a tokenizer may count a whole word as less
// than a part of it. So every range that's chosen is one that `fits` was asked about.

import ./boundary { Boundaries, Boundary, is_one_node, is_preferred, is_step, next_boundary }
import ./label { Label }
import ./span { Opening, Probe, Span }

// Returns the span up to the best boundary that fits, or else an oversized one.
pub fn next_span<E>(
  boundaries: Boundaries,
  opening: Opening,
  fits: fn(Probe) -> Bool fails E,
) -> Span fails E {
  require opening.start < boundaries.size - 1

  claim if succeeds {
    result.opening() == opening and result.start < result.end and respects(result, boundaries)
  }

  claim if succeeds { result.is_oversized == not fits(result.probe()) }

  claim if succeeds and result.is_oversized and opening.overlap == 0 {
    no_step_fits(result.start, result.end, result.label, boundaries, fits)
  }

  claim if succeeds { has_highest_end(result, boundaries, fits) }

  reach = horizon(boundaries, opening, fits)
  if highest_end(boundaries, opening, opening.start, reach, fits) is some(end) {
    return opening.span(end)
  }

  first_end = next_boundary(boundaries, opening.start)
  end = oversized_end(boundaries, first_end, boundaries.size - 1, opening.label, fits)
  Span { ..opening.span(end), is_oversized: not fits(opening.probe(end)) }
}

// Returns a boundary that's too far for the piece to fit, or else the document's end. Doubling the
// distance keeps the measure from being given the whole rest of the document for each piece.
pub fn horizon<E>(boundaries: Boundaries, opening: Opening, fits: fn(Probe) -> Bool fails E) -> Size
    fails E {
  require opening.start < boundaries.size - 1

  claim if succeeds {
    opening.start < result < boundaries.size and boundaries[result] is not none
  }

  claim if succeeds {
    result == boundaries.size - 1 or not fits(opening.probe(result))
  }

  last = boundaries.size - 1
  var end = next_boundary(boundaries, opening.start)
  while end < last and fits(opening.probe(end)) {
    end = next_boundary(boundaries, min(end + (end - opening.start), last) - 1)
  }

  end
}

// Of the boundaries after `after` and up to `reach` at which the piece fits, returns the last of
// the highest.
pub fn highest_end<E>(
  boundaries: Boundaries,
  opening: Opening,
  after: Size,
  reach: Size,
  fits: fn(Probe) -> Bool fails E,
) -> Size? fails E {
  require opening.start <= after < reach < boundaries.size and boundaries[reach] is not none

  claim if succeeds and result is some(end) { after < end <= reach and boundaries[end] is not none }

  claim if succeeds and result is some(end) { fits(opening.probe(end)) }
  claim if succeeds and result is none { not fits(opening.probe(next_boundary(boundaries, after))) }

  claim if succeeds and result is some(end) {
    every at in after + 1..reach + 1 {
      if has_room(opening, opening.start, at, boundaries, fits) {
        at == end or is_preferred(boundaries, end, at)
      }
    }
  }

  ends = rising_boundaries(boundaries, after, reach)
  fitting = ends.partition_point(end => fits(opening.probe(end)))
  if fitting == 0 { return none }

  // The room runs out by `stop`, and nothing before that beats the chosen boundary.
  spec stop = if fitting < ends.size { ends[fitting] } else { reach + 1 }
  prove ends[fitting - 1] < stop and is_best_before(stop, ends[fitting - 1], boundaries, after)
  ends[fitting - 1]
}

// Lists the boundaries after `start`, up to `end`, that have no higher one before them. However
// much fits, the last of its highest boundaries is among these.
fn rising_boundaries(boundaries: Boundaries, start: Size, end: Size) -> List<Size> {
  require start < end < boundaries.size

  claim are_rising(result, boundaries, start, end + 1)

  var rising = List<Size>(), highest: Boundary? = none
  for at in start + 1..end + 1 {
    // The list is right for the positions so far, and ends with the highest of them.
    invariant are_rising(rising, boundaries, start, at)
    invariant highest == if rising.is_empty() { none } else { boundaries[rising[rising.size - 1]] }

    boundary = boundaries[at] else continue
    if highest is some(earlier) and earlier.is_above(boundary) { continue }
    highest = boundary
    rising.push(at)
  }

  rising
}

// Says whether a span is one whole node, or a stretch of one text, of which no part would fit.
pub fn is_unbreakable<E>(
  span: Span,
  boundaries: Boundaries,
  fits: fn(Probe) -> Bool fails E,
) -> Bool fails E {
  claim if succeeds and result {
    is_one_node(boundaries, span.start + 1, span.end)
      and no_step_fits(span.start, span.end, span.label, boundaries, fits)
  }

  first_end = next_boundary(boundaries, span.start)
  not fits(Probe { start: span.start, end: first_end, label: span.label })
    and oversized_end(boundaries, first_end, span.end, span.label, fits) == span.end
}

// Extends an oversized character over those after it in the same text that don't fit either, until
// it reaches `stop`. Otherwise a context that leaves no room would be sent again with every
// character.
fn oversized_end<E>(
  boundaries: Boundaries,
  first_end: Size,
  stop: Size,
  label: Label?,
  fits: fn(Probe) -> Bool fails E,
) -> Size fails E {
  require first_end < boundaries.size
    and stop < boundaries.size
    and boundaries[first_end] is not none

  claim if succeeds {
    first_end <= result < boundaries.size and boundaries[result] is not none
  }

  claim if succeeds { is_one_node(boundaries, first_end, result) }
  claim if succeeds { no_step_fits(first_end, result, label, boundaries, fits) }

  var end = first_end
  while end < stop and boundaries[end]?.is_inside_text == true {
    next = next_boundary(boundaries, end)
    if fits(Probe { start: end, end: next, label }) { break }
    end = next
  }

  end
}

// The claims above are written in these terms.

// A span ends at a boundary, and an oversized one doesn't reach from one node into another.
pub spec fn respects(span: Span, boundaries: [Boundary?]) -> Bool {
  span.end < boundaries.size
    and boundaries[span.end] is not none
    and (not span.is_oversized or is_one_node(boundaries, span.start + 1, span.end))
}

pub spec fn no_step_fits<E>(
  start: Int,
  end: Int,
  label: Label?,
  boundaries: [Boundary?],
  fits: fn(Probe) -> Bool fails E,
) -> Bool {
  every from: Size, to: Size {
    if start <= from and to <= end and is_step(boundaries, from, to) {
      fits(Probe { start: from, end: to, label }) returns false
    }
  }
}

// The span ends at the last of the highest boundaries before the place where the room runs out.
pub spec fn has_highest_end<E>(
  span: Span,
  boundaries: [Boundary?],
  fits: fn(Probe) -> Bool fails E,
) -> Bool {
  every at in span.start + 1..boundaries.size {
    if has_room(span.opening(), span.start, at, boundaries, fits) {
      at == span.end or is_preferred(boundaries, span.end, at)
    }
  }
}

// The piece fits if it ends at any boundary after `after`, up to `end`. No other
// position is asked about, since it may be inside a character.
pub spec fn has_room<E>(
  opening: Opening,
  after: Size,
  end: Int,
  boundaries: [Boundary?],
  fits: fn(Probe) -> Bool fails E,
) -> Bool {
  every near in after + 1..min(end + 1, boundaries.size) {
    if boundaries[near] is not none { fits(opening.probe(near)) returns true }
  }
}

spec fn is_best_before(end: Int, chosen: Int, boundaries: [Boundary?], start: Int) -> Bool {
  every other in start + 1..end { other == chosen or is_preferred(boundaries, chosen, other) }
}

// Each of `rising` is preferred to every other position after `start` and before the next of them.
spec fn are_rising(rising: [Size], boundaries: [Boundary?], start: Int, end: Int) -> Bool {
  first = if rising.is_empty() { end } else { rising[0] }
  (every at, entry in boundaries {
    if start < at < first { entry is none }
  })
    and every index, chosen in rising {
      next = if index + 1 < rising.size { rising[index + 1] } else { end }
      start < chosen < next <= end <= boundaries.size
        and boundaries[chosen] is not none
        and is_best_before(next, chosen, boundaries, start)
    }
}
