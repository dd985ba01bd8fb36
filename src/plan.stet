// Decides where to cut. It sees a document only as a row of positions, each of which may have a
// boundary before it, and asks `fits` about the piece that a range would make.
//
// A longer range needn't make a larger piece, since a tokenizer may count a whole word as less
// than a part of it. So every range that's chosen is one that was asked about.

part proofs/plan

import ./blank { has_content }
import ./bond { Binding }
import ./boundary { Boundary }
import ./overlap { Starts, are_overlaps_sound, stretch_with_overlap }

// One entry for each position, and a last one for the document's end, which is inside no text.
pub type Boundaries = List<Boundary?> where it.size >= 2 and it[it.size - 1]?.between == :nodes

// The positions that are new in a piece. It also has a copy of the `overlap` positions before
// those. If pieces have labels, the room in one depends on its `number`. Otherwise that's 0.
pub data Span {
  start: Size,
  end: Size,
  overlap: Size = 0,
  number: Size = 0,
  is_oversized: Bool = false,
}

// A piece whose end hasn't been chosen.
pub data Opening { start: Size, overlap: Size = 0, number: Size = 0 }

// A piece that `fits` is asked about. If there's an `amount`, the piece fits only if its overlap
// also adds no more than that to its size.
pub data Probe { start: Size, end: Size, overlap: Size = 0, number: Size = 0, amount: Int? = none }

pub fn Opening.span(self, end: Size) -> Span {
  Span { start: @start, end, overlap: @overlap, number: @number }
}

pub fn Opening.probe(self, end: Size) -> Probe {
  Probe { start: @start, end, overlap: @overlap, number: @number }
}

// Returns the piece that would start at `start`, with no overlap. That's this one or the next.
pub fn Opening.at(self, start: Size) -> Opening {
  // Each piece has a position, so no number is near the largest. But claims ask about any.
  next = min(@number + 1, Size.largest())
  Opening { start, number: if start == @start or @number == 0 { @number } else { next } }
}

pub fn Probe.span(self) -> Span {
  Span { start: @start, end: @end, overlap: @overlap, number: @number }
}

pub fn Span.opening(self) -> Opening {
  Opening { start: @start, overlap: @overlap, number: @number }
}

pub fn Span.probe(self) -> Probe { @opening().probe(@end) }

// `starts` is none if no overlap is wanted.
pub fn spans<E>(
  edit boundaries: Boundaries,
  content: [Bool],
  binding: Binding,
  starts: Starts?,
  fits: fn(Probe) -> Bool fails E,
) -> List<Span> fails E {
  spec is_ready = binding.goes_with(old boundaries) and binding.is_cut(0)

  // The spans follow each other from the first position to the last, and share none.
  claim if succeeds and is_ready {
    result.size >= 1 and are_consecutive(result, 0, binding.found.size - 1)
  }

  claim if succeeds and is_ready { are_numbered(result, binding.saved is not none) }
  claim if succeeds and is_ready {
    every span in result { is_placed(span, binding) }
  }

  claim if succeeds and is_ready {
    every span in result { is_finished(span, binding, content, fits) }
  }

  claim if succeeds and is_ready { blank.none_can_join(result, binding.found, content, fits) }
  claim if succeeds and is_ready { are_overlaps_sound(result, starts, content, fits) }

  var planned = List<Span>()
  first = Opening { start: 0, number: if binding.saved is none { 0 } else { 1 } }
  var next: Span? = best_span(first, edit boundaries, content, binding, fits)
  while next is some(plain) {
    invariant if is_ready { binding.goes_with(boundaries) }
    invariant if is_ready {
      are_consecutive(planned, 0, next?.start else (binding.found.size - 1))
    }

    invariant if is_ready {
      if next is some(span) {
        is_placed(span, binding)
          and span.overlap == 0
          and span.number == (if binding.saved is none { 0 } else { planned.size + 1 })
      }
    }

    invariant if is_ready {
      if next is some(span) {
        is_best(span, binding, content, fits)
          and if planned.last() is some(before) { blank.refuses(before, span, content, fits) }
      }
    }

    overlapped = if starts is some(places) and planned.last() is some(before) {
      stretch_with_overlap(before, plain, places, edit boundaries, content, binding, fits)
    } else {
      none
    }

    stretch = overlapped else stretch_from(plain, edit boundaries, content, binding, fits)
    prove if is_ready { is_stretch(stretch, binding, content, fits) }
    planned.push(stretch.span)
    next = stretch.next
  }

  planned
}

// A span with the blank ones that have joined it. `next` is the span after that, before anything
// has joined it, or none at the document's end.
pub data Stretch { span: Span, next: Span? }

// Joins the blank spans after `first` to it, if it isn't oversized and for as long as it fits. Any
// number of empty nodes may fit, so it takes them in growing strides, and doesn't measure for each.
pub fn stretch_from<E>(
  first: Span,
  edit boundaries: Boundaries,
  content: [Bool],
  binding: Binding,
  fits: fn(Probe) -> Bool fails E,
) -> Stretch fails E {
  spec is_ready = binding.goes_with(old boundaries) and is_placed(first, binding)

  claim if succeeds and is_ready { binding.goes_with(boundaries) }
  claim if succeeds and is_ready { is_laid_out(result, binding) }
  claim if succeeds and is_ready and is_best(first, binding, content, fits) {
    is_stretch(result, binding, content, fits)
  }

  claim if succeeds and is_ready {
    result.span == Span { ..first, end: result.span.end } and result.span.end >= first.end
  }

  var parts: List<Span> = [first], last: Size = 0, stride = 1
  while stride > 0 {
    invariant if is_ready { binding.goes_with(boundaries) }
    invariant if is_ready { are_parts(parts, binding) and parts[0] == first }
    invariant if is_ready {
      every at in 1..parts.size { is_best(parts[at], binding, content, fits) }
    }

    invariant if is_ready {
      last < parts.size and stride >= 0 and (last > 0 or stride <= 1)
    }

    invariant if is_ready { not has_content(content, first.end, parts[last].end) }
    invariant if is_ready {
      if last > 0 {
        not first.is_oversized
          and fits(Probe { ..first.probe(), end: parts[last].end }) returns true
      }
    }

    invariant if is_ready {
      if stride == 0 and last + 1 == parts.size { parts[last].end == binding.found.size - 1 }
    }

    invariant if is_ready {
      if stride == 0 and last + 1 < parts.size {
        blank.refuses(Span { ..first, end: parts[last].end }, parts[last + 1], content, fits)
      }
    }

    plan_ahead(edit parts, last + stride, edit boundaries, content, binding, fits)
    if not first.is_oversized
        and parts.get(last + stride) is some(next)
        and blank.is_blank(content, parts[last].end, next.end)
        and fits(Probe { ..first.probe(), end: next.end }) {
      last += stride
      stride *= 2
    } else {
      stride /= 2
    }
  }

  span = Span { ..first, end: parts[last].end }
  prove if is_ready and is_best(first, binding, content, fits) {
    is_finished(span, binding, content, fits)
  } by {
    holds_when_joined(span, first, parts[min(last, 1)], binding, content, fits)
  }

  Stretch { span, next: parts.get(last + 1) }
}

// Adds spans until there's one at index `wanted`, or it has added one with content, or the document
// has ended. Each is planned as the piece after the first, since it's only kept if those between
// have joined that.
fn plan_ahead<E>(
  edit parts: List<Span>,
  wanted: Int,
  edit boundaries: Boundaries,
  content: [Bool],
  binding: Binding,
  fits: fn(Probe) -> Bool fails E,
) fails E {
  spec is_ready = binding.goes_with(old boundaries) and are_parts(old parts, binding)

  claim if succeeds and is_ready { binding.goes_with(boundaries) }
  claim if succeeds and is_ready { are_parts(parts, binding) }
  claim if succeeds and is_ready {
    every at in old parts.size..parts.size { is_best(parts[at], binding, content, fits) }
  }

  claim if succeeds and is_ready {
    parts.size >= old parts.size and every at in 0..old parts.size { parts[at] == (old parts)[at] }
  }

  claim if succeeds and is_ready and parts.size <= wanted {
    last = parts[parts.size - 1]
    last.end == binding.found.size - 1
      or (parts.size > 1 and has_content(content, last.start, last.end))
  }

  while parts.size <= wanted {
    invariant if is_ready { binding.goes_with(boundaries) }
    invariant if is_ready { are_parts(parts, binding) }

    invariant if is_ready {
      every at in old parts.size..parts.size { is_best(parts[at], binding, content, fits) }
    }

    Span { start, end, .. } = parts[parts.size - 1]
    if end == boundaries.size - 1 { return }
    if parts.size > 1 and not blank.is_blank(content, start, end) { return }
    parts.push(best_span(parts[0].opening().at(end), edit boundaries, content, binding, fits))
  }
}

pub fn best_span<E>(
  opening: Opening,
  edit boundaries: Boundaries,
  content: [Bool],
  binding: Binding,
  fits: fn(Probe) -> Bool fails E,
) -> Span fails E {
  spec is_ready = binding.goes_with(old boundaries) and binding.can_open(opening)

  claim if succeeds and is_ready { binding.goes_with(boundaries) }
  claim if succeeds and is_ready { result.opening() == opening and is_placed(result, binding) }
  claim if succeeds
      and is_ready
      and (opening.overlap == 0
        or (not result.is_oversized and has_content(content, result.start, result.end))) {
    is_best(result, binding, content, fits)
  }

  saved = binding.saved else return span_as_bound(opening, boundaries, content, binding, fits)
  var reach = horizon(boundaries, opening, fits)
  loop {
    invariant if is_ready { binding.goes_with(boundaries) }
    invariant if is_ready {
      opening.start < reach < boundaries.size and boundaries[reach] is not none
    }

    bond.rebind(edit boundaries, saved, content, binding.bonds, opening, reach, fits)
    span = span_as_bound(opening, boundaries, content, binding, fits)
    if span.end <= reach { return span }

    // It's an oversized text, or a longer piece was smaller.
    reach = span.end
  }
}

fn span_as_bound<E>(
  opening: Opening,
  boundaries: Boundaries,
  content: [Bool],
  binding: Binding,
  fits: fn(Probe) -> Bool fails E,
) -> Span fails E {
  spec is_ready = binding.goes_with(boundaries) and binding.can_open(opening)

  claim if succeeds and is_ready {
    result.opening() == opening and result.start < result.end and respects(result, boundaries)
  }

  claim if succeeds
      and is_ready
      and (opening.number == 0
        or bond.is_bound_for(opening, result.end, boundaries, binding.found, binding.bonds, fits))
      and (opening.overlap == 0
        or (not result.is_oversized and has_content(content, result.start, result.end))) {
    is_best(result, binding, content, fits)
  }

  own = next_span(boundaries, opening, fits)
  span = blank.go_on(own, boundaries, content, binding.bond_starts, fits)
  prove if is_ready {
    if opening.number == 0 and binding.steps_fit(fits) {
      bond.is_bound_for(opening, span.end, boundaries, binding.found, binding.bonds, fits)
    }
  }

  prove if is_ready
      and (opening.number == 0
        or bond.is_bound_for(opening, span.end, boundaries, binding.found, binding.bonds, fits))
      and (opening.overlap == 0
        or (not span.is_oversized and has_content(content, span.start, span.end))) {
    is_best(span, binding, content, fits)
  } by {
    bond.hold_before_thinning(span, binding.bonds, boundaries, binding.found, content, fits)
  }

  span
}

fn next_span<E>(boundaries: Boundaries, opening: Opening, fits: fn(Probe) -> Bool fails E) -> Span
    fails E {
  require opening.start < boundaries.size - 1

  claim if succeeds {
    result.opening() == opening and result.start < result.end and respects(result, boundaries)
  }

  claim if succeeds { result.is_oversized == not fits(result.probe()) }

  claim if succeeds and result.is_oversized and opening.overlap == 0 {
    no_step_fits(result.start, result.end, result.number, boundaries, fits)
  }

  claim if succeeds { has_highest_end(result, boundaries, fits) }

  reach = horizon(boundaries, opening, fits)
  if highest_end(boundaries, opening, opening.start, reach, fits) is some(end) {
    return opening.span(end)
  }

  first_end = next_boundary(boundaries, opening.start)
  end = oversized_end(boundaries, first_end, boundaries.size - 1, opening.number, fits)
  Span { ..opening.span(end), is_oversized: not fits(opening.probe(end)) }
}

// Of the boundaries after `after` and up to `reach` at which the piece fits, returns the last of
// the highest.
pub fn highest_end<E>(
  boundaries: Boundaries,
  opening: Opening,
  after: Size,
  reach: Size,
  fits: fn(Probe) -> Bool fails E,
) -> Size? fails E {
  require opening.start <= after < reach < boundaries.size and boundaries[reach] is not none

  claim if succeeds and result is some(end) { after < end <= reach and boundaries[end] is not none }

  claim if succeeds and result is some(end) { fits(opening.probe(end)) }
  claim if succeeds and result is none { not fits(opening.probe(next_boundary(boundaries, after))) }

  claim if succeeds and result is some(end) {
    every at in after + 1..reach + 1 {
      if has_room(opening, opening.start, at, boundaries, fits) {
        at == end or is_preferred(boundaries, end, at)
      }
    }
  }

  ends = rising_boundaries(boundaries, after, reach)
  fitting = ends.partition_point(end => fits(opening.probe(end)))
  if fitting == 0 { return none }

  // The room runs out by `stop`, and nothing before that beats the chosen boundary.
  spec stop = if fitting < ends.size { ends[fitting] } else { reach + 1 }
  prove ends[fitting - 1] < stop and is_best_before(stop, ends[fitting - 1], boundaries, after)
  ends[fitting - 1]
}

// Says whether a span is one whole node, or a stretch of one text, of which no part would fit.
pub fn is_unbreakable<E>(
  span: Span,
  boundaries: Boundaries,
  fits: fn(Probe) -> Bool fails E,
) -> Bool fails E {
  claim if succeeds and result {
    is_one_node(boundaries, span.start + 1, span.end)
      and no_step_fits(span.start, span.end, span.number, boundaries, fits)
  }

  first_end = next_boundary(boundaries, span.start)
  not fits(Probe { start: span.start, end: first_end, number: span.number })
    and oversized_end(boundaries, first_end, span.end, span.number, fits) == span.end
}

// Extends an oversized character over those after it in the same text that don't fit either, until
// it reaches `stop`. Otherwise a context that leaves no room would be sent again with every
// character.
fn oversized_end<E>(
  boundaries: Boundaries,
  first_end: Size,
  stop: Size,
  number: Size,
  fits: fn(Probe) -> Bool fails E,
) -> Size fails E {
  require first_end < boundaries.size
    and stop < boundaries.size
    and boundaries[first_end] is not none

  claim if succeeds {
    first_end <= result < boundaries.size and boundaries[result] is not none
  }

  claim if succeeds { is_one_node(boundaries, first_end, result) }
  claim if succeeds { no_step_fits(first_end, result, number, boundaries, fits) }

  var end = first_end
  while end < stop and boundaries[end]?.is_inside_text == true {
    next = next_boundary(boundaries, end)
    if fits(Probe { start: end, end: next, number }) { break }
    end = next
  }

  end
}

// Returns a boundary that's too far for the piece to fit, or else the document's end. Doubling the
// distance keeps the measure from being given the whole rest of the document for each piece.
pub fn horizon<E>(boundaries: Boundaries, opening: Opening, fits: fn(Probe) -> Bool fails E) -> Size
    fails E {
  require opening.start < boundaries.size - 1

  claim if succeeds {
    opening.start < result < boundaries.size and boundaries[result] is not none
  }

  claim if succeeds {
    result == boundaries.size - 1 or not fits(opening.probe(result))
  }

  last = boundaries.size - 1
  var end = next_boundary(boundaries, opening.start)
  while end < last and fits(opening.probe(end)) {
    end = next_boundary(boundaries, min(end + (end - opening.start), last) - 1)
  }

  end
}

// Lists the boundaries after `start`, up to `end`, that have no higher one before them. However
// much fits, the last of its highest boundaries is among these.
fn rising_boundaries(boundaries: Boundaries, start: Size, end: Size) -> List<Size> {
  require start < end < boundaries.size

  claim are_rising(result, boundaries, start, end + 1)

  var rising = List<Size>(), highest: Boundary? = none
  for at in start + 1..end + 1 {
    // The list is right for the positions so far, and ends with the highest of them.
    invariant are_rising(rising, boundaries, start, at)
    invariant highest == if rising.is_empty() { none } else { boundaries[rising[rising.size - 1]] }

    boundary = boundaries[at] else continue
    if highest is some(earlier) and earlier.is_above(boundary) { continue }
    highest = boundary
    rising.push(at)
  }

  rising
}

pub fn next_boundary(boundaries: Boundaries, after: Size) -> Size {
  require after < boundaries.size - 1

  claim after < result < boundaries.size and boundaries[result] is not none
  claim every skipped in after + 1..result { boundaries[skipped] is none }

  var at = after + 1
  while boundaries[at] is none { at += 1 }
  at
}

// Returns where a piece would begin with the word at `position`, which is before any indentation.
// It looks no further back than `earliest`.
pub fn start_of_word(boundaries: Boundaries, earliest: Size, position: Size) -> Size {
  for at in reverse earliest + 1..position + 1 {
    if boundaries[at] is some(boundary) and boundary.between != :characters { return at }
  }

  earliest
}

// Returns the boundary that ends the word, looking from the one at `first` until it reaches `stop`.
pub fn end_of_word(boundaries: Boundaries, first: Size, stop: Size) -> Size {
  require first < boundaries.size and stop < boundaries.size and boundaries[first] is not none

  claim first <= result < boundaries.size and boundaries[result] is not none
  claim every at in first..result { not ends_word(boundaries, at) }

  var end = first
  while end < stop and boundaries[end]?.between == :characters {
    end = next_boundary(boundaries, end)
  }

  end
}

// Returns the boundary after the last content from `start` up to the boundary at `word_end`.
pub fn end_of_letters(
  boundaries: Boundaries,
  content: [Bool],
  start: Size,
  word_end: Size,
) -> Size? {
  next_boundary(boundaries, start + try content[start..word_end].find_last(true))
}

// The claims above are written in these terms.

pub spec fn are_consecutive(planned: [Span], start: Int, end: Int) -> Bool {
  end == (if planned.is_empty() { start } else { planned[planned.size - 1].end })
    and every index, span in planned {
      span.start < span.end
        and span.start == if index == 0 { start } else { planned[index - 1].end }
    }
}

pub spec fn are_numbered(planned: [Span], is_numbered: Bool) -> Bool {
  every index, span in planned {
    span.number == if is_numbered { index + 1 } else { 0 }
  }
}

// This holds of a span before anything joins it.
pub spec fn is_best<E>(
  span: Span,
  binding: Binding,
  content: [Bool],
  fits: fn(Probe) -> Bool fails E,
) -> Bool {
  does_no_needless_harm(span, binding, content, fits)
    and bond.beats_rivals(span.opening(), span.end, binding.bonds, binding.found, content, fits)
}

// This holds of it afterward.
pub spec fn is_finished<E>(
  span: Span,
  binding: Binding,
  content: [Bool],
  fits: fn(Probe) -> Bool fails E,
) -> Bool {
  opaque

  does_no_needless_harm(span, binding, content, fits)
    and bond.ends_above_rivals(span, binding.bonds, binding.found, content, fits)
}

// A span is flagged just if it doesn't fit, and is oversized or blank only if it has to be. If it's
// numbered, it strands nothing.
pub spec fn does_no_needless_harm<E>(
  span: Span,
  binding: Binding,
  content: [Bool],
  fits: fn(Probe) -> Bool fails E,
) -> Bool {
  fits(span.probe()) returns does_fit
    and span.is_oversized != does_fit
    and (if span.is_oversized and binding.steps_fit(fits) {
      is_one_node(binding.found, span.start + 1, span.end)
        and no_step_fits(span.start, span.end, span.number, binding.found, fits)
    })
    and (has_content(content, span.start, span.end)
      or bond.cannot_go_on(
        span.opening().at(span.start),
        binding.bonds,
        binding.found,
        content,
        fits,
      ))
    and (span.number == 0 or bond.keeps_bonds(span, binding.bonds, binding.found, content, fits))
}

// These follow each other, and those after the first are planned as the next piece.
spec fn are_parts(parts: [Span], binding: Binding) -> Bool {
  parts.size >= 1 and every index, part in parts {
    is_placed(part, binding)
      and (index == 0 or part.opening() == parts[0].opening().at(parts[index - 1].end))
      and every earlier in 0..index { parts[earlier].end <= part.start }
  }
}

// The span starts and ends where a piece may.
pub spec fn is_placed(span: Span, binding: Binding) -> Bool {
  binding.can_open(span.opening())
    and span.start < span.end < binding.found.size
    and binding.is_cut(span.end)
    and binding.found[span.end] is not none
}

// The span runs up to the next piece, or to the end.
pub spec fn is_laid_out(stretch: Stretch, binding: Binding) -> Bool {
  is_placed(stretch.span, binding)
    and if stretch.next is some(span) {
      is_placed(span, binding) and span.opening() == stretch.span.opening().at(stretch.span.end)
    } else {
      stretch.span.end == binding.found.size - 1
    }
}

// The span is finished, and the next couldn't have joined it.
pub spec fn is_stretch<E>(
  stretch: Stretch,
  binding: Binding,
  content: [Bool],
  fits: fn(Probe) -> Bool fails E,
) -> Bool {
  is_finished(stretch.span, binding, content, fits)
    and if stretch.next is some(span) {
      is_best(span, binding, content, fits) and blank.refuses(stretch.span, span, content, fits)
    }
}

// A span ends at a boundary, and an oversized one doesn't reach from one node into another.
pub spec fn respects(span: Span, boundaries: [Boundary?]) -> Bool {
  span.end < boundaries.size
    and boundaries[span.end] is not none
    and (not span.is_oversized or is_one_node(boundaries, span.start + 1, span.end))
}

pub spec fn is_one_node(boundaries: [Boundary?], first: Int, end: Int) -> Bool {
  every at, entry in boundaries {
    if first <= at < end and entry is some(boundary) { boundary.is_inside_text }
  }
}

pub spec fn ends_word(boundaries: [Boundary?], at: Int) -> Bool {
  boundaries.get(at) is some(some(boundary))
    and (boundary.between != :characters or at == boundaries.size - 1)
}

// These are neighboring boundaries, so what's between them is the least that a piece can hold.
pub spec fn is_step(boundaries: [Boundary?], from: Int, to: Int) -> Bool {
  0 <= from < to < boundaries.size
    and boundaries[from] is not none
    and boundaries[to] is not none
    and every at in from + 1..to { boundaries[at] is none }
}

pub spec fn no_step_fits<E>(
  start: Int,
  end: Int,
  number: Size,
  boundaries: [Boundary?],
  fits: fn(Probe) -> Bool fails E,
) -> Bool {
  every from: Size, to: Size {
    if start <= from and to <= end and is_step(boundaries, from, to) {
      fits(Probe { start: from, end: to, number }) returns false
    }
  }
}

// The span ends at the last of the highest boundaries before the place where the room runs out.
pub spec fn has_highest_end<E>(
  span: Span,
  boundaries: [Boundary?],
  fits: fn(Probe) -> Bool fails E,
) -> Bool {
  every at in span.start + 1..boundaries.size {
    if has_room(span.opening(), span.start, at, boundaries, fits) {
      at == span.end or is_preferred(boundaries, span.end, at)
    }
  }
}

// The piece fits if it ends at any boundary after `after`, up to `end`. No other
// position is asked about, since it may be inside a character.
pub spec fn has_room<E>(
  opening: Opening,
  after: Size,
  end: Int,
  boundaries: [Boundary?],
  fits: fn(Probe) -> Bool fails E,
) -> Bool {
  every near in after + 1..min(end + 1, boundaries.size) {
    if boundaries[near] is not none { fits(opening.probe(near)) returns true }
  }
}

// There's a boundary at `chosen`, and any at `other` is lower, or is as high and comes earlier.
pub spec fn is_preferred(boundaries: [Boundary?], chosen: Int, other: Int) -> Bool {
  if not (0 <= chosen < boundaries.size and 0 <= other < boundaries.size) { return false }
  winner = boundaries[chosen] else return false
  loser = boundaries[other] else return true
  if other < chosen { not loser.is_above(winner) } else { winner.is_above(loser) }
}

spec fn is_best_before(end: Int, chosen: Int, boundaries: [Boundary?], start: Int) -> Bool {
  every other in start + 1..end { other == chosen or is_preferred(boundaries, chosen, other) }
}

// Each of `rising` is preferred to every other position after `start` and before the next of them.
spec fn are_rising(rising: [Size], boundaries: [Boundary?], start: Int, end: Int) -> Bool {
  first = if rising.is_empty() { end } else { rising[0] }
  (every at, entry in boundaries {
    if start < at < first { entry is none }
  })
    and every index, chosen in rising {
      next = if index + 1 < rising.size { rising[index + 1] } else { end }
      start < chosen < next <= end <= boundaries.size
        and boundaries[chosen] is not none
        and is_best_before(next, chosen, boundaries, start)
    }
}
