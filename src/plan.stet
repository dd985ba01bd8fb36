// Decides where to cut. It sees a document only as a row of positions, each of which may have a
// boundary before it, and asks `fits` about the piece that a range would make.

part proofs/plan

import ./blank { none_can_join }
import ./bond {
  Binding, beats_rivals, cannot_go_on, ends_above_rivals, hold_before_thinning, is_bound_for,
  keeps_bonds, rebind,
}
import ./boundary { Boundaries, is_one_node }
import ./content { has_content, is_blank }
import ./overlap { Starts, are_overlaps_sound, stretch_with_overlap }
import ./reach { horizon, next_span, no_step_fits, respects }
import ./span { Opening, Probe, Span, are_consecutive, are_numbered }

// `starts` is none if no overlap is wanted.
pub fn spans<E>(
  edit boundaries: Boundaries,
  content: [Bool],
  binding: Binding,
  starts: Starts?,
  fits: fn(Probe) -> Bool fails E,
) -> List<Span> fails E {
  spec is_ready = binding.goes_with(old boundaries) and binding.is_cut(0)

  // The spans follow each other from the first position to the last, and share none.
  claim if succeeds and is_ready {
    result.size >= 1 and are_consecutive(result, 0, binding.found.size - 1)
  }

  claim if succeeds and is_ready { are_numbered(result, binding.saved is not none) }
  claim if succeeds and is_ready {
    every span in result { is_placed(span, binding) }
  }

  claim if succeeds and is_ready {
    every span in result { is_finished(span, binding, content, fits) }
  }

  claim if succeeds and is_ready { none_can_join(result, binding.found, content, fits) }
  claim if succeeds and is_ready { are_overlaps_sound(result, starts, content, fits) }

  var planned = List<Span>()
  first = Opening { start: 0, number: if binding.saved is none { 0 } else { 1 } }
  var next: Span? = best_span(first, edit boundaries, content, binding, fits)
  while next is some(plain) {
    invariant if is_ready { binding.goes_with(boundaries) }
    invariant if is_ready {
      are_consecutive(planned, 0, next?.start else (binding.found.size - 1))
    }

    invariant if is_ready {
      if next is some(span) {
        is_placed(span, binding)
          and span.overlap == 0
          and span.number == (if binding.saved is none { 0 } else { planned.size + 1 })
      }
    }

    invariant if is_ready {
      if next is some(span) {
        is_best(span, binding, content, fits)
          and if planned.last() is some(before) { blank.refuses(before, span, content, fits) }
      }
    }

    overlapped = if starts is some(places) and planned.last() is some(before) {
      stretch_with_overlap(before, plain, places, edit boundaries, content, binding, fits)
    } else {
      none
    }

    stretch = overlapped else stretch_from(plain, edit boundaries, content, binding, fits)
    prove if is_ready { is_stretch(stretch, binding, content, fits) }
    planned.push(stretch.span)
    next = stretch.next
  }

  planned
}

// A span with the blank ones that have joined it. `next` is the span after that, before anything
// has joined it, or none at the document's end.
pub data Stretch { span: Span, next: Span? }

// Joins the blank spans after `first` to it, if it isn't oversized and for as long as it fits. Any
// number of empty nodes may fit, so it takes them in growing strides, and doesn't measure for each.
pub fn stretch_from<E>(
  first: Span,
  edit boundaries: Boundaries,
  content: [Bool],
  binding: Binding,
  fits: fn(Probe) -> Bool fails E,
) -> Stretch fails E {
  spec is_ready = binding.goes_with(old boundaries) and is_placed(first, binding)

  claim if succeeds and is_ready { binding.goes_with(boundaries) }
  claim if succeeds and is_ready { is_laid_out(result, binding) }
  claim if succeeds and is_ready and is_best(first, binding, content, fits) {
    is_stretch(result, binding, content, fits)
  }

  claim if succeeds and is_ready {
    result.span == Span { ..first, end: result.span.end } and result.span.end >= first.end
  }

  var parts: List<Span> = [first], last: Size = 0, stride = 1
  while stride > 0 {
    invariant if is_ready { binding.goes_with(boundaries) }
    invariant if is_ready { are_parts(parts, binding) and parts[0] == first }
    invariant if is_ready {
      every at in 1..parts.size { is_best(parts[at], binding, content, fits) }
    }

    invariant if is_ready {
      last < parts.size and stride >= 0 and (last > 0 or stride <= 1)
    }

    invariant if is_ready { not has_content(content, first.end, parts[last].end) }
    invariant if is_ready {
      if last > 0 {
        not first.is_oversized
          and fits(Probe { ..first.probe(), end: parts[last].end }) returns true
      }
    }

    invariant if is_ready {
      if stride == 0 and last + 1 == parts.size { parts[last].end == binding.found.size - 1 }
    }

    invariant if is_ready {
      if stride == 0 and last + 1 < parts.size {
        blank.refuses(Span { ..first, end: parts[last].end }, parts[last + 1], content, fits)
      }
    }

    plan_ahead(edit parts, last + stride, edit boundaries, content, binding, fits)
    if not first.is_oversized
        and parts.get(last + stride) is some(next)
        and is_blank(content, parts[last].end, next.end)
        and fits(Probe { ..first.probe(), end: next.end }) {
      last += stride
      stride *= 2
    } else {
      stride /= 2
    }
  }

  span = Span { ..first, end: parts[last].end }
  prove if is_ready and is_best(first, binding, content, fits) {
    is_finished(span, binding, content, fits)
  } by {
    holds_when_joined(span, first, parts[min(last, 1)], binding, content, fits)
  }

  Stretch { span, next: parts.get(last + 1) }
}

// Adds spans until there's one at index `wanted`, or it has added one with content, or the document
// has ended. Each is planned as the piece after the first, since it's only kept if those between
// have joined that.
fn plan_ahead<E>(
  edit parts: List<Span>,
  wanted: Int,
  edit boundaries: Boundaries,
  content: [Bool],
  binding: Binding,
  fits: fn(Probe) -> Bool fails E,
) fails E {
  spec is_ready = binding.goes_with(old boundaries) and are_parts(old parts, binding)

  claim if succeeds and is_ready { binding.goes_with(boundaries) }
  claim if succeeds and is_ready { are_parts(parts, binding) }
  claim if succeeds and is_ready {
    every at in old parts.size..parts.size { is_best(parts[at], binding, content, fits) }
  }

  claim if succeeds and is_ready {
    parts.size >= old parts.size and every at in 0..old parts.size { parts[at] == (old parts)[at] }
  }

  claim if succeeds and is_ready and parts.size <= wanted {
    last = parts[parts.size - 1]
    last.end == binding.found.size - 1
      or (parts.size > 1 and has_content(content, last.start, last.end))
  }

  while parts.size <= wanted {
    invariant if is_ready { binding.goes_with(boundaries) }
    invariant if is_ready { are_parts(parts, binding) }

    invariant if is_ready {
      every at in old parts.size..parts.size { is_best(parts[at], binding, content, fits) }
    }

    Span { start, end, .. } = parts[parts.size - 1]
    if end == boundaries.size - 1 { return }
    if parts.size > 1 and not is_blank(content, start, end) { return }
    parts.push(best_span(parts[0].opening().at(end), edit boundaries, content, binding, fits))
  }
}

pub fn best_span<E>(
  opening: Opening,
  edit boundaries: Boundaries,
  content: [Bool],
  binding: Binding,
  fits: fn(Probe) -> Bool fails E,
) -> Span fails E {
  spec is_ready = binding.goes_with(old boundaries) and binding.can_open(opening)

  claim if succeeds and is_ready { binding.goes_with(boundaries) }
  claim if succeeds and is_ready { result.opening() == opening and is_placed(result, binding) }
  claim if succeeds
      and is_ready
      and (opening.overlap == 0
        or (not result.is_oversized and has_content(content, result.start, result.end))) {
    is_best(result, binding, content, fits)
  }

  saved = binding.saved else return span_as_bound(opening, boundaries, content, binding, fits)
  var reach = horizon(boundaries, opening, fits)
  loop {
    invariant if is_ready { binding.goes_with(boundaries) }
    invariant if is_ready {
      opening.start < reach < boundaries.size and boundaries[reach] is not none
    }

    rebind(edit boundaries, saved, content, binding.bonds, opening, reach, fits)
    span = span_as_bound(opening, boundaries, content, binding, fits)
    if span.end <= reach { return span }

    // It's an oversized text, or a longer piece was smaller.
    reach = span.end
  }
}

fn span_as_bound<E>(
  opening: Opening,
  boundaries: Boundaries,
  content: [Bool],
  binding: Binding,
  fits: fn(Probe) -> Bool fails E,
) -> Span fails E {
  spec is_ready = binding.goes_with(boundaries) and binding.can_open(opening)

  claim if succeeds and is_ready {
    result.opening() == opening and result.start < result.end and respects(result, boundaries)
  }

  claim if succeeds
      and is_ready
      and (opening.number == 0
        or is_bound_for(opening, result.end, boundaries, binding.found, binding.bonds, fits))
      and (opening.overlap == 0
        or (not result.is_oversized and has_content(content, result.start, result.end))) {
    is_best(result, binding, content, fits)
  }

  own = next_span(boundaries, opening, fits)
  span = blank.go_on(own, boundaries, content, binding.bond_starts, fits)
  prove if is_ready {
    if opening.number == 0 and binding.steps_fit(fits) {
      is_bound_for(opening, span.end, boundaries, binding.found, binding.bonds, fits)
    }
  }

  prove if is_ready
      and (opening.number == 0
        or is_bound_for(opening, span.end, boundaries, binding.found, binding.bonds, fits))
      and (opening.overlap == 0
        or (not span.is_oversized and has_content(content, span.start, span.end))) {
    is_best(span, binding, content, fits)
  } by {
    hold_before_thinning(span, binding.bonds, boundaries, binding.found, content, fits)
  }

  span
}

// The claims above are written in these terms.

// This holds of a span before anything joins it.
pub spec fn is_best<E>(
  span: Span,
  binding: Binding,
  content: [Bool],
  fits: fn(Probe) -> Bool fails E,
) -> Bool {
  does_no_needless_harm(span, binding, content, fits)
    and beats_rivals(span.opening(), span.end, binding.bonds, binding.found, content, fits)
}

// This holds of it afterward.
pub spec fn is_finished<E>(
  span: Span,
  binding: Binding,
  content: [Bool],
  fits: fn(Probe) -> Bool fails E,
) -> Bool {
  opaque

  does_no_needless_harm(span, binding, content, fits)
    and ends_above_rivals(span, binding.bonds, binding.found, content, fits)
}

// A span is flagged just if it doesn't fit, and is oversized or blank only if it has to be. If it's
// numbered, it strands nothing.
pub spec fn does_no_needless_harm<E>(
  span: Span,
  binding: Binding,
  content: [Bool],
  fits: fn(Probe) -> Bool fails E,
) -> Bool {
  fits(span.probe()) returns does_fit
    and span.is_oversized != does_fit
    and (if span.is_oversized and binding.steps_fit(fits) {
      is_one_node(binding.found, span.start + 1, span.end)
        and no_step_fits(span.start, span.end, span.number, binding.found, fits)
    })
    and (has_content(content, span.start, span.end)
      or cannot_go_on(span.opening().at(span.start), binding.bonds, binding.found, content, fits))
    and (span.number == 0 or keeps_bonds(span, binding.bonds, binding.found, content, fits))
}

// These follow each other, and those after the first are planned as the next piece.
spec fn are_parts(parts: [Span], binding: Binding) -> Bool {
  parts.size >= 1 and every index, part in parts {
    is_placed(part, binding)
      and (index == 0 or part.opening() == parts[0].opening().at(parts[index - 1].end))
      and every earlier in 0..index { parts[earlier].end <= part.start }
  }
}

// The span starts and ends where a piece may.
pub spec fn is_placed(span: Span, binding: Binding) -> Bool {
  binding.can_open(span.opening())
    and span.start < span.end < binding.found.size
    and binding.is_cut(span.end)
    and binding.found[span.end] is not none
}

// The span runs up to the next piece, or to the end.
pub spec fn is_laid_out(stretch: Stretch, binding: Binding) -> Bool {
  is_placed(stretch.span, binding)
    and if stretch.next is some(span) {
      is_placed(span, binding) and span.opening() == stretch.span.opening().at(stretch.span.end)
    } else {
      stretch.span.end == binding.found.size - 1
    }
}

// The span is finished, and the next couldn't have joined it.
pub spec fn is_stretch<E>(
  stretch: Stretch,
  binding: Binding,
  content: [Bool],
  fits: fn(Probe) -> Bool fails E,
) -> Bool {
  is_finished(stretch.span, binding, content, fits)
    and if stretch.next is some(span) {
      is_best(span, binding, content, fits) and blank.refuses(stretch.span, span, content, fits)
    }
}
