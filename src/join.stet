// Joins blank spans that couldn't go on to any content to the span before them.

import ./binding { Binding }
import ./boundary { Boundaries, Boundary }
import ./content { has_content, is_blank }
import ./plan { best_span, does_no_needless_harm, is_best, is_finished, is_placed }
import ./reach { has_room }
import ./rival { ends_above_rivals }
import ./span { Probe, Span }

// A span with the blank ones that have joined it. `next` is the span after that, before anything
// has joined it, or none at the document's end.
pub data Stretch { span: Span, next: Span? }

// Joins the blank spans after `first` to it, if it isn't oversized and for as long as it fits. Any
// number of empty nodes may fit, so it takes them in growing strides, and doesn't measure for each.
pub fn stretch_from<E>(
  first: Span,
  edit boundaries: Boundaries,
  content: [Bool],
  binding: Binding,
  fits: fn(Probe) -> Bool fails E,
) -> Stretch fails E {
  spec is_ready = binding.goes_with(old boundaries) and is_placed(first, binding)

  claim if succeeds and is_ready { binding.goes_with(boundaries) }
  claim if succeeds and is_ready { is_laid_out(result, binding) }
  claim if succeeds and is_ready and is_best(first, binding, content, fits) {
    is_stretch(result, binding, content, fits)
  }

  claim if succeeds and is_ready {
    result.span == Span { ..first, end: result.span.end } and result.span.end >= first.end
  }

  var parts: List<Span> = [first], last: Size = 0, stride = 1
  while stride > 0 {
    invariant if is_ready { binding.goes_with(boundaries) }
    invariant if is_ready { are_parts(parts, binding) and parts[0] == first }
    invariant if is_ready {
      every at in 1..parts.size { is_best(parts[at], binding, content, fits) }
    }

    invariant if is_ready {
      last < parts.size and stride >= 0 and (last > 0 or stride <= 1)
    }

    invariant if is_ready { not has_content(content, first.end, parts[last].end) }
    invariant if is_ready {
      if last > 0 {
        not first.is_oversized
          and fits(Probe { ..first.probe(), end: parts[last].end }) returns true
      }
    }

    invariant if is_ready {
      if stride == 0 and last + 1 == parts.size { parts[last].end == binding.found.size - 1 }
    }

    invariant if is_ready {
      if stride == 0 and last + 1 < parts.size {
        refuses(Span { ..first, end: parts[last].end }, parts[last + 1], content, fits)
      }
    }

    plan_ahead(edit parts, last + stride, edit boundaries, content, binding, fits)
    if not first.is_oversized
        and parts.get(last + stride) is some(next)
        and is_blank(content, parts[last].end, next.end)
        and fits(Probe { ..first.probe(), end: next.end }) {
      last += stride
      stride *= 2
    } else {
      stride /= 2
    }
  }

  span = Span { ..first, end: parts[last].end }
  prove if is_ready and is_best(first, binding, content, fits) {
    is_finished(span, binding, content, fits)
  } by {
    holds_when_joined(span, first, parts[min(last, 1)], binding, content, fits)
    prove ends_above_rivals(span, binding.bonds, binding.found, content, fits)
    prove does_no_needless_harm(span, binding, content, fits)
  }

  Stretch { span, next: parts.get(last + 1) }
}

// Adds spans until there's one at index `wanted`, or it has added one with content, or the document
// has ended. Each is planned as the piece after the first, since it's only kept if those between
// have joined that.
fn plan_ahead<E>(
  edit parts: List<Span>,
  wanted: Int,
  edit boundaries: Boundaries,
  content: [Bool],
  binding: Binding,
  fits: fn(Probe) -> Bool fails E,
) fails E {
  spec is_ready = binding.goes_with(old boundaries) and are_parts(old parts, binding)

  claim if succeeds and is_ready { binding.goes_with(boundaries) }
  claim if succeeds and is_ready { are_parts(parts, binding) }
  claim if succeeds and is_ready {
    every at in old parts.size..parts.size { is_best(parts[at], binding, content, fits) }
  }

  claim if succeeds and is_ready {
    parts.size >= old parts.size and every at in 0..old parts.size { parts[at] == (old parts)[at] }
  }

  claim if succeeds and is_ready and parts.size <= wanted {
    last = parts[parts.size - 1]
    last.end == binding.found.size - 1
      or (parts.size > 1 and has_content(content, last.start, last.end))
  }

  while parts.size <= wanted {
    invariant if is_ready { binding.goes_with(boundaries) }
    invariant if is_ready { are_parts(parts, binding) }

    invariant if is_ready {
      every at in old parts.size..parts.size { is_best(parts[at], binding, content, fits) }
    }

    Span { start, end, .. } = parts[parts.size - 1]
    if end == boundaries.size - 1 { return }
    if parts.size > 1 and not is_blank(content, start, end) { return }
    parts.push(best_span(parts[0].opening().at(end), edit boundaries, content, binding, fits))
  }
}

// The claims above are written in these terms.

// The span runs up to the next piece, or to the end.
pub spec fn is_laid_out(stretch: Stretch, binding: Binding) -> Bool {
  is_placed(stretch.span, binding)
    and if stretch.next is some(span) {
      is_placed(span, binding) and span.opening() == stretch.span.opening().at(stretch.span.end)
    } else {
      stretch.span.end == binding.found.size - 1
    }
}

// The span is finished, and the next couldn't have joined it.
pub spec fn is_stretch<E>(
  stretch: Stretch,
  binding: Binding,
  content: [Bool],
  fits: fn(Probe) -> Bool fails E,
) -> Bool {
  is_finished(stretch.span, binding, content, fits)
    and if stretch.next is some(span) {
      is_best(span, binding, content, fits) and refuses(stretch.span, span, content, fits)
    }
}

// These follow each other, and those after the first are planned as the next piece.
spec fn are_parts(parts: [Span], binding: Binding) -> Bool {
  parts.size >= 1 and every index, part in parts {
    is_placed(part, binding)
      and (index == 0 or part.opening() == parts[0].opening().at(parts[index - 1].end))
      and every earlier in 0..index { parts[earlier].end <= part.start }
  }
}

// No blank span would have fit at the end of the one before.
pub spec fn none_can_join<E>(
  spans: [Span],
  boundaries: [Boundary?],
  content: [Bool],
  fits: fn(Probe) -> Bool fails E,
) -> Bool {
  every index in 1..spans.size {
    before = spans[index - 1]
    span = spans[index]
    has_content(content, span.start, span.end)
      or before.is_oversized
      or not has_room(before.opening(), span.start, span.end, boundaries, fits)
  }
}

// `span` has content, or can't join `before`.
pub spec fn refuses<E>(
  before: Span,
  span: Span,
  content: [Bool],
  fits: fn(Probe) -> Bool fails E,
) -> Bool {
  before.is_oversized
    or has_content(content, span.start, span.end)
    or fits(Probe { ..before.probe(), end: span.end }) returns false
}

// A joined span's own end is that of `first`, and `second` is the blank span that came after that.
proof fn holds_when_joined<E>(
  span: Span,
  first: Span,
  second: Span,
  binding: Binding,
  content: [Bool],
  fits: fn(Probe) -> Bool fails E,
) {
  require span == Span { ..first, end: span.end }, first.start < first.end <= span.end
  require not has_content(content, first.end, span.end), binding.found.size <= Size.largest()

  spec has_joined = second.opening() == first.opening().at(first.end)
    and second.end <= span.end
    and is_best(second, binding, content, fits)

  claim if is_best(first, binding, content, fits) and (span.end == first.end or has_joined) {
    ends_above_rivals(span, binding.bonds, binding.found, content, fits)
  }
}
