// Adds cuts to a plan that has fewer pieces than its labels say. The plan's own cuts stay. But each
// piece after an added cut gets another number, and so other room, and the cut only serves if none
// of them would then have to be cut again.

part added_search

import ./bond { Bond }
import ./boundary { Boundaries, Boundary, is_one_node }
import ./content { find_content, find_last_content }
import ./harm { Cut, Places }
import ./label { Label }
import ./overlap { Starts, is_taken_from, with_overlap }
import ./reach { is_unbreakable, no_step_fits }
import ./span { Probe, Span, are_consecutive, are_numbered }

// Returns `count` spans, or none if it finds no cuts that serve.
pub fn with_cuts<E>(
  spans: [Span],
  count: Size,
  boundaries: Boundaries,
  content: [Bool],
  bonds: [Bond],
  starts: Starts?,
  fits: fn(Probe) -> Bool fails E,
) -> List<Span>? fails E {
  require 1 <= spans.size < count
  spec first_label = Label { number: 1, count }
  spec is_ready = are_consecutive(spans, 0, boundaries.size - 1)
    and are_numbered(spans, first_label)
    and every span in spans { span.end < boundaries.size }

  claim if succeeds and is_ready and result is some(planned) {
    planned.size == count
      and are_consecutive(planned, 0, boundaries.size - 1)
      and are_numbered(planned, first_label)
  }

  claim if succeeds and is_ready and result is some(planned) {
    are_kept_or_remade(planned, spans, boundaries, content, starts, fits)
  }

  places = Places.new(spans, boundaries, content, bonds)
  draft = Draft { spans, count, boundaries, content, places, starts }
  cuts = try draft.choose_cuts(count - spans.size, fits)

  unchanged = spans.partition_point(span => span.end < cuts[cuts.size - 1])
  var planned = copy spans[..unchanged]
  ends = (spans[unchanged..].map(span => span.end) + cuts).sorted()
  for index, end in ends {
    invariant planned.size == unchanged + index
    invariant if is_ready {
      are_consecutive(planned, 0, planned.last()?.end else 0) and are_numbered(planned, first_label)
    }

    invariant if index > 0 { planned[planned.size - 1].end == ends[index - 1] }
    invariant if is_ready {
      are_kept_or_remade(planned, spans, boundaries, content, starts, fits)
    }

    plain = Span {
      start: planned.last()?.end else 0,
      end,
      label: Label { number: planned.size + 1, count },
    }

    // A piece that's no longer oversized may give the next an overlap that it has no room for.
    span =
      draft.as_one_piece(planned.last(), plain, fits) else draft.as_one_piece(none, plain, fits)
    planned.push(try span)
  }

  planned
}

// A plan that has fewer spans than the `count` that its labels say.
data Draft {
  spans: [Span],
  count: Size,
  boundaries: read Boundaries,
  content: [Bool],
  places: read Places,
  starts: read Starts?,
}

// Gives `plain` its overlap or its flag. Returns none if it would have to be cut.
fn Draft.as_one_piece<E>(self, before: Span?, plain: Span, fits: fn(Probe) -> Bool fails E) -> Span?
    fails E {
  require plain.start < plain.end < @boundaries.size
    and plain.overlap == 0
    and not plain.is_oversized

  claim if succeeds and result is some(span) {
    span.start == plain.start and span.end == plain.end and span.label == plain.label
  }

  claim if succeeds and result is some(span) {
    has_right_flag_and_overlap(before, span, @boundaries, @content, @starts, fits)
  }

  if not fits(plain.probe()) {
    if not is_unbreakable(plain, @boundaries, fits) { return none }
    return Span { ..plain, is_oversized: true }
  }

  starts = @starts else return plain
  previous = before else return plain
  with_overlap(previous, plain, starts, @boundaries, @content, at => @places.strands[at], fits)
}

// The claims above are written in these terms.

// Each span is one of the `earlier`, as is the one before it, or else has the right flag and
// overlap.
pub spec fn are_kept_or_remade<E>(
  spans: [Span],
  earlier: [Span],
  boundaries: [Boundary?],
  content: [Bool],
  starts: Starts?,
  fits: fn(Probe) -> Bool fails E,
) -> Bool {
  every index, span in spans {
    before: Span? = spans.get(index - 1)
    span.end < boundaries.size
      and ((earlier.get(index) == span and earlier.get(index - 1) == before)
        or has_right_flag_and_overlap(before, span, boundaries, content, starts, fits))
  }
}

spec fn has_right_flag_and_overlap<E>(
  before: Span?,
  span: Span,
  boundaries: [Boundary?],
  content: [Bool],
  starts: Starts?,
  fits: fn(Probe) -> Bool fails E,
) -> Bool {
  if span.overlap > 0 {
    return before is some(previous)
      and starts is some(places)
      and is_taken_from(previous, span, places, content, fits)
  }

  fits(span.probe()) returns does_fit
    and span.is_oversized != does_fit
    and if span.is_oversized {
      is_one_node(boundaries, span.start + 1, span.end)
        and no_step_fits(span.start, span.end, span.label, boundaries, fits)
    }
}
