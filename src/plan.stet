// Decides where to cut. It sees a document only as a row of positions, each of which may have a
// boundary before it, and asks `fits` about the piece that a range would make.

import ./binding { Binding, is_bound_for, rebind, start_at_edges }
import ./blank
import ./bond { Bond }
import ./boundary { Boundaries, is_one_node }
import ./content { has_content }
import ./join { is_stretch, none_can_join, stretch_from }
import ./label { Label, can_be_first, is_label_at }
import ./overlap { Starts, are_overlaps_sound, stretch_with_overlap }
import ./reach { horizon, next_span, no_step_fits, respects }
import ./rival {
  beats_rivals, cannot_go_on, ends_above_rivals, hold_before_thinning, hold_in_any_order,
  none_blank_needlessly, none_cut_too_low, none_stranded_if_kept,
}
import ./span { Opening, Probe, Span, are_consecutive, are_numbered }
import ./stranding { keeps_bonds, none_stranded }

// Binds the nodes, and plans all of the spans. `starts` is none if no overlap is wanted.
pub fn spans<E>(
  take boundaries: Boundaries,
  content: [Bool],
  bonds: [Bond],
  starts: Starts?,
  first_label: Label?,
  fits: fn(Probe) -> Bool fails E,
) -> List<Span> fails E {
  spec is_ready = (old boundaries)[0] is not none
    and start_at_edges(bonds, old boundaries)
    and can_be_first(first_label)

  claim if succeeds and is_ready {
    are_consecutive(result, 0, boundaries.size - 1) and every span in result {
      span.end < boundaries.size and boundaries[span.end] is not none
    }
  }

  claim if succeeds and is_ready {
    every span in result {
      fits(span.probe()) returns does_fit and span.is_oversized != does_fit
    }
  }

  claim if succeeds and is_ready { result.size >= 1 and are_numbered(result, first_label) }
  claim if succeeds and is_ready and first_label is none {
    none_stranded(result, bonds, boundaries, fits)
  }

  claim if succeeds and is_ready and first_label is not none {
    every span in result { keeps_bonds(span, bonds, boundaries, content, fits) }
  }

  claim if succeeds and is_ready { none_cut_too_low(result, bonds, boundaries, content, fits) }

  claim if succeeds and is_ready {
    none_blank_needlessly(result, bonds, boundaries, content, fits)
  }

  claim if succeeds and is_ready {
    every span in result {
      if span.is_oversized {
        is_one_node(boundaries, span.start + 1, span.end)
          and no_step_fits(span.start, span.end, span.label, boundaries, fits)
      }
    }
  }

  claim if succeeds and is_ready { are_overlaps_sound(result, starts, content, fits) }

  binding = Binding.new(edit boundaries, content, bonds, first_label, fits)
  planned = spans_in_turn(edit boundaries, content, binding, starts, fits)
  prove every span in planned {
    if is_ready {
      does_no_needless_harm(span, binding, content, fits)
        and ends_above_rivals(span, binding.bonds, binding.found, content, fits)
    }
  } by {
    unfold is_finished(span, binding, content, fits) 1
  }

  prove if is_ready {
    if first_label is not none {
      every span in planned {
        keeps_bonds(span, binding.bonds, binding.found, content, fits)
      }
    }
  }

  prove if is_ready and first_label is none {
    none_stranded(planned, binding.bonds, binding.found, fits)
  } by {
    none_stranded_if_kept(planned, binding.bonds, binding.cuts, binding.found, fits)
  }

  proof hold_in_any_order(planned, binding.bonds, bonds, binding.found, content, fits)
  planned
}

// Plans each span from the end of the one before.
fn spans_in_turn<E>(
  edit boundaries: Boundaries,
  content: [Bool],
  binding: Binding,
  starts: Starts?,
  fits: fn(Probe) -> Bool fails E,
) -> List<Span> fails E {
  spec is_ready =
    binding.goes_with(old boundaries) and binding.is_cut(0) and can_be_first(binding.first_label)

  // The spans follow each other from the first position to the last, and share none.
  claim if succeeds and is_ready {
    result.size >= 1 and are_consecutive(result, 0, binding.found.size - 1)
  }

  claim if succeeds and is_ready { are_numbered(result, binding.first_label) }
  claim if succeeds and is_ready {
    every span in result { is_placed(span, binding) }
  }

  claim if succeeds and is_ready {
    every span in result { is_finished(span, binding, content, fits) }
  }

  claim if succeeds and is_ready { none_can_join(result, binding.found, content, fits) }
  claim if succeeds and is_ready { are_overlaps_sound(result, starts, content, fits) }

  var planned = List<Span>()
  first = Opening { start: 0, label: binding.first_label }
  var next: Span? = best_span(first, edit boundaries, content, binding, fits)
  while next is some(plain) {
    invariant if is_ready { binding.goes_with(boundaries) }
    invariant if is_ready {
      are_consecutive(planned, 0, next?.start else (binding.found.size - 1))
    }

    invariant if is_ready {
      if next is some(span) {
        is_placed(span, binding)
          and span.overlap == 0
          and is_label_at(span.label, planned.size, binding.first_label)
      }
    }

    invariant if is_ready {
      if next is some(span) {
        is_best(span, binding, content, fits)
          and if planned.last() is some(before) { join.refuses(before, span, content, fits) }
      }
    }

    overlapped = if starts is some(places) and planned.last() is some(before) {
      stretch_with_overlap(before, plain, places, edit boundaries, content, binding, fits)
    } else {
      none
    }

    stretch = overlapped else stretch_from(plain, edit boundaries, content, binding, fits)
    prove if is_ready { is_stretch(stretch, binding, content, fits) }
    planned.push(stretch.span)
    next = stretch.next
  }

  planned
}

// Chooses where a piece ends, before anything joins it.
pub fn best_span<E>(
  opening: Opening,
  edit boundaries: Boundaries,
  content: [Bool],
  binding: Binding,
  fits: fn(Probe) -> Bool fails E,
) -> Span fails E {
  spec is_ready = binding.goes_with(old boundaries) and binding.can_open(opening)

  claim if succeeds and is_ready { binding.goes_with(boundaries) }
  claim if succeeds and is_ready { result.opening() == opening and is_placed(result, binding) }
  claim if succeeds
      and is_ready
      and (opening.overlap == 0
        or (not result.is_oversized and has_content(content, result.start, result.end))) {
    is_best(result, binding, content, fits)
  }

  if opening.label is none {
    return span_as_bound(opening, boundaries, content, binding, fits)
  }

  var reach = horizon(boundaries, opening, fits)
  loop {
    invariant if is_ready { binding.goes_with(boundaries) }
    invariant if is_ready {
      opening.start < reach < boundaries.size and boundaries[reach] is not none
    }

    rebind(edit boundaries, binding.saved, content, binding.bonds, opening, reach, fits)
    span = span_as_bound(opening, boundaries, content, binding, fits)
    if span.end <= reach { return span }

    // It's an oversized text, or a longer piece was smaller.
    reach = span.end
  }
}

// Chooses among the boundaries that binding has left.
fn span_as_bound<E>(
  opening: Opening,
  boundaries: Boundaries,
  content: [Bool],
  binding: Binding,
  fits: fn(Probe) -> Bool fails E,
) -> Span fails E {
  spec is_ready = binding.goes_with(boundaries) and binding.can_open(opening)

  claim if succeeds and is_ready {
    result.opening() == opening and result.start < result.end and respects(result, boundaries)
  }

  claim if succeeds
      and is_ready
      and (opening.label is none
        or is_bound_for(opening, result.end, boundaries, binding.found, binding.bonds, fits))
      and (opening.overlap == 0
        or (not result.is_oversized and has_content(content, result.start, result.end))) {
    is_best(result, binding, content, fits)
  }

  own = next_span(boundaries, opening, fits)
  span = blank.go_on(own, boundaries, content, binding.bond_starts, fits)
  prove if is_ready {
    if opening.label is none and binding.steps_fit(fits) {
      is_bound_for(opening, span.end, boundaries, binding.found, binding.bonds, fits)
    }
  }

  prove if is_ready
      and (opening.label is none
        or is_bound_for(opening, span.end, boundaries, binding.found, binding.bonds, fits))
      and (opening.overlap == 0
        or (not span.is_oversized and has_content(content, span.start, span.end))) {
    is_best(span, binding, content, fits)
  } by {
    hold_before_thinning(span, binding.bonds, boundaries, binding.found, content, fits)
  }

  span
}

// The claims above are written in these terms.

// This holds of a span before anything joins it.
pub spec fn is_best<E>(
  span: Span,
  binding: Binding,
  content: [Bool],
  fits: fn(Probe) -> Bool fails E,
) -> Bool {
  does_no_needless_harm(span, binding, content, fits)
    and beats_rivals(span.opening(), span.end, binding.bonds, binding.found, content, fits)
}

// This holds of it afterward.
pub spec fn is_finished<E>(
  span: Span,
  binding: Binding,
  content: [Bool],
  fits: fn(Probe) -> Bool fails E,
) -> Bool {
  opaque

  does_no_needless_harm(span, binding, content, fits)
    and ends_above_rivals(span, binding.bonds, binding.found, content, fits)
}

// A span is flagged just if it doesn't fit, and is oversized or blank only if it has to be. If it
// has a label, it strands nothing.
pub spec fn does_no_needless_harm<E>(
  span: Span,
  binding: Binding,
  content: [Bool],
  fits: fn(Probe) -> Bool fails E,
) -> Bool {
  fits(span.probe()) returns does_fit
    and span.is_oversized != does_fit
    and (if span.is_oversized and binding.steps_fit(fits) {
      is_one_node(binding.found, span.start + 1, span.end)
        and no_step_fits(span.start, span.end, span.label, binding.found, fits)
    })
    and (has_content(content, span.start, span.end)
      or cannot_go_on(span.opening().at(span.start), binding.bonds, binding.found, content, fits))
    and (span.label is none or keeps_bonds(span, binding.bonds, binding.found, content, fits))
}

// The span starts and ends where a piece may.
pub spec fn is_placed(span: Span, binding: Binding) -> Bool {
  binding.can_open(span.opening())
    and span.start < span.end < binding.found.size
    and binding.is_cut(span.end)
    and binding.found[span.end] is not none
}
