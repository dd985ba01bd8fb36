// Lemmas that carry the claims on a span's end over to other boundaries, or another test of
// fitting.

part of rival

// No rival is among the boundaries that keeping nodes together removes, and what was kept together
// fits, so none of it is in an oversized span.
pub proof fn hold_before_thinning<E>(
  span: Span,
  bonds: [Bond],
  left: [Boundary?],
  found: [Boundary?],
  content: [Bool],
  fits: fn(Probe) -> Bool fails E,
) {
  require is_thinned(left, found, bonds), span.start < span.end, respects(span, left)

  spec is_bound = is_bound_for(span.opening(), span.end, left, found, bonds, fits)

  claim if is_best_end(span.opening(), span.end, left, content, fits) {
    beats_rivals(span.opening(), span.end, bonds, found, content, fits)
  }

  claim if is_stuck(span.opening(), left, content, fits) {
    cannot_go_on(span.opening(), bonds, found, content, fits)
  }

  claim if is_bound and span.label is not none { keeps_bonds(span, bonds, found, content, fits) }
  claim if is_bound
      and span.is_oversized
      and no_step_fits(span.start, span.end, span.label, left, fits) {
    respects(span, found) and no_step_fits(span.start, span.end, span.label, found, fits)
  }

  if is_bound and span.is_oversized and no_step_fits(span.start, span.end, span.label, left, fits) {
    same_steps(span.start, span.end, left, found)
  }
}

spec fn has_same_steps(start: Int, end: Int, left: [Boundary?], found: [Boundary?]) -> Bool {
  every from: Size, to: Size {
    if start <= from and to <= end and is_step(left, from, to) { is_step(found, from, to) }
  }
}

// If neighbors in `left` were always neighbors in `found`, no boundary has been removed.
proof fn same_steps(start: Size, end: Size, left: [Boundary?], found: [Boundary?]) {
  require start <= end < left.size == found.size, left[start] is not none, left[end] is not none
  require has_same_steps(start, end, left, found)

  decreases end - start
  claim every at in start..end {
    if left[at] is none { found[at] is none }
  }

  if left[start + 1..end + 1].find_where(entry => entry is not none) is some(gap) {
    same_steps(start + 1 + gap, end, left, found)
  }
}

// A span can't end where a boundary has been removed.
pub proof fn none_stranded_if_kept<E>(
  spans: [Span],
  bonds: [Bond],
  left: [Boundary?],
  found: [Boundary?],
  fits: fn(Probe) -> Bool fails E,
) {
  require is_thinned(left, found, bonds)
  require every span in spans { span.end < left.size and left[span.end] is not none }
  require every bond in bonds {
    is_kept_if_it_fits(bond, Opening { start: 0 }, left, found, fits)
  }

  claim none_stranded(spans, bonds, found, fits)
}

// The order of the bonds makes no difference.
pub proof fn hold_in_any_order<E>(
  spans: [Span],
  ordered: [Bond],
  bonds: [Bond],
  boundaries: [Boundary?],
  content: [Bool],
  fits: fn(Probe) -> Bool fails E,
) {
  require have_same_members(ordered, bonds)

  claim every at: Size {
    is_rival(at, ordered, boundaries) == is_rival(at, bonds, boundaries)
  }

  claim every opening: Opening {
    if cannot_go_on(opening, ordered, boundaries, content, fits) {
      cannot_go_on(opening, bonds, boundaries, content, fits)
    }
  }

  claim every span in spans {
    if ends_above_rivals(span, ordered, boundaries, content, fits) {
      ends_above_rivals(span, bonds, boundaries, content, fits)
    }
  }

  claim every span in spans {
    if keeps_bonds(span, ordered, boundaries, content, fits) {
      keeps_bonds(span, bonds, boundaries, content, fits)
    }
  }

  claim if none_stranded(spans, ordered, boundaries, fits) {
    none_stranded(spans, bonds, boundaries, fits)
  }
}

// With less room, there are only fewer rivals.
pub proof fn hold_with_less_room<E>(
  spans: [Span],
  bonds: [Bond],
  boundaries: [Boundary?],
  content: [Bool],
  fits: fn(Probe) -> Bool fails E,
  stricter: fn(Probe) -> Bool fails E,
) {
  require every probe: Probe {
    if probe.amount is none and stricter(probe) returns true { fits(probe) returns true }
  }

  claim if none_stranded(spans, bonds, boundaries, fits) {
    none_stranded(spans, bonds, boundaries, stricter)
  }

  claim if none_cut_too_low(spans, bonds, boundaries, content, fits) {
    none_cut_too_low(spans, bonds, boundaries, content, stricter)
  }

  claim if none_blank_needlessly(spans, bonds, boundaries, content, fits) {
    none_blank_needlessly(spans, bonds, boundaries, content, stricter)
  }

  claim every span in spans {
    if keeps_bonds(span, bonds, boundaries, content, fits) {
      keeps_bonds(span, bonds, boundaries, content, stricter)
    }
  }

  prove every opening: Opening, end: Size {
    if beats_rivals(opening, end, bonds, boundaries, content, fits) {
      beats_rivals(opening, end, bonds, boundaries, content, stricter)
    }
  }

  prove every opening: Opening {
    if cannot_go_on(opening, bonds, boundaries, content, fits) {
      cannot_go_on(opening, bonds, boundaries, content, stricter)
    }
  }
}
