// The terms for the rules on where a span ends, and when it may be blank. Its rivals are the other
// boundaries that it might have ended at, among those that the document had before any binding.

part proofs/rival

import ./binding { have_same_members, is_bound_for }
import ./blank { is_best_end, is_stuck }
import ./bond { Bond, is_kept_if_it_fits, is_thinned }
import ./boundary { Boundary, is_step }
import ./content { has_content }
import ./join { none_can_join }
import ./reach { has_room, no_step_fits, respects }
import ./span { Opening, Probe, Span }
import ./stranding { keeps_bonds, none_stranded }
import ./word { ends_word }

// This leaves out the boundaries inside a word or a bond, which may have been removed.
pub spec fn is_rival(at: Int, bonds: [Bond], boundaries: [Boundary?]) -> Bool {
  ends_word(boundaries, at) and every bond in bonds { not bond.is_broken_by(at) }
}

// No rival that there's room for would be a better end.
pub spec fn beats_rivals<E>(
  opening: Opening,
  end: Int,
  bonds: [Bond],
  boundaries: [Boundary?],
  content: [Bool],
  fits: fn(Probe) -> Bool fails E,
) -> Bool {
  start = opening.start
  every at in start + 1..boundaries.size {
    if is_rival(at, bonds, boundaries) and has_room(opening, start, at, boundaries, fits) {
      blank.beats(end, at, start, boundaries, content)
    }
  }
}

// The span beats its rivals, apart from a blank stretch that has joined it.
pub spec fn ends_above_rivals<E>(
  span: Span,
  bonds: [Bond],
  boundaries: [Boundary?],
  content: [Bool],
  fits: fn(Probe) -> Bool fails E,
) -> Bool {
  any own_end: Size {
    span.start < own_end <= span.end
      and beats_rivals(span.opening(), own_end, bonds, boundaries, content, fits)
      and not has_content(content, own_end, span.end)
      and (own_end == span.end
        or cannot_go_on(span.opening().at(own_end), bonds, boundaries, content, fits))
  }
}

// Each span ends at a boundary, and at none that's lower or earlier than it has to be, except to
// avoid a blank piece.
pub spec fn none_cut_too_low<E>(
  spans: [Span],
  bonds: [Bond],
  boundaries: [Boundary?],
  content: [Bool],
  fits: fn(Probe) -> Bool fails E,
) -> Bool {
  every span in spans {
    span.end < boundaries.size
      and boundaries[span.end] is not none
      and ends_above_rivals(span, bonds, boundaries, content, fits)
  }
}

// No rival that there's room for would give the piece any content.
pub spec fn cannot_go_on<E>(
  opening: Opening,
  bonds: [Bond],
  boundaries: [Boundary?],
  content: [Bool],
  fits: fn(Probe) -> Bool fails E,
) -> Bool {
  start = opening.start
  every at in start + 1..boundaries.size {
    if is_rival(at, bonds, boundaries) and has_room(opening, start, at, boundaries, fits) {
      not has_content(content, start, at)
    }
  }
}

// No span is blank if it could have gone on, or joined the one before.
pub spec fn none_blank_needlessly<E>(
  spans: [Span],
  bonds: [Bond],
  boundaries: [Boundary?],
  content: [Bool],
  fits: fn(Probe) -> Bool fails E,
) -> Bool {
  none_can_join(spans, boundaries, content, fits) and every span in spans {
    has_content(content, span.start, span.end)
      or cannot_go_on(span.opening().at(span.start), bonds, boundaries, content, fits)
  }
}
