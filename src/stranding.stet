// The terms for the rule that a node isn't stranded from what follows it.

import ./bond { Bond }
import ./boundary { Boundary }
import ./content { has_content }
import ./reach { has_room }
import ./rival { is_rival }
import ./span { Opening, Probe, Span }
import ./word { ends_word }

// No span ends between a node and its follower, if they fit up to the end of what follows. That's
// the end of a word, other than one that's itself kept with what comes after it.
pub spec fn none_stranded<E>(
  spans: [Span],
  bonds: [Bond],
  boundaries: [Boundary?],
  fits: fn(Probe) -> Bool fails E,
) -> Bool {
  every bond in bonds {
    every end in bond.follower + 1..boundaries.size {
      is_free = (any span in spans { span.end == end })
        or every other in bonds { not other.is_broken_by(end) }
      if ends_word(boundaries, end)
          and is_free
          and has_room(Opening { start: bond.start }, bond.follower, end, boundaries, fits) {
        every span in spans { not bond.is_broken_by(span.end) }
      }
    }
  }
}

// The span doesn't end between a node in it and its follower, if they fit in a piece that starts at
// that node, up to the end of a word that isn't kept with what comes after it. This leaves out a
// node that has no content, since the white space that it's in may have joined another piece.
pub spec fn keeps_bonds<E>(
  span: Span,
  bonds: [Bond],
  boundaries: [Boundary?],
  content: [Bool],
  fits: fn(Probe) -> Bool fails E,
) -> Bool {
  every bond in bonds {
    if span.start <= bond.start
        and bond.is_broken_by(span.end)
        and has_content(content, bond.start, span.end) {
      cannot_keep(bond, span.opening(), bonds, boundaries, fits)
    }
  }
}

spec fn cannot_keep<E>(
  bond: Bond,
  opening: Opening,
  bonds: [Bond],
  boundaries: [Boundary?],
  fits: fn(Probe) -> Bool fails E,
) -> Bool {
  every end in bond.follower + 1..boundaries.size {
    if is_rival(end, bonds, boundaries) {
      not has_room(opening.at(bond.start), bond.follower, end, boundaries, fits)
    }
  }
}
