// Has a blank span go on to some content, if it can. It ends only at boundaries that bonds have
// left, so no heading is stranded for it.

import ./boundary { Boundaries, Boundary, is_preferred }
import ./content { find_content, has_content, is_blank }
import ./reach { has_highest_end, has_room, highest_end, horizon }
import ./span { Opening, Probe, Span }
import ./word { end_of_letters, end_of_word, ends_word, start_of_word }

// Lengthens a blank span to the last of the highest boundaries that fit and give it some content.
// Returns it as it is if there's none, or if it isn't blank. `bond_starts` are in order.
pub fn go_on<E>(
  span: Span,
  boundaries: Boundaries,
  content: [Bool],
  bond_starts: [Size],
  fits: fn(Probe) -> Bool fails E,
) -> Span fails E {
  require span.start < span.end < boundaries.size

  claim if succeeds and result != span {
    result.opening() == span.opening()
      and span.end < result.end < boundaries.size
      and boundaries[result.end] is not none
      and not result.is_oversized
  }

  claim if succeeds and result != span { fits(result.probe()) }
  claim if succeeds and has_highest_end(span, boundaries, fits) {
    is_best_end(result.opening(), result.end, boundaries, content, fits)
  }

  claim if succeeds and span.overlap == 0 and not has_content(content, result.start, result.end) {
    is_stuck(result.opening(), boundaries, content, fits)
  }

  start = span.start
  opening = span.opening()
  if not is_blank(content, start, span.end) { return span }

  // Looking past the horizon would read a long run of white space again for each of its pieces.
  reach = horizon(boundaries, opening, fits)
  first = find_content(content, start, reach) else return span
  end = highest_end(boundaries, opening, first, reach, fits) else return span
  longer = opening.span(end)
  if cuts_word_needlessly(longer, boundaries, content, bond_starts, fits) { span } else { longer }
}

// Says whether the span ends inside a word that wouldn't have to be cut in a piece of its own.
fn cuts_word_needlessly<E>(
  span: Span,
  boundaries: Boundaries,
  content: [Bool],
  bond_starts: [Size],
  fits: fn(Probe) -> Bool fails E,
) -> Bool fails E {
  claim if succeeds and result { not ends_word(boundaries, span.end) }

  word = span.opening().at(start_of_word(boundaries, span.start, span.end))
  last = boundaries.size - 1

  // To a bond, a word has the spaces after it, and ends where another bond starts. A heading may
  // have been left behind to keep that much in one piece.
  stop = bond_starts.get(bond_starts.partition_point(start => start < span.end)) else last
  kept_end = end_of_word(boundaries, span.end, stop)
  if span.end < kept_end and fits(word.probe(kept_end)) { return true }

  // To a reader, it's just the letters.
  word_end = end_of_word(boundaries, kept_end, last)
  fits(word.probe(end_of_letters(boundaries, content, span.end, word_end) else return false))
}

// The claims above are written in these terms.

// A piece that ends at `end` passes over `other` only to have some content.
pub spec fn beats(
  end: Int,
  other: Int,
  start: Int,
  boundaries: [Boundary?],
  content: [Bool],
) -> Bool {
  other == end
    or is_preferred(boundaries, end, other)
    or (has_content(content, start, end) and not has_content(content, start, other))
}

pub spec fn is_best_end<E>(
  opening: Opening,
  end: Int,
  boundaries: [Boundary?],
  content: [Bool],
  fits: fn(Probe) -> Bool fails E,
) -> Bool {
  start = opening.start
  every at in start + 1..boundaries.size {
    if has_room(opening, start, at, boundaries, fits) { beats(end, at, start, boundaries, content) }
  }
}

// The piece has no room to reach the end of a word that gives it some content.
pub spec fn is_stuck<E>(
  opening: Opening,
  boundaries: [Boundary?],
  content: [Bool],
  fits: fn(Probe) -> Bool fails E,
) -> Bool {
  start = opening.start
  every at in start + 1..boundaries.size {
    if ends_word(boundaries, at) and has_room(opening, start, at, boundaries, fits) {
      not has_content(content, start, at)
    }
  }
}
