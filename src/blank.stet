// Avoids pieces with nothing to read. A blank span goes on to some content if it can, and otherwise
// joins the span before it. It ends only at boundaries that bonds have left, so no heading is
// stranded for it.

import ./plan { Boundaries, Span, end_of_word, highest_end, horizon, next_boundary, start_of_word }

pub fn is_blank(content: [Bool], start: Size, end: Size) -> Bool {
  not content[start..end].has(true)
}

// Lengthens a blank span to the last of the highest boundaries that fit and give it some content.
// Returns it as it is if there's none, or if it isn't blank. `bond_starts` are in order.
pub fn go_on<E>(
  span: Span,
  boundaries: Boundaries,
  content: [Bool],
  bond_starts: [Size],
  fits: fn(Size, Size) -> Bool fails E,
) -> Span fails E {
  start = span.start
  if not is_blank(content, start, span.end) { return span }

  // Looking past the horizon would read a long run of white space again for each of its pieces.
  reach = horizon(boundaries, start, fits)
  first = start + (content[start..reach].find(true) else return span)
  longer = Span { start, end: highest_end(boundaries, start, first, reach, fits) else return span }
  if cuts_word_needlessly(longer, boundaries, content, bond_starts, fits) { span } else { longer }
}

// Says whether the span ends inside a word that wouldn't have to be cut in a piece of its own.
fn cuts_word_needlessly<E>(
  span: Span,
  boundaries: Boundaries,
  content: [Bool],
  bond_starts: [Size],
  fits: fn(Size, Size) -> Bool fails E,
) -> Bool fails E {
  word_start = start_of_word(boundaries, span.start, span.end)
  last = boundaries.size - 1

  // To a bond, a word has the spaces after it, and ends where another bond starts. A heading may
  // have been left behind to keep that much in one piece.
  stop = bond_starts.get(bond_starts.partition_point(start => start < span.end)) else last
  kept_end = end_of_word(boundaries, span.end, stop)
  if span.end < kept_end and fits(word_start, kept_end) { return true }

  // To a reader, it's just the letters.
  word_end = end_of_word(boundaries, kept_end, last)
  last_letter = span.end + (content[span.end..word_end].find_last(true) else return false)
  fits(word_start, next_boundary(boundaries, last_letter))
}

// Joins each blank span to the one before it, if that isn't oversized and still fits.
pub fn join<E>(spans: [Span], content: [Bool], fits: fn(Size, Size) -> Bool fails E) -> List<Span>
    fails E {
  var joined = List<Span>(), first: Size = 0
  while first < spans.size {
    last = last_to_join(spans, first, content, fits)
    joined.push(Span { ..spans[first], end: spans[last].end })
    first = last + 1
  }

  joined
}

// Returns the index of the last span that joins the one at `first`, or else `first`. Any number of
// empty nodes may fit, so it takes them in growing strides, and doesn't measure again for each.
fn last_to_join<E>(
  spans: [Span],
  first: Size,
  content: [Bool],
  fits: fn(Size, Size) -> Bool fails E,
) -> Size fails E {
  if spans[first].is_oversized { return first }
  var last = first, stride = 1
  while stride > 0 {
    if spans.get(last + stride) is some(next)
        and is_blank(content, spans[last].end, next.end)
        and fits(spans[first].start, next.end) {
      last += stride
      stride *= 2
    } else {
      stride /= 2
    }
  }

  last
}
