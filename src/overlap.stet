// Chooses how much of the piece before is copied to the start of a piece.

import ./binding { Binding }
import ./boundary { Between, Boundaries, Boundary }
import ./content { find_content, find_last_content, has_content }
import ./join { Stretch, is_laid_out, is_stretch, stretch_from }
import ./plan { best_span }
import ./span { Opening, Probe, Span }
import ./word { ends_word }

// The places that an overlap may not reach back over, each in order.
pub data Barriers { section_starts: List<Size> = [], repeat_ends: List<Size> = [] }

// Where an overlap may start, and how much it may add to a piece's size. The boundaries that
// keeping nodes together removes are among these, since nothing is cut there.
pub type Starts { between: List<Between?>, barriers: Barriers, pub readonly amount: Int }

pub fn Starts.new(boundaries: [Boundary?], take barriers: Barriers, amount: Int) -> Starts {
  claim result.amount == amount
  claim every at: Size {
    if result.has_word_at(at) { at == 0 or ends_word(boundaries, at) }
  }

  var between = boundaries.map(boundary => boundary?.between)
  between[0] = :nodes  // The document starts a sentence, even if its root is inline.
  Starts { between, barriers, amount }
}

// Lists the overlaps that may be taken from the end of `before`, for a piece whose first new
// content is at `first_content`. The longest is first, which is also the order of preference: a
// word is only listed after the last sentence, since one before it has no room if that sentence has
// none.
fn Starts.overlaps(self, before: Span, first_content: Size, content: [Bool]) -> List<Size> {
  claim every overlap in result {
    overlap <= before.end - before.start
      and @has_word_at(before.end - overlap)
      and has_content(content, before.end - overlap, before.end)
  }

  last_content = find_last_content(content, before.start, before.end) else return []
  section_start = last_up_to(@barriers.section_starts, first_content)
  repeat_end = last_up_to(@barriers.repeat_ends, before.end)

  var sentences = List<Size>(), words = List<Size>()
  for at in max(before.start, max(section_start, repeat_end))..last_content + 1 {
    between = @between[at] else continue
    if between.is_sentence_or_higher() {
      sentences.push(before.end - at)
      words.clear()
    } else if between == :words {
      words.push(before.end - at)
    }
  }

  sentences + words
}

fn last_up_to(positions: [Size], end: Size) -> Size {
  positions[..positions.partition_point(at => at <= end)].last() else 0
}

// Plans the piece that `plain` would be again, with the longest overlap that it can have from
// `before`. Returns none if it can't have any.
pub fn stretch_with_overlap<E>(
  before: Span,
  plain: Span,
  starts: Starts,
  edit boundaries: Boundaries,
  content: [Bool],
  binding: Binding,
  fits: fn(Probe) -> Bool fails E,
) -> Stretch? fails E {
  require before.end == plain.start
  spec is_ready = binding.goes_with(old boundaries) and binding.can_open(plain.opening())

  claim if succeeds and is_ready { binding.goes_with(boundaries) }
  claim if succeeds and is_ready and result is some(stretch) {
    is_laid_out(stretch, binding)
      and stretch.span.start == plain.start
      and stretch.span.label == plain.label
  }

  claim if succeeds and is_ready and result is some(stretch) {
    is_stretch(stretch, binding, content, fits)
      and is_taken_from(before, stretch.span, starts, content, fits)
  }

  if before.is_oversized or plain.is_oversized { return none }
  Span { start, label, .. } = plain
  first_content = try find_content(content, start, plain.end)
  least_end = try end_to_reach(boundaries, first_content, plain.end)
  overlaps = starts.overlaps(before, first_content, content)

  // If sizes add up, the first try succeeds. Otherwise an overlap may add more to the whole piece
  // than to its beginning, and a shorter one is looked for with the end that the last try found.
  var index: Size = 0, end = least_end
  loop {
    index += overlaps[index..].partition_point(overlap => {
      not fits(Probe { start, end, overlap, label, amount: starts.amount })
    })

    overlap = try overlaps.get(index)
    span = best_span(Opening { start, overlap, label }, edit boundaries, content, binding, fits)
    if not span.is_oversized and span.end >= least_end {
      stretch = stretch_from(span, edit boundaries, content, binding, fits)
      end = stretch.span.end
      if fits(Probe { start, end, overlap, label, amount: starts.amount }) { return stretch }
    }

    index += 1
  }
}

// Gives a span whose end is settled the longest overlap that leaves room to reach `least_end`.
// Returns none if that leaves no room for the rest.
pub fn with_overlap<E>(
  before: Span,
  plain: Span,
  first_content: Size,
  least_end: Size,
  starts: Starts,
  content: [Bool],
  fits: fn(Probe) -> Bool fails E,
) -> Span? fails E {
  require before.end == plain.start

  claim if succeeds and result is some(span) { span == Span { ..plain, overlap: span.overlap } }

  claim if succeeds
      and result is some(span)
      and span.overlap > plain.overlap
      and not plain.is_oversized
      and has_content(content, plain.start, plain.end) {
    is_taken_from(before, span, starts, content, fits)
  }

  if before.is_oversized { return plain }
  Span { start, end, label, .. } = plain
  overlaps = starts.overlaps(before, first_content, content)
  var index = overlaps.partition_point(overlap => {
    not fits(Probe { start, end: least_end, overlap, label, amount: starts.amount })
  })

  if overlaps.get(index) is some(overlap) and not fits(Probe { start, end, overlap, label }) {
    return none
  }

  // If sizes don't add up, it may add more to the whole piece than to its beginning.
  index += overlaps[index..].partition_point(overlap => {
    not fits(Probe { start, end, overlap, label, amount: starts.amount })
  })

  Span { ..plain, overlap: overlaps.get(index) else 0 }
}

// Returns the first end of a sentence or anything higher after `first_content`, or else of a word.
// With no overlap the piece ends at `plain_end`, the highest boundary that it can reach, so there's
// no need to look further.
fn end_to_reach(boundaries: Boundaries, first_content: Size, plain_end: Size) -> Size? {
  ahead = boundaries[first_content + 1..plain_end + 1]
  offset = ahead.find_where(boundary => boundary?.between.is_sentence_or_higher() == true)
    else ahead.find_where(boundary => boundary?.between == :words)
  first_content + 1 + try offset
}

// The claims above are written in these terms.

pub spec fn Starts.has_word_at(self, at: Int) -> Bool {
  @between.get(at) is some(some(between)) and between != :characters
}

// The overlap starts at a word in what was new in `before`, and is within the amount. It has
// content, as does the rest of its span, and neither span is oversized.
pub spec fn is_taken_from<E>(
  before: Span,
  span: Span,
  starts: Starts,
  content: [Bool],
  fits: fn(Probe) -> Bool fails E,
) -> Bool {
  from = span.start - span.overlap
  from >= before.start
    and starts.has_word_at(from)
    and has_content(content, from, span.start)
    and has_content(content, span.start, span.end)
    and not before.is_oversized
    and not span.is_oversized
    and fits(Probe { ..span.probe(), amount: starts.amount }) returns true
}

pub spec fn are_overlaps_sound<E>(
  spans: [Span],
  starts: Starts?,
  content: [Bool],
  fits: fn(Probe) -> Bool fails E,
) -> Bool {
  every index, span in spans {
    if span.overlap > 0 {
      index > 0
        and starts is some(places)
        and is_taken_from(spans[index - 1], span, places, content, fits)
    }
  }
}
