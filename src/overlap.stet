// Chooses how much of the piece before is copied to the start of a piece. It's the longest overlap
// that's within the amount, and leaves room to reach the end of the first sentence. The planner
// then chooses the piece's end, by `stretch_with_overlap`. But once cuts have been added the end is
// settled, and `with_overlap` may not move it.

import ./binding { Binding }
import ./boundary { Between, Boundaries, Boundary }
import ./content { find_content, find_last_content, has_content }
import ./join { Stretch, is_laid_out, is_stretch, stretch_from }
import ./plan { best_span }
import ./span { Opening, Probe, Span }
import ./word { ends_word }

// The places that an overlap may not reach back over, each in order.
pub data Barriers { section_starts: List<Size> = [], repeat_ends: List<Size> = [] }

// Where an overlap may start, and how much it may add to a piece's size. The boundaries that
// keeping nodes together removes are among these, since nothing is cut there.
pub type Starts { between: List<Between?>, barriers: Barriers, pub readonly amount: Int }

pub fn Starts.new(boundaries: [Boundary?], take barriers: Barriers, amount: Int) -> Starts {
  claim result.amount == amount
  claim every at: Size {
    if result.has_word_at(at) { at == 0 or ends_word(boundaries, at) }
  }

  var between = boundaries.map(boundary => boundary?.between)
  between[0] = :nodes  // The document starts a sentence, even if its root is inline.
  Starts { between, barriers, amount }
}

// Lists the overlaps that may be taken from the end of `before`, for a piece whose first new
// content is at `first_content`. The longest is first, which is also the order of preference: a
// word is only listed after the last sentence, since one before it has no room if that sentence has
// none.
fn Starts.overlaps(self, before: Span, first_content: Size, content: [Bool]) -> List<Size> {
  claim every overlap in result {
    overlap <= before.end - before.start
      and @has_word_at(before.end - overlap)
      and has_content(content, before.end - overlap, before.end)
  }

  last_content = find_last_content(content, before.start, before.end) else return []
  section_start = last_up_to(@barriers.section_starts, first_content)
  repeat_end = last_up_to(@barriers.repeat_ends, before.end)

  var sentences = List<Size>(), words = List<Size>()
  for at in max(before.start, max(section_start, repeat_end))..last_content + 1 {
    between = @between[at] else continue
    if between.is_sentence_or_higher() {
      sentences.push(before.end - at)
      words.clear()
    } else if between == :words {
      words.push(before.end - at)
    }
  }

  sentences + words
}

// Returns the index of the longest overlap, from `index` on, that's within the amount and leaves
// `plain` room to reach `end`. That's past the last if there's none.
fn Starts.find_fitting<E>(
  self,
  overlaps: [Size],
  index: Size,
  plain: Span,
  end: Size,
  fits: fn(Probe) -> Bool fails E,
) -> Size fails E {
  index + overlaps[index..].partition_point(overlap => {
    not fits(Probe { start: plain.start, end, overlap, label: plain.label, amount: @amount })
  })
}

fn last_up_to(positions: [Size], end: Size) -> Size {
  positions[..positions.partition_point(at => at <= end)].last() else 0
}

// Plans the piece that `plain` would be again, with the longest overlap that it can have from
// `before`. Returns none if it can't have any.
pub fn stretch_with_overlap<E>(
  before: Span,
  plain: Span,
  starts: Starts,
  edit boundaries: Boundaries,
  content: [Bool],
  binding: Binding,
  fits: fn(Probe) -> Bool fails E,
) -> Stretch? fails E {
  require before.end == plain.start
  spec is_ready = binding.goes_with(old boundaries) and binding.can_open(plain.opening())

  claim if succeeds and is_ready { binding.goes_with(boundaries) }
  claim if succeeds and is_ready and result is some(stretch) {
    is_laid_out(stretch, binding)
      and stretch.span.start == plain.start
      and stretch.span.label == plain.label
  }

  claim if succeeds and is_ready and result is some(stretch) {
    is_stretch(stretch, binding, content, fits)
      and is_taken_from(before, stretch.span, starts, content, fits)
  }

  if before.is_oversized or plain.is_oversized { return none }
  Span { start, label, .. } = plain
  first_content = try find_content(content, start, plain.end)
  least_end = try end_to_reach(boundaries, first_content, plain.end, _ => true)
  overlaps = starts.overlaps(before, first_content, content)

  // If sizes add up, the first try succeeds. Otherwise an overlap may add more to the whole piece
  // than to its beginning, and a shorter one is looked for with the end that the last try found.
  var index: Size = 0, end = least_end
  loop {
    index = starts.find_fitting(overlaps, index, plain, end, fits)
    overlap = try overlaps.get(index)
    span = best_span(Opening { start, overlap, label }, edit boundaries, content, binding, fits)
    if not span.is_oversized and span.end >= least_end {
      stretch = stretch_from(span, edit boundaries, content, binding, fits)
      end = stretch.span.end
      if fits(Probe { start, end, overlap, label, amount: starts.amount }) { return stretch }
    }

    index += 1
  }
}

// Gives a span whose end is settled the overlap that the planner would. Returns none if that leaves
// no room for the rest of it. No nodes are bound in `boundaries`, so `strands` says where a cut
// would part two that stay together.
pub fn with_overlap<E>(
  before: Span,
  plain: Span,
  starts: Starts,
  boundaries: Boundaries,
  content: [Bool],
  strands: fn(Size) -> Bool,
  fits: fn(Probe) -> Bool fails E,
) -> Span? fails E {
  require before.end == plain.start

  claim if succeeds and result is some(span) { span == Span { ..plain, overlap: span.overlap } }

  claim if succeeds
      and result is some(span)
      and span.overlap > plain.overlap
      and not plain.is_oversized
      and has_content(content, plain.start, plain.end) {
    is_taken_from(before, span, starts, content, fits)
  }

  if before.is_oversized { return plain }
  Span { start, end, label, .. } = plain
  first_content = find_content(content, start, end) else return plain
  first_end = end_to_reach(boundaries, first_content, end, at => at == end or not strands(at))
    else return plain

  // If the piece stops short of its first sentence's end, it needs room for all of itself.
  least_end = if ends_sentence(boundaries[first_end]) { first_end } else { end }
  overlaps = starts.overlaps(before, first_content, content)
  index = starts.find_fitting(overlaps, 0, plain, least_end, fits)
  if overlaps.get(index) is some(overlap) and not fits(Probe { start, end, overlap, label }) {
    return none
  }

  // If sizes don't add up, it may add more to the whole piece than to its beginning.
  overlap = overlaps.get(starts.find_fitting(overlaps, index, plain, end, fits)) else 0
  Span { ..plain, overlap }
}

// Returns the first end of a sentence or anything higher after `first_content`, or else of a word,
// of those where a piece `may_end`. With no overlap it ends at `plain_end`, so there's no need to
// look further.
fn end_to_reach(
  boundaries: Boundaries,
  first_content: Size,
  plain_end: Size,
  may_end: fn(Size) -> Bool,
) -> Size? {
  claim if result is some(end) { first_content < end <= plain_end }

  var word_end: Size? = none
  for at in first_content + 1..plain_end + 1 {
    if ends_sentence(boundaries[at]) and may_end(at) { return at }
    if word_end is none and boundaries[at]?.between == :words and may_end(at) { word_end = at }
  }

  word_end
}

fn ends_sentence(boundary: Boundary?) -> Bool { boundary?.between.is_sentence_or_higher() == true }

// The claims above are written in these terms.

pub spec fn Starts.has_word_at(self, at: Int) -> Bool {
  @between.get(at) is some(some(between)) and between != :characters
}

// The overlap starts at a word in what was new in `before`, and is within the amount. It has
// content, as does the rest of its span, and neither span is oversized.
pub spec fn is_taken_from<E>(
  before: Span,
  span: Span,
  starts: Starts,
  content: [Bool],
  fits: fn(Probe) -> Bool fails E,
) -> Bool {
  from = span.start - span.overlap
  from >= before.start
    and starts.has_word_at(from)
    and has_content(content, from, span.start)
    and has_content(content, span.start, span.end)
    and not before.is_oversized
    and not span.is_oversized
    and fits(Probe { ..span.probe(), amount: starts.amount }) returns true
}

pub spec fn are_overlaps_sound<E>(
  spans: [Span],
  starts: Starts?,
  content: [Bool],
  fits: fn(Probe) -> Bool fails E,
) -> Bool {
  every index, span in spans {
    if span.overlap > 0 {
      index > 0
        and starts is some(places)
        and is_taken_from(spans[index - 1], span, places, content, fits)
    }
  }
}
