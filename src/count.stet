// Finds how many pieces there are when they have labels. A label says the count and takes room, so
// the count depends on itself.

import ./bond { Bond }
import ./boundary { Boundary }
import ./plan { Span }

// The next plan to try has labels that say `count`, or none if that's 1, and no span of it crosses
// one of the `forced` cuts. The search is over when a plan has `count` spans.
pub type Search {
  pub readonly count: Size = 1,
  pub readonly forced: List<Size> = [],
  // Labels that say `low` make more pieces than that, and those that say `high` make fewer.
  pub readonly low: Size = 0,
  pub readonly high: Size? = none,
}
  claim @count > @low and (@count == 1 or @low >= 1) and @high != 1
  claim if @high is some(above) { @low >= 1 and (@count < above or above == @low + 1) }
  claim @forced.is_empty() or @high == @low + 1

pub fn Search.new() -> Search { Search {} }

// Moves on from a plan that didn't have `count` spans.
pub fn Search.advance(
  edit self,
  spans: [Span],
  boundaries: [Boundary?],
  content: [Bool],
  bonds: [Bond],
) {
  require spans.size >= 1 and spans.size != @count

  spec was_plain = old @forced.is_empty()

  claim @low == old @low or (was_plain and @low == old @count and spans.size > @low)
  claim @high == old @high or (was_plain and @high == old @count and spans.size < old @count)

  if @high != @low + 1 {
    (low, high) = if spans.size > @count { (@count, @high) } else { (@low, some(@count)) }
    self = Search { count: next_count(spans.size, low, high), low, high }
  } else if spans.size > @count {
    // From here the count only rises, since the forced cuts alone make enough pieces for it.
    self = Search { count: spans.size, low: @low, high: @high }
  } else {
    added = least_harmful_cuts(@count - spans.size, spans, boundaries, content, bonds)
    @forced = (spans.map(span => span.end) + added).sorted()
  }
}

// Tries the count that the last plan came to, unless that's ruled out. If every count is, cuts will
// be added to make up `high`.
fn next_count(size: Size, low: Size, high: Size?) -> Size {
  above = high else return size
  if low < size < above { size } else { (low + above + 1) / 2 }
}

// What an added cut may do, from the least bad to the worst.
type Harm = nothing | cuts_word | leaves_blank | strands

// Chooses `wanted` boundaries inside the spans. Where the harm is the same, later spans go first.
fn least_harmful_cuts(
  wanted: Size,
  spans: [Span],
  boundaries: [Boundary?],
  content: [Bool],
  bonds: [Bond],
) -> List<Size> {
  var strands = List.filled(boundaries.size, false)
  for bond in bonds {
    for at in bond.start + 1..bond.follower + 1 { strands[at] = true }
  }

  var cuts = List<Size>()
  for allowed in Harm.all {
    for span in reverse spans {
      for (at, harm) in cuts_inside(span, boundaries, content, strands) {
        if harm == allowed { cuts.push(at) }
        if cuts.size == wanted { return cuts }
      }
    }
  }

  panic("the count was that of an earlier plan, so there are enough boundaries for it")
}

// `content_after` is how many of the span's positions from `at` on have content.
data Place { at: Size, boundary: Boundary, content_after: Size }

// Lists a span's boundaries from the last of the highest down, with the harm that a cut at each
// would do along with those before it.
fn cuts_inside(
  span: Span,
  boundaries: [Boundary?],
  content: [Bool],
  strands: [Bool],
) -> List<(Size, Harm)> {
  var places = List<Place>(), content_after: Size = 0
  for at in reverse span.start..span.end {
    if content[at] { content_after += 1 }
    if at > span.start and boundaries[at] is some(boundary) {
      places.push(Place { at, boundary, content_after })
    }
  }

  places.sort_with((a, b) => a.boundary.is_above(b.boundary))

  // Two cuts with as much content after them have a blank piece between them.
  var taken = Set<Size>.of([0, content_after]), cuts = List<(Size, Harm)>()
  for place in places {
    harm: Harm = if strands[place.at] {
      :strands
    } else if taken.has(place.content_after) {
      :leaves_blank
    } else {
      taken.add(place.content_after)
      if place.boundary.between == :characters { :cuts_word } else { :nothing }
    }

    cuts.push((place.at, harm))
  }

  cuts
}
