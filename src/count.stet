// Finds how many pieces there are when they have labels. A label says the count and takes room, so
// the count depends on itself.

import ./bond { Bond }
import ./boundary { Boundary }
import ./plan { Span }

// The spans for labels that say how many of them there are. None crosses one of the `forced` cuts,
// of which there usually aren't any.
pub data Settled { spans: List<Span>, forced: List<Size> = [] }

// `plan` is given a count and the cuts that it has to make, in order. A count of 1 means no labels.
pub fn settle<E>(
  boundaries: [Boundary?],
  content: [Bool],
  bonds: [Bond],
  plan: fn(Size, [Size]) -> List<Span> fails E,
) -> Settled fails E {
  claim if succeeds {
    plan(result.spans.size, result.forced) returns spans and spans == result.spans
  }

  // Labels that say `low` make more pieces than that, and those that say `high` make fewer.
  var low: Size = 0, high: Size? = none, count: Size = 1
  loop {
    spans = plan(count, [])
    if spans.size == count { return Settled { spans } }
    if spans.size > count { low = count } else { high = count }
    count = spans.size
    if high is some(above) {
      if above == low + 1 { return make_up(above, boundaries, content, bonds, plan) }
      if not (low < count < above) { count = (low + above) / 2 }
    }
  }
}

// Adds cuts until there are at least `least` pieces, and as many as their labels say. The count
// only rises, since the forced cuts alone make enough pieces for it.
fn make_up<E>(
  least: Size,
  boundaries: [Boundary?],
  content: [Bool],
  bonds: [Bond],
  plan: fn(Size, [Size]) -> List<Span> fails E,
) -> Settled fails E {
  claim if succeeds {
    plan(result.spans.size, result.forced) returns spans and spans == result.spans
  }

  var count = least
  loop {
    var spans = plan(count, []), forced = List<Size>()
    if spans.size < count {
      added = least_harmful_cuts(count - spans.size, spans, boundaries, content, bonds)
      forced = (spans.map(span => span.end) + added).sorted()
      spans = plan(count, forced)
    }

    if spans.size == count { return Settled { spans, forced } }
    count = spans.size
  }
}

// What an added cut may do, from the least bad to the worst.
type Harm = nothing | cuts_word | leaves_blank | strands

// Chooses `wanted` boundaries inside the spans. Where the harm is the same, later spans go first.
fn least_harmful_cuts(
  wanted: Size,
  spans: [Span],
  boundaries: [Boundary?],
  content: [Bool],
  bonds: [Bond],
) -> List<Size> {
  var strands = List.filled(boundaries.size, false)
  for bond in bonds {
    for at in bond.start + 1..bond.follower + 1 { strands[at] = true }
  }

  var cuts = List<Size>()
  for allowed in Harm.all {
    for span in reverse spans {
      for (at, harm) in cuts_inside(span, boundaries, content, strands) {
        if harm == allowed { cuts.push(at) }
        if cuts.size == wanted { return cuts }
      }
    }
  }

  panic("the count was that of an earlier plan, so there are enough boundaries for it")
}

// `content_after` is how many of the span's positions from `at` on have content.
data Place { at: Size, boundary: Boundary, content_after: Size }

// Lists a span's boundaries from the last of the highest down, with the harm that a cut at each
// would do along with those before it.
fn cuts_inside(
  span: Span,
  boundaries: [Boundary?],
  content: [Bool],
  strands: [Bool],
) -> List<(Size, Harm)> {
  var places = List<Place>(), content_after: Size = 0
  for at in reverse span.start..span.end {
    if content[at] { content_after += 1 }
    if at > span.start and boundaries[at] is some(boundary) {
      places.push(Place { at, boundary, content_after })
    }
  }

  places.sort_with((a, b) => a.boundary.is_above(b.boundary))

  // Two cuts with as much content after them have a blank piece between them.
  var taken = Set<Size>.of([0, content_after]), cuts = List<(Size, Harm)>()
  for place in places {
    harm: Harm = if strands[place.at] {
      :strands
    } else if taken.has(place.content_after) {
      :leaves_blank
    } else {
      taken.add(place.content_after)
      if place.boundary.between == :characters { :cuts_word } else { :nothing }
    }

    cuts.push((place.at, harm))
  }

  cuts
}
