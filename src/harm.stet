// Says what harm an added cut does, and which of two cuts is better.

import ./bond { Bond }
import ./boundary { Boundaries, Boundary }
import ./content { find_content }
import ./span { Span }

// The fields are from the worst to the least bad, and two harms are compared in that order.
pub data Harm {
  strands: Bool = false,
  // How many pieces it makes oversized, by giving them another label.
  oversizes: Size = 0,
  leaves_blank: Bool = false,
  cuts_word: Bool = false,
}

Harm is Ordered

pub data Cut { at: Size, boundary: Boundary, harm: Harm }

// Of the harms that a cut does at its own place, only the worst counts.
pub fn Cut.new(at: Size, boundary: Boundary, strands: Bool, leaves_blank: Bool) -> Cut {
  harm = if strands {
    Harm { strands }
  } else if leaves_blank {
    Harm { leaves_blank }
  } else {
    Harm { cuts_word: boundary.between == :characters }
  }

  Cut { at, boundary, harm }
}

// Returns the same cut, if it makes this many more pieces oversized.
pub fn Cut.oversizing(self, pieces: Size) -> Cut {
  Cut { ..self, harm: Harm { ..@harm, oversizes: @harm.oversizes + pieces } }
}

pub fn Cut.is_harmless_here(self) -> Bool {
  not (@harm.strands or @harm.leaves_blank or @harm.cuts_word)
}

// It does less harm, or as much at a higher boundary.
pub fn Cut.outranks(self, other: Cut) -> Bool {
  @harm < other.harm or (@harm == other.harm and @boundary.is_above(other.boundary))
}

// Of two cuts that rank the same, the later one wins. Any cut beats none.
pub fn Cut.beats(self, rival: Cut?) -> Bool {
  other = rival else return true
  @outranks(other) or (@at > other.at and not other.outranks(self))
}

// What's known of a cut at each position, before any is tried.
pub data Places {
  strands: List<Bool>,
  // It would leave a blank piece if the better cuts near it were made too. Of those between the
  // same two bits of content, that's all but the last of the highest.
  is_spare: List<Bool>,
}

pub fn Places.new(spans: [Span], boundaries: Boundaries, content: [Bool], bonds: [Bond]) -> Places {
  var strands = List.filled(boundaries.size, false), is_spare = List.filled(boundaries.size, true)
  for bond in bonds { strands[bond.start + 1..bond.follower + 1].fill(true) }
  for span in spans {
    first_content = find_content(content, span.start, span.end) else continue
    var best: (Size, Boundary)? = none
    for at in first_content + 1..span.end {
      if not strands[at] and boundaries[at] is some(boundary) {
        if best?.1.is_above(boundary) != true { best = (at, boundary) }
      }

      if content[at] and best.take() is some((chosen, _)) { is_spare[chosen] = false }
    }
  }

  Places { strands, is_spare }
}
