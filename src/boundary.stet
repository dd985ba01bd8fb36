// The places where a document may be cut, and which of them are preferred.

// What a boundary lies between, from the highest to the lowest.
pub type Between = nodes | paragraphs | lines | sentences | words | characters

pub fn Between.is_sentence_or_higher(self) -> Bool { self is not :words | :characters }

// A boundary that starts no section ranks below those that do.
pub const no_section: u16 = 256

pub data Boundary {
  between: Between,
  // Between nodes, these are their depth in the tree and the level of the section that starts here.
  depth: u32 = 0,
  level: u16 = no_section,
  // Both sides belong to the text of one node.
  is_inside_text: Bool = false,
}

pub fn Boundary.is_above(self, other: Boundary) -> Bool {
  (Int(@between), @depth, @level) < (Int(other.between), other.depth, other.level)
}

// One entry for each position, and a last one for the document's end, which is inside no text.
pub type Boundaries = List<Boundary?> where it.size >= 2 and it[it.size - 1]?.between == :nodes

pub fn next_boundary(boundaries: Boundaries, after: Size) -> Size {
  require after < boundaries.size - 1

  claim after < result < boundaries.size and boundaries[result] is not none
  claim every skipped in after + 1..result { boundaries[skipped] is none }

  var at = after + 1
  while boundaries[at] is none { at += 1 }
  at
}

// Claims are written in these terms.

// These are neighboring boundaries, so what's between them is the least that a piece can hold.
pub spec fn is_step(boundaries: [Boundary?], from: Int, to: Int) -> Bool {
  0 <= from < to < boundaries.size
    and boundaries[from] is not none
    and boundaries[to] is not none
    and every at in from + 1..to { boundaries[at] is none }
}

pub spec fn is_one_node(boundaries: [Boundary?], first: Int, end: Int) -> Bool {
  every at, entry in boundaries {
    if first <= at < end and entry is some(boundary) { boundary.is_inside_text }
  }
}

// There's a boundary at `chosen`, and any at `other` is lower, or is as high and comes earlier.
pub spec fn is_preferred(boundaries: [Boundary?], chosen: Int, other: Int) -> Bool {
  if not (0 <= chosen < boundaries.size and 0 <= other < boundaries.size) { return false }
  winner = boundaries[chosen] else return false
  loser = boundaries[other] else return true
  if other < chosen { not loser.is_above(winner) } else { winner.is_above(loser) }
}
