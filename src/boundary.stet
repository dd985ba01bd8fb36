// The places where a document may be cut, and which of them are preferred.

// What a boundary lies between, from the highest to the lowest.
pub type Between = nodes | paragraphs | lines | sentences | words | characters

pub fn Between.is_sentence_or_higher(self) -> Bool { self is not :words | :characters }

// A boundary that starts no section ranks below those that do.
pub const no_section: u16 = 256

pub data Boundary {
  between: Between,
  // Between nodes, these are their depth in the tree and the level of the section that starts here.
  depth: u32 = 0,
  level: u16 = no_section,
  // Both sides belong to the text of one node.
  is_inside_text: Bool = false,
}

pub fn Boundary.is_above(self, other: Boundary) -> Bool {
  (Int(@between), @depth, @level) < (Int(other.between), other.depth, other.level)
}
