// What a document is cut into, and how it's put back together.

import ./tree { Node }

pub data Piece<T: Owned> {
  // A standalone tree, whose root is the document's.
  tree: Node<T>,
  // What the measure gave for the tree, with its context.
  size: Int,
  // All that's new in the piece is the one node that has the same flag, and without that flag it
  // would be over the limit. So is `size`, unless the measure gives a flagged node less.
  is_oversized: Bool,
  // This is piece `number` of `count`, counting from 1.
  number: Int,
  count: Int,
}

// Each case holds a piece's number.
// - missing: the piece isn't at its place in the list.
// - mismatched: the piece doesn't continue those before it.
pub type RejoinError = missing(Int) | mismatched(Int)

RejoinError is Shown {
  fn text(self) -> Text {
    match self {
      :missing(number) => "piece {number} is missing or out of order"
      :mismatched(number) => "piece {number} doesn't continue the pieces before it"
    }
  }
}

pub fn rejoin<T: Owned + Copy>(pieces: [Piece<T>]) -> Node<T> fails RejoinError {
  first = pieces.first() else fail :missing(1)
  var roots = List<Node<T>>()
  for index, piece in pieces {
    number = index + 1
    if piece.count != first.count or number > first.count { fail :mismatched(number) }
    if piece.number != number { fail :missing(number) }
    if not graft(edit roots, piece.tree) or roots.size != 1 { fail :mismatched(number) }
  }

  if pieces.size < first.count { fail :missing(pieces.size + 1) }
  roots.remove(0)
}

// Adds what's new in `part` after `siblings`. Returns false if it reopens a node that isn't there.
fn graft<T: Owned + Copy>(edit siblings: List<Node<T>>, part: Node<T>) -> Bool {
  match part.mark {
    :repeated => return true
    :original => siblings.push(Node { value: part.value, number: part.number })
    :reopened => {}
  }

  edit node = siblings.last() else return false
  node.text.add(part.text)
  for child in part.children {
    if not graft(edit node.children, child) { return false }
  }

  true
}
