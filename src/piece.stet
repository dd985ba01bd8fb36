// What a document is cut into.

import ./tree { Node }

pub data Piece<T: Owned> {
  // A standalone tree, whose root is the document's.
  tree: Node<T>,
  // What the measure gave for the tree, with its context.
  size: Int,
  // The piece is over the limit, and all that's new in it is the one node that has the same flag.
  is_oversized: Bool,
  // This is piece `number` of `count`, counting from 1.
  number: Int,
  count: Int,
}
