// Ends a piece with a node of the caller's own, such as "(2/7)".

import ./tree { Node, marked }

// Makes the label for a piece's number and the count of pieces.
pub type MakeLabel<T: Owned> = fn(Int, Int) -> Node<T>

// A `number` of 0 means that pieces have no labels. While the count is only a guess, a number may
// be past it, and then the piece is taken to be the last.
pub fn with_label<T: Owned>(
  take tree: Node<T>,
  label: MakeLabel<T>?,
  number: Size,
  count: Size,
) -> Node<T> {
  if number > 0 and label is some(make) {
    tree.children.push(marked(make(number, max(number, count)), :repeated))
  }

  tree
}
