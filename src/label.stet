// Ends a piece with a node of the caller's own, such as "(2/7)".

import ./excerpt { repeat_has_no_flags }
import ./tree { Node, marked, with_marks, without_flags }

// Makes the label for a piece's number and the count of pieces.
pub type MakeLabel<T: Owned> = fn(Int, Int) -> Node<T>

// A `number` of 0 means that pieces have no labels. While the count is only a guess, a number may
// be past it, and then the piece is taken to be the last.
pub fn with_label<T: Owned>(
  take tree: Node<T>,
  label: MakeLabel<T>?,
  number: Size,
  count: Size,
) -> Node<T> {
  claim if number > 0 and label is some(make) {
    identical(without_label(result, true), old tree)
      and ends_with_repeat(result)
      and ends_unflagged(result)
      and ends_with(result, with_marks(make(number, max(number, count)), :repeated, false))
  } else {
    identical(result, old tree)
  }

  if number > 0 and label is some(make) {
    node = make(number, max(number, count))
    proof repeat_has_no_flags(node, false)
    tree.children.push(marked(node, :repeated))
  }

  tree
}

// The claims above are written in these terms.

pub spec fn without_label<T: Owned>(tree: Node<T>, is_labeled: Bool) -> Node<T> {
  if not is_labeled { return tree }
  Node { ..tree, children: tree.children[..max(tree.children.size - 1, 0)] }
}

pub spec fn ends_with<T: Owned>(tree: Node<T>, child: Node<T>) -> Bool {
  tree.children.size >= 1 and identical(tree.children[tree.children.size - 1], child)
}

pub spec fn ends_with_repeat<T: Owned>(tree: Node<T>) -> Bool {
  tree.children.size >= 1 and tree.children[tree.children.size - 1].mark == :repeated
}

pub spec fn ends_unflagged<T: Owned>(tree: Node<T>) -> Bool {
  last = tree.children.last() else return false
  identical(without_flags(last), last)
}
