// Ends a piece with a node of the caller's own, such as "(2/7)".

import ./excerpt { repeat_has_no_flags }
import ./tree { Node, marked, with_marks, without_flags }

// What a piece's label says. Wherever the package has a `Label?`, it's none just if the pieces that
// are being planned have no labels.
pub data Label { number: Size, count: Size }

// Returns the label of the first of `count` pieces. A single piece has none.
pub fn Label.first(count: Size) -> Label? {
  claim (result is none) == (count <= 1)
  claim if result is some(first) { first.number == 1 and first.count == count }

  if count > 1 { Label { number: 1, count } } else { none }
}

pub fn Label.next(self) -> Label {
  // Each piece has a position, so no number is near the largest. But claims ask about any.
  Label { ..self, number: min(@number + 1, Size.largest()) }
}

// The caller's function, which makes a label's node from its number and count.
pub type MakeLabel<T: Owned> = fn(Int, Int) -> Node<T>

// While the count is only a guess, a number may be past it, and then the piece is taken to be the
// last.
pub fn with_label<T: Owned>(
  take tree: Node<T>,
  label: Label?,
  make_label: MakeLabel<T>?,
) -> Node<T> {
  claim if label is some(Label { number, count }) and make_label is some(make) {
    identical(without_label(result, label), old tree)
      and ends_with_repeat(result)
      and ends_unflagged(result)
      and ends_with(result, with_marks(make(number, max(number, count)), :repeated, false))
  } else {
    identical(result, old tree)
  }

  if label is some(Label { number, count }) and make_label is some(make) {
    node = make(number, max(number, count))
    proof repeat_has_no_flags(node, false)
    tree.children.push(marked(node, :repeated))
  }

  tree
}

// The claims above are written in these terms.

pub spec fn can_be_first(label: Label?) -> Bool { (label?.number else 1) == 1 }

// In a plan whose first piece has the label `first`, the piece at `index` has `label`.
pub spec fn is_label_at(label: Label?, index: Int, first: Label?) -> Bool {
  count = first?.count else return label is none
  label is some(own) and own.number == index + 1 and own.count == count
}

pub spec fn without_label<T: Owned>(tree: Node<T>, label: Label?) -> Node<T> {
  if label is none { return tree }
  Node { ..tree, children: tree.children[..max(tree.children.size - 1, 0)] }
}

pub spec fn ends_with<T: Owned>(tree: Node<T>, child: Node<T>) -> Bool {
  tree.children.size >= 1 and identical(tree.children[tree.children.size - 1], child)
}

pub spec fn ends_with_repeat<T: Owned>(tree: Node<T>) -> Bool {
  tree.children.size >= 1 and tree.children[tree.children.size - 1].mark == :repeated
}

pub spec fn ends_unflagged<T: Owned>(tree: Node<T>) -> Bool {
  last = tree.children.last() else return false
  identical(without_flags(last), last)
}
