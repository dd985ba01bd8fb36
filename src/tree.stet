// The tree that documents and their pieces are both made of.

// How a node in a piece relates to the pieces before it.
// - original: it appears here for the first time.
// - reopened: it began in an earlier piece. Its value and number are repeats, its text is new apart
//   from any overlap, and its children have marks of their own.
// - repeated: it's only here as context, overlap or a label, and so is everything inside it.
//
// Overlaps and labels have no cases of their own, since callers match on these three.
pub type Mark = original | reopened | repeated

// `value` is the caller's own, such as a tag with its attributes, and is copied into every piece
// that has a part of the node. A node's text comes before its children.
pub data Node<T: Owned> {
  value: T,
  text: Text = "",
  children: List<Node<T>> = [],
  // A list item carries its own number, so it has the same one in whichever piece it lands.
  number: Int? = none,
  mark: Mark = :original,
  is_oversized: Bool = false,
  // The node is repeated as a part of the overlap. This is false for a repeated heading or header,
  // even one that the overlap brought, and for a node that has anything new in it.
  is_overlap: Bool = false,
  // This many bytes at the start of `text` are overlap.
  overlap_size: Size = 0,
}

pub fn Node.leaf(take value: T, take text: Text = "") -> Node<T> { Node { value, text } }

pub fn Node.branch(take value: T, take children: List<Node<T>>) -> Node<T> {
  Node { value, children }
}

// Makes a list, and numbers its items upward from `start`.
pub fn Node.numbered(take value: T, take items: List<Node<T>>, start: Int = 1) -> Node<T> {
  require start <= Int.max_value() - max(items.size - 1, 0)

  for index, edit item in items { item.number = start + index }
  Node { value, children: items }
}

// Returns the number that this list, or this part of one, starts at, as for HTML's `<ol start>`.
pub fn Node.first_number(self) -> Int? {
  @children.first_where(child => child.number is not none)?.number
}

// Says whether this node or any inside it is reopened, repeated or oversized, or has any overlap.
pub fn Node.has_marks(self) -> Bool {
  claim result == not is_plain(self)

  @mark != :original
    or @is_oversized
    or @is_overlap
    or @overlap_size > 0
    or @children.any(child => child.has_marks())
}

// Turns a piece's tree into a document of its own, in which the repeats are ordinary content.
pub fn Node.without_marks(take self) -> Node<T> { marked(self, :original) }

// Gives every node in a tree the same mark, and no flag. Either all of it is overlap, or none is.
pub fn marked<T: Owned>(take node: Node<T>, mark: Mark, is_overlap: Bool = false) -> Node<T> {
  set_marks(edit node, mark, is_overlap)
  node
}

fn set_marks<T: Owned>(edit node: Node<T>, mark: Mark, is_overlap: Bool) {
  claim terminates
  claim identical(node, with_marks(old node, mark, is_overlap))

  node.mark = mark
  node.is_oversized = false
  node.is_overlap = is_overlap
  node.overlap_size = if is_overlap { node.text.size } else { 0 }

  // allow(deep-input): it goes no deeper than the tree that the caller built.
  for index, edit child in node.children {
    invariant every at in 0..node.children.size {
      before = (old node).children[at]
      identical(
        node.children[at],
        if at < index { with_marks(before, mark, is_overlap) } else { before },
      )
    }

    set_marks(edit child, mark, is_overlap)
  }
}

// Claims are written in these terms.

pub spec fn is_plain<T: Owned>(node: Node<T>) -> Bool {
  node.mark == :original
    and not node.is_oversized
    and not node.is_overlap
    and node.overlap_size == 0
    and every child in node.children { is_plain(child) }
}

pub spec fn with_marks<T: Owned>(node: Node<T>, mark: Mark, is_overlap: Bool) -> Node<T> {
  Node {
    ..node,
    mark,
    is_oversized: false,
    is_overlap,
    overlap_size: if is_overlap { node.text.size } else { 0 },
    children: node.children.map(child => with_marks(child, mark, is_overlap)),
  }
}

pub spec fn without_flags<T: Owned>(node: Node<T>) -> Node<T> {
  Node { ..node, is_oversized: false, children: node.children.map(child => without_flags(child)) }
}
