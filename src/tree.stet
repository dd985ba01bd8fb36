// The tree that documents and their pieces are both made of.

// How a node in a piece relates to the pieces before it.
// - original: it appears here for the first time.
// - reopened: it began in an earlier piece. Its value and number are repeats, its text is new, and
//   its children have marks of their own.
// - repeated: it's a copy that's only here as context, and so is everything inside it.
pub type Mark = original | reopened | repeated

// `value` is the caller's own, such as a tag with its attributes, and is copied into every piece
// that has a part of the node. A node's text comes before its children.
pub data Node<T: Owned> {
  value: T,
  text: Text = "",
  children: List<Node<T>> = [],
  // A list item carries its own number, so it has the same one in whichever piece it lands.
  number: Int? = none,
  mark: Mark = :original,
  is_oversized: Bool = false,
}

pub fn Node.leaf(take value: T, take text: Text = "") -> Node<T> { Node { value, text } }

pub fn Node.branch(take value: T, take children: List<Node<T>>) -> Node<T> {
  Node { value, children }
}

// Makes a list, and numbers its items upward from `start`.
pub fn Node.numbered(take value: T, take items: List<Node<T>>, start: Int = 1) -> Node<T> {
  require start <= Int.max_value() - max(items.size - 1, 0)

  for index, edit item in items { item.number = start + index }
  Node { value, children: items }
}

// Returns the number that this list, or this part of one, starts at, as for HTML's `<ol start>`.
pub fn Node.first_number(self) -> Int? {
  @children.first_where(child => child.number is not none)?.number
}

// Says whether this node or any inside it is reopened, repeated or oversized.
pub fn Node.has_marks(self) -> Bool {
  claim result == not is_plain(self)

  @mark != :original or @is_oversized or @children.any(child => child.has_marks())
}

// Turns a piece's tree into a document of its own, in which the repeats are ordinary content.
pub fn Node.without_marks(take self) -> Node<T> { marked(self, :original) }

// Gives every node in a tree the same mark, and no flag.
pub fn marked<T: Owned>(take node: Node<T>, mark: Mark) -> Node<T> {
  set_marks(edit node, mark)
  node
}

fn set_marks<T: Owned>(edit node: Node<T>, mark: Mark) {
  claim terminates
  claim identical(node, with_marks(old node, mark))

  node.mark = mark
  node.is_oversized = false

  // allow(deep-input): it goes no deeper than the tree that the caller built.
  for index, edit child in node.children {
    invariant every at in 0..node.children.size {
      before = (old node).children[at]
      identical(node.children[at], if at < index { with_marks(before, mark) } else { before })
    }

    set_marks(edit child, mark)
  }
}

// Claims are written in these terms.

pub spec fn is_plain<T: Owned>(node: Node<T>) -> Bool {
  node.mark == :original
    and not node.is_oversized
    and every child in node.children { is_plain(child) }
}

pub spec fn with_marks<T: Owned>(node: Node<T>, mark: Mark) -> Node<T> {
  Node {
    ..node,
    mark,
    is_oversized: false,
    children: node.children.map(child => with_marks(child, mark)),
  }
}

pub spec fn without_flags<T: Owned>(node: Node<T>) -> Node<T> {
  Node { ..node, is_oversized: false, children: node.children.map(child => without_flags(child)) }
}
