// Lays a document out as a row of positions, and finds the boundaries between them. A node that
// can't be cut takes one position, and any other text takes one for each byte.

import ./boundary { Boundary }
import ./plan { Boundaries }
import ./prose
import ./rule { Rule }
import ./tree { Node }

// The positions that a node takes. Extents form a tree of the same shape as the document, except
// that it stops at each node that can't be cut.
pub data Extent { start: Size, end: Size, is_whole: Bool, children: List<Extent> }

pub data Outline { root: Extent, boundaries: Boundaries }

pub fn Outline.new<T: Owned>(document: Node<T>, rule_for: fn(Node<T>) -> Rule) -> Outline {
  var layout = Layout {}
  root = layout.add_node(document, rule_for(document), 0, rule_for)
  Outline { root, boundaries: layout.boundaries }
}

// An outline that's being made. Its last boundary is the one before the next position.
type Layout { boundaries: List<Boundary?> = [none] } where boundaries.size >= 1

fn Layout.position(self) -> Size { @boundaries.size - 1 }

fn Layout.add_node<T: Owned>(
  edit self,
  node: Node<T>,
  rule: Rule,
  depth: u32,
  rule_for: fn(Node<T>) -> Rule,
) -> Extent {
  start = @position()
  @add_boundary(Boundary { between: :nodes, depth })

  is_whole = rule.stays_whole or (node.text.is_empty() and node.children.is_empty())
  var children = List<Extent>()
  if is_whole {
    @boundaries.push(none)
  } else {
    @add_text(node.text)
    for child in node.children {
      children.push(@add_node(child, rule_for(child), depth + 1, rule_for))
    }
  }

  @add_boundary(Boundary { between: :nodes, depth })
  Extent { start, end: @position(), is_whole, children }
}

fn Layout.add_text(edit self, text: Str) {
  if text.is_empty() { return }
  for found in prose.breaks(text)[1..] {
    @boundaries.push(found.map(between => Boundary { between, is_inside_text: true }))
  }

  @boundaries.push(none)
}

// Where several nodes end or start together, the highest of their boundaries counts.
fn Layout.add_boundary(edit self, boundary: Boundary) {
  at = @position()
  if @boundaries[at] is some(known) and known.is_above(boundary) { return }
  @boundaries[at] = boundary
}
