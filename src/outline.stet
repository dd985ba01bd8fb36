// Lays a document out as a row of positions, and finds the boundaries between them. A node that
// can't be cut takes one position, and any other text takes one for each byte.

import ./bond { Bond }
import ./boundary { Boundary }
import ./plan { Boundaries }
import ./prose
import ./rule { Rule }
import ./tree { Node }

// The positions that a node takes. Extents form a tree of the same shape as the document, except
// that it stops at each node that can't be cut.
pub data Extent {
  start: Size,
  end: Size,
  is_whole: Bool,
  children: List<Extent>,
  // The index of the nearest sibling that's repeated above this node. Its own extent has the next.
  context: Size? = none,
}

pub data Outline { root: Extent, boundaries: Boundaries, bonds: List<Bond> }

pub fn Outline.new<T: Owned>(document: Node<T>, rule_for: fn(Node<T>) -> Rule) -> Outline {
  var layout = Layout {}
  root = layout.add_node(document, rule_for(document), 0, rule_for)
  Outline { root, boundaries: layout.boundaries, bonds: layout.bonds }
}

// An outline that's being made.
type Layout {
  // The last of these is the one before the next position.
  boundaries: List<Boundary?> = [none],
  bonds: List<Bond> = [],
  // The starts of the nodes that stay with the next, and have had only white space after them.
  waiting: List<Size> = [],
} where boundaries.size >= 1

fn Layout.position(self) -> Size { @boundaries.size - 1 }

fn Layout.add_node<T: Owned>(
  edit self,
  node: Node<T>,
  rule: Rule,
  depth: u32,
  rule_for: fn(Node<T>) -> Rule,
) -> Extent {
  start = @position()
  @add_boundary(Boundary { between: :nodes, depth })

  is_whole = rule.stays_whole or rule.repeats or (node.text.is_empty() and node.children.is_empty())
  var children = List<Extent>()
  if is_whole {
    if not is_white_space(node) { @add_bonds(start) }
    @boundaries.push(none)
  } else {
    @add_text(node.text)
    children = @add_siblings(node.children, depth + 1, rule_for)
  }

  @add_boundary(Boundary { between: :nodes, depth })
  if rule.stays_with_next { @waiting.push(start) }
  Extent { start, end: @position(), is_whole, children }
}

// A section that hasn't ended, with the context that applies again when it does.
data Section { level: u8, outer_context: Size? }

fn Layout.add_siblings<T: Owned>(
  edit self,
  nodes: [Node<T>],
  depth: u32,
  rule_for: fn(Node<T>) -> Rule,
) -> List<Extent> {
  var extents = List<Extent>(), sections = List<Section>(), context: Size? = none
  for index, node in nodes {
    rule = rule_for(node)
    if rule.section_level is some(level) {
      while sections.last() is some(section) and section.level >= level {
        context = section.outer_context
        _ = sections.pop()
      }

      sections.push(Section { level, outer_context: context })
      @add_boundary(Boundary { between: :nodes, depth, level })
    }

    extents.push(Extent { ..@add_node(node, rule, depth, rule_for), context })
    if rule.repeats { context = index }
  }

  extents
}

fn Layout.add_text(edit self, text: Str) {
  if text.is_empty() { return }
  if prose.content_start(text) is some(offset) { @add_bonds(@position() + offset) }
  for found in prose.breaks(text)[1..] {
    @boundaries.push(found.map(between => Boundary { between, is_inside_text: true }))
  }

  @boundaries.push(none)
}

fn Layout.add_bonds(edit self, follower: Size) {
  while @waiting.pop() is some(start) { @bonds.push(Bond { start, follower }) }
}

// Where several nodes end or start together, the highest of their boundaries counts.
fn Layout.add_boundary(edit self, boundary: Boundary) {
  at = @position()
  if @boundaries[at] is some(known) and known.is_above(boundary) { return }
  @boundaries[at] = boundary
}

// A node with nothing in it, such as a picture, is content.
fn is_white_space<T: Owned>(node: Node<T>) -> Bool {
  node.children.is_empty() and not node.text.is_empty() and prose.content_start(node.text) is none
}
