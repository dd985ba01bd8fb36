// Lays a document out as a row of positions, and finds the boundaries between them. A node that
// can't be cut takes one position, and any other text takes one for each byte.

import ./boundary { Boundary }
import ./plan { Boundaries }
import ./prose
import ./rule { Rule }
import ./tree { Node }

// The positions that a node takes. Extents form a tree of the same shape as the document, except
// that it stops at each node that can't be cut.
pub data Extent {
  start: Size,
  end: Size,
  is_whole: Bool,
  children: List<Extent>,
  // The index of the nearest sibling that's repeated above this node. Its own extent has the next.
  context: Size? = none,
}

pub data Outline { root: Extent, boundaries: Boundaries }

pub fn Outline.new<T: Owned>(document: Node<T>, rule_for: fn(Node<T>) -> Rule) -> Outline {
  var layout = Layout {}
  root = layout.add_node(document, rule_for(document), 0, rule_for)
  Outline { root, boundaries: layout.boundaries }
}

// An outline that's being made. Its last boundary is the one before the next position.
type Layout { boundaries: List<Boundary?> = [none] } where boundaries.size >= 1

fn Layout.position(self) -> Size { @boundaries.size - 1 }

fn Layout.add_node<T: Owned>(
  edit self,
  node: Node<T>,
  rule: Rule,
  depth: u32,
  rule_for: fn(Node<T>) -> Rule,
) -> Extent {
  start = @position()
  @add_boundary(Boundary { between: :nodes, depth })

  is_whole = rule.stays_whole or rule.repeats or (node.text.is_empty() and node.children.is_empty())
  var children = List<Extent>()
  if is_whole {
    @boundaries.push(none)
  } else {
    @add_text(node.text)
    children = @add_siblings(node.children, depth + 1, rule_for)
  }

  @add_boundary(Boundary { between: :nodes, depth })
  Extent { start, end: @position(), is_whole, children }
}

// A section that hasn't ended, with the context that applies again when it does.
data Section { level: u8, outer_context: Size? }

fn Layout.add_siblings<T: Owned>(
  edit self,
  nodes: [Node<T>],
  depth: u32,
  rule_for: fn(Node<T>) -> Rule,
) -> List<Extent> {
  var extents = List<Extent>(), sections = List<Section>(), context: Size? = none
  for index, node in nodes {
    rule = rule_for(node)
    if rule.section_level is some(level) {
      while sections.last() is some(section) and section.level >= level {
        context = section.outer_context
        _ = sections.pop()
      }

      sections.push(Section { level, outer_context: context })
      @add_boundary(Boundary { between: :nodes, depth, level })
    }

    extents.push(Extent { ..@add_node(node, rule, depth, rule_for), context })
    if rule.repeats { context = index }
  }

  extents
}

fn Layout.add_text(edit self, text: Str) {
  if text.is_empty() { return }
  for found in prose.breaks(text)[1..] {
    @boundaries.push(found.map(between => Boundary { between, is_inside_text: true }))
  }

  @boundaries.push(none)
}

// Where several nodes end or start together, the highest of their boundaries counts.
fn Layout.add_boundary(edit self, boundary: Boundary) {
  at = @position()
  if @boundaries[at] is some(known) and known.is_above(boundary) { return }
  @boundaries[at] = boundary
}
