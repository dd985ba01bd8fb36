// Lays a document out as a row of positions, and finds the boundaries between them. A node that
// can't be cut takes one position, and any other text takes one for each byte.

import ./bond { Bond }
import ./boundary { Boundary, no_section }
import ./plan { Boundaries }
import ./prose
import ./rule { Rule }
import ./tree { Node }

// The positions that a node takes. Extents form a tree of the same shape as the document, except
// that it stops at each node that can't be cut.
pub data Extent {
  start: Size,
  end: Size,
  is_whole: Bool,
  children: List<Extent>,
  // The index of the nearest sibling that's repeated above this node. Its own extent has the next.
  context: Size? = none,
}

pub data Outline { root: Extent, boundaries: Boundaries, bonds: List<Bond> }

pub fn Outline.new<T: Owned>(document: Node<T>, rule_for: fn(Node<T>) -> Rule) -> Outline {
  claim result.covers(document)

  var layout = Layout {}
  root = layout.add_node(document, rule_for(document), 0, rule_for)
  layout.add_block_edge(0)  // The end is the highest boundary, even if the root is inline.
  Outline { root, boundaries: layout.boundaries, bonds: layout.bonds }
}

// An outline that's being made.
type Layout {
  // The last of these is the one before the next position.
  boundaries: List<Boundary?> = [none],
  bonds: List<Bond> = [],
  // The start and rule of each node that stays with the next, and has only white space after it.
  waiting: List<(Size, Rule)> = [],
  // The running text since the last edge of a block, with one byte for each position.
  run: Text = "",
} where boundaries.size >= 1

fn Layout.position(self) -> Size { @boundaries.size - 1 }

fn Layout.add_node<T: Owned>(
  edit self,
  node: Node<T>,
  rule: Rule,
  depth: u32,
  rule_for: fn(Node<T>) -> Rule,
) -> Extent {
  claim lays_out(result, node)
    and result.start == (old self).position()
    and result.end == @position()

  start = @position()
  @add_edge(rule, depth)

  is_whole = rule.stays_whole or rule.repeats or (node.text.is_empty() and node.children.is_empty())
  var children = List<Extent>()
  if is_whole {
    // To the text around it, a whole node is like one character.
    @add_text(if is_white_space(node) { " " } else { "X" })
  } else {
    @add_text(node.text)
    children = @add_siblings(node.children, depth + 1, rule_for)
  }

  @add_edge(rule, depth)
  if rule.stays_with_next { @waiting.push((start, rule)) }
  Extent { start, end: @position(), is_whole, children }
}

// A section that hasn't ended, with the context that applies again when it does.
data Section { level: u8, outer_context: Size? }

fn Layout.add_siblings<T: Owned>(
  edit self,
  nodes: [Node<T>],
  depth: u32,
  rule_for: fn(Node<T>) -> Rule,
) -> List<Extent> {
  claim are_in_row(result, (old self).position(), @position()) and are_linked_back(result)
  claim result.size == nodes.size
    and every index, extent in result { lays_out(extent, nodes[index]) }

  spec start = @position()
  var extents = List<Extent>(), sections = List<Section>(), context: Size? = none
  for index, node in nodes {
    invariant are_in_row(extents, start, @position()) and are_linked_back(extents)
    invariant (context else -1) < index
      and every section in sections { (section.outer_context else -1) < index }
    invariant extents.size == index and every at, extent in extents { lays_out(extent, nodes[at]) }

    rule = rule_for(node)
    if rule.section_level is some(level) {
      while sections.last() is some(section) and section.level >= level {
        context = section.outer_context
        _ = sections.pop()
      }

      sections.push(Section { level, outer_context: context })
      @add_block_edge(depth, level)
    }

    extents.push(Extent { ..@add_node(node, rule, depth, rule_for), context })
    if rule.repeats { context = index }
  }

  extents
}

fn Layout.add_text(edit self, text: Str) {
  if prose.content_start(text) is some(offset) { @add_bonds(@position() + offset) }
  @boundaries.grow_by(text.size, none)
  @run.add(text)
}

fn Layout.add_bonds(edit self, follower: Size) {
  while @waiting.pop() is some((start, rule)) {
    @bonds.push(Bond { start, follower, repeats: rule.repeats })
  }
}

fn Layout.add_edge(edit self, rule: Rule, depth: u32) {
  if rule.is_inline {
    @add_boundary(Boundary { between: :characters })
  } else {
    @add_block_edge(depth)
  }
}

fn Layout.add_block_edge(edit self, depth: u32, level: u16 = no_section) {
  if not @run.is_empty() { @finish_run() }
  @add_boundary(Boundary { between: :nodes, depth, level })
}

// Ranks the boundaries inside the run. So far, it has them only at the edges of its nodes.
fn Layout.finish_run(edit self) {
  start = @position() - @run.size
  breaks = prose.breaks(@run)
  for offset in 1..breaks.size {
    between = breaks[offset] else continue
    edit boundary = @boundaries[start + offset]
    boundary = Boundary { between, is_inside_text: boundary is none }
  }

  @run.clear()
}

// Where several nodes end or start together, the highest of their boundaries counts.
fn Layout.add_boundary(edit self, boundary: Boundary) {
  at = @position()
  if @boundaries[at] is some(known) and known.is_above(boundary) { return }
  @boundaries[at] = boundary
}

// A node with nothing in it, such as a picture, is content.
fn is_white_space<T: Owned>(node: Node<T>) -> Bool {
  node.children.is_empty() and not node.text.is_empty() and prose.content_start(node.text) is none
}

// The claims above are written in these terms.

pub spec fn Outline.covers<T: Owned>(self, document: Node<T>) -> Bool {
  lays_out(@root, document) and @root.start == 0 and @root.end == @boundaries.size - 1
}

// A node's positions are those of its text and then those of its children, with none to spare.
pub spec fn lays_out<T: Owned>(extent: Extent, node: Node<T>) -> Bool {
  if extent.is_whole { return extent.end == extent.start + 1 }
  extent.start < extent.end
    and are_in_row(extent.children, extent.start + node.text.size, extent.end)
    and are_linked_back(extent.children)
    and extent.children.size == node.children.size
    and every index in 0..node.children.size {
      lays_out(extent.children[index], node.children[index])
    }
}

pub spec fn are_in_row(extents: [Extent], start: Int, end: Int) -> Bool {
  end == (if extents.is_empty() { start } else { extents[extents.size - 1].end })
    and every index, extent in extents {
      start <= extent.start < extent.end <= end
        and extent.start == (if index == 0 { start } else { extents[index - 1].end })
        and every earlier in 0..index { extents[earlier].end <= extent.start }
    }
}

pub spec fn are_linked_back(extents: [Extent]) -> Bool {
  every index, extent in extents { (extent.context else -1) < index }
}

// These say how much of a node comes before a cut.

pub spec fn Extent.bytes_before(self, cut: Int, text_size: Int) -> Int {
  min(max(cut - @start, 0), text_size)
}

pub spec fn Extent.ended_by(self, cut: Int) -> Int {
  @children.find_where(child => child.end > cut) else @children.size
}

pub spec fn Extent.begun_by(self, cut: Int) -> Int {
  @children.find_where(child => child.start >= cut) else @children.size
}
