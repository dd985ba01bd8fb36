// Lays a document out as a row of positions, and finds the boundaries between them. A node that
// can't be cut takes one position, and any other text takes one for each byte.

part outline_terms

import ./bond { Bond }
import ./boundary { Boundaries, Boundary, no_section }
import ./overlap { Barriers }
import ./prose
import ./rule { Rule }
import ./run { Run }
import ./tree { Node }

// The positions that a node takes. Extents form a tree of the same shape as the document, except
// that it stops at each node that can't be cut.
pub data Extent {
  start: Size,
  end: Size,
  is_whole: Bool,
  children: List<Extent>,
  // The index of the nearest sibling that's repeated above this node. Its own extent has the next.
  context: Size? = none,
  // If this node repeats, it's only in pieces that start before here. That's where the last content
  // of its section or parent ends.
  repeats_until: Size = 0,
}

pub data Outline {
  root: Extent,
  boundaries: Boundaries,
  // Whether each position has anything to read.
  content: List<Bool>,
  bonds: List<Bond>,
  barriers: Barriers,
}

pub fn Outline.new<T: Owned>(document: Node<T>, rule_for: fn(Node<T>) -> Rule) -> Outline {
  claim result.covers(document) and result.has_edges()
  claim keeps_whole(result.root, document, rule_for)

  // There's a bond for each node that stays with the next and has content after it, and no other.
  claim every start: Size, follower: Size {
    has_bond(result.bonds, start, follower)
      == must_stay_with(result.root, document, rule_for, start, follower)
  }

  var layout = Layout {}
  root = layout.add_node(document, rule_for(document), 0, rule_for)
  layout.add_block_edge(0)  // The end is the highest boundary, even if the root is inline.
  prove every end: Size, follower: Size {
    is_next(layout.content_starts, end, follower)
      == is_next_content(root, document, rule_for, end, follower)
  }

  Outline {
    root,
    boundaries: layout.boundaries,
    content: layout.content,
    bonds: layout.bonds,
    barriers: layout.barriers,
  }
}

// An outline that's being made.
type Layout {
  // The last of these is the one before the next position.
  boundaries: List<Boundary?> = [none],
  content: List<Bool> = [],
  // The position after the last that has content.
  content_end: Size = 0,
  bonds: List<Bond> = [],
  barriers: Barriers = Barriers {},
  // The start and rule of each node that stays with the next, and has only white space after it.
  waiting: List<(Size, Rule)> = [],
  // The running text since the last edge of a block.
  run: Run = Run.new(),
  // The start and end of each node so far that stays with the next, and where each text's first
  // character that isn't white space is.
  keepers: ProofOnly<List<(Size, Size)>> = proof_only([]),
  content_starts: ProofOnly<List<Size>> = proof_only([]),
} where boundaries.size >= 1
  claim every at in @content_starts { at < @boundaries.size - 1 }
  claim every (start, end) in @keepers { is_edge(@boundaries, start) and end < @boundaries.size }
  claim @boundaries[@boundaries.size - 1]?.is_inside_text != true and @run.size < @boundaries.size
  claim every method { keeps_edges(@boundaries, old @boundaries) }
  // A node is waiting until some content follows it, and then it has a bond with that content.
  claim every start: Size {
    is_waiting(@waiting, start) == any keeper in @keepers {
      keeper.0 == start and every at in @content_starts { at < keeper.1 }
    }
  }
  claim every start: Size, follower: Size {
    has_bond(@bonds, start, follower) == any keeper in @keepers {
      keeper.0 == start and is_next(@content_starts, keeper.1, follower)
    }
  }

fn Layout.position(self) -> Size { @boundaries.size - 1 }

fn Layout.add_node<T: Owned>(
  edit self,
  node: Node<T>,
  rule: Rule,
  depth: u32,
  rule_for: fn(Node<T>) -> Rule,
) -> Extent {
  claim lays_out(result, node)
    and result.start == (old self).position()
    and result.end == @position()
  claim if rule == rule_for(node) { keeps_whole(result, node, rule_for) }
  claim every at: Size {
    if has_edge_at(result, at) { is_edge(@boundaries, at) }
  }

  claim every at: Size {
    if rule == rule_for(node) {
      @content_starts.has(at)
        == ((old @content_starts).has(at) or starts_content(result, node, rule_for, at))
    }
  }

  claim every start: Size, end: Size {
    if rule == rule_for(node) {
      @keepers.has((start, end))
        == ((old @keepers).has((start, end)) or is_keeper(result, node, rule_for, start, end))
    }
  }

  start = @position()
  @add_edge(rule, depth)

  is_whole = rule.stays_whole
    or rule.repeats
    or not rule.is_content
    or (node.text.is_empty() and node.children.is_empty())
  var children = List<Extent>()
  if is_whole {
    @add_text(stand_in(node, rule))
    if rule.is_inline { @run.add_whole(node) }
  } else {
    @add_text(node.text)
    @run.add_text(node.text)
    children = @add_siblings(node.children, depth + 1, rule_for)
  }

  @add_edge(rule, depth)
  end = @position()
  if rule.stays_with_next {
    @waiting.push((start, rule))
    @keepers = proof_only(@keepers + [(start, end)])
  }

  Extent { start, end, is_whole, children }
}

// A section that hasn't ended, with the context that applies again when it does.
data Section { level: u8, outer_context: Size? }

fn Layout.add_siblings<T: Owned>(
  edit self,
  nodes: [Node<T>],
  depth: u32,
  rule_for: fn(Node<T>) -> Rule,
) -> List<Extent> {
  claim are_in_row(result, (old self).position(), @position()) and are_linked_back(result)
  claim result.size == nodes.size and every index, extent in result {
    lays_out(extent, nodes[index]) and keeps_whole(extent, nodes[index], rule_for)
  }

  claim every extent in result {
    every at: Size {
      if has_edge_at(extent, at) { is_edge(@boundaries, at) }
    }
  }

  claim every at: Size {
    @content_starts.has(at)
      == ((old @content_starts).has(at)
        or any index, extent in result { starts_content(extent, nodes[index], rule_for, at) })
  }

  claim every start: Size, end: Size {
    @keepers.has((start, end))
      == ((old @keepers).has((start, end))
        or any index, extent in result { is_keeper(extent, nodes[index], rule_for, start, end) })
  }

  var extents = List<Extent>(), sections = List<Section>(), context: Size? = none
  for index, node in nodes {
    invariant (context else -1) < index
      and every section in sections { (section.outer_context else -1) < index }
    invariant extents.size == index and every at, extent in extents {
      lays_out(extent, nodes[at]) and keeps_whole(extent, nodes[at], rule_for)
    }

    rule = rule_for(node)
    if rule.section_level is some(level) {
      while sections.last() is some(section) and section.level >= level {
        end_repeats(edit extents, context, section.outer_context, @content_end)
        context = section.outer_context
        _ = sections.pop()
      }

      sections.push(Section { level, outer_context: context })
      @add_block_edge(depth, level)
      @barriers.section_starts.push(@position())
    }

    extents.push(Extent { ..@add_node(node, rule, depth, rule_for), context })
    if rule.repeats {
      context = index
      @barriers.repeat_ends.push(@position())
    }
  }

  end_repeats(edit extents, context, none, @content_end)
  extents
}

// Ends the repeats of the sibling at `inner`, and of those above it that come after `outer`.
fn end_repeats(edit extents: List<Extent>, inner: Size?, outer: Size?, until: Size) {
  var next = inner
  while next != outer and next is some(index) {
    extents[index].repeats_until = until
    next = extents[index].context
  }
}

fn Layout.add_text(edit self, text: Str) {
  start = @position()
  @boundaries.grow_by(text.size, none)
  prose.mark_content(edit @content, text)
  if @content[start..].find_last(true) is some(offset) { @content_end = start + offset + 1 }
  if prose.content_start(text) is some(offset) {
    add_bonds(edit @bonds, edit @waiting, start + offset)
    @content_starts = proof_only(@content_starts + [start + offset])
  }
}

fn add_bonds(edit bonds: List<Bond>, edit waiting: List<(Size, Rule)>, follower: Size) {
  claim waiting.is_empty()
  claim every start: Size, at: Size {
    has_bond(bonds, start, at)
      == (has_bond(old bonds, start, at) or (at == follower and is_waiting(old waiting, start)))
  }

  while waiting.pop() is some((start, rule)) {
    bonds.push(Bond { start, follower, repeats: rule.repeats })
  }
}

fn Layout.add_edge(edit self, rule: Rule, depth: u32) {
  claim @position() == (old self).position() and is_edge(@boundaries, @position())

  if rule.is_inline {
    @add_boundary(Boundary { between: :characters })
  } else {
    @add_block_edge(depth)
  }
}

fn Layout.add_block_edge(edit self, depth: u32, level: u16 = no_section) {
  if @run.size > 0 { @finish_run() }
  @add_boundary(Boundary { between: :nodes, depth, level })
}

// Ranks the boundaries inside the run. So far, it has them only at the edges of its nodes.
fn Layout.finish_run(edit self) {
  start = @position() - @run.size
  breaks = @run.breaks()
  for offset in 1..@run.size {
    between = breaks[offset] else continue
    edit boundary = @boundaries[start + offset]
    boundary = Boundary { between, is_inside_text: boundary is none }
  }

  @run.clear()
}

// Where several nodes end or start together, the highest of their boundaries counts.
fn Layout.add_boundary(edit self, boundary: Boundary) {
  proved require not boundary.is_inside_text

  at = @position()
  if @boundaries[at] is some(known) and known.is_above(boundary) { return }
  @boundaries[at] = boundary
}

// A whole node is like one character, both to a node that stays with it and in a blank piece.
fn stand_in<T: Owned>(node: Node<T>, rule: Rule) -> Str {
  if not rule.is_content or is_white_space(node) { " " } else { "X" }
}

// A node with nothing in it, such as a picture, is content unless its rule says otherwise.
fn is_white_space<T: Owned>(node: Node<T>) -> Bool {
  node.children.is_empty() and not node.text.is_empty() and prose.content_start(node.text) is none
}
