// The terms that the claims about an outline are written in.

part of outline

pub spec fn Outline.covers<T: Owned>(self, document: Node<T>) -> Bool {
  lays_out(@root, document) and @root.start == 0 and @root.end == @boundaries.size - 1
}

// Each node starts and ends at a boundary that's known not to be inside a text.
pub spec fn Outline.has_edges(self) -> Bool {
  (every at: Size {
    if has_edge_at(@root, at) { is_edge(@boundaries, at) }
  }) and every bond in @bonds { is_edge(@boundaries, bond.start) }
}

pub spec fn has_edge_at(extent: Extent, at: Int) -> Bool {
  extent.start == at or extent.end == at or any child in extent.children { has_edge_at(child, at) }
}

pub spec fn is_edge(boundaries: [Boundary?], at: Int) -> Bool {
  0 <= at < boundaries.size and boundaries[at]?.is_inside_text == false
}

spec fn keeps_edges(boundaries: [Boundary?], before: [Boundary?]) -> Bool {
  every at in 0..before.size {
    if is_edge(before, at) { is_edge(boundaries, at) }
  }
}

// The nodes that take one position, and so can't be cut, are the empty ones and those whose rules
// say so.
pub spec fn keeps_whole<T: Owned>(
  extent: Extent,
  node: Node<T>,
  rule_for: fn(Node<T>) -> Rule,
) -> Bool {
  rule = rule_for(node)
  extent.is_whole
      == (rule.stays_whole
        or rule.repeats
        or not rule.is_content
        or (node.text == "" and node.children.size == 0))
    and every index in 0..min(extent.children.size, node.children.size) {
      keeps_whole(extent.children[index], node.children[index], rule_for)
    }
}

// A node's positions are those of its text and then those of its children, with none to spare.
pub spec fn lays_out<T: Owned>(extent: Extent, node: Node<T>) -> Bool {
  if extent.is_whole { return extent.end == extent.start + 1 }
  extent.start < extent.end
    and are_in_row(extent.children, extent.start + node.text.size, extent.end)
    and are_linked_back(extent.children)
    and extent.children.size == node.children.size
    and every index in 0..node.children.size {
      lays_out(extent.children[index], node.children[index])
    }
}

pub spec fn are_in_row(extents: [Extent], start: Int, end: Int) -> Bool {
  end == (if extents.is_empty() { start } else { extents[extents.size - 1].end })
    and every index, extent in extents {
      start <= extent.start < extent.end <= end
        and extent.start == (if index == 0 { start } else { extents[index - 1].end })
        and every earlier in 0..index { extents[earlier].end <= extent.start }
    }
}

pub spec fn are_linked_back(extents: [Extent]) -> Bool {
  every index, extent in extents { (extent.context else -1) < index }
}

// A node that stays with the next begins at `start`, and the first content after it is at
// `follower`.
pub spec fn must_stay_with<T: Owned>(
  root: Extent,
  document: Node<T>,
  rule_for: fn(Node<T>) -> Rule,
  start: Size,
  follower: Size,
) -> Bool {
  any end: Size {
    is_keeper(root, document, rule_for, start, end)
      and is_next_content(root, document, rule_for, end, follower)
  }
}

spec fn is_next_content<T: Owned>(
  root: Extent,
  document: Node<T>,
  rule_for: fn(Node<T>) -> Rule,
  from: Int,
  next: Int,
) -> Bool {
  from <= next
    and starts_content(root, document, rule_for, next)
    and every at in from..next { not starts_content(root, document, rule_for, at) }
}

// This node, or one inside it, stays with the next and has these positions.
spec fn is_keeper<T: Owned>(
  extent: Extent,
  node: Node<T>,
  rule_for: fn(Node<T>) -> Rule,
  start: Int,
  end: Int,
) -> Bool {
  (rule_for(node).stays_with_next and extent.start == start and extent.end == end)
    or any index in 0..min(extent.children.size, node.children.size) {
      is_keeper(extent.children[index], node.children[index], rule_for, start, end)
    }
}

// This node, or one inside it, has its first character that isn't white space at this position.
spec fn starts_content<T: Owned>(
  extent: Extent,
  node: Node<T>,
  rule_for: fn(Node<T>) -> Rule,
  at: Int,
) -> Bool {
  offset = if extent.is_whole {
    prose.content_start(stand_in(node, rule_for(node)))
  } else {
    prose.content_start(node.text)
  }

  (offset is some(bytes) and at == extent.start + bytes)
    or any index in 0..min(extent.children.size, node.children.size) {
      starts_content(extent.children[index], node.children[index], rule_for, at)
    }
}

spec fn has_bond(bonds: [Bond], start: Int, follower: Int) -> Bool {
  any bond in bonds { bond.start == start and bond.follower == follower }
}

spec fn is_waiting(waiting: [(Size, Rule)], start: Int) -> Bool {
  any entry in waiting { entry.0 == start }
}

spec fn is_next(positions: [Size], from: Int, next: Size) -> Bool {
  from <= next and positions.has(next) and every at in positions { at < from or next <= at }
}

// These say how much of a node comes before a cut.

pub spec fn Extent.bytes_before(self, cut: Int, text_size: Int) -> Int {
  min(max(cut - @start, 0), text_size)
}

pub spec fn Extent.ended_by(self, cut: Int) -> Int {
  @children.find_where(child => child.end > cut) else @children.size
}

pub spec fn Extent.begun_by(self, cut: Int) -> Int {
  @children.find_where(child => child.start >= cut) else @children.size
}
