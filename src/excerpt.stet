// Builds the standalone tree for a span of a document's positions.

part proofs/excerpt

import ./outline { Extent, are_linked_back, lays_out }
import ./span { Span }
import ./tree { Mark, Node, is_plain, marked, with_marks, without_flags }

// Returns the part of `node` that's in `span` or its overlap. There has to be some.
pub fn excerpt<T: Owned + Copy>(node: Node<T>, extent: Extent, span: Span) -> Node<T> {
  claim if lays_out(extent, node) and meets(span, extent) { is_excerpt(result, node, extent, span) }

  is_overlap = extent.end <= span.start
  if extent.is_whole {
    if is_overlap { return marked(node, :repeated, is_overlap) }
    return Node { ..node, is_oversized: span.is_oversized }
  }

  // The span may begin before the node's text, or end after it.
  from = span.start - span.overlap
  text_start = (from - extent.start).clamp(0, node.text.size)
  new_start = (span.start - extent.start).clamp(0, node.text.size)
  text_end = min(span.end - extent.start, node.text.size)
  var part = Node {
    value: node.value,
    text: node.text[text_start..text_end],
    number: node.number,
    mark: if is_overlap {
      :repeated
    } else if extent.start < span.start {
      :reopened
    } else {
      :original
    },
    is_oversized: span.is_oversized and text_start < text_end,
    is_overlap,
    overlap_size: node.text[text_start..new_start].size,
  }

  first = extent.children.partition_point(child => child.end <= from)
  after_last = extent.children.partition_point(child => child.start < span.end)
  if first < after_last {
    part.children = context_of(first, from, node.children, extent.children)
  }

  spec is_ready = lays_out(extent, node) and meets(span, extent)
  spec context = part.children
  prove if is_ready {
    first == extent.ended_by(from)
      and after_last == extent.begun_by(span.end)
      and first <= after_last
  }

  for index in first..after_last {
    invariant if is_ready {
      every at in first..index {
        is_excerpt(
          part.children[context.size + at - first],
          node.children[at],
          extent.children[at],
          span,
        )
      }
    }

    part.children.push(excerpt(node.children[index], extent.children[index], span))
  }

  part
}

// Returns marked copies of the siblings that are repeated above the one at `index`, in order, for a
// piece that starts at `from`.
fn context_of<T: Owned + Copy>(
  index: Size,
  from: Int,
  siblings: [Node<T>],
  extents: [Extent],
) -> List<Node<T>> {
  claim if index < extents.size and are_linked_back(extents) {
    identical(result, repeats_above(index, from, siblings, extents))
  }

  var context = List<Node<T>>(), at = index
  while extents[at].context is some(earlier) {
    invariant if are_linked_back(extents) {
      identical(
        repeats_above(index, from, siblings, extents),
        repeats_above(at, from, siblings, extents) + context.reversed(),
      )
    }

    sibling = siblings[earlier]
    if from < extents[earlier].repeats_until { context.push(marked(sibling, :repeated)) }
    at = earlier
  }

  context.reverse()
  context
}

// The claims above are written in these terms.

pub spec fn meets(span: Span, extent: Extent) -> Bool {
  span.start < span.end and span.start - span.overlap < extent.end and extent.start < span.end
}

// Apart from some repeats before its children, `part` has just what `node` has in the span and its
// overlap, and says which is which.
pub spec fn is_excerpt<T: Owned>(part: Node<T>, node: Node<T>, extent: Extent, span: Span) -> Bool {
  is_overlap = extent.end <= span.start
  if extent.is_whole {
    if is_overlap { return identical(part, with_marks(node, :repeated, true)) }
    return identical(part, Node { ..node, is_oversized: span.is_oversized })
  }

  if not lays_out(extent, node) or not meets(span, extent) { return false }

  from = span.start - span.overlap
  text_start = extent.bytes_before(from, node.text.size)
  first = extent.ended_by(from)
  after_last = extent.begun_by(span.end)
  repeats = part.children.size - (after_last - first)
  identical(part.value, node.value)
    and part.number == node.number
    and part.mark
      == (if is_overlap {
        Mark.repeated
      } else if extent.start < span.start {
        Mark.reopened
      } else {
        Mark.original
      })
    and part.text == node.text[text_start..extent.bytes_before(span.end, node.text.size)]
    and part.is_overlap == is_overlap
    and part.overlap_size == extent.bytes_before(span.start, node.text.size) - text_start
    and part.text.is_boundary(part.overlap_size)
    and part.is_oversized == (span.is_oversized and part.text.size > 0)
    and 0 <= repeats <= part.children.size
    and identical(
      part.children[..repeats],
      if first < after_last {
        repeats_above(first, from, node.children, extent.children)
      } else {
        []
      },
    )
    and every at in first..after_last {
      is_excerpt(part.children[repeats + at - first], node.children[at], extent.children[at], span)
    }
}

pub spec fn repeats_above<T: Owned>(
  index: Int,
  from: Int,
  siblings: [Node<T>],
  extents: [Extent],
) -> [Node<T>] {
  decreases max(index, 0)
  claim every repeat in result { repeat.mark == :repeated }

  earlier = extents.get(index)?.context else return []
  if earlier >= min(index, siblings.size) { return [] }
  outer = repeats_above(earlier, from, siblings, extents)
  if from >= extents[earlier].repeats_until { return outer }
  outer + [with_marks(siblings[earlier], :repeated, false)]
}
