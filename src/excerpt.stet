// Builds the standalone tree for a span of a document's positions.

import ./outline { Extent }
import ./plan { Span }
import ./tree { Node, marked }

// Returns the part of `node` that's in `span`, which has to overlap it.
pub fn excerpt<T: Owned + Copy>(node: Node<T>, extent: Extent, span: Span) -> Node<T> {
  if extent.is_whole { return Node { ..node, is_oversized: span.is_oversized } }

  // The span may begin before the node's text, or end after it.
  text_start = (span.start - extent.start).clamp(0, node.text.size)
  text_end = min(span.end - extent.start, node.text.size)
  var part = Node {
    value: node.value,
    text: node.text[text_start..text_end],
    number: node.number,
    mark: if extent.start < span.start { :reopened } else { :original },
    is_oversized: span.is_oversized and text_start < text_end,
  }

  first = extent.children.partition_point(child => child.end <= span.start)
  after_last = extent.children.partition_point(child => child.start < span.end)
  if first < after_last {
    part.children = context_of(first, node.children, extent.children)
  }

  for index in first..after_last {
    part.children.push(excerpt(node.children[index], extent.children[index], span))
  }

  part
}

// Returns marked copies of the siblings that are repeated above the one at `index`, in order.
fn context_of<T: Owned + Copy>(
  index: Size,
  siblings: [Node<T>],
  extents: [Extent],
) -> List<Node<T>> {
  var context = List<Node<T>>(), at = index
  while extents[at].context is some(earlier) {
    context.push(marked(siblings[earlier], :repeated))
    at = earlier
  }

  context.reverse()
  context
}
