// The terms in which a document is proved to be rebuilt, one piece after another.

part of piece

// `built` is all of `node` that comes before the cut.
spec fn is_rebuilt<T: Owned>(built: Node<T>, node: Node<T>, extent: Extent, cut: Int) -> Bool {
  if cut >= extent.end { return identical(built, node) }
  if extent.is_whole or not lays_out(extent, node) { return false }
  identical(built, Node { ..node, text: built.text, children: built.children })
    and built.text == node.text[..extent.bytes_before(cut, node.text.size)]
    and built.children.size == extent.begun_by(cut)
    and every at in 0..built.children.size {
      is_rebuilt(built.children[at], node.children[at], extent.children[at], cut)
    }
}

// What a part of a piece was cut from. Only the root has the piece's `label`.
data Origin<T: Owned> { node: Node<T>, extent: Extent, span: Span, label: Label? = none }

// How many children `part` has before any label.
spec fn Origin.unlabeled_size(self, part: Node<T>) -> Int {
  part.children.size - (if @label is none { 0 } else { 1 })
}

// `part` is what `node` has in the span, and any of `node` before that is the last of `siblings`.
spec fn continues<T: Owned>(siblings: [Node<T>], part: Node<T>, origin: Origin<T>) -> Bool {
  Origin { node, extent, span, .. } = origin
  is_plain(node)
    and lays_out(extent, node)
    and meets(span, extent)
    and span.start < extent.end
    and (origin.label is none or (ends_with_repeat(part) and not extent.is_whole))
    and is_excerpt(without_label(part, origin.label), node, extent, span)
    and if extent.start < span.start {
      siblings.size >= 1 and is_rebuilt(siblings[siblings.size - 1], node, extent, span.start)
    }
}

// `children` are rebuilt up to the end of the span, apart from the last `left` of them.
spec fn has_grafted<T: Owned>(children: [Node<T>], left: Int, origin: Origin<T>) -> Bool {
  Origin { node, extent, span, .. } = origin
  next = extent.begun_by(span.end) - left
  is_under_way = next > extent.ended_by(span.start)
  children.size == (if is_under_way { next } else { extent.begun_by(span.start) })
    and children.size <= node.children.size == extent.children.size
    and every at in 0..children.size {
      is_rebuilt(
        children[at],
        node.children[at],
        extent.children[at],
        if is_under_way { span.end } else { span.start },
      )
    }
}
