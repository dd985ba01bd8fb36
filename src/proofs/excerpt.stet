// What follows about a tree from its being an excerpt.

part of excerpt

// The piece that was found not to fit is the one that's returned, apart from its flag.
pub proof fn only_flags_differ<T: Owned>(
  flagged: Node<T>,
  measured: Node<T>,
  node: Node<T>,
  extent: Extent,
  span: Span,
) {
  require is_plain(node), is_excerpt(flagged, node, extent, span)
  require is_excerpt(measured, node, extent, Span { ..span, is_oversized: false })

  claim identical(without_flags(flagged), measured)

  if extent.is_whole {
    plain_has_no_flags(node)
    repeat_has_no_flags(node, true)
    return
  }

  from = span.start - span.overlap
  first = extent.ended_by(from)
  after_last = extent.begun_by(span.end)
  repeats = flagged.children.size - (after_last - first)
  repeats_have_no_flags(first, from, node.children, extent.children)
  prove every at in 0..flagged.children.size {
    identical(without_flags(flagged.children[at]), measured.children[at])
  } by {
    if at >= repeats {
      index = first + at - repeats
      only_flags_differ(
        flagged.children[at],
        measured.children[at],
        node.children[index],
        extent.children[index],
        span,
      )
    }
  }
}

proof fn plain_has_no_flags<T: Owned>(node: Node<T>) {
  require is_plain(node)

  claim identical(without_flags(node), node)

  prove every child in node.children { identical(without_flags(child), child) } by {
    plain_has_no_flags(child)
  }
}

pub proof fn repeat_has_no_flags<T: Owned>(node: Node<T>, is_overlap: Bool) {
  claim identical(
    without_flags(with_marks(node, :repeated, is_overlap)),
    with_marks(node, :repeated, is_overlap),
  )

  prove every child in node.children {
    identical(
      without_flags(with_marks(child, :repeated, is_overlap)),
      with_marks(child, :repeated, is_overlap),
    )
  } by {
    repeat_has_no_flags(child, is_overlap)
  }
}

proof fn repeats_have_no_flags<T: Owned>(
  index: Int,
  from: Int,
  siblings: [Node<T>],
  extents: [Extent],
) {
  decreases max(index, 0)
  claim every repeat in repeats_above(index, from, siblings, extents) {
    identical(without_flags(repeat), repeat)
  }

  if extents.get(index)?.context is some(earlier) and earlier < min(index, siblings.size) {
    repeats_have_no_flags(earlier, from, siblings, extents)
    repeat_has_no_flags(siblings[earlier], false)
  }
}
