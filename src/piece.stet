// What a document is cut into, and how it's put back together.

part proofs/piece

import ./excerpt { is_excerpt, meets }
import ./label { Label, ends_with_repeat, without_label }
import ./outline { Extent, lays_out }
import ./span { Span, are_consecutive }
import ./tree { Node, is_plain }

pub data Piece<T: Owned> {
  // A standalone tree, whose root is the document's.
  tree: Node<T>,
  // What the measure gave for the tree, with its context.
  size: Int,
  // All that's new in the piece is the one node that has the same flag, and without that flag it
  // would be over the limit. So is `size`, unless the measure gives a flagged node less.
  is_oversized: Bool,
  // All that's new in the piece is white space, or nodes that aren't content. A sender may skip it,
  // but `rejoin` needs it.
  is_blank: Bool = false,
  // This is piece `number` of `count`, counting from 1.
  number: Int,
  count: Int,
}

// Each case holds a piece's number.
// - missing: the piece isn't at its place in the list.
// - mismatched: the piece doesn't continue those before it.
pub type RejoinError = missing(Int) | mismatched(Int)

RejoinError is Shown {
  fn text(self) -> Text {
    match self {
      :missing(number) => "piece {number} is missing or out of order"
      :mismatched(number) => "piece {number} doesn't continue the pieces before it"
    }
  }
}

pub fn rejoin<T: Owned + Copy>(pieces: [Piece<T>]) -> Node<T> fails RejoinError {
  // However a document was cut, its pieces are accepted and give it back.
  claim every source: Source<T> {
    if are_pieces_of(pieces, source) { succeeds and identical(result, source.document) }
  }

  first = pieces.first() else fail :missing(1)
  var roots = List<Node<T>>()
  for index, piece in pieces {
    invariant roots.size == min(index, 1)
    invariant every source: Source<T> {
      if are_pieces_of(pieces, source) and index > 0 {
        is_rebuilt(roots[0], source.document, source.root, source.spans[index - 1].end)
      }
    }

    number = index + 1

    if piece.count != first.count or number > first.count { fail :mismatched(number) }
    if piece.number != number { fail :missing(number) }
    prove every source: Source<T> {
      if are_pieces_of(pieces, source) {
        continues(roots, piece.tree, Origin {
          node: source.document,
          extent: source.root,
          span: source.spans[index],
          label: source.spans[index].label,
        })
      }
    }

    if not graft(edit roots, piece.tree) or roots.size != 1 { fail :mismatched(number) }
  }

  if pieces.size < first.count { fail :missing(pieces.size + 1) }
  roots.remove(0)
}

// Adds what's new in `part` after `siblings`. Returns false if it reopens a node that isn't there,
// or has an overlap that doesn't end between two characters of its text.
fn graft<T: Owned + Copy>(edit siblings: List<Node<T>>, part: Node<T>) -> Bool {
  claim if part.mark == :repeated { result and identical(siblings, old siblings) }
  claim if result and part.mark != :repeated {
    siblings.size == old siblings.size + (if part.mark == :original { 1 } else { 0 })
      and siblings.size >= 1
      and every at in 0..siblings.size - 1 { identical(siblings[at], (old siblings)[at]) }
  }

  claim if is_plain(Node { ..part, is_oversized: false }) {
    result and identical(siblings[siblings.size - 1], Node { ..part, is_oversized: false })
  }

  claim every origin: Origin<T> {
    if continues(old siblings, part, origin) {
      result
        and is_rebuilt(siblings[siblings.size - 1], origin.node, origin.extent, origin.span.end)
    }
  }

  match part.mark {
    :repeated => return true
    :original => siblings.push(Node { value: part.value, number: part.number })
    :reopened => {}
  }

  edit node = siblings.last() else return false
  node.text.add(part.text.slice(part.overlap_size, part.text.size) else return false)
  spec begun = node
  for index, child in part.children {
    invariant identical(node, Node { ..begun, children: node.children })
    invariant if is_plain(Node { ..part, is_oversized: false }) {
      identical(node.children, part.children[..index])
    }

    invariant every origin: Origin<T> {
      if continues(old siblings, part, origin) and not origin.extent.is_whole {
        has_grafted(node.children, max(origin.unlabeled_size(part) - index, 0), origin)
      }
    }

    spec before = node.children
    prove every origin: Origin<T> {
      if continues(old siblings, part, origin) and not origin.extent.is_whole {
        Origin { node: whole, extent, span, .. } = origin
        at = extent.begun_by(span.end) - (origin.unlabeled_size(part) - index)
        if at < extent.ended_by(span.start) or index >= origin.unlabeled_size(part) {
          child.mark == :repeated
        } else {
          continues(before, child, Origin {
            node: whole.children[at],
            extent: extent.children[at],
            span,
          })
        }
      }
    }

    if not graft(edit node.children, child) { return false }
  }

  true
}

// The claims above are written in these terms.

// A document, with its positions and the spans that it's cut into.
pub data Source<T: Owned> { document: Node<T>, root: Extent, spans: List<Span> }

pub spec fn are_pieces_of<T: Owned>(pieces: [Piece<T>], source: Source<T>) -> Bool {
  is_plain(source.document)
    and lays_out(source.root, source.document)
    and source.root.start == 0
    and are_consecutive(source.spans, 0, source.root.end)
    and (every span in source.spans {
      span.end <= source.root.end and (span.label is none or not source.root.is_whole)
    })
    and pieces.size == source.spans.size
    and every index, piece in pieces {
      span = source.spans[index]
      piece.number == index + 1
        and piece.count == pieces.size
        and (span.label is none or ends_with_repeat(piece.tree))
        and is_excerpt(without_label(piece.tree, span.label), source.document, source.root, span)
    }
}
