// Cuts a document tree into consecutive pieces under a size limit, and repeats the headings and
// table headers that each piece needs.

pub module

import ./src/bond { Bond }
import ./src/excerpt { excerpt, is_excerpt, only_flags_differ }
import ./src/outline { Extent, Outline }
import ./src/piece
import ./src/plan { Boundaries, Span }
import ./src/rule
import ./src/tree

pub type Node<T: Owned> = tree.Node<T>
pub type Mark = tree.Mark
pub type Rule = rule.Rule
pub type Piece<T: Owned> = piece.Piece<T>
pub type RejoinError = piece.RejoinError

// A document's own marks couldn't be told from the new ones, so rejoining would drop its content.
pub data AlreadyMarked {}

AlreadyMarked is Shown {
  fn text(self) -> Text {
    "the document has marks from an earlier split: use without_marks"
  }
}

// Cuts `document` into one or more pieces, at the highest boundaries that fit.
//
// `measure` is given whole trees that might become pieces, with their context and marks, so it can
// render one and count its bytes or tokens. It has to give the same size for the same tree.
pub fn split<T: Owned + Copy, E>(
  document: Node<T>,
  limit: Int,
  measure: fn(Node<T>) -> Int fails E,
  rule_for: fn(Node<T>) -> Rule,
) -> List<Piece<T>> fails AlreadyMarked | E {
  claim if succeeds {
    result.size >= 1 and every index, each_piece in result {
      each_piece.size == measure(each_piece.tree)
        and (each_piece.size <= limit or each_piece.is_oversized)
        and each_piece.number == index + 1
        and each_piece.count == result.size
    }
  }

  // A piece is flagged only if it wouldn't fit without the flag.
  claim if succeeds {
    every each_piece in result {
      each_piece.is_oversized == (measure(tree.without_flags(each_piece.tree)) > limit)
    }
  }

  // Nothing is lost, doubled or moved.
  claim if succeeds { identical(rejoin(result), document) }

  if document.has_marks() { fail AlreadyMarked {} }

  Outline { root, boundaries, bonds } = Outline.new(document, rule_for)
  spans = bound_spans(boundaries, bonds, (start, end) => {
    if candidate(document, root, start, end) is some(part) { measure(part) <= limit } else { true }
  })

  var pieces = List<Piece<T>>()
  for index, span in spans {
    invariant pieces.size == index and every at, made in pieces {
      made.number == at + 1
        and made.count == spans.size
        and is_excerpt(made.tree, document, root, spans[at])
    }

    invariant every made in pieces {
      measure(tree.without_flags(made.tree)) returns unflagged
        and made.is_oversized == (unflagged > limit)
    }

    part = excerpt(document, root, span)
    proof only_flags_differ(
      part,
      excerpt(document, root, Span { start: span.start, end: span.end }),
      document,
      root,
      span,
    )
    size = measure(part)
    pieces.push(Piece {
      tree: part,
      size,
      is_oversized: span.is_oversized,
      number: index + 1,
      count: spans.size,
    })
  }

  prove piece.are_pieces_of(pieces, piece.Source { document, root, spans })
  pieces
}

// Returns the tree that's measured to see whether a range would fit, which has no flag. It's never
// none, except to a proof, where that stands for a call that didn't return.
fn candidate<T: Owned + Copy>(document: Node<T>, root: Extent, start: Size, end: Size) -> Node<T>? {
  excerpt(document, root, Span { start, end })
}

fn bound_spans<E>(
  take boundaries: Boundaries,
  bonds: [Bond],
  fits: fn(Size, Size) -> Bool fails E,
) -> List<Span> fails E {
  claim if succeeds {
    plan.are_consecutive(result, boundaries.size - 1) and every span in result {
      span.end < boundaries.size
        and fits(span.start, span.end) returns does_fit
        and span.is_oversized != does_fit
    }
  }

  bond.bind_all(edit boundaries, bonds, fits)
  plan.spans(boundaries, fits)
}

// Drops the repeats from all of a document's pieces, given in order, and returns the document.
pub fn rejoin<T: Owned + Copy>(pieces: [Piece<T>]) -> Node<T> fails RejoinError {
  piece.rejoin(pieces)
}
