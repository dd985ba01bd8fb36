// Cuts a document tree into consecutive pieces under a size limit, and repeats the headings and
// table headers that each piece needs.

pub module

import ./src/excerpt { excerpt }
import ./src/outline { Outline }
import ./src/piece
import ./src/plan { Span }
import ./src/rule
import ./src/tree

pub type Node<T: Owned> = tree.Node<T>
pub type Mark = tree.Mark
pub type Rule = rule.Rule
pub type Piece<T: Owned> = piece.Piece<T>

// Cuts `document` into one or more pieces, at the highest boundaries that fit.
//
// `measure` is given whole trees that might become pieces, with their context and marks, so it can
// render one and count its bytes or tokens. It has to give the same size for the same tree.
pub fn split<T: Owned + Copy, E>(
  document: Node<T>,
  limit: Int,
  measure: fn(Node<T>) -> Int fails E,
  rule_for: fn(Node<T>) -> Rule,
) -> List<Piece<T>> fails E {
  Outline { root, boundaries } = Outline.new(document, rule_for)
  spans = plan.spans(boundaries, (start, end) => {
    measure(excerpt(document, root, Span { start, end })) <= limit
  })

  var pieces = List<Piece<T>>()
  for index, span in spans {
    part = excerpt(document, root, span)
    size = measure(part)
    pieces.push(Piece {
      tree: part,
      size,
      is_oversized: span.is_oversized,
      number: index + 1,
      count: spans.size,
    })
  }

  pieces
}
