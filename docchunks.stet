// Cuts a document tree into consecutive pieces under a size limit, and repeats the headings and
// table headers that each piece needs.

pub module

import ./src/outline { Outline }
import ./src/piece
import ./src/rule
import ./src/span { Span }
import ./src/splitter { Setting }
import ./src/tree

pub type Node<T: Owned> = tree.Node<T>
pub type Mark = tree.Mark
pub type Rule = rule.Rule
pub type Piece<T: Owned> = piece.Piece<T>
pub type RejoinError = piece.RejoinError

// A document's own marks couldn't be told from the new ones, so rejoining would drop its content.
pub data AlreadyMarked {}

AlreadyMarked is Shown {
  fn text(self) -> Text {
    "the document has marks from an earlier split: use without_marks"
  }
}

// Cuts `document` into one or more pieces, at the highest boundaries that fit.
//
// `measure` is given whole trees that might become pieces, with their context and marks, so it can
// render one and count its bytes or tokens. It has to give the same size for the same tree.
//
// If `overlap` is above zero, a piece starts with a marked copy of the end of the piece before,
// which adds at most that much to its size.
//
// If there's a `label` and more than one piece, each ends with the node that it makes from the
// piece's number and the count. That's marked as repeated, and counts toward the limit.
pub fn split<T: Owned + Copy, E>(
  document: Node<T>,
  limit: Int,
  measure: fn(Node<T>) -> Int fails E,
  rule_for: fn(Node<T>) -> Rule,
  overlap: Int = 0,
  label: (fn(Int, Int) -> Node<T>)? = none,
) -> List<Piece<T>> fails AlreadyMarked | E {
  claim if succeeds {
    result.size >= 1 and every index, each_piece in result {
      each_piece.size == measure(each_piece.tree)
        and (each_piece.size <= limit or each_piece.is_oversized)
        and each_piece.number == index + 1
        and each_piece.count == result.size
    }
  }

  // A piece is flagged only if it wouldn't fit without the flag.
  claim if succeeds {
    every each_piece in result {
      each_piece.is_oversized == (measure(tree.without_flags(each_piece.tree)) > limit)
    }
  }

  // These rules are about the spans of the document's positions that the pieces were made from.
  // `are_pieces` says that each piece is its span with its context and any label, and nothing else.
  spec outline = Outline.new(document, rule_for)
  spec setting = Setting.new(document, outline, limit, label)

  // All that's new in a flagged piece is one node that no cut would make fit.
  claim if succeeds {
    any spans: List<Span> {
      setting.are_pieces(result, spans) and setting.flags_only_unbreakable(spans, measure)
    }
  }

  // Nothing is lost, doubled or moved.
  claim if succeeds { identical(rejoin(result), document) }

  // If there are several pieces, each has just one label, with its own number and the true count.
  claim if succeeds { setting.labels_each_piece(result) }

  // The next three rules give way only to the cuts that are added to make labels' count true.
  spec may_add_cuts =
    splitter.may_need_added_cuts(document, outline, limit, overlap, label, measure)

  // A heading is never stranded from what follows when both would fit.
  claim if succeeds {
    may_add_cuts or any spans: List<Span> {
      setting.are_pieces(result, spans) and setting.strands_no_heading(spans, measure)
    }
  }

  // Each cut is at the highest boundary that fits, unless that would leave a piece blank.
  claim if succeeds {
    may_add_cuts or any spans: List<Span> {
      setting.are_pieces(result, spans) and setting.cuts_at_highest_boundaries(spans, measure)
    }
  }

  // No piece is blank if it could have gone on, or joined the piece before.
  claim if succeeds {
    may_add_cuts or any spans: List<Span> {
      setting.are_pieces(result, spans) and setting.avoids_blanks(spans, measure)
    }
  }

  // An overlap is an exact copy of the end of what was new in the piece before, within the amount.
  claim if succeeds {
    any spans: List<Span> {
      setting.are_pieces(result, spans) and setting.copies_only_ends(spans, overlap, measure)
    }
  }

  if document.has_marks() { fail AlreadyMarked {} }
  splitter.split(document, Outline.new(document, rule_for), limit, overlap, label, measure)
}

// Drops the repeats, overlaps and labels from all of a document's pieces, given in order, and
// returns the document.
pub fn rejoin<T: Owned + Copy>(pieces: [Piece<T>]) -> Node<T> fails RejoinError {
  piece.rejoin(pieces)
}
