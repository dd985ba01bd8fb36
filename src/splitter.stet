// Cuts a document that has been laid out, and measures the pieces.
//
// Here and in the planner, what a function needs is a condition of its claims, named `is_ready`. As
// a `proved require` it would be proved again in each program that uses the package, and Stet can't
// do that if the program's measure may fail.

part splitter_plan, splitter_terms, proofs/splitter

import ./added
import ./binding { start_at_edges }
import ./bond { Bond }
import ./boundary { Boundaries, Boundary }
import ./content { has_content, is_blank }
import ./count { Search }
import ./excerpt { excerpt, is_excerpt, meets, only_flags_differ }
import ./label {
  Label, MakeLabel, can_be_first, ends_unflagged, ends_with, ends_with_repeat, with_label,
  without_label,
}
import ./outline { Extent, Outline, has_edge_at, is_edge, lays_out }
import ./overlap { Starts }
import ./piece { Piece, Source, are_pieces_of }
import ./plan
import ./reach { no_step_fits }
import ./rival { hold_with_less_room, none_blank_needlessly, none_cut_too_low }
import ./span { Probe, Span, are_consecutive, are_numbered }
import ./stranding { keeps_bonds, none_stranded }
import ./tree { Node, is_plain, with_marks, without_flags }
import ./word { ends_word }

pub fn split<T: Owned + Copy, E>(
  document: Node<T>,
  take outline: Outline,
  limit: Int,
  amount: Int,
  make_label: MakeLabel<T>?,
  measure: fn(Node<T>) -> Int fails E,
) -> List<Piece<T>> fails E {
  spec is_ready =
    is_plain(document) and (old outline).covers(document) and (old outline).has_edges()
  spec setting = Setting.new(document, old outline, limit, make_label)

  claim if succeeds and is_ready {
    result.size >= 1 and every index, each_piece in result {
      each_piece.size == measure(each_piece.tree)
        and (each_piece.size <= limit or each_piece.is_oversized)
        and each_piece.number == index + 1
        and each_piece.count == result.size
    }
  }

  claim if succeeds and is_ready {
    every each_piece in result {
      each_piece.is_oversized == (measure(without_flags(each_piece.tree)) > limit)
    }
  }

  claim if succeeds and is_ready { identical(piece.rejoin(result), document) }
  claim if succeeds and is_ready { setting.labels_each_piece(result) }

  spec may_add_cuts = may_need_added_cuts(document, old outline, limit, amount, make_label, measure)

  claim if succeeds and is_ready {
    any spans: List<Span> {
      setting.are_pieces(result, spans)
        and setting.flags_only_unbreakable(spans, measure)
        and setting.copies_only_ends(spans, amount, measure)
        and (may_add_cuts or setting.obeys_rules_on_cuts(spans, measure))
    }
  }

  spec whole = outline
  Outline { root, boundaries, content, bonds, barriers } = take outline
  starts = if amount > 0 { Starts.new(boundaries, barriers, amount) } else { none }
  job = Job { root, content, bonds, starts, limit, make_label }
  spans = job.plan(document, boundaries, measure)
  prove if is_ready { identical(setting, job.setting(document, whole.boundaries)) }
  prove if is_ready { identical(job, Job.new(whole, limit, amount, make_label)) }
  prove if is_ready { setting.is_plan(spans) and setting.has_true_labels(spans) }
  prove if is_ready { setting.flags_only_unbreakable(spans, measure) }
  prove if is_ready { setting.copies_only_ends(spans, amount, measure) }
  prove if is_ready { setting.obeys_rules_on_cuts(spans, measure) or may_add_cuts }

  pieces = job.pieces(document, spans, measure)
  prove if is_ready {
    every made in pieces {
      measure(made.tree) returns size and made.size == size and (size <= limit or made.is_oversized)
    }
  }

  prove if is_ready {
    are_pieces_of(pieces, Source { document, root: job.root, spans })
  }

  prove if is_ready { setting.are_pieces(pieces, spans) }
  pieces
}

// What stays the same while the count is looked for.
data Job<T: Owned> {
  root: Extent,
  content: List<Bool>,
  bonds: List<Bond>,
  starts: Starts?,
  limit: Int,
  make_label: MakeLabel<T>?,
}

// Builds and measures the piece for each span.
fn Job.pieces<T: Owned + Copy, E>(
  self,
  document: Node<T>,
  spans: [Span],
  measure: fn(Node<T>) -> Int fails E,
) -> List<Piece<T>> fails E {
  spec is_ready = is_plain(document) and lays_out(@root, document) and every span in spans {
    meets(span, @root) and @is_flagged_rightly(document, span, measure)
  }

  claim if succeeds and is_ready {
    result.size == spans.size and @are_built(result, document, spans)
  }

  claim if succeeds and is_ready {
    every made in result { @is_measured(made, measure) }
  }

  var pieces = List<Piece<T>>()
  for index, span in spans {
    // The piece is the one that was asked about when its span was chosen, apart from its flag.
    part = tree_for(document, @root, @make_label, span)
    prove if is_ready
        and tree_for(document, @root, @make_label, span.probe().span()) returns unflagged {
      identical(without_flags(part), unflagged)
    } by {
      measured = tree_for(document, @root, @make_label, span.probe().span())
      only_flags_differ_with_label(part, measured, document, @root, @make_label, span)
    }

    size = measure(part)
    pieces.push(Piece {
      tree: part,
      size,
      is_oversized: span.is_oversized,
      is_blank: is_blank(@content, span.start, span.end),
      number: index + 1,
      count: spans.size,
    })
  }

  pieces
}

// Returns a piece's tree, with its label if it has one.
fn tree_for<T: Owned + Copy>(
  document: Node<T>,
  root: Extent,
  make_label: MakeLabel<T>?,
  span: Span,
) -> Node<T> {
  claim if lays_out(root, document) and meets(span, root) {
    is_tree_for(result, document, root, make_label, span)
  }

  with_label(excerpt(document, root, span), span.label, make_label)
}
