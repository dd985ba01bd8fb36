// Cuts a document that has been laid out, and measures the pieces.
//
// Here and in the planner, what a function needs is a condition of its claims, named `is_ready`. As
// a `proved require` it would be proved again in each program that uses the package, and Stet can't
// do that if the program's measure may fail.

part splitter_terms

import ./added
import ./binding { Binding, start_at_edges }
import ./bond { Bond }
import ./boundary { Boundaries, Boundary, is_one_node }
import ./content { has_content, is_blank }
import ./count { Search }
import ./excerpt { excerpt, is_excerpt, meets, only_flags_differ }
import ./label {
  Label, MakeLabel, can_be_first, ends_unflagged, ends_with, ends_with_repeat, with_label,
  without_label,
}
import ./outline { Extent, Outline, has_edge_at, is_edge, lays_out }
import ./overlap { Starts, are_overlaps_sound }
import ./piece { Piece, Source, are_pieces_of }
import ./plan { does_no_needless_harm, is_finished }
import ./reach { no_step_fits }
import ./rival {
  ends_above_rivals, hold_in_any_order, hold_with_less_room, none_blank_needlessly,
  none_cut_too_low, none_stranded_if_kept,
}
import ./span { Probe, Span, are_consecutive, are_numbered }
import ./stranding { keeps_bonds, none_stranded }
import ./tree { Node, is_plain, with_marks, without_flags }
import ./word { ends_word }

pub fn split<T: Owned + Copy, E>(
  document: Node<T>,
  take outline: Outline,
  limit: Int,
  amount: Int,
  make_label: MakeLabel<T>?,
  measure: fn(Node<T>) -> Int fails E,
) -> List<Piece<T>> fails E {
  spec is_ready =
    is_plain(document) and (old outline).covers(document) and (old outline).has_edges()
  spec setting = Setting.new(document, old outline, limit, make_label)

  claim if succeeds and is_ready {
    result.size >= 1 and every index, each_piece in result {
      each_piece.size == measure(each_piece.tree)
        and (each_piece.size <= limit or each_piece.is_oversized)
        and each_piece.number == index + 1
        and each_piece.count == result.size
    }
  }

  claim if succeeds and is_ready {
    every each_piece in result {
      each_piece.is_oversized == (measure(without_flags(each_piece.tree)) > limit)
    }
  }

  claim if succeeds and is_ready { identical(piece.rejoin(result), document) }
  claim if succeeds and is_ready {
    any spans: List<Span> {
      setting.are_pieces(result, spans) and setting.labels_each_piece(result)
    }
  }

  claim if succeeds and is_ready {
    any spans: List<Span> {
      setting.are_pieces(result, spans) and setting.flags_only_unbreakable(spans, measure)
    }
  }

  claim if succeeds and is_ready {
    any spans: List<Span> {
      setting.are_pieces(result, spans) and setting.copies_only_ends(spans, amount, measure)
    }
  }

  spec may_add_cuts = skips_a_count(document, old outline, limit, amount, make_label, measure)

  claim if succeeds and is_ready {
    may_add_cuts or any spans: List<Span> {
      setting.are_pieces(result, spans) and setting.strands_no_heading(spans, measure)
    }
  }

  claim if succeeds and is_ready {
    may_add_cuts or any spans: List<Span> {
      setting.are_pieces(result, spans) and setting.cuts_at_highest_boundaries(spans, measure)
    }
  }

  claim if succeeds and is_ready {
    may_add_cuts or any spans: List<Span> {
      setting.are_pieces(result, spans) and setting.avoids_blanks(spans, measure)
    }
  }

  spec whole = outline
  Outline { root, boundaries, content, bonds, barriers } = take outline
  starts = if amount > 0 { Starts.new(boundaries, barriers, amount) } else { none }
  job = Job { root, content, bonds, starts, limit, make_label }
  spans = if make_label is none {
    job.spans(document, boundaries, none, measure)
  } else {
    job.labeled_spans(document, boundaries, measure)
  }

  prove if is_ready { setting.is_plan(spans) and setting.has_true_labels(spans) }

  prove if is_ready { setting.flags_only_unbreakable(spans, measure) }
  prove if is_ready { setting.copies_only_ends(spans, amount, measure) }
  prove if is_ready { identical(setting, job.setting(document, whole.boundaries)) }

  prove if is_ready {
    if make_label is none { setting.cuts_best(spans, measure) }
  }

  prove if is_ready {
    if make_label is not none {
      job.setting(document, whole.boundaries).cuts_best(spans, measure)
        or job.skips_a_count(document, whole.boundaries, measure)
    }
  }

  prove if is_ready { identical(job, Job.new(whole, limit, amount, make_label)) }
  prove if is_ready { setting.cuts_best(spans, measure) or may_add_cuts }

  var pieces = List<Piece<T>>()
  for index, span in spans {
    invariant if is_ready {
      pieces.size == index and every at, made in pieces {
        made.number == at + 1
          and made.count == spans.size
          and made.is_oversized == spans[at].is_oversized
          and made.is_blank != has_content(job.content, spans[at].start, spans[at].end)
          and (spans[at].label is none or ends_with_repeat(made.tree))
          and is_excerpt(without_label(made.tree, spans[at].label), document, job.root, spans[at])
      }
    }

    invariant if is_ready {
      every made in pieces {
        if make_label is some(make) and spans.size > 1 {
          ends_with(made.tree, with_marks(make(made.number, made.count), :repeated, false))
        }
      }
    }

    // Each piece is the one that was asked about when its span was chosen, apart from its flag.
    invariant if is_ready {
      every made in pieces {
        measure(made.tree) returns size
          and made.size == size
          and (size <= limit or made.is_oversized)
      }
    }

    invariant if is_ready {
      every made in pieces {
        measure(without_flags(made.tree)) returns unflagged
          and made.is_oversized == (unflagged > limit)
      }
    }

    invariant if is_ready {
      every at, made in pieces {
        tree_for(document, job.root, make_label, spans[at]) returns _
          and identical(tree_for(document, job.root, make_label, spans[at]), made.tree)
      }
    }

    part = tree_for(document, job.root, make_label, span)
    prove if is_ready
        and tree_for(document, job.root, make_label, span.probe().span()) returns unflagged {
      identical(without_flags(part), unflagged)
    } by {
      measured = tree_for(document, job.root, make_label, span.probe().span())
      only_flags_differ_with_label(part, measured, document, job.root, make_label, span)
    }

    size = measure(part)
    pieces.push(Piece {
      tree: part,
      size,
      is_oversized: span.is_oversized,
      is_blank: is_blank(job.content, span.start, span.end),
      number: index + 1,
      count: spans.size,
    })
  }

  prove if is_ready {
    are_pieces_of(pieces, Source { document, root: job.root, spans })
  }

  prove if is_ready { setting.are_pieces(pieces, spans) }
  pieces
}

// Returns a piece's tree, with its label if it has one.
fn tree_for<T: Owned + Copy>(
  document: Node<T>,
  root: Extent,
  make_label: MakeLabel<T>?,
  span: Span,
) -> Node<T> {
  claim if lays_out(root, document) and meets(span, root) {
    is_tree_for(result, document, root, make_label, span)
  }

  with_label(excerpt(document, root, span), span.label, make_label)
}

// What stays the same while the count is looked for.
data Job<T: Owned> {
  root: Extent,
  content: List<Bool>,
  bonds: List<Bond>,
  starts: Starts?,
  limit: Int,
  make_label: MakeLabel<T>?,
}

// Plans the pieces for labels that say how many of them there are.
fn Job.labeled_spans<T: Owned + Copy, E>(
  self,
  document: Node<T>,
  boundaries: Boundaries,
  measure: fn(Node<T>) -> Int fails E,
) -> List<Span> fails E {
  spec is_ready = @goes_with(document, boundaries)

  claim if succeeds and is_ready {
    @setting(document, boundaries).is_plan(result)
      and are_numbered(result, Label.first(result.size))
  }

  claim if succeeds and is_ready {
    every span in result { @is_flagged_rightly(document, span, measure) }
  }

  claim if succeeds and is_ready {
    @setting(document, boundaries).flags_only_unbreakable(result, measure)
  }

  claim if succeeds and is_ready {
    @setting(document, boundaries).copies_only_ends(result, @starts?.amount else 0, measure)
  }

  claim if succeeds and is_ready {
    @setting(document, boundaries).cuts_best(result, measure)
      or @skips_a_count(document, boundaries, measure)
  }

  var search = Search.new()
  loop {
    invariant if is_ready {
      if search.low >= 1 {
        @spans(document, boundaries, Label.first(search.low), measure) returns more
          and more.size > search.low
      }
    }

    invariant if is_ready {
      if search.high is some(high) {
        @spans(document, boundaries, Label.first(high), measure) returns fewer and fewer.size < high
      }
    }

    spans = @spans(document, boundaries, Label.first(search.count), measure)
    if spans.size == search.count { return spans }
    if spans.size < search.count
        and search.is_exhausted()
        and @with_cuts(document, boundaries, search.count, spans, measure) is some(enough) {
      return enough
    }

    search.advance(spans.size)
  }
}

// Plans the pieces from `first_label` on, whether or not its count comes out true.
fn Job.spans<T: Owned + Copy, E>(
  self,
  document: Node<T>,
  take boundaries: Boundaries,
  first_label: Label?,
  measure: fn(Node<T>) -> Int fails E,
) -> List<Span> fails E {
  spec is_ready = @goes_with(document, old boundaries) and can_be_first(first_label)
  spec setting = @setting(document, old boundaries)

  claim if succeeds and is_ready {
    setting.is_plan(result) and are_numbered(result, first_label)
  }

  claim if succeeds and is_ready {
    every span in result { @is_flagged_rightly(document, span, measure) }
  }

  claim if succeeds and is_ready { setting.flags_only_unbreakable(result, measure) }
  claim if succeeds and is_ready {
    setting.copies_only_ends(result, @starts?.amount else 0, measure)
  }

  claim if succeeds and is_ready { setting.cuts_best(result, measure) }

  spans = bound_spans(
    boundaries,
    @content,
    @bonds,
    @starts,
    first_label,
    probe => @fits(document, probe, measure),
  )

  // The closure has to be the same as the one that the spans were chosen with. Stet only sees that
  // if it reads no field itself.
  prove if is_ready { setting.cuts_best(spans, measure) } by {
    cuts_best_by_the_measure(setting, spans, probe => @fits(document, probe, measure), measure)
  }

  spans
}

// Adds cuts to `spans`, which are too few for labels that say `count`.
fn Job.with_cuts<T: Owned + Copy, E>(
  self,
  document: Node<T>,
  boundaries: Boundaries,
  count: Size,
  spans: [Span],
  measure: fn(Node<T>) -> Int fails E,
) -> List<Span>? fails E {
  spec setting = @setting(document, boundaries)
  spec amount = @starts?.amount else 0
  spec is_ready = @goes_with(document, boundaries)
    and setting.is_plan(spans)
    and are_numbered(spans, Label.first(count))

  claim if succeeds and is_ready and result is some(more) {
    more.size == count and setting.is_plan(more) and are_numbered(more, Label.first(count))
  }

  claim if succeeds
      and is_ready
      and result is some(more)
      and (every span in spans { @is_flagged_rightly(document, span, measure) }) {
    every span in more { @is_flagged_rightly(document, span, measure) }
  }

  claim if succeeds
      and is_ready
      and result is some(more)
      and setting.flags_only_unbreakable(spans, measure) {
    setting.flags_only_unbreakable(more, measure)
  }

  claim if succeeds
      and is_ready
      and result is some(more)
      and setting.copies_only_ends(spans, amount, measure) {
    setting.copies_only_ends(more, amount, measure)
  }

  added.with_cuts(
    spans,
    count,
    boundaries,
    @content,
    @bonds,
    @starts,
    probe => @fits(document, probe, measure),
  )
}

// It's inline so that a proof sees its calls of `candidate`.
inline fn Job.fits<T: Owned + Copy, E>(
  self,
  document: Node<T>,
  probe: Probe,
  measure: fn(Node<T>) -> Int fails E,
) -> Bool fails E {
  if probe.amount is some(allowed) {
    @candidate(document, probe) is some(part)
      and @candidate(document, Probe { ..probe, overlap: 0 }) is some(plain)
      and is_within(measure(part), measure(plain), @limit, allowed)
  } else {
    if @candidate(document, probe) is some(part) { measure(part) <= @limit } else { true }
  }
}

fn is_within(size: Int, size_without_overlap: Int, limit: Int, amount: Int) -> Bool {
  size <= limit and i128(size) - size_without_overlap <= amount
}

// Returns the tree that's measured to see whether a range would fit, which has no flag. It's never
// none, except to a proof, where that stands for a call that didn't return.
fn Job.candidate<T: Owned + Copy>(self, document: Node<T>, probe: Probe) -> Node<T>? {
  tree_for(document, @root, @make_label, probe.span())
}

fn bound_spans<E>(
  take boundaries: Boundaries,
  content: [Bool],
  bonds: [Bond],
  starts: Starts?,
  first_label: Label?,
  fits: fn(Probe) -> Bool fails E,
) -> List<Span> fails E {
  spec is_ready = (old boundaries)[0] is not none
    and start_at_edges(bonds, old boundaries)
    and can_be_first(first_label)

  claim if succeeds and is_ready {
    are_consecutive(result, 0, boundaries.size - 1) and every span in result {
      span.end < boundaries.size and boundaries[span.end] is not none
    }
  }

  claim if succeeds and is_ready {
    every span in result {
      fits(span.probe()) returns does_fit and span.is_oversized != does_fit
    }
  }

  claim if succeeds and is_ready { result.size >= 1 and are_numbered(result, first_label) }
  claim if succeeds and is_ready and first_label is none {
    none_stranded(result, bonds, boundaries, fits)
  }

  claim if succeeds and is_ready and first_label is not none {
    every span in result { keeps_bonds(span, bonds, boundaries, content, fits) }
  }

  claim if succeeds and is_ready { none_cut_too_low(result, bonds, boundaries, content, fits) }

  claim if succeeds and is_ready {
    none_blank_needlessly(result, bonds, boundaries, content, fits)
  }

  claim if succeeds and is_ready {
    every span in result {
      if span.is_oversized {
        is_one_node(boundaries, span.start + 1, span.end)
          and no_step_fits(span.start, span.end, span.label, boundaries, fits)
      }
    }
  }

  claim if succeeds and is_ready { are_overlaps_sound(result, starts, content, fits) }

  binding = Binding.new(edit boundaries, content, bonds, first_label, fits)
  spans = plan.spans(edit boundaries, content, binding, starts, fits)
  prove every span in spans {
    if is_ready {
      does_no_needless_harm(span, binding, content, fits)
        and ends_above_rivals(span, binding.bonds, binding.found, content, fits)
    }
  } by {
    unfold is_finished(span, binding, content, fits) 1
  }

  prove if is_ready {
    if first_label is not none {
      every span in spans {
        keeps_bonds(span, binding.bonds, binding.found, content, fits)
      }
    }
  }

  prove if is_ready and first_label is none {
    none_stranded(spans, binding.bonds, binding.found, fits)
  } by {
    none_stranded_if_kept(spans, binding.bonds, binding.cuts, binding.found, fits)
  }

  proof hold_in_any_order(spans, binding.bonds, bonds, binding.found, content, fits)
  spans
}
