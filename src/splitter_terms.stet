// The terms that the claims about a split are written in.

part of splitter

// A document that's laid out, with what decides whether a piece of it would fit.
pub data Setting<T: Owned> {
  document: Node<T>,
  root: Extent,
  boundaries: List<Boundary?>,
  content: List<Bool>,
  bonds: List<Bond>,
  limit: Int,
  make_label: MakeLabel<T>?,
}

pub spec fn Setting.new<T: Owned + Copy>(
  document: Node<T>,
  outline: Outline,
  limit: Int,
  make_label: MakeLabel<T>?,
) -> Setting<T> {
  Outline { root, boundaries, content, bonds, .. } = outline
  Setting { document, root, boundaries, content, bonds, limit, make_label }
}

spec fn Setting.would_fit<T: Owned + Copy, E>(
  self,
  probe: Probe,
  measure: fn(Node<T>) -> Int fails E,
) -> Bool {
  measure(tree_for(@document, @root, @make_label, probe.span())) returns size and size <= @limit
}

spec fn Setting.is_plan(self, spans: [Span]) -> Bool {
  spans.size >= 1
    and are_consecutive(spans, 0, @root.end)
    and every span in spans { span.end <= @root.end }
}

// The pieces are those of the spans, and say whether they're oversized or blank.
pub spec fn Setting.are_pieces<T: Owned + Copy>(
  self,
  pieces: [Piece<T>],
  spans: List<Span>,
) -> Bool {
  are_pieces_of(pieces, Source { document: @document, root: @root, spans })
    and @has_true_labels(spans)
    and every index, span in spans {
      pieces[index].is_oversized == span.is_oversized
        and pieces[index].is_blank != has_content(@content, span.start, span.end)
        and tree_for(@document, @root, @make_label, span) returns _
        and identical(tree_for(@document, @root, @make_label, span), pieces[index].tree)
    }
}

// Spans have labels just if the caller makes them and there are several. Each then says its own
// number and the true count.
spec fn Setting.has_true_labels(self, spans: [Span]) -> Bool {
  every index, span in spans {
    if @make_label is not none and spans.size > 1 {
      span.label is some(Label { number, count }) and number == index + 1 and count == spans.size
    } else {
      span.label is none
    }
  }
}

// If the caller makes labels and there's more than one piece, each ends with the one for its own
// number and the true count.
pub spec fn Setting.labels_each_piece<T: Owned + Copy>(self, pieces: [Piece<T>]) -> Bool {
  every index, each_piece in pieces {
    if @make_label is some(make) and pieces.size > 1 {
      ends_with(each_piece.tree, with_marks(make(index + 1, pieces.size), :repeated, false))
    }
  }
}

// No node starts or ends inside an oversized span, and no part of it would fit if it were cut.
pub spec fn Setting.flags_only_unbreakable<T: Owned + Copy, E>(
  self,
  spans: [Span],
  measure: fn(Node<T>) -> Int fails E,
) -> Bool {
  every span in spans {
    if span.is_oversized {
      (every at in span.start + 1..span.end { not has_edge_at(@root, at) })
        and no_step_fits(
          span.start,
          span.end,
          span.label,
          @boundaries,
          probe => @would_fit(probe, measure),
        )
    }
  }
}

// An overlap starts at a word in what was new in the span before, has content, and adds no more
// than the amount. Neither span is oversized or blank.
pub spec fn Setting.copies_only_ends<T: Owned + Copy, E>(
  self,
  spans: [Span],
  amount: Int,
  measure: fn(Node<T>) -> Int fails E,
) -> Bool {
  every index, span in spans {
    from = span.start - span.overlap
    if span.overlap > 0 {
      amount > 0
        and index > 0
        and from >= spans[index - 1].start
        and (from == 0 or ends_word(@boundaries, from))
        and has_content(@content, from, span.start)
        and has_content(@content, span.start, span.end)
        and not spans[index - 1].is_oversized
        and not span.is_oversized
        and measure(tree_for(@document, @root, @make_label, span)) returns size
        and measure(tree_for(@document, @root, @make_label, Span {
          ..span,
          overlap: 0,
        })) returns plain
        and size - plain <= amount
    }
  }
}

// These three rules say where the cuts are, and give way to added cuts.
pub spec fn Setting.obeys_rules_on_cuts<T: Owned + Copy, E>(
  self,
  spans: [Span],
  measure: fn(Node<T>) -> Int fails E,
) -> Bool {
  opaque

  @strands_no_heading(spans, measure)
    and @cuts_at_highest_boundaries(spans, measure)
    and @avoids_blanks(spans, measure)
}

// No span ends between a node and what it stays with, if both would fit.
pub spec fn Setting.strands_no_heading<T: Owned + Copy, E>(
  self,
  spans: [Span],
  measure: fn(Node<T>) -> Int fails E,
) -> Bool {
  if spans.first()?.label is none {
    none_stranded(spans, @bonds, @boundaries, probe => @would_fit(probe, measure))
  } else {
    every span in spans {
      keeps_bonds(span, @bonds, @boundaries, @content, probe => @would_fit(probe, measure))
    }
  }
}

// Each span ends at the last of the highest boundaries that fit, except to avoid a blank piece.
pub spec fn Setting.cuts_at_highest_boundaries<T: Owned + Copy, E>(
  self,
  spans: [Span],
  measure: fn(Node<T>) -> Int fails E,
) -> Bool {
  none_cut_too_low(spans, @bonds, @boundaries, @content, probe => @would_fit(probe, measure))
}

// No span is blank that could have gone on or joined the one before.
pub spec fn Setting.avoids_blanks<T: Owned + Copy, E>(
  self,
  spans: [Span],
  measure: fn(Node<T>) -> Int fails E,
) -> Bool {
  none_blank_needlessly(spans, @bonds, @boundaries, @content, probe => @would_fit(probe, measure))
}

// Labels that say some count make fewer pieces than that, though those that say one less make more
// than they say.
pub spec fn may_need_added_cuts<T: Owned + Copy, E>(
  document: Node<T>,
  outline: Outline,
  limit: Int,
  amount: Int,
  make_label: MakeLabel<T>?,
  measure: fn(Node<T>) -> Int fails E,
) -> Bool {
  make_label is not none and any job: Job<T> {
    identical(job, Job.new(outline, limit, amount, make_label))
      and job.skips_a_count(document, outline.boundaries, measure)
  }
}

// The rest are only used inside this module.

spec fn Job.new<T: Owned + Copy>(
  outline: Outline,
  limit: Int,
  amount: Int,
  make_label: MakeLabel<T>?,
) -> Job<T> {
  Outline { root, boundaries, content, bonds, barriers } = outline
  starts = if amount > 0 { Starts.new(boundaries, barriers, amount) } else { none }
  Job { root, content, bonds, starts, limit, make_label }
}

spec fn Job.skips_a_count<T: Owned + Copy, E>(
  self,
  document: Node<T>,
  boundaries: Boundaries,
  measure: fn(Node<T>) -> Int fails E,
) -> Bool {
  opaque

  @goes_with(document, boundaries) and any low: Size, high: Size {
    1 <= low
      and high == low + 1
      and @spans(document, boundaries, Label.first(low), measure) returns more
      and @spans(document, boundaries, Label.first(high), measure) returns fewer
      and fewer.size < high <= more.size
  }
}

spec fn Job.setting<T: Owned + Copy>(
  self,
  document: Node<T>,
  boundaries: List<Boundary?>,
) -> Setting<T> {
  Setting {
    document,
    root: @root,
    boundaries,
    content: @content,
    bonds: @bonds,
    limit: @limit,
    make_label: @make_label,
  }
}

spec fn Job.goes_with(self, document: Node<T>, boundaries: [Boundary?]) -> Bool {
  lays_out(@root, document)
    and @root.start == 0
    and @root.end == boundaries.size - 1
    and (every at: Size {
      if has_edge_at(@root, at) { is_edge(boundaries, at) }
    })
    and start_at_edges(@bonds, boundaries)
    and if @starts is some(starts) {
      starts.amount > 0 and every at: Size {
        if starts.has_word_at(at) { at == 0 or ends_word(boundaries, at) }
      }
    }
}

spec fn Job.is_flagged_rightly<T: Owned + Copy, E>(
  self,
  document: Node<T>,
  span: Span,
  measure: fn(Node<T>) -> Int fails E,
) -> Bool {
  if @candidate(document, span.probe()) is some(part) {
    measure(part) returns size and span.is_oversized == (size > @limit)
  } else {
    not span.is_oversized
  }
}

// These are the pieces for the first of the spans.
spec fn Job.are_built<T: Owned + Copy>(
  self,
  pieces: [Piece<T>],
  document: Node<T>,
  spans: [Span],
) -> Bool {
  pieces.size <= spans.size and every index, made in pieces {
    span = spans[index]
    made.number == index + 1
      and made.count == spans.size
      and made.is_oversized == span.is_oversized
      and made.is_blank != has_content(@content, span.start, span.end)
      and is_tree_for(made.tree, document, @root, @make_label, span)
      and tree_for(document, @root, @make_label, span) returns _
      and identical(tree_for(document, @root, @make_label, span), made.tree)
  }
}

// The piece has its true size, and is flagged just if it wouldn't fit without the flag.
spec fn Job.is_measured<T: Owned + Copy, E>(
  self,
  made: Piece<T>,
  measure: fn(Node<T>) -> Int fails E,
) -> Bool {
  measure(made.tree) returns size
    and made.size == size
    and (size <= @limit or made.is_oversized)
    and measure(without_flags(made.tree)) returns unflagged
    and made.is_oversized == (unflagged > @limit)
}

// The tree is the span's excerpt, followed by its label if it has one.
spec fn is_tree_for<T: Owned>(
  tree: Node<T>,
  document: Node<T>,
  root: Extent,
  make_label: MakeLabel<T>?,
  span: Span,
) -> Bool {
  if span.label is some(Label { number, count }) and make_label is some(make) {
    is_excerpt(without_label(tree, span.label), document, root, span)
      and ends_with_repeat(tree)
      and ends_unflagged(tree)
      and ends_with(tree, with_marks(make(number, max(number, count)), :repeated, false))
  } else {
    is_excerpt(tree, document, root, span)
  }
}
