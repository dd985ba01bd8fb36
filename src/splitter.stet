// Cuts a document that has been laid out, and measures the pieces.

part proofs/splitter

import ./blank { has_content, is_blank }
import ./bond { Binding, Bond }
import ./boundary { Boundary }
import ./count { Settled, settle }
import ./excerpt { excerpt, is_excerpt, only_flags_differ }
import ./label { MakeLabel, with_label }
import ./outline { Extent, Outline, has_edge_at }
import ./overlap { Starts, are_overlaps_sound }
import ./piece { Piece, Source, are_pieces_of }
import ./plan { Boundaries, Opening, Probe, Span, ends_word, is_one_node, is_step, no_step_fits }
import ./tree { Node, is_plain, without_flags }

pub fn split<T: Owned + Copy, E>(
  document: Node<T>,
  take outline: Outline,
  limit: Int,
  amount: Int,
  label: MakeLabel<T>?,
  measure: fn(Node<T>) -> Int fails E,
) -> List<Piece<T>> fails E {
  proved require is_plain(document) and outline.covers(document) and outline.has_edges()

  claim if succeeds {
    result.size >= 1 and every index, each_piece in result {
      each_piece.size == measure(each_piece.tree)
        and (each_piece.size <= limit or each_piece.is_oversized)
        and each_piece.number == index + 1
        and each_piece.count == result.size
    }
  }

  claim if succeeds {
    every each_piece in result {
      each_piece.is_oversized == (measure(without_flags(each_piece.tree)) > limit)
    }
  }

  claim if succeeds { identical(piece.rejoin(result), document) }
  claim if succeeds { strand_no_heading(result, document, outline, limit, measure) }
  claim if succeeds { end_highest(result, document, outline, limit, measure) }
  claim if succeeds { avoid_blanks(result, document, outline, limit, measure) }
  claim if succeeds {
    flag_only_unbreakable(result, document, outline, limit, measure)
  }

  claim if succeeds { copy_only_ends(result, document, outline, amount, measure) }

  Outline { root, boundaries, content, bonds, barriers } = take outline
  starts = if amount > 0 { Starts.new(boundaries, barriers, amount) } else { none }
  job = Job { root, content, bonds, starts, limit, label }
  Settled { spans, .. } = if label is none {
    Settled { spans: job.spans(document, boundaries, 1, [], measure) }
  } else {
    settle(boundaries, job.content, job.bonds, (count, forced) => {
      job.spans(document, boundaries, count, forced, measure)
    })
  }

  var pieces = List<Piece<T>>()
  for index, span in spans {
    invariant pieces.size == index and every at, made in pieces {
      made.number == at + 1
        and made.count == spans.size
        and made.is_oversized == spans[at].is_oversized
        and made.is_blank != has_content(job.content, spans[at].start, spans[at].end)
        and is_excerpt(made.tree, document, job.root, spans[at])
    }

    // Each piece is the one that was asked about when its span was chosen, apart from its flag.
    invariant every made in pieces {
      measure(made.tree) returns size and made.size == size and (size <= limit or made.is_oversized)
    }

    invariant every made in pieces {
      measure(without_flags(made.tree)) returns unflagged
        and made.is_oversized == (unflagged > limit)
    }

    part = with_label(excerpt(document, job.root, span), label, span.number, spans.size)
    proof only_flags_differ(
      part,
      excerpt(document, job.root, Span { ..span, is_oversized: false }),
      document,
      job.root,
      span,
    )
    size = measure(part)
    pieces.push(Piece {
      tree: part,
      size,
      is_oversized: span.is_oversized,
      is_blank: is_blank(job.content, span.start, span.end),
      number: index + 1,
      count: spans.size,
    })
  }

  prove every index, span in spans {
    if span.overlap > 0 {
      measure(excerpt(document, job.root, Span { start: span.start, end: span.end })) returns plain
        and pieces[index].size - plain <= amount
    }
  } by {
    measured = excerpt(document, job.root, span)
    only_flags_differ(pieces[index].tree, measured, document, job.root, span)
    only_flags_differ(pieces[index].tree, pieces[index].tree, document, job.root, span)
    prove identical(pieces[index].tree, measured)
  }

  prove are_pieces_of(pieces, Source { document, root: job.root, spans })
  pieces
}

// What stays the same while the count is looked for.
data Job<T: Owned> {
  root: Extent,
  content: List<Bool>,
  bonds: List<Bond>,
  starts: Starts?,
  limit: Int,
  label: MakeLabel<T>?,
}

// Plans the pieces for labels that say `count`, or for none if that's 1.
fn Job.spans<T: Owned + Copy, E>(
  self,
  document: Node<T>,
  take boundaries: Boundaries,
  count: Size,
  forced: [Size],
  measure: fn(Node<T>) -> Int fails E,
) -> List<Span> fails E {
  // An oversized text goes on for as long as nothing fits, but only while it's inside one node.
  for at in forced {
    if edit boundaries[at] is some(boundary) { boundary.is_inside_text = false }
  }

  bound_spans(boundaries, @content, @bonds, @starts, count, probe => {
    not crosses(probe, forced) and @fits(document, probe, count, measure)
  })
}

fn crosses(probe: Probe, cuts: [Size]) -> Bool {
  cuts.get(cuts.partition_point(at => at <= probe.start)) is some(at) and at < probe.end
}

fn Job.fits<T: Owned + Copy, E>(
  self,
  document: Node<T>,
  probe: Probe,
  count: Size,
  measure: fn(Node<T>) -> Int fails E,
) -> Bool fails E {
  if probe.amount is some(allowed) {
    @candidate(document, probe, count) is some(part)
      and @candidate(document, Probe { ..probe, overlap: 0 }, count) is some(plain)
      and is_within(measure(part), measure(plain), @limit, allowed)
  } else {
    if @candidate(document, probe, count) is some(part) { measure(part) <= @limit } else { true }
  }
}

fn is_within(size: Int, size_without_overlap: Int, limit: Int, amount: Int) -> Bool {
  size <= limit and i128(size) - size_without_overlap <= amount
}

// Returns the tree that's measured to see whether a range would fit, which has no flag. It's never
// none, except to a proof, where that stands for a call that didn't return.
fn Job.candidate<T: Owned + Copy>(self, document: Node<T>, probe: Probe, count: Size) -> Node<T>? {
  with_label(excerpt(document, @root, probe.span()), @label, probe.number, count)
}

fn bound_spans<E>(
  take boundaries: Boundaries,
  content: [Bool],
  bonds: [Bond],
  starts: Starts?,
  count: Size,
  fits: fn(Probe) -> Bool fails E,
) -> List<Span> fails E {
  proved require boundaries[0] is not none
  proved require every each_bond in bonds {
    each_bond.start < boundaries.size and boundaries[each_bond.start] is not none
  }

  claim if succeeds {
    plan.are_consecutive(result, 0, boundaries.size - 1) and every span in result {
      span.end < boundaries.size
        and fits(span.probe()) returns does_fit
        and span.is_oversized != does_fit
    }
  }

  claim if succeeds { bond.strand_none(result, bonds, boundaries, fits) }
  claim if succeeds { bond.end_highest(result, bonds, boundaries, content, fits) }
  claim if succeeds {
    bond.none_blank_needlessly(result, bonds, boundaries, content, fits)
  }

  claim if succeeds {
    every span in result {
      if span.is_oversized {
        is_one_node(boundaries, span.start + 1, span.end)
          and no_step_fits(span.start, span.end, span.number, boundaries, fits)
      }
    }
  }

  claim if succeeds { are_overlaps_sound(result, starts, content, fits) }

  spec found = boundaries
  binding = Binding.new(bonds, boundaries, count > 1)

  // With labels, this only settles where a run of bonds that's longer than a piece is broken. It
  // uses the last numbers, whose labels are usually the longest.
  opening = Opening { start: 0, number: count - 1 }
  bond.bind_all(edit boundaries, binding.bonds, opening, boundaries.size, fits)
  spans = plan.spans(edit boundaries, content, binding, starts, fits)

  prove every at in 0..found.size { boundaries[at] is none or boundaries[at] == found[at] }
  proof bond.hold_before_thinning(spans, bonds, boundaries, found, content, fits)

  // What was kept together fits, so none of it is in an oversized span.
  prove every span in spans {
    if no_step_fits(span.start, span.end, span.number, boundaries, fits) {
      has_same_steps(span.start, span.end, boundaries, found)
    }
  }

  prove every span in spans {
    if has_same_steps(span.start, span.end, boundaries, found) {
      has_same_steps(span.start, span.end, found, boundaries)
        and (not span.is_oversized or is_one_node(found, span.start + 1, span.end))
    }
  } by {
    prove boundaries[span.start] is not none
    same_steps(span.start, span.end, boundaries, found)
  }

  spans
}

// The claims above are written in these terms.

pub spec fn strand_no_heading<T: Owned + Copy, E>(
  pieces: [Piece<T>],
  document: Node<T>,
  outline: Outline,
  limit: Int,
  measure: fn(Node<T>) -> Int fails E,
) -> Bool {
  any spans: List<Span> {
    are_pieces_of(pieces, Source { document, root: outline.root, spans })
      and bond.strand_none(spans, outline.bonds, outline.boundaries, probe => {
        measure(excerpt(document, outline.root, probe.span())) returns size and size <= limit
      })
  }
}

pub spec fn end_highest<T: Owned + Copy, E>(
  pieces: [Piece<T>],
  document: Node<T>,
  outline: Outline,
  limit: Int,
  measure: fn(Node<T>) -> Int fails E,
) -> Bool {
  any spans: List<Span> {
    are_pieces_of(pieces, Source { document, root: outline.root, spans })
      and bond.end_highest(spans, outline.bonds, outline.boundaries, outline.content, probe => {
        measure(excerpt(document, outline.root, probe.span())) returns size and size <= limit
      })
  }
}

// Each piece says whether it's blank, and none is that could have gone on or joined the one before.
pub spec fn avoid_blanks<T: Owned + Copy, E>(
  pieces: [Piece<T>],
  document: Node<T>,
  outline: Outline,
  limit: Int,
  measure: fn(Node<T>) -> Int fails E,
) -> Bool {
  any spans: List<Span> {
    are_pieces_of(pieces, Source { document, root: outline.root, spans })
      and (every index, span in spans {
        pieces[index].is_oversized == span.is_oversized
          and pieces[index].is_blank != has_content(outline.content, span.start, span.end)
      })
      and bond.none_blank_needlessly(
        spans,
        outline.bonds,
        outline.boundaries,
        outline.content,
        probe => {
          measure(excerpt(document, outline.root, probe.span())) returns size and size <= limit
        },
      )
  }
}

// An overlap starts at a word in what was new in the piece before, has content, and adds no more
// than the amount. Neither piece is oversized or blank.
pub spec fn copy_only_ends<T: Owned + Copy, E>(
  pieces: [Piece<T>],
  document: Node<T>,
  outline: Outline,
  amount: Int,
  measure: fn(Node<T>) -> Int fails E,
) -> Bool {
  any spans: List<Span> {
    are_pieces_of(pieces, Source { document, root: outline.root, spans })
      and every index, span in spans {
        from = span.start - span.overlap
        if span.overlap > 0 {
          amount > 0
            and index > 0
            and from >= spans[index - 1].start
            and (from == 0 or ends_word(outline.boundaries, from))
            and has_content(outline.content, from, span.start)
            and not (pieces[index - 1].is_oversized or pieces[index - 1].is_blank)
            and not (pieces[index].is_oversized or pieces[index].is_blank)
            and measure(excerpt(document, outline.root, Span {
              start: span.start,
              end: span.end,
            })) returns size
            and pieces[index].size - size <= amount
        }
      }
  }
}

// No node starts or ends inside an oversized piece, and no part of it would fit if it were cut.
pub spec fn flag_only_unbreakable<T: Owned + Copy, E>(
  pieces: [Piece<T>],
  document: Node<T>,
  outline: Outline,
  limit: Int,
  measure: fn(Node<T>) -> Int fails E,
) -> Bool {
  any spans: List<Span> {
    are_pieces_of(pieces, Source { document, root: outline.root, spans })
      and every index, span in spans {
        pieces[index].is_oversized == span.is_oversized
          and if span.is_oversized {
            (every at in span.start + 1..span.end { not has_edge_at(outline.root, at) })
              and no_step_fits(span.start, span.end, span.number, outline.boundaries, probe => {
                measure(excerpt(document, outline.root, probe.span())) returns size
                  and size <= limit
              })
          }
      }
  }
}
