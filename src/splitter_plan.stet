// Runs the planner with the caller's measure, once for each count that the labels might say.

part of splitter

// Chooses the spans, with labels that say how many there are if the caller makes any.
fn Job.plan<T: Owned + Copy, E>(
  self,
  document: Node<T>,
  take boundaries: Boundaries,
  measure: fn(Node<T>) -> Int fails E,
) -> List<Span> fails E {
  spec is_ready = @goes_with(document, old boundaries)
  spec setting = @setting(document, old boundaries)

  claim if succeeds and is_ready { setting.is_plan(result) and setting.has_true_labels(result) }
  claim if succeeds and is_ready {
    every span in result { @is_flagged_rightly(document, span, measure) }
  }

  claim if succeeds and is_ready { setting.flags_only_unbreakable(result, measure) }
  claim if succeeds and is_ready {
    setting.copies_only_ends(result, @starts?.amount else 0, measure)
  }

  claim if succeeds and is_ready {
    setting.obeys_rules_on_cuts(result, measure)
      or (@make_label is not none and @skips_a_count(document, old boundaries, measure))
  }

  if @make_label is none {
    @spans(document, boundaries, none, measure)
  } else {
    @labeled_spans(document, boundaries, measure)
  }
}

// Plans the pieces for labels that say how many of them there are.
fn Job.labeled_spans<T: Owned + Copy, E>(
  self,
  document: Node<T>,
  boundaries: Boundaries,
  measure: fn(Node<T>) -> Int fails E,
) -> List<Span> fails E {
  spec is_ready = @goes_with(document, boundaries)

  claim if succeeds and is_ready {
    @setting(document, boundaries).is_plan(result)
      and are_numbered(result, Label.first(result.size))
  }

  claim if succeeds and is_ready {
    every span in result { @is_flagged_rightly(document, span, measure) }
  }

  claim if succeeds and is_ready {
    @setting(document, boundaries).flags_only_unbreakable(result, measure)
  }

  claim if succeeds and is_ready {
    @setting(document, boundaries).copies_only_ends(result, @starts?.amount else 0, measure)
  }

  claim if succeeds and is_ready {
    @setting(document, boundaries).obeys_rules_on_cuts(result, measure)
      or @skips_a_count(document, boundaries, measure)
  }

  var search = Search.new()
  loop {
    invariant if is_ready {
      if search.low >= 1 {
        @spans(document, boundaries, Label.first(search.low), measure) returns more
          and more.size > search.low
      }
    }

    invariant if is_ready {
      if search.high is some(high) {
        @spans(document, boundaries, Label.first(high), measure) returns fewer and fewer.size < high
      }
    }

    spans = @spans(document, boundaries, Label.first(search.count), measure)
    if spans.size == search.count { return spans }
    if spans.size < search.count
        and search.is_exhausted()
        and @with_cuts(document, boundaries, search.count, spans, measure) is some(enough) {
      return enough
    }

    search.advance(spans.size)
  }
}

// Plans the pieces from `first_label` on, whether or not its count comes out true.
fn Job.spans<T: Owned + Copy, E>(
  self,
  document: Node<T>,
  take boundaries: Boundaries,
  first_label: Label?,
  measure: fn(Node<T>) -> Int fails E,
) -> List<Span> fails E {
  spec is_ready = @goes_with(document, old boundaries) and can_be_first(first_label)
  spec setting = @setting(document, old boundaries)

  claim if succeeds and is_ready {
    setting.is_plan(result) and are_numbered(result, first_label)
  }

  claim if succeeds and is_ready {
    every span in result { @is_flagged_rightly(document, span, measure) }
  }

  claim if succeeds and is_ready { setting.flags_only_unbreakable(result, measure) }
  claim if succeeds and is_ready {
    setting.copies_only_ends(result, @starts?.amount else 0, measure)
  }

  claim if succeeds and is_ready { setting.obeys_rules_on_cuts(result, measure) }

  spans = plan.spans(
    boundaries,
    @content,
    @bonds,
    @starts,
    first_label,
    probe => @fits(document, probe, measure),
  )

  // The closure has to be the same as the one that the spans were chosen with. Stet only sees that
  // if it reads no field itself.
  prove if is_ready { setting.obeys_rules_on_cuts(spans, measure) } by {
    hold_by_the_measure(setting, spans, probe => @fits(document, probe, measure), measure)
  }

  spans
}

// Adds cuts to `spans`, which are too few for labels that say `count`.
fn Job.with_cuts<T: Owned + Copy, E>(
  self,
  document: Node<T>,
  boundaries: Boundaries,
  count: Size,
  spans: [Span],
  measure: fn(Node<T>) -> Int fails E,
) -> List<Span>? fails E {
  spec setting = @setting(document, boundaries)
  spec first_label = Label { number: 1, count }
  spec amount = @starts?.amount else 0
  spec is_ready =
    @goes_with(document, boundaries) and setting.is_plan(spans) and are_numbered(spans, first_label)

  claim if succeeds and is_ready and result is some(more) {
    more.size == count and setting.is_plan(more) and are_numbered(more, first_label)
  }

  claim if succeeds
      and is_ready
      and result is some(more)
      and (every span in spans { @is_flagged_rightly(document, span, measure) }) {
    every span in more { @is_flagged_rightly(document, span, measure) }
  }

  claim if succeeds
      and is_ready
      and result is some(more)
      and setting.flags_only_unbreakable(spans, measure) {
    setting.flags_only_unbreakable(more, measure)
  }

  claim if succeeds
      and is_ready
      and result is some(more)
      and setting.copies_only_ends(spans, amount, measure) {
    setting.copies_only_ends(more, amount, measure)
  }

  added.with_cuts(
    spans,
    count,
    boundaries,
    @content,
    @bonds,
    @starts,
    probe => @fits(document, probe, measure),
  )
}

// It's inline so that a proof sees its calls of `candidate`.
inline fn Job.fits<T: Owned + Copy, E>(
  self,
  document: Node<T>,
  probe: Probe,
  measure: fn(Node<T>) -> Int fails E,
) -> Bool fails E {
  if probe.amount is some(allowed) {
    @candidate(document, probe) is some(part)
      and @candidate(document, Probe { ..probe, overlap: 0 }) is some(plain)
      and is_within(measure(part), measure(plain), @limit, allowed)
  } else {
    if @candidate(document, probe) is some(part) { measure(part) <= @limit } else { true }
  }
}

fn is_within(size: Int, size_without_overlap: Int, limit: Int, amount: Int) -> Bool {
  size <= limit and i128(size) - size_without_overlap <= amount
}

// Returns the tree that's measured to see whether a range would fit, which has no flag. It's never
// none, except to a proof, where that stands for a call that didn't return.
fn Job.candidate<T: Owned + Copy>(self, document: Node<T>, probe: Probe) -> Node<T>? {
  tree_for(document, @root, @make_label, probe.span())
}
