// Lemmas that carry what's known of a span over to its piece, and to the caller's measure.

part of splitter

// A label has no flag, so it's still only the flag that makes the piece differ from the one
// measured.
proof fn only_flags_differ_with_label<T: Owned>(
  flagged: Node<T>,
  measured: Node<T>,
  document: Node<T>,
  root: Extent,
  make_label: MakeLabel<T>?,
  span: Span,
) {
  require is_plain(document), is_tree_for(flagged, document, root, make_label, span)
  require is_tree_for(measured, document, root, make_label, Span { ..span, is_oversized: false })

  claim identical(without_flags(flagged), measured)

  label = if make_label is none { none } else { span.label }
  only_flags_differ(
    without_label(flagged, label),
    without_label(measured, label),
    document,
    root,
    span,
  )
}

// What holds of the test that spans were chosen with holds of the measure, if that's as strict.
proof fn hold_by_the_measure<T: Owned + Copy, E>(
  setting: Setting<T>,
  spans: [Span],
  fits: fn(Probe) -> Bool fails E,
  measure: fn(Node<T>) -> Int fails E,
) {
  require every probe: Probe {
    if probe.amount is none and setting.would_fit(probe, measure) { fits(probe) returns true }
  }

  require none_cut_too_low(spans, setting.bonds, setting.boundaries, setting.content, fits)
  require none_blank_needlessly(spans, setting.bonds, setting.boundaries, setting.content, fits)
  require if spans.first()?.label is none {
    none_stranded(spans, setting.bonds, setting.boundaries, fits)
  } else {
    every span in spans {
      keeps_bonds(span, setting.bonds, setting.boundaries, setting.content, fits)
    }
  }

  claim setting.obeys_rules_on_cuts(spans, measure)

  hold_with_less_room(
    spans,
    setting.bonds,
    setting.boundaries,
    setting.content,
    fits,
    probe => setting.would_fit(probe, measure),
  )
  prove setting.strands_no_heading(spans, measure)
  prove setting.cuts_at_highest_boundaries(spans, measure)
  prove setting.avoids_blanks(spans, measure)
}
