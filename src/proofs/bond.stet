// Lemmas that carry the claims on a span's end over to other boundaries, or another test of
// fitting.

part of bond

// No rival is among the boundaries that keeping nodes together removes.
pub proof fn hold_before_thinning<E>(
  spans: [Span],
  bonds: [Bond],
  left: [Boundary?],
  found: [Boundary?],
  content: [Bool],
  fits: fn(Probe) -> Bool fails E,
) {
  require is_thinned(left, found, bonds)

  claim every span in spans {
    if blank.ends_best(span, left, content, fits) {
      ends_above_rivals(span, bonds, found, content, fits)
    }
  }

  claim if blank.none_avoidable(spans, left, content, fits) {
    none_blank_needlessly(spans, bonds, found, content, fits)
  }
}

// With less room, there are only fewer rivals.
pub proof fn hold_with_less_room<E>(
  spans: [Span],
  bonds: [Bond],
  boundaries: [Boundary?],
  content: [Bool],
  fits: fn(Probe) -> Bool fails E,
  stricter: fn(Probe) -> Bool fails E,
) {
  require every probe: Probe {
    if probe.amount is none and stricter(probe) returns true { fits(probe) returns true }
  }

  claim if end_highest(spans, bonds, boundaries, content, fits) {
    end_highest(spans, bonds, boundaries, content, stricter)
  }

  claim if none_blank_needlessly(spans, bonds, boundaries, content, fits) {
    none_blank_needlessly(spans, bonds, boundaries, content, stricter)
  }

  prove every opening: Opening, end: Size {
    if beats_rivals(opening, end, bonds, boundaries, content, fits) {
      beats_rivals(opening, end, bonds, boundaries, content, stricter)
    }
  }

  prove every opening: Opening {
    if cannot_go_on(opening, bonds, boundaries, content, fits) {
      cannot_go_on(opening, bonds, boundaries, content, stricter)
    }
  }
}
