// A lemma about the spans that joining makes.

part of blank

// A joined span's own end is that of its first part.
pub proof fn end_best_when_joined<E>(
  joined: [Span],
  parts: [Span],
  boundaries: [Boundary?],
  content: [Bool],
  fits: fn(Probe) -> Bool fails E,
) {
  require every span in joined { parts.has(span) or is_joined(span, parts, content) }
  require every index in 1..parts.size { parts[index].start == parts[index - 1].end }
  require every part in parts {
    part.start < part.end
      and is_best_end(part.start, part.overlap, part.end, boundaries, content, fits)
      and (has_content(content, part.start, part.end)
        or is_stuck(part.start, boundaries, content, fits))
  }

  claim every span in joined { ends_best(span, boundaries, content, fits) }
}
