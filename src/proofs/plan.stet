// A lemma about the span that joining makes.

part of plan

// A joined span's own end is that of `first`, and `second` is the blank span that came after that.
proof fn holds_when_joined<E>(
  span: Span,
  first: Span,
  second: Span,
  binding: Binding,
  content: [Bool],
  fits: fn(Probe) -> Bool fails E,
) {
  require span == Span { ..first, end: span.end }, first.start < first.end <= span.end
  require not has_content(content, first.end, span.end), binding.found.size <= Size.largest()

  spec has_joined = not first.is_oversized
    and fits(span.probe()) returns true
    and second.opening() == first.opening().at(first.end)
    and second.end <= span.end
    and is_best(second, binding, content, fits)

  claim if is_best(first, binding, content, fits) and (span.end == first.end or has_joined) {
    is_finished(span, binding, content, fits)
  }
}
