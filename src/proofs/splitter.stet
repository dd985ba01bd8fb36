// A lemma about the boundaries that keeping nodes together leaves.

part of splitter

spec fn has_same_steps(start: Int, end: Int, left: [Boundary?], found: [Boundary?]) -> Bool {
  every from: Size, to: Size {
    if start <= from and to <= end and is_step(left, from, to) { is_step(found, from, to) }
  }
}

// If neighbors in `left` were always neighbors in `found`, no boundary has been removed.
proof fn same_steps(start: Size, end: Size, left: [Boundary?], found: [Boundary?]) {
  require start <= end < left.size == found.size, left[start] is not none, left[end] is not none
  require has_same_steps(start, end, left, found)

  decreases end - start
  claim every at in start..end {
    if left[at] is none { found[at] is none }
  }

  if left[start + 1..end + 1].find_where(entry => entry is not none) is some(gap) {
    same_steps(start + 1 + gap, end, left, found)
  }
}
