// Finds the ends of a word among a document's boundaries.

import ./boundary { Boundaries, Boundary, next_boundary }
import ./content { find_last_content }

// Returns where a piece would begin with the word at `position`, which is before any indentation.
// It looks no further back than `earliest`.
pub fn start_of_word(boundaries: Boundaries, earliest: Size, position: Size) -> Size {
  for at in reverse earliest + 1..position + 1 {
    if boundaries[at] is some(boundary) and boundary.between != :characters { return at }
  }

  earliest
}

// Returns the boundary that ends the word, looking from the one at `first` until it reaches `stop`.
pub fn end_of_word(boundaries: Boundaries, first: Size, stop: Size) -> Size {
  require first < boundaries.size and stop < boundaries.size and boundaries[first] is not none

  claim first <= result < boundaries.size and boundaries[result] is not none
  claim every at in first..result { not ends_word(boundaries, at) }

  var end = first
  while end < stop and boundaries[end]?.between == :characters {
    end = next_boundary(boundaries, end)
  }

  end
}

// Returns the boundary after the last content from `start` up to the boundary at `word_end`.
pub fn end_of_letters(
  boundaries: Boundaries,
  content: [Bool],
  start: Size,
  word_end: Size,
) -> Size? {
  next_boundary(boundaries, try find_last_content(content, start, word_end))
}

// The claims above are written in these terms.

pub spec fn ends_word(boundaries: [Boundary?], at: Int) -> Bool {
  boundaries.get(at) is some(some(boundary))
    and (boundary.between != :characters or at == boundaries.size - 1)
}
