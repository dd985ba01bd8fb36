// Keeps nodes with what follows them, by removing the boundaries in between wherever both would
// fit in one piece. This comes before any cut is chosen, so no choice can strand a heading.

import ./boundary { Boundaries, Boundary, is_step, next_boundary }
import ./outline { is_edge }
import ./reach { has_room }
import ./span { Opening, Probe }
import ./word { end_of_letters, end_of_word, ends_word, start_of_word }

// `start` is where a node that stays with the next begins, and `follower` is the first position
// after that node that isn't white space. `repeats` is from the node's rule.
pub data Bond { start: Size, follower: Size, repeats: Bool } where start < follower

// Whether a node stays with just the letters of the word after it, or with that word's spaces too.
pub type WordEnd = after_letters | after_spaces

// Binds the nodes that start from `opening` up to `reach`, each for the piece that it would start
// if there were a cut just before it. The bonds are in order of start.
pub fn bind_all<E>(
  edit boundaries: Boundaries,
  content: [Bool],
  bonds: [Bond],
  opening: Opening,
  reach: Size,
  fits: fn(Probe) -> Bool fails E,
) fails E {
  spec can_start = is_ordered(bonds) and every bond in bonds {
    if opening.start <= bond.start < reach { is_edge(old boundaries, bond.start) }
  }

  claim if succeeds { is_thinned(boundaries, old boundaries, bonds) }
  claim if succeeds and can_start {
    every at in 0..min(opening.start + 1, boundaries.size) {
      boundaries[at] == (old boundaries)[at]
    }
  }

  claim if succeeds and can_start {
    every bond in bonds {
      if opening.start <= bond.start < reach {
        is_kept_if_it_fits(bond, opening, boundaries, old boundaries, fits)
      }
    }
  }

  claim if succeeds and can_start { new_steps_fit(opening, boundaries, old boundaries, fits) }

  first = count_before(bonds, opening.start)
  after_last = count_before(bonds, reach)
  word_ends = preferred_ends(bonds[first..after_last])

  // Going backward gives each heading its own content before the heading above has a say.
  for index in reverse first..after_last {
    invariant is_thinned(boundaries, old boundaries, bonds)
    invariant every done in index..after_last {
      is_kept_if_it_fits(bonds[done], opening, boundaries, old boundaries, fits)
    }

    invariant if can_start { new_steps_fit(opening, boundaries, old boundaries, fits) }
    invariant every at in 0..boundaries.size {
      if every done in index..after_last { at <= bonds[done].start } {
        boundaries[at] == (old boundaries)[at]
      }
    }

    bond = bonds[index]
    preferred = word_ends[index - first]
    later = bonds[index + 1..]
    if bind(edit boundaries, content, bond, preferred, later, opening, fits) and bond.repeats {
      bind_run(edit boundaries, content, bond, preferred, later, opening, fits)
    }
  }
}

// Returns how many of the bonds start before `position`. They're in order of start.
pub fn count_before(bonds: [Bond], position: Int) -> Size {
  bonds.partition_point(bond => bond.start < position)
}

// A word's spaces go along with it if they fit. But where a bond starts inside an earlier one, the
// earlier node may need their room, so it's left to that node to take them. The bonds are in order
// of start.
fn preferred_ends(bonds: [Bond]) -> List<WordEnd> {
  var ends = List<WordEnd>(), free_from: Int = 0
  for bond in bonds {
    ends.push(if bond.start < free_from { :after_letters } else { :after_spaces })
    free_from = max(free_from, bond.follower + 1)
  }

  ends
}

// A repeat may be larger than its original, as when "(cont.)" is added. So whatever in the run
// after `first` didn't fit under a copy of it gets another try under the node itself.
fn bind_run<E>(
  edit boundaries: Boundaries,
  content: [Bool],
  first: Bond,
  preferred: WordEnd,
  later: [Bond],
  opening: Opening,
  fits: fn(Probe) -> Bool fails E,
) fails E {
  claim if succeeds { is_thinned(boundaries, old boundaries, later) }
  claim if succeeds {
    is_bound_from(first.start, opening, boundaries, old boundaries, fits)
  }

  while nearest_stranded(later, next_boundary(boundaries, first.start)) is some(follower) {
    invariant is_thinned(boundaries, old boundaries, later)
    invariant is_bound_from(first.start, opening, boundaries, old boundaries, fits)

    if not bind(
      edit boundaries,
      content,
      Bond { ..first, follower },
      preferred,
      later,
      opening,
      fits,
    ) {
      break
    }
  }
}

// Returns the first follower that `cut` would part from its node. The bonds are in order of start.
fn nearest_stranded(bonds: [Bond], cut: Size) -> Size? {
  claim if result is some(follower) {
    any bond in bonds { bond.start < cut <= bond.follower == follower }
  }

  var nearest: Size? = none
  for bond in bonds {
    if bond.start >= cut { break }
    if cut <= bond.follower { nearest = min(bond.follower, nearest else bond.follower) }
  }

  nearest
}

// Returns false, and changes nothing, if the node wouldn't fit with what follows.
pub fn bind<E>(
  edit boundaries: Boundaries,
  content: [Bool],
  bond: Bond,
  preferred: WordEnd,
  later: [Bond],
  opening: Opening,
  fits: fn(Probe) -> Bool fails E,
) -> Bool fails E {
  claim if succeeds and result {
    every at in bond.start + 1..bond.follower + 1 { boundaries[at] is none }
  }

  // Keeping nodes together never makes a stretch that can't be cut and doesn't fit.
  claim if succeeds and result {
    fits(opening.at(bond.start).probe(next_boundary(boundaries, bond.start)))
  }

  claim if succeeds { is_thinned(boundaries, old boundaries, [bond]) }
  claim if succeeds {
    is_bound_from(bond.start, opening, boundaries, old boundaries, fits)
  }

  claim if succeeds {
    is_kept_if_it_fits(bond, opening, boundaries, old boundaries, fits)
  }

  end = bound_end(boundaries, content, bond, preferred, later, opening, fits) else return false
  for at in bond.start + 1..end { boundaries[at] = none }
  true
}

// Returns the end of what the node stays with, or none if a piece that starts at the node has no
// room for that. It's the `preferred` end of the follower's word if that fits, or else the other,
// or else that of its first character. `later` has the bonds after this one, in order of start.
fn bound_end<E>(
  boundaries: Boundaries,
  content: [Bool],
  bond: Bond,
  preferred: WordEnd,
  later: [Bond],
  opening: Opening,
  fits: fn(Probe) -> Bool fails E,
) -> Size? fails E {
  claim if succeeds and result is some(end) {
    bond.follower < end < boundaries.size
      and boundaries[end] is not none
      and fits(opening.at(bond.start).probe(end))
  }

  claim if succeeds and result is some(end) {
    every at in bond.follower + 1..end { not ends_word(boundaries, at) }
  }

  claim if succeeds and result is none {
    every end in bond.follower + 1..boundaries.size {
      if ends_word(boundaries, end) {
        not has_room(opening.at(bond.start), bond.follower, end, boundaries, fits)
      }
    }
  }

  together = opening.at(bond.start)
  first_end = next_boundary(boundaries, bond.follower)

  // A word also ends where another bond starts. Otherwise, in a text with no spaces, each of many
  // bonds would be measured with all the rest of it.
  next = count_before(later, first_end)
  last = boundaries.size - 1
  word_end = end_of_word(boundaries, first_end, min(later.get(next)?.start else last, last))

  letters_end = end_of_letters(boundaries, content, bond.follower, word_end) else first_end
  (best, other) = match preferred {
    :after_letters => (letters_end, word_end)
    :after_spaces => (word_end, letters_end)
  }

  if fits(together.probe(best)) { return best }
  if other != best and fits(together.probe(other)) { return other }

  // A part of the word will do only if the word has to be cut wherever it goes.
  word_start = start_of_word(boundaries, bond.start, bond.follower)
  if fits(together.probe(first_end)) and not fits(opening.at(word_start).probe(word_end)) {
    first_end
  } else {
    none
  }
}

// The claims above are written in these terms.

pub spec fn Bond.is_broken_by(self, cut: Int) -> Bool { @start < cut <= @follower }

// Boundaries have only been removed, and only from inside a bond or a word.
pub spec fn is_thinned(left: [Boundary?], found: [Boundary?], bonds: [Bond]) -> Bool {
  left.size == found.size and every at in 0..found.size {
    left[at] == found[at]
      or (left[at] is none
        and (not ends_word(found, at) or any bond in bonds { bond.is_broken_by(at) }))
  }
}

pub spec fn is_kept_if_it_fits<E>(
  bond: Bond,
  opening: Opening,
  left: [Boundary?],
  found: [Boundary?],
  fits: fn(Probe) -> Bool fails E,
) -> Bool {
  every end in bond.follower + 1..left.size {
    if ends_word(left, end) and has_room(opening.at(bond.start), bond.follower, end, found, fits) {
      every at in bond.start + 1..bond.follower + 1 { left[at] is none }
    }
  }
}

// Each stretch that has lost a boundary starts at a node, and fits in a piece.
pub spec fn new_steps_fit<E>(
  opening: Opening,
  left: [Boundary?],
  found: [Boundary?],
  fits: fn(Probe) -> Bool fails E,
) -> Bool {
  every from: Size, to: Size {
    if is_step(left, from, to) and not is_step(found, from, to) {
      is_edge(found, from) and fits(opening.at(from).probe(to)) returns true
    }
  }
}

// Nothing up to `start` has changed, and what's been joined to it fits.
spec fn is_bound_from<E>(
  start: Int,
  opening: Opening,
  left: [Boundary?],
  found: [Boundary?],
  fits: fn(Probe) -> Bool fails E,
) -> Bool {
  left.size == found.size
    and (every at in 0..min(start + 1, found.size) { left[at] == found[at] })
    and if is_edge(found, start) { new_steps_fit(opening, left, found, fits) }
}

pub spec fn is_ordered(bonds: [Bond]) -> Bool {
  every later in 0..bonds.size {
    every earlier in 0..later { bonds[earlier].start <= bonds[later].start }
  }
}
