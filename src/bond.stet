// Keeps nodes with what follows them, by removing the boundaries in between wherever both would
// fit in one piece. This comes before any cut is chosen, so no choice can strand a heading.

import ./plan { Boundaries, next_boundary }

// `start` is where a node that stays with the next begins, and `follower` is the first position
// after that node that isn't white space. `repeats` is from the node's rule.
pub data Bond { start: Size, follower: Size, repeats: Bool } where start < follower

pub fn bind_all<E>(edit boundaries: Boundaries, bonds: [Bond], fits: fn(Size, Size) -> Bool fails E)
    fails E {
  claim boundaries.size == old boundaries.size

  ordered = bonds.sorted_by(each_bond => (each_bond.start, -each_bond.follower))

  // Going backward gives each heading its own content before the heading above has a say.
  for index in reverse 0..ordered.size {
    bond = ordered[index]
    if bind(edit boundaries, bond, fits) and bond.repeats {
      bind_run(edit boundaries, bond, ordered[index + 1..], fits)
    }
  }
}

// A repeat may be larger than its original, as when it's labeled "(cont.)". So whatever in the run
// after `first` didn't fit under a copy of it gets another try under the node itself.
fn bind_run<E>(
  edit boundaries: Boundaries,
  first: Bond,
  later: [Bond],
  fits: fn(Size, Size) -> Bool fails E,
) fails E {
  while nearest_stranded(later, next_boundary(boundaries, first.start)) is some(follower) {
    if not bind(edit boundaries, Bond { ..first, follower }, fits) { break }
  }
}

// Returns the first follower that `cut` would part from its node. The bonds are in order of start.
fn nearest_stranded(bonds: [Bond], cut: Size) -> Size? {
  var nearest: Size? = none
  for bond in bonds {
    if bond.start >= cut { break }
    if cut <= bond.follower { nearest = min(bond.follower, nearest else bond.follower) }
  }

  nearest
}

// Returns false, and changes nothing, if the node wouldn't fit with what follows.
fn bind<E>(edit boundaries: Boundaries, bond: Bond, fits: fn(Size, Size) -> Bool fails E) -> Bool
    fails E {
  claim if succeeds and result {
    every at in bond.start + 1..bond.follower + 1 { boundaries[at] is none }
  }

  // Keeping nodes together never makes a stretch that can't be cut and doesn't fit.
  claim if succeeds and result { fits(bond.start, next_boundary(boundaries, bond.start)) }

  end = bound_end(boundaries, bond, fits) else return false
  for at in bond.start + 1..end { boundaries[at] = none }
  true
}

// Returns the end of the shortest piece that keeps the bond, or none if that wouldn't fit.
fn bound_end<E>(boundaries: Boundaries, bond: Bond, fits: fn(Size, Size) -> Bool fails E) -> Size?
    fails E {
  claim if succeeds and result is some(end) {
    bond.follower < end < boundaries.size and boundaries[end] is not none and fits(bond.start, end)
  }

  first_end = next_boundary(boundaries, bond.follower)
  var word_end = first_end
  while word_end < boundaries.size - 1 and boundaries[word_end]?.between == :characters {
    word_end = next_boundary(boundaries, word_end)
  }

  if fits(bond.start, word_end) { return word_end }

  // A part of the word will do only if the word has to be cut wherever it goes.
  if fits(bond.start, first_end) and not fits(bond.follower, word_end) { first_end } else { none }
}
