// Says when nodes are bound. Without labels that's done once, before any cut is chosen. With them,
// whether two nodes fit depends on the label of the piece that they would start, so it's done again
// just before each cut.

import ./bond {
  Bond, bind, bind_all, count_before, is_kept_if_it_fits, is_ordered, is_thinned, new_steps_fit,
}
import ./boundary { Boundaries, Boundary, is_step }
import ./content { find_content }
import ./label { Label }
import ./outline { is_edge }
import ./span { Opening, Probe }

// What it takes to keep a document's nodes together.
pub data Binding {
  // These are in order of start.
  bonds: List<Bond>,
  bond_starts: List<Size>,
  first_label: Label?,
  // The boundaries before any were removed, and the copy of them that `rebind` starts from. They're
  // large, so that's left empty if it won't be needed.
  found: ProofOnly<List<Boundary?>>,
  saved: List<Boundary?>,
  // Those at which a piece may end, whatever its label.
  cuts: ProofOnly<List<Boundary?>>,
}

// Binds all of a document's nodes. With labels it has to guess at those, and so only settles where
// a run that's longer than a piece is broken.
pub fn Binding.new<E>(
  edit boundaries: Boundaries,
  content: [Bool],
  bonds: [Bond],
  first_label: Label?,
  fits: fn(Probe) -> Bool fails E,
) -> Binding fails E {
  spec is_ready = start_at_edges(bonds, old boundaries)

  claim if succeeds and is_ready {
    result.found == old boundaries
      and result.first_label == first_label
      and result.goes_with(boundaries)
      and ((old boundaries)[0] is none or result.is_cut(0))
  }

  claim if succeeds { have_same_members(result.bonds, bonds) }
  claim if succeeds and is_ready { result.steps_fit(fits) }
  claim if succeeds and is_ready and first_label is none {
    every bond in result.bonds {
      is_kept_if_it_fits(bond, Opening { start: 0 }, result.cuts, result.found, fits)
    }
  }

  ordered = bonds.sorted_by(bond => (bond.start, -bond.follower))
  found: ProofOnly<List<Boundary?>> = proof_only(boundaries)
  saved: List<Boundary?> = if first_label is none { [] } else { boundaries }
  bind_all(edit boundaries, content, ordered, guessed_opening(first_label), boundaries.size, fits)
  Binding {
    bond_starts: ordered.map(bond => bond.start),
    bonds: ordered,
    first_label,
    found,
    saved,
    cuts: proof_only(if first_label is none { boundaries } else { found }),
  }
}

// The last labels are usually the longest, so the document is taken to start in the last piece but
// one. Any node after its start is then judged by the last label.
fn guessed_opening(first_label: Label?) -> Opening {
  count = first_label?.count else return Opening { start: 0 }
  Opening { start: 0, label: Label { number: count - 1, count } }
}

// Decides again which nodes stay together, from the start of a piece up to the boundary at `reach`.
//
// A node stays with what follows if both fit in any piece that it may start, and there may be two,
// with different labels. Every node may start the next piece. One in the blank start of this piece
// may also start this one, since what's before it may join the piece before. That depends on which
// nodes are bound to each other already, so it's decided second.
pub fn rebind<E>(
  edit boundaries: Boundaries,
  saved: [Boundary?],
  content: [Bool],
  bonds: [Bond],
  opening: Opening,
  reach: Size,
  fits: fn(Probe) -> Bool fails E,
) fails E {
  spec is_ready = is_thinned(old boundaries, saved, bonds)
    and is_ordered(bonds)
    and start_at_edges(bonds, saved)
    and opening.start < reach < (old boundaries).size
    and saved[opening.start] is not none
    and (old boundaries)[reach] is not none

  claim if succeeds and is_ready { is_thinned(boundaries, saved, bonds) }
  claim if succeeds and is_ready {
    every end in opening.start..reach + 1 {
      is_bound_for(opening, end, boundaries, saved, bonds, fits)
    }
  }

  for at in opening.start..reach {
    invariant if is_ready {
      boundaries.size == saved.size and every other in 0..saved.size {
        boundaries[other]
          == if opening.start <= other < at { saved[other] } else { (old boundaries)[other] }
      }
    }

    boundaries[at] = saved[at]
  }

  bind_all(edit boundaries, content, bonds, opening, reach, fits)
  bind_in_blank_start(edit boundaries, content, bonds, opening, reach, fits)
}

// Binds the nodes in the blank start of a piece, each as if it were the first in that piece. One
// that's already bound to an earlier node can't be the first.
fn bind_in_blank_start<E>(
  edit boundaries: Boundaries,
  content: [Bool],
  bonds: [Bond],
  opening: Opening,
  reach: Size,
  fits: fn(Probe) -> Bool fails E,
) fails E {
  spec is_ready = is_ordered(bonds) and every bond in bonds {
    bond.start < (old boundaries).size
      and ((old boundaries)[bond.start] is none or is_edge(old boundaries, bond.start))
  }

  claim if succeeds { is_thinned(boundaries, old boundaries, bonds) }
  claim if succeeds and is_ready { is_bound_after(opening.start, boundaries, old boundaries) }

  first = count_before(bonds, opening.start + 1)
  after_last = count_before(bonds, reach)
  if first >= after_last { return }

  first_content = find_content(content, opening.start, content.size) else return
  for index in reverse first..after_last {
    invariant is_thinned(boundaries, old boundaries, bonds)
    invariant if is_ready { is_bound_after(opening.start, boundaries, old boundaries) }

    bond = bonds[index]
    if bond.follower > first_content or boundaries[bond.start] is none { continue }

    // The node may yet start the next piece, so it takes as little as it can.
    own = Opening { start: bond.start, label: opening.label }
    later = bonds[index + 1..]
    if not bind(edit boundaries, content, bond, :after_letters, later, own, fits) { break }
  }
}

// The claims above are written in these terms.

// `left` are the boundaries that are left while the document is being planned.
pub spec fn Binding.goes_with(self, left: [Boundary?]) -> Bool {
  is_thinned(left, @found, @bonds)
    and is_ordered(@bonds)
    and start_at_edges(@bonds, @found)
    and if @first_label is none { left == @cuts } else { @saved == @found and @cuts == @found }
}

// If nodes are only bound once, what was kept together fits in a piece.
pub spec fn Binding.steps_fit<E>(self, fits: fn(Probe) -> Bool fails E) -> Bool {
  @first_label is not none or new_steps_fit(Opening { start: 0 }, @cuts, @found, fits)
}

pub spec fn Binding.is_cut(self, at: Int) -> Bool { 0 <= at < @cuts.size and @cuts[at] is not none }

pub spec fn Binding.can_open(self, opening: Opening) -> Bool {
  @is_cut(opening.start) and (opening.label is none) == (@first_label is none)
}

// From the start of the piece up to `end`, nodes have been bound for it.
pub spec fn is_bound_for<E>(
  opening: Opening,
  end: Int,
  left: [Boundary?],
  found: [Boundary?],
  bonds: [Bond],
  fits: fn(Probe) -> Bool fails E,
) -> Bool {
  left.get(opening.start) is some(some(_))
    and (every from: Size, to: Size {
      if opening.start <= from
          and to <= end
          and is_step(left, from, to)
          and not is_step(found, from, to) {
        is_edge(found, from)
          and (from > opening.start or fits(opening.at(from).probe(to)) returns true)
      }
    })
    and (opening.label is none or every bond in bonds {
      if opening.start <= bond.start < end { is_kept_if_it_fits(bond, opening, left, found, fits) }
    })
}

// Nothing up to `start` has changed, and each stretch that has lost a boundary starts at a later
// node.
spec fn is_bound_after(start: Int, left: [Boundary?], found: [Boundary?]) -> Bool {
  left.size == found.size
    and (every at in 0..min(start + 1, found.size) { left[at] == found[at] })
    and every from: Size, to: Size {
      if is_step(left, from, to) and not is_step(found, from, to) {
        from > start and is_edge(found, from)
      }
    }
}

pub spec fn start_at_edges(bonds: [Bond], boundaries: [Boundary?]) -> Bool {
  every bond in bonds { is_edge(boundaries, bond.start) }
}

pub spec fn have_same_members(bonds: [Bond], others: [Bond]) -> Bool {
  (every bond in bonds { others.has(bond) }) and every bond in others { bonds.has(bond) }
}
