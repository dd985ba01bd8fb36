// Checks the package's pieces against its rules. None of this depends on where the model would cut.

import docchunks { Node, Piece }
import ./letters { inside_word, letters_of, word }
import ./sample { Tag }
import ./setup { Bond, Range, Setup, is_atom, scope_end }

// Reads off the pieces where they were cut.
pub fn ranges_of(pieces: [Piece<Tag>]) -> List<Range> {
  var ranges = List<Range>()
  for piece in pieces {
    start = ranges.last()?.end else 0
    ranges.push(Range {
      from: start - overlap_atom_count(piece.tree),
      start,
      end: start + new_atom_count(piece.tree),
    })
  }

  ranges
}

pub fn new_atom_count(node: Node<Tag>) -> Int {
  if node.mark == :repeated { return 0 }
  if is_atom(node) { return 1 }
  letters_of(node.text[node.overlap_size..]).size
    + node.children.sum(child => new_atom_count(child))
}

fn overlap_atom_count(node: Node<Tag>) -> Int {
  if is_atom(node) { return Int(node.is_overlap) }
  letters_of(node.text[..node.overlap_size]).size
    + node.children.sum(child => overlap_atom_count(child))
}

// Returns the end of the word after a bond, and after any bonds that start before that word ends.
// That leaves out the white space after the word.
pub fn chain_end(setup: Setup, bond: Bond) -> Int {
  var end = bond.follower + 1
  for other in setup.bonds() {
    if bond.start <= other.start < end { end = max(end, other.follower + 1) }
    while setup.rank(end) == inside_word { end += 1 }
  }

  while setup.atoms[end - 1].is_blank { end -= 1 }
  end
}

// A node is stranded if what follows it fits in a piece that starts at it, or at any node that
// repeats in the run above it.
pub fn expect_none_stranded(setup: Setup) {
  bonds = setup.bonds()
  for number, range in ranges_of(setup.pieces()) {
    here = setup.at_piece(number, range.start)
    cut = range.end
    for index, bond in bonds {
      if not bond.is_broken_by(cut) or is_out_of_reach(setup, bond, range) { continue }
      expect not here.fits(bond.start, chain_end(setup, bond))
      for above in bonds[..index] {
        end = chain_end(setup, above)
        if above.repeats and cut < end and not is_out_of_reach(setup, above, range) {
          expect not here.fits(above.start, end)
        }
      }
    }
  }
}

// With labels, a node is judged by the piece that it starts in, since a later one has other room.
fn is_out_of_reach(setup: Setup, bond: Bond, range: Range) -> Bool {
  setup.count > 1 and bond.start < range.start
}

// This needs no idea of what a word is. A node that's parted from what follows it can't have fit in
// front of the piece which has that.
pub fn expect_none_parted_needlessly(setup: Setup) {
  ranges = ranges_of(setup.pieces())
  for bond in setup.bonds() {
    index = ranges.find_where(range => bond.is_broken_by(range.end)) else continue
    end = ranges.filter(range => range.end > bond.follower)[0].end
    expect not setup.at_piece(index, ranges[index].start).fits(bond.start, end)
  }
}

// A blank piece can't have had room for a word that's kept with nothing after it, and can't have
// fit in the piece before.
pub fn expect_none_blank_needlessly(setup: Setup) {
  bonds = setup.bonds()
  pieces = setup.pieces()
  ranges = ranges_of(pieces)
  for index, range in ranges {
    Range { start, end, .. } = range
    if not setup.is_blank(start, end) { continue }
    if ranges.get(index - 1) is some(before) and not pieces[index - 1].is_oversized {
      expect setup.at_piece(index - 1, before.start).is_oversized(Range { ..before, end })
    }

    for cut in end..=setup.atoms.size {
      if setup.is_blank(start, cut) or bonds.any(bond => bond.is_broken_by(cut)) { continue }
      if setup.rank(cut) != inside_word { expect not setup.at_piece(index, start).fits(start, cut) }
    }
  }
}

pub fn expect_sound_overlaps(setup: Setup) {
  pieces = setup.pieces()
  expect docchunks.rejoin(pieces) == setup.document
  ranges = ranges_of(pieces)
  for index, range in ranges {
    Range { from, start, end } = range
    piece = pieces[index]
    here = setup.at_piece(index, start)
    expect piece.tree == here.tree(range) and piece.size == setup.measure.size(piece.tree)
    expect piece.is_oversized == here.is_oversized(range)
      and piece.is_blank == setup.is_blank(start, end)
    if from == start { continue }
    expect setup.amount > 0 and piece.size - here.size(start, start, end) <= setup.amount
    expect index > 0 and from >= ranges[index - 1].start
    expect not pieces[index - 1..index + 1].any(other => other.is_oversized or other.is_blank)
    expect setup.may_copy(from, start, word)
  }
}

pub fn expect_content_under_repeats(setup: Setup, node: Node<Tag>, part: Node<Tag>, range: Range) {
  for child in part.children {
    index = node.children.find_where(other => other.value == child.value) else panic("not a child")
    if child.mark == :repeated and not child.is_overlap {
      last = node.children[scope_end(node.children, index) - 1]
      expect not setup.is_blank(range.from, min(range.end, setup.places[last.value.id].end))
    } else {
      expect_content_under_repeats(setup, node.children[index], child, range)
    }
  }
}
