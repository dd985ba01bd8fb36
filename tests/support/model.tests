// A slow, plain version of the planner, which shares no code with it. It looks at every cut between
// two atoms.

import docchunks { Node }
import ./letters { inside_word, sentence, word }
import ./sample { Tag }
import ./setup { Range, Setup }

pub fn model_trees(setup: Setup) -> List<Node<Tag>> {
  ranges = model_ranges(setup)
  List.filled_by(
    ranges.size,
    index => setup.at_piece(index, ranges[index].start).tree(ranges[index]),
  )
}

pub fn model_ranges(setup: Setup) -> List<Range> {
  var ranges = List<Range>(), start = 0, cuts = allowed_cuts(setup)
  while start < setup.atoms.size {
    here = setup.at_piece(ranges.size, start)
    if setup.count > 1 { cuts = allowed_cuts(here) }
    previous = setup.at_piece(ranges.size - 1, ranges.last()?.start else 0)
    from = match ranges.last() {
      some(before) if not previous.is_oversized(before) => overlap_start(here, before, cuts)
      else => start
    }

    fitting = cuts.filter(cut => cut.at > start and here.size(from, start, cut.at) <= setup.limit)
    var end = best(fitting) else oversized_end(here, start)
    if setup.is_blank(start, end)
        and best(fitting.filter(cut => not setup.is_blank(start, cut.at))) is some(longer)
        and not cuts_needlessly(here, cuts, start, longer) {
      end = longer
    }

    if setup.is_blank(start, end)
        and ranges.last() is some(before)
        and not previous.is_oversized(before)
        and not previous.is_oversized(Range { ..before, end }) {
      ranges[ranges.size - 1].end = end
    } else {
      ranges.push(Range { from, start, end })
    }

    start = end
  }

  ranges
}

data Cut { at: Int, rank: Int }

fn best(cuts: [Cut]) -> Int? { cuts.min_by(cut => (cut.rank, -cut.at))?.at }

fn allowed_cuts(setup: Setup) -> List<Cut> {
  var cuts =
    List.filled_by(setup.atoms.size, index => Cut { at: index + 1, rank: setup.rank(index + 1) })
  bonds = setup.bonds()
  for index, bond in reverse bonds {
    if bond.start < setup.piece_start { break }

    // A node that repeats also takes in the run after it, for as long as that fits.
    var follower = bond.follower
    is_held =
      bonds[..index].any(other => other.start >= setup.piece_start and other.follower >= bond.start)
    while kept_end(setup, cuts, bond.start, follower, is_held) is some(end) {
      cuts.retain(cut => cut.at <= bond.start or cut.at >= end)
      if not bond.repeats { break }
      stranded = bonds[index..].filter(later => later.is_broken_by(end))
      follower = stranded.map(later => later.follower).min() else break
    }
  }

  // If there's no content up to what it stays with, a node may end up starting this very piece.
  for bond in reverse bonds {
    if bond.start <= setup.piece_start or not setup.is_blank(setup.piece_start, bond.follower) {
      continue
    }

    if not cuts.any(cut => cut.at == bond.start) { continue }
    end = kept_end(
      setup.at_piece(setup.number - 1, bond.start),
      cuts,
      bond.start,
      bond.follower,
      true,
    ) else break
    cuts.retain(cut => cut.at <= bond.start or cut.at >= end)
  }

  cuts
}

// The spaces after the word are kept too, if they fit and no earlier node may need their room.
fn kept_end(setup: Setup, cuts: [Cut], start: Int, follower: Int, is_held: Bool) -> Int? {
  later = cuts.filter(cut => cut.at > follower)
  bond_starts = setup.bonds().map(bond => bond.start)
  var end = later.filter(cut => cut.rank != inside_word or bond_starts.has(cut.at))[0].at
  letters_end = later.filter(cut => cut.at <= end and setup.is_blank(cut.at, end))[0].at
  if setup.fits(start, letters_end) and (is_held or not setup.fits(start, end)) {
    return letters_end
  }

  breaks = cuts.filter(cut => start < cut.at <= follower and cut.rank != inside_word)
  if not setup.fits(start, end) and not setup.fits(breaks.last()?.at else start, end) {
    end = later[0].at
  }

  if setup.fits(start, end) { end } else { none }
}

// Returns where the overlap of the piece after `before` starts, which is at the cut if it has none.
fn overlap_start(setup: Setup, before: Range, cuts: [Cut]) -> Int {
  start = before.end
  if setup.amount <= 0 { return start }
  ends = cuts.filter(cut => cut.at > start and not setup.is_blank(start, cut.at))
  first_ends = [sentence, word].filter_map(rank => ends.first_where(cut => cut.rank <= rank)?.at)
  end = first_ends.first_where(at => setup.fits(start, at)) else return start
  for rank in [sentence, word] {
    for from in before.start..start {
      size = setup.size(from, start, end)
      if setup.may_copy(from, start, rank)
          and size <= setup.limit
          and size - setup.size(start, start, end) <= setup.amount {
        return from
      }
    }
  }

  start
}

// Says whether `at` is inside a word that would fit in a piece, either as a bond would keep it or
// up to its last letter.
fn cuts_needlessly(setup: Setup, cuts: [Cut], start: Int, at: Int) -> Bool {
  breaks = cuts.filter(cut => cut.at > start and cut.rank != inside_word).map(cut => cut.at)
  word_start = breaks.filter(other => other < at).max() else start
  word_end = breaks.filter(other => other >= at)[0]
  letters_end =
    cuts.filter(cut => at <= cut.at <= word_end and setup.is_blank(cut.at, word_end))[0].at
  stop = setup.bonds().map(bond => bond.start).filter(other => at <= other < word_end).min()
    else word_end
  kept_end = cuts.filter(cut => cut.at >= stop)[0].at
  [kept_end, letters_end].any(end => at < end and setup.fits(word_start, end))
}

pub fn oversized_end(setup: Setup, start: Int) -> Int {
  var end = start + 1
  while setup.atoms.get(end)?.id == setup.atoms[start].id and not setup.fits_with_own_label(end) {
    end += 1
  }

  end
}
