// Compares the package's pieces with the model's, wherever the model can tell what they should be.

import ./checks {
  chain_end, expect_none_blank_needlessly, expect_none_parted_needlessly, expect_none_stranded,
  expect_sound_overlaps, ranges_of,
}
import ./letters { inside_word }
import ./model { model_ranges, model_trees, oversized_end }
import ./setup { Range, Setup }

pub fn expect_same_pieces(setup: Setup) {
  expect setup.pieces().map(piece => piece.tree) == model_trees(setup)
}

// Runs all the checks on overlap that the measure allows. The model looks past a cut that doesn't
// fit, and takes it that an overlap adds as much wherever its piece ends.
pub fn expect_right_overlaps(setup: Setup) {
  expect_sound_overlaps(setup)
  if setup.measure == :erratic { return }
  expect_none_stranded(setup)
  expect_none_parted_needlessly(setup)
  expect_none_blank_needlessly(setup)
  if setup.measure != :rounded { expect_same_pieces(setup) }
}

// Runs all the checks that the measure allows, with the true count in each label.
pub fn expect_right_labels(uncounted: Setup) {
  pieces = uncounted.pieces()
  unlabeled = Setup { ..uncounted, label: none }.pieces()
  if pieces.size == 1 or unlabeled.size == 1 { expect pieces == unlabeled }

  setup = Setup { ..uncounted, count: pieces.size }
  expect_sound_overlaps(setup)
  for index, range in ranges_of(pieces) {
    if not pieces[index].is_oversized { continue }
    for at in range.start..range.end {
      expect setup.atoms[at].id == setup.atoms[range.start].id
      expect not setup.at_piece(index, range.start).fits_with_own_label(at)
    }
  }

  if setup.measure == :erratic or (setup.measure == :rounded and setup.amount > 0) { return }

  // Where a long run is broken depends on the labels of later pieces, which the model doesn't know.
  if setup.label != :fixed and has_long_run(setup) { return }
  planned = model_ranges(setup)
  if planned.size < pieces.size { return expect_only_needed_cuts(setup, planned) }
  expect_none_stranded(setup)
  if setup.label == :fixed or not has_blank_led_run(setup) { expect_none_parted_needlessly(setup) }
  expect_none_blank_needlessly(setup)
  expect pieces.map(piece => piece.tree) == model_trees(setup)
}

// `planned` are too few pieces for the count. So one less has to make too many, and the pieces have
// to be these with just enough cuts added.
fn expect_only_needed_cuts(setup: Setup, planned: [Range]) {
  expect model_ranges(Setup { ..setup, count: setup.count - 1 }).size >= setup.count

  ends = ranges_of(setup.pieces()).map(range => range.end)
  added = ends.filter(end => not planned.any(range => range.end == end))
  expect added.size == setup.count - planned.size
  if added.size > 1 or setup.amount > 0 { return }

  serving = List
    .filled_by(setup.atoms.size, at => at)
    .filter_map(at => { (try harm_of_cut(setup, planned, at), setup.rank(at), -at) })
  expect serving.min()?.2 == -added[0]
}

// Returns how bad it is to add just one cut to pieces that have no overlap, or none if that doesn't
// make just one more.
fn harm_of_cut(setup: Setup, planned: [Range], at: Int) -> Int? {
  cut = try planned.find_where(range => range.start < at < range.end)
  Range { start, end, .. } = planned[cut]
  var oversizes = 0
  for index in cut..planned.size {
    range = planned[index]
    from = max(range.start, at)
    moved = setup.at_piece(index + 1, from)
    if moved.fits(from, range.end) { continue }
    if oversized_end(moved, from) < range.end or moved.fits(from, from + 1) { return none }
    if not setup.at_piece(index, range.start).is_oversized(range) { oversizes += 1 }
  }

  strands = setup.bonds().any(bond => bond.is_broken_by(at))
  leaves_blank = setup.is_blank(start, at) or setup.is_blank(at, end)
  other_harm = if strands {
    0
  } else if leaves_blank {
    2
  } else {
    Int(setup.rank(at) == inside_word)
  }

  (Int(strands) * setup.count + oversizes) * 3 + other_harm
}

fn has_long_run(setup: Setup) -> Bool {
  bonds = setup.bonds()
  bonds.any(bond => {
    end = chain_end(setup, bond)
    bonds.count(other => bond.start <= other.start < end) >= 3
  })
}

// Says whether a node with no content stays with one that stays with the next in turn. If the first
// joins the piece before, the second has another label than the one that it was judged by.
fn has_blank_led_run(setup: Setup) -> Bool {
  bonds = setup.bonds()
  bonds.any(bond => {
    setup.is_blank(bond.start, bond.follower)
      and bonds.any(
        next => next.start < chain_end(setup, bond)
          and next.follower > bond.follower
          and next.start >= bond.start
      )
  })
}
