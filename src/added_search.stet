// Chooses the cuts to add. It goes from the last to the first, so that the number of each piece
// after a cut is known.
//
// Only measuring shows whether a cut serves, and measuring every place for each cut would be slow.
// So it first lists the ideal cuts, which are those that it would make if all of them served. Each
// search then looks back from the cut before, and stops once it has one as good as an ideal one.

part of added

fn Draft.choose_cuts<E>(self, wanted: Size, fits: fn(Probe) -> Bool fails E) -> List<Size>?
    fails E {
  claim if succeeds and result is some(cuts) { cuts.size == wanted }

  var cuts = List<Size>(), ideal = List<Cut>()
  while cuts.size < wanted {
    end = cuts.last() else @content.size
    left = wanted - cuts.size
    while ideal.last() is some(passed) and passed.at >= end { _ = ideal.pop() }
    if ideal.is_empty() { ideal = @ideal_cuts(end, left) }

    var hunt = Hunt { end, left, worst_ideal: try ideal.last() }
    @look_back(edit hunt, fits)
    cuts.push(try hunt.best?.at)

    // A lesser cut takes the place of the worst ideal one.
    if not hunt.is_satisfied_by(hunt.best) { _ = ideal.pop() }
  }

  cuts
}

// Returns the `wanted` best cuts before `end`, whether or not they serve, with the best first.
fn Draft.ideal_cuts(self, end: Size, wanted: Size) -> List<Cut> {
  // It goes backward, so a cut loses any tie with one that's listed already.
  var best = Heap<Cut>()
  for span in reverse @spans {
    for at in reverse span.start + 1..min(span.end, end) {
      cut = @cut_among_others(at) else continue
      if best.size < wanted {
        best.push(cut, is_worse)
      } else if best.peek() is some(worst) and cut.outranks(worst) {
        _ = best.replace_first(cut, is_worse)
      }
    }
  }

  var cuts = best.into_list()
  cuts.sort_with((a, b) => a.beats(b))
  cuts
}

fn is_worse(cut: Cut, other: Cut) -> Bool { other.beats(cut) }

// Judges a cut as if the better ones near it were made too.
fn Draft.cut_among_others(self, at: Size) -> Cut? {
  Cut.new(at, try @boundaries[at], @places.strands[at], @places.is_spare[at])
}

// The search for the last of the `left` cuts that are still to be made before `end`.
data Hunt {
  end: Size,
  left: Size,
  worst_ideal: Cut,
  // The best cut so far that serves.
  best: Cut? = none,
  // How many of the pieces that it has passed would be made oversized by any cut before them.
  oversized: Size = 0,
}

// Says whether a cut that serves is as good as an ideal one that's further back would be.
fn Hunt.is_satisfied_by(self, cut: Cut?) -> Bool {
  not @worst_ideal.oversizing(@oversized).beats(cut)
}

// Tries the spans from the last to the first, until it has a cut that's good enough or comes to a
// span that no cut before it could serve.
fn Draft.look_back<E>(self, edit hunt: Hunt, fits: fn(Probe) -> Bool fails E) fails E {
  for index in reverse 0..@spans.partition_point(span => span.start < hunt.end) {
    part = @part(index, hunt)
    hunt.best = @best_cut_in(part, hunt, hunt.best, fits) else hunt.best
    if hunt.is_satisfied_by(hunt.best) { return }

    piece = @as_one_piece(@spans.get(index - 1), part.moved, fits) else {
      hunt.best = @cut_to_make_room(index, part, hunt, fits) else hunt.best
      return
    }

    if part.is_made_oversized(piece) { hunt.oversized += 1 }
  }
}

// The span at `index` has no room with its new label. Returns a cut that would mend that, if it's
// worth making in place of the best so far.
fn Draft.cut_to_make_room<E>(
  self,
  index: Size,
  part: Part,
  hunt: Hunt,
  fits: fn(Probe) -> Bool fails E,
) -> Cut? fails E {
  // If more cuts are to come, it's likely to need one of them anyway. So its own wins a tie.
  if hunt.left > 1
      and @best_cut_in(part, hunt, none, fits) is some(own)
      and hunt.best?.outranks(own) != true {
    return own
  }

  // If just its overlap is in the way, a cut in the span before may shorten that.
  if index == 0 or not fits(part.moved.probe()) { return none }
  @cut_to_shorten_overlap(@part(index - 1, hunt), part.moved, hunt, fits)
}

// Returns the part's best cut that serves and beats `rival`.
fn Draft.best_cut_in<E>(
  self,
  part: Part,
  hunt: Hunt,
  rival: Cut?,
  fits: fn(Probe) -> Bool fails E,
) -> Cut? fails E {
  var found: Cut? = none
  for at in reverse part.moved.start + 1..part.moved.end {
    cut = @cut_alone(part, at, hunt) else continue
    if cut.beats(found else rival) and @try_cut(part, cut, hunt, fits) is some((served, _)) {
      if served.beats(found else rival) { found = served }
    }

    if @may_stop(at, found, hunt) { break }
  }

  found
}

// Returns the part's best cut that serves, does no harm at its own place, beats the best so far,
// and leaves `next` an overlap that it has room for.
fn Draft.cut_to_shorten_overlap<E>(
  self,
  part: Part,
  next: Span,
  hunt: Hunt,
  fits: fn(Probe) -> Bool fails E,
) -> Cut? fails E {
  var found: Cut? = none
  for at in reverse part.moved.start + 1..part.moved.end {
    cut = @cut_alone(part, at, hunt) else continue
    if cut.is_harmless_here()
        and cut.beats(found else hunt.best)
        and @try_cut(part, cut, hunt, fits) is some((served, rest)) {
      // An earlier cut would only leave a longer overlap.
      if @as_one_piece(rest, next, fits) is none { break }
      if served.beats(found else hunt.best) { found = served }
    }

    if @may_stop(at, found, hunt) { break }
  }

  found
}

// The search of a part ends at an ideal cut, if what it has found by then is good enough.
fn Draft.may_stop(self, at: Size, found: Cut?, hunt: Hunt) -> Bool {
  hunt.is_satisfied_by(found) and not hunt.worst_ideal.beats(@cut_among_others(at))
}

// If the cut serves, returns it with all of its harm, and the piece that starts at it.
fn Draft.try_cut<E>(
  self,
  part: Part,
  cut: Cut,
  hunt: Hunt,
  fits: fn(Probe) -> Bool fails E,
) -> (Cut, Span)? fails E {
  before = Span { ..part.planned, end: cut.at }
  rest = try @as_one_piece(before, Span { ..part.moved, start: cut.at }, fits)

  // If no cuts are to come, what's before this one is a piece too, with the label that it had.
  head = Span { start: before.start, end: before.end, label: before.label }
  if hunt.left == 1 and @as_one_piece(none, head, fits) is none { return none }
  (cut.oversizing(Int(part.is_made_oversized(rest))), rest)
}

// Judges a cut as if it were the only one in its part, since it isn't known yet whether the better
// ones near it serve.
fn Draft.cut_alone(self, part: Part, at: Size, hunt: Hunt) -> Cut? {
  leaves_blank = not (part.first_content < at <= part.last_content)
  Cut.new(at, try @boundaries[at], @places.strands[at], leaves_blank).oversizing(hunt.oversized)
}

// What a hunt has left to cut of a `planned` span.
data Part {
  planned: Span,
  // It ends by the hunt's end, and has the label that it gets if all the cuts come before it.
  moved: Span,
  // These are both at its start if it's blank.
  first_content: Size,
  last_content: Size,
}

fn Draft.part(self, index: Size, hunt: Hunt) -> Part {
  planned = @spans[index]
  start = planned.start
  end = min(planned.end, hunt.end)
  Part {
    planned,
    moved: Span { start, end, label: Label { number: index + 1 + hunt.left, count: @count } },
    first_content: find_content(@content, start, end) else start,
    last_content: find_last_content(@content, start, end) else start,
  }
}

fn Part.is_made_oversized(self, piece: Span) -> Bool {
  piece.is_oversized and not @planned.is_oversized
}
