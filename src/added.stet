// Adds cuts to a plan that has fewer pieces than its labels say. The plan's own cuts stay. But each
// piece after an added cut gets another number, and so other room, and the cut only serves if none
// of them would then have to be cut again.

import ./bond { Bond }
import ./boundary { Boundaries, Boundary, is_one_node }
import ./content { find_content, find_last_content }
import ./label { Label }
import ./overlap { Starts, is_taken_from, with_overlap }
import ./reach { is_unbreakable, no_step_fits }
import ./span { Probe, Span, are_consecutive, are_numbered }

// Returns `count` spans, or none if it finds no cuts that serve.
pub fn with_cuts<E>(
  spans: [Span],
  count: Size,
  boundaries: Boundaries,
  content: [Bool],
  bonds: [Bond],
  starts: Starts?,
  fits: fn(Probe) -> Bool fails E,
) -> List<Span>? fails E {
  require 1 <= spans.size < count
  spec is_ready = are_consecutive(spans, 0, boundaries.size - 1)
    and are_numbered(spans, Label.first(count))
    and every span in spans { span.end < boundaries.size }

  claim if succeeds and is_ready and result is some(planned) {
    planned.size == count
      and are_consecutive(planned, 0, boundaries.size - 1)
      and are_numbered(planned, Label.first(count))
  }

  claim if succeeds and is_ready and result is some(planned) {
    are_kept_or_remade(planned, spans, boundaries, content, starts, fits)
  }

  harms = harms_of(spans, boundaries, content, bonds)
  draft = Draft { spans, count, boundaries, content, harms, starts }
  cuts = try draft.choose_cuts(count - spans.size, fits)

  unchanged = spans.partition_point(span => span.end < cuts[cuts.size - 1])
  var planned = copy spans[..unchanged]
  ends = (spans[unchanged..].map(span => span.end) + cuts).sorted()
  for index, end in ends {
    invariant planned.size == unchanged + index
    invariant if is_ready {
      are_consecutive(planned, 0, planned.last()?.end else 0)
        and are_numbered(planned, Label.first(count))
    }

    invariant if index > 0 { planned[planned.size - 1].end == ends[index - 1] }
    invariant if is_ready {
      are_kept_or_remade(planned, spans, boundaries, content, starts, fits)
    }

    plain = Span {
      start: planned.last()?.end else 0,
      end,
      label: Label { number: planned.size + 1, count },
    }

    // A piece that's no longer oversized may give the next an overlap that it has no room for.
    span =
      draft.as_one_piece(planned.last(), plain, fits) else draft.as_one_piece(none, plain, fits)
    planned.push(try span)
  }

  planned
}

// What an added cut may do, from the least bad to the worst.
type Harm = nothing | cuts_word | leaves_blank | strands

// `oversizes` is how many more pieces it makes oversized than the cuts that it's compared with.
// Only stranding is worse than that.
data Cut { at: Size, boundary: Boundary, harm: Harm, oversizes: Int = 0 }

fn Cut.cost(self) -> (Bool, Int, Int) { (@harm == :strands, @oversizes, Int(@harm)) }

fn Cut.outranks(self, other: Cut) -> Bool {
  @cost() < other.cost() or (@cost() == other.cost() and @boundary.is_above(other.boundary))
}

fn Cut.beats(self, rival: Cut?) -> Bool {
  other = rival else return true
  @outranks(other) or (@at > other.at and not other.outranks(self))
}

fn harm_to_word(boundary: Boundary) -> Harm {
  if boundary.between == :characters { :cuts_word } else { :nothing }
}

// Returns the harm of a cut at each position, if any better ones near it are made too. So of those
// between the same two bits of content, all but the best would leave a blank piece.
fn harms_of(spans: [Span], boundaries: Boundaries, content: [Bool], bonds: [Bond]) -> List<Harm> {
  var harms = List.filled(boundaries.size, Harm.leaves_blank)
  for bond in bonds { harms[bond.start + 1..bond.follower + 1].fill(:strands) }
  for span in spans {
    first_content = find_content(content, span.start, span.end) else continue
    var best: Cut? = none
    for at in first_content + 1..span.end {
      if harms[at] != :strands and boundaries[at] is some(boundary) {
        cut = Cut { at, boundary, harm: harm_to_word(boundary) }
        if cut.beats(best) { best = cut }
      }

      if content[at] and best.take() is some(cut) { harms[cut.at] = cut.harm }
    }
  }

  harms
}

// A plan that has fewer spans than the `count` that its labels say.
data Draft {
  spans: [Span],
  count: Size,
  boundaries: read Boundaries,
  content: [Bool],
  harms: [Harm],
  starts: read Starts?,
}

// There are `left` cuts still to be made before `end`. The goals are those that would be made if
// all of them served.
data Task { end: Size, left: Size, worst_goal: Cut }

fn Task.is_met_by(self, cut: Cut?) -> Bool { not @worst_goal.beats(cut) }

// Chooses the cuts from the last to the first, so that the number of each piece after one is known.
fn Draft.choose_cuts<E>(self, wanted: Size, fits: fn(Probe) -> Bool fails E) -> List<Size>?
    fails E {
  claim if succeeds and result is some(cuts) { cuts.size == wanted }

  var cuts = List<Size>(), goals = List<Cut>()
  while cuts.size < wanted {
    end = cuts.last() else @content.size
    left = wanted - cuts.size
    while goals.last() is some(passed) and passed.at >= end { _ = goals.pop() }
    if goals.is_empty() { goals = @best_cuts(end, left) }

    task = Task { end, left, worst_goal: try goals.last() }
    cut = try @last_cut(task, fits)
    if not task.is_met_by(cut) { _ = goals.pop() }
    cuts.push(cut.at)
  }

  cuts
}

// Returns the `wanted` best cuts before `end`, with the best first.
fn Draft.best_cuts(self, end: Size, wanted: Size) -> List<Cut> {
  var best = Heap<Cut>()
  for span in reverse @spans {
    for at in reverse span.start + 1..min(span.end, end) {
      cut = @cut_at(at) else continue
      if best.size < wanted {
        best.push(cut, is_worse)
      } else if best.peek() is some(worst) and cut.beats(worst) {
        _ = best.replace_first(cut, is_worse)
      }
    }
  }

  var cuts = best.into_list()
  cuts.sort_with((a, b) => a.beats(b))
  cuts
}

fn is_worse(cut: Cut, other: Cut) -> Bool { other.beats(cut) }

// Looks back until it reaches a goal, or a piece that can't take its new number, and returns the
// best cut up to there that serves.
fn Draft.last_cut<E>(self, task: Task, fits: fn(Probe) -> Bool fails E) -> Cut? fails E {
  var best: Cut? = none
  for index in reverse 0..@spans.partition_point(span => span.start < task.end) {
    best = @cut_inside(index, task, best, none, fits) else best
    if task.is_met_by(best) { break }

    moved = @moved(index, task)
    piece = @as_one_piece(@spans.get(index - 1), moved, fits) else {
      // The piece is likely to need a cut whatever is cut after it, so its own wins a tie.
      if task.left > 1
          and @cut_inside(index, task, none, none, fits) is some(own)
          and best?.outranks(own) != true {
        return own
      }

      // If just its overlap is in the way, a cut in the piece before may shorten that.
      if index == 0 or not fits(moved.probe()) { return best }
      return @cut_inside(index - 1, task, best, moved, fits) else best
    }

    // Any earlier cut makes this piece oversized.
    if piece.is_oversized and not @spans[index].is_oversized and edit best is some(found) {
      found.oversizes -= 1
    }
  }

  best
}

// Returns what's left of a span, with the number that it has if all the cuts come before it.
fn Draft.moved(self, index: Size, task: Task) -> Span {
  Span { start, end, .. } = @spans[index]
  label = Label { number: index + 1 + task.left, count: @count }
  Span { start, end: min(end, task.end), label }
}

// Returns a span's best cut that serves and beats `rival`, looking back no further than a goal.
// If the next piece is `crowded` by its overlap, the cut has to mend that, and to do no harm.
fn Draft.cut_inside<E>(
  self,
  index: Size,
  task: Task,
  rival: Cut?,
  crowded: Span?,
  fits: fn(Probe) -> Bool fails E,
) -> Cut? fails E {
  span = @spans[index]
  moved = @moved(index, task)
  first_content = find_content(@content, moved.start, moved.end) else moved.start
  last_content = find_last_content(@content, moved.start, moved.end) else moved.start

  var best: Cut? = none
  for at in reverse moved.start + 1..moved.end {
    listed = @cut_at(at) else continue

    // It isn't known yet whether the better cuts near it serve, so it's judged alone.
    var cut = listed
    if cut.harm != :strands {
      is_inside = first_content < at <= last_content
      cut.harm = if is_inside { harm_to_word(cut.boundary) } else { :leaves_blank }
    }

    head = Span { start: span.start, end: at, label: span.label }
    if cut.beats(best else rival)
        and (crowded is none or cut.harm == :nothing)
        and @as_one_piece(Span { ..span, end: at }, Span { ..moved, start: at }, fits) is some(tail)
        and (task.left > 1 or @as_one_piece(none, head, fits) is not none) {
      // An earlier cut would only leave a longer overlap.
      if crowded is some(next) and @as_one_piece(tail, next, fits) is none { break }
      cut.oversizes = Int(tail.is_oversized and not span.is_oversized)
      if cut.beats(best else rival) { best = cut }
    }

    if task.is_met_by(listed) and task.is_met_by(best) { break }
  }

  best
}

fn Draft.cut_at(self, at: Size) -> Cut? {
  Cut { at, boundary: try @boundaries[at], harm: @harms[at] }
}

// Gives `plain` its overlap or its flag. Returns none if it would have to be cut.
fn Draft.as_one_piece<E>(self, before: Span?, plain: Span, fits: fn(Probe) -> Bool fails E) -> Span?
    fails E {
  require plain.start < plain.end < @boundaries.size
    and plain.overlap == 0
    and not plain.is_oversized

  claim if succeeds and result is some(span) {
    span.start == plain.start and span.end == plain.end and span.label == plain.label
  }

  claim if succeeds and result is some(span) {
    has_right_flag_and_overlap(before, span, @boundaries, @content, @starts, fits)
  }

  if not fits(plain.probe()) {
    if not is_unbreakable(plain, @boundaries, fits) { return none }
    return Span { ..plain, is_oversized: true }
  }

  starts = @starts else return plain
  previous = before else return plain
  with_overlap(previous, plain, starts, @boundaries, @content, at => @harms[at] == :strands, fits)
}

// The claims above are written in these terms.

// Each span is one of the `earlier`, as is the one before it, or else has the right flag and
// overlap.
pub spec fn are_kept_or_remade<E>(
  spans: [Span],
  earlier: [Span],
  boundaries: [Boundary?],
  content: [Bool],
  starts: Starts?,
  fits: fn(Probe) -> Bool fails E,
) -> Bool {
  every index, span in spans {
    before: Span? = spans.get(index - 1)
    span.end < boundaries.size
      and ((earlier.get(index) == span and earlier.get(index - 1) == before)
        or has_right_flag_and_overlap(before, span, boundaries, content, starts, fits))
  }
}

spec fn has_right_flag_and_overlap<E>(
  before: Span?,
  span: Span,
  boundaries: [Boundary?],
  content: [Bool],
  starts: Starts?,
  fits: fn(Probe) -> Bool fails E,
) -> Bool {
  if span.overlap > 0 {
    return before is some(previous)
      and starts is some(places)
      and is_taken_from(previous, span, places, content, fits)
  }

  fits(span.probe()) returns does_fit
    and span.is_oversized != does_fit
    and if span.is_oversized {
      is_one_node(boundaries, span.start + 1, span.end)
        and no_step_fits(span.start, span.end, span.label, boundaries, fits)
    }
}
