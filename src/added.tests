import ./outline { Outline }
import ../tests/support/notation { parse, rule_for }

// Returns where the spans end once there are `count`. They did end at `ends`, and any piece has
// room for as many positions as `room` gives for its number.
fn ends_with_cuts(source: Text, ends: [Size], count: Size, room: fn(Int) -> Int) -> List<Size>? {
  Outline { boundaries, content, bonds, .. } = Outline.new(parse(source), rule_for)
  spans = List.filled_by(ends.size, index => {
    Span {
      start: ends.get(index - 1) else 0,
      end: ends[index],
      label: Label { number: index + 1, count },
    }
  })

  made = try with_cuts(spans, count, boundaries, content, bonds, none, probe => {
    probe.end - probe.start <= room(probe.label?.number else panic("no label"))
  })

  made.map(span => span.end)
}

// Returns the cut that's added for each further piece, if every piece fits.
fn cuts_in_turn(source: Text, ends: [Size], wanted: Size) -> List<Size> {
  var cuts = List<Size>()
  for more in 1..=wanted {
    made = ends_with_cuts(source, ends, ends.size + more, _ => 99) else panic("every cut serves")
    cuts.append(made.filter(end => not ends.has(end) and not cuts.has(end)))
  }

  cuts
}

test "a cut is added at the last of the highest boundaries, in any span" {
  expect cuts_in_turn("doc(p'a b' p'c' p'd e' pre'f')", [7, 8], 3) == [4, 3, 6]
  expect cuts_in_turn("doc(p'a' p'b' p'c d')", [2, 5], 2) == [1, 4]
}

test "an added cut sooner cuts a word than leaves a blank, and does that sooner than strand" {
  expect cuts_in_turn("doc(h1'A' p'bb' t'\n' p'c' t'\n')", [6], 5) == [4, 2, 5, 3, 1]
}

test "an added cut would sooner leave a blank than make a piece oversized, but wouldn't strand" {
  (last_two, ends) = each(("pre'd' t' '", [2, 3, 4, 5]), ("h1'D' pre'e'", [1, 2, 3, 5]))
  source = "doc(p'a' p'b' pre'c' {last_two})"
  expect ends_with_cuts(source, [2, 3, 5], 4, at => if at == 3 { 0 } else { 9 }) == ends
}

test "a higher cut doesn't serve if a later piece would have no room with its new number" {
  expect ends_with_cuts("doc(p'a' p'b' p'c d e')", [2, 7], 3, at => if at == 3 { 4 } else { 9 })
    == [2, 6, 7]
}

test "a piece that has no room is cut just once, and the other cuts are higher" {
  source = "doc(p'a' p'b' p'c' p'd e f g')"
  expect ends_with_cuts(source, [3, 10], 5, at => if at == 5 { 6 } else { 9 }) == [1, 2, 3, 9, 10]
}

test "a piece that has no room is cut sooner than the words of a later one" {
  source = "doc(p'a' p'b' p'c' p'd' p'e f g h' p'i j k l')"
  expect ends_with_cuts(source, [4, 11, 18], 6, at => if at is 4 | 5 { 6 } else { 9 })
    == [2, 3, 4, 10, 11, 18]
}

test "a lower cut is made alone, though its piece has a higher boundary" {
  expect ends_with_cuts("p'A. B c d'", [8], 2, at => if at == 2 { 4 } else { 9 }) == [7, 8]
}

test "there's no answer if there are too few boundaries" {
  expect ends_with_cuts("doc(pre'a' pre'b')", [2], 3, _ => 9) is none
}
