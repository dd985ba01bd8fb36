import ./bond { Bond }
import ./boundary { Boundary }
import ./label { Label }

// Each digit is a boundary between nodes at that depth, and a dot is a position that has none.
fn depths(picture: Str) -> Boundaries {
  picture.bytes.map(c => c.to_digit(10)
    .map(depth => Boundary { between: :nodes, depth: u32(depth) }))
}

fn spans_of(picture: Str, limit: Int) -> List<Span> {
  var boundaries: Boundaries = depths(picture)
  content = List.filled(picture.size - 1, true)
  binding = Binding.new(edit boundaries, content, [], none, _ => true)
  spans_in_turn(edit boundaries, content, binding, none, probe => probe.end - probe.start <= limit)
}

fn ends(picture: Str, limit: Int) -> List<Int> { spans_of(picture, limit).map(span => span.end) }

test "a higher boundary beats a fuller piece" { expect ends("0221222220", 5) == [3, 8, 9] }

test "of equal boundaries, the last that fits is chosen" { expect ends("0212121210", 5) == [4, 9] }

test "what fits exactly isn't cut" { expect ends("01110", 4) == [4] }

test "a stretch with no boundary in reach is oversized, and is alone" {
  expect spans_of("01...110", 3) == [
    Span { start: 0, end: 1 },
    Span { start: 1, end: 5, is_oversized: true },
    Span { start: 5, end: 7 },
  ]
}

test "a span's overlap takes some of its room" {
  var boundaries: Boundaries = depths("0111111110")
  binding = Binding.new(edit boundaries, [true; 9], [], none, _ => true)
  span = best_span(Opening { start: 3, overlap: 2 }, edit boundaries, [true; 9], binding, probe => {
    probe.overlap + probe.end - probe.start <= 5
  })

  expect span == Span { start: 3, end: 6, overlap: 2 }
}

// Returns where the spans end, if each number has its own room. Any others have that of the last.
fn numbered_ends(
  take boundaries: Boundaries,
  content: [Bool],
  bonds: [Bond],
  rooms: [Int],
) -> List<Int> {
  require content.size == boundaries.size - 1

  binding = Binding.new(edit boundaries, content, bonds, Label.first(99), _ => true)
  planned = spans_in_turn(edit boundaries, content, binding, none, probe => {
    number = probe.label?.number else panic("no label")
    probe.end - probe.start <= rooms[min(number, rooms.size) - 1]
  })

  for index, span in planned { expect span.label?.number == index + 1 }
  planned.map(span => span.end)
}

test "each span has the room that its own number leaves" {
  expect numbered_ends(depths("0111111110"), [true; 9], [], [4, 3, 2]) == [4, 7, 9]
}

test "a blank span that has joined another doesn't use up a number" {
  content = [true, false, false, false, false, true]
  expect numbered_ends(depths("0122210"), content, [], [2, 1, 3]) == [2, 3, 6]
}

test "a node stays with the next just if both fit in the piece that they would start" {
  bonds = [Bond { start: 1, follower: 2, repeats: false }]
  expect numbered_ends(depths("011.0"), [true; 4], bonds, [2, 3]) == [1, 4]
  expect numbered_ends(depths("011.0"), [true; 4], bonds, [3, 2]) == [2, 4]
}

test "nodes that were bound for one piece are parted for another with less room" {
  bonds = [Bond { start: 2, follower: 3, repeats: false }]
  expect numbered_ends(depths("0011.0"), [true; 5], bonds, [2, 3, 2]) == [1, 3, 5]
}
