// Each digit is a boundary between nodes at that depth, and a dot is a position that has none.
fn depths(picture: Str) -> Boundaries {
  picture.bytes.map(c => c.to_digit(10)
    .map(depth => Boundary { between: :nodes, depth: u32(depth) }))
}

fn spans_of(picture: Str, limit: Int) -> List<Span> {
  content = List.filled(picture.size - 1, true)
  spans(depths(picture), content, [], none, false, probe => probe.end - probe.start <= limit)
}

fn ends(picture: Str, limit: Int) -> List<Int> { spans_of(picture, limit).map(span => span.end) }

test "a higher boundary beats a fuller piece" { expect ends("0221222220", 5) == [3, 8, 9] }

test "of equal boundaries, the last that fits is chosen" { expect ends("0212121210", 5) == [4, 9] }

test "what fits exactly isn't cut" { expect ends("01110", 4) == [4] }

test "a stretch with no boundary in reach is oversized, and is alone" {
  expect spans_of("01...110", 3) == [
    Span { start: 0, end: 1 },
    Span { start: 1, end: 5, is_oversized: true },
    Span { start: 5, end: 7 },
  ]
}

test "a span's overlap takes some of its room" {
  span = best_span(Opening { start: 3, overlap: 2 }, depths("0111111110"), [true; 9], [], probe => {
    probe.overlap + probe.end - probe.start <= 5
  })

  expect span == Span { start: 3, end: 6, overlap: 2 }
}

test "each span has the room that its own number leaves" {
  planned = spans(depths("0111111110"), [true; 9], [], none, true, probe => {
    probe.end - probe.start <= 5 - probe.number
  })

  expect planned.map(span => (Int(span.number), Int(span.end))) == [(1, 4), (2, 7), (3, 9)]
}

test "a blank span that has joined another doesn't use up a number" {
  content = [true, false, false, false, false, true]
  planned = spans(depths("0122210"), content, [], none, true, probe => {
    probe.end - probe.start <= [2, 1, 3][probe.number - 1]
  })

  expect planned.map(span => (Int(span.number), Int(span.end))) == [(1, 2), (2, 3), (3, 6)]
}
