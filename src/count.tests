import ./outline { Outline }
import ../tests/notation { parse, rule_for }

fn spans_to(ends: [Size]) -> List<Span> {
  List.filled_by(ends.size, index => Span { start: ends.get(index - 1) else 0, end: ends[index] })
}

data Settled { spans: List<Span>, forced: List<Size> = [] }

fn settle(
  boundaries: [Boundary?],
  content: [Bool],
  bonds: [Bond],
  plan: fn(Size, [Size]) -> List<Span>,
) -> Settled {
  var search = Search.new()
  loop {
    spans = plan(search.count, search.forced)
    if spans.size == search.count { return Settled { spans, forced: search.forced } }
    search.advance(spans, boundaries, content, bonds)
  }
}

// Settles a row of 20 nodes, of which labels that say `count` make `sizes[count - 1]` pieces. All
// but the last of those have one node.
fn settled(sizes: [Size]) -> Settled {
  boundaries: List<Boundary?> = List.filled(21, some(Boundary { between: :nodes }))
  settle(boundaries, [true; 20], [], (count, forced) => {
    ends: List<Size> = List.filled_by(sizes[count - 1] - 1, index => Size(index + 1))
    spans_to(Set.of(ends + forced + [20]).keys().sorted())
  })
}

test "one piece with no label is settled, whatever labels would do" {
  expect settled([1]) == Settled { spans: spans_to([20]) }
}

test "the count is the first that comes out true, going up from that with no labels" {
  expect settled([2, 3, 4, 4, 5]) == Settled { spans: spans_to([1, 2, 3, 20]) }
}

test "a true count is looked for between two that lead to each other" {
  expect settled([2, 6, 3, 2, 2, 2]) == Settled { spans: spans_to([1, 2, 20]) }
}

test "if no count comes out true, cuts are added to make up the larger one" {
  expect settled([3, 3, 4, 2]).spans == spans_to([1, 18, 19, 20])
  expect settled([5, 1, 1, 1, 1]).spans == spans_to([19, 20])
}

test "the count rises if the added cuts lead to more" {
  boundaries: List<Boundary?> = List.filled(5, some(Boundary { between: :nodes }))
  result = settle(boundaries, [true; 4], [], (count, forced) => {
    spans_to(if count == 1 { [2, 4] } else if forced.is_empty() { [4] } else { [2, 3, 4] })
  })

  expect result.spans == spans_to([2, 3, 4])
}

type PieceCount = Size where 1 <= it <= 20

test "any way that pieces depend on the count settles" (sizes: [PieceCount; 20]) {
  Settled { spans, forced } = settled(sizes.map(size => Size(size)))
  expect (spans.size == 1) == (sizes[0] == 1)
  if forced.is_empty() { expect sizes[spans.size - 1] == spans.size }
}

fn outline_of(source: Str) -> Outline { Outline.new(parse(source), rule_for) }

fn added(outline: Outline, ends: [Size], wanted: Size) -> List<Size> {
  least_harmful_cuts(wanted, spans_to(ends), outline.boundaries, outline.content, outline.bonds)
}

test "a cut is added at the last of the highest boundaries in the last span that has one" {
  expect added(outline_of("doc(p'a b' p'c' p'd e' pre'f')"), [7, 8], 3) == [4, 3, 6]
  expect added(outline_of("doc(p'a' p'b' p'c d')"), [2, 5], 2) == [4, 1]
}

test "an added cut sooner cuts a word than leaves a blank, and does that sooner than strand" {
  expect added(outline_of("doc(h1'A' p'bb' t'\n' p'c' t'\n')"), [6], 5) == [4, 2, 5, 3, 1]
}
