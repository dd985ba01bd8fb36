import docchunks { Node }
import ./support/notation { describe, fraction, parse, pieces_of, report, rule_for, text_size }

const tea = "doc(h1'Tea' p'Boil the water.' p'Warm the teapot.' p'Add the leaves.')"

test "each piece ends with its label" {
  expect report(tea, 30, label: fraction) == [
    "24 doc(h1'Tea' p'Boil the water.' *n' (1/3)')",
    "25 +doc(*h1'Tea' p'Warm the teapot.' *n' (2/3)')",
    "24 +doc(*h1'Tea' p'Add the leaves.' *n' (3/3)')",
  ]
  expect report(tea, 30) == [
    "18 doc(h1'Tea' p'Boil the water.')",
    "19 +doc(*h1'Tea' p'Warm the teapot.')",
    "18 +doc(*h1'Tea' p'Add the leaves.')",
  ]
}

fn part_number(number: Int, _count: Int) -> Node<Text> { parse("n(t'Part ' b'{number}')") }

test "everything in a label is repeated, and none of it is overlap" {
  expect report(tea, 30, label: part_number) == [
    "24 doc(h1'Tea' p'Boil the water.' *n(*t'Part ' *b'1'))",
    "25 +doc(*h1'Tea' p'Warm the teapot.' *n(*t'Part ' *b'2'))",
    "24 +doc(*h1'Tea' p'Add the leaves.' *n(*t'Part ' *b'3'))",
  ]
}

test "one piece has no label, even if it would have no room for one or is oversized" {
  expect report("doc(h1'Tea' p'Boil the water.')", each(30, 18), label: fraction)
    == ["18 doc(h1'Tea' p'Boil the water.')"]
  expect report("doc", 30, label: fraction) == ["0 doc"]
  expect report("doc(pre'Stir.')", 4, label: fraction) == ["5 doc(!pre'Stir.')"]
}

test "a root that has only text gets its label as a child" {
  expect report("p'Boil the water. Warm the teapot.'", 26, label: fraction)
    == ["22 p'Boil the water. '(*n' (1/2)')", "22 +p'Warm the teapot.'(*n' (2/2)')"]
}

test "a label comes after a list, and isn't in it" {
  source = "doc(ol(tr'Boil the water' tr'Warm the teapot' tr'Add the leaves'))"
  pieces = pieces_of(source, 26, label: fraction)
  expect describe(pieces) == [
    "20 doc(ol(tr#1'Boil the water') *n' (1/3)')",
    "21 +doc(+ol(tr#2'Warm the teapot') *n' (2/3)')",
    "20 +doc(+ol(tr#3'Add the leaves') *n' (3/3)')",
  ]
  expect pieces.map(piece => piece.tree.children[0].first_number()) == [1, 2, 3]
}

test "a label isn't copied into an overlap, and doesn't count toward its amount" {
  expect report(tea, 33, overlap: 8, label: fraction) == [
    "24 doc(h1'Tea' p'Boil the water.' *n' (1/3)')",
    "31 +doc(*h1'Tea' ~p'[water.]' p'Warm the teapot.' *n' (2/3)')",
    "31 +doc(*h1'Tea' ~p'[teapot.]' p'Add the leaves.' *n' (3/3)')",
  ]
}

test "oversized and blank pieces have labels, which aren't flagged or content" {
  whole = "pre'{"a".repeat(20)}'"
  expect report("doc({whole} t'\n' {whole})", 12, label: fraction) == [
    "26 doc(!{whole} *n' (1/3)')",
    "7 blank +doc(t'\n' *n' (2/3)')",
    "26 +doc(!{whole} *n' (3/3)')",
  ]
}

test "a label takes room, so there may be more pieces or an oversized one" {
  expect report("doc(p'aaaa' p'bbbb' pre'cccccccc')", 10, label: fraction) == [
    "10 doc(p'aaaa' *n' (1/3)')",
    "10 +doc(p'bbbb' *n' (2/3)')",
    "14 +doc(!pre'cccccccc' *n' (3/3)')",
  ]
}

fn marked_label(_number: Int, _count: Int) -> Node<Text> {
  inner = Node<Text> {
    value: "b",
    text: "x",
    is_overlap: true,
    overlap_size: 1,
    is_oversized: true,
  }

  Node { value: "n", mark: :reopened, is_oversized: true, children: [inner] }
}

test "a label's own marks are replaced, and no rule is asked about it" {
  pieces = docchunks.split(parse("p'a b'"), 2, text_size, node => {
    expect node.value == "p"
    rule_for(node)
  }, label: marked_label)

  expect describe(pieces) == ["2 p'a'(*n(*b'x'))", "2 blank +p' '(*n(*b'x'))", "2 +p'b'(*n(*b'x'))"]
}

test "a failure of the measure is passed on, even if it's only for a label" {
  expect docchunks.split(parse(tea), 30, tree => {
    if tree.children.any(child => child.value == "n") { fail TooLong {} }
    text_size(tree)
  }, rule_for, label: fraction) fails TooLong {}
}

data TooLong {}

// Returns how many of a row of one-byte nodes each piece has.
fn row_lengths(length: Int, limit: Int) -> List<Int> {
  pieces = pieces_of("doc({List.filled(length, "tr'a'").join(" ")})", limit, label: fraction)
  pieces.map(piece => piece.tree.children.size - 1)
}

test "each piece has just the room that its own label leaves" {
  expect row_lengths(36, 10) == List.filled(9, 4)
  expect row_lengths(37, 10) == List.filled(9, 3) + List.filled(5, 2)
}

test "a heading stays with what follows just if both fit with their own piece's label" {
  section = "h1'T' pre'aaa'"
  shown = report("doc({List.filled(10, section).join(" ")})", 11, label: fraction)
  expect shown[8..] == [
    "11 +doc({section} *n' (9/11)')",
    "9 +doc(h1'T' *n' (10/11)')",
    "12 +doc(*h1'T' !pre'aaa' *n' (11/11)')",
  ]
}

fn tally(number: Int, _count: Int) -> Node<Text> { Node.leaf("n", "|".repeat(number)) }

test "a node with no content stays with what follows, if the white space before it joins a piece" {
  expect report("doc(p'aaaa' div(t'\n' lead' ' pre'bbbbb'))", 8, label: tally)
    == ["6 doc(p'aaaa' div(t'\n') *n'|')", "8 +doc(+div(lead' ' pre'bbbbb') *n'||')"]
}

fn with_ending(number: Int, count: Int) -> Node<Text> {
  Node.leaf("n", if number == count { " (end)" } else { "+" })
}

test "if the end fits only in a piece that isn't the last, a cut is added before it" {
  expect report("doc(p'Aaaa bbb.' p'Cc. Dd. E.')", 11, label: with_ending)
    == ["10 doc(p'Aaaa bbb.' *n'+')", "9 +doc(p'Cc. Dd. ' *n'+')", "8 +doc(+p'E.' *n' (end)')"]
}

test "a text that has no room for a label isn't one oversized piece, which would have none" {
  expect report("p'aa bb'", 4, label: fraction)
    == ["9 !p'aa '(*n' (1/2)')", "8 +!p'bb'(*n' (2/2)')"]
}

test "a text whose characters fit only while the count has one digit still gets a true count" {
  pieces = pieces_of("p'{"a".repeat(12)}'", 7, label: fraction)
  expect pieces.map(piece => piece.tree.children[0].text)
    == List.filled_by(10, index => " ({index + 1}/10)")
}

fn more_or_end(number: Int, count: Int) -> Node<Text> {
  Node.leaf("n", if number == count { " (the end)" } else { " (more)" })
}

// Returns the pieces that `ending` makes after two short paragraphs, which have to be left whole.
fn last_pieces(ending: Str, limit: Int) -> List<Text> {
  source = "doc(p'Boil the water.' p'Warm the teapot.' {ending})"
  shown = report(source, limit, label: more_or_end)
  expect shown[..2]
    == ["22 doc(p'Boil the water.' *n' (more)')", "23 +doc(p'Warm the teapot.' *n' (more)')"]
  shown[2..]
}

test "no cut is added that gains nothing, whatever harm the one that's needed does" {
  whole = "pre'Add the tea leaves.'"
  expect last_pieces("{whole} t'\n'", 29)
    == ["26 +doc({whole} *n' (more)')", "11 blank +doc(t'\n' *n' (the end)')"]
  expect last_pieces("h1'Tea' {whole}", 30)
    == ["10 +doc(h1'Tea' *n' (more)')", "32 +doc(*h1'Tea' !{whole} *n' (the end)')"]
  expect last_pieces("p'https://tea.example/brew'", 32)
    == ["30 +doc(p'https://tea.example/bre' *n' (more)')", "11 +doc(+p'w' *n' (the end)')"]
}

test "a long document isn't shredded for the sake of its last newline" {
  paragraph = "p'The keeper walks the row of hives at dawn, and listens at each.' "
  source = "doc({paragraph.repeat(480)}pre'{"a".repeat(150)}' t'\n')"
  expect pieces_of(source, 160, label: more_or_end).map(piece => piece.size)
    == List.filled(240, 133) + [157, 11]
}

const last_six = "p'Add the leaves. Serve it hot.' t'\n' p'Warm the teapot. Stir. Stir.' "
  + "p'Boil the water.' pre'xxxxxxxxxxxx' t'\n'"

fn new_text(node: Node<Text>) -> Text {
  if node.mark == :repeated { return "" }
  node.text[node.overlap_size..] + node.children.map(new_text).join("")
}

fn new_words(node: Node<Text>) -> List<Text> {
  if node.mark == :repeated { return [] }
  node.text[node.overlap_size..].words().map(word => "{word}") + node.children.flat_map(new_words)
}

test "with an overlap, labels that gain a digit get no word cut" {
  pieces = pieces_of("doc({last_six})", 20, overlap: 10, label: fraction)
  expect pieces.flat_map(piece => new_words(piece.tree)) == new_words(parse("doc({last_six})"))
  expect pieces[8..].map(piece => piece.size) == [19, 9]
}

test "with an overlap, labels that gain a digit don't make a thousand pieces into ten thousand" {
  pieces =
    pieces_of("doc({"p'Boil-the-pot.' ".repeat(990)}{last_six})", 24, overlap: 10, label: fraction)
  expect pieces.size == 1_000 and not pieces.any(piece => piece.is_oversized)
}

fn countdown(number: Int, count: Int) -> Node<Text> {
  Node.leaf("n", if number == count { " (end)" } else { " ({count - number} more)" })
}

test "no paragraph is cut if a shorter last label leaves room for an overlap" {
  source = "doc(p'Boil the water.' p'Warm the pot.' pre'Add the tea leaves.' t'\n')"
  expect pieces_of(source, 29, overlap: 8, label: countdown).map(piece => new_text(piece.tree))
    == ["Boil the water.", "Warm the pot.", "Add the tea leaves.", "\n"]
}

fn in_words(number: Int, count: Int) -> Node<Text> {
  Node.leaf("n", " ({number} of {["two", "three", "four", "five"][count - 2]})")
}

test "an added cut is at a higher boundary sooner than a later one" {
  source = "doc(p'Boil it.' p'Stir it.' p'Warm the spoon.' p'Add the leaves.')"
  expect report(source, 28, label: in_words) == [
    "20 doc(p'Boil it.' *n' (1 of four)')",
    "20 +doc(p'Stir it.' *n' (2 of four)')",
    "27 +doc(p'Warm the spoon.' *n' (3 of four)')",
    "27 +doc(p'Add the leaves.' *n' (4 of four)')",
  ]
}

test "a harmless cut serves if it shortens the overlap that crowds the next piece" {
  source = "doc(p'Boil the water and warm it.' p'Go on. Stir it.' pre'Add the tea leaves.' t'\n')"
  expect pieces_of(source, 44, overlap: 15, label: more_or_end).map(piece => new_text(piece.tree))
    == ["Boil the water and warm it.", "Go on. ", "Stir it.", "Add the tea leaves.\n"]
}

test "headings, a table's header, overlap and labels all work together" {
  text = "p'Boil the water. Warm the pot. Add the leaves.'"
  rows = "thead'Kind' tr'Plum' tr'Quince' tr'Black cherry'"
  source = "doc(h1'Tea' {text} t'\n' h1'Jam' table({rows} tr'Apricot'))"
  expect report(source, 38, overlap: 14, label: fraction) == [
    "25 doc(h1'Tea' p'Boil the water. ' *n' (1/5)')",
    "34 +doc(*h1'Tea' +p'[the water. ]Warm the pot. ' *n' (2/5)')",
    "38 +doc(*h1'Tea' +p'[Warm the pot. ]Add the leaves.' *n' (3/5)')",
    "36 +doc(t'\n' h1'Jam' table({rows}) *n' (4/5)')",
    "32 +doc(*h1'Jam' +table(*thead'Kind' ~tr'[Black cherry]' tr'Apricot') *n' (5/5)')",
  ]
}
