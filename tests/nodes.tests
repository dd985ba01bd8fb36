import docchunks { Node }
import ./support/notation { cut, parse, rule_for, show, text_size }

test "a document that fits is one piece, even if it's empty" {
  expect cut("doc(p'ab' hr p'cd')", 4) == ["doc(p'ab' hr p'cd')"]
  expect cut("doc", 0) == ["doc"]
}

test "a node that would fit in the next piece isn't cut to fill this one" {
  expect cut("doc(p'aa' div(p'bb' p'cc'))", 5) == ["doc(p'aa')", "+doc(div(p'bb' p'cc'))"]
}

test "ancestors are reopened" {
  expect cut("doc(quote(ul(li'aa' li'bb' li'cc')) p'd')", 4)
    == ["doc(quote(ul(li'aa' li'bb')))", "+doc(+quote(+ul(li'cc')) p'd')"]
}

test "list numbers continue, in nested lists too" {
  expect cut("ol(li'aa' li(ol(li'bb' li'cc')) li'dd')", 2) == [
    "ol(li#1'aa')",
    "+ol(li#2(ol(li#1'bb')))",
    "+ol(+li#2(+ol(li#2'cc')))",
    "+ol(li#3'dd')",
  ]
}

test "a whole node that can't fit is flagged, in a piece of its own" {
  source = "doc(p'a' div(pre(b'long' b'code')) p'b')"
  expect cut(source, 4) == ["doc(p'a')", "+doc(div(!pre(b'long' b'code')))", "+doc(p'b')"]

  pieces = docchunks.split(parse(source), 4, text_size, rule_for)
  expect pieces.map(piece => (piece.number, piece.count, piece.size, piece.is_oversized))
    == [(1, 3, 1, false), (2, 3, 8, true), (3, 3, 1, false)]
}

test "a node is flagged if it wouldn't fit unflagged, though the flag may then make it fit" {
  pieces = docchunks.split(parse("pre'eleven long'"), 10, node => {
    node.text.size - if node.is_oversized { 3 } else { 0 }
  }, rule_for)

  expect pieces.map(piece => (show(piece.tree), piece.size, piece.is_oversized))
    == [("!pre'eleven long'", 8, true)]
}

test "under a limit that nothing meets, every node is oversized" {
  expect cut("doc(hr pre'a')", -1) == ["doc(!hr)", "+doc(!pre'a')"]
}

test "the measure sees reopened ancestors and their marks" {
  pieces = docchunks.split(parse("d(a b c e)"), 6, node => show(node).size, rule_for)
  expect pieces.map(piece => show(piece.tree)) == ["d(a b)", "+d(c)", "+d(e)"]
}

data NoTokenizer {}

fn broken_measure(_node: Node<Text>) -> Int { fail NoTokenizer {} }

test "a measure's failure reaches the caller" {
  expect docchunks.split(parse("doc"), 9, broken_measure, rule_for) fails NoTokenizer {}
}
