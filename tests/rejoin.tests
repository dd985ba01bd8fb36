import docchunks { AlreadyMarked, Piece, rejoin }
import ./support/notation { parse, rule_for, show, text_size }

const source = "doc(ol(li'aa' li(p'bb' pre'long')) p'cc')"

fn four_pieces() -> List<Piece<Text>> { docchunks.split(parse(source), 2, text_size, rule_for) }

test "the pieces rejoin to the document, with no marks or flags" {
  expect four_pieces().size == 4
  expect rejoin(four_pieces()) == parse(source)
}

test "a lost piece is noticed, even the last" {
  var pieces = four_pieces()
  lost = pieces.remove(each(0..4))
  expect rejoin(pieces) fails :missing(number) and number == lost.number
  expect rejoin(pieces[..0]) fails :missing(1)
}

test "pieces that are out of order are refused" {
  var pieces = four_pieces()
  pieces.swap(1, 2)
  expect rejoin(pieces) fails :missing(2)
}

test "pieces past the end, or with another count, are refused" {
  var pieces = four_pieces()
  expect rejoin(pieces + pieces) fails :mismatched(5)
  pieces[2].count = 9
  expect rejoin(pieces) fails :mismatched(3)
}

test "only the first piece may open the root" {
  var pieces = four_pieces()
  pieces[1].tree.mark = :original
  expect rejoin(pieces) fails :mismatched(2)
  pieces[0].tree.mark = each(:reopened, :repeated)
  expect rejoin(pieces) fails :mismatched(1)
}

test "a piece can be split again only without its marks" {
  tree = four_pieces()[2].tree
  expect docchunks.split(tree, 9, text_size, rule_for) fails AlreadyMarked {}

  again = docchunks.split(tree.without_marks(), 9, text_size, rule_for)
  expect again.map(piece => show(piece.tree)) == ["doc(ol(li#2(pre'long')))"]
}

test "a mark or a flag deep in a document is refused too" {
  var document = parse("doc(pre(b))")
  edit inner = document.children[0].children[0]
  if each(true, false) { inner.mark = :repeated } else { inner.is_oversized = true }
  expect docchunks.split(document, 9, text_size, rule_for) fails AlreadyMarked {}
}

test "a mark of overlap is refused, and can be cleared" {
  plain = parse("doc(pre(b'aa'))")
  var document = plain
  edit inner = document.children[0].children[0]
  if each(true, false) { inner.is_overlap = true } else { inner.overlap_size = 1 }
  expect docchunks.split(document, 9, text_size, rule_for) fails AlreadyMarked {}
  expect document.without_marks() == plain
}

test "rejoining drops text that's overlap, and refuses an overlap that isn't a part of the text" {
  document = parse("p'é b'")
  var pieces = docchunks.split(document, 3, text_size, rule_for)
  pieces[1].tree.text = "é b"
  pieces[1].tree.overlap_size = 3
  expect show(pieces[1].tree) == "+p'[é ]b'" and rejoin(pieces) == document

  pieces[1].tree.overlap_size = each(1, 5)
  expect rejoin(pieces) fails :mismatched(2)
}
