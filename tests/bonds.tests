import docchunks { Node }
import ./support/notation { cut, parse, rule_for, show }

test "a node moves to the next piece with what follows it" {
  expect cut("doc(p'aa' lead'L' p'bb')", 3) == ["doc(p'aa')", "+doc(lead'L' p'bb')"]
}

test "a heading stays with the start of a long text, list or table" {
  expect cut("doc(once'A' p'bb cc')", 5) == ["doc(once'A' p'bb ')", "+doc(+p'cc')"]
  expect cut("doc(h1'A' ul(li'b' li'c'))", 2) == ["doc(h1'A' ul(li'b'))", "+doc(*h1'A' +ul(li'c'))"]
  expect cut("doc(h1'A' table(thead'H' tr'b' tr'c'))", 3)
    == ["doc(h1'A' table(thead'H' tr'b'))", "+doc(*h1'A' +table(*thead'H' tr'c'))"]
}

test "a heading at the end of a wrapper stays with what follows the wrapper" {
  expect cut("doc(div(p'aa' h1'A') p'bb')", 3) == ["doc(div(p'aa'))", "+doc(+div(h1'A') p'bb')"]
}

test "white space doesn't count as what follows" {
  expect cut("doc(h1'A' t'\n' p' b ccc')", 5) == ["doc(h1'A' t'\n' p' b ')", "+doc(*h1'A' +p'ccc')"]
  expect cut("doc(p'a' lead'L' pre' ' p'b')", 3) == ["doc(p'a')", "+doc(lead'L' pre' ' p'b')"]
}

test "a whole node is content if it has children, even if its own text is white space" {
  expect cut("doc(p'a' lead'L' pre' '(b'c') p'dd')", 3)
    == ["doc(p'a')", "+doc(lead'L' pre' '(b'c'))", "+doc(p'dd')"]
}

test "a node is left behind when both wouldn't fit, and isn't cut to try" {
  expect cut("doc(lead'a b' pre'cc')", 4) == ["doc(lead'a b')", "+doc(pre'cc')"]
  expect cut("doc(h1'A' h2'B' pre'long')", 4)
    == ["doc(h1'A' h2'B')", "+doc(*h1'A' *h2'B' !pre'long')"]
}

test "in a run that's too long, the last nodes stay with the content" {
  expect cut("doc(lead'a' lead'b' lead'c' lead'd' p'e')", 3)
    == ["doc(lead'a' lead'b')", "+doc(lead'c' lead'd' p'e')"]
}

test "a word is cut for a heading only if it would be cut anyway" {
  expect cut("doc(once'AA' p'word')", 4) == ["doc(once'AA')", "+doc(p'word')"]
  expect cut("doc(once'AA' p'longer')", 4) == ["doc(once'AA' p'lo')", "+doc(+p'nger')"]
}

test "a heading stays with a word whose spaces don't fit, and those start the next piece" {
  expect cut("doc(once'Tea' p'Boil the water.')", 7)
    == ["doc(once'Tea' p'Boil')", "+doc(+p' the ')", "+doc(+p'water.')"]
  expect cut("doc(once'Brew' p'Boil    more')", 8)
    == ["doc(once'Brew' p'Boil')", "+doc(+p'    more')"]
  expect cut("doc(once'Brew' p'Boil   ')", 9) == ["doc(once'Brew' p'Boil ')", "+doc(+p'  ')"]
}

test "a run of headings stays with a word, though only the last has room for its spaces" {
  expect cut("doc(once'A' once'B' p'cc d')", 4) == ["doc(once'A' once'B' p'cc')", "+doc(+p' d')"]
}

test "a key sooner moves to the next piece than part from the spaces after its value" {
  expect cut("p(span'aa' key'b:' span'c d')", 5) == ["p(span'aa')", "+p(key'b:' span'c d')"]
}

test "a heading stays with an indented word that would fit uncut only without its indentation" {
  expect cut("doc(h1'A' p'  words')", 6) == ["doc(h1'A' p'  wor')", "+doc(*h1'A' +p'ds')"]
  expect cut("doc(h1'題' p'\u{3000}雨が降る。')", 18)
    == ["doc(h1'題' p'\u{3000}雨が降る')", "+doc(*h1'題' +p'。')"]
}

test "a heading may end the document" {
  expect cut("doc(p'aa' h1'A' t' ')", 2) == ["doc(p'aa')", "+doc(h1'A' t' ')"]
}

fn size_with_suffixes(node: Node<Text>) -> Int {
  suffix = if node.mark == :repeated { "(cont.)" } else { "" }
  suffix.size + node.text.size + node.children.sum(child => size_with_suffixes(child))
}

test "a run of headings stays with a row that fits under them, but not under their repeats" {
  document = parse("doc(h1'A' h2'B' table(thead'H' tr'a' tr'b'))")
  pieces = docchunks.split(document, 4, size_with_suffixes, rule_for)
  expect show(pieces[0].tree) == "doc(h1'A' h2'B' table(thead'H' tr'a'))"
}

test "a run of three headings stays with its text, though no two fit under a repeat" {
  document = parse("doc(h1'A' h2'B' h3'C' p'aa bb')")
  pieces = docchunks.split(document, 6, size_with_suffixes, rule_for)
  expect show(pieces[0].tree) == "doc(h1'A' h2'B' h3'C' p'aa ')"
}

test "a heading stays with its text inside a node that's too large to stay with the next" {
  document = parse("doc(h1'A' lead(h2'B' p'aa bb') p'c')")
  pieces = docchunks.split(document, 5, size_with_suffixes, rule_for)
  expect show(pieces[0].tree) == "doc(h1'A' lead(h2'B' p'aa '))"
}
