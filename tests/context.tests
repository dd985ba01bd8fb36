import ./notation { cut }

test "a table's caption and header are repeated and counted, until the table ends" {
  expect cut("doc(table(caption'C' thead(th'H') tr'aa' tr'bb') p'cccc')", 4) == [
    "doc(table(caption'C' thead(th'H') tr'aa'))",
    "+doc(+table(*caption'C' *thead(*th'H') tr'bb'))",
    "+doc(p'cccc')",
  ]
}

test "a heading is repeated until one of its level or a smaller one" {
  expect cut("doc(h1'A' h3'B' tr'aa' tr'bb' h2'C' tr'cc' h2'D' tr'dd' h1'E' tr'ee' tr'ff')", 4) == [
    "doc(h1'A' h3'B' tr'aa')",
    "+doc(*h1'A' *h3'B' tr'bb')",
    "+doc(*h1'A' h2'C' tr'cc')",
    "+doc(*h1'A' h2'D' tr'dd')",
    "+doc(h1'E' tr'ee')",
    "+doc(*h1'E' tr'ff')",
  ]
}

test "each ancestor brings its own context" {
  expect cut("doc(h1'A' div(h1'B' p'aa bb'))", 5)
    == ["doc(h1'A' div(h1'B' p'aa '))", "+doc(*h1'A' +div(*h1'B' +p'bb'))"]
}

test "among siblings, the start of the largest section is the highest boundary" {
  expect cut("doc(p'aa' h1'A' p'b' h2'B' p'c' p'd')", 6)
    == ["doc(p'aa')", "+doc(h1'A' p'b' h2'B' p'c' p'd')"]
}

test "a heading that doesn't repeat still ends the section before it, with its headers" {
  expect cut("doc(h2'A' thead'H' tr'a' once'B' tr'bb' tr'cc')", 3)
    == ["doc(h2'A' thead'H' tr'a')", "+doc(once'B' tr'bb')", "+doc(tr'cc')"]
}

test "a row that fits only without its header is oversized" {
  expect cut("table(thead'HH' tr'a' tr'bbb')", 4)
    == ["table(thead'HH' tr'a')", "+table(*thead'HH' !tr'bbb')"]
}

test "a heading that leaves no room isn't sent once for each character" {
  expect cut("doc(h1'Too long' p'aa bb')", 4)
    == ["doc(!h1'Too long')", "+doc(*h1'Too long' !p'aa bb')"]
}

test "a text is cut as soon as its context leaves room for one character" {
  expect cut("doc(h1'Long' p'a b')", 5)
    == ["doc(h1'Long' p'a')", "+doc(*h1'Long' +p' ')", "+doc(*h1'Long' +p'b')"]
}
