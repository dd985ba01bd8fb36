import ./support/notation { cut, describe, pieces_of, report }

test "a table's caption and header are repeated and counted, until the table ends" {
  expect cut("doc(table(caption'C' thead(th'H') tr'aa' tr'bb') p'cccc')", 4) == [
    "doc(table(caption'C' thead(th'H') tr'aa'))",
    "+doc(+table(*caption'C' *thead(*th'H') tr'bb'))",
    "+doc(p'cccc')",
  ]
}

test "a heading is repeated until one of its level or a smaller one" {
  expect cut("doc(h1'A' h3'B' tr'aa' tr'bb' h2'C' tr'cc' h2'D' tr'dd' h1'E' tr'ee' tr'ff')", 4) == [
    "doc(h1'A' h3'B' tr'aa')",
    "+doc(*h1'A' *h3'B' tr'bb')",
    "+doc(*h1'A' h2'C' tr'cc')",
    "+doc(*h1'A' h2'D' tr'dd')",
    "+doc(h1'E' tr'ee')",
    "+doc(*h1'E' tr'ff')",
  ]
}

test "each ancestor brings its own context" {
  expect cut("doc(h1'A' div(h1'B' p'aa bb'))", 5)
    == ["doc(h1'A' div(h1'B' p'aa '))", "+doc(*h1'A' +div(*h1'B' +p'bb'))"]
}

test "among siblings, the start of the largest section is the highest boundary" {
  expect cut("doc(p'aa' h1'A' p'b' h2'B' p'c' p'd')", 6)
    == ["doc(p'aa')", "+doc(h1'A' p'b' h2'B' p'c' p'd')"]
}

test "a heading that doesn't repeat still ends the section before it, with its headers" {
  expect cut("doc(h2'A' thead'H' tr'a' once'B' tr'bb' tr'cc')", 3)
    == ["doc(h2'A' thead'H' tr'a')", "+doc(once'B' tr'bb')", "+doc(tr'cc')"]
}

test "a row that fits only without its header is oversized" {
  expect cut("table(thead'HH' tr'a' tr'bbb')", 4)
    == ["table(thead'HH' tr'a')", "+table(*thead'HH' !tr'bbb')"]
}

test "a heading that leaves no room isn't sent once for each character" {
  expect cut("doc(h1'Too long' p'aa bb')", 4)
    == ["doc(!h1'Too long')", "+doc(*h1'Too long' !p'aa bb')"]
}

test "a text is cut as soon as its context leaves room for one character" {
  expect cut("doc(h1'Long' p'a b')", 5)
    == ["doc(h1'Long' p'a')", "+doc(*h1'Long' +p' ')", "+doc(*h1'Long' +p'b')"]
}

test "a heading isn't repeated if only white space is left of its section" {
  tea = "h1'Tea' p'Boil the water and warm it.'"
  expect cut("doc({tea} t'\n' h1'Coffee' t'\n' p'Grind it.')", 30)
    == ["doc({tea})", "+doc(t'\n' h1'Coffee' t'\n' p'Grind it.')"]
}

test "the heading of an outer section that has more to read is still repeated" {
  hot = "h1'Tea' h2'Hot' p'Boil the water.'"
  expect cut("doc({hot} t'\n' h2'Iced' p'Chill it.')", 21)
    == ["doc({hot})", "+doc(*h1'Tea' t'\n' h2'Iced' p'Chill it.')"]
}

test "a table with only white space left is reopened without its header" {
  expect cut("doc(table(thead'Kind' tr'Green tea' t'\n') p'Stir.')", 13)
    == ["doc(table(thead'Kind' tr'Green tea'))", "+doc(+table(t'\n') p'Stir.')"]
}

test "a blank piece has a heading just if there's more to read under it" {
  expect cut("doc(h1'A' p'bb cc ' anchor'x')", 3)
    == ["doc(h1'A' p'bb')", "+doc(*h1'A' +p' ')", "+doc(*h1'A' +p'cc')", "+doc(+p' ' anchor'x')"]
}

test "a numbered header keeps its number where it's repeated, and its list starts at that" {
  pieces = pieces_of("ol(thead'Kit' tr'Boil' tr'Warm' tr'Stir')", 7)
  expect describe(pieces) == [
    "7 ol(thead#1'Kit' tr#2'Boil')",
    "7 +ol(*thead#1'Kit' tr#3'Warm')",
    "7 +ol(*thead#1'Kit' tr#4'Stir')",
  ]
  expect pieces.map(piece => piece.tree.first_number()) == [1, 1, 1]
}

test "sibling headers pile up, since none ends the one before" {
  expect report("doc(thead'A' p'Boil.' thead'B' p'Stir.' p'Pour.')", 7) == [
    "6 doc(thead'A' p'Boil.')",
    "7 +doc(*thead'A' thead'B' p'Stir.')",
    "7 +doc(*thead'A' *thead'B' p'Pour.')",
  ]
}
