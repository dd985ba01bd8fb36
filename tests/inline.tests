import ./support/notation { cut, report }

test "a paragraph is cut at a sentence, and not at the edge of an emphasized word" {
  expect cut("p(span'A ' em'b' span' c. D ' em'e' span' f g.')", 11)
    == ["p(span'A ' em'b' span' c. ')", "+p(+span'D ' em'e' span' f g.')"]
}

test "a word may run across nodes" {
  expect cut("p'a un'(em'do' span', b')", 6) == ["p'a '", "+p'un'(em'do' span', ')", "+p(+span'b')"]
}

test "a whole inline node keeps the punctuation after it" {
  expect cut("p(span'a ' link'b c' span'.')", 5) == ["p(span'a ')", "+p(link'b c' span'.')"]
}

test "an inline root that fits isn't cut" { expect cut("span'A. B c'", 6) == ["span'A. B c'"] }

test "oversized inline nodes each get a piece, even if a character runs across them" {
  expect cut("p(em'雨' em'\u{301}' link'abc')", 1)
    == ["p(!em'雨')", "+p(!em'\u{301}')", "+p(!link'abc')"]
}

test "the edges of a whole inline node rank as its text does" {
  expect cut("p(link'aa ' span'bbbb')", 5) == ["p(link'aa ')", "+p(span'bbbb')"]
  expect cut("p(link'A b.' span' C d e')", 9) == ["p(link'A b.' span' ')", "+p(+span'C d e')"]
  expect cut("p(span'a b' link'\n' span'c d e')", 8) == ["p(span'a b' link'\n')", "+p(span'c d e')"]
  expect cut("p(span'e.g. ' link'b' span' c d')", 7)
    == ["p(span'e.g. ' link'b' span' ')", "+p(+span'c d')"]
}

test "each key in a text with no spaces stays with its own value" {
  expect cut("p(key'a:' span'12,' key'b:' span'34,' key'c:' span'56')", 8)
    == ["p(key'a:' span'12,')", "+p(key'b:' span'34,')", "+p(key'c:' span'56')"]
}

test "an anchor or a footnote mark after a stop hides the end of the sentence" {
  first = "span'Boil the water.'"
  second = "span' Warm the pot and stir.'"
  expect report("p({first} {second})", 30)
    == ["16 p({first} span' ')", "22 +p(+span'Warm the pot and stir.')"]
  expect report("p({first} pin {second})", 30)
    == ["29 p({first} pin span' Warm the pot ')", "9 +p(+span'and stir.')"]
  expect report("p({first} link'[1]' {second})", 30)
    == ["28 p({first} link'[1]' span' Warm the ')", "13 +p(+span'pot and stir.')"]
}
