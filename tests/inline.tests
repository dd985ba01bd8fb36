import ./notation { cut }

test "a paragraph is cut at a sentence, and not at the edge of an emphasized word" {
  expect cut("p(span'A ' em'b' span' c. D ' em'e' span' f g.')", 11)
    == ["p(span'A ' em'b' span' c. ')", "+p(+span'D ' em'e' span' f g.')"]
}

test "a word may run across nodes" {
  expect cut("p'a un'(em'do' span', b')", 6) == ["p'a '", "+p'un'(em'do' span', ')", "+p(+span'b')"]
}

test "a whole inline node keeps the punctuation after it" {
  expect cut("p(span'a ' link'b c' span'.')", 5) == ["p(span'a ')", "+p(link'b c' span'.')"]
}

test "an inline root that fits isn't cut" { expect cut("span'A. B c'", 6) == ["span'A. B c'"] }

test "oversized inline nodes each get a piece, even if a character runs across them" {
  expect cut("p(em'雨' em'\u{301}' link'abc')", 1)
    == ["p(!em'雨')", "+p(!em'\u{301}')", "+p(!link'abc')"]
}
