import ./support/notation { pieces_of, report }

const paragraph = "p'Boil the water. Warm the pot.'"

fn each_newline() -> Text { "{each("t", "span")}'\n'" }

fn blanks(source: Str, limit: Int) -> List<Bool> {
  pieces_of(source, limit).map(piece => piece.is_blank)
}

test "a piece is blank if all that's new in it is white space, whatever it repeats" {
  expect blanks("doc(h1'A' p'bb  cc')", 3) == [false, true, false]
  expect blanks("doc(pre'   ' p'a')", 2) == [true, false]
}

test "an empty node or a no-break space isn't blank" {
  expect blanks("doc({each("img", "p'\u{a0}'")})", 9) == [false]
}

test "a newline before the first heading goes on with it" {
  newline = each_newline()
  expect report("doc({newline} h1'Tea' {newline} {paragraph} {newline})", 21) == [
    "21 doc({newline} h1'Tea' {newline} p'Boil the water. ')",
    "17 +doc(*h1'Tea' +p'Warm the pot.' {newline})",
  ]
}

test "a newline between paragraphs goes on to the end of a sentence" {
  newline = each_newline()
  expect report("doc(p'Add the tea leaves.' {newline} {paragraph})", 19) == [
    "19 doc(p'Add the tea leaves.')",
    "17 +doc({newline} p'Boil the water. ')",
    "13 +doc(+p'Warm the pot.')",
  ]
}

test "a newline that can't go on joins the piece before, unless that's oversized" {
  newline = each_newline()
  whole = "pre'{"a".repeat(20)}'"
  expect report("doc(p'Stir.' div({newline} {whole} {newline}))", 10) == [
    "6 doc(p'Stir.' div({newline}))",
    "20 +doc(+div(!{whole}))",
    "1 blank +doc(+div({newline}))",
  ]
}

test "a newline stays blank if going on would strand a heading" {
  newline = each_newline()
  expect report("doc({newline} h1'Tea' p'Stir.')", 8)
    == ["1 blank doc({newline})", "8 +doc(h1'Tea' p'Stir.')"]
}

test "a newline goes on into a word only if that would be cut anyway" {
  newline = each_newline()
  expect report("doc({newline} p'Stir.')", 5) == ["1 blank doc({newline})", "5 +doc(p'Stir.')"]
  expect report("doc({newline} p'Stir.')", 4) == ["4 doc({newline} p'Sti')", "2 +doc(+p'r.')"]
}

test "blank lines at the start of a text don't get a word cut that would fit" {
  expect report("p'\n\nUnbelievable things'", 13)
    == ["2 blank p'\n\n'", "13 +p'Unbelievable '", "6 +p'things'"]
  expect report("doc(h1'Tea' p'\n\nUnbelievable')", 15)
    == ["5 doc(h1'Tea' p'\n\n')", "15 +doc(*h1'Tea' +p'Unbelievable')"]

  newlines = "\n".repeat(157)
  expect report("p'{newlines}Boil the water.'", 160)
    == ["157 blank p'{newlines}'", "15 +p'Boil the water.'"]
}

test "whatever blank lines come before it, a word isn't cut if its line would fit in a piece" {
  lines = each("\n", "\r\n", " \n", "\n\t\n") + each("", "\n", "\n".repeat(9))
  line = each("", "  ") + "Unbelievable"
  text = each("p'{lines}{line}'", "p'{lines}'(em'{line}')", "p(link'{lines}' span'{line}')")
  (before, context_size) =
    each(("", 0), ("p'Go.' ", 0), ("t'\n' ", 0), ("once'A' ", 0), ("h1'A' ", 1))
  for room in line.size..line.size + lines.size + 3 {
    expect report("doc({before}{text})", room + context_size).any(piece => piece.contains(line))
  }
}

test "a word that fits only without the spaces after it isn't cut to avoid a blank piece" {
  expect report("doc(t'\n' p'Stir. Go')", 5)
    == ["1 blank doc(t'\n')", "5 +doc(p'Stir.')", "3 +doc(+p' Go')"]
}

test "a word is parted from its spaces to avoid a blank piece only if it would be anyway" {
  expect report("doc(t'\n' p'Stir. Go')", 6)
    == ["1 blank doc(t'\n')", "6 +doc(p'Stir. ')", "2 +doc(+p'Go')"]
  expect report("doc(t'\n' p'Stir.  Go')", 6) == ["6 doc(t'\n' p'Stir.')", "4 +doc(+p'  Go')"]
}

test "a newline goes on with a heading that has to end a piece anyway" {
  expect report("doc(t'\n' h1'A' pre'long')", 4)
    == ["2 doc(t'\n' h1'A')", "5 +doc(*h1'A' !pre'long')"]
}

test "a blank piece doesn't go on into a word that the heading before it wouldn't cut" {
  expect report("doc(h1'A' div(t'\n' p(span'aa' key'b' span'c')))", 3) == [
    "2 doc(h1'A' div(t'\n'))",
    "3 +doc(*h1'A' +div(p(span'aa')))",
    "3 +doc(*h1'A' +div(+p(key'b' span'c')))",
  ]
}

test "a heading stays with its text, past a node that isn't content" {
  name = each("anchor", "pin")
  (filler, size) = each(("{name}", 19), ("{name}'\u{a0}'", 21))
  expect report("doc(h1'Tea' {filler} {paragraph})", 21)
    == ["{size} doc(h1'Tea' {filler} p'Boil the water. ')", "16 +doc(*h1'Tea' +p'Warm the pot.')"]
}

test "a picture with no such rule is what follows a heading" {
  expect report("doc(h1'Tea' img {paragraph})", 21) == [
    "3 doc(h1'Tea' img)",
    "19 +doc(*h1'Tea' p'Boil the water. ')",
    "16 +doc(*h1'Tea' +p'Warm the pot.')",
  ]
}

test "a node that isn't content is never cut, and a piece with nothing else is blank" {
  expect report("doc(anchor'a b'(p'c d') p'e')", 4)
    == ["6 blank doc(!anchor'a b'(p'c d'))", "1 +doc(p'e')"]
  expect report("anchor'a b'", 9) == ["3 blank anchor'a b'"]
}

test "the edges of an inline node that isn't content rank as its text does" {
  expect report("p(span'a b' pin span'cd')", 4) == ["2 p(span'a ')", "3 +p(+span'b' pin span'cd')"]
  expect report("p(span'a b' pin'. ' span'C d e')", 8)
    == ["5 p(span'a b' pin'. ')", "5 +p(span'C d e')"]
}

test "a whole node whose children are all white space is content, unless its rule says it isn't" {
  expect blanks("doc(tr(td' ' td'\n'))", 9) == [false]
  expect blanks("doc(anchor(td' ' td'\n'))", 9) == [true]
}
