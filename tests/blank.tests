import docchunks
import ./notation { parse, rule_for, text_size }

fn blanks(source: Str, limit: Int) -> List<Bool> {
  docchunks.split(parse(source), limit, text_size, rule_for).map(piece => piece.is_blank)
}

test "a piece is blank if all that's new in it is white space, whatever it repeats" {
  expect blanks("doc(h1'A' p'bb  cc')", 3) == [false, true, false]
  expect blanks("doc(pre'   ' p'a')", 2) == [true, false]
}

test "an empty node or a no-break space isn't blank" {
  expect blanks("doc({each("img", "p'\u{a0}'")})", 9) == [false]
}
