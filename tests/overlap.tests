import docchunks { Node }
import ./support/notation { parse, report, rule_for, show, text_size }

const tea =
  "doc(h1'Tea' p'Boil the water. Warm the pot. Add the leaves. Wait a while. Pour it out.')"

test "a piece starts with the last sentences of the one before, under its heading" {
  expect report(tea, 36, each(16, 1_000, Int.max_value())) == [
    "33 doc(h1'Tea' p'Boil the water. Warm the pot. ')",
    "33 +doc(*h1'Tea' +p'[Warm the pot. ]Add the leaves. ')",
    "33 +doc(*h1'Tea' +p'[Add the leaves. ]Wait a while. ')",
    "29 +doc(*h1'Tea' +p'[Wait a while. ]Pour it out.')",
  ]
}

test "an overlap starts at a word if no sentence is within the amount" {
  expect report(tea, 36, 10) == [
    "33 doc(h1'Tea' p'Boil the water. Warm the pot. ')",
    "28 +doc(*h1'Tea' +p'[the pot. ]Add the leaves. ')",
    "25 +doc(*h1'Tea' +p'[leaves. ]Wait a while. ')",
    "24 +doc(*h1'Tea' +p'[a while. ]Pour it out.')",
  ]
}

test "a French closing quote isn't a sentence for an overlap to start at" {
  expect report("p'Il a dit : « Fais bouillir eau. » Puis il est sorti dans le jardin.'", 50, 20)
    == [
      "36 p'Il a dit : « Fais bouillir eau. » '",
      "50 +p'[bouillir eau. » ]Puis il est sorti dans le jardin.'",
    ]
}

test "there's no overlap if no word is within the amount" {
  expect report(tea, 36, each(3, 0, -1, Int.min_value())) == [
    "33 doc(h1'Tea' p'Boil the water. Warm the pot. ')",
    "33 +doc(*h1'Tea' +p'Add the leaves. Wait a while. ')",
    "15 +doc(*h1'Tea' +p'Pour it out.')",
  ]
}

test "a piece that starts a section has no overlap, and one in it leaves room for a paragraph" {
  source = "doc(h1'Tea' p'Boil the water.' h1'Jam' p'Stir it.' p'Fill all the jars.' p'Seal them.')"
  expect report(source, 30, 20) == [
    "18 doc(h1'Tea' p'Boil the water.')",
    "29 +doc(h1'Jam' p'Stir it.' p'Fill all the jars.')",
    "26 +doc(*h1'Jam' ~p'[all the jars.]' p'Seal them.')",
  ]
}

test "an overlap shrinks or goes, so that the piece reaches the end of a sentence" {
  source = "doc(p'Add the tea leaves.' p'Boil the water. Warm the pot.')"
  expect report(source, 28, 20) == [
    "19 doc(p'Add the tea leaves.')",
    "27 +doc(~p'[tea leaves.]' p'Boil the water. ')",
    "24 +doc(+p'[the water. ]Warm the pot.')",
  ]
  expect report(source, 20, 20) == [
    "19 doc(p'Add the tea leaves.')",
    "16 +doc(p'Boil the water. ')",
    "20 +doc(+p'[water. ]Warm the pot.')",
  ]
}

test "a header counts toward the amount only if the piece wouldn't otherwise have it" {
  rows = "thead'Name' tr'Assam' tr'Kenya' tr'Nepal'"
  first = "19 doc(table({rows}))"
  expect report("doc(table({rows}) p'Stir.')", 19, 9)
    == [first, "14 +doc(~table(*thead'Name' ~tr'[Nepal]') p'Stir.')"]
  expect report("doc(table({rows}) p'Stir.')", 19, 8) == [first, "5 +doc(p'Stir.')"]
  expect report("doc(table({rows} tr'China'))", 19, 5)
    == [first, "14 +doc(+table(*thead'Name' ~tr'[Nepal]' tr'China'))"]
}

test "a header is repeated for an overlap, though only white space is new in its table" {
  source = "doc(table(thead'Kind' tr'Black' tr'Green' t'\n') p'Go.')"
  expect report(source, 14, 9)[1] == "13 +doc(+table(*thead'Kind' ~tr'[Green]' t'\n') p'Go.')"
  expect report(source, 14, 8)[1] == "4 +doc(+table(t'\n') p'Go.')"
}

test "a list starts at the number of the item in its overlap" {
  source = "doc(ol(li'Boil the water' li'Warm the pot' li'Add the leaves'))"
  expect report(source, 26, 8) == [
    "26 doc(ol(li#1'Boil the water' li#2'Warm the pot'))",
    "21 +doc(+ol(~li#2'[the pot]' li#3'Add the leaves'))",
  ]

  pieces = docchunks.split(parse(source), 26, text_size, rule_for, overlap: 8)
  expect pieces[1].tree.children[0].first_number() == 2
}

test "an oversized piece has no overlap, and gives none" {
  whole = "pre'{"a".repeat(20)}'"
  expect report("doc(p'Stir.' {whole} p'Pour.')", 12, 10)
    == ["5 doc(p'Stir.')", "20 +doc(!{whole})", "5 +doc(p'Pour.')"]
}

test "an overlap leaves room for a word if a sentence is out of reach, and goes if that is too" {
  expect report("doc(p'a b c' p'ddd ee ff gg')", 7, 9) == [
    "5 doc(p'a b c')",
    "7 +doc(~p'[b c]' p'ddd ')",
    "7 +doc(+p'[ddd ]ee ')",
    "5 +doc(+p'ff gg')",
  ]
  expect report("doc(p'a b' p'cccccc')", 5, 9)
    == ["3 doc(p'a b')", "5 +doc(p'ccccc')", "1 +doc(+p'c')"]
}

test "an overlap leaves room for a heading and what it stays with" {
  expect report("doc(p'a b c' lead'L' p'dd')", 6, 9)
    == ["5 doc(p'a b c')", "6 +doc(~p'[b c]' lead'L' p'dd')"]
}

test "an overlap may start between a node and what that stays with" {
  expect report("doc(lead'LL' p'a b' p'cc')", 6, 3)
    == ["5 doc(lead'LL' p'a b')", "5 +doc(~p'[a b]' p'cc')"]
}

test "an overlap may start where a section does, but no earlier" {
  expect report("doc(p'a' div(once'B' p'c') p'dd. Eeeeee')", 8, 9)[1]
    == "6 +doc(~div(~once'[B]' ~p'[c]') p'dd. ')"
}

test "there's no overlap if only white space comes before a new section" {
  expect report("doc(div(p'aaaa') div(t'\n' h1'B' p'c'))", 6, 9)
    == ["4 doc(div(p'aaaa'))", "3 +doc(div(t'\n' h1'B' p'c'))"]
}

test "an overlap starts at a word sooner than have only white space" {
  expect report("doc(p'aa bb' t'\n' p'cc')", 6, 4)
    == ["6 doc(p'aa bb' t'\n')", "5 +doc(~p'[bb]' ~t'[\n]' p'cc')"]
}

test "white space joins the piece before only if there's room for it with the overlap" {
  source = "doc(p'aa b c' p'dd' div(t'\n\n' pre'eeeeee'))"
  expect report(source, 6, 1)[1] == "5 +doc(~p'[c]' p'dd' div(t'\n\n'))"
  expect report(source, 6, 9)[1..3] == ["5 +doc(~p'[b c]' p'dd')", "2 blank +doc(div(t'\n\n'))"]
}

test "a blank piece gives no overlap" {
  expect report("doc(p'aaaa' div(t'\n\n\n\n') p'b')", 4, 9)
    == ["4 doc(p'aaaa')", "4 blank +doc(div(t'\n\n\n\n'))", "1 +doc(p'b')"]
}

test "an overlap may start at the start of an inline root" {
  expect report("span'Go.\nA b. C d.'", 9, 9)[1] == "9 +span'[Go.\n]A b. '"
}

fn squared_size(tree: Node<Text>) -> Int { text_size(tree) * text_size(tree) }

test "an overlap shrinks if it adds more to the whole piece than to its first sentence" {
  document = parse("p'A. B. C. D. E. F. G. H. I. J.'")
  pieces = docchunks.split(document, 15 * 15, squared_size, rule_for, overlap: 100)
  expect show(pieces[1].tree) == "+p'[E. ]F. G. H. I. '"
}

test "an overlap gives way if white space that joins its piece would take it over the amount" {
  document = parse("doc(p'aaaaaaaaaaa bbb' p'ccccc' div(t'\n\n\n' pre'{"d".repeat(15)}'))")
  (amount, overlap) = each((11 * 11 - 8 * 8, "~p'[bbb]' "), (11 * 11 - 8 * 8 - 1, ""))
  pieces = docchunks.split(document, 15 * 15, squared_size, rule_for, amount)
  expect show(pieces[1].tree) == "+doc({overlap}p'ccccc' div(t'\n\n\n'))"
}

test "sizes and amounts may be as large or as small as an Int" {
  pieces = docchunks.split(parse("p'aa bb cc'"), 0, tree => {
    if text_size(tree) > 6 {
      Int.max_value()
    } else if tree.overlap_size > 0 {
      0
    } else {
      Int.min_value()
    }
  }, rule_for, Int.max_value())

  expect pieces.map(piece => show(piece.tree)) == ["p'aa bb '", "+p'cc'"]
}
