import docchunks
import ./notation { parse, rule_for, show, text_size }

// Shows each piece with its size, and says if it's blank.
fn report(source: Str, limit: Int, overlap: Int) -> List<Text> {
  document = parse(source)
  pieces = docchunks.split(document, limit, text_size, rule_for, overlap)
  expect docchunks.rejoin(pieces) == document
  pieces.map(piece => "{piece.size} {if piece.is_blank { "blank " } else { "" }}{show(piece.tree)}")
}

const tea =
  "doc(h1'Tea' p'Boil the water. Warm the pot. Add the leaves. Wait a while. Pour it out.')"

test "a piece starts with the last sentences of the one before, under its heading" {
  expect report(tea, 36, each(16, 1_000, Int.max_value())) == [
    "33 doc(h1'Tea' p'Boil the water. Warm the pot. ')",
    "33 +doc(*h1'Tea' +p'[Warm the pot. ]Add the leaves. ')",
    "33 +doc(*h1'Tea' +p'[Add the leaves. ]Wait a while. ')",
    "29 +doc(*h1'Tea' +p'[Wait a while. ]Pour it out.')",
  ]
}

test "an overlap starts at a word if no sentence is within the amount" {
  expect report(tea, 36, 10) == [
    "33 doc(h1'Tea' p'Boil the water. Warm the pot. ')",
    "28 +doc(*h1'Tea' +p'[the pot. ]Add the leaves. ')",
    "25 +doc(*h1'Tea' +p'[leaves. ]Wait a while. ')",
    "24 +doc(*h1'Tea' +p'[a while. ]Pour it out.')",
  ]
}

test "there's no overlap if no word is within the amount" {
  expect report(tea, 36, each(3, 0, -1, Int.min_value())) == [
    "33 doc(h1'Tea' p'Boil the water. Warm the pot. ')",
    "33 +doc(*h1'Tea' +p'Add the leaves. Wait a while. ')",
    "15 +doc(*h1'Tea' +p'Pour it out.')",
  ]
}

test "a piece that starts a section has no overlap, and one in it leaves room for a paragraph" {
  source = "doc(h1'Tea' p'Boil the water.' h1'Jam' p'Stir it.' p'Fill all the jars.' p'Seal them.')"
  expect report(source, 30, 20) == [
    "18 doc(h1'Tea' p'Boil the water.')",
    "29 +doc(h1'Jam' p'Stir it.' p'Fill all the jars.')",
    "26 +doc(*h1'Jam' ~p'[all the jars.]' p'Seal them.')",
  ]
}

test "an overlap shrinks or goes, so that the piece reaches the end of a sentence" {
  source = "doc(p'Add the tea leaves.' p'Boil the water. Warm the pot.')"
  expect report(source, 28, 20) == [
    "19 doc(p'Add the tea leaves.')",
    "27 +doc(~p'[tea leaves.]' p'Boil the water. ')",
    "24 +doc(+p'[the water. ]Warm the pot.')",
  ]
  expect report(source, 20, 20) == [
    "19 doc(p'Add the tea leaves.')",
    "16 +doc(p'Boil the water. ')",
    "20 +doc(+p'[water. ]Warm the pot.')",
  ]
}

test "a header counts toward the amount only if the piece wouldn't otherwise have it" {
  rows = "thead'Name' tr'Assam' tr'Kenya' tr'Nepal'"
  first = "19 doc(table({rows}))"
  expect report("doc(table({rows}) p'Stir.')", 19, 9)
    == [first, "14 +doc(~table(*thead'Name' ~tr'[Nepal]') p'Stir.')"]
  expect report("doc(table({rows}) p'Stir.')", 19, 8) == [first, "5 +doc(p'Stir.')"]
  expect report("doc(table({rows} tr'China'))", 19, 5)
    == [first, "14 +doc(+table(*thead'Name' ~tr'[Nepal]' tr'China'))"]
}

test "a list starts at the number of the item in its overlap" {
  source = "doc(ol(li'Boil the water' li'Warm the pot' li'Add the leaves'))"
  expect report(source, 26, 8) == [
    "26 doc(ol(li#1'Boil the water' li#2'Warm the pot'))",
    "21 +doc(+ol(~li#2'[the pot]' li#3'Add the leaves'))",
  ]

  pieces = docchunks.split(parse(source), 26, text_size, rule_for, overlap: 8)
  expect pieces[1].tree.children[0].first_number() == 2
}

test "an oversized piece has no overlap, and gives none" {
  whole = "pre'{"a".repeat(20)}'"
  expect report("doc(p'Stir.' {whole} p'Pour.')", 12, 10)
    == ["5 doc(p'Stir.')", "20 +doc(!{whole})", "5 +doc(p'Pour.')"]
}
