import ./outline { Outline }
import ../tests/support/notation { parse, rule_for, show }

// The span has to be between boundaries of this document, as those that are planned are.
fn shown(source: Text, span: Span) -> Text {
  document = parse(source)
  show(excerpt(document, Outline.new(document, rule_for).root, span))
}

test "a node that's partly overlap is one node, and says how much of its text that is" {
  expect shown("p'aa bb cc'", Span { start: 6, end: 8, overlap: 3 }) == "+p'[bb ]cc'"
  expect shown("p'a b '(em'c d')", Span { start: 6, end: 7, overlap: 4 }) == "+p'[b ]'(+em'[c ]d')"
}

test "an overlap brings its ancestors and headers, and a header isn't a part of it" {
  expect shown("doc(table(thead'H' tr'a' tr(td'b' img)) p'c')", Span {
    start: 3,
    end: 4,
    overlap: 1,
  }) == "+doc(~table(*thead'H' ~tr(~td'[b]' ~img)) p'c')"
}
