import docchunks { Rule }
import ../support/checks { expect_none_parted_needlessly, expect_none_stranded }
import ../support/compare { expect_same_pieces }
import ../support/documents { branch, leaf }
import ../support/sample { Measure }
import ../support/setup { GrowingTrial, Setup, setup_for }

test "no node is stranded when it would fit with what follows" (trial: GrowingTrial) {
  expect_none_stranded(setup_for(trial))
}

test "no node is left behind by a piece that has room for it" (trial: GrowingTrial) {
  expect_none_parted_needlessly(setup_for(trial))
}

test "a heading is kept with a word of any length, whatever lies between them" {
  rule = each(
    Rule.heading(1),
    Rule { stays_with_next: true },
    Rule { stays_with_next: true, is_inline: true },
  )
  gap = each("", " ", "\u{3000}", "\n", "\n  ", "  \n")
  text_rule = Rule { is_inline: each(false, true) }
  document =
    branch([leaf("BB", rule), leaf("{gap}aaaaaa{each("", " a", "   a", "\n\n")}", text_rule)])

  for limit in 4..=16 {
    setup = Setup.new(document, limit, :steady)
    expect_none_stranded(setup)
    expect_none_parted_needlessly(setup)
    expect_same_pieces(setup)
  }
}

// Random documents seldom have a long run of headings.
test "every short run of headings is kept with its text, whatever a repeat costs" {
  rules = [Rule.heading(1), Rule.heading(2), Rule.header(), Rule { stays_with_next: true }]
  run = [each(rules), each(rules), each(rules), each(rules)]
  document = branch(run.map(rule => leaf("B", rule)) + [leaf("aa aa")])
  measure = each(Measure.continued, :abridged)
  for limit in 9..=22 {
    setup = Setup.new(document, limit, measure)
    expect_none_stranded(setup)
    expect_none_parted_needlessly(setup)
    expect_same_pieces(setup)
  }
}
