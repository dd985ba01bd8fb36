import docchunks { Rule }
import ../support/checks {
  expect_none_blank_needlessly, expect_none_parted_needlessly, expect_none_stranded,
}
import ../support/compare { expect_same_pieces }
import ../support/documents { branch, leaf }
import ../support/sample { Measure }
import ../support/setup { GrowingTrial, Setup, setup_for }

test "no piece is blank if it could have gone on or joined another" (trial: GrowingTrial) {
  expect_none_blank_needlessly(setup_for(trial))
}

// Random documents seldom have blank nodes at every turn, as parsed HTML does.
test "blank nodes around any other are cut as the model cuts them, at every limit" {
  (gap_text, is_content) = each(("\n", true), ("   ", true), ("", false), ("a B", false))
  gap = leaf(gap_text, Rule { is_inline: each(false, true), is_content })
  rule = each(Rule {}, Rule.heading(1), Rule { stays_with_next: true }, Rule { is_inline: true })
  text = each("aaaaaa", "aaaa   a", "  aaaa", "a. B a")
  document = branch([gap, leaf("BB", rule), branch([gap, leaf(text), gap]), gap])

  measure = each(Measure.steady, :continued)
  for limit in 3..=26 {
    setup = Setup.new(document, limit, measure)
    expect_none_blank_needlessly(setup)
    expect_none_stranded(setup)
    expect_none_parted_needlessly(setup)
    expect_same_pieces(setup)
  }
}
