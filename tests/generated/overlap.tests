import docchunks { Rule }
import ../support/compare { expect_right_overlaps }
import ../support/documents { branch, leaf }
import ../support/sample { Amount, Measure }
import ../support/setup { KnownTrial, Setup, setup_for }

test "overlaps are the model's, and break no rule" (trial: KnownTrial, amount: Amount) {
  expect_right_overlaps(Setup { ..setup_for(trial), amount })
}

// Random documents have so many sections and whole nodes that most of their pieces can't overlap.
test "running text overlaps as the model says, with any node in the middle of it" {
  rule = each(
    Rule {},
    Rule.heading(1),
    Rule.header(),
    Rule { section_level: 1 },
    Rule { stays_with_next: true },
    Rule { is_inline: true },
    Rule { is_inline: true, stays_whole: true },
    Rule { is_content: false },
  )
  gap = leaf("\n")
  document = branch([
    branch([
      leaf("B a. B é a\n  aa a", Rule { is_inline: true }),
      gap,
      leaf("B a", rule),
      leaf(" a a. B", Rule { is_inline: true }),
    ]),
    gap,
    leaf("aaaaaaaa a a. B a"),
    gap,
  ])

  measure = each(Measure.all)
  amount = each(4, 30)
  for limit in 6..=42 by 3 {
    expect_right_overlaps(Setup.new(document, limit, measure, amount))
  }
}
