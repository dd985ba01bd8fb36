import docchunks { Node, Rule }
import ../support/checks { expect_none_parted_needlessly, expect_none_stranded }
import ../support/compare { expect_right_labels }
import ../support/documents { branch, leaf, runs }
import ../support/sample { Amount, Label, Measure, Tag }
import ../support/setup { GrowingTrial, KnownTrial, Setup, setup_for }

test "labeled pieces are the model's, and break no rule" (trial: KnownTrial, label: Label) {
  expect_right_labels(Setup { ..setup_for(trial), label })
}

test "labeled pieces that overlap are the model's, and break no rule" (
  trial: KnownTrial,
  label: Label,
  amount: Amount,
) {
  expect_right_labels(Setup { ..setup_for(trial), label, amount })
}

// Few random documents get added cuts at any one limit.
test "cuts are only added as the model would add them, at every limit" (seed: Int, label: Label) {
  document = sample.document(seed, :plain)
  for limit in 8..=40 {
    setup = Setup { ..Setup.new(document, limit, :steady, seed.floor_mod(2) * 8), label }
    if setup.atoms.size <= 60 { expect_right_labels(setup) }
  }
}

test "a count that added cuts can make true isn't passed over for a larger one" {
  (seed, limit, measure) = each((444468174, 39, Measure.continued), (640830061, 12, Measure.steady))
  setup = Setup { ..Setup.new(sample.document(seed, :plain), limit, measure), label: :jumpy }
  expect_right_labels(setup)
}

test "an added cut still serves if it lets an oversized piece fit, and so give an overlap" {
  setup = Setup.new(sample.document(5922, :plain), 30, :steady, 30)
  expect_right_labels(Setup { ..setup, label: :jumpy })
}

test "a piece stays blank sooner than part a word from spaces that stay with the next" {
  setup = Setup.new(sample.document(327689, :plain), 14, :steady, 8)
  expect_right_labels(Setup { ..setup, label: :growing })
}

test "a long run strands no node, though it's broken where later labels were only guessed" {
  setup = Setup { ..Setup.new(sample.document(450576056, :plain), 23, :steady), label: :jumpy }
  expect_right_labels(setup)
  expect_none_stranded(Setup { ..setup, count: setup.pieces().size })
}

// Random documents seldom have a heading that only just fits with its text.
test "headings are kept with their text by each piece's own label, at every limit" {
  rule = each(Rule.heading(1), Rule { stays_with_next: true })
  gap = leaf("\n")
  section: List<Node<Tag>> = [
    leaf("BB", rule),
    leaf("aaaa aa", Rule { stays_whole: each(false, true) }),
  ]

  nodes = if each(false, true) { section + [gap] } else { section }
  document = branch(List.filled(4, nodes).join([]))
  label = each(Label.all)
  for limit in 8..=28 {
    expect_right_labels(Setup { ..Setup.new(document, limit, :steady), label })
  }
}

// An added cut may strand a node. So this ends the document with enough oversized nodes that its
// last labels are alike, and then the count makes no difference and comes out true by itself.
fn unevenly_labeled(nodes: List<Node<Tag>>, limit: Int, measure: Measure, amount: Int) -> Setup {
  filler = leaf("a".repeat(2 * limit), Rule { stays_whole: true })
  document = branch(nodes + List.filled(14, filler))
  setup = Setup { ..Setup.new(document, limit, measure, amount), label: :uneven }
  Setup { ..setup, count: setup.pieces().size }
}

type Room = Int where 8 <= it <= 30

test "with labels that differ in size, a node with no content isn't stranded" (
  seed: Int,
  limit: Room,
) {
  setup = unevenly_labeled(runs(seed, 1, 2, 0.0), limit, :steady, seed.floor_mod(2) * 8)
  expect_none_stranded(setup)
  expect_none_parted_needlessly(setup)
}

test "with labels that differ in size, no node is parted from a rest of its run that would fit" (
  seed: Int,
  limit: Room,
) {
  nodes = runs(seed, 3, 7, [0.0, 0.6, 1.0][seed.floor_mod(3)])
  expect_none_stranded(unevenly_labeled(nodes, limit, :steady, seed.floor_mod(2) * 8))
}

test "with labels that differ in size, no node of a random document is stranded" (
  trial: GrowingTrial,
  limit: Room,
  amount: Amount,
) {
  nodes: List<Node<Tag>> = [trial.document()]
  expect_none_stranded(unevenly_labeled(nodes, limit, trial.measure, amount))
}
