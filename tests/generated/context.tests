import ../support/checks { expect_content_under_repeats, ranges_of }
import ../support/sample { Amount }
import ../support/setup { KnownTrial, Setup, setup_for }

// This doesn't depend on which repeats the model gives a piece.
test "a piece with content is under no heading or header that it says nothing about" (
  trial: KnownTrial,
  amount: Amount,
) {
  setup = Setup { ..setup_for(trial), amount }
  pieces = setup.pieces()
  for index, range in ranges_of(pieces) {
    if pieces[index].is_blank { continue }
    expect_content_under_repeats(setup, setup.document, pieces[index].tree, range)
  }
}
