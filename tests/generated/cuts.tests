import docchunks { Rule }
import ../support/checks { new_atom_count }
import ../support/compare { expect_same_pieces }
import ../support/documents { branch, leaf }
import ../support/letters { letters_of }
import ../support/setup { GrowingTrial, KnownTrial, Setup, setup_for }

test "the pieces are the model's" (trial: GrowingTrial) { expect_same_pieces(setup_for(trial)) }

// A cut shows a boundary's rank only if the limit falls just so, which random documents often miss.
test "a short text is cut as the model cuts it, at every limit" {
  ending = each("", ".", "?", "。", "！", "e\u{301}") + each("", "\"", "」", "“", " »")
  gap = each("", " ", "\u{3000}", "\u{a0}", "\r\n", "\r\n\t\r\n ")
  text = "B. B a{ending}{gap}{each("a", "B", "。", ")", "🇫🇷", "“", "» ")}a a"
  document = leaf(text)
  for limit in 6..=text.size { expect_same_pieces(Setup.new(document, limit, :steady)) }
}

test "a text is cut as the model cuts it, whichever part of it is a whole inline node" {
  letters = letters_of("a B. B\n  a? a\n\nB。B  a")
  start = each(0..letters.size)
  end = each(start..=letters.size)
  whole = leaf(letters[start..end].join(""), Rule { is_inline: true, stays_whole: true })
  rest = leaf(letters[end..].join(""), Rule { is_inline: true })
  document = branch([whole, rest], text: letters[..start].join(""))
  for limit in 5..=24 { expect_same_pieces(Setup.new(document, limit, :steady)) }
}

test "no character or whole node of an oversized piece would fit in a piece" (trial: KnownTrial) {
  setup = setup_for(trial)
  var start = 0
  for piece in setup.pieces() {
    end = start + new_atom_count(piece.tree)
    if piece.is_oversized {
      for at in start..end {
        expect setup.atoms[at].id == setup.atoms[start].id and not setup.fits(at, at + 1)
      }
    }

    start = end
  }
}
