# Reviews

## 2027-01-09: after labels
I called the package from programs that aren't committed, on:
- the README's two examples, text that looks like a label, emoji and CR LF, the smallest and largest
  limits and overlaps, and missing, shuffled and doubled pieces
- over a million splits of random documents with headings, lists, tables and prose. They had five
  kinds of label, four measures, and an overlap or none. I compared the number of pieces with what a
  label of a fixed size gives. On 240,000 of them I also checked rejoining, and looked for cut words
  and stranded headings
- rows of 2,000 and 8,000 of each of 15 kinds of node, timed with and without labels and overlap

I found one bug. I didn't see it with labels such as "(2/7)", whose size only grows.

### Bug: with some labels, a document is cut into single words or letters, and that can take minutes
Documents are written as in tests/notation.tests, and the measure is the bytes of text. Unless a
case says otherwise, the label is the README's: " (more)", or " (the end)" on the last piece.

In each case a few pieces fit and have a true count. Rule 12 lets the other rules give way only to
cuts that the count needs, and the README says that those go "where they do the least harm and as
late as they can be". The program cuts up text from the very start, which was in no trouble. The
pieces do fit and rejoin, so nothing warns the sender.

| Input | A right answer | What it did |
|-|-|-|
| Limit 29: `doc(p'Boil the water.' p'Warm the teapot.' pre'Add the tea leaves.' t'\n')` | 4 pieces, one for each node (22, 23, 26 and 11 bytes) | 29 pieces: "B (more)", "o (more)", "i (more)" and so on. The last two are still the `pre` and the blank newline, so the other cuts gained nothing. |
| Limit 160: 480 of `p'The keeper walks the row of hives at dawn, and listens at each.'`, then a `pre` of 150 bytes and `t'\n'`. That's 30 KB. | 242 pieces. It finds those in 2 ms if every label is " (the end)". | 24,482 pieces in 224 s. With 160 paragraphs it took 23 s, and with 80 it took 6 s. |
| Limit 30: `doc(p'Boil the water.' p'Warm the teapot.' h1'Tea' pre'Add the tea leaves.')` | 4 pieces, one for each node, of which the last is oversized. It gives those at limit 28. | 33 pieces, one for each letter or space of the paragraphs. Four are blank, and the last is still oversized. |
| Limit 32: `doc(p'Boil the water.' p'Warm the teapot.' p'https://tea.example/brew')` | 4 pieces: the two sentences, and the address in two parts | 8 pieces: one for each word, and the address in two parts |
| Limit 29, overlap 8, and the label " (3 more)", which counts down to " (end)": `doc(p'Boil the water.' p'Warm the pot.' pre'Add the tea leaves.' t'\n')` | At most 4 pieces, with no paragraph cut | 8 pieces: one for each word, and "pot." is cut before its full stop |

The last case shows that the last label needn't be the longest, if there's an overlap. With
" (more)" and " (the end)", about 1 in 1,000 random documents at limits of 100 to 199 got over twice
the pieces that it needed, and one got over 700 too many.

### For the owner to decide
README.md or NOTES.md names each of these, so they aren't counted as bugs. I saw each one.
- **A label can turn a whole section into one oversized piece.** Take limit 36, a heading of 30
  bytes and a paragraph of 7,000. With no labels every piece fits. With " (1/2)" there are two
  pieces, and the second has 7,036 bytes. Should the repeated heading give way instead?
- **`rejoin` joins pieces of two documents that have the same count.** Piece 1 of "Pay Ann. Send
  10." and piece 2 of "Pay Bob. Send 99." give "Pay Ann. Send 99.", with no failure. That matters
  more now that pieces are sent as messages that arrive out of order.
- **Sibling nodes with `Rule.header()` pile up,** since none ends the one before. 8,000 pairs of a
  one-byte caption and a short paragraph in one parent, at limit 160, gave 15,682 oversized pieces
  in 17 s, or 54 s with labels. `Rule.heading` doesn't do that.
- **Labels make a long run of nodes that stay with the next about six times as slow.** 8,000 of them
  that are white space took 9 s, and 1.5 s with no labels.
