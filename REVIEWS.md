# Reviews

## 2027-01-09: after labels
I called the package from programs that aren't committed, on:
- the README's two examples, text that looks like a label, emoji and CR LF, the smallest and largest
  limits and overlaps, and missing, shuffled and doubled pieces
- over a million splits of random documents with headings, lists, tables and prose. They had five
  kinds of label, four measures, and an overlap or none. I compared the number of pieces with what a
  label of a fixed size gives. On 240,000 of them I also checked rejoining, and looked for cut words
  and stranded headings
- rows of 2,000 and 8,000 of each of 15 kinds of node, timed with and without labels and overlap

I found one bug. I didn't see it with labels such as "(2/7)", whose size only grows.

### Bug: with some labels, a document is cut into single words or letters, and that can take minutes
Documents are written as in tests/notation.tests, and the measure is the bytes of text. Unless a
case says otherwise, the label is the README's: " (more)", or " (the end)" on the last piece.

In each case a few pieces fit and have a true count. Rule 12 lets the other rules give way only to
cuts that the count needs, and the README says that those go "where they do the least harm and as
late as they can be". The program cuts up text from the very start, which was in no trouble. The
pieces do fit and rejoin, so nothing warns the sender.

| Input | A right answer | What it did |
|-|-|-|
| Limit 29: `doc(p'Boil the water.' p'Warm the teapot.' pre'Add the tea leaves.' t'\n')` | 4 pieces, one for each node (22, 23, 26 and 11 bytes) | 29 pieces: "B (more)", "o (more)", "i (more)" and so on. The last two are still the `pre` and the blank newline, so the other cuts gained nothing. |
| Limit 160: 480 of `p'The keeper walks the row of hives at dawn, and listens at each.'`, then a `pre` of 150 bytes and `t'\n'`. That's 30 KB. | 242 pieces. It finds those in 2 ms if every label is " (the end)". | 24,482 pieces in 224 s. With 160 paragraphs it took 23 s, and with 80 it took 6 s. |
| Limit 30: `doc(p'Boil the water.' p'Warm the teapot.' h1'Tea' pre'Add the tea leaves.')` | 4 pieces, one for each node, of which the last is oversized. It gives those at limit 28. | 33 pieces, one for each letter or space of the paragraphs. Four are blank, and the last is still oversized. |
| Limit 32: `doc(p'Boil the water.' p'Warm the teapot.' p'https://tea.example/brew')` | 4 pieces: the two sentences, and the address in two parts | 8 pieces: one for each word, and the address in two parts |
| Limit 29, overlap 8, and the label " (3 more)", which counts down to " (end)": `doc(p'Boil the water.' p'Warm the pot.' pre'Add the tea leaves.' t'\n')` | At most 4 pieces, with no paragraph cut | 8 pieces: one for each word, and "pot." is cut before its full stop |

The last case shows that the last label needn't be the longest, if there's an overlap. With
" (more)" and " (the end)", about 1 in 1,000 random documents at limits of 100 to 199 got over twice
the pieces that it needed, and one got over 700 too many.

### For the owner to decide
README.md or NOTES.md names each of these, so they aren't counted as bugs. I saw each one.
- **A label can turn a whole section into one oversized piece.** Take limit 36, a heading of 30
  bytes and a paragraph of 7,000. With no labels every piece fits. With " (1/2)" there are two
  pieces, and the second has 7,036 bytes. Should the repeated heading give way instead?
- **`rejoin` joins pieces of two documents that have the same count.** Piece 1 of "Pay Ann. Send
  10." and piece 2 of "Pay Bob. Send 99." give "Pay Ann. Send 99.", with no failure. That matters
  more now that pieces are sent as messages that arrive out of order.
- **Sibling nodes with `Rule.header()` pile up,** since none ends the one before. 8,000 pairs of a
  one-byte caption and a short paragraph in one parent, at limit 160, gave 15,682 oversized pieces
  in 17 s, or 54 s with labels. `Rule.heading` doesn't do that.
- **Labels make a long run of nodes that stay with the next about six times as slow.** 8,000 of them
  that are white space took 9 s, and 1.5 s with no labels.

## 2027-01-09: second review after labels
I added the package to a program that isn't committed, and tried:
- testing, running and releasing that program, with its own type of value and a measure that fails
- 600,000 random documents with any mix of rules, under eight measures, of which two give arbitrary
  sizes. None panicked, failed to end or failed to rejoin
- about 5 million more with "(2/7)" labels, and prose measured by gzip and by width on a screen
- random patterns of nodes repeated 1,000 and 4,000 times, runs of 500,000 flags, accents, stops and
  the like, and 50,000 levels of nesting. I saw no cost that README.md doesn't name
- white space at the ends of a text, and German, French, Chinese and Japanese punctuation

I found that the bug above reaches further than it says, and two smaller ones. Documents are written
as above, and the measure is the bytes of text.

### Bug 1: labels such as "(2/7)" can also cut a document into single letters
The review above didn't see this with labels whose size only grows. It's rare: I saw it only with a
tight limit or a heading that nearly fills a piece, and not in 4 million ordinary documents at limit
160. Here the label is " (2/7)", the overlap is 10, and END stands for
`p'Add the leaves. Serve it hot.' t'\n' p'Warm the teapot. Stir. Stir.' p'Boil the water.' pre'xxxxxxxxxxxx' t'\n'`.

| Input | A right answer | What it did |
|-|-|-|
| Limit 20: `doc(END)` | 10 pieces. Labels that say 10 make 9, and the last newline can be the tenth. Rule 12 allows only the cuts that the count needs. | 63 pieces: "A (1/63)", "d (2/63)" and so on. At limit 21 it gives 9. |
| Limit 24: 990 of `p'Boil-the-pot.'`, then END. That's 13 KB. | 1,000 pieces, in the same way | 10,000 pieces in 41 s, one of them oversized. With 989 or 991 paragraphs, it gives 999 or 1,001 in about 5 ms. |

### Bug 2: blank lines at the start of a text get its first word cut, though the word would fit
NOTES.md says that a word is cut to avoid a blank piece, or to stay with a heading, only if it
wouldn't fit in a piece that starts at it, with its indentation. Blank lines aren't indentation, and
by rule 6 the boundary after them is higher than one inside a word. There are no labels or overlap.

| Input | A right answer | What it did |
|-|-|-|
| Limit 160: a `p` of 157 newlines and then "Boil the water." | The newlines, and then the sentence. It cuts there if an "A" comes before the newlines. | The newlines with "Boi", and then "l the water." |
| Limit 13: `p'\n\nUnbelievable things'` | "\n\n", "Unbelievable " and "things". It gives those for `doc(t'\n\n' p'Unbelievable things')`. | "\n\nUnbelievabl" and "e things" |
| Limit 15: `doc(h1'Tea' p'\n\nUnbelievable')` | The word uncut under the repeated heading, which is 15 bytes | "\n\nUnbelievab" and "le" |

### Bug 3: some closing quotes and brackets put the end of a sentence in the wrong place
A sentence ends after its closing quote or bracket, as tests/text.tests says, and rule 6 cuts there.

| Input | A right answer | What it did |
|-|-|-|
| Limit 45: `p'【水を沸かして！】次にポットを温めます。'` | A cut after 】, as it gives with 「 and 」 | The second piece starts with 】. It does the same with the 》 of `p'他读了《你好吗？》这本书以后就走了。'`. |
| Limit 50: `p'Er sagte: „Koch das Wasser.“ Dann ging er in den Garten hinaus.'` | A cut before "Dann", as it gives with English quotes | It cuts the second sentence, before "den Garten". |
| Limit 50, overlap 20: `p'Il a dit : « Fais bouillir eau. » Puis il est sorti dans le jardin.'` | An overlap with the last words of the first sentence | The whole overlap is "» ". |

### For the owner to decide
README.md or NOTES.md allows each of these, or doesn't say. I saw each one.
- **Added cuts break the last sentence into words, though earlier pieces have paragraphs to cut
  between.** That's common if digits differ in size. With "(2/7)" and a measure of width in which "1"
  is narrow, 55 of 2,000 documents of ordinary prose, of about 130 KB at limit 160, ended in a row
  of pieces of a word or two. So did 2 of 20 larger ones measured by gzip. Should a higher boundary
  count for more than a later one?
- **A newline can put the last section's heading on top of the next section.** At limit 30,
  `doc(h1'Tea' p'Boil the water and warm it.' t'\n' h1'Coffee' t'\n' p'Grind it.')` has a second
  piece that repeats "Tea", though all of its content is about coffee. An index would file it under
  both. It also happens after an oversized node.
- **An empty anchor after a full stop hides the end of the sentence.** README.md says that a node
  that isn't content counts as white space, and NOTES.md that an empty inline one counts as a letter.
  At limit 30, `p(span'Boil the water.' pin span' Warm the pot and stir.')` is cut before "and", and
  without the `pin` before "Warm". A footnote mark such as `link'[1]'` does the same.
- **A run of blank lines can be cut only at its end.** At limit 20, "Boil the water.", ten newlines
  and "Warm the pot." make three pieces, with a cut before "water". Two would hold both sentences.
- **A number that's typed in the text counts as a sentence.** At limit 32, the first piece of
  `p'1. Boil the water and warm the pot.'` is just "1. ".
