# Notes

## Rules that must always hold
1. No piece is over my limit, by my measure and with its context, overlap and label counted, unless
   it's flagged as oversized. Then all that's new in it is one unbreakable node, which is flagged
   too: a node that stays whole, or a stretch of one text in which not even one character fits with
   its context and label. A piece that would fit without the flag never has it.
2. Nothing is lost, doubled or moved: dropping the marked repeats and overlaps and rejoining the
   pieces gives me my document back.
3. A heading is never stranded from what follows it when both would fit. White space and nodes that
   aren't content don't count as what follows, and nor do the spaces after its word. Those that
   don't fit start the next piece, even if that's then blank. There's one exception: with labels
   that differ in size, a run that can't all stay together may part two neighbors that would have
   fit. A node is never parted from the rest of its run if all of that fits.
4. Each piece can be read alone: it has its ancestors, the headings and table headers that it or
   its overlap is under and no others, and its list items have the numbers that they had. Even if
   it's blank, it isn't under one whose section or parent has no content left where it starts, with
   its overlap.
5. A node that I said stays whole, or isn't content, is never cut.
6. Each cut is at the highest boundary that fits. Avoiding a blank piece is the only reason to pass
   one over, apart from rule 3, and it never breaks another of these rules.
7. No piece is blank if it could have gone on to some content, or joined the piece before. One that
   is blank says so, and no other does.
8. A piece's overlap is an exact, marked copy of the end of what was new in the piece before, and
   adds no more than my amount to its size. No other piece copies it again.
9. An overlap has some content. It never starts inside a word or a whole node, reaches back over the
   start of a section, or includes a node that repeats.
10. An overlap never makes its piece oversized or blank, and such a piece neither has nor gives one.
    In rules 6 and 7, a piece's room is what its overlap leaves. In rule 3, no overlap is counted.
11. When I ask for labels and there are several pieces, each has exactly one, made from its own
    number and the true count. It's the last child of the root, and is marked as repeated. It counts
    toward the limit, so a node that fits alone but not with its label is flagged as oversized.
12. If no count is found to come out true, cuts are added to make up the larger one. Only as many
    are added as it needs, and none that gains nothing, even if a needed one leaves a blank piece.
    In rules 3, 6 and 7, a piece's room is what its own label leaves, and they give way only to
    these.
13. With no labels asked for, or if there's one piece without them, labels change no answer.

## Other rules
- Context is never dropped to make a piece fit. A row that fits alone, but not under its table's
  header, is flagged as oversized.
- A text of which not one character fits with its context is unbreakable. So under a heading as
  large as the limit, a whole paragraph is one oversized piece.
- In a run of headings that can't all stay together, the earlier one gives way.
- A heading doesn't join an oversized node. It ends the piece before, and is repeated above the
  node.
- The search doesn't look past a boundary that doesn't fit. So if a tokenizer counts part of a word
  as more than all of it, a text that only just fits may still be cut.
- A heading and what follows "would fit" if they do in a piece that starts at that heading, or at
  one that repeats in the run of headings just above it. They differ if a repeat costs more.
  Only for such a run is a heading kept with its text in a piece that starts earlier.
- An empty node or a no-break space is content, unless its rule says that it isn't.
- A whole node whose children are all white space is content, unless its own rule says that it
  isn't.
- The boundaries around a node that isn't content rank as they do around any whole node. If it
  doesn't fit, its piece is both oversized and blank.
- A word is cut to stay with a heading only if it wouldn't fit in any piece uncut, with its
  indentation and the spaces after it.
- To avoid a blank piece, a word is cut only if it wouldn't fit in a piece that starts at it, with
  its indentation. Nor is it cut if the word that a heading would stay with fits there, so it keeps
  the spaces after it where it can.
- A blank piece may go on to end at a heading that wouldn't fit with what follows it anyway.
- A blank piece joins the one before whole or not at all. It may do so even if it would be oversized
  alone, or if that one is blank too.
- The word that a node stays with ends early if another node that stays with the next starts in it.
  So in minified JSON, each key stays with just its own value.
- A node that stays with the next isn't cut just so that its tail can go along.
- A heading is context only inside its own parent, though it stays with what follows that parent.
- Spaces stay with the word before them, and indentation with its line. Blank lines aren't
  indentation, even at the start of a text, so a piece or an overlap may start after them.
- A closing bracket belongs to the sentence before it even after a space, so in "( Stir. ) Pour." a
  sentence starts at "Pour".
- To a closing quote, the end of a text counts as white space. The space before a French » may be of
  any width, and a piece or an overlap may still start there, as it may at any word.
- A line ends at LF or CR LF. A lone CR, a form feed or a Unicode line separator ranks as a space.
- If a boundary would be in the white space at either end of a whole inline node, it's at that
  node's edge. An empty inline node, such as a picture, counts as a letter of the text around it.
- A character is what a reader sees as one, so an accent, a flag or a CR LF is never cut,
  unless the document itself divides it between two nodes.
- An oversized piece's `size` is measured with its flag, so it may be within the limit if the
  measure gives a flagged node less, as when it's sent as an attachment.
- If a numbered item repeats, `first_number` gives the repeat's number. The numbers then skip, so
  such a list has to be shown with each item's own.
- Any limit is accepted. If nothing fits under it, every piece is oversized.
- An overlap may start just where a section does, so it may have a heading that doesn't repeat.
  It may also start between a node and what that stays with.
- If the only starts of a sentence or higher that an overlap can use would give it no content, it
  starts at a word. A line's first word comes with its indentation.
- A piece has no overlap if a section starts anywhere from its cut up to its first new content.
- The end that an overlap leaves room for may be at a heading that wouldn't fit with what follows it
  anyway.
- If sizes don't add up, an overlap has to be within the amount both at that end and where the piece
  really ends. So it may start a little later than it could have.
- An overlap may leave a blank piece after its own. White space that would have joined a piece stays
  blank if the overlap has taken its room.
- A label doesn't count toward an overlap's amount.
- The search for the count starts from the number of pieces with no labels. So if labels only grow
  with the count, and both 9 and 10 would come out true, it's usually 9. It doesn't try every count.
- An added cut serves if no piece after it would have to be cut again with its new number. The other
  cuts stay where they were. If no cuts serve, the next count is tried.
- An added cut would sooner cut a word than leave a blank piece, sooner do that than make a piece
  oversized, and sooner do that than strand a heading. Of those that serve and do the least harm,
  it's the last of the highest. Several are chosen in turn from the end, so a better set may exist.
- Only a harmless cut is added for the sake of shortening the next piece's overlap. If an added cut
  ends a piece before its first sentence does, its overlap leaves room for all of it.
- A text that's the whole document, and of which characters fit alone but none with a label, is cut
  into two or more oversized pieces. As one piece it would have no label, and so could be cut.
- A node with no content stays with what follows if both fit with the label of the piece that they
  would start, even if that's only so once the white space before them has joined another piece.
- Labels are also made for counts that turn out to be wrong. The count is always at least 2, and the
  number is from 1 to the count.
- `split` refuses a tree that already has marks, flags or overlap. `without_marks` makes it a plain
  document.
- `rejoin` checks the pieces' numbers, and that there's a node to continue wherever one is reopened.
  It can't tell that it's the same node, so it may join pieces of two documents with the same count.
