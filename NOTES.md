# Notes

## Rules that must always hold
1. No piece is over my limit, by my measure and with its context, overlap and label counted, unless
   it's flagged as oversized. Then all that's new in it is one unbreakable node, which is flagged
   too: a node that stays whole, or a stretch of one text in which not even one character fits with
   its context and label. A piece that would fit without the flag never has it.
2. Nothing is lost, doubled or moved: dropping the marked repeats and overlaps and rejoining the
   pieces gives me my document back.
3. A heading is never stranded from what follows it when both would fit. White space and nodes that
   aren't content don't count as what follows, and nor do the spaces after its word. Those that
   don't fit start the next piece, even if that's then blank. There's one exception: with labels
   that differ in size, a run that can't all stay together may part two neighbors that would have
   fit. That takes three or more nodes, or two if the first has no content, and a node is never
   parted from the rest of its run if all of that fits.
4. Each piece can be read alone: it has its ancestors, the headings and table headers that it or
   its overlap is under and no others, and its list items have the numbers that they had. Even if
   it's blank, it isn't under one whose section or parent has no content left where it starts, with
   its overlap.
5. A node that I said stays whole, or isn't content, is never cut.
6. Each cut is at the highest boundary that fits. Avoiding a blank piece is the only reason to pass
   one over, apart from rule 3, and it never breaks another of these rules.
7. No piece is blank if it could have gone on to some content, or joined the piece before. One that
   is blank says so, and no other does.
8. A piece's overlap is an exact, marked copy of the end of what was new in the piece before, and
   adds no more than my amount to its size. No other piece copies it again.
9. An overlap has some content. It never starts inside a word or a whole node, reaches back over the
   start of a section, or includes a node that repeats.
10. An overlap never makes its piece oversized or blank, and such a piece neither has nor gives one.
    In rules 6 and 7, a piece's room is what its overlap leaves. In rule 3, no overlap is counted.
11. When I ask for labels and there are several pieces, each has exactly one, made from its own
    number and the true count. It's the last child of the root, and is marked as repeated. It counts
    toward the limit, so a node that fits alone but not with its label is flagged as oversized. A
    document that's one piece without labels stays so, and gets none.
12. If no count is found to come out true, cuts are added to make up the larger one. Only as many
    are added as it needs, and none that gains nothing, even if a needed one leaves a blank piece.
    In rules 3, 6 and 7, a piece's room is what its own label leaves, and they give way only to
    these.

## Other rules
### Text and content
- A character is what a reader sees as one, so an accent, a flag or a CR LF is never cut, unless the
  document itself divides it between two nodes.
- Spaces stay with the word before them, and indentation with its line's first word. Blank lines
  aren't indentation, even at the start of a text, so a piece or an overlap may start after them.
- To a closing quote, the end of a text counts as white space. The space before a French » may be of
  any width, and a piece or an overlap may still start there, as it may at any word.
- The boundaries around a node that isn't content rank as they do around any whole node. If one
  would be in the white space at either end of a whole inline node, it's at that node's edge. An
  empty inline node, such as a picture, counts as a letter of the text around it.
- An empty node, a no-break space and a whole node whose children are all white space are content,
  unless the node's own rule says otherwise.

### Staying with the next
- A heading and what follows "would fit" if they do in a piece that starts at that heading, or at
  one that repeats in the run of headings just above it. Those differ if a repeat costs more, and
  only for such a run is a heading kept with its text in a piece that starts earlier. With labels, a
  node with no content is also judged by the piece that it would start once the white space before
  it had joined another.
- In a run that can't all stay together, the earlier node gives way. No node is cut just so that its
  tail can go along.
- A heading that wouldn't fit with what follows may end a piece, even one that goes on to it to
  avoid being blank, or whose overlap leaves room for it. So it doesn't join an oversized node, but
  is repeated above that.
- A heading at the end of its parent stays with what follows that parent.
- The word that a node stays with ends early if another node that stays with the next starts in it.
  So in minified JSON, each key stays with just its own value.
- A word is cut to stay with a heading only if it wouldn't fit in any piece uncut, with its
  indentation and the spaces after it.

### Blank pieces
- To avoid a blank piece, a word is cut only if it wouldn't fit in a piece that starts at it, with
  its indentation. Nor is it cut if the word that a heading would stay with fits there, so it keeps
  the spaces after it where it can.
- A blank piece joins the one before whole or not at all, even if that one is blank too. It may do
  so though it would be oversized alone, and otherwise it's then both oversized and blank. It stays
  blank if an overlap has taken the room that it needed.

### Overlap
- An overlap may start just where a section does, so it may have a heading that doesn't repeat. It
  may also start between a node and what that stays with. It starts at a word if the only higher
  starts that it can use would give it no content.
- A piece has no overlap if a section starts anywhere from its cut up to its first new content.
- If sizes don't add up, an overlap has to be within the amount both at the end that it leaves room
  for and where the piece really ends. So it may start a little later than it could have.

### Labels and added cuts
- The search for the count starts from the number of pieces with no labels, and doesn't try every
  count. So if labels only grow with the count, and both 9 and 10 would be true, it's usually 9.
- An added cut serves if no piece after it would have to be cut again with its new number. The other
  cuts stay where they were. If no cuts serve, the next count is tried.
- An added cut would sooner cut a word than leave a blank piece, sooner do that than make a piece
  oversized, and sooner do that than strand a heading. Several are chosen in turn from the end, so a
  better set may exist.
- Only a harmless cut is added for the sake of shortening the next piece's overlap. If an added cut
  ends a piece before its first sentence does, its overlap leaves room for all of it.
- A text that's the whole document, and of which characters fit alone but none with a label, is cut
  into two or more oversized pieces. As one piece it would have no label, and so could be cut.
