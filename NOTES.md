# Notes

## Open questions
- **May context be dropped to make a piece fit?** SPEC.md doesn't say so, so it never is. A row
  that fits alone, but not under its table's header, is flagged as oversized.
- **Who gives way in a run of headings that can't all stay together?** The earlier one. A heading
  stays with its own content before it stays with the heading above it.
- **Should a heading join an oversized node that follows it?** SPEC.md allows such a piece just one
  node, so the heading ends the piece before, and is then repeated above the oversized node.

## Rules that must always hold
1. No piece is over my limit, by my measure and with its context counted, unless it's flagged as
   oversized. Then all that's new in it is one unbreakable node, which is flagged too.
2. Nothing is lost, doubled or moved: dropping the marked repeats and rejoining the pieces gives me
   my document back.
3. A heading is never stranded from what follows it when both would fit.
4. Each piece can be read alone: it has its ancestors, the headings and table headers that it's
   under and no others, and its list items have the numbers that they had.
5. A node that I said stays whole is never cut.
6. Each cut is at the highest boundary that fits.
