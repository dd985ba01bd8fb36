# docchunks

This package cuts a long document into consecutive pieces under a size limit, so that you can send
it as short messages or index it a piece at a time. You give it the document as a tree, a way to
measure a tree, and a rule for each node. Each piece that you get back is a tree that can be read
alone. Its ancestors are reopened, its headings and table headers are repeated and marked, and its
list numbers carry on.

## Getting started
In your own Stet project, run `stet add PATH/TO/docchunks local/docchunks`. Then save this as
src/main.stet, and run it with `stet run src/main.stet`. It cuts a recipe into pieces of at most 40
bytes.

```stet
import local/docchunks { Node, Rule }

type Kind = block | heading | item

fn rule_for(node: Node<Kind>) -> Rule {
  match node.value {
    :heading => Rule.heading(1)
    :item => Rule { stays_whole: true }
    :block => Rule {}
  }
}

fn render(node: Node<Kind>) -> Text {
  prefix = node.number.map(number => "{number}. ") else ""
  match node.value {
    :heading => "# {node.text}{if node.mark == :repeated { " (cont.)" } else { "" }}\n"
    :item => "{prefix}{node.text}\n"
    :block => node.children.map(render).join("")
  }
}

fn main() {
  steps = ["Boil the water", "Warm the pot", "Add the leaves"]
  document = Node<Kind>.branch(:block, [
    Node.leaf(:heading, "Tea"),
    Node.numbered(:block, steps.map(step => Node.leaf(Kind.item, step))),
  ])

  for piece in docchunks.split(document, 40, tree => render(tree).size, rule_for) {
    if piece.is_oversized { Log.line("piece {piece.number} is over the limit") }
    Console.print("--- {piece.number} of {piece.count}")
    Console.print(render(piece.tree).trim())
  }
}
```
```text
--- 1 of 2
# Tea
1. Boil the water
2. Warm the pot
--- 2 of 2
# Tea (cont.)
3. Add the leaves
```

[demo/main.stet](demo/main.stet) is a longer example, with two levels of headings and a table. To
see its output, run `stet run demo/main.stet` in this folder.

## Using it
`split(document, limit, measure, rule_for)` returns one or more pieces. Each has its `tree`, its
`size`, the flags `is_oversized` and `is_blank`, and its `number` out of `count`. Add `overlap: 200`
to have each piece start with the end of the one before, up to 200 by your measure. Add
`label: your_function` to have each end with a label such as "(2/7)".

`rejoin(pieces)` drops the repeats, overlaps and labels, and returns the document. It fails if a
piece is missing or out of order.

### The tree
A `Node<T>` has a `value` of your own type, some `text`, and then its `children`. Only text and
children are cut, and the value is copied into each piece that has a part of the node.
`Node.numbered(value, items, start)` gives each item a `number`, which it keeps in every piece, and
`list.first_number()` is the one that a piece's list starts at. In a piece, each node has a `mark`.

| Mark | Meaning |
|-|-|
| `:original` | It appears here for the first time. |
| `:reopened` | It began in an earlier piece. Its value and number are repeats, and its text is new, apart from any overlap. |
| `:repeated` | It's only here as context, overlap or a label, as is everything inside it. |

`split` refuses a tree that already has marks, flags or overlap. To split a piece again, first make
it a plain document with `without_marks`.

### The measure
Your measure is given whole candidate pieces, with their context, overlap, label and marks, so it
can count rendered bytes, characters or tokens. Sizes needn't add up, but the same tree has to get
the same size. If the measure fails, `split` passes that failure on.

### The rules
`Rule {}` lets a node be cut anywhere. `Rule.header()` sets the first three of these fields, and
`Rule.heading(level)` sets the first four.

| Field | The node |
|-|-|
| `stays_whole` | is never cut. |
| `stays_with_next` | is in one piece with the first word or whole node after it, if both would fit. The spaces after that word may start the next piece. |
| `repeats` | is copied above its later siblings, to the end of its section or parent, unless no content is left of that where the piece or its overlap starts. It's never cut. |
| `section_level` | starts a section, which ends at the next sibling with that level or a smaller one. |
| `is_inline` | is part of running text, like a link, so its edges aren't preferred places to cut. |
| `is_content` | has something to read, which is the default. Set it to false for an empty anchor or a spacer, and the node counts as white space, with all that's inside it. It's then never cut, and isn't what a heading stays with. It's still measured and kept. |

### Where it cuts
Each piece ends at the last of the highest boundaries that fit. The highest are those between the
shallowest nodes, and among those, the ones before the smallest section level. Then, in text, come
blank lines, lines, sentences, words and characters.

Sentences are found by their punctuation. These marks belong to the sentence whose stop they follow:
- Any closing bracket does, even after a space, as in "( Stir. ) Pour."
- A `"`, `'`, `”`, `’` or `»` does if it comes straight after the stop.
- Any quotation mark does if it has white space after it and none before.
- A `»` does if it has a space or no-break space before it, and white space after.

### Overlap
With an `overlap` above zero, a piece starts, under its usual headings, with a copy of the end of
what was new in the piece before. That adds at most your amount to its size, counting any ancestors,
headings and headers that only the copy needs, but not the label.
- It starts as early as it can at a sentence or anything higher, or else at a word, and has some
  content. It never reaches back over the start of a section, or includes a node that repeats.
- It takes its room first, so there may be more pieces. But it shrinks or goes, so that the piece
  still reaches the end of its first new sentence, or of its first new word if no piece could.
- The first piece has none, and nor does one that starts a section. An oversized or blank piece
  neither has one nor gives one.

In any node, `text[..node.overlap_size]` is overlap, so you can grey it out or skip its search hits:

| The node | `mark` | `is_overlap` | `overlap_size` |
|-|-|-|-|
| is partly overlap and partly new | `:reopened` | false | the bytes of its own text that are overlap |
| is in the overlap, with nothing new | `:repeated` | true | all of its text |
| is a repeated heading or header, even inside such a node | `:repeated` | false | 0 |

### Labels
Your `label` function takes a piece's number and the count of pieces, and returns a node of your
own. It has to be a named function and not a closure. To give it more arguments, write
`label: part_of(title, _, _)`.

```stet
import local/docchunks { Node, Rule }

fn fraction(number: Int, count: Int) -> Node<Text> { Node.leaf("label", " ({number}/{count})") }

fn render(node: Node<Text>) -> Text { node.text + node.children.map(render).join("") }

fn main() {
  document = Node<Text>.leaf("p", "Boil the water. Warm the teapot. Add the leaves.")
  pieces = docchunks.split(document, 26, tree => render(tree).size, _ => Rule {}, label: fraction)
  for piece in pieces { Console.print(render(piece.tree)) }
}
```
```text
Boil the water.  (1/3)
Warm the teapot.  (2/3)
Add the leaves. (3/3)
```

- If there are several pieces, each has its label as the last child of its root, even if it's
  oversized or blank. A document that's one piece without labels gets none.
- All of a label is `:repeated`, and none is overlap. Your rules aren't asked about it, and it's
  never cut, flagged or copied into an overlap. It isn't content.
- It counts toward the limit, so there may be more pieces, and a node that fits alone but not with
  its label is oversized. Each piece has just the room that its own label leaves.
- So the count depends on itself, and `split` tries counts until one comes out true. Your function
  is also called for those that don't. The count is always at least 2, and the number is from 1 to
  the count.
- Sometimes no count comes out true, as when the end of a document fits with "(more)" but not with a
  longer "(the end)". Then just enough cuts are added to make the count true. Of those that would
  serve and do the least harm, a higher boundary is taken before a later one. The pieces still fit.

### Blank pieces
White space and nodes that aren't content are never dropped. Sometimes they would be all that's new
in a piece, as with the newline between `<body>` and `<h1>`.
1. The piece then goes on, to the last of the highest boundaries that fit and give it some content.
   It strands no heading to do so, and cuts a word only if that would have to be cut anyway.
2. If it can't, it joins the end of the piece before, if that one isn't oversized and still fits.
3. Otherwise it has `is_blank`. You can skip it when you send the pieces, but `rejoin` needs it.

### Oversized pieces
If a whole node or a single character doesn't fit with its context, it gets a piece of its own, and
both the node and the piece have `is_oversized`. That's decided without the flag, and `size` is then
measured with it. So the size may be within the limit if your measure gives a flagged node less, as
when it's sent as an attachment. Any limit is accepted, and if nothing fits under it, every piece is
oversized.

## Limits
**Context can crowd out the text.**
- Context is never dropped to make a piece fit, and neighboring characters that don't fit share one
  piece. So under a heading that leaves no room, alone or with the label, each paragraph is one
  oversized piece, which can be far over the limit. If you don't control the documents, repeat only
  short headings, as in `Rule { ..Rule.heading(1), repeats: render(node).size < 100 }`.
- Sibling nodes with `Rule.header()` pile up, since none ends the one before. Each piece repeats all
  the earlier ones, so thousands of captions in one parent make oversized pieces, and slowly. Give
  each its own parent, or use `Rule.heading`, which ends the section before it.

**Text is read by simple rules.**
- A typed "1. " or "Dr. " ends a sentence, unless a small letter follows.
- An inline anchor or footnote mark after a stop hides the sentence's end.
- A line ends only at LF or CR LF. A lone CR, a form feed or a Unicode line separator ranks as a
  space.
- A run of blank lines is cut at its end, and inside it only as a last resort, as a word is. That
  can make one more piece than was needed.

**A few cuts aren't the best ones.**
- With labels that differ in size, a run of nodes that stay with the next, and can't all stay
  together, may part two neighbors that would have fit.
- A cut that's added to make the count true may cut a word, leave a blank piece, make a piece
  oversized or strand a heading, if no better one serves.
- The search doesn't look past a boundary that doesn't fit. So if a tokenizer counts part of a word
  as more than all of it, a text that only just fits may still be cut.

**Two things are left to you.**
- `rejoin` checks the pieces' numbers, and that there's a node to continue wherever one is reopened.
  It can't tell that it's the same node, so it may join pieces of two documents with the same count.
- If a numbered item repeats, `first_number` gives the repeat's number. The numbers then skip, so
  show such a list with each item's own number.

**Some documents are slow.** The measure usually sees each part of a document 10 to 20 times. With a
cheap one, 10 MB of text takes about 0.3 seconds ([bench/main.stet](bench/main.stet)) and 140 MB of
memory. With an overlap, it sees each part two or three times as often. So it does with labels such
as "(2/7)", which also take a few copies of that memory. These cases cost much more:
- If the sizes of labels jump about with the count, a dozen counts may be tried.
- If a text's context leaves no room, the measure is called for each character, with all of that
  context.
- In a long run of nodes that stay with the next, each is measured with the rest of its piece. If
  none of them has content, each is measured with the rest of the run, so 16,000 take seconds.
  Labels make such a run about six times as slow.
- If there's text at each of hundreds of levels of nesting, each level gets a piece.

## What's proved and what's only tested
Stet proves the rules below of the pieces that `split` returns. They hold for any rules, overlap and
label, and for any measure that can't fail and has no side effects. The claims are in
[docchunks.stet](docchunks.stet), and those that tie them to your rules are on `Outline.new` in
[src/outline.stet](src/outline.stet).

### Proved of every document
- **Pieces fit.** Every piece fits the limit with its context, overlap and label counted, or is
  flagged. It's flagged only if it wouldn't fit without the flag, and its `size` is what your
  measure gives for it.
- **Only what can't be cut is oversized.** All that's new in an oversized piece is one flagged node.
  That's a whole node, or a stretch of one text in which no character would fit.
- **Nothing is lost.** Rejoining the pieces succeeds, and restores the document exactly. That
  `rejoin` refuses missing or shuffled pieces is only tested.
- **Pieces are well formed.** A node that stays whole, repeats or isn't content is never cut. Each
  piece has its ancestors, with their values and list numbers. Each repeated heading or header is a
  marked copy of an earlier sibling. That the right siblings are repeated, and no others, is only
  tested.
- **An overlap is a true copy.** It's an exact, marked copy of the end of what was new in the piece
  before, and adds no more than your amount. It has content, and doesn't start inside a word.
  Neither of the two pieces is oversized or blank. It's only tested that a piece has an overlap when
  it can, and that this starts as early as it can, leaves room for a sentence or a word, and stops
  at sections and at nodes that repeat.
- **Labels are true.** If you give a label and there are several pieces, each ends with just one,
  for its own number and the true count. All of it is marked as repeated, with no flag or overlap.
  Otherwise no piece has one. It's only tested that a document which is one piece without labels
  stays one, and that your rules aren't asked about a label.
- **Blank pieces say so.** A piece has `is_blank` just if nothing new in it is content.
- **Plain documents are accepted.** `split` refuses only a tree that has marks. That it always ends,
  and doesn't panic, is only tested. Its indexes are checked as it runs.

### Proved unless cuts may be added
Three more rules say where the cuts are. Without labels, they're proved of every document. With
labels, they aren't proved of a document that skips a count, as when labels that say 4 make more
than 4 pieces, and labels that say 5 make fewer than 5. Cuts may then be added, and nothing is
proved about where the document is cut or how many pieces it has. That only the needed cuts are
added is tested.

- **Headings aren't stranded.** No piece ends between a node that stays with the next and what
  follows it, if both would fit in a piece that starts at that node. What follows is the next word
  with the spaces after it, or the next whole node, with anything that this is itself kept with.
  The rest of this rule is only tested:
  - The two also stay together if they fit only without those spaces.
  - The word is left uncut, unless it would have to be cut anyway.
  - A run of headings stays together if it fits only because its first isn't a repeat.
  - With labels, the rule also holds for a node that has no content, and no node is parted from the
    rest of its run if all of that would fit.
- **Cuts are high.** Each cut is at the last of the highest boundaries that fit. To avoid a blank
  piece, a piece may go on to a lower one, or take in a blank stretch after its cut. The choice of a
  boundary inside a word, or between a node and what it stays with, is only tested.
- **No piece is blank needlessly.** No piece is blank if it could have gone on to the end of a word
  or node with some content. Nor is it blank if it would have fit in the piece before, unless that's
  oversized. It's only tested that it goes on to a boundary inside a word, or between a node and
  what that stays with, just when it should.

### What the proofs leave out
- Reading the text is only tested. That means finding where characters, words and sentences end,
  ranking the boundaries, and telling content from white space and from nodes that aren't content.
- "Would fit" counts the label that the piece would have. It counts the overlap too, except in
  asking whether a heading would fit with what follows, or a blank piece could have gone on. If your
  measure can give a longer piece a smaller size, the piece has to fit at each boundary on the way.
- The proofs are checked for nodes whose values are Text. They cover the calls that return, and take
  it that a piece can be built and measured between any two boundaries.

### How it's tested
The tests use examples and random documents, whose texts have accents, emoji, CR LF, quotes and
Japanese full stops. Every closing bracket and quotation mark in Unicode is tried. The measures
count text, charge more or less for marks and flags, round up, or jump about as a tokenizer does.
Except under that last kind, the pieces are compared with a slow model's. Pieces with overlap aren't
compared under the one that rounds either.

Labels are tried with a fixed size, one that grows, a long last one and two that jump about. If cuts
were added, one piece fewer has to be too few, and the model's own cuts have to stay. If just one
was added and there's no overlap, it has to be the best that would serve. If labels differ in size
and there's a run of three or more nodes that stay with the next, the pieces aren't compared. Such
runs have their own tests for stranding, as do nodes with no content.

## Working on the package
Run `stet test` after an edit. Before a change lands, `stet prove --thorough` and
`stet test --thorough --scripts` have to pass. [NOTES.md](NOTES.md) has the rules that must always
hold, and the finer ones that this page leaves out.

A split has three stages, which [src/splitter.stet](src/splitter.stet) ties together.
1. `outline` lays the document out as a row of positions, and ranks the boundaries between them.
2. `plan` chooses a span of positions for each piece. `bond` and `binding` keep nodes with what
   follows, `reach` finds the highest boundary that fits, `blank` and `join` avoid blank pieces, and
   `overlap` chooses what's copied. With labels, `count` looks for the true count, and `added` adds
   cuts if there's none.
3. `excerpt` builds each span's tree, and `label` ends it with its label.

The files in tests/ hold examples, and those in tests/generated/ try random documents or every short
one of some shape. The slow model, the checks and the other helpers are in tests/support/.
