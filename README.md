# docchunks

Cuts a document tree into consecutive pieces under a size limit, to send as short messages or to
index a piece at a time. You give it a tree, a way to measure one, and a rule for each node. Each
piece is a standalone tree: its ancestors are reopened, its headings and table headers are repeated
and marked, and its list numbers carry on.

## Getting started
Add it with `stet add PATH/TO/docchunks local/docchunks`, and then:

```stet
import local/docchunks { Node, Rule }

type Kind = block | heading | item

fn rule_for(node: Node<Kind>) -> Rule {
  match node.value {
    :heading => Rule.heading(1)
    :item => Rule { stays_whole: true }
    :block => Rule {}
  }
}

fn render(node: Node<Kind>) -> Text {
  label = node.number.map(number => "{number}. ") else ""
  match node.value {
    :heading => "# {node.text}{if node.mark == :repeated { " (cont.)" } else { "" }}\n"
    :item => "{label}{node.text}\n"
    :block => node.children.map(render).join("")
  }
}

fn main() {
  steps = ["Boil the water", "Warm the pot", "Add the leaves"]
  document = Node<Kind>.branch(:block, [
    Node.leaf(:heading, "Tea"),
    Node.numbered(:block, steps.map(step => Node.leaf(Kind.item, step))),
  ])

  for piece in docchunks.split(document, 40, tree => render(tree).size, rule_for) {
    if piece.is_oversized { Log.line("piece {piece.number} is over the limit") }
    Console.print(render(piece.tree))
  }
}
```
```text
# Tea
1. Boil the water
2. Warm the pot

# Tea (cont.)
3. Add the leaves
```

[demo/main.stet](demo/main.stet) is a longer example, with two levels of headings and a table.

## Calls
`split(document, limit, measure, rule_for)` returns one or more pieces. Each has its `tree`, its
`size`, `is_oversized`, `is_blank`, and its `number` out of `count`. Add `overlap: 200` to have each
piece start with the end of the one before, up to 200 by your measure. Add `label: your_function` to
have each end with a label such as "(2/7)".

`rejoin(pieces)` drops the repeats, overlaps and labels, and returns the document. It fails if a
piece is missing or out of order.

**The tree.** A `Node<T>` has a `value` of your own type, some `text`, and then its `children`. Only
text and children are cut, and the value is copied into each piece that has a part of the node.
`Node.numbered(value, items, start)` gives each item a `number`, which it keeps in every piece, and
`list.first_number()` is the one that a piece's list starts at. In a piece, a node's `mark` is:

| Mark | Meaning |
|-|-|
| `:original` | It appears here for the first time. |
| `:reopened` | It began in an earlier piece. Its value and number are repeats, and its text is new, apart from any overlap. |
| `:repeated` | It's only here as context, overlap or a label, as is everything inside it. |

**The measure** is given whole candidate pieces, with their context, overlap, label and marks, so it
can count rendered bytes, characters or tokens. Sizes needn't add up, but the same tree has to get
the same size. If the measure fails, `split` passes that failure on.

**The rules.** `Rule {}` lets a node be cut anywhere. `Rule.header()` sets the first three of these
fields, and `Rule.heading(level)` the first four.

| Field | The node |
|-|-|
| `stays_whole` | is never cut. |
| `stays_with_next` | is in one piece with the first word or whole node after it, if both would fit. The spaces after that word may start the next piece. |
| `repeats` | is copied above its later siblings, to the end of its section or parent, unless no content is left of that where the piece or its overlap starts. It's never cut. |
| `section_level` | starts a section, which ends at the next sibling with that level or a smaller one. |
| `is_inline` | is part of running text, like a link, so its edges aren't preferred places to cut. |
| `is_content` | has something to read, which is the default. Set it to false for an empty anchor or a spacer, and the node counts as white space, with all that's inside it. It's then never cut, and isn't what a heading stays with. It's still measured and kept. |

**Where it cuts.** Each piece ends at the last of the highest boundaries that fit. Highest are those
between the shallowest nodes, and among those, the ones before the smallest section level. Then, in
text, come blank lines, lines, sentences, words and characters.

Sentences are found by punctuation alone. These marks belong to the sentence whose stop they follow:
any closing bracket; `"`, `'`, `”`, `’` or `»` straight after the stop; any quotation mark with
white space after it and none before; and a `»` with a space or no-break space before it and white
space after. A typed "1. " or "Dr. " ends a sentence, unless a small letter follows. An inline
anchor or footnote mark after a stop hides the sentence's end. A run of blank lines is cut at its
end, and inside it only as a last resort, as a word is.

**Overlap.** With an `overlap` above zero, a piece starts, under its usual headings, with a copy of
the end of what was new in the piece before. That adds at most your amount to its size, counting any
ancestors, headings and headers that only the copy needs.
- It starts as early as it can at a sentence or anything higher, or else at a word, and has some
  content. It never reaches back over the start of a section, or includes a node that repeats.
- It takes its room first, so there may be more pieces. But it shrinks or goes, so that the piece
  still reaches the end of its first new sentence, or of its first new word if no piece could.
- The first piece has none, and nor does one that starts a section. An oversized or blank piece
  neither has one nor gives one.

In any node, `text[..node.overlap_size]` is overlap, so you can grey it out or skip its search hits:

| The node | `mark` | `is_overlap` | `overlap_size` |
|-|-|-|-|
| is partly overlap and partly new | `:reopened` | false | the bytes of its own text that are overlap |
| is in the overlap, with nothing new | `:repeated` | true | all of its text |
| is a repeated heading or header, even inside such a node | `:repeated` | false | 0 |

**Labels.** `label` takes a piece's number and the count of pieces, and returns a node of your own.
It's a named function and not a closure. To give it more, write `label: part_of(title, _, _)`.

```stet
import local/docchunks { Node, Rule }

fn fraction(number: Int, count: Int) -> Node<Text> { Node.leaf("label", " ({number}/{count})") }

fn render(node: Node<Text>) -> Text { node.text + node.children.map(render).join("") }

fn main() {
  document = Node<Text>.leaf("p", "Boil the water. Warm the teapot. Add the leaves.")
  pieces = docchunks.split(document, 26, tree => render(tree).size, _ => Rule {}, label: fraction)
  for piece in pieces { Console.print(render(piece.tree)) }
}
```
```text
Boil the water.  (1/3)
Warm the teapot.  (2/3)
Add the leaves. (3/3)
```

- If there are several pieces, each has its label as the last child of its root, even if it's
  oversized or blank. A document that's one piece without labels gets none.
- All of a label is `:repeated`, and none is overlap. Your rules aren't asked about it, and it's
  never cut, flagged or copied into an overlap. It isn't content.
- It counts toward the limit, so there may be more pieces, and a node that fits alone but not with
  its label is oversized. Each piece has just the room that its own label leaves.
- So the count depends on itself, and `split` tries counts until one comes out true. Your function
  is also called for those that don't, always with a number from 1 to the count.
- Sometimes none does, as when the end of a document fits with "(more)" but not with a longer
  "(the end)". Then just enough cuts are added to make the count true. Of those that would serve
  and do the least harm, a higher boundary is taken before a later one. The pieces still fit.

**Blank pieces.** White space and nodes that aren't content are never dropped. Where they would be
all that's new in a piece, as with the newline between `<body>` and `<h1>`:
1. The piece goes on, to the last of the highest boundaries that fit and give it some content. It
   strands no heading to do so, and cuts a word only if that would have to be cut anyway.
2. If it can't, it joins the end of the piece before, if that one isn't oversized and still fits.
3. Otherwise it has `is_blank`. You can skip it when you send the pieces, but `rejoin` needs it.

**Oversized pieces.** If a whole node or a single character doesn't fit with its context, it gets a
piece of its own, and both the node and the piece have `is_oversized`. That's decided without the
flag, and `size` is then measured with it. Neighboring characters that don't fit share one piece, so
it can be far over the limit. Context is never dropped, so a huge heading makes each paragraph of
its section one oversized piece. If you don't control the documents, repeat only short ones, as in
`Rule { ..Rule.heading(1), repeats: render(node).size < 100 }`.

**Cost.** The measure usually sees each part of a document 10 to 20 times. With a cheap one, 10 MB
of text takes about 0.3 seconds ([bench/main.stet](bench/main.stet)) and 140 MB of memory. With
an overlap, it sees each part two or three times as often. So it does with labels such as "(2/7)",
which also take a few copies of that memory. These cost much more:
- Labels whose sizes jump about with the count, since a dozen counts may then be tried.
- A text whose context leaves no room. The measure is called for each character, with all of that
  context.
- A long run of nodes that stay with the next. Each is measured with the rest of its piece. If
  none of them has content, each is measured with the rest of the run, so 16,000 take seconds.
- Text at each of hundreds of levels of nesting, since each level then gets a piece.

## What's proved and what's tested
The rules below are proved of the pieces that `split` returns, for any rules, overlap and label, and
any measure that can't fail and has no side effects. The claims are in
[docchunks.stet](docchunks.stet), and those that tie them to your rules are on `Outline.new` in
[src/outline.stet](src/outline.stet).

| Proved | Only tested |
|-|-|
| Every piece fits the limit with its context, overlap and label counted, or is flagged. It's flagged only if it wouldn't fit without the flag, and its `size` is what your measure gives for it. | |
| All that's new in an oversized piece is one flagged node: a whole node, or a stretch of one text in which no character would fit. | |
| Rejoining the pieces succeeds, and restores the document exactly. | That `rejoin` refuses missing or shuffled pieces. |
| A node that stays whole, repeats or isn't content is never cut. Each piece has its ancestors, with their values and list numbers. Each repeated heading or header is a marked copy of an earlier sibling. | That the right siblings are repeated, and no others. |
| An overlap is an exact, marked copy of the end of what was new in the piece before, and adds no more than your amount. It has content, and doesn't start inside a word. Neither of the two pieces is oversized or blank. | That a piece has an overlap when it can, and that this starts as early as it can, leaves room for a sentence or a word, and stops at sections and at nodes that repeat. |
| If you give a label and there are several pieces, each ends with just one, for its own number and the true count. All of it is marked as repeated, with no flag or overlap. Otherwise no piece has one. | That a document which is one piece without labels stays one, and that your rules aren't asked about a label. |
| A piece has `is_blank` just if nothing new in it is content. | |
| `split` refuses only a tree that has marks. | That it always ends, and doesn't panic. Its indexes are checked as it runs. |

Three more rules say where the cuts are. **With labels, these three aren't proved of every
document.** If labels that say 4 make more than 4 pieces, and labels that say 5 make fewer than 5,
cuts may be added to make the count true. For a document with any such pair of counts, nothing is
proved about where it's cut or how many pieces it has. That only the needed cuts are added is
tested.

| Proved | Only tested |
|-|-|
| No piece ends between a node that stays with the next and what follows it, if both would fit in a piece that starts at that node. What follows is the next word with the spaces after it, or the next whole node, with anything that this is itself kept with. | That they stay together if they fit only without those spaces. That the word is left uncut, and what happens if it has to be cut. A run of headings that fits only because its first isn't a repeat. With labels, a node that has no content, and that a run that can't all stay together parts no node from a rest of it that would fit. |
| Each cut is at the last of the highest boundaries that fit. To avoid a blank piece, a piece may go on to a lower one, or take in a blank stretch after its cut. | The choice of a boundary inside a word, or between a node and what it stays with. |
| No piece is blank if it could have gone on to the end of a word or node with some content, or would have fit in the piece before, unless that's oversized. | Going on to one of those same boundaries, and that a word is cut for this just when it has to be. |

These limits apply to both tables:
- Reading the text is only tested. That's finding where characters, words and sentences end, ranking
  the boundaries, and telling content from white space and from nodes that aren't content.
- "Would fit" counts the label that the piece would have. It counts the overlap too, except in
  asking whether a heading would fit with what follows, or a blank piece could have gone on. If your
  measure can give a longer piece a smaller size, it means at each boundary on the way too.
- The proofs are checked for nodes whose values are Text. They cover the calls that return, and take
  it that a piece can be built and measured between any two boundaries.

The tests use examples and random documents, whose texts have accents, emoji, CR LF, quotes and
Japanese full stops. Every closing bracket and quotation mark in Unicode is tried. The measures
count text, charge more or less for marks and flags, round up, or jump about as a tokenizer does.
Except under that last kind, the pieces are compared with a slow model's. Pieces with overlap aren't
compared under the one that rounds either.

Labels are tried with a fixed size, one that grows, a long last one and two that jump about. If cuts
were added, one piece fewer has to be too few, and the model's own cuts have to stay. If just one
was added and there's no overlap, it has to be the best that would serve. If labels differ in size
and there's a run of three or more nodes that stay with the next, the pieces aren't compared. Such
runs have their own tests for stranding, as do nodes with no content.
