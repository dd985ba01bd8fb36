import docchunks { Node, Rule }
import ./support/notation { fraction, rule_for, text_size }

test "the measuring for each piece doesn't grow with the document" {
  sentence = "The keeper walks the row of hives at dawn. "
  document = Node<Text>.branch("doc", [
    Node.leaf("h1", "Hives"),
    Node.leaf("p", sentence.repeat(10_000)),
    Node.branch("table", List.filled(10_000, Node<Text>.leaf("tr", sentence))),
  ])

  var sizes = List<Int>()
  pieces = docchunks.split(document, 1_000, tree => {
    size = text_size(tree)
    sizes.push(size)
    size
  }, rule_for)

  expect docchunks.rejoin(pieces) == document
  expect sizes.size <= 25 * pieces.size and sizes.sum() <= 15 * text_size(document)
}

test "a tree may be thousands of levels deep" {
  var document = Node<Text>.leaf("p", "aa bb")
  for _ in 0..5_000 { document = Node.branch("div", [document]) }
  pieces = docchunks.split(document, 3, text_size, rule_for)
  expect pieces.size == 2 and docchunks.rejoin(pieces) == document
}

test "in a long run of nodes that stay with the next, each costs about one call of the measure" {
  document = Node<Text>.branch("doc", List.filled(2_000, Node<Text>.leaf("lead", "a")))
  var calls = 0
  pieces = docchunks.split(document, 100, tree => {
    calls += 1
    text_size(tree)
  }, rule_for)

  expect pieces.size == 20 and calls <= 2_200
}

test "in a long run of headings, each costs only a few calls of the measure" {
  document = Node<Text>.branch("doc", List.filled(2_000, Node<Text>.leaf("h1", "a")))
  var calls = 0
  pieces = docchunks.split(document, 100, tree => {
    calls += 1
    text_size(tree)
  }, rule_for)

  expect pieces.size == 20 and calls <= 6_200
}

// Minified JSON, in which each key stays with its value.
test "keys in a text with no spaces aren't each measured with all the rest of it" {
  pair: List<Node<Text>> = [Node.leaf("key", "\"id\":"), Node.leaf("span", "1234,")]
  document = Node<Text>.branch("p", List.filled(1_000, pair).flat_map(nodes => nodes))
  var measured = 0
  _ = docchunks.split(document, 100, tree => {
    measured += text_size(tree)
    text_size(tree)
  }, rule_for)

  expect measured <= 20 * text_size(document)
}

fn each_rule() -> Rule {
  Rule {
    stays_whole: each(false, true),
    stays_with_next: each(false, true),
    is_inline: each(false, true),
  }
}

test "in a long row of small nodes, with any rules, nothing much larger than a piece is measured" {
  pair: List<Node<Rule>> = [
    Node.leaf(each_rule(), each("a", "a ")),
    Node.leaf(each_rule(), each("", " ", "aa")),
  ]

  document = Node.branch(Rule {}, List.filled(100, pair).flat_map(nodes => nodes))
  limit = 10
  _ = docchunks.split(
    document,
    limit,
    tree => {
      size = text_size(tree)
      expect size <= 3 * limit
      size
    },
    node => node.value,
  )
}

// Under the heading's repeat, with its "(cont.)", each of these is oversized and blank. All of them
// join the heading.
test "a long run of blank nodes that join one piece aren't each measured with all the others" {
  gaps = List.filled(2_000, Node<Text>.leaf("t", "\n"))
  document = Node<Text>.branch("doc", [
    Node.leaf("h1", "Tea"),
    Node.branch("div", gaps + [Node<Text>.leaf("pre", "Stir.")]),
  ])

  var measured = 0
  pieces = docchunks.split(document, 5, tree => {
    measured += text_size(tree)
    trimmed_size(tree)
  }, rule_for)

  expect pieces.map(piece => text_size(piece.tree)) == [2_003, 8]
  expect measured <= 50 * text_size(document)
}

fn trimmed_size(node: Node<Text>) -> Int {
  suffix = if node.mark == :repeated { " (cont.)" } else { "" }
  suffix.size + node.text.trim().size + node.children.sum(child => trimmed_size(child))
}

test "a long run of newlines is cut into full blank pieces, with little measuring for each" {
  newlines = List.filled(200_000, Node<Text>.leaf(each("t", "span"), "\n"))
  document = Node<Text>.branch("doc", newlines + [Node<Text>.leaf("p", "Stir.")])
  var measured = 0
  pieces = docchunks.split(document, 100, tree => {
    measured += text_size(tree)
    text_size(tree)
  }, rule_for)

  expect pieces.map(piece => (piece.size, piece.is_blank))
    == List.filled(2_000, (100, true)) + [(5, false)]
  expect docchunks.rejoin(pieces) == document and measured <= 20 * text_size(document)
}

fn node_count(node: Node<Text>) -> Int { 1 + node.children.sum(child => node_count(child)) }

test "the measuring for each node doesn't grow with a run of blank ones, of any kind" {
  gap = Node<Text>.leaf(each("t", "span", "anchor", "pin"), each("\n", "          "))
  item = if each(false, true) { gap } else { Node.branch("div", [gap, Node.leaf("anchor")]) }
  before = Node<Text>.leaf(each("h1", "p"), "Tea")
  after = Node<Text>.leaf("p", each("Stir.", "Stirrrrrrrrrr."))
  document = Node<Text>.branch("doc", [before] + List.filled(1_000, item) + [after])
  var measured = 0
  _ = docchunks.split(document, 8, tree => {
    measured += node_count(tree)
    text_size(tree)
  }, rule_for)

  expect measured <= 100 * node_count(document)
}

test "a million sentences overlap by 20 in each piece" {
  set_time_limit(120s)
  document = Node<Text>.branch("doc", [Node.leaf("p", "Go on. ".repeat(1_000_000))])
  pieces = docchunks.split(document, 700, text_size, rule_for, overlap: 140)
  expect pieces.map(piece => (Int(piece.tree.children[0].overlap_size), piece.size))
    == [(0, 700)] + List.filled(12_498, (140, 700)) + [(140, 560)]
  expect not pieces.any(piece => piece.is_blank or piece.is_oversized)
  expect docchunks.rejoin(pieces) == document
}

test "with any overlap, the measuring for each piece doesn't grow with the document" {
  unit = each("Go on. ", "go on ", "a", "Go on.{" ".repeat(300)}")
  name = each("p", "tr", "span")
  document = Node<Text>.branch("doc", List.filled(30_000 / unit.size, Node<Text>.leaf(name, unit)))
  var measured = 0
  _ = docchunks.split(document, 200, tree => {
    measured += text_size(tree)
    text_size(tree)
  }, rule_for, each(40, 1_000_000))

  expect measured <= 60 * text_size(document)
}

test "a hundred thousand pieces each get their label" {
  set_time_limit(120s)
  document = Node<Text>.branch("doc", List.filled(100_000, Node<Text>.leaf("pre", "a".repeat(60))))
  pieces = docchunks.split(document, 100, text_size, rule_for, label: fraction)
  expect pieces.map(piece => piece.tree.children[1].text)
    == List.filled_by(100_000, index => " ({index + 1}/100000)")
  expect pieces[0].size == 71 and pieces[99_999].size == 76
  expect docchunks.rejoin(pieces) == document
}

fn uneven(number: Int, count: Int) -> Node<Text> {
  Node.leaf("n", "#".repeat((number * number + count) % 7))
}

test "with labels of any size, the measuring for each piece doesn't grow with the document" {
  unit: List<Node<Text>> = match each(0..5) {
    0 => [Node.leaf("span", "Go on. ")]
    1 => [Node.leaf("h1", "Tea"), Node.leaf("pre", "a".repeat(34))]
    2 => [Node.leaf("h1", "Tea"), Node.leaf("p", "Go on. ".repeat(9))]
    3 => [Node.leaf("lead", "aaaaa")]
    else => [Node.leaf("t", "\n")]
  }

  document = Node<Text>.branch("doc", List.filled(2_000, unit).join([]))

  // If a label's size jumps about with the count, a dozen counts may be tried before one is true.
  is_uneven = each(false, true)
  times_over = if is_uneven { 600 } else { 100 }
  var measured = 0
  pieces = docchunks.split(
    document,
    40,
    tree => {
      measured += text_size(tree)
      text_size(tree)
    },
    rule_for,
    label: if is_uneven { uneven } else { fraction },
  )

  expect docchunks.rejoin(pieces) == document and measured <= times_over * text_size(document)
}
