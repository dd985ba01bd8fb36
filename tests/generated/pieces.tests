// The rules that can be read straight off the pieces, tried on random documents.

import docchunks { Node }
import ../support/sample { Tag, Trial }

// Lists the nodes that aren't repeats, without looking inside those that can't be cut.
fn new_nodes(node: Node<Tag>) -> List<Node<Tag>> {
  if node.mark == :repeated { return [] }
  var nodes: List<Node<Tag>> = [node]
  if not is_whole(node) { nodes.append(node.children.flat_map(new_nodes)) }
  nodes
}

fn is_whole(node: Node<Tag>) -> Bool {
  rule = node.value.rule
  rule.stays_whole or rule.repeats or not rule.is_content
}

fn without_flags(node: Node<Tag>) -> Node<Tag> {
  Node { ..node, is_oversized: false, children: node.children.map(without_flags) }
}

test "a piece fits, or all that's new in it is one flagged node" (trial: Trial) {
  for piece in trial.pieces() {
    expect piece.size == trial.measure.size(piece.tree)
    expect piece.is_oversized == (trial.measure.size(without_flags(piece.tree)) > trial.limit)
    if trial.measure != :abridged { expect piece.is_oversized == (piece.size > trial.limit) }

    nodes = new_nodes(piece.tree)
    content = nodes.filter(node => is_whole(node) or node.text != "" or node.children.is_empty())
    flagged = nodes.filter(node => node.is_oversized)
    if piece.is_oversized {
      expect flagged.size == 1 and flagged == content
    } else {
      expect flagged.is_empty()
    }
  }
}

test "the pieces rejoin to the document" (trial: Trial) {
  expect docchunks.rejoin(trial.pieces()) == trial.document()
}

test "each node is an original once, in order, and a whole one is complete there" (trial: Trial) {
  expected = new_nodes(trial.document())
  originals =
    trial.pieces().flat_map(piece => new_nodes(piece.tree)).filter(node => node.mark == :original)
  expect originals.map(node => node.value.id) == expected.map(node => node.value.id)
  for index, node in originals {
    if is_whole(node) { expect node.without_marks() == expected[index] }
  }
}

fn is_white_space(text: Str) -> Bool {
  text.chars.all(c => c is ' ' | '\t' | '\r' | '\n' | '\u{3000}')
}

// This looks only at the node itself, unless it's whole.
fn has_content(node: Node<Tag>) -> Bool {
  if not node.value.rule.is_content { return false }
  if node.children.is_empty() { return node.text == "" or not is_white_space(node.text) }
  is_whole(node) or not is_white_space(node.text)
}

test "a piece says that it's blank just if there's nothing new to read in it" (trial: Trial) {
  for piece in trial.pieces() {
    expect piece.is_blank == not new_nodes(piece.tree).any(has_content)
  }
}
