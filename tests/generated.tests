// The rules that can be read straight off the pieces, tried on random documents.

import docchunks { Node, Piece }
import ./sample { Limit, Script, Tag, erratic_size, rule_of, steady_size }

data Trial { seed: Int, script: Script, limit: Limit, is_erratic: Bool }

fn Trial.document(self) -> Node<Tag> { sample.document(@seed, @script) }

fn Trial.measure(self, node: Node<Tag>) -> Int {
  if @is_erratic { erratic_size(node) } else { steady_size(node) }
}

fn Trial.pieces(self) -> List<Piece<Tag>> {
  docchunks.split(@document(), @limit, node => @measure(node), rule_of)
}

// Lists the nodes that aren't repeats, without looking inside those that can't be cut.
fn new_nodes(node: Node<Tag>) -> List<Node<Tag>> {
  if node.mark == :repeated { return [] }
  var nodes: List<Node<Tag>> = [node]
  if not is_whole(node) { nodes.append(node.children.flat_map(new_nodes)) }
  nodes
}

fn is_whole(node: Node<Tag>) -> Bool { node.value.rule.stays_whole or node.value.rule.repeats }

test "a piece fits, or all that's new in it is one flagged node" (trial: Trial) {
  for piece in trial.pieces() {
    expect piece.size == trial.measure(piece.tree)
    expect piece.is_oversized == (piece.size > trial.limit)

    nodes = new_nodes(piece.tree)
    content = nodes.filter(node => is_whole(node) or node.text != "" or node.children.is_empty())
    flagged = nodes.filter(node => node.is_oversized)
    if piece.is_oversized {
      expect flagged.size == 1 and flagged == content
    } else {
      expect flagged.is_empty()
    }
  }
}

test "the pieces rejoin to the document" (trial: Trial) {
  expect docchunks.rejoin(trial.pieces()) == trial.document()
}

test "each node is an original once, in order, and a whole one is complete there" (trial: Trial) {
  expected = new_nodes(trial.document())
  originals =
    trial.pieces().flat_map(piece => new_nodes(piece.tree)).filter(node => node.mark == :original)
  expect originals.map(node => node.value.id) == expected.map(node => node.value.id)
  for index, node in originals {
    if is_whole(node) { expect node.without_marks() == expected[index] }
  }
}
