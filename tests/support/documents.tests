// Makes documents of particular shapes, which random ones seldom have.

import docchunks { Node, Rule }
import random
import ./sample { Tag }

pub fn leaf(text: Text, rule: Rule = Rule {}) -> Node<Tag> { Node.leaf(Tag { id: 0, rule }, text) }

// Also gives each node in the tree an id of its own, in document order.
pub fn branch(children: List<Node<Tag>>, text: Text = "") -> Node<Tag> {
  var node = Node { ..leaf(text), children }, last_id = 0
  give_ids(edit node, edit last_id)
  node
}

fn give_ids(edit node: Node<Tag>, edit last_id: Int) {
  last_id += 1
  node.value.id = last_id
  for edit child in node.children { give_ids(edit child, edit last_id) }
}

// Makes four texts, each of which may be in a node of its own with what comes before it. That may
// be some newlines, and then it's a run of nodes that stay with the next, of which `with_content`
// is the share that have content.
pub fn runs(seed: Int, shortest: Int, longest: Int, with_content: F64) -> List<Node<Tag>> {
  var rng = random.new(seed), nodes = List<Node<Tag>>()
  for _ in 0..4 {
    var group = List<Node<Tag>>()
    if rng.chance(0.5) { group.push(leaf("\n".repeat(1 + rng.below(3)))) }
    for _ in 0..shortest + rng.below(longest - shortest + 1) {
      rule = Rule { stays_with_next: true, stays_whole: true, is_content: rng.chance(with_content) }
      group.push(leaf("B".repeat(1 + rng.below(4)), rule))
    }

    group.push(leaf("a".repeat(1 + rng.below(9)) + " a".repeat(rng.below(3))))
    if rng.chance(0.5) { nodes.push(branch(group)) } else { nodes.append(group) }
  }

  nodes
}
