// Random documents, in which any node may have any mix of rules, and measures for them.

import docchunks { Node, Rule }
import random { Rng }

pub data Tag { id: Int, rule: Rule }

pub type Limit = Int where -1 <= it <= 60

pub fn rule_of(node: Node<Tag>) -> Rule { node.value.rule }

pub fn document(seed: Int) -> Node<Tag> {
  var rng = random.new(seed), last_id = 0
  random_node(edit rng, edit last_id, 0)
}

fn random_node(edit rng: Rng, edit last_id: Int, depth: Int) -> Node<Tag> {
  last_id += 1
  var node = Node.leaf(Tag { id: last_id, rule: random_rule(edit rng) })
  if rng.chance(0.2) { node.number = rng.below(9) }
  if depth == 0 or (depth < 3 and rng.chance(0.35)) {
    for _ in 0..rng.below(8 - depth * 2) {
      node.children.push(random_node(edit rng, edit last_id, depth + 1))
    }
  }

  if node.children.is_empty() or rng.chance(0.2) {
    letters = "aaaBé雨.   \n".char_list()
    for _ in 0..rng.below(10) { node.text.push_char(letters[rng.below(letters.size)]) }
  }

  node
}

fn random_rule(edit rng: Rng) -> Rule {
  level = u8(rng.below(3))
  if rng.chance(0.1) { return Rule.heading(level) }
  Rule {
    stays_whole: rng.chance(0.1),
    stays_with_next: rng.chance(0.15),
    repeats: rng.chance(0.05),
    section_level: if rng.chance(0.1) { level } else { none },
    is_inline: rng.chance(0.3),
  }
}

// Counts the text, and one more for each node.
pub fn steady_size(node: Node<Tag>) -> Int {
  1 + node.text.size + node.children.sum(child => steady_size(child))
}

// Like a tokenizer, this may give a longer text a smaller size. It also charges for marks.
pub fn erratic_size(node: Node<Tag>) -> Int {
  node.text.size * 7 % 11 + Int(node.mark) + node.children.sum(child => erratic_size(child))
}
