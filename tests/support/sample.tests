// Random documents, in which any node may have any mix of rules, and measures for them.

import docchunks { Node, Piece, Rule }
import random { Rng }

pub data Tag { id: Int, rule: Rule }

pub type Limit = Int where -1 <= it <= 60
pub type Amount = Int where -1 <= it <= 70

// Each of these is one character to a reader, whichever of the others are beside it.
pub const letters =
  "a|B|é|雨|e\u{301}|🇫🇷|👩\u{200d}🔬|.|?|。|！|\"|)|」|】|“|»| |\t|\u{3000}|\u{a0}|\n|\r\n".split(
    '|'
  ).map(letter => "{letter}")

// These join with their neighbors, so a character may run from one node into the next.
const fragments: List<Text> = ["\r", "\n", "\u{301}", "\u{200d}", "🇫", "👩", "\u{600}"]

const plain_letters = "aaaBé雨.   \n".chars.map(letter => "{letter}")

pub type Script = plain | varied | fragmented

pub fn document(seed: Int, script: Script) -> Node<Tag> {
  alphabet = match script {
    :plain => plain_letters
    :varied => plain_letters + letters
    :fragmented => plain_letters + fragments
  }

  var rng = random.new(seed), last_id = 0
  random_node(edit rng, edit last_id, 0, alphabet)
}

fn random_node(edit rng: Rng, edit last_id: Int, depth: Int, alphabet: [Text]) -> Node<Tag> {
  last_id += 1
  var node = Node.leaf(Tag { id: last_id, rule: random_rule(edit rng, depth) })
  if rng.chance(0.2) { node.number = rng.below(9) }
  if depth == 0 or (depth < 3 and rng.chance(0.35)) {
    for _ in 0..rng.below(8 - depth * 2) {
      node.children.push(random_node(edit rng, edit last_id, depth + 1, alphabet))
    }
  }

  if node.children.is_empty() or rng.chance(0.2) {
    for _ in 0..rng.below(10) { node.text.add(alphabet[rng.below(alphabet.size)]) }
  }

  node
}

fn random_rule(edit rng: Rng, depth: Int) -> Rule {
  level = u8(rng.below(3))
  if rng.chance(0.1) { return Rule.heading(level) }
  Rule {
    stays_whole: rng.chance(0.1),
    stays_with_next: rng.chance(0.15),
    repeats: rng.chance(0.05),
    section_level: if rng.chance(0.1) { level } else { none },
    is_inline: rng.chance(0.3),
    // A root that isn't content would leave nothing to cut.
    is_content: depth == 0 or rng.chance(0.9),
  }
}

// Each of these counts the text, and one more for each node.
// - continued: a repeat or a reopened node costs more than its original, as with "(cont.)".
// - abridged: a repeat's text is left out, and so is all of an oversized node.
// - erratic: like a tokenizer, it may give a longer text a smaller size. It also charges for marks.
// - rounded: it counts in twos, so what a part adds depends on the rest.
pub type Measure = steady | continued | abridged | erratic | rounded

pub fn Measure.size(self, node: Node<Tag>) -> Int {
  if self == :abridged and node.is_oversized { return 0 }
  own = match self {
    :steady => 1 + node.text.size
    :continued => 1 + node.text.size + 6 * Int(node.mark)
    :abridged => 1 + if node.mark == :repeated { 0 } else { node.text.size }
    :erratic => node.text.size * 7 % 11 + Int(node.mark)
    :rounded => return Measure.steady.size(node).ceil_div(2)
  }

  own + node.children.sum(child => @size(child))
}

// Each of these has a text of some length, and a child that holds its two numbers.
// - fixed: it's always as long.
// - growing: it grows with both numbers as digits do, but at 3 and 6 rather than 10 and 100.
// - ending: the last is the longest.
// - jumpy: its length has no order.
// - uneven: its length has no order up to number 12, and doesn't depend on the count.
pub type Label = fixed | growing | ending | jumpy | uneven

pub fn Label.node(self, number: Int, count: Int) -> Node<Tag> {
  require 1 <= number <= count and count >= 2

  length = match self {
    :fixed => 1
    :growing => min(number / 3, 2) + min(count / 3, 2)
    :ending => if number == count { 6 } else { 0 }
    :jumpy => (number * 5 + count * 3) % 7
    :uneven => if number <= 12 { number * 5 % 7 } else { 3 }
  }

  // No document has these ids.
  Node {
    value: Tag { id: -number, rule: Rule {} },
    text: "#".repeat(length),
    children: [Node.leaf(Tag { id: -count, rule: Rule {} })],
  }
}

fn label_node(label: Label, number: Int, count: Int) -> Node<Tag> { label.node(number, count) }

pub fn Measure.split(
  self,
  document: Node<Tag>,
  limit: Int,
  overlap: Int = 0,
  label: Label? = none,
) -> List<Piece<Tag>> {
  make = label.map(kind => label_node(kind, _, _))
  docchunks.split(document, limit, node => @size(node), node => node.value.rule, overlap, make)
}

// A random document, and how it's split.
pub data Trial { seed: Int, script: Script, limit: Limit, measure: Measure }

pub fn Trial.document(self) -> Node<Tag> { document(@seed, @script) }

pub fn Trial.pieces(self) -> List<Piece<Tag>> { @measure.split(@document(), @limit) }
