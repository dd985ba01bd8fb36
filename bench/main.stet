// Times the splitter on large documents of several shapes, and checks what it returns.

import docchunks { Node, Rule }

type Kind = block | heading | header | row | chained_row
type Shape = book | one_text | one_word | long_table | chained_table | deep_nest

const sentence = "The keeper walks the row of hives at dawn, and listens at each. "

fn rule_for(node: Node<Kind>) -> Rule {
  match node.value {
    :block => Rule {}
    :heading => Rule.heading(1)
    :header => Rule.header()
    :row => Rule { stays_whole: true }
    :chained_row => Rule { stays_whole: true, stays_with_next: true }
  }
}

fn size(node: Node<Kind>) -> Int { node.text.size + node.children.sum(child => size(child)) }

// Each has about 10 MB of text, apart from the nest, which is 1,000 levels deep.
fn Shape.document(self) -> Node<Kind> {
  count = 160_000
  match self {
    :book => Node.branch(:block, List.filled_by(count, index => {
      Node<Kind>.leaf(if index % 100 == 0 { :heading } else { :block }, sentence)
    }))
    :one_text => Node.leaf(:block, sentence.repeat(count))
    :one_word => Node.leaf(:block, "a".repeat(sentence.size * count))
    :long_table => table_of(:row, count)
    :chained_table => table_of(:chained_row, count)
    :deep_nest => {
      var node = Node<Kind>.leaf(:block)
      for _ in 0..1_000 {
        node = Node { value: :block, text: sentence, children: [node] }
      }

      node
    }
  }
}

fn table_of(kind: Kind, count: Size) -> Node<Kind> {
  Node.branch(:block, List.filled_by(count, index => {
    Node<Kind>.leaf(if index == 0 { :header } else { kind }, sentence)
  }))
}

fn label(number: Int, count: Int) -> Node<Kind> { Node.leaf(:block, " ({number}/{count})") }

const settings = [(4_096, 0, false), (100_000, 0, false), (4_096, 800, false), (4_096, 0, true)]

// Each row is a piece of its own, so this mostly times the labels.
fn time_many_labels() {
  document = Node<Kind>.branch(:block, List.filled(100_000, Node<Kind>.leaf(:row, sentence)))
  started = Clock.monotonic()
  pieces = docchunks.split(document, 100, size, rule_for, label: label)
  Console.print("{pieces.size} labeled pieces in {(Clock.monotonic() - started).ms()} ms")
}

fn main() {
  time_many_labels()
  for shape in Shape.all {
    document = shape.document()
    for (limit, overlap, has_labels) in settings {
      var measured = 0
      started = Clock.monotonic()
      pieces = docchunks.split(
        document,
        limit,
        tree => {
          tree_size = size(tree)
          measured += tree_size
          tree_size
        },
        rule_for,
        overlap,
        if has_labels { label } else { none },
      )

      took = Clock.monotonic() - started
      if pieces.any(piece => size(piece.tree) > limit) or docchunks.rejoin(pieces) != document {
        panic("the pieces of {shape} are wrong")
      }

      Console.print(
        "{shape}, limit {limit}, overlap {overlap}, labels {has_labels}: {pieces.size} pieces in {took.ms()} ms, measured {measured / size(document)} times over"
      )
    }
  }
}
