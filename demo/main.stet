// Sends a beekeeper's guide as Markdown messages of at most 200 characters.

import docchunks { Node, Rule }

type Kind = document | heading(u8) | paragraph | list | item | grid | header_row | row | cell

fn rule_for(node: Node<Kind>) -> Rule {
  match node.value {
    :heading(level) => Rule.heading(level)
    :header_row => Rule.header()
    :row => Rule { stays_whole: true }
    :document | :paragraph | :list | :item | :grid | :cell => Rule {}
  }
}

fn markdown(node: Node<Kind>) -> Text {
  children = node.children.map(markdown)
  continued = if node.mark == :original { "" } else { "(cont.) " }
  match node.value {
    :document => children.join("\n\n")
    :heading(level) => "{"#".repeat(level)} {continued}{node.text}"
    :paragraph | :cell => node.text.trim()
    :list | :grid => children.join("\n")
    :item => "{node.number.map(number => "{number}.") else "-"} {continued}{node.text.trim()}"
    :header_row => "| {children.join(" | ")} |\n|{"-|".repeat(children.size)}"
    :row => "| {children.join(" | ")} |"
  }
}

fn row(kind: Kind, cells: [Str]) -> Node<Kind> {
  Node.branch(kind, cells.map(text => Node.leaf(Kind.cell, text)))
}

fn guide() -> Node<Kind> {
  introduction = "Open a hive only on a calm day that's warmer than 15 degrees. "
    + "Work from the side, so that you stay out of the flight path. "
    + "Ten minutes is enough, since brood chills quickly once it's uncovered."

  Node.branch(:document, [
    Node.leaf(:heading(1), "Spring inspection"),
    Node.leaf(:paragraph, introduction),
    Node.leaf(:heading(2), "Steps"),
    Node.numbered(:list, [
      Node.leaf(:item, "Puff a little smoke at the entrance, and wait."),
      Node.leaf(:item, "Lift out an end frame, to make room for the rest."),
      Node.leaf(:item, "Look for eggs, which show that the queen is laying."),
      Node.leaf(:item, "Put the frames back in the order that you found."),
    ]),
    Node.leaf(:heading(2), "Signs"),
    Node.branch(:grid, [
      row(:header_row, ["You see", "What to do"]),
      row(:row, ["Little honey", "Feed thin syrup"]),
      row(:row, ["Bees on every frame", "Add a box"]),
      row(:row, ["Queen cells", "Divide the colony"]),
      row(:row, ["No eggs", "Look again in a week"]),
    ]),
  ])
}

fn main() {
  for piece in docchunks.split(guide(), 200, tree => markdown(tree).char_count(), rule_for) {
    Console.print("--- {piece.number} of {piece.count}, {piece.size} characters")
    Console.print(markdown(piece.tree))
  }
}
