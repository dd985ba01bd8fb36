// A short way to write trees in tests: `ul(li'one' li'two')`. A list item's number follows a #.
// Before a name, + is a reopened node, * a repeated one and ! an oversized one. Square brackets
// are around text that's overlap, and ~ is before a repeated node that's a part of the overlap.

import docchunks { Node, Piece, Rule }

const name_bytes = ascii_set_where(c => c.is_letter() or c.is_digit())

pub fn parse(source: Str) -> Node<Text> {
  var at: Size = 0
  root = parse_node(source, edit at)
  expect at == source.size
  root
}

fn parse_node(source: Str, edit at: Size) -> Node<Text> {
  name_end = source.skip(at, name_bytes)
  var node = Node<Text>.leaf(source[at..name_end])
  at = name_end
  if source.get(at) == '\'' {
    node.text = source[at + 1..].cut('\'').0
    at += node.text.size + 2
  }

  if source.get(at) == '(' {
    while source[at] != ')' {
      at += 1
      node.children.push(parse_node(source, edit at))
    }

    at += 1
  }

  if node.value == "ol" { Node.numbered(node.value, node.children) } else { node }
}

pub fn show(node: Node<Text>) -> Text {
  var shown: Text = match node.mark {
    :original => ""
    :reopened => "+"
    :repeated => if node.is_overlap { "~" } else { "*" }
  }

  if node.is_oversized { shown.add("!") }
  shown.add(node.value)
  if node.number is some(number) { shown.add("#{number}") }
  overlap = if node.overlap_size > 0 { "[{node.text[..node.overlap_size]}]" } else { "" }
  if not node.text.is_empty() { shown.add("'{overlap}{node.text[node.overlap_size..]}'") }
  if not node.children.is_empty() { shown.add("({node.children.map(show).join(" ")})") }
  shown
}

pub fn text_size<T: Owned>(node: Node<T>) -> Int {
  node.text.size + node.children.sum(child => text_size(child))
}

pub fn rule_for(node: Node<Text>) -> Rule {
  match node.value {
    "pre" | "tr" => Rule { stays_whole: true }
    "h1" => Rule.heading(1)
    "h2" => Rule.heading(2)
    "h3" => Rule.heading(3)
    "once" => Rule { ..Rule.heading(2), repeats: false }
    "caption" | "thead" => Rule.header()
    "lead" => Rule { stays_with_next: true }
    "span" | "em" => Rule { is_inline: true }
    "key" => Rule { is_inline: true, stays_with_next: true }
    "link" => Rule { is_inline: true, stays_whole: true }
    "anchor" => Rule { is_content: false }
    "pin" => Rule { is_content: false, is_inline: true }
    else => Rule {}
  }
}

// Splits a document so that each piece has at most `limit` bytes of text.
pub fn cut(source: Str, limit: Int) -> List<Text> {
  docchunks.split(parse(source), limit, text_size, rule_for).map(piece => show(piece.tree))
}

// Splits as `cut` does, and checks the pieces' sizes and flags, and that they rejoin.
pub fn pieces_of(
  source: Str,
  limit: Int,
  overlap: Int = 0,
  label: (fn(Int, Int) -> Node<Text>)? = none,
) -> List<Piece<Text>> {
  document = parse(source)
  pieces = docchunks.split(document, limit, text_size, rule_for, overlap, label)
  expect docchunks.rejoin(pieces) == document
  for piece in pieces {
    expect piece.size == text_size(piece.tree) and piece.is_oversized == (piece.size > limit)
  }

  pieces
}

// Shows each piece with its size, and says if it's blank.
pub fn describe(pieces: [Piece<Text>]) -> List<Text> {
  pieces.map(piece => "{piece.size} {if piece.is_blank { "blank " } else { "" }}{show(piece.tree)}")
}

pub fn report(
  source: Str,
  limit: Int,
  overlap: Int = 0,
  label: (fn(Int, Int) -> Node<Text>)? = none,
) -> List<Text> {
  describe(pieces_of(source, limit, overlap, label))
}

// Makes a label such as " (2/7)".
pub fn fraction(number: Int, count: Int) -> Node<Text> { Node.leaf("n", " ({number}/{count})") }
