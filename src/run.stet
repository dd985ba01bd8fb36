// Running text, which may cross inline nodes. It's ranked as a reader sees it, though a node in it
// that can't be cut takes only one position.

import ./boundary { Between }
import ./prose
import ./tree { Node }

pub type Run {
  // How many positions it takes.
  pub readonly size: Size = 0,
  text: Text = "",
  // Where each node that can't be cut starts and ends in the text.
  wholes: List<(Size, Size)> = [],
}

pub fn Run.new() -> Run { Run {} }

pub fn Run.add_text(edit self, text: Str) {
  @text.add(text)
  @size += text.size
}

pub fn Run.add_whole<T: Owned>(edit self, node: Node<T>) {
  start = @text.size
  add_all_text(edit @text, node)
  @wholes.push((start, @text.size))
  @size += 1
}

// A node with nothing in it, such as a picture, reads as a letter.
fn add_all_text<T: Owned>(edit text: Text, node: Node<T>) {
  text.add(if node.text.is_empty() and node.children.is_empty() { "X" } else { node.text })
  for child in node.children { add_all_text(edit text, child) }
}

pub fn Run.clear(edit self) {
  @size = 0
  @text.clear()
  @wholes.clear()
}

// Returns what lies before each position, or none if it's inside a character.
pub fn Run.breaks(self) -> List<Between?> {
  var found = prose.breaks(@text)
  if @wholes.is_empty() { return found }

  var kept = List<Between?>(), next: Size = 0
  for (start, end) in @wholes {
    move_to_edges(edit found, @text, start, end)
    kept.extend(found[next..start + 1])
    next = end
  }

  kept.extend(found[next..])
  kept
}

// A break in the white space at either end of a whole node moves to that edge of the node. If it's
// all white space, that's the later edge.
fn move_to_edges(edit found: List<Between?>, text: Str, start: Size, end: Size) {
  inside = found[start + 1..end]
  first = start + 1 + (inside.find_where(is_between_words) else return)
  last = start + 1 + (inside.find_last_where(is_between_words) else return)
  if prose.is_blank(text[last..end]) { found[end] = found[last] }
  if prose.is_blank(text[start..first]) and not prose.is_blank(text[first..end]) {
    found[start] = found[first]
  }
}

fn is_between_words(found: Between?) -> Bool { found is some(between) and between != :characters }
