// Reads a document as a row of atoms, which are its characters and the nodes that can't be cut, and
// builds the piece for any range of them. It chooses no cuts, and shares no code with the package.

import docchunks { Node, Piece }
import ./letters { inside_word, is_space, letters_of, text_rank }
import ./sample { Label, Measure, Tag, Trial }

// An atom's letters are what a reader sees of it. A node with nothing in it reads as a B.
pub data Atom { id: Int, letters: List<Text>, is_blank: Bool }

fn letters_in(node: Node<Tag>) -> List<Text> {
  if node.text == "" and node.children.is_empty() { return ["B"] }
  letters_of(node.text) + node.children.flat_map(letters_in)
}

// A node has the atoms from `start` up to `end`.
pub data Place { tag: Tag, depth: Int, start: Int, end: Int }

// A document that has been read, and the settings that it's split with.
pub data Setup {
  document: Node<Tag>,
  limit: Int,
  measure: Measure,
  amount: Int,
  label: Label? = none,
  // Labels say `count`, and there are none if that's 1. The piece at `piece_start` has `number`,
  // and any that starts later is the next.
  count: Int = 1,
  number: Int = 1,
  piece_start: Int = 0,
  atoms: List<Atom> = [],
  places: Map<Int, Place> = Map(),
}

pub fn Setup.new(document: Node<Tag>, limit: Int, measure: Measure, amount: Int = 0) -> Setup {
  var setup = Setup { document, limit, measure, amount }
  setup.add(document, 0)
  setup
}

// A setup knows a character only by finding it in `sample.letters`.
pub type KnownTrial = Trial where it.script != :fragmented

// The model looks past a cut that doesn't fit, so it needs a measure that grows with the piece.
pub type GrowingTrial = KnownTrial where it.measure != :erratic

pub fn setup_for(trial: Trial) -> Setup { Setup.new(trial.document(), trial.limit, trial.measure) }

pub fn Setup.pieces(self) -> List<Piece<Tag>> { @measure.split(@document, @limit, @amount, @label) }

fn Setup.add(edit self, node: Node<Tag>, depth: Int) {
  id = node.value.id
  start = @atoms.size
  if is_atom(node) {
    letters = letters_in(node)
    is_white = node.children.is_empty() and letters.all(is_space)
    @atoms.push(Atom { id, letters, is_blank: is_white or not node.value.rule.is_content })
  } else {
    for letter in letters_of(node.text) {
      @atoms.push(Atom { id, letters: [letter], is_blank: is_space(letter) })
    }

    for child in node.children { @add(child, depth + 1) }
  }

  @places[id] = Place { tag: node.value, depth, start, end: @atoms.size }
}

pub fn is_atom(node: Node<Tag>) -> Bool {
  rule = node.value.rule
  rule.stays_whole
    or rule.repeats
    or not rule.is_content
    or (node.text == "" and node.children.is_empty())
}

// A piece's overlap is from `from` up to `start`, and what's new in it is from there up to `end`.
pub data Range { from: Int, start: Int, end: Int }

pub fn Setup.tree(self, range: Range) -> Node<Tag> {
  part = @part(@document, range.from, range.start, range.end, @is_oversized(range))
  @labeled(part, range.start)
}

// The atoms from `from` up to `start` are the overlap.
fn Setup.part(
  self,
  node: Node<Tag>,
  from: Int,
  start: Int,
  end: Int,
  is_oversized: Bool,
) -> Node<Tag> {
  is_overlap = @places[node.value.id].end <= start
  if is_atom(node) {
    return if is_overlap { copied(node) } else { Node { ..node, is_oversized } }
  }

  var part = Node { value: node.value, number: node.number, is_overlap }
  if @places[node.value.id].start < start { part.mark = :reopened }
  if is_overlap { part.mark = :repeated }
  for at in from..end {
    if @atoms[at].id == node.value.id { part.text.add(@atoms[at].letters.join("")) }
    if at < start { part.overlap_size = part.text.size }
  }

  part.is_oversized = is_oversized and part.text != ""
  is_present = node.children.map(child => {
    place = @places[child.value.id]
    place.start < end and from < place.end
  })

  for index, child in node.children {
    if is_present[index] {
      part.children.push(@part(child, from, start, end, is_oversized))
    } else if child.value.rule.repeats {
      last = scope_end(node.children, index) - 1
      if is_present[index..last + 1].has(true)
          and not @is_blank(from, @places[node.children[last].value.id].end) {
        part.children.push(repeated(child))
      }
    }
  }

  part
}

// Finds the end of the innermost section that a sibling starts or is in.
pub fn scope_end(siblings: [Node<Tag>], index: Int) -> Int {
  levels = siblings.map(node => node.value.rule.section_level)
  level = levels[..index + 1].filter_map(found => found).last() else return siblings.size
  for later in index + 1..siblings.size {
    if levels[later] is some(other) and other <= level { return later }
  }

  siblings.size
}

fn repeated(node: Node<Tag>) -> Node<Tag> {
  Node { ..node, mark: :repeated, children: node.children.map(repeated) }
}

fn copied(node: Node<Tag>) -> Node<Tag> {
  children = node.children.map(copied)
  Node { ..node, mark: :repeated, is_overlap: true, overlap_size: node.text.size, children }
}

fn Setup.labeled(self, take tree: Node<Tag>, start: Int) -> Node<Tag> {
  if @count > 1 and @label is some(label) {
    number = if start > @piece_start { @number + 1 } else { @number }
    tree.children.push(repeated(label.node(number, max(number, @count))))
  }

  tree
}

pub fn Setup.at_piece(self, index: Int, start: Int) -> Setup {
  Setup { ..self, number: index + 1, piece_start: start }
}

pub fn Setup.size(self, from: Int, start: Int, end: Int) -> Int {
  @measure.size(@labeled(@part(@document, from, start, end, false), start))
}

pub fn Setup.fits(self, start: Int, end: Int) -> Bool { @size(start, start, end) <= @limit }

// Says whether one atom would fit alone, with the label of the piece that it's in.
pub fn Setup.fits_with_own_label(self, at: Int) -> Bool {
  @at_piece(@number - 1, at).fits(at, at + 1)
}

pub fn Setup.is_oversized(self, range: Range) -> Bool {
  @size(range.from, range.start, range.end) > @limit
}

pub fn Setup.is_blank(self, start: Int, end: Int) -> Bool {
  @atoms[start..end].all(atom => atom.is_blank)
}

// The higher a cut is, the smaller its rank.
pub fn Setup.rank(self, cut: Int) -> Int {
  if cut == @atoms.size { return -1 }
  var edges = List<(Int, Int)>()
  for _, place in @places {
    if place.tag.rule.section_level is some(level) {
      edges.push((place.start, place.depth * 10 + level))
    }

    if not place.tag.rule.is_inline {
      for at in [place.start, place.end] { edges.push((at, place.depth * 10 + 9)) }
    }
  }

  if edges.filter(edge => edge.0 == cut).map(edge => edge.1).min() is some(rank) { return rank }
  run_start = edges.map(edge => edge.0).filter(at => at < cut).max() else 0
  run_end = edges.map(edge => edge.0).filter(at => at > cut).min() else @atoms.size

  // The cut also stands for any place in a neighboring atom that's only white space away from it.
  // In an atom that's all white space, those places go to the cut after it.
  back = @atoms[cut - 1].letters.reversed().find_where(letter => not is_space(letter))
    else @atoms[cut - 1].letters.size - 1
  ahead = @atoms[cut].letters.find_where(letter => not is_space(letter)) else 0
  run = @letters(run_start, run_end)
  here = @letters(run_start, cut).size
  var rank = inside_word
  for at in here - back..=here + ahead { rank = min(rank, text_rank(run[..at], run[at..])) }
  rank
}

fn Setup.letters(self, start: Int, end: Int) -> List<Text> {
  @atoms[start..end].flat_map(atom => atom.letters)
}

// A node that stays with the next, with the first atom that follows it.
pub data Bond { start: Int, follower: Int, repeats: Bool }

pub fn Bond.is_broken_by(self, cut: Int) -> Bool { @start < cut <= @follower }

pub fn Setup.bonds(self) -> List<Bond> {
  @places.values().sorted_by(place => place.tag.id).filter_map(place => {
    if not place.tag.rule.stays_with_next { return none }
    gap = try @atoms[place.end..].find_where(atom => not atom.is_blank)
    Bond { start: place.start, follower: place.end + gap, repeats: place.tag.rule.repeats }
  })
}

// Says whether the overlap of a piece that has some new content may begin at `from`, room aside.
pub fn Setup.may_copy(self, from: Int, start: Int, lowest_rank: Int) -> Bool {
  first_content =
    start + (@atoms[start..].find_where(atom => not atom.is_blank) else panic("blank"))
  (from == 0 or @rank(from) <= lowest_rank)
    and not @is_blank(from, start)
    and @places.all((_, place) => {
      crosses_section =
        place.tag.rule.section_level is not none and from < place.start <= first_content
      has_repeat = place.tag.rule.repeats and from <= place.start < start
      not crosses_section and not has_repeat
    })
}
