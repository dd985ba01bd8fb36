// A slow, plain version of the splitter, which shares no code with it. It lists a document's atoms,
// which are its characters and the nodes that can't be cut, and looks at every cut between two.

import docchunks { Node, Piece, Rule }
import ./support/documents { branch, leaf, runs }
import ./support/sample { Label, Measure, Tag, Trial }

fn letters_of(text: Str) -> List<Text> {
  if text.is_empty() { return [] }
  letter = sample.letters.first_where(known => text.starts_with(known)) else panic("not a letter")
  [letter] + letters_of(text[letter.size..])
}

fn is_space(letter: Str) -> Bool { letter is " " | "\t" | "\u{3000}" | "\n" | "\r\n" }

fn is_line_end(letter: Str) -> Bool { letter is "\n" | "\r\n" }

fn is_bracket(letter: Str) -> Bool { letter is ")" | "」" | "】" }

// The end of a text counts as white space.
fn has_space_after(text: [Text], at: Int) -> Bool { is_space(text.get(at + 1) else " ") }

fn is_french_closer(text: [Text], at: Int) -> Bool {
  text.get(at) == "»"
    and (text.get(at - 1) else "") is " " | "\u{a0}" | "\u{3000}"
    and has_space_after(text, at)
}

// Says whether a letter would belong to the sentence before it, even after a space.
fn only_closes(text: [Text], at: Int) -> Bool {
  is_bracket(text[at])
    or is_french_closer(text, at)
    or (text[at] == "\u{a0}" and is_french_closer(text, at + 1))
}

fn is_closer(text: [Text], at: Int) -> Bool {
  only_closes(text, at)
    or text[at] is "\"" | "»"
    or (text[at] == "“" and has_space_after(text, at) and not is_space(text.get(at - 1) else ""))
}

// An atom's letters are what a reader sees of it. A node with nothing in it reads as a B.
data Atom { id: Int, letters: List<Text>, is_blank: Bool }

fn letters_in(node: Node<Tag>) -> List<Text> {
  if node.text == "" and node.children.is_empty() { return ["B"] }
  letters_of(node.text) + node.children.flat_map(letters_in)
}

// A node has the atoms from `start` up to `end`.
data Place { tag: Tag, depth: Int, start: Int, end: Int }

data Model {
  document: Node<Tag>,
  limit: Int,
  measure: Measure,
  amount: Int,
  label: Label? = none,
  // Labels say `count`, and there are none if that's 1. The piece at `piece_start` has `number`,
  // and any that starts later is the next.
  count: Int = 1,
  number: Int = 1,
  piece_start: Int = 0,
  atoms: List<Atom> = [],
  places: Map<Int, Place> = Map(),
}

fn Model.new(document: Node<Tag>, limit: Int, measure: Measure, amount: Int = 0) -> Model {
  var model = Model { document, limit, measure, amount }
  model.add(document, 0)
  model
}

fn Model.add(edit self, node: Node<Tag>, depth: Int) {
  id = node.value.id
  start = @atoms.size
  if is_atom(node) {
    letters = letters_in(node)
    is_white = node.children.is_empty() and letters.all(is_space)
    @atoms.push(Atom { id, letters, is_blank: is_white or not node.value.rule.is_content })
  } else {
    for letter in letters_of(node.text) {
      @atoms.push(Atom { id, letters: [letter], is_blank: is_space(letter) })
    }

    for child in node.children { @add(child, depth + 1) }
  }

  @places[id] = Place { tag: node.value, depth, start, end: @atoms.size }
}

fn is_atom(node: Node<Tag>) -> Bool {
  rule = node.value.rule
  rule.stays_whole
    or rule.repeats
    or not rule.is_content
    or (node.text == "" and node.children.is_empty())
}

// The atoms from `from` up to `start` are the overlap.
fn Model.part(
  self,
  node: Node<Tag>,
  from: Int,
  start: Int,
  end: Int,
  is_oversized: Bool,
) -> Node<Tag> {
  is_overlap = @places[node.value.id].end <= start
  if is_atom(node) {
    return if is_overlap { copied(node) } else { Node { ..node, is_oversized } }
  }

  var part = Node { value: node.value, number: node.number, is_overlap }
  if @places[node.value.id].start < start { part.mark = :reopened }
  if is_overlap { part.mark = :repeated }
  for at in from..end {
    if @atoms[at].id == node.value.id { part.text.add(@atoms[at].letters.join("")) }
    if at < start { part.overlap_size = part.text.size }
  }

  part.is_oversized = is_oversized and part.text != ""
  is_present = node.children.map(child => {
    place = @places[child.value.id]
    place.start < end and from < place.end
  })

  for index, child in node.children {
    if is_present[index] {
      part.children.push(@part(child, from, start, end, is_oversized))
    } else if child.value.rule.repeats {
      last = scope_end(node.children, index) - 1
      if is_present[index..last + 1].has(true)
          and not @is_blank(from, @places[node.children[last].value.id].end) {
        part.children.push(repeated(child))
      }
    }
  }

  part
}

// Finds the end of the innermost section that a sibling starts or is in.
fn scope_end(siblings: [Node<Tag>], index: Int) -> Int {
  levels = siblings.map(node => node.value.rule.section_level)
  level = levels[..index + 1].filter_map(found => found).last() else return siblings.size
  for later in index + 1..siblings.size {
    if levels[later] is some(other) and other <= level { return later }
  }

  siblings.size
}

fn repeated(node: Node<Tag>) -> Node<Tag> {
  Node { ..node, mark: :repeated, children: node.children.map(repeated) }
}

fn copied(node: Node<Tag>) -> Node<Tag> {
  children = node.children.map(copied)
  Node { ..node, mark: :repeated, is_overlap: true, overlap_size: node.text.size, children }
}

fn Model.labeled(self, take tree: Node<Tag>, start: Int) -> Node<Tag> {
  if @count > 1 and @label is some(label) {
    number = if start > @piece_start { @number + 1 } else { @number }
    tree.children.push(repeated(label.node(number, max(number, @count))))
  }

  tree
}

fn Model.at_piece(self, index: Int, start: Int) -> Model {
  Model { ..self, number: index + 1, piece_start: start }
}

fn Model.size(self, from: Int, start: Int, end: Int) -> Int {
  @measure.size(@labeled(@part(@document, from, start, end, false), start))
}

fn Model.fits(self, start: Int, end: Int) -> Bool { @size(start, start, end) <= @limit }

const paragraph = 1000
const line = 1001
const sentence = 1002
const word = 1003
const inside_word = 1004

// The higher a cut is, the smaller its rank.
fn Model.rank(self, cut: Int) -> Int {
  if cut == @atoms.size { return -1 }
  var edges = List<(Int, Int)>()
  for _, place in @places {
    if place.tag.rule.section_level is some(level) {
      edges.push((place.start, place.depth * 10 + level))
    }

    if not place.tag.rule.is_inline {
      for at in [place.start, place.end] { edges.push((at, place.depth * 10 + 9)) }
    }
  }

  if edges.filter(edge => edge.0 == cut).map(edge => edge.1).min() is some(rank) { return rank }
  run_start = edges.map(edge => edge.0).filter(at => at < cut).max() else 0
  run_end = edges.map(edge => edge.0).filter(at => at > cut).min() else @atoms.size

  // The cut also stands for any place in a neighboring atom that's only white space away from it.
  // In an atom that's all white space, those places go to the cut after it.
  back = @atoms[cut - 1].letters.reversed().find_where(letter => not is_space(letter))
    else @atoms[cut - 1].letters.size - 1
  ahead = @atoms[cut].letters.find_where(letter => not is_space(letter)) else 0
  run = @letters(run_start, run_end)
  here = @letters(run_start, cut).size
  var rank = inside_word
  for at in here - back..=here + ahead { rank = min(rank, text_rank(run[..at], run[at..])) }
  rank
}

fn Model.letters(self, start: Int, end: Int) -> List<Text> {
  @atoms[start..end].flat_map(atom => atom.letters)
}

fn text_rank(before: [Text], after: [Text]) -> Int {
  last: Int = before.find_last_where(letter => not is_space(letter)) else -1
  next = after.find_where(letter => not is_space(letter)) else return inside_word
  gap = before[last + 1..]
  if after[..next].any(is_line_end) { return inside_word }
  if is_line_end(before[before.size - 1]) {
    return if gap.count(is_line_end) > 1 { paragraph } else { line }
  }

  if last < 0 or gap.any(is_line_end) or next > 0 { return inside_word }
  text: List<Text> = before + after
  var stop: Text = ""
  for at, letter in before {
    if not is_space(letter) and not is_closer(text, at) { stop = letter }
  }

  if stop is "。" | "！"
      and not is_closer(text, before.size)
      and after[0] is not "." | "?" | "。" | "！" {
    return sentence
  }

  if gap.is_empty() { return inside_word }
  if only_closes(text, before.size) { return word }
  if stop is "." | "?" and after[0] is not "a" | "é" | "e\u{301}" { sentence } else { word }
}

// A node that stays with the next, with the first atom that follows it.
data Bond { start: Int, follower: Int, repeats: Bool }

fn Bond.is_broken_by(self, cut: Int) -> Bool { @start < cut <= @follower }

fn Model.bonds(self) -> List<Bond> {
  @places.values().sorted_by(place => place.tag.id).filter_map(place => {
    if not place.tag.rule.stays_with_next { return none }
    gap = try @atoms[place.end..].find_where(atom => not atom.is_blank)
    Bond { start: place.start, follower: place.end + gap, repeats: place.tag.rule.repeats }
  })
}

data Cut { at: Int, rank: Int }

fn Model.allowed_cuts(self) -> List<Cut> {
  var cuts = List.filled_by(@atoms.size, index => Cut { at: index + 1, rank: @rank(index + 1) })
  bonds = @bonds()
  for index, bond in reverse bonds {
    if bond.start < @piece_start { break }

    // A node that repeats also takes in the run after it, for as long as that fits.
    var follower = bond.follower
    is_held =
      bonds[..index].any(other => other.start >= @piece_start and other.follower >= bond.start)
    while @kept_end(cuts, bond.start, follower, is_held) is some(end) {
      cuts.retain(cut => cut.at <= bond.start or cut.at >= end)
      if not bond.repeats { break }
      stranded = bonds[index..].filter(later => later.is_broken_by(end))
      follower = stranded.map(later => later.follower).min() else break
    }
  }

  // If there's no content up to what it stays with, a node may end up starting this very piece.
  for bond in reverse bonds {
    if bond.start <= @piece_start or not @is_blank(@piece_start, bond.follower) { continue }
    if not cuts.any(cut => cut.at == bond.start) { continue }
    end = @at_piece(@number - 1, bond.start).kept_end(cuts, bond.start, bond.follower, true)
      else break
    cuts.retain(cut => cut.at <= bond.start or cut.at >= end)
  }

  cuts
}

// The spaces after the word are kept too, if they fit and no earlier node may need their room.
fn Model.kept_end(self, cuts: [Cut], start: Int, follower: Int, is_held: Bool) -> Int? {
  later = cuts.filter(cut => cut.at > follower)
  bond_starts = @bonds().map(bond => bond.start)
  var end = later.filter(cut => cut.rank != inside_word or bond_starts.has(cut.at))[0].at
  letters_end = later.filter(cut => cut.at <= end and @is_blank(cut.at, end))[0].at
  if @fits(start, letters_end) and (is_held or not @fits(start, end)) { return letters_end }

  breaks = cuts.filter(cut => start < cut.at <= follower and cut.rank != inside_word)
  if not @fits(start, end) and not @fits(breaks.last()?.at else start, end) { end = later[0].at }
  if @fits(start, end) { end } else { none }
}

fn Model.is_blank(self, start: Int, end: Int) -> Bool {
  @atoms[start..end].all(atom => atom.is_blank)
}

fn best(cuts: [Cut]) -> Int? { cuts.min_by(cut => (cut.rank, -cut.at))?.at }

// A piece's overlap is from `from` up to `start`, and what's new in it is from there up to `end`.
data Range { from: Int, start: Int, end: Int }

fn Model.is_oversized(self, range: Range) -> Bool {
  @size(range.from, range.start, range.end) > @limit
}

fn Model.tree(self, range: Range) -> Node<Tag> {
  part = @part(@document, range.from, range.start, range.end, @is_oversized(range))
  @labeled(part, range.start)
}

fn Model.trees(self) -> List<Node<Tag>> {
  ranges = @ranges()
  List.filled_by(ranges.size, index => @at_piece(index, ranges[index].start).tree(ranges[index]))
}

fn Model.ranges(self) -> List<Range> {
  var ranges = List<Range>(), start = 0, cuts = @allowed_cuts()
  while start < @atoms.size {
    here = @at_piece(ranges.size, start)
    if @count > 1 { cuts = here.allowed_cuts() }
    previous = @at_piece(ranges.size - 1, ranges.last()?.start else 0)
    from = match ranges.last() {
      some(before) if not previous.is_oversized(before) => here.overlap_start(before, cuts)
      else => start
    }

    fitting = cuts.filter(cut => cut.at > start and here.size(from, start, cut.at) <= @limit)
    var end = best(fitting) else here.oversized_end(start)
    if @is_blank(start, end)
        and best(fitting.filter(cut => not @is_blank(start, cut.at))) is some(longer)
        and not here.cuts_needlessly(cuts, start, longer) {
      end = longer
    }

    if @is_blank(start, end)
        and ranges.last() is some(before)
        and not previous.is_oversized(before)
        and not previous.is_oversized(Range { ..before, end }) {
      ranges[ranges.size - 1].end = end
    } else {
      ranges.push(Range { from, start, end })
    }

    start = end
  }

  ranges
}

// Returns where the overlap of the piece after `before` starts, which is at the cut if it has none.
fn Model.overlap_start(self, before: Range, cuts: [Cut]) -> Int {
  start = before.end
  if @amount <= 0 { return start }
  ends = cuts.filter(cut => cut.at > start and not @is_blank(start, cut.at))
  first_ends = [sentence, word].filter_map(rank => ends.first_where(cut => cut.rank <= rank)?.at)
  end = first_ends.first_where(at => @fits(start, at)) else return start
  for rank in [sentence, word] {
    for from in before.start..start {
      size = @size(from, start, end)
      if @may_copy(from, start, rank)
          and size <= @limit
          and size - @size(start, start, end) <= @amount {
        return from
      }
    }
  }

  start
}

// Says whether the overlap of a piece that has some new content may begin at `from`, room aside.
fn Model.may_copy(self, from: Int, start: Int, lowest_rank: Int) -> Bool {
  first_content =
    start + (@atoms[start..].find_where(atom => not atom.is_blank) else panic("blank"))
  (from == 0 or @rank(from) <= lowest_rank)
    and not @is_blank(from, start)
    and @places.all((_, place) => {
      crosses_section =
        place.tag.rule.section_level is not none and from < place.start <= first_content
      has_repeat = place.tag.rule.repeats and from <= place.start < start
      not crosses_section and not has_repeat
    })
}

// Says whether `at` is inside a word that would fit in a piece, either as a bond would keep it or
// up to its last letter.
fn Model.cuts_needlessly(self, cuts: [Cut], start: Int, at: Int) -> Bool {
  breaks = cuts.filter(cut => cut.at > start and cut.rank != inside_word).map(cut => cut.at)
  word_start = breaks.filter(other => other < at).max() else start
  word_end = breaks.filter(other => other >= at)[0]
  letters_end = cuts.filter(cut => at <= cut.at <= word_end and @is_blank(cut.at, word_end))[0].at
  stop =
    @bonds().map(bond => bond.start).filter(other => at <= other < word_end).min() else word_end
  kept_end = cuts.filter(cut => cut.at >= stop)[0].at
  [kept_end, letters_end].any(end => at < end and @fits(word_start, end))
}

fn Model.oversized_end(self, start: Int) -> Int {
  var end = start + 1
  while @atoms.get(end)?.id == @atoms[start].id and not @fits_with_own_label(end) { end += 1 }
  end
}

// Says whether one atom would fit alone, with the label of the piece that it's in.
fn Model.fits_with_own_label(self, at: Int) -> Bool { @at_piece(@number - 1, at).fits(at, at + 1) }

fn Model.pieces(self) -> List<Piece<Tag>> { @measure.split(@document, @limit, @amount, @label) }

fn Model.expect_same_pieces(self) { expect @pieces().map(piece => piece.tree) == @trees() }

// The model knows a character only by finding it in `sample.letters`.
type KnownTrial = Trial where it.script != :fragmented

fn Trial.model(self) -> Model { Model.new(@document(), @limit, @measure) }

// The model looks past a cut that doesn't fit, so it needs a measure that grows with the piece.
type GrowingTrial = KnownTrial where it.measure != :erratic

test "the pieces are the model's" (trial: GrowingTrial) { trial.model().expect_same_pieces() }

// A cut shows a boundary's rank only if the limit falls just so, which random documents often miss.
test "a short text is cut as the model cuts it, at every limit" {
  ending = each("", ".", "?", "。", "！", "e\u{301}") + each("", "\"", "」", "“", " »")
  gap = each("", " ", "\u{3000}", "\u{a0}", "\r\n", "\r\n\t\r\n ")
  text = "B. B a{ending}{gap}{each("a", "B", "。", ")", "🇫🇷", "“", "» ")}a a"
  document = leaf(text)
  for limit in 6..=text.size { Model.new(document, limit, :steady).expect_same_pieces() }
}

test "a text is cut as the model cuts it, whichever part of it is a whole inline node" {
  letters = letters_of("a B. B\n  a? a\n\nB。B  a")
  start = each(0..letters.size)
  end = each(start..=letters.size)
  whole = leaf(letters[start..end].join(""), Rule { is_inline: true, stays_whole: true })
  rest = leaf(letters[end..].join(""), Rule { is_inline: true })
  document = branch([whole, rest], text: letters[..start].join(""))
  for limit in 5..=24 { Model.new(document, limit, :steady).expect_same_pieces() }
}

// Returns the end of the word after a bond, and after any bonds that start before that word ends.
// That leaves out the white space after the word.
fn Model.chain_end(self, bond: Bond) -> Int {
  var end = bond.follower + 1
  for other in @bonds() {
    if bond.start <= other.start < end { end = max(end, other.follower + 1) }
    while @rank(end) == inside_word { end += 1 }
  }

  while @atoms[end - 1].is_blank { end -= 1 }
  end
}

fn new_atom_count(node: Node<Tag>) -> Int {
  if node.mark == :repeated { return 0 }
  if is_atom(node) { return 1 }
  letters_of(node.text[node.overlap_size..]).size
    + node.children.sum(child => new_atom_count(child))
}

fn overlap_atom_count(node: Node<Tag>) -> Int {
  if is_atom(node) { return Int(node.is_overlap) }
  letters_of(node.text[..node.overlap_size]).size
    + node.children.sum(child => overlap_atom_count(child))
}

// Reads off the pieces where they were cut.
fn ranges_of(pieces: [Piece<Tag>]) -> List<Range> {
  var ranges = List<Range>()
  for piece in pieces {
    start = ranges.last()?.end else 0
    ranges.push(Range {
      from: start - overlap_atom_count(piece.tree),
      start,
      end: start + new_atom_count(piece.tree),
    })
  }

  ranges
}

// This doesn't depend on how the model chooses its cuts. What follows a node has to fit in a piece
// that starts at it, or at any node that repeats in the run above it.
fn Model.expect_none_stranded(self) {
  bonds = @bonds()
  for number, range in ranges_of(@pieces()) {
    here = @at_piece(number, range.start)
    cut = range.end
    for index, bond in bonds {
      if not bond.is_broken_by(cut) or @is_out_of_reach(bond, range) { continue }
      expect not here.fits(bond.start, @chain_end(bond))
      for above in bonds[..index] {
        end = @chain_end(above)
        if above.repeats and cut < end and not @is_out_of_reach(above, range) {
          expect not here.fits(above.start, end)
        }
      }
    }
  }
}

// With labels, a node is judged by the piece that it starts in, since a later one has other room.
fn Model.is_out_of_reach(self, bond: Bond, range: Range) -> Bool {
  @count > 1 and bond.start < range.start
}

test "no node is stranded when it would fit with what follows" (trial: GrowingTrial) {
  trial.model().expect_none_stranded()
}

// This needs no idea of what a word is. A node that's parted from what follows it can't have fit in
// front of the piece which has that.
fn Model.expect_none_parted_needlessly(self) {
  ranges = ranges_of(@pieces())
  for bond in @bonds() {
    index = ranges.find_where(range => bond.is_broken_by(range.end)) else continue
    end = ranges.filter(range => range.end > bond.follower)[0].end
    expect not @at_piece(index, ranges[index].start).fits(bond.start, end)
  }
}

test "no node is left behind by a piece that has room for it" (trial: GrowingTrial) {
  trial.model().expect_none_parted_needlessly()
}

test "a heading is kept with a word of any length, whatever lies between them" {
  rule = each(
    Rule.heading(1),
    Rule { stays_with_next: true },
    Rule { stays_with_next: true, is_inline: true },
  )
  gap = each("", " ", "\u{3000}", "\n", "\n  ", "  \n")
  text_rule = Rule { is_inline: each(false, true) }
  document =
    branch([leaf("BB", rule), leaf("{gap}aaaaaa{each("", " a", "   a", "\n\n")}", text_rule)])

  for limit in 4..=16 {
    model = Model.new(document, limit, :steady)
    model.expect_none_stranded()
    model.expect_none_parted_needlessly()
    model.expect_same_pieces()
  }
}

// Random documents seldom have a long run of headings.
test "every short run of headings is kept with its text, whatever a repeat costs" {
  rules = [Rule.heading(1), Rule.heading(2), Rule.header(), Rule { stays_with_next: true }]
  run = [each(rules), each(rules), each(rules), each(rules)]
  document = branch(run.map(rule => leaf("B", rule)) + [leaf("aa aa")])
  measure = each(Measure.continued, :abridged)
  for limit in 9..=22 {
    model = Model.new(document, limit, measure)
    model.expect_none_stranded()
    model.expect_none_parted_needlessly()
    model.expect_same_pieces()
  }
}

test "no character or whole node of an oversized piece would fit in a piece" (trial: KnownTrial) {
  model = trial.model()
  var start = 0
  for piece in model.pieces() {
    end = start + new_atom_count(piece.tree)
    if piece.is_oversized {
      for at in start..end {
        expect model.atoms[at].id == model.atoms[start].id and not model.fits(at, at + 1)
      }
    }

    start = end
  }
}

// This doesn't depend on how the model chooses its cuts. A blank piece can't have had room for a
// word that's kept with nothing after it, and can't have fit in the piece before.
fn Model.expect_none_blank_needlessly(self) {
  bonds = @bonds()
  pieces = @pieces()
  ranges = ranges_of(pieces)
  for index, range in ranges {
    Range { start, end, .. } = range
    if not @is_blank(start, end) { continue }
    if ranges.get(index - 1) is some(before) and not pieces[index - 1].is_oversized {
      expect @at_piece(index - 1, before.start).is_oversized(Range { ..before, end })
    }

    for cut in end..=@atoms.size {
      if @is_blank(start, cut) or bonds.any(bond => bond.is_broken_by(cut)) { continue }
      if @rank(cut) != inside_word { expect not @at_piece(index, start).fits(start, cut) }
    }
  }
}

test "no piece is blank if it could have gone on or joined another" (trial: GrowingTrial) {
  trial.model().expect_none_blank_needlessly()
}

// Random documents seldom have blank nodes at every turn, as parsed HTML does.
test "blank nodes around any other are cut as the model cuts them, at every limit" {
  (gap_text, is_content) = each(("\n", true), ("   ", true), ("", false), ("a B", false))
  gap = leaf(gap_text, Rule { is_inline: each(false, true), is_content })
  rule = each(Rule {}, Rule.heading(1), Rule { stays_with_next: true }, Rule { is_inline: true })
  text = each("aaaaaa", "aaaa   a", "  aaaa", "a. B a")
  document = branch([gap, leaf("BB", rule), branch([gap, leaf(text), gap]), gap])

  measure = each(Measure.steady, :continued)
  for limit in 3..=26 {
    model = Model.new(document, limit, measure)
    model.expect_none_blank_needlessly()
    model.expect_none_stranded()
    model.expect_none_parted_needlessly()
    model.expect_same_pieces()
  }
}

// This doesn't depend on how the model chooses its cuts or its overlaps.
fn Model.expect_sound_overlaps(self) {
  pieces = @pieces()
  expect docchunks.rejoin(pieces) == @document
  ranges = ranges_of(pieces)
  for index, range in ranges {
    Range { from, start, end } = range
    piece = pieces[index]
    here = @at_piece(index, start)
    expect piece.tree == here.tree(range) and piece.size == @measure.size(piece.tree)
    expect piece.is_oversized == here.is_oversized(range)
      and piece.is_blank == @is_blank(start, end)
    if from == start { continue }
    expect @amount > 0 and piece.size - here.size(start, start, end) <= @amount
    expect index > 0 and from >= ranges[index - 1].start
    expect not pieces[index - 1..index + 1].any(other => other.is_oversized or other.is_blank)
    expect @may_copy(from, start, word)
  }
}

// This doesn't depend on which repeats the model gives a piece.
test "a piece with content is under no heading or header that it says nothing about" (
  trial: KnownTrial,
  amount: Amount,
) {
  model = Model { ..trial.model(), amount }
  pieces = model.pieces()
  for index, range in ranges_of(pieces) {
    if pieces[index].is_blank { continue }
    model.expect_content_under_repeats(model.document, pieces[index].tree, range)
  }
}

fn Model.expect_content_under_repeats(self, node: Node<Tag>, part: Node<Tag>, range: Range) {
  for child in part.children {
    index = node.children.find_where(other => other.value == child.value) else panic("not a child")
    if child.mark == :repeated and not child.is_overlap {
      last = node.children[scope_end(node.children, index) - 1]
      expect not @is_blank(range.from, min(range.end, @places[last.value.id].end))
    } else {
      @expect_content_under_repeats(node.children[index], child, range)
    }
  }
}

// Runs all the checks on overlap that the measure allows. The model looks past a cut that doesn't
// fit, and takes it that an overlap adds as much wherever its piece ends.
fn Model.expect_right_overlaps(self) {
  @expect_sound_overlaps()
  if @measure == :erratic { return }
  @expect_none_stranded()
  @expect_none_parted_needlessly()
  @expect_none_blank_needlessly()
  if @measure != :rounded { @expect_same_pieces() }
}

type Amount = Int where -1 <= it <= 70

test "overlaps are the model's, and break no rule" (trial: KnownTrial, amount: Amount) {
  Model { ..trial.model(), amount }.expect_right_overlaps()
}

// Random documents have so many sections and whole nodes that most of their pieces can't overlap.
test "running text overlaps as the model says, with any node in the middle of it" {
  rule = each(
    Rule {},
    Rule.heading(1),
    Rule.header(),
    Rule { section_level: 1 },
    Rule { stays_with_next: true },
    Rule { is_inline: true },
    Rule { is_inline: true, stays_whole: true },
    Rule { is_content: false },
  )
  gap = leaf("\n")
  document = branch([
    branch([
      leaf("B a. B é a\n  aa a", Rule { is_inline: true }),
      gap,
      leaf("B a", rule),
      leaf(" a a. B", Rule { is_inline: true }),
    ]),
    gap,
    leaf("aaaaaaaa a a. B a"),
    gap,
  ])

  measure = each(Measure.all)
  amount = each(4, 30)
  for limit in 6..=42 by 3 {
    Model.new(document, limit, measure, amount).expect_right_overlaps()
  }
}

// `planned` are too few pieces for the count. So one less has to make too many, and the pieces have
// to be these with just enough cuts added.
fn Model.expect_only_needed_cuts(self, planned: [Range]) {
  expect Model { ..self, count: @count - 1 }.ranges().size >= @count

  ends = ranges_of(@pieces()).map(range => range.end)
  added = ends.filter(end => not planned.any(range => range.end == end))
  expect added.size == @count - planned.size
  if added.size > 1 or @amount > 0 { return }

  serving = List
    .filled_by(@atoms.size, at => at)
    .filter_map(at => { (try @harm_of_cut(planned, at), @rank(at), -at) })
  expect serving.min()?.2 == -added[0]
}

// Returns how bad it is to add just one cut to pieces that have no overlap, or none if that doesn't
// make just one more.
fn Model.harm_of_cut(self, planned: [Range], at: Int) -> Int? {
  cut = try planned.find_where(range => range.start < at < range.end)
  Range { start, end, .. } = planned[cut]
  var oversizes = 0
  for index in cut..planned.size {
    range = planned[index]
    from = max(range.start, at)
    moved = @at_piece(index + 1, from)
    if moved.fits(from, range.end) { continue }
    if moved.oversized_end(from) < range.end or moved.fits(from, from + 1) { return none }
    if not @at_piece(index, range.start).is_oversized(range) { oversizes += 1 }
  }

  strands = @bonds().any(bond => bond.is_broken_by(at))
  leaves_blank = @is_blank(start, at) or @is_blank(at, end)
  other_harm = if strands { 0 } else if leaves_blank { 2 } else { Int(@rank(at) == inside_word) }
  (Int(strands) * @count + oversizes) * 3 + other_harm
}

fn Model.has_long_run(self) -> Bool {
  bonds = @bonds()
  bonds.any(bond => {
    end = @chain_end(bond)
    bonds.count(other => bond.start <= other.start < end) >= 3
  })
}

// Says whether a node with no content stays with one that stays with the next in turn. If the first
// joins the piece before, the second has another label than the one that it was judged by.
fn Model.has_blank_led_run(self) -> Bool {
  bonds = @bonds()
  bonds.any(bond => {
    @is_blank(bond.start, bond.follower)
      and bonds.any(
        next => next.start < @chain_end(bond)
          and next.follower > bond.follower
          and next.start >= bond.start
      )
  })
}

// Runs all the checks that the measure allows, with the true count in each label.
fn Model.expect_right_labels(self) {
  pieces = @pieces()
  unlabeled = Model { ..self, label: none }.pieces()
  if pieces.size == 1 or unlabeled.size == 1 { expect pieces == unlabeled }

  model = Model { ..self, count: pieces.size }
  model.expect_sound_overlaps()
  for index, range in ranges_of(pieces) {
    if not pieces[index].is_oversized { continue }
    for at in range.start..range.end {
      expect @atoms[at].id == @atoms[range.start].id
      expect not model.at_piece(index, range.start).fits_with_own_label(at)
    }
  }

  if @measure == :erratic or (@measure == :rounded and @amount > 0) { return }

  // Where a long run is broken depends on the labels of later pieces, which the model doesn't know.
  if @label != :fixed and @has_long_run() { return }
  planned = model.ranges()
  if planned.size < pieces.size { return model.expect_only_needed_cuts(planned) }
  model.expect_none_stranded()
  if @label == :fixed or not @has_blank_led_run() { model.expect_none_parted_needlessly() }
  model.expect_none_blank_needlessly()
  expect pieces.map(piece => piece.tree) == model.trees()
}

test "labeled pieces are the model's, and break no rule" (trial: KnownTrial, label: Label) {
  Model { ..trial.model(), label }.expect_right_labels()
}

test "labeled pieces that overlap are the model's, and break no rule" (
  trial: KnownTrial,
  label: Label,
  amount: Amount,
) {
  Model { ..trial.model(), label, amount }.expect_right_labels()
}

// Few random documents get added cuts at any one limit.
test "cuts are only added as the model would add them, at every limit" (seed: Int, label: Label) {
  document = sample.document(seed, :plain)
  for limit in 8..=40 {
    model = Model { ..Model.new(document, limit, :steady, seed.floor_mod(2) * 8), label }
    if model.atoms.size <= 60 { model.expect_right_labels() }
  }
}

test "a count that added cuts can make true isn't passed over for a larger one" {
  (seed, limit, measure) = each((444468174, 39, Measure.continued), (640830061, 12, Measure.steady))
  model = Model { ..Model.new(sample.document(seed, :plain), limit, measure), label: :jumpy }
  model.expect_right_labels()
}

test "an added cut still serves if it lets an oversized piece fit, and so give an overlap" {
  model = Model.new(sample.document(5922, :plain), 30, :steady, 30)
  Model { ..model, label: :jumpy }.expect_right_labels()
}

test "a piece stays blank sooner than part a word from spaces that stay with the next" {
  model = Model.new(sample.document(327689, :plain), 14, :steady, 8)
  Model { ..model, label: :growing }.expect_right_labels()
}

test "a long run strands no node, though it's broken where later labels were only guessed" {
  model = Model { ..Model.new(sample.document(450576056, :plain), 23, :steady), label: :jumpy }
  model.expect_right_labels()
  Model { ..model, count: model.pieces().size }.expect_none_stranded()
}

// Random documents seldom have a heading that only just fits with its text.
test "headings are kept with their text by each piece's own label, at every limit" {
  rule = each(Rule.heading(1), Rule { stays_with_next: true })
  gap = leaf("\n")
  section: List<Node<Tag>> = [
    leaf("BB", rule),
    leaf("aaaa aa", Rule { stays_whole: each(false, true) }),
  ]

  nodes = if each(false, true) { section + [gap] } else { section }
  document = branch(List.filled(4, nodes).join([]))
  label = each(Label.all)
  for limit in 8..=28 {
    Model { ..Model.new(document, limit, :steady), label }.expect_right_labels()
  }
}

// An added cut may strand a node. So this ends the document with enough oversized nodes that its
// last labels are alike, and then the count makes no difference and comes out true by itself.
fn unevenly_labeled(nodes: List<Node<Tag>>, limit: Int, measure: Measure, amount: Int) -> Model {
  filler = leaf("a".repeat(2 * limit), Rule { stays_whole: true })
  document = branch(nodes + List.filled(14, filler))
  model = Model { ..Model.new(document, limit, measure, amount), label: :uneven }
  Model { ..model, count: model.pieces().size }
}

type Room = Int where 8 <= it <= 30

test "with labels that differ in size, a node with no content isn't stranded" (
  seed: Int,
  limit: Room,
) {
  model = unevenly_labeled(runs(seed, 1, 2, 0.0), limit, :steady, seed.floor_mod(2) * 8)
  model.expect_none_stranded()
  model.expect_none_parted_needlessly()
}

test "with labels that differ in size, no node is parted from a rest of its run that would fit" (
  seed: Int,
  limit: Room,
) {
  nodes = runs(seed, 3, 7, [0.0, 0.6, 1.0][seed.floor_mod(3)])
  unevenly_labeled(nodes, limit, :steady, seed.floor_mod(2) * 8).expect_none_stranded()
}

test "with labels that differ in size, no node of a random document is stranded" (
  trial: GrowingTrial,
  limit: Room,
  amount: Amount,
) {
  nodes: List<Node<Tag>> = [trial.document()]
  unevenly_labeled(nodes, limit, trial.measure, amount).expect_none_stranded()
}
