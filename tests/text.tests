import docchunks { Node }
import unicode
import ./support/notation { cut, report, rule_for, text_size }

fn parts(text: Str, limit: Int) -> List<Text> {
  docchunks.split(Node<Text>.leaf("p", text), limit, text_size, rule_for)
    .map(piece => piece.tree.text)
}

test "a text is cut only when it can't fit in a piece" {
  expect cut("doc(p'aa' p'bb cc' p'dd ee ff')", 6)
    == ["doc(p'aa')", "+doc(p'bb cc')", "+doc(p'dd ee ')", "+doc(+p'ff')"]
}

test "a node's text comes before its children, and isn't repeated" {
  expect cut("li'aa bb'(p'c' p'dd')", 3) == ["li'aa '", "+li'bb'(p'c')", "+li(p'dd')"]
}

test "paragraphs rank above lines, sentences, words and characters, in that order" {
  expect parts("a\r\n\r\nb\nc d", 9) == ["a\r\n\r\n", "b\nc d"]
  expect parts("a\nB. C d", 7) == ["a\n", "B. C d"]
  expect parts("A. B c d", 7) == ["A. ", "B c d"]
  expect parts("a bcdefg", 4) == ["a ", "bcde", "fg"]
}

test "a sentence ends after its closing quote, and not before a small letter" {
  expect parts("\"A.\" B c d", 9) == ["\"A.\" ", "B c d"]
  expect parts("e.g. b c d", 9) == ["e.g. b c ", "d"]
  expect parts("x a.B?C", 6) == ["x ", "a.B?C"]
}

test "every kind of full stop ends a sentence, with any closing quote or bracket after it" {
  stop = each(". ", "! ", "? ", "… ", "؟ ", "। ", "。", "！", "？")
  closer = each("", "\"", "'", ")", "]", "”", "’", "»", "」", "』", "）")
  sentence = "A{stop.trim()}{closer}{if stop.ends_with(" ") { " " } else { "" }}"
  expect parts("{sentence}B c d e", sentence.size + 6)[0] == sentence
}

fn each_with_property(name: Text) -> Char {
  ranges = unicode.property_ranges(name) else panic("not a property")
  range = each(0..ranges.size / 2)
  Char(u32(each(ranges[2 * range]..=ranges[2 * range + 1])))
}

// If the sentence is known to end just there, a piece with room for two more words stops at it, and
// the next piece's overlap doesn't start any later than the sentence does.
fn expect_one_sentence(sentence: Text) {
  expect parts("{sentence}B c d e", sentence.size + 6)[0] == sentence

  document = Node<Text>.branch("doc", [Node.leaf("p", "Bb. {sentence}"), Node.leaf("p", "Ccccc")])
  pieces = docchunks.split(document, sentence.size + 8, text_size, rule_for, sentence.size - 1)
  expect pieces[1].tree.children[0].text == sentence.trim_prefix("A ")
}

test "any closing bracket belongs to the sentence whose stop it follows" {
  bracket = each_with_property("Close_Punctuation")
  expect_one_sentence("A a{each(".{bracket} ", "。{bracket}", ". {bracket} ")}")
}

test "any quotation mark with white space after it and none before closes its sentence" {
  expect_one_sentence("A a{each(".", "。")}{each_with_property("Quotation_Mark")}{each(" ", "\t")}")
}

test "a French closing quote belongs to its sentence, after any kind of space" {
  space = each_with_property("Space_Separator")
  expect_one_sentence("A a{each(".", "。")}{space}» ")
}

test "a closing quote that ends a text isn't a sentence of its own" {
  ending = each(". »", "。“")
  expect parts("B. A a{ending}", 5 + ending.size) == ["B. ", "A a{ending}"]
}

test "any quotation mark that opens a word starts the next sentence" {
  quote = each_with_property("Quotation_Mark")
  if unicode.category(quote) == :close_punctuation { return }
  expect parts("A a. {quote}B c d e", 12)[0] == "A a. "
}

test "Chinese and Japanese brackets stay with the sentence that they close" {
  expect parts("【水を沸かして！】次にポットを温めます。", 45)
    == ["【水を沸かして！】", "次にポットを温めます。"]
  expect parts("他读了《你好吗？》这本书以后就走了。", 45)
    == ["他读了《你好吗？》", "这本书以后就走了。"]
}

test "a German sentence ends after its closing quote" {
  expect parts("Er sagte: „Koch das Wasser.“ Dann ging er in den Garten hinaus.", 50)
    == ["Er sagte: „Koch das Wasser.“ ", "Dann ging er in den Garten hinaus."]
}

test "an opening quote starts the next sentence" {
  expect parts("Er ging. »Koch das Wasser.« Dann kam er.", 28)
    == ["Er ging. ", "»Koch das Wasser.« ", "Dann kam er."]
  expect parts("他走了。“你好吗？”她问。", 27) == ["他走了。", "“你好吗？”她问。"]
}

test "Japanese is cut after a full stop" {
  expect parts("「雨！？」風が吹く。", 21) == ["「雨！？」", "風が吹く。"]
}

test "indentation stays with its line, and leading space with the first word" {
  expect parts("if a\n  b c", 8) == ["if a\n", "  b c"]
  expect parts("\n\na b c", 6) == ["\n\na b ", "c"]
}

test "a no-break space holds its words together" {
  distance = "10{each("\u{a0}", "\u{2007}", "\u{202f}")}km"
  expect parts("a {distance}", distance.size + 1) == ["a ", distance]
}

test "a character is never cut, even if it's oversized" {
  expect parts("e\u{301}e\u{301}", 5) == ["e\u{301}", "e\u{301}"]
  expect cut("p'a🇫🇷b'", 4) == ["p'a'", "+!p'🇫🇷'", "+p'b'"]
}

test "a text isn't cut between characters that are each oversized" {
  expect cut("doc(p'a雨風b' p'雨' p'風')", 2) == [
    "doc(p'a')",
    "+doc(+!p'雨風')",
    "+doc(+p'b')",
    "+doc(!p'雨')",
    "+doc(!p'風')",
  ]
}

test "a word isn't flagged if it's one token, though each of its characters is two" {
  word = Node<Text>.leaf("p", "雨風")
  pieces = docchunks.split(word, 1, node => if node.text == "雨風" { 1 } else { 2 }, rule_for)
  expect pieces.size == 1 and pieces[0].tree == word and not pieces[0].is_oversized
}

test "a lone CR, a form feed or a line separator ranks as a space, and only an LF ends a line" {
  (gap, size) = each(("\r", 17), ("\u{c}", 17), ("\u{2028}", 19))
  expect report("p'Boil it{gap}and stir it well'", 19)
    == ["{size} p'Boil it{gap}and stir '", "7 +p'it well'"]
  expect report("p'Boil it\nand stir it well'", 19) == ["8 p'Boil it\n'", "16 +p'and stir it well'"]
}

test "an abbreviation or a typed number ends a sentence" {
  expect report("p'Ask Dr. Lee about the tea.'", 20)
    == ["8 p'Ask Dr. '", "18 +p'Lee about the tea.'"]
  expect report("p'1. Boil the water and warm the pot.'", 32)
    == ["3 p'1. '", "32 +p'Boil the water and warm the pot.'"]
}

test "a word boundary is taken sooner than a place inside a run of blank lines" {
  newlines = "\n".repeat(10)
  expect report("p'Boil the water.{newlines}Warm the pot.'", 20)
    == ["9 p'Boil the '", "16 +p'water.{newlines}'", "13 +p'Warm the pot.'"]
}
