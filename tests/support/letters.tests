// Ranks the places in a text, slowly and without the package's code. A text is a list of letters,
// each of which is one of `sample.letters`.

import ./sample

// The higher a cut is, the smaller its rank. Those between nodes are all smaller than these.
const paragraph = 1000
const line = 1001
pub const sentence = 1002
pub const word = 1003
pub const inside_word = 1004

pub fn letters_of(text: Str) -> List<Text> {
  if text.is_empty() { return [] }
  letter = sample.letters.first_where(known => text.starts_with(known)) else panic("not a letter")
  [letter] + letters_of(text[letter.size..])
}

pub fn is_space(letter: Str) -> Bool { letter is " " | "\t" | "\u{3000}" | "\n" | "\r\n" }

fn is_line_end(letter: Str) -> Bool { letter is "\n" | "\r\n" }

fn is_bracket(letter: Str) -> Bool { letter is ")" | "」" | "】" }

// The end of a text counts as white space.
fn has_space_after(text: [Text], at: Int) -> Bool { is_space(text.get(at + 1) else " ") }

fn is_french_closer(text: [Text], at: Int) -> Bool {
  text.get(at) == "»"
    and (text.get(at - 1) else "") is " " | "\u{a0}" | "\u{3000}"
    and has_space_after(text, at)
}

// Says whether a letter would belong to the sentence before it, even after a space.
fn only_closes(text: [Text], at: Int) -> Bool {
  is_bracket(text[at])
    or is_french_closer(text, at)
    or (text[at] == "\u{a0}" and is_french_closer(text, at + 1))
}

fn is_closer(text: [Text], at: Int) -> Bool {
  only_closes(text, at)
    or text[at] is "\"" | "»"
    or (text[at] == "“" and has_space_after(text, at) and not is_space(text.get(at - 1) else ""))
}

pub fn text_rank(before: [Text], after: [Text]) -> Int {
  last: Int = before.find_last_where(letter => not is_space(letter)) else -1
  next = after.find_where(letter => not is_space(letter)) else return inside_word
  gap = before[last + 1..]
  if after[..next].any(is_line_end) { return inside_word }
  if is_line_end(before[before.size - 1]) {
    return if gap.count(is_line_end) > 1 { paragraph } else { line }
  }

  if last < 0 or gap.any(is_line_end) or next > 0 { return inside_word }
  text: List<Text> = before + after
  var stop: Text = ""
  for at, letter in before {
    if not is_space(letter) and not is_closer(text, at) { stop = letter }
  }

  if stop is "。" | "！"
      and not is_closer(text, before.size)
      and after[0] is not "." | "?" | "。" | "！" {
    return sentence
  }

  if gap.is_empty() { return inside_word }
  if only_closes(text, before.size) { return word }
  if stop is "." | "?" and after[0] is not "a" | "é" | "e\u{301}" { sentence } else { word }
}
