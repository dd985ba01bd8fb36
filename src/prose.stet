// Finds the boundaries inside a text.

import unicode
import ./boundary { Between }

// How a word may end a sentence. Chinese and Japanese put no space after a full stop.
type Stop = no_stop | before_space | at_once

// Returns what lies before each byte of `text`, or none if it's inside a character as a reader
// sees one. Spaces stay with the word before them, but a line's indentation stays with the line.
pub fn breaks(text: Str) -> List<Between?> {
  claim result.size == text.size

  var found = List<Between?>.filled(text.size, none)
  var at: Size = 0, word_end: Size? = none, stop = Stop.no_stop
  for grapheme in unicode.graphemes(text) {
    found[at] = :characters
    if not is_blank(grapheme) {
      first = grapheme.chars.first() else panic("a grapheme is never empty")
      if word_end is some(gap_start) {
        gap = text[gap_start..at]
        if gap.find_last('\n') is some(newline) {
          found[gap_start + newline + 1] = if gap[..newline].has('\n') {
            :paragraphs
          } else {
            :lines
          }
        } else {
          found[at] = within_line(stop, not gap.is_empty(), first)
        }
      }

      if not is_closer(first) { stop = stop_at(first) }
      word_end = at + grapheme.size
    }

    at += grapheme.size
  }

  found
}

// Returns the offset of the first character that isn't white space.
pub fn content_start(text: Str) -> Size? {
  claim if result is some(at) { at < text.size }

  var at: Size = 0
  for grapheme in unicode.graphemes(text) {
    if not is_blank(grapheme) { return at }
    at += grapheme.size
  }

  none
}

// Adds an entry for each byte of `text`, which is true unless it's a part of white space.
pub fn mark_content(edit content: List<Bool>, text: Str) {
  var at = content.size
  content.grow_by(text.size, true)
  for c in text.chars {
    if is_white_space(c) { content[at..at + c.utf8_size()].fill(false) }
    at += c.utf8_size()
  }
}

pub fn is_blank(text: Str) -> Bool { text.chars.all(is_white_space) }

// A no-break space isn't white space, since it's there to join two words.
fn is_white_space(c: Char) -> Bool { c.is_space() and c is not '\u{a0}' | '\u{2007}' | '\u{202f}' }

fn within_line(stop: Stop, is_after_space: Bool, next: Char) -> Between {
  starts_sentence = match stop {
    :no_stop => false
    :before_space => is_after_space and not unicode.is_lower(next)
    :at_once => not is_closer(next) and stop_at(next) == :no_stop
  }

  if starts_sentence { :sentences } else if is_after_space { :words } else { :characters }
}

table stop_at(c: Char) -> Stop {
  '.' or '!' or '?' or '…' or '؟' or '।' => :before_space
  '。' or '！' or '？'                   => :at_once
  else                                   => :no_stop
}

fn is_closer(c: Char) -> Bool {
  c is '"' | '\'' | ')' | ']' | '”' | '’' | '»' | '」' | '』' | '）'
}
