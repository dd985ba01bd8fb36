// Finds the boundaries inside a text.

import unicode
import ./boundary { Between }

// How a word may end a sentence. Chinese and Japanese put no space after a full stop.
type Stop = no_stop | before_space | at_once

// Whether a mark after a stop belongs to that stop's sentence. A quote that may close it is taken
// to, unless the stop needs a space and has had it, as in `Go. "Now`.
type Closing = does_not_close | may_close | closes

// Returns what lies before each byte of `text`, or none if it's inside a character as a reader
// sees one. Spaces stay with the word before them, but a line's indentation stays with the line.
pub fn breaks(text: Str) -> List<Between?> {
  claim result.size == text.size

  var found = List<Between?>.filled(text.size, none)
  var at: Size = 0, word_end: Size = 0, stop = Stop.no_stop
  for grapheme in unicode.graphemes(text) {
    found[at] = :characters
    if not is_blank(grapheme) {
      first = grapheme.chars.first() else panic("a grapheme is never empty")
      closing = if stop == :no_stop {
        Closing.does_not_close
      } else {
        closing_of(text[..at], first, text[at + grapheme.size..])
      }

      gap = text[word_end..at]
      if gap.find_last('\n') is some(newline) {
        found[word_end + newline + 1] = if gap[..newline].has('\n') { :paragraphs } else { :lines }
      } else if word_end > 0 {
        found[at] = within_line(stop, not gap.is_empty(), first, closing)
      }

      if closing == :does_not_close { stop = stop_at(first) }
      word_end = at + grapheme.size
    }

    at += grapheme.size
  }

  found
}

// Returns the offset of the first character that isn't white space.
pub fn content_start(text: Str) -> Size? {
  claim if result is some(at) { at < text.size }

  var at: Size = 0
  for grapheme in unicode.graphemes(text) {
    if not is_blank(grapheme) { return at }
    at += grapheme.size
  }

  none
}

// Adds an entry for each byte of `text`, which is true unless it's a part of white space.
pub fn mark_content(edit content: List<Bool>, text: Str) {
  var at = content.size
  content.grow_by(text.size, true)
  for c in text.chars {
    if is_white_space(c) { content[at..at + c.utf8_size()].fill(false) }
    at += c.utf8_size()
  }
}

pub fn is_blank(text: Str) -> Bool { text.chars.all(is_white_space) }

// A no-break space isn't white space, since it's there to join two words.
fn is_white_space(c: Char) -> Bool { c.is_space() and c is not '\u{a0}' | '\u{2007}' | '\u{202f}' }

fn within_line(stop: Stop, is_after_space: Bool, next: Char, closing: Closing) -> Between {
  starts_sentence = match stop {
    :no_stop => false
    :before_space => is_after_space and closing != :closes and not unicode.is_lower(next)
    :at_once => closing == :does_not_close and stop_at(next) == :no_stop
  }

  if starts_sentence { :sentences } else if is_after_space { :words } else { :characters }
}

table stop_at(c: Char) -> Stop {
  '.' or '!' or '?' or '…' or '؟' or '।' => :before_space
  '。' or '！' or '？'                   => :at_once
  else                                   => :no_stop
}

fn closing_of(before: Str, mark: Char, after: Str) -> Closing {
  var earlier = before.chars
  previous = earlier.next_back() else panic("a stop comes before the mark")

  // French puts a space before a closing quote. If that's a no-break one, it comes here as a mark.
  is_french = (is_space_in_line(previous) and mark == '»' and starts_with_gap(after))
    or (is_space_in_line(mark) and after.strip_prefix("»") is some(rest) and starts_with_gap(rest))
  if is_french
      or unicode.category(mark) == :close_punctuation
      or (is_quote(mark) and not is_white_space(previous) and starts_with_gap(after)) {
    return :closes
  }

  if mark is '"' | '\'' | '”' | '’' | '»' { :may_close } else { :does_not_close }
}

// The end of the text counts as white space.
fn starts_with_gap(text: Str) -> Bool { is_white_space(text.chars.first() else ' ') }

fn is_space_in_line(c: Char) -> Bool { unicode.category(c) == :space_separator }

// These have Unicode's Quotation_Mark property.
table is_quote(c: Char) -> Bool {
  '"' or '\'' or '«' or '»' or '‹' or '›' or '\u{2018}'..='\u{201f}' or '\u{2e42}' => true
  '「'..='』' or '\u{301d}'..='\u{301f}' or '\u{fe41}'..='\u{fe44}' => true
  '\u{ff02}' or '\u{ff07}' or '\u{ff62}' or '\u{ff63}' => true
  else => false
}
