// Says where a sentence ends, inside a paragraph. This is free to change, since paragraphs and
// pages go by page_breaks.stet, which never asks it.
import unicode
import ./tokens { Token }

const titles = ["mr", "mrs", "ms", "dr", "st", "prof"]

// Each range is its first and last code point. The components are what joins emoji or colors them.
const emoji_ranges: List<Int> = ["Extended_Pictographic", "Emoji_Component"].flat_map(
  name => unicode.property_ranges(name) else panic("it's a property")
)

pub fn is_between(last: Token, next: Token) -> Bool {
  if last.closing.is_empty() and next.gap == " " { return false }

  (closing, gap) = unmarked_between(last, next)
  if gap.is_empty() { return false }

  is_closed = has_stop(closing) and not is_abbreviation(last, closing)
  if next.spelling[0] is 'a'..='z' { return is_closed and closing == "." }

  is_closed or has_stop(gap.trim())
}

// Divides the gap before `next` between the sentence that has ended and the one that begins.
pub fn divide_gap(last: Token, next: Token) -> (Text, Text) {
  // The number in "It was 1999." is in the next word's gap, and so is the end of "go.[1, 2]".
  gap = unmarked_between(last, next).1
  if has_stop(gap.trim()) { return (next.gap, "") }

  if next.gap.strip_suffix(gap) is some(marks) { (marks, gap) } else { ("", next.gap) }
}

// Whether a sentence ends where a paragraph goes on to its next line. With no marks, a line that
// ends in a stop would have ended the paragraph too, even at an abbreviation.
pub fn is_between_lines(line: Str, next: Str) -> Bool {
  if next[0] is 'a'..='z' { return false }

  has_stop(unmarked(unicode.split_suffix_where(line, c => not unicode.is_letter(c)).1))
}

// Any quotes and marks after the stop stay, and so do the dots of "Wait...".
pub fn without_full_stop(sentence: Str) -> Text {
  (before, some(after)) = sentence.cut_last('.') else return sentence
  is_closing = without_closers(unmarked(".{after}")) == "." and not before.trim().ends_with(".")
  if is_closing { before.trim() + after } else { sentence }
}

// The first word's closing and the second's gap, as they'd be with no marks.
fn unmarked_between(last: Token, next: Token) -> (Text, Text) {
  between = unmarked(last.closing + next.gap)
  space = between.find(' ') else between.size
  (between[..space], between[space..])
}

// Leaves out the marks that come straight after a stop, or among the quotes that follow one.
fn unmarked(text: Str) -> Text {
  var kept = "", rest = text, is_after_stop = false
  loop {
    while is_after_stop and after_mark(rest) is some(after) { rest = after }
    c = rest.next_char() else return kept
    kept.push_char(c)
    is_after_stop = is_stop(c) or (is_after_stop and is_closer(c))
  }
}

// What follows the footnote, raised digit, emoji, * or _ that `text` begins with, if it does.
fn after_mark(text: Str) -> Str? {
  var rest = text
  first = try rest.next_char()
  match first {
    '[' => {
      (numbers, after) =
        unicode.split_prefix_where(rest, c => c is '0'..='9' | ',' | ' ' | '-' | '–')
      if numbers.bytes.any(byte => byte.is_digit()) { after.strip_prefix("]") } else { none }
    }
    '*' | '_' | '⁰' | '¹' | '²' | '³' | '⁴'..='⁹' => rest
    // These are emoji only on a keycap.
    '0'..='9' | '#' => rest.trim_prefix("\u{fe0f}").strip_prefix("\u{20e3}")
    else => if is_in_emoji(first) { rest } else { none }
  }
}

fn is_in_emoji(c: Char) -> Bool {
  if c <= '\u{7f}' { return false }

  c == '\u{fe0e}' or emoji_ranges.chunks(2).any(range => range[0] <= Int(c) <= range[1])
}

fn is_abbreviation(word: Token, closing: Str) -> Bool {
  without_closers(closing) == "."
    and (titles.has(word.form) or (word.form.char_count() == 1 and word.form != "I"))
}

fn has_stop(text: Str) -> Bool {
  var bare = without_closers(text)
  bare.next_back() is some(c) and is_stop(c)
}

fn without_closers(text: Str) -> Str { unicode.split_suffix_where(text, is_closer).0 }

fn is_stop(c: Char) -> Bool { c is '.' | '!' | '?' | '…' }

fn is_closer(c: Char) -> Bool { c is '"' | '\'' | '”' | '’' | ')' | '»' }
