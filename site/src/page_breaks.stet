// Says where a text's paragraphs and pages begin. Every rule in this file is frozen, even where
// it's wrong.
//
// Finished pages are saved by their numbers, so if a break moved, a page that she has finished
// would hold words that she never saw. Parts of this look like sentence_ends.stet, which is free to
// change, and for that reason the two share no code.
import unicode
import ./tokens { Line, Token }

pub const words_per_page = 120

// A line this long was probably broken by the program that it was copied from, and not by its
// author.
const wrapped_line_size = 45

// No line is empty, or has a space at either end.
pub data Paragraph { lines: List<Text> }

pub fn Paragraph.text(self) -> Text { @lines.join(" ") }

pub fn Paragraph.read(self) -> Line { tokens.read(@text()) }

pub fn paragraphs(text: Str) -> List<Paragraph> {
  var found = List<Paragraph>(), previous = ""
  for raw_line in text.replace("\r\n", "\n").replace("\r", "\n").lines() {
    line = tidied(raw_line)
    if is_continued(previous, line) {
      found[found.size - 1].lines.push(line)
    } else if not line.is_empty() {
      found.push(Paragraph { lines: [line] })
    }

    previous = line
  }

  found
}

// Soft hyphens can't be seen, and would cut words in two.
fn tidied(line: Str) -> Text { unicode.words(line.replace("\u{ad}", "")).join(" ") }

// E-books and PDFs break lines in the middle of sentences, but a song's or a title's break is
// meant.
fn is_continued(previous: Str, line: Str) -> Bool {
  if previous.is_empty() or line.is_empty() { return false }

  starts_in_lower_case(line)
    or (previous.size >= wrapped_line_size and not ends_in_frozen_stop(previous))
}

// The positions of a paragraph's words that begin a page. `on_page` counts the words of the page
// that's being filled, and carries on from one paragraph to the next.
pub fn page_starts(words: [Token], edit on_page: Int) -> Set<Int> {
  var starts = Set<Int>(), start = 0
  for end in 1..=words.size {
    // Even a text with no punctuation has to fit on pages.
    is_full = end - start == words_per_page
    if end < words.size and not is_full and not may_break(words[end - 1], words[end]) { continue }

    // A page that's mostly full ends early, sooner than divide the next paragraph.
    keeps_together = start == 0 and on_page >= words_per_page * 2 / 3
    needed = if keeps_together { words.size } else { end - start }
    if on_page + needed > words_per_page {
      starts.add(start)
      on_page = 0
    }

    on_page += end - start
    start = end
  }

  starts
}

// This is where the first release ended a sentence.
fn may_break(last: Token, next: Token) -> Bool {
  if last.closing == "." and is_frozen_title(last.spelling) { return false }
  if next.gap.is_empty() or starts_in_lower_case(next.spelling) and last.closing != "." {
    return false
  }

  ends_in_frozen_stop(last.closing) or ends_in_frozen_stop(next.gap.trim())
}

// This doesn't go by the word's form, so that a change to forms can't move a page.
fn is_frozen_title(spelling: Str) -> Bool {
  ["mr", "mrs", "ms", "dr", "st"].has(unicode.nfkc(unicode.lower(spelling)))
}

// A stop is any of these four signs, and closing quotes or brackets may follow it.
fn ends_in_frozen_stop(text: Str) -> Bool {
  bare = unicode.trim_where(text, c => c is '"' | '\'' | '”' | '’' | ')' | '»')
  [".", "!", "?", "…"].any(mark => bare.ends_with(mark))
}

fn starts_in_lower_case(text: Str) -> Bool { text.get(0) is some('a'..='z') }
