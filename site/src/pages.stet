// Cuts a pasted text into pages that are short enough to check by eye, and those into sentences.
//
// Finished pages are saved by their numbers, so a change to where pages break would move them.
import unicode
import ./sentence_ends
import ./tokens { Line, Token }

pub const words_per_page = 120

// A line this long was probably broken by the program that it was copied from, and not by its
// author.
const wrapped_line_size = 45

pub data Sentence { tokens: List<Token>, ending: Text = "", starts_paragraph: Bool = false }
pub data Page { sentences: List<Sentence> = [] }

// The sentence as it's written.
pub fn Sentence.text(self) -> Text {
  parts = @tokens.map(token => token.gap + token.opening + token.spelling + token.closing)
  (parts.join("") + @ending).trim()
}

pub fn Page.word_count(self) -> Int { @sentences.sum(sentence => sentence.tokens.size) }

pub spec fn Page.has_form(self, form: Text) -> Bool {
  any sentence in @sentences {
    any token in sentence.tokens { token.form == form }
  }
}

// Every page has a word on it, so a text with no words has no pages.
pub fn paginate(text: Str) -> List<Page> {
  var pages = List<Page>(), page = Page {}
  for paragraph in paragraphs(text) {
    line = tokens.read(paragraph)
    breaks = page_breaks(line.tokens, page.word_count())
    var start = 0
    for sentence in take sentences_of(line, breaks) {
      if breaks.has(start) { pages.push(replace(edit page, Page {})) }
      start += sentence.tokens.size
      page.sentences.push(sentence)
    }
  }

  if page.word_count() > 0 { pages.push(page) }
  pages
}

// The first sentence that has a word, even if a page's end divides it.
pub fn first_sentence(text: Str) -> Sentence? {
  for paragraph in paragraphs(text) {
    line = tokens.read(paragraph)
    if not line.tokens.is_empty() { return sentences_of(line, Set())[0] }
  }

  none
}

fn paragraphs(text: Str) -> List<Text> {
  var found = List<Text>(), previous = ""
  for raw_line in text.replace("\r\n", "\n").replace("\r", "\n").lines() {
    line = tidied(raw_line)
    if is_continued(previous, line) {
      is_meant = not starts_in_lower_case(line) and sentence_ends.is_at_end(previous)
      found[found.size - 1].add(
        if is_meant { "{sentence_ends.line_end} {line}" } else { " {line}" }
      )
    } else if not line.is_empty() {
      found.push(line)
    }

    previous = line
  }

  found
}

// Soft hyphens can't be seen, and would cut words in two.
fn tidied(line: Str) -> Text { unicode.words(line.replace("\u{ad}", "")).join(" ") }

// E-books and PDFs break lines in the middle of sentences, but a song's or a title's break is
// meant.
fn is_continued(previous: Str, line: Str) -> Bool {
  if previous.is_empty() or line.is_empty() { return false }

  starts_in_lower_case(line) or (previous.size >= wrapped_line_size and not has_full_stop(previous))
}

// A sentence also ends before each of `breaks`, since it can't go on to the next page.
fn sentences_of(take line: Line, breaks: Set<Int>) -> List<Sentence> {
  var sentences = List<Sentence>(), current = Sentence { tokens: [], starts_paragraph: true }
  for at, edit token in line.tokens {
    if current.tokens.last() is some(last)
        and (breaks.has(at) or sentence_ends.is_between(last, token)) {
      (current.ending, token.gap) = sentence_ends.divide_gap(last, token)
      sentences.push(replace(edit current, Sentence { tokens: [] }))
    }

    current.tokens.push(token)
  }

  (ending, wordless_line) = line.ending.cut_text(sentence_ends.line_end)
  current.ending = ending
  sentences.push(current)
  if wordless_line is some(rest) { sentences.push(Sentence { tokens: [], ending: rest }) }
  sentences
}

// The positions of a paragraph's words that begin a page, if `used` words are before it on its own.
fn page_breaks(words: [Token], used: Int) -> Set<Int> {
  var breaks = Set<Int>(), on_page = used, start = 0
  for end in 1..=words.size {
    // Even a text with no punctuation has to fit on pages.
    is_full = end - start == words_per_page
    if end < words.size and not is_full and not may_break(words[end - 1], words[end]) { continue }

    // A page that's mostly full ends early, sooner than divide the next paragraph.
    keeps_together = start == 0 and on_page >= words_per_page * 2 / 3
    needed = if keeps_together { words.size } else { end - start }
    if on_page + needed > words_per_page {
      breaks.add(start)
      on_page = 0
    }

    on_page += end - start
    start = end
  }

  breaks
}

// This is where the first release ended a sentence. It has to stay as it is, even where it's wrong.
fn may_break(last: Token, next: Token) -> Bool {
  if last.closing == "." and is_title(last.spelling) { return false }
  if next.gap.is_empty() or starts_in_lower_case(next.spelling) and last.closing != "." {
    return false
  }

  has_full_stop(last.closing) or has_full_stop(next.gap.trim())
}

// This doesn't go by the word's form, so that a change to forms can't move a page.
fn is_title(spelling: Str) -> Bool {
  ["mr", "mrs", "ms", "dr", "st"].has(unicode.nfkc(unicode.lower(spelling)))
}

fn has_full_stop(text: Str) -> Bool {
  bare = unicode.trim_where(text, c => c is '"' | '\'' | '”' | '’' | ')' | '»')
  [".", "!", "?", "…"].any(mark => bare.ends_with(mark))
}

fn starts_in_lower_case(text: Str) -> Bool { text.get(0) is some('a'..='z') }
