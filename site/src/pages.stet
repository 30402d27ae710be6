// Cuts a pasted text into sentences, and those into pages that are short enough to check by eye.
//
// Finished pages are saved by their numbers, so a change to where pages break would move them.
import unicode
import ./tokens { Line, Token }

pub const words_per_page = 120

// A line this long was probably broken by the program that it was copied from, and not by its
// author.
const wrapped_line_size = 45

pub data Sentence { tokens: List<Token>, ending: Text = "", starts_paragraph: Bool = false }
pub data Page { sentences: List<Sentence> = [] }

pub fn Page.word_count(self) -> Int { @sentences.sum(sentence => sentence.tokens.size) }

pub spec fn Page.has_form(self, form: Text) -> Bool {
  any sentence in @sentences {
    any token in sentence.tokens { token.form == form }
  }
}

// Every page has a word on it, so a text with no words has no pages.
pub fn paginate(text: Str) -> List<Page> {
  var pages = List<Page>(), page = Page {}
  for paragraph in paragraphs(text) {
    sentences = sentences_of(tokens.read(paragraph))
    paragraph_size = sentences.sum(sentence => sentence.tokens.size)
    for sentence in take sentences {
      // A page that's mostly full ends early, sooner than divide the next paragraph.
      keeps_together = sentence.starts_paragraph and page.word_count() >= words_per_page * 2 / 3
      needed = if keeps_together { paragraph_size } else { sentence.tokens.size }
      if page.word_count() + needed > words_per_page { pages.push(replace(edit page, Page {})) }
      page.sentences.push(sentence)
    }
  }

  if page.word_count() > 0 { pages.push(page) }
  pages
}

fn paragraphs(text: Str) -> List<Text> {
  var found = List<Text>(), previous = ""
  for raw_line in text.replace("\r\n", "\n").replace("\r", "\n").lines() {
    line = tidied(raw_line)
    if is_continued(previous, line) {
      found[found.size - 1].add(" {line}")
    } else if not line.is_empty() {
      found.push(line)
    }

    previous = line
  }

  found
}

// Soft hyphens can't be seen, and would cut words in two.
fn tidied(line: Str) -> Text { unicode.words(line.replace("\u{ad}", "")).join(" ") }

// E-books and PDFs break lines in the middle of sentences, but a song's or a title's break is
// meant.
fn is_continued(previous: Str, line: Str) -> Bool {
  if previous.is_empty() or line.is_empty() { return false }

  starts_in_lower_case(line) or (previous.size >= wrapped_line_size and not has_full_stop(previous))
}

fn sentences_of(take line: Line) -> List<Sentence> {
  var sentences = List<Sentence>(), current = Sentence { tokens: [], starts_paragraph: true }
  for edit token in line.tokens {
    // Even a text with no punctuation has to fit on pages.
    is_full = current.tokens.size == words_per_page
    if current.tokens.last() is some(last) and (is_full or is_sentence_break(last, token)) {
      // The number in "It was 1999." is in the next word's gap, but belongs to this sentence.
      if has_full_stop(token.gap.trim()) { current.ending = replace(edit token.gap, "") }
      sentences.push(replace(edit current, Sentence { tokens: [] }))
    }

    current.tokens.push(token)
  }

  current.ending = line.ending
  sentences.push(current)
  sentences
}

fn is_sentence_break(last: Token, next: Token) -> Bool {
  if last.closing == "." and is_title(last.spelling) { return false }
  if next.gap.is_empty() or starts_in_lower_case(next.spelling) and last.closing != "." {
    return false
  }

  has_full_stop(last.closing) or has_full_stop(next.gap.trim())
}

// This doesn't go by the word's form, so that a change to forms can't move a page.
fn is_title(spelling: Str) -> Bool {
  ["mr", "mrs", "ms", "dr", "st"].has(unicode.nfkc(unicode.lower(spelling)))
}

fn has_full_stop(text: Str) -> Bool {
  bare = unicode.trim_where(text, c => c is '"' | '\'' | '”' | '’' | ')' | '»')
  [".", "!", "?", "…"].any(mark => bare.ends_with(mark))
}

fn starts_in_lower_case(text: Str) -> Bool { text.get(0) is some('a'..='z') }
