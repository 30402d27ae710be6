// Cuts a pasted text into pages that are short enough to check by eye, and those into sentences.
//
// page_breaks.stet, which is frozen, alone decides which words are on each page. The sentences are
// then fitted to those breaks, so their rule is free to change.
import ./page_breaks
import ./sentences { Sentence }

pub data Page { sentences: List<Sentence> = [] }

// Which page of which text. The first has position 0.
pub data Place { text_id: Text, position: Int }

pub fn Page.word_count(self) -> Int { @sentences.sum(sentence => sentence.tokens.size) }

pub spec fn Page.has_form(self, form: Text) -> Bool {
  any sentence in @sentences {
    any token in sentence.tokens { token.form == form }
  }
}

// Every page has a word on it, so a text with no words has no pages.
pub fn paginate(text: Str) -> List<Page> {
  var pages = List<Page>(), page = Page {}, on_page = 0
  for paragraph in page_breaks.paragraphs(text) {
    words = paragraph.read()
    page_starts = page_breaks.page_starts(words.tokens, edit on_page)
    var start = 0
    for sentence in take sentences.cut(paragraph, words, page_starts) {
      if page_starts.has(start) { pages.push(replace(edit page, Page {})) }
      start += sentence.tokens.size
      page.sentences.push(sentence)
    }
  }

  if page.word_count() > 0 { pages.push(page) }
  pages
}

// The first sentence that has a word, even if a page's end divides it.
pub fn first_sentence(text: Str) -> Sentence? {
  for paragraph in page_breaks.paragraphs(text) {
    words = paragraph.read()
    if not words.tokens.is_empty() { return sentences.cut(paragraph, words, Set())[0] }
  }

  none
}
