// A saved text, and the same text once it's been cut into pages.
import codec
import json { Json }
import sha256
import unicode
import ./grouping { Grouping, Word }
import ./pages { Page }
import ./sentence_ends
import ./sentences { Sentence }
import ./stems
import ./tokens

const max_title_chars = 80
const max_title_words = 6

pub data SavedText { title: Text, body: Text }
pub SavedText is Json

pub data Book { key id: Text, title: Text, pages: List<Page>, forms_by_stem: Map<Text, List<Text>> }

// The id comes from the text, so a backup from another phone doesn't bring a second copy of it.
pub fn SavedText.id(self) -> Text { id_of(@body) }

// Releases that didn't yet mend apostrophes saved a text as she pasted it, and so under this id.
pub fn unmended_id(pasted: Str) -> Text { id_of(unicode.trim(pasted)) }

fn id_of(body: Str) -> Text { codec.hex(sha256.sha256(body)[..8]) }

pub fn Book.new(id: Text, saved: SavedText) -> Book {
  all = pages.paginate(saved.body)
  Book { id, title: saved.title, forms_by_stem: forms_by_stem(all), pages: all }
}

fn forms_by_stem(all: [Page]) -> Map<Text, List<Text>> {
  var forms = Set<Text>()
  for page in all {
    for sentence in page.sentences {
      for token in sentence.tokens { forms.add(token.form) }
    }
  }

  var by_stem = Map<Text, List<Text>>()
  for form in forms { by_stem.get_or_insert(stems.stem(form), []).push(form) }
  by_stem
}

// The forms of this word that the text uses.
pub fn Book.forms_of(self, word: Word, grouping: Grouping) -> List<Text> {
  related = word.stems().flat_map(stem => @forms_by_stem.get(stem) else [])
  related.filter(form => grouping.word(form) == word)
}

// The positions of the pages that aren't among these.
pub fn Book.unfinished(self, finished: Set<Int>) -> List<Int> {
  List.filled_by(@pages.size, at => at).filter(at => not finished.has(at))
}

// The first unfinished page from `position` on, or else one that she skipped before it.
pub fn Book.next_unfinished(self, finished: Set<Int>, position: Int) -> Int? {
  left = @unfinished(finished)
  left.first_where(at => at >= position) else try left.first()
}

// The page to open when she comes back to this text, or none if she has finished them all.
pub fn Book.resume_at(self, finished: Set<Int>) -> Int? {
  // She's never sent to a page that she has finished, or left without one while any is unfinished.
  claim if result is some(at) {
    0 <= at < @pages.size and not finished.has(at)
  } else {
    every at in 0..@pages.size { finished.has(at) }
  }

  // It's the page after the highest one that she has finished, if the text has such a page.
  claim every at in 0..@pages.size - 1 {
    if finished.has(at) and every later in at + 1..@pages.size { not finished.has(later) } {
      result == at + 1
    }
  }

  // Otherwise it's the first unfinished one.
  claim if finished.has(@pages.size - 1) or every at in 0..@pages.size { not finished.has(at) } {
    every at in 0..(result else 0) { finished.has(at) }
  }

  var position = @pages.size
  while position > 0 and not finished.has(position - 1) { position -= 1 }
  @next_unfinished(finished, position)
}

// Returns none if there's no word to read. A text with no title is named by its first words.
pub fn prepare(title: Str, pasted: Str) -> SavedText? {
  body = tokens.with_apostrophes(pasted)
  first = try pages.first_sentence(body)
  given = unicode.trim(title)
  name = if given.is_empty() { opening_words(first) } else { Text(given) }
  SavedText { title: name.first_chars(max_title_chars), body: unicode.trim(body) }
}

fn opening_words(sentence: Sentence) -> Text {
  if sentence.tokens.size <= max_title_words {
    return sentence_ends.without_full_stop(sentence.text())
  }

  var shown = Sentence { tokens: sentence.tokens[..max_title_words] }
  shown.tokens[max_title_words - 1].closing = "…"
  shown.text()
}
