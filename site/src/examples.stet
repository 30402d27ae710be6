// Finds sentences in the reader's own texts that use a word or a phrase.
import ./books { Book }
import ./finder { Finder }
import ./grouping { Grouping }
import ./items { Item }
import ./pages { Place }
import ./sentence_words
import ./sentences { Sentence }

const max_examples = 3
const words_around = 6

pub data Part { text: Text, is_wanted: Bool = false }
pub data Example { key place: Place, title: Text, parts: List<Part> }

// Takes at most one from a page, and none from the page that's `skipped`.
pub fn find(
  item: Item,
  all: [Book],
  grouping: Grouping,
  finder: Finder,
  skipped: Place?,
) -> List<Example> {
  first_word = match item {
    :word(word) => word
    :phrase(pieces) => grouping.word(pieces.first() else return [])
  }

  var found = List<Example>()
  for book in all {
    forms = book.forms_of(first_word, grouping)
    if forms.is_empty() { continue }

    for position, page in book.pages {
      place = Place { text_id: book.id, position }
      if place == skipped { continue }

      for sentence in page.sentences {
        wanted = positions_in(sentence, item, forms, grouping, finder) else continue
        found.push(Example { place, title: book.title, parts: excerpt(sentence, wanted) })
        break
      }

      if found.size == max_examples { return found }
    }
  }

  found
}

// `forms` are those of the item's first word.
fn positions_in(
  sentence: Sentence,
  item: Item,
  forms: [Text],
  grouping: Grouping,
  finder: Finder,
) -> List<Int>? {
  first = try sentence.tokens.find_where(token => forms.has(token.form))
  :phrase(pieces) = item else return [first]
  occurrences = finder.find(sentence_words.of(sentence, grouping))
  occurrences.first_where(phrase => phrase.pieces == pieces)?.positions
}

pub fn excerpt(sentence: Sentence, wanted: [Int], around: Int = words_around) -> List<Part> {
  start = max(wanted[0] - around, 0)
  end = min(wanted[wanted.size - 1] + around + 1, sentence.tokens.size)

  var parts = List<Part>()
  if start > 0 { parts.push(Part { text: "…" }) }
  for at in start..end {
    token = sentence.tokens[at]
    parts.push(Part { text: token.gap + token.opening })
    parts.push(Part { text: token.spelling, is_wanted: wanted.has(at) })
    parts.push(Part { text: token.closing })
  }

  parts.push(Part { text: if end < sentence.tokens.size { " …" } else { sentence.ending } })
  parts.filter(part => not part.text.is_empty())
}
