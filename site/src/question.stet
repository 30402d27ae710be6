// Chooses the sentence in which she's asked about a word or a phrase.
import ./books { Book }
import ./examples { Part }
import ./exercises { Exercise }
import ./finder { Finder, Occurrence }
import ./giveaways { gives_away }
import ./grouping { Grouping, Word }
import ./items { Subject }
import ./phrases { Origin }
import ./sentence_words { WordCache }
import ./sentences { Sentence }

// The sentence where she linked it, or else the first where its pieces are closest together, or
// else the item alone.
pub fn sentence_for(
  asked: Exercise,
  all: [Book],
  grouping: Grouping,
  finder: Finder,
) -> List<Part> {
  pieces = asked.subject.forms().map(form => grouping.word(form))
  if asked.origin is some(origin)
      and linked_place(origin, pieces, all, grouping) is some((sentence, wanted))
      and not gives_away(sentence, wanted, asked.meaning) {
    return examples.excerpt(sentence, wanted, around: sentence.tokens.size)
  }

  var best: List<Part> = [Part { text: asked.subject.name(), is_wanted: true }]
  var best_span = Int.max_value()
  var cache = WordCache(grouping)
  for book in all {
    spellings = pieces.map(word => book.forms_of(word, grouping))
    if spellings.any(forms => forms.is_empty()) { continue }

    for page in book.pages {
      for sentence in page.sentences {
        // Finding phrases is the slow part, and most sentences lack a piece.
        if not spellings.all(forms => sentence.tokens.any(token => forms.has(token.form))) {
          continue
        }

        words = cache.words_of(sentence)
        for wanted in places(asked.subject, words, finder.find(words), grouping) {
          span = wanted[wanted.size - 1] - wanted[0] + 1
          if span >= best_span or gives_away(sentence, wanted, asked.meaning) { continue }

          (best, best_span) = (examples.excerpt(sentence, wanted, around: words.size), span)
          if span == pieces.size { return best }
        }
      }
    }
  }

  best
}

// The sentence at `origin`, and the positions to highlight. Returns none if its text is gone, or
// she has since separated a form there from the phrase's own.
fn linked_place(
  origin: Origin,
  pieces: [Word],
  all: [Book],
  grouping: Grouping,
) -> (Sentence, List<Int>)? {
  book = try all.first_where(it => it.id == origin.text_id)
  page = try book.pages.get(origin.position)
  var start = 0
  for sentence in page.sentences {
    wanted =
      List.filled_by(sentence.tokens.size, at => at).filter(at => origin.indexes.has(start + at))
    words = wanted.map(at => grouping.word(sentence.tokens[at].form))
    if not wanted.is_empty() and words[..] == pieces { return (sentence, wanted) }
    start += sentence.tokens.size
  }

  none
}

// Each place has the positions to highlight.
fn places(
  subject: Subject,
  words: [Word],
  found: [Occurrence],
  grouping: Grouping,
) -> List<List<Int>> {
  match subject {
    :phrase(pieces) =>
      found.filter(phrase => phrase.pieces == pieces).map(phrase => phrase.positions)
    :word(form) => {
      word = grouping.word(form)
      List
        .filled_by(words.size, at => at)
        .filter(at => words[at] == word and not found.any(phrase => phrase.positions.has(at)))
        .map(at => [at])
    }
  }
}
