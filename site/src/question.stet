// Chooses the sentence in which she's asked about a word or a phrase.
import ./books { Book }
import ./examples { Part }
import ./exercises { Exercise }
import ./finder { Finder, Occurrence }
import ./giveaways { gives_away }
import ./grouping { Grouping, Word }
import ./items { Subject }
import ./phrases { Origin }
import ./sentence_words { WordCache }
import ./sentences { Sentence }

// A sentence that has the item, with the positions of the words to highlight.
data Candidate { sentence: Sentence, wanted: List<Int> }

// The sentence where she linked it, or else the first where its pieces are closest together, or
// else the item alone. Any that gives her meaning away is passed over.
pub fn sentence_for(
  asked: Exercise,
  all: [Book],
  grouping: Grouping,
  finder: Finder,
) -> List<Part> {
  pieces = phrases.words_of(asked.subject.forms(), grouping)
  if asked.origin is some(origin)
      and where_linked(origin, pieces, all, grouping) is some(linked)
      and not gives_away(linked.sentence, linked.wanted, asked.meaning) {
    return linked.parts()
  }

  var search = Search { asked, pieces, grouping, finder, cache: WordCache(grouping) }
  for book in all {
    search.look_in(book)
    if search.is_over() { break }
  }

  search.closest?.parts() else [Part { text: asked.subject.name(), is_wanted: true }]
}

fn Candidate.parts(self) -> List<Part> {
  examples.excerpt(@sentence, @wanted, around: @sentence.tokens.size)
}

// Returns none if its text is gone, or she has since separated a form there from the phrase's own.
fn where_linked(origin: Origin, pieces: [Word], all: [Book], grouping: Grouping) -> Candidate? {
  book = try all.first_where(it => it.id == origin.text_id)
  page = try book.pages.get(origin.position)
  var start = 0
  for sentence in page.sentences {
    wanted =
      List.filled_by(sentence.tokens.size, at => at).filter(at => origin.indexes.has(start + at))
    words = wanted.map(at => grouping.word(sentence.tokens[at].form))
    if not wanted.is_empty() and words[..] == pieces { return Candidate { sentence, wanted } }
    start += sentence.tokens.size
  }

  none
}

// A search of her texts for the place where the item's pieces are closest. A word is one piece.
type Search {
  asked: read Exercise,
  pieces: [Word],
  grouping: read Grouping,
  finder: read Finder,
  cache: WordCache,
  closest: Candidate? = none,
}

// Pieces that are side by side can't be any closer.
fn Search.is_over(self) -> Bool { @closest is some(best) and span(best.wanted) == @pieces.size }

fn Search.look_in(edit self, book: Book) {
  spellings = @pieces.map(word => book.forms_of(word, @grouping))
  if spellings.any(forms => forms.is_empty()) { return }

  for page in book.pages {
    for sentence in page.sentences {
      // Finding phrases is the slow part, and most sentences lack a piece.
      if not spellings.all(forms => sentence.tokens.any(token => forms.has(token.form))) {
        continue
      }

      @consider(sentence)
      if @is_over() { return }
    }
  }
}

fn Search.consider(edit self, sentence: Sentence) {
  words = @cache.words_of(sentence)
  for wanted in positions_of(@asked.subject, words, @finder.find(words), @grouping) {
    if @closest is some(best) and span(wanted) >= span(best.wanted) { continue }
    if not gives_away(sentence, wanted, @asked.meaning) {
      @closest = Candidate { sentence, wanted }
    }
  }
}

// How many words there are from the first piece to the last.
fn span(wanted: [Int]) -> Int { wanted[wanted.size - 1] - wanted[0] + 1 }

// The positions to highlight, for each time that the item comes in a sentence. Unlike an example on
// a card, a word doesn't count where it's a piece of a phrase.
fn positions_of(
  subject: Subject,
  words: [Word],
  found: [Occurrence],
  grouping: Grouping,
) -> List<List<Int>> {
  match subject {
    :phrase(pieces) =>
      found.filter(phrase => phrase.pieces == pieces).map(phrase => phrase.positions)
    :word(form) => {
      word = grouping.word(form)
      List
        .filled_by(words.size, at => at)
        .filter(at => words[at] == word and not found.any(phrase => phrase.positions.has(at)))
        .map(at => [at])
    }
  }
}
