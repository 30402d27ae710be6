// Chooses the sentence in which she's asked about a word or a phrase.
import text_search
import ./books { Book }
import ./examples { Part }
import ./exercises { Exercise }
import ./finder { Finder, Occurrence }
import ./grouping { Grouping, Word }
import ./items { Subject }
import ./phrases { Origin }
import ./sentences { Sentence }
import ./tokens { Token }

// The sentence where she linked it, or else the first where its pieces are closest together, or
// else the item alone.
pub fn sentence_for(
  asked: Exercise,
  all: [Book],
  grouping: Grouping,
  finder: Finder,
) -> List<Part> {
  pieces = asked.subject.forms().map(form => grouping.word(form))
  answers = [asked.meaning.text] + asked.meaning.parts
  if asked.origin is some(origin)
      and linked_place(origin, pieces, all, grouping) is some((sentence, wanted))
      and not answers.any(it => gives_away(sentence, wanted, it)) {
    return examples.excerpt(sentence, wanted, around: sentence.tokens.size)
  }

  var best: List<Part> = [Part { text: asked.subject.name(), is_wanted: true }]
  var best_span = Int.max_value()
  var stemmed = Map<Text, Word>()
  for book in all {
    spellings = pieces.map(word => book.forms_of(word, grouping))
    if spellings.any(forms => forms.is_empty()) { continue }

    for page in book.pages {
      for sentence in page.sentences {
        // Finding phrases is the slow part, and most sentences lack a piece.
        if not spellings.all(forms => sentence.tokens.any(token => forms.has(token.form))) {
          continue
        }

        words = sentence.tokens.map(
          token => stemmed.get_or_insert_by(token.form, () => grouping.word(token.form))
        )
        for wanted in places(asked.subject, words, finder.find(words), grouping) {
          span = wanted[wanted.size - 1] - wanted[0] + 1
          if span >= best_span or answers.any(it => gives_away(sentence, wanted, it)) { continue }

          (best, best_span) = (examples.excerpt(sentence, wanted, around: words.size), span)
          if span == pieces.size { return best }
        }
      }
    }
  }

  best
}

// The sentence at `origin`, and the positions to highlight. Returns none if its text is gone, or
// she has since separated a form there from the phrase's own.
fn linked_place(
  origin: Origin,
  pieces: [Word],
  all: [Book],
  grouping: Grouping,
) -> (Sentence, List<Int>)? {
  book = try all.first_where(it => it.id == origin.text_id)
  page = try book.pages.get(origin.position)
  var start = 0
  for sentence in page.sentences {
    wanted =
      List.filled_by(sentence.tokens.size, at => at).filter(at => origin.indexes.has(start + at))
    words = wanted.map(at => grouping.word(sentence.tokens[at].form))
    if not wanted.is_empty() and words[..] == pieces { return (sentence, wanted) }
    start += sentence.tokens.size
  }

  none
}

// Each place has the positions to highlight.
fn places(
  subject: Subject,
  words: [Word],
  found: [Occurrence],
  grouping: Grouping,
) -> List<List<Int>> {
  match subject {
    :phrase(pieces) =>
      found.filter(phrase => phrase.pieces == pieces).map(phrase => phrase.positions)
    :word(form) => {
      word = grouping.word(form)
      List
        .filled_by(words.size, at => at)
        .filter(at => words[at] == word and not found.any(phrase => phrase.positions.has(at)))
        .map(at => [at])
    }
  }
}

// A lesson may have the answer in it, as in "The hill is steep (empinado)". A word that's spelled
// like its meaning, such as "hotel", can't help that.
fn gives_away(sentence: Sentence, wanted: [Int], meaning: Str) -> Bool {
  written = tokens.read(meaning)
  answer = terms(written.tokens, written.ending)

  // It may be just a sign or an emoji.
  if answer.is_empty() { return sentence.text().contains(meaning.trim()) }

  // The words of "40 ovejas" give it away without the number.
  shown = terms(sentence.tokens, sentence.ending, wanted)
  has_run(shown, answer) or has_run(shown.filter(it => it.is_word), answer.filter(it => it.is_word))
}

// A word or a number, as it's compared.
data Term { text: Text, is_word: Bool = false, is_wanted: Bool = false }

fn terms(words: [Token], ending: Str, wanted: [Int] = []) -> List<Term> {
  var found = List<Term>()
  for at, word in words {
    found.append(numbers(word.gap + word.opening))
    found.push(Term { text: text_search.fold(word.form), is_word: true, is_wanted: wanted.has(at) })
    found.append(numbers(word.closing))
  }

  found + numbers(ending)
}

fn numbers(between: Str) -> List<Term> {
  tokens.numbers_in(between).map(number => Term { text: text_search.fold(number) })
}

fn has_run(shown: [Term], answer: [Term]) -> Bool {
  any start in 0..shown.size - answer.size + 1 {
    (every at, term in answer { shown[start + at].text == term.text })
      and shown[start..start + answer.size].any(term => not term.is_wanted)
  }
}
