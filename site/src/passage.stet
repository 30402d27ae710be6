// Lays the reader's marks and meanings over a page, ready to be drawn.
import ./finder { Finder, Occurrence }
import ./glossary { Glossary }
import ./grouping { Word }
import ./meanings { Meaning }
import ./notebook { Notebook }
import ./pages { Page }
import ./phrases { Phrases }
import ./sentence_words
import ./tokens { Token }
import ./words { Standing }

// A meaning that's written under a word.
pub data Note { text: Text, is_for_phrase: Bool }

pub data ShownWord {
  // Its place among all the words of the page.
  key index: Int,
  sentence: Int,
  token: Token,
  word: Word,
  standing: Standing,
  meaning: Text,
  // The phrases that it's a piece of.
  phrases: List<Occurrence>,
  // The meanings of the marked phrases that begin with it.
  phrase_meanings: List<Text>,
  // A line ties the pieces of a marked phrase together. It may run under the word, and the gap
  // before.
  is_tied: Bool,
  is_gap_tied: Bool,
}

// `start` and `end` are indexes of the page's words.
pub data ShownSentence { start: Int, end: Int, ending: Text }

pub data Passage { words: List<ShownWord> = [], paragraphs: List<List<ShownSentence>> = [] }

pub fn Passage.new(
  page: Page,
  notebook: Notebook,
  glossary: Glossary,
  meanings: Map<Word, Meaning>,
  finder: Finder,
) -> Passage {
  var passage = Passage {}
  for number, sentence in page.sentences {
    if sentence.starts_paragraph or number == 0 { passage.paragraphs.push([]) }
    start = passage.words.size
    words = sentence_words.of(sentence, notebook.words.grouping)
    found = finder.find(words)

    for at, word in words {
      passage.words.push(ShownWord {
        index: start + at,
        sentence: number,
        token: sentence.tokens[at],
        word,
        standing: glossary.standing(word),
        meaning: meanings.get(word)?.text.trim() else "",
        phrases: found.filter(phrase => phrase.positions.has(at)),
        phrase_meanings: meanings_from(at, found, notebook.phrases),
        is_tied: found.any(phrase => phrase.spans(at)),
        is_gap_tied: found.any(phrase => phrase.spans(at - 1) and phrase.spans(at)),
      })
    }

    shown = ShownSentence { start, end: passage.words.size, ending: sentence.ending }
    passage.paragraphs[passage.paragraphs.size - 1].push(shown)
  }

  passage
}

fn meanings_from(at: Int, found: [Occurrence], all: Phrases) -> List<Text> {
  starting = found.filter(phrase => not phrase.is_known and phrase.positions[0] == at)
  starting
    .map(phrase => Text(all.meaning(phrase.pieces).trim()))
    .filter(text => not text.is_empty())
}

// A known word's meaning isn't written out, but is still on its card.
pub fn ShownWord.notes(self) -> List<Note> {
  var notes = @phrase_meanings.map(text => Note { text, is_for_phrase: true })
  if @standing != :known and not @meaning.is_empty() {
    notes.push(Note { text: @meaning, is_for_phrase: false })
  }

  notes
}

pub fn ShownWord.marked_phrase(self) -> Occurrence? {
  @phrases.first_where(phrase => not phrase.is_known)
}

// The number of different words that finishing the page would make known.
pub fn Passage.new_word_count(self) -> Int {
  fresh = @words.filter(shown => shown.standing == :new and shown.marked_phrase() is none)
  Set.of(fresh.map(shown => shown.word)).size
}
