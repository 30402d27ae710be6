// Lays the reader's marks and meanings over a page, ready to be drawn.
import ./finder { Finder, Occurrence }
import ./glossary { Glossary }
import ./grouping { Grouping, Word }
import ./pages { Page }
import ./tokens { Token }
import ./words { Standing }

pub data ShownWord {
  // Its place among all the words of the page.
  key index: Int,
  sentence: Int,
  token: Token,
  word: Word,
  standing: Standing,
  meaning: Text,
  // The phrases that it's a piece of.
  phrases: List<Occurrence>,
}

// `start` and `end` are indexes of the page's words.
pub data ShownSentence { start: Int, end: Int, ending: Text }

pub data Passage { words: List<ShownWord> = [], paragraphs: List<List<ShownSentence>> = [] }

pub fn Passage.new(page: Page, grouping: Grouping, glossary: Glossary, finder: Finder) -> Passage {
  var passage = Passage {}
  for number, sentence in page.sentences {
    if sentence.starts_paragraph or number == 0 { passage.paragraphs.push([]) }
    start = passage.words.size
    words = sentence.tokens.map(token => grouping.word(token.form))
    found = finder.find(words)

    for at, word in words {
      passage.words.push(ShownWord {
        index: start + at,
        sentence: number,
        token: sentence.tokens[at],
        word,
        standing: glossary.standing(word),
        meaning: glossary.meaning(word).trim(),
        phrases: found.filter(phrase => phrase.positions.has(at)),
      })
    }

    shown = ShownSentence { start, end: passage.words.size, ending: sentence.ending }
    passage.paragraphs[passage.paragraphs.size - 1].push(shown)
  }

  passage
}

pub fn ShownWord.marked_phrase(self) -> Occurrence? {
  @phrases.first_where(phrase => not phrase.is_known)
}

// The number of different words that finishing the page would make known.
pub fn Passage.new_word_count(self) -> Int {
  fresh = @words.filter(shown => shown.standing == :new and shown.marked_phrase() is none)
  Set.of(fresh.map(shown => shown.word)).size
}
