// Counts the words and the marked phrases on some pages. That's the slow half of measuring a text,
// and it doesn't depend on which words are known, so it needn't be done again as she learns them.
import ./finder { Finder }
import ./glossary { Glossary }
import ./grouping { Grouping, Word }
import ./pages { Page, Sentence }
import ./phrases { Pieces }

// Something that she can learn.
pub type Item = word(Word) | phrase(Pieces)

// All that she has to know to understand one place in a text.
data Spot { word: Word, marked_phrases: List<Pieces> }

// `label` is how the item is shown. For a word, that's its shortest form on these pages.
pub data Usage { label: Text, times: Int }

pub type Tally {
  pub readonly word_count: Int = 0,
  // A word isn't counted here where it's part of a marked phrase, since it's no help there.
  pub readonly usages: Map<Item, Usage> = Map(),
  spots: Map<Spot, Int> = Map(),
}

pub fn Tally.new(counted: [Page], grouping: Grouping, finder: Finder) -> Tally {
  var tally = Tally {}, words = Map<Text, Word>()
  for page in counted {
    for sentence in page.sentences {
      found = sentence.tokens.map(
        token => words.get_or_insert_by(token.form, () => grouping.word(token.form))
      )
      tally.add_sentence(sentence, found, finder)
    }
  }

  tally
}

fn Tally.add_sentence(edit self, sentence: Sentence, words: [Word], finder: Finder) {
  marked = finder.find(words).filter(phrase => not phrase.is_known)
  for phrase in marked {
    add_usage(edit @usages, :phrase(phrase.pieces), Usage {
      label: phrase.pieces.join(" "),
      times: 1,
    })
  }

  for at, word in words {
    marked_phrases = marked.filter(phrase => phrase.holds_back(at)).map(phrase => phrase.pieces)
    if marked_phrases.is_empty() {
      add_usage(edit @usages, :word(word), Usage { label: sentence.tokens[at].form, times: 1 })
    }

    @spots.increment(Spot { word, marked_phrases })
  }

  @word_count += words.size
}

pub fn add_usage(edit usages: Map<Item, Usage>, item: Item, more: Usage) {
  edit usage = usages.get_or_insert(item, Usage { label: more.label, times: 0 })
  usage.times += more.times
  if more.label.size < usage.label.size { usage.label = more.label }
}

// How many of the words she'd understand where they stand, if she also learned these items.
pub fn Tally.understood(self, glossary: Glossary, learned: [Item] = []) -> Int {
  var count = 0
  for spot, times in @spots {
    if spot.is_understood(glossary, learned) { count += times }
  }

  count
}

fn Spot.is_understood(self, glossary: Glossary, learned: [Item]) -> Bool {
  // Knowing every word of a marked phrase isn't enough.
  claim if learned.is_empty() {
    result == (@marked_phrases.is_empty() and glossary.standing(@word) == :known)
  }

  knows_word = glossary.standing(@word) == :known or learned.has(:word(@word))
  knows_word and @marked_phrases.all(pieces => learned.has(:phrase(pieces)))
}
