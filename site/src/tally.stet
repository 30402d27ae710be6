// Counts the words and the phrases on some pages. That's the slow half of measuring a text,
// and it doesn't depend on which words are known, so it needn't be done again as she learns them.
import ./finder { Finder, Occurrence }
import ./glossary { Glossary }
import ./grouping { Grouping, Word }
import ./items { Item }
import ./pages { Page }
import ./phrases { Pieces }
import ./sentence_words { WordCache }
import ./sentences { Sentence }

// All that she has to know to understand one place in a text. A piece of a phrase is understood
// through its phrases alone, so it needs just those that are marked, which may be none.
type Spot = alone(Word) | piece(marked_phrases: List<Pieces>)

// `label` is how the item is shown. For a word, that's its shortest form on these pages.
pub data Usage { label: Text, times: Int }

pub type Tally {
  pub readonly word_count: Int = 0,
  // A word isn't counted here where it's a piece of a phrase, since it's no help there.
  pub readonly usages: Map<Item, Usage> = Map(),
  spots: Map<Spot, Int> = Map(),
}
  // Each running word is at one spot.
  claim @word_count == @spots.values().sum() and every _, times in @spots { times > 0 }

pub spec fn times_in(usages: Map<Item, Usage>, item: Item) -> Int { usages.get(item)?.times else 0 }

pub fn Tally.new(counted: [Page], grouping: Grouping, finder: Finder) -> Tally {
  var tally = Tally {}, cache = WordCache(grouping)
  for page in counted {
    for sentence in page.sentences {
      tally.add_sentence(sentence, cache.words_of(sentence), finder)
    }
  }

  tally
}

// How often this word stands among the first `size` words, outside the phrases that were found.
spec fn times_free(word: Word, words: [Word], size: Int, found: [Occurrence]) -> Int {
  range_list(0, size)
    .count(at => words.get(at) == word and not found.any(phrase => phrase.positions.has(at)))
}

fn Tally.add_sentence(edit self, sentence: Sentence, words: [Word], finder: Finder) {
  spec before = old @usages
  spec found = finder.find(words)
  claim @word_count == old @word_count + words.size
  claim every word: Word {
    times_in(@usages, :word(word))
      == times_in(before, :word(word)) + times_free(word, words, words.size, found)
  }

  claim every pieces: Pieces {
    times_in(@usages, :phrase(pieces))
      == times_in(before, :phrase(pieces))
        + found.filter(phrase => not phrase.is_known).count(phrase => phrase.pieces == pieces)
  }

  occurrences = finder.find(words)
  marked = occurrences.filter(phrase => not phrase.is_known)
  for done, phrase in marked {
    invariant every pieces: Pieces {
      times_in(@usages, :phrase(pieces))
        == times_in(before, :phrase(pieces)) + marked[..done].count(it => it.pieces == pieces)
    }

    add_usage(edit @usages, :phrase(phrase.pieces), Usage {
      label: phrase.pieces.join(" "),
      times: 1,
    })
  }

  spec with_phrases = @usages
  for at, word in words {
    invariant @spots.values().sum() == @word_count + at and every _, times in @spots { times > 0 }
    invariant every pieces: Pieces {
      times_in(@usages, :phrase(pieces)) == times_in(with_phrases, :phrase(pieces))
    }

    invariant every other: Word {
      times_in(@usages, :word(other))
        == times_in(before, :word(other)) + times_free(other, words, at, found)
    }

    spot = Spot(word, at, occurrences)
    if spot is :alone(_) {
      add_usage(edit @usages, :word(word), Usage { label: sentence.tokens[at].form, times: 1 })
    }

    @spots.get_or_insert(spot, 0) += 1
  }

  @word_count += words.size
}

pub fn add_usage(edit usages: Map<Item, Usage>, item: Item, more: Usage) {
  claim every other: Item {
    times_in(usages, other)
      == times_in(old usages, other) + if other == item { more.times } else { 0 }
  }

  edit usage = usages.get_or_insert(item, Usage { label: more.label, times: 0 })
  usage.times += more.times
  if more.label.size < usage.label.size { usage.label = more.label }
}

// How many of the words she'd understand where they stand, if she also learned these items.
pub fn Tally.understood(self, glossary: Glossary, learned: [Item] = []) -> Int {
  claim 0 <= result <= @word_count
  claim (result == @word_count) == every spot, _ in @spots { spot.is_understood(glossary, learned) }

  var count = 0
  for spot, times in @spots {
    invariant 0 <= count and count + _rest.entry_list().sum(entry => entry.value) <= @word_count
    invariant (count + _rest.entry_list().sum(entry => entry.value) == @word_count)
      == every other, _ in @spots { _rest.has(other) or other.is_understood(glossary, learned) }

    if spot.is_understood(glossary, learned) { count += times }
  }

  count
}

fn Spot.new(word: Word, at: Int, found: [Occurrence]) -> Spot {
  here = found.filter(phrase => phrase.positions.has(at))
  if here.is_empty() { return :alone(word) }

  :piece(here.filter(phrase => not phrase.is_known).map(phrase => phrase.pieces))
}

fn Spot.is_understood(self, glossary: Glossary, learned: [Item]) -> Bool {
  match self {
    :alone(word) => glossary.standing(word) == :known or learned.has(:word(word))
    :piece(marked_phrases) => marked_phrases.all(pieces => learned.has(:phrase(pieces)))
  }
}

// A piece of a phrase is understood when every phrase there is known or learned, whatever its own
// standing. Any other word has to be known or learned itself.
pub proof fn understood_by_phrases_or_word(
  word: Word,
  at: Int,
  found: [Occurrence],
  glossary: Glossary,
  learned: [Item],
) {
  claim Spot(word, at, found).is_understood(glossary, learned)
    == if found.any(phrase => phrase.positions.has(at)) {
      every phrase in found {
        not phrase.positions.has(at) or phrase.is_known or learned.has(:phrase(phrase.pieces))
      }
    } else {
      glossary.standing(word) == :known or learned.has(:word(word))
    }
}

// What "Learn these to reach" counts at a place is what's counted there once she has learned them.
pub proof fn promise_is_kept(
  word: Word,
  at: Int,
  found: [Occurrence],
  learned: [Item],
  before: Glossary,
  after: Glossary,
) {
  require (after.standing(word) == :known)
    == (before.standing(word) == :known or learned.has(:word(word)))

  spec found_after = found.map(phrase => Occurrence {
    ..phrase,
    is_known: phrase.is_known or learned.has(:phrase(phrase.pieces)),
  })

  claim Spot(word, at, found).is_understood(before, learned)
    == Spot(word, at, found_after).is_understood(after, [])

  understood_by_phrases_or_word(word, at, found, before, learned)

  // By the same rule, a phrase that was learned there is one that's known here.
  understood_by_phrases_or_word(word, at, found_after, after, [])
}
