// Finds the reader's phrases in a sentence, in any of their forms.
import ./grouping { Grouping, Word }
import ./phrases { Phrases, Pieces }

data Pattern { pieces: Pieces, words: List<Word>, reach: Size, is_known: Bool }

// `positions` has the place of each piece among the sentence's words.
pub data Occurrence { pieces: Pieces, positions: List<Int>, is_known: Bool }

// Whether the word at this place is part of a phrase that she's still learning.
pub fn Occurrence.holds_back(self, at: Int) -> Bool { not @is_known and @positions.has(at) }

// Whether this place is one of the pieces of a phrase that she's learning, or lies between them.
pub fn Occurrence.spans(self, at: Int) -> Bool {
  not @is_known and @positions[0] <= at <= @positions[@positions.size - 1]
}

pub type Finder { by_first_word: Map<Word, List<Pattern>> = Map() }

pub fn Finder.new(all: Phrases, grouping: Grouping) -> Finder {
  var finder = Finder {}
  for pieces, phrase in all.all {
    words = phrases.words_of(pieces, grouping)
    first = words.first() else continue
    pattern = Pattern { pieces, words, reach: phrase.reach(), is_known: phrase.is_known }
    finder.by_first_word.get_or_insert(first, []).push(pattern)
  }

  finder
}

// Returns one occurrence for each word at which a phrase begins, in the sentence's order.
pub fn Finder.find(self, sentence: [Word]) -> List<Occurrence> {
  var found = List<Occurrence>()
  for start, word in sentence {
    patterns = @by_first_word.get(word) else continue
    for pattern in patterns {
      positions = pattern.tightest_fit(sentence, start) else continue
      found.push(Occurrence { pieces: pattern.pieces, positions, is_known: pattern.is_known })
    }
  }

  found
}

// The nearest place for one piece may be too far from the next, so this follows every place.
fn Pattern.tightest_fit(self, sentence: [Word], start: Int) -> List<Int>? {
  var fits: List<List<Int>> = [[start]]
  for word in @words[1..] {
    var longer = List<List<Int>>()
    for at in start + 1..sentence.size {
      if sentence[at] != word { continue }
      fit = fits.first_where(fit => 0 <= at - fit[fit.size - 1] - 1 <= @reach) else continue
      longer.push(fit + [at])
    }

    fits = longer
  }

  fits.first()
}
