// The phrases that the reader has linked, such as "pick … up".
//
// A phrase has a standing of its own. Nothing here looks at which words she knows, so only her
// saying so makes a phrase known.
import json { Json }
import ./grouping { Grouping, Word }

// This is room for "pick the heavy basket up".
const usual_reach = 3

const particles = ["up", "down", "out", "off", "on", "in", "away", "back", "over", "around"]

// The forms that she linked, in order. They're also the phrase's name.
pub type Pieces = List<Text>

pub data Phrase {
  // The most words that stood between two pieces, in the places where she linked them.
  widest_gap: Size = 0,
  is_separable: Bool = false,
  is_known: Bool = false,
  meaning: Text = "",
}

pub type Phrases { pub readonly all: Map<Pieces, Phrase> = Map() }
pub Phrases is Json

pub fn Phrases.new() -> Phrases { Phrases {} }

// How many other words may stand between two pieces.
pub fn Phrase.reach(self) -> Size {
  claim result >= @widest_gap

  if @is_separable or @widest_gap > 0 { max(@widest_gap, usual_reach) } else { 0 }
}

pub fn Phrases.is_known(self, pieces: Pieces) -> Bool {
  @all.get(pieces) is some(phrase) and phrase.is_known
}

pub fn Phrases.meaning(self, pieces: Pieces) -> Str {
  phrase = @all.get(pieces) else return ""
  phrase.meaning
}

pub fn Phrases.marked_count(self) -> Int { @all.count((_, phrase) => not phrase.is_known) }

pub fn words_of(pieces: Pieces, grouping: Grouping) -> List<Word> {
  pieces.map(form => grouping.word(form))
}

// Marks a phrase, and returns its name. If she has "pick up" already, "picked … up" is that phrase.
pub fn Phrases.link(edit self, pieces: Pieces, gap: Size, grouping: Grouping) -> Pieces {
  claim @all.get(result) is some(phrase) and not phrase.is_known and phrase.widest_gap >= gap
  claim words_of(result, grouping) == words_of(pieces, grouping)
  claim every other: Pieces { other == result or @all.get(other) == (old @all).get(other) }

  words = words_of(pieces, grouping)
  name = @all.keys().first_where(other => words_of(other, grouping) == words) else pieces
  edit phrase = @all.get_or_insert(name, Phrase { is_separable: looks_separable(pieces) })
  phrase.widest_gap = max(phrase.widest_gap, gap)
  phrase.is_known = false
  name
}

// "Pick up" may come back as "pick it up", but "of course" shouldn't be found in "of the course".
fn looks_separable(pieces: Pieces) -> Bool { pieces.size == 2 and particles.has(pieces[1]) }

pub fn Phrases.set_known(edit self, pieces: Pieces, is_known: Bool) {
  claim @is_known(pieces) == (is_known and (old @all).has(pieces))
  claim every other: Pieces {
    other == pieces or @is_known(other) == (old self).is_known(other)
  }

  if edit @all.get(pieces) is some(phrase) { phrase.is_known = is_known }
}

pub fn Phrases.write_meaning(edit self, pieces: Pieces, meaning: Text) {
  claim every other: Pieces { @is_known(other) == (old self).is_known(other) }

  if edit @all.get(pieces) is some(phrase) { phrase.meaning = meaning }
}

pub fn Phrases.set_separable(edit self, pieces: Pieces, is_separable: Bool) {
  claim every other: Pieces { @is_known(other) == (old self).is_known(other) }

  if edit @all.get(pieces) is some(phrase) { phrase.is_separable = is_separable }
}

pub fn Phrases.remove(edit self, pieces: Pieces) {
  claim not @all.has(pieces)
  claim every other: Pieces { other == pieces or @all.get(other) == (old @all).get(other) }

  @all.swap_remove(pieces)
}

pub spec fn Phrases.has_in_any_form(self, pieces: Pieces, grouping: Grouping) -> Bool {
  any name, _ in @all { words_of(name, grouping) == words_of(pieces, grouping) }
}

// Whether she has written more than spaces for this phrase, in any of its forms.
pub spec fn Phrases.is_explained(self, pieces: Pieces, grouping: Grouping) -> Bool {
  any name, phrase in @all {
    words_of(name, grouping) == words_of(pieces, grouping) and not phrase.meaning.is_blank()
  }
}

// A phrase that was here in any form is just as it was, and any other is as the backup has it.
pub spec fn Phrases.is_merge_of(self, here: Phrases, backup: Phrases, grouping: Grouping) -> Bool {
  every pieces: Pieces {
    @all.get(pieces)
      == if here.has_in_any_form(pieces, grouping) {
        here.all.get(pieces)
      } else {
        backup.all.get(pieces)
      }
  }
}

// Adds the phrases of a backup that aren't here in any form.
pub fn Phrases.merge(edit self, other: Phrases, grouping: Grouping) {
  claim every pieces, phrase in old @all { @all.get(pieces) == phrase }
  claim every pieces, phrase in @all { (old @all).has(pieces) or other.all.get(pieces) == phrase }
  claim @is_merge_of(old self, other, grouping)

  here = Set.of(@all.keys().map(pieces => words_of(pieces, grouping)))
  for pieces, phrase in other.all {
    if not here.has(words_of(pieces, grouping)) { _ = @all.get_or_insert(pieces, phrase) }
  }
}
