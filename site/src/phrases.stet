// The phrases that the reader has linked, such as "pick … up".
//
// A phrase has a standing of its own. Nothing here looks at which words she knows, so only her
// saying so makes a phrase known.
import json { Json }
import ./grouping { Grouping, Word }

// This is room for "pick the heavy basket up".
const usual_reach = 3

const particles = ["up", "down", "out", "off", "on", "in", "away", "back", "over", "around"]

// The forms that she linked, in order. They're also the phrase's name.
pub type Pieces = List<Text>

// Where she linked a phrase. `indexes` count the words of the page at `position`, which never move,
// as the end of a sentence may. This is saved with these three fields, so it can't hold a Place.
pub data Origin { text_id: Text, position: Int, indexes: List<Int> }

pub data Phrase {
  // The most words that stood between two pieces, in the places where she linked them.
  widest_gap: Size = 0,
  is_separable: Bool = false,
  is_known: Bool = false,
  meaning: Text = "",
  // Where she last linked it. This is none if she did that in a release that lacked this field, and
  // always asked a phrase where its pieces were closest.
  origin: Origin? = none,
}

pub type Phrases { pub readonly all: Map<Pieces, Phrase> = Map() }
pub Phrases is Json

pub fn Phrases.new() -> Phrases { Phrases {} }

// How many other words may stand between two pieces.
pub fn Phrase.reach(self) -> Size {
  claim result >= @widest_gap

  if @is_separable or @widest_gap > 0 { max(@widest_gap, usual_reach) } else { 0 }
}

pub fn Phrases.is_known(self, pieces: Pieces) -> Bool {
  @all.get(pieces) is some(phrase) and phrase.is_known
}

pub fn Phrases.meaning(self, pieces: Pieces) -> Str {
  phrase = @all.get(pieces) else return ""
  phrase.meaning
}

pub fn Phrases.marked_count(self) -> Int { @all.count((_, phrase) => not phrase.is_known) }

pub fn words_of(pieces: Pieces, grouping: Grouping) -> List<Word> {
  pieces.map(form => grouping.word(form))
}

// Marks a phrase, and returns its name. If she has "pick up" already, "picked … up" is that phrase.
pub fn Phrases.link(
  edit self,
  pieces: Pieces,
  gap: Size,
  grouping: Grouping,
  origin: Origin? = none,
) -> Pieces {
  claim @all.get(result) is some(phrase) and not phrase.is_known and phrase.widest_gap >= gap
  claim @all.get(result) is some(phrase) and phrase.origin == origin
  claim words_of(result, grouping) == words_of(pieces, grouping)
  claim result == pieces or not (old @all).has(pieces)
  claim every other: Pieces { other == result or @all.get(other) == (old @all).get(other) }

  words = words_of(pieces, grouping)

  // After a join, she may have both "give up" and "gave up".
  name = if @all.has(pieces) {
    pieces
  } else {
    @all.keys().first_where(other => words_of(other, grouping) == words) else pieces
  }

  edit phrase = @all.get_or_insert(name, Phrase { is_separable: looks_separable(pieces) })
  phrase.widest_gap = max(phrase.widest_gap, gap)
  phrase.is_known = false
  phrase.origin = origin
  name
}

// "Pick up" may come back as "pick it up", but "of course" shouldn't be found in "of the course".
fn looks_separable(pieces: Pieces) -> Bool { pieces.size == 2 and particles.has(pieces[1]) }

pub fn Phrases.set_known(edit self, pieces: Pieces, is_known: Bool) {
  claim @is_known(pieces) == (is_known and (old @all).has(pieces))
  claim every other: Pieces {
    other == pieces or @is_known(other) == (old self).is_known(other)
  }

  if edit @all.get(pieces) is some(phrase) { phrase.is_known = is_known }
}

pub fn Phrases.write_meaning(edit self, pieces: Pieces, meaning: Text) {
  claim every other: Pieces { @is_known(other) == (old self).is_known(other) }

  if edit @all.get(pieces) is some(phrase) { phrase.meaning = meaning }
}

pub fn Phrases.set_separable(edit self, pieces: Pieces, is_separable: Bool) {
  claim every other: Pieces { @is_known(other) == (old self).is_known(other) }

  if edit @all.get(pieces) is some(phrase) { phrase.is_separable = is_separable }
}

pub fn Phrases.remove(edit self, pieces: Pieces) {
  claim not @all.has(pieces)
  claim every other: Pieces { other == pieces or @all.get(other) == (old @all).get(other) }

  @all.swap_remove(pieces)
}

// Those that the other doesn't have under the same name. Only these are matched by their words,
// since a join can leave two phrases with the same ones.
pub fn Phrases.without(self, other: Phrases) -> Phrases {
  claim every name: Pieces {
    result.all.get(name) == if other.all.has(name) { none } else { @all.get(name) }
  }

  Phrases { all: @all.filter((name, _) => not other.all.has(name)) }
}

// Whether a backup's phrase is here in a form that the backup doesn't have.
spec fn Phrases.has_in_other_form(
  self,
  pieces: Pieces,
  backup: Phrases,
  grouping: Grouping,
) -> Bool {
  any name, _ in @all {
    not backup.all.has(name) and words_of(name, grouping) == words_of(pieces, grouping)
  }
}

// Whether she has written more than spaces for this phrase, in any of its forms.
pub spec fn Phrases.is_explained(self, pieces: Pieces, grouping: Grouping) -> Bool {
  any name, phrase in @all {
    words_of(name, grouping) == words_of(pieces, grouping) and not phrase.meaning.is_blank()
  }
}

// Whether this is a meaning that she wrote for a phrase of these words.
spec fn Phrases.has_meaning(self, words: List<Word>, text: Text, grouping: Grouping) -> Bool {
  not text.is_blank()
    and any name, phrase in @all { words_of(name, grouping) == words and phrase.meaning == text }
}

// A phrase that was here is as it was, except that it may have the backup's meaning if it had none.
// One that wasn't here in any form is as the backup has it.
pub spec fn Phrases.is_merge_of(self, here: Phrases, backup: Phrases, grouping: Grouping) -> Bool {
  every pieces: Pieces {
    if here.all.get(pieces) is some(own) {
      @all.get(pieces) is some(merged)
        and merged == Phrase { ..own, meaning: merged.meaning }
        and (merged.meaning == own.meaning
          or (own.meaning.is_blank()
            and backup.has_meaning(words_of(pieces, grouping), merged.meaning, grouping)))
    } else if here.has_in_other_form(pieces, backup, grouping) {
      not @all.has(pieces)
    } else {
      @all.get(pieces) == backup.all.get(pieces)
    }
  }
}

// Adds the phrases of a backup that aren't here in any form, and its meanings for those that have
// none here.
pub fn Phrases.merge(edit self, other: Phrases, grouping: Grouping) {
  claim every pieces, phrase in @all { (old @all).has(pieces) or other.all.get(pieces) == phrase }
  claim @is_merge_of(old self, other, grouping)
  claim every pieces, phrase in other.all {
    phrase.meaning.is_blank() or @is_explained(pieces, grouping)
  }

  // A phrase that both have under one name never takes another's meaning.
  claim every pieces, own in old @all {
    if other.all.get(pieces) is some(theirs) {
      @all.get(pieces) is some(merged)
        and (merged.meaning == own.meaning or merged.meaning == theirs.meaning)
    }
  }

  here = @without(other).all_words(grouping)
  by_words = other.without(self).meanings_by_words(grouping)
  prove every pieces: Pieces {
    here.has(words_of(pieces, grouping)) == @has_in_other_form(pieces, other, grouping)
  }

  prove every words, text in by_words { other.has_meaning(words, text, grouping) }
  prove every pieces, phrase in other.all {
    phrase.meaning.is_blank() or @all.has(pieces) or by_words.has(words_of(pieces, grouping))
  }

  @fill_meanings(other, by_words, grouping)
  spec filled = @all
  for pieces, phrase in other.all {
    invariant every name: Pieces {
      @all.get(name)
        == if here.has(words_of(name, grouping)) or _rest.has(name) or filled.has(name) {
          filled.get(name)
        } else {
          other.all.get(name)
        }
    }

    if not here.has(words_of(pieces, grouping)) { _ = @all.get_or_insert(pieces, phrase) }
  }

  prove every pieces, phrase in other.all {
    phrase.meaning.is_blank()
      or not (here.has(words_of(pieces, grouping)) or filled.has(pieces))
      or @is_explained(pieces, grouping)
  }

  prove every pieces, phrase in other.all {
    here.has(words_of(pieces, grouping)) or filled.has(pieces) or @all.get(pieces) == phrase
  }
}

fn Phrases.fill_meanings(
  edit self,
  backup: Phrases,
  by_words: Map<List<Word>, Text>,
  grouping: Grouping,
) {
  claim every pieces: Pieces { @all.has(pieces) == (old @all).has(pieces) }
  claim every pieces, own in old @all {
    @all.get(pieces)
      == if own.meaning.is_blank() and backup.offer(pieces, by_words, grouping) is some(meaning) {
        Phrase { ..own, meaning }
      } else {
        own
      }
  }

  for pieces, edit phrase in @all {
    if phrase.meaning.is_blank() and backup.offer(pieces, by_words, grouping) is some(meaning) {
      phrase.meaning = meaning
    }
  }
}

// The meaning that a backup has for a phrase of this device's.
fn Phrases.offer(
  self,
  pieces: Pieces,
  by_words: Map<List<Word>, Text>,
  grouping: Grouping,
) -> Text? {
  same = @all.get(pieces) else return by_words.get(words_of(pieces, grouping))
  if same.meaning.is_blank() { none } else { same.meaning }
}

fn Phrases.all_words(self, grouping: Grouping) -> Set<List<Word>> {
  claim every words: List<Word> {
    result.has(words) == any name, _ in @all { words_of(name, grouping) == words }
  }

  Set.of(@all.keys().map(pieces => words_of(pieces, grouping)))
}

fn Phrases.meanings_by_words(self, grouping: Grouping) -> Map<List<Word>, Text> {
  claim every words, text in result { @has_meaning(words, text, grouping) }
  claim every pieces, phrase in @all {
    phrase.meaning.is_blank() or result.has(words_of(pieces, grouping))
  }

  var found = Map<List<Word>, Text>()
  for pieces, phrase in @all {
    if not phrase.meaning.is_blank() { found[words_of(pieces, grouping)] = phrase.meaning }
  }

  found
}
