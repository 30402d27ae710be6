// The two ways to name a word or a phrase, which is what she marks, learns and practices.
import json { Json }
import ./grouping { Grouping, Word }
import ./meanings { Meanings }
import ./phrases { Phrases, Pieces }
import ./words { Words }

// This is the same for all of a word's forms, so it's what to compare, count and look up by. A join
// or a separation changes it, so it's never saved.
pub type Item = word(Word) | phrase(Pieces)

// This names a word by any one of its forms, so it outlasts a join or a separation. It's what to
// save, or to hold on to while she works.
pub type Subject = word(Text) | phrase(Pieces)
pub Subject is Json

pub fn Subject.forms(self) -> List<Text> {
  match self {
    :word(form) => [form]
    :phrase(pieces) => pieces
  }
}

// How it's shown to her.
pub fn Subject.name(self) -> Text { @forms().join(" ") }

pub fn Subject.item(self, grouping: Grouping) -> Item {
  match self {
    :word(form) => :word(grouping.word(form))
    :phrase(pieces) => :phrase(pieces)
  }
}

pub spec fn Subject.is_marked(self, words: Words, linked: Phrases) -> Bool {
  match self {
    :word(form) => words.standing(form) == :marked
    :phrase(pieces) => linked.all.has(pieces) and not linked.is_known(pieces)
  }
}

// Whether it names a word by a form that has a meaning, if there is one.
pub spec fn Subject.is_beside(self, meanings: Meanings, grouping: Grouping) -> Bool {
  if self is :word(form) and meanings.by_word(grouping).get(grouping.word(form)) is some(meaning) {
    meaning.text.is_blank() or meanings.is_on(form)
  }
}
