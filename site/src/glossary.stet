// An index of the reader's words, for looking up every word of a text quickly.
import ./grouping { Word }
import ./words { Standing, Words }

pub type Glossary {
  marked: Set<Word>,
  known: Set<Word>,
  meanings: Map<Word, Text>,
  // The forms that the notebook says anything about.
  pub readonly forms: Map<Word, List<Text>>,
}

pub fn Glossary.new(words: Words) -> Glossary {
  claim every form: Text {
    result.standing(words.grouping.word(form)) == words.standing(form)
  }

  Glossary {
    marked: Set.of(words.marked.map(form => words.grouping.word(form))),
    known: Set.of(words.known.map(form => words.grouping.word(form))),
    meanings: meanings_by_word(words),
    forms: forms_by_word(words),
  }
}

pub fn Glossary.standing(self, word: Word) -> Standing {
  if @marked.has(word) { :marked } else if @known.has(word) { :known } else { :new }
}

pub fn Glossary.meaning(self, word: Word) -> Str { @meanings.get(word) else "" }

pub fn Glossary.forms_of(self, word: Word) -> List<Text> { @forms.get(word) else [] }

pub fn Glossary.known_count(self) -> Int { @known.count(word => not @marked.has(word)) }

pub fn Glossary.marked_count(self) -> Int { @marked.size }

fn forms_by_word(words: Words) -> Map<Word, List<Text>> {
  var forms = Map<Word, List<Text>>()
  for form in Set.of(words.marked.keys() + words.meanings.keys() + words.known.keys()) {
    forms.get_or_insert(words.grouping.word(form), []).push(form)
  }

  forms
}

// A word has several meanings only if a later version of the page groups forms that were apart.
fn meanings_by_word(words: Words) -> Map<Word, Text> {
  var meanings = Map<Word, Text>()
  for form, meaning in words.meanings {
    edit joined = meanings.get_or_insert(words.grouping.word(form), "")
    joined.add(if joined.is_empty() { meaning } else { "; {meaning}" })
  }

  meanings
}
