// An index of the reader's words, for looking up every word of a text quickly.
import ./grouping { Word }
import ./words { Standing, Words }

pub type Glossary {
  marked: Set<Word>,
  known: Set<Word>,
  // The forms that she has marked or knows.
  pub readonly forms: Map<Word, List<Text>>,
}

pub fn Glossary.new(words: Words) -> Glossary {
  claim every form: Text {
    result.standing(words.grouping.word(form)) == words.standing(form)
  }

  Glossary {
    marked: Set.of(words.marked.map(form => words.grouping.word(form))),
    known: Set.of(words.known.map(form => words.grouping.word(form))),
    forms: forms_by_word(words),
  }
}

pub fn Glossary.standing(self, word: Word) -> Standing {
  if @marked.has(word) { :marked } else if @known.has(word) { :known } else { :new }
}

pub fn Glossary.forms_of(self, word: Word) -> List<Text> { @forms.get(word) else [] }

pub fn Glossary.known_count(self) -> Int { @known.count(word => not @marked.has(word)) }

pub fn Glossary.marked_count(self) -> Int { @marked.size }

fn forms_by_word(words: Words) -> Map<Word, List<Text>> {
  var forms = Map<Word, List<Text>>()
  for form in Set.of(words.marked.keys() + words.known.keys()) {
    forms.get_or_insert(words.grouping.word(form), []).push(form)
  }

  forms
}
